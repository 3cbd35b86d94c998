// Nobody can tell that anyone else is connected. Three apps act, well or badly, on one server. Each
// has to be sent just the bytes that it's sent when it has a new server to itself.
import json
import tasks
import server/scenarios { checkpoint, close, kill, start, write_bytes }
import ./main
import ./protocol { AboutPage, AboutStream, More, Open, PageWord, Resize, Skip }
import ./stream { Direction }
import ./typeset { Sheet }

// Each app's name is also the secret that's in its document.
type App = aardvark | bullfrog | cormorant

// With few numbers, the apps often use the same pages and streams, and often get them wrong.
type Number = Int where 1 <= it <= 3
type WordIndex = Int where 0 <= it <= 12

type Act =
  | send_page(Number)
  | end
  | outline(page: Number)
  | contents
  | open(stream: Number, page: Number, word: WordIndex, story: Bool)
  | more(stream: Number, direction: Direction)
  | resize(stream: Number, word: WordIndex?)
  | skip(stream: Number, direction: Direction)
  | close_stream(Number)
  | blunder(Blunder)

type Blunder = unknown_field | bad_utf8 | other_protocol | half_message | hang_up

type Script = List<(App, Act)> where it.size <= 24

// Only a first page has the header, so it's set aside only if pages of two apps are compared.
fn page_of(app: App, number: Number) -> Request {
  var sheet = Sheet {}
  if number == 1 { sheet.row(500, 400, "Elm News") }
  sheet.rows(500, 2_000, ["the {app.name} club", "meets on day {number}"])
  sheet.rows(2_000, 2_000, List.filled(Int(app), "for tea"))
  protocol.page_request(number, sheet.page())
}

fn bytes_for(app: App, act: Act) -> List<u8> {
  request: Request = match act {
    :send_page(number) => page_of(app, number)
    :end => :end
    :outline(page) => :outline(AboutPage { page })
    :contents => :contents
    :open(stream, page, word, story) => :open(Open {
      stream,
      page,
      word,
      point: none,
      screen_width: 600,
      print_size: 60 + 20 * Int(app),
      lines: 1,
      story,
    })
    :more(stream, direction) => :more(More { stream, lines: 4, direction })
    :resize(stream, word) => :resize(Resize {
      stream,
      print_size: 150 - 20 * Int(app),
      screen_width: none,
      place: word.map(index => PageWord { page: 1, word: index }),
      lines: 1,
    })
    :skip(stream, direction) => :skip(Skip { stream, direction, lines: 1 })
    :close_stream(stream) => :close(AboutStream { stream })
    :blunder(:unknown_field) => return concat([`{"type":"end","`, app.name, `":1}`, "\n"])
    :blunder(:bad_utf8) => return concat([`{"type":"`, app.name, [0xff], `"}`, "\n"])
    :blunder(:other_protocol) => return concat(["HELO {app.name}\n"])
    :blunder(:half_message) => return concat([`{"type":"page","words":[{"text":"`, app.name])
    :blunder(:hang_up) => return []
  }

  concat([json.encode(request), "\n"])
}

// Returns what the app is sent. Once its connection has ended, its next act opens another.
fn perform(app: App, act: Act) -> Text {
  reply = write_bytes(app.name, bytes_for(app, act), 200ms)
  if reply.is_closed() or act is :blunder(:hang_up) { close(app.name) }
  reply.bytes().utf8_lossy() + if reply.is_closed() { "(closed)" } else { "" }
}

// An app starts with a page and a stream, so that it has something to lose. It ends by reading on,
// which shows whether it still has them.
const opening: List<Act> = [:send_page(1), :open(1, 1, 2, false)]
const ending: List<Act> = [:more(1, :forward), :outline(1), :blunder(:hang_up)]

fn acts_of(app: App, script: [(App, Act)]) -> List<Act> {
  script.filter(((who, _)) => who == app).map(((_, act)) => act)
}

fn for_all(acts: [Act]) -> List<(App, Act)> { acts.flat_map(act => App.all.map(app => (app, act))) }

// `together` returns what each app is sent for each of its acts.
fn check_kept_apart(script: [(App, Act)], together: fn() -> List<List<Text>>) {
  scenarios.run(main.main, settings: ["--listen", "127.0.0.1:8090"], () => {
    since = checkpoint()
    heard = together()
    for app in App.all {
      expect heard[Int(app)][1].contains(`"text":"the`)
      expect since.places_reached(app.name).is_empty() and not since.output().contains(app.name)
    }

    for app in App.all {
      kill()
      start([])
      expect heard[Int(app)] == acts_of(app, script).map(act => perform(app, act))
    }
  })
}

test "whatever others do in between, an app is sent what it would be alone" (middle: Script)
    with scenarios {
  script = for_all(opening) + middle + for_all(ending)
  check_kept_apart(script, () => {
    var heard = App.all.map(_ => List<Text>())
    for (app, act) in script { heard[Int(app)].push(perform(app, act)) }
    heard
  })
}

test "so it is when they all act at once" (middle: Script) with scenarios {
  script = for_all(opening) + middle + for_all(ending)
  check_kept_apart(script, () => simulate(only: [], () => {
    tasks.map(App.all, app => acts_of(app, script).map(act => perform(app, act)))
  }))
}
