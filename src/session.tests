// Plays a reader who pages to and fro and changes the print size, while pages are still coming.
import unicode
import ./newsletter { Style }
import ./protocol { SendLine }
import ./stream { Direction }

type Count = Int where 0 <= it <= 40
type PrintSize = Int where 10 <= it <= 200
type Move = more(Direction, Count) | resize(PrintSize) | send_page

const page_count = 3

// A word's page, and its index there.
data Id { page: Int, word: Int }

// What the app knows from the messages alone. `shown` is all that it's had in this print size.
type App {
  session: Session = Session(),
  shown: List<Id> = [],
  place: Id,
  print_size: Int = 50,
  lines_due: Int = 0,
  is_screen_blank: Bool = true,
}

fn App.send(edit self, request: Request) {
  if @session.answer(request) is some(reply) { @receive(reply) }
  while @session.next_owed() is some(reply) { @receive(reply) }
}

fn App.receive(edit self, reply: Reply) {
  expect reply is not :error(_)
  if reply is :resized(place) {
    expect (place.page, place.word) == (@place.page, some(@place.word))
  }

  if reply is :line(line) { @show(line) }
}

fn App.show(edit self, line: SendLine) {
  @lines_due -= 1
  expect @lines_due >= 0
  is_too_wide = unicode.display_width(line.text) * @print_size * 6 > 6_000
  expect line.overflows == is_too_wide and (line.words.size == 1 or not is_too_wide)

  ids = line.words.map(word => Id { page: line.page, word })
  if @shown.is_empty() and line.direction is :forward { expect ids[0] == @place }
  @shown = if line.direction is :forward { @shown + ids } else { ids + @shown }
  if @is_screen_blank or line.direction is :back { @place = ids[0] }
  @is_screen_blank = false
}

fn App.send_page(edit self, seed: u64) {
  number = @session.document.pages.size + 1
  if number > page_count { return @send(:end) }

  style = Style { is_justified: true, indents: true, hugs_letters: false }
  page = newsletter.write(seed +% u64(number), style).sheet.page()
  @send(protocol.page_request(number, page))
}

fn App.play(edit self, move: Move, seed: u64) {
  match move {
    :more(direction, lines) => {
      (@lines_due, @is_screen_blank) = (lines, true)
      @send(:more(More { stream: 1, lines, direction }))
    }
    :resize(print_size) => {
      (@lines_due, @print_size) = (0, print_size)
      @shown.clear()
      @send(:resize(Resize { stream: 1, print_size, screen_width: none, place: none }))
    }
    :send_page => @send_page(seed)
  }
}

test "after any moves, reading on both ways shows the whole reading order once" (
  seed: u64,
  word: u8,
  moves: List<Move>,
) {
  var app = App { place: Id { page: 1, word: word % 8 } }
  app.send_page(seed)
  app.send(:open(Open {
    stream: 1,
    page: 1,
    word: app.place.word,
    point: none,
    screen_width: 600,
    print_size: 50,
  }))

  for move in moves { app.play(move, seed) }

  while not app.session.document.has_ended { app.send_page(seed) }
  for direction in Direction.all {
    app.lines_due = 0
    while app.lines_due == 0 { app.play(:more(direction, 40), seed) }
  }

  var order = List<Id>()
  for page in 1..=page_count {
    :outline(outline) = app.session.outline(page) else panic("no outline")
    order.append(outline.order.flat_map(item => item.words.map(index => Id { page, word: index })))
  }

  expect app.shown == order
}
