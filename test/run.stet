// Runs the built server on pages that are contrived to be slow, and among unruly strangers.
import net
import settings
import tasks
import server/listener
import ./client { check_columns, columns, open, page, read_until, scattered, with_server, word }

// Sends a message again and again, and reads no reply, until it's canceled.
fn pester(port: net.Port, message: Str) {
  while not tasks.is_canceled() {
    {
      socket = net.connect("127.0.0.1", port)
      var connection = listener.wrap_outgoing(socket.id(), 120s)
      while tasks.sleep(1ms) is :woke { connection.send(message) }
    } catch _ {}  // The server may hang up on a stranger, who then comes back.
  }
}

fn time_to_refuse(port: net.Port, message: Str) -> Duration {
  socket = net.connect("127.0.0.1", port)
  var connection = listener.wrap_outgoing(socket.id(), 120s)
  start = Clock.monotonic()
  connection.send(message)
  if not connection.read_line(1 << 10).contains("bad_request") { panic("it wasn't refused") }
  Clock.monotonic() - start
}

// Readers connect just after some strangers, who keep the server busy until the readers finish.
fn check_readers_among_strangers(port: net.Port) {
  slow_to_refuse = `{"numbers":[` + "1,".repeat(8_000_000) + `1],"type":"end"}` + "\n"
  deeply_nested = `{"lists":` + "[".repeat(16_000_000) + "\n"
  too_long = page(1, " ".repeat(16 << 20))
  large_replies = page(1, scattered()) + (`{"type":"outline","page":1}` + "\n").repeat(100)
  messages = List.filled(4, slow_to_refuse) + [deeply_nested, too_long, large_replies]

  // This is several times what the readers need, and it grows on a slow machine.
  limit = max(5s, time_to_refuse(port, slow_to_refuse) * 40)
  outcome = tasks.within(
    limit,
    () => tasks.cancel_when(
      () => tasks.each_index(8, at => {
        _ = tasks.sleep(10ms * at)
        check_columns(port, 2, 10, "word")
      }),
      () => tasks.each_index(messages.size, at => pester(port, messages[at])),
    ),
  )
  if outcome is not :whole(_) { panic("strangers held up a reader") }
}

// The stranger's first page is among the slowest to analyze.
// A reader who had to wait for that would finish no sooner than the stranger.
fn check_reader_beside_slow_page(port: net.Port) {
  socket = net.connect("127.0.0.1", port)
  var stranger = listener.wrap_outgoing(socket.id(), 120s)
  for number in 1..=3 {
    stranger.send(page(number, nested(250)))
    if not stranger.read_line(1 << 10).contains("received") { panic("a page was refused") }
  }

  start = Clock.monotonic()
  _ = tasks.sleep(50ms)
  check_columns(port, 1, 10, "word")
  reader_time = Clock.monotonic() - start
  if not stranger.read_line(1 << 10).contains("analyzed") { panic("a page wasn't analyzed") }
  if reader_time * 2 > Clock.monotonic() - start { panic("a stranger's page held up a reader") }
}

// How long the first page's outline takes, once the pages have been sent.
fn time_to_analyze(port: net.Port, first: Str, second: Str) -> Duration {
  socket = net.connect("127.0.0.1", port)
  var connection = listener.wrap_outgoing(socket.id(), 120s)
  connection.send(page(1, first) + page(2, second))
  read_until(edit connection, `"received","page":2`)

  start = Clock.monotonic()
  connection.send(`{"type":"outline","page":1}` + "\n")
  if not connection.read_line(16 << 20).contains(`"order"`) { panic("there was no outline") }
  Clock.monotonic() - start
}

// A margin full of long numbers, which differ from another page's only at the end.
fn long_numbers(last: Int) -> Text {
  text = "1.".repeat(300) + "{last}"
  List.filled_by(6_000, at => word(text, 300 * (at - 3_000), 100, height: 2)).join(",")
}

// 5,000 headings, each `step` further right than the last, inside 500 columns within columns.
fn nested(step: Int) -> Text {
  var words =
    List.filled_by(5_000, at => word("ABC", step * at - 300_000, 200_000 + 40 * at, height: 10))
  for level in 1..=500 {
    (x, y) = (-300_000 - 400 * level, 400_000 + 100 * level)
    words.push(word("ABC", x, 100_000, height: 10))
    words.push("\{\"text\":\"ABC\",\"box\":[{x},{y},1000000,{y + 10}]}")
  }

  words.join(",")
}

// 3,000 columns, each broken by a headline a little lower than the last one's.
fn broken_columns() -> Text {
  List
    .filled_by(3_000, at => {
      (x, y) = (600 * at - 900_000, 30_000 + 40 * at)
      "{word("x", x, y - 20_000, 10)},{word("News", x, y, 30)},{word("x", x, y + 20_000, 10)}"
    })
    .join(",")
}

fn return_line(x: Int, y: Int) -> Text {
  words: List<Str> = ["Continued", "from", "page", "1"]
  List.filled_by(words.size, at => word(words[at], x + 213 * at, y, height: 10)).join(",")
}

// 1,600 columns, each broken by a return line a little lower than the last one's.
fn continued_columns() -> Text {
  List
    .filled_by(1_600, at => {
      x = 1_100 * at - 900_000
      "{word("x", x, 20_000, 10)},{return_line(x, 30_000 + 40 * at)},{word("x", x, 200_000, 10)}"
    })
    .join(",")
}

// A margin of 2,000 different headlines, each over a return line.
fn continued_headlines() -> Text {
  List
    .filled_by(2_000, at => {
      x = 990 * at - 990_000
      "{word("News{at.to_radix(36, 3)}", x, 2_000, 20)},{return_line(x, 2_030)}"
    })
    .join(",")
}

// A heap of words, and a heap of superscripts that are each hard against them all.
fn heap_with_superscripts() -> Text {
  List.filled(5_000, "{word("1", 0, 20_000)},{word("2", 210, 19_980, height: 60)}").join(",")
}

// A column of text, and a heap of boxes that each lie over all of it.
fn under_tall_boxes(text: Str) -> Text {
  words = List.filled_by(7_600, at => word("ab", 9_000 + 240 * (at % 30), 20_000 + 120 * (at / 30)))
  (words + List.filled(2_400, "\{\"text\":\"{text}\",\"box\":[0,19000,17000,61000]}")).join(",")
}

fn in_line(across: Int, down: Int) -> Text {
  List.filled_by(10_000, at => word("1", across * at, down * at, height: 10)).join(",")
}

// No page costs much more than one on which every word has to be compared with every other.
fn check_contrived_pages(port: net.Port) {
  limit = max(5s, time_to_analyze(port, scattered(), scattered()) * 20)
  for (name, first, second) in [
    ("nested columns", nested(0), ""),
    ("nested stairs", nested(250), ""),
    ("broken columns", broken_columns(), ""),
    ("continued columns", continued_columns(), ""),
    ("continued headlines", continued_headlines(), continued_headlines()),
    ("a heap", in_line(0, 0), in_line(0, 0)),
    ("a heap with superscripts", heap_with_superscripts(), heap_with_superscripts()),
    ("a heap of watermarks", under_tall_boxes("DRAFT"), under_tall_boxes("DRAFT")),
    ("a heap of capitals", under_tall_boxes("D"), ""),
    ("one row", in_line(90, 0), in_line(90, 0)),
    ("one column", in_line(0, 90), in_line(0, 90)),
    ("stairs", in_line(90, 90), in_line(90, 90)),
    ("long numbers", long_numbers(7), long_numbers(14)),
  ] {
    if time_to_analyze(port, first, second) > limit { panic("{name} took too long") }
  }
}

// An app asks for a line of page 1 and the outline of a slow page 4, in one write.
fn check_line_before_later_page(port: net.Port) {
  socket = net.connect("127.0.0.1", port)
  var connection = listener.wrap_outgoing(socket.id(), 120s)
  connection.send(page(1, columns(2, "word")) + page(2, "") + page(3, "") + page(4, scattered()))
  read_until(edit connection, `"analyzed","page":2`)

  start = Clock.monotonic()
  connection.send("{open}\n" + `{"type":"outline","page":4}` + "\n")
  read_until(edit connection, `"type":"line"`)
  line_time = Clock.monotonic() - start
  read_until(edit connection, `"type":"outline"`)
  if line_time * 2 > Clock.monotonic() - start { panic("a line waited for a later page") }
}

fn main() {
  port = settings.port("PORT") else panic("PORT isn't set")
  with_server(port, "4G", () => {
    check_contrived_pages(port)
    check_line_before_later_page(port)
    check_reader_beside_slow_page(port)
    check_readers_among_strangers(port)
  })
}
