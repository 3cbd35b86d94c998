// Runs the built server on real sockets, at the largest sizes that it allows. Tests of behavior go
// in src/main.tests. The program's path is in PROGRAM, and a free port in PORT.
import exec
import json
import net
import settings
import tasks
import server/listener { Connection }

fn word(text: Str, x: Int, y: Int, height: Int = 100) -> Text {
  "\{\"text\":\"{text}\",\"box\":[{x},{y},{x + 210},{y + height}]}"
}

fn page(number: Int, words: Str) -> Text {
  "\{\"type\":\"page\",\"page\":{number},\"width\":90000,\"height\":90000,\"words\":[{words}]}\n"
}

// Five columns of ten words to a row, listed in reading order.
fn columns(row_count: Int, text: Str) -> Text {
  List
    .filled_by(50 * row_count, at => {
      (column, row) = (at / (10 * row_count), at / 10 % row_count)
      word(text, 2_600 * column + 240 * (at % 10), 20_000 + 120 * row)
    })
    .join(",")
}

// Words that are too far apart to make rows, which is among the slowest pages to analyze.
fn scattered() -> Text {
  List.filled_by(10_000, at => word("x", 890 * (at % 100), 890 * (at / 100))).join(",")
}

// Five full columns from a scan, where every other word has no tall letters and a shorter box.
fn scanned_columns() -> Text {
  List
    .filled_by(10_000, at => {
      (x, y) = (2_600 * (at / 2_000) + 240 * (at % 10), 20_000 + 120 * (at / 10 % 200))
      if at % 2 == 0 { word("hall", x, y) } else { word("soon", x, y + 30, height: 70) }
    })
    .join(",")
}

const open = `{"type":"open","stream":1,"page":1,"screen_width":6000,"print_size":20,"lines":1}`

// The words of the next line, or none if the stream has finished.
fn next_line(edit connection: Connection) -> List<Int>? {
  loop {
    message = json.parse(connection.read_line(1 << 20))
    match message.at("type").text() {
      "line" => return message.at("words").items().map(index => index.int())
      "finished" => return none
      "error" => panic("the server refused a request")
      else => {}
    }
  }
}

// Sends a document of equal pages, and returns the words that it's read as.
fn read_through(port: net.Port, page_count: Int, words: Str) -> List<Int> {
  socket = net.connect("127.0.0.1", port)
  var connection = listener.wrap_outgoing(socket.id(), 120s)
  for number in 1..=page_count { connection.send_while_reading(page(number, words), 1 << 20) }
  connection.send(`{"type":"end"}` + "\n{open}\n")

  var read = next_line(edit connection) else panic("no first line")
  loop {
    connection.send(`{"type":"more","stream":1,"lines":1000}` + "\n")
    for _ in 0..1_000 { read.append(next_line(edit connection) else return read) }
  }
}

fn check_columns(port: net.Port, page_count: Int, row_count: Int, text: Str) {
  per_page = 50 * row_count
  read = read_through(port, page_count, columns(row_count, text))
  if read != List.filled_by(page_count * per_page, at => at % per_page) { panic("wrong order") }
}

// 27 stories, each of which is just a return line that names it and an onward line to the next
// page.
fn jumping_stories(number: Int) -> Text {
  var words = List<Text>()
  for story in 0..27 {
    lines = ["Name{story} continued from page {number - 1}", "Continued on page {number + 1}"]
    for row, line in lines {
      for at, text in line.words() {
        words.push(word(text, 240 * at, 20_000 + 240 * story + 120 * row))
      }
    }
  }

  words.join(",")
}

// The most pages and nearly the most words, where every jump has to be settled by a title.
fn check_stories(port: net.Port) {
  socket = net.connect("127.0.0.1", port)
  var connection = listener.wrap_outgoing(socket.id(), 120s)
  for number in 1..=2_000 {
    connection.send_while_reading(page(number, jumping_stories(number)), 1 << 20)
  }

  connection.send(`{"type":"end"}` + "\n" + open.replace("}", `,"story":true}`) + "\n")
  if next_line(edit connection) != [0, 1, 2, 3, 4] { panic("the story didn't start") }

  connection.send(`{"type":"skip","stream":1}` + "\n")
  for _ in 0..4 {
    connection.send(`{"type":"more","stream":1,"lines":1000}` + "\n")
    for _ in 0..500 {
      lines = [next_line(edit connection), next_line(edit connection)]
      if lines != [[9, 10, 11, 12, 13], [14, 15, 16, 17]] { panic("the story went astray") }
    }
  }

  connection.send(`{"type":"contents"}` + "\n")
  var reply = connection.read_line(1 << 20)
  while reply.contains("analyzed") { reply = connection.read_line(1 << 20) }
  if json.parse(reply).at("stories").items().count() != 27 { panic("wrong contents") }
}

fn check_oversized_message(port: net.Port) {
  socket = net.connect("127.0.0.1", port)
  var connection = listener.wrap_outgoing(socket.id(), 120s)
  connection.send(page(1, " ".repeat(16 << 20)))
  if not connection.read_line(1 << 10).contains("message_too_long") { panic("it wasn't refused") }
}

// Sends a message again and again, and reads no reply, until it's canceled.
fn pester(port: net.Port, message: Str) {
  while not tasks.is_canceled() {
    {
      socket = net.connect("127.0.0.1", port)
      var connection = listener.wrap_outgoing(socket.id(), 120s)
      while tasks.sleep(1ms) is :woke { connection.send(message) }
    } catch _ {}  // The server may hang up on a stranger, who then comes back.
  }
}

fn time_to_refuse(port: net.Port, message: Str) -> Duration {
  socket = net.connect("127.0.0.1", port)
  var connection = listener.wrap_outgoing(socket.id(), 120s)
  start = Clock.monotonic()
  connection.send(message)
  if not connection.read_line(1 << 10).contains("bad_request") { panic("it wasn't refused") }
  Clock.monotonic() - start
}

// Readers connect just after some strangers, who keep the server busy until the readers finish.
fn check_readers_among_strangers(port: net.Port) {
  slow_to_refuse = `{"numbers":[` + "1,".repeat(8_000_000) + `1],"type":"end"}` + "\n"
  deeply_nested = `{"lists":` + "[".repeat(16_000_000) + "\n"
  too_long = page(1, " ".repeat(16 << 20))
  large_replies = page(1, scattered()) + (`{"type":"outline","page":1}` + "\n").repeat(100)
  messages = List.filled(4, slow_to_refuse) + [deeply_nested, too_long, large_replies]

  // This is several times what the readers need, and it grows on a slow machine.
  limit = max(5s, time_to_refuse(port, slow_to_refuse) * 40)
  outcome = tasks.within(
    limit,
    () => tasks.cancel_when(
      () => tasks.each_index(8, at => {
        _ = tasks.sleep(10ms * at)
        check_columns(port, 2, 10, "word")
      }),
      () => tasks.each_index(messages.size, at => pester(port, messages[at])),
    ),
  )
  if outcome is not :whole(_) { panic("strangers held up a reader") }
}

// The stranger's first page is among the slowest to analyze.
// A reader who had to wait for that would finish no sooner than the stranger.
fn check_reader_beside_slow_page(port: net.Port) {
  socket = net.connect("127.0.0.1", port)
  var stranger = listener.wrap_outgoing(socket.id(), 120s)
  for number in 1..=3 {
    stranger.send(page(number, nested(250)))
    if not stranger.read_line(1 << 10).contains("received") { panic("a page was refused") }
  }

  start = Clock.monotonic()
  _ = tasks.sleep(50ms)
  check_columns(port, 1, 10, "word")
  reader_time = Clock.monotonic() - start
  if not stranger.read_line(1 << 10).contains("analyzed") { panic("a page wasn't analyzed") }
  if reader_time * 2 > Clock.monotonic() - start { panic("a stranger's page held up a reader") }
}

// How long the first page's outline takes, once the pages have been sent.
fn time_to_analyze(port: net.Port, first: Str, second: Str) -> Duration {
  socket = net.connect("127.0.0.1", port)
  var connection = listener.wrap_outgoing(socket.id(), 120s)
  connection.send(page(1, first) + page(2, second))
  read_until(edit connection, `"received","page":2`)

  start = Clock.monotonic()
  connection.send(`{"type":"outline","page":1}` + "\n")
  if not connection.read_line(16 << 20).contains(`"order"`) { panic("there was no outline") }
  Clock.monotonic() - start
}

// A margin full of long numbers, which differ from another page's only at the end.
fn long_numbers(last: Int) -> Text {
  text = "1.".repeat(300) + "{last}"
  List.filled_by(6_000, at => word(text, 300 * (at - 3_000), 100, height: 2)).join(",")
}

// 5,000 headings, each `step` further right than the last, inside 500 columns within columns.
fn nested(step: Int) -> Text {
  var words =
    List.filled_by(5_000, at => word("ABC", step * at - 300_000, 200_000 + 40 * at, height: 10))
  for level in 1..=500 {
    (x, y) = (-300_000 - 400 * level, 400_000 + 100 * level)
    words.push(word("ABC", x, 100_000, height: 10))
    words.push("\{\"text\":\"ABC\",\"box\":[{x},{y},1000000,{y + 10}]}")
  }

  words.join(",")
}

// 3,000 columns, each broken by a headline a little lower than the last one's.
fn broken_columns() -> Text {
  List
    .filled_by(3_000, at => {
      (x, y) = (600 * at - 900_000, 30_000 + 40 * at)
      "{word("x", x, y - 20_000, 10)},{word("News", x, y, 30)},{word("x", x, y + 20_000, 10)}"
    })
    .join(",")
}

fn return_line(x: Int, y: Int) -> Text {
  words: List<Str> = ["Continued", "from", "page", "1"]
  List.filled_by(words.size, at => word(words[at], x + 213 * at, y, height: 10)).join(",")
}

// 1,600 columns, each broken by a return line a little lower than the last one's.
fn continued_columns() -> Text {
  List
    .filled_by(1_600, at => {
      x = 1_100 * at - 900_000
      "{word("x", x, 20_000, 10)},{return_line(x, 30_000 + 40 * at)},{word("x", x, 200_000, 10)}"
    })
    .join(",")
}

// A margin of 2,000 different headlines, each over a return line.
fn continued_headlines() -> Text {
  List
    .filled_by(2_000, at => {
      x = 990 * at - 990_000
      "{word("News{at.to_radix(36, 3)}", x, 2_000, 20)},{return_line(x, 2_030)}"
    })
    .join(",")
}

// A heap of words, and a heap of raised marks that are each hard against them all.
fn heap_with_marks() -> Text {
  List.filled(5_000, "{word("1", 0, 20_000)},{word("2", 210, 19_980, height: 60)}").join(",")
}

fn in_line(across: Int, down: Int) -> Text {
  List.filled_by(10_000, at => word("1", across * at, down * at, height: 10)).join(",")
}

// No page costs much more than one on which every word has to be compared with every other.
fn check_contrived_pages(port: net.Port) {
  limit = max(5s, time_to_analyze(port, scattered(), scattered()) * 20)
  for (name, first, second) in [
    ("nested columns", nested(0), ""),
    ("nested stairs", nested(250), ""),
    ("broken columns", broken_columns(), ""),
    ("continued columns", continued_columns(), ""),
    ("continued headlines", continued_headlines(), continued_headlines()),
    ("a heap", in_line(0, 0), in_line(0, 0)),
    ("a heap with marks", heap_with_marks(), heap_with_marks()),
    ("one row", in_line(90, 0), in_line(90, 0)),
    ("one column", in_line(0, 90), in_line(0, 90)),
    ("stairs", in_line(90, 90), in_line(90, 90)),
    ("long numbers", long_numbers(7), long_numbers(14)),
  ] {
    if time_to_analyze(port, first, second) > limit { panic("{name} took too long") }
  }
}

fn read_until(edit connection: Connection, text: Str) {
  while not connection.read_line(1 << 20).contains(text) {}
}

// An app asks for a line of page 1 and the outline of a slow page 4, in one write.
fn check_line_before_later_page(port: net.Port) {
  socket = net.connect("127.0.0.1", port)
  var connection = listener.wrap_outgoing(socket.id(), 120s)
  connection.send(page(1, columns(2, "word")) + page(2, "") + page(3, "") + page(4, scattered()))
  read_until(edit connection, `"analyzed","page":2`)

  start = Clock.monotonic()
  connection.send("{open}\n" + `{"type":"outline","page":4}` + "\n")
  read_until(edit connection, `"type":"line"`)
  line_time = Clock.monotonic() - start
  read_until(edit connection, `"type":"outline"`)
  if line_time * 2 > Clock.monotonic() - start { panic("a line waited for a later page") }
}

// Sends the largest document a page at a time, and returns how many pages there was room for.
fn pages_accepted(edit connection: Connection) -> Int {
  words = columns(200, "w".repeat(33))
  for number in 1..=50 {
    connection.send(page(number, words))
    var reply = connection.read_line(1 << 10)
    while reply.contains("analyzed") { reply = connection.read_line(1 << 10) }
    if reply.contains("server_full") { return number - 1 }
    if not reply.contains("received") { panic("a page was refused") }
    if number > 2 { read_until(edit connection, "analyzed") }
  }

  50
}

// Up to `app_count` apps send documents until the server is full. Each can then read what it sent.
fn check_full_server(port: net.Port, app_count: Int) {
  if app_count == 0 { panic("the server never filled") }

  socket = net.connect("127.0.0.1", port)
  var connection = listener.wrap_outgoing(socket.id(), 120s)
  page_count = pages_accepted(edit connection)
  if page_count == 50 { check_full_server(port, app_count - 1) }
  if page_count == 0 { return }

  connection.send(open.replace(`"page":1`, `"page":` + "{page_count}") + "\n")
  if next_line(edit connection) is none { panic("an accepted page couldn't be read") }
}

// `memory` is the server's limit.
fn with_server<E>(port: net.Port, memory: Setting, checks: fn() fails E) {
  program = Env.get("PROGRAM") else panic("PROGRAM isn't set")
  command = exec.any_program(program, ["--listen", "127.0.0.1:{port}"])
  limit = exec.EnvVar { name: "STET_MEMORY", value: memory }
  :started(server) = exec.start(command, exec.Start {
    output: :pipe,
    error: :inherit,
    settings: [limit],
  }) else panic("the server didn't start")

  if Exec.stream(server, :output)?.next() is none { panic("the server didn't start") }

  checks()
  if exec.stop(server, :term, 10s) is not :exited(0) { panic("the server didn't stop cleanly") }
}

fn check_sizes_and_load(port: net.Port) {
  check_oversized_message(port)
  check_columns(port, 50, 200, "w".repeat(33))  // the most words, on a page and in all, and text
  check_columns(port, 2_000, 5, "word")         // the most pages
  check_stories(port)
  tasks.each_index(100, _ => check_columns(port, 4, 10, "word"))
  if read_through(port, 1, scattered()).sorted() != List.filled_by(10_000, at => at) {
    panic("scattered words were lost or repeated")
  }

  if read_through(port, 5, scanned_columns()) != List.filled_by(50_000, at => at % 10_000) {
    panic("a scan was read in the wrong order")
  }

  check_contrived_pages(port)
  check_line_before_later_page(port)
  check_reader_beside_slow_page(port)
  check_readers_among_strangers(port)
}

fn main() {
  port = settings.port("PORT") else panic("PORT isn't set")
  with_server(port, "512M", () => check_full_server(port, 20))
  with_server(port, "4G", () => check_sizes_and_load(port))
}
