// Runs the built server at the largest sizes that it allows, and with many readers.
import json
import net
import settings
import tasks
import server/listener
import ./client { check_columns, next_line, open, page, read_through, scattered, with_server, word }

// Five full columns from a scan, where every other word has no tall letters and a shorter box.
fn scanned_columns() -> Text {
  List
    .filled_by(10_000, at => {
      (x, y) = (2_600 * (at / 2_000) + 240 * (at % 10), 20_000 + 120 * (at / 10 % 200))
      if at % 2 == 0 { word("hall", x, y) } else { word("soon", x, y + 30, height: 70) }
    })
    .join(",")
}

// 27 stories, each of which is just a return line that names it and an onward line to the next
// page.
fn jumping_stories(number: Int) -> Text {
  var words = List<Text>()
  for story in 0..27 {
    lines = ["Name{story} continued from page {number - 1}", "Continued on page {number + 1}"]
    for row, line in lines {
      for at, text in line.words() {
        words.push(word(text, 240 * at, 20_000 + 240 * story + 120 * row))
      }
    }
  }

  words.join(",")
}

// The most pages and nearly the most words, where every jump has to be settled by a title.
fn check_stories(port: net.Port) {
  socket = net.connect("127.0.0.1", port)
  var connection = listener.wrap_outgoing(socket.id(), 120s)
  for number in 1..=2_000 {
    connection.send_while_reading(page(number, jumping_stories(number)), 1 << 20)
  }

  connection.send(`{"type":"end"}` + "\n" + open.replace("}", `,"story":true}`) + "\n")
  if next_line(edit connection) != [0, 1, 2, 3, 4] { panic("the story didn't start") }

  connection.send(`{"type":"skip","stream":1}` + "\n")
  for _ in 0..4 {
    connection.send(`{"type":"more","stream":1,"lines":1000}` + "\n")
    for _ in 0..500 {
      lines = [next_line(edit connection), next_line(edit connection)]
      if lines != [[9, 10, 11, 12, 13], [14, 15, 16, 17]] { panic("the story went astray") }
    }
  }

  connection.send(`{"type":"contents"}` + "\n")
  var reply = connection.read_line(1 << 20)
  while reply.contains("analyzed") { reply = connection.read_line(1 << 20) }
  if json.parse(reply).at("stories").items().count() != 27 { panic("wrong contents") }
}

fn check_oversized_message(port: net.Port) {
  socket = net.connect("127.0.0.1", port)
  var connection = listener.wrap_outgoing(socket.id(), 120s)
  connection.send(page(1, " ".repeat(16 << 20)))
  if not connection.read_line(1 << 10).contains("message_too_long") { panic("it wasn't refused") }
}

fn check_sizes_and_load(port: net.Port) {
  check_oversized_message(port)
  check_columns(port, 50, 200, "w".repeat(33))  // the most words, on a page and in all, and text
  check_columns(port, 2_000, 5, "word")         // the most pages
  check_stories(port)
  tasks.each_index(100, _ => check_columns(port, 4, 10, "word"))
  if read_through(port, 1, scattered()).sorted() != List.filled_by(10_000, at => at) {
    panic("scattered words were lost or repeated")
  }

  if read_through(port, 5, scanned_columns()) != List.filled_by(50_000, at => at % 10_000) {
    panic("a scan was read in the wrong order")
  }
}

fn main() {
  port = settings.port("PORT") else panic("PORT isn't set")
  with_server(port, "4G", () => check_sizes_and_load(port))
}
