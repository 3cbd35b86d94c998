// Fills the built server's memory.
import net
import settings
import server/listener { Connection }
import ./client { columns, next_line, open, page, read_until, with_server }

// Sends the largest document a page at a time, and returns how many pages there was room for.
fn pages_accepted(edit connection: Connection) -> Int {
  words = columns(200, "w".repeat(33))
  for number in 1..=50 {
    connection.send(page(number, words))
    var reply = connection.read_line(1 << 10)
    while reply.contains("analyzed") { reply = connection.read_line(1 << 10) }
    if reply.contains("server_full") { return number - 1 }
    if not reply.contains("received") { panic("a page was refused") }
    if number > 2 { read_until(edit connection, "analyzed") }
  }

  50
}

// Up to `app_count` apps send documents until the server is full. Each can then read what it sent.
fn check_full_server(port: net.Port, app_count: Int) {
  if app_count == 0 { panic("the server never filled") }

  socket = net.connect("127.0.0.1", port)
  var connection = listener.wrap_outgoing(socket.id(), 120s)
  page_count = pages_accepted(edit connection)
  if page_count == 50 { check_full_server(port, app_count - 1) }
  if page_count == 0 { return }

  connection.send(open.replace(`"page":1`, `"page":` + "{page_count}") + "\n")
  if next_line(edit connection) is none { panic("an accepted page couldn't be read") }
}

fn main() {
  port = settings.port("PORT") else panic("PORT isn't set")
  with_server(port, "512M", () => check_full_server(port, 20))
}
