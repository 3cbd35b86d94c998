// Runs the built server on the largest documents that are full of broken words.
import json
import net
import settings
import server/listener
import ./client { check_columns, page, read_through, read_until, with_server, word }

// A page of the most words, each of the greatest size, which are all one broken word.
fn check_longest_broken_word(port: net.Port) {
  letters = "w".repeat(999)
  words = List.filled_by(10_000, at => word("{letters}-", 0, 12 * at, height: 10)).join(",")
  if read_through(port, 1, words) != List.filled_by(10_000, at => at) { panic("wrong order") }

  socket = net.connect("127.0.0.1", port)
  var connection = listener.wrap_outgoing(socket.id(), 120s)
  connection.send(page(1, words) + `{"type":"contents"}` + "\n")
  read_until(edit connection, "received")
  listing = json.parse(connection.read_line(16 << 20))
  if listing.at("stories").item(0).at("title").text() != "{letters.repeat(10_000)}-" {
    panic("the longest word wasn't mended")
  }
}

fn main() {
  port = settings.port("PORT") else panic("PORT isn't set")
  with_server(port, "4G", () => {
    check_columns(port, 50, 200, "w".repeat(32) + "-")
    check_longest_broken_word(port)
  })
}
