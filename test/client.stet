// What the scripts here share. They run the built server on real sockets, and tests of behavior go
// in src/. The program's path is in PROGRAM, and a free port in PORT.
import exec
import json
import net
import server/listener { Connection }

pub fn word(text: Str, x: Int, y: Int, height: Int = 100) -> Text {
  "\{\"text\":\"{text}\",\"box\":[{x},{y},{x + 210},{y + height}]}"
}

pub fn page(number: Int, words: Str) -> Text {
  "\{\"type\":\"page\",\"page\":{number},\"width\":90000,\"height\":90000,\"words\":[{words}]}\n"
}

// Five columns of ten words to a row, listed in reading order.
pub fn columns(row_count: Int, text: Str) -> Text {
  List
    .filled_by(50 * row_count, at => {
      (column, row) = (at / (10 * row_count), at / 10 % row_count)
      word(text, 2_600 * column + 240 * (at % 10), 20_000 + 120 * row)
    })
    .join(",")
}

// Words that are too far apart to make rows, which is among the slowest pages to analyze.
pub fn scattered() -> Text {
  List.filled_by(10_000, at => word("x", 890 * (at % 100), 890 * (at / 100))).join(",")
}

pub const open = `{"type":"open","stream":1,"page":1,"screen_width":6000,"print_size":20,"lines":1}`

// The words of the next line, or none if the stream has finished.
pub fn next_line(edit connection: Connection) -> List<Int>? {
  loop {
    message = json.parse(connection.read_line(1 << 20))
    match message.at("type").text() {
      "line" => return message.at("words").items().map(index => index.int())
      "finished" => return none
      "error" => panic("the server refused a request")
      else => {}
    }
  }
}

// Sends a document of equal pages, and returns the words that it's read as.
pub fn read_through(port: net.Port, page_count: Int, words: Str) -> List<Int> {
  socket = net.connect("127.0.0.1", port)
  var connection = listener.wrap_outgoing(socket.id(), 120s)
  for number in 1..=page_count { connection.send_while_reading(page(number, words), 1 << 20) }
  connection.send(`{"type":"end"}` + "\n{open}\n")

  var read = next_line(edit connection) else panic("no first line")
  loop {
    connection.send(`{"type":"more","stream":1,"lines":1000}` + "\n")
    for _ in 0..1_000 { read.append(next_line(edit connection) else return read) }
  }
}

pub fn check_columns(port: net.Port, page_count: Int, row_count: Int, text: Str) {
  per_page = 50 * row_count
  read = read_through(port, page_count, columns(row_count, text))
  if read != List.filled_by(page_count * per_page, at => at % per_page) { panic("wrong order") }
}

pub fn read_until(edit connection: Connection, text: Str) {
  while not connection.read_line(1 << 20).contains(text) {}
}

// `memory` is the server's limit.
pub fn with_server<E>(port: net.Port, memory: Setting, checks: fn() fails E) {
  program = Env.get("PROGRAM") else panic("PROGRAM isn't set")
  command = exec.any_program(program, ["--listen", "127.0.0.1:{port}"])
  limit = exec.EnvVar { name: "STET_MEMORY", value: memory }
  :started(server) = exec.start(command, exec.Start {
    output: :pipe,
    error: :inherit,
    settings: [limit],
  }) else panic("the server didn't start")

  if Exec.stream(server, :output)?.next() is none { panic("the server didn't start") }

  checks()
  if exec.stop(server, :term, 10s) is not :exited(0) { panic("the server didn't stop cleanly") }
}
