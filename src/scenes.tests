// Plays a reading app, for src/main.tests and src/scenes_*.tests. Each of their tests is a scene,
// which runs the real main on a simulated network and clock.
import json
import server/scenarios { write_bytes }
import ./main
import ./protocol { Outline, Reply }
import ./sources
import ./typeset { Sheet }

pub fn with_server(scenario: fn()) {
  scenarios.run(main.main, settings: ["--listen", "127.0.0.1:8090"], scenario)
}

// Sending requests.

// The name of the connection that's used unless a test gives another.
pub const reader = "reader"

// Sends a message, and returns the messages that arrive within a second.
pub fn exchange(message: Str, connection: Str = reader) -> List<Text> {
  write_bytes(connection, "{message}\n", 1s).bytes().utf8_lossy().lines().map(line => copy line)
}

// The same, without the notices that pages have been analyzed.
pub fn send(message: Str, connection: Str = reader) -> List<Text> {
  exchange(message, connection).filter(reply => not reply.starts_with(`{"type":"analyzed"`))
}

pub fn blank_page(number: Int) -> Text {
  `{"type":"page","width":600,"height":800,"words":[],"page":` + "{number}}"
}

pub fn page_message(number: Int, sheet: Sheet) -> Text {
  json.encode(protocol.page_request(number, sheet.letter_page()))
}

pub fn send_page(number: Int, sheet: Sheet) -> List<Text> { send(page_message(number, sheet)) }

pub fn send_document(sheets: [Sheet]) {
  for at, sheet in sheets { _ = send_page(at + 1, sheet) }
  _ = send(`{"type":"end"}`)
}

// Sends a document that has just these rows.
pub fn send_rows(rows: [Str]) {
  var sheet = Sheet {}
  sheet.rows(500, 1_500, rows)
  send_document([sheet])
}

// A line has 20 characters in the usual print size, and 10 in the large one.
const usual = 50
pub const large = 100

// Opens a stream. A field that isn't given is left out of the request, for the server to fill in.
pub fn open(
  page: Int,
  word: Int? = none,
  point: (Int, Int)? = none,
  lines: Int? = none,
  story: Bool? = none,
  print_size: Int = usual,
  stream: Int = 1,
  connection: Str = reader,
) -> List<Text> {
  var fields = "\"stream\":{stream},\"page\":{page},\"print_size\":{print_size}"
  if word is some(index) { fields.add(",\"word\":{index}") }
  if point is some((x, y)) { fields.add(",\"point\":[{x},{y}]") }
  if lines is some(count) { fields.add(",\"lines\":{count}") }
  if story is some(is_story) { fields.add(",\"story\":{is_story}") }
  send(`{"type":"open","screen_width":600,` + fields + "}", connection)
}

// Sends a request for stream 1, and gives the replies in brief.
pub fn ask(kind: Str, fields: Str = "") -> List<Text> {
  rest = if fields.is_empty() { "" } else { ",{fields}" }
  brief(send(`{"stream":1,"type":"` + "{kind}\"{rest}}"))
}

// Reading replies.

pub fn is_error(replies: [Text], code: Str) -> Bool {
  replies is [reply] and reply.starts_with(`{"type":"error","code":"` + code + `"`)
}

// Each message in a few words. A line is just its text.
pub fn brief(messages: [Text]) -> List<Text> {
  messages.map(message => match json.decode<Reply>(message) {
    :line(line) => line.text
    :opened(place) | :resized(place) | :skipped(place) =>
      "(at word {place.word else -1} of page {place.page})"
    :analyzed(about) => "(analyzed {about.page})"
    :waiting(waiting) => "(waiting for page {waiting.page})"
    :error(problem) => "({problem.code})"
    else => "({json.parse(message).at("type").text()})"
  })
}

// The runs of words that lines give, such as "1:0-30", and any other messages in brief.
pub fn runs(messages: [Text]) -> Text {
  var found = List<Text>(), run: (Int, Int, Int)? = none
  for message in messages {
    :line(line) = json.decode<Reply>(message) else {
      found.append(brief([message]))
      run = none
      continue
    }

    for word in line.words {
      var first = word
      if run is some((page, start, last)) and (page, last + 1) == (line.page, word) {
        _ = found.pop()
        first = start
      }

      run = (line.page, first, word)
      found.push("{line.page}:{first}-{word}")
    }
  }

  found.join(" ")
}

// Asking about the document that has been sent.

pub fn outline_of(page: Int) -> Outline {
  :outline(outline) = json.decode<Reply>(send(`{"type":"outline","page":` + "{page}}")[0])
    else panic("there was no outline")
  outline
}

// The text of each passage in page 1's reading order.
pub fn passage_texts() -> List<Text> { outline_of(1).order.map(item => item.text) }

pub fn side_list(page: Int) -> List<Text> { sources.describe(outline_of(page).side) }

// The words of each of a page's jump lines. Nothing may be in its side list.
pub fn jump_lines(page: Int) -> List<List<Size>> {
  outline = outline_of(page)
  expect outline.side.is_empty()
  outline.order.filter(item => item.label is :jump).map(item => item.words)
}

// Each story's title, page and word.
pub fn stories() -> List<Text> {
  :contents(listing) =
    json.decode<Reply>(send(`{"type":"contents"}`)[0]) else panic("there were no contents")
  listing.stories.map(story => "{story.title} {story.page}:{story.word}")
}

// The runs that a story stream gives, from this word to the story's end.
pub fn story_from(page: Int, word: Int) -> Text {
  replies = open(page, word, lines: 1_000, story: true)
  _ = ask("close")
  runs(replies[1..])
}
