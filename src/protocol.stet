// The messages on the wire. Each is one line of JSON, whose "type" says which it is.
import json { Json }
import unicode
import ./layout { Entry, Label }
import ./page { Coordinate, Length, Page, Words }
import ./pointing { Target }
import ./stream { Direction }
import ./wording
import ./wrap

pub type Request =
  | page(SendPage)
  | end
  | outline(AboutPage)
  | contents
  | open(Open)
  | more(More)
  | resize(Resize)
  | skip(Skip)
  | close(AboutStream)

pub Request is Json { tag = :member("type") }

pub data SendPage { page: Int, width: Length, height: Length, words: Words }

pub type LineCount = Int where 0 <= it <= 1_000

pub data Open {
  stream: Int,
  page: Int,
  word: Int?,
  point: [Coordinate; 2]?,
  screen_width: Length,
  print_size: Length,
  lines: LineCount = 0,
  story: Bool = false,
} where word is none or point is none, "give a word or a point, and not both"

pub fn Open.target(self) -> Target {
  claim if @word is some(word) { result == :word(word) }
  claim if @point is some(point) { result == :point(point[0], point[1]) }
  claim if @word is none and @point is none { result is :top }

  if @word is some(word) { return :word(word) }
  if @point is some([x, y]) { :point(x, y) } else { :top }
}

pub data More { stream: Int, lines: LineCount = 1, direction: Direction = :forward }

// An app that holds lines back knows the reader's place better than the server does, and may name
// it.
pub data Resize {
  stream: Int,
  print_size: Length,
  screen_width: Length?,
  place: PageWord?,
  lines: LineCount = 0,
}

pub data PageWord { page: Int, word: Int }

pub data Skip { stream: Int, direction: Direction = :forward, lines: LineCount = 0 }

pub type Reply =
  | received(AboutPage)
  | analyzed(AboutPage)
  | ended(Ended)
  | outline(Outline)
  | contents(Listing)
  | opened(Place)
  | resized(Place)
  | skipped(Place)
  | line(SendLine)
  | waiting(Waiting)
  | finished(Finished)
  | closed(AboutStream)
  | error(Problem)

pub Reply is Json { tag = :member("type") }

pub data AboutPage { page: Int }
pub data AboutStream { stream: Int }
pub data Ended { pages: Int }
pub data Outline { page: Int, order: List<Item>, side: List<Item> }
pub data Item { label: Label, text: Text, words: List<Size> }
pub data Listing { stories: List<Story>, complete: Bool }
pub data Story { title: Text, page: Int, word: Size }
pub data Place { stream: Int, page: Int, word: Size?, line_width: Int }
pub data Waiting { stream: Int, page: Int }
pub data Finished { stream: Int, direction: Direction }
pub data Problem { code: Text, message: Text }

pub data SendLine {
  stream: Int,
  direction: Direction,
  page: Int,
  label: Label,
  text: Text,
  words: List<Size>,
  starts_passage: Bool,
  overflows: Bool,
}

pub fn Reply.encode(self) -> Text { "{json.encode(self)}\n" }

pub fn error(code: Str, message: Str) -> Reply { :error(Problem { code, message }) }

// The entries' words, with a space before each later one that has one. The last is just as the app
// sent it, so it keeps any hyphen.
pub spec fn text_of(page: Page, entries: [Entry]) -> [u8] {
  last = entries.last() else return []
  mended_text(page, entries[..entries.size - 1])
    + space_before_last(entries)
    + word_on(page, last.word).bytes
}

// The text of a line's first entries, when more follow them.
spec fn mended_text(page: Page, entries: [Entry]) -> [u8] {
  last = entries.last() else return []
  mended_text(page, entries[..entries.size - 1])
    + space_before_last(entries)
    + mended(page, last).bytes
}

spec fn space_before_last(entries: [Entry]) -> [u8] {
  if entries is [.., _, last] and last.space == 1 { [' '] } else { [] }
}

// How a word is shown when the next shares its line.
spec fn mended(page: Page, entry: Entry) -> Str {
  word = word_on(page, entry.word)
  if entry.part is :first_half { wording.without_hyphen(word) } else { word }
}

spec fn word_on(page: Page, index: Size) -> Str {
  if page.words.get(index) is some(word) { word.text } else { "" }
}

// How wide a text of `size` bytes is that shows these entries, going by the page that the app sent.
// Any of it that isn't one of their words counts as a space.
pub spec fn width_on(page: Page, entries: [Entry], size: Int) -> Int {
  last = entries.last() else return size
  spaces = size
    - entries[..entries.size - 1].sum(entry => mended(page, entry).size)
    - word_on(page, last.word).size
  spaces
    + entries.sum(entry => unicode.display_width(word_on(page, entry.word)))
    - wrap.hyphens_left_out(entries)
}

// A message that spells these entries is as wide as wrapping takes them to be.
pub proof fn text_adds_up(page: Page, entries: [Entry]) {
  require layout.are_measured(entries, page)
  claim width_on(page, entries, text_of(page, entries).size) == wrap.width_of(entries)

  if entries.size > 0 { text_adds_up(page, entries[..entries.size - 1]) }
}

// Describes entries of one passage. A broken word is mended if both of its halves are among them.
pub fn Item.of(page: Page, entries: [Entry]) -> Item {
  claim result.words == entries.map(entry => entry.word) and result.label == entries[0].label
  claim result.text.bytes == text_of(page, entries)

  var text = ""
  for at, entry in entries {
    invariant text.bytes
      == if at < entries.size { mended_text(page, entries[..at]) } else { text_of(page, entries) }

    if at > 0 and entry.space == 1 { text.push(' ') }
    word = page.words[entry.word].text
    is_mended = entry.part is :first_half and at + 1 < entries.size
    text.add(if is_mended { wording.without_hyphen(word) } else { word })
  }

  Item { label: entries[0].label, text, words: entries.map(entry => entry.word) }
}

pub fn items_in(page: Page, entries: [Entry]) -> List<Item> {
  entries.chunks_by(entry => entry.passage).map(passage => Item.of(page, passage))
}
