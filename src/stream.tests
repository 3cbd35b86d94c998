import ./analysis
import ./typeset { Sheet }

// Ten characters to a line.
const narrow = Display { screen_width: 60, print_size: 10 }

fn Document.add_analyzed(edit self, text: Str) {
  var sheet = Sheet {}
  sheet.row(500, 2_000, text)
  @add(@pages.size + 1, sheet.page())
  @settle(@pages.size - 1, analysis.analyze(sheet.page()))
}

fn three_pages() -> Document {
  var document = Document()
  for text in ["one two three four five", "", "six seven eight"] { document.add_analyzed(text) }
  document
}

// Steps until the request is met, or a page is needed.
fn Stream.read_lines(
  edit self,
  document: Document,
  direction: Direction,
  lines: Size,
) -> List<Text> {
  @ask(direction, lines)
  var read = List<Text>()
  while @lines_wanted > 0 {
    match @step(document) {
      :line(line) => {
        entries = document.entries(line.page, @track)[line.start..line.end]
        read.push(entries.map(entry => document.pages[line.page].words[entry.word].text).join(" "))
      }
      :turned_page => {}
      :needs_page(page) => return read + ["(needs {page})"]
      :finished => read.push("(finished)")
    }
  }

  read
}

test "a stream goes outward in both directions, and over a blank page" {
  var document = three_pages()
  document.end()
  var stream = Stream(:order, Position { page: 2, at: 1 }, narrow)
  expect stream.read_lines(document, :forward, 1) == ["seven"]
  expect stream.read_lines(document, :back, 2) == ["six", "five"]
  expect stream.read_lines(document, :forward, 9) == ["eight", "(finished)"]
  expect stream.read_lines(document, :back, 9) == ["three four", "one two", "(finished)"]
}

test "a stream waits at the last page that has come" {
  var document = three_pages(), stream = Stream(:order, Position { page: 2, at: 2 }, narrow)
  expect stream.read_lines(document, :forward, 2) == ["eight", "(needs 3)"]
  document.add_analyzed("nine")
  expect stream.read_lines(document, :forward, 1) == ["nine"]
}

// Six characters to a line.
const narrower = Display { screen_width: 60, print_size: 16 }

test "a new print size starts from the top of the latest lines" {
  document = three_pages()
  var stream = Stream(:order, Position { page: 0, at: 0 }, narrow)
  expect stream.read_lines(document, :forward, 1) == ["one two"]
  expect stream.read_lines(document, :forward, 3) == ["three four", "five", "six seven"]
  stream.resize(narrower)
  expect stream.read_lines(document, :forward, 2) == ["three", "four"]
  expect stream.read_lines(document, :back, 2) == ["two", "one"]
  stream.resize(narrow)
  expect stream.read_lines(document, :forward, 1) == ["one two"]
}

test "a request that brings no lines leaves the place alone" {
  document = three_pages()
  var stream = Stream(:order, Position { page: 2, at: 1 }, narrow)
  _ = stream.read_lines(document, :forward, 2)
  expect stream.read_lines(document, :forward, 2) == ["(needs 3)"]
  stream.resize(narrower)
  expect stream.read_lines(document, :forward, 1) == ["seven"]
}

test "going back stops at a page that hasn't been analyzed, and goes on once it is" {
  var document = Document(), sheet = Sheet {}
  sheet.row(500, 2_000, "one two")
  document.add(1, sheet.page())
  document.add_analyzed("three four")
  var stream = Stream(:order, Position { page: 1, at: 1 }, narrow)
  expect stream.read_lines(document, :back, 2) == ["three", "(needs 0)"]
  document.settle(0, analysis.analyze(sheet.page()))
  expect stream.read_lines(document, :back, 2) == ["one two", "(finished)"]
}
