// The proof measures a line word by word. These tests measure its text as a whole, which could
// differ where two words' characters combine.
import ./analysis
import ./stream { Position }
import ./typeset { Sheet }
import ./wrap { Display }

// A document of one page, which has been analyzed.
pub fn document_of(sheet: Sheet) -> Document {
  var document = Document()
  document.add(1, sheet.page())
  document.settle(0, analysis.analyze(sheet.page()))
  document
}

// All the lines of a stream that starts at entry `at` of the first page's reading order.
pub fn lines_from(
  document: Document,
  at: Size,
  direction: Direction,
  line_width: Size,
) -> List<SendLine> {
  display = Display { screen_width: 6 * line_width, print_size: 10 }
  var reading = Reading(1, Stream(:order, Position { page: 0, at }, display))
  var lines = List<SendLine>()
  reading.ask(direction, 1_000)
  while reading.go_on(document) is :send(:line(line)) { lines.push(line) }
  lines
}

fn lines_on(sheet: Sheet, line_width: Size) -> List<SendLine> {
  lines_from(document_of(sheet), 0, :forward, line_width)
}

test "a wide character takes the room of two, and an accent takes none" {
  var sheet = Sheet {}
  sheet.row(500, 2_000, "日本 cafe\u{301} 本本本本本")
  expect lines_on(sheet, 9).map(line => (line.text, line.overflows))
    == [("日本 cafe\u{301}", false), ("本本本本本", true)]
}

// How the first of two words is set: in the same row, at the end of the row above, or as a drop
// capital.
type Setting = beside | above | dropped

fn two_words(first: Str, second: Str, setting: Setting) -> Sheet {
  var sheet = Sheet {}
  match setting {
    :beside => sheet.row(500, 2_000, "{first} {second}")
    :above => sheet.rows(500, 2_000, [first, second])
    :dropped => {
      sheet.row(500, 2_000, first, size: 220)
      sheet.row(sheet.words[0].box[2] + 20, 2_000, second)
    }
  }

  sheet
}

test "a line's whole text fits, however its words' characters combine" {
  first = each("T", "É", "Ⓜ", "❤", "1", "re-", "re\u{ad}", "本", "🇬", "👩\u{200d}")
  second =
    each("he", "本", "\u{301}e", "\u{fe0f}ore", "\u{20e3}", "\u{200d}👩", "👩", "🇧", "\u{1f3fb}")
  setting = each(Setting.all)
  sheet = two_words(first, second, setting)
  for line_width in 1..=8 {
    lines = lines_on(sheet, line_width)
    is_mended = first.starts_with("re") and second == "he" and setting is :above and line_width >= 4
    expected = if is_mended { "rehe" } else { "{first}{second}" }
    expect lines.map(line => line.text).join("").replace(" ", "") == expected
    for line in lines {
      expect line.overflows == (unicode.display_width(line.text) > line_width)
    }
  }
}

test "a drop capital stays with the broken word that it begins" {
  (line_width, expected) = each((8, "Together/we"), (7, "Toge-/ther we"))
  var sheet = two_words("T", "oge-", :dropped)
  sheet.row(630, 2_120, "ther we")
  expect lines_on(sheet, line_width).map(line => line.text).join("/") == expected
}

test "a word that's broken twice moves whole, or is split as late as it can be" {
  (line_width, expected) =
    each((11, "a community"), (9, "a/community"), (8, "a commu-/nity"), (7, "a com-/munity"))
  var sheet = Sheet {}
  sheet.rows(500, 2_000, ["a com-", "mu-", "nity"])
  expect lines_on(sheet, line_width).map(line => line.text).join("/") == expected
}
