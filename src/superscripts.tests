import ./analysis
import ./page { Coordinate, Word }
import ./protocol
import ./typeset { Sheet, garden_row }

// Each passage's label and text, in the reading order and then in the side list.
fn outline(sheet: Sheet) -> List<Text> {
  page = sheet.letter_page()
  found = analysis.analyze(page)
  protocol.items_in(page, found.order + found.side).map(item => "{item.label.name}: {item.text}")
}

fn Sheet.with_word(self, text: Str, box: [Coordinate; 4]) -> Sheet {
  Sheet { words: @words + [Word { text, box }] }
}

// A paragraph whose middle row begins with `start`, and goes on with `rest` at `x`.
fn paragraph_with(start: Str, x: Int, rest: Str) -> Sheet {
  var sheet = Sheet {}
  sheet.row(500, 1_860, start)
  sheet.row(x, 1_860, rest)
  for y in [1_500, 1_980] { sheet.rows(500, y, List.filled(3, garden_row)) }
  sheet
}

fn one_passage_with(row: Str) -> List<Text> {
  three_rows = List.filled(3, garden_row).join(" ")
  ["body: {three_rows} {row} {three_rows}"]
}

// Words 0 to 2 are "on 4 May", and the last is "th".
pub fn fourth_of_may() -> Sheet {
  paragraph_with("on 4", 770, "May we will all meet for tea at")
    .with_word("th", [680, 1_840, 740, 1_900])
}

test "an ordinal's ending is joined to its number, and doesn't make a heading" {
  expect outline(fourth_of_may()) == one_passage_with("on 4th May we will all meet for tea at")
}

test "an asterisk stays in its own row" {
  sheet = paragraph_with("for a talk", 1_020, "and then a walk around")
  expect outline(sheet.with_word("*", [960, 1_860, 990, 1_910]))
    == one_passage_with("for a talk * and then a walk around")
}

test "a footnote's number doesn't split a scanned paragraph" {
  sheet = paragraph_with("as soon as we can", 1_330, "arrange it and then").scanned()
  expect outline(sheet.with_word("2", [1_270, 1_850, 1_300, 1_890]))
    == one_passage_with("as soon as we can 2 arrange it and then")
}
