import random { Rng }
import ./analysis
import ./newsletter
import ./page { Page }
import ./protocol
import ./typeset { Sheet, garden_row, tea_row }

const plant_row = "please bring a plant for the stall"

// Each passage of the reading order. A paragraph of six equal rows is "AAAAAA".
fn outline(sheet: Sheet) -> Text {
  page = sheet.letter_page()
  found = analysis.analyze(page)
  expect found.side.is_empty()
  passages = protocol.items_in(page, found.order).map(item => {
    letters = item.text.replace(garden_row, "A").replace(tea_row, "B").replace(plant_row, "C")
    if item.label is :heading { "[{item.text}]" } else { letters.replace(" ", "") }
  })

  passages.join(" ")
}

fn Sheet.headline(edit self, x: Int, y: Int, text: Str) { @row(x, y, text, size: 240, space: 30) }

fn Sheet.subheading(edit self, x: Int, y: Int, text: Str) { @row(x, y, text, size: 140, space: 30) }

fn Sheet.repeat(edit self, x: Int, y: Int, row_count: Size, row: Str) {
  @rows(x, y, List.filled(row_count, row))
}

// Two columns that stop at 2,200 and start again at 2,700.
fn broken_columns() -> Sheet {
  var sheet = Sheet {}
  sheet.headline(300, 1_200, "Bridge to close")
  for (x, row) in [(300, garden_row), (2_200, tea_row)] {
    sheet.repeat(x, 1_500, 6, row)
    sheet.repeat(x, 2_700, 7, row)
  }

  sheet
}

test "a column that runs on down beside a second story is read before it" {
  headline = each("Parish walk in the spring", "Parish walk")
  var sheet = broken_columns()
  sheet.repeat(4_130, 1_500, 18, plant_row)
  sheet.headline(300, 2_400, headline)
  expect outline(sheet)
    == "[Bridge to close] AAAAAA BBBBBB {"C".repeat(18)} [{headline}] AAAAAAA BBBBBBB"
}

test "two stories beside a sidebar are each read whole, and then the sidebar" {
  var sheet = broken_columns()
  sheet.headline(300, 2_400, "Parish walk")
  sheet.subheading(4_130, 1_500, "Contact us")
  sheet.repeat(4_130, 1_700, 16, plant_row)
  expect outline(sheet)
    == "[Bridge to close] AAAAAA BBBBBB [Parish walk] AAAAAAA BBBBBBB [Contact us] {"C".repeat(16)}"
}

test "a smaller heading stays in its column" {
  var sheet = broken_columns()
  sheet.repeat(4_130, 1_500, 18, plant_row)
  sheet.subheading(300, 2_500, "Parish walk")
  expect outline(sheet)
    == "[Bridge to close] AAAAAA [Parish walk] AAAAAAA BBBBBB BBBBBBB {"C".repeat(18)}"
}

const column_pitch = 1_900

// Fills a column from `top` to within a row of `bottom`, with paragraphs and subheadings.
fn Sheet.fill(edit self, edit rng: Rng, column: Int, top: Int, bottom: Int) {
  x = 300 + column * column_pitch
  var y = top + rng.below(60)
  loop {
    row = [garden_row, tea_row, plant_row][rng.below(3)]
    (room, row_count) = ((bottom - y) / 120, 1 + rng.below(7))
    if room < row_count + 5 { return @repeat(x, y, room, row) }

    @repeat(x, y, row_count, row)
    y += 120 * (row_count + 1)
    if rng.below(4) == 0 {
      @row(x, y, "What to bring", size: 120 + rng.below(25))
      y += 180
    }
  }
}

// A story, a second under two or three of its columns, and perhaps a sidebar of one or two columns.
// The words are in the order that they should be read.
fn two_stories(edit rng: Rng) -> Sheet {
  first = rng.below(2)
  end = first + 2 + rng.below(2)
  story_end = end + rng.below(3)
  (stop, size) = (2_100 + rng.below(1_200), 165 + rng.below(120))
  headline_top = stop + 40 + rng.below(300)
  restart = headline_top + size + 40 + rng.below(200)

  var sheet = Sheet {}
  sheet.headline(300, 1_150, ["Bridge to close", "The old bridge is to close in May"][rng.below(2)])
  for column in 0..story_end {
    bottom = if first <= column < end { stop } else { restart + 400 + rng.below(2_000) }
    sheet.fill(edit rng, column, 1_500, bottom)
  }

  headline = ["Parish walk", "Parish walk in the spring"][rng.below(2)]
  sheet.row(300 + first * column_pitch, headline_top, headline, size)
  for column in first..end { sheet.fill(edit rng, column, restart, restart + 1_500) }

  for column in story_end..story_end + rng.below(3) {
    top = 1_450 + rng.below(300)
    if column == story_end {
      sheet.subheading(300 + column * column_pitch, top, "Contact us")
    }

    sheet.fill(edit rng, column, top + 200, restart + 400 + rng.below(2_000))
  }

  sheet
}

fn is_read_in_turn(seed: Int, is_scan: Bool) -> Bool {
  var rng = random.new(u64(seed))
  var sheet = two_stories(edit rng)
  if is_scan {
    (font, degrees) = (typeset.real_fonts[rng.below(4)], F64(rng.below(5) - 2))
    sheet.words = sheet.scanned(font).words.map(word => newsletter.turned(word, degrees))
  }

  found = analysis.analyze(Page { width: 16_000, height: 8_000, words: sheet.words })
  found.side.is_empty() and found.order.map(entry => entry.word).is_sorted()
}

test "a story is finished before the next, wherever their columns, breaks and subheadings fall" {
  set_time_limit(120s)
  is_scan = each(false, true)
  expect List.filled_by(1_000, seed => seed).filter(seed => not is_read_in_turn(seed, is_scan))
    == []
}
