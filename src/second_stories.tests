import random { Rng }
import ./analysis
import ./page { Page }
import ./sources
import ./typeset { Sheet, garden_row, plant_row, tea_row }

// The passages of a page that has no side list. A paragraph of six equal rows is "AAAAAA".
fn shorthand(sheet: Sheet) -> Text {
  passages = sources.passages(sheet.letter_page()).map(item => {
    expect not item.label.is_side
    letters = item.text.replace(garden_row, "A").replace(tea_row, "B").replace(plant_row, "C")
    if item.label is :heading { "[{item.text}]" } else { letters.replace(" ", "") }
  })

  passages.join(" ")
}

// Two columns that stop at 2,200 and start again at 2,700.
fn broken_columns() -> Sheet {
  var sheet = Sheet {}
  sheet.heading(300, 1_200, "Bridge to close")
  for (x, row) in [(300, garden_row), (2_200, tea_row)] {
    sheet.repeat(x, 1_500, 6, row)
    sheet.repeat(x, 2_700, 7, row)
  }

  sheet
}

test "a column that runs on down beside a second story is read before it" {
  headline = each("Parish walk in the spring", "Parish walk")
  var sheet = broken_columns()
  sheet.repeat(4_130, 1_500, 18, plant_row)
  sheet.heading(300, 2_400, headline)
  expect shorthand(sheet)
    == "[Bridge to close] AAAAAA BBBBBB {"C".repeat(18)} [{headline}] AAAAAAA BBBBBBB"
}

test "two stories beside a sidebar are each read whole, and then the sidebar" {
  var sheet = broken_columns()
  sheet.heading(300, 2_400, "Parish walk")
  sheet.heading(4_130, 1_500, "Contact us", size: 140)
  sheet.repeat(4_130, 1_700, 16, plant_row)
  expect shorthand(sheet)
    == "[Bridge to close] AAAAAA BBBBBB [Parish walk] AAAAAAA BBBBBBB [Contact us] {"C".repeat(16)}"
}

test "a smaller heading stays in its column" {
  var sheet = broken_columns()
  sheet.repeat(4_130, 1_500, 18, plant_row)
  sheet.heading(300, 2_500, "Parish walk", size: 140)
  expect shorthand(sheet)
    == "[Bridge to close] AAAAAA [Parish walk] AAAAAAA BBBBBB BBBBBBB {"C".repeat(18)}"
}

test "a headline is over 55% larger than the body" {
  (size, is_headline, is_scan) = each((155, false, false), (156, true, false), (160, true, true))
  var sheet = broken_columns()
  sheet.repeat(4_130, 1_500, 18, plant_row)
  sheet.row(300, 2_400, "Parish walk", size)
  order = shorthand(if is_scan { sheet.scanned() } else { sheet })
  expect order.contains(if is_headline { "C [Parish walk] A" } else { "A [Parish walk] A" })
}

// Sets a page from a sketch, and returns the first word of each passage in turn. Each line of the
// sketch is 360 high, and has columns that are parted by bars. A word in lower case begins a
// paragraph, which a colon continues. "H" begins a headline, and "S" a subheading.
fn order_of(sketch: Str) -> Text {
  var sheet = Sheet {}
  for line, cells in sketch.lines() {
    for column, cell in cells.split('|').map(each => each.trim()) {
      (x, y) = (300 + column * column_pitch, 1_200 + line * 360)
      match cell.bytes {
        [] => {}
        [':'] => sheet.repeat(x, y, 3, garden_row)
        ['H', ..] => sheet.heading(x, y + 60, cell)
        ['S', ..] => sheet.heading(x, y + 180, cell, size: 140)
        else => sheet.rows(x, y, ["{cell} {plant_row}", garden_row, garden_row])
      }
    }
  }

  sources.openings(Page { width: 16_000, height: 16_000, words: sheet.words })
}

test "a large heading stays in its column, if it breaks no other or is beside a picture" {
  expect order_of("a|c|d \n H|:|: \n b|:|:") == "a H b c d"
  expect order_of("a|c|e \n :| |: \n H| |: \n b| |: \n :|d|:") == "a H b c d e"
  expect order_of("a|c|e \n H1|H2|: \n b|d|:") == "a H1 b c H2 d e"
}

test "a second story may follow a short column, or begin with a picture" {
  expect order_of("a|b|c \n :| |: \n H| |: \n d|e|:") == "a b c H d e"
  expect order_of("a|b|c \n H| |: \n d| |: \n :|e|:") == "a b c H d e"
  expect order_of("a|b|c \n  |H|: \n  |e|: \n d|:|:") == "a b c H d e"
}

test "a second story may be one wide column" {
  expect order_of("a|b|c \n H| |: \n d {tea_row}| |:") == "a b c H d"
}

test "but a table's columns aren't a story's" {
  var sheet = Sheet {}
  for y in [1_500, 2_700] { sheet.repeat(300, y, 2, "{garden_row} {tea_row}") }
  for x in [300, 2_200] { sheet.repeat(x, 1_900, 3, plant_row) }
  sheet.heading(300, 2_400, "Parish walk")
  sheet.repeat(4_130, 1_500, 12, tea_row)
  expect shorthand(sheet) == "ABAB CCC CCC [Parish walk] ABAB {"B".repeat(12)}"
}

test "the headings just over and under a headline go with it" {
  expect order_of("a|b|c \n S| |: \n H| |: \n d|e|:") == "a b c S H d e"
  expect order_of("a|b|c \n H| |: \n S| |: \n d|e|:") == "a b c H S d e"
}

test "a column is read before all the stories that it runs down beside" {
  expect order_of("a|b|c" + "\n H| |: \n d|e|:".repeat(12)) == "a b c" + " H d e".repeat(12)
  expect order_of("a|b|c|d \n H1| |H2|: \n e|f|g|:") == "a b c d H1 e f H2 g"
  expect order_of("a|b|c|d \n H1| |:|: \n e|f|:|: \n :|:|H2| \n :|:|g|h") == "a b c d H1 e f H2 g h"
}

test "a third story may be narrower or wider than the second" {
  expect order_of("a|b|c|d \n H1| | |: \n e|f|g|: \n H2| |:|: \n h|i|:|:")
    == "a b c d H1 e f g H2 h i"
  expect order_of("a|b|c|d \n H1| |:|: \n e|f|:|: \n H2| | |: \n g|h|i|:")
    == "a b c d H1 e f H2 g h i"
}

test "only the columns to the left of a sidebar belong to the story" {
  expect order_of("a|b|c|S|g \n :|:|:|f|: \n H| |:|:|: \n d|e|:|:|:") == "a b c H d e S f g"
}

test "a dateline over a headline isn't a story for the next column to belong to" {
  var sheet = broken_columns()
  sheet.row(300, 1_000, garden_row)
  sheet.row(2_200, 1_000, tea_row)
  sheet.repeat(4_130, 1_200, 3, plant_row)
  expect shorthand(sheet).ends_with("B CCC")
}

const column_pitch = 1_900

// Fills a column from `top` to within a row of `bottom`, with paragraphs and subheadings.
fn Sheet.fill(edit self, edit rng: Rng, column: Int, top: Int, bottom: Int) {
  x = 300 + column * column_pitch
  var y = top + rng.below(60)
  loop {
    row = [garden_row, tea_row, plant_row][rng.below(3)]
    (room, row_count) = ((bottom - y) / 120, 1 + rng.below(7))
    if room < row_count + 5 { return @repeat(x, y, room, row) }

    @repeat(x, y, row_count, row)
    y += 120 * (row_count + 1)
    if rng.below(4) == 0 {
      @row(x, y, "What to bring", size: 120 + rng.below(25))
      y += 180
    }
  }
}

// A story, a second under two or three of its columns, and perhaps a sidebar of one or two columns.
// The words are in the order that they should be read.
fn two_stories(edit rng: Rng) -> Sheet {
  first = rng.below(2)
  end = first + 2 + rng.below(2)
  story_end = end + rng.below(3)
  (stop, size) = (2_100 + rng.below(1_200), 165 + rng.below(120))
  headline_top = stop + 40 + rng.below(300)
  restart = headline_top + size + 40 + rng.below(200)

  var sheet = Sheet {}
  sheet.heading(300, 1_150, ["Bridge to close", "The old bridge is to close in May"][rng.below(2)])
  for column in 0..story_end {
    bottom = if first <= column < end { stop } else { restart + 400 + rng.below(2_000) }
    sheet.fill(edit rng, column, 1_500, bottom)
  }

  headline = ["Parish walk", "Parish walk in the spring"][rng.below(2)]
  sheet.row(300 + first * column_pitch, headline_top, headline, size)
  for column in first..end { sheet.fill(edit rng, column, restart, restart + 1_500) }

  sheet.sidebar(edit rng, story_end, restart)
  sheet
}

// Up to two columns, which run on down past `restart`.
fn Sheet.sidebar(edit self, edit rng: Rng, first: Int, restart: Int) {
  for column in first..first + rng.below(3) {
    top = 1_450 + rng.below(300)
    if column == first {
      @heading(300 + column * column_pitch, top, "Contact us", size: 140)
    }

    @fill(edit rng, column, top + 200, restart + 400 + rng.below(2_000))
  }
}

// A return line in any print, perhaps with a heading, and its text in the columns up to `end`.
fn Sheet.continuation(edit self, edit rng: Rng, first: Int, end: Int, top: Int) {
  line = ("Continued from page 1", [70, 80, 100, 100, 120, 140, 165, 240][rng.below(8)])
  lead: List<(Str, Int)> = match rng.below(9) {
    0 => [("BRIDGE", 100), line]
    1 => [("The bridge", 140), line]
    2 => [line, ("The bridge", 140)]
    3 => [line, ("The bridge", 220)]
    4 => [line, ("The bridge is to close", 240)]
    else => [line]
  }

  var y = top
  for (text, size) in lead {
    @row(300 + first * column_pitch, y, text, size)
    y += size + 20 + rng.below(60)
  }

  overhangs = lead.any(((_, size)) => size == 240)
  restart = if overhangs or rng.below(2) == 0 { y } else { top }
  for column in first..end {
    @fill(edit rng, column, if column == first { y } else { restart }, top + 1_500)
  }
}

// Like `two_stories`, but with one or two continuations in place of the second story.
fn story_and_continuations(edit rng: Rng) -> Sheet {
  first = rng.below(2)
  end = first + 2 + rng.below(3)
  story_end = end + rng.below(3)
  stop = 2_100 + rng.below(1_200)
  top = stop + 200 + rng.below(300)

  var sheet = Sheet {}
  sheet.heading(300, 1_150, ["Letters", "Your letters to the editor"][rng.below(2)])
  for column in 0..story_end {
    bottom = if first <= column < end { stop } else { top + 1_000 + rng.below(2_000) }
    sheet.fill(edit rng, column, 1_500, bottom)
  }

  if end - first == 4 and rng.below(2) == 0 {
    for left in [first, first + 2] { sheet.continuation(edit rng, left, left + 2, top) }
  } else {
    for at in 0..=rng.below(2) { sheet.continuation(edit rng, first, end, top + 1_750 * at) }
  }

  sheet.sidebar(edit rng, story_end, top + 2_000)
  sheet
}

fn is_read_in_turn(seed: Int, is_scan: Bool, make_up: fn(edit Rng) -> Sheet) -> Bool {
  var rng = random.new(u64(seed))
  var sheet = make_up(edit rng)
  if is_scan {
    (font, degrees) = (typeset.real_fonts[rng.below(4)], F64(rng.below(5) - 2))
    sheet = sheet.scanned(font).tilted(degrees)
  }

  found = analysis.analyze(Page { width: 16_000, height: 8_000, words: sheet.words })
  found.side.is_empty() and found.order.map(entry => entry.word).is_sorted()
}

test "a story is finished before the next, wherever their columns, breaks and subheadings fall" {
  set_time_limit(120s)
  is_scan = each(false, true)
  seeds = List.filled_by(1_000, seed => seed)
  expect seeds.filter(seed => not is_read_in_turn(seed, is_scan, two_stories)) == []
}

test "a story is finished before the continuations under it, however they're set" {
  set_time_limit(120s)
  is_scan = each(false, true)
  seeds = List.filled_by(1_000, seed => seed)
  expect seeds.filter(seed => not is_read_in_turn(seed, is_scan, story_and_continuations)) == []
}
