import ./page { Page }
import ./sources
import ./typeset { Sheet, garden_row, tea_row }

const return_line = "Continued from page 1"

fn left_of(column: Int) -> Int { 500 + 2_000 * column }

// Sets a paragraph whose first word is `name`.
fn Sheet.text(edit self, column: Int, y: Int, name: Str, row_count: Int = 6, pitch: Int = 120) {
  @row(left_of(column), y, "{name} garden club will meet in the hall")
  for at in 1..row_count { @row(left_of(column), y + at * pitch, garden_row) }
}

// The page is wide enough for three columns.
fn order_on(sheet: Sheet) -> Text {
  sources.openings(Page { width: 9_000, height: 8_000, words: sheet.words })
}

// A first column that stops at 2,200, and has a return line at `top` with its text under it.
fn first_column(top: Int = 2_500, size: Int = 100) -> Sheet {
  var sheet = Sheet {}
  sheet.text(0, 1_500, "a")
  sheet.row(500, top, return_line, size)
  sheet.text(0, top + size + 20, "x")
  sheet
}

const across_columns = "a b Continued x y"
const in_its_column = "a Continued x b y"

test "the space over a return line is at least twice as high as the body's print" {
  (height, size) = (each(199, 200, 900), each(70, 100, 130, 160))
  var sheet = first_column(2_200 + height, size)
  sheet.text(1, 1_500, "b")
  sheet.text(1, 2_200 + height, "y")
  expect order_on(sheet) == if height >= 200 { across_columns } else { in_its_column }
}

test "the space is that high across both columns" {
  (stop, restart) = (each(1_900, 2_300, 2_301), each(2_500, 2_620))
  var sheet = first_column()
  sheet.text(1, stop - 700, "b")
  sheet.text(1, restart, "y")
  expect order_on(sheet) == if stop <= 2_300 { across_columns } else { in_its_column }
}

test "a blank row isn't such a space, however far apart the rows are" {
  (pitch, blank_rows) = (each(120, 150, 200, 240), each(1, 2))
  top = 1_500 + (6 + blank_rows) * pitch
  var sheet = Sheet {}
  for column, name in ["a", "b"] { sheet.text(column, 1_500, name, pitch: pitch) }
  sheet.row(500, top, return_line)
  sheet.text(0, top + pitch, "x", pitch: pitch)
  sheet.text(1, top, "y", pitch: pitch)
  expect order_on(sheet) == if blank_rows == 2 { across_columns } else { in_its_column }
}

test "the next column has to start again level with the return line or its text" {
  var sheet = first_column()
  sheet.text(1, 1_200, "b")
  sheet.text(1, each(2_380, 2_740, 3_600), "y")
  expect order_on(sheet) == in_its_column
}

test "a later column can't stand in for the next" {
  (top, row_count) = each((1_500, 6), (1_500, 14), (2_500, 6))
  var sheet = first_column()
  sheet.text(1, top, "b", row_count)
  sheet.text(2, 1_500, "c")
  sheet.text(2, 2_500, "z")
  expect order_on(sheet) == "a Continued x b c z"
}

test "nor can the column on its left" {
  var sheet = Sheet {}
  for column, name in ["a", "c"] { sheet.text(column, 1_500, name) }
  sheet.row(left_of(1), 2_500, return_line)
  for column, name in ["b", "x"] { sheet.text(column, 2_620, name) }
  expect order_on(sheet) == "a b c Continued x"
}

test "a space that holds a caption isn't clear" {
  top = each(2_200, 2_300, 2_500)
  var sheet = first_column()
  sheet.text(1, 1_500, "b", row_count: 2)
  sheet.row(left_of(1), top, "Photo: our marrow", size: 80)
  sheet.text(1, 2_620, "y")
  expect order_on(sheet) == "{if top == 2_200 { across_columns } else { in_its_column }} (Photo:)"
}

test "the columns may start again as one" {
  var sheet = Sheet {}
  for column, name in ["a", "b"] { sheet.text(column, 1_500, name) }
  sheet.row(500, 2_500, return_line, size: each(80, 100))
  sheet.rows(500, 2_620, List.filled(4, "x {garden_row} {tea_row}"))
  expect order_on(sheet) == "a b Continued x"

  sheet.text(2, 1_500, "c", row_count: 14)
  expect order_on(sheet) == "a b c Continued x"
}

test "the text above may be one wide column" {
  var sheet = Sheet {}
  sheet.rows(500, 1_500, List.filled(6, "a {garden_row} {tea_row}"))
  sheet.text(2, 1_500, "b", row_count: 14)
  sheet.row(500, 2_500, return_line)
  for column, name in ["x", "y"] { sheet.text(column, 2_620, name) }
  expect order_on(sheet) == across_columns
}

test "the next column may start again with a return line or a headline of its own" {
  (row, size) = each((return_line, 100), (return_line, 170), ("Walk", 240))
  has_third_column = each(false, true)
  var sheet = first_column(size: each(70, 100, 170))
  sheet.text(1, 1_500, "b")
  sheet.row(left_of(1), 2_500, row, size)
  sheet.text(1, 2_520 + size, "y")
  if has_third_column { sheet.text(2, 1_500, "c", row_count: 14) }
  expect order_on(sheet)
    == "a b {if has_third_column { "c " } else { "" }}Continued x {row.cut(' ').0} y"
}

test "a heading goes with the small return line under it, and isn't a caption" {
  var sheet = Sheet {}
  for column, name in ["a", "b"] { sheet.text(column, 1_500, name) }
  sheet.row(500, 2_700, "BRIDGE")
  sheet.row(500, 2_830, return_line, size: 80)
  for column, name in ["x", "y"] { sheet.text(column, 3_020, name) }
  expect order_on(sheet) == "a b BRIDGE Continued x y"
}

test "a headline under a return line isn't parted from it" {
  var sheet = Sheet {}
  for column, name in ["a", "b"] { sheet.text(column, 1_500, name) }
  sheet.row(500, 2_500, return_line, size: 80)
  sheet.row(500, 2_620, "Bridge", size: 240)
  for column, name in ["x", "y"] { sheet.text(column, 2_920, name) }
  expect order_on(sheet) == "a b Continued Bridge x y"
}

test "a lone row at the top of the next column isn't a byline" {
  var sheet = Sheet {}
  for column, name in ["a", "b"] { sheet.text(column, 1_500, name) }
  sheet.row(500, 2_650, return_line, size: 80)
  sheet.row(500, 2_775, "Bridge", size: 140)
  sheet.text(0, 2_990, "x")
  sheet.text(1, 2_708, "y", row_count: 1)
  sheet.text(1, 2_950, "z")
  expect order_on(sheet) == "a b Continued Bridge x y z"
}

test "a continuation's short column of small print isn't a caption" {
  (restart, size) = (each(2_700, 2_800), each(80, 100))
  var sheet = Sheet {}
  for column, name in ["a", "b"] { sheet.text(column, 1_500, name) }
  sheet.row(500, 2_700, return_line, size: 80)
  sheet.rows(500, 2_800, List.filled(3, "x {garden_row}"), size)
  sheet.rows(left_of(1), restart, List.filled(3, "y {garden_row}"), size: 80)
  expect order_on(sheet) == if size == 80 { across_columns } else { "a Continued x b (y)" }
}

test "a headline over a return line stays with it, however far apart they are" {
  (headline, gap) = (each("Bridge", "The old bridge is to close"), each(60, 200, 600))
  has_third_column = each(false, true)
  var sheet = Sheet {}
  for column, name in ["a", "b"] { sheet.text(column, 1_500, name) }
  if has_third_column { sheet.text(2, 1_500, "c", row_count: 20) }
  sheet.row(500, 2_400, headline, size: 240)
  sheet.row(500, 2_640 + gap, return_line)
  for column, name in ["x", "y"] { sheet.text(column, 2_760 + gap, name) }
  expect order_on(sheet)
    == "a b {if has_third_column { "c " } else { "" }}{headline.cut(' ').0} Continued x y"
}

test "return lines side by side each keep their text, though they aren't quite level" {
  top = each(2_420, 2_560)
  var sheet = first_column(size: 80)
  sheet.text(1, 1_500, "b")
  sheet.row(left_of(1), top, "Walk, {return_line}", size: 80)
  sheet.text(1, top + 200, "y")
  expect order_on(sheet) == "a b Continued x Walk, y"
}

test "a continuation further down doesn't make a headline break a column that runs on" {
  var sheet = Sheet {}
  for column, name in ["a", "b", "c"] { sheet.text(column, 1_500, name) }
  sheet.row(500, 2_210, "Walk", size: 160)
  for column, name in ["aa", "bb", "cc"] { sheet.text(column, 2_380, name, 6 + 9 * (column / 2)) }
  sheet.row(500, 3_400, return_line)
  for column, name in ["x", "y"] { sheet.text(column, 3_520, name) }
  expect order_on(sheet) == "a Walk aa b bb c cc Continued x y"
}
