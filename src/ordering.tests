import ./rows
import ./typeset { Sheet }

// The first word of each block, in reading order.
fn order_on(sheet: Sheet) -> Text {
  page = sheet.page()
  page_rows = rows.find(rows.marks_of(page))
  found = blocks.find(page_rows)
  order(found, blocks.body_height(page_rows)).map(at => found[at].rows[0].marks[0].text).join(" ")
}

// The left edges of three columns.
const left = 500
const center = 2_000
const right = 3_500

test "columns are read whole, though their paragraphs break at the same height" {
  var sheet = Sheet {}
  sheet.paragraph(left, 1_000, "a", 4)
  sheet.paragraph(left, 1_600, "b", 4)
  sheet.paragraph(center, 1_000, "c", 4)
  sheet.paragraph(center, 1_600, "d", 4)
  expect order_on(sheet) == "a b c d"
}

test "a column that starts under a picture is still read first" {
  var sheet = Sheet {}
  sheet.paragraph(left, 2_200, "a", 4)
  for at, name in ["b", "c", "d"] { sheet.paragraph(center, 1_000 + 600 * at, name, 4) }
  expect order_on(sheet) == "a b c d"
}

test "a short title and its byline come before the columns that they're centered over" {
  var sheet = Sheet {}
  sheet.row(center + 200, 500, "Title", size: 250)
  sheet.row(center + 200, 800, "by Ann")
  for (x, name) in [(left, "a"), (center, "b"), (right, "c")] { sheet.paragraph(x, 1_100, name, 4) }
  expect order_on(sheet) == "Title by a b c"
}

test "one story's columns are finished before the next story's headline" {
  headline = each("Next", "Next comes a very long headline")
  var sheet = Sheet {}
  sheet.paragraph(left, 1_000, "a", 4)
  sheet.paragraph(center, 1_000, "b", 4)
  sheet.row(left, 1_600, headline, size: 180)
  sheet.paragraph(left, 1_900, "c", 4)
  sheet.paragraph(center, 1_900, "d", 4)
  expect order_on(sheet) == "a b Next c d"
}

test "a short headline goes with the wide story under it" {
  var sheet = Sheet {}
  sheet.paragraph(left, 1_000, "a", 4)
  sheet.paragraph(center, 1_000, "b", 4)
  sheet.row(left, 1_600, "Next", size: 180)
  sheet.rows(left, 1_900, ["c runs all the way across the two columns above it", "for two rows"])
  expect order_on(sheet) == "a b Next c"
}

test "a subheading stays in its column, even below the end of the next one" {
  var sheet = Sheet {}
  sheet.paragraph(left, 1_000, "a", 4)
  sheet.row(left, 1_600, "Sub", size: 140)
  sheet.paragraph(left, 1_800, "b", 4)
  sheet.paragraph(center, 1_000, "c", each(4, 12))
  expect order_on(sheet) == "a Sub b c"
}

test "a sidebar follows the stories beside it" {
  var sheet = Sheet {}
  for (y, headline, first, second) in [(700, "One", "a", "b"), (1_700, "Two", "c", "d")] {
    sheet.row(left, y, "{headline} of our two main stories", size: 180)
    sheet.paragraph(left, y + 300, first, 4)
    sheet.paragraph(center, y + 300, second, 4)
  }

  sheet.paragraph(right, 700, "sidebar", 15)
  expect order_on(sheet) == "One a b Two c d sidebar"
}

test "a dateline and a footnote don't land between the columns" {
  var sheet = Sheet {}
  sheet.row(center + 500, 500, "January")
  sheet.paragraph(left, 1_000, "a", 4)
  sheet.paragraph(center, 1_000, "b", 4)
  sheet.row(left, 2_000, "footnote")
  expect order_on(sheet) == "January a b footnote"
}

test "a letter's date is read before its greeting" {
  var sheet = Sheet {}
  sheet.row(right, 800, "January")
  sheet.row(left, 1_000, "Dear Ann,")
  sheet.paragraph(left, 1_250, "a", 4)
  expect order_on(sheet) == "January Dear a"
}
