import ./placed_words
import ./rows
import ./typeset { Sheet }

// The first word of each block, in reading order.
fn order_on(sheet: Sheet) -> Text {
  page = sheet.page()
  page_rows = rows.find(placed_words.on(page))
  found = blocks.find(page_rows)
  order(found, rows.body_height(page_rows)).map(at => found[at].rows[0].words[0].text).join(" ")
}

// The left edges of three columns.
const left = 500
const center = 2_000
const right = 3_500

test "columns are read whole, though their paragraphs break at the same height" {
  var sheet = Sheet {}
  sheet.paragraph(left, 1_000, "a", 4)
  sheet.paragraph(left, 1_600, "b", 4)
  sheet.paragraph(center, 1_000, "c", 4)
  sheet.paragraph(center, 1_600, "d", 4)
  expect order_on(sheet) == "a b c d"
}

test "a column that starts under a picture is still read first" {
  var sheet = Sheet {}
  sheet.paragraph(left, 2_200, "a", 4)
  for at, name in ["b", "c", "d"] { sheet.paragraph(center, 1_000 + 600 * at, name, 4) }
  expect order_on(sheet) == "a b c d"
}

test "a short title and its byline come before the columns that they're centered over" {
  var sheet = Sheet {}
  sheet.row(center + 200, 500, "Title", size: 250)
  sheet.row(center + 200, 800, "by Ann")
  for (x, name) in [(left, "a"), (center, "b"), (right, "c")] { sheet.paragraph(x, 1_100, name, 4) }
  expect order_on(sheet) == "Title by a b c"
}

test "one story's columns are finished before the next story's headline" {
  headline = each("Next", "Next comes a very long headline")
  var sheet = Sheet {}
  sheet.paragraph(left, 1_000, "a", 4)
  sheet.paragraph(center, 1_000, "b", 4)
  sheet.row(left, 1_600, headline, size: 180)
  sheet.paragraph(left, 1_900, "c", 4)
  sheet.paragraph(center, 1_900, "d", 4)
  expect order_on(sheet) == "a b Next c d"
}

test "a short headline goes with the wide story under it" {
  var sheet = Sheet {}
  sheet.paragraph(left, 1_000, "a", 4)
  sheet.paragraph(center, 1_000, "b", 4)
  sheet.row(left, 1_600, "Next", size: 180)
  sheet.rows(left, 1_900, ["c runs all the way across the two columns above it", "for two rows"])
  expect order_on(sheet) == "a b Next c"
}

test "a subheading stays in its column, even below the end of the next one" {
  var sheet = Sheet {}
  sheet.paragraph(left, 1_000, "a", 4)
  sheet.row(left, 1_600, "Sub", size: 140)
  sheet.paragraph(left, 1_800, "b", 4)
  sheet.paragraph(center, 1_000, "c", each(4, 12))
  expect order_on(sheet) == "a Sub b c"
}

test "a subheading stays in its column beside a picture, or another subheading" {
  var sheet = Sheet {}
  sheet.paragraph(left, 1_000, "a", 7)
  sheet.row(left, 2_130, "Sub", size: 120)
  sheet.paragraph(left, 2_300, "b", 4)
  sheet.paragraph(center, 1_000, "c", 2)
  sheet.paragraph(center, 2_220, "d", 4)
  expect order_on(sheet) == "a Sub b c d"

  sheet.row(center, 2_050, "Other", size: 120)
  expect order_on(sheet) == "a Sub b c Other d"
}

test "so does one in a later column, though the text under the picture starts level with its own" {
  var sheet = Sheet {}
  sheet.paragraph(left, 1_000, "a", 2)
  sheet.paragraph(left, 2_300, "b", 4)
  sheet.paragraph(center, 1_000, "c", 8)
  sheet.row(center, 2_100, "Sub", size: 140)
  sheet.paragraph(center, 2_300, "d", 4)
  expect order_on(sheet) == "a b c Sub d"
}

test "a subheading with one row under it isn't part of the next story's headline" {
  var sheet = Sheet {}
  for (x, upper, lower) in [(left, "a", "d"), (center, "c", "e")] {
    sheet.paragraph(x, 1_000, upper, 4)
    sheet.paragraph(x, 2_500, lower, 4)
  }

  sheet.row(left, 1_600, "Sub", size: 140)
  sheet.row(left, 1_800, "b is all there is.")
  sheet.row(left, 2_200, "Next", size: 200)
  expect order_on(sheet) == "a Sub b c Next d e"
}

test "a subheading that tops a later column isn't part of the headline over it" {
  var sheet = Sheet {}
  sheet.row(left, 750, "Title over both the columns", size: 180)
  sheet.paragraph(left, 1_000, "a", 6)
  sheet.row(center, 1_000, "Sub", size: 140)
  sheet.paragraph(center, 1_200, "b", 4)
  expect order_on(sheet) == "Title a Sub b"
}

test "a small headline starts a story, however short the last column above it is" {
  var sheet = Sheet {}
  sheet.paragraph(left, 1_000, "a", 8)
  sheet.paragraph(center, 1_000, "b", each(8, 3))
  sheet.row(left, 2_050, "Next", size: 140)
  sheet.paragraph(left, 2_250, "c", 4)
  sheet.paragraph(center, 2_250, "d", 4)
  expect order_on(sheet) == "a b Next c d"
}

// A story in three columns, and under it `headlines` at their left edges, over three more columns.
fn stories_under_story(headlines: [(Int, Str)], size: Int, last_column_rows: Int) -> Sheet {
  var sheet = Sheet {}
  for (x, upper, lower) in [(left, "a", "d"), (center, "b", "e"), (right, "c", "f")] {
    sheet.paragraph(x, 1_000, upper, if x == right { last_column_rows } else { 6 })
    sheet.paragraph(x, 2_300, lower, 6)
  }

  for (x, text) in headlines { sheet.row(x, 1_900, text, size) }
  sheet
}

test "a story is finished before the two that start side by side under it" {
  sheet = stories_under_story([(left, "Fair raises a record"), (right, "Club news")], 200, 6)
  expect order_on(sheet) == "a b c Fair d e Club f"
}

test "headlines side by side end the story over them, whatever their lengths and places" {
  fair = each("Fair", "Fair raises a record")
  (fair_x, club_x, expected) =
    each((left, right, "a b c Fair d e Club f"), (center, left, "a b c Club d Fair e f"))
  sheet =
    stories_under_story([(fair_x, fair), (club_x, "Club news")], each(160, 200, 280), each(2, 6))
  expect order_on(sheet) == expected
}

test "but each column is read whole if each has a heading there, or they're small" {
  sheet = stories_under_story([(left, "One"), (center, "Two"), (right, "Six")], each(130, 200), 6)
  expect order_on(sheet) == "a One d b Two e c Six f"
  expect order_on(stories_under_story([(left, "One"), (right, "Six")], 130, 6))
    == "a One d b e c Six f"
}

test "so it is if the column between them only has a break between paragraphs" {
  var sheet = Sheet {}
  for (x, upper, heading, lower) in [(left, "a", "One", "b"), (right, "e", "Two", "f")] {
    sheet.paragraph(x, 1_000, upper, 4)
    sheet.row(x, 1_630, heading, size: 170)
    sheet.paragraph(x, 1_840, lower, 4)
  }

  sheet.paragraph(center, 1_000, "c", 5)
  sheet.paragraph(center, 1_760, "d", 4)
  expect order_on(sheet) == "a One b c d e Two f"
}

test "and if its own subheading is just a little lower than theirs" {
  var sheet = Sheet {}
  for (x, y, name) in [(left, 1_630, "a"), (center, 1_760, "b"), (right, 1_630, "c")] {
    sheet.paragraph(x, 1_000, name, 4)
    sheet.row(x, y, "Sub", size: 170)
    sheet.paragraph(x, y + 210, name, 4)
  }

  expect order_on(sheet) == "a Sub a b Sub b c Sub c"
}

test "a sidebar follows the stories beside it, if it has a heading" {
  var sheet = Sheet {}
  for (y, headline, first, second) in [(700, "One", "a", "b"), (1_700, "Two", "c", "d")] {
    sheet.row(left, y, "{headline} of our two main stories", size: 180)
    sheet.paragraph(left, y + 300, first, 4)
    sheet.paragraph(center, y + 300, second, 4)
  }

  sheet.paragraph(right, 700, "sidebar", 15)
  expect order_on(sheet) == "One a b sidebar Two c d"

  (y, size, sidebar) = each((520, 140, "NOTICES sidebar"), (580, 100, "NOTICES"))
  sheet.row(right, y, "NOTICES", size)
  expect order_on(sheet) == "One a b Two c d {sidebar}"
}

test "a dateline and a footnote don't land between the columns" {
  var sheet = Sheet {}
  sheet.row(center + 500, 500, "January")
  sheet.paragraph(left, 1_000, "a", 4)
  sheet.paragraph(center, 1_000, "b", 4)
  sheet.row(left, 2_000, "footnote")
  expect order_on(sheet) == "January a b footnote"
}

test "a letter's date is read before its greeting" {
  var sheet = Sheet {}
  sheet.row(right, 800, "January")
  sheet.row(left, 1_000, "Dear Ann,")
  sheet.paragraph(left, 1_250, "a", 4)
  expect order_on(sheet) == "January Dear a"
}
