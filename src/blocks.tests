import ./placed_words
import ./typeset { Sheet }

// Each block's text, with a slash between its paragraphs.
fn blocks_on(sheet: Sheet) -> List<Text> {
  page = sheet.page()
  find(rows.find(placed_words.on(page))).map(block => {
    block.paragraphs().map(paragraph => paragraph.rows.map(row => row.text()).join(" ")).join(" / ")
  })
}

test "a wide paragraph and the columns right under it are separate blocks" {
  var sheet = Sheet {}
  sheet.rows(500, 1_000, ["this opening runs all the way across", "the top of both of the columns"])
  sheet.rows(500, 1_240, ["the garden club", "meets on Monday"])
  sheet.rows(1_400, 1_240, ["tea is at four", "in the hall"])
  expect blocks_on(sheet) == [
    "this opening runs all the way across the top of both of the columns",
    "the garden club meets on Monday",
    "tea is at four in the hall",
  ]
}

test "a blank row or a change to larger print ends a block" {
  var sheet = Sheet {}
  sheet.rows(500, 760, ["Our", "news"], size: 130)
  sheet.rows(500, 1_060, ["the garden club", "meets on Monday", "", "tea is at four"])
  expect blocks_on(sheet) == ["Our news", "the garden club meets on Monday", "tea is at four"]
}

test "double-spaced text is one block" {
  var sheet = Sheet {}
  sheet.rows(500, 1_000, ["the garden club", "", "meets on Monday", "", "in the hall"])
  expect blocks_on(sheet) == ["the garden club meets on Monday in the hall"]
}

test "a drop capital doesn't make its row large" {
  var sheet = Sheet {}
  sheet.row(500, 1_000, "A", size: 340)
  sheet.rows(700, 1_000, ["new club", "meets on", "each Monday"])
  sheet.row(500, 1_360, "in the hall")
  expect blocks_on(sheet) == ["A new club meets on each Monday in the hall"]
}

test "a paragraph begins at an indent, after a short last row, or at a bullet" {
  var sheet = Sheet {}
  sheet.rows(500, 1_000, ["We meet on Mondays.", "All of you may come."])
  sheet.row(650, 1_240, "Tea is at four in")
  sheet.rows(500, 1_360, ["the hall.", "Please bring along", "• a hat", "• a spade"])
  expect blocks_on(sheet) == [
    "We meet on Mondays. All of you may come. / Tea is at four in the hall. / Please bring along"
      + " / • a hat / • a spade",
  ]
}
