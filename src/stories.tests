import ./analysis
import ./protocol
import ./typeset { Sheet, garden_row, tea_row }

const plant_row = "please bring a plant for the stall"

// Each passage of the reading order. A paragraph of six equal rows is "AAAAAA".
fn outline(sheet: Sheet) -> Text {
  page = sheet.letter_page()
  found = analysis.analyze(page)
  expect found.side.is_empty()
  passages = protocol.items_in(page, found.order).map(item => {
    letters = item.text.replace(garden_row, "A").replace(tea_row, "B").replace(plant_row, "C")
    if item.label is :heading { "[{item.text}]" } else { letters.replace(" ", "") }
  })

  passages.join(" ")
}

fn Sheet.headline(edit self, x: Int, y: Int, text: Str) { @row(x, y, text, size: 240, space: 30) }

fn Sheet.subheading(edit self, x: Int, y: Int, text: Str) { @row(x, y, text, size: 140, space: 30) }

fn Sheet.repeat(edit self, x: Int, y: Int, row_count: Size, row: Str) {
  @rows(x, y, List.filled(row_count, row))
}

// Two columns that stop at 2,200 and start again at 2,700.
fn broken_columns() -> Sheet {
  var sheet = Sheet {}
  sheet.headline(300, 1_200, "Bridge to close")
  for (x, row) in [(300, garden_row), (2_200, tea_row)] {
    sheet.repeat(x, 1_500, 6, row)
    sheet.repeat(x, 2_700, 7, row)
  }

  sheet
}

test "a column that runs on down beside a second story is read before it" {
  headline = each("Parish walk in the spring", "Parish walk")
  var sheet = broken_columns()
  sheet.repeat(4_130, 1_500, 18, plant_row)
  sheet.headline(300, 2_400, headline)
  expect outline(sheet)
    == "[Bridge to close] AAAAAA BBBBBB {"C".repeat(18)} [{headline}] AAAAAAA BBBBBBB"
}

test "two stories beside a sidebar are each read whole, and then the sidebar" {
  var sheet = broken_columns()
  sheet.headline(300, 2_400, "Parish walk")
  sheet.subheading(4_130, 1_500, "Contact us")
  sheet.repeat(4_130, 1_700, 16, plant_row)
  expect outline(sheet)
    == "[Bridge to close] AAAAAA BBBBBB [Parish walk] AAAAAAA BBBBBBB [Contact us] {"C".repeat(16)}"
}

test "a smaller heading stays in its column" {
  var sheet = broken_columns()
  sheet.repeat(4_130, 1_500, 18, plant_row)
  sheet.subheading(300, 2_500, "Parish walk")
  expect outline(sheet)
    == "[Bridge to close] AAAAAA [Parish walk] AAAAAAA BBBBBB BBBBBBB {"C".repeat(18)}"
}
