// Sample pages and documents that are set by hand, for the tests that talk to the server.
import ./typeset { Sheet, garden_row, plant_row, tea_row }

// One story jumps from page 1 to page 3, and another runs on to page 2.
pub fn one_jump() -> List<Sheet> {
  var first = Sheet {}, second = Sheet {}, third = Sheet {}
  first.heading(500, 1_200, "Bridge to close")
  first.repeat(500, 1_500, 3, garden_row)
  first.row(500, 1_860, "Continued on page 3")
  first.heading(500, 2_400, "Parish walk")
  first.repeat(500, 2_700, 3, tea_row)

  second.repeat(500, 1_500, 3, tea_row)
  second.heading(500, 2_400, "Garden club", size: 140)
  second.repeat(500, 2_600, 3, plant_row)
  second.heading(500, 3_200, "Plant stall", size: 120)
  second.repeat(500, 3_400, 3, plant_row)

  third.heading(500, 1_200, "Letters")
  third.repeat(500, 1_500, 3, plant_row)
  third.heading(500, 2_400, "Bridge, continued from page 1", size: 80)
  third.repeat(500, 2_520, 3, garden_row)
  [first, second, third]
}

// Both of the first page's stories jump to page 3, which begins with `return_line`.
pub fn two_jumps(return_line: Str) -> List<Sheet> {
  var sheets = one_jump(), third = Sheet {}
  sheets[0].row(500, 3_060, "(Continued on page 3)")
  third.row(500, 1_500, return_line)
  third.repeat(500, 1_620, 3, tea_row)
  third.heading(500, 2_400, "BRIDGE: Shut in May")
  third.row(500, 2_700, "Continued from page 1")
  third.repeat(500, 2_820, 3, garden_row)
  sheets[2] = third
  sheets
}

// One story, with onward lines in the bottom margin and no return lines.
pub fn jumps_in_margin() -> List<Sheet> {
  var sheets = List.filled(3, Sheet {})
  sheets[0].heading(500, 5_700, "Bridge to close")
  for at, row in [garden_row, tea_row, plant_row] {
    sheets[at].repeat(500, 6_000, 6, row)
    if at < 2 { sheets[at].row(500, 7_100, "Continued on page {at + 2}") }
  }

  sheets
}

// A front page, whose story goes on on page `onward`.
pub fn front_page(headline: Str = "Bridge to close", onward: Int = 2) -> Sheet {
  var sheet = Sheet {}
  sheet.heading(500, 1_200, headline)
  sheet.repeat(500, 1_500, 3, garden_row)
  sheet.row(500, 1_860, "Continued on page {onward}")
  sheet
}

// The same with a second story, which also goes on on page 2.
pub fn double_front_page(headline: Str = "Bridge to close") -> Sheet {
  var sheet = front_page(headline)
  sheet.heading(500, 2_400, "Parish walk")
  sheet.repeat(500, 2_700, 3, tea_row)
  sheet.row(500, 3_060, "Continued on page 2")
  sheet
}

pub const bridge_return_line = "Bridge, continued from page 1"

// A story in two columns, which stop at 2,200.
pub fn letters() -> Sheet {
  var sheet = Sheet {}
  sheet.heading(500, 1_200, "Letters")
  sheet.repeat(500, 1_500, 6, tea_row)
  sheet.repeat(2_500, 1_500, 6, plant_row)
  sheet
}

// The rest of the front page's story, in two columns that start at 2,500.
pub fn continue_bridge(edit sheet: Sheet) {
  sheet.row(500, 2_500, bridge_return_line)
  sheet.repeat(500, 2_620, 5, garden_row)
  sheet.repeat(2_500, 2_500, 6, garden_row)
}

// Words 0 and 1 are the headline, 2 to 7 the left column, and 8 to 14 the right one.
pub fn two_columns() -> Sheet {
  var sheet = Sheet {}
  sheet.row(500, 1_200, "Garden news", size: 200)
  sheet.rows(500, 1_500, ["The garden club", "meets on Monday."])
  sheet.rows(1_400, 1_500, ["Tea is at four", "in the hall."])
  sheet
}
