// Three-page newsletters whose stories jump from page to page, for tests.
import ./typeset { Sheet, garden_row, tea_row }

pub const plant_row = "please bring a plant for the stall"

pub fn heading(edit sheet: Sheet, y: Int, text: Str, letter_width: Int = 120, size: Int = 240) {
  sheet.row(500, y, text, size, space: 30, letter_width: letter_width)
}

pub fn repeat(edit sheet: Sheet, y: Int, row: Str, count: Size = 3, x: Int = 500) {
  sheet.rows(x, y, List.filled(count, row))
}

// One story jumps from page 1 to page 3, and another runs on to page 2.
pub fn one_jump() -> List<Sheet> {
  var first = Sheet {}, second = Sheet {}, third = Sheet {}
  heading(edit first, 1_200, "Bridge to close")
  repeat(edit first, 1_500, garden_row)
  first.row(500, 1_860, "Continued on page 3")
  heading(edit first, 2_400, "Parish walk")
  repeat(edit first, 2_700, tea_row)

  repeat(edit second, 1_500, tea_row)
  heading(edit second, 2_400, "Garden club", 70, 140)
  repeat(edit second, 2_600, plant_row)
  heading(edit second, 3_200, "Plant stall", 60, 120)
  repeat(edit second, 3_400, plant_row)

  heading(edit third, 1_200, "Letters")
  repeat(edit third, 1_500, plant_row)
  heading(edit third, 2_400, "Bridge, continued from page 1", 40, 80)
  repeat(edit third, 2_520, garden_row)
  [first, second, third]
}

// Both of the first page's stories jump to page 3, which begins with `return_line`.
pub fn two_jumps(return_line: Str) -> List<Sheet> {
  var sheets = one_jump(), third = Sheet {}
  sheets[0].row(500, 3_060, "(Continued on page 3)")
  third.row(500, 1_500, return_line)
  repeat(edit third, 1_620, tea_row)
  heading(edit third, 2_400, "BRIDGE: Shut in May")
  third.row(500, 2_700, "Continued from page 1")
  repeat(edit third, 2_820, garden_row)
  sheets[2] = third
  sheets
}

// One story, with onward lines in the bottom margin and no return lines.
pub fn jumps_in_margin() -> List<Sheet> {
  var sheets = List.filled(3, Sheet {})
  heading(edit sheets[0], 5_700, "Bridge to close")
  for at, row in [garden_row, tea_row, plant_row] {
    repeat(edit sheets[at], 6_000, row, count: 6)
    if at < 2 { sheets[at].row(500, 7_100, "Continued on page {at + 2}") }
  }

  sheets
}

// A front page, whose story goes on on page `onward`.
pub fn front_page(headline: Str = "Bridge to close", onward: Int = 2) -> Sheet {
  var sheet = Sheet {}
  heading(edit sheet, 1_200, headline)
  repeat(edit sheet, 1_500, garden_row)
  sheet.row(500, 1_860, "Continued on page {onward}")
  sheet
}

// The same with a second story, which also goes on on page 2.
pub fn double_front_page(headline: Str = "Bridge to close") -> Sheet {
  var sheet = front_page(headline)
  heading(edit sheet, 2_400, "Parish walk")
  repeat(edit sheet, 2_700, tea_row)
  sheet.row(500, 3_060, "Continued on page 2")
  sheet
}

pub const bridge_return_line = "Bridge, continued from page 1"

// A story in two columns, which stop at 2,200.
pub fn letters() -> Sheet {
  var sheet = Sheet {}
  heading(edit sheet, 1_200, "Letters")
  repeat(edit sheet, 1_500, tea_row, count: 6)
  repeat(edit sheet, 1_500, plant_row, count: 6, x: 2_500)
  sheet
}

// The rest of the front page's story, in two columns that start at 2,500.
pub fn continue_bridge(edit sheet: Sheet) {
  sheet.row(500, 2_500, bridge_return_line)
  repeat(edit sheet, 2_620, garden_row, count: 5)
  repeat(edit sheet, 2_500, garden_row, count: 6, x: 2_500)
}
