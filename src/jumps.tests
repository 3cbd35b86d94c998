import ./analysis
import ./margins { Neighbor }
import ./page { Page }
import ./protocol
import ./typeset { Sheet, garden_row, tea_row }

test "case, brackets and a final stop are ignored" {
  (open, close) = each(("", ""), ("", "."), ("(", ")"), ("[", ".]"), ("(", ")."), ("( ", " ) ."))
  expect of("{open}CONTINUED on Page 12{close}") == :onward(12)
  expect of("{open}Continued on next page{close}") == :overleaf
  expect of("{open}continued OVERLEAF{close}") == :overleaf
  expect of("{open}Continued from page 1{close}") == :returning(1, "")
  expect of("Bridge to close, {open}continued from page 1{close}")
    == :returning(1, "bridge to close,")
}

expect of("Continued on page 99999999999999999999") == :onward(none)

test "a row with anything more or less isn't a jump line" {
  row = each(
    "Bridge, continued on page 3",
    "Continued on page 3 of this issue",
    "Continued on page three",
    "Continued on page -3",
    "Continued on page 3..",
    "Continued on page .",
    "Continued on page 3,",
    "Continued from next page",
    "The old bridge story continued from page 1",
    "Discontinued from page 1",
    "Continued",
  )
  expect of(row) is none
}

// Each passage's label and text: the reading order, a dash, and the side list.
fn outline(page: Page, neighbors: [Neighbor] = []) -> List<Text> {
  found = analysis.analyze(page, neighbors)
  [order, side] = [found.order, found.side].map(entries => {
    protocol.items_in(page, entries).map(item => "{item.label.name}: {item.text}")
  }) else panic("there are two tracks")

  order + ["-"] + side
}

test "a jump line is its own passage, in any print and anywhere in its column" {
  line = each("Continued on page 3", "(CONTINUED OVERLEAF)", "Bridge, continued from page 1")
  (size, gap) = (each(70, 100, 140), each(0, 120, 900))
  var sheet = Sheet {}
  sheet.rows(500, 1_500, [garden_row, garden_row])
  sheet.row(500, 1_740 + gap, line, size)
  sheet.rows(500, 1_760 + gap + size, [tea_row, tea_row])
  expect outline(sheet.page())
    == ["body: {garden_row} {garden_row}", "jump: {line}", "body: {tea_row} {tea_row}", "-"]
}

test "a jump line is a row of its own column, whatever is beside it" {
  var sheet = Sheet {}
  sheet.rows(500, 1_500, [garden_row, garden_row, "Continued on page 3"])
  sheet.rows(2_330, 1_500, List.filled(3, tea_row))
  expect outline(sheet.page()) == [
    "body: {garden_row} {garden_row}",
    "jump: Continued on page 3",
    "body: {tea_row} {tea_row} {tea_row}",
    "-",
  ]
}

test "a row of capitals next to a jump line is a heading" {
  var sheet = Sheet {}
  sheet.rows(500, 1_500, [
    garden_row,
    "Continued overleaf",
    "WALK",
    "CONTINUED FROM PAGE 1",
    tea_row,
  ])
  expect outline(sheet.page())[1..4]
    == ["jump: Continued overleaf", "heading: WALK", "jump: CONTINUED FROM PAGE 1"]
}

test "a jump line is taken out of a header or a footer" {
  var sheet = Sheet {}
  sheet.rows(500, 400, ["Elm News", "Continued from page 1"])
  sheet.row(500, 2_000, garden_row)
  sheet.rows(500, 7_300, ["Continued overleaf", "Printed by Ann"])
  page = sheet.page()
  expect outline(page, [Neighbor { page, offset: 1 }]) == [
    "jump: Continued from page 1",
    "body: {garden_row}",
    "jump: Continued overleaf",
    "-",
    "header: Elm News",
    "footer: Printed by Ann",
  ]
}

// The outline of small print under a picture, after the story that's above it.
fn under_picture(rows: [Str]) -> List<Text> {
  var sheet = Sheet {}
  sheet.rows(500, 1_500, List.filled(5, garden_row))
  sheet.rows(500, 3_000, rows, size: 80)
  copy outline(sheet.page())[1..]
}

test "a jump line is taken out of a caption, and a return line takes its story with it" {
  expect under_picture(["Our marrow", "Continued on page 3"])
    == ["jump: Continued on page 3", "-", "caption: Our marrow"]
  expect under_picture(["Our marrow", "Continued from page 1", tea_row])
    == ["jump: Continued from page 1", "body: {tea_row}", "-", "caption: Our marrow"]
}

test "a raised mark doesn't hide a jump line" {
  var sheet = Sheet {}
  sheet.rows(500, 1_500, [garden_row, garden_row, "Continued overleaf"])
  sheet.row(sheet.words[17].box[2], 1_725, "2", size: 60)
  expect outline(sheet.page())[1] == "jump: Continued overleaf 2"
}
