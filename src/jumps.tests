import ./margins { Neighbor }
import ./sources { describe, openings, outline, passages }
import ./typeset { Sheet, garden_row, tea_row }

test "case, brackets and a final stop are ignored" {
  (open, close) = each(("", ""), ("", "."), ("(", ")"), ("[", ".]"), ("(", ")."), ("( ", " ) ."))
  expect of("{open}CONTINUED on Page 12{close}") == :onward(12)
  expect of("{open}Continued on next page{close}") == :overleaf
  expect of("{open}continued OVERLEAF{close}") == :overleaf
  expect of("{open}Continued from page 1{close}") == :returning(1, "")
  expect of("Bridge to close, {open}continued from page 1{close}")
    == :returning(1, "bridge to close,")
}

expect of("Continued on page 99999999999999999999") == :onward(none)

test "a row with anything more or less isn't a jump line" {
  row = each(
    "Bridge, continued on page 3",
    "Continued on page 3 of this issue",
    "Continued on page three",
    "Continued on page -3",
    "Continued on page 3..",
    "Continued on page .",
    "Continued on page 3,",
    "Continued from next page",
    "The old bridge story continued from page 1",
    "Discontinued from page 1",
    "Continued",
  )
  expect of(row) is none
}

test "a jump line is its own passage, in any print and anywhere in its column" {
  line = each("Continued on page 3", "(CONTINUED OVERLEAF)", "Bridge, continued from page 1")
  (size, gap) = (each(70, 100, 140), each(0, 120, 900))
  var sheet = Sheet {}
  sheet.rows(500, 1_500, [garden_row, garden_row])
  sheet.row(500, 1_740 + gap, line, size)
  sheet.rows(500, 1_760 + gap + size, [tea_row, tea_row])
  expect outline(sheet)
    == ["body: {garden_row} {garden_row}", "jump: {line}", "body: {tea_row} {tea_row}"]
}

test "a jump line is a row of its own column, whatever is beside it" {
  var sheet = Sheet {}
  sheet.rows(500, 1_500, [garden_row, garden_row, "Continued on page 3"])
  sheet.rows(2_330, 1_500, List.filled(3, tea_row))
  expect outline(sheet) == [
    "body: {garden_row} {garden_row}",
    "jump: Continued on page 3",
    "body: {tea_row} {tea_row} {tea_row}",
  ]
}

test "a row of capitals next to a jump line is a heading" {
  var sheet = Sheet {}
  sheet.rows(500, 1_500, [
    garden_row,
    "Continued overleaf",
    "WALK",
    "CONTINUED FROM PAGE 1",
    tea_row,
  ])
  expect outline(sheet)[1..4]
    == ["jump: Continued overleaf", "heading: WALK", "jump: CONTINUED FROM PAGE 1"]
}

test "a jump line is taken out of a header or a footer" {
  var sheet = Sheet {}
  sheet.rows(500, 400, ["Elm News", "Continued from page 1"])
  sheet.row(500, 2_000, garden_row)
  sheet.rows(500, 7_300, ["Continued overleaf", "Printed by Ann"])
  page = sheet.page()
  expect describe(passages(page, [Neighbor { page, number: 3, offset: 1 }])) == [
    "jump: Continued from page 1",
    "body: {garden_row}",
    "jump: Continued overleaf",
    "header: Elm News",
    "footer: Printed by Ann",
  ]
}

test "a jump line that isn't repeated doesn't hide the header or the footer that it touches" {
  var plain = Sheet {}
  plain.row(500, 400, "Elm News")
  plain.row(500, 2_000, garden_row)
  plain.row(500, 7_420, "Printed by Ann")
  var sheet = copy plain
  sheet.row(500, 520, "Continued from page 1")
  sheet.row(500, 7_300, "Continued overleaf")
  found = passages(sheet.page(), [Neighbor { page: plain.page(), number: 3, offset: 1 }])
  expect found[..3].map(item => item.label) == [:jump, :body, :jump]
  expect describe(found[3..]) == ["header: Elm News", "footer: Printed by Ann"]
}

// The outline of small print under a picture, after the story that's above it.
fn under_picture(rows: [Str]) -> List<Text> {
  var sheet = Sheet {}
  sheet.rows(500, 1_500, List.filled(5, garden_row))
  sheet.rows(500, 3_000, rows, size: 80)
  copy outline(sheet)[1..]
}

test "a jump line is taken out of a caption, and a return line takes its story with it" {
  expect under_picture(["Our marrow", "Continued on page 3"])
    == ["jump: Continued on page 3", "caption: Our marrow"]
  expect under_picture(["Our marrow", "Continued from page 1", tea_row])
    == ["jump: Continued from page 1", "body: {tea_row}", "caption: Our marrow"]
}

test "a superscript doesn't hide a jump line" {
  var sheet = Sheet {}
  sheet.rows(500, 1_500, [garden_row, garden_row, "Continued overleaf"])
  sheet.row(sheet.words[17].box[2], 1_725, "2", size: 60)
  expect outline(sheet)[1] == "jump: Continued overleaf 2"
}

test "an onward line stays with its story, though another stands beside it" {
  (line, size) = (each("Continued on page 3", "CONTINUED OVERLEAF"), each(80, 100, 130))
  (top, right_has_one) = (each(2_100, 2_220, 2_600, 7_300), each(false, true))
  var sheet = Sheet {}
  for (x, title, name) in [(500, "Bridge", "a"), (2_500, "Walk", "b")] {
    sheet.row(x, 1_200, title, size: 240)
    sheet.paragraph(x, 1_500, name, 5)
    if x == 500 or right_has_one { sheet.row(x, top, line, size) }
  }

  expect openings(sheet.page()).lower_ascii()
    == "bridge a continued walk b" + if right_has_one { " continued" } else { "" }
}

test "a return line stays with its story, though another stands beside it" {
  (line, size) = (each("Continued from page 1", "CONTINUED FROM PAGE 1"), each(80, 100, 130))
  (top, left) = (each(400, 900, 1_070), each("Letters", "Continued from page 2"))
  var sheet = Sheet {}
  if left == "Letters" { sheet.row(500, 1_200, left, size: 240) } else { sheet.row(500, top, left) }
  sheet.paragraph(500, 1_500, "a", 5)
  sheet.row(2_500, top, line, size)
  sheet.paragraph(2_500, 1_200, "b", 8)
  expect openings(sheet.page()).lower_ascii() == "{left.cut(' ').0.lower_ascii()} a continued b"
}

test "jump lines that stand far from a page's only story come before and after all its columns" {
  x = each(500, 2_500, 4_500)
  var sheet = Sheet {}
  sheet.row(x, 400, "Continued from page 1")
  for at, name in ["a", "b", "c"] { sheet.paragraph(500 + 2_000 * at, 1_500, name, 5) }
  sheet.row(x, 7_300, "Continued overleaf")
  expect openings(sheet.page()).lower_ascii() == "continued a b c continued"
}

test "an onward line doesn't head the story under it" {
  (line, size) = (each("Continued on page 3", "CONTINUED OVERLEAF"), each(80, 100, 130))
  top = each(2_100, 2_220, 2_300)
  var sheet = Sheet {}
  for (x, title, name) in [(500, "Bridge", "a"), (2_500, "Walk", "b")] {
    sheet.row(x, 1_200, title, size: 240)
    sheet.paragraph(x, 1_500, name, 5)
    sheet.paragraph(x, 2_900, "under-{name}", 5)
  }

  sheet.row(500, top, line, size)
  sheet.row(500, 2_550, "Letters to the editor", size: 240)
  expect openings(sheet.page()).lower_ascii() == "bridge a continued walk b letters under-a under-b"
}
