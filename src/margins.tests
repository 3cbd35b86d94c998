import ./sources
import ./typeset { Sheet, garden_row, tea_row }

fn page_with(header: Str, footer: Str = "", size: Int = 100, header_y: Int = 400) -> Page {
  var sheet = Sheet {}
  sheet.row(500, header_y, header, size)
  sheet.paragraph(500, 1_200, "a", 8)
  sheet.row(2_500, 7_500, footer)
  sheet.page()
}

// Describes the side list of page 9, when the `other` is `offset` pages later.
fn side_list(page: Page, other: Page, offset: Int = 1) -> List<Text> {
  sources.describe(sources.side_list(page, [Neighbor { page: other, number: 9 + offset, offset }]))
}

test "what's repeated in the margins is set aside" {
  page = page_with("Elm Street News", "Printed by Ann")
  expect side_list(page, page) == ["header: Elm Street News", "footer: Printed by Ann"]
  expect side_list(page, page_with("Garden notes", "Turn over")) == []
}

test "a scanned header is known from a page that has nothing else to measure" {
  var bare = Sheet {}
  bare.row(500, 400, "summer news")
  var full = copy bare
  full.paragraph(500, 1_200, "a", 8)
  expect side_list(full.scanned().page(), bare.scanned().page()) == ["header: summer news"]
}

// The header has two parts, and the second starts at `x`. The columns start at `top`.
fn sheet_with_split_header(x: Int, gap: Int, top: Int) -> Sheet {
  var sheet = Sheet {}
  sheet.row(x - gap - 710, 500, "Elm Street News")
  sheet.row(x, 500, "January 2027")
  sheet.rows(500, top, List.filled(8, garden_row))
  sheet.rows(2_330, top, List.filled(8, tea_row))
  sheet
}

test "a header is known though its wide space lies over a gutter" {
  page = sheet_with_split_header(2_330, 100, 1_000).page()
  expect side_list(page, page) == ["header: Elm Street News", "header: January 2027"]
}

test "a repeated header is set aside, whatever lies under it on either page" {
  (top, other_top) = (each(800, 1_000, 3_000), each(800, 1_000, 3_000))
  (gap, is_scan) = (each(30, 60, 100, 200, 700), each(false, true))
  for x in 2_000..2_600 by 30 {
    pages = [top, other_top].map(y => {
      sheet = sheet_with_split_header(x, gap, y)
      if is_scan { sheet.scanned().page() } else { sheet.page() }
    })

    set_aside = side_list(pages[0], pages[1]).join(" ").replace("header: ", "")
    expect set_aside.words().list().sorted() == ["2027", "Elm", "January", "News", "Street"]
  }
}

test "a header's number may count up with the pages" {
  page = page_with("News 2027, page 9")
  expect side_list(page, page_with("News 2027, page 11"), 2) == ["header: News 2027, page 9"]
  expect side_list(page, page_with("News 2027, page 8"), -1) == ["header: News 2027, page 9"]
  expect side_list(page, page_with("News 2027, page 11"), 1) == []
}

test "a scanned header's number may count up, though its print is a little large" {
  pages = [9, 10].map(number => {
    Sheet { words: page_with("Elm Street News {number}", size: 120).words }.scanned().page()
  })

  expect side_list(pages[0], pages[1]) == ["header: Elm Street News 9"]
}

test "a header is known with or without a superscript, which goes with it" {
  plain = page_with("News for May 4")
  var sheet = Sheet { words: plain.words }
  sheet.row(1_140, 380, "th", size: 60)
  expect side_list(sheet.page(), each(plain, sheet.page())) == ["header: News for May 4th"]
  expect side_list(plain, sheet.page()) == ["header: News for May 4"]
}

test "numbered chapter headings stay in the reading order" {
  expect side_list(page_with("Chapter 1", size: 160), page_with("Chapter 2", size: 160)) == []
}

test "the front page's masthead isn't the header of the pages inside" {
  expect side_list(page_with("Elm Street News", size: 300), page_with("Elm Street News")) == []
}

test "the same words at another height aren't a header" {
  expect side_list(page_with("Notices"), page_with("Notices", header_y: 800)) == []
}

test "a story that starts in the margin keeps its first row, even if that's repeated" {
  var sheet = Sheet {}
  sheet.paragraph(500, 800, "a", 8)
  expect side_list(sheet.page(), sheet.page()) == []
}

test "a page number is known by its form" {
  number = each("3", "- 3 -", "Page 3 of 12")
  expect side_list(page_with("", number), page_with("")) == ["page_number: {number}"]
  expect side_list(page_with("", "2027"), page_with("")) == []
}

// Three teams and their scores, `pitch` apart.
fn page_with_scores(top: Int, pitch: Int, scores: [Str]) -> Page {
  var sheet = Sheet {}
  sheet.paragraph(500, 2_000, "a", 20)
  for at, team in ["Red team", "Blue team", "Green team"] {
    sheet.row(500, top + at * pitch, team)
    sheet.row(2_000, top + at * pitch, scores[at])
  }

  sheet.page()
}

test "a table's last number isn't the page's" {
  expect side_list(page_with_scores(6_700, 200, ["45", "38", "12"]), page_with("")) == []
}

test "a table keeps its numbers at either edge, and a page number beyond it is still known" {
  (pitch, is_at_top) = (each(120, 180, 240, 300), each(false, true))
  scores = each(["45", "38", "12"], ["p. 2", "p. 3", "p. 4"], ["3/1", "9/1", "2/2"])
  page = page_with_scores(if is_at_top { 800 } else { 7_100 - 2 * pitch }, pitch, scores)
  expect side_list(page, page_with("")) == []

  var numbered = Sheet { words: page.words }
  numbered.row(2_000, if is_at_top { 400 } else { 7_500 }, "7")
  expect side_list(numbered.page(), page_with("")) == ["page_number: 7"]
}
