import random
import ./grading { Fault }
import ./newsletter { Style }
import ./page { Word }
import ./sources { describe, openings, outline, reading_order, side_list }
import ./typeset { Sheet, garden_row, tea_row }

test "headings are larger than the body, or in capitals" {
  var sheet = Sheet {}
  sheet.rows(500, 500, ["Garden", "news"], size: 200)
  sheet.rows(500, 1_100, ["the garden club", "meets on Monday", "", "WHAT TO BRING", "", "a hat"])
  page = sheet.page()
  expect describe(reading_order(page)) == [
    "heading: Garden news",
    "body: the garden club meets on Monday",
    "heading: WHAT TO BRING",
    "body: a hat",
  ]
}

test "a word that's split by a hyphen or a drop capital is put back together" {
  var sheet = Sheet {}
  sheet.row(500, 1_000, "T", size: 220)
  sheet.rows(630, 1_000, ["he garden commu-", "nity has pre- and"])
  sheet.rows(500, 1_240, ["post-show teas -", "do come"])
  page = sheet.page()
  expect describe(reading_order(page))
    == ["body: The garden community has pre- and post-show teas - do come"]
}

test "a caption is set aside, and the columns run on past its picture" {
  var sheet = Sheet {}
  for (x, upper, lower) in [(500, "a", "b"), (2_000, "c", "d")] {
    sheet.paragraph(x, 1_000, upper, 4)
    sheet.paragraph(x, 3_000, lower, 4)
  }

  sheet.row(1_200, 2_700, "Our prize marrow on its way to the show", size: 80)
  page = sheet.page()
  expect describe(side_list(page)) == ["caption: Our prize marrow on its way to the show"]
  expect openings(page) == "a b c d (Our)"
}

test "a caption in body print has to say that it's one" {
  var sheet = Sheet {}
  sheet.paragraph(500, 1_000, "a", 4)
  sheet.rows(500, 2_500, ["Figure 1. The hall", "", "Figure 1 shows the hall"])
  page = sheet.page()
  expect describe(side_list(page)) == ["caption: Figure 1. The hall"]
  expect openings(page) == "a Figure (Figure)"
}

// A sentence runs over to the second column, which begins with `rest`.
fn running_over(rest: Str, row_count: Size) -> Page {
  var sheet = Sheet {}
  sheet.rows(500, 1_500, List.filled(8, garden_row) + ["and the plan is in the"])
  sheet.row(2_500, 1_500, rest)
  sheet.rows(2_500, 1_620, List.filled(row_count, tea_row))
  sheet.page()
}

test "a sentence that ends at the top of a column isn't a caption" {
  expect analyze(running_over("figure 2. Work starts soon and", 3)).side.is_empty()
}

test "a sentence that runs over stays in its story, whatever it mentions" {
  mention = each("fig. 3:", "table 1.", "map 4.", "photo 2.", "photo:", "picture:", "above:")
  expect analyze(running_over("{mention} work starts soon and", each(0..5))).side.is_empty()
}

test "small print isn't a caption without a picture, or if it goes on" {
  var sheet = Sheet {}
  sheet.paragraph(500, 1_000, "a", 20)
  sheet.row(500, 3_600, "b is a footnote", size: 80)
  sheet.paragraph(2_000, 2_000, "c", 3, size: 80)
  sheet.paragraph(2_000, 2_400, "d", 3, size: 80)
  expect analyze(sheet.page()).side.is_empty()
}

test "a pull quote is set aside from the columns that wrap around it" {
  var sheet = Sheet {}
  sheet.paragraph(500, 1_000, "a", 4)
  sheet.paragraph(2_000, 1_000, "b", 4)
  sheet.rows(500, 1_480, List.filled(4, "narrower here"))
  sheet.rows(2_750, 1_480, List.filled(4, "and here too"))
  sheet.paragraph(500, 1_960, "then", 4)
  sheet.paragraph(2_000, 1_960, "then", 4)
  sheet.rows(1_350, 1_540, ["“The best marrow", "in the county”"], size: 160)
  page = sheet.page()
  expect describe(side_list(page)) == ["pull_quote: “The best marrow in the county”"]
  expect openings(page) == "a b (“The)"
}

test "a hyphenated word is put back together on a tilted page" {
  var sheet = Sheet {}
  sheet.rows(
    500,
    1_500,
    List.filled(3, garden_row) + ["and it is open to the whole commu-", "nity"],
  )
  expect outline(sheet.tilted(3.0))[0].ends_with(" community")
}

test "a capital letter before a scanned dash isn't a drop capital" {
  var sheet = Sheet {}
  sheet.row(500, 1_500, "plan B – the hall")
  sheet.words[2].box = [810, 1_550, 860, 1_556]
  expect outline(sheet) == ["body: plan B – the hall"]
}

test "words are joined just as they were written, on any page" {
  (upper, lower, expected) = each(
    ("commu-", "nity", "community"),
    ("Anglo-", "Saxon", "Anglo-Saxon"),
    ("pre- and", "post-show", "pre- and post-show"),
    ("now -", "do come", "now - do come"),
    ("now --", "do come", "now -- do come"),
    ("plan Q", "or none", "plan Q or none"),
    ("Q or J", "are in", "Q or J are in"),
  )
  capital = each("T", "“T")
  var sheet = Sheet {}
  sheet.row(500, 1_500, capital, size: 340, letter_width: 200 / capital.char_count())
  sheet.rows(720, 1_500, ["he {garden_row}", garden_row, garden_row])
  sheet.rows(500, 1_860, [garden_row, "{garden_row} {upper}", lower])
  expect outline(each(sheet, sheet.scanned()).tilted(each(-3.0, 0.0, 1.5, 3.0)))
    == ["body: {capital}he {List.filled(5, garden_row).join(" ")} {expected}"]
}

// How a paragraph of equal rows is described.
fn body_of(row_count: Size, row: Str) -> Text { "body: {List.filled(row_count, row).join(" ")}" }

test "a short row over a picture stays in its own column" {
  var sheet = Sheet {}
  sheet.rows(500, 1_500, List.filled(20, garden_row))
  sheet.row(2_330, 1_500, "at four.")
  sheet.rows(2_330, 2_940, List.filled(8, tea_row))
  expect outline(sheet) == [body_of(20, garden_row), "body: at four.", body_of(8, tea_row)]
}

test "so it does over a narrow gutter, and if the picture fills the rest of the column" {
  (gutter, text, y) = (each(60, 90, 149), each("four.", "at four."), each(1_500, 3_780))
  var sheet = Sheet {}
  sheet.rows(500, 1_500, List.filled(20, garden_row))
  sheet.row(2_210 + gutter, y, text)
  expect outline(each(sheet, sheet.scanned())) == [body_of(20, garden_row), "body: {text}"]
}

test "a subheading on the right, level with a break on the left, stays in its column" {
  var sheet = Sheet {}
  for y in [1_500, 2_160] { sheet.rows(500, y, List.filled(5, garden_row)) }
  sheet.rows(2_500, 1_500, List.filled(4, tea_row))
  sheet.row(2_500, 2_050, "Parish walk", size: 140, space: 30)
  sheet.rows(2_500, 2_220, List.filled(5, tea_row))
  expect outline(sheet) == [
    body_of(5, garden_row),
    body_of(5, garden_row),
    body_of(4, tea_row),
    "heading: Parish walk",
    body_of(5, tea_row),
  ]
}

test "so does one on the left, level with a break on the right" {
  var sheet = Sheet {}
  sheet.rows(500, 1_500, List.filled(4, garden_row))
  sheet.row(500, 2_050, "Parish walk", size: 140, space: 30)
  sheet.rows(500, 2_220, List.filled(5, garden_row))
  for y in [1_500, 2_160] { sheet.rows(2_500, y, List.filled(5, tea_row)) }
  expect outline(sheet) == [
    body_of(4, garden_row),
    "heading: Parish walk",
    body_of(5, garden_row),
    body_of(5, tea_row),
    body_of(5, tea_row),
  ]
}

test "a short headline with clear space beside it starts a story across the columns" {
  var sheet = Sheet {}
  sheet.row(500, 2_150, "Parish walk", size: 240, space: 30)
  for (x, row) in [(500, garden_row), (2_500, tea_row)] {
    sheet.rows(x, 1_500, List.filled(4, row))
    sheet.rows(x, 2_450, List.filled(5, row))
  }

  expect outline(sheet) == [
    body_of(4, garden_row),
    body_of(4, tea_row),
    "heading: Parish walk",
    body_of(5, garden_row),
    body_of(5, tea_row),
  ]
}

test "the space beside a heading isn't clear if there's a caption in it" {
  var sheet = Sheet {}
  sheet.paragraph(500, 1_000, "a", 8)
  sheet.row(500, 2_100, "Sub", size: 140)
  sheet.paragraph(500, 2_300, "b", 4)
  sheet.paragraph(2_000, 1_000, "c", 2)
  sheet.row(2_000, 2_060, "The old hall", size: 80)
  sheet.paragraph(2_000, 2_300, "d", 4)
  expect openings(sheet.page()) == "a Sub b c d (The)"
}

test "a row in capitals is a heading with no space under it" {
  var sheet = Sheet {}
  sheet.rows(500, 1_500, [garden_row, garden_row, "", "WHAT TO BRING", tea_row, tea_row])
  expect outline(sheet) == [body_of(2, garden_row), "heading: WHAT TO BRING", body_of(2, tea_row)]
}

test "capitals are a heading however they're spaced, unless they're part of a sentence" {
  spaces: List<List<Str>> = [[], [""]]
  var sheet = Sheet {}
  sheet.rows(
    500,
    1_500,
    [garden_row, garden_row, "at four."] + each(spaces) + ["WHAT TO BRING"] + each(spaces) + [
      tea_row,
      "BY THE WI",
      tea_row,
      "",
      "THE GARDEN CLUB WILL MEET IN THE HALL",
      tea_row,
      "",
      "DO NOT",
      "FORGET A HAT AS IT WILL BE VERY HOT.",
    ],
  )
  expect outline(each(sheet, sheet.scanned())).filter(item => not item.starts_with("body"))
    == ["heading: WHAT TO BRING"]
}

test "a scanned subheading needs no tails to be a heading" {
  var sheet = Sheet {}
  for y in [1_500, 2_290] { sheet.rows(500, y, List.filled(5, garden_row)) }
  sheet.row(500, 2_140, "Parish walk", size: 140, space: 30)
  expect outline(sheet.scanned())
    == [body_of(5, garden_row), "heading: Parish walk", body_of(5, garden_row)]
}

// Two columns, the second of which starts under a picture.
fn columns_with_picture() -> Sheet {
  var sheet = Sheet {}
  sheet.rows(500, 1_500, List.filled(20, garden_row))
  sheet.rows(2_500, 2_940, List.filled(8, tea_row))
  sheet
}

test "a scanned row of narrow letters without tails stays in its story" {
  var sheet = columns_with_picture()
  sheet.row(2_500, 1_500, "till it is full.", letter_width: 40)
  expect outline(sheet.scanned())
    == [body_of(20, garden_row), "body: till it is full.", body_of(8, tea_row)]
}

test "a scanned row of small print under a picture is a caption" {
  var sheet = columns_with_picture()
  sheet.row(2_500, 2_700, "The old hall", size: 80, space: 30)
  expect outline(sheet.scanned())
    == [body_of(20, garden_row), body_of(8, tea_row), "caption: The old hall"]
}

// A picture in the second column, with a caption of `row_count` rows and then `gap` before the
// story goes on.
fn caption_over_story(size: Int, row_count: Size, gap: Int, story_rows: Size) -> Sheet {
  var sheet = Sheet {}
  sheet.rows(500, 1_500, List.filled(20, garden_row))
  sheet.rows(2_500, 2_500, List.filled(row_count, garden_row), size)
  sheet.rows(2_500, 2_500 + row_count * size * 6 / 5 + gap, List.filled(story_rows, tea_row))
  sheet
}

test "the story's rows right under a caption stay in the story" {
  expect outline(caption_over_story(80, 3, 40, 2))[1] == body_of(2, tea_row)
}

test "a caption ends where its small print does, however close and long the story under it is" {
  (size, row_count, gap) = (each(70, 80, 85), each(1..=3), each(0, 20, 40, 60, 120))
  story_rows = each(1, 2, 8)
  sheet = caption_over_story(size, row_count, gap, story_rows)
  expect outline(each(sheet, sheet.scanned())) == [
    body_of(20, garden_row),
    body_of(story_rows, tea_row),
    "caption: {List.filled(row_count, garden_row).join(" ")}",
  ]
}

test "on a rough scan, a row that measures a little small stays in its story" {
  var sheet = columns_with_picture().scanned()
  for at, edit word in sheet.words { word.box[1] += [-4, 0, 4][at % 3] }
  sheet.words.push(Word { text: "the", box: [2_500, 1_500, 2_650, 1_562] })
  sheet.words.push(Word { text: "hall.", box: [2_680, 1_500, 2_930, 1_562] })
  expect outline(sheet) == [body_of(20, garden_row), "body: the hall.", body_of(8, tea_row)]
}

const assorted_words = """
  a on new summer more at tent it in till old hall later version. up young quay jolly party Anne
  News June Spring soon, well, it's Café
  """

test "a scanned row's label depends on the size of its print, and not on its letters" {
  font = each([typeset.plain_font] + typeset.real_fonts)
  (size, label) = each((70, "caption"), (80, "caption"), (100, "body"), (140, "heading"))
  words = assorted_words.words().list()
  var rng = random.new(u64(size))
  for _ in 0..100 {
    text = List.filled_by(1 + rng.below(3), _ => words[rng.below(words.size)]).join(" ")
    var sheet = columns_with_picture()
    sheet.row(500, 3_900, "and Anne had a cake, hot")
    sheet.row(2_500, 2_600, text, size, letter_width: size * (35 + rng.below(30)) / 100)
    expect outline(sheet.scanned(font)).filter(item => item.ends_with(": {text}"))
      == ["{label}: {text}"]
  }
}

test "scanned text whose letters don't show its size stays in the story" {
  font = each([typeset.plain_font] + typeset.real_fonts)
  text = each("2027.", "* * *", "сосна", "été", "Quiz")
  var sheet = columns_with_picture()
  sheet.row(2_500, 2_600, text, letter_width: 40)
  expect outline(sheet.scanned(font))[1] == "body: {text}"
}

// `analyze` panics if it loses or repeats a word, however senseless the page is.
test "any page can be analyzed" (page: Page) {
  expect analyze(page).order.size + analyze(page).side.size == page.words.size
}

test "so can a crowded one" (boxes: List<(u8, u8, u8, u8)>) {
  var sheet = Sheet {}
  for (x, y, width, height) in boxes {
    (left, top) = (Int(x) % 64, Int(y) % 64)
    sheet.words.push(Word { text: "a", box: [left, top, left + width % 16, top + height % 8] })
  }

  found = analyze(Page { width: 80, height: 72, words: sheet.words })
  expect found.order.size + found.side.size == boxes.size
}

test "and so can a jumble of tall boxes, signs and stops" {
  texts: List<Text> = ["the", "end.", "The", "T", "”", "|", "•", "☺", "2", "DRAFT"]
  var rng = random.new(1)
  for _ in 0..2_000 {
    words = List.filled_by(rng.below(40), _ => {
      (left, top) = (3 * rng.below(40), 6 * rng.below(12))
      (width, height) = (rng.below(24), [0, 1, 5, 5, 5, 7, 12, 40][rng.below(8)])
      Word { text: texts[rng.below(texts.size)], box: [left, top, left + width, top + height] }
    })

    found = analyze(Page { width: 140, height: 100, words })
    expect found.order.size + found.side.size == words.size
  }
}

// The made-up newsletters that aren't read as they were written. `fault` is all that may be wrong.
fn misread_of_200(style: Style, fault: Fault = :words_out_of_turn) -> List<Int> {
  List.filled_by(200, seed => seed).filter(seed => {
    faults = grading.faults_of(seed, style)
    expect faults == [] or faults == [fault]
    not faults.is_empty()
  })
}

test "newsletters with ragged columns are read as they were written" {
  style = Style { is_justified: false, indents: each(false, true), hugs_letters: each(false, true) }
  expect misread_of_200(style) == []
}

test "so are tilted scans of them" {
  degrees = each(-3.0, 0.7, 2.0)
  style = Style { is_justified: false, indents: true, hugs_letters: each(false, true), degrees }
  expect misread_of_200(style) == []
}

test "so are rough ones" {
  style = Style {
    is_justified: false,
    indents: each(false, true),
    hugs_letters: each(false, true),
    is_rough: true,
  }

  expect misread_of_200(style) == []
}

// Where wide spaces line up in a narrow column, they can pass for a gutter, and a few words are
// read out of turn. That's the price of never joining short columns. These are the pages that it's
// on.
test "so are justified ones, but for a few whose spaces line up" {
  (indents, hugs_letters, misread): (Bool, Bool, List<Int>) = each(
    (false, false, [44, 46, 88]),
    (false, true, [44, 88, 98]),
    (true, false, [64, 82, 128]),
    (true, true, [12, 52, 55, 64, 69]),
  )
  expect misread_of_200(Style { is_justified: true, indents, hugs_letters }) == misread
}

test "and so are rough, justified ones" {
  style = Style { is_justified: true, indents: true, hugs_letters: false, is_rough: true }
  expect misread_of_200(style) == [105, 115, 192]
}

// Columns are kept apart on every page. Those that are listed have a few words out of place.
test "pictures don't join columns, however little text lies beside them" {
  (is_justified, indents, hugs_letters, misread): (Bool, Bool, Bool, List<Int>) = each(
    (false, false, false, []),
    (false, false, true, []),
    (false, true, false, []),
    (false, true, true, []),
    (true, false, false, [27, 95, 101, 131, 143]),
    (true, false, true, [27, 95, 101]),
    (true, true, false, [12, 135, 141, 162, 174, 193]),
    (true, true, true, [7, 12, 100, 135, 141, 162, 174]),
  )
  style = Style { is_justified, indents, hugs_letters, has_pictures: true }
  expect misread_of_200(style) == misread
}

test "each column is read whole, wherever its subheadings fall" {
  (indents, hugs_letters, has_pictures) = (each(false, true), each(false, true), each(false, true))
  style = Style { is_justified: false, indents, hugs_letters, has_pictures, has_subheadings: true }

  // Page 25 has a subheading beside a picture that's placed just as a headline would be. Page 147
  // ends in single rows under pictures, which pass for a footnote.
  misread: List<Int> = if has_pictures and not indents { [25, 147] } else { [] }
  expect misread_of_200(style, :columns_out_of_turn) == misread
}
