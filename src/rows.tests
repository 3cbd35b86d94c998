import ./page { Page, Word }
import ./placed_words
import ./typeset { Sheet }

fn rows_on(sheet: Sheet) -> List<Text> {
  page = sheet.page()
  find(placed_words.on(page)).map(row => row.text())
}

test "words fall into rows, whatever order they come in" {
  var sheet = Sheet {}
  sheet.rows(500, 1_000, ["the garden club", "meets on Monday"])
  sheet.words.reverse()
  expect rows_on(sheet) == ["the garden club", "meets on Monday"]
}

test "words that are far apart are separate rows" {
  var sheet = Sheet {}
  sheet.row(500, 300, "Elm Street News")
  sheet.row(4_500, 300, "January 2027")
  expect rows_on(sheet) == ["Elm Street News", "January 2027"]
}

test "boxes may hug their letters" {
  sheet = Sheet {
    words: [
      Word { text: "July", box: [0, 0, 200, 95] },
      Word { text: ",", box: [205, 65, 220, 90] },
      Word { text: "was", box: [250, 25, 400, 72] },
      Word { text: "\"", box: [430, 0, 455, 25] },
      Word { text: "warm", box: [460, 25, 660, 72] },
    ],
  }

  expect rows_on(sheet) == ["July , was \" warm"]
}

test "a drop capital begins the first of the rows beside it" {
  var sheet = Sheet {}
  sheet.row(500, 1_000, "O", size: 340)
  sheet.row(705, 1_000, "ur club")
  sheet.rows(700, 1_120, ["a friendly one,", "meets on Monday"])
  expect rows_on(sheet) == ["O ur club", "a friendly one,", "meets on Monday"]
}

// In a font like Garamond, a scanned word of short letters is well under half as high as "help".
test "a word with tall letters and tails isn't taken for a drop capital" {
  sheet = Sheet {
    words: [
      Word { text: "help", box: [0, 0, 200, 96] },
      Word { text: "on", box: [230, 36, 330, 68] },
      Word { text: "Monday", box: [360, 0, 660, 96] },
    ],
  }

  expect rows_on(sheet) == ["help on Monday"]
}

test "a drop capital may come with a quotation mark" {
  var sheet = Sheet {}
  sheet.row(330, 1_000, "“O", size: 340)
  sheet.row(705, 1_000, "ur club")
  sheet.row(700, 1_120, "meets on Monday”")
  expect rows_on(sheet) == ["“O ur club", "meets on Monday”"]
}

// Four rows in each of two columns, with a gutter that's narrower than the widest spaces.
fn justified_columns() -> Sheet {
  var sheet = Sheet {}
  for at, text in [
    "we met in the old hall",
    "and planted two",
    "rows of early beans",
    "by the gate so that",
  ] {
    sheet.justified_row(500, 1_000 + 120 * at, 1_000, text)
  }

  for at, text in [
    "tea and cake are at",
    "four sharp",
    "in the rose garden",
    "if it is not too wet",
  ] {
    sheet.justified_row(1_590, 1_000 + 120 * at, 700 + if at == 1 { 0 } else { 300 }, text)
  }

  sheet
}

test "a row stops at a gutter, and not at a wider space" {
  expect rows_on(justified_columns()) == [
    "we met in the old hall",
    "tea and cake are at",
    "and planted two",
    "four sharp",
    "rows of early beans",
    "in the rose garden",
    "by the gate so that",
    "if it is not too wet",
  ]
}

test "a very loose row stays whole at the start or end of a paragraph" {
  var sheet = Sheet {}
  sheet.justified_row(500, 1_000, 1_100, "Monday walk")
  sheet.justified_row(500, 1_120, 1_100, "and tea at the old hall")
  sheet.justified_row(500, 1_240, 1_100, "with friends")
  sheet.row(500, 1_360, "too.")
  expect rows_on(sheet) == ["Monday walk", "and tea at the old hall", "with friends", "too."]
}

test "columns of single words are kept apart, right under a wide row" {
  var sheet = Sheet {}
  sheet.rows(500, 1_000, ["with thanks to all of these", "Ann", "Bob"])
  sheet.rows(1_000, 1_120, ["Cy", "Di"])
  expect rows_on(sheet)[1..] == ["Ann", "Cy", "Bob", "Di"]
}

test "a headline stays whole where its space lies over the gutter" {
  var sheet = justified_columns()
  sheet.row(600, 600, "Garden club news", size: 300)
  expect rows_on(sheet)[0] == "Garden club news"
}

test "so does a typewriter's, whose wide space begins just where the column under it ends" {
  var sheet = Sheet {}
  sheet.row(580, 700, "Our garden club", size: 200, space: 140)
  for at in 0..5 {
    sheet.justified_row(500, 1_000 + 120 * at, 1_120, "we met in the old hall")
  }

  expect rows_on(sheet)[0] == "Our garden club"
}

// Two columns under a headline, whose second word starts at `x`.
fn headline_over_gutter(text: Str, size: Int, x: Int) -> Sheet {
  var sheet = Sheet {}
  sheet.row(x - text.cut(' ').0.size * size / 2 - size * 3 / 10, 500, text, size)
  sheet.rows(500, 1_000, List.filled(8, typeset.garden_row))
  sheet.rows(2_330, 1_000, List.filled(8, typeset.tea_row))
  sheet
}

test "a scanned headline stays whole where a word of short letters starts over a column" {
  sheet = headline_over_gutter("backs new playground", 300, 2_330)
  expect rows_on(sheet.scanned(typeset.real_fonts[0]))[0] == "backs new playground"
}

test "a headline stays whole in any size and font, wherever its spaces fall" {
  text = each("backs new playground", "a new hall", "Garden news", "our summer was warm")
  (size, font) = (each(200, 300, 400), each(typeset.real_fonts))
  for x in 2_200..2_500 by 10 {
    sheet = headline_over_gutter(text, size, x)
    expect rows_on(sheet)[0] == text
    expect rows_on(sheet.scanned(font))[0] == text
  }
}

test "a lone row is cut at a wide gap, unless there's only a label before it" {
  var sheet = Sheet {}
  sheet.row(500, 1_000, "we met in the old hall")
  sheet.row(1_620, 1_000, "at four.")
  expect rows_on(sheet) == ["we met in the old hall", "at four."]

  sheet = Sheet {}
  sheet.row(500, 1_000, "Figure 2.")
  sheet.row(1_050, 1_000, "The hall")
  expect rows_on(sheet) == ["Figure 2. The hall"]
}

test "two headings side by side are kept apart" {
  var sheet = justified_columns()
  sheet.row(540, 700, "Our news", size: 250)
  sheet.row(1_590, 700, "Tea time", size: 250)
  expect rows_on(sheet)[..2] == ["Our news", "Tea time"]
}

test "columns of only two rows are kept apart" {
  var sheet = Sheet {}
  sheet.rows(500, 1_000, ["the garden club", "meets on Monday"])
  sheet.rows(1_310, 1_000, ["tea is at four", "in the hall"])
  expect rows_on(sheet) == ["the garden club", "tea is at four", "meets on Monday", "in the hall"]
}

test "a typewriter's spaces aren't a gutter, even when they line up" {
  var sheet = Sheet {}
  for at in 0..5 { sheet.row(500, 1_000 + 120 * at, "one two six", space: 70) }
  expect rows_on(sheet) == List.filled(5, "one two six")
}

const typed_rows: List<Text> = [
  "the old hall was open",
  "for tea till six today",
  "and all were at home",
  "but the band did play",
  "one air with the drum",
]

fn typed(lefts: [Int], space: Int) -> Sheet {
  var sheet = Sheet {}
  for x in lefts {
    for at, text in typed_rows {
      sheet.row(x, 1_000 + 120 * at, text, space: space, letter_width: 60)
    }
  }

  sheet
}

test "nor are they on a scan, where most boxes are no higher than a space is wide" {
  expect rows_on(typed([500], 60).scanned(typeset.real_fonts[2])) == typed_rows
}

test "typing has the same rows whether or not it's scanned" {
  lefts: List<Int> = each([500], [500, 2_000])
  sheet = typed(lefts, each(60..=70))
  expected = lefts.flat_map(_ => typed_rows).sorted()
  expect rows_on(sheet).sorted() == expected
  expect rows_on(sheet.scanned(each(typeset.real_fonts))).sorted() == expected
}

test "a bullet stays with its item" {
  var sheet = Sheet {}
  for at, item in ["a hat", "a spade", "some seeds", "a flask of tea"] {
    sheet.row(500, 1_000 + 120 * at, if at < 2 { "•" } else { "{at}." })
    sheet.row(750, 1_000 + 120 * at, item)
  }

  expect rows_on(sheet) == ["• a hat", "• a spade", "2. some seeds", "3. a flask of tea"]
}

const items: List<Text> = ["a hat", "your own spade", "some seeds", "the flask of tea"]

// A list under a paragraph, whose items start `indent` after their markers.
fn Sheet.list(edit self, x: Int, markers: [Str], indent: Int) {
  @rows(x, 1_000, List.filled(3, typeset.garden_row))
  for at, item in items {
    @row(x, 1_400 + 120 * at, markers[at], letter_width: 35)
    @row(x + indent, 1_400 + 120 * at, item)
  }
}

test "a scanned bullet stays with an item that's indented by a quarter of an inch" {
  var sheet = Sheet {}
  sheet.list(500, ["•", "•", "•", "•"], 180)
  expect rows_on(sheet.scanned(typeset.real_fonts[0]))[3..] == items.map(item => "• {item}")
}

test "any marker stays with its item, in any column, at an indent of up to half an inch" {
  kind = each("• • • •", "➢ ✓ o \u{f0a7}", "8. 9. 10. 11.", "i. ii. iii. iv.", "A. B. C) (D)")
  (markers, indent, column_count) = (kind.words().list(), each(180, 250, 360), each(1, 2))
  var sheet = Sheet {}, expected = List<Text>()
  for column in 0..column_count {
    sheet.list(500 + 1_850 * column, markers, indent)
    expected.grow_by(3, typeset.garden_row)
    for at, item in items { expected.push("{markers[at]} {item}") }
  }

  expect rows_on(sheet).sorted() == expected.sorted()
  expect rows_on(sheet.scanned(each(typeset.real_fonts))).sorted() == expected.sorted()
}

test "so does a bullet that its box hugs, however far out of step the column before it is" {
  var sheet = Sheet {}
  sheet.rows(500, 1_000 + 10 * each(0..12), List.filled(9, typeset.garden_row))
  sheet.list(2_330, ["•", "•", "•", "•"], each(180, 360))
  sheet = sheet.scanned(each(typeset.real_fonts))
  for edit word in sheet.words {
    [left, _, right, baseline] = word.box
    if word.text == "•" { word.box = [left, baseline - 45, right, baseline - 20] }
  }

  expect rows_on(sheet).filter(row => row != typeset.garden_row) == items.map(item => "• {item}")
}

test "a number at the end of a loose row isn't a bullet for the next column" {
  var sheet = Sheet {}
  for at in 0..5 {
    text = if at == 2 { "Monday 10." } else { "we met in the old hall" }
    sheet.justified_row(500, 1_000 + 120 * at, 1_000, text)
    sheet.row(1_620, 1_000 + 120 * at, "tea is at four")
  }

  expect rows_on(sheet)[4..6] == ["Monday 10.", "tea is at four"]
}

test "each word is in one row" (page: Page) {
  indexes = find(placed_words.on(page)).flat_map(row => row.words.map(word => word.index))
  expect indexes.sorted() == List.filled_by(page.words.size, index => index)
}
