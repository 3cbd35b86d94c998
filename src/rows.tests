import ./page { Word }
import ./typeset { Sheet }

fn rows_on(sheet: Sheet) -> List<Text> {
  page = sheet.page()
  find(marks_of(page)).map(row => row.marks.map(mark => mark.text).join(" "))
}

test "words fall into rows, whatever order they come in" {
  var sheet = Sheet {}
  sheet.rows(500, 1_000, ["the garden club", "meets on Monday"])
  sheet.words.reverse()
  expect rows_on(sheet) == ["the garden club", "meets on Monday"]
}

test "words that are far apart are separate rows" {
  var sheet = Sheet {}
  sheet.row(500, 300, "Elm Street News")
  sheet.row(4_500, 300, "January 2027")
  expect rows_on(sheet) == ["Elm Street News", "January 2027"]
}

test "boxes may hug their letters" {
  sheet = Sheet {
    words: [
      Word { text: "July", box: [0, 0, 200, 95] },
      Word { text: ",", box: [205, 65, 220, 90] },
      Word { text: "was", box: [250, 25, 400, 72] },
      Word { text: "\"", box: [430, 0, 455, 25] },
      Word { text: "warm", box: [460, 25, 660, 72] },
    ],
  }

  expect rows_on(sheet) == ["July , was \" warm"]
}

test "a drop capital begins the first of the rows beside it" {
  var sheet = Sheet {}
  sheet.row(500, 1_000, "O", size: 340)
  sheet.row(705, 1_000, "ur club")
  sheet.rows(700, 1_120, ["a friendly one,", "meets on Monday"])
  expect rows_on(sheet) == ["O ur club", "a friendly one,", "meets on Monday"]
}

test "each word is in one row" (page: Page) {
  indexes = find(marks_of(page)).flat_map(row => row.marks.map(mark => mark.index))
  expect indexes.sorted() == List.filled_by(page.words.size, index => index)
}
