import ./analysis
import ./typeset { Sheet, garden_row }

// Sets rows well apart, each in its size, over enough text to show the body's. Returns the title of
// each piece.
fn titles(rows: [(Str, Int)]) -> List<Text> {
  var sheet = Sheet {}
  for at, (row, size) in rows { sheet.row(500, 1_200 + 500 * at, row, size) }
  sheet.rows(500, 1_200 + 500 * rows.size, List.filled(4, garden_row))
  page = sheet.page()
  found = analysis.analyze(page)
  found.pieces.map(piece => piece.title(page, found.order))
}

const text = ("some text", 100)
const onward = ("Continued on page 3", 100)
const back = ("Continued from page 1", 100)

test "a heading makes a cut if its print is over 30% larger" {
  expect titles([text, ("Walk", 131)]) == ["some text", "Walk"]
  expect titles([text, ("Walk", 130)]) == ["some text"]
  expect titles([text, ("WALK", 100)]) == ["some text"]
}

test "headings and a return line that come together make one cut, before them all" {
  expect titles([text, ("NEWS", 100), ("Walk", 240), ("In May", 160)])
    == ["some text", "NEWS Walk In May"]
  expect titles([text, ("Walk", 120), back, ("In May", 240)]) == ["some text", "Walk In May"]
  expect titles([text, back, ("Walk", 120)]) == ["some text", "Walk"]
}

test "a second return line makes a cut of its own" {
  expect titles([("Walk", 240), back, ("Continued from page 2", 100)])
    == ["Walk", "Continued from page 2"]
}

test "an onward line makes a cut after it" {
  expect titles([text, onward, ("Walk", 120)]) == ["some text", "Walk"]
  expect titles([("Walk", 240), onward, onward, back, text])
    == ["Walk", "Continued on page 3", "Continued from page 1"]
}

test "without an opening heading, a title is up to eight words of the first passage" {
  expect titles([]) == [garden_row]
  expect titles([text, ("Walk", 120)]) == ["some text"]
}

test "a title finishes a broken word that its eighth word begins" {
  (rows, expected) = each(
    ("we all like to see our own commu-/nity hall", "we all like to see our own community"),
    ("we all like to see our own com-/mu-/nity hall", "we all like to see our own community"),
    ("we all like to see our commu-/nity hall", "we all like to see our community"),
    ("we all like to see our own Anglo-/Saxon hall", "we all like to see our own Anglo-"),
    ("we all like to see our own commu-////nity hall", "we all like to see our own commu-"),
  )
  var sheet = Sheet {}
  sheet.rows(500, 1_500, rows.split('/').list())
  found = analysis.analyze(sheet.page())
  expect found.pieces[0].title(sheet.page(), found.order) == expected
}

test "a title mends a word that's broken between two headings" {
  expect titles([("Bridge re-", 240), ("opens", 160)]) == ["Bridge reopens"]
  expect titles([("Anglo-", 240), ("Saxon", 160)]) == ["Anglo- Saxon"]
  expect titles([("Bridge re-", 240), back, ("opens", 160)]) == ["Bridge re- opens"]
}

expect analysis.analyze(Sheet {}.page()).pieces.is_empty()
