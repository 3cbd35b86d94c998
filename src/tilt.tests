import ./typeset { Font, Sheet }

// How far the left edge of a scanned column still leans once it's been straightened.
fn lean_of(degrees: F64, space: Int, font: Font) -> Int {
  var sheet = Sheet {}
  for at in 0..40 {
    sheet.row(500, 1_500 + 120 * at, "all the old hall had for tea", space: space, letter_width: 60)
  }

  firsts = straightened(sheet.scanned(font).tilted(degrees).page())
    .filter(word => word.text == "all")
    .map(word => word.rect.left)
  (firsts[39] - firsts[0]).abs()
}

test "a scan of typing is straightened" { expect lean_of(2.0, 60, typeset.real_fonts[2]) < 25 }

test "so is print with any spaces, in any font, at any slight angle" {
  (degrees, space) = (each(-3.0, -1.0, 0.0, 0.5, 3.0), each(25, 40, 55, 70))
  expect lean_of(degrees, space, each(typeset.real_fonts)) < 25
}
