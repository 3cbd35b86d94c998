// Which words the printer broke, as a page's outline shows them.
import ./sources
import ./typeset { Sheet }

test "a word is mended only between a letter and a lower-case one, with no other hyphen in it" {
  (rows, expected) = each(
    ("“commu-/nity,”", "“community,”"),
    ("well-/known", "wellknown"),
    ("X-/ray", "Xray"),
    ("pré-/écrit", "préécrit"),
    ("re\u{301}-/sume\u{301}", "re\u{301}sume\u{301}"),
    ("со-/сна", "сосна"),
    ("com-/mu-/nity", "community"),
    ("commu-/nity- and", "community- and"),
    ("An-/glo-/Saxon", "Anglo-Saxon"),
    ("Photo: our mar-/row", "Photo: our marrow"),
    ("COMMU-/NITY fair", "COMMU-NITY fair"),
    ("a 10-/year", "a 10-year"),
    ("mid-/1960s", "mid-1960s"),
    ("U.S.-/made", "U.S.-made"),
    ("non-/“stick”", "non-“stick”"),
    ("mother-/in-law", "mother-in-law"),
    ("mother-in-/law", "mother-in-law"),
    ("now--/and", "now-- and"),
    ("the end-", "the end-"),
  )
  hyphen = each("-", "‐", "\u{ad}")
  var sheet = Sheet {}
  sheet.rows(500, 1_500, rows.replace("-", hyphen).split('/').list())
  expect sources.passages(sheet.page()).map(item => item.text) == [expected.replace("-", hyphen)]
}
