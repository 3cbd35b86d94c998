import random { Rng }
import ./newsletter { Style }
import ./page { Word }
import ./sifting { Sifted }
import ./sources { Source, outline }
import ./typeset { Sheet, garden_row }

// A paragraph whose middle row begins with `start`, and goes on with `rest` at `x`.
fn paragraph_with(start: Str, x: Int, rest: Str) -> Sheet {
  var sheet = Sheet {}
  sheet.row(500, 1_860, start)
  sheet.row(x, 1_860, rest)
  for y in [1_500, 1_980] { sheet.rows(500, y, List.filled(3, garden_row)) }
  sheet
}

fn one_passage_with(row: Str) -> List<Text> {
  three_rows = List.filled(3, garden_row).join(" ")
  ["body: {three_rows} {row} {three_rows}"]
}

// Words 0 to 2 are "on 4 May", and the last is "th".
pub fn fourth_of_may() -> Sheet {
  paragraph_with("on 4", 770, "May we will all meet for tea at")
    .with_word("th", [680, 1_840, 740, 1_900])
}

test "an ordinal's ending is joined to its number, and doesn't make a heading" {
  expect outline(fourth_of_may()) == one_passage_with("on 4th May we will all meet for tea at")
}

test "an asterisk stays in its own row" {
  sheet = paragraph_with("for a talk", 1_020, "and then a walk around")
  expect outline(sheet.with_word("*", [960, 1_860, 990, 1_910]))
    == one_passage_with("for a talk * and then a walk around")
}

test "a footnote's number doesn't split a scanned paragraph" {
  sheet = paragraph_with("as soon as we can", 1_330, "arrange it and then").scanned()
  expect outline(sheet.with_word("2", [1_270, 1_850, 1_300, 1_890]))
    == one_passage_with("as soon as we can 2 arrange it and then")
}

// A row with superscripts in print 60 high. The first is `gap` after it, and the others follow that
// one.
fn row_with_superscripts(row: Str, superscripts: Str, gap: Int = 0, top: Int = 1_480) -> Sheet {
  var sheet = Sheet {}
  sheet.row(500, 1_500, row)
  end = sheet.words[sheet.words.size - 1].rect().right
  sheet.row(end + gap, top, superscripts, size: 60, space: 0)
  sheet
}

test "only an ordinal's ending loses its space" {
  (row, superscripts, expected) = each(
    ("the 21", "st", "the 21st"),
    ("the 2", "nd", "the 2nd"),
    ("the 3", "rd * 12", "the 3rd * 12"),
    ("in 1962", "3", "in 1962 3"),
    ("in 1962", "a", "in 1962 a"),
    ("the n", "th", "the n th"),
  )
  expect outline(row_with_superscripts(row, superscripts)) == ["body: {expected}"]
}

test "the rest of a hyphenated word isn't joined to a superscript" {
  var sheet = row_with_superscripts("we met in 1962-", "3")
  sheet.row(500, 1_620, "64 for tea")
  expect outline(sheet) == ["body: we met in 1962- 3 64 for tea"]
}

test "a superscript keeps the halves of a word apart, even if it's a lower-case letter" {
  superscript = each("3", "a")
  var sheet = row_with_superscripts("we met after-", superscript)
  sheet.row(500, 1_620, "wards for tea")
  expect outline(sheet) == ["body: we met after- {superscript} wards for tea"]
}

fn has_superscript(sheet: Sheet) -> Bool { not Sifted.of(sheet.page()).superscripts.is_empty() }

test "a superscript is short, small and high, and within a third of its height of its word" {
  expect has_superscript(row_with_superscripts("hall", "123", gap: each(-20, 20)))
  expect not has_superscript(row_with_superscripts("hall", "123", gap: each(-21, 21)))
  expect not has_superscript(row_with_superscripts("hall", "1234"))
  expect not has_superscript(row_with_superscripts("hall", "2", top: each(1_440, 1_530, 1_560)))
  expect not has_superscript(row_with_superscripts("hall", "")
    .with_word("2", [700, 1_460, 750, 1_560]))
}

test "scanned words and stops aren't superscripts, however close they are to a tail" {
  (before, after) = (each("pay", "happy", "hall,"), each("on", "a", "it", "the", "12", ".", ":"))
  var sheet = Sheet {}
  sheet.rows(500, 1_500, [garden_row, "the hall, the new hall"])
  sheet.row(500, 1_740, "{before} {after}", space: 5)
  expect not has_superscript(sheet.scanned(each(typeset.real_fonts)))
}

test "the rows beside a drop capital don't begin with superscripts" {
  (row_count, opening) = (each(2..=5), each("12", "£5", "–", "on"))
  var sheet = Sheet {}
  sheet.row(500, 1_500, each("T", "A"), size: 120 * row_count - 20, letter_width: 200)
  sheet.row(710, 1_500, "he {garden_row}")
  sheet.rows(710, 1_620, List.filled(row_count - 1, "{opening} {garden_row}"))
  expect not has_superscript(each(sheet, sheet.scanned()))
}

test "a superscript is found on a scan whose letters can't be measured" {
  sheet = row_with_superscripts("наша сосна", "th", top: 1_490)
  expect has_superscript(sheet.scanned(each(typeset.real_fonts)))
}

// A superscript for a word whose box is as high as its print. It's up to two thirds of that size,
// and is raised by about a third.
fn superscript_after(word: Word, edit rng: Rng) -> Word {
  text = ["2", "17", "*", "†", "a", "th", "nd", "[3]"][rng.below(8)]
  (rect, height) = (word.rect(), word.rect().height())
  size = height * (50 + rng.below(18)) / 100
  top = rect.top + (height - size) * 7 / 10 - height * (30 + rng.below(10)) / 100
  left = rect.right + rng.below(5)
  Word { text, box: [left, top, left + text.char_count() * size / 2, top + size] }
}

// Puts superscripts after ten of a newsletter's words, in any of its text, headings and captions.
fn superscripts_change_nothing_else(seed: Int) -> Bool {
  var rng = random.new(u64(seed))
  source = Source.drawn(edit rng)
  style = Style {
    is_justified: rng.below(2) == 0,
    indents: rng.below(2) == 0,
    hugs_letters: false,
    has_pictures: true,
    has_subheadings: true,
    has_captions: true,
  }

  plain = newsletter.write(u64(seed), style).sheet
  var marked = copy plain, superscript_of = Map<Int, Size>()
  for word in Set.of(List.filled_by(10, _ => rng.below(plain.words.size))) {
    superscript_of[word] = marked.words.size
    marked.words.push(superscript_after(plain.words[word], edit rng))
  }

  source.read(marked) == source.read(plain).map(((label, words)) => {
    (label, words.flat_map(word => [some(word), superscript_of.get(word)].filter_map(each => each)))
  })
}

test "a superscript is read just after its word, and the rest of the page as it is without it" {
  set_time_limit(120s)
  seeds = List.filled_by(1_000, seed => seed)
  expect seeds.filter(seed => not superscripts_change_nothing_else(seed)) == []
}

// Sets one to six rows, each of which makes room for a superscript after the same word. All their
// spaces line up, so wider ones could pass for gutters even without the superscripts.
fn rows_with_superscripts_stay_whole(seed: Int) -> Bool {
  var rng = random.new(u64(seed)), sheet = Sheet {}
  source = Source.drawn(edit rng)
  words = "as soon as we can pay for all the 4 halls, of 1962.".words().list()
  (marked, space) = (rng.below(words.size), 25 + rng.below(12))
  for row in 0..1 + rng.below(6) {
    var x = 500
    for at, word in words {
      sheet.row(x, 1_500 + 120 * row, word)
      if at == marked {
        sheet.words.push(superscript_after(sheet.words[sheet.words.size - 1], edit rng))
      }

      x = sheet.words[sheet.words.size - 1].rect().right + space
    }
  }

  source.read(sheet) == [(:body, List.filled_by(sheet.words.size, at => at))]
}

test "the room that superscripts take in their rows isn't a gutter, even where they line up" {
  seeds = List.filled_by(2_000, seed => seed)
  expect seeds.filter(seed => not rows_with_superscripts_stay_whole(seed)) == []
}
