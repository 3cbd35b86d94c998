import random { Rng }
import ./geometry
import ./margins { Neighbor }
import ./newsletter { Style, Written }
import ./page { Word }
import ./sources { Source }
import ./typeset { Sheet, garden_row, tea_row }

// It lies over one of the body's words, and is three rows high even if a scan hugs short letters.
fn watermark_on(written: Written, edit rng: Rng) -> Word {
  body = written.sheet.words.filter(word => 90 < word.rect().height() < 110)
  under = body[rng.below(body.size)].rect()
  (across, down) = (200 + rng.below(2_000), 400 + rng.below(1_100))
  (x, y) = (under.center(), under.middle())
  text = ["DRAFT", "Copy", "confidential", "2027", "©"][rng.below(5)]
  Word { text, box: [x - across, y - down, x + across, y + down] }
}

// Half of the gutters have one, which runs down all or part of them.
fn rules_on(written: Written, edit rng: Rng) -> List<Word> {
  columns = List.filled_by(written.column_of.size, at => at).group_by(at => written.column_of[at])
  var rules = List<Word>()
  for number, words in columns {
    if number % 10 < 2 or rng.below(2) == 0 { continue }
    column = geometry.bounds(words, at => written.sheet.words[at].rect())
    both = geometry.bounds(words + columns[number - 1], at => written.sheet.words[at].rect())
    if both.height() < 800 { continue }
    top = both.top + if rng.below(2) == 0 { 0 } else { rng.below(both.height() - 799) }
    text = ["|", "!", "}", "¦"][rng.below(4)]
    rules.push(Word { text, box: [column.left - 40, top, column.left - 25, both.bottom] })
  }

  rules
}

fn strays_change_nothing_else(seed: Int) -> Bool {
  var rng = random.new(u64(seed))
  source = Source.drawn(edit rng)
  written = newsletter.write(u64(seed), Style {
    is_justified: rng.below(2) == 0,
    indents: rng.below(2) == 0,
    hugs_letters: false,
    is_rough: rng.below(2) == 0,
    has_pictures: true,
    has_subheadings: true,
    has_captions: true,
  })

  strays =
    rules_on(written, edit rng) + List.filled_by(rng.below(3), _ => watermark_on(written, edit rng))
  passages = source.read(Sheet { words: strays + written.sheet.words })
  set_aside = passages.filter(((label, _)) => label is :stray).map(((_, words)) => words)
  if set_aside.count(words => words is [word] and word < strays.size) < strays.size { return false }

  rest = passages
    .filter(((label, _)) => label is not :stray)
    .map(((label, words)) => (label, words.map(word => Size(word - strays.size))))
  rest == source.read(written.sheet)
}

test "watermarks and rules are set aside, and the rest of the page is read as it is without them" {
  set_time_limit(120s)
  expect List.filled_by(1_000, seed => seed).filter(seed => not strays_change_nothing_else(seed))
    == []
}

fn has_stray(sheet: Sheet) -> Bool { sources.read(sheet).any(((label, _)) => label is :stray) }

// Their gutter is from 2,210 to 2,500, and they stop at 2,680.
fn two_columns() -> Sheet {
  var sheet = Sheet {}
  sheet.prose(500, 1_500, 10, garden_row)
  sheet.prose(2_500, 1_500, 10, tea_row)
  sheet
}

test "a stray word is at least three times as high as the print of its rows" {
  (text, left, right) =
    each(("DRAFT", 1_400, 3_400), ("X", 1_000, 1_300), ("|", 2_350, 2_360), ("❦", 2_250, 2_450))
  (top, height) = (1_700 + 20 * each(0..6), each(299, 300))
  expect has_stray(two_columns().with_word(text, [left, top, right, top + height]))
    == (height == 300)
}

test "a letter or a digit in the gutter isn't stray" {
  expect not has_stray(two_columns()
    .with_word(each("l", "1", "Photo"), [2_350, 1_500, 2_360, 2_680]))
}

test "a large first capital isn't stray, though its box may lie over the words beside it" {
  (text, width) = each(("T", 260), ("T", 400), ("A", 400), ("“T", 400), ("“", 260))
  (column, spare) = (each(0, 1), each(0, 60, 130))
  x = 500 + 2_000 * column
  var sheet = Sheet {}
  sheet.prose(2_500 - 2_000 * column, 1_260, 10, garden_row)
  sheet.prose(x, 1_260, 2, garden_row)
  sheet.rows(x + 280, 1_500, ["he garden club will meet", "in a hall on the first day", "of June"])
  sheet.prose(x, 1_860, 3, garden_row)
  reach = if text == "“" { 0 } else { spare }
  expect not has_stray(sheet.with_word(text, [x, 1_500 - reach, x + width, 1_840 + reach]))
}

test "nor is a word that's sent together with such a capital" {
  (text, right) = each(("The", 880), ("Throughout", 1_230), ("THROUGHOUT", 1_230))
  var sheet = Sheet {}
  sheet.row(right + 30, 1_500, "garden club will meet")
  sheet.rows(780, 1_620, ["in a hall on the first day", "of June to talk about it"])
  sheet.prose(500, 1_860, 3, garden_row)
  expect not has_stray(sheet.with_word(text, [500, 1_500, right, 1_840]))
}

test "nor is a large headline whose box reaches over the next row" {
  (size, overlap) = each((300, 60), (400, 100), (720, 170))
  var sheet = two_columns()
  sheet.row(500, 1_500 + overlap - size, "Garden news", size)
  expect not has_stray(sheet)
}

test "nor is a word with a speck in its box" {
  var sheet = two_columns()
  sheet.row(500, 1_000, "Garden news", size: 400)
  y = each(1_200, 1_540)
  expect not has_stray(sheet.with_word("i", [560, y, 570, y + 20]))
}

test "nor is a sign in a large headline between two columns" {
  var sheet = Sheet {}
  for x in [200, 4_000] { sheet.prose(x, 1_500, 10, garden_row) }
  sheet.row(
    2_100,
    1_600,
    each("Tea & cake", "Tea | cake", "Tea !"),
    size: 400,
    letter_width: each(80, 170),
  )
  expect not has_stray(sheet)
}

test "a watermark doesn't hide that a header is repeated, on either page" {
  var plain = two_columns()
  plain.rows(500, 300, ["Elm Street News", "January 2027", "Free to members"])
  marked = plain.with_word("DRAFT", [700, 200, 2_000, 800])
  (page, other) = each((marked.page(), plain.page()), (plain.page(), marked.page()))
  side = sources.side_list(page, [Neighbor { page: other, number: 2, offset: 1 }])
  expect side.filter(item => item.label is :header).map(item => item.text)
    == ["Elm Street News January 2027 Free to members"]
}
