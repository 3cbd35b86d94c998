import random { Rng }
import ./analysis
import ./layout { Label }
import ./page { Word }
import ./sources { Source, labels_on }
import ./typeset { Sheet, garden_row, tea_row }

// Two columns, with a headline, a subheading and a caption.
fn story(edit rng: Rng) -> Sheet {
  var sheet = Sheet {}
  sheet.row(500, 1_100, "Garden news for the spring", size: 240)
  sheet.prose(500, 1_500, 12, garden_row)
  top = 1_500 + rng.below(2) * rng.below(60)
  sheet.prose(2_500, top, 4, tea_row)
  sheet.row(2_500, top + 650, "What to bring with you", size: 125)
  sheet.prose(2_500, top + 900, 3, tea_row)
  sheet.row(2_500, top + 2_000, "The old hall in the snow", size: 80)
  sheet
}

// A box in place of a word that was `set` and then `sent`. It's up to `max_percent` as high as its
// print, or else stands higher or lower.
fn odd_box(set: Word, sent: Word, max_percent: Int, edit rng: Rng) -> Word {
  [left, top, right, bottom] = set.box
  size = bottom - top
  texts: List<Text> = [set.text, "☺", "❤\u{fe0f}", "2".repeat(set.text.size)]
  text = texts[rng.below(4)]
  if rng.below(3) == 0 {
    height = sent.rect().height()
    foot = sent.rect().bottom + height * (rng.below(41) - 20) / 100
    return Word { text, box: [left, foot - height * (70 + rng.below(31)) / 100, right, foot] }
  }

  extra = size * (15 + rng.below(max_percent - 114)) / 100
  rise = extra * (30 + rng.below(71)) / 100
  Word { text, box: [left, top - rise, right, bottom + extra - rise] }
}

fn labels_in_turn(sheet: Sheet, degrees: F64) -> List<(Label, Size)> {
  sources.read(sheet.tilted(degrees)).flat_map(((label, words)) => words.map(word => (label, word)))
}

fn changed_by_odd_box(page_count: Size) -> List<Int> {
  List.filled_by(page_count, seed => seed).filter(seed => {
    var rng = random.new(u64(seed))
    (source, set) = (Source.drawn(edit rng), story(edit rng))
    plain = if source.font is some(font) { set.scanned(font) } else { set }
    var odd = copy plain
    at = 5 + rng.below(set.words.size - 5)

    // Any taller box could be stray.
    max_percent = if source.font is none { 290 } else { 230 }
    odd.words[at] = odd_box(set.words[at], plain.words[at], max_percent, edit rng)
    labels_in_turn(odd, source.degrees) != labels_in_turn(plain, source.degrees)
  })
}

test "one odd box in any row changes no word's label, nor its place in the order" {
  set_time_limit(120s)
  expect changed_by_odd_box(1_000) == []
}

test "a row's print goes by its letters, and not by its words or its signs" {
  (large, small, label): (Str, Str, Label) = each(
    ("Celebrations", "at a pub", :heading),
    ("At a pub", "celebrations", :body),
    ("☺ ☺ ☺ ☺ ☺", "tea", :body),
    ("2027", "* * * * *", :heading),
  )
  var sheet = Sheet {}
  sheet.row(500, 1_200, large, size: 140)
  sheet.row(sheet.words[sheet.words.size - 1].rect().right + 40, 1_230, small)
  sheet.prose(500, 1_600, 6, garden_row)
  expect labels_on(sheet) == [label, :body]
}

test "where a scan's letters can't be measured, an odd box is told from a heading by their width" {
  var sheet = Sheet {}
  sheet.row(500, 1_200, "наша река была", size: 140)
  sheet.prose(500, 1_500, 8, "наша сосна была рядом с домом у реки")
  for edit word in sheet.words {
    quarter = word.rect().height() / 4
    if not word.text.contains("б") { word.box[1] += quarter }
    if not ["р", "д", "у"].any(tail => word.text.contains(tail)) { word.box[3] -= quarter }
  }

  sheet.words.push(Word { text: "☺", box: [2_190, 1_838, 2_290, 1_971] })
  expect labels_on(sheet) == [:heading, :body]
}

fn is_all_body_in_turn(sheet: Sheet) -> Bool {
  labels_in_turn(sheet, 0.0) == List.filled_by(sheet.words.size, at => (Label.body, Size(at)))
}

test "each bullet stays with its item, however tall it is" {
  (bullet, indent, pitch) = (each("•", "\u{f0b7}"), each(100, 360), each(120, 140))
  extra = each(16, 50, 70, 95)
  var sheet = Sheet {}
  sheet.prose(500, 1_500, 3, garden_row)
  for at in 0..3 {
    y = 1_740 + pitch * (at + 1)
    sheet.words.push(Word { text: bullet, box: [500, y - extra, 550, y + 100 + extra] })
    sheet.row(500 + indent, y, tea_row)
  }

  sheet.prose(500, 1_740 + 4 * pitch, 3, garden_row)
  expect is_all_body_in_turn(sheet)
}

test "a capital that rises above its row is the start of its word" {
  var sheet = Sheet {}
  sheet.prose(500, each(900, 1_140), 3, garden_row)
  sheet.words.push(Word { text: "T", box: [500, each(1_260, 1_360), 650, 1_600] })
  sheet.row(660, 1_500, "he garden club will meet in the hall")
  sheet.prose(500, 1_620, 3, garden_row)
  expect is_all_body_in_turn(sheet)
  expect analysis.analyze(sheet.page()).order[25].space == 0
}

test "a tall box that's most or all of a paragraph's last row doesn't make it a heading" {
  (start, last) = each(("", "☺"), ("", "hall."), ("at", "Wimbledon."), ("2027", "☺"))
  var sheet = Sheet {}
  sheet.prose(500, 1_500, 3, garden_row)
  sheet.row(500, 1_860, "{start} {last}")
  at = sheet.words.size - 1
  sheet.prose(500, each(1_980, 2_100), 3, garden_row)
  sheet = each(sheet, sheet.scanned())
  [left, _, right, _] = sheet.words[at].box
  sheet.words[at].box = [left, each(1_838, 1_810), right, 1_971]
  expect is_all_body_in_turn(sheet)
}

test "a subheading of one word is still one, if it has a capital or some space over it" {
  (text, top) = each(("News", 1_860), ("news", 1_900), ("❦", 1_900))
  var sheet = Sheet {}
  for y in [1_500, 2_100] { sheet.prose(500, y, 3, garden_row) }
  sheet.row(500, top, text, size: 140)
  expect labels_on(sheet) == [:body, :heading, :body]
}

test "a tall sign isn't a heading even if it stands apart from its row" {
  var sheet = Sheet {}
  sheet.prose(900, 1_500, 7, garden_row)
  left = each(540, 700, 2_700, 2_850)
  sheet.words.push(Word { text: "🌻", box: [left, 1_838, left + 100, 1_971] })
  expect not labels_on(sheet).has(:heading)
}

test "an emoji that covers the ends of two rows belongs to the one that it stands on" {
  var sheet = Sheet {}
  sheet.prose(500, 1_500, 4, garden_row)
  sheet.words.push(Word { text: "☺", box: [2_240, 1_710, 2_440, 1_960] })
  sheet.prose(500, 1_980, 3, garden_row)
  expect is_all_body_in_turn(sheet)
}
