import random { Rng }
import ./layout { Label }
import ./newsletter
import ./page { Word }
import ./sources { Source }
import ./typeset { Sheet, garden_row, tea_row }

// Two columns, with a headline, a subheading and a caption.
fn story(edit rng: Rng) -> Sheet {
  var sheet = Sheet {}
  sheet.row(500, 1_100, "Garden news for the spring", size: 240)
  sheet.prose(500, 1_500, 12, garden_row)
  top = 1_500 + rng.below(2) * rng.below(60)
  sheet.prose(2_500, top, 4, tea_row)
  sheet.row(2_500, top + 650, "What to bring with you", size: 125)
  sheet.prose(2_500, top + 900, 3, tea_row)
  sheet.row(2_500, top + 2_000, "The old hall in the snow", size: 80)
  sheet
}

// A box for a word in `row`'s print: up to `max_percent` as high, or else higher or lower.
fn odd_box(row: Word, max_percent: Int, edit rng: Rng) -> Word {
  [left, top, right, bottom] = row.box
  size = bottom - top
  text = [row.text[..], "☺", "❤\u{fe0f}", "2"][rng.below(4)]
  if rng.below(3) == 0 {
    (shift, height) = (size * (rng.below(41) - 20) / 100, size * (70 + rng.below(31)) / 100)
    return Word { text, box: [left, bottom + shift - height, right, bottom + shift] }
  }

  extra = size * (15 + rng.below(max_percent - 114)) / 100
  rise = extra * (30 + rng.below(71)) / 100
  Word { text, box: [left, top - rise, right, bottom + extra - rise] }
}

fn labels_in_turn(sheet: Sheet, degrees: F64) -> List<(Label, Size)> {
  turned = Sheet { words: sheet.words.map(word => newsletter.turned(word, degrees)) }
  sources.read(turned).flat_map(((label, words)) => words.map(word => (label, word)))
}

fn changed_by_odd_box(page_count: Size, max_percent: Int) -> List<Int> {
  List.filled_by(page_count, seed => seed).filter(seed => {
    var rng = random.new(u64(seed))
    (source, set) = (Source.drawn(edit rng), story(edit rng))
    plain = if source.font is some(font) { set.scanned(font) } else { set }
    var odd = copy plain
    at = 5 + rng.below(set.words.size - 5)
    odd.words[at] = odd_box(set.words[at], max_percent, edit rng)
    labels_in_turn(odd, source.degrees) != labels_in_turn(plain, source.degrees)
  })
}

test "one odd box in any row changes no word's label, nor its place in the order" {
  set_time_limit(120s)
  expect changed_by_odd_box(1_000, max_percent: 160) == []
}

fn labels_on(sheet: Sheet) -> List<Label> { sources.read(sheet).map(((label, _)) => label) }

test "a row's print goes by its letters, and not by its words or its signs" {
  (large, small, label): (Str, Str, Label) = each(
    ("Celebrations", "at a pub", :heading),
    ("At a pub", "celebrations", :body),
    ("☺ ☺ ☺ ☺ ☺", "tea", :body),
    ("2027", "* * * * *", :heading),
  )
  var sheet = Sheet {}
  sheet.row(500, 1_200, large, size: 140)
  sheet.row(sheet.words[sheet.words.size - 1].rect().right + 40, 1_230, small)
  sheet.prose(500, 1_600, 6, garden_row)
  expect labels_on(sheet) == [label, :body]
}

test "where a scan's letters can't be measured, an odd box is told from a heading by their width" {
  var sheet = Sheet {}
  sheet.row(500, 1_200, "наша река была", size: 140)
  sheet.prose(500, 1_500, 8, "наша сосна была рядом с домом у реки")
  for edit word in sheet.words {
    quarter = word.rect().height() / 4
    if not word.text.contains("б") { word.box[1] += quarter }
    if not ["р", "д", "у"].any(tail => word.text.contains(tail)) { word.box[3] -= quarter }
  }

  sheet.words.push(Word { text: "☺", box: [2_190, 1_838, 2_290, 1_971] })
  expect labels_on(sheet) == [:heading, :body]
}
