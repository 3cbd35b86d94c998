import random { Rng }
import ./newsletter { Style }
import ./sources { Source }
import ./typeset { Sheet, garden_row, tea_row }

const vocabulary: List<Text> = [
  "a", "the", "and", "of", "to", "we", "our", "was", "club", "hall", "garden", "Monday", "members",
]

const openings: List<Text> = ["A", "We", "The", "Dues", "Bring", "“Come"]
const stops: List<Text> = [".", ".", ".", "?", "!", ":", ".”", "?\"", "!)", ".’", ".]", ".”)", "!»"]

// The words of a few sentences, each with up to `length` words after its first.
fn prose(edit rng: Rng, sentence_count: Int, length: Int) -> List<Text> {
  var words = List<Text>()
  for _ in 0..sentence_count {
    words.push(openings[rng.below(openings.size)])
    for _ in 0..=rng.below(length) { words.push(vocabulary[rng.below(vocabulary.size)]) }
    words[words.size - 1].add(stops[rng.below(stops.size)])
  }

  words
}

// `spaces` is how many follow a sentence.
data Typing { letter_width: Int, space: Int, spaces: Int }

fn Typing.drawn(edit rng: Rng, spaces: Int) -> Typing {
  (letter_width, space) = [(60, 60), (60, 60), (50, 25), (50, 30), (50, 35)][rng.below(5)]
  Typing { letter_width, space, spaces }
}

// Sets a paragraph between `left` and `right`, and returns where the next row would be. Its rows
// have the same words however many spaces follow its sentences.
fn Sheet.type_out(
  edit self,
  words: [Text],
  typing: Typing,
  left: Int,
  right: Int,
  top: Int,
  indent: Int,
) -> Int {
  var x = left + indent, y = top, saved = 0
  for word in words {
    width = word.char_count() * typing.letter_width
    if x + saved + width > right { (x, y, saved) = (left, y + 120, 0) }
    @row(x, y, word, letter_width: typing.letter_width)
    x += width + typing.space
    if stops.any(stop => word.ends_with(stop)) {
      if typing.spaces == 2 { x += typing.space } else { saved += typing.space }
    }
  }

  y + 120
}

const widest_label = 420

// Columns of four paragraphs, which may be indented, or hang from a label.
fn typed_page(edit rng: Rng, column_count: Int, spaces: Int) -> Sheet {
  typing = Typing.drawn(edit rng, spaces)
  (width, gutter) = (1_500 + rng.below(2_000 / column_count), typing.space * (3 + rng.below(4)))
  (length, indent) = ([3, 6, 14][rng.below(3)], typing.letter_width * [0, 0, 3, 5, 8][rng.below(5)])
  var sheet = Sheet {}
  for column in 0..column_count {
    left = 500 + column * (width + gutter)
    var y = 1_100
    for _ in 0..4 {
      words = prose(edit rng, 2 + rng.below(5), length)
      y = if rng.below(6) == 0 {
        x = left + 5 * typing.letter_width + spaces * typing.space
        sheet.type_out(["Note:"] + words, typing, x, x + width - widest_label, y, left - x)
      } else {
        sheet.type_out(words, typing, left, left + width, y, indent)
      }

      if indent == 0 { y += 120 }
    }
  }

  sheet
}

fn order_of(seed: Int, column_count: Int, spaces: Int) -> List<Size> {
  var rng = random.new(u64(seed))
  source = Source.drawn(edit rng)
  source.read(typed_page(edit rng, column_count, spaces)).flat_map(((_, words)) => words)
}

fn changed_by_second_space(page_count: Size, column_count: Int) -> List<Int> {
  List.filled_by(page_count, seed => seed).filter(seed => {
    order_of(seed, column_count, spaces: 2) != order_of(seed, column_count, spaces: 1)
  })
}

test "typing is read in the same order, whether one space or two follow its sentences" {
  set_time_limit(120s)
  expect changed_by_second_space(500, column_count: each(1, 2)) == []
}

test "columns two spaces apart stay apart, whichever of their rows end in stops" {
  (left_count, right_count) = each((2, 2), (3, 3), (6, 6), (6, 1), (1, 6))
  has_stop = each(0..(1 << left_count) - if left_count == 1 { 0 } else { 1 })
  (letter_width, space) = each((60, 60), (50, 30))
  var sheet = Sheet {}
  for at in 0..left_count {
    ending = if (has_stop >> at) % 2 == 1 { "." } else { "s" }
    sheet.typed_row(500, 1_500 + 120 * at, garden_row + ending, letter_width, space)
  }

  x = sheet.words[7].rect().right + 2 * space
  for at in 0..right_count {
    sheet.typed_row(x, 1_500 + 120 * at, "Our {tea_row}", letter_width, space)
  }

  expect sources.read(sheet).map(((_, words)) => (words[0], words.size))
    == [(0, 8 * left_count), (8 * left_count, 10 * right_count)]
}

test "stops that line up in every row are sentences' ends, unless lower case follows them" {
  (rest, passage_count) = each((".  Our", 1), (":  our", 1), (".  our", 2), (".   Our", 2))
  (letter_width, space) = each((60, 60), (50, 30))
  var sheet = Sheet {}
  for at in 0..each(4, 12) {
    sheet.typed_row(500, 1_500 + 120 * at, "{garden_row}{rest} {tea_row}", letter_width, space)
  }

  expect sources.read(sheet).size == passage_count
}

test "a justified row's second space is as wide as its others" {
  (loose, space) = (each(0..4), each(40, 60, 90, 140))
  var sheet = Sheet {}
  for at in 0..4 {
    text = if at == loose { "Members welcome everyone.  Bring friends" } else { garden_row }
    sheet.typed_row(500, 1_500 + 120 * at, text, 50, if at == loose { space } else { 30 })
  }

  expect sources.read(sheet) == [(:body, List.filled_by(sheet.words.size, at => at))]
}

// Half of a newsletter's words get a stop in place of their last letter. The shortest don't,
// since they would become a list's labels.
fn stops_join_columns(seed: Int) -> Bool {
  var rng = random.new(u64(seed))
  source = Source.drawn(edit rng)
  written = newsletter.write(u64(seed), Style {
    is_justified: true,
    indents: rng.below(2) == 0,
    hugs_letters: false,
    is_rough: rng.below(2) == 0,
    has_pictures: true,
  })

  var stopped = copy written.sheet
  for edit word in stopped.words {
    if rng.below(2) == 0 and word.text.size > 2 {
      word.text = word.text[..word.text.size - 1] + "."
    }
  }

  [plain_count, stopped_count] = [written.sheet, stopped].map(sheet => {
    source.read(sheet)
      .count(((_, words)) => Set.of(words.map(at => written.column_of[at])).size > 1)
  }) else panic("there are two sheets")

  stopped_count > plain_count
}

test "stops don't join justified columns, however loose their rows are" {
  set_time_limit(120s)
  expect List.filled_by(500, seed => seed).filter(stops_join_columns) == []
}

test "a closing mark may be sent as a word of its own" {
  var sheet = Sheet {}
  sheet.typed_row(500, 1_500, "The hall is closed. »  Bring a hat")
  sheet.typed_row(500, 1_620, "club met on Monday. »  Dues are ten")
  expect sources.read(sheet) == [(:body, List.filled_by(sheet.words.size, at => at))]
}
