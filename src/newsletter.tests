// Makes up newsletter pages whose true reading order is known, for tests.
import random { Rng }
import ./page { Coordinate, Word }
import ./typeset { Font, Sheet, body_size, row_pitch }

pub data Style {
  is_justified: Bool,
  indents: Bool,           // Otherwise there's a blank row between paragraphs.
  hugs_letters: Bool,      // Each box is only as tall as its letters, as OCR makes them.
  degrees: F64 = 0.0,      // How far the page is turned clockwise.
  is_rough: Bool = false,  // Gutters are tight, columns aren't level, and boxes are a little off.
  has_pictures: Bool = false,
  has_subheadings: Bool = false,
  has_captions: Bool = false,  // Half of the pictures have one, in small print.
  scan_font: Font? = none,     // The boxes hug the letters of this font.
}

// The sheet's words are in reading order, and `column_of` numbers the column that each is in.
pub data Written {
  sheet: Sheet = Sheet {},
  column_of: List<Int> = [],
  subheading_words: Set<Int> = Set(),
  caption_words: Set<Int> = Set(),
}

// A story's headline counts as a column, whose number is a multiple of 10.
pub fn Written.is_heading(self, word: Size) -> Bool {
  @column_of[word] % 10 == 0 or @subheading_words.has(word)
}

pub fn Written.is_caption(self, word: Size) -> Bool { @caption_words.has(word) }

const left_margin = 500

const vocabulary = """
  a the and of to in we our on was is for at club garden members hall Monday spring planting
  volunteers tea new year library walk friends evening meeting bring help every thanks July
  """

// Two stories, each with a headline over one to four columns.
pub fn write(seed: u64, style: Style) -> Written {
  var written = Written {}, rng = random.new(seed), top = 1_000
  for story in 0..2 {
    written.sheet.row(left_margin, top, "News {phrase(edit rng, rng.below(3))}", size: 200)
    written.column_of.grow_to(written.sheet.words.size, 10 * story)

    count = 1 + rng.below(4)
    gutter = if style.is_rough { 75 + rng.below(30) } else { 100 + rng.below(150) }
    width = (5_000 - (count - 1) * gutter) / count
    row_count = rng.below(15) + if style.has_pictures or style.has_subheadings { 8 } else { 3 }
    for column in 0..count {
      x = left_margin + column * (width + gutter)
      y = top + 300 + if style.is_rough { rng.below(70) } else { 0 }
      written.column(edit rng, x, y, width, row_count, style)
      written.column_of.grow_to(written.sheet.words.size, 10 * story + 1 + column)
    }

    top += 300 + row_count * row_pitch + if style.is_rough { 220 } else { 150 }
  }

  if style.hugs_letters {
    for edit word in written.sheet.words { word = hugged(word) }
  }

  if style.scan_font is some(font) { written.sheet = written.sheet.scanned(font) }
  if style.is_rough {
    for edit word in written.sheet.words { word = nudged(word, edit rng) }
  }

  written.sheet = written.sheet.tilted(style.degrees)
  written
}

fn nudged(word: Word, edit rng: Rng) -> Word {
  [left, top, right, bottom] = word.box
  box: [Coordinate; 4] = [
    left + rng.below(9),
    top + rng.below(9),
    right + rng.below(9),
    bottom + rng.below(9),
  ]
  Word { text: word.text, box }
}

fn phrase(edit rng: Rng, word_count: Int) -> Text {
  words = vocabulary.words().list()
  List.filled_by(word_count, _ => words[rng.below(words.size)]).join(" ")
}

fn Written.column(
  edit self,
  edit rng: Rng,
  x: Int,
  y: Int,
  width: Int,
  row_count: Int,
  style: Style,
) {
  var at = 0, top = y
  while at < row_count {
    // A column may begin with the last row or two of a paragraph, and then a picture.
    is_carried_over = style.has_pictures and at == 0 and x > left_margin and rng.below(2) == 0
    length = if is_carried_over { 1 + rng.below(2) } else { 3 + rng.below(6) }
    paragraph_end = min(at + length, row_count)
    for row in at..paragraph_end {
      indent = if style.indents and row == at and not is_carried_over { 120 } else { 0 }
      is_last = row == paragraph_end - 1
      room = if is_last { 550 + rng.below(width - 800) } else { width - indent }
      text = fill(edit rng, room) + if is_last { "." } else { "" }
      if style.is_justified and not is_last {
        @sheet.justified_row(x + indent, top + row * row_pitch, room, text)
      } else {
        @sheet.row(x + indent, top + row * row_pitch, text)
      }
    }

    at = paragraph_end + if style.indents { 0 } else { 1 }
    if is_carried_over or (style.has_pictures and rng.below(5) == 0) {
      at += 5 + rng.below(10)
      if style.has_captions and at < row_count and rng.below(2) == 0 {
        @caption(edit rng, x, top + at * row_pitch)
        at += 2
      }
    }

    if style.has_subheadings and at + 2 < row_count and rng.below(2) == 0 {
      // It takes the room of two rows, or a little less, which puts the columns out of step.
      top -= 20 * rng.below(3)
      at += 2
      @subheading(edit rng, x, bottom: top + at * row_pitch - 30)
    }
  }
}

fn Written.subheading(edit self, edit rng: Rng, x: Int, bottom: Int) {
  first = @sheet.words.size
  size = 120 + 10 * rng.below(4)
  @sheet.row(x, bottom - size, "News {phrase(edit rng, 1)}", size)
  for word in first..@sheet.words.size { @subheading_words.add(word) }
}

fn Written.caption(edit self, edit rng: Rng, x: Int, y: Int) {
  first = @sheet.words.size
  @sheet.row(x, y, "The {fill(edit rng, 900)}", size: 70 + 5 * rng.below(3))
  for word in first..@sheet.words.size { @caption_words.add(word) }
}

// As many words as fit in a row.
fn fill(edit rng: Rng, room: Int) -> Text {
  var words = List<Text>(), used = -30
  loop {
    word = phrase(edit rng, 1)
    used += 30 + word.size * body_size / 2
    if used > room { return words.join(" ") }
    words.push(word)
  }
}

fn hugged(word: Word) -> Word {
  [left, top, right, bottom] = word.box
  rises = word.text.bytes.any(letter => "bdfhijkltJMN".has(letter))
  hangs = word.text.bytes.any(letter => "gjpqy".has(letter))
  step = (bottom - top) / 4
  box: [Coordinate; 4] = [
    left,
    if rises { top } else { top + step },
    right,
    if hangs { bottom } else { bottom - step },
  ]
  Word { text: word.text, box }
}
