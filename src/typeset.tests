// Sets text on a page, for tests. The unit is a tenth of a point, so body print is 100 high. Each
// letter is half as wide as that, and a space is 0.3 as wide.
import ./page { Coordinate, Page, Word }

pub const body_size = 100
pub const row_pitch = 120

// Rows to fill a column with. They're 1,710, 1,740, 1,580 and 1,710 wide.
pub const garden_row = "the garden club will meet in the hall"
pub const tea_row = "tea and cake will be served at the end"
pub const plant_row = "please bring a plant for the stall"
pub const bridge_row = "our bridge will open again on the 4th"

// Rows that each begin one word further on in `row`, so that their spaces don't line up.
pub fn rotations(count: Size, row: Str) -> List<Text> {
  words = row.words().list()
  List.filled_by(count, first => {
    List.filled_by(words.size, at => words[(first + at) % words.size]).join(" ")
  })
}

pub type Sheet { pub words: List<Word> = [] }

pub fn Sheet.page(self) -> Page { Page { width: 6_000, height: 8_000, words: @words } }

pub fn Sheet.letter_page(self) -> Page { Page { width: 6_120, height: 7_920, words: @words } }

// A copy of the sheet, with one more word.
pub fn Sheet.with_word(self, text: Str, box: [Coordinate; 4]) -> Sheet {
  Sheet { words: @words + [Word { text, box }] }
}

// Sets one row, whose top left corner is at (x, y).
pub fn Sheet.row(
  edit self,
  x: Int,
  y: Int,
  text: Str,
  size: Int = body_size,
  space: Int? = none,
  letter_width: Int? = none,
) {
  var left = x
  for word in text.words() {
    letters = word.char_count()
    right = left + if letter_width is some(width) { letters * width } else { letters * size / 2 }
    @words.push(Word { text: word, box: [left, y, right, y + size] })
    left = right + (space else size * 3 / 10)
  }
}

// Sets a row in another size, by default a headline's, with spaces as wide as the body's.
pub fn Sheet.heading(edit self, x: Int, y: Int, text: Str, size: Int = 240) {
  @row(x, y, text, size, space: 30)
}

// Sets one row with each of its spaces, by default as a typewriter would.
pub fn Sheet.typed_row(
  edit self,
  x: Int,
  y: Int,
  text: Str,
  letter_width: Int = 60,
  space: Int = 60,
) {
  var left = x
  for word in text.split(' ') {
    @row(left, y, word, letter_width: letter_width)
    left += word.char_count() * letter_width + space
  }
}

// Sets rows one below another.
pub fn Sheet.rows(edit self, x: Int, y: Int, rows: [Str], size: Int = body_size) {
  for at, text in rows { @row(x, y + at * size * row_pitch / body_size, text, size) }
}

// Sets a column of equal rows.
pub fn Sheet.repeat(edit self, x: Int, y: Int, count: Size, row: Str) {
  @rows(x, y, List.filled(count, row))
}

// Sets a column of `row`'s rotations.
pub fn Sheet.prose(edit self, x: Int, y: Int, count: Size, row: Str, size: Int = body_size) {
  @rows(x, y, rotations(count, row).map(text => text[..]), size)
}

// Sets a row whose spaces are stretched to make it `width` wide.
pub fn Sheet.justified_row(edit self, x: Int, y: Int, width: Int, text: Str) {
  words = text.words().list()
  letters = words.sum(word => word.char_count()) * body_size / 2
  @row(x, y, text, space: (width - letters) / max(words.size - 1, 1))
}

// Sets a paragraph up to 1,400 wide, whose first word is `name`.
pub fn Sheet.paragraph(
  edit self,
  x: Int,
  y: Int,
  name: Str,
  row_count: Int,
  size: Int = body_size,
) {
  filler = [
    "so we all met up in the old hall",
    "and planted many rows of beans",
    "tea and cake were served at four",
  ]
  for at in 0..row_count {
    text = if at == 0 { "{name} is where it all starts" } else { copy filler[at % 3] }
    letters = text.words().list().sum(word => word.size) * size / 2
    space = (1_400 - letters) / (text.words().count() - 1)
    @row(x, y + at * size * row_pitch / body_size, text, size, min(space, size / 2))
  }
}

// Turns the sheet clockwise.
pub fn Sheet.tilted(self, degrees: F64) -> Sheet {
  Sheet { words: @words.map(word => turned(word, degrees)) }
}

// The box around a word that's been turned about the page's center.
fn turned(word: Word, degrees: F64) -> Word {
  [left, top, right, bottom] = word.box
  (sin, cos) = (degrees.to_radians().sin(), degrees.to_radians().cos())
  var xs = List<Int>(), ys = List<Int>()
  for (x, y) in [(left, top), (right, top), (left, bottom), (right, bottom)] {
    (across, down) = (F64(x - 3_000), F64(y - 4_000))
    xs.push(3_000 + (across * cos - down * sin).round().to_int_clamped(-90_000, 90_000))
    ys.push(4_000 + (across * sin + down * cos).round().to_int_clamped(-90_000, 90_000))
  }

  xs.sort()
  ys.sort()
  Word { text: word.text, box: [xs[0], ys[0], xs[3], ys[3]] }
}

// How far a font's letters reach above and below their baseline, in thousandths of its size.
pub data Font {
  short: Int,
  t: Int,
  dotted: Int,
  tall: Int,
  capital: Int,
  digit: Int,
  tail: Int,
  comma: Int,
}

pub const plain_font = Font {
  short: 500,
  t: 700,
  dotted: 700,
  tall: 700,
  capital: 700,
  digit: 500,
  tail: 200,
  comma: 0,
}

// Times, Helvetica, Courier, and one like Garamond, whose short letters are very short.
pub const real_fonts: List<Font> = [
  Font {
    short: 460,
    t: 579,
    dotted: 683,
    tall: 683,
    capital: 662,
    digit: 676,
    tail: 218,
    comma: 141,
  },
  Font {
    short: 538,
    t: 669,
    dotted: 718,
    tall: 718,
    capital: 718,
    digit: 703,
    tail: 214,
    comma: 147,
  },
  Font {
    short: 441,
    t: 561,
    dotted: 657,
    tall: 629,
    capital: 562,
    digit: 622,
    tail: 157,
    comma: 112,
  },
  Font {
    short: 400,
    t: 480,
    dotted: 640,
    tall: 700,
    capital: 650,
    digit: 420,
    tail: 260,
    comma: 150,
  },
]

// Shrinks each box to its letters, as text recognition gives them.
pub fn Sheet.scanned(self, font: Font = plain_font) -> Sheet {
  Sheet { words: @words.map(word => font.hugged(word)) }
}

fn Font.hugged(self, word: Word) -> Word {
  var up = 0, down = 0
  for letter in word.text.chars {
    up = max(up, match letter {
      'b' | 'd' | 'f' | 'h' | 'k' | 'l' => @tall
      'i' | 'j' | 'é' => @dotted
      't' => @t
      'A'..='Z' => @capital
      '0'..='9' => @digit
      else => @short
    })

    down = max(down, match letter {
      'g' | 'j' | 'p' | 'q' | 'y' => @tail
      ',' | 'Q' => @comma
      else => 0
    })
  }

  [left, top, right, bottom] = word.box
  size = bottom - top
  box: [Coordinate; 4] = [
    left,
    top + (700 - up) * size / 1_000,
    right,
    top + (700 + down) * size / 1_000,
  ]
  Word { text: word.text, box }
}
