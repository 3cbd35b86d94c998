// Works out the size of scanned print. Text recognition gives boxes that hug their letters, so
// "on", "old" and "jolly" have three different heights in the same print. How far each kind of
// letter reaches depends on the font, and so it's measured on the page itself.
import unicode
import ./geometry { Rect }
import ./placed_words { PlacedWord }
import ./rows { Row }

// The height of a tall letter such as "l". Other letters' reaches are in parts of this.
const tall_height = 1_000

// How far a kind of letter rises above the baseline, in the usual fonts. The letters of a uniform
// kind all rise alike in any one font. Of the kinds in a word, the last in this table counts.
table Rise | least: Int | most: Int | is_uniform: Bool {
  sign     | 1          | 1_000     | false
  short    | 660        | 720       | true
  t        | 840        | 1_000     | true
  unknown  | 550        | 1_000     | false
  capital  | 880        | 1_000     | true
  dotted   | 900        | 1_000     | true
  tall     | 1_000      | 1_000     | true
}

// The same for how far it drops below.
table Drop | least: Int | most: Int | is_uniform: Bool {
  flat     | 0          | 0         | true
  hook     | 0          | 100       | false
  comma    | 0          | 200       | true
  unknown  | 0          | 200       | false
  tail     | 250        | 333       | true
}

fn rise_of(letter: Char) -> Rise {
  match letter {
    'b' | 'd' | 'f' | 'h' | 'k' | 'l' => :tall
    'i' | 'j' => :dotted
    't' => :t
    'a'..='z' => :short
    'A'..='Z' => :capital
    '.' | ',' | ':' | ';' | '-' => :sign
    else => :unknown
  }
}

fn drop_of(letter: Char) -> Drop {
  match letter {
    'g' | 'j' | 'p' | 'q' | 'y' => :tail
    ',' | ';' => :comma
    'J' | 'Q' => :hook
    'a'..='z' | 'A'..='Z' | '.' | ':' | '-' | '!' | '?' | '\'' | '’' => :flat
    else => :unknown
  }
}

// A word's box, and which kinds of letter it hugs.
data Outline { rect: Rect, rise: Rise, drop: Drop }

fn outline_of(word: PlacedWord) -> Outline {
  var rise = Rise.sign, drop = Drop.flat
  for letter in word.text.chars {
    if Int(rise_of(letter)) > Int(rise) { rise = rise_of(letter) }
    if Int(drop_of(letter)) > Int(drop) { drop = drop_of(letter) }
  }

  if word.makeup is :punctuation { rise = :sign }
  Outline { rect: word.rect, rise, drop }
}

// A drop capital is taller than its row, and is left out. So are signs, if the row has any words,
// since an emoji or a bullet may be of any size.
fn outlines_in(row: Row) -> List<Outline> {
  within_row = row.words.filter(word => word.rect.height() <= row.rect.height())
  lettered = within_row.filter(word => word.has_letter_or_digit)
  (if lettered.is_empty() { within_row } else { lettered }).map(outline_of)
}

// A number that's only known to lie between two others.
data Estimate { least: Int, most: Int }

fn Estimate.is_exact(self) -> Bool { @least == @most }

// The reaches of a page's letters, for each Rise and each Drop in turn.
data Font { rises: List<Estimate>, drops: List<Estimate> }

// Compares each word with a neighbor that stands just as high as a tall letter.
fn Font.of(page_words: [List<Outline>]) -> Font {
  var rises = List.filled(Rise.all.size, List<Int>())
  var drops = List.filled(Drop.all.size, List<Int>())
  for words in page_words {
    for at, word in words {
      for beside in [at - 1, at + 1] {
        ruler = words.get(beside) else continue
        if ruler.rise is not :tall or ruler.drop is not :flat { continue }
        (baseline, height) = (ruler.rect.bottom, ruler.rect.height())
        rise = scaled(baseline - word.rect.top, tall_height, height)
        drop = scaled(max(word.rect.bottom - baseline, 0), tall_height, height)
        is_plausible = tall_height / 3 < rise < tall_height * 3 / 2 and drop < tall_height
        if not is_plausible { continue }
        rises[Int(word.rise)].push(rise)
        drops[Int(word.drop)].push(drop)
      }
    }
  }

  Font {
    rises: Rise.all.map(kind => measured(rises[Int(kind)], kind.is_uniform, kind.least, kind.most)),
    drops: Drop.all.map(kind => measured(drops[Int(kind)], kind.is_uniform, kind.least, kind.most)),
  }
}

// The typical sample, or the usual reach for letters that differ or that the page doesn't show.
fn measured(samples: [Int], is_uniform: Bool, least: Int, most: Int) -> Estimate {
  if is_uniform and least < most and geometry.quantile(copy samples, 50) is some(typical) {
    return Estimate { least: typical, most: typical }
  }

  Estimate { least, most }
}

// Rounds to the nearest whole number.
fn scaled(value: Int, times: Int, over: Int) -> Int {
  (2 * value * times + over).floor_div(2 * over)
}

fn Font.hugs_letters(self) -> Bool {
  (short, tail) = (@rises[Int(Rise.short)], @drops[Int(Drop.tail)])
  (short.is_exact() and short.most < 850) or (tail.is_exact() and tail.least > 150)
}

fn Font.full_reach(self) -> Int { tall_height + @drops[Int(Drop.tail)].least }

// How high the word would be with both tall letters and tails.
fn Font.full_height(self, word: Outline) -> Estimate {
  (rise, drop) = (@rises[Int(word.rise)], @drops[Int(word.drop)])
  Estimate {
    least: scaled(word.rect.height(), @full_reach(), rise.most + drop.most),
    most: scaled(word.rect.height(), @full_reach(), rise.least + drop.least),
  }
}

// The rows of a scanned page, each as high as its print would be with both tall letters and tails.
// It's none unless the boxes are seen to hug letters that are mostly of the kinds known here.
pub fn at_full_height(page_rows: [Row]) -> List<Row>? {
  page_words = page_rows.map(outlines_in)
  font = Font.of(page_words)
  if not font.hugs_letters() { return none }

  heights = page_words.map(words => words.map(word => font.full_height(word)))
  exact_heights = heights.map(row => exact_ones(row)).filter(row => not row.is_empty())
  if 2 * exact_heights.size < page_rows.size { return none }

  body = try geometry.quantile(exact_heights.flat_map(row => row), 50)
  error = try geometry.quantile(exact_heights.map(row => (row[row.size - 1] - row[0]) / 2), 50)
  var grown = List.filled_by(page_rows.size, at => {
    row = page_rows[at]
    height = row_height(heights[at], body, error)
    Row { words: row.words, rect: font.grown(row.rect, page_words[at], height) }
  })

  grown.sort_by(row => (row.rect.top, row.rect.left))
  grown
}

fn exact_ones(heights: [Estimate]) -> List<Int> {
  heights.filter(height => height.is_exact()).map(height => height.least).sorted()
}

// Of the heights that a row's words allow, the nearest to the body's, so that doubtful print stays
// in its story. `error` is how far the page's words usually stray from the others in their rows.
fn row_height(heights: [Estimate], body: Int, error: Int) -> Int {
  exact = exact_ones(heights)
  if not exact.is_empty() {
    (lower_middle, upper_middle) = (exact[(exact.size - 1) / 2], exact[exact.size / 2])
    return body.clamp(lower_middle, max(upper_middle, lower_middle + error))
  }

  var least = 0, most = Int.max_value()
  for height in heights {
    least = max(least, height.least)
    most = min(most, height.most)
  }

  body.clamp(min(least, most), max(least, most))
}

// A row's box, with the room above and below that its letters leave unused.
fn Font.grown(self, rect: Rect, words: [Outline], height: Int) -> Rect {
  var above = tall_height
  for word in words {
    above = min(above, tall_height - @rises[Int(word.rise)].most)
  }

  // The highest box shows where the row lies, unless it stands out from the others.
  highest = rect.top - scaled(height, above, @full_reach())
  usual = geometry.quantile(words.map(word => @on_baseline(word, height).top), 50) else highest
  top = if 4 * (usual - highest) > height { usual } else { highest }
  Rect { ..rect, top, bottom: top + height }
}

// The print of a page's words, before its rows are known. For each word in turn, the lists have the
// box that it would have with both tall letters and tails. Where its letters leave that in doubt,
// one has the size nearest to the `body`'s, and the other has the least.
pub data Typeface {
  body: Int,
  likely_rects: List<Rect>,
  least_rects: List<Rect>,
  is_measured: Bool,
}

// The font is measured on the runs in `samples`.
pub fn Typeface.of(words: [PlacedWord], samples: [List<PlacedWord>]) -> Typeface {
  font = Font.of(samples.map(run => run.map(outline_of)))
  if not font.hugs_letters() {
    rects = words.map(unmeasured_rect)
    body = geometry.quantile(rects.map(rect => rect.height()), 40) else 1
    return Typeface { body, likely_rects: rects, least_rects: rects, is_measured: false }
  }

  outlines = words.map(outline_of)
  body = geometry.quantile(outlines.map(word => font.full_height(word).least), 40) else 1
  Typeface {
    body,
    likely_rects: outlines.map(
      word => font.on_baseline(word, row_height([font.full_height(word)], body, 0))
    ),
    least_rects: outlines.map(word => font.on_baseline(word, font.full_height(word).least)),
    is_measured: true,
  }
}

// Even where the font can't be measured, a box that's no higher than its lower-case letters are
// wide must hug short ones.
fn unmeasured_rect(word: PlacedWord) -> Rect {
  (rect, height) = (word.rect, word.rect.height())
  is_squat = 7 * height * word.text.char_count() < 8 * rect.width()
  if not is_squat or not word.text.chars.any(c => unicode.is_lower(c) or c.is_digit()) {
    return rect
  }

  Rect { ..rect, top: rect.top - height / 2, bottom: rect.bottom + height / 3 }
}

// The box for print of this height that stands where the word does.
fn Font.on_baseline(self, word: Outline, height: Int) -> Rect {
  unused_drop = @drops[Int(Drop.tail)].least - @drops[Int(word.drop)].least
  bottom = word.rect.bottom + scaled(height, unused_drop, @full_reach())
  Rect { ..word.rect, top: bottom - height, bottom }
}
