// Finds a page's rows. A row is a line as it was printed, and "line" is kept for what's streamed.
import ./geometry { Rect, is_about }
import ./gutters { Gutters }
import ./jumps { Jump }
import ./overhangs
import ./placed_words { PlacedWord, gaps_in }
import ./print_sizes
import ./sentences
import ./wording

// A word further than this many times its height from a row never continues it. A list's item may
// be further from its marker.
const max_reach = 6
const max_item_reach = 9

// A row that's been rejoined can show that the next one was cut by mistake too.
const rejoin_passes = 3

// The words go from left to right.
pub data Row { words: List<PlacedWord>, rect: Rect } where not words.is_empty()

pub fn Row.text(self) -> Text { @words.map(word => word.text).join(" ") }

pub fn Row.indexes(self) -> List<Size> { @words.map(word => word.index) }

pub fn Row.jump(self) -> Jump? { jumps.of(@text()) }

pub fn Row.is_return_line(self) -> Bool { @jump() is some(:returning(_, _)) }

pub fn Row.of(words: [PlacedWord]) -> Row { Row { words: copy words, rect: box_around(words) } }

// The box around the row's words. On a scan, `rect` may have been grown to the size of the print.
pub fn Row.tight_rect(self) -> Rect { box_around(@words) }

fn box_around(words: [PlacedWord]) -> Rect {
  // A drop capital hangs down beside the next rows, and doesn't count toward this one's height.
  has_drop_capital = words.size > 1 and words[1].is_dwarfed_by(words[0].rect)
  rest = geometry.bounds(if has_drop_capital { words[1..] } else { words }, word => word.rect)
  Rect { ..rest, left: words[0].rect.left }
}

// The height of the row that the page's typical word is in.
pub fn body_height(page_rows: [Row]) -> Int {
  heights = page_rows.flat_map(row => List.filled(row.words.size, row.rect.height()))
  geometry.quantile(heights, 50) else 1
}

// The mean width of a letter, in hundredths of the page's unit.
pub fn letter_width(some_rows: [Row]) -> Int {
  width = some_rows.sum(row => row.words.sum(word => word.rect.width()))
  letters = some_rows.sum(row => row.words.sum(word => word.text.char_count()))
  100 * width / max(letters, 1)
}

// The words that are the rest of a word, which was hyphenated at the end of a row or begins with a
// drop capital.
pub fn unspaced_words(paragraph: [Row]) -> Set<Size> {
  var found = Set<Size>(), follows_hyphen = false
  for row in paragraph {
    if follows_hyphen { found.add(row.words[0].index) }
    if row.words is [first, second, ..] and completes_drop_capital(first, second) {
      found.add(second.index)
    }

    follows_hyphen = wording.is_hyphenated(row.words[row.words.size - 1].text)
  }

  found
}

fn completes_drop_capital(first: PlacedWord, second: PlacedWord) -> Bool {
  // This selector would turn a letter such as Ⓜ into an emoji, which is wider than was measured.
  if second.text.starts_with("\u{fe0f}") { return false }
  (first.had_drop_capital_height or second.is_dwarfed_by(first.rect))
    and wording.is_first_letter(first.text)
}

// Puts each word in one row, which stops at a gutter. The rows go from the top of the page down.
pub fn find(words: [PlacedWord]) -> List<Row> {
  runs = sentences.with_single_spaces(overhangs.discounted(chain(words)))
  page_gutters = Gutters(runs)
  var cut_runs = runs.map(run => page_gutters.split(run).map(part => Row.of(part)))
  for _ in 0..rejoin_passes {
    part_rects = cut_runs.flat_map(parts => parts.map(part => part.rect))
    for edit parts in cut_runs { parts = rejoin(parts, part_rects) }
  }

  cut_runs.flat_map(parts => parts).sorted_by(row => (row.rect.top, row.rect.left))
}

// Undoes each cut that was only a loose space in a justified paragraph.
fn rejoin(parts: [Row], part_rects: [Rect]) -> List<Row> {
  var joined = List<Row>()
  for at, part in parts {
    if at > 0 and is_loose_space(parts[at - 1], part, part_rects) {
      edit row = joined[joined.size - 1]
      row.words.extend(part.words)
      row.rect = row.rect.union(part.rect)
    } else {
      joined.push(part)
    }
  }

  joined
}

// An uncut row just above the gap and another just below settle it. With only one of those, the
// row's spaces have to be as wide as the gap. Or they may be merely loose, if no row lines up with
// `after` as a column's would.
fn is_loose_space(before: Row, after: Row, part_rects: [Rect]) -> Bool {
  both = before.rect.union(after.rect)
  adjacent = part_rects.filter(rect => {
    rect.right > after.rect.left
      and rect.left < after.rect.right
      and not rect.is_level_with(both)
      and 4 * rect.distance_up_or_down(both) < 3 * both.height()
  })

  height = max(before.rect.height(), after.rect.height())
  bridges = adjacent.filter(rect => {
    rect.left < before.rect.right and not print_sizes.can_span_gutter(rect.height(), height)
  })

  if bridges.is_empty() { return false }
  if bridges.any(rect => rect.top < both.top) and bridges.any(rect => rect.top > both.top) {
    return true
  }

  gap = after.rect.left - before.rect.right - before.words[before.words.size - 1].padding()
  spaces = gaps_in(before.words) + gaps_in(after.words)
  if not spaces.is_empty() and spaces.all(space => is_about(space, gap)) { return true }
  spaces.all(space => 2 * space > gap)
    and not adjacent.any(rect => 4 * (rect.left - after.rect.left).abs() < both.height())
}

// Sweeps from left to right, adding each word to the nearest run that it can follow.
pub fn chain(words: [PlacedWord]) -> List<List<PlacedWord>> {
  var runs = List<List<PlacedWord>>(), run_ends = List<Rect>()
  for word in (copy words).sorted_by(each => (each.rect.left, each.rect.top)) {
    if nearest_end(runs, run_ends, word) is some(at) {
      runs[at].push(word)
      run_ends[at] = end_after(run_ends[at], word)
    } else {
      runs.push([word])
      run_ends.push(word.rect)
    }
  }

  runs
}

fn nearest_end(runs: [List<PlacedWord>], run_ends: [Rect], next: PlacedWord) -> Size? {
  var nearest: Size? = none
  for at, end in run_ends {
    if not can_follow(runs[at], end, next) { continue }
    if nearest is some(best) and run_ends[best].right >= end.right { continue }
    nearest = at
  }

  nearest
}

fn can_follow(run: [PlacedWord], end: Rect, next: PlacedWord) -> Bool {
  (gap, height) = (next.rect.left - end.right, max(end.height(), next.rect.height()))
  if gap > max_item_reach * height { return false }
  if gap > max_reach * height and not run[run.size - 1].may_mark_item { return false }
  if end.is_level_with(next.rect) {
    // A drop capital is level with several rows, and belongs to the first.
    return not next.is_dwarfed_by(end)
      or next.rect.top - end.top < next.rect.height()
      or run[run.size - 1].makeup is :several_letters
  }

  // A box that hugs a comma or a quotation mark may lie just below or above short letters.
  (next.rect.middle() - end.middle()).abs() < end.height() and next.is_punctuation_beside(end)
}

// Punctuation doesn't show where its row lies, so the run keeps the height that it had. A bullet
// that stands apart does, and it may be in another column.
fn end_after(end: Rect, next: PlacedWord) -> Rect {
  is_bullet = next.may_mark_item and next.rect.left - end.right > end.height()
  if is_bullet or not next.is_punctuation_beside(end) { return next.rect }
  Rect { ..end, right: max(end.right, next.rect.right) }
}
