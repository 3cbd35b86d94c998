// Finds a page's rows. A row is a line as it was printed, and "line" is kept for what's streamed.
import unicode
import ./geometry { Rect }
import ./gutters { Gutters }
import ./jumps { Jump }
import ./page { Page }
import ./sentences
import ./wording

// A word further than this many times its height from a row never continues it. A list's item may
// be further from its marker.
const max_reach = 6
const max_item_reach = 9

// A row that's been rejoined can show that the next one was cut by mistake too.
const rejoin_passes = 3

// What a word is made of. This is worked out once, since a word may be compared with every other.
pub type Makeup = punctuation | several_letters | other

fn makeup_of(text: Str, letter_count: Size) -> Makeup {
  if text.chars.all(c => unicode.is_punctuation_or_symbol(c)) { return :punctuation }
  if letter_count > 1 { :several_letters } else { :other }
}

// One of a page's words, as the analysis sees it. Its `rect` may have been straightened or trimmed.
pub data Mark {
  index: Size,  // among the page's words, as they were sent
  text: Str,
  rect: Rect,
  makeup: Makeup,
  may_mark_item: Bool,
  has_stop: Bool,
  has_letter_or_digit: Bool,
  letter_count: Size,

  // The room that its row makes for its superscripts.
  superscript_width: Int = 0,

  // The width of the second space, if it ends a sentence and two follow it.
  second_space: Int = 0,

  // Its box was as tall as a drop capital's until it was trimmed to its row. A first capital is
  // joined to the rest of its word because of that height, which `rect` no longer shows.
  had_drop_capital_height: Bool = false,
}

// The room after its box that doesn't count as part of the next gap.
pub fn Mark.padding(self) -> Int { @superscript_width + @second_space }

// Its box, with its padding.
pub fn Mark.extent(self) -> Rect { Rect { ..@rect, right: @rect.right + @padding() } }

pub fn Mark.is_bullet(self) -> Bool { @may_mark_item and not @has_letter_or_digit }

// Whether the mark is in much smaller print than `other`. Punctuation is small in any print.
pub fn Mark.is_dwarfed_by(self, other: Rect) -> Bool {
  dwarfs(other, @rect) and not @is_punctuation_beside(other)
}

pub fn dwarfs(rect: Rect, other: Rect) -> Bool { 10 * rect.height() > 21 * other.height() }

fn Mark.is_punctuation_beside(self, other: Rect) -> Bool {
  @makeup is :punctuation and 5 * @rect.height() < 3 * other.height()
}

// The marks go from left to right.
pub data Row { marks: List<Mark>, rect: Rect } where not marks.is_empty()

pub fn Row.text(self) -> Text { @marks.map(mark => mark.text).join(" ") }

pub fn Row.words(self) -> List<Size> { @marks.map(mark => mark.index) }

pub fn Row.jump(self) -> Jump? { jumps.of(@text()) }

pub fn Row.is_return_line(self) -> Bool { @jump() is some(:returning(_, _)) }

pub fn marks_of(page: Page) -> List<Mark> {
  List.filled_by(page.words.size, index => {
    word = page.words[index]
    letter_count = word.text.chars.filter(c => unicode.is_letter(c)).size
    Mark {
      index,
      text: word.text,
      rect: word.rect(),
      makeup: makeup_of(word.text, letter_count),
      may_mark_item: wording.may_be_list_marker(word.text),
      has_stop: wording.ends_with_stop(word.text),
      has_letter_or_digit: word.text.chars.any(c => wording.is_letter_or_digit(c)),
      letter_count,
    }
  })
}

pub fn Row.of(marks: [Mark]) -> Row { Row { marks: copy marks, rect: box_around(marks) } }

// The box around the row's words. On a scan, `rect` may have been grown to the size of the print.
pub fn Row.tight_rect(self) -> Rect { box_around(@marks) }

fn box_around(marks: [Mark]) -> Rect {
  // A drop capital hangs down beside the next rows, and doesn't count toward this one's height.
  has_drop_capital = marks.size > 1 and marks[1].is_dwarfed_by(marks[0].rect)
  rest = geometry.bounds(if has_drop_capital { marks[1..] } else { marks }, mark => mark.rect)
  Rect { ..rest, left: marks[0].rect.left }
}

// The marks that are the rest of a word, which was hyphenated at the end of a row or begins with a
// drop capital.
pub fn unspaced_words(paragraph: [Row]) -> Set<Size> {
  var found = Set<Size>(), follows_hyphen = false
  for row in paragraph {
    if follows_hyphen { found.add(row.marks[0].index) }
    if row.marks is [first, second, ..] and completes_drop_capital(first, second) {
      found.add(second.index)
    }

    follows_hyphen = wording.is_hyphenated(row.marks[row.marks.size - 1].text)
  }

  found
}

fn completes_drop_capital(first: Mark, second: Mark) -> Bool {
  // This selector would turn a letter such as Ⓜ into an emoji, which is wider than was measured.
  if second.text.starts_with("\u{fe0f}") { return false }
  (first.had_drop_capital_height or second.is_dwarfed_by(first.rect))
    and wording.is_first_letter(first.text)
}

// Puts each mark in one row, which stops at a gutter. The rows go from the top of the page down.
pub fn find(marks: [Mark]) -> List<Row> {
  runs = sentences.with_single_spaces(gutters.without_overhangs(chain(marks)))
  page_gutters = Gutters(runs)
  var cut_runs = runs.map(run => page_gutters.split(run).map(part => Row.of(part)))
  for _ in 0..rejoin_passes {
    part_rects = cut_runs.flat_map(parts => parts.map(part => part.rect))
    for edit parts in cut_runs { parts = rejoin(parts, part_rects) }
  }

  cut_runs.flat_map(parts => parts).sorted_by(row => (row.rect.top, row.rect.left))
}

// Undoes each cut that was only a loose space in a justified paragraph.
fn rejoin(parts: [Row], part_rects: [Rect]) -> List<Row> {
  var joined = List<Row>()
  for at, part in parts {
    if at > 0 and is_loose_space(parts[at - 1], part, part_rects) {
      edit row = joined[joined.size - 1]
      row.marks.extend(part.marks)
      row.rect = row.rect.union(part.rect)
    } else {
      joined.push(part)
    }
  }

  joined
}

// An uncut row just above the gap and another just below settle it. With only one of those, the
// row's spaces have to be as wide as the gap. Or they may be merely loose, if no row lines up with
// `after` as a column's would.
fn is_loose_space(before: Row, after: Row, part_rects: [Rect]) -> Bool {
  both = before.rect.union(after.rect)
  adjacent = part_rects.filter(rect => {
    rect.right > after.rect.left
      and rect.left < after.rect.right
      and not rect.is_level_with(both)
      and 4 * rect.distance_up_or_down(both) < 3 * both.height()
  })

  height = max(before.rect.height(), after.rect.height())
  bridges =
    adjacent.filter(rect => rect.left < before.rect.right and not gutters.is_headline(rect, height))
  if bridges.is_empty() { return false }
  if bridges.any(rect => rect.top < both.top) and bridges.any(rect => rect.top > both.top) {
    return true
  }

  gap = after.rect.left - before.rect.right - before.marks[before.marks.size - 1].padding()
  spaces = gutters.gaps_in(before.marks) + gutters.gaps_in(after.marks)
  if not spaces.is_empty() and spaces.all(space => gutters.is_about(space, gap)) { return true }
  spaces.all(space => 2 * space > gap)
    and not adjacent.any(rect => 4 * (rect.left - after.rect.left).abs() < both.height())
}

// Sweeps from left to right, adding each mark to the nearest run that it can follow.
pub fn chain(marks: [Mark]) -> List<List<Mark>> {
  var runs = List<List<Mark>>(), run_ends = List<Rect>()
  for mark in (copy marks).sorted_by(each => (each.rect.left, each.rect.top)) {
    if nearest_end(runs, run_ends, mark) is some(at) {
      runs[at].push(mark)
      run_ends[at] = end_after(run_ends[at], mark)
    } else {
      runs.push([mark])
      run_ends.push(mark.rect)
    }
  }

  runs
}

fn nearest_end(runs: [List<Mark>], run_ends: [Rect], next: Mark) -> Size? {
  var nearest: Size? = none
  for at, end in run_ends {
    if not can_follow(runs[at], end, next) { continue }
    if nearest is some(best) and run_ends[best].right >= end.right { continue }
    nearest = at
  }

  nearest
}

fn can_follow(run: [Mark], end: Rect, next: Mark) -> Bool {
  (gap, height) = (next.rect.left - end.right, max(end.height(), next.rect.height()))
  if gap > max_item_reach * height { return false }
  if gap > max_reach * height and not run[run.size - 1].may_mark_item { return false }
  if end.is_level_with(next.rect) {
    // A drop capital is level with several rows, and belongs to the first.
    return not next.is_dwarfed_by(end)
      or next.rect.top - end.top < next.rect.height()
      or run[run.size - 1].makeup is :several_letters
  }

  // A box that hugs a comma or a quotation mark may lie just below or above short letters.
  (next.rect.middle() - end.middle()).abs() < end.height() and next.is_punctuation_beside(end)
}

// Punctuation doesn't show where its row lies, so the run keeps the height that it had. A bullet
// that stands apart does, and it may be in another column.
fn end_after(end: Rect, next: Mark) -> Rect {
  is_bullet = next.may_mark_item and next.rect.left - end.right > end.height()
  if is_bullet or not next.is_punctuation_beside(end) { return next.rect }
  Rect { ..end, right: max(end.right, next.rect.right) }
}
