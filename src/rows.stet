// Finds a page's rows. A row is a line as it was printed, and "line" is kept for what's streamed.
import unicode
import ./geometry { Rect }
import ./gutters { Gutters }
import ./page { Page }

// A word further than this many times its height from a row never continues it.
const max_reach = 3

// One of a page's words. `index` is its position in the page as it was sent.
pub data Mark { index: Size, text: Str, rect: Rect }

// Whether the mark is in much smaller print than `other`. Punctuation is small in any print.
pub fn Mark.is_dwarfed_by(self, other: Rect) -> Bool {
  10 * other.height() > 21 * @rect.height()
    and not @text.chars.all(c => unicode.is_punctuation_or_symbol(c))
}

// The marks go from left to right.
pub data Row { marks: List<Mark>, rect: Rect } where not marks.is_empty()

pub fn Row.text(self) -> Text { @marks.map(mark => mark.text).join(" ") }

pub fn marks_of(page: Page) -> List<Mark> {
  List.filled_by(page.words.size, index => {
    Mark { index, text: page.words[index].text, rect: page.words[index].rect() }
  })
}

fn Row.of(marks: [Mark]) -> Row {
  // A drop capital hangs down beside the next rows, and doesn't count toward this one's height.
  has_drop_capital = marks.size > 1 and marks[1].is_dwarfed_by(marks[0].rect)
  rest = geometry.bounds(if has_drop_capital { marks[1..] } else { marks }, mark => mark.rect)
  Row { marks: copy marks, rect: Rect { ..rest, left: marks[0].rect.left } }
}

// Puts each mark in one row, which stops at a gutter. The rows go from the top of the page down.
pub fn find(marks: [Mark]) -> List<Row> {
  runs = chain(marks)
  page_gutters = Gutters(runs)
  cut_runs = runs.map(run => page_gutters.split(run).map(part => Row.of(part)))
  part_rects = cut_runs.flat_map(parts => parts.map(part => part.rect))
  cut_runs
    .flat_map(parts => rejoin(parts, part_rects))
    .sorted_by(row => (row.rect.top, row.rect.left))
}

// Undoes each cut that has an uncut row just above it and another just below. That was only a loose
// space in a justified paragraph.
fn rejoin(parts: [Row], part_rects: [Rect]) -> List<Row> {
  var joined = List<Row>()
  for at, part in parts {
    if at > 0 and is_bridged(parts[at - 1].rect, part.rect, part_rects) {
      edit row = joined[joined.size - 1]
      row.marks.extend(part.marks)
      row.rect = row.rect.union(part.rect)
    } else {
      joined.push(part)
    }
  }

  joined
}

fn is_bridged(before: Rect, after: Rect, part_rects: [Rect]) -> Bool {
  both = before.union(after)
  bridges = part_rects.filter(rect => {
    rect.left < before.right
      and rect.right > after.left
      and 2 * max(both.top - rect.bottom, rect.top - both.bottom) < both.height()
  })

  bridges.any(rect => rect.middle() < both.top) and bridges.any(rect => rect.middle() > both.bottom)
}

// Sweeps from left to right, adding each mark to the nearest run that it can follow.
fn chain(marks: [Mark]) -> List<List<Mark>> {
  var runs = List<List<Mark>>(), run_ends = List<Rect>()
  for mark in (copy marks).sorted_by(each => (each.rect.left, each.rect.top)) {
    if nearest_end(run_ends, mark) is some(at) {
      runs[at].push(mark)
      run_ends[at] = end_after(run_ends[at], mark)
    } else {
      runs.push([mark])
      run_ends.push(mark.rect)
    }
  }

  runs
}

fn nearest_end(run_ends: [Rect], next: Mark) -> Size? {
  var nearest: Size? = none
  for at, end in run_ends {
    if not can_follow(end, next) { continue }
    if nearest is some(best) and run_ends[best].right >= end.right { continue }
    nearest = at
  }

  nearest
}

fn can_follow(end: Rect, next: Mark) -> Bool {
  if not end.is_level_with(next.rect) { return false }
  if next.rect.left - end.right > max_reach * max(end.height(), next.rect.height()) { return false }

  // A drop capital is level with several rows, and belongs to the first.
  not next.is_dwarfed_by(end) or next.rect.top - end.top < next.rect.height()
}

// A box that hugs a comma or short letters doesn't show where its row lies, so the run keeps the
// height that it had.
fn end_after(end: Rect, next: Mark) -> Rect {
  is_short = 10 * next.rect.height() < 8 * end.height() and not next.is_dwarfed_by(end)
  if is_short { Rect { ..end, right: max(end.right, next.rect.right) } } else { next.rect }
}
