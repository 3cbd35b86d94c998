// Tells a gutter between columns from a space between words. Width alone can't, since the spaces in
// a justified row may be wider than the gutter beside it. What sets a gutter apart is that it stays
// clear in the rows above and below, and that they start again at the same edge.
import ./geometry { Rect }
import ./rows { Mark }
import ./wording

// How far above and below a gap to look, in heights of the page's print and in words.
const lookout_height = 10
const lookout_words = 40

// How deep a paragraph's first row may be indented, in heights of the page's print.
const max_indent = 4

pub type Gutters {
  rects: List<Rect>,  // every word's box, from the top of the page down
  print_height: Int,
  min_width: Int,
}

// `runs` are the page's words, chained from left to right without regard to columns.
pub fn Gutters.new(runs: [List<Mark>]) -> Gutters {
  rects = runs.flat_map(run => run.map(mark => mark.rect)).sorted_by(rect => rect.middle())
  print_height = geometry.quantile(rects.map(rect => rect.height()), 50) else 1

  // A typewriter's spaces are twice as wide as a book's.
  space = geometry.quantile(runs.flat_map(run => gaps_in(run)), 25) else 0
  min_width = (space * 3 / 2).clamp(print_height * 3 / 5, print_height * 5 / 4)
  Gutters { rects, print_height, min_width: max(min_width, 1) }
}

fn gaps_in(run: [Mark]) -> List<Int> {
  List.filled_by(max(run.size - 1, 0), at => run[at + 1].rect.left - run[at].rect.right)
}

// Cuts a run wherever it crosses a gutter.
pub fn Gutters.split(self, run: [Mark]) -> List<[Mark]> {
  gaps = gaps_in(run)
  var parts = List<[Mark]>(), start = 0
  for at in 0..gaps.size {
    // The bullets of a list line up like a column, but each belongs with the text beside it.
    if at == start and wording.is_list_marker(run[at].text) { continue }

    if @lies_between(run[at].rect, run[at + 1].rect, spacing_at(gaps, at)) {
      parts.push(run[start..at + 1])
      start = at + 1
    }
  }

  parts.push(run[start..])
  parts
}

// How a gap compares with those before and after it in its run. The spaces in a row are all about
// equal, even when it's justified.
type Spacing = alone | even | uneven | much_wider

fn spacing_at(gaps: [Int], at: Size) -> Spacing {
  others = [at - 1, at + 1].filter_map(beside => gaps.get(beside))
  if others.is_empty() { return :alone }
  if others.any(other => 5 * (gaps[at] - other).abs() <= gaps[at]) { return :even }
  if others.any(other => 4 * gaps[at] >= 7 * other) { :much_wider } else { :uneven }
}

// How a gap compares with the height of the words beside it.
type Width = narrow | medium | wide

fn width_between(before: Rect, after: Rect) -> Width {
  width = after.left - before.right
  if 2 * width < min(before.height(), after.height()) { return :narrow }
  if 2 * width < 3 * max(before.height(), after.height()) { :medium } else { :wide }
}

// The more that a gap looks like a gutter by itself, the fewer other rows have to confirm it. None
// can for a headline's ordinary space, which may just happen to lie over a gutter.
table rows_needed(spacing: Spacing, width: Width) -> Int? {
  :alone or :even | :narrow => none
  :even           | _       => 3
  :much_wider     | :wide   => 0
  :much_wider     | _       => 1
  _               | :wide   => 1
  _               | _       => 3
}

fn Gutters.lies_between(self, before: Rect, after: Rect, spacing: Spacing) -> Bool {
  if after.left - before.right < @min_width { return false }

  needed = rows_needed(spacing, width_between(before, after)) else return false
  both = before.union(after)
  gap = Rect { left: before.right, top: both.top, right: after.left, bottom: both.bottom }
  @rows_along(gap) >= needed
}

// The most rows that start at one edge in the gap, with clear space all along that edge.
fn Gutters.rows_along(self, gap: Rect) -> Int {
  lookout = lookout_height * @print_height
  above = @beside(gap, gap.top - lookout, gap.top).reversed()
  below = @beside(gap, gap.bottom, gap.bottom + lookout)

  var most = 0, edge = gap.right
  while edge >= max(gap.left + @min_width, gap.right - max_indent * @print_height) {
    most = max(most, @rows_starting_at(edge, above) + @rows_starting_at(edge, below))
    edge -= max(@print_height / 8, 1)
  }

  most
}

// The words between two heights that cross the gap's width, or start just after it.
fn Gutters.beside(self, gap: Rect, top: Int, bottom: Int) -> List<Rect> {
  start = @rects.partition_point(rect => rect.middle() <= top)
  count = @rects[start..].partition_point(rect => rect.middle() < bottom)
  @rects[start..start + count].filter(rect => {
    rect.right > gap.left and rect.left <= gap.right + @print_height
  })
}

// Walks away from a gap through `rects`, until one of them blocks the gutter that ends at `edge`.
fn Gutters.rows_starting_at(self, edge: Int, rects: [Rect]) -> Int {
  var count = 0
  for rect in rects.first_items(lookout_words) {
    if rect.left < edge and rect.right > edge - @min_width { break }
    if edge <= rect.left <= edge + max(@print_height / 4, 1) { count += 1 }
  }

  count
}
