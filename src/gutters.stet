// Tells a gutter between columns from a space between words. Width alone can't, since the spaces in
// a justified row may be wider than the gutter beside it. What sets a gutter apart is that it stays
// clear in the rows above and below, and that they start again at the same edge.
import ./geometry { Rect }
import ./rows { Mark }
import ./wording

// How far above and below a gap to look, in heights of the page's print and in words.
const lookout_height = 10
const lookout_words = 40

// How deep a paragraph's first row may be indented, in heights of the page's print.
const max_indent = 4

// A gutter that's a little under the usual least width needs several rows to confirm it.
const votes_for_tight_gutter = 8

// A word, and how much it counts toward a gutter that ends where it starts. One that follows an
// even space counts for less, since a few of those often line up by chance.
data Witness { rect: Rect, votes: Int, may_be_indented: Bool }

pub type Gutters {
  witnesses: List<Witness>,  // every word, from the top of the page down
  print_height: Int,
  min_width: Int,
}

// `runs` are the page's words, chained from left to right without regard to columns.
pub fn Gutters.new(runs: [List<Mark>]) -> Gutters {
  witnesses = runs.flat_map(run => witnesses_in(run)).sorted_by(word => word.rect.middle())
  print_height = geometry.quantile(witnesses.map(word => word.rect.height()), 50) else 1

  // A typewriter's spaces are twice as wide as a book's.
  space = geometry.quantile(runs.flat_map(run => gaps_in(run)), 25) else 0
  min_width = (space * 3 / 2).clamp(print_height * 3 / 5, print_height * 5 / 4)
  Gutters { witnesses, print_height, min_width: max(min_width, 1) }
}

fn witnesses_in(run: [Mark]) -> List<Witness> {
  gaps = gaps_in(run)
  List.filled_by(run.size, at => {
    follows_even_space = at > 0 and spacing_at(gaps, at - 1) is :even
    may_be_indented =
      at > 0 and not follows_even_space and gaps[at - 1] > run[at].rect.height() * 3 / 2
    Witness { rect: run[at].rect, votes: if follows_even_space { 1 } else { 2 }, may_be_indented }
  })
}

pub fn gaps_in(run: [Mark]) -> List<Int> {
  List.filled_by(max(run.size - 1, 0), at => run[at + 1].rect.left - run[at].rect.right)
}

// Cuts a run wherever it crosses a gutter.
pub fn Gutters.split(self, run: [Mark]) -> List<[Mark]> {
  gaps = gaps_in(run)
  var parts = List<[Mark]>(), start = 0
  for at in 0..gaps.size {
    // The bullets of a list line up like a column, but each belongs with the text beside it.
    is_bullet = at == start and wording.is_list_marker(run[at].text)
    if is_bullet and width_between(run[at].rect, run[at + 1].rect) is not :vast { continue }

    if @lies_between(run[at].rect, run[at + 1].rect, spacing_at(gaps, at)) {
      parts.push(run[start..at + 1])
      start = at + 1
    }
  }

  parts.push(run[start..])
  parts
}

// How a gap compares with those before and after it in its run. The spaces in a row are all about
// equal, even when it's justified.
type Spacing = alone | even | uneven | much_wider

pub fn is_about(space: Int, gap: Int) -> Bool { 10 * (gap - space).abs() <= gap }

fn spacing_at(gaps: [Int], at: Size) -> Spacing {
  others = [at - 1, at + 1].filter_map(beside => gaps.get(beside))
  if others.is_empty() { return :alone }
  if others.any(other => is_about(other, gaps[at])) { return :even }
  if others.any(other => 4 * gaps[at] >= 7 * other) { :much_wider } else { :uneven }
}

// How a gap compares with the height of the words beside it.
type Width = narrow | medium | wide | vast

fn width_between(before: Rect, after: Rect) -> Width {
  width = after.left - before.right
  if 2 * width < min(before.height(), after.height()) { return :narrow }

  height = max(before.height(), after.height())
  if 2 * width < 3 * height { :medium } else if width <= 3 * height { :wide } else { :vast }
}

// The more that a gap looks like a gutter by itself, the fewer other rows have to confirm it. None
// can for a headline's ordinary space, which may just happen to lie over a gutter.
table votes_needed(spacing: Spacing, width: Width) -> Int? {
  :alone or :even | :narrow => none
  _               | :vast   => 0
  :even           | _       => 4
  :much_wider     | :wide   => 0
  :much_wider     | _       => 1
  _               | :wide   => 2
  _               | _       => 3
}

fn Gutters.lies_between(self, before: Rect, after: Rect, spacing: Spacing) -> Bool {
  needed = votes_needed(spacing, width_between(before, after)) else return false
  both = before.union(after)
  gap = Rect { left: before.right, top: both.top, right: after.left, bottom: both.bottom }
  width = gap.right - gap.left
  tight_width = (3 * @min_width).ceil_div(4)
  (width >= @min_width and @votes_for(gap, @min_width) >= needed)
    or (width >= tight_width and @votes_for(gap, tight_width) >= votes_for_tight_gutter)
}

// The most votes from rows that start at one edge in the gap, with `clearance` all along it.
fn Gutters.votes_for(self, gap: Rect, clearance: Int) -> Int {
  lookout = lookout_height * @print_height
  above = @beside(gap, gap.top - lookout, gap.top).reversed()
  below = @beside(gap, gap.bottom, gap.bottom + lookout)

  var most = 0, edge = gap.right
  while edge >= max(gap.left + clearance, gap.right - max_indent * @print_height) {
    (up, down) = (@follow(gap, edge, clearance, above), @follow(gap, edge, clearance, below))
    var votes = up.votes + down.votes
    if votes > 0 { votes += up.indents + down.indents }  // An indent can't show where an edge is.

    // Spaces that line up by chance soon run into a word, but a gutter is as long as its columns.
    most = max(most, if up.is_cut_off or down.is_cut_off { votes } else { 2 * votes })
    edge -= max(@print_height / 8, 1)
  }

  most
}

// The words between two heights that cross the gap's width, or start just after it.
fn Gutters.beside(self, gap: Rect, top: Int, bottom: Int) -> List<Witness> {
  start = @witnesses.partition_point(word => word.rect.middle() <= top)
  count = @witnesses[start..].partition_point(word => word.rect.middle() < bottom)
  @witnesses[start..start + count].filter(word => {
    word.rect.right > gap.left and word.rect.left <= gap.right + 2 * @print_height
  })
}

// `indents` counts the rows that start a little after the edge, as a paragraph's first does.
// `is_cut_off` says that the very next row after the last one that voted has a word in the way.
data Trail { votes: Int, indents: Int, is_cut_off: Bool }

// Walks away from a gap through `words`, until one of them blocks the gutter that ends at `edge`.
fn Gutters.follow(self, gap: Rect, edge: Int, clearance: Int, words: [Witness]) -> Trail {
  var votes = 0, indents = 0, reached = gap
  for word in words.first_items(lookout_words) {
    if word.rect.left < edge and word.rect.right > edge - clearance {
      return Trail {
        votes,
        indents,
        is_cut_off: 4 * word.rect.distance_up_or_down(reached) < 3 * @print_height,
      }
    }

    if edge <= word.rect.left <= edge + max(@print_height / 4, 1) {
      votes += word.votes
      reached = word.rect
    } else if edge <= word.rect.left <= edge + 2 * @print_height and word.may_be_indented {
      indents += 1
      reached = word.rect
    }
  }

  Trail { votes, indents, is_cut_off: false }
}
