// Tells a gutter between columns from a space between words. Width alone can't, since the spaces in
// a justified row may be wider than the gutter beside it. What sets a gutter apart is that it stays
// clear in the rows above and below, and that they start again at the same edge. Beside a picture
// there are no rows to start again, and it shows only as the end of the column before it.
import ./geometry { Rect, is_about }
import ./lookout { Lane, Lookout, Measures, Way, Witness }
import ./placed_words { PlacedWord, gaps_beside, gaps_in }
import ./print_sizes

// How many words above and below a gap may vote on it.
const max_voters = 40

// How deep a paragraph's first row may be indented, in heights of the page's print.
const max_indent = 4

// A gutter that's a little under the usual least width needs several rows to confirm it.
const votes_for_tight_gutter = 8

// The end of a column has to show in this many other rows, if the gap there looks like a space or
// a word crosses it close by. Otherwise one will do.
const rows_for_column_end = 3

// What a word's two ends show. `votes` is how much it counts toward a gutter that ends where it
// starts. One that follows an even space counts for less, since a few of those often line up by
// chance.
data Edges { votes: Int, may_be_indented: Bool, may_end_row: Bool }

pub type Gutters {
  lookout: Lookout<Edges>,
  pub readonly measures: Measures,
  full_height: Int,
  letter_width: Int,
  min_width: Int,
}

// `runs` are the page's words, chained from left to right without regard to columns.
pub fn Gutters.new(runs: [List<PlacedWord>]) -> Gutters {
  Gutters.of(runs, runs.flat_map(run => edges_in(run)))
}

// The gutters as they show before it's known which superscripts their rows make room for.
pub fn Gutters.ignoring_superscripts(runs: [List<PlacedWord>]) -> Gutters {
  Gutters.of(runs, runs.flat_map(run => bare_edges_in(run)))
}

fn Gutters.of(runs: [List<PlacedWord>], take witnesses: List<Witness<Edges>>) -> Gutters {
  measures = Measures.of(runs, runs.flat_map(run => gaps_in(run)))
  Measures { print_height, space } = measures

  // On a scan, only words with both tall letters and tails are as high as their print.
  heights = witnesses.map(word => word.rect.height())
  taller = heights.filter(height => 5 * print_height <= 5 * height < 7 * print_height)
  full_height = geometry.quantile(taller, 90) else 1
  letter_width = geometry.quantile(runs.flat_map(run => run.map(letter_width_of)), 50) else 0

  // A typewriter's spaces are twice as wide as a book's.
  min_width = max((space * 3 / 2).clamp(print_height * 3 / 5, full_height * 5 / 4), 1)
  Gutters { lookout: Lookout(witnesses), measures, full_height, letter_width, min_width }
}

fn edges_in(run: [PlacedWord]) -> List<Witness<Edges>> {
  gaps = gaps_in(run)
  List.filled_by(run.size, at => {
    follows_even_space = at > 0 and spacing_at(gaps, at - 1) is :even
    precedes_even_space = at < gaps.size and spacing_at(gaps, at) is :even
    may_be_indented =
      at > 0 and not follows_even_space and gaps[at - 1] > run[at].rect.height() * 3 / 2
    Witness {
      rect: run[at].extent(),
      sides: Edges {
        votes: if follows_even_space { 1 } else { 2 },
        may_be_indented,
        may_end_row: not precedes_even_space and not run[at].may_mark_item,
      },
    }
  })
}

// A gap that holds a superscript can't show whether there's a gutter there.
fn bare_edges_in(run: [PlacedWord]) -> List<Witness<Edges>> {
  var found = edges_in(run)
  for at, word in run {
    if word.superscript_width == 0 { continue }
    found[at].rect.right -= word.superscript_width
    found[at].sides.may_end_row = false
    if at + 1 < run.size { found[at + 1].sides.votes = 0 }
  }

  found
}

// Whether the gap after a word is a gutter, going by the other rows alone. It is if many of them
// start again at `gap_end`, or if `rows_needed` of them stop just where the word does.
pub fn Gutters.show_gutter_after(self, word: Rect, gap_end: Int, rows_needed: Int) -> Bool {
  top = min(word.top, word.middle() - @full_height / 2)
  gap = Rect { left: word.right, top, right: gap_end, bottom: max(word.bottom, top + @full_height) }
  ends = Way.all.map(way => @follow_ends(gap, gap.left - @slack(), gap.left + @slack(), way))
  is_column_end =
    ends.sum(trail => trail.row_count) >= rows_needed and not ends.any(trail => trail.is_crossed)
  is_column_end or @votes_for(gap, @min_width) >= votes_for_tight_gutter
}

// Cuts a run wherever it crosses a gutter.
pub fn Gutters.split(self, run: [PlacedWord]) -> List<[PlacedWord]> {
  gaps = gaps_in(run)
  var parts = List<[PlacedWord]>(), start = 0
  for at in 0..gaps.size {
    (before, after) = (run[at].extent(), run[at + 1].rect)
    spacing = spacing_at(gaps, at)
    if @is_headline_space(run[at], run[at + 1], spacing) { continue }

    // The bullets of a list line up like a column, but each belongs with the text beside it.
    is_bullet = at == start and run[at].may_mark_item and @is_item_indent(before, after)
    starts_column = not is_bullet and @starts_column(before, after, spacing)
    if starts_column or @ends_column(before, after, gaps_beside(gaps, at), run[start].rect.left) {
      parts.push(run[start..at + 1])
      start = at + 1
    }
  }

  parts.push(run[start..])
  parts
}

// On a scan, a space may be nearly as wide as a word of short letters is high.
fn Gutters.is_headline_space(
  self,
  before: PlacedWord,
  after: PlacedWord,
  spacing: Spacing,
) -> Bool {
  shorter = min(before.rect.height(), after.rect.height())
  taller = max(before.rect.height(), after.rect.height())
  width = before.rect.gap_to(after.rect).width()
  @is_in_large_print(before) and @is_in_large_print(after) and match spacing {
    :even => 5 * width < 4 * shorter
    :alone => 2 * width < taller
    :uneven | :much_wider => false
  }
}

fn Gutters.is_in_large_print(self, word: PlacedWord) -> Bool {
  print_sizes.can_span_gutter(word.rect.height(), @full_height)
    or print_sizes.has_headline_letters(letter_width_of(word), @letter_width)
}

// In hundredths of the page's unit.
fn letter_width_of(word: PlacedWord) -> Int { 100 * word.rect.width() / word.text.char_count() }

// A word processor indents a list's items by up to half an inch.
fn Gutters.is_item_indent(self, marker: Rect, item: Rect) -> Bool {
  2 * (item.left - marker.right) <= 9 * @full_height or width_between(marker, item) is not :vast
}

// How a gap compares with those before and after it in its run. The spaces in a row are all about
// equal, even when it's justified.
type Spacing = alone | even | uneven | much_wider

fn spacing_at(gaps: [Int], at: Size) -> Spacing {
  others = gaps_beside(gaps, at)
  if others.is_empty() { return :alone }
  if others.any(other => is_about(other, gaps[at])) { return :even }
  if others.any(other => 4 * gaps[at] >= 7 * other) { :much_wider } else { :uneven }
}

// How a gap compares with the height of the words beside it.
type Width = narrow | medium | wide | vast

fn width_between(before: Rect, after: Rect) -> Width {
  width = before.gap_to(after).width()
  if 2 * width < min(before.height(), after.height()) { return :narrow }

  height = max(before.height(), after.height())
  if 2 * width < 3 * height { :medium } else if width <= 3 * height { :wide } else { :vast }
}

// The more that a gap looks like a gutter by itself, the fewer other rows have to confirm it. None
// can for a headline's ordinary space, which may just happen to lie over a gutter.
table votes_needed(spacing: Spacing, width: Width) -> Int? {
  :alone or :even | :narrow => none
  _               | :vast   => 0
  :even           | _       => 4
  :much_wider     | :wide   => 0
  :much_wider     | _       => 1
  _               | :wide   => 2
  _               | _       => 3
}

// Whether enough of the rows above and below start again at the far side of the gap.
fn Gutters.starts_column(self, before: Rect, after: Rect, spacing: Spacing) -> Bool {
  needed = votes_needed(spacing, width_between(before, after)) else return false
  gap = before.gap_to(after)
  width = gap.width()
  (width >= @min_width and @votes_for(gap, @min_width) >= needed)
    or (width >= @tight_width() and @votes_for(gap, @tight_width()) >= votes_for_tight_gutter)
}

fn Gutters.tight_width(self) -> Int { (3 * @min_width).ceil_div(4) }

// How far apart two edges may be and still line up.
fn Gutters.slack(self) -> Int { @measures.print_height / 8 }

// The most votes from rows that start at one edge in the gap, with `clearance` all along it.
fn Gutters.votes_for(self, gap: Rect, clearance: Int) -> Int {
  reach = @measures.reach()
  above = @beside(gap, gap.top - reach, gap.top).reversed()
  below = @beside(gap, gap.bottom, gap.bottom + reach)

  var most = 0, edge = gap.right
  while edge >= max(gap.left + clearance, gap.right - max_indent * @measures.print_height) {
    up = @follow_starts(gap, edge, clearance, above)
    down = @follow_starts(gap, edge, clearance, below)
    var votes = up.votes + down.votes
    if votes > 0 { votes += up.indents + down.indents }  // An indent can't show where an edge is.

    // Spaces that line up by chance soon run into a word, but a gutter is as long as its columns.
    most = max(most, if up.is_cut_off or down.is_cut_off { votes } else { 2 * votes })
    edge -= max(@measures.print_height / 8, 1)
  }

  most
}

// The words between two heights that cross the gap's width, or start just after it.
fn Gutters.beside(self, gap: Rect, top: Int, bottom: Int) -> List<Witness<Edges>> {
  @lookout.between(top, bottom).filter(word => {
    word.rect.right > gap.left and word.rect.left <= gap.right + 2 * @measures.print_height
  })
}

// `indents` counts the rows that start a little after the edge, as a paragraph's first does.
// `is_cut_off` says that the very next row after the last one that voted has a word in the way.
data StartTrail { votes: Int, indents: Int, is_cut_off: Bool }

// Walks away from a gap through `words`, until one of them blocks the gutter that ends at `edge`.
fn Gutters.follow_starts(
  self,
  gap: Rect,
  edge: Int,
  clearance: Int,
  words: [Witness<Edges>],
) -> StartTrail {
  var votes = 0, indents = 0, reached = gap
  for word in words.first_items(max_voters) {
    if word.rect.left < edge and word.rect.right > edge - clearance {
      return StartTrail {
        votes,
        indents,
        is_cut_off: 4 * word.rect.distance_up_or_down(reached) < 3 * @measures.print_height,
      }
    }

    if edge <= word.rect.left <= edge + max(@measures.print_height / 4, 1) {
      votes += word.sides.votes
      reached = word.rect
    } else if edge <= word.rect.left <= edge + 2 * @measures.print_height
        and word.sides.may_be_indented {
      indents += 1
      reached = word.rect
    }
  }

  StartTrail { votes, indents, is_cut_off: false }
}

// Whether the rows above and below stop where this one does, even with nothing beyond them.
// `spaces` are the gaps on either side of this one, and `row_left` is where its row starts.
fn Gutters.ends_column(self, before: Rect, after: Rect, spaces: [Int], row_left: Int) -> Bool {
  gap = before.gap_to(after)
  width = gap.width()
  equal_spaces = spaces.count(space => is_about(space, width))
  if equal_spaces == 2 or @is_plain_space(before, after) { return false }

  // Rows have to end just where the gap begins, as justified ones do, unless it stands out more
  // than even a double space would.
  stands_out =
    spaces.any(space => 4 * width >= 7 * space and 2 * width > 5 * min(space, @measures.space))
  (earliest_end, latest_end) = if stands_out {
    (row_left, max(gap.right - @tight_width(), gap.left + @slack()))
  } else {
    (gap.left - @slack(), gap.left + @slack())
  }

  trails = Way.all.map(way => @follow_ends(gap, earliest_end, latest_end, way))
  row_count = trails.sum(trail => trail.row_count)
  is_crossed = trails.any(trail => trail.is_crossed)

  // A gutter can be as wide as a justified space by chance, so that alone doesn't rule it out.
  is_even = spaces.is_empty() or (equal_spaces > 0 and not stands_out)
  is_large = print_sizes.has_gutter_sized_spaces(
    max(before.height(), after.height()),
    @measures.print_height,
  )
  if is_even and (is_crossed or is_large) { return false }
  if is_even or is_crossed or 5 * width < 4 * @measures.print_height {
    return row_count >= rows_for_column_end
  }

  // A row may be all that there is of its column, but a label such as "Figure 2." is too short.
  row_count > 0 or (stands_out and geometry.could_be_column(gap.left - row_left, gap.height()))
}

// Whether a gap is too narrow for a gutter, beside the page's print or that of its own words.
fn Gutters.is_plain_space(self, before: Rect, after: Rect) -> Bool {
  width = before.gap_to(after).width()
  width < @tight_width()
    or 4 * width <= 5 * @measures.space
    or 5 * width < 3 * max(min(before.height(), after.height()), @measures.print_height)
    or 2 * width < max(before.height(), after.height())
}

// `is_crossed` says that a word is in the way close to the gap, and isn't part of a headline.
data EndTrail { row_count: Int, is_crossed: Bool }

// Walks away from a gap, counting the rows that end between `earliest_end` and `latest_end`, until
// one runs on into the gap.
fn Gutters.follow_ends(self, gap: Rect, earliest_end: Int, latest_end: Int, way: Way) -> EndTrail {
  lane = Lane { left: earliest_end, right: gap.right - @slack() - 1 }
  var row_count = 0, reached = gap
  for word in @lookout.walk(gap, way, lane) {
    is_counted = word.rect.is_level_with(reached)
    if word.rect.right > latest_end {
      // A row's words come in no fixed order, so an earlier one may have seemed to be its last.
      return EndTrail {
        row_count: if is_counted { row_count - 1 } else { row_count },
        is_crossed: @measures.is_crossing(word.rect, gap, gap.height()),
      }
    }

    if word.sides.may_end_row and not is_counted {
      row_count += 1
      reached = word.rect
      if row_count > rows_for_column_end { break }
    }
  }

  EndTrail { row_count, is_crossed: false }
}
