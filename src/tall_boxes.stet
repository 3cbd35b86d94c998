// Trims a box that's so much taller than its row that it reaches into the next, as an emoji's may.
// Otherwise it could join the wrong row, take a word from it, or be left alone as a heading.
import ./blocks
import ./geometry { Rect }
import ./rows { Mark }
import ./surroundings { Surroundings }

// In hundredths of the height of the page's print: a gap that's never a gutter, a typewriter's
// space and a list's indent.
const narrow_gap = 45
const widest_space = 70
const widest_indent = 450

pub fn trimmed(take marks: List<Mark>) -> List<Mark> {
  text = Surroundings(marks)
  print = geometry.quantile(text.words.map(word => word.height()), 75) else return marks
  for edit mark in marks {
    // On a scan, a word with both tall letters and tails is a third taller than most.
    least_percent = if mark.has_letter_or_digit { 140 } else { 115 }
    if 100 * mark.rect.height() < least_percent * print { continue }

    beside = neighbor_to_match(mark, text, print) else continue
    mark.had_drop_capital_height = rows.dwarfs(mark.rect, beside)
    mark.rect = Rect { ..mark.rect, top: beside.top, bottom: beside.bottom }
  }

  marks
}

// The next word in the mark's own row, if the mark has to be trimmed to that one's height.
fn neighbor_to_match(mark: Mark, text: Surroundings, print: Int) -> Rect? {
  rect = mark.rect

  // A word that's further than a space from smaller print may be a heading in another column.
  reach = if mark.has_letter_or_digit { widest_space } else { widest_indent }
  near = text.level_with(rect, reach: print).filter(word => {
    100 * word.distance_across(rect) <= reach * print
      and 8 * word.distance_up_or_down(rect) < -word.height()
      and word != rect
  })

  close = near.filter(word => 100 * word.distance_across(rect) <= narrow_gap * print)
  if not close.all(word => is_taller(rect, word)) { return none }

  beside = try own_neighbor(rect, near, print)
  if not is_taller(rect, beside) or begins_several_rows(mark, text) { return none }

  passes_for_drop_capital = rows.dwarfs(rect, beside)
    and mark.makeup is not :several_letters
    and (mark.may_mark_item or 100 * beside.distance_across(rect) <= widest_space * print)
  rivals = if mark.is_bullet() { near } else { close }
  reaches_other_row = rivals.any(word => not word.is_level_with(beside))
  if reaches_other_row or passes_for_drop_capital { beside } else { none }
}

fn is_taller(rect: Rect, word: Rect) -> Bool {
  blocks.print_of(rect.height(), word.height()) is :large
}

// A box's own row leaves room for it. Of several that do, it's the one that it covers best, or
// else the one just under its middle, since print rises further than it drops.
fn own_neighbor(rect: Rect, near: [Rect], print: Int) -> Rect? {
  nearest = surroundings.least_in_each_row(near, word => word.distance_across(rect))
  with_room = nearest.filter(word => 8 * word.distance_across(rect) >= -print)
  likely_middle = rect.top + rect.height() * 3 / 5
  with_room.min_by(word => {
    gap = word.distance_across(rect)
    uncovered = max(rect.top - word.top, 0) + max(word.bottom - rect.bottom, 0)
    (not word.is_level_with(rect), gap / print, uncovered, (word.middle() - likely_middle).abs())
  })
}

// A drop capital does, and is left to the first of them.
fn begins_several_rows(mark: Mark, text: Surroundings) -> Bool {
  not mark.is_bullet() and text.rows_indented_for(mark.rect) > 1
}
