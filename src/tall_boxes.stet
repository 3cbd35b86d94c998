// Trims a box that's so much taller than its row that it reaches into the next, as an emoji's may.
// Otherwise it could join the wrong row, take a word from it, or be left alone as a heading.
import ./geometry { Rect }
import ./placed_words { PlacedWord }
import ./print_sizes
import ./surroundings { Surroundings }

// In hundredths of the height of the page's print: a gap that's never a gutter, a typewriter's
// space and a list's indent.
const narrow_gap = 45
const widest_space = 70
const widest_indent = 450

pub fn trimmed(take words: List<PlacedWord>) -> List<PlacedWord> {
  text = Surroundings(words)
  print = geometry.quantile(text.boxes.map(box => box.height()), 75) else return words
  for edit word in words {
    if not is_tall(word, print) { continue }

    beside = neighbor_to_match(word, text, print) else continue
    word.had_drop_capital_height = print_sizes.dwarfs(word.rect.height(), beside.height())
    word.rect = Rect { ..word.rect, top: beside.top, bottom: beside.bottom }
  }

  words
}

fn is_tall(word: PlacedWord, print: Int) -> Bool {
  height = word.rect.height()
  if word.has_letter_or_digit { return print_sizes.is_oddly_tall_word(height, print) }
  print_sizes.is_large(height, print)
}

// The word's neighbor in its own row, if it has to be trimmed to that one's height.
fn neighbor_to_match(word: PlacedWord, text: Surroundings, print: Int) -> Rect? {
  rect = word.rect

  // A word that's further than a space from smaller print may be a heading in another column.
  reach = if word.has_letter_or_digit { widest_space } else { widest_indent }
  near = text.level_with(rect, reach: print).filter(box => {
    100 * box.distance_across(rect) <= reach * print
      and 8 * box.distance_up_or_down(rect) < -box.height()
      and box != rect
  })

  close = near.filter(box => 100 * box.distance_across(rect) <= narrow_gap * print)
  if not close.all(box => is_taller(rect, box)) { return none }

  beside = try own_neighbor(rect, near, print)
  if not is_taller(rect, beside) or begins_several_rows(word, text) { return none }

  passes_for_drop_capital = print_sizes.dwarfs(rect.height(), beside.height())
    and word.makeup is not :several_letters
    and (word.may_mark_item or 100 * beside.distance_across(rect) <= widest_space * print)
  rivals = if word.is_bullet() { near } else { close }
  reaches_other_row = rivals.any(box => not box.is_level_with(beside))
  if reaches_other_row or passes_for_drop_capital { beside } else { none }
}

fn is_taller(rect: Rect, box: Rect) -> Bool { print_sizes.is_large(rect.height(), box.height()) }

// A box's own row leaves room for it. Of several that do, it's the one that it covers best, or
// else the one just under its middle, since print rises further than it drops.
fn own_neighbor(rect: Rect, near: [Rect], print: Int) -> Rect? {
  nearest = surroundings.least_in_each_row(near, box => box.distance_across(rect))
  with_room = nearest.filter(box => 8 * box.distance_across(rect) >= -print)
  likely_middle = rect.top + rect.height() * 3 / 5
  with_room.min_by(box => {
    gap = box.distance_across(rect)
    uncovered = max(rect.top - box.top, 0) + max(box.bottom - rect.bottom, 0)
    (not box.is_level_with(rect), gap / print, uncovered, (box.middle() - likely_middle).abs())
  })
}

// A drop capital does, and is left to the first of them.
fn begins_several_rows(word: PlacedWord, text: Surroundings) -> Bool {
  not word.is_bullet() and text.rows_indented_for(word.rect) > 1
}
