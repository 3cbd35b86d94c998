// Finds the tall words that aren't part of the text around them: a watermark that lies over it, or
// a rule that runs down its gutter. They're level with many rows, and would chain those together.
import ./geometry { Rect }
import ./lettering { Typeface }
import ./placed_words { PlacedWord }
import ./print_sizes
import ./rows
import ./surroundings { Surroundings }
import ./wording

// The indexes of the page's stray words, from the top down.
pub fn find(words: [PlacedWord]) -> Set<Size> {
  suspects = judge_by_boxes(words)
  if suspects.is_empty() { return suspects }

  judge_by_boxes(at_full_height(words, suspects)).intersection(suspects)
}

// A scan's boxes are lower than its print. Measuring that is slow, and so waits for some
// `suspects`.
fn at_full_height(words: [PlacedWord], suspects: Set<Size>) -> List<PlacedWord> {
  typeface = Typeface.of(words, rows.chain(words.filter(word => not suspects.has(word.index))))
  List.filled_by(words.size, at => {
    word = words[at]
    is_grown = typeface.is_measured and not suspects.has(word.index)
    PlacedWord { ..word, rect: if is_grown { typeface.likely_rects[at] } else { word.rect } }
  })
}

fn judge_by_boxes(words: [PlacedWord]) -> Set<Size> {
  page_text = Surroundings(words)
  shortest = page_text.boxes.map(box => box.height()).min() else return Set()
  tall = words
    .filter(word => print_sizes.may_be_stray(word.rect.height(), shortest))
    .sorted_by(word => (word.rect.top, word.rect.left))
  watermarks = Set.of(tall.filter(word => lies_over(word, page_text)).map(word => word.index))

  rest = Surroundings(words.filter(word => not watermarks.has(word.index)))
  strays = tall.filter(word => watermarks.has(word.index) or runs_down_gutter(word, rest))
  Set.of(strays.map(word => word.index))
}

// A few of the words may be a heading's.
fn towers_over(rect: Rect, boxes: [Rect]) -> Bool {
  4 * boxes.count(box => print_sizes.may_be_stray(rect.height(), box.height())) > 3 * boxes.size
}

fn lies_over(word: PlacedWord, text: Surroundings) -> Bool {
  rect = word.rect
  under = text.level_with(rect).filter(box => box != rect and rect.shares_width_with(box))
  covered = under.filter(box => is_well_inside(box, rect))
  if not towers_over(rect, covered) { return false }

  // An ordinary word may lie over the superscript of the word before it.
  is_over_rows = under.any(box => not box.is_level_with(under[0]))
  (is_over_rows or towers_over(rect, text.boxes)) and not is_first_capital(word, text, covered)
}

// A headline's box has room above and below its letters, which may reach over the next row.
fn is_well_inside(box: Rect, rect: Rect) -> Bool {
  depth = min(box.bottom - rect.top, rect.bottom - box.top)
  depth >= (rect.height() / 4).clamp(box.height() + 1, 2 * box.height())
}

// Rows make room for a first capital, though its box may reach over them. If it's sent with the
// rest of its word, that's in the first row's print, and the box takes in the rows under it.
fn is_first_capital(word: PlacedWord, text: Surroundings, covered: [Rect]) -> Bool {
  if wording.begins_in_lower_case(word.text) or not word.has_letter_or_digit { return false }

  rect = word.rect
  if wording.is_one_character(word.text) { return text.rows_indented_for(rect) > 0 }

  first = text.row_starts_at(rect).first() else return false
  indent = geometry.bounds(covered, box => box).left
  2 * (rect.right - first.left) < first.height()
    and indent - rect.left >= first.height()
    and rect.right - indent <= word.text.char_count() * first.height()
}

fn runs_down_gutter(word: PlacedWord, text: Surroundings) -> Bool {
  if word.has_letter_or_digit { return false }

  rect = word.rect
  level = text.level_with(rect)
  is_in_headline = level.any(box => {
    print_sizes.may_be_sign_in_row(rect.height(), box.height())
      and box.distance_across(rect) < rect.height()
  })

  if is_in_headline { return false }

  // A thin rule may run beside pictures.
  if 4 * rect.width() <= rect.height() {
    return (towers_over(rect, level) or towers_over(rect, text.boxes))
      and is_between(rect, text.boxes)
  }

  // A wider sign with text close above or below it is in a column, as a large quotation mark is.
  near = level.filter(box => box.distance_across(rect) < rect.height())
  towers_over(rect, if near.is_empty() { level } else { near })
    and is_between(rect, level)
    and not text.level_with(rect, reach: rect.height() / 2).any(box => rect.shares_width_with(box))
}

fn is_between(rect: Rect, boxes: [Rect]) -> Bool {
  boxes.any(box => box.right <= rect.center()) and boxes.any(box => box.left >= rect.center())
}
