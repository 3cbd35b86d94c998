// Finds the tall words that aren't part of the text around them: a watermark that lies over it, or
// a rule that runs down its gutter. They're level with many rows, and would chain those together.
import ./geometry { Rect }
import ./lettering { Typeface }
import ./rows { Mark }
import ./surroundings { Surroundings }
import ./wording

// A stray word is at least this many times as high as the print of the text.
const min_rows = 3

// The indexes of the page's stray words, from the top down.
pub fn find(marks: [Mark]) -> Set<Size> {
  suspects = judge_by_boxes(marks)
  if suspects.is_empty() { return suspects }

  judge_by_boxes(at_full_height(marks, suspects)).intersection(suspects)
}

// A scan's boxes are lower than its print. Measuring that is slow, and so waits for some
// `suspects`.
fn at_full_height(marks: [Mark], suspects: Set<Size>) -> List<Mark> {
  typeface = Typeface.of(marks, rows.chain(marks.filter(mark => not suspects.has(mark.index))))
  List.filled_by(marks.size, at => {
    mark = marks[at]
    is_grown = typeface.is_measured and not suspects.has(mark.index)
    Mark { ..mark, rect: if is_grown { typeface.likely_rects[at] } else { mark.rect } }
  })
}

fn judge_by_boxes(marks: [Mark]) -> Set<Size> {
  page_text = Surroundings(marks)
  shortest = page_text.words.map(word => word.height()).min() else return Set()
  tall = marks
    .filter(mark => mark.rect.height() >= min_rows * shortest)
    .sorted_by(mark => (mark.rect.top, mark.rect.left))
  watermarks = Set.of(tall.filter(mark => lies_over(mark, page_text)).map(mark => mark.index))

  rest = Surroundings(marks.filter(mark => not watermarks.has(mark.index)))
  strays = tall.filter(mark => watermarks.has(mark.index) or runs_down_gutter(mark, rest))
  Set.of(strays.map(mark => mark.index))
}

// A few of the words may be a heading's.
fn towers_over(rect: Rect, words: [Rect]) -> Bool {
  4 * words.count(word => rect.height() >= min_rows * word.height()) > 3 * words.size
}

fn lies_over(mark: Mark, text: Surroundings) -> Bool {
  rect = mark.rect
  under = text.level_with(rect).filter(word => word != rect and rect.shares_width_with(word))
  covered = under.filter(word => is_well_inside(word, rect))
  if not towers_over(rect, covered) { return false }

  // An ordinary word may lie over the raised mark of the word before it.
  is_over_rows = under.any(word => not word.is_level_with(under[0]))
  (is_over_rows or towers_over(rect, text.words)) and not is_first_capital(mark, text, covered)
}

// A headline's box has room above and below its letters, which may reach over the next row.
fn is_well_inside(word: Rect, rect: Rect) -> Bool {
  depth = min(word.bottom - rect.top, rect.bottom - word.top)
  depth >= (rect.height() / 4).clamp(word.height() + 1, 2 * word.height())
}

// Rows make room for a first capital, though its box may reach over them. If it's sent with the
// rest of its word, that's in the first row's print, and the box takes in the rows under it.
fn is_first_capital(mark: Mark, text: Surroundings, covered: [Rect]) -> Bool {
  if wording.begins_in_lower_case(mark.text) or not mark.has_letter_or_digit { return false }

  rect = mark.rect
  if wording.is_one_character(mark.text) { return text.rows_indented_for(rect) > 0 }

  first = text.row_starts_at(rect).first() else return false
  indent = geometry.bounds(covered, word => word).left
  2 * (rect.right - first.left) < first.height()
    and indent - rect.left >= first.height()
    and rect.right - indent <= mark.text.char_count() * first.height()
}

fn runs_down_gutter(mark: Mark, text: Surroundings) -> Bool {
  if mark.has_letter_or_digit { return false }

  rect = mark.rect
  level = text.level_with(rect)
  is_in_headline = level.any(word => {
    3 * word.height() >= 2 * rect.height() and word.distance_across(rect) < rect.height()
  })

  if is_in_headline { return false }

  // A thin rule may run beside pictures.
  if 4 * rect.width() <= rect.height() {
    return (towers_over(rect, level) or towers_over(rect, text.words))
      and is_between(rect, text.words)
  }

  // A wider sign with text close above or below it is in a column, as a large quotation mark is.
  near = level.filter(word => word.distance_across(rect) < rect.height())
  towers_over(rect, if near.is_empty() { level } else { near })
    and is_between(rect, level)
    and not text.level_with(rect, reach: rect.height() / 2)
      .any(word => rect.shares_width_with(word))
}

fn is_between(rect: Rect, words: [Rect]) -> Bool {
  words.any(word => word.right <= rect.center()) and words.any(word => word.left >= rect.center())
}
