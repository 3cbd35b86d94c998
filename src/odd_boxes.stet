// Keeps a box that's taller, higher or lower than its row, such as an emoji's or a subscript's,
// from changing the size of the row's print.
import ./geometry { Rect }
import ./placed_words { PlacedWord }
import ./print_sizes
import ./rows { Row }
import ./wording

// The rows of a page whose letters weren't measured, each as high as most of its letters are.
pub fn in_main_print(page_rows: [Row]) -> List<Row> {
  mains = page_rows.map(main_print)
  usual = usual_offset(page_rows, mains)
  (body, body_width) = (rows.body_height(page_rows), rows.letter_width(page_rows))
  sized = List.filled_by(page_rows.size, at => {
    (row, main) = (page_rows[at], mains[at])
    if 8 * usual <= body {
      return Row { ..row, rect: without_odd_boxes(row, main, 4 * usual) }
    }

    // Boxes that hug their letters differ in any print, so a row is only ever brought down to the
    // body's, and only if its letters are no wider.
    only_seems_large = is_large(row.rect, body)
      and not is_large(main, body)
      and not print_sizes.is_large(rows.letter_width([row]), body_width)
    Row { ..row, rect: if only_seems_large { with_height(main, body) } else { row.rect } }
  })

  sized.sorted_by(row => (row.rect.top, row.rect.left))
}

// The row's box, at the height that's typical of its letters, or else of its digits.
fn main_print(row: Row) -> Rect {
  words =
    row.words.filter(word => word.has_letter_or_digit and word.rect.height() <= row.rect.height())
  if words.is_empty() { return row.rect }

  height = typical(words, word => word.rect.height())
  alike = words.filter(word => print_sizes.are_same(word.rect.height(), height))
  top = typical(alike, word => word.rect.top)
  Rect { ..row.rect, top, bottom: top + height }
}

// The middle value, with each word counted once for each letter. In a tie it's the lesser, since
// larger print could end a story.
fn typical(words: [PlacedWord], value_of: fn(PlacedWord) -> Int) -> Int {
  values = words.map(word => (value_of(word), word.letter_count)).sorted()
  var at = 0, left = words.sum(word => word.letter_count).ceil_div(2)
  while values[at].1 < left {
    left -= values[at].1
    at += 1
  }

  values[at].0
}

// How far three in four of the page's words are from their rows' print, at most. That's nothing in
// a PDF, a little on a rough page, and much more where boxes hug their letters.
fn usual_offset(page_rows: [Row], mains: [Rect]) -> Int {
  var offsets = List<Int>()
  for at, row in page_rows {
    for word in row.words {
      if word.letter_count > 0 { offsets.push(offset(word.rect, mains[at])) }
    }
  }

  geometry.quantile(offsets, 75) else 0
}

fn offset(word: Rect, main: Rect) -> Int {
  max((word.top - main.top).abs(), (word.bottom - main.bottom).abs())
}

// The row's box, without the words that are further than `slack` from its main print.
fn without_odd_boxes(row: Row, main: Rect, slack: Int) -> Rect {
  var rect = main
  for word in row.words {
    if offset(word.rect, main) <= slack { rect = rect.union(word.rect) }
  }

  rect
}

// A paragraph's last row may have little in it but one tall box. It's in the paragraph's print if
// it stands just where the next row would, and doesn't begin as a heading does. So is a sign that
// a wide space has parted from its row.
pub fn with_paragraphs_whole(take page_rows: List<Row>) -> List<Row> {
  body = rows.body_height(page_rows)
  rects = page_rows.map(row => row.rect).filter(rect => not is_large(rect, body))
  for edit row in page_rows {
    first = row.words[0]
    if first.has_letter_or_digit and not wording.begins_in_lower_case(first.text) { continue }
    if not is_large(row.rect, body) { continue }
    if row.words.count(word => is_large(word.rect, body)) != 1 { continue }

    is_sign = row.words is [only] and not only.has_letter_or_digit
    text = rects.first_where(other => {
      is_next_row = row.rect.is_under(other) and 4 * (row.rect.top - other.bottom) <= other.height()
      is_next_row or (is_sign and is_close_beside(row.rect, other))
    }) else continue

    row.rect = with_height(row.tight_rect(), text.height())
  }

  page_rows.sorted_by(row => (row.rect.top, row.rect.left))
}

fn is_close_beside(sign: Rect, row: Rect) -> Bool {
  sign.is_level_with(row) and sign.distance_across(row) < 3 * row.height()
}

fn is_large(rect: Rect, body: Int) -> Bool { print_sizes.is_large(rect.height(), body) }

fn with_height(rect: Rect, height: Int) -> Rect {
  top = rect.middle() - height / 2
  Rect { ..rect, top, bottom: top + height }
}
