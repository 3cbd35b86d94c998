// Stacks a page's rows into blocks. A block is an unbroken stretch of one column.
import ./geometry { Rect }
import ./jumps { Jump }
import ./print_sizes { Print }
import ./rows { Row }
import ./wording

pub const max_heading_rows = 4

// The rows go from the top down.
pub data Block { rows: List<Row>, rect: Rect, print: Print } where not rows.is_empty()

// A heading is a few rows of large print, or one row of capitals that isn't a sentence.
pub fn Block.is_heading(self) -> Bool {
  if @print is :large { return @rows.size <= max_heading_rows }

  @rows is [row] and reads_as_heading(row)
}

pub fn Block.begins_with_heading(self) -> Bool { @is_heading() or @has_subheading_at(0) }

// A block of some of this one's rows, which follow one another.
pub fn Block.with_rows(self, some_rows: [Row]) -> Block {
  Block { rows: some_rows, rect: geometry.bounds(some_rows, row => row.rect), print: @print }
}

fn reads_as_heading(row: Row) -> Bool {
  wording.is_in_capitals(row.text()) and not wording.ends_sentence(row.text())
}

// The page's body print. `is_measured` says that rows' heights are known not to depend on which
// letters they have.
data Body { height: Int, letter_width: Int, is_measured: Bool }

fn Body.print_in(self, some_rows: [Row]) -> Print {
  print = Print.of(rows.body_height(some_rows), @height)

  // A row that wasn't measured may be short only because it happens to have no tails.
  has_body_width = print_sizes.has_body_letters(rows.letter_width(some_rows), @letter_width)
  if print is :small and not @is_measured and has_body_width { :ordinary } else { print }
}

// Parts any small print at the top of a stack, such as a caption, from the story under it.
fn Body.split(self, stack: [Row]) -> List<[Row]> {
  at = stack.find_where(row => not print_sizes.is_small(row.rect.height(), @height))
    else return [stack]
  if at > 0
      and print_sizes.is_small(rows.letter_width(stack[..at]), rows.letter_width(stack[at..])) {
    [stack[..at], stack[at..]]
  } else {
    [stack]
  }
}

// Puts each row in one block. The rows have to be in order from the top of the page.
pub fn find(page_rows: [Row], is_measured: Bool = false) -> List<Block> {
  body = Body {
    height: rows.body_height(page_rows),
    letter_width: rows.letter_width(page_rows),
    is_measured,
  }

  next_of = links(page_rows.map(row => row.rect), body.height)
  var found = List<Block>(), is_used = List.filled(page_rows.size, false)
  for first in 0..page_rows.size {
    if is_used[first] { continue }
    var stack = List<Row>(), next: Size? = first
    while next is some(at) {
      stack.push(page_rows[at])
      is_used[at] = true
      next = next_of[at]
    }

    for part in body.split(stack) {
      rect = geometry.bounds(part, row => row.rect)
      found.push(Block { rows: part, rect, print: body.print_in(part) })
    }
  }

  found
}

// For each row, the one that continues it. Two rows are linked only if neither has another choice,
// so a block ends where a wide paragraph gives way to columns, or columns to a wide paragraph.
fn links(rects: [Rect], body: Int) -> List<Size?> {
  max_pitch = usual_pitch(rects, body) * 135 / 100
  var last_below = List<Size?>.filled(rects.size, none)
  var count_below = List.filled(rects.size, 0), count_above = List.filled(rects.size, 0)
  for upper in 0..rects.size {
    for lower in upper + 1..rects.size {
      if not can_continue(rects[upper], rects[lower], body, max_pitch) { continue }
      last_below[upper] = lower
      count_below[upper] += 1
      count_above[lower] += 1
    }
  }

  List.filled_by(rects.size, upper => {
    lower = try last_below[upper]
    if count_below[upper] == 1 and count_above[lower] == 1 { some(lower) } else { none }
  })
}

// The usual distance from the middle of one row to the middle of the next, up to double spacing.
fn usual_pitch(rects: [Rect], body: Int) -> Int {
  var pitches = List<Int>()
  for at, upper in rects {
    if print_sizes.is_large(upper.height(), body) { continue }
    if rects[at + 1..].first_where(rect => rect.is_under(upper)) is some(lower) {
      pitches.push(lower.middle() - upper.middle())
    }
  }

  pitch = geometry.quantile(pitches, 30) else body
  if 2 * pitch <= 5 * body { pitch } else { body * 6 / 5 }
}

fn can_continue(upper: Rect, lower: Rect, body: Int, max_pitch: Int) -> Bool {
  if not lower.is_under(upper) { return false }

  pitch = lower.middle() - upper.middle()
  taller = max(upper.height(), lower.height())
  if not print_sizes.is_large(taller, body) { return pitch <= max_pitch }

  shorter = min(upper.height(), lower.height())
  if 2 * pitch > 3 * taller or not print_sizes.is_large(shorter, body) { return false }

  // Smaller print that's off to one side under a headline is the subheading of a column.
  offset = min(
    min((upper.left - lower.left).abs(), (upper.right - lower.right).abs()),
    (upper.center() - lower.center()).abs(),
  )
  if print_sizes.outranks(taller, shorter) and offset > body { return false }
  print_sizes.may_be_one_heading(shorter, taller)
}

pub data Paragraph { rows: List<Row>, print: Print, is_heading: Bool, jump: Jump? }

pub fn Paragraph.can_start_story(self, body: Int) -> Bool {
  @print is :large and print_sizes.can_start_story(rows.body_height(@rows), body)
}

pub fn Block.paragraphs(self) -> List<Paragraph> {
  var found = List<Paragraph>(), follows_lone_row = false
  for at, row in @rows {
    (is_subheading, jump) = (@has_subheading_at(at), row.jump())
    is_lone_row = is_subheading or jump is not none
    if at == 0 or is_lone_row or follows_lone_row or @starts_paragraph(@rows[at - 1], row) {
      found.push(Paragraph {
        rows: [],
        print: @print,
        is_heading: is_subheading or @is_heading(),
        jump,
      })
    }

    found[found.size - 1].rows.push(row)
    follows_lone_row = is_lone_row
  }

  found
}

// A short row of capitals between two sentences needs no space around it. A jump line is part of
// no sentence.
fn Block.has_subheading_at(self, at: Size) -> Bool {
  row = @rows[at]
  runs_on = @rows.get(at + 1) is some(next)
    and (not @stops_early(row, next) or wording.is_in_capitals(next.text()))
  @print is not :large
    and (at == 0 or ends_sentence(@rows[at - 1]) or @rows[at - 1].jump() is not none)
    and (not runs_on or @rows[at + 1].jump() is not none)
    and reads_as_heading(row)
    and not wording.is_list_marker(row.words[0].text)
}

fn Block.starts_paragraph(self, previous: Row, row: Row) -> Bool {
  if @print is :large { return false }

  is_indented = 2 * (row.rect.left - previous.rect.left) > row.rect.height()
  wording.is_list_marker(row.words[0].text)
    or (ends_sentence(previous) and (@stops_early(previous, row) or is_indented))
}

// Whether the first word of `next` would have fitted at the end of `row`.
fn Block.stops_early(self, row: Row, next: Row) -> Bool {
  first = next.words[0].rect
  @rect.right - row.rect.right > first.width() + next.rect.height()
}

fn ends_sentence(row: Row) -> Bool { wording.ends_sentence(row.words[row.words.size - 1].text) }
