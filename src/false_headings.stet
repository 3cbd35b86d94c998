// Finds the short paragraphs that pass for headings only because most of their page, such as a long
// list, is in smaller print.
import ./blocks { Block }
import ./geometry
import ./print_sizes
import ./rows
import ./wording

// The most space between a single row and the paragraph that it goes with, in heights of its print.
const max_gap = 3

// Takes each heading that follows or precedes body text in its own print to be ordinary print too.
pub fn demote(edit flow: List<Block>) {
  if not flow.any(is_heading_by_size) { return }

  pairs = close_pairs(flow)
  demote_paragraphs(edit flow)
  demote_loose_rows(edit flow, pairs)
  for (known, next) in pairs + pairs.reversed().map(((upper, lower)) => (lower, upper)) {
    if is_heading_by_size(flow[next]) and not is_heading_by_size(flow[known]) {
      flow[next].print = :ordinary
    }
  }
}

fn is_heading_by_size(block: Block) -> Bool { block.print is :large and block.is_heading() }

fn may_be_one_text(block: Block, other: Block) -> Bool {
  (height, other_height) = (rows.body_height(block.rows), rows.body_height(other.rows))
  if block.print == other.print { return print_sizes.are_same(height, other_height) }
  print_sizes.differ_only_by_error(height, other_height)
}

// Several rows, or a sentence, are compared with the nearest text past any headings and pictures.
fn demote_paragraphs(edit flow: List<Block>) {
  text = flow.filter(block => not block.is_heading()).sorted_by(block => block.rect.top)
  rects = text.map(block => block.rect)
  for edit block in flow {
    if not is_heading_by_size(block) { continue }
    if block.rows is [row] and not wording.ends_sentence(row.text()) { continue }

    above = geometry.nearest_above(block.rect, rects)
    below = rects.find_where(rect => rect.is_under(block.rect))
    if [above, below].any(each => each is some(at) and may_be_one_text(block, text[at])) {
      block.print = :ordinary
    }
  }
}

// The positions of blocks in the same print that are close under one another, from the top down.
fn close_pairs(flow: [Block]) -> List<(Size, Size)> {
  rects = flow.map(block => block.rect)
  var pairs = List<(Size, Size)>()
  for lower, block in flow {
    upper = geometry.nearest_above(block.rect, rects) else continue
    if block.rect.top - rects[upper].bottom <= max_gap * block.rows[0].rect.height()
        and may_be_one_text(flow[upper], block) {
      pairs.push((upper, lower))
    }
  }

  pairs.sorted_by(((_, lower)) => rects[lower].top)
}

// Loosely spaced rows of large print are each a block. They're text if there are too many of them
// for a heading, all evenly spaced and as wide as a column.
fn demote_loose_rows(edit flow: List<Block>, pairs: [(Size, Size)]) {
  var pitches = List.filled(flow.size, 0), row_counts = List.filled(flow.size, 1)
  for (upper, lower) in pairs {
    var last = flow[upper].rows[flow[upper].rows.size - 1].rect
    (pitches[lower], row_counts[lower]) = (pitches[upper], row_counts[upper])
    for row in flow[lower].rows {
      pitch = row.rect.middle() - last.middle()
      goes_on = geometry.is_about(pitches[lower], pitch)
        and geometry.could_be_column(last.width(), last.height())
      (pitches[lower], row_counts[lower]) = (pitch, if goes_on { row_counts[lower] + 1 } else { 2 })
      last = row.rect
    }

    if is_heading_by_size(flow[lower]) and row_counts[lower] > blocks.max_heading_rows {
      flow[lower].print = :ordinary
    }
  }
}
