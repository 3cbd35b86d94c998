// Finds the blocks that would interrupt a story if they were read where they stand.
import ./blocks { Block }
import ./geometry { Rect }
import ./layout { Label }
import ./page { Page }
import ./print_sizes
import ./rows
import ./wording

const max_caption_rows = 5

// The least height of a picture, in heights of body print.
const min_picture_height = 4

// Where the page's stories in small print begin. Small print that starts level with one of them is
// another of its columns.
pub type SmallStories { continuations: List<Rect>, under_headings: List<Rect> }

pub fn SmallStories.new(page_blocks: [Block], body: Int) -> SmallStories {
  SmallStories {
    continuations: small_continuations(page_blocks),
    under_headings: small_rows_under_headings(page_blocks, body),
  }
}

fn SmallStories.have_column_at(self, first_row: Rect) -> Bool {
  @continuations.any(start => start.right <= first_row.left and start.is_level_with(first_row))
    or @under_headings.any(start => {
      start.is_level_with(first_row) and print_sizes.are_same(start.height(), first_row.height())
    })
}

// The rows of small print that follow a heading, with no room for a picture.
fn small_rows_under_headings(page_blocks: [Block], body: Int) -> List<Rect> {
  rects = page_blocks.map(block => block.rect)
  is_heading = page_blocks.map(block => block.is_heading())
  page_blocks
    .filter(block => print_sizes.is_small(rows.body_height(block.rows), body))
    .map(block => block.rows[0].rect)
    .filter(row => {
      geometry.nearest_above(row, rects) is some(at)
        and is_heading[at]
        and row.top - rects[at].bottom < min_picture_height * body
    })
}

// Each return line that has small print under it, together with the first row of that.
fn small_continuations(page_blocks: [Block]) -> List<Rect> {
  page_blocks.filter_map(block => {
    if block.print is not :small { return none }

    at = try block.rows.find_where(row => row.is_return_line())
    some(block.rows[at].rect.union((try block.rows.get(at + 1)).rect))
  })
}

// A caption is short, and either says that it's one, or is in small print under a picture. The app
// sends no pictures, so one shows only as a space without words.
pub fn is_caption(
  block: Block,
  page_blocks: [Block],
  page: Page,
  body: Int,
  small_stories: SmallStories,
) -> Bool {
  if block.rows.size > max_caption_rows or block.print is :large { return false }
  if wording.begins_caption(block.rows[0].words.map(word => word.text)) { return true }
  if block.print is not :small or block.rect.top >= page.height - page.margin() { return false }

  // A small return line doesn't make a caption of the larger print over it.
  begins_small = print_sizes.is_small(block.rows[0].rect.height(), body)
  if not begins_small and block.rows.any(row => row.is_return_line()) { return false }
  if small_stories.have_column_at(block.rows[0].rect) { return false }

  var picture_top = page.margin()
  for other in page_blocks {
    if block.rect.is_under(other.rect) { picture_top = max(picture_top, other.rect.bottom) }

    // More small print right below makes this the start of a story.
    is_next = other.rect.is_under(block.rect) and other.rect.top - block.rect.bottom < 2 * body
    if is_next and other.print is :small { return false }
  }

  block.rect.top - picture_top >= min_picture_height * body
}

// A pull quote is large print that's set across a gutter, with the columns wrapped around it.
pub fn is_pull_quote(block: Block, page_blocks: [Block]) -> Bool {
  block.print is :large and [block.rect.left, block.rect.right].all(x => {
    page_blocks.any(other => other.print is not :large and wraps_around(other.rect, block.rect, x))
  })
}

// Whether the column holds the quote's edge at `x`, but not its whole width.
fn wraps_around(column: Rect, quote: Rect, x: Int) -> Bool {
  column.left < x < column.right
    and column.top < quote.middle() < column.bottom
    and (quote.left < column.left or quote.right > column.right)
}

// A jump line is never set aside, and what follows a return line isn't a caption. Returns the parts
// of a side item that keep its label, and those that belong in the reading order.
pub fn split_off_jumps(block: Block, label: Label) -> (List<Block>, List<Block>) {
  story_start =
    block.rows.find_where(row => label is :caption and row.is_return_line()) else block.rows.size
  var aside = List<Block>(), kept = List<Block>()
  for run in block.rows[..story_start].chunks_by(row => row.jump() is none) {
    if run[0].jump() is none {
      aside.push(block.with_rows(run))
    } else {
      kept.push(block.with_rows(run))
    }
  }

  if story_start < block.rows.size { kept.push(block.with_rows(block.rows[story_start..])) }
  (aside, kept)
}
