// Finds where the rest of a story lies across columns under another, with a return line in place of
// a headline. The clear space over it is then read as a headline would be.
import ./blocks { Block, Paragraph }
import ./geometry { Rect }
import ./print_sizes
import ./second_stories { Gauge }
import ./tiling { Span, Tile, split_at_gaps }

type Role = text | heading | headline | return_line | caption

// A paragraph or a caption. It's as wide as its block, which shows its column better.
data Patch { rect: Rect, role: Role }

fn Patch.of(paragraph: Paragraph, block: Block, body: Int) -> Patch {
  role: Role = if paragraph.jump is some(jump) {
    if jump.is_onward() { :text } else { :return_line }
  } else if paragraph.is_heading {
    if print_sizes.can_break_columns(paragraph.rows[0].rect.height(), body) {
      :headline
    } else {
      :heading
    }
  } else {
    :text
  }

  rect = geometry.bounds(paragraph.rows, row => row.rect)
  Patch { rect: Rect { ..rect, left: block.rect.left, right: block.rect.right }, role }
}

fn across(patch: Patch) -> Span { Span { from: patch.rect.left, to: patch.rect.right } }

// Where a continuation's headline would stand, and where its text begins under its return `line`.
pub data Start { headline: Rect, line: Rect, text_top: Int }

// Gives the continuation its headline, and marks the tiles between that and its text.
pub fn Start.mark(self, edit tiles: List<Tile>, body: Int) {
  for edit tile in tiles {
    if not tile.rect.is_under(@headline) or tile.rect.top >= @text_top { continue }
    tile.follows_space = true

    // A lone row that tops a later column would pass for a byline if nothing were level with it.
    if tile.has_jump {
      tile.rect.bottom = max(tile.rect.bottom, @line.middle())
    } else if tile.is_one_row and not tile.is_heading {
      tile.rect.bottom = max(tile.rect.bottom, @text_top + body / 2)
    }
  }

  tiles.push(Tile.of_space(@headline, body))
}

pub fn starts(page_blocks: [Block], gauge: Gauge) -> List<Start> {
  var patches = gauge.captions.map(rect => Patch { rect, role: :caption })
  for block in page_blocks {
    patches.append(block.paragraphs().map(paragraph => Patch.of(paragraph, block, gauge.body)))
  }

  var found = List<Start>()
  lines = patches.filter(patch => patch.role is :return_line).map(patch => patch.rect)
  for line in lines.sorted_by(rect => rect.left) {
    start = start_at(line, patches, gauge) else continue
    found.push(start)

    // The space is no longer clear, so return lines side by side share one headline.
    patches.push(Patch { rect: Rect { ..start.headline, bottom: start.text_top }, role: :headline })
  }

  found
}

fn start_at(line: Rect, patches: [Patch], gauge: Gauge) -> Start? {
  body = gauge.body
  top = top_with_heading(line, patches, body)
  text = patches.filter(patch => patch.role is :text and patch.rect.is_under(line))
  text_top = text.map(patch => patch.rect.top).min() else line.bottom
  above = patches.filter(patch => patch.rect.top <= top - body)
  level = patches.filter(patch => {
    top - body < patch.rect.top < text_top + body and patch.rect.right > line.left
  })

  // The space is widened a column at a time, for as long as it stays clear.
  var space: Rect? = none, column_count = 0
  for column in split_at_gaps(level, across) {
    space = widened(space, column, above, gauge) else break
    column_count += 1
  }

  clear = try space
  if column_count == 1 and not is_under_two_columns(clear, above, body) { return none }

  // A headline over the space has started the story already.
  over = above.filter(patch => clear.is_under(patch.rect))
  if over.max_by(patch => patch.rect.bottom)?.role == :headline { return none }

  headline = Rect { ..clear, top: clear.bottom - body, bottom: clear.bottom - body / 2 }
  Start { headline, line, text_top }
}

// A heading right over a return line goes with it.
fn top_with_heading(line: Rect, patches: [Patch], body: Int) -> Int {
  over = patches.filter(patch => line.is_under(patch.rect))
  nearest = over.max_by(patch => patch.rect.bottom) else return line.top
  is_right_over = nearest.role is :heading and line.top - nearest.rect.bottom < 2 * body
  if is_right_over { nearest.rect.top } else { line.top }
}

// The clear space over one more column, which starts again with the patches in `column`.
fn widened(space: Rect?, column: [Patch], above: [Patch], gauge: Gauge) -> Rect? {
  if column.any(patch => patch.role is :caption) { return none }

  start = geometry.bounds(column, patch => patch.rect)
  span = Span { from: space?.right else start.left, to: start.right }
  stopped = above.filter(patch => across(patch).overlaps(span))
  stop = try stopped.map(patch => patch.rect.bottom).max()

  // A blank row leaves two pitches less the print's height, and a scan may add a sixth of that.
  is_blank_row = start.top - stop < 2 * gauge.row_pitch - gauge.body * 5 / 6
  skips_column = stopped.any(patch => {
    span.from <= patch.rect.left and patch.rect.right <= start.left and patch.is_column(gauge.body)
  })

  if is_blank_row or skips_column { return none }

  wider = Rect {
    left: space?.left else start.left,
    top: max(space?.top else stop, stop),
    right: start.right,
    bottom: min(space?.bottom else start.top, start.top),
  }

  if wider.bottom - wider.top >= 2 * gauge.body { wider } else { none }
}

fn Patch.is_column(self, body: Int) -> Bool {
  @role is :text and geometry.could_be_column(@rect.width(), body)
}

// Two columns may start again as one, or under a return line or a headline that reaches over both.
fn is_under_two_columns(space: Rect, above: [Patch], body: Int) -> Bool {
  stopped = above.filter(patch => patch.is_column(body) and space.is_under(patch.rect))
  lowest = stopped.max_by(patch => patch.rect.bottom) else return false
  stopped.any(patch => not across(patch).overlaps(across(lowest)))
}
