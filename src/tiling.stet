// Blocks as the reading order sees them, and the gaps between them.
import ./blocks { Block }
import ./geometry { Rect }
import ./print_sizes

// What the order depends on in a block. `index` is the block's position in the list, or none for
// the clear space over a continuation, which counts as a headline.
pub data Tile {
  index: Size?,
  rect: Rect,
  is_heading: Bool,
  begins_with_heading: Bool,
  is_one_row: Bool,
  has_jump: Bool,
  row_height: Int,
  row_pitch: Int?,              // from its first row to its second
  follows_space: Bool = false,  // Such a space has started its story, so it can't start another.
}

pub fn Tile.of(index: Size, block: Block) -> Tile {
  // The boxes of rows that are set close together may overlap a little.
  row_height = block.rows[0].rect.height()
  slack = row_height / 5
  rect = Rect { ..block.rect, top: block.rect.top + slack, bottom: block.rect.bottom - slack }
  is_onward_line = block.rows[0].jump()?.is_onward() == true
  Tile {
    index,
    rect,
    is_heading: block.is_heading() and not is_onward_line,
    begins_with_heading: block.begins_with_heading(),
    is_one_row: block.rows.size == 1,
    has_jump: block.rows.any(row => row.jump() is not none),
    row_height,
    row_pitch: block.rows.get(1).map(second => second.rect.middle() - block.rows[0].rect.middle()),
  }
}

pub fn Tile.of_space(rect: Rect, body: Int) -> Tile {
  Tile {
    index: none,
    rect,
    is_heading: true,
    begins_with_heading: true,
    is_one_row: true,
    has_jump: false,
    row_height: 2 * body,
    row_pitch: none,
  }
}

pub fn Tile.is_space(self) -> Bool { @index is none }

pub fn Tile.is_headline(self, body: Int) -> Bool {
  @is_heading and not @follows_space and print_sizes.can_break_columns(@row_height, body)
}

// Whether a story starts or stops in this tile.
pub fn Tile.bounds_story(self, body: Int) -> Bool {
  @has_jump or (@is_heading and print_sizes.can_start_story(@row_height, body))
}

// Whether the height between two tiles is no more than a blank row leaves.
pub fn is_paragraph_break(clear_height: Int, body: Int) -> Bool { 5 * clear_height < 12 * body }

// A stretch of one axis.
pub data Span { from: Int, to: Int }

pub fn Span.overlaps(self, other: Span) -> Bool { @from < other.to and other.from < @to }

pub fn across(tile: Tile) -> Span { Span { from: tile.rect.left, to: tile.rect.right } }

// Groups the items whose spans overlap, in order along the axis.
pub fn split_at_gaps<T: Copy>(items: [T], span_of: fn(T) -> Span) -> List<List<T>> {
  var groups = List<List<T>>(), reached = Int.min_value()
  for item in (copy items).sorted_by(each => span_of(each).from) {
    span = span_of(item)
    if groups.is_empty() or span.from >= reached { groups.push([]) }
    groups[groups.size - 1].push(item)
    reached = max(reached, span.to)
  }

  groups
}

pub fn merged(spans: [Span]) -> List<Span> {
  split_at_gaps(spans, span => span).map(group => {
    var whole = group[0]
    for span in group { whole.to = max(whole.to, span.to) }
    whole
  })
}
