// Finds where a second story starts under some of a region's columns, while others run on down
// beside it. No straight cut divides such a story from the one above.
import ./geometry { Rect }
import ./print_sizes
import ./tiling { Span, Tile, across, is_paragraph_break, merged, split_at_gaps }

// How many of a region's headlines are tried, from the top. Each is compared with every tile.
const max_headlines = 64

// What a page's spaces are judged by. `row_pitch` is the usual distance from one row to the next,
// and `is_measured` says that sizes were worked out from a scan's letters.
pub data Gauge { body: Int, row_pitch: Int, captions: [Rect], is_measured: Bool }

// Where a second story starts.
pub data Opening {
  banner: Rect,        // its headline, with any headings right over that
  gap: Span,           // from the text above the banner down to the text under it
  columns: Span,       // across the columns that are clear beside the banner
  run_on_count: Size,  // how many other columns run on down
  right_count: Size,   // and how many of those are to its right
}

// Whether cutting the region across at a tile would break a column that runs on down, or part a
// sidebar from its heading.
pub fn Opening.forbids_cut_at(self, tile: Tile, body: Int) -> Bool {
  may_head_sidebar =
    tile.is_heading and not tile.is_headline(body) and tile.rect.left >= @columns.to
  @run_on_count > 0 and tile.rect.top < @gap.to and (tile.rect.top >= @gap.from or may_head_sidebar)
}

// The openings in a region, from the top down.
pub fn openings(region: [Tile], gauge: Gauge) -> List<Opening> {
  body = gauge.body
  if not region.any(tile => tile.is_headline(body)) { return [] }

  downward = region.sorted_by(tile => tile.rect.top)
  upward = region.sorted_by(tile => -tile.rect.bottom)
  headlines = downward.filter(tile => {
    is_doubtful =
      gauge.is_measured and not print_sizes.can_break_scanned_columns(tile.row_height, body)
    tile.is_headline(body) and not is_doubtful
  })

  headlines.first_items(max_headlines).filter_map(headline => {
    banner = banner_of(headline, upward, body)
    opening_at(banner, columns_at(banner, upward, downward), region, gauge)
  })
}

fn banner_of(headline: Tile, upward: [Tile], body: Int) -> Rect {
  var banner = headline.rect
  for tile in upward {
    if not banner.is_under(tile.rect) { continue }
    if not tile.is_heading or not is_paragraph_break(banner.top - tile.rect.bottom, body) { break }
    banner = banner.union(tile.rect)
  }

  banner
}

// What a column has at the height of a banner, and next above and below that. The columns that one
// headline reaches across are taken together.
data Column { span: Span, above: List<Tile>, beside: List<Tile>, below: List<Tile> }

fn columns_at(banner: Rect, upward: [Tile], downward: [Tile]) -> List<Column> {
  near = unhidden(upward.filter(tile => side_of(tile.rect, banner) is :above))
    + downward.filter(tile => side_of(tile.rect, banner) is :beside)
    + unhidden(downward.filter(tile => side_of(tile.rect, banner) is :below))
  split_at_gaps(near, across).map(tiles => {
    rect = geometry.bounds(tiles, tile => tile.rect)
    Column {
      span: Span { from: rect.left, to: rect.right },
      above: tiles.filter(tile => side_of(tile.rect, banner) is :above),
      beside: tiles.filter(tile => side_of(tile.rect, banner) is :beside),
      below: tiles.filter(tile => side_of(tile.rect, banner) is :below),
    }
  })
}

type Side = above | beside | below

fn side_of(rect: Rect, banner: Rect) -> Side {
  if rect.bottom <= banner.top {
    :above
  } else if rect.top < banner.bottom {
    :beside
  } else {
    :below
  }
}

// The tiles that have no earlier one straight above or below them, from left to right.
fn unhidden(tiles: [Tile]) -> List<Tile> {
  var found = List<Tile>()
  for tile in tiles {
    at = found.partition_point(other => other.rect.right <= tile.rect.left)
    if at == found.size or found[at].rect.left >= tile.rect.right { found.insert(at, tile) }
  }

  found
}

// From where the column's text stops down to where it starts again.
fn Column.gap(self, banner: Rect) -> Span {
  Span {
    from: @above.map(tile => tile.rect.bottom).max() else banner.top,
    to: @below.map(tile => tile.rect.top).min() else banner.bottom,
  }
}

fn opening_at(banner: Rect, columns: [Column], region: [Tile], gauge: Gauge) -> Opening? {
  own = try columns.find_where(column => column.span.to > banner.left)
  gap = columns[own].gap(banner)
  runs_on = columns.map(column => column.runs_on(banner, gap, gauge))
  if runs_on[own] { return none }

  first = (runs_on[..own].find_last_where(is_so => is_so) else -1) + 1
  count = runs_on[first..].find(true) else (columns.size - first)
  clear = columns[first..first + count]
  span = Span { from: clear[0].span.from, to: clear[count - 1].span.to }

  // A single row, such as a dateline, isn't a story. Columns that have wider text over them may be
  // just a table in it.
  text_above = region.filter(tile => {
    not tile.is_heading and side_of(tile.rect, banner) is :above and across(tile).overlaps(span)
  })

  if text_above.is_empty() { return none }
  if geometry.bounds(text_above, tile => tile.rect).height() < gauge.body { return none }
  may_merge = merged(text_above.filter(tile => not tile.is_one_row).map(across)).size > 1

  // Headlines are only subheadings if each of the columns has one. The space over a continuation
  // is already known to break its columns.
  broken = clear.filter(column => not column.has_picture(banner, gap, gauge))
  starts_story = columns[own].beside.any(tile => tile.is_space())
    or broken.sum(column => column.spare_restarts(may_merge, gauge.body)) > 0
  if not starts_story { return none }

  Opening {
    banner,
    gap,
    columns: span,
    run_on_count: runs_on.count(is_so => is_so),
    right_count: runs_on[own..].count(is_so => is_so),
  }
}

// Whether the column leaves no clear space beside a banner, which stands in `gap`.
fn Column.runs_on(self, banner: Rect, gap: Span, gauge: Gauge) -> Bool {
  if not @beside.is_empty() {
    return not @beside.all(
      tile => tile.is_headline(gauge.body) or banner.union(tile.rect) == banner
    )
  }

  own_gap = @gap(banner)
  height = own_gap.to - own_gap.from
  is_blank_row = height < 2 * gauge.row_pitch - gauge.body / 3
  is_between_paragraphs = not @above.is_empty()
    and not @below.is_empty()
    and (is_blank_row or is_paragraph_break(height, gauge.body))
  is_between_paragraphs or @has_caption(Span { from: banner.top, to: gap.to }, gauge.captions)
}

// A picture shows by its caption, or as a space that reaches well above and below the banner's.
fn Column.has_picture(self, banner: Rect, gap: Span, gauge: Gauge) -> Bool {
  if not @beside.is_empty() { return false }

  own_gap = @gap(banner)
  @has_caption(Span { from: banner.top, to: own_gap.to }, gauge.captions)
    or not is_paragraph_break(min(gap.from - own_gap.from, own_gap.to - gap.to), gauge.body)
}

fn Column.has_caption(self, heights: Span, captions: [Rect]) -> Bool {
  captions.any(caption => {
    @span.overlaps(Span { from: caption.left, to: caption.right })
      and heights.overlaps(Span { from: caption.top, to: caption.bottom })
  })
}

// How many columns stop here and start again, less the headlines that they start again under. If
// they `may_merge`, they can start again as one wide column.
fn Column.spare_restarts(self, may_merge: Bool, body: Int) -> Int {
  stopped = @above.filter(tile => not tile.is_heading)
  if stopped.is_empty() or @below.is_empty() { return 0 }

  merging_count = stopped.count(tile => {
    may_merge and geometry.could_be_column(tile.rect.width(), body)
  })

  restarts = max(min(stopped.size, @below.size), merging_count)
  restarts - (@beside + @below).count(tile => tile.is_headline(body))
}

// A region's tiles, as they're read: what comes before a second story, the story, and any sidebar.
pub data Division { before: List<Tile>, story: List<Tile>, sidebar: List<Tile> }

pub fn Opening.divide(self, region: [Tile]) -> Division {
  // Text that reaches out from under the story follows it, and so does whatever is under that.
  var story = List<Tile>(), rest = List<Tile>(), reach = @columns
  for tile in region.sorted_by(each => each.rect.top) {
    if side_of(tile.rect, @banner) is not :above and across(tile).overlaps(reach) {
      story.push(tile)
      reach = Span { from: min(reach.from, tile.rect.left), to: max(reach.to, tile.rect.right) }
    } else {
      rest.push(tile)
    }
  }

  to_right = split_at_gaps(rest.filter(tile => tile.rect.left >= @columns.to), across)
  sidebar = to_right.first_where(column => {
    column.min_by(tile => tile.rect.top) is some(first) and first.begins_with_heading
  }) else return Division { before: rest, story, sidebar: [] }

  Division {
    before: rest.filter(tile => tile.rect.left < sidebar[0].rect.left),
    story,
    sidebar: rest.filter(tile => tile.rect.left >= sidebar[0].rect.left),
  }
}
