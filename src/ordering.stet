// Puts a page's blocks in reading order. A region is cut into sections from the top down, and each
// section into columns from left to right. Each of those is then a region, until one block is left.
// A second story that lies under only some of a section's columns is taken out of it first.
import ./blocks { Block }
import ./continuations
import ./geometry { Rect }
import ./print_sizes
import ./second_stories { Gauge }
import ./tiling { Span, Tile, across, is_paragraph_break, merged, split_at_gaps }

// How deep columns within columns are followed. Each level may compare every two blocks.
const max_depth = 8

// Tiles that are read before any below them. `spans` are the columns that they cover.
// One that `starts_stories` may be continued below, but doesn't continue the one above.
data Section { tiles: List<Tile>, spans: List<Span>, stands_alone: Bool, starts_stories: Bool }

// Tiles that are read together. `depth` is how many cuts it took to part them from the others.
data Region { tiles: List<Tile>, depth: Int }

// Returns the blocks' positions in the order that they're read. `body` is the height of body print.
// `captions` aren't read, but a space that holds one isn't clear. `is_measured` is true of a scan.
pub fn order(
  page_blocks: [Block],
  body: Int,
  captions: [Rect] = [],
  is_measured: Bool = false,
) -> List<Size> {
  var tiles = List.filled_by(page_blocks.size, index => Tile.of(index, page_blocks[index]))
  row_pitch = geometry.quantile(tiles.filter_map(tile => tile.row_pitch), 30) else body
  gauge = Gauge { body, row_pitch, captions, is_measured }
  if tiles.any(tile => tile.has_jump) {
    for start in continuations.starts(page_blocks, gauge) { start.mark(edit tiles, body) }
  }

  var ordered = List<Size>(), regions: List<Region> = [Region { tiles, depth: 0 }]
  while regions.pop() is some(region) {
    parts = if region.depth < max_depth { cut(region, gauge) } else { [] }
    if parts.size > 1 {
      regions.append(parts.reversed())
    } else {
      ordered.append(order_tangle(region.tiles, body))
    }
  }

  ordered
}

fn cut(region: Region, gauge: Gauge) -> List<Region> {
  sections_of(region.tiles, gauge)
    .flat_map(section => cut_section(section.tiles, region.depth + 1, gauge))
}

// Of several second stories, the one that breaks the most columns is taken out first, or else the
// one furthest right, which is read last.
// allow(may-not-terminate): each call is one level deeper, and none is made at max_depth.
fn cut_section(section: [Tile], depth: Int, gauge: Gauge) -> List<Region> {
  openings = if depth < max_depth { second_stories.openings(section, gauge) } else { [] }
  opening = openings.min_by(each => (each.run_on_count, each.right_count, each.banner.top))
    else return split_at_gaps(section, across).map(tiles => Region { tiles, depth })

  division = opening.divide(section)
  cut_section(division.before, depth + 1, gauge)
    + headline_first(division.story, gauge.body).map(tiles => Region { tiles, depth })
    + cut_section(division.sidebar, depth + 1, gauge)
}

// Parts a story from its headline, if that would otherwise be read as just one column's.
fn headline_first(story: [Tile], body: Int) -> List<List<Tile>> {
  strips = strips_of(story)
  if strips is [[_], _, ..] and banner_size(strips, none, body, []) == 0 {
    [strips[0], strips[1..].flat_map(strip => strip)]
  } else {
    [story]
  }
}

fn strips_of(tiles: [Tile]) -> List<List<Tile>> {
  split_at_gaps(tiles, tile => Span { from: tile.rect.top, to: tile.rect.bottom })
}

// No straight cut divides these tiles, so their left edges are the best sign of their columns.
fn order_tangle(region: [Tile], body: Int) -> List<Size> {
  columns =
    split_at_gaps(region, tile => Span { from: tile.rect.left, to: tile.rect.left + 4 * body })
  columns.flat_map(column => column.sorted_by(tile => tile.rect.top)).filter_map(tile => tile.index)
}

// Columns often have a gap at the same height by chance, so strips that share a gutter are joined.
fn sections_of(region: [Tile], gauge: Gauge) -> List<Section> {
  (strips, body) = (strips_of(region), gauge.body)
  openings = second_stories.openings(region, gauge)
  var sections = List<Section>(), banner_end = 0
  for at, strip in strips {
    may_cut = not openings.any(opening => opening.forbids_cut_at(strip[0], body))
    if not may_cut {
      banner_end = at
    } else if at >= banner_end {
      banner_end = at + banner_size(strips[at..], sections.last(), body, gauge.captions)
    }

    stands_alone = (at < banner_end or is_outlier(strips, at, body))
      and not jump_stays_in_column(strips, at, sections.last(), body)
    starts_stories =
      may_cut and sections.last() is some(last) and has_headlines_abreast(strips, at, last, body)
    var section = Section {
      tiles: strip,
      spans: merged(strip.map(across)),
      stands_alone,
      starts_stories,
    }

    while sections.last() is some(above) and shared_columns(above, section) is some(spans) {
      var joined = sections.remove(sections.size - 1)
      joined.tiles.extend(section.tiles)
      joined.spans = spans
      section = joined
    }

    sections.push(section)
  }

  sections
}

fn shared_columns(above: Section, below: Section) -> List<Span>? {
  if above.stands_alone or below.stands_alone or below.starts_stories { return none }
  if above.spans.size == 1 and below.spans.size == 1 { return none }

  spans = merged(above.spans + below.spans)
  if spans.size > 1 { spans } else { none }
}

// Whether a strip begins with several headlines side by side, and nothing else. They may just be
// subheadings if each column `above` has one, or the others have ended or are between paragraphs.
fn has_headlines_abreast(strips: [List<Tile>], at: Size, above: Section, body: Int) -> Bool {
  columns = split_at_gaps(strips[at], across)
  are_headlines = columns.all(column => {
    column.min_by(tile => tile.rect.top) is some(first) and first.is_headline(body)
  })

  if not are_headlines or not 1 < columns.size < above.spans.size { return false }
  if closes_gutter(strips[at], above) { return true }

  below = strips.get(at + 1) else return false
  clear_height = below[0].rect.top - geometry.bounds(strips[at - 1], tile => tile.rect).bottom
  not is_paragraph_break(clear_height, body)
    and columns_starting(below.filter(tile => not tile.is_heading), body) > columns.size
}

// A clear space closes none, though it stands for a headline.
fn closes_gutter(strip: [Tile], above: Section) -> Bool {
  merged(above.spans + strip.filter(tile => not tile.is_space()).map(across)).size
    < above.spans.size
}

// A banner is a heading with nothing beside it, and any single rows under it, such as a byline. It
// begins a new story across the region, however narrow it is, if the text that it introduces starts
// in several columns or closes the gutters above. Returns how many strips the banner at the start
// of `strips` has, which is 0 if there's none, or if the heading is just one column's subheading.
fn banner_size(strips: [List<Tile>], above: read Section?, body: Int, captions: [Rect]) -> Size {
  [first] = strips[0] else return 0
  if not first.is_heading or first.follows_space { return 0 }

  size = strips.find_where(strip => not (strip is [only] and (only.is_heading or only.is_one_row)))
    else return 0

  // A subheading may have just a row of text under it, before the next story's headline.
  has_larger_heading = strips[..size].any(strip => {
    strip[0].is_heading and print_sizes.outranks(strip[0].row_height, first.row_height)
  })

  if has_larger_heading and not strips[1][0].is_heading { return 0 }

  closes_gutters = above is some(section) and closes_gutter(strips[size], section)
  starts_story = columns_starting(strips[size], body) > 1
    and not (above is some(section) and is_subheading(first, section, strips[size], body, captions))
  if closes_gutters or starts_story { size } else { 0 }
}

// Whether the columns `above` a heading go on `below` it, and have a gap beside it only by chance.
// The distances allow for the tiles' slack.
fn is_subheading(
  heading: Tile,
  above: Section,
  below: [Tile],
  body: Int,
  captions: [Rect],
) -> Bool {
  upper = geometry.bounds(above.tiles, tile => tile.rect)
  lower = geometry.bounds(below, tile => tile.rect)
  columns = merged(above.spans + below.map(across))
  is_dateline = upper.height() < body
  if columns.size == 1 or is_dateline or not heading.rect.is_under(upper) { return false }

  // A headline holds all the text apart by more than a break between paragraphs does.
  var clear_height = lower.top - upper.bottom
  for caption in captions {
    if lower.is_under(caption) { clear_height = min(clear_height, lower.top - caption.bottom) }
  }

  if heading.is_headline(body) { return is_paragraph_break(clear_height, body) }

  // Smaller print also has to be placed as a headline is, since a picture may be beside it.
  is_centered = (heading.rect.center() - upper.union(lower).center()).abs() < body
  is_in_later_column = heading.rect.left > columns[1].from - body / 2
  text_starts_level = columns_starting(below.filter(tile => not tile.is_heading), body / 2) > 1
  clear_height < 3 * body or (is_in_later_column and not is_centered) or not text_starts_level
}

// How many columns start together at the top of the strip, whose tiles are in order of height.
fn columns_starting(strip: [Tile], tolerance: Int) -> Size {
  highest = strip.filter(tile => tile.rect.top - strip[0].rect.top < tolerance)
  merged(highest.map(across)).size
}

// Whether the strip is a single row far above or below all the rest, as a dateline or a footnote
// is.
fn is_outlier(strips: [List<Tile>], at: Size, body: Int) -> Bool {
  if strips.size < 2 or 0 < at < strips.size - 1 { return false }
  if not strips[at].all(tile => tile.is_one_row and not tile.is_heading) { return false }

  upper = max(at - 1, 0)
  bottom = geometry.bounds(strips[upper], tile => tile.rect).bottom
  strips[upper + 1][0].rect.top - bottom > 2 * body
}

// Whether the top or bottom strip has a jump line that's for just its own column. It is if reading
// it first or last would carry it past another story.
fn jump_stays_in_column(strips: [List<Tile>], at: Size, above: read Section?, body: Int) -> Bool {
  if strips.size < 2 or 0 < at < strips.size - 1 { return false }

  jumps = strips[at].filter(tile => tile.has_jump)
  rect = jumps.first()?.rect else return false
  passed = match above {
    some(section) => section.tiles.filter(tile => tile.rect.left >= rect.right)
    none => strips[1].filter(tile => tile.rect.right <= rect.left)
  }

  jumps.size > 1 or passed.any(tile => tile.bounds_story(body))
}
