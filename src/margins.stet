// Finds headers, footers and page numbers: what's in a page's top and bottom margins, and isn't
// part of its stories.
import unicode
import ./blocks { Block }
import ./geometry { Rect }
import ./layout { Label }
import ./page { Page }
import ./print_sizes
import ./repeated_headlines
import ./rows { Row }
import ./sifting { Sifted }
import ./survey { Survey }

// How many pages to compare on each side. Left and right pages often have different headers.
pub const reach = 2

// How many sightings of one shape are kept from a page. More than that are a table, and would be
// slow to compare.
const max_alike = 32

// Page `number` of the document, which is `offset` pages later than the one being analyzed.
pub data Neighbor { page: read Page, number: Int, offset: Int }

type Edge = top | bottom

// A row's text in lower case, without its spaces, and with # in place of each of its `numbers`.
data Pattern { shape: Text, numbers: List<Int> }

// A row in a margin. `depth` is the distance from the page's edge to the row's middle.
data Sighting {
  pattern: Pattern,
  words: List<Size>,
  edge: Edge,
  depth: Int,
  height: Int,
  offset: Int,
}

fn Sighting.of(row: Row, page: Page, offset: Int) -> Sighting? {
  edge = try edge_at(page, row.rect)
  Sighting {
    pattern: pattern_of(row),
    words: row.indexes(),
    edge,
    depth: depth_of(page, edge, row.rect),
    height: row.rect.height(),
    offset,
  }
}

// Where a run of words is cut into rows depends on the text around it, so it's also given whole.
fn sightings_on(page: Page, offset: Int) -> List<Sighting> {
  words = Sifted.of(page).words.filter(word => edge_at(page, word.rect) is not none)
  margin_rows = rows.find(words) + rows.chain(words).map(run => Row.of(run))
  margin_rows.filter_map(row => Sighting.of(row, page, offset))
}

// A word is repeated if a neighbor has the same row, at about the same height and size.
pub type Margins {
  numbers: List<Rect>,           // the page's rows that have the form of a page number
  unchanged: Set<Size> = Set(),  // the words that are repeated exactly
  counting: Set<Size> = Set(),   // those too, and any whose row's numbers count up with the pages
  headline: Set<Size> = Set(),   // the words that are repeated only as a continued story's headline
}

pub fn Margins.new(page: Page, survey: Survey, neighbors: [Neighbor]) -> Margins {
  var found = Margins { numbers: survey.rows.filter(could_number_page).map(row => row.rect) }
  seen_on = neighbors.map(sightings_by_shape)
  if seen_on.all(by_shape => by_shape.is_empty()) { return found }

  own = sightings_on(page, 0)
  title_words = Set.of(repeated_headlines.title_rows(survey).flat_map(row => row.indexes()))
  for at, neighbor in neighbors {
    unchanged = repeated_words(own, seen_on[at], (numbers, seen) => seen.pattern.numbers == numbers)
    counting = repeated_words(own, seen_on[at], counts_up)
    is_in_doubt = counting.difference(found.unchanged).has_any(title_words)
    headline = if is_in_doubt {
      repeated_headlines.shared_words(page, survey, neighbor)
    } else {
      Set<Size>()
    }

    found.unchanged.add_all(unchanged.difference(headline))
    found.counting.add_all(counting.difference(headline))
    found.headline.add_all(unchanged.intersection(headline))
  }

  found.headline = found.headline.difference(found.unchanged)
  found
}

fn sightings_by_shape(neighbor: Neighbor) -> Map<Text, List<Sighting>> {
  outermost_first = sightings_on(neighbor.page, neighbor.offset).sorted_by(seen => seen.depth)
  outermost_first.group_by(seen => seen.pattern.shape)
}

// The words of the page's `own` sightings that a neighbor has too, with numbers that `agree`.
fn repeated_words(
  own: [Sighting],
  by_shape: Map<Text, List<Sighting>>,
  agree: fn([Int], Sighting) -> Bool,
) -> Set<Size> {
  var words = Set<Size>()
  for row in own {
    alike = (by_shape.get(row.pattern.shape) else continue).first_items(max_alike)
    if alike.any(seen => is_placed_alike(row, seen) and agree(row.pattern.numbers, seen)) {
      words.extend(row.words)
    }
  }

  words
}

pub fn hold(page: Page, rect: Rect) -> Bool { edge_at(page, rect) is not none }

// The margin that holds all of `rect`, if one does.
fn edge_at(page: Page, rect: Rect) -> Edge? {
  if rect.bottom <= page.margin() { return :top }
  if rect.top >= page.height - page.margin() { :bottom } else { none }
}

fn depth_of(page: Page, edge: Edge, rect: Rect) -> Int {
  match edge {
    :top => rect.middle()
    :bottom => page.height - rect.middle()
  }
}

const digits = ascii_set("0123456789")

fn pattern_of(row: Row) -> Pattern {
  text = unicode.fold_simple(row.text())
  var shape = List<u8>(), numbers = List<Int>(), at = 0
  while at < text.size {
    end = text.bytes.skip(at, digits)
    if end - at <= 9 and text.bytes[at..end].to_int() is some(number) {
      shape.push('#')
      numbers.push(number)
    } else if text[at] != ' ' {
      shape.extend(text.bytes[at..max(end, at + 1)])
    }

    at = max(end, at + 1)
  }

  Pattern { shape: shape.utf8_lossy(), numbers }
}

// Cuts a block in a margin after any onward line and before any return line. What lies beyond them
// isn't their story's, and may be a header or a footer.
pub fn split_at_jumps(take block: Block, page: Page) -> List<Block> {
  if edge_at(page, geometry.bounds(block.rows, row => row.tight_rect())) is none { return [block] }

  var parts = List<Block>(), start = 0
  for at in 1..block.rows.size {
    follows_onward_line = block.rows[at - 1].jump()?.is_onward() == true
    if follows_onward_line or block.rows[at].is_return_line() {
      parts.push(block.with_rows(block.rows[start..at]))
      start = at
    }
  }

  parts + [block.with_rows(block.rows[start..])]
}

// Parts a repeated headline from a running header that touches it in the same print.
pub fn Margins.split_off_headline(self, take block: Block) -> List<Block> {
  if not block.rows.any(row => @headline.has(row.words[0].index)) { return [block] }

  block.rows
    .chunks_by(row => row.words.all(word => @unchanged.has(word.index)))
    .map(run => block.with_rows(run))
}

// The label for a block that belongs to the margin, or none for one that's part of the text.
pub fn Margins.label_for(
  self,
  block: Block,
  page_blocks: [Block],
  page: Page,
  body: Int,
) -> Label? {
  edge = try edge_at(page, geometry.bounds(block.rows, row => row.tight_rect()))

  // A margin's rows are judged by their boxes as they were sent, as its neighbors' are.
  is_large = block.print is :large
    and block.rows.any(row => print_sizes.is_large(row.tight_rect().height(), body))
  if not is_large and @is_page_number(block, page_blocks, page, edge) { return :page_number }

  // In large print, "Chapter 1" and "Chapter 2" are headings.
  repeated = if is_large { @unchanged } else { @counting }
  if not block.rows.all(row => row.words.all(word => repeated.has(word.index))) { return none }
  match edge {
    :top => :header
    :bottom => :footer
  }
}

const page_number_shapes: List<Text> = [
  "#", "-#-", "–#–", "p.#", "page#", "page#of#", "#of#", "#/#",
]

// A page number needn't be repeated, but nothing is nearer to the edge. One with another number
// just above or below it is part of a table.
fn Margins.is_page_number(
  self,
  block: Block,
  page_blocks: [Block],
  page: Page,
  edge: Edge,
) -> Bool {
  [row] = block.rows else return false
  depth = depth_of(page, edge, row.rect)
  could_number_page(row)
    and page_blocks.all(other => depth_of(page, edge, other.rect) >= depth - 2 * row.rect.height())
    and not @numbers.any(other => row.rect.is_stacked_with(other))
}

// Whether the row has the form of a page number. A year doesn't.
fn could_number_page(row: Row) -> Bool {
  pattern = pattern_of(row)
  page_number_shapes.has(pattern.shape)
    and not pattern.numbers.is_empty()
    and pattern.numbers.all(number => number < 1_000)
}

fn is_placed_alike(own: Sighting, seen: Sighting) -> Bool {
  seen.edge == own.edge
    and (seen.depth - own.depth).abs() <= 2 * own.height
    and print_sizes.may_be_one_heading(seen.height, own.height)
}

fn counts_up(numbers: [Int], seen: Sighting) -> Bool {
  others = seen.pattern.numbers
  others.size == numbers.size and every at in 0..numbers.size {
    others[at] == numbers[at] or others[at] == numbers[at] + seen.offset
  }
}
