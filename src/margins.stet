// Finds headers, footers and page numbers: what's in a page's top and bottom margins, and isn't
// part of its stories.
import unicode
import ./blocks { Block }
import ./geometry { Rect }
import ./layout { Label }
import ./page { Page }
import ./rows { Row }
import ./tilt

// How many pages to compare on each side. Left and right pages often have different headers.
pub const reach = 2

// Another page of the document, which is `offset` pages later than the one being analyzed.
pub data Neighbor { page: read Page, offset: Int }

type Edge = top | bottom

// A row's text in lower case, without its spaces, and with # in place of each of its `numbers`.
data Pattern { shape: Text, numbers: List<Int> }

// A row in a margin. `depth` is the distance from the page's edge to the row's middle.
data Sighting { edge: Edge, depth: Int, height: Int, numbers: List<Int>, offset: Int }

// The rows in the margins of a page's neighbors, by their shapes.
pub type Margins { sightings: Map<Text, List<Sighting>> }

pub fn Margins.new(neighbors: [Neighbor]) -> Margins {
  var sightings = Map<Text, List<Sighting>>()
  for neighbor in neighbors {
    marks =
      tilt.straightened(neighbor.page).filter(mark => edge_at(neighbor.page, mark.rect) is not none)
    for row in rows.find(marks) {
      edge = edge_at(neighbor.page, row.tight_rect()) else continue
      Pattern { shape, numbers } = pattern_of(row)
      depth = depth_of(neighbor.page, edge, row.tight_rect())
      sighting = Sighting {
        edge,
        depth,
        height: row.tight_rect().height(),
        numbers,
        offset: neighbor.offset,
      }

      sightings.get_or_insert(shape, []).push(sighting)
    }
  }

  Margins { sightings }
}

// The margin that holds all of `rect`, if one does.
fn edge_at(page: Page, rect: Rect) -> Edge? {
  if rect.bottom <= page.margin() { return :top }
  if rect.top >= page.height - page.margin() { :bottom } else { none }
}

fn depth_of(page: Page, edge: Edge, rect: Rect) -> Int {
  match edge {
    :top => rect.middle()
    :bottom => page.height - rect.middle()
  }
}

const digits = ascii_set("0123456789")

fn pattern_of(row: Row) -> Pattern {
  text = unicode.fold_simple(row.text())
  var shape = List<u8>(), numbers = List<Int>(), at = 0
  while at < text.size {
    end = text.bytes.skip(at, digits)
    if end - at <= 9 and text.bytes[at..end].to_int() is some(number) {
      shape.push('#')
      numbers.push(number)
    } else if text[at] != ' ' {
      shape.extend(text.bytes[at..max(end, at + 1)])
    }

    at = max(end, at + 1)
  }

  Pattern { shape: shape.utf8_lossy(), numbers }
}

// The label for a block that belongs to the margin, or none for one that's part of the text.
pub fn Margins.label_for(
  self,
  block: Block,
  page_blocks: [Block],
  page: Page,
  body: Int,
) -> Label? {
  edge = try edge_at(page, geometry.bounds(block.rows, row => row.tight_rect()))

  // A margin's rows are judged by their boxes as they were sent, as its neighbors' are.
  is_large = block.print is :large
    and block.rows.any(row => blocks.print_of(row.tight_rect().height(), body) is :large)
  if not is_large and is_page_number(block, page_blocks, page, edge) { return :page_number }
  if not block.rows.all(row => @is_repeated(row, page, edge, is_large)) { return none }
  match edge {
    :top => :header
    :bottom => :footer
  }
}

const page_number_shapes: List<Text> = [
  "#", "-#-", "–#–", "p.#", "page#", "page#of#", "#of#", "#/#",
]

// A page number needn't be repeated, but nothing is nearer to the edge. A year isn't one.
fn is_page_number(block: Block, page_blocks: [Block], page: Page, edge: Edge) -> Bool {
  [row] = block.rows else return false
  pattern = pattern_of(row)
  depth = depth_of(page, edge, row.rect)
  page_number_shapes.has(pattern.shape)
    and not pattern.numbers.is_empty()
    and pattern.numbers.all(number => number < 1_000)
    and page_blocks.all(other => depth_of(page, edge, other.rect) >= depth - 2 * row.rect.height())
}

// Whether a neighbor has the same text at about the same height and size. A number may count up
// with the pages, except in large print, where "Chapter 1" and "Chapter 2" are headings.
fn Margins.is_repeated(self, row: Row, page: Page, edge: Edge, is_large: Bool) -> Bool {
  Pattern { shape, numbers } = pattern_of(row)
  height = row.tight_rect().height()
  depth = depth_of(page, edge, row.tight_rect())
  (@sightings.get(shape) else return false).any(seen => {
    seen.edge == edge
      and (seen.depth - depth).abs() <= 2 * height
      and 3 * (seen.height - height).abs() <= min(seen.height, height)
      and (seen.numbers == numbers or (not is_large and counts_up(numbers, seen)))
  })
}

fn counts_up(numbers: [Int], seen: Sighting) -> Bool {
  seen.numbers.size == numbers.size and every at in 0..numbers.size {
    seen.numbers[at] == numbers[at] or seen.numbers[at] == numbers[at] + seen.offset
  }
}
