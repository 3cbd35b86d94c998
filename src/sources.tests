// Analyzes a made-up page, and gives its passages in the forms that tests compare. The page may be
// read just as it was set, or as it would come from a scanner.
import random { Rng }
import ./analysis
import ./layout { Label }
import ./margins { Neighbor }
import ./page { Page }
import ./protocol { Item }
import ./typeset { Font, Sheet }

// The passages of the reading order, and then those of the side list.
pub fn passages(page: Page, neighbors: [Neighbor] = []) -> List<Item> {
  found = analysis.analyze(page, neighbors)
  protocol.items_in(page, found.order + found.side)
}

pub fn reading_order(page: Page, neighbors: [Neighbor] = []) -> List<Item> {
  passages(page, neighbors).filter(item => not item.label.is_side)
}

pub fn side_list(page: Page, neighbors: [Neighbor] = []) -> List<Item> {
  passages(page, neighbors).filter(item => item.label.is_side)
}

// Each passage's label and text, such as "heading: Garden news".
pub fn describe(items: [Item]) -> List<Text> { items.map(item => "{item.label.name}: {item.text}") }

// Describes all the passages that the sheet has on a letter-size page.
pub fn outline(sheet: Sheet) -> List<Text> { describe(passages(sheet.letter_page())) }

// The first word of each passage. Those of the side list are in parentheses.
pub fn openings(page: Page) -> Text {
  words = passages(page).map(item => {
    word = page.words[item.words[0]].text
    if item.label.is_side { "({word})" } else { word }
  })

  words.join(" ")
}

// Each passage's label.
pub fn labels_on(sheet: Sheet) -> List<Label> { passages(sheet.page()).map(item => item.label) }

// Each passage's label and words.
pub fn read(sheet: Sheet) -> List<(Label, List<Size>)> {
  passages(sheet.page()).map(item => (item.label, item.words))
}

// How a page's boxes are sent: as a PDF has them, or from a scan in some font.
pub data Source { font: Font?, degrees: F64 }

pub fn Source.drawn(edit rng: Rng) -> Source {
  font = ([typeset.plain_font] + typeset.real_fonts).get(rng.below(8))
  Source { font, degrees: if font is none { 0.0 } else { F64(rng.below(5) - 2) } }
}

// Each passage's label and words, when the sheet comes from this source.
pub fn Source.read(self, sheet: Sheet) -> List<(Label, List<Size>)> {
  level = if @font is some(font) { sheet.scanned(font) } else { sheet }
  read(level.tilted(@degrees))
}
