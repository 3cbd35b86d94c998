// Reads a made-up page as it would come from a PDF or from a scanner, for tests.
import random { Rng }
import ./analysis
import ./layout { Label }
import ./protocol
import ./typeset { Font, Sheet }

// How a page's boxes are sent: as a PDF has them, or from a scan in some font.
pub data Source { font: Font?, degrees: F64 }

pub fn Source.drawn(edit rng: Rng) -> Source {
  font = ([typeset.plain_font] + typeset.real_fonts).get(rng.below(8))
  Source { font, degrees: if font is none { 0.0 } else { F64(rng.below(5) - 2) } }
}

// Each passage's label and words.
pub fn Source.read(self, sheet: Sheet) -> List<(Label, List<Size>)> {
  level = if @font is some(font) { sheet.scanned(font) } else { sheet }
  read(level.tilted(@degrees))
}

// The same for the boxes just as they are.
pub fn read(sheet: Sheet) -> List<(Label, List<Size>)> {
  page = sheet.page()
  found = analysis.analyze(page)
  protocol.items_in(page, found.order + found.side).map(item => (item.label, item.words))
}
