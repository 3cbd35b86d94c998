// Finds superscripts, such as a footnote's number or the "th" of "4th". They're set aside while the
// page is analyzed, since a high box leads its row astray, and are then put back after their words.
import unicode
import ./geometry { Rect }
import ./layout { Passage }
import ./lettering { Typeface }
import ./page { Page }
import ./placed_words { PlacedWord }
import ./print_sizes
import ./rows
import ./wording

const max_characters = 3

// Each map has an entry for every word that has superscripts.
pub type Superscripts {
  after: Map<Size, List<Size>> = Map(),  // their indexes, from left to right
  widths: Map<Size, Int> = Map(),        // how far they reach past the end of the word
}

pub fn Superscripts.is_empty(self) -> Bool { @after.is_empty() }

pub fn Superscripts.indexes(self) -> Set<Size> { Set.of(@after.values().flat_map(each => each)) }

fn Superscripts.add(edit self, superscript: PlacedWord, owner: PlacedWord) {
  @after.get_or_insert(owner.index, []).push(superscript.index)
  edit width = @widths.get_or_insert(owner.index, 0)
  width = max(width, superscript.rect.right - owner.rect.right)
}

// The rest of the page's words, each with the room that its superscripts take.
pub fn Superscripts.make_room_in(self, take words: List<PlacedWord>) -> List<PlacedWord> {
  for edit word in words {
    word.superscript_width = @widths.get(word.index) else continue
  }

  words
}

// A word's box, and its position in the list that's being searched.
data Spot { position: Size, rect: Rect }

pub fn find(words: [PlacedWord]) -> Superscripts {
  spots = List.filled_by(words.size, position => Spot { position, rect: words[position].rect })
  by_end = spots.sorted_by(spot => spot.rect.right)
  may_be_raised = words.map(word => {
    word.text.char_count() <= max_characters
      and ending_near(word.rect, by_end).any(other => is_against(word.rect, other.rect))
  })

  if not may_be_raised.has(true) { return Superscripts {} }

  ordinary = spots.filter(spot => not may_be_raised[spot.position])
  typeface = Typeface.of(words, rows.chain(ordinary.map(spot => words[spot.position])))

  // One superscript may follow another, and then belongs to the same word.
  var found = Superscripts {}, owners = spots.map(spot => spot.position)
  suspects = spots.filter(spot => may_be_raised[spot.position]).sorted_by(spot => spot.rect.left)
  for Spot { position, rect } in suspects {
    touched = ending_near(rect, by_end).filter(other => {
      is_against(rect, other.rect) and is_raised(words, position, owners[other.position], typeface)
    })

    before = touched.max_by(other => other.rect.left) else continue
    owners[position] = owners[before.position]
    found.add(words[position], words[owners[position]])
  }

  found
}

// The words, in any row, that end within a third of the box's height of where it starts.
fn ending_near(rect: Rect, by_end: [Spot]) -> [Spot] {
  reach = rect.height() / 3
  rest = by_end[by_end.partition_point(word => word.rect.right < rect.left - reach)..]
  rest[..rest.partition_point(word => word.rect.right <= rect.left + reach)]
}

// On a scan, a superscript's box may be just clear of the top of short letters.
fn is_against(suspect: Rect, word: Rect) -> Bool {
  word.left < suspect.left and 5 * suspect.distance_up_or_down(word) < suspect.height()
}

// `suspect` and `owner` are positions in `words`.
fn is_raised(words: [PlacedWord], suspect: Size, owner: Size, typeface: Typeface) -> Bool {
  (rect, row) = (words[suspect].rect, typeface.likely_rects[owner])
  is_in_upper_half = 8 * (rect.bottom - row.top) > row.height() and rect.middle() < row.middle()
  is_in_upper_half
    and is_small_and_high(typeface.least_rects[suspect], row)
    and not (print_sizes.may_be_drop_capital(row.height(), typeface.body)
      and may_adjoin_drop_capital(words[suspect], words[owner]))
}

fn is_small_and_high(print: Rect, row: Rect) -> Bool {
  print_sizes.is_small(print.height(), row.height())
    and 4 * (row.bottom - print.bottom) >= row.height()
}

// The "he" of "The" is small and high beside a drop capital, but it's in its row's own print. So
// is whatever begins the next row.
fn may_adjoin_drop_capital(suspect: PlacedWord, word: PlacedWord) -> Bool {
  is_in_later_row = suspect.rect.top - word.rect.top >= suspect.rect.height()
  word.makeup is not :several_letters
    and word.text.chars.get(2) is none
    and not word.text.chars.any(c => unicode.is_lower(c))
    and (is_in_later_row or suspect.text.chars.any(c => unicode.is_letter(c)))
    and not wording.is_ordinal(word.text, suspect.text)
}

// The passage, with each superscript just after its word.
pub fn Superscripts.put_back(self, passage: Passage, page: Page) -> Passage {
  var words = List<Size>(), unspaced = copy passage.unspaced
  for at, word in passage.words {
    words.push(word)
    for raised in @after.get(word) else continue {
      before = words[words.size - 1]
      if wording.is_ordinal(page.words[before].text, page.words[raised].text) {
        unspaced.add(raised)
      }

      words.push(raised)
    }

    // The rest of a hyphenated word isn't joined to a superscript.
    if passage.words.get(at + 1) is some(next) { _ = unspaced.swap_remove(next) }
  }

  Passage { ..passage, words, unspaced }
}
