// Finds raised marks, such as a footnote's number or the "th" of "4th". They're set aside while the
// page is analyzed, since a high box leads its row astray, and are then put back after their words.
import unicode
import ./blocks
import ./geometry { Rect }
import ./layout { Passage }
import ./lettering { Typeface }
import ./page { Page }
import ./rows { Mark }
import ./wording

const max_characters = 3

// Each map has an entry for every word that has superscripts.
pub type Superscripts {
  after: Map<Size, List<Size>> = Map(),  // their indexes, from left to right
  widths: Map<Size, Int> = Map(),        // how far they reach past the end of the word
}

pub fn Superscripts.is_empty(self) -> Bool { @after.is_empty() }

pub fn Superscripts.indexes(self) -> Set<Size> { Set.of(@after.values().flat_map(each => each)) }

fn Superscripts.add(edit self, superscript: Mark, owner: Mark) {
  @after.get_or_insert(owner.index, []).push(superscript.index)
  edit width = @widths.get_or_insert(owner.index, 0)
  width = max(width, superscript.rect.right - owner.rect.right)
}

// The rest of the page's words, each with the room that its superscripts take.
pub fn Superscripts.make_room_in(self, take marks: List<Mark>) -> List<Mark> {
  for edit mark in marks { mark.padding = @widths.get(mark.index) else continue }
  marks
}

pub fn find(page_marks: [Mark]) -> Superscripts {
  // Here a mark's index is its position in the list.
  marks = List.filled_by(page_marks.size, at => Mark { ..page_marks[at], index: at })
  by_end = marks.sorted_by(mark => mark.rect.right)
  may_be_raised = marks.map(mark => {
    mark.text.char_count() <= max_characters
      and ending_near(mark, by_end).any(word => is_against(mark.rect, word.rect))
  })

  if not may_be_raised.has(true) { return Superscripts {} }
  typeface = Typeface.of(marks, rows.chain(marks.filter(mark => not may_be_raised[mark.index])))

  // One superscript may follow another, and then belongs to the same word.
  var found = Superscripts {}, owners = marks.map(mark => mark.index)
  for mark in marks.filter(each => may_be_raised[each.index]).sorted_by(each => each.rect.left) {
    touched = ending_near(mark, by_end).filter(word => {
      is_against(mark.rect, word.rect) and is_raised(mark, marks[owners[word.index]], typeface)
    })

    before = touched.max_by(word => word.rect.left) else continue
    owners[mark.index] = owners[before.index]
    found.add(page_marks[mark.index], page_marks[owners[mark.index]])
  }

  found
}

// The words, in any row, that end within a third of the mark's height of where it starts.
fn ending_near(mark: Mark, by_end: [Mark]) -> [Mark] {
  reach = mark.rect.height() / 3
  rest = by_end[by_end.partition_point(word => word.rect.right < mark.rect.left - reach)..]
  rest[..rest.partition_point(word => word.rect.right <= mark.rect.left + reach)]
}

// On a scan, a superscript's box may be just clear of the top of short letters.
fn is_against(mark: Rect, word: Rect) -> Bool {
  word.left < mark.left and 5 * mark.distance_up_or_down(word) < mark.height()
}

fn is_raised(mark: Mark, word: Mark, typeface: Typeface) -> Bool {
  row = typeface.likely_rects[word.index]
  is_in_upper_half =
    8 * (mark.rect.bottom - row.top) > row.height() and mark.rect.middle() < row.middle()
  is_in_upper_half
    and is_small_and_high(typeface.least_rects[mark.index], row)
    and not (4 * row.height() >= 7 * typeface.body and may_adjoin_drop_capital(mark, word))
}

fn is_small_and_high(print: Rect, row: Rect) -> Bool {
  blocks.print_of(print.height(), row.height()) is :small
    and 4 * (row.bottom - print.bottom) >= row.height()
}

// The "he" of "The" is small and high beside a drop capital, but it's in its row's own print. So
// is whatever begins the next row.
fn may_adjoin_drop_capital(mark: Mark, word: Mark) -> Bool {
  is_in_later_row = mark.rect.top - word.rect.top >= mark.rect.height()
  word.makeup is not :several_letters
    and word.text.chars.get(2) is none
    and not word.text.chars.any(c => unicode.is_lower(c))
    and (is_in_later_row or mark.text.chars.any(c => unicode.is_letter(c)))
    and not wording.is_ordinal(word.text, mark.text)
}

// The passage, with each superscript just after its word.
pub fn Superscripts.put_back(self, passage: Passage, page: Page) -> Passage {
  var words = List<Size>(), unspaced = copy passage.unspaced
  for at, word in passage.words {
    words.push(word)
    for mark in @after.get(word) else continue {
      before = words[words.size - 1]
      if wording.is_ordinal(page.words[before].text, page.words[mark].text) { unspaced.add(mark) }
      words.push(mark)
    }

    // The rest of a hyphenated word isn't joined to a superscript.
    if passage.words.get(at + 1) is some(next) { _ = unspaced.swap_remove(next) }
  }

  Passage { ..passage, words, unspaced }
}
