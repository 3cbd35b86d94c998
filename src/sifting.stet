// Prepares a page's words for finding its rows. It straightens them, trims tall boxes, and sets
// aside the words that would lead a row astray.
import ./page { Page }
import ./placed_words { PlacedWord }
import ./strays
import ./superscripts { Superscripts }
import ./tall_boxes
import ./tilt

// A page's words. Its rows are made of the `words` alone.
pub data Sifted { words: List<PlacedWord>, stray_words: Set<Size>, superscripts: Superscripts }

// The rest of a page has to be read just as it would be without the words that are set aside. But
// those have a say in the page's tilt, and in which boxes are trimmed. So whenever some are found,
// the steps before are done again without them.
pub fn Sifted.of(page: Page) -> Sifted {
  // Every later step compares a word with those that are level with it.
  var words = tilt.straightened(page)

  // Stray words are known by their height, so they have to be found before any box is trimmed.
  stray_words = strays.find(words)
  if not stray_words.is_empty() { words = tilt.straightened(page, left_out: stray_words) }

  // Beside a tall box that hadn't been trimmed, a short word could pass for a superscript.
  words = tall_boxes.trimmed(words)
  raised = superscripts.find(words)
  if not raised.is_empty() {
    rest = tilt.straightened(page, left_out: stray_words.union(raised.indexes()))
    words = raised.make_room_in(tall_boxes.trimmed(rest))
  }

  Sifted { words, stray_words, superscripts: raised }
}
