// A page as the reading app sends it: words and their boxes, in no particular order.
import json { Json }
import ./geometry { Rect }

pub const max_page_words = 10_000
pub const max_word_size = 1_000

// The app picks the unit. A box may stick out of its page, and y grows downward.
pub type Coordinate = Int where -1_000_000 <= it <= 1_000_000
pub type Length = Int where 1 <= it <= 1_000_000

pub type WordText = Text where 1 <= it.size <= max_word_size

pub data Word { text: WordText, box: [Coordinate; 4] }
  where box[0] <= box[2] and box[1] <= box[3], "a box is [left, top, right, bottom]"

pub Word is Json

pub fn Word.rect(self) -> Rect {
  Rect { left: @box[0], top: @box[1], right: @box[2], bottom: @box[3] }
}

pub type Words = List<Word> where it.size <= max_page_words

// Everywhere else, a word is named by its index in `words`.
pub data Page { width: Length, height: Length, words: Words }

pub fn Page.text_size(self) -> Int { @words.sum(word => word.text.size) }

// How far from the top or bottom edge the page's headers and footers may reach.
pub fn Page.margin(self) -> Int { @height / 8 }
