// A page's words as the analysis sees them: where each one stands, and what its text suggests.
import unicode
import ./geometry { Rect }
import ./page { Page }
import ./print_sizes
import ./wording

// What a word is made of. This is worked out once, since a word may be compared with every other.
pub type Makeup = punctuation | several_letters | other

fn makeup_of(text: Str, letter_count: Size) -> Makeup {
  if text.chars.all(c => unicode.is_punctuation_or_symbol(c)) { return :punctuation }
  if letter_count > 1 { :several_letters } else { :other }
}

// Its `rect` starts as the box that was sent, and may then be straightened or trimmed.
pub data PlacedWord {
  index: Size,  // among the page's words, as they were sent
  text: Str,
  rect: Rect,
  makeup: Makeup,
  may_mark_item: Bool,  // It could be a list's bullet or number.
  has_stop: Bool,       // Two spaces may follow it.
  has_letter_or_digit: Bool,
  letter_count: Size,

  // The room that its row makes for its superscripts.
  superscript_width: Int = 0,

  // The width of the second space, if it ends a sentence and two follow it.
  second_space: Int = 0,

  // Its box was as tall as a drop capital's until it was trimmed to its row. A first capital is
  // joined to the rest of its word because of that height, which `rect` no longer shows.
  had_drop_capital_height: Bool = false,
}

// The room after its box that doesn't count as part of the next gap.
pub fn PlacedWord.padding(self) -> Int { @superscript_width + @second_space }

// Its box, with its padding.
pub fn PlacedWord.extent(self) -> Rect { Rect { ..@rect, right: @rect.right + @padding() } }

pub fn PlacedWord.is_bullet(self) -> Bool { @may_mark_item and not @has_letter_or_digit }

// Whether the word is in much smaller print than `other`. Punctuation is small in any print.
pub fn PlacedWord.is_dwarfed_by(self, other: Rect) -> Bool {
  print_sizes.dwarfs(other.height(), @rect.height()) and not @is_punctuation_beside(other)
}

pub fn PlacedWord.is_punctuation_beside(self, other: Rect) -> Bool {
  @makeup is :punctuation and print_sizes.may_hug_punctuation(@rect.height(), other.height())
}

pub fn on(page: Page) -> List<PlacedWord> {
  List.filled_by(page.words.size, index => {
    word = page.words[index]
    letter_count = word.text.chars.filter(c => unicode.is_letter(c)).size
    PlacedWord {
      index,
      text: word.text,
      rect: word.rect(),
      makeup: makeup_of(word.text, letter_count),
      may_mark_item: wording.may_be_list_marker(word.text),
      has_stop: wording.ends_with_stop(word.text),
      has_letter_or_digit: word.text.chars.any(c => wording.is_letter_or_digit(c)),
      letter_count,
    }
  })
}

// The width of each gap in a run of words that go from left to right.
pub fn gaps_in(run: [PlacedWord]) -> List<Int> {
  List.filled_by(max(run.size - 1, 0), at => run[at + 1].rect.left - run[at].extent().right)
}

// The gaps just before and after the one `at` this position.
pub fn gaps_beside(gaps: [Int], at: Size) -> List<Int> {
  [at - 1, at + 1].filter_map(beside => gaps.get(beside))
}
