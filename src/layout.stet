// A page once it's been analyzed. However the analysis guesses, a Layout has each word just once.
import json { Json }
import unicode
import ./jumps { Jump }
import ./page { Page }
import ./pieces { Piece }
import ./wording

pub table Label | is_side: Bool {
  body          | false
  heading       | false
  jump          | false
  caption       | true
  pull_quote    | true
  header        | true
  footer        | true
  page_number   | true
  stray         | true
}

pub Label is Json

// A paragraph, heading, jump line or side item: words that are read straight through, in one
// column. Those that are `unspaced` are the rest of the word before them.
pub data Passage {
  label: Label,
  words: List<Size>,
  unspaced: Set<Size> = Set(),
  can_start_story: Bool = false,  // Its print is large enough, if it's a heading.
  jump: Jump? = none,
}

// One word in its place. Words of the same passage have the same `passage`, and no others do.
// `width` is in characters, of which a wide one such as 本 counts as two. `space` is how many
// spaces separate it from the word before, when they're on one line.
pub data Entry {
  word: Size,
  passage: Size,
  label: Label,
  width: Size,
  space: Space = 1,
  part: Part = :other,
}

// After a first half, which ends with the printer's hyphen, the next entry is more of the same
// word. So it is after a drop capital.
pub type Part = first_half | drop_capital | other

// The width that's saved when the next entry is shown on the same line.
pub fn Entry.hyphen_width(self) -> Int {
  if @part is :first_half { 1 } else { 0 }
}

pub type Space = Int where 0 <= it <= 1

// A page's reading order, or its side list.
pub type Track = order | side

pub type Layout {
  pub readonly word_count: Size,
  pub readonly order: List<Entry>,
  pub readonly side: List<Entry>,
  pub readonly pieces: List<Piece>,  // of the reading order
}
  // Every word is in the reading order or in the side list, exactly once, and nothing else is.
  claim every word in 0..@word_count { times_in(@order, word) + times_in(@side, word) == 1 }
  claim every entry in @order { entry.word < @word_count and not entry.label.is_side }
  claim every entry in @side { entry.word < @word_count and entry.label.is_side }
  // Each entry of the reading order is in just one piece.
  claim pieces.cover(@pieces, @order.size)
  // A broken word's halves are in one passage, with no space between them.
  claim are_halves_joined(@order) and are_halves_joined(@side)

spec fn are_halves_joined(entries: [Entry]) -> Bool {
  every at, entry in entries {
    entry.part is not :first_half
      or (entries.get(at + 1) is some(next) and next.passage == entry.passage and next.space == 0)
  }
}

spec fn times_in(entries: [Entry], word: Int) -> Int { entries.count(entry => entry.word == word) }

// Whether this is a layout of the page: it has as many words, and has each one's true width.
// Each first half has a hyphen to lose.
pub spec fn Layout.is_of(self, page: Page) -> Bool {
  @word_count == page.words.size and are_measured(@order, page) and are_measured(@side, page)
}

pub spec fn are_measured(entries: [Entry], page: Page) -> Bool {
  every entry in entries {
    page.words.get(entry.word) is some(word)
      and entry.width == unicode.display_width(word.text)
      and (entry.part is not :first_half
        or wording.lacks_only_hyphen(wording.without_hyphen(word.text), word.text))
  }
}

pub fn Layout.entries(self, track: Track) -> [Entry] {
  match track {
    :order => @order
    :side => @side
  }
}

// The claims about streams share `entries` with their code, so they can't tell if it's wrong.
claim every layout: Layout {
  layout.entries(:order) == layout.order and layout.entries(:side) == layout.side
}

// Which track a word is in, and where.
pub fn Layout.find(self, word: Int) -> (Track, Size)? {
  claim (result is not none) == (0 <= word < @word_count)
  claim if result is some((track, at)) {
    at < @entries(track).size and @entries(track)[at].word == word
  }

  if @order.find_where(entry => entry.word == word) is some(at) { return (:order, at) }
  if @side.find_where(entry => entry.word == word) is some(at) { return (:side, at) }
  none
}

spec fn is_from(entry: Entry, passages: [Passage]) -> Bool {
  entry.passage < passages.size
    and passages[entry.passage].words.has(entry.word)
    and passages[entry.passage].label == entry.label
}

// The words of the passages that belong in the side list, or of those that don't, in turn.
spec fn words_in(passages: [Passage], is_side: Bool) -> [Size] {
  passages.flat_map(passage => if passage.label.is_side == is_side { passage.words } else { [] })
}

spec fn has_each_once(words: [Size], word_count: Int) -> Bool {
  (every word in words { word < word_count })
    and (every word in 0..word_count { words.count(each => each == word) == 1 })
}

proof fn tracks_share(passages: [Passage], word: Int) {
  claim words_in(passages, is_side: false).count(each => each == word)
      + words_in(passages, is_side: true).count(each => each == word)
    == passages.flat_map(passage => passage.words).count(each => each == word)

  if passages.size > 0 { tracks_share(passages[..passages.size - 1], word) }
}

pub fn Layout.of(page: Page, passages: [Passage]) -> Layout? {
  // Passages are accepted just when they have each of the page's words exactly once.
  claim (result is not none)
    == has_each_once(passages.flat_map(passage => passage.words), page.words.size)
  claim if result is some(layout) { layout.is_of(page) }

  // Each track keeps the order of its passages, and of the words in them.
  claim if result is some(layout) {
    layout.order.map(entry => entry.word) == words_in(passages, is_side: false)
      and layout.side.map(entry => entry.word) == words_in(passages, is_side: true)
  }

  // An entry has its passage's label, and its number, which keeps a line inside one passage.
  claim if result is some(layout) {
    (every entry in layout.order { is_from(entry, passages) })
      and (every entry in layout.side { is_from(entry, passages) })
  }

  var order = List<Entry>(), side = List<Entry>()
  for number, passage in passages {
    invariant order.map(entry => entry.word) == words_in(passages[..number], is_side: false)
    invariant side.map(entry => entry.word) == words_in(passages[..number], is_side: true)

    entries = try entries_for(page, passage, number)
    if passage.label.is_side { side.append(entries) } else { order.append(entries) }
  }

  word_count = page.words.size
  spec all_words = passages.flat_map(passage => passage.words)
  prove every word in 0..word_count {
    times_in(order, word) + times_in(side, word) == all_words.count(each => each == word)
  } by {
    tracks_share(passages, word)
    prove times_in(order, word) == order.map(entry => entry.word).count(each => each == word)
    prove times_in(side, word) == side.map(entry => entry.word).count(each => each == word)
  }

  in_order = try tally(order, word_count)
  in_side = try tally(side, word_count)
  for word in 0..word_count {
    if in_order[word] + in_side[word] != 1 { return none }
  }

  Layout { word_count, pieces: pieces.cut(order, passages), order, side }
}

fn entries_for(page: Page, passage: Passage, number: Size) -> List<Entry>? {
  claim (result is not none) == every word in passage.words { word < page.words.size }
  claim if result is some(entries) { entries.map(entry => entry.word) == passage.words }
  claim if result is some(entries) { are_measured(entries, page) and are_halves_joined(entries) }
  claim if result is some(entries) {
    every entry in entries {
      entry.label == passage.label and entry.passage == number and passage.words.has(entry.word)
    }
  }

  var entries = List<Entry>()
  for at, word in passage.words {
    sent = try page.words.get(word)
    width = unicode.display_width(sent.text)
    space: Space = if passage.unspaced.has(word) { 0 } else { 1 }
    part = part_at(page, passage, at)
    entries.push(Entry { word, passage: number, label: passage.label, width, space, part })
  }

  entries
}

// A word that follows a hyphen is unspaced only if the hyphen ended its row.
fn part_at(page: Page, passage: Passage, at: Size) -> Part {
  next = passage.words.get(at + 1) else return :other
  if not passage.unspaced.has(next) { return :other }

  (first, second) = (page.words[passage.words[at]].text, page.words[next].text)
  if wording.is_broken(first, second) { return :first_half }
  if wording.is_first_letter(first) { :drop_capital } else { :other }
}

// How often each word occurs, or none if an entry names a word that isn't on the page.
fn tally(entries: [Entry], word_count: Size) -> List<Int>? {
  claim if result is some(times) {
    times.size == word_count
      and every word in 0..word_count { times[word] == times_in(entries, word) }
  }

  claim (result is not none) == every entry in entries { entry.word < word_count }

  var times = List.filled(word_count, 0)
  for entry in entries {
    if entry.word >= word_count { return none }
    times[entry.word] += 1
  }

  times
}
