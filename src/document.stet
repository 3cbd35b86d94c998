// The pages that one connection has sent, and the layouts of those that have been analyzed.
import ./contents { Contents, PieceId }
import ./layout { Entry, Layout, Track }
import ./margins { Neighbor }
import ./page { Page }
import ./pieces { Piece }
import ./refusal { Refusal }

pub const max_pages = 2_000
const max_words = 500_000
const max_text_size = 16 << 20

// Of a connection's memory, `config.has_memory_for_growth` counts only what's in a Frozen.
pub type Document {
  pub readonly pages: List<Frozen<Page>> = [],
  pub readonly layouts: List<Frozen<Layout>?> = [],
  pub readonly contents: Contents = Contents(),  // It has only as many pages as have been needed.
  pub readonly has_ended: Bool = false,
  word_count: Int = 0,
  text_size: Int = 0,
}
  // A page's layout accounts for all of that page's words, and has their true widths.
  claim @layouts.size == @pages.size
  claim every at in 0..@pages.size {
    if @layouts[at] is some(layout) { layout.is_of(@pages[at]) }
  }
  // Each piece of a page that's in the contents has a story.
  claim @contents.pages.size <= @pages.size
  claim every at, stories in @contents.pages {
    @layouts[at] is some(layout) and layout.pieces.size == stories.size
  }
  // Once a page has a layout it never changes, so a word that's been read can't move elsewhere.
  // Nor can a piece move to another story.
  claim every method { @keeps(old self) }

// Whether this has all the pages, layouts and stories that `earlier` had, just as they were.
pub spec fn Document.keeps(self, earlier: Document) -> Bool {
  @contents.pages.size >= earlier.contents.pages.size
    and (every at, stories in earlier.contents.pages { identical(@contents.pages[at], stories) })
    and @layouts.size >= earlier.layouts.size
    and every at in 0..earlier.layouts.size {
      identical(@pages[at], earlier.pages[at])
        and (earlier.layouts[at] is none or identical(@layouts[at], earlier.layouts[at]))
    }
}

pub fn Document.new() -> Document { Document {} }

// Adds the next page. The app numbers it, from 1, so that a refused page can't shift the others.
pub fn Document.add(edit self, number: Int, take page: Page) {
  claim if succeeds {
    number == @pages.size and identical(@pages, old @pages + [Frozen.of(page)])
  }

  claim if fails { identical(self, old self) }

  if @has_ended { fail Refusal.document_ended }
  if number != @pages.size + 1 { fail Refusal.page_out_of_turn }

  word_count = @word_count + page.words.size
  text_size = @text_size + page.text_size()
  if number > max_pages or word_count > max_words or text_size > max_text_size {
    fail Refusal.document_too_long
  }

  @word_count = word_count
  @text_size = text_size
  @pages.push(Frozen.of(page))
  @layouts.push(none)
}

pub fn Document.end(edit self) { @has_ended = true }

// The position in `pages` of the page that the app calls `number`.
pub fn Document.index_of(self, number: Int) -> Size {
  claim if succeeds { result == number - 1 and result < @pages.size }

  if not 1 <= number <= @pages.size { fail Refusal.no_such_page }
  number - 1
}

// The pages that this one's margins are compared with, as far as they've been sent.
pub fn Document.neighbors(self, index: Size) -> List<Neighbor> {
  var found = List<Neighbor>()
  for other in max(index - margins.reach, 0)..min(index + margins.reach + 1, @pages.size) {
    if other != index {
      found.push(Neighbor { page: @pages[other], number: other + 1, offset: other - index })
    }
  }

  found
}

// The first page that hasn't been analyzed, if all of its neighbors have come.
pub fn Document.next_to_analyze(self) -> Size? {
  index = try @layouts.find_where(layout => layout is none)
  if @has_ended or index + margins.reach < @pages.size { index } else { none }
}

pub fn Document.settle(edit self, index: Size, take layout: Layout) {
  require index < @pages.size, @layouts[index] is none
  require layout.word_count == @pages[index].words.size
  proved require layout.is_of(@pages[index])

  @layouts[index] = Frozen.of(layout)
}

// Adds the next page to the contents. `picks` has what each of its pieces would continue.
pub fn Document.join(edit self, picks: [PieceId?]) {
  require picks.size == @layout(@contents.pages.size).pieces.size

  @contents.add_page(picks)
}

pub fn Document.is_analyzed(self, index: Size) -> Bool {
  index < @layouts.size and @layouts[index] is not none
}

// The layout of a page that's been analyzed.
pub fn Document.layout(self, index: Size) -> read Layout {
  @layouts[index] else panic("the page hasn't been analyzed")
}

pub fn Document.entries(self, index: Size, track: Track) -> [Entry] {
  @layout(index).entries(track)
}

pub fn Document.piece(self, id: PieceId) -> read Piece { @layout(id.page).pieces[id.index] }

// Whether the piece has all of its page's entries from `start` up to `end`.
pub spec fn Document.holds(self, id: PieceId, start: Int, end: Int) -> Bool {
  some(some(layout)) = @layouts.get(id.page) else return false
  layout.pieces.get(id.index) is some(piece) and piece.start <= start and end <= piece.end
}

// Whether entry `at` of the page's reading order is in the story.
pub spec fn Document.is_in_story(self, story: PieceId, page: Size, at: Int) -> Bool {
  any index: Size {
    @holds(PieceId { page, index }, at, at + 1)
      and @contents.story_of(PieceId { page, index }) == story
  }
}

// On a page that's in the contents, every word of the reading order is in exactly one story, and
// that story starts with a piece of its own, so `Contents.stories` lists it.
pub proof fn is_in_one_story(document: Document, page: Size, at: Size) {
  require page < document.contents.pages.size, at < document.layout(page).order.size
  claim document.piece_at(page, at) is some(id)
    and document.contents.story_of(id) is some(own)
    and document.contents.story_of(own) == own
    and every story: PieceId { document.is_in_story(story, page, at) == (story == own) }
}

// The piece that has entry `at` of a page's reading order.
pub fn Document.piece_at(self, page: Size, at: Size) -> PieceId? {
  claim (result is not none) == (at < @layout(page).order.size)
  claim if result is some(id) { id.page == page and @holds(id, at, at + 1) }

  PieceId { page, index: try @layout(page).pieces.find_where(piece => at < piece.end) }
}

// The piece on `page` that's in the same story as `anchor`. A story has no more than one on a page.
pub fn Document.piece_with(self, anchor: PieceId, page: Size) -> PieceId? {
  if page == anchor.page { return anchor }

  story = try @contents.story_of(anchor)
  PieceId { page, index: try (try @contents.pages.get(page)).find(story) }
}

pub fn Document.title(self, story: PieceId) -> Text {
  @piece(story).title(@pages[story.page], @layout(story.page).order)
}
