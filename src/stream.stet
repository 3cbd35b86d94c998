// A stream gives out lines on both sides of where the reader pointed, as the reader asks for them.
import json { Json }
import ./contents { PieceId }
import ./document { Document }
import ./joins
import ./layout { Track }
import ./wrap { Display }

pub type Direction = forward | back

pub Direction is Json

// The point just before entry `at`, in a track of the page whose index is `page`.
pub data Position { page: Size, at: Size }

// What a stream reads of its track.
pub type Scope =
  | pages
  | story(PieceId)  // just the story that has this piece
  | aside           // A story stream is in a side list, and reads it as any other would.

// The entries from `start` up to `end`, on one page.
pub data Line { page: Size, start: Size, end: Size }

pub type Step =
  | line(Line)
  | turned_page
  // That page has yet to be sent or analyzed, or put in the contents for a story.
  | needs_page(Size)
  | finished

spec fn is_in_order(first: Position, second: Position) -> Bool {
  first.page < second.page or (first.page == second.page and first.at <= second.at)
}

// The lines from `behind` up to `ahead` have been given out. The reader's `place` is the start of
// the topmost line that was given out for the latest request, which is the top of what they see.
pub type Stream {
  pub readonly track: Track,
  pub readonly scope: Scope,
  pub readonly display: Display,
  pub readonly behind: Position,
  pub readonly place: Position,
  pub readonly ahead: Position,
  pub readonly direction: Direction = :forward,
  pub readonly lines_wanted: Size = 0,
  pub readonly is_new_request: Bool = true,  // No line has been given out for it yet.
}
  // The place is never in text that the reader hasn't reached.
  claim is_in_order(@behind, @place) and is_in_order(@place, @ahead)
  claim if @scope is :story(_) { @track is :order }
  // A stream stays in its track and its story, and only `resize` gives it another display.
  claim every method { @track == old @track and @scope == old @scope }
  claim every method except [resize] { @display == old @display }

pub fn Stream.new(track: Track, from: Position, display: Display, scope: Scope = :pages) -> Stream {
  require track is :order or scope is not :story(_)
  claim result.track == track and result.scope == scope and result.display == display
  claim result.behind == from and result.place == from and result.ahead == from
  claim result.lines_wanted == 0

  Stream { track, scope, display, behind: from, place: from, ahead: from }
}

// Starts again from the reader's place, in another print size.
pub fn Stream.resize(edit self, display: Display) {
  claim @place == old @place and @track == old @track and @scope == old @scope
  claim @display == display
  claim @behind == @place and @ahead == @place and @lines_wanted == 0

  self = Stream(@track, @place, display, @scope)
}

// After any change of print size, the next line starts with the word that was the reader's place,
// and that's still their place. So changing it again and again can't make the place drift.
pub fn resizing_keeps_the_word(
  before: Stream,
  document: Document,
  display: Display,
  lines: Size,
) -> Bool {
  require lines > 0, before.place.at < document.entries(before.place.page, before.track).size
  require if before.scope is :story(anchor) {
    document.piece_with(anchor, before.place.page) is some(id)
      and before.place.at < document.piece(id).end
  } else {
    true
  }

  claim result

  var stream = copy before
  stream.resize(display)
  stream.ask(:forward, lines)
  :line(line) = stream.step(document) else return false
  line.page == before.place.page and line.start == before.place.at and stream.place == before.place
}

// This replaces any request that's still unmet, so lines can't pile up while a page is awaited.
pub fn Stream.ask(edit self, direction: Direction, lines: Size) {
  claim @lines_wanted == lines and @direction == direction and @is_new_request
  claim @behind == old @behind and @place == old @place and @ahead == old @ahead

  @direction = direction
  @lines_wanted = lines
  @is_new_request = true
}

// Does the next thing toward the lines that are wanted.
pub fn Stream.step(edit self, document: Document) -> Step {
  require @lines_wanted > 0
  claim @direction == old @direction

  // A line is within one passage, and fits the display that the stream had when it was asked.
  claim if result is :line(line) {
    entries = document.entries(line.page, old @track)
    wrap.is_line(entries[line.start..line.end], (old @display).line_width())
  }

  // Each line counts against the request, and nothing adds to that.
  claim @lines_wanted == match result {
    :line(_) => old @lines_wanted - 1
    :finished => 0
    :turned_page | :needs_page(_) => old @lines_wanted
  }

  // Nothing is skipped or repeated.
  claim if @direction is :forward { @behind == old @behind } else { @ahead == old @ahead }
  claim match (@scope, @direction) {
    (:story(anchor), :forward) => follows_forward(document, anchor, old @ahead, result, @ahead)
    (:story(anchor), :back) => follows_back(document, anchor, old @behind, result, @behind)
    (_, :forward) => goes_forward(document, @track, old @ahead, result, @ahead)
    (_, :back) => goes_back(document, @track, old @behind, result, @behind)
  }

  // Only a line that's now the topmost of its request moves the place.
  claim if result is :line(line) and (old @is_new_request or @direction is :back) {
    @place.page == line.page and @place.at == line.start
  } else {
    @place == old @place
  }

  claim @is_new_request == (old @is_new_request and result is not :line(_))

  step = match @direction {
    :forward => @step_forward(document)
    :back => @step_back(document)
  }

  match step {
    :line(line) => {
      if @is_new_request or @direction is :back {
        @place = Position { page: line.page, at: line.start }
      }

      @is_new_request = false
      @lines_wanted -= 1
    }
    :finished => @lines_wanted = 0
    :turned_page | :needs_page(_) => {}
  }

  step
}

// A line starts where the last one ended. A page is only left, and the stream only waits or
// finishes, once all of the page has been given out. A side list ends with its page.
spec fn goes_forward(
  document: Document,
  track: Track,
  from: Position,
  step: Step,
  to: Position,
) -> Bool {
  is_at_end = from.at >= document.entries(from.page, track).size
  is_last_page = track is :side or (document.has_ended and from.page + 1 == document.pages.size)
  match step {
    :line(line) => line.page == from.page
      and line.start == from.at
      and to.page == from.page
      and to.at == line.end
    :turned_page => is_at_end and not is_last_page and to.page == from.page + 1 and to.at == 0
    :needs_page(page) => is_at_end
      and not is_last_page
      and to == from
      and page == from.page + 1
      and not document.is_analyzed(page)
    :finished => is_at_end and is_last_page and to == from
  }
}

spec fn goes_back(
  document: Document,
  track: Track,
  from: Position,
  step: Step,
  to: Position,
) -> Bool {
  is_first_page = track is :side or from.page == 0
  match step {
    :line(line) => line.page == from.page
      and line.end == from.at
      and to.page == from.page
      and to.at == line.start
    :turned_page => from.at == 0
      and not is_first_page
      and to.page == from.page - 1
      and to.at == document.entries(to.page, track).size
    :needs_page(page) => from.at == 0
      and not is_first_page
      and to == from
      and page == from.page - 1
      and not document.is_analyzed(page)
    :finished => from.at == 0 and is_first_page and to == from
  }
}

// A story's line starts where the last one ended, and has only that story's words. The stream moves
// to another page only over words of other stories, and finishes only when the contents have no
// more of its own.
spec fn follows_forward(
  document: Document,
  anchor: PieceId,
  from: Position,
  step: Step,
  to: Position,
) -> Bool {
  match step {
    :line(line) => line.page == from.page
      and line.start == from.at
      and to.page == from.page
      and to.at == line.end
      and is_of_story(document, anchor, line.page, line.start, line.end)
    :turned_page => from != to and passes_over_none(document, anchor, from, to)
    :needs_page(_) => to == from
    :finished =>
      to == from and has_none_between(document, anchor, from, document.contents.pages.size, 0)
  }
}

spec fn follows_back(
  document: Document,
  anchor: PieceId,
  from: Position,
  step: Step,
  to: Position,
) -> Bool {
  match step {
    :line(line) => line.page == from.page
      and line.end == from.at
      and to.page == from.page
      and to.at == line.start
      and is_of_story(document, anchor, line.page, line.start, line.end)
    :turned_page => from != to and passes_over_none(document, anchor, to, from)
    :needs_page(_) => to == from
    :finished => to == from
      and has_none_between(document, anchor, Position { page: 0, at: 0 }, from.page, from.at)
  }
}

// Whether these entries are within the `anchor`, or another piece of the same story.
pub spec fn is_of_story(
  document: Document,
  anchor: PieceId,
  page: Int,
  start: Int,
  end: Int,
) -> Bool {
  story = document.contents.story_of(anchor)
  any id: PieceId {
    id.page == page
      and document.holds(id, start, end)
      and (id == anchor or (story is not none and document.contents.story_of(id) == story))
  }
}

spec fn passes_over_none(
  document: Document,
  anchor: PieceId,
  from: Position,
  to: Position,
) -> Bool {
  from == to
    or (from.page < to.page < document.contents.pages.size
      and has_none_between(document, anchor, from, to.page, to.at))
}

// Whether each piece of the `anchor`'s story ends by `from`, or starts no sooner than entry `at` of
// `page`.
spec fn has_none_between(
  document: Document,
  anchor: PieceId,
  from: Position,
  page: Int,
  at: Int,
) -> Bool {
  story = document.contents.story_of(anchor) else return false
  every between in from.page..min(page + 1, document.contents.pages.size) {
    document.layouts.get(between) is some(some(layout)) and every index, piece in layout.pieces {
      document.contents.pages[between].get(index) != story
        or (between == from.page and piece.end <= from.at)
        or (between == page and at <= piece.start)
    }
  }
}

// Whether the stream has moved from where it was `before`, if at all, only by turning pages. So it
// has passed over none of its words.
pub spec fn Stream.has_only_turned_pages(self, before: Stream, document: Document) -> Bool {
  @track == before.track
    and @display == before.display
    and @direction == before.direction
    and @place == before.place
    and @is_new_request == before.is_new_request
    and @scope == before.scope
    and if @scope is :story(anchor) {
      passes_over_none(document, anchor, before.ahead, @ahead)
        and passes_over_none(document, anchor, @behind, before.behind)
    } else {
      has_nothing_between(document, @track, before.ahead, @ahead)
        and has_nothing_between(document, @track, @behind, before.behind)
    }
}

spec fn has_nothing_between(
  document: Document,
  track: Track,
  from: Position,
  to: Position,
) -> Bool {
  from == to
    or (from.page < to.page
      and to.at == 0
      and ends_by(document, track, from.page, from.at)
      and every page in from.page + 1..to.page { ends_by(document, track, page, 0) })
}

// Whether the page has been analyzed, and its track has no entry from `at` on.
spec fn ends_by(document: Document, track: Track, page: Int, at: Int) -> Bool {
  document.layouts.get(page) is some(some(layout)) and layout.entries(track).size <= at
}

// A page's entries from `start` up to `end`.
data Stretch { start: Size, end: Size }

// The entries that the stream reads on a page that it has reached.
fn Stream.stretch_of(self, document: Document, page: Size) -> Stretch {
  :story(anchor) = @scope else return Stretch { start: 0, end: document.entries(page, @track).size }
  piece =
    document.piece(document.piece_with(anchor, page) else panic("the story isn't on the page"))
  Stretch { start: piece.start, end: piece.end }
}

fn Stream.step_forward(edit self, document: Document) -> Step {
  Position { page, at: start } = @ahead
  own = @stretch_of(document, page)
  if start < own.end {
    entries = document.entries(page, @track)[own.start..own.end]
    end = own.start + wrap.end_of_line(entries, start - own.start, @display.line_width())
    @ahead.at = end
    return :line(Line { page, start, end })
  }

  if @scope is :story(anchor) { return @follow_forward(document, anchor) }
  if @track is :side or (document.has_ended and page + 1 == document.pages.size) {
    return :finished
  }

  if not document.is_analyzed(page + 1) { return :needs_page(page + 1) }
  @ahead = Position { page: page + 1, at: 0 }
  :turned_page
}

fn Stream.step_back(edit self, document: Document) -> Step {
  Position { page, at: end } = @behind
  own = @stretch_of(document, page)
  if end > own.start {
    entries = document.entries(page, @track)[own.start..own.end]
    start = own.start + wrap.start_of_line(entries, end - own.start, @display.line_width())
    @behind.at = start
    return :line(Line { page, start, end })
  }

  if @scope is :story(anchor) { return @follow_back(document, anchor) }
  if @track is :side or page == 0 { return :finished }
  if not document.is_analyzed(page - 1) { return :needs_page(page - 1) }
  @behind = Position { page: page - 1, at: document.entries(page - 1, @track).size }
  :turned_page
}

// Goes from the end of a story's piece to the start of its next.
fn Stream.follow_forward(edit self, document: Document, anchor: PieceId) -> Step {
  story = document.contents.story_of(anchor) else return :needs_page(anchor.page)
  if document.contents.page_after(story, @ahead.page) is some(page) {
    @ahead = Position { page, at: @stretch_of(document, page).start }
    return :turned_page
  }

  last = document.piece_with(anchor, @ahead.page) else panic("the story isn't on the page")
  awaited = joins.awaited_page(document, last) else return :finished
  if document.has_ended and awaited >= document.pages.size {
    :finished
  } else {
    :needs_page(awaited)
  }
}

fn Stream.follow_back(edit self, document: Document, anchor: PieceId) -> Step {
  story = document.contents.story_of(anchor) else return :needs_page(anchor.page)
  page = document.contents.page_before(story, @behind.page) else return :finished
  @behind = Position { page, at: @stretch_of(document, page).end }
  :turned_page
}
