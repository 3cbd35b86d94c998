// What one connection has sent and is reading, and the answer to each of its requests.
import cores
import server/config
import server/listener { EndReason }
import ./analysis
import ./contents { PieceId }
import ./document { Document }
import ./joins
import ./page { Page }
import ./pointing { Target }
import ./protocol {
  AboutPage, Ended, Listing, More, Open, Outline, Place, Reply, Request, Resize, SendPage, Skip,
  Story,
}
import ./reading { Reading }
import ./refusal { Refusal }
import ./stream { Direction, Position, Scope, Stream }
import ./wrap { Display }

const max_streams = 64

// Pages are refused while there's still this much room to analyze those that have been accepted.
const working_memory = 64 << 20

pub type Session {
  pub readonly document: Document = Document(),
  readings: Map<Int, Reading> = Map(),    // by the id that the app gave each stream
  newly_analyzed: Deque<Size> = Deque(),  // The app has yet to be told of these pages.
}
  claim every id, reading in @readings { reading.id == id }
  // No request, however mistaken, changes a page that's been sent or a layout that's been made.
  claim every method { @document.keeps(old @document) }

pub fn Session.new() -> Session { Session {} }

// The lines that a request asks for aren't part of its answer. They come from `next_owed`.
pub fn Session.answer(edit self, take request: Request) -> Reply? {
  // A page that's acknowledged is held under its number, with the words that were sent.
  claim if succeeds and request is :page(sent) and result is some(:received(about)) {
    about.page == sent.page and @document.pages.get(sent.page - 1)?.words == sent.words
  }

  claim if succeeds and request is :open(open) {
    if (old self).can_open(open) and not @has_no_story(open.page, open.target(), open.story) {
      result is some(:opened(place)) and @is_opened(open, place)
    } else {
      result is some(:error(_))
    }
  }

  claim if succeeds and request is :resize(resize) {
    if (old self).can_resize(resize) {
      result is some(:resized(place)) and @is_resized(old self, resize, place)
    } else {
      result is some(:error(_))
    }
  }

  claim if succeeds and request is :skip(skip) {
    result is some(:error(_))
      or (result is some(:skipped(place)) and @is_skipped(old self, skip, place))
  }

  // Asking for lines says how many may come, and doesn't itself move the stream.
  claim if succeeds and request is :more(more) and (old @readings).get(more.stream) is some(was) {
    result is none and @is_asked(was.stream, more)
  }

  // A request changes no stream but the one that it names, and none at all if it's refused.
  claim every id: Int {
    if not names(request, id) { identical(@readings.get(id), (old @readings).get(id)) }
  }

  claim if succeeds and result is some(:error(_)) { identical(@readings, old @readings) }

  @carry_out(request) catch Refusal(refusal) { protocol.error(refusal.name, refusal.message) }
}

fn Session.carry_out(edit self, take request: Request) -> Reply? {
  match take request {
    :page(sent) => @add_page(sent)
    :end => {
      @document.end()
      :ended(Ended { pages: @document.pages.size })
    }
    :outline(about) => @outline(about.page)
    :contents => @list_stories()
    :open(open) => @open(open)
    :more(more) => {
      @ask(more)
      none
    }
    :resize(resize) => @resize(resize)
    :skip(skip) => @skip(skip)
    :close(about) => {
      if @readings.swap_remove(about.stream) is none { fail Refusal.no_such_stream }
      :closed(about)
    }
  }
}

fn Session.add_page(edit self, take sent: SendPage) -> Reply {
  if not config.has_memory_for_growth(working_memory) { fail Refusal.server_full }
  SendPage { page: number, width, height, words } = take sent
  @document.add(number, Page { width, height, words })
  :received(AboutPage { page: number })
}

fn Session.outline(edit self, number: Int) -> Reply {
  index = @document.index_of(number)
  @analyze(index)
  page = @document.pages[index]
  layout = @document.layout(index)
  order = protocol.items_in(page, layout.order)
  :outline(Outline { page: number, order, side: protocol.items_in(page, layout.side) })
}

fn Session.list_stories(edit self) -> Reply {
  while @document.contents.pages.size < @document.pages.size { @join_next_page() }
  stories = @document.contents.stories().map(story => Story {
    title: @document.title(story),
    page: story.page + 1,
    word: @document.layout(story.page).order[@document.piece(story).start].word,
  })

  :contents(Listing { stories, complete: @document.has_ended })
}

fn Session.open(edit self, open: Open) -> Reply {
  claim if succeeds {
    (old self).can_open(open) and not @has_no_story(open.page, open.target(), open.story)
  }

  claim if succeeds { result is :opened(place) and @is_opened(open, place) }
  claim if fails Refusal(_) {
    (not (old self).can_open(open) or @has_no_story(open.page, open.target(), open.story))
      and identical(@readings, old @readings)
  }

  if @readings.has(open.stream) { fail Refusal.stream_in_use }
  if @readings.size >= max_streams { fail Refusal.too_many_streams }

  display = Display { screen_width: open.screen_width, print_size: open.print_size }
  stream = @stream_from(open.page, open.target(), display, open.story)
  :opened(@start_reading(open.stream, stream, open.lines))
}

fn Session.resize(edit self, resize: Resize) -> Reply {
  claim if succeeds { (old self).can_resize(resize) }
  claim if succeeds {
    result is :resized(place) and @is_resized(old self, resize, place)
  }

  claim if fails Refusal(_) {
    not (old self).can_resize(resize) and identical(@readings, old @readings)
  }

  var stream = (@readings.get(resize.stream) else fail Refusal.no_such_stream).stream
  screen_width = resize.screen_width else stream.display.screen_width
  display = Display { screen_width, print_size: resize.print_size }
  if resize.place is some(place) {
    stream = @stream_from(place.page, :word(place.word), display, stream.scope is not :pages)
  } else {
    stream.resize(display)
  }

  :resized(@start_reading(resize.stream, stream, resize.lines))
}

fn Session.skip(edit self, skip: Skip) -> Reply {
  claim if succeeds {
    result is :skipped(place) and @is_skipped(old self, skip, place)
  }

  claim if fails Refusal(_) { identical(@readings, old @readings) }

  was = (@readings.get(skip.stream) else fail Refusal.no_such_stream).stream
  :story(anchor) = was.scope else fail Refusal.no_such_story
  story = @story_beside(anchor, skip.direction) else fail Refusal.no_such_story
  start = Position { page: story.page, at: @document.piece(story).start }
  stream = Stream(:order, start, was.display, :story(story))
  :skipped(@start_reading(skip.stream, stream, skip.lines))
}

// The next or previous story to the one that has this piece. No more pages are analyzed than it
// takes to find it.
fn Session.story_beside(edit self, piece: PieceId, direction: Direction) -> PieceId? {
  claim identical(@readings, old @readings)
  claim if succeeds and result is some(story) { @document.contents.story_of(story) == story }

  loop {
    if @document.contents.story_of(piece) is some(story) {
      if direction is :back { return @document.contents.story_before(story) }
      if @document.contents.story_after(story) is some(next) { return next }
    }

    if @document.contents.pages.size == @document.pages.size { return none }
    @join_next_page()
  }
}

fn Session.stream_from(
  edit self,
  page_number: Int,
  target: Target,
  display: Display,
  is_story: Bool,
) -> Stream {
  claim identical(@readings, old @readings)
  claim if succeeds {
    (old self).can_find(page_number, target) and not @has_no_story(page_number, target, is_story)
  }

  claim if fails Refusal(_) {
    not (old self).can_find(page_number, target) or @has_no_story(page_number, target, is_story)
  }

  claim if succeeds { @has_scope(result, is_story) }
  claim if succeeds {
    result.display == display and result.behind == result.place and result.ahead == result.place
  }

  claim if succeeds { result.place.page + 1 == page_number }
  claim if succeeds {
    pointing.is_at(target, @document, result.track, result.place)
  }

  index = @document.index_of(page_number)
  @analyze(index)
  spot = pointing.locate(@document, index, target)
  scope: Scope = if not is_story {
    :pages
  } else if spot.track is :side {
    :aside
  } else {
    :story(@document.piece_at(index, spot.position.at) else fail Refusal.no_such_word)
  }

  Stream(spot.track, spot.position, display, scope)
}

fn Session.start_reading(edit self, id: Int, take stream: Stream, lines: Size) -> Place {
  claim result.stream == id and identical(@document, old @document)
  claim @readings[id].stream.track == stream.track and @readings[id].stream.place == stream.place
  claim @readings[id].stream.scope == stream.scope
  claim if stream.behind == stream.place and stream.ahead == stream.place {
    @starts_at(result, stream.display, lines)
  }

  @readings[id] = Reading(id, stream)
  @readings[id].ask(:forward, lines)
  @readings[id].place(@document)
}

fn Session.ask(edit self, more: More) {
  edit asked = @readings.get(more.stream) else fail Refusal.no_such_stream
  asked.ask(more.direction, more.lines)
}

// The next message that the app is owed. A page that a stream needs is analyzed at once.
pub fn Session.next_owed(edit self) -> Reply? {
  // A stream passes over words only by sending them, in a line that was asked for and that fits.
  claim if succeeds {
    every id, before in old @readings {
      @readings.get(id) is some(after)
        and follows(result, id, @document, before.stream, after.stream)
    }
  }

  claim if succeeds and result is some(:line(line)) { (old @readings).has(line.stream) }

  // No stream is left out because of another.
  claim if succeeds and result is none {
    every _, each in @readings { not each.can_go_on(@document) }
  }

  loop {
    invariant every id: Int { @readings.has(id) == (old @readings).has(id) }
    invariant every id, before in old @readings {
      @readings.get(id) is some(after)
        and after.stream.has_only_turned_pages(before.stream, @document)
        and after.stream.lines_wanted == before.stream.lines_wanted
    }

    if @newly_analyzed.pop_front() is some(index) {
      return :analyzed(AboutPage { page: index + 1 })
    }

    id = try @readings.keys().first_where(each_id => @readings[each_id].can_go_on(@document))
    match @readings[id].go_on(@document) {
      :send(reply) => return reply
      :analyze(index) => @analyze(index)
      :join_next_page => @join_next_page()
      :nothing => {}
    }
  }
}

// Analyzes a page unless that's been done. A helper thread does the work, so other readers carry
// on.
pub fn Session.analyze(edit self, index: Size) {
  claim if succeeds { @document.is_analyzed(index) }
  claim identical(@readings, old @readings) and identical(@document.pages, old @document.pages)

  if @document.is_analyzed(index) { return }

  page = @document.pages[index]
  neighbors = @document.neighbors(index)
  layout = cores.compute(() => analysis.analyze(page, neighbors)) else fail EndReason.aborted
  @document.settle(index, layout)
  @newly_analyzed.push_back(index)
}

// Adds a page to the contents. Titles may be long, so a helper thread compares them.
fn Session.join_next_page(edit self) {
  claim identical(@readings, old @readings) and identical(@document.pages, old @document.pages)

  @analyze(@document.contents.pages.size)
  picks = cores.compute(() => joins.picks(@document)) else fail EndReason.aborted
  @document.join(picks)
}

// The stream that `place` is about has given out nothing yet. It will go both ways from the word
// that `place` names, beginning with `lines` lines forward.
spec fn Session.starts_at(self, place: Place, display: Display, lines: Size) -> Bool {
  reading = @readings.get(place.stream) else return false
  stream = reading.stream
  reading.is_at(place, @document)
    and stream.behind == stream.place
    and stream.ahead == stream.place
    and stream.display == display
    and stream.direction is :forward
    and stream.lines_wanted == lines
    and stream.is_new_request
}

// Any word that's been sent can be pointed at, whether or not later pages have come.
spec fn Session.can_find(self, page_number: Int, target: Target) -> Bool {
  page = @document.pages.get(page_number - 1) else return false
  match target {
    :top => true
    :word(word) => 0 <= word < page.words.size
    :point(_, _) => page.words.size > 0
  }
}

// A story can't start at the top of a page that's been found to have no reading order.
spec fn Session.has_no_story(self, page_number: Int, target: Target, is_story: Bool) -> Bool {
  some(some(layout)) = @document.layouts.get(page_number - 1) else return false
  is_story and target is :top and layout.order.is_empty()
}

// A story stream reads the story of the word that it starts at, unless that's in a side list.
spec fn Session.has_scope(self, stream: Stream, is_story: Bool) -> Bool {
  match stream.scope {
    :pages => not is_story
    :aside => is_story and stream.track is :side
    :story(anchor) => is_story
      and anchor.page == stream.place.page
      and @document.holds(anchor, stream.place.at, stream.place.at + 1)
  }
}

spec fn Session.can_open(self, open: Open) -> Bool {
  not @readings.has(open.stream) and @readings.size < 64 and @can_find(open.page, open.target())
}

spec fn Session.is_opened(self, open: Open, place: Place) -> Bool {
  display = Display { screen_width: open.screen_width, print_size: open.print_size }
  now = @readings.get(open.stream)?.stream else return false
  place.stream == open.stream
    and place.page == open.page
    and (open.word is none or place.word == open.word)
    and pointing.is_at(open.target(), @document, now.track, now.place)
    and @has_scope(now, open.story)
    and @starts_at(place, display, open.lines)
}

spec fn Session.can_resize(self, resize: Resize) -> Bool {
  @readings.has(resize.stream)
    and if resize.place is some(named) { @can_find(named.page, :word(named.word)) } else { true }
}

// The stream starts again at the word that the app named, or else at the reader's place `before`.
spec fn Session.is_resized(self, before: Session, resize: Resize, place: Place) -> Bool {
  was = before.readings.get(resize.stream)?.stream else return false
  now = @readings.get(resize.stream)?.stream else return false
  screen_width = resize.screen_width else was.display.screen_width
  place.stream == resize.stream
    and @starts_at(place, Display { screen_width, print_size: resize.print_size }, resize.lines)
    and match resize.place {
      some(named) => place.page == named.page
        and place.word == named.word
        and @has_scope(now, was.scope is not :pages)
      none => now.track == was.track and now.scope == was.scope and now.place == was.place
    }
}

// A stream that was reading a story starts again at the first word of one that's in the contents.
spec fn Session.is_skipped(self, before: Session, skip: Skip, place: Place) -> Bool {
  was = before.readings.get(skip.stream)?.stream else return false
  now = @readings.get(skip.stream)?.stream else return false
  :story(story) = now.scope else return false
  some(some(layout)) = @document.layouts.get(story.page) else return false
  was.scope is :story(_)
    and place.stream == skip.stream
    and @starts_at(place, was.display, skip.lines)
    and @document.contents.story_of(story) == story
    and now.place.page == story.page
    and layout.pieces.get(story.index)?.start == now.place.at
}

spec fn Session.is_asked(self, was: Stream, more: More) -> Bool {
  now = @readings.get(more.stream)?.stream else return false
  now.lines_wanted == more.lines
    and now.direction == more.direction
    and now.is_new_request
    and (now.track, now.scope, now.display) == (was.track, was.scope, was.display)
    and (now.behind, now.place, now.ahead) == (was.behind, was.place, was.ahead)
}

spec fn names(request: Request, id: Int) -> Bool {
  match request {
    :open(open) => open.stream == id
    :more(more) => more.stream == id
    :resize(resize) => resize.stream == id
    :skip(skip) => skip.stream == id
    :close(about) => about.stream == id
    :page(_) | :end | :outline(_) | :contents => false
  }
}

// What may become of stream `id` while the server finds its next reply.
spec fn follows(reply: Reply?, id: Int, document: Document, before: Stream, after: Stream) -> Bool {
  if reply is some(:line(line)) and line.stream == id {
    return after.lines_wanted == before.lines_wanted - 1 and any ready: Stream {
      ready.has_only_turned_pages(before, document)
        and reading.is_next_line(line, document, ready, after)
    }
  }

  after.has_only_turned_pages(before, document) and after.lines_wanted <= before.lines_wanted
}
