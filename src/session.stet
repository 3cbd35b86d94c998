// What one connection has sent and is reading, and the answer to each of its requests.
import cores
import server/config
import server/listener { EndReason }
import ./analysis
import ./document { Document }
import ./page { Page }
import ./pointing { Target }
import ./protocol { AboutPage, Ended, More, Open, Outline, Place, Reply, Request, Resize, SendPage }
import ./reading { Reading }
import ./refusal { Refusal }
import ./stream { Stream }
import ./wrap { Display }

const max_streams = 64

pub type Session {
  pub readonly document: Document = Document(),
  readings: Map<Int, Reading> = Map(),    // by the id that the app gave each stream
  newly_analyzed: Deque<Size> = Deque(),  // The app has yet to be told of these pages.
}

pub fn Session.new() -> Session { Session {} }

// The lines that a request asks for aren't part of its answer. They come from `next_owed`.
pub fn Session.answer(edit self, take request: Request) -> Reply? {
  @carry_out(request) catch Refusal(refusal) { protocol.error(refusal.name, refusal.message) }
}

fn Session.carry_out(edit self, take request: Request) -> Reply? {
  match take request {
    :page(sent) => @add_page(sent)
    :end => {
      @document.end()
      :ended(Ended { pages: @document.pages.size })
    }
    :outline(about) => @outline(about.page)
    :open(open) => @open(open)
    :more(more) => {
      @ask(more)
      none
    }
    :resize(resize) => @resize(resize)
    :close(about) => {
      if @readings.swap_remove(about.stream) is none { fail Refusal.no_such_stream }
      :closed(about)
    }
  }
}

fn Session.add_page(edit self, take sent: SendPage) -> Reply {
  if not config.has_memory_for_growth() { fail Refusal.server_full }
  SendPage { page: number, width, height, words } = take sent
  @document.add(number, Page { width, height, words })
  :received(AboutPage { page: number })
}

fn Session.outline(edit self, number: Int) -> Reply {
  index = @document.index_of(number)
  @analyze(index)
  page = @document.pages[index]
  layout = @document.layout(index)
  order = protocol.items_in(page, layout.order)
  :outline(Outline { page: number, order, side: protocol.items_in(page, layout.side) })
}

fn Session.open(edit self, open: Open) -> Reply {
  if @readings.has(open.stream) { fail Refusal.stream_in_use }
  if @readings.size >= max_streams { fail Refusal.too_many_streams }

  display = Display { screen_width: open.screen_width, print_size: open.print_size }
  stream = @stream_from(open.page, open.target(), display)
  :opened(@start_reading(open.stream, stream, open.lines))
}

fn Session.resize(edit self, resize: Resize) -> Reply {
  var stream = (@readings.get(resize.stream) else fail Refusal.no_such_stream).stream
  screen_width = resize.screen_width else stream.display.screen_width
  display = Display { screen_width, print_size: resize.print_size }
  if resize.place is some(place) {
    stream = @stream_from(place.page, :word(place.word), display)
  } else {
    stream.resize(display)
  }

  :resized(@start_reading(resize.stream, stream, resize.lines))
}

fn Session.stream_from(edit self, page_number: Int, target: Target, display: Display) -> Stream {
  index = @document.index_of(page_number)
  @analyze(index)
  spot = pointing.locate(@document, index, target)
  Stream(spot.track, spot.position, display)
}

fn Session.start_reading(edit self, id: Int, take stream: Stream, lines: Size) -> Place {
  @readings[id] = Reading(id, stream)
  @readings[id].ask(:forward, lines)
  @readings[id].place(@document)
}

fn Session.ask(edit self, more: More) {
  edit asked = @readings.get(more.stream) else fail Refusal.no_such_stream
  asked.ask(more.direction, more.lines)
}

// The next message that the app is owed. A page that a stream needs is analyzed at once.
pub fn Session.next_owed(edit self) -> Reply? {
  loop {
    if @newly_analyzed.pop_front() is some(index) {
      return :analyzed(AboutPage { page: index + 1 })
    }

    id = try @readings.keys().first_where(each_id => @readings[each_id].can_go_on(@document))
    match @readings[id].go_on(@document) {
      :send(reply) => return reply
      :analyze(index) => @analyze(index)
      :nothing => {}
    }
  }
}

// Analyzes a page unless that's been done. A helper thread does the work, so other readers carry
// on.
pub fn Session.analyze(edit self, index: Size) {
  if @document.is_analyzed(index) { return }

  page = @document.pages[index]
  neighbors = @document.neighbors(index)
  layout = cores.compute(() => analysis.analyze(page, neighbors)) else fail EndReason.aborted
  @document.settle(index, layout)
  @newly_analyzed.push_back(index)
}
