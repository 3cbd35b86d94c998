// An open stream, and the messages that its steps turn into.
import unicode
import ./document { Document }
import ./layout { Entry }
import ./page { Page }
import ./protocol { Finished, Item, Place, Reply, SendLine, Waiting }
import ./stream { Direction, Line, Stream }
import ./wrap

pub type Reading {
  pub readonly id: Int,
  pub readonly stream: Stream,
  awaited_page: Size? = none,  // The app has been told that the stream is waiting for this page.
}

pub type Action = send(Reply) | analyze(Size) | join_next_page | nothing

pub fn Reading.new(id: Int, take stream: Stream) -> Reading { Reading { id, stream } }

pub fn Reading.ask(edit self, direction: Direction, lines: Size) {
  @stream.ask(direction, lines)
  @awaited_page = none
}

// Whether the message gives the stream's place, and the width of its lines.
pub spec fn Reading.is_at(self, place: Place, document: Document) -> Bool {
  some(some(layout)) = document.layouts.get(@stream.place.page) else return false
  place.stream == @id
    and place.page == @stream.place.page + 1
    and place.word == layout.entries(@stream.track).get(@stream.place.at)?.word
    and place.line_width == @stream.display.line_width()
}

// The reader's place. It has no word if it's the top of a page with nothing to read.
pub fn Reading.place(self, document: Document) -> Place {
  claim @is_at(result, document)

  position = @stream.place
  word = document.entries(position.page, @stream.track).get(position.at)?.word
  Place { stream: @id, page: position.page + 1, word, line_width: @stream.display.line_width() }
}

pub fn Reading.can_go_on(self, document: Document) -> Bool {
  is_waiting =
    @awaited_page is some(page) and page >= document.pages.size and not document.has_ended
  @stream.lines_wanted > 0 and not is_waiting
}

// The message has just these entries' words, in their order, and its text spells them.
spec fn shows(line: SendLine, page: Page, entries: [Entry]) -> Bool {
  line.words == entries.map(entry => entry.word)
    and line.text.bytes == protocol.text_of(page, entries)
    and entries.size > 0
    and line.label == entries[0].label
    and every entry in entries { entry.passage == entries[0].passage }
}

// Only a single word is ever wider than the screen, and then its message says so.
spec fn fits(line: SendLine, page: Page, entries: [Entry], line_width: Int) -> Bool {
  line.overflows == (protocol.width_on(page, entries, line.text.size) > line_width)
    and (line.words.size == 1 or not line.overflows)
}

// The message shows just what its stream moved over between `before` and `after`, and it fits.
pub spec fn is_next_line(
  line: SendLine,
  document: Document,
  before: Stream,
  after: Stream,
) -> Bool {
  (from, to) = match before.direction {
    :forward => (before.ahead, after.ahead)
    :back => (after.behind, before.behind)
  }

  page = document.pages.get(from.page) else return false
  some(some(layout)) = document.layouts.get(from.page) else return false
  entries = layout.entries(before.track)
  line.direction == before.direction
    and line.page == from.page + 1
    and to.page == from.page
    and from.at < to.at <= entries.size
    and shows(line, page, entries[from.at..to.at])
    and fits(line, page, entries[from.at..to.at], before.display.line_width())
    and (before.scope is not :story(_)
      or (before.scope is :story(anchor)
        and stream.is_of_story(document, anchor, from.page, from.at, to.at)))
    and moves_one_end(before, after)
}

// A line leaves the stream's other end alone. The reader's place moves only to the start of a line
// that's now the topmost of its request.
spec fn moves_one_end(before: Stream, after: Stream) -> Bool {
  (after.track, after.display, after.direction) == (before.track, before.display, before.direction)
    and after.scope == before.scope
    and not after.is_new_request
    and match before.direction {
      :forward => after.behind == before.behind
        and after.place == if before.is_new_request { before.ahead } else { before.place }
      :back => after.ahead == before.ahead and after.place == after.behind
    }
}

pub fn Reading.go_on(edit self, document: Document) -> Action {
  claim if result is :send(:line(line)) {
    line.stream == @id and is_next_line(line, document, old @stream, @stream)
  }

  claim if result is :send(:line(_)) {
    @stream.lines_wanted == old @stream.lines_wanted - 1
  } else {
    @stream.has_only_turned_pages(old @stream, document)
  }

  claim if result is :nothing | :analyze(_) | :join_next_page {
    @stream.lines_wanted == old @stream.lines_wanted
  }

  claim @stream.lines_wanted <= old @stream.lines_wanted

  match @stream.step(document) {
    :line(line) => :send(:line(@describe(document, line)))
    :turned_page => :nothing
    :needs_page(index) if index < document.pages.size => {
      if @stream.scope is :story(_) { :join_next_page } else { :analyze(index) }
    }
    :needs_page(index) => {
      @awaited_page = index
      :send(:waiting(Waiting { stream: @id, page: index + 1 }))
    }
    :finished => :send(:finished(Finished { stream: @id, direction: @stream.direction }))
  }
}

fn Reading.describe(self, document: Document, line: Line) -> SendLine {
  claim result.stream == @id and result.direction == @stream.direction
  claim result.page == line.page + 1

  spec page = document.pages[line.page]
  spec shown = document.entries(line.page, @stream.track)[line.start..line.end]
  claim if wrap.is_line(shown, @stream.display.line_width()) {
    shows(result, page, shown) and fits(result, page, shown, @stream.display.line_width())
  }

  entries = document.entries(line.page, @stream.track)
  first = entries[line.start]
  Item { label, text, words } = Item.of(document.pages[line.page], entries[line.start..line.end])
  proof protocol.text_adds_up(page, shown)
  SendLine {
    stream: @id,
    direction: @stream.direction,
    page: line.page + 1,
    label,
    text,
    words,
    starts_passage: line.start == 0 or entries[line.start - 1].passage != first.passage,
    overflows: line.end == line.start + 1 and first.width > @stream.display.line_width(),
  }
}
