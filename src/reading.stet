// An open stream, and the messages that its steps turn into.
import ./document { Document }
import ./protocol { Finished, Item, Place, Reply, SendLine, Waiting }
import ./stream { Direction, Line, Stream }

pub type Reading {
  id: Int,
  pub readonly stream: Stream,
  awaited_page: Size? = none,  // The app has been told that the stream is waiting for this page.
}

pub type Action = send(Reply) | analyze(Size) | nothing

pub fn Reading.new(id: Int, take stream: Stream) -> Reading { Reading { id, stream } }

pub fn Reading.ask(edit self, direction: Direction, lines: Size) {
  @stream.ask(direction, lines)
  @awaited_page = none
}

// The reader's place. It has no word if it's the top of a page with nothing to read.
pub fn Reading.place(self, document: Document) -> Place {
  position = @stream.place
  word = document.entries(position.page, @stream.track).get(position.at)?.word
  Place { stream: @id, page: position.page + 1, word, line_width: @stream.display.line_width() }
}

pub fn Reading.can_go_on(self, document: Document) -> Bool {
  is_waiting = @awaited_page == document.pages.size and not document.has_ended
  @stream.lines_wanted > 0 and not is_waiting
}

pub fn Reading.go_on(edit self, document: Document) -> Action {
  match @stream.step(document) {
    :line(line) => :send(:line(@describe(document, line)))
    :turned_page => :nothing
    :needs_page(index) if index < document.pages.size => :analyze(index)
    :needs_page(index) => {
      @awaited_page = index
      :send(:waiting(Waiting { stream: @id, page: index + 1 }))
    }
    :finished => :send(:finished(Finished { stream: @id, direction: @stream.direction }))
  }
}

fn Reading.describe(self, document: Document, line: Line) -> SendLine {
  entries = document.entries(line.page, @stream.track)
  first = entries[line.start]
  Item { label, text, words } = Item.of(document.pages[line.page], entries[line.start..line.end])
  SendLine {
    stream: @id,
    direction: @stream.direction,
    page: line.page + 1,
    label,
    text,
    words,
    starts_passage: line.start == 0 or entries[line.start - 1].passage != first.passage,
    overflows: first.width > @stream.display.line_width(),
  }
}
