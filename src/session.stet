// What one connection has sent and is reading, and the answer to each of its requests.
import cores
import server/config
import server/listener { EndReason }
import ./analysis
import ./document { Document }
import ./page { Page }
import ./protocol { AboutPage, Ended, Outline, Reply, Request, SendPage }
import ./refusal { Refusal }

pub type Session { pub readonly document: Document = Document() }

pub fn Session.new() -> Session { Session {} }

pub fn Session.answer(edit self, take request: Request) -> Reply {
  @carry_out(request) catch Refusal(refusal) { protocol.error(refusal.name, refusal.message) }
}

fn Session.carry_out(edit self, take request: Request) -> Reply {
  match take request {
    :page(sent) => @add_page(sent)
    :end => {
      @document.end()
      :ended(Ended { pages: @document.pages.size })
    }
    :outline(about) => @outline(about.page)
  }
}

fn Session.add_page(edit self, take sent: SendPage) -> Reply {
  if not config.has_memory_for_growth() { fail Refusal.server_full }
  SendPage { page: number, width, height, words } = take sent
  @document.add(number, Page { width, height, words })
  :received(AboutPage { page: number })
}

fn Session.outline(edit self, number: Int) -> Reply {
  index = @document.index_of(number)
  @analyze(index)
  page = @document.pages[index]
  layout = @document.layout(index)
  order = protocol.items_in(page, layout.order)
  :outline(Outline { page: number, order, side: protocol.items_in(page, layout.side) })
}

// Analyzes a page unless that's been done. A helper thread does the work, so other readers carry
// on.
fn Session.analyze(edit self, index: Size) {
  if @document.is_analyzed(index) { return }

  page = @document.pages[index]
  layout = cores.compute(() => analysis.analyze(page)) else fail EndReason.aborted
  @document.settle(index, layout)
}
