// What one connection has sent and is reading, and the answer to each of its requests.
import server/config
import ./document { Document }
import ./page { Page }
import ./protocol { AboutPage, Ended, Reply, Request, SendPage }
import ./refusal { Refusal }

pub type Session { pub readonly document: Document = Document() }

pub fn Session.new() -> Session { Session {} }

pub fn Session.answer(edit self, take request: Request) -> Reply {
  @carry_out(request) catch Refusal(refusal) { protocol.error(refusal.name, refusal.message) }
}

fn Session.carry_out(edit self, take request: Request) -> Reply {
  match take request {
    :page(sent) => @add_page(sent)
    :end => {
      @document.end()
      :ended(Ended { pages: @document.pages.size })
    }
  }
}

fn Session.add_page(edit self, take sent: SendPage) -> Reply {
  if not config.has_memory_for_growth() { fail Refusal.server_full }
  SendPage { page: number, width, height, words } = take sent
  @document.add(number, Page { width, height, words })
  :received(AboutPage { page: number })
}
