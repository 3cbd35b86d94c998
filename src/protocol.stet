// The messages on the wire. Each is one line of JSON, whose "type" says which it is.
import json { Json }
import ./layout { Entry, Label }
import ./page { Length, Page, Words }

pub type Request = page(SendPage) | end | outline(AboutPage)

pub Request is Json { tag = :member("type") }

pub data SendPage { page: Int, width: Length, height: Length, words: Words }

pub type Reply = received(AboutPage) | ended(Ended) | outline(Outline) | error(Problem)

pub Reply is Json { tag = :member("type") }

pub data AboutPage { page: Int }
pub data Ended { pages: Int }
pub data Outline { page: Int, order: List<Item>, side: List<Item> }
pub data Item { label: Label, text: Text, words: List<Size> }
pub data Problem { code: Text, message: Text }

pub fn Reply.line(self) -> Text { "{json.encode(self)}\n" }

pub fn error(code: Str, message: Str) -> Reply { :error(Problem { code, message }) }

// Describes entries of one passage.
pub fn Item.of(page: Page, entries: [Entry]) -> Item {
  Item {
    label: entries[0].label,
    text: entries.map(entry => page.words[entry.word].text[..]).join(" "),
    words: entries.map(entry => entry.word),
  }
}

pub fn items_in(page: Page, entries: [Entry]) -> List<Item> {
  entries.chunks_by(entry => entry.passage).map(passage => Item.of(page, passage))
}
