// The messages on the wire. Each is one line of JSON, whose "type" says which it is.
import json { Json }
import ./page { Length, Words }

pub type Request = page(SendPage) | end

pub Request is Json { tag = :member("type") }

pub data SendPage { page: Int, width: Length, height: Length, words: Words }

pub type Reply = received(AboutPage) | ended(Ended) | error(Problem)

pub Reply is Json { tag = :member("type") }

pub data AboutPage { page: Int }
pub data Ended { pages: Int }
pub data Problem { code: Text, message: Text }

pub fn Reply.line(self) -> Text { "{json.encode(self)}\n" }

pub fn error(code: Str, message: Str) -> Reply { :error(Problem { code, message }) }
