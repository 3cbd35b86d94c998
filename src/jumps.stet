// Reads jump lines, which say where a story goes on, or where it has come from.
import unicode

const max_lead_words = 3
const brackets = ascii_set("()[]\{}<>")

// A page's number is none if it's too large for an Int. `lead` is the words before "continued".
pub type Jump = overleaf | onward(page: Int?) | returning(page: Int?, lead: Text)

pub fn Jump.is_onward(self) -> Bool { self is not :returning(_, _) }

// Whether the text has the word that every jump line has.
pub fn has_keyword(text: Str) -> Bool { text.lower_ascii().contains("continued") }

// The jump line that a row's text is, if it's one.
pub fn of(row: Str) -> Jump? {
  if not has_keyword(row) { return none }

  plain = row.lower_ascii().split_in(brackets).join(" ")
  words = unicode.words(unicode.trim(plain).trim_suffix("."))
  match words {
    ["continued", "overleaf"] | ["continued", "on", "next", "page"] => :overleaf
    ["continued", "on", "page", number] if is_number(number) => :onward(number.to_int())
    [.., "continued", "from", "page", number] if is_number(number) => {
      lead = words[..words.size - 4]
      if lead.size > max_lead_words { return none }
      :returning(number.to_int(), lead.join(" "))
    }
    else => none
  }
}

fn is_number(word: Str) -> Bool { word.bytes.all(byte => byte.is_digit()) }
