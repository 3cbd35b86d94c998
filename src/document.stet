// The pages that one connection has sent.
import ./page { Page }
import ./refusal { Refusal }

const max_pages = 2_000
const max_words = 500_000
const max_text_size = 16 << 20

pub type Document {
  pub readonly pages: List<Page> = [],
  pub readonly has_ended: Bool = false,
  word_count: Int = 0,
  text_size: Int = 0,
}

pub fn Document.new() -> Document { Document {} }

// Adds the next page. The app numbers it, from 1, so that a refused page can't shift the others.
pub fn Document.add(edit self, number: Int, take page: Page) {
  claim if fails { identical(self, old self) }

  if @has_ended { fail Refusal.document_ended }
  if number != @pages.size + 1 { fail Refusal.page_out_of_turn }

  word_count = @word_count + page.words.size
  text_size = @text_size + page.text_size()
  if number > max_pages or word_count > max_words or text_size > max_text_size {
    fail Refusal.document_too_long
  }

  @word_count = word_count
  @text_size = text_size
  @pages.push(page)
}

pub fn Document.end(edit self) { @has_ended = true }
