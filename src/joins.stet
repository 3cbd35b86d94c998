// Decides which earlier piece each piece of a page continues.
import unicode
import ./contents { PieceId }
import ./document { Document, max_pages }
import ./layout { Entry }
import ./page { Page }
import ./pieces

const min_keyword_letters = 4

// For each piece on the first page that isn't in the contents yet, the piece that it picks.
pub fn picks(document: Document) -> List<PieceId?> {
  page = document.contents.pages.size
  pieces = document.layout(page).pieces
  var found = List<PieceId?>.filled(pieces.size, none)
  by_source = ids_on(document, page).group_by(id => pieces[id.index].return_page())
  for named, returning in by_source {
    source = Size.of(named else continue) else continue
    if source >= page { continue }

    leaving = ids_on(document, source).filter(id => document.piece(id).onward_page(source) == page)
    if leaving is [only] and returning is [id] {
      found[id.index] = only
    } else if not leaving.is_empty() {
      for at, pick in match_titles(document, leaving, returning) {
        found[returning[at].index] = pick
      }
    }
  }

  if pieces.first() is some(first) and not first.follows_cut and open_end(document) is some(last) {
    is_named_back = document.piece(last).onward_page(last.page) == page and by_source.has(last.page)
    if not is_named_back { found[0] = last }
  }

  found
}

fn ids_on(document: Document, page: Size) -> List<PieceId> {
  List.filled_by(document.layout(page).pieces.size, index => PieceId { page, index })
}

// The last piece that's in the contents, unless it's known to have a cut after it.
fn open_end(document: Document) -> PieceId? {
  page = try document.contents.pages.find_last_where(stories => not stories.is_empty())
  last = PieceId { page, index: document.contents.pages[page].size - 1 }
  piece = document.piece(last)
  if piece.onward_line is none or piece.onward_page(page) == page + 1 { last } else { none }
}

// The page that could continue a story whose `last` piece in the contents is this one. It's none if
// the story has ended.
pub fn awaited_page(document: Document, last: PieceId) -> Size? {
  next = document.contents.pages.size
  if document.piece(last).onward_page(last.page) is some(named) and next <= named < max_pages {
    return named
  }

  if open_end(document) == last and next < max_pages { next } else { none }
}

// For each of the `returning` pieces, the one of those `leaving` whose story's title it shares a
// word with, if there's just one. Its words before "continued" are tried first by themselves.
fn match_titles(document: Document, leaving: [PieceId], returning: [PieceId]) -> List<PieceId?> {
  clues = returning.map(id => clues_of(document, id))

  // Two stories are enough to show that a word settles nothing.
  var sharing =
    Map.of(clues.flat_map(clue => clue.lead + clue.headings), word => (word, List<PieceId>()))
  for id in leaving {
    story = document.contents.story_of(id) else panic("an earlier page isn't in the contents")
    title = document.piece(story).title_words(document.layout(story.page).order)
    for word in keywords(as_printed(document.pages[story.page], title)) {
      if edit sharing.get(word) is some(ids) and ids.size < 2 { ids.push_unique(id) }
    }
  }

  clues.map(clue => only_fit(clue.lead, sharing) else only_fit(clue.lead + clue.headings, sharing))
}

fn only_fit(words: [Text], sharing: Map<Text, List<PieceId>>) -> PieceId? {
  if Set.of(words.flat_map(word => sharing[word])).keys() is [only] { only } else { none }
}

// The keywords that a piece has before "continued", and in its opening headings.
data Clues { lead: List<Text>, headings: List<Text> }

fn clues_of(document: Document, id: PieceId) -> Clues {
  piece = document.piece(id)
  some(:returning(_, lead)) = piece.return_line else panic("the piece has no return line")
  headings = piece.headings(document.layout(id.page).order)
  Clues { lead: keywords(lead), headings: keywords(as_printed(document.pages[id.page], headings)) }
}

// Titles are compared with all their hyphens, so how one is shown can't change a word's story.
fn as_printed(page: Page, entries: [Entry]) -> Text {
  var text = ""
  for entry in entries {
    if entry.space == 1 { text.push(' ') }
    text.add(page.words[entry.word].text)
  }

  text
}

// The words of four or more letters, without their case or punctuation.
fn keywords(text: Str) -> List<Text> {
  unicode.words(text).filter_map(word => {
    bare = unicode.split_where(word, c => unicode.is_punctuation_or_symbol(c)).join("")
    letter_count = bare.chars.filter(c => unicode.is_letter(c)).size
    if letter_count >= min_keyword_letters { some(unicode.name_key(bare)) } else { none }
  })
}

expect keywords("BRIDGE: “Café's” shut-in, May 2027, the-") == ["bridge", "cafés", "shutin"]
