// Finds the word that a reader points at, and its place in the document.
import ./document { Document }
import ./geometry { Rect }
import ./layout { Track }
import ./page { Coordinate, Page }
import ./refusal { Refusal }
import ./stream { Position }

// What on a page to start from.
pub type Target = top | word(Int) | point(x: Coordinate, y: Coordinate)

pub data Spot { track: Track, position: Position }

pub fn locate(document: Document, page: Size, target: Target) -> Spot {
  require document.is_analyzed(page)
  claim if target is :word(word) { succeeds == (0 <= word < document.pages[page].words.size) }
  claim if target is :point(_, _) { succeeds == (document.pages[page].words.size > 0) }
  claim if target is :top {
    succeeds and result.track is :order and result.position.at == 0
  }

  claim if succeeds { result.position.page == page }
  claim if succeeds and target is :word(word) {
    document.entries(page, result.track)[result.position.at].word == word
  }

  word = match target {
    :top => return Spot { track: :order, position: Position { page, at: 0 } }
    :word(index) => index
    :point(x, y) => nearest_word(document.pages[page], x, y) else fail Refusal.no_such_word
  }

  (track, at) = document.layout(page).find(word) else fail Refusal.no_such_word
  Spot { track, position: Position { page, at } }
}

// Someone with failing sight may well miss the word, so any point on a page with words finds one.
fn nearest_word(page: Page, x: Coordinate, y: Coordinate) -> Size? {
  page.words.find_min_by(word => squared_distance(word.rect(), x, y))
}

fn squared_distance(rect: Rect, x: Int, y: Int) -> Int {
  across = x - x.clamp(rect.left, rect.right)
  down = y - y.clamp(rect.top, rect.bottom)
  across * across + down * down
}
