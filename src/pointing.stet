// Finds the word that a reader points at, and its place in the document.
import ./document { Document }
import ./geometry { Rect }
import ./layout { Track }
import ./page { Coordinate, Page, Word }
import ./refusal { Refusal }
import ./stream { Position }

// What on a page to start from.
pub type Target = top | word(Int) | point(x: Coordinate, y: Coordinate)

pub data Spot { track: Track, position: Position }

// Whether `position` is where the target is on its page.
pub spec fn is_at(target: Target, document: Document, track: Track, position: Position) -> Bool {
  page = document.pages.get(position.page) else return false
  some(some(layout)) = document.layouts.get(position.page) else return false
  found = layout.entries(track).get(position.at)?.word
  match target {
    :top => track is :order and position.at == 0
    :word(word) => found == word
    :point(x, y) => found is some(word) and is_nearest(page, word, x, y)
  }
}

pub fn locate(document: Document, page: Size, target: Target) -> Spot {
  require document.is_analyzed(page)
  claim if target is :word(word) { succeeds == (0 <= word < document.pages[page].words.size) }
  claim if target is :point(_, _) { succeeds == (document.pages[page].words.size > 0) }
  claim if target is :top { succeeds }
  claim if succeeds { result.position.page == page }
  claim if succeeds { is_at(target, document, result.track, result.position) }

  word = match target {
    :top => return Spot { track: :order, position: Position { page, at: 0 } }
    :word(index) => index
    :point(x, y) => nearest_word(document.pages[page], x, y) else fail Refusal.no_such_word
  }

  (track, at) = document.layout(page).find(word) else fail Refusal.no_such_word
  Spot { track, position: Position { page, at } }
}

// Someone with failing sight may well miss the word, so any point on a page with words finds one.
fn nearest_word(page: Page, x: Coordinate, y: Coordinate) -> Size? {
  claim (result is none) == page.words.is_empty()
  claim if result is some(index) { is_nearest(page, index, x, y) }

  prove every word in page.words {
    squared_distance(word.rect(), x, y) == distance_from(word, x, y)
  }

  page.words.find_min_by(word => squared_distance(word.rect(), x, y))
}

// No word's box is nearer to the point. In particular, a point on a word never picks one beside it.
spec fn is_nearest(page: Page, index: Size, x: Int, y: Int) -> Bool {
  chosen = page.words.get(index) else return false
  every other in page.words {
    distance_from(chosen, x, y) <= distance_from(other, x, y)
      and (is_on(chosen, x, y) or not is_on(other, x, y))
  }
}

spec fn is_on(word: Word, x: Int, y: Int) -> Bool {
  word.box[0] <= x <= word.box[2] and word.box[1] <= y <= word.box[3]
}

// The square of the distance from the point to the word's box.
spec fn distance_from(word: Word, x: Int, y: Int) -> Int {
  claim result >= 0 and (result == 0) == is_on(word, x, y)

  across = max(max(word.box[0] - x, x - word.box[2]), 0)
  down = max(max(word.box[1] - y, y - word.box[3]), 0)
  across * across + down * down
}

fn squared_distance(rect: Rect, x: Int, y: Int) -> Int {
  across = x - x.clamp(rect.left, rect.right)
  down = y - y.clamp(rect.top, rect.bottom)
  across * across + down * down
}
