// The text around a tall box, before the page's rows are known.
import ./geometry { Rect }
import ./rows { Mark }

// The boxes of the words that have a letter or a digit, from the top of the page down. Specks that
// are under a third of the usual height are left out.
pub type Surroundings { pub readonly words: List<Rect> }

pub fn Surroundings.new(marks: [Mark]) -> Surroundings {
  var words = marks.filter(mark => mark.has_letter_or_digit).map(mark => mark.rect)
  usual = geometry.quantile(words.map(word => word.height()), 50) else 1
  words.retain(word => 3 * word.height() >= usual)
  Surroundings { words: words.sorted_by(word => word.middle()) }
}

// The words, right across the page, whose middles are no more than `reach` above or below the box.
pub fn Surroundings.level_with(self, rect: Rect, reach: Int = 0) -> [Rect] {
  rest = @words[@words.partition_point(word => word.middle() < rect.top - reach)..]
  rest[..rest.partition_point(word => word.middle() <= rect.bottom + reach)]
}

// For each row of smaller print, from the top down, its first word that's in the box or just after.
pub fn Surroundings.row_starts_at(self, rect: Rect) -> List<Rect> {
  words = @level_with(rect, reach: rect.height() / 4).filter(word => {
    word.height() < rect.height()
      and word.right > rect.left
      and word.left <= rect.right + 2 * word.height()
  })

  least_in_each_row(words, word => word.left).filter(start => start.is_level_with(rect))
}

// How many rows make room for the box, as they do for a large first capital.
pub fn Surroundings.rows_indented_for(self, rect: Rect) -> Size {
  @row_starts_at(rect).count(start => 3 * (start.left - rect.left) > rect.width())
}

// Of words that go from the top down, the one in each row that has the least `key`.
pub fn least_in_each_row(words: [Rect], key: fn(Rect) -> Int) -> List<Rect> {
  var found = List<Rect>()
  for word in words {
    if not (found.last() is some(last) and last.is_level_with(word)) {
      found.push(word)
    } else if key(word) < key(found[found.size - 1]) {
      found[found.size - 1] = word
    }
  }

  found
}
