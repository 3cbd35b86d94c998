// The text around a tall box, before the page's rows are known.
import ./geometry { Rect }
import ./rows { Mark }

// The boxes of the words that have a letter or a digit, from the top of the page down. Specks that
// are under a third of the usual height are left out.
pub type Surroundings { pub readonly words: List<Rect> }

pub fn Surroundings.new(marks: [Mark]) -> Surroundings {
  var words = marks.filter(mark => mark.has_letter_or_digit).map(mark => mark.rect)
  usual = geometry.quantile(words.map(word => word.height()), 50) else 1
  words.retain(word => 3 * word.height() >= usual)
  Surroundings { words: words.sorted_by(word => word.middle()) }
}

// The words, right across the page, whose middles are within the box's height.
pub fn Surroundings.level_with(self, rect: Rect) -> [Rect] {
  rest = @words[@words.partition_point(word => word.middle() < rect.top)..]
  rest[..rest.partition_point(word => word.middle() <= rect.bottom)]
}

// For each row of smaller print, from the top down, its first word that's in the box or just after.
pub fn Surroundings.row_starts_at(self, rect: Rect) -> List<Rect> {
  var starts = List<Rect>()
  for word in @level_with(rect) {
    if word.height() >= rect.height() { continue }
    if word.right <= rect.left or word.left > rect.right + 2 * word.height() { continue }
    if not (starts.last() is some(last) and last.is_level_with(word)) {
      starts.push(word)
    } else if word.left < starts[starts.size - 1].left {
      starts[starts.size - 1] = word
    }
  }

  starts
}
