// The text around a tall box, before the page's rows are known.
import ./geometry { Rect }
import ./placed_words { PlacedWord }
import ./print_sizes

// The boxes of the words that have a letter or a digit, from the top of the page down. Specks are
// left out.
pub type Surroundings { pub readonly boxes: List<Rect> }

pub fn Surroundings.new(words: [PlacedWord]) -> Surroundings {
  var boxes = words.filter(word => word.has_letter_or_digit).map(word => word.rect)
  usual = geometry.quantile(boxes.map(box => box.height()), 50) else 1
  boxes.retain(box => not print_sizes.is_speck(box.height(), usual))
  Surroundings { boxes: boxes.sorted_by(box => box.middle()) }
}

// The words, right across the page, whose middles are no more than `reach` above or below the box.
pub fn Surroundings.level_with(self, rect: Rect, reach: Int = 0) -> [Rect] {
  rest = @boxes[@boxes.partition_point(box => box.middle() < rect.top - reach)..]
  rest[..rest.partition_point(box => box.middle() <= rect.bottom + reach)]
}

// For each row of smaller print, from the top down, its first word that's in the box or just after.
pub fn Surroundings.row_starts_at(self, rect: Rect) -> List<Rect> {
  boxes = @level_with(rect, reach: rect.height() / 4).filter(box => {
    box.height() < rect.height()
      and box.right > rect.left
      and box.left <= rect.right + 2 * box.height()
  })

  least_in_each_row(boxes, box => box.left).filter(start => start.is_level_with(rect))
}

// How many rows make room for the box, as they do for a large first capital.
pub fn Surroundings.rows_indented_for(self, rect: Rect) -> Size {
  @row_starts_at(rect).count(start => 3 * (start.left - rect.left) > rect.width())
}

// Of words that go from the top down, the one in each row that has the least `key`.
pub fn least_in_each_row(boxes: [Rect], key: fn(Rect) -> Int) -> List<Rect> {
  var found = List<Rect>()
  for box in boxes {
    if not (found.last() is some(last) and last.is_level_with(box)) {
      found.push(box)
    } else if key(box) < key(found[found.size - 1]) {
      found[found.size - 1] = box
    }
  }

  found
}
