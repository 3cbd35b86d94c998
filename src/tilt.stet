// Straightens a page that was scanned or photographed at a slight angle. A tilt of one degree moves
// the foot of a column by the width of a gutter.
import ./geometry { Rect }
import ./page { Page }
import ./placed_words { PlacedWord, gaps_in }
import ./rows

// A slope is how far a row drops over this distance.
const run_length = 10_000

// About 6 degrees. Words that lie more steeply than this aren't taken as a sign of tilt.
const max_slope = 1_000

// With fewer pairs of words than this to go by, the page is left as it is.
const min_samples = 8

// In hundredths of a word's height. A wider gap may be a gutter.
const widest_space = 70
const widest_typed_space = 120

// The page's words, where they would be if its rows were level.
pub fn straightened(page: Page, left_out: Set<Size> = Set()) -> List<PlacedWord> {
  var words = placed_words.on(page)
  words.retain(word => not left_out.has(word.index))
  runs = rows.chain(words)
  slope = slope_of(runs, widest_space) else slope_of(runs, widest_typed_space) else 0
  for edit word in words { word.rect = turned_back(word.rect, slope, page) }
  words
}

// Each word is compared with the next but one, unless there may be a gutter between them, since the
// rows of two columns needn't be level. Boxes that hug their letters compare only at equal heights.
fn slope_of(runs: [List<PlacedWord>], max_gap: Int) -> Int? {
  var slopes = List<Int>()
  for run in runs {
    gaps = gaps_in(run)
    for at in 2..run.size {
      (first, second) = (run[at - 2].rect, run[at].rect)
      if 100 * max(gaps[at - 2], gaps[at - 1]) > max_gap * first.height() { continue }
      distance = second.center() - first.center()
      if distance <= 0 or 8 * (first.height() - second.height()).abs() > first.height() { continue }
      slope = (second.middle() - first.middle()) * run_length / distance
      if slope.abs() <= max_slope { slopes.push(slope) }
    }
  }

  if slopes.size < min_samples { none } else { geometry.quantile(slopes, 50) }
}

// Turns a box about the page's center. A tilted word's box is also taller than the word is.
fn turned_back(rect: Rect, slope: Int, page: Page) -> Rect {
  across = (rect.middle() - page.height / 2) * slope / run_length
  up = (rect.center() - page.width / 2) * slope / run_length
  excess = min(rect.width() * slope.abs() / run_length, rect.height() / 2)
  Rect {
    left: rect.left + across,
    top: rect.top - up + excess / 2,
    right: rect.right + across,
    bottom: rect.bottom - up - excess / 2,
  }
}
