// Looks at the rows above and below a gap between two words, to see whether it stays clear there.
// src/gutters.stet and src/sentences.stet both do, but each counts different signs of a gutter.
import ./geometry { Rect }
import ./placed_words { PlacedWord }
import ./print_sizes

// What a page's gaps are compared with: the typical height of its words, and the usual space.
pub data Measures { print_height: Int, space: Int }

// `gaps` are the widths to take the usual space from. Some of them may be gutters.
pub fn Measures.of(runs: [List<PlacedWord>], take gaps: List<Int>) -> Measures {
  heights = runs.flat_map(run => run.map(word => word.rect.height()))
  Measures {
    print_height: geometry.quantile(heights, 50) else 1,
    space: geometry.quantile(gaps, 25) else 0,
  }
}

// How far above and below a gap to look.
pub fn Measures.reach(self) -> Int { 10 * @print_height }

// Whether a `word` that's in a gap's way counts against a gutter there. It has to be close to the
// gap, and not a headline's over `text` of this height.
pub fn Measures.is_crossing(self, word: Rect, gap: Rect, text: Int) -> Bool {
  word.distance_up_or_down(gap) < 3 * @print_height
    and not print_sizes.can_span_gutter(word.height(), text)
}

// A word's box, with its padding, and what's known about the gaps on its `sides`.
pub data Witness<T> { rect: Rect, sides: T }

// Every word of a page, from the top down.
pub type Lookout<T> { witnesses: List<Witness<T>> }

pub fn Lookout.new(take witnesses: List<Witness<T>>) -> Lookout<T> {
  witnesses.sort_by(word => word.rect.middle())
  Lookout { witnesses }
}

// The words, right across the page, whose middles are between two heights.
pub fn Lookout.between(self, top: Int, bottom: Int) -> [Witness<T>] {
  rest = @witnesses[@witnesses.partition_point(word => word.rect.middle() <= top)..]
  rest[..rest.partition_point(word => word.rect.middle() < bottom)]
}

pub table Way | step: Int {
  up          | -1
  down        | 1
}

// The part of a page that a walk covers. `reach` is how far up or down from the gap it goes, and
// without one it goes to the page's edge.
pub data Lane { left: Int, right: Int, reach: Int? = none }

// The words of other rows that touch the lane, starting with those nearest to the gap.
pub fn Lookout.walk(self, gap: Rect, way: Way, lane: Lane) -> Walk<T> {
  below = @witnesses.partition_point(word => word.rect.middle() < gap.middle())
  Walk { witnesses: @witnesses, gap, lane, step: way.step, at: below + min(way.step, 0) }
}

pub type Walk<T> { witnesses: [Witness<T>], gap: Rect, lane: Lane, step: Int, at: Int }

pub Walk<T> is Iterator {
  fn next(edit self) -> read Witness<T>? {
    while @witnesses.get(@at) is some(word) {
      @at += @step
      rect = word.rect
      if @lane.reach is some(reach) and (rect.middle() - @gap.middle()).abs() > reach { break }
      if rect.right < @lane.left or rect.left > @lane.right { continue }
      if not rect.is_level_with(@gap) { return word }
    }

    none
  }
}
