// Rectangles and distances on a page, where y grows downward.
pub data Rect { left: Int, top: Int, right: Int, bottom: Int }

// This is never 0, since the height of print is the measure for the distances around it.
pub fn Rect.height(self) -> Int { max(@bottom - @top, 1) }

pub fn Rect.width(self) -> Int { @right - @left }

pub fn Rect.center(self) -> Int { (@left + @right) / 2 }

pub fn Rect.middle(self) -> Int { (@top + @bottom) / 2 }

pub fn Rect.union(self, other: Rect) -> Rect {
  Rect {
    left: min(@left, other.left),
    top: min(@top, other.top),
    right: max(@right, other.right),
    bottom: max(@bottom, other.bottom),
  }
}

// The space from this across to the `next`, as high as the two together.
pub fn Rect.gap_to(self, next: Rect) -> Rect {
  Rect { ..@union(next), left: @right, right: next.left }
}

// Whether the two could be on one printed line: they share half of the shorter one's height.
pub fn Rect.is_level_with(self, other: Rect) -> Bool {
  shared_height = min(@bottom, other.bottom) - max(@top, other.top)
  2 * shared_height >= min(@bottom - @top, other.bottom - other.top)
}

// Whether this is on a lower line than `other`, and some of it is straight below.
pub fn Rect.is_under(self, other: Rect) -> Bool {
  @left < other.right and other.left < @right and @top > other.top and not @is_level_with(other)
}

// The clear height between the two, which is negative if they overlap.
pub fn Rect.distance_up_or_down(self, other: Rect) -> Int {
  max(@top - other.bottom, other.top - @bottom)
}

// The clear width between the two, which is negative if they overlap.
pub fn Rect.distance_across(self, other: Rect) -> Int {
  max(@left - other.right, other.left - @right)
}

// Whether the two share half of the narrower one's width, at whatever heights they are.
pub fn Rect.shares_width_with(self, other: Rect) -> Bool {
  @left <= other.center() <= @right or other.left <= @center() <= other.right
}

// Whether `other` is straight above or below this, and within twice its height.
pub fn Rect.is_stacked_with(self, other: Rect) -> Bool {
  (@is_under(other) or other.is_under(self)) and @distance_up_or_down(other) <= 2 * @height()
}

// The position of the lowest of `others` that `rect` is under.
pub fn nearest_above(rect: Rect, others: [Rect]) -> Size? {
  var nearest: Size? = none
  for at, other in others {
    if not rect.is_under(other) { continue }
    if nearest is some(best) and others[best].bottom >= other.bottom { continue }
    nearest = at
  }

  nearest
}

pub fn bounds<T>(items: [T], rect_of: fn(T) -> Rect) -> Rect {
  require not items.is_empty()

  var all = rect_of(items[0])
  for item in items[1..] { all = all.union(rect_of(item)) }
  all
}

// Whether a distance is within a tenth of the `target`.
pub fn is_about(distance: Int, target: Int) -> Bool { 10 * (target - distance).abs() <= target }

// Whether text is wide enough to be a column by itself, and not just a label or a table's cell.
pub fn could_be_column(width: Int, print_height: Int) -> Bool { width >= 8 * print_height }

// The value that `percent` of the values are below, or none if there are no values.
pub fn quantile(take values: List<Int>, percent: Int) -> Int? {
  require 0 <= percent < 100

  values.sort()
  if values.is_empty() { none } else { values[values.size * percent / 100] }
}
