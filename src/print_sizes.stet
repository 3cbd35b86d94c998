// Judges one size of print beside another. Sizes are heights, and `body` is that of the print that
// most of the page's words are in. Each test has its own threshold, since each guards against a
// different misreading.

// The size of print, beside the body's or some other.
pub type Print = small | ordinary | large

pub fn Print.of(height: Int, body: Int) -> Print {
  if is_large(height, body) { return :large }
  if is_small(height, body) { :small } else { :ordinary }
}

// A caption's print is, and so is a superscript's.
pub fn is_small(height: Int, body: Int) -> Bool { 100 * height <= 90 * body }

// What larger print can do, from the smallest size up.

// A few rows of such print are a heading.
pub fn is_large(height: Int, body: Int) -> Bool { 100 * height >= 115 * body }

// A heading in such print is the title of a new story in the contents.
pub fn can_start_story(height: Int, body: Int) -> Bool { 100 * height > 130 * body }

// Such print may reach over a true gutter in the `text`, so it shows nothing about a gap there.
pub fn can_span_gutter(height: Int, text: Int) -> Bool { 100 * height >= 140 * text }

// A heading in such print is a headline, which can end the columns beside it as well as its own.
// A subheading is seldom so large.
pub fn can_break_columns(height: Int, body: Int) -> Bool { 100 * height > 155 * body }

// A scanned subheading may measure more than it is.
pub fn can_break_scanned_columns(height: Int, body: Int) -> Bool { 100 * height >= 160 * body }

// How closely two prints agree, from the strictest test to the loosest.

// For two prints that fall in different kinds of `Print`. They have to agree this closely to be one
// story's text, since a subheading is little larger.
pub fn differ_only_by_error(height: Int, other: Int) -> Bool {
  100 * (height - other).abs() <= 4 * height
}

// The usual test, which is that neither is small beside the other.
pub fn are_same(height: Int, other: Int) -> Bool {
  not is_small(min(height, other), max(height, other))
}

// Whether a heading is a level above the `other`. Unlike `are_same`, this takes a print that's just
// 10% smaller to be on the same level.
pub fn outranks(height: Int, other: Int) -> Bool { 100 * other < 90 * height }

// Two rows of one heading may measure this far apart, and so may two copies of one header.
pub fn may_be_one_heading(height: Int, other: Int) -> Bool {
  100 * min(height, other) >= 75 * max(height, other)
}
