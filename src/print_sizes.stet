// Judges one size of print beside another. `body` is the size that most of the page's words are in.
// Each test has its own threshold, since each guards against a different misreading.

// The size of print, beside the body's or some other.
pub type Print = small | ordinary | large

pub fn Print.of(height: Int, body: Int) -> Print {
  if is_large(height, body) { return :large }
  if is_small(height, body) { :small } else { :ordinary }
}

// A caption's print is, and so is a superscript's.
pub fn is_small(height: Int, body: Int) -> Bool { 100 * height <= 90 * body }

// What larger print can do, from the smallest size up.

// A few rows of such print are a heading.
pub fn is_large(height: Int, body: Int) -> Bool { 100 * height >= 115 * body }

// A heading in such print is the title of a new story in the contents.
pub fn can_start_story(height: Int, body: Int) -> Bool { 100 * height > 130 * body }

// Such print may reach over a true gutter in the `text`, so it shows nothing about a gap there.
pub fn can_span_gutter(height: Int, text: Int) -> Bool { 100 * height >= 140 * text }

// An ordinary space in such print may be as wide as one of the page's gutters.
pub fn has_gutter_sized_spaces(height: Int, body: Int) -> Bool { 100 * height > 150 * body }

// A heading in such print is a headline, which can end the columns beside it as well as its own.
// A subheading is seldom so large.
pub fn can_break_columns(height: Int, body: Int) -> Bool { 100 * height > 155 * body }

// A scanned subheading may measure more than it is.
pub fn can_break_scanned_columns(height: Int, body: Int) -> Bool { 100 * height >= 160 * body }

// How closely two prints agree, from the strictest test to the loosest.

// For two prints that fall in different kinds of `Print`. They have to agree this closely to be one
// story's text, since a subheading is little larger.
pub fn differ_only_by_error(height: Int, other: Int) -> Bool {
  100 * (height - other).abs() <= 4 * height
}

// The usual test, which is that neither is small beside the other.
pub fn are_same(height: Int, other: Int) -> Bool {
  not is_small(min(height, other), max(height, other))
}

// Whether a heading is a level above the `other`. Unlike `are_same`, this takes a print that's just
// 10% smaller to be on the same level.
pub fn outranks(height: Int, other: Int) -> Bool { 100 * other < 90 * height }

// Two rows of one heading may measure this far apart, and so may two copies of one header.
pub fn may_be_one_heading(height: Int, other: Int) -> Bool {
  100 * min(height, other) >= 75 * max(height, other)
}

// How one word's box compares with the `text` around it, from the lowest box up.

// A speck on a scan may be read as a letter.
pub fn is_speck(height: Int, text: Int) -> Bool { 3 * height < text }

// A box that hugs a comma or a quotation mark is this low in any print.
pub fn may_hug_punctuation(height: Int, text: Int) -> Bool { 100 * height < 60 * text }

// A word's box may then need trimming. On a scan, an ordinary word with both tall letters and tails
// is a third taller than most.
pub fn is_oddly_tall_word(height: Int, text: Int) -> Bool { 100 * height >= 140 * text }

// A sign such as "&" or "|" may stand this much taller than the words in its own row.
pub fn may_be_sign_in_row(height: Int, text: Int) -> Bool { 100 * height <= 150 * text }

// A short word that stands high beside such a box needn't be a superscript.
pub fn may_be_drop_capital(height: Int, text: Int) -> Bool { 100 * height >= 175 * text }

// A first capital that's this tall is taken for a drop capital, and joined to the rest of its word.
pub fn dwarfs(height: Int, text: Int) -> Bool { 100 * height > 210 * text }

// A watermark is this tall, and so is a rule down a gutter.
pub fn may_be_stray(height: Int, text: Int) -> Bool { height >= 3 * text }

// A box's height may depend on which letters it has, so these go by the letters' mean width.
// `is_small` and `is_large` serve for widths too.

pub fn has_body_letters(width: Int, body_width: Int) -> Bool { 100 * width > 95 * body_width }

pub fn has_headline_letters(width: Int, body_width: Int) -> Bool { 100 * width > 150 * body_width }
