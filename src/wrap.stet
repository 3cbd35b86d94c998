// Breaks a list of entries into large-print lines.
import ./layout { Entry }
import ./page { Length }

// The app's sizes are in any one unit, such as pixels.
pub data Display { screen_width: Length, print_size: Length }

// How many characters fit on a line, allowing each 0.6 of the print size.
pub fn Display.line_width(self) -> Int {
  claim 3 * result * @print_size <= 5 * @screen_width < 3 * (result + 1) * @print_size

  5 * @screen_width / (3 * @print_size)
}

pub spec fn width_of(line: [Entry]) -> Int {
  if line.size == 0 { return 0 }
  line.sum(entry => entry.space + entry.width) - line[0].space - hyphens_left_out(line)
}

pub spec fn hyphens_left_out(line: [Entry]) -> Int {
  if line.size == 0 {
    0
  } else {
    line[..line.size - 1].count(entry => entry.part is :first_half)
  }
}

// A line has words of just one passage. It fits, unless it's one word that's too long by itself.
pub spec fn is_line(line: [Entry], width: Int) -> Bool {
  line.size > 0
    and every entry in line { entry.passage == line[0].passage }
    and (line.size == 1 or width_of(line) <= width)
}

// Whether a line from `start` has room for each of the entries up to `end`, in turn.
spec fn has_room(entries: [Entry], start: Int, end: Int, width: Int) -> Bool {
  0 <= start < end <= entries.size
    and every cut in start + 1..end + 1 { is_line(entries[start..cut], width) }
}

// The first point from `at` on that isn't inside a broken word.
spec fn end_of_word(entries: [Entry], at: Int) -> Int {
  claim result >= at and not is_mid_word(entries, result)
  claim every inside in at..result { is_mid_word(entries, inside) }

  if at < entries.size and is_mid_word(entries, at) { end_of_word(entries, at + 1) } else { at }
}

// Whether `cut` splits a broken word that would fit on a line, from entry `first` to its end.
spec fn splits_short_word(entries: [Entry], first: Int, cut: Int, width: Int) -> Bool {
  after = end_of_word(entries, first + 1)
  first < cut < after and not is_mid_word(entries, first) and has_room(entries, first, after, width)
}

// Where the line that starts at `start` ends.
pub fn end_of_line(entries: [Entry], start: Size, width: Int) -> Size {
  require start < entries.size
  claim start < result <= entries.size and is_line(entries[start..result], width)

  // No broken word is split that could be shown whole, and nothing else leaves a line short.
  claim every first in start..result { not splits_short_word(entries, first, result, width) }
  spec fullest = fill(entries, start, width)
  claim result == fullest or splits_short_word(entries, result, fullest, width)

  keep_word_whole(entries, start, fill(entries, start, width), width)
}

// Where the line would end if a broken word could be split like any two words.
fn fill(entries: [Entry], start: Size, width: Int) -> Size {
  require start < entries.size
  claim has_room(entries, start, result, width)
  claim result == entries.size or not is_line(entries[start..result + 1], width)

  var end = start + 1, used = Int(entries[start].width)
  while entries.get(end) is some(next) and next.passage == entries[start].passage {
    added = next.space + next.width - entries[end - 1].hyphen_width()
    if used + added > width { break }
    used += added
    end += 1
  }

  end
}

// Moves a line's `end` back to the start of a broken word that it would split, unless that word is
// longer than a whole line.
fn keep_word_whole(entries: [Entry], start: Size, end: Size, width: Int) -> Size {
  require start < end <= entries.size
  claim start < result <= end
  claim result == end or splits_short_word(entries, result, end, width)
  claim every at in start + 1..result { not splits_short_word(entries, at, result, width) }

  var first = end
  while first > start and is_mid_word(entries, first) {
    invariant every at in first + 1..end + 1 { is_mid_word(entries, at) }

    first -= 1
  }

  if first == start or first == end { return end }

  var after = end
  while is_mid_word(entries, after) {
    invariant every at in first + 1..after { is_mid_word(entries, at) }

    after += 1
  }

  if after <= fill(entries, first, width) { first } else { end }
}

// Whether the point just before entry `at` is inside a broken word.
fn is_mid_word(entries: [Entry], at: Int) -> Bool {
  0 < at < entries.size and match entries[at - 1].part {
    :first_half => true
    :drop_capital => entries[at].part is :first_half
    :other => false
  }
}

// Where the line that ends at `end` starts. The passage is wrapped from its beginning, so going
// back gives the lines that reading it from there would.
pub fn start_of_line(entries: [Entry], end: Size, width: Int) -> Size {
  require 0 < end <= entries.size
  claim result < end and is_line(entries[result..end], width)

  var start = end - 1
  while start > 0 and entries[start - 1].passage == entries[end - 1].passage { start -= 1 }
  loop {
    full = fill(entries[..end], start, width)
    if full == end { return start }

    // Whether a word is too long depends on all of it, even if `end` is inside it.
    start = keep_word_whole(entries, start, full, width)
  }
}
