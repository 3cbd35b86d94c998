// Breaks a list of entries into large-print lines.
import ./layout { Entry }
import ./page { Length }

// The app's sizes are in any one unit, such as pixels.
pub data Display { screen_width: Length, print_size: Length }

// How many characters fit on a line, allowing each 0.6 of the print size.
pub fn Display.line_width(self) -> Int {
  claim 3 * result * @print_size <= 5 * @screen_width < 3 * (result + 1) * @print_size

  5 * @screen_width / (3 * @print_size)
}

pub spec fn width_of(line: [Entry]) -> Int {
  if line.size == 0 { 0 } else { line.sum(entry => entry.space + entry.width) - line[0].space }
}

// A line has words of just one passage. It fits, unless it's one word that's too long by itself.
pub spec fn is_line(line: [Entry], width: Int) -> Bool {
  line.size > 0
    and every entry in line { entry.passage == line[0].passage }
    and (line.size == 1 or width_of(line) <= width)
}

// Where the line that starts at `start` ends.
pub fn end_of_line(entries: [Entry], start: Size, width: Int) -> Size {
  require start < entries.size
  claim start < result <= entries.size and is_line(entries[start..result], width)

  keep_word_whole(entries, start, fill(entries, start, width), width)
}

// Where the line would end if a broken word could be split like any two words.
fn fill(entries: [Entry], start: Size, width: Int) -> Size {
  require start < entries.size
  claim start < result <= entries.size and is_line(entries[start..result], width)

  // The line is as full as it can be.
  claim result == entries.size or not is_line(entries[start..result + 1], width)

  var end = start + 1, used = Int(entries[start].width)
  while entries.get(end) is some(next) and next.passage == entries[start].passage {
    added = next.space + next.width - entries[end - 1].hyphen_width()
    if used + added > width { break }
    used += added
    end += 1
  }

  end
}

// Moves a line's `end` back to the start of a broken word that it would split, unless that word is
// longer than a whole line.
fn keep_word_whole(entries: [Entry], start: Size, end: Size, width: Int) -> Size {
  var first = end
  while first > start and is_mid_word(entries, first) { first -= 1 }
  if first == start or first == end { return end }

  var after = end
  while is_mid_word(entries, after) { after += 1 }
  if after <= fill(entries, first, width) { first } else { end }
}

// Whether the point just before entry `at` is inside a broken word.
fn is_mid_word(entries: [Entry], at: Int) -> Bool {
  0 < at < entries.size and match entries[at - 1].part {
    :first_half => true
    :drop_capital => entries[at].part is :first_half
    :other => false
  }
}

// Where the line that ends at `end` starts. The passage is wrapped from its beginning, so going
// back gives the lines that reading it from there would.
pub fn start_of_line(entries: [Entry], end: Size, width: Int) -> Size {
  require 0 < end <= entries.size
  claim result < end and is_line(entries[result..end], width)

  var start = end - 1
  while start > 0 and entries[start - 1].passage == entries[end - 1].passage { start -= 1 }
  loop {
    full = fill(entries[..end], start, width)
    if full == end { return start }

    // Whether a word is too long depends on all of it, even if `end` is inside it.
    start = keep_word_whole(entries, start, full, width)
  }
}
