// Breaks a list of entries into large-print lines.
import ./layout { Entry }
import ./page { Length }

// The app's sizes are in any one unit, such as pixels.
pub data Display { screen_width: Length, print_size: Length }

// How many characters fit on a line, allowing each 0.6 of the print size.
pub fn Display.line_width(self) -> Int {
  claim 3 * result * @print_size <= 5 * @screen_width < 3 * (result + 1) * @print_size

  5 * @screen_width / (3 * @print_size)
}

pub spec fn width_of(line: [Entry]) -> Int {
  if line.size == 0 { 0 } else { line.sum(entry => entry.space + entry.width) - line[0].space }
}

// A line has words of just one passage. It fits, unless it's one word that's too long by itself.
pub spec fn is_line(line: [Entry], width: Int) -> Bool {
  line.size > 0
    and every entry in line { entry.passage == line[0].passage }
    and (line.size == 1 or width_of(line) <= width)
}

// Where the line that starts at `start` ends.
pub fn end_of_line(entries: [Entry], start: Size, width: Int) -> Size {
  require start < entries.size
  claim start < result <= entries.size and is_line(entries[start..result], width)

  // The line is as full as it can be.
  claim result == entries.size or not is_line(entries[start..result + 1], width)

  var end = start + 1, used = Int(entries[start].width)
  while entries.get(end) is some(next) and next.passage == entries[start].passage {
    added = next.space + next.width - entries[end - 1].hyphen_width()
    if used + added > width { break }
    used += added
    end += 1
  }

  end
}

// Where the line that ends at `end` starts. The passage is wrapped from its beginning, so going
// back gives the lines that reading it from there would.
pub fn start_of_line(entries: [Entry], end: Size, width: Int) -> Size {
  require 0 < end <= entries.size
  claim result < end and is_line(entries[result..end], width)

  var start = end - 1
  while start > 0 and entries[start - 1].passage == entries[end - 1].passage { start -= 1 }
  loop {
    next = end_of_line(entries[..end], start, width)
    if next == end { return start }
    start = next
  }
}
