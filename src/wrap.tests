import ./layout { Part }

// Entries for words of these widths, with a new passage after each 0.
fn entries_of(widths: [Size]) -> List<Entry> {
  var entries = List<Entry>(), passage = 0
  for width in widths {
    if width == 0 {
      passage += 1
    } else {
      entries.push(Entry { word: entries.size, passage, label: :body, width })
    }
  }

  entries
}

expect Display { screen_width: 600, print_size: 50 }.line_width() == 20
expect Display { screen_width: 600, print_size: 51 }.line_width() == 19

test "a line takes the words that fit, with a space between each two" {
  entries = entries_of([3, 6, 4, 5])
  expect end_of_line(entries, 0, 9) == 1
  expect end_of_line(entries, 0, 10) == 2
  expect end_of_line(entries, 1, 99) == 4
}

test "the parts of a hyphenated word need no space between them" {
  var entries = entries_of([6, 4])
  entries[1].space = 0
  expect end_of_line(entries, 0, 10) == 2
  expect end_of_line(entries, 0, 9) == 1
}

test "a line ends with its passage" {
  entries = entries_of([3, 3, 0, 3])
  expect end_of_line(entries, 0, 99) == 2
  expect start_of_line(entries, 3, 99) == 2
}

test "a word that's too long gets a line to itself" {
  entries = entries_of([1, 30, 1])
  expect end_of_line(entries, 0, 10) == 1
  expect end_of_line(entries, 1, 10) == 2
  expect end_of_line(entries, 0, 0) == 1
}

test "going back gives the same lines as going forward" (
  widths: List<u8>,
  parts: List<Part>,
  width: u8,
) {
  var entries = entries_of(widths.map(each_width => Size(each_width % 12)))
  for at, part in parts.first_items(entries.size) { entries[at].part = part }
  var start = 0
  while start < entries.size {
    end = end_of_line(entries, start, width)
    expect start_of_line(entries, end, width) == start
    start = end
  }
}
