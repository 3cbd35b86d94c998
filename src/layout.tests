import ./typeset { Sheet }

fn layout_of(first: [Size], second: [Size]) -> Layout? {
  var sheet = Sheet {}
  sheet.row(0, 0, "one two three")
  passages = [Passage { label: :heading, words: first }, Passage { label: :body, words: second }]
  Layout.of(sheet.page(), passages)
}

expect layout_of([2], [0, 1])?.order.map(entry => entry.word) == [2, 0, 1]

test "an analysis that loses, repeats or invents a word is rejected" {
  expect layout_of([2], [0]) is none
  expect layout_of([2], [0, 1, 2]) is none
  expect layout_of([2], [0, 0]) is none
  expect layout_of([2], [0, 1, 3]) is none
}
