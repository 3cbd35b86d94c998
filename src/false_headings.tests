import random
import ./analysis
import ./layout { Label }
import ./sources { Source, labels_on }
import ./typeset { Sheet, garden_row, tea_row }

// A story that has a long paragraph among short ones, beside a list with more words.
fn story_beside_list_is_read_whole(seed: Int) -> Bool {
  var rng = random.new(u64(seed)), sheet = Sheet {}, labels = List<Label>(), y = 1_500
  source = Source.drawn(edit rng)
  sheet.row(500, 1_150, "Garden news", size: 240)
  labels.grow_to(sheet.words.size, :heading)

  count = 2 + rng.below(4)
  long = rng.below(count)
  for at in 0..count {
    row_count = if at == long { 5 + rng.below(4) } else { 1 + rng.below(4) }
    sheet.prose(500, y, row_count, garden_row)
    y += 120 * row_count + 60 + rng.below(120)
  }

  sheet.prose(2_600, 1_500, 45, tea_row, size: 55 + rng.below(36))
  labels.grow_to(sheet.words.size, :body)
  source.read(sheet).flat_map(((label, words)) => words.map(word => (label, word)))
    == List.filled_by(labels.size, at => (labels[at], Size(at)))
}

test "a story's paragraphs are read in turn as body, however small the list beside them is" {
  set_time_limit(120s)
  seeds = List.filled_by(500, seed => seed)
  expect seeds.filter(seed => not story_beside_list_is_read_whole(seed)) == []
}

// A paragraph that stops at 2,080, beside a list.
fn beside_list(list_size: Int = 75) -> Sheet {
  var sheet = Sheet {}
  sheet.prose(500, 1_500, 5, garden_row)
  sheet.prose(2_600, 1_500, 40, tea_row, list_size)
  sheet
}

test "such a story goes on past a subheading or a picture" {
  var sheet = beside_list()
  sheet.prose(500, 3_000, 2, garden_row)
  expect labels_on(sheet) == [:body, :body, :body]

  sheet.row(500, 2_700, "What to bring", size: each(115, 140))
  expect labels_on(sheet) == [:body, :heading, :body, :body]
}

test "a row of capitals in it is a heading, but doesn't start a story" {
  var sheet = beside_list(each(60, 75))
  sheet.row(500, 2_220, "WHAT TO BRING")
  sheet.prose(500, each(2_340, 2_460), 3, garden_row)
  expect labels_on(sheet) == [:body, :heading, :body, :body]
  expect analysis.analyze(sheet.page()).pieces.size == 1
}

test "a heading in the print of a large opening paragraph is still one, if it doesn't follow that" {
  var sheet = Sheet {}
  sheet.prose(500, 1_100, 5, garden_row, size: 140)
  sheet.prose(500, 2_100, each(0, 3), garden_row)
  sheet.row(500, 2_600, "What to bring", size: 140)
  sheet.prose(500, 2_800, 12, garden_row)
  expect labels_on(sheet).last_items(2) == [:heading, :body]
}
