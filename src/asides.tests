import random
import ./sources { Source }
import ./typeset { Sheet, garden_row, tea_row }

fn left_of(column: Int) -> Int { 200 + 1_900 * column }

// A story in the body's print, whose columns stop at 2,440.
fn upper_story(column_count: Int) -> Sheet {
  var sheet = Sheet {}
  for column in 0..column_count { sheet.prose(left_of(column), 1_140, 11, garden_row) }

  sheet
}

// Under it is a story in small print, with up to seven rows to a column.
fn small_story_is_read_whole(seed: Int) -> Bool {
  var rng = random.new(u64(seed))
  (source, column_count) = (Source.drawn(edit rng), 2 + rng.below(2))
  (top, headline_size, size) = (2_560 + rng.below(500), 170 + rng.below(130), 65 + rng.below(26))
  var sheet = upper_story(column_count)
  sheet.row(
    left_of(0),
    top,
    ["Bridge closed", "Bridge to close in May"][rng.below(2)],
    headline_size,
  )

  text_top = top + headline_size + 30 + rng.below(150)
  for column in 0..column_count {
    sheet.prose(left_of(column), text_top + rng.below(20), 2 + rng.below(6), tea_row, size)
  }

  passages = source.read(sheet)
  passages.all(((label, _)) => not label.is_side)
    and passages.flat_map(((_, words)) => words).is_sorted()
}

test "a story under a headline is read whole, however small and short its columns are" {
  expect List.filled_by(500, seed => seed).filter(seed => not small_story_is_read_whole(seed)) == []
}

test "beside such a story, a caption has another print, another height or a label" {
  (text, size, y, is_caption) = each(
    ("The old hall", 85, 3_000, false),
    ("The old hall", 70, 3_000, true),
    ("The old hall", 85, 3_102, true),
    ("Photo: Ann Lee", 85, 3_000, true),
  )
  (story_column, other_column) = each((0, 1), (0, 2), (1, 0))
  var sheet = upper_story(3)
  sheet.row(left_of(story_column), 2_700, "Bridge closed", size: 240)
  sheet.rows(left_of(story_column), 3_000, List.filled(4, tea_row), size: 85)
  sheet.row(left_of(other_column), y, text, size)
  expect sources.read(sheet).any(((label, _)) => label is :caption) == is_caption
}

test "pictures under a headline keep their captions" {
  var sheet = upper_story(2)
  sheet.row(left_of(0), 2_700, "Bridge closed", size: 240)
  for column in 0..2 { sheet.row(left_of(column), 3_340, "The old hall", size: 80) }
  expect sources.read(sheet).count(((label, _)) => label is :caption) == 2
}
