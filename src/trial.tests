// The trial of 16,000 crowded pages whose figures README.md gives. They're exact, so a change that
// reads more pages well or badly shows here. If it's for the better, update both.
import random
import ./grading
import ./newsletter { Style }
import ./typeset { real_fonts }

// Three pages in four are scans in the measurements of a real font, and half of those are tilted.
fn style_of(seed: Int, is_justified: Bool, is_rough: Bool) -> Style {
  var rng = random.new(u64(seed + 1_000_000))
  is_scan = rng.below(4) > 0
  Style {
    is_justified,
    indents: rng.below(2) == 0,
    hugs_letters: false,
    degrees: if is_scan and rng.below(2) == 0 { F64(rng.below(41) - 20) / 10.0 } else { 0.0 },
    is_rough,
    has_pictures: true,
    has_subheadings: true,
    has_captions: true,
    scan_font: if is_scan { some(real_fonts[rng.below(real_fonts.size)]) } else { none },
  }
}

// The pages with the two worst faults are listed by their seeds, and the others are counted.
data Tally {
  joined_columns: List<Int>,
  story_set_aside: List<Int>,
  columns_out_of_turn: Int,
  words_out_of_turn: Int,
  caption_in_story: Int,
  wrong_heading: Int,
}

fn tally_of_4000(is_justified: Bool, is_rough: Bool) -> Tally {
  seeds = List.filled_by(4_000, seed => seed)
  faults = seeds.map(seed => grading.faults_of(seed, style_of(seed, is_justified, is_rough)))
  Tally {
    joined_columns: seeds.filter(seed => faults[seed].has(:joined_columns)),
    story_set_aside: seeds.filter(seed => faults[seed].has(:story_set_aside)),
    columns_out_of_turn: faults.count(page => page.has(:columns_out_of_turn)),
    words_out_of_turn: faults.count(page => page.has(:words_out_of_turn)),
    caption_in_story: faults.count(page => page.has(:caption_in_story)),
    wrong_heading: faults.count(page => page.has(:wrong_heading)),
  }
}

test "clean, ragged pages" {
  set_time_limit(120s)
  expect tally_of_4000(is_justified: false, is_rough: false) == Tally {
    joined_columns: [],
    story_set_aside: [],
    columns_out_of_turn: 53,
    words_out_of_turn: 0,
    caption_in_story: 0,
    wrong_heading: 0,
  }
}

test "clean, justified pages" {
  set_time_limit(120s)
  expect tally_of_4000(is_justified: true, is_rough: false) == Tally {
    joined_columns: [642, 1949, 3491, 3908],
    story_set_aside: [],
    columns_out_of_turn: 67,
    words_out_of_turn: 239,
    caption_in_story: 0,
    wrong_heading: 1,
  }
}

test "rough, ragged pages" {
  set_time_limit(120s)
  expect tally_of_4000(is_justified: false, is_rough: true) == Tally {
    joined_columns: [],
    story_set_aside: [3037],
    columns_out_of_turn: 65,
    words_out_of_turn: 4,
    caption_in_story: 88,
    wrong_heading: 848,
  }
}

test "rough, justified pages" {
  set_time_limit(120s)
  expect tally_of_4000(is_justified: true, is_rough: true) == Tally {
    joined_columns: [
      106, 163, 266, 590, 714, 1073, 1239, 1297, 1409, 1711, 1728, 1779, 1907, 1939, 2004, 2290,
      2340, 2388, 2476, 2494, 2873, 3478, 3726, 3927,
    ],
    story_set_aside: [3037, 3417],
    columns_out_of_turn: 103,
    words_out_of_turn: 306,
    caption_in_story: 86,
    wrong_heading: 855,
  }
}
