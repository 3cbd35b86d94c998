// Finds where two spaces follow a sentence. Such a gap stands out as a gutter does, and a few of
// them often line up. So it's taken for one space, unless other rows show a gutter there.
import ./geometry { Rect, is_about }
import ./lookout { Lane, Lookout, Measures, Way, Witness }
import ./placed_words { PlacedWord, gaps_in }
import ./wording

// What lies between a word and the next. `extra` is the width of the second of two spaces. They're
// doubtful if they've been stretched, or if no sentence seems to follow.
type Break = space | two_spaces(extra: Int, is_doubtful: Bool) | wide

// What's on either side of a word. The ends of a run are `wide`.
data Breaks { before: Break, after: Break, previous_end: Int? }

// The runs, with each second space given to the word before it as padding.
pub fn with_single_spaces(take runs: List<List<PlacedWord>>) -> List<List<PlacedWord>> {
  for edit run in runs {
    for at in 1..run.size {
      if run[at - 1].has_stop and wording.only_closes(run[at].text) { run[at].has_stop = true }
    }
  }

  spaces = runs.flat_map(run => gaps_within_sentences(run))
  if spaces.is_empty() { return runs }

  measures = Measures.of(runs, spaces)
  breaks = runs.map(run => breaks_in(run, measures))
  if not breaks.any(run => run.any(each => each is :two_spaces(_, _))) { return runs }

  witnesses = List.filled_by(runs.size, at => witnesses_in(runs[at], breaks[at]))
  lookout = Lookout(witnesses.flat_map(run => run))
  for number, edit run in runs {
    var row_left = run[0].rect.left
    for at, each in breaks[number] {
      gap = run[at].extent().gap_to(run[at + 1].rect)
      if each is :two_spaces(extra, is_doubtful)
          and not is_gutter(gap, is_doubtful, row_left, lookout, measures) {
        run[at].second_space = extra
      } else if each is not :space {
        row_left = gap.right
      }
    }
  }

  runs
}

fn gaps_within_sentences(run: [PlacedWord]) -> List<Int> {
  var found = List<Int>()
  for at, gap in gaps_in(run) {
    if not run[at].has_stop { found.push(gap) }
  }

  found
}

fn breaks_in(run: [PlacedWord], measures: Measures) -> List<Break> {
  List.filled_by(run.size - 1, at => {
    gap = run[at].extent().gap_to(run[at + 1].rect)
    width = gap.width()
    if 2 * width <= 3 * measures.space { return Break.space }

    spaces = row_spaces(run[max(at - 2, 0)..min(at + 4, run.size)], gap.height())
    if spaces.any(space => 4 * width <= 5 * space) { return Break.space }
    if not run[at].has_stop or width > 3 * max(measures.print_height, gap.height()) {
      return Break.wide
    }

    single = (spaces + [measures.space]).first_where(
      space => 2 * (width - 2 * space).abs() < measures.space
    ) else return Break.wide
    is_stretched = 2 * width > 5 * measures.space
    runs_on = not wording.may_follow_stop(run[at].text, run[at + 1].text)
    if is_stretched and runs_on { return Break.wide }
    Break.two_spaces(width - single, is_doubtful: is_stretched or runs_on)
  })
}

// The gaps that are surely spaces: they're narrow for their print, or even, as a justified row's
// are.
fn row_spaces(words: [PlacedWord], height: Int) -> List<Int> {
  gaps = gaps_in(words)
  gaps_within_sentences(words).filter(gap => {
    2 * gap < height or gaps.count(other => is_about(other, gap)) > 1
  })
}

fn witnesses_in(run: [PlacedWord], breaks: [Break]) -> List<Witness<Breaks>> {
  List.filled_by(run.size, at => Witness {
    rect: run[at].extent(),
    sides: Breaks {
      before: breaks.get(at - 1) else :wide,
      after: breaks.get(at) else :wide,
      previous_end: run.get(at - 1)?.rect.right,
    },
  })
}

// `row_left` is where the gap's row starts.
fn is_gutter(
  gap: Rect,
  is_doubtful: Bool,
  row_left: Int,
  lookout: Lookout<Breaks>,
  measures: Measures,
) -> Bool {
  up = follow_clearing(gap, :up, row_left, lookout, measures)
  down = follow_clearing(gap, :down, row_left, lookout, measures)
  up.parts_row
    or down.parts_row
    or up.row_count + down.row_count >= rows_needed(is_doubtful, up.is_crossed or down.is_crossed)
}

// How many rows have to start or stop at a gap to make it a gutter. A few often do by chance.
table rows_needed(is_doubtful: Bool, is_crossed: Bool) -> Int {
  true  | false => 1
  false | false => 4
  _     | true  => 6
}

// `parts_row` says that another row has text on both sides, and more than a sentence's end between.
// `row_count` is how many others start or stop at the gap.
data Clearing { parts_row: Bool = false, row_count: Int = 0, is_crossed: Bool = false }

// Walks away from a gap, for as long as more than a space of it stays clear.
fn follow_clearing(
  gap: Rect,
  way: Way,
  row_left: Int,
  lookout: Lookout<Breaks>,
  measures: Measures,
) -> Clearing {
  slack = gap.width() / 4
  lane = Lane { left: gap.left - slack, right: gap.right + slack, reach: measures.reach() }
  is_past_indents = geometry.could_be_column(gap.left - row_left, measures.print_height)
  var found = Clearing {}, clear = gap
  for Witness { rect, sides } in lookout.walk(gap, way, lane) {
    is_after = rect.center() > clear.center()
    if is_after {
      clear.right = min(clear.right, rect.left)
    } else {
      clear.left = max(clear.left, rect.right)
    }

    if 2 * clear.width() <= 3 * measures.space {
      is_crossed = measures.is_crossing(rect, gap, max(gap.height(), measures.print_height))
      return Clearing { ..found, is_crossed }
    }

    if is_after and sides.before is :wide and sides.previous_end is some(end) and end > row_left {
      return Clearing { ..found, parts_row: true }
    }

    stops_here = sides.after is :wide and rect.right <= gap.left + slack
    starts_here = is_past_indents and sides.before is :wide | :two_spaces(_, true)
    if (if is_after { starts_here } else { stops_here }) { found.row_count += 1 }
  }

  found
}
