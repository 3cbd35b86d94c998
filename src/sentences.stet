// Finds where two spaces follow a sentence. Such a gap stands out as a gutter does, and a few of
// them often line up. So it's taken for one space, unless other rows show a gutter there.
import ./geometry { Rect, is_about }
import ./gutters
import ./placed_words { PlacedWord, gaps_in }
import ./print_sizes
import ./wording

// How far above and below a gap to look, in heights of the page's print.
const lookout_height = 10

// What lies between a word and the next. `extra` is the width of the second of two spaces. They're
// doubtful if they've been stretched, or if no sentence seems to follow.
type Break = space | two_spaces(extra: Int, is_doubtful: Bool) | wide

// A word, and what's on either side of it. The ends of a run are `wide`.
data Witness { rect: Rect, before: Break, after: Break, previous_end: Int? }

// The height of a page's print, and the usual space within its sentences.
data Measures { height: Int, space: Int }

// The runs, with each second space given to the word before it as padding.
pub fn with_single_spaces(take runs: List<List<PlacedWord>>) -> List<List<PlacedWord>> {
  for edit run in runs {
    for at in 1..run.size {
      if run[at - 1].has_stop and wording.only_closes(run[at].text) { run[at].has_stop = true }
    }
  }

  measures = Measures.of(runs) else return runs
  breaks = runs.map(run => measures.breaks_in(run))
  if not breaks.any(run => run.any(each => each is :two_spaces(_, _))) { return runs }

  witnesses = List
    .filled_by(runs.size, at => witnesses_in(runs[at], breaks[at]))
    .flat_map(run => run)
    .sorted_by(word => word.rect.middle())
  for number, edit run in runs {
    var row_left = run[0].rect.left
    for at, each in breaks[number] {
      gap = run[at].extent().gap_to(run[at + 1].rect)
      if each is :two_spaces(extra, is_doubtful)
          and not measures.is_gutter(gap, is_doubtful, row_left, witnesses) {
        run[at].second_space = extra
      } else if each is not :space {
        row_left = gap.right
      }
    }
  }

  runs
}

fn Measures.of(runs: [List<PlacedWord>]) -> Measures? {
  Measures {
    height: try geometry.quantile(runs.flat_map(run => run.map(word => word.rect.height())), 50),
    space: try geometry.quantile(runs.flat_map(run => gaps_within_sentences(run)), 25),
  }
}

fn gaps_within_sentences(run: [PlacedWord]) -> List<Int> {
  var found = List<Int>()
  for at, gap in gaps_in(run) {
    if not run[at].has_stop { found.push(gap) }
  }

  found
}

fn Measures.breaks_in(self, run: [PlacedWord]) -> List<Break> {
  List.filled_by(run.size - 1, at => {
    gap = run[at].extent().gap_to(run[at + 1].rect)
    width = gap.width()
    if 2 * width <= 3 * @space { return Break.space }

    spaces = row_spaces(run[max(at - 2, 0)..min(at + 4, run.size)], gap.height())
    if spaces.any(space => 4 * width <= 5 * space) { return Break.space }
    if not run[at].has_stop or width > 3 * max(@height, gap.height()) { return Break.wide }

    single = (spaces + [@space]).first_where(space => 2 * (width - 2 * space).abs() < @space)
      else return Break.wide
    is_stretched = 2 * width > 5 * @space
    runs_on = not wording.may_follow_stop(run[at].text, run[at + 1].text)
    if is_stretched and runs_on { return Break.wide }
    Break.two_spaces(width - single, is_doubtful: is_stretched or runs_on)
  })
}

// The gaps that are surely spaces: they're narrow for their print, or even, as a justified row's
// are.
fn row_spaces(words: [PlacedWord], height: Int) -> List<Int> {
  gaps = gaps_in(words)
  gaps_within_sentences(words).filter(gap => {
    2 * gap < height or gaps.count(other => is_about(other, gap)) > 1
  })
}

fn witnesses_in(run: [PlacedWord], breaks: [Break]) -> List<Witness> {
  List.filled_by(run.size, at => Witness {
    rect: run[at].extent(),
    before: breaks.get(at - 1) else :wide,
    after: breaks.get(at) else :wide,
    previous_end: run.get(at - 1)?.rect.right,
  })
}

// `row_left` is where the gap's row starts.
fn Measures.is_gutter(
  self,
  gap: Rect,
  is_doubtful: Bool,
  row_left: Int,
  witnesses: [Witness],
) -> Bool {
  (up, down) = (@follow(gap, row_left, witnesses, -1), @follow(gap, row_left, witnesses, 1))
  up.parts_row
    or down.parts_row
    or up.row_count + down.row_count >= rows_needed(is_doubtful, up.is_crossed or down.is_crossed)
}

// How many rows have to start or stop at a gap to make it a gutter. A few often do by chance.
table rows_needed(is_doubtful: Bool, is_crossed: Bool) -> Int {
  true  | false => 1
  false | false => 4
  _     | true  => 6
}

// `parts_row` says that another row has text on both sides, and more than a sentence's end between.
// `row_count` is how many others start or stop at the gap.
data Trail { parts_row: Bool = false, row_count: Int = 0, is_crossed: Bool = false }

// Walks up (a `step` of -1) or down from a gap, for as long as more than a space of it stays clear.
fn Measures.follow(self, gap: Rect, row_left: Int, witnesses: [Witness], step: Int) -> Trail {
  slack = gap.width() / 4
  is_past_indents = geometry.could_be_column(gap.left - row_left, @height)
  var at = witnesses.partition_point(word => word.rect.middle() < gap.middle()) + min(step, 0)
  var trail = Trail {}, clear = gap
  while witnesses.get(at) is some(word) {
    at += step
    rect = word.rect
    if (rect.middle() - gap.middle()).abs() > lookout_height * @height { break }
    if rect.right < gap.left - slack or rect.left > gap.right + slack { continue }
    if rect.is_level_with(gap) { continue }

    is_after = rect.center() > clear.center()
    if is_after {
      clear.right = min(clear.right, rect.left)
    } else {
      clear.left = max(clear.left, rect.right)
    }

    if 2 * clear.width() <= 3 * @space {
      is_near = rect.distance_up_or_down(gap) < gutters.crossing_reach * @height
      is_headline = print_sizes.can_span_gutter(rect.height(), max(gap.height(), @height))
      return Trail { ..trail, is_crossed: is_near and not is_headline }
    }

    if is_after and word.before is :wide and word.previous_end is some(end) and end > row_left {
      return Trail { ..trail, parts_row: true }
    }

    stops_here = word.after is :wide and rect.right <= gap.left + slack
    starts_here = is_past_indents and word.before is :wide | :two_spaces(_, true)
    if (if is_after { starts_here } else { stops_here }) { trail.row_count += 1 }
  }

  trail
}
