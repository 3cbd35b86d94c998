// Finds a story's headline where it's repeated over its continuation, which would otherwise look
// like a running header.
import unicode
import ./geometry { Rect }
import ./jumps
import ./margins { Neighbor }
import ./page { Page }
import ./print_sizes
import ./rows { Row }
import ./sifting { Sifted }
import ./survey { Survey }

// The rows of the headings that are large enough to start a story, from the top down.
pub fn title_rows(survey: Survey) -> List<Row> {
  survey.blocks
    .filter(block => block.print is :large)
    .flat_map(block => block.paragraphs())
    .filter(each => each.is_heading and each.jump is none and each.can_start_story(survey.body))
    .flat_map(title => title.rows)
    .sorted_by(row => row.rect.top)
}

// The page's words that are in a headline which it shares with the neighbor.
pub fn shared_words(page: Page, own: Survey, neighbor: Neighbor) -> Set<Size> {
  wordings = if neighbor.offset < 0 {
    lines = return_lines(own, neighbor.number)
    if lines.is_empty() { return Set() }
    copied_wordings(survey_of(neighbor.page), own, page, lines)
  } else {
    if not neighbor.page.words.any(word => jumps.has_keyword(word.text)) { return Set() }
    later = survey_of(neighbor.page)
    lines = return_lines(later, neighbor.number - neighbor.offset)
    copied_wordings(own, later, neighbor.page, lines)
  }

  Set.of(
    title_rows(own).filter(row => wordings.has(wording_of(row))).flat_map(row => row.indexes())
  )
}

// This is much of the work of analyzing a page, so it's done only when nothing quicker settles it.
fn survey_of(page: Page) -> Survey { Survey.of(Sifted.of(page).words) }

fn wording_of(row: Row) -> Text { unicode.fold_simple(row.text()).replace(" ", "") }

// The wording of the title rows in a later page's margins that are copied from an earlier page, and
// stand right over or under one of its return `lines`.
fn copied_wordings(earlier: Survey, later: Survey, later_page: Page, lines: [Rect]) -> Set<Text> {
  originals = Set.of(title_rows(earlier).map(wording_of))
  copies = title_rows(later).filter(row => originals.has(wording_of(row)))
  over = lines.flat_map(line => adjoining_words(line, later.rows, rect => line.is_under(rect)))
  under = lines.flat_map(line => adjoining_words(line, later.rows, rect => rect.is_under(line)))
  found = headings_from(Set.of(over), copies.reversed()) + headings_from(Set.of(under), copies)
  Set.of(found.filter(row => margins.hold(later_page, row.tight_rect())).map(wording_of))
}

// The rows that begin with one of these words, and any later in the list that go on from them.
fn headings_from(first_words: Set<Size>, some_rows: [Row]) -> List<Row> {
  var found = List<Row>()
  for row in some_rows {
    if first_words.has(row.words[0].index)
        or found.any(each => are_one_heading(each.rect, row.rect)) {
      found.push(row)
    }
  }

  found
}

// The rows may be further apart than a block's, since a scan's print can measure less than it is.
fn are_one_heading(row: Rect, other: Rect) -> Bool {
  row.is_stacked_with(other)
    and print_sizes.may_be_one_heading(row.height(), other.height())
    and 8 * row.distance_up_or_down(other) < 5 * max(row.height(), other.height())
}

// The return lines that name page `source`, each as wide as its column.
fn return_lines(survey: Survey, source: Int) -> List<Rect> {
  survey.rows
    .filter(row => row.jump() is some(:returning(named, _)) and named == source)
    .map(line => widened(line.rect, survey.rows))
}

// A return line may be at one side of its column, whose width shows in the row under it.
fn widened(line: Rect, page_rows: [Row]) -> Rect {
  next = page_rows.first_where(row => row.rect.is_under(line)) else return line
  Rect { ..line.union(next.rect), top: line.top, bottom: line.bottom }
}

// The first word of each row that's next to the line on one side, and within twice its own height.
fn adjoining_words(line: Rect, page_rows: [Row], is_on_side: fn(Rect) -> Bool) -> List<Size> {
  var on_side = List<(Rect, Size)>()
  for row in page_rows {
    if is_on_side(row.rect) { on_side.push((row.rect, row.words[0].index)) }
  }

  (nearest, _) = on_side.min_by(((rect, _)) => rect.distance_up_or_down(line)) else return []
  on_side
    .filter(((rect, _)) => rect.is_level_with(nearest) and rect.is_stacked_with(line))
    .map(((_, word)) => word)
}
