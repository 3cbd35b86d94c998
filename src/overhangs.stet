// Settles which superscripts take up room. The room that a row has made for one isn't a gap. But
// one that just hangs over a space or into a gutter mustn't make that look narrower.
import ./geometry { is_about }
import ./gutters { Gutters }
import ./placed_words { PlacedWord, gaps_beside, gaps_in }

// The runs, with no width for any superscript that overhangs.
pub fn discounted(take runs: List<List<PlacedWord>>) -> List<List<PlacedWord>> {
  if runs.all(run => run.all(word => word.superscript_width == 0)) { return runs }

  page_gutters = Gutters.ignoring_superscripts(runs)
  for edit run in runs {
    gaps = gaps_in(run)
    for at, edit word in run {
      if word.superscript_width == 0 { continue }
      if at == gaps.size or overhangs(word, gaps[at], gaps_beside(gaps, at), page_gutters) {
        word.superscript_width = 0
      }
    }
  }

  runs
}

// `space` follows the word's superscript, and `others` are the spaces before and after that one.
fn overhangs(word: PlacedWord, space: Int, others: [Int], page_gutters: Gutters) -> Bool {
  if 2 * space < page_gutters.measures.space { return true }
  if others.any(other => is_about(other, word.superscript_width + space)) { return true }

  rows_needed = if others.any(other => is_about(other, space)) { 2 } else { 1 }
  page_gutters.show_gutter_after(word.rect, word.extent().right + space, rows_needed)
}
