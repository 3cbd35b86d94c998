// Compares how a made-up newsletter is read with how it was written, for tests.
import random
import ./newsletter { Style }
import ./sources
import ./typeset { Sheet }

pub type Fault =
  | joined_columns       // A passage has words from two columns.
  | story_set_aside      // A story's word is in the side list.
  | columns_out_of_turn  // The reading goes back to a column or a headline that it had passed.
  | words_out_of_turn    // The columns come in turn, but the words in one of them don't.
  | caption_in_story     // A caption's word is in the reading order.
  | wrong_heading        // A heading is labeled as body, or the other way round.

pub fn faults_of(seed: Int, style: Style) -> List<Fault> {
  written = newsletter.write(u64(seed), style)

  // The words are sent in a shuffled order. `origins` has each one's position as it was written.
  var origins = List.filled_by(written.sheet.words.size, at => at), rng = random.new(u64(seed))
  rng.shuffle(edit origins)
  page = Sheet { words: origins.map(at => written.sheet.words[at]) }.page()
  passages = sources.passages(page)
  order = passages.filter(passage => not passage.label.is_side)
  side = passages.filter(passage => passage.label.is_side)

  read = order.flat_map(passage => passage.words).map(word => origins[word])
  story = read.filter(word => not written.is_caption(word))
  keeps_columns_in_turn = story.map(word => written.column_of[word]).is_sorted()
  Fault.all.filter(fault => match fault {
    :joined_columns => passages.any(passage => {
      Set.of(passage.words.map(word => written.column_of[origins[word]])).size > 1
    })
    :story_set_aside => side.any(passage => {
      passage.words.any(word => not written.is_caption(origins[word]))
    })
    :columns_out_of_turn => not keeps_columns_in_turn
    :words_out_of_turn => keeps_columns_in_turn and not story.is_sorted()
    :caption_in_story => story.size < read.size
    :wrong_heading => order.any(passage => {
      passage.words.any(word => (passage.label is :heading) != written.is_heading(origins[word]))
    })
  })
}
