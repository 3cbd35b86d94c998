// Makes up paragraphs whose words the printer broke, and compares their lines with a slow model.
// The model knows each word as it was written, and measures a line by spelling it out.
import random { Rng }
import ./document { Document }
import ./reading
import ./sources
import ./stream { Direction }
import ./typeset { Sheet }

const sample_count = 300

// The printer may break a word at a "/", and always ends a row at a "|".
const vocabulary = """
  a to tea hall gar/den af/ter/wards com/mu/ni/ty Ca/fé, ex/tra/or/di/nar/i/ly
  well-known An/glo-|Sax/on 1962-|64 mother-in-|law
  """

// One of the words that the app sends. `hyphen` is the printer's, and may be empty. `whole` is the
// word that it's part of.
data Fragment { letters: Text, hyphen: Text = "", whole: Text, is_spaced: Bool }

fn write(edit rng: Rng) -> List<Fragment> {
  words = vocabulary.words().list()
  var written = List<Fragment>()
  for _ in 0..12 {
    for at, word in words[rng.below(words.size)].split('|') {
      whole = word.replace("/", "")
      var fragment = Fragment { letters: "", whole, is_spaced: at == 0 }
      for syllable in word.split('/') {
        if not fragment.letters.is_empty() and rng.below(2) == 0 {
          written.push(Fragment { ..fragment, hyphen: ["-", "‐", "\u{ad}"][rng.below(3)] })
          fragment = Fragment { letters: "", whole, is_spaced: false }
        }

        fragment.letters.add(syllable)
      }

      written.push(fragment)
    }
  }

  written
}

fn sheet_of(written: [Fragment]) -> Sheet {
  text = written.map(each => "{if each.is_spaced { " " } else { "\n" }}{each.letters}{each.hyphen}")
  var sheet = Sheet {}
  sheet.rows(500, 1_500, text.join("").lines())
  sheet
}

fn spell(line: [Fragment]) -> Text {
  letters = line.map(each => "{if each.is_spaced { " " } else { "" }}{each.letters}").join("")
  letters.trim() + line[line.size - 1].hyphen
}

data Line { text: Text, words: List<Size>, overflows: Bool }

// Each line is the longest that fits, and splits no word that could have a line to itself.
fn model_lines(written: [Fragment], from: Size, to: Size, width: Size) -> List<Line> {
  if from == to { return [] }

  var end = from + 1
  for later in from + 2..=to {
    last = written[later - 1]
    may_end = later == to or last.hyphen.is_empty() or last.whole.char_count() > width
    if may_end and spell(written[from..later]).char_count() <= width { end = later }
  }

  text = spell(written[from..end])
  words = List.filled_by(end - from, at => Size(from + at))
  [Line { text, words, overflows: text.char_count() > width }]
    + model_lines(written, end, to, width)
}

fn served_lines(document: Document, at: Size, direction: Direction, width: Size) -> List<Line> {
  reading.lines_from(document, at, direction, width)
    .map(line => Line { text: line.text, words: line.words, overflows: line.overflows })
}

test "from any word, at any width, the lines in both directions are the model's" {
  set_time_limit(120s)
  for seed in 0..sample_count {
    var rng = random.new(u64(seed))
    written = write(edit rng)
    sheet = sheet_of(written)
    document = reading.document_of(sheet)
    expect sources.reading_order(sheet.page()).map(item => item.text) == [spell(written)]
    for width in 1..=24 {
      for at in 0..written.size {
        expect served_lines(document, at, :forward, width)
          == model_lines(written, at, written.size, width)
        expect served_lines(document, at, :back, width).reversed()
          == model_lines(written, 0, at, width)
      }
    }
  }
}
