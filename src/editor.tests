// Makes up newsletters that are full of jump lines, and works out their stories slowly, straight
// from the rules. It shares no code with the server. Pages are numbered from 1.
import random { Rng }
import ./typeset { Sheet }

type Kind = text | headline | subheading | onward(Int) | returning(Int)

// A passage of one row. `names` are its words that could match a title, in lower case.
pub data Line { page: Int, first_word: Int, kind: Kind, text: Text, names: List<Text> }

pub data Id { page: Int, word: Int }

pub fn Line.ids(self) -> List<Id> {
  List.filled_by(@text.words().count(), at => Id { page: @page, word: @first_word + at })
}

fn Line.is_heading(self) -> Bool { @kind is :headline | :subheading }

fn Line.is_return(self) -> Bool { @kind is :returning(_) }

pub const page_count = 4
pub const sample_count = 1_500

pub fn write(seed: Int) -> List<Line> {
  var rng = random.new(u64(seed)), lines = List<Line>()
  for page in 1..=page_count {
    var first_word = 0
    for _ in 0..rng.below(9) {
      (kind, text, names) = make_up(edit rng, page)
      lines.push(Line { page, first_word, kind, text, names })
      first_word += text.words().count()
    }
  }

  lines
}

const reaches = [0, 1, 1, 1, 2, 2]
const topics: List<Text> = ["Bridge", "WALK:", "walk", "Hall,", "Fete", "Tea"]

fn make_up(edit rng: Rng, page: Int) -> (Kind, Text, List<Text>) {
  topic = topics[rng.below(topics.size)]
  names: List<Text> = if topic == "Tea" {
    []
  } else {
    [topic.lower_ascii().replace(":", "").replace(",", "")]
  }

  (later, earlier) = (page + reaches[rng.below(6)], page - reaches[rng.below(6)])
  match rng.below(12) {
    0..=1 => (:text, "our {topic} is on at ten or so to two", names)
    2..=3 => (:headline, "The {topic}", names)
    4 => (:subheading, "A {topic}", names)
    5..=6 => (:onward(later), "Continued on page {later}", [])
    7 => (:onward(page + 1), "(Continued overleaf)", [])
    8..=10 if earlier >= 0 => (:returning(earlier), "{topic} continued from page {earlier}", names)
    else => (:returning(page - 1), "Continued from page {page - 1}", [])
  }
}

// A long caption shows the size of the body's print, whatever else the page has.
pub fn typeset(lines: [Line], page: Int) -> Sheet {
  var sheet = Sheet {}
  for at, line in lines.filter(each => each.page == page) {
    size = match line.kind {
      :headline => 140
      :subheading => 120
      else => 100
    }

    sheet.row(500, 1_200 + 500 * at, line.text, size)
  }

  sheet.row(500, 6_000, "Photo:" + " a".repeat(20))
  sheet
}

fn is_cut_before(lines: [Line], at: Size) -> Bool {
  (previous, line) = (lines[at - 1], lines[at])
  if previous.kind is :onward(named) {
    is_named_back =
      lines.any(other => other.page == named and other.kind == :returning(previous.page))
    if line.page == previous.page or named != previous.page + 1 or is_named_back { return true }
  }

  var start = at
  while start > 0 and come_together(lines[start - 1], lines[start]) { start -= 1 }
  if start < at {
    return line.is_return() and lines[start..at].any(other => other.is_return())
  }

  opening(lines[at..]).any(other => other.kind is :headline | :returning(_))
}

fn come_together(first: Line, second: Line) -> Bool {
  first.page == second.page and [first, second].all(line => line.is_heading() or line.is_return())
}

// The headings and return lines that these lines begin with.
fn opening(lines: [Line]) -> [Line] {
  lines[..lines.find_where(line => not come_together(lines[0], line)) else lines.size]
}

fn pieces_of(lines: [Line]) -> List<List<Line>> {
  var pieces = List<List<Line>>()
  for at, line in lines {
    if at == 0 or is_cut_before(lines, at) { pieces.push([]) }
    pieces[pieces.size - 1].push(line)
  }

  pieces
}

pub data Story { title: Text, names: List<Text>, lines: List<Line> }

fn Story.of(piece: [Line]) -> Story {
  headings = opening(piece).filter(line => line.is_heading())
  if not headings.is_empty() {
    title = headings.map(line => line.text).join(" ")
    return Story { title, names: headings.flat_map(line => line.names), lines: piece }
  }

  title = piece[0].text.words().list().first_items(8).join(" ")
  Story { title, names: piece[0].names, lines: piece }
}

pub fn stories_of(lines: [Line]) -> List<Story> {
  var stories = List<Story>()
  for piece in pieces_of(lines) {
    if picked(lines, stories, piece) is some(at) and stories[at].last().page < piece[0].page {
      stories[at].lines.extend(piece)
    } else {
      stories.push(Story.of(piece))
    }
  }

  stories
}

fn Story.last(self) -> read Line { @lines[@lines.size - 1] }

fn picked(lines: [Line], stories: [Story], piece: [Line]) -> Size? {
  page = piece[0].page
  some(:returning(source)) = piece.first_where(line => line.is_return())?.kind else return none
  if source >= page { return none }

  leaving = List.filled_by(stories.size, at => at).filter(at => {
    stories[at].lines.any(line => line.page == source and line.kind == :onward(page))
  })

  has_several = leaving.size > 1
    or lines.count(line => line.page == page and line.kind == :returning(source)) > 1
  if not has_several { return leaving.first() }

  lead = piece.filter(line => line.is_return()).flat_map(line => line.names)
  for names in [lead, opening(piece).flat_map(line => line.names)] {
    fitting = leaving.filter(at => stories[at].names.any(name => names.has(name)))
    if fitting is [only] { return only }
  }

  none
}

// The unsent page that could continue a story, when `lines` are those of the pages that were
// `sent`.
pub fn Story.awaited_page(self, lines: [Line], sent: Int) -> Int? {
  last = @last()
  if last.kind is :onward(named) {
    if named > sent { return named }
    if named != last.page + 1 { return none }
  }

  if lines.last() == last { sent + 1 } else { none }
}

test "many made-up stories jump, and some have to be told from others" {
  var jump_count = 0, contested_count = 0
  for seed in 0..sample_count {
    lines = write(seed)
    for story in stories_of(lines) {
      for line in story.lines.filter(each => each.is_return() and each.page > story.lines[0].page) {
        jump_count += 1
        if lines.count(other => (other.page, other.kind) == (line.page, line.kind)) > 1 {
          contested_count += 1
        }
      }
    }
  }

  expect jump_count >= 500 and contested_count >= 100
}
