// Cuts a page's reading order into the pieces that stories are made of.
import ./jumps { Jump }
import ./layout { Entry, Passage }
import ./page { Page }
import ./protocol { Item }
import ./wording

const max_title_words = 8

// The entries from `start` up to `end`. A piece that runs on over pages has one of these on each.
pub data Piece {
  start: Size,
  end: Size,
  follows_cut: Bool,  // It opens with a return line, or a heading of a title's size.
  return_line: Jump? = none,
  onward_line: Jump? = none,
}

// The index of the page that its onward line names, if the piece is on the page with index `own`.
pub fn Piece.onward_page(self, own: Size) -> Int? {
  if @onward_line is some(:onward(number)) { return (try number) - 1 }
  if @onward_line is some(:overleaf) { own + 1 } else { none }
}

// The index of the page that its return line names.
pub fn Piece.return_page(self) -> Int? {
  if @return_line is some(:returning(number, _)) { (try number) - 1 } else { none }
}

// Whether the pieces follow one another, with no gap or overlap, through just `size` entries.
pub spec fn cover(pieces: [Piece], size: Int) -> Bool {
  (pieces.last()?.end else 0) == size
    and (every i, piece in pieces {
      piece.start == (if i == 0 { 0 } else { pieces[i - 1].end })
        and piece.start < piece.end <= size
    })
    and (every i in 0..pieces.size {
      every j in 0..i { pieces[j].end <= pieces[i].start }
    })
}

pub fn cut(order: [Entry], passages: [Passage]) -> List<Piece> {
  claim cover(result, order.size)

  cuts = cuts_before(passages)
  var found = List<Piece>()
  for at, entry in order {
    starts_passage = at == 0 or order[at - 1].passage != entry.passage
    if starts_passage {
      follows_cut = cuts.has(entry.passage)
      if at == 0 or follows_cut or found[found.size - 1].onward_line is not none {
        found.push(Piece { start: at, end: at, follows_cut })
      }
    }

    edit piece = found[found.size - 1]
    piece.end = at + 1
    match passages[entry.passage].jump {
      some(:returning(_, _)) => piece.return_line = passages[entry.passage].jump
      some(:overleaf | :onward(_)) => piece.onward_line = passages[entry.passage].jump
      none => {}
    }
  }

  found
}

// The numbers of the passages that have a cut before them. Headings and one return line that come
// together share a cut.
fn cuts_before(passages: [Passage]) -> Set<Size> {
  var cuts = Set<Size>(), group_start: Size? = none, has_return_line = false
  for number, passage in passages {
    if passage.label.is_side { continue }

    is_return_line = passage.jump is some(:returning(_, _))
    if not is_return_line and passage.label is not :heading {
      (group_start, has_return_line) = (none, false)
      continue
    }

    first = if is_return_line and has_return_line { number } else { group_start else number }
    if is_return_line or passage.can_start_story { cuts.add(first) }
    (group_start, has_return_line) = (first, has_return_line or is_return_line)
  }

  cuts
}

// The headings that the piece opens with, before or after any return line.
pub fn Piece.headings(self, order: [Entry]) -> List<Entry> {
  @opening(order).filter(entry => entry.label is :heading)
}

fn Piece.opening(self, order: [Entry]) -> [Entry] {
  entries = order[@start..@end]
  entries[..entries.find_where(entry => entry.label is :body) else entries.size]
}

// The words that a jump is matched to, for a story that starts with this piece.
pub fn Piece.title_words(self, order: [Entry]) -> List<Entry> {
  headings = @headings(order)
  if not headings.is_empty() { return headings }

  order[@start..@end].first_items(max_title_words).chunks_by(entry => entry.passage)[0]
}

// Those words as they're shown, with each broken one whole.
pub fn Piece.title(self, page: Page, order: [Entry]) -> Text {
  headings = join_headings(page, protocol.items_in(page, @opening(order)))
  if not headings.is_empty() { return headings }

  var end = @start + @title_words(order).size
  while order[end - 1].part is :first_half { end += 1 }
  Item.of(page, order[@start..end]).text
}

// A headline's rows are separate headings if they're far apart, or differ in size.
fn join_headings(page: Page, items: [Item]) -> Text {
  var text = ""
  for at, item in items {
    if item.label is not :heading { continue }

    if at > 0 and items[at - 1].label is :heading and share_word(page, items[at - 1], item) {
      _ = text.pop()  // the hyphen
    } else if not text.is_empty() {
      text.push(' ')
    }

    text.add(item.text)
  }

  text
}

fn share_word(page: Page, upper: Item, lower: Item) -> Bool {
  last = upper.words[upper.words.size - 1]
  wording.is_broken(page.words[last].text, page.words[lower.words[0]].text)
}
