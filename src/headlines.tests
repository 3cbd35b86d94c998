import random { Rng }
import ./analysis
import ./document { Document }
import ./page { Page }
import ./typeset { Sheet, garden_row }

// Why two copies of a heading make each other a header.
type Flaw = small_copy | other_page_named | text_between | other_column | far_apart | third_copy

// A page, and the words that belong in its side list.
data Written { sheet: Sheet = Sheet {}, side: List<Size> = [], y: Int = 200 }

fn Written.add(edit self, rows: [Str], size: Int, is_side: Bool = false, x: Int = 500) {
  first = @sheet.words.size
  @sheet.rows(x, @y, rows, size)
  @y += rows.size * size * 6 / 5
  if is_side {
    for word in first..@sheet.words.size { @side.push(word) }
  }
}

// Four pages, perhaps with a running header. One story has the same headline at the top of two.
fn write(edit rng: Rng, flaw: Flaw?) -> List<Written> {
  earlier = 1 + rng.below(2)
  later = earlier + 1 + rng.below(2)
  third = if flaw == :third_copy { 2 * earlier + 3 - later } else { 0 }
  headline: List<Str> = if rng.below(2) == 0 { ["Bridge to close"] } else { ["Old bridge", "shut"] }
  size = if flaw == :small_copy { 140 } else { 150 + rng.below(100) }
  header_size = [0, 80, size, 280][rng.below(4)]
  line = "Continued from page {if flaw == :other_page_named { earlier - 1 } else { earlier }}"
  line_size = if flaw is none { [80, 100, size][rng.below(3)] } else { 100 }
  line_x = if flaw == :other_column { 3_500 } else { 500 }
  is_line_first = flaw != :text_between and flaw != :far_apart and rng.below(2) == 0

  List.filled_by(4, at => {
    var page = Written {}
    number = at + 1
    if header_size > 0 { page.add(["Riverside Weekly"], header_size, is_side: true) }
    if number == later and is_line_first { page.add([line], line_size, x: line_x) }
    if [earlier, later, third].has(number) {
      is_small = flaw == :small_copy and (number == earlier) == is_line_first
      page.add(headline, if is_small { 125 } else { size }, is_side: flaw is not none)
    }

    if number == later and not is_line_first {
      if flaw == :text_between { page.add(["please bring a plant"], 100) }
      if flaw == :far_apart { page.y += 3 * size }
      page.add([line], line_size, x: line_x)
    }

    page.add(List.filled(20, garden_row), 100)
    page
  })
}

test "a repeated headline stays in its story, and any other repeated heading is a header" {
  set_time_limit(120s)
  is_scan = each(false, true)
  for seed in 0..300 {
    var rng = random.new(u64(seed)), sent = Document()
    written = write(edit rng, Flaw.all.get(seed % 12))
    font = typeset.real_fonts[rng.below(4)]
    for at, page in written {
      words = if is_scan { page.sheet.scanned(font).words } else { page.sheet.words }
      sent.add(at + 1, Page { width: 6_000, height: 16_000, words })
    }

    for at, page in written {
      found = analysis.analyze(sent.pages[at], sent.neighbors(at))
      expect (seed, found.side.map(entry => entry.word)) == (seed, page.side)
    }
  }
}
