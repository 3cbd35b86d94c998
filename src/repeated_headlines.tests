import random { Rng }
import ./analysis
import ./document { Document }
import ./page { Page }
import ./sources
import ./typeset { Sheet, garden_row }

// Why two copies of a heading make each other a header.
type Flaw = small_copy | other_page_named | text_between | other_column | far_apart | third_copy

// A page, and the words that belong in its side list.
data Written { sheet: Sheet = Sheet {}, side: List<Size> = [], y: Int = 200 }

fn Written.add(edit self, rows: [Str], size: Int, is_side: Bool = false, x: Int = 500) {
  first = @sheet.words.size
  @sheet.rows(x, @y, rows, size)
  @y += rows.size * size * 6 / 5
  if is_side {
    for word in first..@sheet.words.size { @side.push(word) }
  }
}

// Four pages, perhaps with a running header. One story has the same headline at the top of two.
fn write(edit rng: Rng, flaw: Flaw?) -> List<Written> {
  earlier = 1 + rng.below(2)
  later = earlier + 1 + rng.below(2)
  third = if flaw == :third_copy { 2 * earlier + 3 - later } else { 0 }
  headline: List<Str> = if rng.below(2) == 0 { ["Bridge to close"] } else { ["Old bridge", "shut"] }
  size = if flaw == :small_copy { 140 } else { 150 + rng.below(100) }
  header_size = [0, 80, size, 280][rng.below(4)]
  line = "Continued from page {if flaw == :other_page_named { earlier - 1 } else { earlier }}"
  line_size = if flaw is none { [80, 100, size][rng.below(3)] } else { 100 }
  line_x = if flaw == :other_column { 3_500 } else { 500 }
  is_line_first = flaw != :text_between and flaw != :far_apart and rng.below(2) == 0

  List.filled_by(4, at => {
    var page = Written {}
    number = at + 1
    if header_size > 0 { page.add(["Riverside Weekly"], header_size, is_side: true) }
    if number == later and is_line_first { page.add([line], line_size, x: line_x) }
    if [earlier, later, third].has(number) {
      is_small = flaw == :small_copy and (number == earlier) == is_line_first
      page.add(headline, if is_small { 125 } else { size }, is_side: flaw is not none)
    }

    if number == later and not is_line_first {
      if flaw == :text_between { page.add(["please bring a plant"], 100) }
      if flaw == :far_apart { page.y += 3 * size }
      page.add([line], line_size, x: line_x)
    }

    page.add(List.filled(20, garden_row), 100)
    page
  })
}

test "a repeated headline stays in its story, and any other repeated heading is a header" {
  set_time_limit(120s)
  is_scan = each(false, true)
  for seed in 0..300 {
    var rng = random.new(u64(seed)), sent = Document()
    written = write(edit rng, Flaw.all.get(seed % 12))
    font = typeset.real_fonts[rng.below(4)]
    for at, page in written {
      words = if is_scan { page.sheet.scanned(font).words } else { page.sheet.words }
      sent.add(at + 1, Page { width: 6_000, height: 16_000, words })
    }

    for at, page in written {
      found = analysis.analyze(sent.pages[at], sent.neighbors(at))
      expect (seed, found.side.map(entry => entry.word)) == (seed, page.side)
    }
  }
}

// The text of each page's side list.
fn side_lists(sheets: [Sheet]) -> List<Text> {
  var sent = Document()
  for at, sheet in sheets { sent.add(at + 1, sheet.page()) }
  List.filled_by(sheets.size, at => {
    sources.side_list(sent.pages[at], sent.neighbors(at)).map(item => item.text).join(", ")
  })
}

// A page with a heading in its margin, and under it a return line if there's a `source`.
fn headed(heading: Str, source: Int? = none, size: Int = 240, body: Int = 100) -> Sheet {
  var sheet = Sheet {}
  sheet.row(500, 840 - size, heading, size)
  if source is some(number) { sheet.row(500, 900, "Continued from page {number}", body) }
  sheet.rows(500, 1_020, List.filled(5, garden_row), body)
  sheet
}

test "each copy has to be over 30% larger than its own page's body" {
  (first, second) = (each(99, 100), each(99, 100))
  sheets = [headed("Bridge", none, 130, first), headed("Bridge", 1, 130, second)]
  expect side_lists(sheets) == List.filled(2, if first == second == 99 { "" } else { "Bridge" })
}

test "a return line may be at the far side of the headline's column" {
  var second = headed("Bridge")
  second.row(1_400, 900, "Continued from page 1", size: 80)
  expect side_lists([headed("Bridge"), second]) == ["", ""]
}

test "a large header isn't right over a return line if a headline comes between" {
  (headline, top) = each(("Bridge", 200), ("Shut in May", 200), ("Shut in May", 300))
  var first = headed("Bridge"), second = headed(headline, 1)
  first.row(500, 200, "Riverside News", size: 240)
  second.row(500, top, "Riverside News", size: 240)
  expect side_lists([first, second])[0] == "Riverside News"
}

test "a header beside a repeated headline stays a header" {
  var sheets: List<Sheet> = [headed("Bridge"), headed("Bridge", 1)]
  x = each(2_000, 4_000)
  for edit sheet in sheets { sheet.row(x, 770, "Riverside News", size: 80) }
  expect side_lists(sheets) == ["Riverside News", "Riverside News"]
}

test "a copy on a third page counts, even if the story goes on there" {
  expect side_lists([headed("Bridge"), headed("Bridge", 1), headed("Bridge", 2)])
    == ["Bridge", "", "Bridge"]
}
