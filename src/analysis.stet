// Works out a page's layout from its words' boxes.
import ./blocks { Block }
import ./layout { Label, Layout, Passage }
import ./ordering
import ./page { Page }
import ./rows

pub fn analyze(page: Page) -> Layout {
  claim result.word_count == page.words.size

  Layout.of(page, find_passages(page)) else panic("the analysis lost or repeated a word")
}

fn find_passages(page: Page) -> List<Passage> {
  page_rows = rows.find(rows.marks_of(page))
  flow = blocks.find(page_rows)
  ordering.order(flow, blocks.body_height(page_rows)).flat_map(at => {
    passages_of(flow[at], if flow[at].is_heading() { :heading } else { :body })
  })
}

fn passages_of(block: Block, label: Label) -> List<Passage> {
  block.paragraphs().map(marks => Passage { label, words: marks.map(mark => mark.index) })
}
