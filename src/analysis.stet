// Works out a page's layout from its words' boxes.
import ./asides
import ./blocks { Block, Paragraph }
import ./false_headings
import ./geometry { Rect }
import ./layout { Label, Layout, Passage }
import ./margins { Margins, Neighbor }
import ./ordering
import ./page { Page }
import ./rows
import ./sifting { Sifted }
import ./survey { Survey }

// Headers and footers are found by comparing the page with its `neighbors`.
pub fn analyze(page: Page, neighbors: [Neighbor] = []) -> Layout {
  claim result.is_of(page)

  Layout.of(page, find_passages(page, neighbors)) else panic("the analysis lost or repeated a word")
}

fn find_passages(page: Page, neighbors: [Neighbor]) -> List<Passage> {
  sifted = Sifted.of(page)
  survey = Survey.of(sifted.words)
  (body, is_measured) = (survey.body, survey.is_measured)
  page_margins = Margins(page, survey, neighbors)
  var page_blocks = List<Block>()
  for block in take survey.blocks {
    for part in take margins.split_at_jumps(block, page) {
      page_blocks.append(page_margins.split_off_headline(part))
    }
  }

  small_stories = asides.SmallStories(page_blocks, body)

  // Side items are taken out before the rest is ordered, since one may lie across a gutter.
  var flow = List<Block>(), captions = List<Rect>(), passages = List<Passage>()
  for block in page_blocks {
    label: Label = if page_margins.label_for(block, page_blocks, page, body) is some(in_margin) {
      in_margin
    } else if asides.is_caption(block, page_blocks, page, body, small_stories) {
      :caption
    } else if asides.is_pull_quote(block, page_blocks) {
      :pull_quote
    } else {
      flow.push(block)
      continue
    }

    (aside, kept) = asides.split_off_jumps(block, label)
    flow.append(kept)
    for part in aside {
      passages.append(passages_of(part, label, body))
      if label is :caption { captions.push(part.rect) }
    }
  }

  false_headings.demote(edit flow)
  for at in ordering.order(flow, body, captions, is_measured) {
    passages.append(passages_of(flow[at], :body, body))
  }

  for word in sifted.stray_words { passages.push(Passage { label: :stray, words: [word] }) }
  passages.map(passage => sifted.superscripts.put_back(passage, page))
}

fn passages_of(block: Block, label: Label, body: Int) -> List<Passage> {
  block.paragraphs().map(paragraph => Passage {
    label: label_of(paragraph, label),
    words: paragraph.rows.flat_map(row => row.indexes()),
    unspaced: rows.unspaced_words(paragraph.rows),
    can_start_story: paragraph.can_start_story(body),
    jump: paragraph.jump,
  })
}

fn label_of(paragraph: Paragraph, block_label: Label) -> Label {
  if paragraph.jump is not none { return :jump }
  if block_label is :body and paragraph.is_heading { :heading } else { block_label }
}
