// What a page shows by itself, before it's compared with its neighbors.
import ./blocks { Block }
import ./lettering
import ./odd_boxes
import ./placed_words { PlacedWord }
import ./rows { Row }

// `body` is the height of the body's print, and `is_measured` says that sizes were worked out from
// a scan's letters.
pub data Survey { rows: List<Row>, blocks: List<Block>, body: Int, is_measured: Bool }

pub fn Survey.of(words: [PlacedWord]) -> Survey {
  found_rows = rows.find(words)
  measured_rows = lettering.at_full_height(found_rows)
  is_measured = measured_rows is not none
  page_rows =
    odd_boxes.with_paragraphs_whole(measured_rows else odd_boxes.in_main_print(found_rows))
  body = rows.body_height(page_rows)
  Survey { blocks: blocks.find(page_rows, is_measured), rows: page_rows, body, is_measured }
}
