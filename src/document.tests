import ./page { Word }

fn page_of(word_count: Size, text: Str = "a") -> Page {
  Page { width: 9, height: 9, words: List.filled(word_count, Word { text, box: [0, 0, 1, 1] }) }
}

test "a document holds 2,000 pages" {
  var document = Document()
  for number in 1..=2_000 { document.add(number, page_of(0)) }
  expect document.add(2_001, page_of(0)) fails :document_too_long
}

test "a document holds 500,000 words" {
  var document = Document()
  for number in 1..=50 { document.add(number, page_of(10_000)) }
  expect document.add(51, page_of(1)) fails :document_too_long
  document.add(51, page_of(0))
}

test "a document holds 16 MiB of text" {
  var document = Document()
  document.add(1, page_of(8_192, "a".repeat(1_000)))
  document.add(2, page_of(8_192, "a".repeat(1_000)))
  document.add(3, page_of(8_192, "a".repeat(48)))
  expect document.add(4, page_of(1)) fails :document_too_long
}
