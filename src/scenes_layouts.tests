// Pages that are easily misread.
import server/scenarios
import ./page { Word }
import ./scenes {
  brief, large, open, outline_of, passage_texts, send_document, send_page, send_rows, side_list,
  stories, story_from, with_server,
}
import ./superscripts
import ./typeset { Sheet, bridge_row, garden_row, tea_row }

// Each passage of page 1, such as "body 0-8 16-16 9-15": the reading order, and then the side list.
fn passage_runs() -> List<Text> {
  outline = outline_of(1)
  (outline.order + outline.side).map(item => {
    spans = List
      .filled_by(item.words.size, at => at)
      .chunks_by(at => item.words[at] - at)
      .map(run => "{item.words[run[0]]}-{item.words[run[run.size - 1]]}")
    "{item.label.name} {spans.join(" ")}"
  })
}

fn Sheet.small_rows(edit self, x: Int, y: Int, count: Int) {
  for at in 0..count { @row(x, y + 120 * at, bridge_row, size: 90, space: 30) }
}

// A headline and three rows.
fn garden_news() -> Sheet {
  var sheet = Sheet {}
  sheet.heading(500, 1_200, "Garden news")
  sheet.repeat(500, 1_500, 3, garden_row)
  sheet
}

// Ten rows in each of two columns, whose gutter is from 2,210 to 2,500.
fn long_columns() -> Sheet {
  var sheet = Sheet {}
  sheet.repeat(500, 1_500, 10, garden_row)
  sheet.repeat(2_500, 1_500, 10, bridge_row)
  sheet
}

// Gutters, and the ends of sentences.

test "a line stays in its column beside a short row over a picture" with scenarios {
  var sheet = Sheet {}
  sheet.rows(500, 1_500, List.filled(20, garden_row))
  sheet.row(2_330, 1_500, "at four.")
  sheet.rows(2_330, 2_940, List.filled(8, tea_row))
  with_server(() => {
    _ = send_page(1, sheet)
    expect brief(open(1, point: (2_100, 1_550), lines: 1))
      == ["(at word 7 of page 1)", "hall the garden club"]
  })
}

test "columns stay apart though their rows end in stops" with scenarios {
  var sheet = Sheet {}
  sheet.repeat(500, 1_500, 4, "{garden_row}.")
  sheet.repeat(2_380, 1_500, 4, "{bridge_row}.")
  with_server(() => {
    send_document([sheet])
    expect passage_runs() == ["body 0-31", "body 32-63"]
  })
}

test "two spaces after each sentence don't part a typed paragraph" with scenarios {
  var sheet = Sheet {}
  rows = ["The hall is closed.  Bring a hat.  The", "club met on Monday.  Dues are ten", "dollars."]
  for at, row in rows { sheet.typed_row(500, 1_500 + 120 * at, row) }
  with_server(() => {
    send_document([sheet])
    expect brief(open(1, word: 0, lines: 5, story: true))[1..] == [
      "The hall is closed.",
      "Bring a hat. The",
      "club met on Monday.",
      "Dues are ten",
      "dollars.",
    ]
    expect passage_runs() == ["body 0-15"]
  })
}

test "a short row ends its paragraph after an English closing mark, and no other" with scenarios {
  (closer, expected) = each(("”", "body 0-18, body 19-34"), ("»", "body 0-34"))
  with_server(() => {
    send_rows([garden_row, garden_row, "we said yes!{closer}", bridge_row, bridge_row])
    expect passage_runs().join(", ") == expected
  })
}

// Small print.

test "a short story in smaller print keeps its second column" with scenarios {
  var sheet = Sheet {}
  for x in [500, 2_500] { sheet.repeat(x, 1_500, 8, garden_row) }
  sheet.heading(500, 2_700, "Bridge closed")
  for x in [500, 2_500] { sheet.small_rows(x, 3_000, 4) }
  with_server(() => {
    send_document([sheet])
    expect passage_runs()
      == ["body 0-63", "body 64-127", "heading 128-129", "body 130-161", "body 162-193"]
    expect stories() == ["{garden_row} 1:0", "Bridge closed 1:128"]
    expect story_from(1, 128) == "1:128-193 (finished)"
  })
}

test "the same print is a caption with no headline beside it" with scenarios {
  var sheet = Sheet {}
  sheet.repeat(500, 1_500, 16, garden_row)
  sheet.repeat(2_500, 1_500, 6, garden_row)
  sheet.small_rows(2_500, 3_000, 2)
  with_server(() => {
    send_document([sheet])
    expect passage_runs() == ["body 0-127", "body 128-175", "caption 176-191"]
  })
}

test "a long list in small print doesn't make headings of a story's paragraphs" with scenarios {
  var sheet = garden_news()
  sheet.repeat(500, 1_980, 5, garden_row)
  sheet.repeat(500, 2_700, 3, garden_row)
  for at in 0..20 {
    sheet.row(2_600, 1_500 + 90 * at, bridge_row, 75, space: 30, letter_width: 37)
  }

  with_server(() => {
    send_document([sheet])
    expect passage_runs() == ["heading 0-1", "body 2-25", "body 26-65", "body 66-89", "body 90-249"]
    expect stories() == ["Garden news 1:0"]
  })
}

// Superscripts and other odd boxes.

test "a line has a superscript just after its word" with scenarios {
  with_server(() => {
    _ = send_page(1, superscripts.fourth_of_may())
    expect open(1, word: 0, lines: 1, print_size: large)[1]
      == `{"type":"line","stream":1,"direction":"forward","page":1,"label":"body",`
        + `"text":"on 4th May","words":[0,1,58,2],"starts_passage":false,"overflows":false}`
  })
}

test "a typed paragraph stays whole with both a superscript and second spaces" with scenarios {
  var sheet = Sheet {}
  rows = ["The hall is closed.  Bring a hat.  The", "club met on Monday.  Dues are due on", "May 4"]
  for at, row in rows { sheet.typed_row(500, 1_500 + 120 * at, row) }
  sheet.words.push(Word { text: "th", box: [800, 1_720, 860, 1_780] })
  with_server(() => {
    send_document([sheet])
    expect passage_runs() == ["body 0-18"]
    expect passage_texts()
      == ["The hall is closed. Bring a hat. The club met on Monday. Dues are due on May 4th"]
  })
}

test "an emoji or a subscript doesn't make its row a heading" with scenarios {
  var sheet = garden_news()
  sheet.row(500, 1_860, bridge_row)
  sheet.words.push(
    each(
      Word { text: "☺", box: [2_240, 1_838, 2_340, 1_971] },
      Word { text: "2", box: [2_210, 1_910, 2_240, 1_975] },
    )
  )
  sheet.repeat(500, 1_980, 3, garden_row)
  with_server(() => {
    send_document([sheet])
    expect passage_runs() == ["heading 0-1", "body 2-58"]
    expect stories() == ["Garden news 1:0"]
  })
}

test "tall bullets don't make a list the title of a story" with scenarios {
  var sheet = garden_news()
  for y in [1_900, 2_040, 2_180] {
    sheet.words.push(Word { text: "•", box: [500, y - 20, 550, y + 113] })
    sheet.row(600, y, bridge_row)
  }

  sheet.repeat(500, 2_340, 3, garden_row)
  with_server(() => {
    send_document([sheet])
    expect outline_of(1).order[1..].all(item => item.label is :body)
    expect stories() == ["Garden news 1:0"]
    expect story_from(1, 0) == "1:0-76 (finished)"
  })
}

// Stray words.

test "a watermark or a rule is set aside, and doesn't join the columns" with scenarios {
  stray = each(
    Word { text: "DRAFT", box: [1_400, 1_750, 3_400, 2_450] },
    Word { text: "|", box: [2_350, 1_500, 2_360, 2_680] },
  )
  var sheet = long_columns()
  sheet.words.push(stray)
  with_server(() => {
    send_document([sheet])
    expect side_list(1) == ["stray: {stray.text}"]
    expect passage_runs() == ["body 0-79", "body 80-159", "stray 160-160"]
    expect stories() == ["{garden_row} 1:0"]
    expect story_from(1, 0) == "1:0-159 (finished)"
    expect story_from(1, 160) == "1:160-160 (finished)"
  })
}

test "stray words come last in the side list, from the top down" with scenarios {
  var sheet = long_columns()
  sheet.words.append([
    Word { text: "DO", box: [900, 2_200, 1_500, 2_650] },
    Word { text: "NOT", box: [1_600, 1_900, 2_600, 2_400] },
    Word { text: "COPY", box: [2_700, 1_550, 3_900, 2_100] },
  ])
  sheet.row(500, 4_000, "Photo: Ann Lee")
  sheet.row(500, 7_400, "7")
  with_server(() => {
    send_document([sheet])
    expect passage_runs() == [
      "body 0-79",
      "body 80-159",
      "caption 163-165",
      "page_number 166-166",
      "stray 162-162",
      "stray 161-161",
      "stray 160-160",
    ]
  })
}

test "a superscript and an emoji keep their places on a page with a watermark" with scenarios {
  var sheet = long_columns()
  sheet.words.insert(0, Word { text: "DRAFT", box: [1_400, 1_750, 3_400, 2_450] })
  sheet.words.push(Word { text: "2", box: [2_210, 1_480, 2_240, 1_540] })
  sheet.words.push(Word { text: "☺", box: [4_240, 2_558, 4_340, 2_691] })
  with_server(() => {
    send_document([sheet])
    expect passage_runs() == ["body 1-8 161-161 9-80", "body 81-160 162-162", "stray 0-0"]
  })
}
