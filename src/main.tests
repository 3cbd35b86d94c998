// These tests run the real main on a simulated network and clock.
import json
import tasks
import server/scenarios { checkpoint, send_sigterm, wait, write_bytes }
import ./bulletin
import ./page { Word }
import ./protocol { Reply }
import ./scenes {
  ask, blank_page, brief, exchange, is_error, large, open, outline_of, page_message, passage_texts,
  reader, runs, send, send_document, send_page, send_rows, side_list, stories, story_from,
  with_server,
}
import ./superscripts
import ./typeset { Sheet, bridge_row, garden_row, tea_row }

test "an outline lists a page's passages in reading order" with scenarios {
  with_server(() => {
    expect is_error(send(`{"type":"outline","page":1}`), "no_such_page")
    _ = send_page(1, bulletin.two_columns())
    expect send(`{"type":"outline","page":1}`) == [
      `{"type":"outline","page":1,"order":[{"label":"heading","text":"Garden news","words":[0,1]},`
        + `{"label":"body","text":"The garden club meets on Monday.","words":[2,3,4,5,6,7]},`
        + `{"label":"body","text":"Tea is at four in the hall.","words":[8,9,10,11,12,13,14]}],`
        + `"side":[]}`,
    ]
    expect is_error(send(`{"type":"outline","page":1}`, "stranger"), "no_such_page")
  })
}

test "a stream starts at the word, and gives lines only as they're asked for" with scenarios {
  with_server(() => {
    _ = send_page(1, bulletin.two_columns())
    expect open(1, word: 5, lines: 1, print_size: large, stream: 7) == [
      `{"type":"opened","stream":7,"page":1,"word":5,"line_width":10}`,
      `{"type":"line","stream":7,"direction":"forward","page":1,"label":"body","text":"meets on",`
        + `"words":[5,6],"starts_passage":false,"overflows":false}`,
    ]
    wait(1m)
    expect brief(send(`{"type":"more","stream":7}`)) == ["Monday."]
  })
}

test "a stream goes outward from the word nearest to a point" with scenarios {
  with_server(() => {
    _ = send_page(1, bulletin.two_columns())
    _ = send(`{"type":"end"}`)
    expect brief(open(1, point: (1_350, 1_480), print_size: large)) == ["(at word 8 of page 1)"]
    expect ask("more", `"lines":9`) == ["Tea is at", "four in", "the hall.", "(finished)"]
    expect ask("more", `"lines":9,"direction":"back"`)
      == ["on Monday.", "club meets", "The garden", "news", "Garden", "(finished)"]
  })
}

test "a line stays in its column beside a short row over a picture" with scenarios {
  var sheet = Sheet {}
  sheet.rows(500, 1_500, List.filled(20, garden_row))
  sheet.row(2_330, 1_500, "at four.")
  sheet.rows(2_330, 2_940, List.filled(8, tea_row))
  with_server(() => {
    _ = send_page(1, sheet)
    expect brief(open(1, point: (2_100, 1_550), lines: 1))
      == ["(at word 7 of page 1)", "hall the garden club"]
  })
}

test "a line has a superscript just after its word" with scenarios {
  with_server(() => {
    _ = send_page(1, superscripts.fourth_of_may())
    expect open(1, word: 0, lines: 1, print_size: large)[1]
      == `{"type":"line","stream":1,"direction":"forward","page":1,"label":"body",`
        + `"text":"on 4th May","words":[0,1,58,2],"starts_passage":false,"overflows":false}`
  })
}

test "a stream that runs out of pages carries on when the next one comes" with scenarios {
  with_server(() => {
    _ = send_page(1, bulletin.two_columns())
    expect brief(open(1, word: 13, lines: 2, print_size: large))
      == ["(at word 13 of page 1)", "the hall.", "(waiting for page 2)"]
    expect brief(send_page(2, bulletin.two_columns())) == ["(received)", "Garden"]
    expect ask("more", `"lines":9`).last() == "(waiting for page 3)"
    expect brief(send(`{"type":"end"}`)) == ["(ended)", "(finished)"]
  })
}

test "pointing again opens a second stream, and leaves the first where it was" with scenarios {
  with_server(() => {
    _ = send_page(1, bulletin.two_columns())
    expect brief(open(1, lines: 1, print_size: large)) == ["(at word 0 of page 1)", "Garden"]
    expect brief(open(1, word: 8, lines: 1, print_size: large, stream: 2))
      == ["(at word 8 of page 1)", "Tea is at"]
    expect ask("more") == ["news"]
  })
}

test "pointing at a caption reads the page's side list, which the story leaves out" with scenarios {
  with_server(() => {
    var sheet = bulletin.two_columns()
    sheet.row(500, 3_000, "Photo: our marrow")
    _ = send_page(1, sheet)
    expect brief(open(1, point: (600, 3_050), lines: 9, print_size: large))
      == ["(at word 15 of page 1)", "Photo: our", "marrow", "(finished)"]
    expect ask("more", `"direction":"back"`) == ["(finished)"]
    expect ask("resize", `"print_size":9,"place":{"page":1,"word":14},"lines":9`)
      == ["(at word 14 of page 1)", "hall.", "(waiting for page 2)"]
  })
}

fn page_with_header(number: Int) -> Sheet {
  var sheet = Sheet {}
  sheet.row(500, 400, if number % 2 == 1 { "Elm News" } else { "January" })
  sheet.row(500, 2_000, "story {number}")
  sheet
}

test "a stream passes over the headers of left and right pages" with scenarios {
  with_server(() => {
    for number in 1..=4 { _ = send_page(number, page_with_header(number)) }
    expect brief(open(1, lines: 4, print_size: large))
      == ["(at word 2 of page 1)", "story 1", "story 2", "story 3", "story 4"]
    expect send(`{"type":"outline","page":2}`)[0]
      .ends_with(`"side":[{"label":"header","text":"January","words":[0]}]}`)
  })
}

test "a header that's read before it's repeated stays where it was read" with scenarios {
  with_server(() => {
    _ = send_page(1, page_with_header(1))
    expect brief(open(1, lines: 1, print_size: large)) == ["(at word 0 of page 1)", "Elm News"]
    for number in 2..=4 { _ = send_page(number, page_with_header(number)) }
    expect ask("more", `"lines":3`) == ["story 1", "story 2", "story 3"]
    expect send(`{"type":"outline","page":1}`)[0].ends_with(`"side":[]}`)
  })
}

test "a page is analyzed unasked once the two after it have come, or the end" with scenarios {
  with_server(() => {
    for number in 1..=2 {
      expect brief(exchange(page_message(number, page_with_header(number)))) == ["(received)"]
    }

    expect brief(exchange(page_message(3, page_with_header(3)))) == ["(received)", "(analyzed 1)"]
    expect brief(exchange(`{"type":"end"}`)) == ["(ended)", "(analyzed 2)", "(analyzed 3)"]
  })
}

test "the page that's pointed at is read before the others are analyzed" with scenarios {
  with_server(() => {
    pages = List.filled_by(5, at => page_message(at + 1, page_with_header(at + 1))).join("\n")
    point = `{"type":"open","stream":1,"page":3,"word":2,"lines":1,`
      + `"screen_width":600,"print_size":100}`
    expect brief(exchange(pages + "\n" + `{"type":"end"}` + "\n" + point))[5..] == [
      "(ended)",
      "(at word 2 of page 3)",
      "(analyzed 3)",
      "story 3",
      "(analyzed 1)",
      "(analyzed 2)",
      "(analyzed 4)",
      "(analyzed 5)",
    ]
  })
}

test "a new print size keeps the reader at the same word" with scenarios {
  with_server(() => {
    _ = send_page(1, bulletin.two_columns())
    _ = open(1, word: 2, lines: 1, print_size: large)
    expect ask("more", `"lines":2`) == ["club meets", "on Monday."]
    here = "(at word 4 of page 1)"
    expect ask("resize", `"print_size":200,"lines":2`) == [here, "club", "meets"]
    expect ask("resize", `"print_size":20,"lines":2`)
      == [here, "club meets on Monday.", "Tea is at four in the hall."]
    expect ask("resize", `"print_size":20,"screen_width":160`) == [here]
    expect ask("more") == ["club meets on"]
    expect ask("more", `"direction":"back"`) == ["The garden"]
  })
}

test "an app that reads ahead can say where the reader is" with scenarios {
  with_server(() => {
    _ = send_page(1, bulletin.two_columns())
    _ = open(1, lines: 99, print_size: large)
    expect ask("resize", `"print_size":50,"place":{"page":1,"word":99}`) == ["(no_such_word)"]
    expect ask("resize", `"print_size":50,"place":{"page":1,"word":10},"lines":1`)
      == ["(at word 10 of page 1)", "at four in the hall."]

    // The lines that were still owed in the old size don't come.
    expect brief(send_page(2, bulletin.two_columns())) == ["(received)"]
  })
}

test "a word that's wider than the screen is sent whole, and flagged" with scenarios {
  with_server(() => {
    _ = send_page(1, bulletin.two_columns())
    request = `{"type":"open","stream":1,"page":1,"lines":2,"screen_width":240,"print_size":100}`
    replies = send(request)
    expect replies[1].ends_with(`"Garden","words":[0],"starts_passage":true,"overflows":true}`)
    expect replies[2].ends_with(`"news","words":[1],"starts_passage":false,"overflows":false}`)
  })
}

test "mistakes about streams are refused" with scenarios {
  with_server(() => {
    _ = send(blank_page(1))
    expect brief(open(2)) == ["(no_such_page)"]
    expect brief(open(1, word: 0)) == ["(no_such_word)"]
    expect brief(open(1, point: (0, 0))) == ["(no_such_word)"]
    expect brief(open(1, word: 0, point: (0, 0))) == ["(bad_request)"]
    expect ask("more") == ["(no_such_stream)"]
    expect ask("resize", `"print_size":9`) == ["(no_such_stream)"]
    expect brief(open(1)) == ["(at word -1 of page 1)"]
    expect brief(open(1)) == ["(stream_in_use)"]
    expect ask("more", `"lines":1001`) == ["(bad_request)"]
    expect ask("close") == ["(closed)"]
    expect ask("close") == ["(no_such_stream)"]

    for id in 2..=65 { _ = open(1, stream: id) }
    expect brief(open(1)) == ["(too_many_streams)"]
  })
}

test "readers who act at once each get their own document" with scenarios {
  with_server(() => {
    replies = simulate(only: [], () => tasks.map_index(3, i => {
      var sheet = Sheet {}
      sheet.row(500, 2_000, "reader {i}")
      connection = "reader-{i}"
      _ = send(page_message(1, sheet), connection)
      if i == 1 {
        _ = send("nonsense", connection)
        return ""
      }

      copy brief(open(1, lines: 1, connection: connection))[1]
    }))

    expect replies == ["reader 0", "", "reader 2"]
  })
}

test "pages come in order, until the end" with scenarios {
  with_server(() => {
    expect is_error(send(blank_page(2)), "page_out_of_turn")
    expect send(blank_page(1)) == [`{"type":"received","page":1}`]
    expect is_error(send(blank_page(1)), "page_out_of_turn")
    expect send(`{"type":"end"}`) == [`{"type":"ended","pages":1}`]
    expect is_error(send(blank_page(2)), "document_ended")
  })
}

test "a malformed request is refused, and the connection carries on" with scenarios {
  word = each(
    `{"text":"","box":[0,0,1,1]}`,
    `{"text":"a","box":[2,0,1,1]}`,
    `{"text":"a","box":[0,0,1]}`,
    `{"text":"a","box":[0,0,1,1000001]}`,
    `{"text":"a","box":[0,0,1,1],"color":"red"}`,
  )
  with_server(() => {
    expect is_error(send(blank_page(1).replace("[]", "[{word}]")), "bad_request")
    expect send(blank_page(1))[0] == `{"type":"received","page":1}`
  })
}

test "another protocol's greeting closes the connection" with scenarios {
  with_server(() => { expect write_bytes(reader, "HELO there\n", 1s).is_closed() })
}

test "a reader may pause for hours, and a silent stranger may not" with scenarios {
  with_server(() => {
    _ = send(blank_page(1))
    _ = write_bytes("stranger", "", 1s)
    wait(2m)
    expect write_bytes("stranger", "", 1s).is_closed()
    wait(3h)
    expect send(`{"type":"end"}`)[0] == `{"type":"ended","pages":1}`
  })
}

test "a shutdown doesn't wait for an idle reader" with scenarios {
  with_server(() => {
    _ = send(blank_page(1))
    since = checkpoint()
    send_sigterm()
    expect since.exit_codes() == [0]
    expect checkpoint().at - since.at < 1000
  })
}

test "a story's first lines come before other pages are analyzed" with scenarios {
  with_server(() => {
    pages = List.filled_by(5, at => page_message(at + 1, page_with_header(at + 1))).join("\n")
    point = `{"type":"open","stream":1,"page":3,"story":true,"lines":1,`
      + `"screen_width":600,"print_size":100}`
    expect brief(exchange(pages + "\n" + point))[5..8]
      == ["(at word 2 of page 3)", "(analyzed 3)", "story 3"]
  })
}

// The text and the words of each line, from the top of the document. None may overflow.
fn all_lines(print_size: Int = 50) -> List<Text> {
  open(1, lines: 99, print_size: print_size).filter_map(message => {
    :line(line) = json.decode<Reply>(message) else return none
    expect not line.overflows
    some("{line.text} {line.words}")
  })
}

test "a broken word is shown whole, and both of its halves are listed" with scenarios {
  hyphen = each("-", "\u{2010}", "\u{ad}")
  with_server(() => {
    send_rows(["the garden club and the whole commu{hyphen}", "nity will meet in the hall"])
    expect all_lines() == [
      "the garden club and [0, 1, 2, 3]",
      "the whole community [4, 5, 6, 7]",
      "will meet in the [8, 9, 10, 11]",
      "hall [12]",
    ]
    expect passage_texts() == ["the garden club and the whole community will meet in the hall"]
    expect outline_of(1).order[0].words == List.filled_by(13, at => at)
  })
}

test "a line is measured without the hyphen that it leaves out" with scenarios {
  with_server(() => {
    send_rows(["ask at the commit-", "tee room"])
    expect all_lines() == ["ask at the committee [0, 1, 2, 3, 4]", "room [5]"]
  })
}

test "a word that's longer than a line is split where the printer broke it" with scenarios {
  with_server(() => {
    send_rows(["a commu-", "nity hall"])
    expect all_lines(print_size: 125) == ["a commu- [0, 1]", "nity [2]", "hall [3]"]
    expect passage_texts() == ["a community hall"]
  })
}

test "every other hyphen stays" with scenarios {
  with_server(() => {
    send_rows([
      "my mother-in-",
      "law knew the Anglo-",
      "Saxon hall in 1962-",
      "64 and its well-known bell",
    ])
    expect passage_texts()
      == ["my mother-in-law knew the Anglo-Saxon hall in 1962-64 and its well-known bell"]
  })
}

test "a word that's broken between columns or pages keeps its hyphen" with scenarios {
  var first = Sheet {}, second = Sheet {}
  first.rows(500, 1_500, ["The garden club", "and its commu-"])
  first.rows(1_400, 1_500, ["nity will meet", "for tea after-"])
  second.row(500, 1_500, "wards")
  with_server(() => {
    send_document([first, second])
    expect all_lines(print_size: 20) == [
      "The garden club and its commu- [0, 1, 2, 3, 4, 5]",
      "nity will meet for tea after- [6, 7, 8, 9, 10, 11]",
      "wards [0]",
    ]
    expect passage_texts() == ["The garden club and its commu-", "nity will meet for tea after-"]
  })
}

test "a broken word that doesn't fit moves to the next line, in either direction" with scenarios {
  with_server(() => {
    send_rows(["tea and cake after-", "wards in the hall"])
    expect all_lines() == ["tea and cake [0, 1, 2]", "afterwards in the [3, 4, 5, 6]", "hall [7]"]
    _ = ask("close")
    _ = open(1, word: 7)
    expect ask("more", `"lines":3,"direction":"back"`)
      == ["afterwards in the", "tea and cake", "(finished)"]
  })
}

test "a stream that's opened at a second half starts there, in any size" with scenarios {
  story = each(false, true)
  with_server(() => {
    send_rows(["tea and cake after-", "wards in the hall"])
    expect brief(open(1, word: 4, lines: 1, story: story))
      == ["(at word 4 of page 1)", "wards in the hall"]
    expect ask("resize", `"print_size":20,"lines":1`)
      == ["(at word 4 of page 1)", "wards in the hall"]
    expect ask("more", `"direction":"back"`) == ["tea and cake after-"]
  })
}

test "a headline's broken word is whole in its title and its line" with scenarios {
  var sheet = Sheet {}
  sheet.heading(500, 1_200, "Bridge re-")
  sheet.heading(500, 1_480, "opens")
  sheet.repeat(500, 1_780, 3, garden_row)
  with_server(() => {
    send_document([sheet])
    expect stories() == ["Bridge reopens 1:0"]
    expect open(1, word: 0, lines: 1, story: true)[1]
      == `{"type":"line","stream":1,"direction":"forward","page":1,"label":"heading",`
        + `"text":"Bridge reopens","words":[0,1,2],"starts_passage":true,"overflows":false}`
  })
}

// Each passage of page 1, such as "body 0-8 16-16 9-15": the reading order, and then the side list.
fn passage_runs() -> List<Text> {
  outline = outline_of(1)
  (outline.order + outline.side).map(item => {
    spans = List
      .filled_by(item.words.size, at => at)
      .chunks_by(at => item.words[at] - at)
      .map(run => "{item.words[run[0]]}-{item.words[run[run.size - 1]]}")
    "{item.label.name} {spans.join(" ")}"
  })
}

test "two spaces after each sentence don't part a typed paragraph" with scenarios {
  var sheet = Sheet {}
  rows = ["The hall is closed.  Bring a hat.  The", "club met on Monday.  Dues are ten", "dollars."]
  for at, row in rows { sheet.typed_row(500, 1_500 + 120 * at, row) }
  with_server(() => {
    send_document([sheet])
    expect brief(open(1, word: 0, lines: 5, story: true))[1..] == [
      "The hall is closed.",
      "Bring a hat. The",
      "club met on Monday.",
      "Dues are ten",
      "dollars.",
    ]
    expect passage_runs() == ["body 0-15"]
  })
}

test "columns stay apart though their rows end in stops" with scenarios {
  var sheet = Sheet {}
  sheet.repeat(500, 1_500, 4, "{garden_row}.")
  sheet.repeat(2_380, 1_500, 4, "{bridge_row}.")
  with_server(() => {
    send_document([sheet])
    expect passage_runs() == ["body 0-31", "body 32-63"]
  })
}

fn Sheet.small_rows(edit self, x: Int, y: Int, count: Int) {
  for at in 0..count { @row(x, y + 120 * at, bridge_row, size: 90, space: 30) }
}

test "a short story in smaller print keeps its second column" with scenarios {
  var sheet = Sheet {}
  for x in [500, 2_500] { sheet.repeat(x, 1_500, 8, garden_row) }
  sheet.heading(500, 2_700, "Bridge closed")
  for x in [500, 2_500] { sheet.small_rows(x, 3_000, 4) }
  with_server(() => {
    send_document([sheet])
    expect passage_runs()
      == ["body 0-63", "body 64-127", "heading 128-129", "body 130-161", "body 162-193"]
    expect stories() == ["{garden_row} 1:0", "Bridge closed 1:128"]
    expect story_from(1, 128) == "1:128-193 (finished)"
  })
}

test "the same print is a caption with no headline beside it" with scenarios {
  var sheet = Sheet {}
  sheet.repeat(500, 1_500, 16, garden_row)
  sheet.repeat(2_500, 1_500, 6, garden_row)
  sheet.small_rows(2_500, 3_000, 2)
  with_server(() => {
    send_document([sheet])
    expect passage_runs() == ["body 0-127", "body 128-175", "caption 176-191"]
  })
}

test "a watermark or a rule is set aside, and doesn't join the columns" with scenarios {
  stray = each(
    Word { text: "DRAFT", box: [1_400, 1_750, 3_400, 2_450] },
    Word { text: "|", box: [2_350, 1_500, 2_360, 2_680] },
  )
  var sheet = long_columns()
  sheet.words.push(stray)
  with_server(() => {
    send_document([sheet])
    expect side_list(1) == ["stray: {stray.text}"]
    expect passage_runs() == ["body 0-79", "body 80-159", "stray 160-160"]
    expect stories() == ["{garden_row} 1:0"]
    expect story_from(1, 0) == "1:0-159 (finished)"
    expect story_from(1, 160) == "1:160-160 (finished)"
  })
}

// A headline and three rows.
fn garden_news() -> Sheet {
  var sheet = Sheet {}
  sheet.heading(500, 1_200, "Garden news")
  sheet.repeat(500, 1_500, 3, garden_row)
  sheet
}

test "an emoji or a subscript doesn't make its row a heading" with scenarios {
  var sheet = garden_news()
  sheet.row(500, 1_860, bridge_row)
  sheet.words.push(
    each(
      Word { text: "☺", box: [2_240, 1_838, 2_340, 1_971] },
      Word { text: "2", box: [2_210, 1_910, 2_240, 1_975] },
    )
  )
  sheet.repeat(500, 1_980, 3, garden_row)
  with_server(() => {
    send_document([sheet])
    expect passage_runs() == ["heading 0-1", "body 2-58"]
    expect stories() == ["Garden news 1:0"]
  })
}

test "tall bullets don't make a list the title of a story" with scenarios {
  var sheet = garden_news()
  for y in [1_900, 2_040, 2_180] {
    sheet.words.push(Word { text: "•", box: [500, y - 20, 550, y + 113] })
    sheet.row(600, y, bridge_row)
  }

  sheet.repeat(500, 2_340, 3, garden_row)
  with_server(() => {
    send_document([sheet])
    expect outline_of(1).order[1..].all(item => item.label is :body)
    expect stories() == ["Garden news 1:0"]
    expect story_from(1, 0) == "1:0-76 (finished)"
  })
}

test "a long list in small print doesn't make headings of a story's paragraphs" with scenarios {
  var sheet = garden_news()
  sheet.repeat(500, 1_980, 5, garden_row)
  sheet.repeat(500, 2_700, 3, garden_row)
  for at in 0..20 {
    sheet.row(2_600, 1_500 + 90 * at, bridge_row, 75, space: 30, letter_width: 37)
  }

  with_server(() => {
    send_document([sheet])
    expect passage_runs() == ["heading 0-1", "body 2-25", "body 26-65", "body 66-89", "body 90-249"]
    expect stories() == ["Garden news 1:0"]
  })
}

// Ten rows in each of two columns, whose gutter is from 2,210 to 2,500.
fn long_columns() -> Sheet {
  var sheet = Sheet {}
  sheet.repeat(500, 1_500, 10, garden_row)
  sheet.repeat(2_500, 1_500, 10, bridge_row)
  sheet
}

test "stray words come last in the side list, from the top down" with scenarios {
  var sheet = long_columns()
  sheet.words.append([
    Word { text: "DO", box: [900, 2_200, 1_500, 2_650] },
    Word { text: "NOT", box: [1_600, 1_900, 2_600, 2_400] },
    Word { text: "COPY", box: [2_700, 1_550, 3_900, 2_100] },
  ])
  sheet.row(500, 4_000, "Photo: Ann Lee")
  sheet.row(500, 7_400, "7")
  with_server(() => {
    send_document([sheet])
    expect passage_runs() == [
      "body 0-79",
      "body 80-159",
      "caption 163-165",
      "page_number 166-166",
      "stray 162-162",
      "stray 161-161",
      "stray 160-160",
    ]
  })
}

test "a superscript and an emoji keep their places on a page with a watermark" with scenarios {
  var sheet = long_columns()
  sheet.words.insert(0, Word { text: "DRAFT", box: [1_400, 1_750, 3_400, 2_450] })
  sheet.words.push(Word { text: "2", box: [2_210, 1_480, 2_240, 1_540] })
  sheet.words.push(Word { text: "☺", box: [4_240, 2_558, 4_340, 2_691] })
  with_server(() => {
    send_document([sheet])
    expect passage_runs() == ["body 1-8 161-161 9-80", "body 81-160 162-162", "stray 0-0"]
  })
}

test "a typed paragraph stays whole with both a superscript and second spaces" with scenarios {
  var sheet = Sheet {}
  rows = ["The hall is closed.  Bring a hat.  The", "club met on Monday.  Dues are due on", "May 4"]
  for at, row in rows { sheet.typed_row(500, 1_500 + 120 * at, row) }
  sheet.words.push(Word { text: "th", box: [800, 1_720, 860, 1_780] })
  with_server(() => {
    send_document([sheet])
    expect passage_runs() == ["body 0-18"]
    expect passage_texts()
      == ["The hall is closed. Bring a hat. The club met on Monday. Dues are due on May 4th"]
  })
}

test "a short row ends its paragraph after an English closing mark, and no other" with scenarios {
  (closer, expected) = each(("”", "body 0-18, body 19-34"), ("»", "body 0-34"))
  with_server(() => {
    send_rows([garden_row, garden_row, "we said yes!{closer}", bridge_row, bridge_row])
    expect passage_runs().join(", ") == expected
  })
}

test "lines that go back say which of them start a passage" with scenarios {
  var sheet = Sheet {}
  sheet.heading(500, 1_200, "Garden news")
  sheet.row(500, 1_500, garden_row)
  with_server(() => {
    send_document([sheet])
    expect brief(open(1, word: 9)) == ["(at word 9 of page 1)"]
    replies = send(`{"type":"more","stream":1,"lines":9,"direction":"back"}`)
    expect brief(replies) == ["meet in the", "the garden club will", "Garden news", "(finished)"]
    expect replies[..3].map(reply => json.parse(reply).at("starts_passage").bool())
      == [false, true, true]
  })
}

test "a new request replaces the lines that a stream is waiting to send" with scenarios {
  var first = Sheet {}, second = Sheet {}
  first.row(500, 1_500, garden_row)
  second.row(500, 1_500, bridge_row)
  with_server(() => {
    _ = send_page(1, first)
    expect brief(open(1, lines: 9))[1..]
      == ["the garden club will", "meet in the hall", "(waiting for page 2)"]
    expect ask("more", `"direction":"back"`) == ["(finished)"]
    expect brief(send_page(2, second)) == ["(received)"]
    expect ask("more") == ["our bridge will open"]
  })
}

test "an app that sends nothing for a minute is told that it has timed out" with scenarios {
  with_server(() => {
    early = write_bytes(reader, "", 59s)
    expect early.bytes().is_empty() and not early.is_closed()
    late = write_bytes(reader, "", 2s)
    expect is_error([late.bytes().utf8_lossy()], "timed_out") and late.is_closed()
  })
}
