// These tests run the real main on a simulated network and clock.
import json
import tasks
import server/scenarios { checkpoint, send_sigterm, wait, write_bytes }
import ./bulletin
import ./scenes {
  ask, blank_page, brief, exchange, is_error, large, open, page_message, reader, runs, send,
  send_document, send_page, with_server,
}
import ./typeset { Sheet, bridge_row, garden_row }

test "an outline lists a page's passages in reading order" with scenarios {
  with_server(() => {
    expect is_error(send(`{"type":"outline","page":1}`), "no_such_page")
    _ = send_page(1, bulletin.two_columns())
    expect send(`{"type":"outline","page":1}`) == [
      `{"type":"outline","page":1,"order":[{"label":"heading","text":"Garden news","words":[0,1]},`
        + `{"label":"body","text":"The garden club meets on Monday.","words":[2,3,4,5,6,7]},`
        + `{"label":"body","text":"Tea is at four in the hall.","words":[8,9,10,11,12,13,14]}],`
        + `"side":[]}`,
    ]
    expect is_error(send(`{"type":"outline","page":1}`, "stranger"), "no_such_page")
  })
}

test "a stream starts at the word, and gives lines only as they're asked for" with scenarios {
  with_server(() => {
    _ = send_page(1, bulletin.two_columns())
    expect open(1, word: 5, lines: 1, print_size: large, stream: 7) == [
      `{"type":"opened","stream":7,"page":1,"word":5,"line_width":10}`,
      `{"type":"line","stream":7,"direction":"forward","page":1,"label":"body","text":"meets on",`
        + `"words":[5,6],"starts_passage":false,"overflows":false}`,
    ]
    wait(1m)
    expect brief(send(`{"type":"more","stream":7}`)) == ["Monday."]
  })
}

test "a stream goes outward from the word nearest to a point" with scenarios {
  with_server(() => {
    _ = send_page(1, bulletin.two_columns())
    _ = send(`{"type":"end"}`)
    expect brief(open(1, point: (1_350, 1_480), print_size: large)) == ["(at word 8 of page 1)"]
    expect ask("more", `"lines":9`) == ["Tea is at", "four in", "the hall.", "(finished)"]
    expect ask("more", `"lines":9,"direction":"back"`)
      == ["on Monday.", "club meets", "The garden", "news", "Garden", "(finished)"]
  })
}

test "a stream that runs out of pages carries on when the next one comes" with scenarios {
  with_server(() => {
    _ = send_page(1, bulletin.two_columns())
    expect brief(open(1, word: 13, lines: 2, print_size: large))
      == ["(at word 13 of page 1)", "the hall.", "(waiting for page 2)"]
    expect brief(send_page(2, bulletin.two_columns())) == ["(received)", "Garden"]
    expect ask("more", `"lines":9`).last() == "(waiting for page 3)"
    expect brief(send(`{"type":"end"}`)) == ["(ended)", "(finished)"]
  })
}

test "pointing again opens a second stream, and leaves the first where it was" with scenarios {
  with_server(() => {
    _ = send_page(1, bulletin.two_columns())
    expect brief(open(1, lines: 1, print_size: large)) == ["(at word 0 of page 1)", "Garden"]
    expect brief(open(1, word: 8, lines: 1, print_size: large, stream: 2))
      == ["(at word 8 of page 1)", "Tea is at"]
    expect ask("more") == ["news"]
  })
}

test "pointing at a caption reads the page's side list, which the story leaves out" with scenarios {
  with_server(() => {
    var sheet = bulletin.two_columns()
    sheet.row(500, 3_000, "Photo: our marrow")
    _ = send_page(1, sheet)
    expect brief(open(1, point: (600, 3_050), lines: 9, print_size: large))
      == ["(at word 15 of page 1)", "Photo: our", "marrow", "(finished)"]
    expect ask("more", `"direction":"back"`) == ["(finished)"]
    expect ask("resize", `"print_size":9,"place":{"page":1,"word":14},"lines":9`)
      == ["(at word 14 of page 1)", "hall.", "(waiting for page 2)"]
  })
}

fn page_with_header(number: Int) -> Sheet {
  var sheet = Sheet {}
  sheet.row(500, 400, if number % 2 == 1 { "Elm News" } else { "January" })
  sheet.row(500, 2_000, "story {number}")
  sheet
}

test "a stream passes over the headers of left and right pages" with scenarios {
  with_server(() => {
    for number in 1..=4 { _ = send_page(number, page_with_header(number)) }
    expect brief(open(1, lines: 4, print_size: large))
      == ["(at word 2 of page 1)", "story 1", "story 2", "story 3", "story 4"]
    expect send(`{"type":"outline","page":2}`)[0]
      .ends_with(`"side":[{"label":"header","text":"January","words":[0]}]}`)
  })
}

test "a header that's read before it's repeated stays where it was read" with scenarios {
  with_server(() => {
    _ = send_page(1, page_with_header(1))
    expect brief(open(1, lines: 1, print_size: large)) == ["(at word 0 of page 1)", "Elm News"]
    for number in 2..=4 { _ = send_page(number, page_with_header(number)) }
    expect ask("more", `"lines":3`) == ["story 1", "story 2", "story 3"]
    expect send(`{"type":"outline","page":1}`)[0].ends_with(`"side":[]}`)
  })
}

test "a page is analyzed unasked once the two after it have come, or the end" with scenarios {
  with_server(() => {
    for number in 1..=2 {
      expect brief(exchange(page_message(number, page_with_header(number)))) == ["(received)"]
    }

    expect brief(exchange(page_message(3, page_with_header(3)))) == ["(received)", "(analyzed 1)"]
    expect brief(exchange(`{"type":"end"}`)) == ["(ended)", "(analyzed 2)", "(analyzed 3)"]
  })
}

test "the page that's pointed at is read before the others are analyzed" with scenarios {
  with_server(() => {
    pages = List.filled_by(5, at => page_message(at + 1, page_with_header(at + 1))).join("\n")
    point = `{"type":"open","stream":1,"page":3,"word":2,"lines":1,`
      + `"screen_width":600,"print_size":100}`
    expect brief(exchange(pages + "\n" + `{"type":"end"}` + "\n" + point))[5..] == [
      "(ended)",
      "(at word 2 of page 3)",
      "(analyzed 3)",
      "story 3",
      "(analyzed 1)",
      "(analyzed 2)",
      "(analyzed 4)",
      "(analyzed 5)",
    ]
  })
}

test "a new print size keeps the reader at the same word" with scenarios {
  with_server(() => {
    _ = send_page(1, bulletin.two_columns())
    _ = open(1, word: 2, lines: 1, print_size: large)
    expect ask("more", `"lines":2`) == ["club meets", "on Monday."]
    here = "(at word 4 of page 1)"
    expect ask("resize", `"print_size":200,"lines":2`) == [here, "club", "meets"]
    expect ask("resize", `"print_size":20,"lines":2`)
      == [here, "club meets on Monday.", "Tea is at four in the hall."]
    expect ask("resize", `"print_size":20,"screen_width":160`) == [here]
    expect ask("more") == ["club meets on"]
    expect ask("more", `"direction":"back"`) == ["The garden"]
  })
}

test "an app that reads ahead can say where the reader is" with scenarios {
  with_server(() => {
    _ = send_page(1, bulletin.two_columns())
    _ = open(1, lines: 99, print_size: large)
    expect ask("resize", `"print_size":50,"place":{"page":1,"word":99}`) == ["(no_such_word)"]
    expect ask("resize", `"print_size":50,"place":{"page":1,"word":10},"lines":1`)
      == ["(at word 10 of page 1)", "at four in the hall."]

    // The lines that were still owed in the old size don't come.
    expect brief(send_page(2, bulletin.two_columns())) == ["(received)"]
  })
}

test "a word that's wider than the screen is sent whole, and flagged" with scenarios {
  with_server(() => {
    _ = send_page(1, bulletin.two_columns())
    request = `{"type":"open","stream":1,"page":1,"lines":2,"screen_width":240,"print_size":100}`
    replies = send(request)
    expect replies[1].ends_with(`"Garden","words":[0],"starts_passage":true,"overflows":true}`)
    expect replies[2].ends_with(`"news","words":[1],"starts_passage":false,"overflows":false}`)
  })
}

test "mistakes about streams are refused" with scenarios {
  with_server(() => {
    _ = send(blank_page(1))
    expect brief(open(2)) == ["(no_such_page)"]
    expect brief(open(1, word: 0)) == ["(no_such_word)"]
    expect brief(open(1, point: (0, 0))) == ["(no_such_word)"]
    expect brief(open(1, word: 0, point: (0, 0))) == ["(bad_request)"]
    expect ask("more") == ["(no_such_stream)"]
    expect ask("resize", `"print_size":9`) == ["(no_such_stream)"]
    expect brief(open(1)) == ["(at word -1 of page 1)"]
    expect brief(open(1)) == ["(stream_in_use)"]
    expect ask("more", `"lines":1001`) == ["(bad_request)"]
    expect ask("close") == ["(closed)"]
    expect ask("close") == ["(no_such_stream)"]

    for id in 2..=65 { _ = open(1, stream: id) }
    expect brief(open(1)) == ["(too_many_streams)"]
  })
}

test "readers who act at once each get their own document" with scenarios {
  with_server(() => {
    replies = simulate(only: [], () => tasks.map_index(3, i => {
      var sheet = Sheet {}
      sheet.row(500, 2_000, "reader {i}")
      connection = "reader-{i}"
      _ = send(page_message(1, sheet), connection)
      if i == 1 {
        _ = send("nonsense", connection)
        return ""
      }

      copy brief(open(1, lines: 1, connection: connection))[1]
    }))

    expect replies == ["reader 0", "", "reader 2"]
  })
}

test "pages come in order, until the end" with scenarios {
  with_server(() => {
    expect is_error(send(blank_page(2)), "page_out_of_turn")
    expect send(blank_page(1)) == [`{"type":"received","page":1}`]
    expect is_error(send(blank_page(1)), "page_out_of_turn")
    expect send(`{"type":"end"}`) == [`{"type":"ended","pages":1}`]
    expect is_error(send(blank_page(2)), "document_ended")
  })
}

test "a malformed request is refused, and the connection carries on" with scenarios {
  word = each(
    `{"text":"","box":[0,0,1,1]}`,
    `{"text":"a","box":[2,0,1,1]}`,
    `{"text":"a","box":[0,0,1]}`,
    `{"text":"a","box":[0,0,1,1000001]}`,
    `{"text":"a","box":[0,0,1,1],"color":"red"}`,
  )
  with_server(() => {
    expect is_error(send(blank_page(1).replace("[]", "[{word}]")), "bad_request")
    expect send(blank_page(1))[0] == `{"type":"received","page":1}`
  })
}

test "another protocol's greeting closes the connection" with scenarios {
  with_server(() => { expect write_bytes(reader, "HELO there\n", 1s).is_closed() })
}

test "a reader may pause for hours, and a silent stranger may not" with scenarios {
  with_server(() => {
    _ = send(blank_page(1))
    _ = write_bytes("stranger", "", 1s)
    wait(2m)
    expect write_bytes("stranger", "", 1s).is_closed()
    wait(3h)
    expect send(`{"type":"end"}`)[0] == `{"type":"ended","pages":1}`
  })
}

test "a shutdown doesn't wait for an idle reader" with scenarios {
  with_server(() => {
    _ = send(blank_page(1))
    since = checkpoint()
    send_sigterm()
    expect since.exit_codes() == [0]
    expect checkpoint().at - since.at < 1000
  })
}

test "a story's first lines come before other pages are analyzed" with scenarios {
  with_server(() => {
    pages = List.filled_by(5, at => page_message(at + 1, page_with_header(at + 1))).join("\n")
    point = `{"type":"open","stream":1,"page":3,"story":true,"lines":1,`
      + `"screen_width":600,"print_size":100}`
    expect brief(exchange(pages + "\n" + point))[5..8]
      == ["(at word 2 of page 3)", "(analyzed 3)", "story 3"]
  })
}

test "lines that go back say which of them start a passage" with scenarios {
  var sheet = Sheet {}
  sheet.heading(500, 1_200, "Garden news")
  sheet.row(500, 1_500, garden_row)
  with_server(() => {
    send_document([sheet])
    expect brief(open(1, word: 9)) == ["(at word 9 of page 1)"]
    replies = send(`{"type":"more","stream":1,"lines":9,"direction":"back"}`)
    expect brief(replies) == ["meet in the", "the garden club will", "Garden news", "(finished)"]
    expect replies[..3].map(reply => json.parse(reply).at("starts_passage").bool())
      == [false, true, true]
  })
}

test "a new request replaces the lines that a stream is waiting to send" with scenarios {
  var first = Sheet {}, second = Sheet {}
  first.row(500, 1_500, garden_row)
  second.row(500, 1_500, bridge_row)
  with_server(() => {
    _ = send_page(1, first)
    expect brief(open(1, lines: 9))[1..]
      == ["the garden club will", "meet in the hall", "(waiting for page 2)"]
    expect ask("more", `"direction":"back"`) == ["(finished)"]
    expect brief(send_page(2, second)) == ["(received)"]
    expect ask("more") == ["our bridge will open"]
  })
}

test "an app that sends nothing for a minute is told that it has timed out" with scenarios {
  with_server(() => {
    early = write_bytes(reader, "", 59s)
    expect early.bytes().is_empty() and not early.is_closed()
    late = write_bytes(reader, "", 2s)
    expect is_error([late.bytes().utf8_lossy()], "timed_out") and late.is_closed()
  })
}
