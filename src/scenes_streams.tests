// Opening a stream, asking for its lines, and changing its print size.
import json
import server/scenarios { wait }
import ./bulletin
import ./scenes { ask, blank_page, brief, large, open, send, send_document, send_page, with_server }
import ./typeset { Sheet, bridge_row, garden_row }

test "a stream starts at the word, and gives lines only as they're asked for" with scenarios {
  with_server(() => {
    _ = send_page(1, bulletin.two_columns())
    expect open(1, word: 5, lines: 1, print_size: large, stream: 7) == [
      `{"type":"opened","stream":7,"page":1,"word":5,"line_width":10}`,
      `{"type":"line","stream":7,"direction":"forward","page":1,"label":"body","text":"meets on",`
        + `"words":[5,6],"starts_passage":false,"overflows":false}`,
    ]
    wait(1m)
    expect brief(send(`{"type":"more","stream":7}`)) == ["Monday."]
  })
}

test "a stream goes outward from the word nearest to a point" with scenarios {
  with_server(() => {
    _ = send_page(1, bulletin.two_columns())
    _ = send(`{"type":"end"}`)
    expect brief(open(1, point: (1_350, 1_480), print_size: large)) == ["(at word 8 of page 1)"]
    expect ask("more", `"lines":9`) == ["Tea is at", "four in", "the hall.", "(finished)"]
    expect ask("more", `"lines":9,"direction":"back"`)
      == ["on Monday.", "club meets", "The garden", "news", "Garden", "(finished)"]
  })
}

test "pointing again opens a second stream, and leaves the first where it was" with scenarios {
  with_server(() => {
    _ = send_page(1, bulletin.two_columns())
    expect brief(open(1, lines: 1, print_size: large)) == ["(at word 0 of page 1)", "Garden"]
    expect brief(open(1, word: 8, lines: 1, print_size: large, stream: 2))
      == ["(at word 8 of page 1)", "Tea is at"]
    expect ask("more") == ["news"]
  })
}

test "pointing at a caption reads the page's side list, which the story leaves out" with scenarios {
  with_server(() => {
    var sheet = bulletin.two_columns()
    sheet.row(500, 3_000, "Photo: our marrow")
    _ = send_page(1, sheet)
    expect brief(open(1, point: (600, 3_050), lines: 9, print_size: large))
      == ["(at word 15 of page 1)", "Photo: our", "marrow", "(finished)"]
    expect ask("more", `"direction":"back"`) == ["(finished)"]
    expect ask("resize", `"print_size":9,"place":{"page":1,"word":14},"lines":9`)
      == ["(at word 14 of page 1)", "hall.", "(waiting for page 2)"]
  })
}

test "a stream that runs out of pages carries on when the next one comes" with scenarios {
  with_server(() => {
    _ = send_page(1, bulletin.two_columns())
    expect brief(open(1, word: 13, lines: 2, print_size: large))
      == ["(at word 13 of page 1)", "the hall.", "(waiting for page 2)"]
    expect brief(send_page(2, bulletin.two_columns())) == ["(received)", "Garden"]
    expect ask("more", `"lines":9`).last() == "(waiting for page 3)"
    expect brief(send(`{"type":"end"}`)) == ["(ended)", "(finished)"]
  })
}

test "a new request replaces the lines that a stream is waiting to send" with scenarios {
  var first = Sheet {}, second = Sheet {}
  first.row(500, 1_500, garden_row)
  second.row(500, 1_500, bridge_row)
  with_server(() => {
    _ = send_page(1, first)
    expect brief(open(1, lines: 9))[1..]
      == ["the garden club will", "meet in the hall", "(waiting for page 2)"]
    expect ask("more", `"direction":"back"`) == ["(finished)"]
    expect brief(send_page(2, second)) == ["(received)"]
    expect ask("more") == ["our bridge will open"]
  })
}

test "lines that go back say which of them start a passage" with scenarios {
  var sheet = Sheet {}
  sheet.heading(500, 1_200, "Garden news")
  sheet.row(500, 1_500, garden_row)
  with_server(() => {
    send_document([sheet])
    expect brief(open(1, word: 9)) == ["(at word 9 of page 1)"]
    replies = send(`{"type":"more","stream":1,"lines":9,"direction":"back"}`)
    expect brief(replies) == ["meet in the", "the garden club will", "Garden news", "(finished)"]
    expect replies[..3].map(reply => json.parse(reply).at("starts_passage").bool())
      == [false, true, true]
  })
}

test "a word that's wider than the screen is sent whole, and flagged" with scenarios {
  with_server(() => {
    _ = send_page(1, bulletin.two_columns())
    request = `{"type":"open","stream":1,"page":1,"lines":2,"screen_width":240,"print_size":100}`
    replies = send(request)
    expect replies[1].ends_with(`"Garden","words":[0],"starts_passage":true,"overflows":true}`)
    expect replies[2].ends_with(`"news","words":[1],"starts_passage":false,"overflows":false}`)
  })
}

test "a new print size keeps the reader at the same word" with scenarios {
  with_server(() => {
    _ = send_page(1, bulletin.two_columns())
    _ = open(1, word: 2, lines: 1, print_size: large)
    expect ask("more", `"lines":2`) == ["club meets", "on Monday."]
    here = "(at word 4 of page 1)"
    expect ask("resize", `"print_size":200,"lines":2`) == [here, "club", "meets"]
    expect ask("resize", `"print_size":20,"lines":2`)
      == [here, "club meets on Monday.", "Tea is at four in the hall."]
    expect ask("resize", `"print_size":20,"screen_width":160`) == [here]
    expect ask("more") == ["club meets on"]
    expect ask("more", `"direction":"back"`) == ["The garden"]
  })
}

test "an app that reads ahead can say where the reader is" with scenarios {
  with_server(() => {
    _ = send_page(1, bulletin.two_columns())
    _ = open(1, lines: 99, print_size: large)
    expect ask("resize", `"print_size":50,"place":{"page":1,"word":99}`) == ["(no_such_word)"]
    expect ask("resize", `"print_size":50,"place":{"page":1,"word":10},"lines":1`)
      == ["(at word 10 of page 1)", "at four in the hall."]

    // The lines that were still owed in the old size don't come.
    expect brief(send_page(2, bulletin.two_columns())) == ["(received)"]
  })
}

test "mistakes about streams are refused" with scenarios {
  with_server(() => {
    _ = send(blank_page(1))
    expect brief(open(2)) == ["(no_such_page)"]
    expect brief(open(1, word: 0)) == ["(no_such_word)"]
    expect brief(open(1, point: (0, 0))) == ["(no_such_word)"]
    expect brief(open(1, word: 0, point: (0, 0))) == ["(bad_request)"]
    expect ask("more") == ["(no_such_stream)"]
    expect ask("resize", `"print_size":9`) == ["(no_such_stream)"]
    expect brief(open(1)) == ["(at word -1 of page 1)"]
    expect brief(open(1)) == ["(stream_in_use)"]
    expect ask("more", `"lines":1001`) == ["(bad_request)"]
    expect ask("close") == ["(closed)"]
    expect ask("close") == ["(no_such_stream)"]

    for id in 2..=65 { _ = open(1, stream: id) }
    expect brief(open(1)) == ["(too_many_streams)"]
  })
}
