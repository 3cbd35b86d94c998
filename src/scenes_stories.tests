// The contents, and the streams that follow one story.
import server/scenarios
import ./bulletin
import ./scenes {
  ask, brief, jump_lines, open, runs, send, send_document, send_page, stories, story_from,
  with_server,
}
import ./typeset { Sheet }

fn resize_to(page: Int, word: Int) -> Text {
  place = `"place":{"page":` + "{page},\"word\":{word}}"
  runs(send(`{"type":"resize","stream":1,"print_size":50,"lines":1000,` + place + "}")[1..])
}

test "the contents list the stories, and not their continuations" with scenarios {
  with_server(() => {
    send_document(bulletin.one_jump())
    expect send(`{"type":"contents"}`) == [
      `{"type":"contents","stories":[{"title":"Bridge to close","page":1,"word":0},`
        + `{"title":"Parish walk","page":1,"word":31},{"title":"Garden club","page":2,"word":27},`
        + `{"title":"Letters","page":3,"word":0}],"complete":true}`,
    ]
    expect [1, 2, 3].map(jump_lines) == [[[27, 28, 29, 30]], [], [[22, 23, 24, 25, 26]]]
  })
}

test "the contents don't wait for more pages" with scenarios {
  with_server(() => {
    expect send(`{"type":"contents"}`) == [`{"type":"contents","stories":[],"complete":false}`]
    _ = send_page(1, bulletin.one_jump()[0])
    expect stories() == ["Bridge to close 1:0", "Parish walk 1:31"]
    expect send(`{"type":"contents"}`)[0].ends_with(`"complete":false}`)
  })
}

test "a story stream follows its story, and another reads page by page" with scenarios {
  with_server(() => {
    send_document(bulletin.one_jump())
    expect story_from(1, 0) == "1:0-30 3:22-50 (finished)"
    expect story_from(1, 31) == "1:31-59 2:0-26 (finished)"
    expect story_from(2, 27) == "2:27-72 (finished)"
    expect runs(open(1, word: 0, lines: 1_000)[1..]) == "1:0-59 2:0-72 3:0-50 (finished)"
  })
}

test "a story stream waits for the page that could continue it" with scenarios {
  sheets = bulletin.one_jump()
  with_server(() => {
    _ = send_page(1, sheets[0])
    expect runs(open(1, word: 0, lines: 1_000, story: true)[1..]) == "1:0-30 (waiting for page 3)"
    expect runs(send_page(2, sheets[1])) == "(received)"
    expect runs(send_page(3, sheets[2])) == "(received) 3:22-50 (waiting for page 4)"
    expect runs(send(`{"type":"end"}`)) == "(ended) (finished)"
  })
}

test "a story stream doesn't wait for a page that can't come" with scenarios {
  var sheet = Sheet {}
  for at, page in ["0", "1", "2001", "99999999999999999999", "2000"] {
    sheet.row(500, 1_500 + 120 * at, "Continued on page {page}")
  }

  with_server(() => {
    _ = send_page(1, sheet)
    expect [0, 4, 8, 12, 16].map(word => story_from(1, word)) == [
      "1:0-3 (finished)",
      "1:4-7 (finished)",
      "1:8-11 (finished)",
      "1:12-15 (finished)",
      "1:16-19 (waiting for page 2000)",
    ]
  })
}

test "a story stream goes back over a jump, and keeps its story in another size" with scenarios {
  with_server(() => {
    send_document(bulletin.one_jump())
    _ = open(3, word: 27, story: true)
    expect ask("more", `"lines":3,"direction":"back"`)
      == ["from page 1", "Bridge, continued", "Continued on page 3"]
    expect ask("resize", `"print_size":100,"lines":4`)
      == ["(at word 27 of page 1)", "Continued", "on page 3", "Bridge,", "continued"]
  })
}

test "a story stream moves to the story or the side list that has its new place" with scenarios {
  var sheets = bulletin.one_jump()
  sheets[0].row(500, 5_000, "Photo: our marrow")
  with_server(() => {
    send_document(sheets)
    expect runs(open(1, word: 61, lines: 1_000, story: true)[1..]) == "1:61-62 (finished)"
    expect resize_to(1, 40) == "1:40-59 2:0-26 (finished)"
    expect resize_to(1, 60) == "1:60-62 (finished)"
    expect resize_to(1, 5) == "1:5-30 3:22-50 (finished)"
  })
}

test "a story can't start at the top of a page with no reading order" with scenarios {
  var captioned = Sheet {}
  captioned.row(500, 5_000, "Photo: our marrow")
  with_server(() => {
    send_document([
      bulletin.two_columns(),
      each(Sheet {}, captioned),
      Sheet { words: captioned.words[1..] },
    ])
    expect brief(open(2, story: true)) == ["(no_such_word)"]
    expect runs(open(1, lines: 1_000, story: true))
      == "(at word 0 of page 1) 1:0-14 3:0-1 (finished)"
  })
}

test "a story stream skips from story to story, in the order of the contents" with scenarios {
  with_server(() => {
    send_document(bulletin.one_jump())
    _ = open(3, word: 30, story: true)
    expect send(`{"type":"skip","stream":1}`)
      == [`{"type":"skipped","stream":1,"page":1,"word":31,"line_width":20}`]
    expect ask("skip") == ["(at word 27 of page 2)"]
    expect ask("skip") == ["(at word 0 of page 3)"]
    expect ask("skip") == ["(no_such_story)"]
    expect ask("more") == ["Letters"]
    expect ask("skip", `"direction":"back","lines":1`) == ["(at word 27 of page 2)", "Garden club"]
  })
}

test "only a stream that's reading a story can skip" with scenarios {
  var sheets = bulletin.one_jump()
  sheets[0].row(500, 5_000, "Photo: our marrow")
  (word, story) = each((0, false), (60, true))
  with_server(() => {
    send_document(sheets)
    expect ask("skip") == ["(no_such_stream)"]
    _ = open(1, word: word, story: story)
    expect ask("skip") == ["(no_such_story)"]
  })
}

test "a refused skip leaves a stream waiting, and an accepted one doesn't" with scenarios {
  sheets = bulletin.one_jump()
  with_server(() => {
    _ = send_page(1, sheets[0])
    _ = open(1, word: 0, lines: 1_000, story: true)
    expect ask("skip", `"direction":"back"`) == ["(no_such_story)"]
    expect runs(send(`{"type":"skip","stream":1,"lines":1000}`))
      == "(at word 31 of page 1) 1:31-59 (waiting for page 2)"
    expect ask("skip") == ["(no_such_story)"]
    expect runs(send_page(2, sheets[1])) == "(received) 2:0-26 (finished)"
    expect runs(send_page(3, sheets[2])) == "(received)"
    expect ask("skip") == ["(at word 27 of page 2)"]
  })
}
