// Sending pages, their outlines and headers, and when each one is analyzed.
import server/scenarios
import ./bulletin
import ./scenes {
  ask, blank_page, brief, exchange, is_error, large, open, page_message, send, send_page,
  with_server,
}
import ./typeset { Sheet }

fn page_with_header(number: Int) -> Sheet {
  var sheet = Sheet {}
  sheet.row(500, 400, if number % 2 == 1 { "Elm News" } else { "January" })
  sheet.row(500, 2_000, "story {number}")
  sheet
}

test "pages come in order, until the end" with scenarios {
  with_server(() => {
    expect is_error(send(blank_page(2)), "page_out_of_turn")
    expect send(blank_page(1)) == [`{"type":"received","page":1}`]
    expect is_error(send(blank_page(1)), "page_out_of_turn")
    expect send(`{"type":"end"}`) == [`{"type":"ended","pages":1}`]
    expect is_error(send(blank_page(2)), "document_ended")
  })
}

test "an outline lists a page's passages in reading order" with scenarios {
  with_server(() => {
    expect is_error(send(`{"type":"outline","page":1}`), "no_such_page")
    _ = send_page(1, bulletin.two_columns())
    expect send(`{"type":"outline","page":1}`) == [
      `{"type":"outline","page":1,"order":[{"label":"heading","text":"Garden news","words":[0,1]},`
        + `{"label":"body","text":"The garden club meets on Monday.","words":[2,3,4,5,6,7]},`
        + `{"label":"body","text":"Tea is at four in the hall.","words":[8,9,10,11,12,13,14]}],`
        + `"side":[]}`,
    ]
    expect is_error(send(`{"type":"outline","page":1}`, "stranger"), "no_such_page")
  })
}

test "a stream passes over the headers of left and right pages" with scenarios {
  with_server(() => {
    for number in 1..=4 { _ = send_page(number, page_with_header(number)) }
    expect brief(open(1, lines: 4, print_size: large))
      == ["(at word 2 of page 1)", "story 1", "story 2", "story 3", "story 4"]
    expect send(`{"type":"outline","page":2}`)[0]
      .ends_with(`"side":[{"label":"header","text":"January","words":[0]}]}`)
  })
}

test "a header that's read before it's repeated stays where it was read" with scenarios {
  with_server(() => {
    _ = send_page(1, page_with_header(1))
    expect brief(open(1, lines: 1, print_size: large)) == ["(at word 0 of page 1)", "Elm News"]
    for number in 2..=4 { _ = send_page(number, page_with_header(number)) }
    expect ask("more", `"lines":3`) == ["story 1", "story 2", "story 3"]
    expect send(`{"type":"outline","page":1}`)[0].ends_with(`"side":[]}`)
  })
}

test "a page is analyzed unasked once the two after it have come, or the end" with scenarios {
  with_server(() => {
    for number in 1..=2 {
      expect brief(exchange(page_message(number, page_with_header(number)))) == ["(received)"]
    }

    expect brief(exchange(page_message(3, page_with_header(3)))) == ["(received)", "(analyzed 1)"]
    expect brief(exchange(`{"type":"end"}`)) == ["(ended)", "(analyzed 2)", "(analyzed 3)"]
  })
}

test "the page that's pointed at is read before the others are analyzed" with scenarios {
  with_server(() => {
    pages = List.filled_by(5, at => page_message(at + 1, page_with_header(at + 1))).join("\n")
    point = `{"type":"open","stream":1,"page":3,"word":2,"lines":1,`
      + `"screen_width":600,"print_size":100}`
    expect brief(exchange(pages + "\n" + `{"type":"end"}` + "\n" + point))[5..] == [
      "(ended)",
      "(at word 2 of page 3)",
      "(analyzed 3)",
      "story 3",
      "(analyzed 1)",
      "(analyzed 2)",
      "(analyzed 4)",
      "(analyzed 5)",
    ]
  })
}

test "a story's first lines come before other pages are analyzed" with scenarios {
  with_server(() => {
    pages = List.filled_by(5, at => page_message(at + 1, page_with_header(at + 1))).join("\n")
    point = `{"type":"open","stream":1,"page":3,"story":true,"lines":1,`
      + `"screen_width":600,"print_size":100}`
    expect brief(exchange(pages + "\n" + point))[5..8]
      == ["(at word 2 of page 3)", "(analyzed 3)", "story 3"]
  })
}
