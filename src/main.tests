// These tests run the real main on a simulated network and clock.
import json
import server/scenarios { checkpoint, send_sigterm, wait, write_bytes }
import ./protocol { Reply, Request, SendPage }
import ./typeset { Sheet }

fn with_server(scenario: fn()) {
  scenarios.run(main, settings: ["--listen", "127.0.0.1:8090"], scenario)
}

// Sends a message on the named connection, and returns the messages that arrive within a second.
fn send(connection: Str, message: Str) -> List<Text> {
  write_bytes(connection, "{message}\n", 1s).bytes().utf8_lossy().lines().map(line => copy line)
}

fn is_error(replies: [Text], code: Str) -> Bool {
  replies is [reply] and reply.starts_with(`{"type":"error","code":"` + code + `"`)
}

fn blank_page(number: Int) -> Text {
  `{"type":"page","width":600,"height":800,"words":[],"page":` + "{number}}"
}

fn page_message(number: Int, sheet: Sheet) -> Text {
  page = sheet.page()
  sent = SendPage { page: number, width: page.width, height: page.height, words: page.words }
  json.encode(Request.page(sent))
}

// Words 0 and 1 are the headline, 2 to 7 the left column, and 8 to 14 the right one.
fn two_columns() -> Sheet {
  var sheet = Sheet {}
  sheet.row(500, 1_200, "Garden news", size: 200)
  sheet.rows(500, 1_500, ["The garden club", "meets on Monday."])
  sheet.rows(1_400, 1_500, ["Tea is at four", "in the hall."])
  sheet
}

test "an outline lists a page's passages in reading order" with scenarios {
  with_server(() => {
    expect is_error(send("a", `{"type":"outline","page":1}`), "no_such_page")
    _ = send("a", page_message(1, two_columns()))
    expect send("a", `{"type":"outline","page":1}`) == [
      `{"type":"outline","page":1,"order":[{"label":"heading","text":"Garden news","words":[0,1]},`
        + `{"label":"body","text":"The garden club meets on Monday.","words":[2,3,4,5,6,7]},`
        + `{"label":"body","text":"Tea is at four in the hall.","words":[8,9,10,11,12,13,14]}],`
        + `"side":[]}`,
    ]
    expect is_error(send("b", `{"type":"outline","page":1}`), "no_such_page")
  })
}

test "pages come in order, until the end" with scenarios {
  with_server(() => {
    expect is_error(send("a", blank_page(2)), "page_out_of_turn")
    expect send("a", blank_page(1)) == [`{"type":"received","page":1}`]
    expect is_error(send("a", blank_page(1)), "page_out_of_turn")
    expect send("a", `{"type":"end"}`) == [`{"type":"ended","pages":1}`]
    expect is_error(send("a", blank_page(2)), "document_ended")
  })
}

test "a malformed request is refused, and the connection carries on" with scenarios {
  word = each(
    `{"text":"","box":[0,0,1,1]}`,
    `{"text":"a","box":[2,0,1,1]}`,
    `{"text":"a","box":[0,0,1]}`,
    `{"text":"a","box":[0,0,1,1000001]}`,
    `{"text":"a","box":[0,0,1,1],"color":"red"}`,
  )
  with_server(() => {
    expect is_error(send("a", blank_page(1).replace("[]", "[{word}]")), "bad_request")
    expect send("a", blank_page(1))[0] == `{"type":"received","page":1}`
  })
}

test "another protocol's greeting closes the connection" with scenarios {
  with_server(() => { expect write_bytes("a", "HELO there\n", 1s).is_closed() })
}

test "a reader may pause for hours, and a silent stranger may not" with scenarios {
  with_server(() => {
    _ = send("reader", blank_page(1))
    _ = write_bytes("stranger", "", 1s)
    wait(2m)
    expect write_bytes("stranger", "", 1s).is_closed()
    wait(3h)
    expect send("reader", `{"type":"end"}`)[0] == `{"type":"ended","pages":1}`
  })
}

test "a shutdown doesn't wait for an idle reader" with scenarios {
  with_server(() => {
    _ = send("a", blank_page(1))
    since = checkpoint()
    send_sigterm()
    expect since.exit_codes() == [0]
    expect checkpoint().at - since.at < 1000
  })
}
