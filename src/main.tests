// Scenes about connections: bad messages, silence, several readers at once, and shutting down.
// The rest of the protocol is tested in src/scenes_*.tests, by subject.
import tasks
import server/scenarios { checkpoint, send_sigterm, wait, write_bytes }
import ./scenes { blank_page, brief, is_error, open, page_message, reader, send, with_server }
import ./typeset { Sheet }

test "readers who act at once each get their own document" with scenarios {
  with_server(() => {
    replies = simulate(only: [], () => tasks.map_index(3, i => {
      var sheet = Sheet {}
      sheet.row(500, 2_000, "reader {i}")
      connection = "reader-{i}"
      _ = send(page_message(1, sheet), connection)
      if i == 1 {
        _ = send("nonsense", connection)
        return ""
      }

      copy brief(open(1, lines: 1, connection: connection))[1]
    }))

    expect replies == ["reader 0", "", "reader 2"]
  })
}

test "a malformed request is refused, and the connection carries on" with scenarios {
  word = each(
    `{"text":"","box":[0,0,1,1]}`,
    `{"text":"a","box":[2,0,1,1]}`,
    `{"text":"a","box":[0,0,1]}`,
    `{"text":"a","box":[0,0,1,1000001]}`,
    `{"text":"a","box":[0,0,1,1],"color":"red"}`,
  )
  with_server(() => {
    expect is_error(send(blank_page(1).replace("[]", "[{word}]")), "bad_request")
    expect send(blank_page(1))[0] == `{"type":"received","page":1}`
  })
}

test "another protocol's greeting closes the connection" with scenarios {
  with_server(() => { expect write_bytes(reader, "HELO there\n", 1s).is_closed() })
}

test "a reader may pause for hours, and a silent stranger may not" with scenarios {
  with_server(() => {
    _ = send(blank_page(1))
    _ = write_bytes("stranger", "", 1s)
    wait(2m)
    expect write_bytes("stranger", "", 1s).is_closed()
    wait(3h)
    expect send(`{"type":"end"}`)[0] == `{"type":"ended","pages":1}`
  })
}

test "an app that sends nothing for a minute is told that it has timed out" with scenarios {
  with_server(() => {
    early = write_bytes(reader, "", 59s)
    expect early.bytes().is_empty() and not early.is_closed()
    late = write_bytes(reader, "", 2s)
    expect is_error([late.bytes().utf8_lossy()], "timed_out") and late.is_closed()
  })
}

test "a shutdown doesn't wait for an idle reader" with scenarios {
  with_server(() => {
    _ = send(blank_page(1))
    since = checkpoint()
    send_sigterm()
    expect since.exit_codes() == [0]
    expect checkpoint().at - since.at < 1000
  })
}
