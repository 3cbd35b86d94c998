// Words that the printer broke at the end of a row.
import json
import server/scenarios
import ./protocol { Reply }
import ./scenes {
  ask, brief, open, outline_of, passage_texts, send_document, send_rows, stories, with_server,
}
import ./typeset { Sheet, garden_row }

// The text and the words of each line, from the top of the document. None may overflow.
fn all_lines(print_size: Int = 50) -> List<Text> {
  open(1, lines: 99, print_size: print_size).filter_map(message => {
    :line(line) = json.decode<Reply>(message) else return none
    expect not line.overflows
    some("{line.text} {line.words}")
  })
}

test "a broken word is shown whole, and both of its halves are listed" with scenarios {
  hyphen = each("-", "\u{2010}", "\u{ad}")
  with_server(() => {
    send_rows(["the garden club and the whole commu{hyphen}", "nity will meet in the hall"])
    expect all_lines() == [
      "the garden club and [0, 1, 2, 3]",
      "the whole community [4, 5, 6, 7]",
      "will meet in the [8, 9, 10, 11]",
      "hall [12]",
    ]
    expect passage_texts() == ["the garden club and the whole community will meet in the hall"]
    expect outline_of(1).order[0].words == List.filled_by(13, at => at)
  })
}

test "a line is measured without the hyphen that it leaves out" with scenarios {
  with_server(() => {
    send_rows(["ask at the commit-", "tee room"])
    expect all_lines() == ["ask at the committee [0, 1, 2, 3, 4]", "room [5]"]
  })
}

test "a word that's longer than a line is split where the printer broke it" with scenarios {
  with_server(() => {
    send_rows(["a commu-", "nity hall"])
    expect all_lines(print_size: 125) == ["a commu- [0, 1]", "nity [2]", "hall [3]"]
    expect passage_texts() == ["a community hall"]
  })
}

test "every other hyphen stays" with scenarios {
  with_server(() => {
    send_rows([
      "my mother-in-",
      "law knew the Anglo-",
      "Saxon hall in 1962-",
      "64 and its well-known bell",
    ])
    expect passage_texts()
      == ["my mother-in-law knew the Anglo-Saxon hall in 1962-64 and its well-known bell"]
  })
}

test "a word that's broken between columns or pages keeps its hyphen" with scenarios {
  var first = Sheet {}, second = Sheet {}
  first.rows(500, 1_500, ["The garden club", "and its commu-"])
  first.rows(1_400, 1_500, ["nity will meet", "for tea after-"])
  second.row(500, 1_500, "wards")
  with_server(() => {
    send_document([first, second])
    expect all_lines(print_size: 20) == [
      "The garden club and its commu- [0, 1, 2, 3, 4, 5]",
      "nity will meet for tea after- [6, 7, 8, 9, 10, 11]",
      "wards [0]",
    ]
    expect passage_texts() == ["The garden club and its commu-", "nity will meet for tea after-"]
  })
}

test "a broken word that doesn't fit moves to the next line, in either direction" with scenarios {
  with_server(() => {
    send_rows(["tea and cake after-", "wards in the hall"])
    expect all_lines() == ["tea and cake [0, 1, 2]", "afterwards in the [3, 4, 5, 6]", "hall [7]"]
    _ = ask("close")
    _ = open(1, word: 7)
    expect ask("more", `"lines":3,"direction":"back"`)
      == ["afterwards in the", "tea and cake", "(finished)"]
  })
}

test "a stream that's opened at a second half starts there, in any size" with scenarios {
  story = each(false, true)
  with_server(() => {
    send_rows(["tea and cake after-", "wards in the hall"])
    expect brief(open(1, word: 4, lines: 1, story: story))
      == ["(at word 4 of page 1)", "wards in the hall"]
    expect ask("resize", `"print_size":20,"lines":1`)
      == ["(at word 4 of page 1)", "wards in the hall"]
    expect ask("more", `"direction":"back"`) == ["tea and cake after-"]
  })
}

test "a headline's broken word is whole in its title and its line" with scenarios {
  var sheet = Sheet {}
  sheet.heading(500, 1_200, "Bridge re-")
  sheet.heading(500, 1_480, "opens")
  sheet.repeat(500, 1_780, 3, garden_row)
  with_server(() => {
    send_document([sheet])
    expect stories() == ["Bridge reopens 1:0"]
    expect open(1, word: 0, lines: 1, story: true)[1]
      == `{"type":"line","stream":1,"direction":"forward","page":1,"label":"heading",`
        + `"text":"Bridge reopens","words":[0,1,2],"starts_passage":true,"overflows":false}`
  })
}
