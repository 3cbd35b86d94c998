// Stories that jump from one page to another.
import server/scenarios
import ./bulletin
import ./scenes { jump_lines, send_document, side_list, stories, story_from, with_server }
import ./typeset { Sheet, garden_row, plant_row, tea_row }

const two_jump_stories: List<Text> = [
  "Bridge to close 1:0",
  "Parish walk 1:31",
  "tea and cake will be served at the 2:0",
  "Garden club 2:27",
]

// Which story a continuation belongs to.

test "two stories that jump to one page are told apart by their titles" with scenarios {
  with_server(() => {
    send_document(bulletin.two_jumps("Walk, continued from page 1"))
    expect stories() == two_jump_stories
    expect story_from(1, 0) == "1:0-30 3:32-63 (finished)"
    expect story_from(1, 31) == "1:31-63 3:0-31 (finished)"
  })
}

test "a scan has the same stories" with scenarios {
  font = each(typeset.real_fonts)
  with_server(() => {
    send_document(bulletin.two_jumps("Walk, continued from page 1").map(page => page.scanned(font)))
    expect stories() == two_jump_stories
  })
}

test "a continuation that could be either story's is a story of its own" with scenarios {
  with_server(() => {
    send_document(bulletin.two_jumps("Continued from page 1"))
    expect stories() == two_jump_stories + ["Continued from page 1 3:0"]
    expect story_from(1, 0) == "1:0-30 3:31-62 (finished)"
    expect story_from(1, 31) == "1:31-63 (finished)"
    expect story_from(3, 0) == "3:0-30 (finished)"
  })
}

test "a story runs on past an onward line that names the next page" with scenarios {
  with_server(() => {
    send_document(bulletin.jumps_in_margin())
    expect stories() == ["Bridge to close 1:0"]
    expect [1, 2].map(jump_lines) == [[[51, 52, 53, 54]], [[54, 55, 56, 57]]]
    expect story_from(1, 0) == "1:0-54 2:0-57 3:0-41 (finished)"
  })
}

test "the words before \"continued\" settle a jump, whatever the headings fit" with scenarios {
  var sheet = Sheet {}
  sheet.heading(500, 1_200, each("Parish news", "Bridge news"))
  sheet.row(500, 1_500, "Walk, continued from page 1")
  sheet.repeat(500, 1_620, 3, tea_row)
  with_server(() => {
    send_document([bulletin.double_front_page("Parish bridge"), sheet])
    expect stories() == ["Parish bridge 1:0", "Parish walk 1:30"]
    expect story_from(1, 0) == "1:0-29 (finished)"
    expect story_from(1, 30) == "1:30-62 2:0-33 (finished)"
  })
}

test "a jump is matched to a title as it was printed" with scenarios {
  (hyphen, words) = each(("-", "1:0-30 2:0-31"), ("‐", "1:0-30 2:0-31"), ("\u{ad}", "1:0-30"))
  var first = Sheet {}, second = Sheet {}
  first.heading(500, 920, "Bridge re{hyphen}")
  first.words.append(bulletin.double_front_page("opens").words)
  second.row(500, 1_500, "Reopens, continued from page 1")
  second.repeat(500, 1_620, 3, tea_row)
  with_server(() => {
    send_document([first, second])
    expect story_from(1, 0) == "{words} (finished)"
  })
}

// Continuations that lie under other stories.

test "a continuation that lies under another story is read after it" with scenarios {
  var sheet = bulletin.letters()
  bulletin.continue_bridge(edit sheet)
  with_server(() => {
    send_document([bulletin.front_page(), sheet])
    expect stories() == ["Bridge to close 1:0", "Letters 2:0"]
    expect story_from(1, 0) == "1:0-30 2:97-189 (finished)"
    expect story_from(2, 0) == "2:0-96 (finished)"
  })
}

test "a continuation's columns may start under a small return line" with scenarios {
  var sheet = bulletin.letters()
  sheet.heading(500, 2_500, bulletin.bridge_return_line, size: 80)
  sheet.repeat(500, 2_620, 5, garden_row)
  sheet.repeat(2_500, 2_620, 6, garden_row)
  with_server(() => {
    send_document([bulletin.front_page(), sheet])
    expect story_from(1, 0) == "1:0-30 2:97-189 (finished)"
    expect story_from(2, 0) == "2:0-96 (finished)"
  })
}

test "a column that runs on down beside a continuation isn't part of it" with scenarios {
  var sheet = bulletin.letters()
  sheet.repeat(4_500, 1_500, 14, plant_row)
  bulletin.continue_bridge(edit sheet)
  with_server(() => {
    send_document([bulletin.front_page(), sheet])
    expect story_from(1, 0) == "1:0-30 2:195-287 (finished)"
    expect story_from(2, 0) == "2:0-194 (finished)"
  })
}

test "one continuation may lie under another" with scenarios {
  var sheet = Sheet {}
  sheet.row(500, 1_500, "Walk, continued from page 1")
  sheet.repeat(500, 1_620, 5, tea_row)
  sheet.repeat(2_500, 1_500, 6, tea_row)
  sheet.repeat(4_500, 1_500, 6, plant_row)
  bulletin.continue_bridge(edit sheet)
  sheet.repeat(4_500, 2_500, 6, plant_row)
  with_server(() => {
    send_document([bulletin.double_front_page(), sheet])
    expect story_from(1, 0) == "1:0-30 2:146-280 (finished)"
    expect story_from(1, 31) == "1:31-63 2:0-145 (finished)"
  })
}

test "a continuation stays in its column if the next has only a blank row" with scenarios {
  var sheet = Sheet {}
  sheet.heading(500, 1_200, "Letters")
  sheet.repeat(500, 1_500, 6, tea_row)
  sheet.row(500, 2_500, bulletin.bridge_return_line)
  sheet.repeat(500, 2_620, 5, garden_row)
  sheet.repeat(2_500, 1_180, 10, plant_row)
  sheet.repeat(2_500, 2_500, 6, garden_row)
  with_server(() => {
    send_document([bulletin.front_page(), sheet])
    expect story_from(1, 0) == "1:0-30 2:55-217 (finished)"
    expect story_from(2, 0) == "2:0-54 (finished)"
  })
}

// Headlines that are repeated over a continuation.

test "a headline that's repeated over its continuation stays in the story" with scenarios {
  var first = Sheet {}
  first.heading(500, 300, "Riverside News", size: 80)
  first.heading(500, 600, "Bridge to close")
  var second = copy first
  first.repeat(500, 1_020, 3, garden_row)
  first.row(500, 1_380, "Continued on page 2")
  second.row(500, 900, "Continued from page 1")
  second.repeat(500, 1_020, 3, tea_row)
  with_server(() => {
    send_document([first, second])
    expect stories() == ["Bridge to close 1:2"]
    expect story_from(1, 2) == "1:2-32 2:2-35 (finished)"
    for page in 1..=2 { expect side_list(page) == ["header: Riverside News"] }
  })
}

test "a large running header stays a header over a return line" with scenarios {
  var sheets = List.filled(3, Sheet {})
  for edit sheet in sheets { sheet.heading(500, 600, "Riverside News") }
  sheets[0].words.append(bulletin.front_page(onward: 3).words)
  sheets[1].heading(500, 1_200, "Letters")
  sheets[1].repeat(500, 1_500, 3, plant_row)
  sheets[2].row(500, 1_200, "Continued from page 1")
  sheets[2].repeat(500, 1_320, 3, tea_row)
  with_server(() => {
    send_document(sheets)
    expect stories() == ["Bridge to close 1:2", "Letters 2:2"]
    expect story_from(1, 2) == "1:2-32 3:2-32 (finished)"
    expect story_from(2, 2) == "2:2-23 (finished)"
    for page in 1..=3 { expect side_list(page) == ["header: Riverside News"] }
  })
}

test "a repeated headline tells its story from another that jumps to the page" with scenarios {
  var first = bulletin.double_front_page(headline: ""), second = Sheet {}
  first.heading(500, 600, "Bridge to close")
  second.heading(500, 600, "Bridge to close")
  second.row(500, 900, "Continued from page 1")
  second.repeat(500, 1_020, 3, tea_row)
  with_server(() => {
    send_document([first, second])
    expect story_from(1, 61) == "1:61-63 1:0-27 2:0-33 (finished)"
  })
}
