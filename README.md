# Large Print Reading Order

A TCP server for reading apps. An app sends each page's words and their boxes. The server finds the
columns, headings, captions and repeated page headers, and streams the text back as short lines,
forward and back from wherever the reader points. It also lists the stories, and can follow one from
page to page. One connection holds one document, in memory.

Rows and columns are read from left to right. **Rows of Hebrew or Arabic come out backward.**

## Run it

    stet build
    tmp/main --listen 127.0.0.1:7070

There's no sign-in or encryption, so listen on an address that only trusted apps can reach. In bash,
this sends a page of two columns, reads two lines, and then makes the print larger:

```bash
exec 3<>/dev/tcp/127.0.0.1/7070
tr -d '\n' >&3 <<'END'
{"type":"page","page":1,"width":612,"height":792,"words":[
{"text":"Garden","box":[50,200,82,210]},{"text":"club","box":[85,200,105,210]},
{"text":"Tea","box":[125,200,142,210]},{"text":"is","box":[145,200,153,210]},
{"text":"meets","box":[50,212,76,222]},{"text":"today.","box":[79,212,106,222]},
{"text":"at","box":[125,212,134,222]},{"text":"four.","box":[137,212,159,222]}]}
END
cat >&3 <<'END'

{"type":"end"}
{"type":"open","stream":1,"page":1,"point":[90,205],"screen_width":600,"print_size":50,"lines":2}
{"type":"resize","stream":1,"print_size":100,"lines":1}
END
head -n 8 <&3 | grep -o '"text":"[^"]*"'
```

It prints `club meets today.` and `Tea is at four.`, and then `club meets` in the larger print.

## The protocol

Each message is one line of JSON, whose `type` says which it is. Pages are numbered from 1, and a
word is named by its index, from 0, in its page's `words`. Fields in brackets may be left out.

| The app sends | The server answers |
|-|-|
| `page`: `page`, `width`, `height`, `words`, each with `text` and `box` | `received`: `page` |
| `end`, after the last page | `ended`: `pages` |
| `outline`: `page` | `outline`: `page`, `order` and `side`, which are lists of passages with `label`, `text` and `words` |
| `contents` | `contents`: `stories`, each with `title`, `page` and `word`, and `complete` |
| `open`: `stream`, `page`, [`word` or `point`], `screen_width`, `print_size`, [`lines` = 0], [`story` = false] | `opened`: `stream`, `page`, [`word`], `line_width`, and then the lines |
| `more`: `stream`, [`lines` = 1], [`direction` = `forward`, or `back`] | the lines |
| `resize`: `stream`, `print_size`, [`screen_width`], [`place`], [`lines` = 0] | `resized`, with the fields of `opened`, and then the lines |
| `skip`: `stream`, [`direction` = `forward`, or `back`], [`lines` = 0] | `skipped`, with the fields of `opened`, and then the lines |
| `close`: `stream` | `closed`: `stream` |

- **Pages** are sent in order, and their words in any order. A `box` is `[left, top, right, bottom]`,
  with y growing downward. Use whole numbers in one unit for the whole document, the finer the
  better, such as tenths of a point.
- **Labels** in the reading order are `body`, `heading` and `jump`. In the side list they're
  `caption`, `pull_quote`, `header`, `footer`, `page_number` and `stray`.
- **A stream** has a number that the app picks. It starts at `word`, at the word nearest to
  `point` (`[x, y]`), or else at the top of the page's reading order. One that starts in a side list
  reads just that page's side list.
- **A `line`** has `stream`, `direction`, `page`, `label`, `text`, `words`, `starts_passage` and
  `overflows`. Lines that go `back` come nearest first. A line holds `screen_width` / (0.6 ×
  `print_size`) characters. A longer word comes whole, on a line of its own that `overflows`.
- **If the lines run out,** the server sends `finished` (`stream`, `direction`), or `waiting`
  (`stream`, `page`) and then the rest when that page comes.
- **`resize`** starts again from the first word of the topmost line that was sent for the latest
  request. An app that reads ahead, or in both directions, names the reader's `place` itself, as in
  `{"page":1,"word":17}`.
- **`contents`** lists the stories that start on the pages sent so far, in the order that they start.
  `complete` says whether `end` has come.
- **A stream with `story`** reads only its word's story, forward and back across its jumps, and is
  `finished` at the story's ends. Any other stream reads page by page. `resize` keeps it in its
  story, or with `place`, moves it to that word's. It can't start at the top of a page with no
  reading order, which is refused with `no_such_word`.
- **`skip`** restarts a story stream at the start of the next or previous story in the contents. It's
  refused with `no_such_story` if there's none so far, or if the stream isn't reading a story.
- **`analyzed`** (`page`) is sent once for each page. There's no need to wait for it, since a page
  that's asked for is analyzed before the others.
- **`error`** has a `code` and a `message`, and the request is dropped. src/refusal.stet lists the
  codes, apart from `bad_request` and those in src/talk.stet that end the connection.

A document may have 2,000 pages, 500,000 words and 16 MiB of text. A page may have 10,000 words of 1
to 1,000 bytes, and coordinates within a million of 0. A message may be 16 MiB. A connection may have
64 streams, and a request may ask for 1,000 lines. An app that stalls for a minute in the middle of a
message, or in reading a large reply, loses its connection and its document.

[LAYOUT.md](LAYOUT.md) has the fine rules for reading a page, and their limits.

## What's proved, and what isn't

The proofs cover what the server holds, and the lines that it sends, up to the point where they're
written as JSON. **The `outline`, `contents`, `waiting` and `finished` messages are only tested.** The
proofs don't rule out a panic, which ends only its own connection.

**Proved:**
- **Every word once.** Each of a page's words is in its reading order or its side list, exactly once.
  This is **checked on every page**: an analysis that lost or repeated a word would end that
  connection, and any other is accepted as it is. That no analysis fails the check is only tested.
- **Nothing changes later.** A page that's acknowledged is held with the words that were sent, and
  no request changes a page or a layout after that, or moves a word to another story.
- **One story for each word.** Once the stories of a page have been worked out, each word of its
  reading order is in exactly one, which starts on that page or an earlier one.
- **Pointing.** `open` is accepted for any word that's been sent, or any point on a page with words,
  whether or not later pages have come, if the stream's number is free and there's room for it. The
  stream starts at that word, or at one whose box is nearest to the point. A story stream that starts
  in the reading order has that word's story.
- **Print size.** `resize` of an open stream starts it again at the reader's place, or at the word
  that the app names, in the new size. It's refused only if there's no such word. The next line
  forward starts there, and the place stays there. A story stream keeps its story, or takes that of
  the word that's named.
- **Nothing skipped or repeated.** Each line takes up exactly where the last in its direction left
  off. An ordinary stream passes over no word of the reading order. A story stream gives only its
  story's words, and passes over none of them. That a stream carries on to the end, and doesn't say
  `finished` too soon, is only tested.
- **The reader's pace.** A stream gives no more lines than were asked for. A request changes no
  stream but the one that it names, and none if it's refused.
- **Skipping.** A `skip` that's accepted starts its stream at the first word of a story.
- **Lines.** A line's `words` are from one passage, and its `text` spells just those words, with at
  most a space between each two. It has no more characters than the line holds, unless it's a single
  word, and `overflows` says just when it has more. Characters are counted word by word, as they're
  shown, and a wide one such as 本 counts as two.
- **Broken words.** When two words that the server takes for halves share a line, there's no hyphen
  or space between them. A line leaves out no other character, so its last word keeps any hyphen.
  Which words are taken for halves is only tested: that "commu-nity" is mended, and "1962-64" isn't.
- **No reply is held back.** Each reply that's been passed to the connection is flushed before
  another page is analyzed.

**Checked by the compiler:** the code that runs a connection uses no files and keeps nothing that
others could read. It writes no log of its own, and reads and writes only its own socket.

**Only tested:**
- Finding the columns, and so that a passage stays within one. Likewise the order, the size of print
  and the labels, and so that a story's words stay in the reading order.
- That a story is finished before the next, on 4,000 made-up pages in src/second_stories.tests, half of
  which have continuations under it. Likewise that a raised mark follows its word and changes
  nothing else, on 3,000 in src/superscripts.tests.
- That a second space changes no order, on 1,000 made-up pages in src/sentences.tests. That a stray
  word or an odd box changes nothing else, on 1,000 each in src/strays.tests and src/odd_boxes.tests.
  That a story is read whole in small print, or beside it, on 500 each in src/asides.tests and
  src/false_headings.tests.
- Finding jump lines, where the cuts fall, which pieces are joined, and the titles. Likewise that the
  `contents` message only grows, that `skip` is accepted when it should be and picks the right story,
  and that no later page continues a story that has `finished`. src/contents.tests compares these
  with a slow model on 1,500 made-up newsletters, or 200 for `skip`.
- That a repeated headline stays in its story while a running header is set aside, on 600 made-up
  documents in src/repeated_headlines.tests.
- That a broken word moves to the next line whole, if it fits on one. src/hyphenation.tests compares
  both directions with a slow model, on 300 made-up paragraphs, from every word and at 24 widths.
- That separate words have a space between them, and that a line fits when it's measured whole.
- That the lines which were asked for do arrive, and that the page that's asked for is analyzed
  first.
- That a page within the limits is accepted, and one beyond them is refused.
- The JSON, and the loop that passes messages to and from the network.
- Keeping readers apart. In src/talk.tests three apps follow generated scripts of requests and
  blunders, in turn and all at once. Each must be sent the very bytes that it's sent when it's
  alone, and the log must have none of their words. In test/run.stet, readers have to get through
  while strangers flood the server with bad messages, or send a page that's slow to analyze.

Readers do share the processor and the memory. So strangers can slow a reader down, or fill the
server, which then refuses pages and connections with `server_full`. It keeps 64 MiB for analyzing
the pages that it has accepted. If many large pages or messages need more than that at once, a
connection can still be reset. The slowest page that's been contrived takes about 6 s to analyze.
There's no quota for an address, since the server is for trusted apps. One app can fill it, and hold
it for 12 hours.

Finding columns is guesswork from boxes, and has been tried only on made-up pages. On the 7,000
newsletters in src/analysis.tests no passage joins two columns, and 42 have words out of turn. Of
those, 38 are justified, with wide spaces that line up like a gutter. Two have a subheading that
passes for a headline, and two end in single rows that pass for a footnote.

`stet test src/trial.tests` runs a harder trial, of 16,000 pages that are crowded with pictures,
captions and subheadings. Three in four are scans in the measurements of real fonts, and half of
those are tilted. On a rough page the gutters are tight, the columns aren't level, and each edge of
a box is off by up to 8% of the print's size. These rates are accepted, and shouldn't get worse.

| Pages in 4,000 with | Clean, ragged | Clean, justified | Rough, ragged | Rough, justified |
|-|-|-|-|-|
| Two columns joined | 0 | 4 | 0 | 24 |
| A story's words in the side list | 0 | 0 | 1 | 2 |
| Columns out of turn | 53 | 67 | 65 | 103 |
| Words out of turn in a column | 0 | 239 | 4 | 306 |
| A caption in the story | 0 | 0 | 88 | 86 |
| A heading missed, or a false one | 0 | 1 | 848 | 855 |

## The files

- src/talk.stet runs a connection, and src/session.stet and src/reading.stet answer its requests.
- src/analysis.stet turns a page into a layout, by way of tilt, surroundings, strays, tall_boxes,
  superscripts, rows, sentences, gutters, lettering, odd_boxes, blocks, survey, jumps, margins,
  repeated_headlines, asides, false_headings, tiling, continuations, second_stories and ordering.
- src/wording.stet says what a word's text suggests, such as that the printer broke it.
- src/pieces.stet cuts a page's reading order, src/joins.stet decides which piece continues which,
  and src/contents.stet holds the stories that result.
- src/layout.stet, src/document.stet, src/wrap.stet, src/pointing.stet and src/stream.stet have the
  proved rules. src/protocol.stet, src/reading.stet and src/session.stet take them to the replies.
- src/newsletter.tests makes up pages, and src/grading.tests judges how they're read.
  src/editor.tests makes up newsletters with jumps, and has the slow model of their stories.
- The scripts in test/ run the built server: sizes.stet on the largest documents and with 100 readers
  at once, run.stet among unruly strangers and on pages that are contrived to be slow, and
  memory.stet with its memory full. broken_words.stet breaks words throughout the largest documents.
