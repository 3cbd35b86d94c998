# Large Print Reading Order

Magnifying a newsletter makes its columns hard to follow. This server lets someone with failing
sight read one as a single stream of short lines, in large print and at their own pace.

A reading app connects over TCP, and sends each page's words with the box that each one fills. The
server finds the columns and headings, and puts the words in **reading order**. Whatever would
interrupt a story, such as a caption or a page header, goes in a labeled **side list**. The app can
then open a **stream** wherever the reader points, and ask for lines forward or back from there. A
stream reads page by page, or follows one story across the pages. Each connection holds one
document, in memory.

Know these limits before you rely on it:

- **There's no sign-in or encryption.** Listen on an address that only trusted apps can reach.
- **Rows of Hebrew or Arabic come out backward,** since everything is read from left to right.
- **An email or web address can lose a real hyphen** when a broken word is mended. "ann-" and
  "lee@example.org" are shown as "annlee@example.org", which looks right and isn't.
- **Tables are read column by column,** so a calendar's days are parted from their events.

[LAYOUT.md](LAYOUT.md) has the fine rules for reading a page, and the rest of their limits.

## Run it

Build the server, and start it:

    stet build
    tmp/main --listen 127.0.0.1:7070

Then paste this into bash in another terminal. It sends a page with two columns, points at the word
"club", reads two lines from there, and makes the print larger.

```bash
exec 3<>/dev/tcp/127.0.0.1/7070
tr -d '\n' >&3 <<'END'
{"type":"page","page":1,"width":612,"height":792,"words":[
{"text":"Garden","box":[50,200,82,210]},{"text":"club","box":[85,200,105,210]},
{"text":"Tea","box":[125,200,142,210]},{"text":"is","box":[145,200,153,210]},
{"text":"meets","box":[50,212,76,222]},{"text":"today.","box":[79,212,106,222]},
{"text":"at","box":[125,212,134,222]},{"text":"four.","box":[137,212,159,222]}]}
END
cat >&3 <<'END'

{"type":"end"}
{"type":"open","stream":1,"page":1,"point":[90,205],"screen_width":600,"print_size":50,"lines":2}
{"type":"resize","stream":1,"print_size":100,"lines":1}
END
head -n 8 <&3 | grep -o '"text":"[^"]*"'
```

It prints the rest of the first column, then the second, and then the reader's place again in the
larger print:

    "text":"club meets today."
    "text":"Tea is at four."
    "text":"club meets"

## What's proved, and what's only tested

It's proved that a stream never skips or repeats a word of the reading order, and that changing the
print size keeps the reader's place. **That the reading order is the right one is only tested,** and
only on made-up pages.

The proofs cover what the server holds, and the lines that it sends, up to the point where they're
written as JSON. The `outline`, `contents`, `waiting` and `finished` messages are only tested. The
proofs don't rule out a panic, which ends only its own connection.

### Proved

- **Every word appears exactly once,** in its page's reading order or side list. This is **checked
  on every page**: an analysis that lost or repeated a word would end that connection, and any other
  is accepted as it is. That no analysis fails the check is only tested.
- **Nothing changes later.** A page that's acknowledged is held with the words that were sent, and
  no request changes a page or a layout after that, or moves a word to another story.
- **Each word has one story.** Once the stories of a page have been worked out, each word of its
  reading order is in exactly one, which starts on that page or an earlier one.
- **A stream starts where the reader points.** It can be opened at any word that's been sent, or any
  point on a page with words, whether or not later pages have come, if its number is free and
  there's room for it. It starts at that word, or at one whose box is nearest to the point. A story
  stream that starts in the reading order has that word's story.
- **A new print size keeps the reader's place.** An open stream starts again there, or at a word
  that the app names, in the new size. That's refused only if there's no such word. The next line
  forward starts there, and the place stays there. A story stream keeps its story, or takes that of
  the word that's named.
- **Nothing is skipped or repeated.** Each line takes up exactly where the last in its direction
  left off. An ordinary stream passes over no word of the reading order. A story stream gives only
  its story's words, and passes over none of them. That a stream carries on to the end, and doesn't
  say `finished` too soon, is only tested.
- **The reader sets the pace.** A stream gives no more lines than were asked for. A request changes
  no stream but the one that it names, and none if it's refused.
- **A skip to another story lands on a story's first word,** if the skip is accepted.
- **A line fits the screen.** Its words are from one passage, such as a paragraph or a heading, and
  its text spells just those words, with at most a space between each two. It has no more characters
  than the line holds, unless it's a single word, and it's flagged just when it has more. Characters
  are counted word by word, as they're shown, and a wide one such as 本 counts as two.
- **A broken word loses only its hyphen.** When two words that the server takes for halves share a
  line, there's no hyphen or space between them. A line leaves out no other character, so its last
  word keeps any hyphen. Which words are taken for halves is only tested: that "commu-nity" is
  mended, and "1962-64" isn't.
- **No reply is held back.** Each reply that's been passed to the connection is flushed before
  another page is analyzed.

The compiler also checks that the code which runs a connection uses no files, and keeps nothing that
others could read. It writes no log of its own, and reads and writes only its own socket.

### Only tested

- **Columns are kept apart,** so that a passage stays within one. The order, the sizes of print and
  the labels are right, so that a story's words stay in the reading order. The rates are below.
- **A story is finished before the next.** src/second_stories.tests tries 4,000 made-up pages, half
  of which have continuations under the story.
- **A superscript follows its word, and changes nothing else,** on 3,000 pages in
  src/superscripts.tests.
- **A second space after a sentence changes no order,** on 1,000 pages in src/sentences.tests.
- **A watermark, a rule or an odd box changes nothing else,** on 1,000 pages each in
  src/strays.tests and src/odd_boxes.tests.
- **A story is read whole in small print, or beside it,** on 500 pages each in src/asides.tests and
  src/false_headings.tests.
- **Stories are found, titled and followed across their jumps.** The contents only grow, a skip is
  accepted when it should be and picks the right story, and no later page continues a story that has
  finished. src/contents.tests compares these with a slow model on 1,500 made-up newsletters, or 200
  for skips.
- **A repeated headline stays in its story,** while a running header is set aside, on 600 made-up
  documents in src/repeated_headlines.tests.
- **A broken word moves to the next line whole,** if it fits on one. src/hyphenation.tests compares
  both directions with a slow model, on 300 made-up paragraphs, from every word and at 24 widths.
- **Separate words have a space between them,** and a line fits when it's measured whole.
- **The lines that were asked for do arrive,** and the page that's asked for is analyzed first.
- **A page within the limits is accepted,** and one beyond them is refused.
- **Messages are read and written correctly,** as JSON and on the network.
- **Readers are kept apart.** In src/talk.tests three apps follow generated scripts of requests and
  blunders, in turn and all at once. Each must be sent the very bytes that it's sent when it's
  alone, and the log must have none of their words. In test/run.stet, readers have to get through
  while strangers flood the server with bad messages, or send a page that's slow to analyze.

### How often a page is misread

Finding columns is guesswork from boxes, and has been tried only on made-up pages. On the 7,000
newsletters in src/analysis.tests no passage joins two columns, and 42 have words out of turn. Of
those, 38 are justified, with wide spaces that line up like a gutter. Two have a subheading that
passes for a headline, and two end in single rows that pass for a footnote.

`stet test src/trial.tests` runs a harder trial, of 16,000 pages that are crowded with pictures,
captions and subheadings. Three in four are scans in the measurements of real fonts, and half of
those are tilted. On a rough page the gutters are tight, the columns aren't level, and each edge of
a box is off by up to 8% of the print's size. These rates are accepted, and shouldn't get worse.

| Pages in 4,000 with | Clean, ragged | Clean, justified | Rough, ragged | Rough, justified |
|-|-|-|-|-|
| Two columns joined | 0 | 4 | 0 | 24 |
| A story's words in the side list | 0 | 0 | 1 | 2 |
| Columns out of turn | 53 | 67 | 65 | 103 |
| Words out of turn in a column | 0 | 239 | 4 | 306 |
| A caption in the story | 0 | 0 | 88 | 86 |
| A heading missed, or a false one | 0 | 1 | 848 | 855 |

## The protocol

Each message is one line of JSON, whose `type` says which it is. Pages are numbered from 1, and a
word is named by its index, from 0, in its page's `words`. Fields in brackets may be left out.

| The app sends | The server answers |
|-|-|
| `page`: `page`, `width`, `height`, `words`, each with `text` and `box` | `received`: `page` |
| `end`, after the last page | `ended`: `pages` |
| `outline`: `page` | `outline`: `page`, `order` and `side`, which are lists of passages with `label`, `text` and `words` |
| `contents` | `contents`: `stories`, each with `title`, `page` and `word`, and `complete` |
| `open`: `stream`, `page`, [`word` or `point`], `screen_width`, `print_size`, [`lines` = 0], [`story` = false] | `opened`: `stream`, `page`, [`word`], `line_width`, and then the lines |
| `more`: `stream`, [`lines` = 1], [`direction` = `forward`, or `back`] | the lines |
| `resize`: `stream`, `print_size`, [`screen_width`], [`place`], [`lines` = 0] | `resized`, with the fields of `opened`, and then the lines |
| `skip`: `stream`, [`direction` = `forward`, or `back`], [`lines` = 0] | `skipped`, with the fields of `opened`, and then the lines |
| `close`: `stream` | `closed`: `stream` |

- **Pages** are sent in order, and their words in any order. A `box` is `[left, top, right, bottom]`,
  with y growing downward. Use whole numbers in one unit for the whole document, the finer the
  better, such as tenths of a point.
- **Labels** in the reading order are `body`, `heading` and `jump`. In the side list they're
  `caption`, `pull_quote`, `header`, `footer`, `page_number` and `stray`.
- **A stream** has a number that the app picks. It starts at `word`, at the word nearest to
  `point` (`[x, y]`), or else at the top of the page's reading order. One that starts in a side list
  reads just that page's side list.
- **A `line`** has `stream`, `direction`, `page`, `label`, `text`, `words`, `starts_passage` and
  `overflows`. Lines that go `back` come nearest first. A line holds `screen_width` / (0.6 ×
  `print_size`) characters. A longer word comes whole, on a line of its own that `overflows`.
- **If the lines run out,** the server sends `finished` (`stream`, `direction`), or `waiting`
  (`stream`, `page`) and then the rest when that page comes.
- **`resize`** starts again from the first word of the topmost line that was sent for the latest
  request. An app that reads ahead, or in both directions, names the reader's `place` itself, as in
  `{"page":1,"word":17}`.
- **`contents`** lists the stories that start on the pages sent so far, in the order that they start.
  `complete` says whether `end` has come.
- **A stream with `story`** reads only its word's story, forward and back across its jumps, and is
  `finished` at the story's ends. Any other stream reads page by page. `resize` keeps it in its
  story, or with `place`, moves it to that word's. It can't start at the top of a page with no
  reading order, which is refused with `no_such_word`.
- **`skip`** restarts a story stream at the start of the next or previous story in the contents. It's
  refused with `no_such_story` if there's none so far, or if the stream isn't reading a story.
- **`analyzed`** (`page`) is sent once for each page. There's no need to wait for it, since a page
  that's asked for is analyzed before the others.
- **`error`** has a `code` and a `message`, and the request is dropped. src/refusal.stet lists the
  codes, apart from `bad_request` and those in src/talk.stet that end the connection.

[NOTES.md](NOTES.md) has a few finer rules, such as how long a connection may be silent.

### Sizes and load

A document may have 2,000 pages, 500,000 words and 16 MiB of text. A page may have 10,000 words of 1
to 1,000 bytes, and coordinates within a million of 0. A message may be 16 MiB. A connection may have
64 streams, and a request may ask for 1,000 lines. An app that stalls for a minute in the middle of a
message, or in reading a large reply, loses its connection and its document.

Readers do share the processor and the memory. So strangers can slow a reader down, or fill the
server, which then refuses pages and connections with `server_full`. It keeps 64 MiB for analyzing
the pages that it has accepted. If many large pages or messages need more than that at once, a
connection can still be reset. The slowest page that's been contrived takes about 6 s to analyze.
There's no quota for an address, since the server is for trusted apps. One app can fill it, and hold
it for 12 hours.

## The files

The code is in src/. Each x.tests there tests x.stet, if there is one.

### Serving a reader

main.stet listens, and talk.stet runs each connection. session.stet and reading.stet answer its
requests, with the messages in protocol.stet and the errors in refusal.stet. document.stet holds the
pages, and layout.stet checks that an analysis has each word once. pointing.stet finds the word that
the reader points at, stream.stet moves outward from it, and wrap.stet breaks the words into lines.
Most of the proved claims are in these files.

### Analyzing a page

analysis.stet takes a page through these steps. survey.stet runs the second to the fourth.

1. **The words are prepared.** sifting.stet gives the order and the reasons. tilt.stet straightens
   the page, strays.stet finds watermarks and rules, tall_boxes.stet trims boxes that reach into
   another row, and superscripts.stet finds superscripts, which are put back at the very end.
   surroundings.stet looks up the text around a tall box.
2. **The words are chained into rows** by rows.stet, and gutters.stet cuts those between columns.
   Before that, overhangs.stet settles how much room each superscript takes, and sentences.stet
   takes two spaces after a sentence for one. lookout.stet shows what's above and below a gap.
3. **Each row's print is measured.** lettering.stet works it out from a scan's letters, and
   odd_boxes.stet keeps one odd box from changing it.
4. **The rows are stacked into blocks** by blocks.stet, which also finds paragraphs and headings.
5. **Side items are taken out.** margins.stet finds headers, footers and page numbers, with the help
   of nearby pages. repeated_headlines.stet keeps a continued story's headline from passing for a
   header. asides.stet finds captions and pull quotes.
6. **False headings become text again.** false_headings.stet finds the short paragraphs that only
   seem large because most of the page is in smaller print.
7. **The blocks are put in order** by ordering.stet, which sees them as tiling.stet's tiles.
   second_stories.stet finds a story that starts under only some of the columns, and
   continuations.stet finds one that starts with "Continued from" in place of a headline.
8. **The reading order is divided into stories.** pieces.stet cuts it as the layout is made. Later,
   when stories are needed, joins.stet decides which piece continues which, and contents.stet holds
   the result.

The steps share a few modules. page.stet has a page as it was sent, and placed_words.stet has its
words as the analysis sees them. geometry.stet measures boxes, and print_sizes.stet judges one size
of print beside another. wording.stet says what a word's text suggests, such as that the printer
broke it, and jumps.stet reads lines such as "Continued on page 3".

### Testing

- typeset.tests sets text on a page, and sources.tests analyzes one and gives its passages.
- main.tests and scenes_*.tests talk to the whole server on a simulated network, with a file for
  each subject. scenes.tests has their helpers, and bulletin.tests has their sample pages.
- newsletter.tests makes up pages, grading.tests judges how they're read, and trial.tests has the
  accepted rates.
- editor.tests has the slow model of stories, and hyphenation.tests has that of broken words.
- The scripts in test/ run the built server. sizes.stet sends the largest documents, and has 100
  readers at once. run.stet adds unruly strangers, and pages that are contrived to be slow.
  memory.stet fills the server's memory, and broken_words.stet breaks words throughout the largest
  documents.
