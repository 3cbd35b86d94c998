# Large Print Reading Order

A TCP server for reading apps. An app sends each page's words and their boxes. The server finds the
columns, headings, captions and repeated page headers, and streams the text back as short lines,
forward and back from wherever the reader points. It also lists the stories, and can follow one from
page to page. One connection holds one document, in memory.

Rows and columns are read from left to right. **Rows of Hebrew or Arabic come out backward.**

## Run it

    stet build
    tmp/main --listen 127.0.0.1:7070

There's no sign-in or encryption, so listen on an address that only trusted apps can reach. In bash,
this sends a page of two columns, reads two lines, and then makes the print larger:

```bash
exec 3<>/dev/tcp/127.0.0.1/7070
tr -d '\n' >&3 <<'END'
{"type":"page","page":1,"width":612,"height":792,"words":[
{"text":"Garden","box":[50,200,82,210]},{"text":"club","box":[85,200,105,210]},
{"text":"Tea","box":[125,200,142,210]},{"text":"is","box":[145,200,153,210]},
{"text":"meets","box":[50,212,76,222]},{"text":"today.","box":[79,212,106,222]},
{"text":"at","box":[125,212,134,222]},{"text":"four.","box":[137,212,159,222]}]}
END
cat >&3 <<'END'

{"type":"end"}
{"type":"open","stream":1,"page":1,"point":[90,205],"screen_width":600,"print_size":50,"lines":2}
{"type":"resize","stream":1,"print_size":100,"lines":1}
END
head -n 8 <&3 | grep -o '"text":"[^"]*"'
```

It prints `club meets today.` and `Tea is at four.`, and then `club meets` in the larger print.

## The protocol

Each message is one line of JSON, whose `type` says which it is. Pages are numbered from 1, and a
word is named by its index, from 0, in its page's `words`. Fields in brackets may be left out.

| The app sends | The server answers |
|-|-|
| `page`: `page`, `width`, `height`, `words`, each with `text` and `box` | `received`: `page` |
| `end`, after the last page | `ended`: `pages` |
| `outline`: `page` | `outline`: `page`, `order` and `side`, which are lists of passages with `label`, `text` and `words` |
| `contents` | `contents`: `stories`, each with `title`, `page` and `word`, and `complete` |
| `open`: `stream`, `page`, [`word` or `point`], `screen_width`, `print_size`, [`lines` = 0], [`story` = false] | `opened`: `stream`, `page`, [`word`], `line_width`, and then the lines |
| `more`: `stream`, [`lines` = 1], [`direction` = `forward`, or `back`] | the lines |
| `resize`: `stream`, `print_size`, [`screen_width`], [`place`], [`lines` = 0] | `resized`, with the fields of `opened`, and then the lines |
| `skip`: `stream`, [`direction` = `forward`, or `back`], [`lines` = 0] | `skipped`, with the fields of `opened`, and then the lines |
| `close`: `stream` | `closed`: `stream` |

- **Pages** are sent in order, and their words in any order. A `box` is `[left, top, right, bottom]`,
  with y growing downward. Use whole numbers in one unit for the whole document, the finer the
  better, such as tenths of a point.
- **Labels** in the reading order are `body`, `heading` and `jump`. In the side list they're
  `caption`, `pull_quote`, `header`, `footer`, `page_number` and `stray`.
- **A stream** has a number that the app picks. It starts at `word`, at the word nearest to
  `point` (`[x, y]`), or else at the top of the page's reading order. One that starts in a side list
  reads just that page's side list.
- **A `line`** has `stream`, `direction`, `page`, `label`, `text`, `words`, `starts_passage` and
  `overflows`. Lines that go `back` come nearest first. A line holds `screen_width` / (0.6 ×
  `print_size`) characters. A longer word comes whole, on a line of its own that `overflows`.
- **If the lines run out,** the server sends `finished` (`stream`, `direction`), or `waiting`
  (`stream`, `page`) and then the rest when that page comes.
- **`resize`** starts again from the first word of the topmost line that was sent for the latest
  request. An app that reads ahead, or in both directions, names the reader's `place` itself, as in
  `{"page":1,"word":17}`.
- **`contents`** lists the stories that start on the pages sent so far, in the order that they start.
  `complete` says whether `end` has come.
- **A stream with `story`** reads only its word's story, forward and back across its jumps, and is
  `finished` at the story's ends. Any other stream reads page by page. `resize` keeps it in its
  story, or with `place`, moves it to that word's. It can't start at the top of a page with no
  reading order, which is refused with `no_such_word`.
- **`skip`** restarts a story stream at the start of the next or previous story in the contents. It's
  refused with `no_such_story` if there's none so far, or if the stream isn't reading a story.
- **`analyzed`** (`page`) is sent once for each page. There's no need to wait for it, since a page
  that's asked for is analyzed before the others.
- **`error`** has a `code` and a `message`, and the request is dropped. src/refusal.stet lists the
  codes, apart from `bad_request` and those in src/talk.stet that end the connection.

A document may have 2,000 pages, 500,000 words and 16 MiB of text. A page may have 10,000 words of 1
to 1,000 bytes, and coordinates within a million of 0. A message may be 16 MiB. A connection may have
64 streams, and a request may ask for 1,000 lines. An app that stalls for a minute in the middle of a
message, or in reading a large reply, loses its connection and its document.

## Broken words

A word is broken when a row ends with a letter and a hyphen, the next word that's read begins with a
lower-case letter, and neither half has a hyphen inside it. The hyphen may be "-", U+2010 or U+00AD.

- **It's shown whole,** without the hyphen, in lines, outlines and titles. `words` lists both halves.
- **A line is measured as it's shown.** If the whole word doesn't fit, it moves to the next line, in
  either direction. One that's longer than a whole line is split where the printer broke it.
- **Halves that are shown apart keep the hyphen.** That's also so if they're in different passages,
  as at the end of a column or a page, or if a stream starts at the second half.
- **Every other hyphen stays,** as in "Anglo-Saxon", "1962-64" and "mother-in-law".

The limits:
- **Mending can take a real hyphen out of an email or web address.** "ann-" and "lee@example.org" are
  shown as "annlee@example.org", which looks right and isn't. The page can't tell which hyphens are
  needed, so "well-" and "known" are shown as "wellknown", and **"three-" and "and" as "threeand"**.
- A word isn't mended where its paragraph is cut into passages: beside a caption that the text wraps
  around, before a second half that looks like a list's label ("Hawa-" and "ii."), or between rows
  that are very widely spaced.
- A kept U+00AD is sent as it is, and many apps don't draw it. Nothing shows that a stream which
  starts at a second half is inside a word.

## Stories

- **A jump line** is a whole row of a column, ignoring case, brackets and a final stop. An onward
  line is "Continued on page N", "Continued on next page" or "Continued overleaf". A return line is
  "Continued from page N", after up to three other words. Each is a passage labeled `jump`.
- **The reading order is cut into pieces** before a heading in print over 30% larger than its page's
  body, before a return line, and after an onward line. Headings and a return line that come together
  share one cut. An onward line that ends its page and names the next makes no cut, unless that page
  has a return line naming it back.
- **A piece that ends with an onward line is joined** to the piece on the named page whose return
  line names it back. If either page has several lines naming the other, the later piece's words
  before "continued" must share a word of four or more letters with just one of those stories'
  titles. Failing that, they're taken together with its opening headings. Of two pieces that pick
  the same story, the first gets it.
- **Any other piece starts a story.** Its title is its opening headings, or else up to eight words of
  its first passage. A broken word counts as two there, but is finished if the eighth begins it.
- **A headline that's repeated over its continuation isn't a header.** Two copies of a heading don't
  make each other one if both are in print over 30% larger than their page's body, and the later is
  right over or under a return line that names the earlier one's page. It has to reach into that
  line's column, with nothing between them, and be within twice its own print's height of it.

The limits of these rules:
- Only those English phrases count, with N in digits. "See page 3", "Cont. on p. 3", and a jump line
  that shares its row with other text or takes two rows, are ordinary text.
- N counts pages as they're sent, whatever numbers are printed on them. Jumps to the same page or an
  earlier one aren't followed.
- A story ends at an onward line that's matched to no return line, unless it runs on to the next
  page. Its continuation is then listed as a story of its own if it has a return line or a large
  heading, and otherwise is read with the text before it.
- A large subheading starts a story, and a small headline doesn't. A masthead is a story too, or part
  of the first one's title. On a scan, a heading near 30% may be measured on either side of it.
- A copy of a headline on any other page still counts, if it's within two pages. So a story that has
  the same headline at the top of three pages in a row loses it on the first and the last. Of a
  repeated headline and subtitle in quite different sizes, only the one next to the return line is
  kept.
- A large running header is taken for a headline if a return line stands right by it, and names the
  only page within two that has it too. So is one that looks like another row of such a headline.
- A jump is matched to a title as it was printed. So a mended word doesn't match as a whole if it was
  broken by a soft hyphen, between two headings, or after the title's eighth word.
- A sentence whose last row is "continued on page 3." is taken for a jump line, and ends its story.
- Two titles that share a word, as "Garden news" and "Bridge news" do, can both lose their
  continuations if they jump to the same page. A masthead counts as a title.
- Stories are only as right as the reading order, whose limits are in the next section.
- `contents` analyzes every page that's been sent, and a page is never relabeled. So if it's asked
  early, a header or a footer that hasn't been repeated yet stays in the reading order. After an
  onward line, such a footer starts a story, as does one that's printed only once.
- A story stream gives the lines on its first page at once. To leave that page, or to `skip`, it
  needs all the earlier pages to be analyzed.
- A title has no greatest length, and is compared again at each jump that it has to settle. With a
  contrived title of 2 MB and 2,000 such jumps, the first `contents` takes a minute.

## Pages that boxes can't settle

The app sends no pictures and no fonts, so some pages could be read in two ways.

- **A doubtful gap is a gutter.** It's one if the rows around it start where it ends, or stop where
  it begins, or stop short of it while it's over 2.5 times as wide as the spaces. So a line that
  stands alone is split at such a gap, unless only a label like "Figure 2." comes before it. The
  limit: a row or two that stand alone in their column can be joined to the column before it, if the
  gutter is under 0.6 of the print's height, or doesn't stand out from the spaces beside it and few
  rows line up along it.
- **Two spaces after a sentence count as one,** unless the rows around them show a gutter there.
  They're a gap of about twice the row's spaces after ".", "?", "!" or ":", and any closing quotation
  marks or brackets. One other row shows a gutter if it has a wide gap there that isn't such a pair.
  So do four that start or stop there, or six if a word crosses the gap close by. It takes less if
  the row is justified, or if lower case follows a stop other than ":". The limits: columns just two
  spaces apart are joined if each row that they share has a stop there, and few other rows line up.
  And a row's last word or two are read late if the rows around it happen to stop just before them.
- **A heading with clear space beside it starts a new story,** if the columns start again under it.
  A break between paragraphs isn't clear space, and nor is a space that holds a caption. Print up to
  55% larger than the body also has to be in the first column or centered, over text that starts
  level. Any other heading stays in its column. The limit: a subheading that meets all of this by
  chance, beside a picture with no caption or a very wide break, is read as a headline. That's
  so even if the page has larger headlines.
- **A headline starts a second story even where other columns run on down,** if it's over 55% larger
  than the body, and two or more neighboring columns stop above it, leave clear space beside it and
  start again under it. The columns that run on belong to the story above, and are read whole before
  the headline. One on the right that begins with a heading is a sidebar, which is read after the
  second story, with any columns to its right. The limits: a sidebar without a heading comes before
  the second story, and a story's column that begins with a subheading comes after it. On a scan,
  the print has to measure 60% larger, since a subheading may measure more than it is. Only the top
  64 headlines of each part of a page are tried.
- **Headlines side by side start new stories too,** if they're all over 55% larger than the body, and
  there are fewer of them than there are columns above.
- **A return line in any print starts a second story,** if clear space runs just above it, across its
  own column and at least the next on its right. Those columns have to have text above the space,
  and start again level with the return line or with the text under it, give or take the height of
  the body's print. The space has to be at least twice that height, and more than a blank row. The
  page is then read as it would be with a headline in the space. A small heading right over the
  return line goes with it, and the space is measured above that. Any other return line stays in its
  column. The limits: a continuation is still mixed with the story above if the space is smaller or
  holds a caption, or if its second column begins with a picture or has nothing above it. Its
  columns to the left of the return line may be read with the story above. And a continuation of
  one column takes the rest of the next, if a picture with no caption happens to end beside it. As
  under a headline, a lone row that tops a column and is level with no other may be read early, and
  stories that start side by side at different heights are now and then mixed.
- **A raised mark is read just after its word,** and the rest of the page is analyzed without it.
  It's a word of up to three characters, in print at least 10% smaller, that stands high in its row.
  **It has to start within a third of its own height of where the word ends,** or another mark on
  that word. "st", "nd", "rd" and "th" after a digit are shown without a space, and any other mark
  keeps its space. The limits: a mark that hangs into a gutter can hide it from a row that stands
  alone in the next column, and a mark can be missed on a scan of just a row or two. A raised
  letter after a large capital that stands alone is taken for the rest of a drop capital's word.
- **A watermark, or a rule down a gutter, is `stray`,** and the rest of the page is analyzed without
  it. It's a word at least three times as high as the print around it, that either lies over other
  words, or has no letter or digit and has text on both sides. A large first capital never is. The
  top and bottom quarters of a box, up to two rows deep, don't count as lying over a word, since a
  headline's box may reach that far. The limits: a watermark's word is read as a heading if it lies
  only over a picture, or mostly over print more than a third its size. So is a rule in the margin,
  and a sign that's over a quarter as wide as it's high, with text close above or below it. A
  watermark's single letter passes for a first capital if rows start in it.
- **A row is in the print of most of its letters.** So a box that's taller, higher or lower, such as
  an emoji's, a bullet's or a subscript's, doesn't make a heading. One that reaches into the next row
  stays in the row that leaves room for it. Where one tall box is most or all of a row, the row is
  still its paragraph's if it's within a quarter of a row of the one above, and begins with a sign or
  in lower case. So is a lone sign close beside a row. On a scan, words are counted in place of
  letters. The limits: any other such row is a heading, as a subheading of one word is. And a box
  that shares under half its height with the word beside it may be read out of turn.
- **Small print that starts level with the text right under a headline is more of that story,** if
  it's the same print. "Right under" is with nothing between them, and less than four times the
  body's height of space. The limits: a caption that happens to be set so is read in the story,
  unless it has a label like "Photo:". And a short column of small print can still pass for a caption
  if it starts higher or lower, as it may under a byline.
- **A short paragraph in the same print as the text above or below it isn't a heading,** even if
  most of the page is in smaller print. Larger print is known to be text once it runs to five rows.
  Headings and pictures between them are passed over, but a single row that doesn't end in a stop
  has to be next to that text, within three times its height. The limits: beside a longer list in
  small print, a column whose paragraphs all have under five rows is still read as headings. And a
  real heading is `body` if it adjoins five rows in its own print.
- **Print of doubtful size stays in its story.** On a scan, a row's size is worked out from its
  letters, by how far the same kinds of letter reach elsewhere on the page. Where that leaves a
  range, the size nearest to the body's is taken. The limit: a caption or a slightly larger heading
  can be read as `body` if its every word has a digit, an accent, a J or a Q, or if the page's boxes
  are a little off. Only Latin letters are measured, and only where each box hugs its own word. On
  other scans, or one with too few words to compare, a row's height is taken as its size. There, or
  where its boxes are off by more than the page's others, a story's short row under a picture can
  still pass for a caption. A caption read in the story is preferred to a story's words set aside.

## Other pages that are misread

- **Headlines.** One can be split where a wide space in it lies over a gutter, and its parts read
  with different columns. Two that stand side by side are joined if their spaces are about as wide
  as the gutter. Large numbers or headings that stand beside their text are all read before any of
  it.
- **False headings.** A pull quote within one column is a heading, and can start a story. So is a
  photo credit that's printed sideways. A photographed page whose rows fan out can get false
  headings, and one that's tilted by 6 degrees or more has words out of turn.
- **Large first capitals.** One is shown apart from its word, as "T he", if it's no more than about
  twice as high as its row, or if a quotation mark comes before it in another box. A word that's sent
  in one box with its drop capital is read a row late.
- **Boxes that touch or coincide** are separate words, as in "G ARDEN", "Ann ," or "news news".
- **Tables** are read column by column, so a calendar's days are parted from their events.
- **A short row** may be read out of turn if it ends before the rows above and below it start.
- **A story's words can be set aside,** and its stream then passes over them without a sign. "911"
  alone in a margin is a page number. "Obituary" or "Motion carried." in the same margin of two
  nearby pages is a header or a footer, and so are "June 12" and "June 13". A list that begins
  "Table 1:" is a caption, as is a short note in small print under a blank space.
- **A header, a footer or a page number can stay in the story.** It does if it's in the body's print
  and about as close to the text as the next row would be. So do "2 Parish News" facing "Parish News
  3", and Roman numerals.

## What's proved, and what isn't

The proofs cover what the server holds, and the lines that it sends, up to the point where they're
written as JSON. **The `outline`, `contents`, `waiting` and `finished` messages are only tested.** The
proofs don't rule out a panic, which ends only its own connection.

**Proved:**
- **Every word once.** Each of a page's words is in its reading order or its side list, exactly once.
  This is **checked on every page**: an analysis that lost or repeated a word would end that
  connection, and any other is accepted as it is. That no analysis fails the check is only tested.
- **Nothing changes later.** A page that's acknowledged is held with the words that were sent, and
  no request changes a page or a layout after that, or moves a word to another story.
- **One story for each word.** Once the stories of a page have been worked out, each word of its
  reading order is in exactly one, which starts on that page or an earlier one.
- **Pointing.** `open` is accepted for any word that's been sent, or any point on a page with words,
  whether or not later pages have come, if the stream's number is free and there's room for it. The
  stream starts at that word, or at one whose box is nearest to the point. A story stream that starts
  in the reading order has that word's story.
- **Print size.** `resize` of an open stream starts it again at the reader's place, or at the word
  that the app names, in the new size. It's refused only if there's no such word. The next line
  forward starts there, and the place stays there. A story stream keeps its story, or takes that of
  the word that's named.
- **Nothing skipped or repeated.** Each line takes up exactly where the last in its direction left
  off. An ordinary stream passes over no word of the reading order. A story stream gives only its
  story's words, and passes over none of them. That a stream carries on to the end, and doesn't say
  `finished` too soon, is only tested.
- **The reader's pace.** A stream gives no more lines than were asked for. A request changes no
  stream but the one that it names, and none if it's refused.
- **Skipping.** A `skip` that's accepted starts its stream at the first word of a story.
- **Lines.** A line's `words` are from one passage, and its `text` spells just those words, with at
  most a space between each two. It has no more characters than the line holds, unless it's a single
  word, and `overflows` says just when it has more. Characters are counted word by word, as they're
  shown, and a wide one such as 本 counts as two.
- **Broken words.** When two words that the server takes for halves share a line, there's no hyphen
  or space between them. A line leaves out no other character, so its last word keeps any hyphen.
  Which words are taken for halves is only tested: that "commu-nity" is mended, and "1962-64" isn't.
- **No reply is held back.** Each reply that's been passed to the connection is flushed before
  another page is analyzed.

**Checked by the compiler:** the code that runs a connection uses no files and keeps nothing that
others could read. It writes no log of its own, and reads and writes only its own socket.

**Only tested:**
- Finding the columns, and so that a passage stays within one. Likewise the order, the size of print
  and the labels, and so that a story's words stay in the reading order.
- That a story is finished before the next, on 4,000 made-up pages in src/second_stories.tests, half of
  which have continuations under it. Likewise that a raised mark follows its word and changes
  nothing else, on 3,000 in src/superscripts.tests.
- That a second space changes no order, on 1,000 made-up pages in src/sentences.tests. That a stray
  word or an odd box changes nothing else, on 1,000 each in src/strays.tests and src/odd_boxes.tests.
  That a story is read whole in small print, or beside it, on 500 each in src/asides.tests and
  src/false_headings.tests.
- Finding jump lines, where the cuts fall, which pieces are joined, and the titles. Likewise that the
  `contents` message only grows, that `skip` is accepted when it should be and picks the right story,
  and that no later page continues a story that has `finished`. src/contents.tests compares these
  with a slow model on 1,500 made-up newsletters, or 200 for `skip`.
- That a repeated headline stays in its story while a running header is set aside, on 600 made-up
  documents in src/repeated_headlines.tests.
- That a broken word moves to the next line whole, if it fits on one. src/hyphenation.tests compares
  both directions with a slow model, on 300 made-up paragraphs, from every word and at 24 widths.
- That separate words have a space between them, and that a line fits when it's measured whole.
- That the lines which were asked for do arrive, and that the page that's asked for is analyzed
  first.
- That a page within the limits is accepted, and one beyond them is refused.
- The JSON, and the loop that passes messages to and from the network.
- Keeping readers apart. In src/talk.tests three apps follow generated scripts of requests and
  blunders, in turn and all at once. Each must be sent the very bytes that it's sent when it's
  alone, and the log must have none of their words. In test/run.stet, readers have to get through
  while strangers flood the server with bad messages, or send a page that's slow to analyze.

Readers do share the processor and the memory. So strangers can slow a reader down, or fill the
server, which then refuses pages and connections with `server_full`. It keeps 64 MiB for analyzing
the pages that it has accepted. If many large pages or messages need more than that at once, a
connection can still be reset. The slowest page that's been contrived takes about 6 s to analyze.
There's no quota for an address, since the server is for trusted apps. One app can fill it, and hold
it for 12 hours.

Finding columns is guesswork from boxes, and has been tried only on made-up pages. On the 7,000
newsletters in src/analysis.tests no passage joins two columns, and 42 have words out of turn. Of
those, 38 are justified, with wide spaces that line up like a gutter. Two have a subheading that
passes for a headline, and two end in single rows that pass for a footnote.

`stet test src/trial.tests` runs a harder trial, of 16,000 pages that are crowded with pictures,
captions and subheadings. Three in four are scans in the measurements of real fonts, and half of
those are tilted. On a rough page the gutters are tight, the columns aren't level, and each edge of
a box is off by up to 8% of the print's size. These rates are accepted, and shouldn't get worse.

| Pages in 4,000 with | Clean, ragged | Clean, justified | Rough, ragged | Rough, justified |
|-|-|-|-|-|
| Two columns joined | 0 | 4 | 0 | 24 |
| A story's words in the side list | 0 | 0 | 1 | 2 |
| Columns out of turn | 53 | 67 | 65 | 103 |
| Words out of turn in a column | 0 | 239 | 4 | 306 |
| A caption in the story | 0 | 0 | 88 | 86 |
| A heading missed, or a false one | 0 | 1 | 848 | 855 |

## The files

- src/talk.stet runs a connection, and src/session.stet and src/reading.stet answer its requests.
- src/analysis.stet turns a page into a layout, by way of tilt, surroundings, strays, tall_boxes,
  superscripts, rows, sentences, gutters, lettering, odd_boxes, blocks, survey, jumps, margins,
  repeated_headlines, asides, false_headings, tiling, continuations, second_stories and ordering.
- src/wording.stet says what a word's text suggests, such as that the printer broke it.
- src/pieces.stet cuts a page's reading order, src/joins.stet decides which piece continues which,
  and src/contents.stet holds the stories that result.
- src/layout.stet, src/document.stet, src/wrap.stet, src/pointing.stet and src/stream.stet have the
  proved rules. src/protocol.stet, src/reading.stet and src/session.stet take them to the replies.
- src/newsletter.tests makes up pages, and src/grading.tests judges how they're read.
  src/editor.tests makes up newsletters with jumps, and has the slow model of their stories.
- The scripts in test/ run the built server: sizes.stet on the largest documents and with 100 readers
  at once, run.stet among unruly strangers and on pages that are contrived to be slow, and
  memory.stet with its memory full. broken_words.stet breaks words throughout the largest documents.
