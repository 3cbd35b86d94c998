# Reviews

## 2027-01-08, of 21046d1

I tried the built server on broken words at the edges of their rule, on text that resembles a
caption, a header or a jump, and on about 2,000 made-up pages with pictures, pull quotes and large
capitals. These showed no bug:
- 2,000 random documents of odd text and boxes, from four callers at once, read by page and by story,
  and back. No word was lost or repeated, and nothing panicked.
- 200 tilted scans of two plain columns. Every broken word within a column was mended.
- Repeated and refused requests, resizing inside a broken word, and documents of 500,000 words. One of
  2,000 pages took 3 s. A contrived one of 50 pages, with 2,000 rows on each, took 79 s.

### Bugs, worst first

Each input is one page, 6120 by 7920, with its `end`. Unless it says otherwise, rows start 500 from
the left, the first with its top at 1500, and each next one 120 lower. Words are 30 apart, 50 wide for
each character, and 100 high. A line holds 20 characters (`screen_width` 600, `print_size` 50). Row G
is "the garden club will meet in the hall", and row B is "our bridge will open again on the 4th".

1. **A watermark joins two columns and puts them out of turn.**
   - Input: ten rows G, and beside them ten rows B that start at 2500. The word "DRAFT" has the box
     `[1400,1750,3400,2450]`.
   - Right: all of the left column and then all of the right, as without that word. SPEC.md says that
     lines never join text from neighboring columns, and no limit in README.md covers this.
   - Got: the line "hall our bridge will". The order is two rows of the left, two of the right, seven
     of the left, the `heading` "the garden club will DRAFT meet in the hall our bridge will open
     again on the 4th", and seven of the right. `contents` lists that heading as a second story.
   - Of 40 made-up pages with such a watermark, all had words out of turn. A rule down the gutter that
     a scan reads as "|", at `[2350,1500,2360,2680]`, also makes one heading of both columns' rows.

2. **A raised first capital is cut off from its word, and becomes a heading or a story.**
   - Input: "T" at `[500,1360,650,1600]`, so that it stands on the first row and rises above it. That
     row is "he garden club will meet in the hall", from 660. Three rows G follow.
   - Right: one `body` passage that begins "The garden club", as with a capital that hangs down.
   - Got: the `heading` "T", and then "he garden club will". The story's title is "T".
   - Under the headline "Bridge reopens" (top 1050, 120 wide for each character, 240 high), the first
     line and the title are "Bridge reopens T". On a later paragraph, the capital ends the story and
     starts one called "T". If its top is at 1400, the whole row is a heading, "T he garden club…".

3. **A word that's sent together with its drop capital is read a row late.**
   - Input: "The" at `[500,1500,880,1840]`, a box around both the capital and "he". The rest of its row
     is "garden club will meet in the", from 910. Then come "hall on the first day of June to" and
     "talk about the summer show and", from 780, and two rows B.
   - Right: "The garden club will meet in the hall". README.md doesn't ask an app to split the word.
   - Got: "garden club will meet in the The hall", in the lines, the outline and the title.

4. **A word broken in the middle of a paragraph isn't mended if a caption is beside it.**
   - Input: two rows that are G twice, five rows G, "the garden club and the whole commu-", and "nity
     the garden club will meet in the hall and the garden too". The caption "Photo: Ann Lee" starts at
     2600, with its top at 2340, and is 40 wide for each character and 80 high.
   - Right: "community", as without the caption. It's one paragraph of one column, around a picture,
     and the word fits on a line.
   - Got: the lines "whole commu-" and "nity the garden club", and two passages in the outline.
   - This befell 140 of 360 made-up hyphenated pages whose text wraps around a captioned picture.

5. **A broken word isn't mended if its second half looks like a list's label.**
   - Input: the rows "the garden club flew out to Hawa-" and "ii. It was a good trip for us all".
   - Right: "Hawaii.", which meets README.md's rule for a broken word.
   - Got: the lines "out to Hawa-" and "ii. It was a good", two passages, and a title that ends in
     "Hawa-". The same happens to "are-" and "a.".

### Gaps for the owner to decide

README.md or NOTES.md allows each of these. I saw each one, and it could hurt a reader.

- **Mending changes addresses, and runs words together.** "ann-" and "lee@example.org" are shown as
  "annlee@example.org", and "www.oak-" and "hall.org" as "www.oakhall.org". Unlike "wellknown", these
  look right and aren't. "three-" and "and four-year-olds" give "threeand four-year-olds".
- **A story's words can go to the side list,** where its stream passes over them without a sign:
  - "911", alone in the bottom margin and two blank rows under "In an emergency call", is a page number.
  - The headings "June 12" and "June 13", in the body's print at the top of two pages, are headers.
  - "Motion carried.", alone at the foot of two pages, is a footer.
  - A seating list that begins "Table 1: Ann Lee" is a caption. So is a note on ticket prices in small
    print, under a blank space.
- **A table is read by columns.** A calendar gives "Monday Tuesday Friday", "Bingo", "Lunch" and "2pm
  3pm 1pm", so the reader can't tell which day lunch is on.
- **A jump that isn't followed ends the story early.** After "See page 3", the rest is read as part of
  page 2's story. A cover that shifts the printed page numbers parts a story from its continuation.
  So does a soft hyphen in a title that has to settle a jump, which is NOTES.md's open question.
- **A sentence can pass for a jump.** If its last row is "continued on page 3.", the story ends there,
  and the next sentence starts another.
- **A kept soft hyphen may not be seen.** It's sent as U+00AD, which many apps don't draw. They would
  show "commu" and "nity" on two lines with no hyphen, and "AngloSaxon".
- **Halves in two passages aren't mended in lines or outlines.** That's so at the foot of a column, on
  every row of widely spaced text (rows 260 apart), and in a loosely set headline, whose title is
  "Bridge reopens" while its lines are "Bridge re-" and "opens".
- **Pointing at a second half starts at "nity",** with no sign that it's part of a word.
- **Asking for `contents` early** makes a story of the footer after an onward line.
- **Rows of Hebrew come out backward.**

The two limits that the last ticket settled, on a continuation whose second column starts lower and
a headline on three pages, behave as README.md says.

## 2027-01-08, a second look, of a4e5521

I tried the built server where the review above didn't: on typed pages, mixed sizes of print, other
layouts, the wire, and streams that wait. These showed no bug:
- 11,000 streams on 1,000 random newsletters, from four callers at once, opened while pages were still
  coming. Each gave the same words as a later reading, forward, back and resized, and `finished` once.
- CRLF, bad UTF-8, half a surrogate pair, repeated keys, extreme numbers, deep nesting, a half-closed
  socket, and 75 s of silence after a page.
- 300 callers who hung up on a request left no memory or sockets behind. A waiting reader was told of
  a shutdown, and the server started again on the same port. I didn't try a full server.
- Centered and right-aligned columns, tilts of up to 5 degrees, and very coarse and fine units.
- Pages of 10,000 stacked, flat or scattered boxes. The slowest took 10 s, with four like it sent too.

All of my pages were made up, as the others' were.

### Bugs, worst first

Pages, rows, G and B are as in the review above. A headline is 120 wide for each character and 240
high, and starts 500 from the left. Headline H is "Garden news", with its top at 1200.

1. **Two spaces after each sentence scramble a plain paragraph.**
   - Input: these typed rows, in which each character and each space is 60 wide.
     ```
     The hall is closed.  Bring a hat.  The
     club met on Monday.  Dues are ten
     dollars.
     ```
   - Right: the rows in turn, as with single spaces. The page has one column. README.md says that a
     doubtful gap is a gutter, but none of its limits warns that ordinary typing is unreadable.
   - Got: "The hall is closed. club met on Monday. dollars.", "Bring a hat. Dues are ten", and "The".
   - Of 60 typed pages of four paragraphs of prose, 19 had words out of turn, and 50 of 60 with short
     sentences. None did with single spaces. With letters 50 wide and short sentences, 39 of 60 did
     when a space was 30 wide, and none when it was 25.

2. **A short story in smaller print loses its second column, and is given another story's.**
   - Input: eight rows G, and eight more beside them from 2500. The headline "Bridge closed" has its
     top at 2700. Under it are two columns of four rows B, from 500 and 2500, with their tops at 3000.
     Those are 45 wide for each character, and 90 high.
   - Right: both columns of G, the headline, and both columns of B, by NOTES.md's rules 1 and 9. That's
     the answer with six rows B in each, or with four in the body's print.
   - Got: the second column of B is a `caption`. The stream of "Bridge closed" reads four rows B, then
     the garden story's eight rows on the right, and is `finished`.

3. **One tall box makes its row a heading, and can end the story in mid-sentence.**
   - Input: H, three rows G, a row B, and three rows G. An emoji ends row B, in a font that's a third
     taller: "☺" at `[2240,1838,2340,1971]`.
   - Right: one paragraph of one story. By NOTES.md a heading is in larger print, and this row isn't.
   - Got: the story's stream is `finished` after three rows. "our bridge will open again on the 4th ☺"
     is a `heading`, and the title of a second story.
   - Bullets that are 133 high likewise make a list into one heading and a new story. A subscript, "2"
     at `[2210,1910,2240,1975]` in place of the emoji, makes the row a heading, though not a story. So
     does "4th" in one box that reaches 15 higher for its raised "th".

4. **A story's paragraphs become headings if most of the page's words are in small print.**
   - Input: H, and paragraphs of three, five and three rows G, with their tops at 1500, 1980 and 2700.
     Beside them, as a list of donors might be, are 20 rows B from 2600, each 90 lower than the last,
     37 wide for each character and 75 high.
   - Right: three `body` paragraphs under the title "Garden news", as with only five small rows.
   - Got: the first and last paragraphs are headings. The title is "Garden news" and all 24 words of
     the first. The last is cut from its story, and `contents` lists it as another.

5. **Large numbers or headings beside their text are all read before any of it.**
   - Input: H and two rows G. Then three items of three rows B, from 750, with their tops at 1900, 2400
     and 2900. "1" is at `[500,1900,650,2140]`, and "2" and "3" are each 500 lower.
   - Right: each number and then its item. NOTES.md says that a number stays with its item.
   - Got: the headings "1", "2" and "3", and then the items, as a new story called "1 2 3".
   - So too for the headlines "Garden" and "Bridge", at 1500 and 2600, each with five rows that start
     level with it, from 1500. They make one story, "Garden Bridge".

6. **A drop capital that's two rows deep is cut off from its word.**
   - Input: "T" at `[500,1500,650,1700]`, so that it stands on the second row's baseline. The rows "he
     garden club will meet in the" and "hall on the first day of June to" start at 680. Three rows B
     follow. Unlike the capital in bug 2 of the review above, this one hangs down.
   - Right: one `body` passage that begins "The garden", by NOTES.md, and as when the box ends at 1711.
   - Got: the `heading` and title "T he garden club will meet in the".
   - The same befalls a capital of three rows that has an opening quotation mark in a box before it.

7. **A repeated header or a page number is read as part of the story if it's near the text.**
   - Input: three pages, each with "Parish News" at top 500, in the body's print. Under it are eight
     double-spaced rows, 240 apart, from top 800: G on pages 1 and 3, and B on page 2.
   - Right: a `header` on each page. It meets NOTES.md's rule, and has 200 of clear space under it.
   - Got: each page's paragraph begins "Parish News", and so does the story's title.
   - With rows 120 apart, it happens when the space is 50. A page number that's 60 under the last row,
     in the bottom margin, likewise becomes the last word of the paragraph.

### More gaps for the owner to decide

README.md or NOTES.md allows each of these, or an owner might. I saw each, and it could hurt a reader.

- **Two titles that share a word lose both jumps.** "Garden news" and "Bridge news" both go to page 2,
  where each headline is repeated exactly over "Continued from page 1". Neither is joined. A masthead,
  "Garden Club News", likewise parts "Garden tour" from "Garden tour, continued from page 1".
- **A pull quote within one column ends the story,** and the rest is listed under the quote.
- **A headline that's used twice is set aside.** With "Obituary" at the top of pages 1 and 3, both are
  headers, and the second obituary is read as the end of page 2's story, "Fete".
- **Some headers and footers stay in the story,** even with all the pages at hand: "2 Parish News"
  facing "Parish News 3", and the page numbers "i", "ii" and "iii". A footer that's printed only once,
  after "Continued on next page", starts a story that takes the continuation.
- **Large headlines side by side are joined** if their spaces are about as wide as the gutter (90 and
  100). "Garden party" and "Bridge opens" become one heading, and their stories become one.
- **A photo credit that's printed sideways** between two columns is a heading, and starts a story.
- **A photographed page gets false headings** if its rows fan out. With the top and bottom rows off by
  half a degree, 14 of 20 pages did. At a tilt of 6 degrees, all 20 had words out of turn.
- **Boxes that touch or coincide are separate words.** Small capitals give "G ARDEN", a change of font
  gives "Ann ,", and bold that's made by printing twice gives "Garden Garden news news".
- **An app that stops reading its socket for a minute loses its document,** if a reply is too large for
  the network to hold (mine was 8 MB). So does one that stalls in the middle of a message. NOTES.md
  mentions only the 12 hours of silence.
