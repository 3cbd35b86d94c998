# Reviews

## 2027-01-08, of 21046d1

I tried the built server on broken words at the edges of their rule, on text that resembles a
caption, a header or a jump, and on about 2,000 made-up pages with pictures, pull quotes and large
capitals. These showed no bug:
- 2,000 random documents of odd text and boxes, from four callers at once, read by page and by story,
  and back. No word was lost or repeated, and nothing panicked.
- 200 tilted scans of two plain columns. Every broken word within a column was mended.
- Repeated and refused requests, resizing inside a broken word, and documents of 500,000 words. One of
  2,000 pages took 3 s. A contrived one of 50 pages, with 2,000 rows on each, took 79 s.

### Bugs, worst first

Each input is one page, 6120 by 7920, with its `end`. Unless it says otherwise, rows start 500 from
the left, the first with its top at 1500, and each next one 120 lower. Words are 30 apart, 50 wide for
each character, and 100 high. A line holds 20 characters (`screen_width` 600, `print_size` 50). Row G
is "the garden club will meet in the hall", and row B is "our bridge will open again on the 4th".

1. **A watermark joins two columns and puts them out of turn.**
   - Input: ten rows G, and beside them ten rows B that start at 2500. The word "DRAFT" has the box
     `[1400,1750,3400,2450]`.
   - Right: all of the left column and then all of the right, as without that word. SPEC.md says that
     lines never join text from neighboring columns, and no limit in README.md covers this.
   - Got: the line "hall our bridge will". The order is two rows of the left, two of the right, seven
     of the left, the `heading` "the garden club will DRAFT meet in the hall our bridge will open
     again on the 4th", and seven of the right. `contents` lists that heading as a second story.
   - Of 40 made-up pages with such a watermark, all had words out of turn. A rule down the gutter that
     a scan reads as "|", at `[2350,1500,2360,2680]`, also makes one heading of both columns' rows.

2. **A raised first capital is cut off from its word, and becomes a heading or a story.**
   - Input: "T" at `[500,1360,650,1600]`, so that it stands on the first row and rises above it. That
     row is "he garden club will meet in the hall", from 660. Three rows G follow.
   - Right: one `body` passage that begins "The garden club", as with a capital that hangs down.
   - Got: the `heading` "T", and then "he garden club will". The story's title is "T".
   - Under the headline "Bridge reopens" (top 1050, 120 wide for each character, 240 high), the first
     line and the title are "Bridge reopens T". On a later paragraph, the capital ends the story and
     starts one called "T". If its top is at 1400, the whole row is a heading, "T he garden club…".

3. **A word that's sent together with its drop capital is read a row late.**
   - Input: "The" at `[500,1500,880,1840]`, a box around both the capital and "he". The rest of its row
     is "garden club will meet in the", from 910. Then come "hall on the first day of June to" and
     "talk about the summer show and", from 780, and two rows B.
   - Right: "The garden club will meet in the hall". README.md doesn't ask an app to split the word.
   - Got: "garden club will meet in the The hall", in the lines, the outline and the title.

4. **A word broken in the middle of a paragraph isn't mended if a caption is beside it.**
   - Input: two rows that are G twice, five rows G, "the garden club and the whole commu-", and "nity
     the garden club will meet in the hall and the garden too". The caption "Photo: Ann Lee" starts at
     2600, with its top at 2340, and is 40 wide for each character and 80 high.
   - Right: "community", as without the caption. It's one paragraph of one column, around a picture,
     and the word fits on a line.
   - Got: the lines "whole commu-" and "nity the garden club", and two passages in the outline.
   - This befell 140 of 360 made-up hyphenated pages whose text wraps around a captioned picture.

5. **A broken word isn't mended if its second half looks like a list's label.**
   - Input: the rows "the garden club flew out to Hawa-" and "ii. It was a good trip for us all".
   - Right: "Hawaii.", which meets README.md's rule for a broken word.
   - Got: the lines "out to Hawa-" and "ii. It was a good", two passages, and a title that ends in
     "Hawa-". The same happens to "are-" and "a.".

### Gaps for the owner to decide

README.md or NOTES.md allows each of these. I saw each one, and it could hurt a reader.

- **Mending changes addresses, and runs words together.** "ann-" and "lee@example.org" are shown as
  "annlee@example.org", and "www.oak-" and "hall.org" as "www.oakhall.org". Unlike "wellknown", these
  look right and aren't. "three-" and "and four-year-olds" give "threeand four-year-olds".
- **A story's words can go to the side list,** where its stream passes over them without a sign:
  - "911", alone in the bottom margin and two blank rows under "In an emergency call", is a page number.
  - The headings "June 12" and "June 13", in the body's print at the top of two pages, are headers.
  - "Motion carried.", alone at the foot of two pages, is a footer.
  - A seating list that begins "Table 1: Ann Lee" is a caption. So is a note on ticket prices in small
    print, under a blank space.
- **A table is read by columns.** A calendar gives "Monday Tuesday Friday", "Bingo", "Lunch" and "2pm
  3pm 1pm", so the reader can't tell which day lunch is on.
- **A jump that isn't followed ends the story early.** After "See page 3", the rest is read as part of
  page 2's story. A cover that shifts the printed page numbers parts a story from its continuation.
  So does a soft hyphen in a title that has to settle a jump, which is NOTES.md's open question.
- **A sentence can pass for a jump.** If its last row is "continued on page 3.", the story ends there,
  and the next sentence starts another.
- **A kept soft hyphen may not be seen.** It's sent as U+00AD, which many apps don't draw. They would
  show "commu" and "nity" on two lines with no hyphen, and "AngloSaxon".
- **Halves in two passages aren't mended in lines or outlines.** That's so at the foot of a column, on
  every row of widely spaced text (rows 260 apart), and in a loosely set headline, whose title is
  "Bridge reopens" while its lines are "Bridge re-" and "opens".
- **Pointing at a second half starts at "nity",** with no sign that it's part of a word.
- **Asking for `contents` early** makes a story of the footer after an onward line.
- **Rows of Hebrew come out backward.**

The two limits that the last ticket settled, on a continuation whose second column starts lower and
a headline on three pages, behave as README.md says.
