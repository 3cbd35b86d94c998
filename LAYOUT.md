# How a page is read

These are the fine rules by which the server reads a page, and their limits. [README.md](README.md)
says how to run it, and how often made-up pages are misread. The app sends no pictures and no fonts,
so some pages could be read in two ways.

A *row* is a line as it was printed, and a *line* is what the server sends. A *gutter* is the space
between two columns. The *body* is the print that most of a page's words are in. A *passage* is a
paragraph, a heading, a jump line or an item of the side list. On a *scan*, boxes hug their letters.
A *jump line* is an *onward line*, such as "Continued on page 3", or a *return line*, such as
"Continued from page 1".

1. [Scripts, tilt and boxes](#scripts-tilt-and-boxes)
2. [Columns, lists and tables](#columns-lists-and-tables)
3. [Paragraphs and headings](#paragraphs-and-headings)
4. [Superscripts, drop capitals and watermarks](#superscripts-drop-capitals-and-watermarks)
5. [The side list](#the-side-list)
6. [Several stories on one page](#several-stories-on-one-page)
7. [Stories and their jumps](#stories-and-their-jumps)
8. [Broken words](#broken-words)

## Scripts, tilt and boxes

- Rows and columns are read from left to right. **Rows of Hebrew or Arabic come out backward.**
- Vertical scripts aren't handled, and words are joined with spaces in every script.
- A page that's tilted by up to about 5 degrees is straightened first.
  - *Limits:* One that's tilted by 6 degrees or more has words out of turn. A photographed page whose
    rows fan out can get false headings.
- **Boxes that touch or coincide** are separate words, as in "G ARDEN", "Ann ," or "news news".

## Columns, lists and tables

- **A doubtful gap is a gutter.** It's one if the rows around it start where it ends, or stop where
  it begins, or stop short of it while it's over 2.5 times as wide as the spaces. So a line that
  stands alone is split at such a gap, unless only a label like "Figure 2." comes before it.
  - *Limit:* A row or two that stand alone in their column can be joined to the column before it, if
    the gutter is under 0.6 of the print's height, or doesn't stand out from the spaces beside it
    and few rows line up along it.
- A gap under 0.45 of the height of the page's print is never a gutter.
- **Two spaces after a sentence count as one,** unless the rows around them show a gutter there.
  They're a gap of about twice the row's spaces after ".", "?", "!" or ":", and any closing
  quotation marks or brackets. One other row shows a gutter if it has a wide gap there that isn't
  such a pair. So do four that start or stop there, or six if a word crosses the gap close by. It
  takes less if the row is justified, or if lower case follows a stop other than ":".
  - *Limits:* Columns just two spaces apart are joined if each row that they share has a stop there,
    and few other rows line up. And a row's last word or two are read late if the rows around it
    happen to stop just before them.
- A bullet or a number stays with its item, at an indent of up to about four times the size of the
  print, unless it's a large number that stands beside several rows.

These are also misread:
- **A table is read column by column,** like any other columns, so a calendar's days are parted from
  their events.
- **A short row** may be read out of turn if it ends before the rows above and below it start.
- **A headline can be split** where a wide space in it lies over a gutter, and its parts read with
  different columns. Two that stand side by side are joined if their spaces are about as wide as the
  gutter. Large numbers or headings that stand beside their text are all read before any of it.

## Paragraphs and headings

- A line never runs on from one paragraph, column or page to the next.
- A row that stops short at the end of a sentence ends its paragraph, unless it's in large print.
  The stop may come before an English closing quotation mark, but not one such as "»".
- A heading is up to four rows of print at least 15% larger than the page's body, or a row in
  capitals that isn't part of a sentence. But where paragraphs follow one another down a column in
  the same print, and one of them is `body`, none is a heading for its size alone.
- **A row is in the print of most of its letters.** So a box that's taller, higher or lower, such as
  an emoji's, a bullet's or a subscript's, doesn't make a heading. One that reaches into the next
  row stays in the row that leaves room for it. Where one tall box is most or all of a row, the row
  is still its paragraph's if it's within a quarter of a row of the one above, and begins with a
  sign or in lower case. So is a lone sign close beside a row. On a scan, words are counted in place
  of letters.
  - *Limits:* Any other such row is a heading, as a subheading of one word is. And a box that shares
    under half its height with the word beside it may be read out of turn.
- **A short paragraph in the same print as the text above or below it isn't a heading,** even if
  most of the page is in smaller print. Larger print is known to be text once it runs to five rows.
  Headings and pictures between them are passed over, but a single row that doesn't end in a stop
  has to be next to that text, within three times its height.
  - *Limits:* Beside a longer list in small print, a column whose paragraphs all have under five
    rows is still read as headings. And a real heading is `body` if it adjoins five rows in its own
    print.
- **Print of doubtful size stays in its story.** On a scan, a row's size is worked out from its
  letters, by how far the same kinds of letter reach elsewhere on the page. Where that leaves a
  range, the size nearest to the body's is taken.
  - *Limit:* A caption or a slightly larger heading can be read as `body` if its every word has a
    digit, an accent, a J or a Q, or if the page's boxes are a little off. Only Latin letters are
    measured, and only where each box hugs its own word. On other scans, or one with too few words
    to compare, a row's height is taken as its size. There, or where its boxes are off by more than
    the page's others, a story's short row under a picture can still pass for a caption. A caption
    read in the story is preferred to a story's words set aside.

These are also misread:
- **A pull quote within one column is a heading,** and can start a story. So is a photo credit
  that's printed sideways.

## Superscripts, drop capitals and watermarks

- **A superscript is read just after its word,** and the rest of the page is analyzed without it.
  It's a word of up to three characters, in print at least 10% smaller, that stands high in its row.
  **It has to start within a third of its own height of where the word ends,** or another
  superscript on that word. "st", "nd", "rd" and "th" after a digit are shown without a space, and
  any other superscript keeps its space.
  - *Limits:* A superscript that hangs into a gutter can hide it from a row that stands alone in the
    next column, and a superscript can be missed on a scan of just a row or two. A raised letter
    after a large capital that stands alone is taken for the rest of a drop capital's word.
- The room that a row makes for a superscript isn't a gutter, and the next word keeps its space.
- A drop capital is joined to the rest of its word, unless it's "A" or "I", which may be words. It
  has to be over 2.1 times as high as its row, and in a box of its own that begins the row.
- **A watermark, or a rule down a gutter, is `stray`,** and the rest of the page is analyzed without
  it. It's a word at least three times as high as the print around it, that either lies over other
  words, or has no letter or digit and has text on both sides. A large first capital never is. The
  top and bottom quarters of a box, up to two rows deep, don't count as lying over a word, since a
  headline's box may reach that far.
  - *Limits:* A watermark's word is read as a heading if it lies only over a picture, or mostly over
    print more than a third its size. So is a rule in the margin, and a sign that's over a quarter
    as wide as it's high, with text close above or below it. A watermark's single letter passes for
    a first capital if rows start in it.
- Each stray word is a passage of its own. They come last in the side list, from the top down.

These are also misread:
- **A large first capital is shown apart from its word,** as "T he", if it's no more than about
  twice as high as its row, or if a quotation mark comes before it in another box. A word that's
  sent in one box with its drop capital is read a row late.

## The side list

### Captions and pull quotes

- A caption is up to five rows that begin like "Figure 2." or "Photo:", or are in print at least 10%
  smaller than the body under a picture-sized space. A label in lower case doesn't count. A caption
  in the body's print needs a blank row under it, or it's taken together with the rows below.
- **Small print that starts level with the text right under a heading is more of that story,** if
  it's the same print, and is never a caption for its size alone. Two prints are the same if the
  smaller is under 10% smaller. "Right under" is with nothing between them, and less than four times
  the body's height of space.
  - *Limits:* A caption that happens to be set so is read in the story, unless it has a label like
    "Photo:". And a short column of small print can still pass for a caption if it starts higher or
    lower, as it may under a byline.
- A pull quote is large print that two columns wrap around.

### Headers, footers and page numbers

- A header or footer lies in the top or bottom eighth of its page, and is repeated within two pages,
  apart from a number that counts up with them. A page number needn't be repeated, but a number with
  another just above or below it isn't one. Any of them stays in the story if it's as close to the
  text as the next row would be.
- A reader never waits for a header to be recognized. A page is analyzed with the pages at hand, and
  is never relabeled, so a header can be read once as ordinary text.
- **A headline that's repeated over its continuation isn't a header.** Two copies of a heading don't
  make each other one if both are in print over 30% larger than their page's body, and the later is
  right over or under a return line that names the earlier one's page. It has to reach into that
  line's column, with nothing between them, and be within twice its own print's height of it.
  - *Limits:* A copy on any other page still counts, if it's within two pages. So a story that has
    the same headline at the top of three pages in a row loses it on the first and the last. Of a
    repeated headline and subtitle in quite different sizes, only the one next to the return line is
    kept. A large running header is taken for a headline if a return line stands right by it, and
    names the only page within two that has it too. So is one that looks like another row of such a
    headline.

### The limits of the side list

- **A story's words can be set aside,** and its stream then passes over them without a sign. "911"
  alone in a margin is a page number. "Obituary" or "Motion carried." in the same margin of two
  nearby pages is a header or a footer, and so are "June 12" and "June 13". A list that begins
  "Table 1:" is a caption, as is a short note in small print under a blank space.
- **A header, a footer or a page number can stay in the story.** It does if it's in the body's print
  and about as close to the text as the next row would be. So do "2 Parish News" facing "Parish News
  3", and Roman numerals.

## Several stories on one page

- **A heading with clear space beside it starts a new story,** if the columns start again under it.
  A break between paragraphs isn't clear space, and nor is a space that holds a caption. Print up to
  55% larger than the body also has to be in the first column or centered, over text that starts
  level. Any other heading stays in its column.
  - *Limit:* A subheading that meets all of this by chance, beside a picture with no caption or a
    very wide break, is read as a headline. That's so even if the page has larger headlines.
- **A headline starts a second story even where other columns run on down,** if it's over 55% larger
  than the body, and two or more neighboring columns stop above it, leave clear space beside it and
  start again under it. The columns that run on belong to the story above, and are read whole before
  the headline. One on the right that begins with a heading is a sidebar, which is read after the
  second story, with any columns to its right.
  - *Limits:* A sidebar without a heading comes before the second story, and a story's column that
    begins with a subheading comes after it. On a scan, the print has to measure 60% larger, since a
    subheading may measure more than it is. Only the top 64 headlines of each part of a page are
    tried.
- A second story may start again as one wide column, unless the columns over it look like a table. A
  heading right over its headline goes with it.
- A column doesn't count toward a second story's two if it has a picture beside the headline. That's
  a space with a caption, or one that reaches two rows further up and down than the headline's does.
- **Headlines side by side start new stories too,** if they're all over 55% larger than the body,
  and there are fewer of them than there are columns above.
- **A return line in any print starts a second story,** if clear space runs just above it, across
  its own column and at least the next on its right. Those columns have to have text above the
  space, and start again level with the return line or with the text under it, give or take the
  height of the body's print. The space has to be at least twice that height, and more than a blank
  row. The page is then read as it would be with a headline in the space. A small heading right over
  the return line goes with it, and the space is measured above that. Any other return line stays in
  its column.
  - *Limits:* A continuation is still mixed with the story above if the space is smaller or holds a
    caption, or if its second column begins with a picture or has nothing above it. Its columns to
    the left of the return line may be read with the story above. And a continuation of one column
    takes the rest of the next, if a picture with no caption happens to end beside it. As under a
    headline, a lone row that tops a column and is level with no other may be read early, and
    stories that start side by side at different heights are now and then mixed.
- Return lines side by side under one clear space are read from left to right, after all that's
  above it. A heading or a caption counts as text above the space.

## Stories and their jumps

### Jump lines

- **A jump line** is a whole row of a column, ignoring case, brackets and a final stop. An onward
  line is "Continued on page N", "Continued on next page" or "Continued overleaf". A return line is
  "Continued from page N", after up to three other words. Each is a passage labeled `jump`.
- A jump line is taken out of a caption, a pull quote, a header or a footer, and the rest stays
  where it was. But small print that follows a return line is its story's, and not a caption. So is
  any that starts level with it, further right.
- A jump line that stands far above or below all the text is read first or last, unless that would
  carry it past a story in another column. Then it stays in its own column.

These rules have limits:
- Only those English phrases count, with N in digits. "See page 3", "Cont. on p. 3", and a jump line
  that shares its row with other text or takes two rows, are ordinary text.
- N counts pages as they're sent, whatever numbers are printed on them. Jumps to the same page or an
  earlier one aren't followed.
- A sentence whose last row is "continued on page 3." is taken for a jump line, and ends its story.

### Where a story starts

- **The reading order is cut into pieces** before a heading in print over 30% larger than its page's
  body, before a return line, and after an onward line. Headings and a return line that come
  together share one cut. An onward line that ends its page and names the next makes no cut, unless
  that page has a return line naming it back.
- A piece has at most one return line, so a second one right after it makes another cut.
- A piece's opening headings may come before or after its return line, and are all on one page.
- **A piece starts a story** unless it's joined to an earlier one. Its title is its opening headings,
  or else up to eight words of its first passage. They're counted as they were sent, so a broken
  word counts as two, but it's finished if the eighth begins it.

These rules have limits:
- A large subheading starts a story, and a small headline doesn't. A masthead is a story too, or
  part of the first one's title. On a scan, a heading near 30% may be measured on either side of it.
- Stories are only as right as the reading order, whose limits are in the sections above.
- `contents` analyzes every page that's been sent, and a page is never relabeled. So if it's asked
  early, a header or a footer that hasn't been repeated yet stays in the reading order. After an
  onward line, such a footer starts a story, as does one that's printed only once.

### Joining a story's pieces

- **A piece that ends with an onward line is joined** to the piece on the named page whose return
  line names it back. If either page has several lines naming the other, the later piece's words
  before "continued" must share a word of four or more letters with just one of those stories'
  titles. Failing that, they're taken together with its opening headings. Of two pieces that pick
  the same story, the first gets it.
- When titles are compared, punctuation is dropped from a word, and doesn't part it. Digits aren't
  letters.
- A story runs on over a page with no reading order. It doesn't wait for a page past the 2,000th.

These rules have limits:
- A story ends at an onward line that's matched to no return line, unless it runs on to the next
  page. Its continuation is then listed as a story of its own if it has a return line or a large
  heading, and otherwise is read with the text before it.
- Two titles that share a word, as "Garden news" and "Bridge news" do, can both lose their
  continuations if they jump to the same page. A masthead counts as a title.
- A jump is matched to a title as it was printed. So a mended word doesn't match as a whole if it
  was broken by a soft hyphen, between two headings, or after the title's eighth word.
- A story stream gives the lines on its first page at once. To leave that page, or to `skip`, it
  needs all the earlier pages to be analyzed.
- A title has no greatest length, and is compared again at each jump that it has to settle. With a
  contrived title of 2 MB and 2,000 such jumps, the first `contents` takes a minute.

## Broken words

A word is broken when a row ends with a letter and a hyphen, the next word that's read begins with a
lower-case letter, and neither half has a hyphen inside it. The hyphen may be "-", U+2010 or U+00AD.

- **It's shown whole,** without the hyphen, in lines, outlines and titles. `words` lists both
  halves.
- **A line is measured as it's shown.** If the whole word doesn't fit, it moves to the next line, in
  either direction. One that's longer than a whole line is split where the printer broke it.
- **Halves that are shown apart keep the hyphen.** That's also so if they're in different passages,
  as at the end of a column or a page, or if a stream starts at the second half.
- **Every other hyphen stays,** as in "Anglo-Saxon", "1962-64" and "mother-in-law".
- A word that keeps its hyphen at the end of a row, as "Anglo-Saxon" does, is shown without a space.
- A hyphen is inside a half unless it's the last character. So a word may be broken more than once.
- A letter before a hyphen may have accents that are sent as characters of their own.
- A superscript between two halves keeps them apart, and the hyphen stays.
- A drop capital is part of a broken word that it begins, and moves to the next line with it.

These rules have limits:
- **Mending can take a real hyphen out of an email or web address.** "ann-" and "lee@example.org"
  are shown as "annlee@example.org", which looks right and isn't. The page can't tell which hyphens
  are needed, so "well-" and "known" are shown as "wellknown", and **"three-" and "and" as
  "threeand"**.
- A word isn't mended where its paragraph is cut into passages: beside a caption that the text wraps
  around, before a second half that looks like a list's label ("Hawa-" and "ii."), or between rows
  that are very widely spaced.
- A kept U+00AD is sent as it is, and many apps don't draw it. Nothing shows that a stream which
  starts at a second half is inside a word.
