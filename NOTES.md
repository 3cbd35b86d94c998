# Notes

## Open questions
None.

## Rules that must always hold
1. Every word on my page is in the reading order or in a labeled side list, exactly once.
2. A story's own words are in the reading order, even a headline that's repeated over its
   continuation. But one that tops three pages in a row may be a header.
3. Every word of the reading order is in exactly one story.
4. A line never joins text from neighboring columns.
5. A stream starts at the word I point at, and skips and repeats nothing in either direction,
   whether it reads page by page or follows one story.
6. When I change the print size, I carry on from the same word of the same story.
7. I get no more lines than I ask for, and a line fits my screen unless it's one long word.
8. When a broken word's halves share a line, I see one word with no hyphen. No other character of my
   page is ever left out, so I see the hyphen when the halves are apart.
9. I can read a page without waiting for later ones. They never change what I've been given, and
   only add to the contents.
10. Nobody else sees my document, and their mistakes don't interrupt my reading.
11. A subheading never sends me to another column before I've finished the one that I'm in.
12. A story's columns that run down beside a second story are read before that story's headline.
13. When a continuation lies across columns under another story, with clear space between them, I
    get each story whole, with none of the other's words. But if its second column starts lower, the
    continuation stays in its column.
14. A jump line is always its own passage in the reading order.
15. A superscript is read just after its word. The rest of my page is read as it would be without
    it, and without any watermark or rule down a gutter.
16. A page of one column is read in the same order, whether one space or two follow its sentences.
    But where the rows around two spaces line up as they do at a gutter, rule 4 comes first.
17. One odd box in a paragraph's row never ends my story. But a large word that's most of its row may
    be a heading.

## Other rules
- A reader never waits for a header to be recognized. A page is analyzed with the pages at hand, and
  is never relabeled, so a header can be read once as ordinary text.
- Vertical scripts aren't handled, and words are joined with spaces in every script.
- A table is read column by column, like any other columns. A bullet or a number stays with its item,
  at an indent of up to about four times the size of the print, unless it's a large number that
  stands beside several rows.
- A gap under 0.45 of the height of the page's print is never a gutter.
- A line never runs on from one paragraph, column or page to the next.
- A heading is up to four rows of print at least 15% larger than the page's body, or a row in
  capitals that isn't part of a sentence. But where paragraphs follow one another down a column in
  the same print, and one of them is `body`, none is a heading for its size alone.
- A second story may start again as one wide column, unless the columns over it look like a table.
  A heading right over its headline goes with it.
- Return lines side by side under one clear space are read from left to right, after all that's
  above it. A heading or a caption counts as text above the space.
- A column doesn't count toward a second story's two if it has a picture beside the headline. That's
  a space with a caption, or one that reaches two rows further up and down than the headline's does.
- A caption is up to five rows that begin like "Figure 2." or "Photo:", or are in print at least 10%
  smaller than the body under a picture-sized space. A label in lower case doesn't count. A caption
  in the body's print needs a blank row under it, or it's taken together with the rows below.
- Text that starts level with the text right under a heading, and is in the same print, is never a
  caption for its size alone. Two prints are the same if the smaller is under 10% smaller.
- A pull quote is large print that two columns wrap around. Within one column it's a heading.
- Each stray word is a passage of its own. They come last in the side list, from the top down.
- A header or footer lies in the top or bottom eighth of its page, and is repeated within two pages,
  apart from a number that counts up with them. A page number needn't be repeated, but a number
  with another just above or below it isn't one. Any of them stays in the story if it's as close to
  the text as the next row would be.
- A page is analyzed unasked once the two after it have come, or the document has ended.
- A word that keeps its hyphen at the end of a row, as "Anglo-Saxon" does, is shown without a space.
- A hyphen is inside a half unless it's the last character. So a word may be broken more than once.
- A letter before a hyphen may have accents that are sent as characters of their own.
- A raised mark between two halves keeps them apart, and the hyphen stays.
- A drop capital is part of a broken word that it begins, and moves to the next line with it.
- The room that a row makes for a raised mark isn't a gutter, and the next word keeps its space.
- A drop capital is joined to the rest of its word, unless it's "A" or "I", which may be words. It
  has to be over 2.1 times as high as its row, and in a box of its own that begins the row.
- A page that's tilted by up to about 5 degrees is straightened first.
- A jump line is taken out of a caption, a pull quote, a header or a footer, and the rest stays where
  it was. But small print that follows a return line is its story's, and not a caption. So is any
  that starts level with it, further right.
- A jump line that stands far above or below all the text is read first or last, unless that would
  carry it past a story in another column. Then it stays in its own column.
- A piece has at most one return line, so a second one right after it makes another cut.
- A piece's opening headings may come before or after its return line, and are all on one page.
- When titles are compared, punctuation is dropped from a word, and doesn't part it. Digits aren't
  letters. A title's eight words are counted as they were sent, and then a broken word is finished.
- A story runs on over a page with no reading order. It doesn't wait for a page past the 2,000th.
- A story stream that's in a side list can't `skip`, but `resize` with a `place` in the reading order
  takes it to that word's story.
- A new `more`, `resize` or `skip` replaces any lines that its stream is still waiting to send.
- A message that isn't a JSON object closes the connection. An unknown field is refused.
- A connection may be silent for a minute before its first page, and for 12 hours after it, but may
  stall for only a minute within a message or a reply. When it ends, its document is forgotten.
