# Notes

## Open questions
None.

## Rules that must always hold
1. Every word on my page is in the reading order or in a labeled side list, exactly once.
2. A story's own words are in the reading order, even a headline that's repeated over its
   continuation. But one that tops three pages in a row may be a header.
3. Every word of the reading order is in exactly one story.
4. A line never joins text from neighboring columns.
5. A stream starts at the word I point at, and skips and repeats nothing in either direction,
   whether it reads page by page or follows one story.
6. When I change the print size, I carry on from the same word of the same story.
7. I get no more lines than I ask for, and a line fits my screen unless it's one long word.
8. When a broken word's halves share a line, I see one word with no hyphen. No other character of my
   page is ever left out, so I see the hyphen when the halves are apart.
9. I can read a page without waiting for later ones. They never change what I've been given, and
   only add to the contents.
10. Nobody else sees my document, and their mistakes don't interrupt my reading.
11. A subheading never sends me to another column before I've finished the one that I'm in.
12. A story's columns that run down beside a second story are read before that story's headline.
13. When a continuation lies across columns under another story, with clear space between them, I
    get each story whole, with none of the other's words. But if its second column starts lower, the
    continuation stays in its column.
14. A jump line is always its own passage in the reading order.
15. A superscript is read just after its word. The rest of my page is read as it would be without
    it, and without any watermark or rule down a gutter.
16. A page of one column is read in the same order, whether one space or two follow its sentences.
    But where the rows around two spaces line up as they do at a gutter, rule 4 comes first.
17. One odd box in a paragraph's row never ends my story. But a large word that's most of its row may
    be a heading.

## Other rules
README.md has the protocol, and points to LAYOUT.md for the rules of layout. Neither gives these.
- A page is analyzed unasked once the two after it have come, or the document has ended.
- A story stream that's in a side list can't `skip`, but `resize` with a `place` in the reading
  order takes it to that word's story.
- A new `more`, `resize` or `skip` replaces any lines that its stream is still waiting to send.
- A message that isn't a JSON object closes the connection. An unknown field is refused.
- A connection may be silent for a minute before its first page, and for 12 hours after it. It then
  gets the error `timed_out`, and is closed. When a connection ends, its document is forgotten.
