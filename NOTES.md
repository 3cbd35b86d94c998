# Notes

## Open questions
- **When is a page's header decided?** A header only shows as repeated once a nearby page has
  arrived, and a reader may point before then. The reader isn't made to wait: the page is analyzed
  with the pages at hand, and is never relabeled. So a header can be read once as ordinary text.
- **Does "outward" mean both ways?** Taken as yes: a stream goes forward and back from its word.
- **Where is the reader's place, when several lines are on the screen?** Taken as the first word of
  the topmost line that was sent for the latest request, so a new print size skips nothing unread.

## Rules that must always hold
1. Every word on my page is in the reading order or in a labeled side list, exactly once.
2. A line never joins text from neighboring columns.
3. When I change the print size, I carry on from the same word.
4. A stream starts at the word I point at, and skips and repeats nothing in either direction.
5. I get no more lines than I ask for, and a line fits my screen unless it's one long word.
6. I can read a page without waiting for later ones, and they never change what I've been given.
7. Nobody else sees my document, and their mistakes don't interrupt my reading.
