# Large Print Reading Order

A TCP server that recovers the reading order of a page's words, and streams them as short lines.
