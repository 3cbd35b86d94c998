// The reasons that a well-formed request is turned down. The app sees the case's name as the code.
pub table Refusal   | message: Str {
  page_out_of_turn  | "pages are numbered from 1, and are sent in order"
  document_ended    | "no page can follow the end of the document"
  document_too_long | "the document has too many pages or too much text"
  no_such_page      | "that page hasn't been sent"
  no_such_word      | "the page has no such word"
  no_such_story     | "the stream has no story to skip to"
  no_such_stream    | "that stream isn't open"
  stream_in_use     | "that stream is already open"
  too_many_streams  | "a connection may have 64 streams open"
  server_full       | "the server has no room for this page now"
}
