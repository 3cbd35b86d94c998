// The request that sends a page, for tests.
pub fn page_request(number: Int, page: Page) -> Request {
  :page(SendPage { page: number, width: page.width, height: page.height, words: page.words })
}
