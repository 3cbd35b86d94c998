// Which story each piece is in. Pages are added in order, and nothing that's been added changes.

// A piece, by its page's index and its own on that page. A story is named by its first piece.
pub data PieceId { page: Size, index: Size }

pub PieceId is Ordered

pub type Contents {
  pub readonly pages: List<Frozen<List<PieceId>>> = [],  // the story of each piece on each page
}
  // A story has no more than one piece on a page, so a stream that reads one there has read all.
  claim every stories in @pages { are_distinct(stories) }
  // Every piece is in a story that starts on its page or an earlier one.
  claim every page, stories in @pages {
    every story in stories { story.page <= page and @story_of(story) == story }
  }

spec fn are_distinct(stories: [PieceId]) -> Bool {
  every i in 0..stories.size {
    every j in 0..i { stories[j] != stories[i] }
  }
}

pub fn Contents.new() -> Contents { Contents {} }

// This is none if the piece's page hasn't been added.
pub fn Contents.story_of(self, piece: PieceId) -> PieceId? {
  (try @pages.get(piece.page)).get(piece.index)
}

// `picks` has, for each of the page's pieces, any earlier piece that it would continue. Of two that
// pick the same story, the first gets it.
pub fn Contents.add_page(edit self, picks: [PieceId?]) {
  claim @pages.size == old @pages.size + 1 and @pages[old @pages.size].size == picks.size
  claim every page, stories in old @pages { identical(@pages[page], stories) }

  var stories = List<PieceId>(), taken = Set<PieceId>()
  for index, pick in picks {
    invariant stories.size == index and are_distinct(stories)
    invariant every at, story in stories {
      (story.page == @pages.size and story.index == at)
        or (story.page < @pages.size and @story_of(story) == story and taken.has(story))
    }

    if pick is some(earlier) and @story_of(earlier) is some(story) and taken.add(story) {
      stories.push(story)
    } else {
      stories.push(PieceId { page: @pages.size, index })
    }
  }

  @pages.push(Frozen.of(stories))
}

// The nearest page after `page` that has a piece of the story.
pub fn Contents.page_after(self, story: PieceId, page: Size) -> Size? {
  page + 1 + try @pages[page + 1..].find_where(stories => stories.has(story))
}

pub fn Contents.page_before(self, story: PieceId, page: Size) -> Size? {
  @pages[..page].find_last_where(stories => stories.has(story))
}

// The stories, in the order that they start.
pub fn Contents.stories(self) -> List<PieceId> {
  claim every story: PieceId { result.has(story) == (@story_of(story) == story) }

  var found = List<PieceId>()
  for page, stories in @pages { found.append(stories.filter(story => story.page == page)) }
  found
}

// The story that starts next after this one.
pub fn Contents.story_after(self, story: PieceId) -> PieceId? {
  for page in story.page..@pages.size {
    if @pages[page].first_where(other => other.page == page and other > story) is some(next) {
      return next
    }
  }

  none
}

pub fn Contents.story_before(self, story: PieceId) -> PieceId? {
  for page in reverse 0..=story.page {
    if @pages[page].last_where(other => other.page == page and other < story) is some(previous) {
      return previous
    }
  }

  none
}
