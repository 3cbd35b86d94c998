// Compares the stories that a session gives with those that src/editor.tests works out.
import ./editor { Id, Line, Story }
import ./protocol { AboutStream, More, Open, Reply, Request, Resize, Skip }
import ./session { Session }
import ./stream { Direction }

fn send(edit app: Session, request: Request) -> List<Reply> {
  var replies = List<Reply>()
  if app.answer(request) is some(reply) { replies.push(reply) }
  while app.next_owed() is some(reply) {
    if reply is not :analyzed(_) { replies.push(reply) }
  }

  replies
}

fn send_page(edit app: Session, lines: [Line], number: Int) -> List<Reply> {
  send(edit app, protocol.page_request(number, editor.typeset(lines, number).page()))
}

fn open(edit app: Session, stream: Int, id: Id, lines: Size = 0) -> List<Reply> {
  send(edit app, :open(Open {
    stream,
    page: id.page,
    word: id.word,
    point: none,
    screen_width: 600,
    print_size: 50,
    lines,
    story: true,
  }))
}

fn more(edit app: Session, direction: Direction, lines: Size = 1_000) -> List<Reply> {
  send(edit app, :more(More { stream: 0, lines, direction }))
}

// The words that a stream's lines have, in the order that they're read.
fn words_in(replies: [Reply], stream: Int = 0) -> List<Id> {
  var found = List<Id>()
  for reply in replies {
    :line(line) = reply else continue
    if line.stream != stream { continue }
    ids = line.words.map(word => Id { page: line.page, word })
    found = if line.direction is :forward { found + ids } else { ids + found }
  }

  found
}

fn words_of(story: Story) -> List<Id> { story.lines.flat_map(line => line.ids()) }

// Reads a story both ways from one of its words, and again in another size.
fn check_story(edit app: Session, story: Story, at: Size, awaited_page: Int?) {
  words = words_of(story)
  ahead = open(edit app, 0, words[at], lines: 1_000)
  expect words_in(ahead) == words[at..]
  match ahead.last() {
    some(:waiting(waiting)) => { expect waiting.page == awaited_page }
    some(:finished(_)) => { expect awaited_page is none }
    else => panic("the stream just stopped")
  }

  behind = words_in(more(edit app, :back, lines: 3))
  resize = Resize { stream: 0, print_size: 90, screen_width: none, place: none, lines: 1_000 }
  expect words_in(send(edit app, :resize(resize))) == behind + words[at..]

  rest = more(edit app, :back)
  expect words_in(rest) + behind == words[..at] and rest.last() is some(:finished(_))
  _ = send(edit app, :close(AboutStream { stream: 0 }))
}

fn listed(edit app: Session) -> List<(Text, Id)> {
  [:contents(listing)] = send(edit app, :contents) else panic("there were no contents")
  listing.stories.map(story => (story.title, Id { page: story.page, word: story.word }))
}

test "after each page, the stories are as the rules give them, and the contents have only grown" {
  for seed in 0..editor.sample_count {
    written = editor.write(seed)
    var app = Session(), earlier = List<(Text, Id)>()
    for sent in 1..=editor.page_count {
      _ = send_page(edit app, written, sent)
      lines = written.filter(line => line.page <= sent)
      stories = editor.stories_of(lines)
      for story in stories.reversed() {
        check_story(edit app, story, seed % words_of(story).size, story.awaited_page(lines, sent))
      }

      now = listed(edit app)
      expect now == stories.map(story => (story.title, words_of(story)[0]))
      expect now[..earlier.size] == earlier
      earlier = now
    }
  }
}

test "streams that are opened as their stories start give each word once, as the pages come" {
  for seed in 0..editor.sample_count {
    written = editor.write(seed)
    stories = editor.stories_of(written)
    var app = Session(), replies = List<Reply>()
    for page in 1..=editor.page_count {
      replies.append(send_page(edit app, written, page))
      for stream, story in stories {
        start = words_of(story)[0]
        if start.page == page { replies.append(open(edit app, stream, start, lines: 1_000)) }
      }
    }

    replies.append(send(edit app, :end))
    read = List.filled_by(stories.size, stream => words_in(replies, stream))
    expect read == stories.map(words_of)
    expect read.flat_map(ids => ids).sorted_by(id => (id.page, id.word))
      == written.flat_map(line => line.ids())
    expect replies.count(reply => reply is :finished(_)) == stories.size
  }
}

test "skipping from any story passes through those after it, or before it, in turn" {
  direction = each(Direction.all)
  for seed in 0..200 {
    written = editor.write(seed)
    var stories = editor.stories_of(written), app = Session()
    if stories.is_empty() { continue }
    if direction is :back { stories.reverse() }
    for page in 1..=editor.page_count { _ = send_page(edit app, written, page) }

    first = seed % stories.size
    _ = open(edit app, 0, words_of(stories[first]).reversed()[0])
    skip = Request.skip(Skip { stream: 0, direction, lines: 1_000 })
    for story in stories[first + 1..] { expect words_in(send(edit app, skip)) == words_of(story) }
    expect send(edit app, skip) is [:error(problem)] and problem.code == "no_such_story"
  }
}
