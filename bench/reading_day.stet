// Times a reading app's day: five books, each with 32 MB of comments and five readers.
//
// The times go to standard error. Standard output has only totals of the answers, so that
// `stet profile` can check that two builds agree.

import spoilers { Screen }
import ./library { Book, english, russian }

const readers = [0, 10, 20, 30, 39]
const rounds = 5

fn main() {
  var total = 0s
  for seed, language in [english, english, english, english, russian] {
    total += time_book(library.invent(language, seed, 32_000_000))
  }

  Log.line("a day: {total / rounds}")
}

fn time_book(book: Book) -> Duration {
  var building = 0s, hiding = 0s, blacking = 0s, searching = 0s, answers = 0, candidates = 0
  for _ in 0..rounds {
    screen = timed(edit building, () => Screen.new(book.phrases))
    for reached in readers {
      answers += timed(edit hiding, () => {
        book.comments.sum(comment => screen.hidden(comment, reached).sum(stretch => stretch.end))
      })

      answers += timed(edit blacking, () => {
        book.comments.sum(comment => screen.blacked_out(comment, reached).size)
      })

      search = timed(edit searching, () => screen.search(book.discussion, reached))
      answers += search.hidden.sum(stretch => stretch.start)
      candidates = search.candidates
    }
  }

  Console.print("{book.comments.size} comments: {answers}")
  Log.line("  new {building / rounds}, hidden {hiding / rounds}, blacked_out {blacking / rounds}")
  Log.line("  search {searching / rounds}, with {candidates} candidates")
  building + hiding + blacking + searching
}

fn timed<T, E>(edit total: Duration, work: fn() -> T fails E) -> T fails E {
  start = Clock.monotonic()
  answer = work()
  total += Clock.monotonic() - start
  answer
}
