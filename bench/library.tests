import spoilers { Screen }

test "an invented book has the shape of a real one" {
  book = invent(each(english, russian), 1, 100_000)
  expect book.phrases.size == 500
  expect book.phrases.count(phrase => not phrase.text.has(' ')) == 12
  expect book.comments.all(comment => 30 <= comment.size <= 2000)

  screen = Screen.new(book.phrases)
  spoiled = book.comments.count(comment => not screen.hidden(comment, 0).is_empty())
  expect book.comments.size / 20 < spoiled < book.comments.size / 5
}
