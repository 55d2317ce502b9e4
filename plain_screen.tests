import unicode
import ./tests/plain_model
import ./tests/samples { Sample, any_plain_sample, last_chapter }

fn screen_of(phrases: [(Str, Int)]) -> Screen {
  Screen.new(phrases.map(((text, chapter)) => Phrase { text, chapter }))
}

fn Screen.hidden_texts(self, text: Str, reached: Int = 0) -> List<Text> {
  @hidden(text, reached).map(stretch => copy text[stretch.start..stretch.end])
}

test "only the chapters after the reader's are hidden" {
  screen = screen_of([("the twin", 3), ("Mara drowns", 7)])
  review = "The Twin was obvious, but MARA DROWNS?"
  expect screen.hidden_texts(review, 2) == ["The Twin", "MARA DROWNS"]
  expect screen.hidden_texts(review, 3) == ["MARA DROWNS"]
  expect screen.hidden_texts(review, 6) == ["MARA DROWNS"]
  expect screen.hidden_texts(review, 7) == []
}

test "each reader of a long book has just the later chapters hidden" {
  words = List.filled_by(40, i => if i % 3 == 0 { "<{i}>" } else { "<the twist of chapter {i}>" })
  screen = Screen.new(List.filled_by(40, i => Phrase { text: words[i], chapter: i }))
  text = words.join(" ")
  for reached in -1..40 {
    expect screen.hidden_texts(text, reached) == words[reached + 1..]
    expect screen.search(text, reached).candidates == screen.search(text, -1).candidates
  }
}

test "any number can be a chapter" {
  screen = screen_of([("first", Int.min_value()), ("prologue", 0), ("last", Int.max_value())])
  text = "first prologue last"
  expect screen.hidden_texts(text, Int.min_value()) == ["prologue", "last"]
  expect screen.hidden_texts(text, 0) == ["last"]
  expect screen.hidden_texts(text, Int.max_value()) == []
}

test "a phrase that's listed twice is hidden until the later chapter" {
  screen = screen_of([("the heir", 2), ("The Heir", 8), ("the heir", 5)])
  expect screen.hidden_texts("the heir", 7) == ["the heir"]
  expect screen.hidden_texts("the heir", 8) == []
}

test "overlapping matches make one stretch" {
  screen = screen_of([("the king dies", 1), ("dies alone", 1), ("king", 1), ("abab", 1)])
  expect screen.hidden_texts("so the king dies alone, ababab") == ["the king dies alone", "ababab"]
}

test "a phrase that's been reached doesn't shelter a spoiler inside it" {
  screen = screen_of([("the king dies", 1), ("the king", 5), ("dies", 9)])
  expect screen.hidden_texts("the king dies", 1) == ["the king", "dies"]
}

test "a phrase matches inside a word, however short it is" {
  screen = screen_of([("poison", 1), ("Q", 1), ("é", 1), ("死", 1)])
  expect screen.hidden_texts("poisoned Iraq É 死者") == ["poison", "q", "É", "死"]
}

test "a spelling that README.md says is missed is only hidden once it's listed" {
  (phrase, written) = each(
    ("katil", "KATİL"),
    ("kızı", "KIZI"),
    ("Großvater", "GROSSVATER"),
    ("πεθαίνει", "ΠΕΘΑΙΝΕΙ"),
    ("Élodie", "E\u{301}lodie"),
    ("Mara drowns", "Mara\ndrowns"),
    ("Mara's twin", "Mara’s twin"),
  )

  expect screen_of([(phrase, 1)]).hidden_texts(written) == []
  expect screen_of([(phrase, 1), (written, 1)]).hidden_texts(written) == [written]
}

test "a phrase of any size is found at any offset, up to the very end" {
  for size in [1, 2, 3, 4, 6, 7, 8, 9, 33, 41] {
    phrase = "the ferryman was her father the whole time".first_bytes(size)
    screen = screen_of([(phrase, 1)])
    for start in 0..110 {
      before = ".".repeat(start)
      expected = Stretch { start, end: start + size }
      expect screen.hidden(before + phrase, 0) == [expected]
      expect screen.hidden(before + phrase + ".".repeat(50), 0) == [expected]
      expect screen.hidden(before + phrase[..size - 1], 0) == []
    }
  }
}

test "a Cyrillic phrase is found at any offset, odd or even" {
  for size in [1, 2, 3, 6, 7, 8, 9, 21] {
    phrase = "паромщик был её отцом".first_chars(size)
    screen = screen_of([(phrase, 1)])
    for start in 0..270 {
      before = ".".repeat(start)
      expected = Stretch { start, end: start + phrase.size }
      expect screen.hidden(before + phrase, 0) == [expected]
      expect screen.hidden(before + unicode.upper(phrase) + "я".repeat(70), 0) == [expected]
      expect screen.hidden(before + phrase.first_chars(size - 1), 0) == []
    }
  }
}

test "a short Latin phrase is found in a Cyrillic book" {
  short = each("Q", "QZ", "KGB")
  screen = screen_of([("паромщик был её отцом", 1), (short, 1)])
  expect screen.hidden_texts("{short} да {short}.{short}") == [short, short, short]
}

test "a match is found wherever it lies across the pieces of a large text" {
  phrase = each("the ferryman was her father", "the heir", "spy", "паромщик был её отцом", "яд")
  screen = screen_of([(phrase, 1)])
  for start in 70..260 {
    text = ".".repeat(start) + phrase + phrase + ".".repeat(start % 40)
    found = screen.search_in_pieces(screen.sieve.full_filter(), text, 0, 128)
    expect found.hidden == [Stretch { start, end: start + 2 * phrase.size }]
  }
}

// Each of these is just long enough for a cue, or for a pair of them, so it has no other choice.
test "a cue that reaches as far as it can into the next piece is found" {
  phrase = each("паромщи", "убийца!", "яяяяяяяяяяя", "ferryma", "aaaaaaaaaaa")
  screen = screen_of([(phrase, 1)])
  for start in 100..130 {
    text = ".".repeat(start) + phrase + ".".repeat(30)
    found = screen.search_in_pieces(screen.sieve.full_filter(), text, 0, 128)
    expect found.hidden == [Stretch { start, end: start + phrase.size }]
  }
}

// Tabs move the whole text along, so that the pieces meet at each place in it. A tab starts no
// phrase, and joins no character.
fn expect_model_answers_in_pieces(sample: Sample, reached: Int) {
  screen = Screen.new(sample.phrases)
  expected = plain_model.hidden(sample.phrases, "\t" + sample.text, reached)
  for padding in 0..128 {
    text = "\t".repeat(padding + 1) + sample.text
    found = screen.search_in_pieces(screen.sieve.filter_for(reached), text, reached, 128)
    expect found.hidden
      == expected.map(each => Stretch { start: each.start + padding, end: each.end + padding })
  }
}

test "a generated book has the model's stretches, wherever the pieces meet" (seed: Int) {
  expect_model_answers_in_pieces(any_plain_sample(seed), seed.floor_mod(last_chapter))
}

test "so has one with hundreds of phrases" (seed: Int) {
  sample = any_plain_sample(seed, max_phrases: 400)
  expect_model_answers_in_pieces(sample, seed.floor_mod(last_chapter))
}

test "a stretch can run through many pieces, and each position is counted once" {
  screen = screen_of([("a", 1)])
  found = screen.search_in_pieces(screen.sieve.full_filter(), "a".repeat(1000), 0, 128)
  expect found == Search { hidden: [Stretch { start: 0, end: 1000 }], candidates: 1000 }
}

// A space, @ and ` agree with zero in their low five bits.
test "the zeros that pad the end of a text match nothing" {
  expect screen_of([("end@", 1), ("`", 1), ("end     ", 1)]).hidden("the end", 0) == []
}

test "an accent is hidden with its letter" {
  expect screen_of([("Rene", 1)]).hidden_texts("Rene\u{301}e") == ["Rene\u{301}"]
}

test "blacking out puts one block in place of each character" {
  screen = screen_of([("Rene", 2), ("яд", 1)])
  expect screen.blacked_out("Rene\u{301}’s ЯД", 0) == "████’s ██"
  expect screen.blacked_out("Rene\u{301}’s ЯД", 1) == "████’s ЯД"
  expect screen.blacked_out("Rene\u{301}’s ЯД", 2) == "Rene\u{301}’s ЯД"
}

test "there's nothing to hide without phrases or text" {
  expect screen_of([]).search("some text", 0) == Search { hidden: [], candidates: 0 }
  expect screen_of([("a", 1)]).search("", 0) == Search { hidden: [], candidates: 0 }
}

test "a name that opens many phrases isn't a candidate by itself" {
  twists = ["drowns", "is a spy", "forged the will", "burns it all", "goes blind", "confesses"]
  screen = Screen.new(twists.map(twist => Phrase { text: "Brother Cuthbert {twist}", chapter: 1 }))
  expect screen.search("Brother Cuthbert made me laugh", 0).candidates == 0
}

test "only the positions that resemble a phrase are candidates" {
  screen = screen_of([("the ferryman lies", 1)])
  expect screen.search("the boat, the ferry and then the ferryman lies", 0).candidates == 1
  expect screen.search("well, the ferryman laughs", 0) == Search { hidden: [], candidates: 1 }
}
