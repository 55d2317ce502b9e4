import random

const phrase_count = 500

// A candidate may be compared in vain with this many cues, on average, in a book of that size.
const most_wasted = phrase_count / 25

fn any_phrases(edit rng: random.Rng, letters: Str, count: Int, sizes: (Int, Int)) -> List<Text> {
  chars = letters.char_list()
  List.filled_by(count, _ => {
    size = rng.between(sizes.0, sizes.1)
    Text.from_chars(List.filled_by(size, _ => chars[rng.below(chars.size)]))
  })
}

// Returns how many cues are tried at a position and don't fit, on average, in a text of the
// phrases.
fn wasted_cues(phrases: [Text]) -> Int {
  (made, _) = Sieve.new(phrases.map(phrase => phrase[..]), List.filled(phrases.size, 1))
  text = phrases.first_items(50).join(" ")
  var wasted = 0
  for at in 0..text.size by made.stride {
    window = cues.window_at(text, at, made.stride)
    (first, second) = made.cues_near(window)
    wasted += (first + second).count(marked => not marked.cue.fits(window))
  }

  wasted / text.size.ceil_div(made.stride)
}

test "a candidate in a Greek book is compared with few of its cues" {
  var rng = random.new(1)
  phrases = any_phrases(edit rng, "αβγδεζηθικλμνξοπρςστυφχψω    ", phrase_count, (6, 20))
  expect wasted_cues(phrases) <= most_wasted
}
