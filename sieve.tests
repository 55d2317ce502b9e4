import random

const phrase_count = 500

// A candidate may be compared in vain with this many cues, on average, in a book of that size.
const most_wasted = phrase_count / 25

fn any_phrases(edit rng: random.Rng, letters: Str, count: Int, sizes: (Int, Int)) -> List<Text> {
  chars = letters.char_list()
  List.filled_by(count, _ => {
    size = rng.between(sizes.0, sizes.1)
    Text.from_chars(List.filled_by(size, _ => chars[rng.below(chars.size)]))
  })
}

// Returns how many cues are tried at a position and don't fit, on average, in a text of the
// phrases.
fn wasted_cues(phrases: [Text]) -> Int {
  (made, _) = Sieve.new(phrases.map(phrase => phrase[..]), List.filled(phrases.size, 1))
  text = phrases.first_items(50).join(" ")
  var wasted = 0
  for at in 0..text.size by made.stride {
    window = windows.window_at(text, at, made.stride)
    (first, second) = made.cues_near(window)
    wasted += (first + second).count(marked => not marked.cue.fits(window))
  }

  wasted / text.size.ceil_div(made.stride)
}

test "a candidate in a Greek book is compared with few of its cues" {
  var rng = random.new(1)
  phrases = any_phrases(edit rng, "αβγδεζηθικλμνξοπρςστυφχψω    ", phrase_count, (6, 20))
  expect wasted_cues(phrases) <= most_wasted
}

// Capitals change different bits in each of these. Scripts of four bytes a letter aren't here,
// since the bytes that cues are filed by don't hold even one of their letters.
const alphabets: List<Text> = [
  "abcdefghijklmnopqrstuvwxyz", "aábcčdďeéěfghiíjklmnňoópqrřsštťuúůvwxyýzž",
  "aàảãáạăằắâầấbcdđeèéêềếghiíklmnoòóôồốơờớpqrstuùúưừứvxy", "αάβγδεέζηήθιίκλμνξοόπρςστυύφχψωώ",
  "абвгдеёжзийклмнопрстуфхцчшщъыьэюя", "աբգդեզէըթժիլխծկհձղճմյնշոչպջռսվտրցւփքօֆ",
  "აბგდევზთიკლმნოპჟრსტუფქღყშჩცძწჭხჯჰ", "אבגדהוזחטיכלמנסעפצקרשת",
  "あいうえおかきくけこさしすせそたちつてとなにぬねのはひふへほまみむめも",
]

fn expect_few_wasted_cues(letters: Str, odd_letters: Str, odd_size: Int, seed: Int) {
  var rng = random.new(seed)
  phrases = any_phrases(edit rng, "{letters}    ", phrase_count - 1, (6, 20))
  odd = any_phrases(edit rng, odd_letters, 1, (odd_size, odd_size))
  expect wasted_cues(phrases + odd) <= most_wasted
}

test "a phrase of one letter doesn't slow the search for the others, in any alphabet" {
  expect_few_wasted_cues(each(alphabets), "Q", 1, 1)
}

test "nor does any other phrase, in any other alphabet" (book: u8, other: u8, size: u8, seed: Int) {
  (letters, odd_letters) = (alphabets[book % alphabets.size], alphabets[other % alphabets.size])
  expect_few_wasted_cues(letters, odd_letters, 1 + size % 12, seed)
}
