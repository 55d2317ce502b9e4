// What a word screen hides, in cases that were worked out by hand.

import spoilers { Phrase, Screen, Search, WordScreen }
import ./screens { book_of, ranges, word_screen_of }

test "the separators between a phrase's words don't matter" {
  book = book_of(["Mara's father", "Mara drowns", "half-brother"])
  screen = WordScreen.new(book)
  text = "MARA’S  FATHER? Mara\r\n*drowns*, half brother"
  expect ranges(screen.hidden(text, 4)) == "0..16 18..31 34..46"
  expect screen.blacked_out(text, 4) == "██████████████? ████████████*, ████████████"
  expect Screen.new(book).hidden(text, 4) == []
  expect ranges(screen.hidden("I love Mara. Drowns me.", 4)) == "7..19"
  expect screen.hidden("Mara never drowns, halfbrother", 4) == []
}

test "an apostrophe divides words, even one that Unicode calls a letter" {
  screen = word_screen_of(["Mara's father", "дев\u{2bc}ять", "o'g'li"])
  expect ranges(screen.hidden("Mara\u{2bc}s father", 4)) == "0..14"
  expect ranges(screen.hidden("дев'ять", 4)) == "0..13"
  expect ranges(screen.hidden("o\u{2bb}g\u{2bb}li", 4)) == "0..8"
  expect ranges(word_screen_of(["Mara"]).hidden("Mara\u{2bc}s", 4)) == "0..4"
}

test "a phrase doesn't match inside a word" {
  screen = word_screen_of(["heir", "dies"])
  text = "Their studies: the heir's dog dies"
  expect ranges(screen.hidden(text, 4)) == "19..23 30..34"
  expect screen.blacked_out(text, 4) == "Their studies: the ████'s dog ████"
}

test "capitals, accents and skipped characters don't matter" {
  screen = word_screen_of(["Élodie dies", "katil", "Großvater", "πεθαίνει"])
  expect ranges(screen.hidden("Elodie dies", 4)) == "0..11"
  expect ranges(screen.hidden("E\u{301}lodie dies", 4)) == "0..13"
  expect screen.blacked_out("E\u{301}lodie dies", 4) == "█".repeat(11)
  expect ranges(screen.hidden("KATİL", 4)) == "0..6"
  expect ranges(screen.hidden("GROSSVATER", 4)) == "0..10"
  expect ranges(screen.hidden("ΠΕΘΑΙΝΕΙ", 4)) == "0..16"
  expect ranges(screen.hidden("\u{ad}ka\u{ad}til\u{ad}!", 4)) == "2..9"
  expect screen.hidden("ka\u{ad}til\u{ad}ler", 4) == []
}

test "a stroke through a letter doesn't matter, on a word screen alone" {
  book = book_of(["Łukasz dies", "Soren dies", "Đức", "Ħanna"])
  (text, expected) =
    each(("Lukasz dies", "0..11"), ("SØREN DIES", "0..11"), ("duc", "0..3"), ("Hanna", "0..5"))

  expect ranges(WordScreen.new(book).hidden(text, 4)) == expected
  expect WordScreen.new(book).blacked_out("SØREN DIES", 4) == "█".repeat(10)
  expect Screen.new(book).hidden(text, 4) == []
}

test "Arabic and Hebrew vowel marks don't matter, and nor does a tatweel" {
  screen =
    word_screen_of(["\u{645}\u{627}\u{62a}", "\u{623}\u{62d}\u{645}\u{62f}", "\u{5de}\u{5ea}"])
  expect ranges(screen.hidden("\u{645}\u{64e}\u{627}\u{62a}\u{64e}", 4)) == "0..10"
  expect screen.blacked_out("\u{645}\u{64e}\u{627}\u{62a}\u{64e}", 4) == "███"
  expect ranges(screen.hidden("\u{645}\u{640}\u{627}\u{62a}", 4)) == "0..8"
  expect ranges(screen.hidden("\u{627}\u{62d}\u{645}\u{62f}", 4)) == "0..8"
  expect ranges(screen.hidden("\u{5de}\u{5b5}\u{5ea}", 4)) == "0..6"
  expect screen.blacked_out("\u{5de}\u{5b5}\u{5ea}", 4) == "██"

  // U+05BE lies among the Hebrew marks, but it's a hyphen.
  expect ranges(screen.hidden("\u{5dc}\u{5d0}\u{5be}\u{5de}\u{5ea}", 4)) == "6..10"
}

test "a star lets a word match every word that starts with it" {
  book = book_of(["poison*", "Мар* утон*"])
  screen = WordScreen.new(book)
  expect ranges(screen.hidden("poison, Poisoned, unpoisoned", 4)) == "0..6 8..16"
  expect ranges(screen.hidden("Мара утонула.", 4)) == "0..23"
  expect ranges(screen.hidden("poisoned poison*", 4)) == "0..8 9..15"
  expect ranges(Screen.new(book).hidden("poisoned poison*", 4)) == "9..16"
}

test "a stem may end inside a character, which is then hidden whole" {
  expect word_screen_of(["하*", "stras*"]).blacked_out("한 Straße", 4) == "█ ██████"
  expect word_screen_of(["마라"]).blacked_out("마란", 4) == "██"
}

test "a script without spaces is matched by characters, and matches that touch are joined" {
  screen = word_screen_of(["犯人は兄", "Mara"])
  expect ranges(screen.hidden("実は犯人は、兄だ", 4)) == "6..21"
  expect screen.blacked_out("実は犯人は、兄だ", 4) == "実は█████だ"
  expect ranges(screen.hidden("Mara犯人は兄", 4)) == "0..16"
}

test "the Japanese long vowel mark is a word by itself" {
  screen = word_screen_of(["ハリー"])
  expect ranges(screen.hidden(each("ハリーwww", "ハリー2世", "ハリーーー"), 4)) == "0..9"
  expect screen.hidden("ハリネズミ", 4) == []
  expect ranges(word_screen_of(["ﾊﾘｰ"]).hidden("ﾊﾘｰwww", 4)) == "0..9"
}

test "a Korean phrase is hidden with whatever is joined to its last word" {
  screen = word_screen_of(["볼드모트", "마라가 죽는다"])
  expect ranges(screen.hidden("볼드모트가 범인", 4)) == "0..15"
  expect screen.blacked_out("볼드모트가 범인", 4) == "█████ 범인"
  expect ranges(screen.hidden("마라가 죽는다ㅠㅠ", 4)) == "0..25"
  expect screen.hidden("마라가요 죽는다", 4) == []
  expect screen.hidden(each("볼드모트가 범인", "마라가 죽는다ㅠㅠ", "마라가요 죽는다"), 7) == []
}

test "only a last word that ends in Hangul needs no star" {
  expect ranges(word_screen_of(["마라!"]).hidden("마라톤", 4)) == "0..9"
  expect word_screen_of(["마라!"]).hidden("사마라", 4) == []
  expect ranges(word_screen_of(["마라* 죽*"]).hidden("마라가 죽었다", 4)) == "0..19"
  expect word_screen_of(["마라 dies"]).hidden(each("마라 diesel", "마라가 dies"), 4) == []
  expect ranges(word_screen_of(["007작전", "마라2"]).hidden("007작전은 마라22", 4)) == "0..12"
}

test "a spelling that README.md says is missed is only hidden once it's listed" {
  (phrase, written) = each(
    ("Mara drowns", "Mara <i>drowns</i>"),
    ("Mara's father", "Mara&#39;s father"),
    ("Mara's father", "Maras father"),
    ("Mara drowns", "#MaraDrowns"),
    ("Mara drowns", "Mara drowns¹"),
    ("Mara", "Ｍａｒａ"),
    ("ハリー", "ﾊﾘｰ"),
    ("Mara", "𝐌𝐚𝐫𝐚"),
    ("\u{639}\u{644}\u{64a}", "\u{639}\u{644}\u{6cc}"),
    ("\u{110}uc", "\u{d0}uc"),
    ("Ruotta", "Ruoŧŧa"),
    ("Mara's father", "Mara\u{2b9}s father"),
    ("Mara's father", "Mara\u{2bd}s father"),
    ("Mara's father", "Mara\u{a78c}s father"),
    ("Harry", "Harry가"),
    ("Harry", "Harry〆"),
    ("Harry", "Harry〱"),
    ("Harry", "〵Harry"),
  )

  expect word_screen_of([phrase]).hidden(written, 4) == []
  expect word_screen_of([phrase, written]).hidden(written, 4).size == 1
}

test "only the later chapters are hidden, and every reader has the same candidates" {
  screen = WordScreen.new([
    Phrase { text: "the twin", chapter: 3 },
    Phrase { text: "twin kill*", chapter: 9 },
    Phrase { text: "kills Mara", chapter: 7 },
  ])

  (reached, expected) = each((2, "0..21"), (3, "4..21"), (7, "4..16"), (9, ""))
  search = screen.search("The twin—kills Mara", reached)
  expect ranges(search.hidden) == expected
  expect search.candidates == 3
}

test "a word and its stem each keep their own chapter" {
  screen =
    WordScreen.new([Phrase { text: "poison", chapter: 9 }, Phrase { text: "poison*", chapter: 5 }])

  (reached, expected) = each((4, "0..6 7..15"), (5, "0..6"), (9, ""))
  search = screen.search("poison poisoned", reached)
  expect ranges(search.hidden) == expected
  expect search.candidates == 2
}

test "any number can be a chapter, and the same words are hidden until their last" {
  screen = WordScreen.new([
    Phrase { text: "first", chapter: Int.min_value() },
    Phrase { text: "the heir", chapter: -2 },
    Phrase { text: "The-Héir!", chapter: Int.max_value() },
    Phrase { text: "the heir", chapter: 5 },
  ])

  text = "the first, the heir"
  expect ranges(screen.hidden(text, each(Int.min_value(), 5, Int.max_value() - 1))) == "11..19"
  expect screen.hidden(text, Int.max_value()) == []
}

test "there's nothing to hide without phrases or text" {
  expect word_screen_of([]).search("some text", 4) == Search { hidden: [], candidates: 0 }
  expect word_screen_of(["a*"]).search("", 4) == Search { hidden: [], candidates: 0 }
}

test "any number of separators can come between two words" {
  screen = word_screen_of(["Mara drowns"])
  text = "Mara{" ".repeat(2_000_000)}drowns"
  expect ranges(screen.hidden(text, 4)) == "0..2000010"
  expect screen.hidden("x{text}", 4) == []
  expect screen.hidden("{text}x", 4) == []
}
