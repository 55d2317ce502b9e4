// Invents books for timing: plot phrases, and comments whose words follow Zipf's law.

import random
import spoilers { Phrase }
import unicode

const phrase_count = 500
const chapter_count = 40
const vocabulary_size = 8000

// A plot phrase ends with a word that's rarer than this, or it would be in most comments by chance.
const rare_rank = 400

// Each field lists its items with spaces between, and the most frequent first. The rest of the
// vocabulary is made of syllables and endings.
pub type Language {
  common: Text,
  names: Text,
  openers: Text,
  plot_words: Text,
  syllables: Text,
  endings: Text,
}

pub const english = Language {
  common: """
    the and of to a I in it was that is he she this her but for with as his not so book on you
    have be at had they my just all like about when one what me are from how really think were
    there if an or more read would by who story out him been their up no chapter much because
    very end did do into some time than them then could first know love even only character way
    good well felt too still after which other see back never thought people life made little
    """,
  names: """
    Mara Tobias Élodie Elizabeth Voss Wren Ignatius Okafor Juniper Soren Cuthbert Noor Felix Tom
    Perpetua Zofia Rafael Gideon Yusuf Henrietta
    """,
  openers: "the the the the the a her his",
  plot_words: "spy axe twin duel fraud ghost poison affair arsenic amnesia betrayal pregnant",
  syllables: """
    re in con de ter ar en st al an or com pro ma ti per ra ex es la ver ca lo di be ri ne tra mo
    se for un pa le mi po ha wa sta li to so fi ch sp ow ea gr bl ou sh th ck ur vi ga bu wi um
    """,
  endings: "e s ed ing t er n d y ly r l tion es ent k m ness",
}

pub const russian = Language {
  common: """
    и в не на я что он с а как это она но по его к все у из за так то о же мне книга от бы для
    было её ты был очень когда только если они уже или ещё меня нет даже вот глава ну может
    быть есть чтобы себя тут потом просто время была где там теперь почему конец герой жизнь
    """,
  names: """
    Анна Пётр Наташа Раскольников Иван Соня Дмитрий Ольга Алёша Вера Базаров Лиза Андрей Маргарита
    Фёдор Катя Борис Татьяна Лев Настя
    """,
  openers: "в на он она его это не",
  plot_words: "суд яды гроб труп шпион дуэль убийца измена двойник призрак самосуд близнецы",
  syllables: """
    по ст но на ра ко ро ни про то ва ре ли ка за го во те ле ло ве до пре ме со да ти ри мо де
    та ла об от вы бо ми се пи жи че ду ку ру сл зн бе чи ше ще хо лю ря уб цы лё
    """,
  endings: "а и е ть л ет ла о ой ый ом ся ов у ая ие ого ми",
}

pub const korean = Language {
  common: """
    이 그 책 정말 너무 저는 그리고 하지만 것 수 더 잘 안 왜 좀 다 진짜 마지막 이야기 작가가 주인공이 결말이 있다
    없다 같아요 읽고 읽었는데 생각 장면이 사람 때 다시 처음 그냥 많이 근데 ㅠㅠ ㅋㅋ
    """,
  names: "마라 볼드모트 해리 민준 서연 지우 도윤 하은 덤블도어 수아 예준 지호 은서 헤르미온느 태양 소라",
  openers: "그 그녀의 그의 이 결국 사실",
  plot_words: "독 범인 유령 결투 배신 간첩 쌍둥이 살인자 기억상실 출생의비밀",
  syllables: """
    사 이 정 기 자 지 대 시 수 인 상 전 부 주 동 장 소 성 구 경 제 일 공 신 조 보 관 화 생 연 학 문 우 미 계 원
    선 개 무 마 비 중 실 행 발 물 심 결 명 감 죽 별 꿈 길
    """,
  endings: "이 가 은 는 을 를 에 의 다 도 로 고 에서 한다 했다 하는 입니다 네요",
}

const emoji: List<Text> = ["😭", "⭐", "❤️", "📚", "👍🏽", "🤯", "👩‍🚒", "🇫🇷", "café", "naïve", "—"]

pub data Book { phrases: List<Phrase>, comments: List<Text>, discussion: Text }

// `draws` holds each word's rank as many times as the word is frequent.
type Writer { rng: random.Rng, words: List<Text>, draws: List<u16>, names: List<Text> }

// Returns a book with at least `size` bytes of comments.
pub fn invent(language: Language, seed: Int, size: Int) -> Book {
  var writer = Writer.new(language, seed)
  phrases = writer.plot_phrases(language)
  var comments = List<Text>(), discussion = ""
  discussion.reserve(size + 4000)
  var comment = ""
  while discussion.size < size {
    writer.write_comment(edit comment, phrases)
    comments.push(copy comment)
    discussion.add("{comment}\n")
  }

  Book { phrases, comments, discussion }
}

// Puts a star after every word of each phrase.
pub fn starred(phrases: [Phrase]) -> List<Phrase> {
  phrases.map(each => Phrase { ..each, text: each.text.replace(" ", "* ") + "*" })
}

fn words_of(items: Str) -> List<Text> { items.words().map(word => copy word) }

fn Writer.new(language: Language, seed: Int) -> Writer {
  var rng = random.new(seed), words = Set.of(words_of(language.common))
  syllables = words_of(language.syllables)
  endings = words_of(language.endings)
  while words.size < vocabulary_size {
    stem = List.filled_by(rng.between(1, 3), _ => copy favor_first(edit rng, syllables)).join("")
    words.add(stem + favor_first(edit rng, endings))
  }

  var draws = List<u16>(), names = words_of(language.names)
  for rank in 0..vocabulary_size { draws.grow_by(40_000 / (rank + 2), u16(rank)) }
  rng.shuffle(edit names)
  Writer { rng, words: words.keys(), draws, names }
}

fn favor_first(edit rng: random.Rng, choices: [Text]) -> Str {
  choices[rng.below(rng.between(1, choices.size))]
}

fn Writer.word(edit self) -> Text { copy @words[@draws[@rng.below(@draws.size)]] }

// Leaves out the words that begin others, since a phrase would match those too.
fn Writer.rare_word(edit self) -> Text {
  loop {
    word = @words[@rng.between(rare_rank, vocabulary_size - 1)]
    if @words.count(other => other.starts_with(word)) == 1 { return word }
  }
}

fn Writer.plot_phrases(edit self, language: Language) -> List<Phrase> {
  openers = words_of(language.openers)
  var texts = words_of(language.plot_words)
  while texts.size < phrase_count {
    var text = match @rng.below(10) {
      0..=3 => copy favor_first(edit @rng, @names)
      4..=6 => copy openers[@rng.below(openers.size)]
      else => @word()
    }

    for _ in 0..@rng.below(4) { text.add(" {@word()}") }
    texts.push("{text} {@rare_word()}")
  }

  @rng.shuffle(edit texts)
  List.filled_by(texts.size, i => Phrase { text: texts[i], chapter: 1 + i % chapter_count })
}

// Writes 30 to 2,000 bytes, and typically 300. One comment in ten is given a plot phrase.
fn Writer.write_comment(edit self, edit comment: Text, phrases: [Phrase]) {
  spread = (@rng.float() + @rng.float() + @rng.float() - 1.5) * 1.5
  size = (290.0 * spread.exp()).to_int_clamped(30, 1900)
  var spoiler_at = if @rng.below(10) == 0 { @rng.below(size) } else { Int.max_value() }
  comment.clear()
  while comment.size < size {
    word = @word()
    comment.add(unicode.upper(word.first_chars(1)) + word[word.first_chars(1).size..])
    for _ in 0..@rng.between(3, 20) {
      if comment.size >= size { break }
      comment.add(" {@next_words()}")
      if comment.size >= spoiler_at {
        comment.add(" {phrases[@rng.below(phrases.size)].text}")
        spoiler_at = Int.max_value()
      }
    }

    comment.add(". ")
  }
}

fn Writer.next_words(edit self) -> Text {
  match @rng.below(200) {
    0..=7 => copy favor_first(edit @rng, @names)
    8 => "{favor_first(edit @rng, @names)}’s"
    9 => "“{@word()} {@word()}”"
    10 => copy emoji[@rng.below(emoji.size)]
    11..=22 => "{@word()},"
    else => @word()
  }
}
