// An invented novel, The Salt Lantern, and an invented book club that won't stop talking about it.

import random
import spoilers { Phrase }

pub const chapter_count = 40

const phrase_count = 500

// The club names these people all the time, so most of what starts like a spoiler isn't one.
const people = list_of("""
  Mara, Tobias, Élodie, Captain Voss, Aunt Wren, Ignatius, Doctor Okafor, Juniper, Soren, Lady Ash,
  Brother Cuthbert, Noor, Felix, Old Hob, Perpetua, Zofia, Rafael, Gideon, Yusuf, Henrietta, Quill,
  the ferryman, the widow, the harbormaster, the twins, the cook, the bishop, the stranger
  """)

const twists = list_of("""
  drowns, is the heir, forged the will, burns the archive, was dead all along, poisons the well,
  betrays the crew, fakes the shipwreck, wrote the letters, marries the mayor, is a spy, goes blind,
  put out the lantern, confesses, sold the island, never left the tower, hid the body, survives,
  stole the map, is her real father, opens the floodgates, loses the duel, returns in disguise
  """)

const secrets = list_of("""
  arsenic, mutiny, second grave, false bottom, switched at birth, empty coffin, secret tunnel,
  wedding massacre, time loop, hanged, unreliable narrator, ghost ship, amnesia, final sacrifice
  """)

const openers = list_of("""
  I think, Honestly, I love that, Did anyone else notice that, My sister says that, It bothers me that,
  On a second reading it seems that, To be fair, Apparently, We all agreed that, I can’t believe,
  Maybe it’s just me but, The best part is that, For what it’s worth, Someone at the café said
  """)

const remarks = list_of("""
  is so well written, deserves a whole book, talks too much, reminds me of my grandmother,
  has the funniest lines, was hard to like at first, keeps staring at the sea, needs a holiday,
  would be great in a film, never answers a question, feels like a real person, drinks a lot of tea,
  is the heart of the story, wrote something lovely, grew on me, should get more pages
  """)

const topics = list_of("""
  the pacing, the prose, this translation, the audiobook, every chapter, the middle section,
  the dialogue, that opening scene, the map at the front, her first novel, all the weather,
  the setting, our last pick, the paperback cover, most of the humor, the second half
  """)

const opinions = list_of("""
  is gorgeous, drags a little, kept me up until three, could have been shorter, made me cry 😭,
  works better read aloud, is worth the wait, didn’t do much for me, gets better as it goes,
  was the reason I picked it up, takes some getting used to, earns all five stars ⭐
  """)

fn list_of(items: Str) -> List<Text> { items.split(',').map(item => copy item.trim()) }

// Returns the book's plot phrases, spread evenly over its chapters.
pub fn plot_phrases(edit rng: random.Rng) -> List<Phrase> {
  events = people.flat_map(person => twists.map(twist => "{person} {twist}"))
  var texts = secrets + rng.sample(events, phrase_count - secrets.size)
  rng.shuffle(edit texts)
  List.filled_by(texts.size, i => Phrase { text: texts[i], chapter: 1 + i % chapter_count })
}

// Returns at least `size` bytes of comments, one on each line. One sentence in 25 is a spoiler.
pub fn discussion(edit rng: random.Rng, phrases: [Phrase], size: Int) -> Text {
  require phrases.size > 0

  var text = ""
  while text.size < size {
    for _ in 0..rng.between(1, 6) {
      text.add("{pick(edit rng, openers)} {statement(edit rng, phrases)}. ")
    }

    text.push('\n')
  }

  text
}

fn statement(edit rng: random.Rng, phrases: [Phrase]) -> Text {
  match rng.below(100) {
    0..=2 => copy phrases[rng.below(phrases.size)].text
    3 => phrases[rng.below(phrases.size)].text.upper_ascii()
    4..=39 => "{pick(edit rng, people)} {pick(edit rng, remarks)}"
    else => "{pick(edit rng, topics)} {pick(edit rng, opinions)}"
  }
}

fn pick(edit rng: random.Rng, choices: [Text]) -> Text { copy choices[rng.below(choices.size)] }
