// Groups phrases into buckets by their first three letters, and confirms a bucket's phrases where
// the sieve says that one might start.
//
// A letter here is the low five bits of a byte, which ignores ASCII capitals at no cost.

import ./index { Index }
import ./letter_case
import ./sieve { Mark }

const bucket_letters = 3
const bucket_bits: u32 = 0x1f_1f1f

// A phrase is the bytes of `texts` from `start` up to `end`.
type Entry { key: u64, chapter: Int, start: Size, end: Size }

pub type Buckets { texts: Text, entries: Index<Entry> }

// A phrase, and the marks that the sieve may announce it by.
pub data Member { text: Str, chapter: Int, marks: [Mark] }

pub fn Buckets.new(members: [Member]) -> Buckets {
  var texts = "", entries = List<Entry>()

  // The longest come first, so that a search can stop at its first match.
  for member in members.sorted_by(member => -member.text.size) {
    start = texts.size
    texts.add(member.text)
    for bucket in buckets_for(member.text) {
      for mark in member.marks {
        key = key_of(bucket, mark)
        entries.push(Entry { key, chapter: member.chapter, start, end: texts.size })
      }
    }
  }

  texts.shrink_to_fit()
  Buckets { texts, entries: Index.new(entries, entry => entry.key) }
}

// Capitals beyond ASCII can put a phrase in several buckets. One of one or two letters belongs in
// the bucket for each way that the text could go on.
fn buckets_for(phrase: Str) -> List<u32> {
  var buckets = letter_case.openings(phrase, bucket_letters).map(opening => bucket_at(opening, 0))
  buckets.sort()
  buckets.dedup()
  for missing in phrase.size..bucket_letters {
    buckets = buckets.flat_map(start => {
      List.filled_by(32, next => start | u32(next << (8 * missing)))
    })
  }

  buckets
}

inline fn bucket_at(text: [u8], at: Size) -> u32 {
  (text.le32(at) else u32.wrap(text[at..].load_le64_padded())) & bucket_bits
}

// A hundred phrases may open with "the", so a bucket's phrases are filed by their marks.
inline fn key_of(bucket: u32, mark: Mark) -> u64 { (u64(mark) << 32) | u64(bucket) }

// Returns the size of the longest phrase from a chapter after `reached` that has this mark and
// starts at `at`, or 0 if there's none.
pub fn Buckets.longest_spoiler(self, text: Str, at: Size, mark: Mark, reached: Int) -> Size {
  key = key_of(bucket_at(text, at), mark)
  for entry in @entries.near(key) {
    if entry.key == key and entry.chapter > reached {
      phrase = @texts[entry.start..entry.end]
      if letter_case.is_at(phrase, text, at) { return phrase.size }
    }
  }

  0
}
