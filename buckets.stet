// Groups phrases into buckets by their first three letters, and says which ones could start at a
// position in a text.
//
// A letter here is the low five bits of a byte. That ignores ASCII capitals at no cost, and it only
// adds false candidates, since each one is compared in full afterward.
//
// Three letters alone would rule out too little, because a few hundred phrases start with most of
// the common ones. So a bucket also has 32 marks. The next four letters hash to one of them, and
// a position is only a candidate if a phrase in its bucket has set that mark.

import ./letter_case

// How many bytes are read at a position.
pub const window_size = 8

const bucket_letters = 3
const marked_letters = 7
const bucket_bits = 13
const bucket_count = 1 << bucket_bits
const marks_per_bucket = 32

const letter_bits: u64 = 0x1f1f_1f1f_1f1f_1f1f
const hash_multiplier: u32 = 0x9e37_79b1

type BucketNumber = Int where 0 <= it < bucket_count
type Mark = Int where 0 <= it < marks_per_bucket

// One way that a phrase can begin. `mask` selects the letters of a window that the phrase covers.
type Opening { letters: u64, mask: u64, phrase: Size }

// A phrase that's too short to have a mark of its own sets them all, and is kept in `short`.
type Bucket { short: List<Opening> = [], by_mark: List<List<Opening>> }

pub type Buckets {
  marks: List<u32>,  // A bit for each mark that's set. It's kept apart so that it stays in cache.
  buckets: List<Bucket?>,
} where marks.size == bucket_count and buckets.size == bucket_count

pub fn Buckets.new() -> Buckets {
  Buckets { marks: List.filled(bucket_count, u32(0)), buckets: List.filled(bucket_count, none) }
}

// Adds a phrase's text, under the number that `each_phrase` will give back.
pub fn Buckets.add(edit self, phrase: Size, text: Str) {
  require text.size > 0

  size = min(text.size, window_size)
  mask = letter_bits >> (8 * (window_size - size))
  windows = letter_case.openings(text, size).map(bytes => bytes.load_le64_padded() & mask)
  for letters in Set.of(windows) { @add_opening(Opening { letters, mask, phrase }, size) }
}

fn Buckets.add_opening(edit self, opening: Opening, size: Size) {
  for number in buckets_for(opening.letters, size) {
    if @buckets[number] is none {
      @buckets[number] = Bucket { by_mark: List.filled(marks_per_bucket, []) }
    }

    edit bucket = @buckets[number] else panic("the bucket was just made")
    if size < marked_letters {
      bucket.short.push(opening)
      @marks[number] = u32.max_value()
    } else {
      mark = mark_of(u32.wrap(opening.letters >> (8 * bucket_letters)))
      bucket.by_mark[mark].push(opening)
      @marks[number] |= u32(1) << mark
    }
  }
}

// A phrase of one or two letters belongs in the bucket for each way that the text could go on.
fn buckets_for(letters: u64, size: Size) -> Set<BucketNumber> {
  var starts: List<u32> = [u32.wrap(letters)]
  for missing in size..bucket_letters {
    starts =
      starts.flat_map(start => List.filled_by(32, next => start | u32(next << (8 * missing))))
  }

  Set.of(starts.map(bucket_of))
}

// Hashes the first three of four bytes.
inline fn bucket_of(bytes: u32) -> BucketNumber {
  ((bytes & 0x1f_1f1f) *% hash_multiplier) >> (32 - bucket_bits)
}

// Hashes the four bytes that come after those.
inline fn mark_of(bytes: u32) -> Mark { ((bytes & 0x1f1f_1f1f) *% hash_multiplier) >> 27 }

// Returns whether the position where this window was read needs a closer look.
pub fn Buckets.is_candidate(self, window: u64) -> Bool {
  mark = mark_of(u32.wrap(window >> (8 * bucket_letters)))
  ((@marks[bucket_of(u32.wrap(window))] >> mark) & 1) == 1
}

// Visits each phrase whose opening agrees with the window.
pub fn Buckets.each_phrase(self, window: u64, visit: fn(Size)) {
  bucket = @buckets[bucket_of(u32.wrap(window))] else return
  mark = mark_of(u32.wrap(window >> (8 * bucket_letters)))
  for opening in bucket.by_mark[mark] {
    if (window & opening.mask) == opening.letters { visit(opening.phrase) }
  }

  for opening in bucket.short {
    if (window & opening.mask) == opening.letters { visit(opening.phrase) }
  }
}

// Returns the bytes at a position, with zeros for any that are past the end of the text.
pub fn window_at(text: [u8], at: Size) -> u64 {
  require at <= text.size

  text.le64(at) else text[at..].load_le64_padded()
}
