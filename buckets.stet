// Groups phrases into buckets by their first three letters, and says which ones could start at a
// position in a text.
//
// A letter here is the low five bits of a byte. That ignores ASCII capitals at no cost, and it only
// adds false candidates, since each one is compared in full afterward.
//
// Three letters alone would rule out too little, because a few hundred phrases start with most of
// the common ones. So a bucket also has 32 marks. The next four letters hash to one of them, and
// a position is only a candidate if a phrase in its bucket has set that mark.

import cpu/simd
import ./letter_case

// How many bytes are read at a position.
const window_size = 8

const bucket_letters = 3
const marked_letters = 7
const bucket_bits = 13
const bucket_count = 1 << bucket_bits
const marks_per_bucket = 32

// A block is the positions that are screened together, and a batch is the blocks that are screened
// before any of their candidates is looked at.
const block_size = 32
const block_reach = block_size + window_size
const blocks_per_batch = 128
const batch_size = blocks_per_batch * block_size

const hash_multiplier: u32 = 0x9e37_79b1

type BucketNumber = Int where 0 <= it < bucket_count
type Mark = Int where 0 <= it < marks_per_bucket

// The phrases in a bucket begin alike, and often with a whole name. So they're told apart by their
// endings: the window at `offset` has to equal `ending` in the bits that `mask` selects.
type Entry { phrase: Size, offset: Size, ending: u64, mask: u64 }

// A phrase that's too short to have a mark of its own sets them all, and is kept in `short`.
type Bucket { short: List<Entry> = [], by_mark: List<List<Entry>> }

// Bit k of `candidates` is set if position `start + k` is one.
type Block { start: Size, candidates: u32 }

pub type Buckets {
  marks: List<u32>,  // A bit for each mark that's set. It's kept apart so that it stays in cache.
  buckets: List<Bucket?>,
} where marks.size == bucket_count and buckets.size == bucket_count

pub fn Buckets.new() -> Buckets {
  Buckets { marks: List.filled(bucket_count, u32(0)), buckets: List.filled(bucket_count, none) }
}

// Adds a phrase's text, under the number that `each_phrase` will give back.
pub fn Buckets.add(edit self, phrase: Size, text: Str) {
  require text.size > 0

  offset = max(text.size - window_size, 0)
  mask = window_at(letter_case.fixed_bits(text), offset)
  entry = Entry { phrase, offset, ending: window_at(text, offset) & mask, mask }

  var places = Set<(BucketNumber, Mark?)>()
  for opening in letter_case.openings(text, marked_letters) {
    mark = if opening.size == marked_letters {
      mark_of(opening.load_le32(bucket_letters))
    } else {
      none
    }

    for number in buckets_for(opening) { places.add((number, mark)) }
  }

  for (number, mark) in places { @add_entry(entry, number, mark) }
}

fn Buckets.add_entry(edit self, entry: Entry, number: BucketNumber, own_mark: Mark?) {
  if @buckets[number] is none {
    @buckets[number] = Bucket { by_mark: List.filled(marks_per_bucket, []) }
  }

  edit bucket = @buckets[number] else panic("the bucket was just made")
  if own_mark is some(mark) {
    bucket.by_mark[mark].push(entry)
    @marks[number] |= u32(1) << mark
  } else {
    bucket.short.push(entry)
    @marks[number] = u32.max_value()
  }
}

// A phrase of one or two letters belongs in the bucket for each way that the text could go on.
fn buckets_for(opening: [u8]) -> List<BucketNumber> {
  var starts: List<u32> = [u32.wrap(window_at(opening, 0))]
  for missing in opening.size..bucket_letters {
    starts =
      starts.flat_map(start => List.filled_by(32, next => start | u32(next << (8 * missing))))
  }

  starts.map(bucket_of)
}

// Hashes the first three of four bytes.
inline fn bucket_of(bytes: u32) -> BucketNumber {
  ((bytes & 0x1f_1f1f) *% hash_multiplier) >> (32 - bucket_bits)
}

// Hashes the four bytes that come after those.
inline fn mark_of(bytes: u32) -> Mark { ((bytes & 0x1f1f_1f1f) *% hash_multiplier) >> 27 }

// Visits each position in the text that needs a closer look, in order.
pub fn Buckets.each_candidate(self, text: [u8], visit: fn(Size)) {
  var blocks = [Block { start: 0, candidates: 0 }; blocks_per_batch]
  for start in 0..text.size by batch_size {
    count = screen_batch(@marks, text, start, edit blocks)
    for block in blocks[..count] {
      var left = block.candidates
      while left != 0 {
        visit(block.start + left.trailing_zeros())
        left &= left - 1
      }
    }
  }
}

// Puts the batch's blocks that have candidates at the front of `blocks`, and returns their count.
simd fn screen_batch(marks: [u32], text: [u8], start: Size, edit blocks: [Block]) -> Size {
  require marks.size == bucket_count, start <= text.size, blocks.size == blocks_per_batch

  simd.enable_gathers()
  var count: Size = 0
  for at in start..min(start + batch_size, text.size) by block_size {
    candidates = if at + block_reach <= text.size {
      screen_block(marks, text, at)
    } else {
      screen_last_block(marks, text[at..])
    }

    // An `if` here would be hard to predict, and each wrong guess would stall the next gathers.
    blocks[count] = Block { start: at, candidates }
    count += Int(candidates != 0)
  }

  count
}

// Returns a bit for each of the 32 positions from `at`, which is set for a candidate.
//
// A vector has eight lanes of four bytes, so one load reads the start of every fourth position.
// Four phases, each a byte further on, cover the block without shuffling any bytes.
inline fn screen_block(marks: [u32], text: [u8], at: Size) -> u32 {
  require marks.size == bucket_count, at + block_reach <= text.size

  var hits = [u32(0); 8]
  for phase in 0..4 {
    var bucket = [u32(0); 8], mark = [u32(0); 8], set = [u32(0); 8]
    for k in 0..8 {
      bucket[k] = u32(bucket_of(text.load_le32(at + phase + 4 * k)))
    }

    for k in 0..8 {
      mark[k] = u32(mark_of(text.load_le32(at + phase + bucket_letters + 4 * k)))
    }

    for k in 0..8 { set[k] = marks[bucket[k]] }
    for k in 0..8 { hits[k] |= ((set[k] >> mark[k]) & 1) << phase }
  }

  var found: u32 = 0
  for k in 0..8 { found |= hits[k] <<% (4 * k) }
  found
}

// Screens a block whose windows would run past the end of the text, by padding a copy with zeros.
inline fn screen_last_block(marks: [u32], rest: [u8]) -> u32 {
  require marks.size == bucket_count, 0 < rest.size < block_reach

  var padded = [u8(0); block_reach]
  padded[..rest.size].copy_from(rest)
  screen_block(marks, padded, 0) & (u32.max_value() >> max(block_size - rest.size, 0))
}

// Visits each phrase that might start at this position, going by how it begins and ends.
pub fn Buckets.each_phrase(self, text: [u8], at: Size, visit: fn(Size)) {
  window = window_at(text, at)
  bucket = @buckets[bucket_of(u32.wrap(window))] else return
  mark = mark_of(u32.wrap(window >> (8 * bucket_letters)))
  for entry in bucket.by_mark[mark] {
    if entry.ending_fits(text, at) { visit(entry.phrase) }
  }

  for entry in bucket.short {
    if entry.ending_fits(text, at) { visit(entry.phrase) }
  }
}

inline fn Entry.ending_fits(self, text: [u8], at: Size) -> Bool {
  (window_at(text, at + @offset) & @mask) == @ending
}

// Returns the bytes at a position, with zeros for any that are past the end of the text.
inline fn window_at(text: [u8], at: Int) -> u64 {
  text.le64(at) else text[min(at, text.size)..].load_le64_padded()
}
