// Groups phrases into buckets by their first three letters, and confirms a bucket's phrases where
// the sieve says that one might start.
//
// A letter here is the low five bits of a byte, which ignores ASCII capitals at no cost.

part proofs/buckets

import ./index { Index }
import ./letter_case { has_every_form, is_written_at, starts_like }
import ./sieve { Mark }
import ./windows { letter_bits, letter_count, three_letter_bits }

const bucket_letters = 3

// A phrase is the bytes of `texts` from `start` up to `end`.
type Entry { key: u64, chapter: Int, start: Size, end: Size }

pub type Buckets {
  texts: Text,
  entries: Index<Entry>,
  pub readonly members: ProofOnly<List<Member>>,
}
  claim every key: u64 { are_in_order(@entries.items_near(key)) }
  claim every key: u64 { are_members(@entries.items_near(key), @texts, @members) }
  claim every member in @members {
    every mark in member.marks { is_filed(@entries, @texts, member, mark) }
  }

// A phrase, and the marks that the sieve may announce it by.
pub data Member { text: Str, chapter: Int, marks: [Mark] }

pub spec fn Member.is_spoiler_at(self, text: Str, at: Int, reached: Int) -> Bool {
  @chapter > reached and is_written_at(@text, text, at)
}

pub fn Buckets.new(members: [Member]) -> Buckets {
  claim result.members == members

  var texts = "", entries = List<Entry>()

  // The longest come first, so that a search can stop at its first match.
  sorted = members.sorted_by(member => -member.text.size)
  for i, member in sorted {
    invariant are_in_order(entries) and are_members(entries, texts, members)
    invariant every entry in entries {
      every later in sorted[i..] { later.text.size <= entry.size() }
    }

    invariant every earlier in sorted[..i] { has_entries(entries, texts, earlier) }

    spec (old_entries, old_texts) = (entries, texts)
    start = texts.size
    texts.add(member.text)
    added = entries_for(member, start)
    entries.extend(added)
    prove every entry in old_entries {
      every other in members {
        if entry.is_for(other, old_texts) { entry.is_for(other, texts) }
      }
    }

    prove every entry in added { entry.is_for(member, texts) }
    prove every earlier in sorted[..i] { has_entries(entries, texts, earlier) } by {
      entries_stay(old_entries, added, old_texts, member.text, earlier)
    }

    proof entries_are_added(old_entries, added, texts, member)
  }

  texts.shrink_to_fit()
  index = Index.new(entries, entry => entry.key)
  prove every key: u64 {
    every entry in index.items_near(key) { entries.has(entry) }
  }

  prove every entry in entries { index.items_near(entry.key).has(entry) }
  prove every key: u64 { are_in_order(index.items_near(key)) } by {
    filter_keeps_order(entries, entry => index.share_a_slot(entry.key, key))
  }

  prove every member in members { has_entries(entries, texts, member) }
  Buckets { texts, entries: index, members: proof_only(members) }
}

// Returns an entry for each of a phrase's buckets and marks, if its text is stored at `start`.
fn entries_for(member: Member, start: Size) -> List<Entry> {
  claim every entry in result {
    entry.chapter == member.chapter
      and entry.start == start
      and entry.end == start + member.text.size
  }

  claim has_keys(result, member)

  end = start + member.text.size
  buckets_for(member.text).flat_map(bucket => {
    member.marks.map(mark => Entry {
      key: key_of(bucket, mark),
      chapter: member.chapter,
      start,
      end,
    })
  })
}

// Capitals beyond ASCII can put a phrase in several buckets. One of one or two letters belongs in
// the bucket for each way that the text could go on.
fn buckets_for(phrase: Str) -> List<u32> {
  claim every text: List<u8> {
    if has_every_form() and starts_like(text, phrase) {
      result.has(bucket_of(text, bucket_letters))
    }
  }

  openings = letter_case.openings(phrase, bucket_letters)
  var buckets = openings.map(opening => bucket_at(opening, 0))
  spec known = min(phrase.size, bucket_letters)
  prove every text: List<u8> {
    if letter_case.has_opening(openings, text, known) { buckets.has(bucket_of(text, known)) }
  }

  buckets.sort()
  buckets.dedup()
  for missing in min(phrase.size, bucket_letters)..bucket_letters {
    buckets = with_any_letter(buckets, missing)
  }

  buckets
}

fn with_any_letter(buckets: [u32], place: Size) -> List<u32> {
  require place < bucket_letters
  claim every text: List<u8> {
    if buckets.has(bucket_of(text, place)) { result.has(bucket_of(text, place + 1)) }
  }

  longer = buckets.flat_map(
    start => List.filled_by(letter_count, next => start | u32(next << (8 * place)))
  )
  prove every start in buckets {
    every next in 0..letter_count { longer.has(start | u32(next << (8 * place))) }
  }

  prove every text: List<u8> {
    if buckets.has(bucket_of(text, place)) { longer.has(bucket_of(text, place + 1)) }
  } by {
    one_more_letter(text, place)
  }

  longer
}

inline fn bucket_at(text: [u8], at: Size) -> u32 {
  require at <= text.size
  claim result == bucket_of(text[at..], bucket_letters)

  (text.le32(at) else u32.wrap(text[at..].load_le64_padded())) & three_letter_bits
}

// A hundred phrases may open with "the", so a bucket's phrases are filed by their marks.
inline fn key_of(bucket: u32, mark: Mark) -> u64 { (u64(mark) << 32) | u64(bucket) }

// Returns the size of the longest phrase from a chapter after `reached` that has this mark and
// starts at `at`, or 0 if there's none.
pub fn Buckets.longest_spoiler(self, text: Str, at: Size, mark: Mark, reached: Int) -> Size {
  claim result == 0 or any member in @members {
    member.is_spoiler_at(text, at, reached) and member.text.size == result
  }

  claim every member in @members {
    if has_every_form() and member.marks.has(mark) and member.is_spoiler_at(text, at, reached) {
      member.text.size <= result
    }
  }

  key = key_of(bucket_at(text, at), mark)
  near = @entries.near(key)
  prove every member in @members {
    if has_every_form() and member.marks.has(mark) and member.is_spoiler_at(text, at, reached) {
      has_entry(near, @texts, member, key)
    }
  }

  for i, entry in near {
    invariant every earlier in near[..i] {
      every member in @members {
        if earlier.key == key and earlier.is_for(member, @texts) and member.text.size > 0 {
          not member.is_spoiler_at(text, at, reached)
        }
      }
    }

    if entry.key == key and entry.chapter > reached {
      phrase = @texts[entry.start..entry.end]
      if letter_case.is_at(phrase, text, at) { return phrase.size }
    }
  }

  0
}
