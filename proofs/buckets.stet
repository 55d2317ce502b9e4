part of buckets

spec fn letter_at(text: [u8], at: Int) -> u32 { u32((text.get(at) else 0) & letter_bits) }

// The bucket of a text's first `count` letters, with zeros for the others.
spec fn bucket_of(text: [u8], count: Int) -> u32 {
  first = if count > 0 { letter_at(text, 0) } else { 0 }
  second = if count > 1 { letter_at(text, 1) } else { 0 }
  third = if count > 2 { letter_at(text, 2) } else { 0 }
  first | (second <<% 8) | (third <<% 16)
}

proof fn one_more_letter(text: [u8], place: Int) {
  require 0 <= place < bucket_letters
  claim letter_at(text, place) < letter_count
  claim bucket_of(text, place + 1)
    == (bucket_of(text, place) | u32(Int(letter_at(text, place)) << (8 * place)))
}

spec fn Entry.size(self) -> Int { @end - @start }

spec fn Entry.is_for(self, member: Member, texts: [u8]) -> Bool {
  @chapter == member.chapter
    and @start <= @end <= texts.size
    and texts[@start..@end] == member.text.bytes
}

spec fn are_in_order(entries: [Entry]) -> Bool {
  every j in 0..entries.size {
    every i in 0..j { entries[i].size() >= entries[j].size() }
  }
}

spec fn are_members(entries: [Entry], texts: [u8], members: [Member]) -> Bool {
  every entry in entries {
    any member in members { entry.is_for(member, texts) }
  }
}

spec fn has_entry(entries: [Entry], texts: [u8], member: Member, key: u64) -> Bool {
  any entry in entries { entry.key == key and entry.is_for(member, texts) }
}

// Whatever way a text writes this phrase, each of its marks gives a key that's among the entries.
spec fn has_keys(entries: [Entry], member: Member) -> Bool {
  every text: List<u8> {
    every mark in member.marks {
      if has_every_form() and starts_like(text, member.text) {
        any entry in entries { entry.key == key_of(bucket_of(text, bucket_letters), mark) }
      }
    }
  }
}

spec fn has_entries(entries: [Entry], texts: [u8], member: Member) -> Bool {
  every text: List<u8> {
    every mark in member.marks {
      if has_every_form() and starts_like(text, member.text) {
        has_entry(entries, texts, member, key_of(bucket_of(text, bucket_letters), mark))
      }
    }
  }
}

spec fn is_filed(index: Index<Entry>, texts: [u8], member: Member, mark: Mark) -> Bool {
  every text: List<u8> {
    key = key_of(bucket_of(text, bucket_letters), mark)
    if has_every_form() and starts_like(text, member.text) {
      has_entry(index.items_near(key), texts, member, key)
    }
  }
}

proof fn entries_stay(entries: [Entry], added: [Entry], texts: [u8], more: [u8], member: Member) {
  require has_entries(entries, texts, member)
  claim has_entries(entries + added, texts + more, member)
}

proof fn entries_are_added(entries: [Entry], added: [Entry], texts: [u8], member: Member) {
  require has_keys(added, member), every entry in added { entry.is_for(member, texts) }
  claim has_entries(entries + added, texts, member)
}

proof fn filter_keeps_order(entries: [Entry], keep: fn(Entry) -> Bool) {
  require are_in_order(entries)
  claim are_in_order(entries.filter(keep))

  if entries.last() is some(last) {
    earlier = entries[..entries.size - 1]
    filter_keeps_order(earlier, keep)
  }
}
