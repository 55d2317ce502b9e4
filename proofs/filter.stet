part of filter

// A block can start at this byte, and `matched` has a bit for each print in the block before it.
spec fn Filter.can_resume(self, text: [u8], at: Int, matched: u64) -> Bool {
  at % (block_size * @stride) == 0 and every k in 0..block_size {
    if @has_print_at(text, at - (block_size - k) * @stride) { has_bit(matched, k) }
  }
}

// The mask has a bit for each candidate in the block at this byte.
spec fn Filter.has_all_from(self, text: [u8], at: Int, mask: u64) -> Bool {
  every k in 0..block_size {
    if @is_candidate(text, at + k * @stride) { has_bit(mask, k) }
  }
}

spec fn are_rows(rows: Rows, text: [u8], at: Int, stride: Stride) -> Bool {
  every j in 0..cue_size {
    every k in 0..block_size {
      (rows[j][k] & letter_bits) == letter_at(text, at + (j + k) * stride, stride)
    }
  }
}

spec fn are_rows_of_bytes(rows: Rows, text: [u8]) -> Bool {
  every j in 0..cue_size {
    every k in 0..block_size { rows[j][k] == (text.get(j + k) else 0) }
  }
}

spec fn letter_of_pair(first: u8, second: u8) -> u8 {
  if first >= first_lead_byte { second } else { first }
}

spec fn are_letters(letters: [u8; block_size], text: [u8], at: Int) -> Bool {
  every k in 0..block_size { (letters[k] & letter_bits) == letter_at(text, at + 2 * k, 2) }
}

proof fn rows_are_windows(rows: Rows, text: [u8], at: Int, stride: Stride) {
  require are_rows(rows, text, at, stride)
  claim are_shifted(rows)
  claim every k in 0..block_size {
    window_in(rows, k) == window_of(text, at + k * stride, stride)
  } by {
    windows.same_letters(window_in(rows, k), window_of(text, at + k * stride, stride))
  }
}

proof fn prints_are_remembered(filter: Filter, text: [u8], at: Int, matched: u64) {
  spec stride = filter.stride

  require at >= 0, at % (block_size * stride) == 0
  require every k in 0..block_size {
    has_bit(matched, k) == filter.prints.matches(window_of(text, at + k * stride, stride), k % 4)
  }

  claim every k in 0..block_size {
    has_bit(matched, k) == filter.has_print_at(text, at + k * stride)
  }

  claim filter.can_resume(text, at + block_size * stride, matched) by { cases stride }
}

// Between `from` and `to`, both in the block at `start`, the mask has no bit and so no candidate.
proof fn none_without_bits(filter: Filter, text: [u8], start: Int, from: Int, to: Int) {
  spec stride = filter.stride

  require start % stride == 0, start <= from, to <= start + block_size * stride
  require every k in 0..block_size {
    if from <= start + k * stride < to { not filter.is_candidate(text, start + k * stride) }
  }

  claim filter.has_none_in(text, from, to)

  prove every at in from..to { not filter.is_candidate(text, at) } by {
    prove at == start + (at - start) / stride * stride
    prove 0 <= (at - start) / stride < block_size
  }
}

proof fn block_is_screened(
  filter: Filter,
  text: [u8],
  from: Int,
  next: Size,
  candidates: u64,
  matched: u64,
) {
  spec start = next - block_size * filter.stride

  require from <= start, filter.has_none_in(text, from, start)
  require filter.has_all_from(text, start, candidates), filter.can_resume(text, next, matched)

  claim if candidates == 0 {
    filter.has_none_in(text, from, next)
  } else {
    filter.resumes_at(Block { next, candidates, matched }, text, from)
  }

  if candidates == 0 { none_without_bits(filter, text, start, start, next) }
}

proof fn first_is_taken(filter: Filter, text: [u8], whole: Block, rest: Block, from: Int, at: Int) {
  spec first = masks.first_set_bit(whole.candidates)
  spec start = whole.next - block_size * filter.stride

  require not whole.is_empty(), filter.resumes_at(whole, text, from)
  require at == start + first * filter.stride
  require rest == Block { ..whole, candidates: masks.clear_first_set_bit(whole.candidates) }

  claim from <= at < whole.next, filter.has_none_in(text, from, at)
  claim if rest.is_empty() {
    filter.has_none_in(text, at + 1, rest.next)
  } else {
    filter.resumes_at(rest, text, at + 1)
  }

  prove start % filter.stride == 0

  none_without_bits(filter, text, start, max(from, start), at)
  if rest.is_empty() { none_without_bits(filter, text, start, at + 1, rest.next) }
}

pub proof fn sign_makes_candidate(filter: Filter, sign: prints.Sign, text: [u8], at: Int) {
  spec stride = filter.stride
  spec earlier = at - pair_gap * stride

  require filter.prints.looks_for(sign),
    0 <= at < text.size,
    at % stride == 0,
    sign.phase == at / stride % 4
  require sign.cue.fits(window_of(text, at, stride))
  require if sign.partner is some(partner) {
    earlier >= 0 and partner.fits(window_of(text, earlier, stride))
  }

  claim filter.is_candidate(text, at)

  prints.sign_matches(
    filter.prints,
    sign,
    window_of(text, at, stride),
    window_of(text, earlier, stride),
  )
}

// Cutting the text off `cue_reach` bytes past `end` changes no candidate before `end`.
pub proof fn reach_is_enough(filter: Filter, text: [u8], end: Size) {
  spec screened = text[..min(end + cue_reach, text.size)]
  claim every at in 0..end {
    filter.is_candidate(screened, at) == filter.is_candidate(text, at)
  } by {
    partner = at - pair_gap * filter.stride
    if partner >= 0 { window_is_whole(text, screened.size, partner, filter.stride) }
  }
}

proof fn window_is_whole(text: [u8], size: Int, at: Int, stride: Stride) {
  require 0 <= at, 0 <= size <= text.size, size == text.size or at + cue_size * stride <= size
  claim window_of(text[..size], at, stride) == window_of(text, at, stride)
}
