// Looks for cues by table lookups that stay in vector registers, as Hyperscan's Teddy does.
//
// A bank has eight groups of cues, and a table for each of a cue's first five letters. Bit g of an
// entry is set if a cue in group g can have that letter there. A position passes if some group
// accepts all five of its letters, though they may come from different cues.

part proofs/banks

import ./cues { Cue }
import ./windows { Rows, block_size, letter_bits, letter_count, letter_in, window_in }

pub const bank_letters = 5
const groups_per_bank = 8

// A table has each letter's entry twice, so that AVX-512 can index it by a byte without masking it.
// That saves about 7% there, though 32 entries would suit AVX2 better.
const table_size = 2 * letter_count

// A bank is full once it would pass this share of positions by mixing its cues' letters. Looking
// into that many costs about as much as running another bank.
const max_mixed_share = 0.002

pub type Bank { pub readonly tables: [[u8; table_size]; bank_letters] }
  claim every place in 0..bank_letters {
    every k in 0..table_size { @tables[place][k] == @tables[place][k % letter_count] }
  }

pub spec fn Bank.passes(self, window: u64) -> Bool {
  opaque
  first_three = @entry(window, 0) & @entry(window, 1) & @entry(window, 2)
  (first_three & @entry(window, 3) & @entry(window, 4)) != 0
}

spec fn Bank.entry(self, window: u64, place: Int) -> u8 {
  require 0 <= place < bank_letters

  @tables[place][letter_in(window, place) & letter_bits]
}

pub spec fn Bank.looks_for(self, cue: Cue) -> Bool {
  every window: u64 {
    if cue.fits(window) { @passes(window) }
  }
}

// For each place in a cue, a bit for each letter that's accepted there.
type LetterSets = [u32; bank_letters]

// `share` is how many positions are expected to pass.
type Group { sets: LetterSets = [0; bank_letters], share: F64 = 0.0 }

// Returns as many banks as the cues need, and at least one. `shares` says how frequent each letter
// is.
pub fn banks_for(cues: [Cue], shares: [F64]) -> List<Bank> {
  claim every cue in cues {
    any bank in result { bank.looks_for(cue) }
  }

  var banks = List<Bank>(), groups = [Group {}; groups_per_bank], mixed_share = 0.0

  // Short cues come first, since they have the most need of a group to themselves.
  sorted = cues.sorted_by(cue => (cue.known.bit_width(), cue.letters.swap_bytes()))
  for i, cue in sorted {
    invariant every earlier in sorted[..i] {
      (any bank in banks { bank.looks_for(earlier) })
        or any g in 0..groups_per_bank { groups[g].has(earlier) }
    }

    alone = Group {}.with_cue(cue, shares)
    joined = groups.map(group => group.joined(alone, shares))
    added = List.filled_by(groups_per_bank, g => joined[g].share - groups[g].share - alone.share)
    best = added.find_min_by(share => share) else panic("a bank has groups")
    mixed_share += max(added[best], 0.0)
    if mixed_share <= max_mixed_share {
      groups[best] = joined[best]
      prove groups[best].has(cue)
    } else {
      banks.push(Bank.new(groups))
      (groups, mixed_share) = ([Group {}; groups_per_bank], 0.0)
      groups[0] = alone
    }
  }

  banks.push(Bank.new(groups))
  banks
}

fn Group.with_cue(self, cue: Cue, shares: [F64]) -> Group {
  claim result.has(cue)

  var sets = @sets
  for place in 0..bank_letters {
    invariant every earlier in 0..place { has_letters(sets[earlier], cue, earlier, letter_count) }

    wanted = cue.letters.le_bytes()[place]
    known = cue.known.le_bytes()[place]
    var set = sets[place]
    for letter in 0..letter_count {
      invariant has_letters(set, cue, place, letter)

      set |= if (u8(letter) & known) == wanted { u32(1) << letter } else { 0 }
    }

    sets[place] = set
  }

  Group.of(sets, shares)
}

fn Group.joined(self, other: Group, shares: [F64]) -> Group {
  claim every cue: Cue {
    if @has(cue) or other.has(cue) { result.has(cue) }
  }

  var sets = @sets
  for place in 0..bank_letters { sets[place] |= other.sets[place] }
  prove every place in 0..bank_letters {
    every k in 0..letter_count {
      has_bit32(sets[place], k) == (has_bit32(@sets[place], k) or has_bit32(other.sets[place], k))
    }
  }

  Group.of(sets, shares)
}

fn Group.of(sets: LetterSets, shares: [F64]) -> Group {
  claim result.sets == sets

  var share = 1.0
  for set in sets {
    if set == u32.max_value() { continue }
    var left = set, sum = 0.0
    while left != 0 {
      sum += shares[left.trailing_zeros()]
      left &= left - 1
    }

    share *= sum
  }

  Group { sets, share }
}

fn Bank.new(groups: [Group; groups_per_bank]) -> Bank {
  claim every cue: Cue {
    every g in 0..groups_per_bank {
      if groups[g].has(cue) { result.looks_for(cue) }
    }
  } by {
    group_is_looked_for(result, groups, g, cue)
  }

  var tables = [[u8(0); table_size]; bank_letters]
  for place in 0..bank_letters { tables[place] = table_for(groups, place) }

  Bank { tables }
}

fn table_for(groups: [Group; groups_per_bank], place: Size) -> [u8; table_size] {
  require place < bank_letters
  claim is_table_for(result, groups, place)

  var table = [u8(0); table_size]
  for letter in 0..letter_count {
    table[letter] = entry_for(groups, place, letter)
    table[letter + letter_count] = table[letter]
  }

  table
}

// Returns a bit for each group that accepts this letter at this place.
fn entry_for(groups: [Group; groups_per_bank], place: Size, letter: Size) -> u8 {
  require place < bank_letters, letter < letter_count
  claim is_entry_for(result, groups, place, letter)

  var entry = u8(0)
  for g in 0..groups_per_bank { entry |= u8((groups[g].sets[place] >> letter) & 1) << g }
  entry
}

// Returns a copy that a vector loop can keep in registers.
pub inline fn Bank.loaded(self) -> Bank {
  claim result == self

  var tables = [[u8(0); table_size]; bank_letters]
  for place in 0..bank_letters {
    for k in 0..table_size { tables[place][k] = @tables[place][k] }
  }

  Bank { tables }
}

// Returns the groups that accept each position of a block.
pub inline fn Bank.accepting(self, rows: Rows) -> [u8; block_size] {
  claim every k in 0..block_size { (result[k] != 0) == @passes(window_in(rows, k)) }

  var groups = [u8(0xff); block_size]
  for place in 0..bank_letters {
    invariant every k in 0..block_size { groups[k] == @groups_up_to(window_in(rows, k), place) }

    var entries = [u8(0); table_size]
    for k in 0..table_size { entries[k] = @tables[place][k] }
    for k in 0..block_size { groups[k] &= entries[rows[place][k] & (table_size - 1)] }
  }

  groups
}
