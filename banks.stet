// Looks for cues by table lookups that stay in vector registers, as Hyperscan's Teddy does.
//
// A bank has eight groups of cues, and a table for each of a cue's first five letters. Bit g of an
// entry is set if a cue in group g can have that letter there. A position passes if some group
// accepts all five of its letters, though they may come from different cues.

import ./cues { Cue, cue_size, letter_count }

pub const bank_letters = 5
const groups_per_bank = 8

// A table has each letter's entry twice, so that AVX-512 can index it by a byte without masking it.
// That saves about 7% there, though 32 entries would suit AVX2 better.
const table_size = 2 * letter_count

// A bank is full once it would pass this share of positions by mixing its cues' letters. Looking
// into that many costs about as much as running another bank.
const max_mixed_share = 0.002

pub type Bank { pub readonly tables: [[u8; table_size]; bank_letters] }

// For each place in a cue, a bit for each letter that's accepted there.
type LetterSets = [u32; bank_letters]

// `share` is how many positions are expected to pass.
type Group { sets: LetterSets = [0; bank_letters], share: F64 = 0.0 }

// Returns as many banks as the cues need, and at least one. `shares` says how frequent each letter
// is.
pub fn banks_for(cues: [Cue], shares: [F64]) -> List<Bank> {
  var banks = List<Bank>(), groups = [Group {}; groups_per_bank], mixed_share = 0.0

  // Short cues come first, since they have the most need of a group to themselves.
  for cue in cues.sorted_by(cue => (cue.known.bit_width(), cue.letters.swap_bytes())) {
    alone = Group {}.with_cue(cue, shares)
    joined = groups.map(group => group.joined(alone, shares))
    added = List.filled_by(groups_per_bank, g => joined[g].share - groups[g].share - alone.share)
    best = added.find_min_by(share => share) else panic("a bank has groups")
    mixed_share += max(added[best], 0.0)
    if mixed_share <= max_mixed_share {
      groups[best] = joined[best]
    } else {
      banks.push(Bank.new(groups))
      (groups, mixed_share) = ([Group {}; groups_per_bank], 0.0)
      groups[0] = alone
    }
  }

  banks.push(Bank.new(groups))
  banks
}

fn Group.with_cue(self, cue: Cue, shares: [F64]) -> Group {
  var sets = @sets
  for place in 0..bank_letters {
    wanted = cue.letters.le_bytes()[place]
    known = cue.known.le_bytes()[place]
    for letter in 0..letter_count { sets[place] |= u32((u8(letter) & known) == wanted) << letter }
  }

  Group.of(sets, shares)
}

fn Group.joined(self, other: Group, shares: [F64]) -> Group {
  var sets = @sets
  for place in 0..bank_letters { sets[place] |= other.sets[place] }
  Group.of(sets, shares)
}

fn Group.of(sets: LetterSets, shares: [F64]) -> Group {
  var share = 1.0
  for set in sets {
    if set == u32.max_value() { continue }
    var left = set, sum = 0.0
    while left != 0 {
      sum += shares[left.trailing_zeros()]
      left &= left - 1
    }

    share *= sum
  }

  Group { sets, share }
}

fn Bank.new(groups: [Group; groups_per_bank]) -> Bank {
  var tables = [[u8(0); table_size]; bank_letters]
  for g, group in groups {
    for place, set in group.sets {
      for k in 0..table_size { tables[place][k] |= u8((set >> (k % letter_count)) & 1) << g }
    }
  }

  Bank { tables }
}

// Returns a copy that a vector loop can keep in registers.
pub inline fn Bank.loaded(self) -> Bank {
  var tables = [[u8(0); table_size]; bank_letters]
  for place in 0..bank_letters {
    for k in 0..table_size { tables[place][k] = @tables[place][k] }
  }

  Bank { tables }
}

// Returns the groups that accept each of 64 positions. Row j has the letter that's j further on.
pub inline fn Bank.accepting(self, rows: [[u8; 64]; cue_size]) -> [u8; 64] {
  var groups = [u8(0xff); 64]
  for place in 0..bank_letters {
    var entries = [u8(0); table_size]
    for k in 0..table_size { entries[k] = @tables[place][k] }
    for k in 0..64 { groups[k] &= entries[rows[place][k] & (table_size - 1)] }
  }

  groups
}
