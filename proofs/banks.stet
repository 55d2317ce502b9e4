part of banks

// The set has each letter below `count` that the cue can have at this place.
spec fn has_letters(set: u32, cue: Cue, place: Int, count: Int) -> Bool {
  every letter in 0..count {
    if (u8.wrap(letter) & letter_in(cue.known, place)) == letter_in(cue.letters, place) {
      has_bit32(set, letter)
    }
  }
}

spec fn Group.has(self, cue: Cue) -> Bool {
  every place in 0..bank_letters { has_letters(@sets[place], cue, place, letter_count) }
}

// The groups that accept a window's first `count` letters.
spec fn Bank.groups_up_to(self, window: u64, count: Int) -> u8 {
  require 0 <= count <= bank_letters

  if count == 0 { 0xff } else { @groups_up_to(window, count - 1) & @entry(window, count - 1) }
}

spec fn is_entry_for(entry: u8, groups: [Group; groups_per_bank], place: Int, letter: Int) -> Bool {
  0 <= place < bank_letters and every g in 0..groups_per_bank {
    has_bit(entry, g) == has_bit32(groups[g].sets[place], letter)
  }
}

spec fn is_table_for(
  table: [u8; table_size],
  groups: [Group; groups_per_bank],
  place: Int,
) -> Bool {
  every k in 0..letter_count {
    is_entry_for(table[k], groups, place, k) and table[k + letter_count] == table[k]
  }
}

proof fn group_is_looked_for(bank: Bank, groups: [Group; groups_per_bank], g: Int, cue: Cue) {
  require 0 <= g < groups_per_bank, groups[g].has(cue)
  require every place in 0..bank_letters { is_table_for(bank.tables[place], groups, place) }
  claim bank.looks_for(cue)

  prove every window: u64 {
    if cue.fits(window) { bank.passes(window) }
  } by {
    prove every place in 0..bank_letters { has_bit(bank.entry(window, place), g) } by {
      letter = letter_in(window, place) & letter_bits
      prove (letter & letter_in(cue.known, place)) == letter_in(cue.letters, place)
      prove is_entry_for(bank.tables[place][letter], groups, place, letter)
    }
  }
}
