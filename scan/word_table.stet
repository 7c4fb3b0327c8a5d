// A table that's filled once and then searched without a branch. No two keys share a slot: they're
// dealt into small groups, and each group has a multiplier that sends its keys to free ones.

import ./words { hash }

const group_bits = 8
const slot_bits = 10

// A key is positive or 0, and its low byte is 0. A slot holds a key, with its value in that byte.
pub type WordTable { multipliers: [u64; 1 << group_bits], slots: [Int; 1 << slot_bits] }

// Every key matches the first slot, because it's negative. The key 0 goes there, and so does a
// group that didn't fit, by having the multiplier 0.
const wildcard = Int.min_value()

// Every key gets `unknown`.
pub fn WordTable.blank(unknown: u8) -> WordTable {
  var table = WordTable { multipliers: [0; 1 << group_bits], slots: [0; 1 << slot_bits] }
  table.slots[0] = wildcard | unknown
  table
}

// A key that isn't listed gets 0. But the key 0 gets `unknown`, and any other may: one in a
// thousand does, and more if the table has over some 800 keys.
pub fn WordTable.new(values: Map<Int, u8>, unknown: u8) -> WordTable {
  var groups = List.filled(1 << group_bits, List<Int>())
  for key, value in values {
    if key != 0 { groups[group_of(key)].push(key | value) }
  }

  var table = WordTable.blank(unknown)

  // The largest groups are the hardest to fit, so they go first.
  for number in groups.sorted_indexes((a, b) => a.size > b.size) {
    table.multipliers[number] = place(groups[number], edit table.slots)
  }

  table
}

// Puts the group in free slots, and returns the multiplier that finds them, or else 0.
fn place(group: [Int], edit slots: [Int; 1 << slot_bits]) -> u64 {
  for attempt in 0..200 {
    multiplier = hash(u64(2 * attempt + 3))
    var placed: Size = 0
    for entry in group {
      edit slot = slots[slot_of(entry & ~0xff, multiplier)]
      if slot != 0 { break }
      slot = entry
      placed += 1
    }

    if placed == group.size { return multiplier }
    for entry in group[..placed] { slots[slot_of(entry & ~0xff, multiplier)] = 0 }
  }

  0
}

pub inline fn WordTable.get(self, key: Int) -> u8 {
  difference = @slots[slot_of(key, @multipliers[group_of(key)])] ^ key
  u8.wrap(if difference <= 0xff { difference } else { 0 })
}

inline fn group_of(key: Int) -> Int { Int(hash(u64.wrap(key)) >> (64 - group_bits)) }

inline fn slot_of(key: Int, multiplier: u64) -> Int {
  Int((u64.wrap(key) *% multiplier) >> (64 - slot_bits))
}
