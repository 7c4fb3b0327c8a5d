// A table that's filled once and then searched without a branch. No two keys share a slot: they're
// dealt into small groups, and each group has a multiplier that sends its keys to free ones.

import ./words { hash }

const group_bits = 8
const slot_bits = 10

// A key is positive or 0, and its low byte is 0. A slot holds a key, with its value in that byte.
pub type WordTable { multipliers: [u64; 1 << group_bits], slots: [Int; 1 << slot_bits] }

pub spec fn is_key(key: Int) -> Bool { key >= 0 and key % 256 == 0 }

// Every key matches the first slot, because it's negative. The key 0 goes there, and so does a
// group that didn't fit, by having the multiplier 0.
const wildcard = Int.min_value()

// Every key gets `unknown`.
pub fn WordTable.blank(unknown: u8) -> WordTable {
  claim every key: Int {
    if is_key(key) { result.get(key) == unknown }
  }

  var table = WordTable { multipliers: [0; 1 << group_bits], slots: [0; 1 << slot_bits] }
  table.slots[0] = wildcard + unknown
  table
}

// A key that isn't listed gets 0. But the key 0 gets `unknown`, and any other may: one in a
// thousand does, and more if the table has over some 800 keys.
pub fn WordTable.new(values: Map<Int, u8>, unknown: u8) -> WordTable {
  proved require every key, _ in values { is_key(key) }
  claim result.get(0) == unknown
  claim every key: Int {
    if is_key(key) {
      result.get(key) == unknown or result.get(key) == (values.get(key) else 0)
    }
  }

  var groups = List.filled(1 << group_bits, List<Int>())
  for key, value in values {
    invariant groups.size == 1 << group_bits
    invariant every group in groups {
      every entry in group { is_entry(values, entry) }
    }

    invariant every done, known in values {
      done == 0 or _rest.has(done) or groups[group_of(done)].has(done + known)
    }

    if key != 0 { groups[group_of(key)].push(key + value) }
  }

  var table = WordTable.blank(unknown)

  // The largest groups are the hardest to fit, so they go first.
  for number in groups.sorted_indexes((a, b) => a.size > b.size) {
    invariant table.slots[0] == wildcard + unknown
    invariant every index in 1..table.slots.size {
      table.slots[index] == 0 or is_entry(values, table.slots[index])
    }

    invariant every index, group in groups {
      is_placed(group, table.multipliers[index], table.slots)
    }

    table.multipliers[number] = place(groups[number], edit table.slots)
  }

  prove every key: Int {
    if is_key(key) {
      table.get(key) == unknown or table.get(key) == (values.get(key) else 0)
    }
  } by {
    if values.get(key) is some(value) and key != 0 {
      prove groups[group_of(key)].has(key + value)
      prove home_of(key + value, table.multipliers[group_of(key)]) == table.index_of(key)
    }
  }

  table
}

// Puts the group in free slots, and returns the multiplier that finds them, or else 0.
fn place(group: [Int], edit slots: [Int; 1 << slot_bits]) -> u64 {
  proved require every entry in group { entry > 0 }
  claim is_placed(group, result, slots)
  claim every index, slot in old slots {
    slots[index] == slot or (slot == 0 and group.has(slots[index]))
  }

  // Small multiples of one number wouldn't do, since they all send a few keys to the first slot.
  var multiplier = hash(1)
  for _ in 0..200 {
    multiplier = hash(multiplier)
    var placed: Size = 0
    for done, entry in group {
      invariant placed == done and is_tried(group, 0, placed, multiplier, old slots, slots)

      edit slot = slots[home_of(entry, multiplier)]
      if slot != 0 { break }
      slot = entry
      placed += 1
    }

    if placed == group.size { return multiplier }
    for undone in 0..placed {
      invariant is_tried(group, undone, placed, multiplier, old slots, slots)

      slots[home_of(group[undone], multiplier)] = 0
    }
  }

  0
}

pub inline fn WordTable.get(self, key: Int) -> u8 {
  spec slot = @slots[@index_of(key)]
  claim if is_key(key) {
    result == if slot < 0 or slot - slot % 256 == key { u8.wrap(slot) } else { 0 }
  }

  difference = @slots[@index_of(key)] ^ key
  u8.wrap(if difference <= 0xff { difference } else { 0 })
}

inline fn WordTable.index_of(self, key: Int) -> Int { slot_of(key, @multipliers[group_of(key)]) }
inline fn home_of(entry: Int, multiplier: u64) -> Int { slot_of(entry - entry % 256, multiplier) }
inline fn group_of(key: Int) -> Int { Int(hash(u64.wrap(key)) >> (64 - group_bits)) }

inline fn slot_of(key: Int, multiplier: u64) -> Int {
  Int((u64.wrap(key) *% multiplier) >> (64 - slot_bits))
}

spec fn is_entry(values: Map<Int, u8>, entry: Int) -> Bool {
  entry >= 256 and values.get(entry - entry % 256) == u8.wrap(entry)
}

spec fn is_placed(group: [Int], multiplier: u64, slots: [Int; 1 << slot_bits]) -> Bool {
  multiplier == 0 or every entry in group { slots[home_of(entry, multiplier)] == entry }
}

// Whether the only change to the slots is that each of group[from..to] has taken a free one.
spec fn is_tried(
  group: [Int],
  from: Int,
  to: Int,
  multiplier: u64,
  before: [Int; 1 << slot_bits],
  after: [Int; 1 << slot_bits],
) -> Bool {
  0 <= from
    and to <= group.size
    and (every at in from..to {
      home = home_of(group[at], multiplier)
      before[home] == 0
        and after[home] == group[at]
        and every earlier in from..at { group[earlier] != group[at] }
    })
    and every index, slot in after {
      slot == before[index] or any at in from..to { home_of(group[at], multiplier) == index }
    }
}
