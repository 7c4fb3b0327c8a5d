// A table that's filled once and then searched without a branch. No two keys share a slot: they're
// dealt into small groups, and each group has a multiplier that sends its keys to free ones.

pub data Slot<Value: Plain> { key: u64, value: Value }

// Both lists' sizes are powers of two, and a hash is shifted down to index them.
pub type KeyTable<Value: Plain> { multipliers: List<u64>, slots: List<Slot<Value>>, shift: Shift }

type Shift = Int where 1 <= it <= 60

// A group's number has this many fewer bits than a slot's.
const group_bits = 2

// The keys have to differ. Any other key gets `absent`.
pub fn KeyTable.new(entries: [Slot<Value>], absent: Value) -> KeyTable<Value> {
  // At least a ninth of the slots stay free, so a larger table is all but never needed.
  for slot_bits in max((entries.size + entries.size / 8).bit_width(), 4)..64 {
    if KeyTable.with_shift(entries, absent, 64 - slot_bits) is some(table) { return table }
  }

  panic("the keys differ")
}

fn KeyTable.with_shift(entries: [Slot<Value>], absent: Value, shift: Shift) -> KeyTable<Value>? {
  slot_count = 1 << (64 - shift)
  var groups = List.filled(slot_count >> group_bits, List<Slot<Value>>())
  for entry in entries { groups[group_of(entry.key, shift)].push(entry) }

  var multipliers = List.filled(groups.size, u64(0))
  var slots = List.filled(slot_count, Slot { key: 0, value: absent })
  var is_taken = List.filled(slot_count, false)

  // The largest groups are the hardest to fit, so they go first.
  for number in groups.sorted_indexes((a, b) => a.size > b.size) {
    multipliers[number] = try take_slots(groups[number], shift, edit is_taken)
    for entry in groups[number] {
      slots[slot_of(entry.key, multipliers[number], shift)] = entry
    }
  }

  KeyTable { multipliers, slots, shift }
}

// Returns a multiplier that gives each of the group's keys a free slot, and takes those slots.
fn take_slots<Value: Plain>(group: [Slot<Value>], shift: Shift, edit is_taken: [Bool]) -> u64? {
  for attempt in 0..1000 {
    multiplier = hash(u64(2 * attempt + 3))
    var placed: Size = 0
    for entry in group {
      if replace(edit is_taken[slot_of(entry.key, multiplier, shift)], true) { break }
      placed += 1
    }

    if placed == group.size { return multiplier }
    for entry in group[..placed] { is_taken[slot_of(entry.key, multiplier, shift)] = false }
  }

  none
}

// Returns the only slot that could hold this key.
pub inline fn KeyTable.slot(self, key: u64) -> read Slot<Value> {
  @slots[slot_of(key, @multipliers[group_of(key, @shift)], @shift)]
}

pub inline fn hash(key: u64) -> u64 { key *% 0x9e37_79b9_7f4a_7c15 }
inline fn group_of(key: u64, shift: Shift) -> Int { Int((hash(key) >> shift) >> group_bits) }

inline fn slot_of(key: u64, multiplier: u64, shift: Shift) -> Int {
  Int((key *% multiplier) >> shift)
}
