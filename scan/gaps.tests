test "the commonest gaps aren't crowded out of the table" {
  gap = each(closers[..3]) + each(spaces[..3]) + each(openers[..3])
  expect known.keys[slot_of(key_of(gap))] == key_of(gap)
}

test "a short gap is only left out if another has its slot" {
  gap = each(closers) + each(spaces) + each(openers)
  expect gap.size > 7 or known.keys[slot_of(key_of(gap))] != unused
}
