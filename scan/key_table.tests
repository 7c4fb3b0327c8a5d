fn expect_found(keys: [u64], other: u64) {
  table = KeyTable.new(keys.map(key => Slot { key, value: ~key }), 0)
  for key in keys { expect table.slot(key) == Slot { key, value: ~key } }

  slot = table.slot(other)
  expect slot.key != other or slot.value == (if keys.has(other) { ~other } else { 0 })
}

test "each key has a slot to itself" (keys: List<u64>, other: u64) {
  expect_found(Set.of(keys).keys(), other)
}

test "so have many keys that differ in a few bits" {
  shift = each(0, 8, 24, 40, 50)
  expect_found(List.filled_by(each(0, 1, 909, 5000), index => u64(index + 1) << shift), 0)
}
