const unknown: u8 = 255

fn value_of(key: Int) -> u8 { u8(1 + (key >> 8) % 200) }

fn table_of(keys: [Int]) -> WordTable {
  WordTable.new(Map.of(keys, key => (key, value_of(key))), unknown)
}

test "each key has a slot to itself" (numbers: List<u32>, other: u32) {
  keys = numbers.first_items(300).map(number => (Int(number) + 1) << 16)
  table = table_of(keys)
  for key in keys { expect table.get(key) == value_of(key) }
  expect table.get(0) == unknown
  expect table.get((Int(other) << 16) | 0x100) is 0 | 255
}

test "a key whose hash is nearly 0 has a slot to itself" {
  key = 3_606_454_487 << 16
  expect table_of([key]).get(key) == value_of(key)
}

test "a table that's too full may not know a key, but is never wrong about it" {
  shift = each(8, 24, 40)
  count = each(700, 1500, 5000)
  keys = List.filled_by(count, index => (index + 1) << shift)
  table = table_of(keys)
  for key in keys {
    expect table.get(key) == value_of(key) or (count > 800 and table.get(key) == unknown)
  }
}
