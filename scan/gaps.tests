test "the commonest gaps aren't crowded out of the table" {
  for closer in closers[..3] {
    for opener in openers[..3] {
      for space in spaces[..3] {
        whole = "{closer}{space}{opener}"
        shape = find(whole.bytes.load_le64_padded(), whole.size)
        expect (whole, shape.map(found => closers_size(found))) == (whole, closer.size)
      }
    }
  }
}
