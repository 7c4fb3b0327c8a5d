// What a glance's tables hold, in terms of a desk's entries.

part of glance

// The sense that one entry gives a key.
spec fn sense_from(listing: Listing, key: Int) -> Sense {
  opaque

  require Int.min_value() <= key <= Int.max_value()

  is_its_key = key == key_of(listing.before.bytes.upper_ascii())
    or (takes_any_case(listing) and key == key_of(listing.before.bytes.lower_ascii()))
  if is_its_key { sense_of(listing) } else { :ordinary }
}

// The sense that counts, of all that a key is given.
spec fn sense_among(listings: [Listing], key: Int) -> Sense {
  require Int.min_value() <= key <= Int.max_value()
  claim Int(result) >= Int(basic_sense(key))
  claim every listing in listings { Int(result) >= Int(sense_from(listing, key)) }
  claim result == basic_sense(key) or any listing in listings { result == sense_from(listing, key) }

  last = listings.last() else return basic_sense(key)
  earlier = sense_among(listings[..listings.size - 1], key)
  if Int(sense_from(last, key)) > Int(earlier) { sense_from(last, key) } else { earlier }
}

// Whether each key is either unclear or has the sense that counts.
spec fn has_senses(senses: WordTable, listings: [Listing]) -> Bool {
  every key: Int {
    if word_table.is_key(key) and senses.get(key) != Sense.unclear.clue() {
      key != 0
        and senses.get(key) == sense_among(listings, key).clue()
        and every listing in listings { not may_follow_any_word(listing) }
    }
  }
}

spec fn has_openers(openers: Openers, listings: [Listing]) -> Bool {
  (every clue in openers { clue == 0 or clue == opener_next }) and every listing in listings {
    if listing.kind is :opener { has_words(openers, listing.before, listing.before.size) }
  }
}

// Whether it has each word that starts in entry[..size].
spec fn has_words(openers: Openers, entry: [u8], size: Int) -> Bool {
  require entry.size <= Size.max_items()
  require size <= entry.size

  every start in 0..size {
    if starts_word(entry, start) { openers[slot_of_word(entry, start)] == opener_next }
  }
}
