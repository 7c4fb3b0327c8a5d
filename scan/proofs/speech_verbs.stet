// Why neither the masks nor the filter lose a speech verb.

part of speech_verbs

spec fn low_bits(four: u32, k: Int) -> u8 {
  require 0 <= k < 4

  byte_of(four, k) & 31
}

// Whether the four bytes end as the verb does, in the bits that count.
spec fn has_ending(four: u32, verb: [u8]) -> Bool {
  every k in 0..4 {
    if verb.get(verb.size - 4 + k) is some(byte) { low_bits(four, k) == byte & 31 }
  }
}

// The bits that count of the first few bytes, packed together.
spec fn earlier_bits(four: u32, count: Int) -> Int {
  (if count > 0 { Int(low_bits(four, 0)) } else { 0 })
    + (if count > 1 { Int(low_bits(four, 1)) << 5 } else { 0 })
    + (if count > 2 { Int(low_bits(four, 2)) << 10 } else { 0 })
    + (if count > 3 { Int(low_bits(four, 3)) << 15 } else { 0 })
}

spec fn Verbs.pass_all(self, listings: [Listing]) -> Bool {
  every listing in listings {
    every four: u32 {
      if listing.kind is :speech_verb and has_ending(four, listing.before.bytes.last_items(4)) {
        @may_end(four)
      }
    }
  }
}

proof fn has_same_bit(four: u32, bytes: [u8; 4], ending: [u8], earlier: Int) {
  spec missing = 4 - ending.size

  require missing >= 0, has_ending(four, ending), earlier_bits(four, missing) == earlier
  require every k in 0..4 {
    bytes[k] == if k < missing { (earlier >> (5 * k)) & 31 } else { Int(ending[k - missing]) }
  }

  claim bit_of(four) == bit_of(bytes.load_le32(0))

  word = bytes.load_le32(0)
  same_low_bits(four, word)
}

proof fn same_low_bits(a: u32, b: u32) {
  require every k in 0..4 { low_bits(a, k) == low_bits(b, k) }
  claim a & byte_bits == b & byte_bits by bits
}

proof fn filter_misses_no_verb(verbs: Verbs, text: Str, after: Int, lexicon: Lexicon) {
  require text.size <= Size.max_items()
  require verbs.suit(lexicon)
  claim if lexicon.lists(:speech_verb, text, after) {
    text.is_boundary(after)
      and ends_word(text, after)
      and (after < 4 or verbs.may_end(text.bytes.load_le32(after - 4)))
  }

  if text.is_boundary(after)
      and lexicon.all()
          .first_where(each => each.kind is :speech_verb and is_spelled(each.before, text, after))
        is some(listing) {
    spelling_is_seen(listing.before, text, after)
  }
}

spec fn ends_word(text: Str, after: Int) -> Bool {
  chars.is_in_word(chars.holding(text, after - 1))
    and not chars.is_in_word(chars.holding(text, after))
}

proof fn spelling_is_seen(verb: Str, text: Str, after: Int) {
  spec last = chars.holding(verb, verb.size - 1)

  require chars.is_in_word(last), is_spelled(verb, text, after)

  claim ends_word(text, after)
  claim after < 4 or has_ending(text.bytes.load_le32(after - 4), verb.bytes.last_items(4))

  chars.ends_at(verb, verb.size)
  if Int(last) >= 0x80 {
    chars.same_chars(text, after - last.utf8_size(), verb[verb.size - last.utf8_size()..])
  }

  prove text[after - 1].lower_ascii() == verb[verb.size - 1].lower_ascii()
}

proof fn window_misses_no_verb(verbs: Verbs, text: Str, from: Size, lanes: u64, lexicon: Lexicon) {
  require text.size <= Size.max_items()
  require verbs.suit(lexicon)
  require lanes == ~u64(0)
    or (from + window_size <= text.size
      and lanes == word_ends(text.bytes[from..from + window_size]))
  claim every after in from + 1..from + window_size {
    if lexicon.lists(:speech_verb, text, after) { has_bit(lanes, after - from - 1) }
  } by {
    filter_misses_no_verb(verbs, text, after, lexicon)
  }
}
