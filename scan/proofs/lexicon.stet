// Why a lookup by hash finds every entry that matches.

part of lexicon

import ../matching

spec fn Entry.is_inside(self, spellings: Str) -> Bool {
  @start <= @anchor <= @end <= spellings.size
    and spellings.is_boundary(@start)
    and spellings.is_boundary(@anchor)
    and spellings.is_boundary(@end)
}

spec fn Entry.is_valid(self, spellings: Str) -> Bool {
  @is_inside(spellings) and @listing(spellings).is_valid()
}

spec fn Draft.has_title(self, word: Str) -> Bool {
  any entry in @entries {
    entry.kind is :title and entry.listing(@spellings).before == word
  }
}

spec fn Draft.has_just(self, titles: [Text]) -> Bool {
  every word: Text { @has_title(word) == is_among(titles, word) }
}

// Whether a lookup of this key and kind reaches the entry at this index.
spec fn is_filed(
  kinds: [u8; 1 << filter_bits],
  ranges: Map<u64, (Size, Size)>,
  key: u64,
  kind: Kind,
  index: Int,
) -> Bool {
  (kinds[filter_slot(key)] & bit_of(kind)) != 0
    and ranges.get(key) is some(range)
    and range.0 <= index < range.1
}

proof fn matches_have_key(lexicon: Lexicon, text: Str, anchor: Size) {
  require text.size <= Size.max_items()
  require text.is_boundary(anchor)
  claim every listing in lexicon.all() {
    if listing.matches(text, anchor) {
      key_of(listing) == word_key(text, anchor)
        or (listing.kind is :exception and key_of(listing) == 0)
    }
  } by {
    match_has_key(listing, text, anchor)
  }
}

proof fn match_has_key(listing: Listing, text: Str, anchor: Size) {
  require text.size <= Size.max_items()
  require text.is_boundary(anchor), listing.matches(text, anchor)
  claim key_of(listing) == if listing.before.is_empty() { 0 } else { word_key(text, anchor) }

  words.same_bytes(
    key_of(listing),
    if listing.before.is_empty() { 0 } else { word_key(text, anchor) },
  )
}

proof fn packs_last_word(bytes: u64, size: Int) {
  require 0 <= size <= 8
  require every k in 0..8 {
    if k >= 7 - size { chars.is_ascii_in_word(byte_of(bytes, k)) == (k > 7 - size) }
  }

  claim every k in 0..8 {
    byte_of(last_word(bytes), k)
      == if k < size { byte_of(bytes, 8 - size + k).lower_ascii() } else { 0 }
  }

  others = ~words.in_words(bytes) & flags
  lowered = bytes | (ones * 0x20)
  prove every k in 0..8 {
    (byte_of(others, k) == 0) == chars.is_ascii_in_word(byte_of(bytes, k))
  } by bits

  prove every k in 0..8 {
    if chars.is_ascii_in_word(byte_of(bytes, k)) {
      byte_of(lowered, k) == byte_of(bytes, k).lower_ascii()
    }
  } by bits

  counts_clear_bytes(others, u8(size))
  if size > 0 { keeps_top_bytes(lowered, u8(size)) }
}

proof fn keeps_top_bytes(word: u64, size: u8) {
  require 1 <= size <= 8
  claim every k in 0..8 {
    byte_of(word >> (64 - 8 * size), k) == if k < size { byte_of(word, 8 - size + k) } else { 0 }
  } by bits
}

proof fn counts_clear_bytes(word: u64, size: u8) {
  require size <= 8
  require every k in 0..8 {
    if k + size >= 7 { (byte_of(word, k) == 0) == (k + size > 7) }
  }

  claim word.leading_zeros() / 8 == size by bits
}
