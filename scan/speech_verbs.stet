// Searches a stretch of a story for a speech verb.

part proofs/speech_verbs

import masks
import ./chars
import ./lexicon { Lexicon }
import ./matching { Listing, is_spelled }
import ./words { hash }

const filter_bits = 13

// A filter with a bit for each verb's last four bytes, which few other words get past.
pub type Verbs { endings: [u64; (1 << filter_bits) / 64] }

// Only a byte's low five bits count, so that case doesn't.
const byte_bits: u32 = 0x1f1f_1f1f

inline fn bit_of(last_four: u32) -> Int {
  Int(hash(u64(last_four & byte_bits)) >> (64 - filter_bits))
}

// Whether its filter lets all of this lexicon's verbs through.
pub spec fn Verbs.suit(self, lexicon: Lexicon) -> Bool {
  opaque

  @pass_all(lexicon.all())
}

pub fn Verbs.new(lexicon: Lexicon) -> Verbs {
  claim result.suit(lexicon)

  var verbs = Verbs { endings: [0; (1 << filter_bits) / 64] }
  listings = lexicon.listings()
  for listing in listings {
    if listing.kind is :speech_verb { verbs.add(listing.before.bytes.last_items(4)) }
  }

  verbs
}

// A shorter verb is added with everything that could come before it.
fn Verbs.add(edit self, ending: [u8]) {
  require ending.size <= 4
  claim every four: u32 {
    if (old self).may_end(four) or has_ending(four, ending) { @may_end(four) }
  }

  missing = 4 - ending.size
  for earlier in 0..1 << (5 * missing) {
    invariant every four: u32 {
      if (old self).may_end(four)
          or (has_ending(four, ending) and earlier_bits(four, missing) < earlier) {
        @may_end(four)
      }
    }

    var bytes = [u8(0); 4]
    for index in 0..missing { bytes[index] = u8((earlier >> (5 * index)) & 31) }
    bytes[missing..].copy_from(ending)
    prove every four: u32 {
      if has_ending(four, ending) and earlier_bits(four, missing) == earlier {
        bit_of(four) == bit_of(bytes.load_le32(0))
      }
    } by {
      has_same_bit(four, bytes, ending, earlier)
    }

    @let_through(bytes.load_le32(0))
  }
}

fn Verbs.let_through(edit self, last_four: u32) {
  claim every four: u32 {
    if (old self).may_end(four) or bit_of(four) == bit_of(last_four) { @may_end(four) }
  }

  bit = bit_of(last_four)
  @endings[bit / 64] |= u64(1) << (bit % 64)
}

const window_size = 64
const stride = window_size - 1

pub spec fn has_no_verb(text: Str, start: Int, end: Int, lexicon: Lexicon) -> Bool {
  require text.size <= Size.max_items()

  every after in start + 1..end + 1 { not lexicon.lists(:speech_verb, text, after) }
}

// Whether a verb's last byte is in text[start..end].
pub simd fn Verbs.are_in(self, text: Str, start: Size, end: Size, lexicon: Lexicon) -> Bool {
  proved require end <= text.size and @suit(lexicon)
  claim result == not has_no_verb(text, start, end, lexicon)
  claim terminates

  var from = start
  while from < end {
    // Near the end of the text, every byte is tried.
    all = if from + window_size <= text.size {
      word_ends(text.bytes[from..from + window_size])
    } else {
      ~u64(0)
    }

    var lanes = all & ((u64(1) << min(end - from, stride)) - 1)
    proof window_misses_no_verb(self, text, from, all, lexicon)
    while lanes != 0 {
      invariant every after in from + 1..min(from + stride, end) + 1 {
        if lexicon.lists(:speech_verb, text, after) { has_bit(lanes, after - from - 1) }
      }

      invariant every k in 0..window_size { from + k < end or not has_bit(lanes, k) }

      after = from + masks.first_set_bit(lanes) + 1
      proof filter_misses_no_verb(self, text, after, lexicon)
      if after < 4 or @may_end(text.bytes.load_le32(after - 4)) {
        if ends_at(text, after, lexicon) { return true }
      }

      lanes = masks.clear_first_set_bit(lanes)
    }

    from += stride
  }

  false
}

// Marks each byte that could be a word's last.
inline fn word_ends(window: [u8]) -> u64 {
  require window.size == window_size

  in_words = masks.bitmask_x64(k => chars.is_ascii_in_word(window[k]))
  (in_words | masks.bitmask_x64(k => window[k] >= 0x80)) & ~(in_words >> 1)
}

inline fn Verbs.may_end(self, last_four: u32) -> Bool {
  bit = bit_of(last_four)
  ((@endings[bit / 64] >> (bit % 64)) & 1) != 0
}

fn ends_at(text: Str, offset: Size, lexicon: Lexicon) -> Bool {
  text.is_boundary(offset) and lexicon.has(:speech_verb, text, offset)
}
