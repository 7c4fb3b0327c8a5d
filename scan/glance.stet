// Judges most periods at a glance: from masks of the 32 bytes around one, and a lookup each for the
// word before it, the gap after it and the next word. Nothing here branches on the copy, since a
// processor can't guess which period is an ending. If it's unsure, endings.stet decides.

import masks
import ./chars
import ./gaps
import ./key_table { KeyTable, Slot, hash }
import ./lexicon { Lexicon, Listing }

pub type Verdict = runs_on | ends | unsure

// Sizes in bytes, from just after the period to the sentence's end and to the next one's start.
pub data Judged { verdict: Verdict, to_end: u8, to_next_start: u8 }

// What a word says about a period right after it. If it's several of these, the last one counts.
type Sense =
  | ordinary
  // It's an initial only after a period, as in "p.m."
  | small_letter
  // It may be a list's number, or part of an exception.
  | doubtful
  // An abbreviation, or a capital that stands alone.
  | abbreviation
  // Its ASCII letters and digits don't tell, as with "e.g." or "Dña."
  | unclear
  | title

// The byte before the word's ASCII letters and digits. `odd` is & or part of a longer character.
type Edge = clear | period | odd

// What follows the gap.
type Next = capital | may_open | lowercase | paragraph

// The rules of endings.is_ending, as far as these clues go.
table verdict_for(edge: Edge, sense: Sense, next: Next) -> Verdict {
  _      | :unclear                       | _          => :unsure
  _      | :ordinary                      | :lowercase => :runs_on
  _      | :ordinary                      | _          => :ends
  :odd   | _                              | _          => :unsure
  _      | :title                         | _          => :runs_on
  _      | _                              | :paragraph => :ends
  _      | _                              | :lowercase => :runs_on
  :clear | :small_letter                  | _          => :ends
  _      | :abbreviation or :small_letter | :capital   => :runs_on
  _      | _                              | _          => :unsure
}

// Each clue has its own bits of an index into `verdicts`. Next has three, of which the highest
// that's set counts.
const edge_shift = 3
const may_open_bit: u8 = 0x20
const lowercase_bit: u8 = 0x40
const paragraph_bit: u8 = 0x80

const verdicts: [Verdict; 256] = table_of(clues => {
  sense = Sense.all.get(clues & 7) else :unclear
  edge = Edge.all.get((clues >> edge_shift) & 3) else :odd
  verdict_for(edge, sense, Next.all[(clues >> 5).bit_width()])
})

const edge_clues: [u8; 256] = table_of(byte => {
  edge: Edge = if byte == '.' {
    :period
  } else if byte == '&' or byte >= 0x80 {
    :odd
  } else {
    :clear
  }

  u8(Int(edge) << edge_shift)
})

const case_clues: [u8; 256] = table_of(byte => if byte is 'a'..='z' { lowercase_bit } else { 0 })

fn table_of<T: Plain>(item: fn(u8) -> T) -> [T; 256] {
  var items = [item(0); 256]
  for byte in 0..256 { items[byte] = item(u8(byte)) }
  items
}

// A word's Sense if it starts with a capital, and if it doesn't.
type Senses = [Sense; 2]

const opener_bits = 11

// `openers` has `may_open_bit` at the hash of each opener's first bytes.
pub type Glance { words: KeyTable<Senses>, openers: [u8; 1 << opener_bits] }

pub fn Glance.new(lexicon: Lexicon) -> Glance {
  var senses = Map<u64, Senses>(), openers = [u8(0); 1 << opener_bits]
  add_sense(edit senses, "", [:unclear; 2])
  for letter in 0..26 {
    add_sense(edit senses, [u8('a' + letter)], [:abbreviation, :small_letter])
  }

  for number in 0..100 {
    add_sense(edit senses, "{number}", [:doubtful; 2])
    add_sense(edit senses, number.zero_pad(2), [:doubtful; 2])
  }

  for Listing { kind, needs_capital, before, after } in lexicon.listings() {
    match kind {
      :title | :abbreviation => {
        is_whole = before.size < 8 and before.bytes.all(byte => byte.is_letter() or byte.is_digit())
        sense: Sense = if not is_whole {
          :unclear
        } else if kind is :title {
          :title
        } else {
          :abbreviation
        }

        add_sense(edit senses, before, [
          sense,
          if is_whole and needs_capital { :ordinary } else { sense },
        ])
      }
      :exception => if after.starts_with(".") { add_sense(edit senses, before, [:doubtful; 2]) }
      :opener => {
        word =
          before.bytes[chars.skip_back(before, before.size, 0, char => chars.is_in_word(char))..]
        size = word.find_where(byte => not (byte.is_letter() or byte.is_digit())) else word.size
        openers[opener_slot(word.load_le64_padded(), min(size, 8))] = may_open_bit
      }
      :elision | :speech_verb => {}
    }
  }

  Glance {
    words: KeyTable.new(senses.map((key, value) => Slot { key, value }), [:ordinary; 2]),
    openers,
  }
}

fn add_sense(edit senses: Map<u64, Senses>, word: [u8], added: Senses) {
  edit known = senses.get_or_insert(lexicon.word_key(word, word.size), [:ordinary; 2])
  for case in 0..2 {
    if Int(added[case]) > Int(known[case]) { known[case] = added[case] }
  }
}

inline fn opener_slot(first_bytes: u64, size: Size) -> Int {
  Int(hash(gaps.key_of(first_bytes | lexicon.lowercase_bits, size)) >> (64 - opener_bits))
}

// A window has this many bytes on each side of the end of its mark.
pub const reach = 16

pub inline fn Glance.judge(self, window: [u8]) -> Judged {
  require window.size == 2 * reach

  in_words = u64(masks.bitmask_x32(k => chars.is_ascii_in_word(window[k])))
  period = reach - 1
  word_size = ((~in_words <<% (64 - period)) | (1 << 55)).leading_zeros()
  key = lexicon.key_of(window.load_le64(period - 8), word_size)
  slot = @words.slot(key)
  sense = Int(slot.value[Int((window[period - word_size] >> 5) & 1)])

  gap_size = ((in_words >> reach) | (1 << (gaps.max_size + 1))).trailing_zeros()
  gap_key = gaps.key_of(window.load_le64(reach), gap_size)
  gap = gaps.slot(gap_key)
  if window[period] != '.' or gap_size > gaps.max_size or gap.key != gap_key {
    return Judged { verdict: :unsure, to_end: 0, to_next_start: 0 }
  }

  next_word = reach + gap_size
  next_size = ((~in_words >> next_word) | (1 << 8)).trailing_zeros()
  clues = u8(sense * Int(slot.key == key))
    | edge_clues[window[period - word_size - 1]]
    | @openers[opener_slot(window.load_le64(next_word), next_size)]
    | case_clues[window[next_word]]
    | (u8(Int(gap.breaks_paragraph)) * paragraph_bit)

  Judged { verdict: verdicts[clues], to_end: gap.closers_size, to_next_start: gap.size }
}
