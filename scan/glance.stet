// Judges most periods at a glance: from masks of the 32 bytes around one, and a lookup each for the
// word before it, the gap after it and the next word. Nothing here branches on the copy, since a
// processor can't guess which period is an ending. If it's unsure, endings.stet decides.

import arrays
import masks
import ./chars
import ./gaps
import ./key_table { KeyTable, Slot, hash }
import ./lexicon { Lexicon, Listing }
import ./marks

pub type Verdict = runs_on | ends | unsure

// A stop that ends at `after`. If it ends a sentence, `gap` has the sizes of what follows.
pub data Judged { after: u16 = 0, gap: gaps.Shape = 0, verdict: Verdict = :runs_on }

// What a word says about a period right after it. If it's several of these, the last one counts.
type Sense =
  | ordinary
  // It's an initial only after a period, as in "p.m."
  | small_letter
  // It may be a list's number, or part of an exception.
  | doubtful
  // An abbreviation, or a capital that stands alone.
  | abbreviation
  // Its ASCII letters and digits don't tell, as with "e.g." or "Dña."
  | unclear
  | title

// The byte before the word's ASCII letters and digits. `odd` is & or part of a longer character.
type Edge = clear | period | odd

// What follows the gap.
type Next = capital | may_open | lowercase | paragraph

// The rules of endings.is_ending, as far as these clues go.
table verdict_for(edge: Edge, sense: Sense, next: Next) -> Verdict {
  _      | :unclear                       | _          => :unsure
  _      | :ordinary                      | :lowercase => :runs_on
  _      | :ordinary                      | _          => :ends
  :odd   | _                              | _          => :unsure
  _      | :title                         | _          => :runs_on
  _      | _                              | :paragraph => :ends
  _      | _                              | :lowercase => :runs_on
  :clear | :small_letter                  | _          => :ends
  _      | :abbreviation or :small_letter | :capital   => :runs_on
  _      | _                              | _          => :unsure
}

// Each clue has its own bits of an index into `verdicts`. Next has three, of which the highest
// that's set counts.
const edge_shift = 3
const may_open_bit: u8 = 0x20
const lowercase_bit: u8 = 0x40

const verdicts: [Verdict; 256] = table_of(clues => {
  sense = Sense.all.get(clues & 7) else :unclear
  edge = Edge.all.get((clues >> edge_shift) & 3) else :odd
  verdict_for(edge, sense, Next.all[(clues >> 5).bit_width()])
})

const edge_clues: [u8; 256] = table_of(byte => {
  edge: Edge = if byte == '.' {
    :period
  } else if byte == '&' or byte >= 0x80 {
    :odd
  } else {
    :clear
  }

  u8(Int(edge) << edge_shift)
})

const case_clues: [u8; 256] = table_of(byte => if byte is 'a'..='z' { lowercase_bit } else { 0 })

fn table_of<T: Plain>(item: fn(u8) -> T) -> [T; 256] {
  var items = [item(0); 256]
  for byte in 0..256 { items[byte] = item(u8(byte)) }
  items
}

const opener_bits = 11

// `openers` has `may_open_bit` at the hash of each opener's first bytes.
pub type Glance { words: KeyTable<Sense>, openers: [u8; 1 << opener_bits] }

pub fn Glance.new(lexicon: Lexicon) -> Glance {
  var senses = Map<u64, Sense>(), openers = [u8(0); 1 << opener_bits]
  add_sense(edit senses, "", :unclear)
  for letter in 0..26 {
    add_sense(edit senses, [u8('A' + letter)], :abbreviation)
    add_sense(edit senses, [u8('a' + letter)], :small_letter)
  }

  for number in 0..100 {
    add_sense(edit senses, [u8('0' + number % 10)], :doubtful)
    add_sense(edit senses, [u8('0' + number / 10), u8('0' + number % 10)], :doubtful)
  }

  for Listing { kind, needs_capital, before, after } in lexicon.listings() {
    match kind {
      :title => add_entry(edit senses, before, needs_capital, :title)
      :abbreviation => add_entry(edit senses, before, needs_capital, :abbreviation)
      :exception => if after.starts_with(".") { add_any_case(edit senses, before, :doubtful) }
      :opener => {
        word =
          before.bytes[chars.skip_back(before, before.size, 0, char => chars.is_in_word(char))..]
        size = word.find_where(byte => not chars.is_ascii_in_word(byte)) else word.size
        openers[opener_slot(word.load_le64_padded(), min(size, 8))] = may_open_bit
      }
      :elision | :speech_verb => {}
    }
  }

  Glance {
    words: KeyTable.new(senses.map((key, value) => Slot { key, value }), :ordinary),
    openers,
  }
}

fn add_entry(edit senses: Map<u64, Sense>, entry: [u8], needs_capital: Bool, sense: Sense) {
  if entry.size >= 8 or not entry.all(byte => chars.is_ascii_in_word(byte)) {
    add_any_case(edit senses, entry, :unclear)
  } else if needs_capital {
    add_sense(edit senses, entry, sense)
  } else {
    add_any_case(edit senses, entry, sense)
  }
}

fn add_any_case(edit senses: Map<u64, Sense>, text: [u8], sense: Sense) {
  add_sense(edit senses, text.last_items(8).upper_ascii(), sense)
  add_sense(edit senses, text.last_items(8).lower_ascii(), sense)
}

// Gives a sense to the text's last word.
fn add_sense(edit senses: Map<u64, Sense>, text: [u8], sense: Sense) {
  var bytes = [u8(0); 8], size: Size = 0
  for byte in reverse text.last_items(8) {
    if not chars.is_ascii_in_word(byte) { break }
    size += 1
    bytes[8 - size] = byte
  }

  edit known = senses.get_or_insert(word_key(bytes.load_le64(0), size), sense)
  if Int(sense) > Int(known) { known = sense }
}

// The key of a word that's the last `size` of these bytes. Only its first letter keeps its case.
inline fn word_key(bytes: u64, size: Size) -> u64 { bytes | word_paddings[size] }

const word_paddings: [u64; 9] = arrays.map([0, 1, 2, 3, 4, 5, 6, 7, 8], size => {
  var padding = [u8(0x20); 8]
  padding[..8 - size].fill(0xff)
  if size > 0 { padding[8 - size] = 0 }
  padding.load_le64(0)
})

inline fn opener_slot(first_bytes: u64, size: Size) -> Int {
  Int(hash(gaps.key_of(first_bytes | lexicon.lowercase_bits, size)) >> (64 - opener_bits))
}

// Writes down the stops that don't surely run on, and returns how many there are.
pub simd fn Glance.sift(
  self,
  text: [u8],
  stops: [u16],
  edit kept: [Judged; marks.capacity],
) -> Size {
  var count: Size = 0
  for after in stops {
    var gap: gaps.Shape = 0, verdict: Verdict = :unsure
    if bytes_before <= after <= text.size - bytes_after {
      (gap, verdict) = @judge(text[after - bytes_before..Int(after) + bytes_after])
    }

    // It's written either way, since a branch would cost more.
    kept[count] = Judged { after, gap, verdict }
    count += Int(verdict is not :runs_on)
  }

  count
}

// A window has this many bytes on each side of the end of its mark.
const bytes_before = 10
const bytes_after = 22

inline fn Glance.judge(self, window: [u8]) -> (gaps.Shape, Verdict) {
  require window.size == bytes_before + bytes_after

  period = bytes_before - 1
  in_words = masks.bitmask_x32(k => chars.is_ascii_in_word(window[k]))
  gap_size = ((in_words >> bytes_before) | (1 << (gaps.max_size + 1))).trailing_zeros()
  gap = gaps.find(window.load_le64(bytes_before), gap_size) else return (0, :unsure)
  if window[period] != '.' { return (0, :unsure) }

  word_size = ((~in_words <<% (32 - period)) | (1 << 23)).leading_zeros()
  key = word_key(window.load_le64(period - 8), word_size)
  slot = @words.slot(key)
  next_word = bytes_before + gap_size
  next_size = ((~in_words >> next_word) | (1 << 8)).trailing_zeros()
  clues = (u8(Int(slot.value)) & (0 -% u8(Int(slot.key == key))))
    | edge_clues[window[period - word_size - 1]]
    | @openers[opener_slot(window.load_le64(next_word), next_size)]
    | case_clues[window[next_word]]
    | (gap & gaps.paragraph_bit)

  (gap, verdicts[clues])
}
