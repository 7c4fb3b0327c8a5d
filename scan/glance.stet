// Judges most periods at a glance, from the eight bytes on each side. Vector code finds the words
// in those, for many stops at once, and then there's one lookup each for the word before, the gap
// after and the next word. Hardly anything here branches on the copy, since a processor can't guess
// which period is an ending. If a glance is unsure, endings.stet decides.

import ./chars
import ./gaps { Shape }
import ./lexicon { Lexicon, Listing }
import ./marks
import ./word_table { WordTable }
import ./words { flags, hash, ones }

pub type Verdict = runs_on | ends | unsure

// A stop that ends at `after`. If it ends a sentence, `gap` is what follows.
pub data Judged { after: u16 = 0, gap: Shape = Shape {}, verdict: Verdict = :runs_on }

// What a word says about a period right after it. If it's several of these, the last one counts.
type Sense =
  | ordinary
  // It's an initial only after a period, as in "p.m."
  | small_letter
  // One or two digits, which may number a list.
  | number
  // It may be part of an exception.
  | doubtful
  // An abbreviation, or a capital that stands alone.
  | abbreviation
  // Its last ASCII letters and digits don't tell, as with "e.g." or "Dña."
  | unclear
  | title
  // The stop isn't a period. All of this one's bits are set, so it wins when clues are joined.
  | other_stop

// What comes before the word's ASCII letters and digits. `odd` is & or part of a longer character.
type Edge = mid_line | may_start_line | period | odd

// What follows the gap. A `capital` may be a digit too, and is surely not an opener.
type Next = capital | may_open | lowercase | paragraph

// The rules of endings.is_ending, as far as these clues go.
table verdict_for(sense: Sense, edge: Edge, next: Next) -> Verdict {
  :unclear or :other_stop        | _                            | _          => :unsure
  :ordinary                      | _                            | :lowercase => :runs_on
  :ordinary                      | _                            | _          => :ends
  _                              | :odd                         | _          => :unsure
  :title                         | _                            | _          => :runs_on
  _                              | _                            | :paragraph => :ends
  _                              | _                            | :lowercase => :runs_on
  :number                        | :mid_line or :period         | _          => :ends
  :small_letter                  | :mid_line or :may_start_line | _          => :ends
  :abbreviation or :small_letter | _                            | :capital   => :runs_on
  _                              | _                            | _          => :unsure
}

// Clues are the bits of an index into `verdicts`. The Sense has the lowest three, and the Edge the
// next two. The word after a wide gap isn't looked up, so it may be an opener.
const edge_shift = 3
const lowercase_next: u8 = 0x20
const opener_next = gaps.wide

const verdicts = all_verdicts()

fn all_verdicts() -> [Verdict; 256] {
  var all = [Verdict.unsure; 256]
  for clues in 0..256 {
    all[clues] =
      verdict_for(Sense.all[clues & 7], Edge.all[(clues >> edge_shift) & 3], next_of(u8(clues)))
  }

  all
}

fn next_of(clues: u8) -> Next {
  if (clues & gaps.breaks_paragraph) != 0 { return :paragraph }
  if (clues & lowercase_next) != 0 { return :lowercase }
  if (clues & opener_next) != 0 { :may_open } else { :capital }
}

const opener_bits = 12
type OpenerSlot = u16 where it < 1 << opener_bits

// `openers` has `opener_next` at the hash of each opener's first bytes.
pub type Glance { senses: WordTable, openers: [u8; 1 << opener_bits] }

pub fn Glance.new(lexicon: Lexicon) -> Glance {
  var senses = Map<Int, u8>(), openers = [u8(0); 1 << opener_bits]
  for letter in 0..26 {
    add_sense(edit senses, [u8('A' + letter)], :abbreviation)
    add_sense(edit senses, [u8('a' + letter)], :small_letter)
  }

  for number in 0..100 {
    add_sense(edit senses, [u8('0' + number % 10)], :number)
    add_sense(edit senses, [u8('0' + number / 10), u8('0' + number % 10)], :number)
  }

  listings = lexicon.listings()
  for Listing { kind, needs_capital, before, after } in listings {
    match kind {
      :title => add_entry(edit senses, before, needs_capital, :title)
      :abbreviation => add_entry(edit senses, before, needs_capital, :abbreviation)
      :exception => if after.starts_with(".") { add_any_case(edit senses, before, :doubtful) }
      :opener => {
        last_word = chars.skip_back(before, before.size, 0, char => chars.is_in_word(char))
        openers[opener_slot(before.bytes[last_word..].load_le64_padded() <<% 8)] = opener_next
      }
      :elision | :speech_verb => {}
    }
  }

  unclear = u8(Int(Sense.unclear))
  if listings.any(listing => may_follow_any_word(listing)) {
    return Glance { senses: WordTable.blank(unclear), openers }
  }

  Glance { senses: WordTable.new(senses, unclear), openers }
}

// Whether it's an exception like ". Go", which leaves no word with a clear sense. One like ".NET"
// doesn't count, since its period is never an ending anyway.
fn may_follow_any_word(listing: Listing) -> Bool {
  listing.before.is_empty()
    and listing.after.get(0) == '.'
    and not chars.is_ascii_in_word(listing.after.get(1) else ' ')
}

// A key only stands for all of an entry that's ASCII letters and digits, with room for its edge.
fn add_entry(edit senses: Map<Int, u8>, entry: [u8], needs_capital: Bool, sense: Sense) {
  if entry.size >= 7 or not entry.all(byte => chars.is_ascii_in_word(byte)) {
    add_any_case(edit senses, entry, :unclear)
  } else if needs_capital {
    add_sense(edit senses, entry, sense)
  } else {
    add_any_case(edit senses, entry, sense)
  }
}

fn add_any_case(edit senses: Map<Int, u8>, text: [u8], sense: Sense) {
  add_sense(edit senses, text.last_items(8).upper_ascii(), sense)
  add_sense(edit senses, text.last_items(8).lower_ascii(), sense)
}

// Gives a sense to the text's last word.
fn add_sense(edit senses: Map<Int, u8>, text: [u8], sense: Sense) {
  last = text.last_items(7)
  var bytes = [u8(0); 8]
  bytes[7 - last.size..7].copy_from(last)
  edit known = senses.get_or_insert(Int(word_key(bytes.load_be64(0))), 0)
  known = max(known, u8(Int(sense)))
}

// `behind` has a stop in its lowest byte, and then the seven bytes before it, nearest first. This
// returns a 1 in the byte that comes before the word.
inline fn edge_of(behind: u64) -> u64 {
  words.first_flagged(~words.in_words(behind) & (flags - 0x80))
}

// The key of the word before the stop. Only its first letter keeps its case.
inline fn word_key(behind: u64) -> u64 {
  edge = edge_of(behind)
  behind & (edge -% 1) & ((ones * 0x5f) | (edge >> 3)) & ~0xff
}

// `ahead` has the eight bytes after a stop. This hashes the first six bytes of the word that
// follows a gap of one or two, in any case.
inline fn opener_slot(ahead: u64) -> OpenerSlot {
  in_words = words.in_words(ahead)
  gap_bits = if (in_words & 0x8000) != 0 { 8 } else { 16 }
  end = words.first_flagged(~(in_words >> gap_bits) & flags)
  u16(hash((ahead >> gap_bits) & (end -% 1) & 0x5f5f_5f5f_5f5f) >> (64 - opener_bits))
}

// The bytes before the next word, padded as gaps.stet pads them.
inline fn gap_key(ahead: u64) -> u64 { ahead | (0 -% words.first_flagged(words.in_words(ahead))) }

// The clues that need no lookup.
inline fn direct_clues(behind: u64, ahead: u64) -> u64 {
  is_lowercase = ((ahead >> 5) & (ahead >> 6) & words.first_flagged(words.in_words(ahead))) != 0
  edge_clue(behind)
    | (if is_lowercase { u64(lowercase_next) } else { 0 })
    | (if (behind & 0xff) == '.' { 0 } else { u64(Int(Sense.other_stop)) })
}

// A word is in mid-line if the byte before it is no line feed, and the one before that is no space.
inline fn edge_clue(behind: u64) -> u64 {
  edge = edge_of(behind)
  byte = (edge <<% 8) -% edge
  is_odd = (((behind ^ (ones * '&')) & byte) == 0) | ((behind & byte & flags) != 0)
  is_period = ((behind ^ (ones * '.')) & byte) == 0
  is_mid_line =
    (((behind ^ (ones * '\n')) & byte) != 0) & ((words.visible(behind) & (byte <<% 8)) != 0)
  if is_odd {
    clue_of(:odd)
  } else if is_period {
    clue_of(:period)
  } else if is_mid_line {
    clue_of(:mid_line)
  } else {
    clue_of(:may_start_line)
  }
}

inline fn clue_of(edge: Edge) -> u64 { u64(Int(edge) << edge_shift) }

// Stops are taken in groups, and each group in rows that fill a vector.
const row_size = 8
const group_size = 96

// Writes down the stops that don't surely run on, and returns how many there are.
pub simd fn Glance.sift(
  self,
  text: [u8],
  stops: [u16],
  edit kept: [Judged; marks.capacity],
) -> Size {
  var behind = [u64(0); group_size], ahead = [u64(0); group_size], clues = [u8(0); group_size]
  var next_words = [OpenerSlot(0); group_size], gap_slots = [gaps.Slot(0); group_size]
  var count: Size = 0
  for group in stops.chunks(group_size) {
    for index, after in group {
      if 8 <= after <= text.size - 8 {
        behind[index] = text.load_be64(after - 8)
        ahead[index] = text.load_le64(after)
      } else {
        behind[index] = 0  // That's no period, so the glance will be unsure.
      }
    }

    // The bytes on each side are replaced by their keys.
    for row in 0..group.size.ceil_div(row_size) {
      for lane in 0..row_size {
        index = row * row_size + lane
        clues[index] = u8.wrap(direct_clues(behind[index], ahead[index]))
        next_words[index] = opener_slot(ahead[index])
        behind[index] = word_key(behind[index])
        ahead[index] = gap_key(ahead[index])
        gap_slots[index] = gaps.slot_of(ahead[index])
      }
    }

    for index, after in group {
      slot = gap_slots[index]
      sense = @senses.get(Int.wrap(behind[index]))
      likely = verdicts[clues[index] | sense | @openers[next_words[index]] | gaps.known.clues[slot]]
      verdict: Verdict = if gaps.known.keys[slot] == ahead[index] { likely } else { :unsure }

      // It's written either way, since a branch would cost more.
      kept[count] = Judged { after, gap: gaps.known.shapes[slot], verdict }
      count += Int(verdict is not :runs_on)
    }
  }

  count
}
