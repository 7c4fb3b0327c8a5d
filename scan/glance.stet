// Judges most periods at a glance, from the eight bytes on each side. Vector code finds the words
// in those, for many stops at once, and then there's one lookup each for the word before, the gap
// after and the next word. Hardly anything here branches on the copy, since a processor can't guess
// which period is an ending. If a glance is unsure, endings.stet decides.

part proofs/glance_keys, proofs/glance_sifting, proofs/glance_tables, proofs/glance_verdicts

import ./chars { Lines }
import ./closing_marks
import ./endings
import ./gaps { Shape }
import ./lexicon { Lexicon }
import ./marks
import ./matching { Kind, Listing, is_spelled }
import ./titles
import ./word_table { WordTable }
import ./words { flags, hash, ones }

pub type Verdict = runs_on | ends | unsure

// A stop that ends at `after`. If it ends a sentence, `gap` is what follows.
pub data Judged { after: u16 = 0, gap: Shape = Shape {}, verdict: Verdict = :runs_on }

// Whether it's either unsure, or says what the full rules do of the stop that ends at `after`.
pub spec fn Verdict.is_right(self, gap: Shape, text: Str, after: Int, lexicon: Lexicon) -> Bool {
  require text.size <= Size.max_items()

  match self {
    :unsure => true
    :runs_on => not endings.ends_after(text, after, lexicon)
    :ends => endings.ends_after(text, after, lexicon)
      and endings.candidate_at(text, after, lexicon.lines).end == after + gap.closers_end
      and endings.candidate_at(text, after, lexicon.lines).next_start == after + gap.spaces_end
  }
}

// What a word says about a period right after it. If it's several of these, the last one counts.
type Sense =
  | ordinary
  // It's an initial only after a period, as in "p.m."
  | small_letter
  // One or two digits, which may number a list.
  | number
  // It may be part of an exception.
  | doubtful
  // An abbreviation, or a capital that stands alone.
  | abbreviation
  // Its last ASCII letters and digits don't tell, as with "e.g." or "Dña."
  | unclear
  | title
  // The stop isn't a period. All of this one's bits are set, so it wins when clues are joined.
  | other_stop

// What comes before the word's ASCII letters and digits. `odd` is & or part of a longer character.
type Edge = mid_line | may_start_line | period | odd

// What follows the gap. A `capital` may be a digit too, and is surely not an opener.
type Next = capital | may_open | lowercase | paragraph

// The rules of endings.is_ending, as far as these clues go. If the two come to differ, the proof in
// proofs/glance_verdicts.stet fails.
table verdict_for(sense: Sense, edge: Edge, next: Next) -> Verdict {
  :unclear or :other_stop        | _                            | _          => :unsure
  :ordinary                      | _                            | :lowercase => :runs_on
  :ordinary                      | _                            | _          => :ends
  _                              | :odd                         | _          => :unsure
  :title                         | :period                      | _          => :unsure
  :title                         | _                            | _          => :runs_on
  _                              | _                            | :paragraph => :ends
  _                              | _                            | :lowercase => :runs_on
  :number                        | :mid_line or :period         | _          => :ends
  :small_letter                  | :mid_line or :may_start_line | _          => :ends
  :abbreviation or :small_letter | _                            | :capital   => :runs_on
  _                              | _                            | _          => :unsure
}

// Clues are the bits of an index into `verdicts`. The Sense has the lowest three, and the Edge the
// next two. The word after a wide gap isn't looked up, so it may be an opener.
const edge_shift = 3
const lowercase_next: u8 = 0x20
const opener_next = gaps.wide

const verdicts = all_verdicts()

fn all_verdicts() -> [Verdict; 256] {
  var all = [Verdict.unsure; 256]
  for clues in 0..256 {
    all[clues] =
      verdict_for(Sense.all[clues & 7], Edge.all[(clues >> edge_shift) & 3], next_of(u8(clues)))
  }

  all
}

fn next_of(clues: u8) -> Next {
  if (clues & gaps.breaks_paragraph) != 0 { return :paragraph }
  if (clues & lowercase_next) != 0 { return :lowercase }
  if (clues & opener_next) != 0 { :may_open } else { :capital }
}

const opener_bits = 12
type OpenerSlot = u16 where it < 1 << opener_bits

// It has `opener_next` at the hash of each opener's first bytes.
type Openers = [u8; 1 << opener_bits]

pub type Glance { senses: WordTable, openers: Openers, lines: Lines }

// Whether its tables were made from this lexicon.
pub spec fn Glance.suits(self, lexicon: Lexicon) -> Bool {
  opaque

  has_senses(@senses, lexicon.all())
    and has_openers(@openers, lexicon.all())
    and @lines == lexicon.lines
}

pub fn Glance.new(lexicon: Lexicon) -> Glance {
  claim result.suits(lexicon)

  listings = lexicon.listings()
  prove listings == lexicon.all()
  Glance {
    senses: table_of_senses(listings),
    openers: table_of_openers(listings),
    lines: lexicon.lines,
  }
}

fn table_of_senses(listings: [Listing]) -> WordTable {
  claim has_senses(result, listings)

  if listings.any(listing => may_follow_any_word(listing)) {
    return WordTable.blank(Sense.unclear.clue())
  }

  var senses = copy basic_senses.by_key
  for done, listing in listings {
    invariant every key: Int {
      if word_table.is_key(key) {
        (senses.get(key) else 0) == sense_among(listings[..done], key).clue()
      }
    }

    prove every key: Int {
      sense_among(listings[..done + 1], key).clue()
        == max(sense_among(listings[..done], key).clue(), sense_from(listing, key).clue())
    }

    sense = sense_of(listing)
    if sense is :ordinary { continue }
    raise(edit senses, key_of(listing.before.bytes.upper_ascii()), sense)
    if takes_any_case(listing) {
      raise(edit senses, key_of(listing.before.bytes.lower_ascii()), sense)
    }
  }

  WordTable.new(senses, Sense.unclear.clue())
}

fn raise(edit senses: Map<Int, u8>, key: Int, sense: Sense) {
  edit known = senses.get_or_insert(key, 0)
  known = max(known, sense.clue())
}

inline fn Sense.clue(self) -> u8 { u8(Int(self)) }

// The senses that letters and numbers have on any desk.
const basic_senses = all_basic_senses()

type BasicSenses { by_key: Map<Int, u8> }
  claim every key, _ in @by_key { word_table.is_key(key) }
  claim every key: Int {
    if word_table.is_key(key) { (@by_key.get(key) else 0) == basic_sense(key).clue() }
  }

fn all_basic_senses() -> BasicSenses {
  var senses = Map<Int, u8>()
  for bytes in 0..1 << 16 {
    invariant every key: Int {
      senses.get(key)
        == if word_table.is_key(key) and key < bytes * 256 and basic_sense(key) is not :ordinary {
          basic_sense(key).clue()
        } else {
          none
        }
    }

    sense = basic_sense(bytes * 256)
    if sense is not :ordinary { senses[bytes * 256] = sense.clue() }
  }

  BasicSenses { by_key: senses }
}

// In a key, a digit that isn't its word's first has lost the bit 0x20.
fn basic_sense(key: Int) -> Sense {
  match (key / 0x1_0000, key / 0x100 % 0x100) {
    (0, 'A'..='Z') => :abbreviation
    (0, 'a'..='z') => :small_letter
    (0, '0'..='9') | ('0'..='9', 0x10..=0x19) => :number
    else => :ordinary
  }
}

// The sense that an entry gives to the word before its anchor.
fn sense_of(listing: Listing) -> Sense {
  match listing.kind {
    :title | :abbreviation if not fits_key(listing.before) => :unclear
    :title => :title
    :abbreviation => :abbreviation
    :exception if listing.after.get(0) == '.' => :doubtful
    :exception | :opener | :elision | :speech_verb => :ordinary
  }
}

fn takes_any_case(listing: Listing) -> Bool {
  not listing.needs_capital or sense_of(listing) is :unclear | :doubtful
}

// Whether it's an exception like ". Go", which leaves no word with a clear sense. One like ".NET"
// doesn't count, since its period is never an ending anyway.
fn may_follow_any_word(listing: Listing) -> Bool {
  listing.before.is_empty()
    and listing.after.get(0) == '.'
    and not chars.is_ascii_in_word(listing.after.get(1) else ' ')
}

// A key only stands for all of an entry that's ASCII letters and digits, with room for its edge.
fn fits_key(entry: [u8]) -> Bool {
  entry.size < 7 and entry.all(byte => chars.is_ascii_in_word(byte))
}

// The key of the text's last word.
fn key_of(text: [u8]) -> Int {
  claim is_key_of(u64.wrap(result), text, text.size) and word_table.is_key(result)
  claim never panics

  last = text.last_items(7)
  var bytes = [u8(0); 8]
  bytes[7 - last.size..7].copy_from(last)
  behind = bytes.load_be64(0)
  proof finds_key(behind, text, text.size)
  Int(word_key(behind))
}

// An opener's word may come after some marks, as in 'Tis.
fn table_of_openers(listings: [Listing]) -> Openers {
  claim has_openers(result, listings)

  var openers = [u8(0); 1 << opener_bits]
  for done, listing in listings {
    if listing.kind is not :opener { continue }
    entry = listing.before.bytes
    for start in 0..entry.size {
      invariant has_openers(openers, listings[..done]) and has_words(openers, entry, start)

      if starts_word(entry, start) { openers[slot_of_word(entry, start)] = opener_next }
    }
  }

  openers
}

fn starts_word(entry: [u8], start: Size) -> Bool {
  not chars.is_ascii_in_word(entry.get(start - 1) else ' ')
}

fn slot_of_word(entry: [u8], start: Size) -> OpenerSlot {
  require start <= entry.size

  opener_slot(entry[start..].load_le64_padded() <<% 8)
}

// `behind` has a stop in its lowest byte, and then the seven bytes before it, nearest first. This
// returns a 1 in the byte that comes before the word.
inline fn edge_of(behind: u64) -> u64 {
  words.first_flagged(~words.in_words(behind) & (flags - 0x80))
}

// The key of the word before the stop. Only its first letter keeps its case.
inline fn word_key(behind: u64) -> u64 {
  edge = edge_of(behind)
  behind & (edge -% 1) & ((ones * 0x5f) | (edge >> 3)) & ~0xff
}

// `ahead` has the eight bytes after a stop. This returns the first six bytes of the word that
// follows a gap of one or two, in any case.
inline fn opener_key(ahead: u64) -> u64 {
  in_words = words.in_words(ahead)
  gap_bits = if (in_words & 0x8000) != 0 { 8 } else { 16 }
  end = words.first_flagged(~(in_words >> gap_bits) & flags)
  (ahead >> gap_bits) & (end -% 1) & 0x5f5f_5f5f_5f5f
}

inline fn opener_slot(ahead: u64) -> OpenerSlot {
  u16(hash(opener_key(ahead)) >> (64 - opener_bits))
}

// The bytes before the next word, padded as gaps.stet pads them.
inline fn gap_key(ahead: u64) -> u64 { ahead | (0 -% words.first_flagged(words.in_words(ahead))) }

// The clues that need no lookup.
inline fn direct_clues(behind: u64, ahead: u64) -> u64 {
  is_lowercase = ((ahead >> 5) & (ahead >> 6) & words.first_flagged(words.in_words(ahead))) != 0
  edge_clue(behind)
    | (if is_lowercase { u64(lowercase_next) } else { 0 })
    | (if (behind & 0xff) == '.' { 0 } else { u64(Int(Sense.other_stop)) })
}

// A word is in mid-line if the byte before it is no line feed, and the one before that is no space.
inline fn edge_clue(behind: u64) -> u64 {
  edge = edge_of(behind)
  byte = (edge <<% 8) -% edge
  is_odd = (((behind ^ (ones * '&')) & byte) == 0) | ((behind & byte & flags) != 0)
  is_period = ((behind ^ (ones * '.')) & byte) == 0
  is_mid_line =
    (((behind ^ (ones * '\n')) & byte) != 0) & ((words.visible(behind) & (byte <<% 8)) != 0)
  if is_odd {
    clue_of(:odd)
  } else if is_period {
    clue_of(:period)
  } else if is_mid_line {
    clue_of(:mid_line)
  } else {
    clue_of(:may_start_line)
  }
}

inline fn clue_of(edge: Edge) -> u64 { u64(Int(edge) << edge_shift) }

inline fn Glance.look_up(
  self,
  clues: u8,
  word: u64,
  next_word: OpenerSlot,
  gap: u64,
  gap_slot: gaps.Slot,
) -> Verdict {
  sense = @senses.get(Int.wrap(word))
  likely = verdicts[clues | sense | @openers[next_word] | gaps.known.clues[gap_slot][Int(@lines)]]
  if gaps.known.keys[gap_slot] == gap { likely } else { :unsure }
}

// What `sift` makes of one stop.
pub spec fn Glance.judge(self, text: [u8], after: u16) -> Judged {
  opaque

  claim result.after == after

  if not (8 <= after <= text.size - 8) { return Judged { after, verdict: :unsure } }
  ahead = text.load_le64(after)
  gap = gaps.known.shapes[gaps.slot_of(gap_key(ahead))]
  Judged { after, gap, verdict: @verdict_on(text.load_be64(after - 8), ahead) }
}

// A sure glance gives the full rules' answer, for any story and any desk.
pub proof fn is_never_wrong(quick: Glance, lexicon: Lexicon, text: Str, base: Size, after: u16) {
  require text.size <= Size.max_items()
  require quick.suits(lexicon), base <= text.size

  spec judged = quick.judge(text.bytes[base..], after)
  claim judged.verdict.is_right(judged.gap, text, base + after, lexicon)

  if 8 <= after <= text.size - base - 8 {
    agrees_with_full_rules(quick, lexicon, text, base + after)
  }
}

// Whether `kept` has those of the first few stops that don't surely run on, in order.
pub spec fn Glance.has_sifted(self, text: [u8], stops: [u16], done: Int, kept: [Judged]) -> Bool {
  require 0 <= done <= stops.size

  (every later in 0..kept.size {
    every earlier in 0..later { kept[earlier].after < kept[later].after }
  })
    and (every judged in kept {
      done > 0
        and stops[0] <= judged.after <= stops[done - 1]
        and (judged.verdict is :unsure
          or (judged.verdict is :ends and judged == @judge(text, judged.after)))
    })
    and every index in 0..done {
      @judge(text, stops[index]).verdict is :runs_on
        or any judged in kept { judged.after == stops[index] }
    }
}

// Stops are taken in groups, and each group in rows that fill a vector.
const row_size = 8
const group_size = 96

// Writes down the stops that don't surely run on, and returns how many there are.
pub simd fn Glance.sift(
  self,
  text: [u8],
  stops: [u16],
  edit kept: [Judged; marks.capacity],
) -> Size {
  proved require stops.size <= marks.capacity and marks.rise(stops)
  claim result <= stops.size and @has_sifted(text, stops, stops.size, kept[..result])
  claim never panics
  claim terminates

  var behind = [u64(0); group_size], ahead = [u64(0); group_size], clues = [u8(0); group_size]
  var next_words = [OpenerSlot(0); group_size], gap_slots = [gaps.Slot(0); group_size]
  var count: Size = 0
  var first: Size = 0
  while first < stops.size {
    invariant count <= first <= stops.size and @has_sifted(text, stops, first, kept[..count])

    group = stops[first..min(first + group_size, stops.size)]
    for index, after in group {
      invariant every done in 0..index { is_loaded(text, group[done], behind[done], ahead[done]) }

      if 8 <= after <= text.size - 8 {
        behind[index] = text.load_be64(after - 8)
        ahead[index] = text.load_le64(after)
      } else {
        behind[index] = 0  // That's no period, so the glance will be unsure.
      }
    }

    // The bytes on each side are replaced by their keys.
    spec loaded = Lanes { behind, ahead, clues, next_words, gap_slots }
    for row in 0..group.size.ceil_div(row_size) {
      invariant Lanes { behind, ahead, clues, next_words, gap_slots }.are_keyed(
        loaded,
        row * row_size,
      )

      for lane in 0..row_size {
        invariant Lanes { behind, ahead, clues, next_words, gap_slots }.are_keyed(
          loaded,
          row * row_size + lane,
        )

        index = row * row_size + lane
        clues[index] = u8.wrap(direct_clues(behind[index], ahead[index]))
        next_words[index] = opener_slot(ahead[index])
        behind[index] = word_key(behind[index])
        ahead[index] = gap_key(ahead[index])
        gap_slots[index] = gaps.slot_of(ahead[index])
      }
    }

    for index, after in group {
      invariant count <= first + index and @has_sifted(text, stops, first + index, kept[..count])

      spec earlier = kept[..count]
      slot = gap_slots[index]
      verdict = @look_up(clues[index], behind[index], next_words[index], ahead[index], slot)

      // It's written either way, since a branch would cost more.
      kept[count] = Judged { after, gap: gaps.known.shapes[slot], verdict }
      proof sifts_one_more(
        self,
        text,
        stops,
        first + index,
        earlier,
        kept[count],
        loaded.behind[index],
        loaded.ahead[index],
      )
      count += Int(verdict is not :runs_on)
    }

    first += group.size
  }

  count
}
