// A Style's lists, in one hash table that's searched straight from the story's bytes.

import unicode
import ../style { Style }
import ./chars

pub type Kind = title | abbreviation | exception | opener | elision | speech_verb

inline fn Kind.bit(self) -> u8 { u8(1) << Int(self) }

// An entry of a Style that could never match, which would silently leave copy unprotected.
pub data BadEntry { entry: Text, reason: Text }

pub BadEntry is Shown {
  fn text(self) -> Text { "the style's entry \"{@entry}\" {@reason}" }
}

// An entry is looked up at its anchor, which is the end of its last word, or in an exception, one
// of its stops. `before` and `after` are its text on each side, split at the spaces.
type Entry { kind: Kind, key: u64, needs_capital: Bool, before: List<Text>, after: List<Text> }

const bucket_bits = 12
const bucket_count = 1 << bucket_bits

// `kinds` has a byte for each bucket, with a bit for each Kind that's in it. It's small enough to
// stay in the fastest cache, and most words of a story go no further.
pub type Lexicon { buckets: List<List<Entry>>, kinds: List<u8> }
  where buckets.size == bucket_count and kinds.size == bucket_count

pub fn Lexicon.new(style: Style) -> Lexicon fails BadEntry {
  var lexicon = Lexicon {
    buckets: List.filled(bucket_count, List<Entry>()),
    kinds: List.filled(bucket_count, u8(0)),
  }

  for title in style.titles {
    lexicon.add_word(:title, title)

    // "dr." may be a hurried title, but "rep." may end a sentence.
    lexicon.add_word(:abbreviation, title.lower_ascii())
  }

  for word in style.abbreviations { lexicon.add_word(:abbreviation, word) }
  for word in style.openers { lexicon.add_word(:opener, word) }
  for word in style.speech_verbs { lexicon.add_word(:speech_verb, word) }
  for word in style.elisions {
    lexicon.add_word(:elision, word.trim_prefix("'").trim_prefix("’"))
  }

  for phrase in style.exceptions { lexicon.add_exception(phrase) }
  lexicon
}

fn Lexicon.add_word(edit self, kind: Kind, entry: Str) fails BadEntry {
  word = entry.trim().trim_suffix(".")
  if not chars.is_in_word(chars.before(word, word.size)) {
    fail BadEntry {
      entry,
      reason: "has to end in a letter or a digit, with at most a period after it",
    }
  }

  if word.char_list().any(char => char.is_space()) {
    fail BadEntry { entry, reason: "has a space, so list each of its words" }
  }

  @add(kind, word, "")
}

fn Lexicon.add_exception(edit self, entry: Str) fails BadEntry {
  phrase = unicode.words(entry).join(" ")
  var has_stop = false
  for (offset, char) in unicode.char_indices(phrase) {
    if chars.is_stop(char) {
      @add(:exception, phrase[..offset], phrase[offset..])
      has_stop = true
    }
  }

  if not has_stop {
    fail BadEntry { entry, reason: "has no mark that could end a sentence" }
  }
}

fn Lexicon.add(edit self, kind: Kind, before: Str, after: Str) {
  key = word_key(before, before.size)
  @kinds[bucket_of(key)] |= kind.bit()
  @buckets[bucket_of(key)].push(Entry {
    kind,
    key,
    needs_capital: chars.is_capital(chars.at(before, 0)),
    before: before.split(' ').map(word => Text(word)),
    after: after.split(' ').map(word => Text(word)),
  })
}

// Whether an entry of this kind has its anchor at this offset of the text.
pub inline fn Lexicon.has(self, kind: Kind, text: Str, anchor: Size) -> Bool {
  key = word_key(text, anchor)
  (@kinds[bucket_of(key)] & kind.bit()) != 0 and @bucket_has(kind, key, text, anchor)
}

fn Lexicon.bucket_has(self, kind: Kind, key: u64, text: Str, anchor: Size) -> Bool {
  @buckets[bucket_of(key)].any(entry => {
    entry.key == key and entry.kind == kind and entry.matches(text, anchor)
  })
}

fn Entry.matches(self, text: Str, anchor: Size) -> Bool {
  start = match_before(text, anchor, @before) else return false
  end = match_after(text, anchor, @after) else return false
  if @needs_capital and not chars.is_capital(chars.at(text, start)) { return false }

  not is_inside_word(text, start) and not is_inside_word(text, end)
}

fn is_inside_word(text: Str, offset: Size) -> Bool {
  chars.is_in_word(chars.before(text, offset)) and chars.is_in_word(chars.at(text, offset))
}

// Returns where the pattern starts, if it ends at the anchor.
fn match_before(text: Str, anchor: Size, pattern: [Text]) -> Size? {
  var start = anchor
  for index, word in reverse pattern {
    if not text.bytes[max(start - word.size, 0)..start].equals_no_case_ascii(word) { return none }
    start -= word.size
    if index > 0 {
      if not chars.before(text, start).is_space() { return none }
      start = chars.skip_spaces_back(text, start)
    }
  }

  start
}

// Returns where the pattern ends, if it starts at the anchor.
fn match_after(text: Str, anchor: Size, pattern: [Text]) -> Size? {
  var end = anchor
  for index, word in pattern {
    if index > 0 {
      if not chars.at(text, end).is_space() { return none }
      end = chars.skip_spaces(text, end)
    }

    if not text.bytes[end..min(end + word.size, text.size)].equals_no_case_ascii(word) {
      return none
    }

    end += word.size
  }

  end
}

inline fn bucket_of(key: u64) -> Int { Int((key *% 0x9e37_79b9_7f4a_7c15) >> (64 - bucket_bits)) }

const ones: u64 = 0x0101_0101_0101_0101

// Packs the ASCII letters and digits that end at an offset, at most eight, in lowercase. It tests
// all eight bytes at once, since a loop over a word would end at a branch that can't be predicted.
inline fn word_key(text: [u8], end: Size) -> u64 {
  bytes = if end >= 8 { text.load_le64(end - 8) } else { short_word(text[..end]) }
  lowered = bytes | (ones * 0x20)
  in_word = (bytes_within(lowered, 'a', 'z') | bytes_within(bytes, '0', '9')) & ~bytes
  length = (~in_word & (ones * 0x80)).leading_zeros() / 8
  if length == 0 { 0 } else { lowered >> (64 - 8 * length) }
}

// Returns fewer than eight bytes as the top of a little-endian word.
fn short_word(bytes: [u8]) -> u64 {
  var word: u64 = 0
  for byte in bytes { word = (word >> 8) | (u64(byte) << 56) }
  word
}

// Sets the top bit of each byte whose low seven bits are in the range. No sum carries out of its
// byte.
inline fn bytes_within(bytes: u64, low: u8, high: u8) -> u64 {
  seven_bits = bytes & (ones * 0x7f)
  (seven_bits + ones * u64(0x80 - low)) & ~(seven_bits + ones * u64(0x7f - high))
}
