// A Style's lists, in one hash table that's searched straight from the story's bytes.

import unicode
import ../style { Style }
import ./chars
import ./words { flags, hash, ones }

pub type Kind = title | abbreviation | exception | opener | elision | speech_verb

inline fn Kind.bit(self) -> u8 { u8(1) << Int(self) }

// An entry of a Style that could never match, which would silently leave copy unprotected.
pub data BadEntry { entry: Text, reason: Text }

pub BadEntry is Shown {
  fn text(self) -> Text { "the style's entry \"{@entry}\" {@reason}" }
}

// An entry is looked up at its anchor, which is the end of its last word, or in an exception, one
// of its stops. `start`, `anchor` and `end` are offsets in the lexicon's spellings.
data Entry { kind: Kind, needs_capital: Bool, start: Size, anchor: Size, end: Size }

const filter_bits = 12

// Entries that share a key are together, and `ranges` says where. `kinds` has a bit for each Kind
// at the hash of each key, and most words of a story go no further.
pub type Lexicon {
  kinds: [u8; 1 << filter_bits],
  ranges: Map<u64, (Size, Size)>,
  entries: List<Entry>,
  spellings: Text,
}

type Draft { entries: List<Entry> = [], spellings: Text = "" }

pub fn Lexicon.new(style: Style) -> Lexicon fails BadEntry {
  var draft = Draft {}
  for title in style.titles {
    draft.add_word(:title, title)

    // "dr." may be a hurried title, but "rep." may end a sentence.
    draft.add_word(:abbreviation, title.lower_ascii())
  }

  for word in style.abbreviations { draft.add_word(:abbreviation, word) }
  for word in style.openers { draft.add_word(:opener, word) }
  for word in style.speech_verbs { draft.add_word(:speech_verb, word) }
  for word in style.elisions {
    draft.add_word(:elision, word.trim_prefix("'").trim_prefix("’"))
  }

  for phrase in style.exceptions { draft.add_exception(phrase) }
  draft.finish()
}

fn Draft.add_word(edit self, kind: Kind, entry: Str) fails BadEntry {
  word = entry.trim().trim_suffix(".")
  if not chars.is_in_word(chars.before(word, word.size)) {
    fail BadEntry {
      entry,
      reason: "has to end in a letter or a digit, with at most a period after it",
    }
  }

  if chars.skip(word, 0, char => not char.is_space()) < word.size {
    fail BadEntry { entry, reason: "has a space, so list each of its words" }
  }

  @add(kind, word, [word.size])
}

fn Draft.add_exception(edit self, entry: Str) fails BadEntry {
  phrase = unicode.words(entry).join(" ")
  var stops = List<Size>()
  for (offset, char) in unicode.char_indices(phrase) {
    if chars.is_stop(char) { stops.push(offset) }
  }

  if stops.is_empty() {
    fail BadEntry { entry, reason: "has no mark that could end a sentence" }
  }

  @add(:exception, phrase, stops)
}

fn Draft.add(edit self, kind: Kind, spelling: Str, anchors: [Size]) {
  start = @spellings.size
  needs_capital = chars.is_capital(chars.at(spelling, 0))
  @spellings.add(spelling)
  for anchor in anchors {
    @entries.push(Entry {
      kind,
      needs_capital,
      start,
      anchor: start + anchor,
      end: @spellings.size,
    })
  }
}

fn Draft.finish(take self) -> Lexicon {
  Draft { entries: listed, spellings: joined } = take self
  keys = listed.map(
    entry => word_key(joined.bytes[entry.start..entry.anchor], entry.anchor - entry.start)
  )
  var kinds = [u8(0); 1 << filter_bits], ranges = Map<u64, (Size, Size)>(), entries = List<Entry>()
  entries.reserve_exact(listed.size)
  for index in keys.sorted_indexes((a, b) => a < b) {
    kinds[filter_slot(keys[index])] |= listed[index].kind.bit()
    ranges.get_or_insert(keys[index], (entries.size, entries.size)).1 += 1
    entries.push(listed[index])
  }

  Lexicon { kinds, ranges, entries, spellings: joined }
}

inline fn filter_slot(key: u64) -> Int { Int(hash(key) >> (64 - filter_bits)) }

// An entry as it's spelled on each side of its anchor.
pub data Listing { kind: Kind, needs_capital: Bool, before: Str, after: Str }

pub fn Lexicon.listings(self) -> List<Listing> {
  @entries.map(entry => Listing {
    kind: entry.kind,
    needs_capital: entry.needs_capital,
    before: @spellings[entry.start..entry.anchor],
    after: @spellings[entry.anchor..entry.end],
  })
}

// Whether an entry of this kind has its anchor at this offset of the text.
pub inline fn Lexicon.has(self, kind: Kind, text: Str, anchor: Size) -> Bool {
  key = word_key(text, anchor)

  // An exception that starts with its stop has the key 0, whatever word it follows.
  @has_under(key, kind, text, anchor)
    or (kind is :exception and key != 0 and @has_under(0, kind, text, anchor))
}

inline fn Lexicon.has_under(self, key: u64, kind: Kind, text: Str, anchor: Size) -> Bool {
  (@kinds[filter_slot(key)] & kind.bit()) != 0 and @entries_have(key, kind, text, anchor)
}

fn Lexicon.entries_have(self, key: u64, kind: Kind, text: Str, anchor: Size) -> Bool {
  (first, end) = @ranges.get(key) else return false
  @entries[first..end].any(entry => entry.kind == kind and entry.matches(@spellings, text, anchor))
}

inline fn Entry.matches(self, spellings: [u8], text: Str, anchor: Size) -> Bool {
  end = match_after(text, anchor, spellings[@anchor..@end]) else return false
  start = match_before(text, anchor, spellings[@start..@anchor]) else return false
  if @needs_capital and not chars.is_capital(chars.at(text, start)) { return false }

  not is_inside_word(text, start) and not is_inside_word(text, end)
}

inline fn is_inside_word(text: Str, offset: Size) -> Bool {
  chars.is_in_word(chars.before(text, offset)) and chars.is_in_word(chars.at(text, offset))
}

// Returns where the pattern starts, if it ends at the anchor. A space matches any run of them.
inline fn match_before(text: Str, anchor: Size, pattern: [u8]) -> Size? {
  var start = anchor
  for byte in reverse pattern {
    if byte == ' ' {
      if not chars.before(text, start).is_space() { return none }
      start = chars.skip_spaces_back(text, start)
    } else {
      if start == 0 or text[start - 1].lower_ascii() != byte.lower_ascii() { return none }
      start -= 1
    }
  }

  start
}

// Returns where the pattern ends, if it starts at the anchor.
inline fn match_after(text: Str, anchor: Size, pattern: [u8]) -> Size? {
  var end = anchor
  for byte in pattern {
    if byte == ' ' {
      if not chars.at(text, end).is_space() { return none }
      end = chars.skip_spaces(text, end)
    } else {
      if end == text.size or text[end].lower_ascii() != byte.lower_ascii() { return none }
      end += 1
    }
  }

  end
}

// Packs the ASCII letters and digits that end at an offset, at most eight, in lowercase. It tests
// all eight bytes at once, since a loop over a word would end at a branch that can't be predicted.
inline fn word_key(text: [u8], end: Size) -> u64 {
  bytes = if end >= 8 { text.load_le64(end - 8) } else { short_word(text[..end]) }
  lowered = bytes | (ones * 0x20)
  length = (~words.in_words(bytes) & flags).leading_zeros() / 8
  if length == 0 { 0 } else { lowered >> (64 - 8 * length) }
}

// Returns fewer than eight bytes as the top of a little-endian word.
fn short_word(bytes: [u8]) -> u64 {
  var word: u64 = 0
  for byte in bytes { word = (word >> 8) | (u64(byte) << 56) }
  word
}
