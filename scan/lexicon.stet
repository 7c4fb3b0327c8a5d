// A Style's lists, in one hash table that's searched straight from the story's bytes.

part proofs/lexicon

import ../style { Style }
import ./chars { Lines }
import ./matching { Kind, Listing }
import ./style_entries { BadEntry, bare }
import ./titles
import ./words { flags, hash, ones }

// A Listing as it's stored. `start`, `anchor` and `end` are offsets in the lexicon's spellings.
data Entry {
  kind: Kind,
  needs_capital: Bool,
  from_title: Bool,
  start: Size,
  anchor: Size,
  end: Size,
}

const filter_bits = 12

// Entries that share a key are together, and `ranges` says where. `kinds` has a bit for each Kind
// at the hash of each key, and most words of a story go no further.
pub type Lexicon {
  kinds: [u8; 1 << filter_bits],
  ranges: Map<u64, (Size, Size)>,
  entries: List<Entry>,
  spellings: Text,
  // The style's one setting goes with its lists, since the same rules need both.
  pub readonly lines: Lines,
}
  claim every entry in @entries { entry.is_valid(@spellings) }
  claim every _, range in @ranges { range.0 <= range.1 <= @entries.size }
  claim every index, entry in @entries {
    is_filed(@kinds, @ranges, key_of(entry.listing(@spellings)), entry.kind, index)
  }

type Draft { entries: List<Entry> = [], spellings: Text = "" }
  claim every entry in @entries { entry.is_valid(@spellings) }

// Every entry, as a plain list.
pub spec fn Lexicon.all(self) -> [Listing] {
  opaque

  claim every listing in result { listing.is_valid() }

  @listings()
}

pub spec fn Lexicon.knows(self, kind: Kind, word: Str) -> Bool {
  any listing in @all() { listing.kind == kind and listing.before == word }
}

// Whether the word is one of these titles, or its spelling in capitals.
pub spec fn is_among(entries: [Text], word: Str) -> Bool {
  any entry in entries {
    bare(entry) == word
      or (titles.respelled(bare(entry)) is some(capitals) and bare(capitals) == word)
  }
}

// What `has` answers, with no hashing.
pub spec fn Lexicon.lists(self, kind: Kind, text: Str, anchor: Int) -> Bool {
  opaque

  require text.size <= Size.max_items()

  text.is_boundary(anchor)
    and any listing in @all() { listing.kind == kind and listing.matches(text, anchor) }
}

pub fn Lexicon.new(style: Style) -> Lexicon fails BadEntry {
  claim if succeeds {
    every word: Text { result.knows(:title, word) == is_among(style.titles, word) }
  }

  var draft = Draft {}
  for done, title in style.titles {
    invariant draft.has_just(style.titles[..done])

    draft.add_word(:title, title, from_title: true)
    if titles.respelled(bare(title)) is some(capitals) {
      draft.add_word(:title, capitals, from_title: true)
      draft.add_word(:abbreviation, capitals, from_title: true)
    }

    // "dr." may be a hurried title, but "rep." may end a sentence, and so may "WEATHER.GOV."
    draft.add_word(:abbreviation, title.lower_ascii(), from_title: true)
  }

  for word in style.abbreviations { draft.add_word(:abbreviation, word) }
  for word in style.openers {
    draft.add_word(:opener, word)
    style_entries.check_opener(word)
  }

  for word in style.speech_verbs { draft.add_word(:speech_verb, word) }
  for word in style.elisions {
    invariant draft.has_just(style.titles)

    draft.add_word(:elision, style_entries.elided(word))
    style_entries.check_elision(word)
  }

  for phrase in style.exceptions { draft.add_exception(phrase) }

  draft.finish(if style.paragraph_per_line { :paragraphs } else { :wrapped })
}

fn Draft.add_word(edit self, kind: Kind, entry: Str, from_title: Bool = false) fails BadEntry {
  proved require kind is not :exception and kind.allows(from_title)
  claim if succeeds {
    every word: Text {
      @has_title(word) == ((old self).has_title(word) or (kind is :title and word == bare(entry)))
    }
  }

  word = style_entries.read_word(entry)
  @add(kind, word, [word.size], from_title)
}

fn Draft.add_exception(edit self, entry: Str) fails BadEntry {
  claim every word: Text { @has_title(word) == (old self).has_title(word) }

  exception = style_entries.read_exception(entry)
  @add(:exception, exception.phrase, exception.stops, from_title: false)
}

fn Draft.add(edit self, kind: Kind, spelling: Str, anchors: [Size], from_title: Bool) {
  proved require kind.allows(from_title)
  proved require every anchor in anchors {
    spelling.is_boundary(anchor)
      and spelling.get(anchor) != ' '
      and (anchor < spelling.size) == (kind is :exception)
  }

  proved require kind is :exception
    or (chars.is_in_word(chars.holding(spelling, spelling.size - 1))
      and not spelling.bytes.has(' '))
  claim every word: Text {
    @has_title(word)
      == ((old self).has_title(word) or (kind is :title and word == spelling and anchors.size > 0))
  }

  start = @spellings.size
  needs_capital = chars.is_capital(chars.at(spelling, 0))
  @spellings.add(spelling)
  for anchor in anchors {
    invariant every index in old @entries.size..@entries.size {
      @entries[index].kind == kind
        and (kind is :exception or @entries[index].listing(@spellings).before == spelling)
    }

    @entries.push(Entry {
      kind,
      needs_capital,
      from_title,
      start,
      anchor: start + anchor,
      end: @spellings.size,
    })
  }
}

fn Draft.finish(take self, lines: Lines) -> Lexicon {
  claim every word: Text { result.knows(:title, word) == (old self).has_title(word) }

  Draft { entries: listed, spellings: joined } = take self
  keys = listed.map(entry => key_of(entry.listing(joined)))
  var kinds = [u8(0); 1 << filter_bits], ranges = Map<u64, (Size, Size)>(), entries = List<Entry>()
  entries.reserve_exact(listed.size)
  order = keys.sorted_indexes((a, b) => a < b)
  for done, index in order {
    invariant entries.size == done
      and every place in 0..done { entries[place] == listed[order[place]] }
    invariant every entry in entries { entry.is_valid(joined) }
    invariant every _, range in ranges { range.0 <= range.1 <= entries.size }
    invariant every place, entry in entries {
      is_filed(kinds, ranges, key_of(entry.listing(joined)), entry.kind, place)
    }

    kinds[filter_slot(keys[index])] |= bit_of(listed[index].kind)
    ranges.get_or_insert(keys[index], (entries.size, entries.size)).1 = entries.size + 1
    entries.push(listed[index])
  }

  prove every entry in listed { entries.has(entry) }
  prove every entry in entries { listed.has(entry) }
  lexicon = Lexicon { kinds, ranges, entries, spellings: joined, lines }
  proof unfold lexicon.all()
  prove every index, entry in lexicon.entries {
    lexicon.all()[index] == entry.listing(lexicon.spellings)
  }

  lexicon
}

fn key_of(listing: Listing) -> u64 { word_key(listing.before, listing.before.size) }
inline fn bit_of(kind: Kind) -> u8 { u8(1) << Int(kind) }
inline fn filter_slot(key: u64) -> Int { Int(hash(key) >> (64 - filter_bits)) }

pub fn Lexicon.listings(self) -> List<Listing> {
  claim never panics
  claim result.size == @entries.size
  claim every index, entry in @entries { result[index] == entry.listing(@spellings) }

  @entries.map(entry => entry.listing(@spellings))
}

inline fn Entry.listing(self, spellings: Str) -> Listing {
  proved require @is_inside(spellings)

  Listing {
    kind: @kind,
    needs_capital: @needs_capital,
    from_title: @from_title,
    before: spellings[@start..@anchor],
    after: spellings[@anchor..@end],
  }
}

// Whether an entry of this kind has its anchor at this offset of the text. A title's spelling isn't
// enough to make it one, so ask `titles.is_real` about those.
pub inline fn Lexicon.has(self, kind: Kind, text: Str, anchor: Size) -> Bool {
  proved require kind is not :title and text.is_boundary(anchor)
  claim result == @lists(kind, text, anchor)
  claim never panics
  claim terminates

  proof {
    unfold @all()
    matches_have_key(self, text, anchor)
  }

  key = word_key(text, anchor)

  // An exception that starts with its stop has the key 0, whatever word it follows.
  @has_under(key, kind, text, anchor)
    or (kind is :exception and key != 0 and @has_under(0, kind, text, anchor))
}

// An entry that matches. `index` is its place in the lexicon, and `start` is an offset in the text.
pub data Match { index: Size, start: Size }

// Returns the first title, from this index on, whose spelling ends at this offset of the text.
pub inline fn Lexicon.find_title(self, text: Str, end: Size, from: Size = 0) -> Match? {
  proved require text.is_boundary(end)
  claim if result is some(found) {
    from <= found.index < min(@all().size, Size.max_items())
      and @all()[found.index].kind is :title
      and @all()[found.index].match_start(text, end) == found.start
  }

  claim every index, listing in @all() {
    if index >= from and listing.kind is :title and listing.matches(text, end) {
      result is some(found) and found.index <= index
    }
  }

  claim never panics
  claim terminates

  proof matches_have_key(self, text, end)
  key = word_key(text, end)
  if not @may_have(key, :title) { return none }
  @find_under(key, :title, text, end, from)
}

inline fn Lexicon.has_under(self, key: u64, kind: Kind, text: Str, anchor: Size) -> Bool {
  proved require text.is_boundary(anchor)

  @may_have(key, kind) and @find_under(key, kind, text, anchor, 0) is not none
}

inline fn Lexicon.may_have(self, key: u64, kind: Kind) -> Bool {
  (@kinds[filter_slot(key)] & bit_of(kind)) != 0
}

// Returns the first match, from this index on, among the entries that have this key.
fn Lexicon.find_under(self, key: u64, kind: Kind, text: Str, anchor: Size, from: Size) -> Match? {
  proved require text.is_boundary(anchor)
  claim if result is some(found) {
    from <= found.index < @entries.size
      and @entries[found.index].kind == kind
      and @entries[found.index].listing(@spellings).match_start(text, anchor) == found.start
  }

  claim if @ranges.get(key) is some((first, end)) {
    every index in max(first, from)..(result?.index else end) {
      @entries[index].kind != kind or not @entries[index].listing(@spellings).matches(text, anchor)
    }
  }

  (first, end) = try @ranges.get(key)
  for index in max(first, from)..end {
    entry = @entries[index]
    if entry.kind == kind and entry.listing(@spellings).match_start(text, anchor) is some(start) {
      return Match { index, start }
    }
  }

  none
}

// Packs the ASCII letters and digits that end at an offset, at most eight, in lowercase. It tests
// all eight bytes at once, since a loop over a word would end at a branch that can't be predicted.
pub inline fn word_key(text: [u8], end: Size) -> u64 {
  proved require end <= text.size
  spec size = min(words.last_size(text, end), 8)
  claim every k in 0..8 {
    byte_of(result, k) == if k < size { text[end - size + k].lower_ascii() } else { 0 }
  }

  claim never panics

  bytes = if end >= 8 { text.load_le64(end - 8) } else { short_word(text[..end]) }
  prove every k in 0..8 { byte_of(bytes, k) == (text.get(end - 8 + k) else 0) }
  proof packs_last_word(bytes, size)
  last_word(bytes)
}

inline fn last_word(bytes: u64) -> u64 {
  lowered = bytes | (ones * 0x20)
  length = (~words.in_words(bytes) & flags).leading_zeros() / 8
  if length == 0 { 0 } else { lowered >> (64 - 8 * length) }
}

// Returns fewer than eight bytes as the top of a little-endian word.
fn short_word(bytes: [u8]) -> u64 {
  proved require bytes.size < 8
  claim every k in 0..8 { byte_of(result, k) == (bytes.get(bytes.size - 8 + k) else 0) }

  var word: u64 = 0
  for byte in bytes { word = (word >> 8) | (u64(byte) << 56) }

  word
}
