// Limits, and the size of a text in each of their units.

part proofs/sizes

import ./char_counts
import ./scan/chars

// The most that an outlet takes. Bytes are UTF-8's, and characters are Unicode code points. A word
// is a longest run of characters that aren't Unicode white space.
pub type Limit = bytes(Int) | characters(Int) | utf16_units(Int) | words(Int)

pub fn Limit.most(self) -> Int {
  match self {
    :bytes(most) | :characters(most) | :utf16_units(most) | :words(most) => most
  }
}

// Writes a size in this limit's unit, as in "20 words".
pub fn Limit.with_unit(self, size: Size) -> Text {
  size.with_noun(match self {
    :bytes(_) => "byte"
    :characters(_) => "character"
    :utf16_units(_) => "UTF-16 unit"
    :words(_) => "word"
  })
}

pub spec fn Limit.allows(self, text: Str) -> Bool {
  match self {
    :bytes(most) | :characters(most) | :utf16_units(most) | :words(most) => @size_of(text) <= most
  }
}

pub spec fn Limit.size_of(self, text: Str) -> Int {
  opaque

  claim 0 <= result <= text.size

  match self {
    :bytes(_) => text.size
    :characters(_) => text.char_count()
    :utf16_units(_) => utf16_of_utf8(text).size
    :words(_) => words_before(text, text.size)
  }
}

// How much the suffix adds to the size of a text that ends in a word.
pub spec fn Limit.size_of_suffix(self, suffix: Str) -> Int {
  @size_of(suffix) - Int(self is :words(_) and starts_word(suffix, 0))
}

// How many words start before this offset.
spec fn words_before(text: Str, offset: Int) -> Int {
  claim 0 <= result <= max(offset, 0)
  claim if offset > 0 and starts_word(text, 0) { result > 0 }

  if offset <= 0 {
    0
  } else {
    words_before(text, offset - 1) + Int(starts_word(text, offset - 1))
  }
}

spec fn starts_word(text: Str, offset: Int) -> Bool {
  chars.holding(text, offset - 1).is_space() and not chars.holding(text, offset).is_space()
}

// Returns the text's size in this limit's unit.
pub fn Limit.measure(self, text: Str) -> Size {
  claim result == @size_of(text)

  match self {
    :bytes(_) => text.size
    :characters(_) => text.char_count()
    :utf16_units(_) => text.utf16_size()
    :words(_) => count_words(text)
  }
}

// Returns how much the suffix adds to the size of a text that ends in a word.
pub fn Limit.measure_suffix(self, suffix: Str) -> Size {
  claim result == @size_of_suffix(suffix)

  continues_word = self is :words(_) and not chars.at(suffix, 0).is_space()
  @measure(suffix) - Int(continues_word)
}

fn count_words(text: Str) -> Size {
  claim result == words_before(text, text.size)

  var count: Size = 0, start = chars.skip_spaces(text, 0)
  while start < text.size {
    decreases text.size - start
    invariant count == words_before(text, start)
      and (start == text.size or starts_word(text, start))

    spec word_start = start
    end = chars.skip(text, start, char => not char.is_space())
    start = chars.skip_spaces(text, end)
    proof no_word_starts(text, word_start + 1, start)
    count += 1
  }

  count
}
