// Matches one entry of a Style against the story, by the rule at the top of style.stet.

part proofs/matching

import ./chars
import ./titles
import ./words

pub type Kind = title | abbreviation | exception | opener | elision | speech_verb

// An entry as it's spelled on each side of its anchor, which is the end of its last word, or in an
// exception, one of its stops. A title has `from_title`, and so do the abbreviations that it makes.
pub data Listing { kind: Kind, needs_capital: Bool, from_title: Bool, before: Str, after: Str }

pub spec fn Kind.allows(self, from_title: Bool) -> Bool {
  self is :abbreviation or from_title == (self is :title)
}

pub spec fn Listing.is_valid(self) -> Bool {
  if not @kind.allows(@from_title) { return false }
  if @kind is :exception { return not @after.is_empty() and @after[0] != ' ' }
  @after.is_empty()
    and chars.is_in_word(chars.holding(@before, @before.size - 1))
    and not @before.bytes.has(' ')
    and @needs_capital == chars.is_capital(chars.holding(@before, 0))
}

// Whether this word ends at this offset of the text.
pub spec fn is_spelled(word: Str, text: Str, end: Int) -> Bool {
  start = end - word.size
  0 <= start
    and end <= text.size
    and (every index in start..end {
      text[index].lower_ascii() == word[index - start].lower_ascii()
    })
    and is_whole(word, text, start, end)
}

// Whether text[start..end] isn't part of a longer word, and starts with a capital if the word does.
pub spec fn is_whole(word: Str, text: Str, start: Int, end: Int) -> Bool {
  (chars.is_capital(chars.holding(text, start)) or not chars.is_capital(chars.holding(word, 0)))
    and not splits_word(text, start)
    and not splits_word(text, end)
}

pub spec fn splits_word(text: Str, offset: Int) -> Bool {
  chars.is_in_word(chars.holding(text, offset - 1))
    and chars.is_in_word(chars.holding(text, offset))
}

pub spec fn Listing.matches(self, text: Str, anchor: Size) -> Bool {
  require text.size <= Size.max_items()
  require text.is_boundary(anchor)

  @match_start(text, anchor) is not none
}

// Returns where the entry starts in the text, if it matches with its anchor at this offset.
pub inline fn Listing.match_start(self, text: Str, anchor: Size) -> Size? {
  proved require text.is_boundary(anchor)
  claim if @is_valid() and @kind is not :exception {
    (result is not none)
      == if @from_title {
        titles.spells_title(@before, text, anchor)
      } else {
        is_spelled(@before, text, anchor)
      }
  }

  claim if result is some(start) {
    text.is_boundary(start)
      and (not @from_title or start == titles.start_of(@before, @before.size, text, anchor))
  }

  claim if result is not none and not @before.is_empty() { words.ends_like(text, anchor, @before) }
  claim if result is not none and not @after.is_empty() and @after[0] != ' ' {
    text.get(anchor)?.lower_ascii() == @after[0].lower_ascii()
  }

  claim if result is not none and @after.size > 1 and @after[0] != ' ' and @after[1] != ' ' {
    text.get(anchor + 1)?.lower_ascii() == @after[1].lower_ascii()
  }

  claim never panics
  claim terminates

  end = try match_after(text, anchor, @after)
  found = if @from_title {
    titles.match_before(text, anchor, @before)
  } else {
    match_before(text, anchor, @before)
  }

  start = try found
  proof if @from_title and not @before.is_empty() and not splits_word(text, start) {
    titles.match_ends_alike(@before, @before.size, text, anchor, start)
  }

  if @needs_capital and not chars.is_capital(chars.at(text, start)) { return none }
  if is_inside_word(text, start) or is_inside_word(text, end) { none } else { start }
}

inline fn is_inside_word(text: Str, offset: Size) -> Bool {
  proved require text.is_boundary(offset)
  claim result == splits_word(text, offset)

  chars.is_in_word(chars.before(text, offset)) and chars.is_in_word(chars.at(text, offset))
}

// Returns where the pattern starts, if it ends at the anchor. A space matches any run of them.
inline fn match_before(text: Str, anchor: Size, pattern: [u8]) -> Size? {
  proved require text.is_boundary(anchor) and is_utf8(pattern)
  spec tail = tail_start(pattern)
  claim if result is some(start) {
    text.is_boundary(start) and ends_with_part(text, anchor, pattern, tail)
  }

  claim if result is some(start) {
    if tail == 0 {
      start == anchor - pattern.size
    } else {
      chars.holding(text, anchor - pattern.size + tail - 1).is_space()
    }
  }

  claim if tail == 0 and ends_with_part(text, anchor, pattern, 0) { result is not none }
  claim never panics

  var start = anchor
  for at, byte in reverse pattern {
    invariant start <= anchor and (text.is_boundary(start) or not pattern.is_boundary(at))
    invariant if at >= tail { start == anchor - pattern.size + at }
    invariant ends_with_part(text, anchor, pattern, max(at, tail))
    invariant if at < tail {
      chars.holding(text, anchor - pattern.size + tail - 1).is_space()
    }

    if byte == ' ' {
      if not chars.before(text, start).is_space() { return none }
      start = chars.skip_spaces_back(text, start)
    } else {
      if start == 0 or text[start - 1].lower_ascii() != byte.lower_ascii() { return none }
      start -= 1
    }
  }

  start
}

// Returns where the pattern ends, if it starts at the anchor.
inline fn match_after(text: Str, anchor: Size, pattern: [u8]) -> Size? {
  proved require text.is_boundary(anchor) and is_utf8(pattern)
  spec head = pattern.find_or_end(' ')
  claim if result is some(end) {
    text.is_boundary(end) and starts_with_part(text, anchor, pattern, head)
  }

  claim if pattern.is_empty() { result == anchor }
  claim never panics

  var end = anchor
  for at, byte in pattern {
    invariant end <= text.size and chars.rest_size(text, end) == chars.rest_size(pattern, at)
    invariant if at <= head { end == anchor + at }

    if byte == ' ' {
      if not chars.at(text, end).is_space() { return none }
      end = chars.skip_spaces(text, end)
    } else {
      if end == text.size or text[end].lower_ascii() != byte.lower_ascii() { return none }
      proof chars.stay_in_step(text, end, pattern, at)
      end += 1
    }
  }

  end
}
