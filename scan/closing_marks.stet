// Reads the closing marks that follow an ending's stop. They may have spaces among them, as in
// `'Go.' "`.

part proofs/closing_marks

import ./chars { Lines }

// Whether text[..end] ends in a stop, with perhaps some closing marks.
pub spec fn ends_in_stop(text: Str, end: Int, lines: Lines) -> Bool {
  opaque

  require text.size <= Size.max_items()

  any stop in 0..end {
    chars.is_stop(chars.holding(text, stop)) and are_closing(text, stop + 1, end, lines)
  }
}

pub spec fn are_closing(text: Str, from: Int, to: Int, lines: Lines) -> Bool {
  require text.size <= Size.max_items()

  every index in from..to {
    chars.is_closer(chars.holding(text, index)) or is_inner_space(text, index, lines)
  }
}

spec fn is_inner_space(text: Str, index: Int, lines: Lines) -> Bool {
  opaque

  require text.size <= Size.max_items()
  claim if result { chars.holding(text, index).is_space() }

  any from: Size, to: Size {
    from <= index < to
      and text.is_boundary(from)
      and text.is_boundary(to)
      and chars.are_spaces(text, from, to)
      and may_be_inner(text, from, to, lines)
  }
}

// Whether the spaces at text[from..to] start no paragraph, and have a single closing mark on one
// side and a double one on the other.
inline fn may_be_inner(text: Str, from: Size, to: Size, lines: Lines) -> Bool {
  proved require from <= to and text.is_boundary(from) and text.is_boundary(to)

  (left, right) = (chars.before(text, from), chars.at(text, to))
  from < to
    and ((is_single(left) and (is_double(right) or text[to..].starts_with("''")))
      or (is_single(right) and (is_double(left) or text[..from].ends_with("''"))))
    and not chars.breaks_paragraph(text[from..to], lines)
}

inline fn is_single(char: Char) -> Bool { char is '\'' | '’' }
inline fn is_double(char: Char) -> Bool { char is '"' | '”' }

// Returns the end of the closing marks that start here. Those after a space only count if a space
// or the story's end follows them, since a mark before a word opens the next sentence.
pub inline fn skip(text: Str, from: Size, lines: Lines) -> Size {
  proved require text.is_boundary(from)
  claim from <= result and text.is_boundary(result) and are_closing(text, from, result, lines)
  claim result == from or chars.is_closer(chars.holding(text, result - 1))
  claim result == chars.skip_closers(text, from)
    or goes_on(text, chars.skip_closers(text, from), lines)
  claim never panics
  claim terminates

  end = chars.skip_closers(text, from)
  if end > from { skip_spaced(text, end, lines) } else { end }
}

fn skip_spaced(text: Str, from: Size, lines: Lines) -> Size {
  proved require text.is_boundary(from)
  claim from <= result and text.is_boundary(result) and are_closing(text, from, result, lines)
  claim result == from or chars.is_closer(chars.holding(text, result - 1))
  claim result == from or goes_on(text, from, lines)
  claim never panics
  claim terminates

  var end = from
  loop {
    decreases text.size - end
    invariant end == from
      or (chars.is_closer(chars.holding(text, end - 1)) and goes_on(text, from, lines))

    next = chars.skip_spaces(text, end)
    if not may_be_inner(text, end, next, lines) { return end }
    further = chars.skip_closers(text, next)
    if not chars.at(text, further).is_space() { return end }
    end = further
  }
}

// Looks back over closing marks for their stop. It remembers the places from which it has found
// one, so that a long row of marks and spaces is only read once.
pub type StopSearch { pub readonly text: Str, pub readonly lines: Lines, known_ends: Set<Int> }
  claim every end in @known_ends { ends_in_stop(@text, end, @lines) }

pub inline fn StopSearch.new(text: Str, lines: Lines) -> StopSearch {
  StopSearch { text, lines, known_ends: Set() }
}

// Whether text[..end] ends in a stop and its closing marks.
pub fn StopSearch.finds_stop(edit self, end: Size) -> Bool {
  proved require @text.is_boundary(end) and not chars.holding(@text, end - 1).is_space()
  claim @text == old @text and @lines == old @lines
  claim result == ends_in_stop(@text, end, @lines)
  claim terminates

  (text, lines) = (@text, @lines)
  var at = end
  loop {
    decreases at
    invariant ends_in_stop(text, at, lines) == ends_in_stop(text, end, lines)
    invariant every other in @known_ends {
      ends_in_stop(text, other, lines) or (at <= other and not ends_in_stop(text, end, lines))
    }

    start = chars.skip_back(text, at, 0, char => chars.is_closer(char))
    proof steps_back(text, start, at, lines)
    at = chars.skip_spaces_back(text, start)
    if not may_be_inner(text, at, start, lines) {
      if chars.is_stop(chars.before(text, start)) { return true }

      // The places that were added on the way here have no stop after all.
      @known_ends.clear()
      return false
    }

    if not @known_ends.add(at) { return true }
  }
}
