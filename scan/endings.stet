// Judges which stops end a sentence.

import ../sentence { Sentence, Tie }
import ./chars { Lines }
import ./closing_marks
import ./lexicon { Lexicon }
import ./titles { ends_in_title }

// A possible ending. In `Inc.") The`, the word ends and the mark is at the period, `end` is after
// the bracket, and `next_start` is at the T.
pub data Candidate { word_end: Size, mark: Size, end: Size, next_start: Size }

pub spec fn follows_stop(text: Str, after: Int) -> Bool {
  text.is_boundary(after) and chars.is_stop(chars.holding(text, after - 1))
}

pub spec fn candidate_at(text: Str, after: Int, lines: Lines) -> Candidate {
  opaque

  require text.size <= Size.max_items()
  require follows_stop(text, after)
  claim result.is_inside(text) and result.mark < after <= result.end

  proof chars.ends_at(text, after)

  mark = after - chars.holding(text, after - 1).utf8_size()
  end = closing_marks.skip(text, after, lines)
  Candidate {
    word_end: chars.last_word_end(text, mark),
    mark,
    end,
    next_start: chars.skip_spaces(text, end),
  }
}

pub spec fn Candidate.is_inside(self, text: Str) -> Bool {
  @word_end <= @mark < @end <= @next_start
    and text.is_boundary(@word_end)
    and text.is_boundary(@mark)
    and text.is_boundary(@end)
    and text.is_boundary(@next_start)
}

// Whether, by the full rules, a stop just before this offset ends a sentence that isn't the last.
pub spec fn ends_after(text: Str, after: Int, lexicon: Lexicon) -> Bool {
  require text.size <= Size.max_items()

  follows_stop(text, after) and candidate_at(text, after, lexicon.lines).passes(text, lexicon)
}

pub spec fn Candidate.passes(self, text: Str, lexicon: Lexicon) -> Bool {
  opaque

  require text.size <= Size.max_items()
  require @is_inside(text)

  @end < @next_start < text.size and is_ending(text, self, lexicon)
}

// The sentences that a plain scan finds, by trying the full rules at every offset. Whatever follows
// the last true ending counts as one too.
pub spec fn plain_sentences(text: Str, lexicon: Lexicon) -> [Sentence] {
  opaque

  require text.size <= Size.max_items()

  ended = ended_by(text, lexicon, text.size)
  start = start_after(text, ended)
  if start >= text.size { return ended }
  end = chars.skip_spaces_back(text, text.size)
  tie: Tie? = if ends_in_title(text, end, lexicon) { :title } else { none }
  ended + [Sentence { start, end, next_start: text.size, tie }]
}

// Those whose stops are in text[..to].
pub spec fn ended_by(text: Str, lexicon: Lexicon, to: Int) -> [Sentence] {
  require text.size <= Size.max_items()

  if to <= 0 { return [] }
  earlier = ended_by(text, lexicon, to - 1)
  if not ends_after(text, to, lexicon) { return earlier }
  Candidate { end, next_start, .. } = candidate_at(text, to, lexicon.lines)
  earlier + [Sentence { start: start_after(text, earlier), end, next_start }]
}

pub spec fn start_after(text: Str, sentences: [Sentence]) -> Size {
  require text.size <= Size.max_items()

  if sentences.last() is some(last) { last.next_start } else { chars.skip_spaces(text, 0) }
}

// The first rule that applies decides.
pub fn is_ending(text: Str, candidate: Candidate, lexicon: Lexicon) -> Bool {
  proved require candidate.is_inside(text)
  claim if result { not titles.lists_real(text, candidate.word_end, lexicon) }
  claim never panics
  claim terminates

  Candidate { word_end, mark, end, next_start } = candidate
  if titles.is_real(text, word_end, lexicon) { return false }
  if chars.breaks_paragraph(text[end..next_start], lexicon.lines) { return true }

  next_word = chars.skip_marks(text, next_start)
  first = chars.at(text, next_word)
  if first.is_space() or chars.is_lowercase(first) { return false }
  if lexicon.has(:exception, text, mark) { return false }
  if text[mark] is '!' | '?' {
    is_quoted = end > mark + 1 and text[end - 1] is not ')' | ']'
    return not (is_quoted and is_attribution(text, next_start, lexicon))
  }

  if is_ellipsis(text, mark) { return chars.is_closer(chars.before(text, end)) }
  if chars.is_initial(text, mark) or lexicon.has(:abbreviation, text, mark) {
    return is_opener(text, next_word, lexicon)
  }

  not is_list_number(text, mark, lexicon)
}

// Whether a name and a speech verb come next, as in `"Why?" Dr. Ann Lee asked.`
fn is_attribution(text: Str, from: Size, lexicon: Lexicon) -> Bool {
  proved require text.is_boundary(from) and from > 0
  claim never panics
  claim terminates

  var at = from
  while chars.is_capital(chars.at(text, at)) {
    decreases text.size - at

    end = chars.skip(text, at, char => chars.is_in_word(char) or char is '.' | '-' | '\'' | '’')
    is_name = text[end - 1] != '.'
      or chars.is_initial(text, end - 1)
      or titles.is_real(text, end - 1, lexicon)
    if not is_name or not chars.at(text, end).is_space() { return false }
    at = chars.skip_spaces(text, end)
  }

  chars.is_lowercase(chars.at(text, at))
    and lexicon.has(:speech_verb, text, chars.word_end(text, at))
}

// Whether the mark is "…", or the last period of "..." or ". . .".
pub inline fn is_ellipsis(text: Str, mark: Size) -> Bool {
  proved require text.is_boundary(mark) and mark < text.size

  previous = chars.before(text, mark)
  text[mark] != '.' or previous == '.' or previous.is_space()
}

// The A of "J. A. Smith" or "A&E" and the I of "I-95" or "I/O" aren't openers.
pub fn is_opener(text: Str, word_start: Size, lexicon: Lexicon) -> Bool {
  proved require text.is_boundary(word_start)

  end = chars.word_end(text, word_start)
  lexicon.has(:opener, text, end)
    and chars.at(text, end) is not '.' | '-' | '&' | '/'
    and not is_in_capitals(text, word_start, end)
}

// Whether a word is like the IT of "the U.S. IT sector", whose first capital shows nothing. A word
// of one letter goes by the next word's letters.
fn is_in_capitals(text: Str, start: Size, end: Size) -> Bool {
  proved require text.is_boundary(start) and text.is_boundary(end)

  var first = start
  if end - start == chars.at(text, start).utf8_size() {
    first = chars.skip(text, end, char => char.is_digit() or not chars.is_in_word(char))
  }

  capitals_end = chars.skip(text, first, char => chars.is_capital(char))
  capitals_end - first > chars.at(text, first).utf8_size()
}

// Whether a period follows one or two digits that start a line, as in "2. Boil water."
pub inline fn is_list_number(text: Str, period: Size, lexicon: Lexicon) -> Bool {
  proved require text.is_boundary(period)

  start = chars.skip_back(text, period, max(period - 2, 0), char => char is '0'..='9')
  start < period and chars.starts_line(text, start) and not is_wrapped_number(text, start, lexicon)
}

// If more lines than this in a row seem to start with a wrapped number, they're a list. The limit
// also keeps a long list from being read again for each item.
const most_wrapped_numbers = 4

// Whether a number that starts a line belongs to an abbreviation on the line above, as in "Jan. 5".
// It doesn't if that line is itself numbered, like "1. Acme Inc."
fn is_wrapped_number(text: Str, start: Size, lexicon: Lexicon) -> Bool {
  proved require text.is_boundary(start)

  var number = start
  for _ in 0..most_wrapped_numbers {
    above = text[..chars.skip_spaces_back(text, number)]
    follows_abbreviation = above.ends_with(".")
      and lexicon.has(:abbreviation, text, above.size - 1)
      and not chars.breaks_paragraph(text[above.size..number], lexicon.lines)
    if not follows_abbreviation { return false }

    number = chars.skip_spaces(text, above.bytes.find_last('\n') else 0)
    if not looks_numbered(text, number) { return true }
  }

  false
}

// Whether a line starts with digits and a period that isn't a decimal point.
fn looks_numbered(text: Str, start: Size) -> Bool {
  proved require text.is_boundary(start)

  end = chars.skip(text, start, char => char is '0'..='9')
  start < end and text.get(end) == '.' and text.get(end + 1) is not some('0'..='9')
}
