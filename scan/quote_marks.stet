// Judges one quotation mark by its shape and its neighbors.

import unicode
import ./chars { Lines }
import ./lexicon { Lexicon }

// Straight and curly marks are one kind, since pasted copy mixes them.
pub type Kind = double | single | angled

pub type Role =
  | opens
  | closes
  // It faces neither way, so it closes a quotation if there's one to close.
  | toggles
  // It's more likely an elision, as in '08 or 'em.
  | may_open
  // It may be a possessive or a unit, as in players' and 12".
  | may_close
  | apostrophe

pub inline fn is_mark(char: Char) -> Bool { char is '"' | '“' | '”' | '\'' | '‘' | '’' | '«' | '»' }

pub spec fn follows_mark(text: Str, after: Int) -> Bool {
  text.is_boundary(after) and is_mark(chars.holding(text, after - 1))
}

// A doubled mark is two backticks or two apostrophes, which old wire copy has for “ and ”.
pub data Mark { kind: Kind, role: Role, start: Size, end: Size, is_doubled: Bool = false }

pub spec fn follows_two(text: Str, after: Int, byte: u8) -> Bool {
  2 <= after <= text.size and text[after - 2] == byte and text[after - 1] == byte
}

pub fn doubled_mark(text: Str, after: Size) -> Mark {
  proved require follows_two(text, after, '`') or follows_two(text, after, '\'')

  start = after - 2
  shape = if text[start] == '`' { '“' } else { '”' }
  role = double_role(chars.before(text, start), shape, chars.at(text, after))
  Mark { kind: :double, role, start, end: after, is_doubled: true }
}

// The mark of one character that ends at this offset, if one does.
pub spec fn mark_before(text: Str, after: Int, lexicon: Lexicon) -> Mark? {
  opaque

  require text.size <= Size.max_items()

  if not follows_mark(text, after) { return none }
  proof chars.ends_at(text, after)
  char = chars.holding(text, after - 1)
  start = after - char.utf8_size()
  Mark { kind: kind_of(char), role: role_of(text, start, lexicon), start, end: after }
}

pub inline fn kind_of(mark: Char) -> Kind {
  match mark {
    '"' | '“' | '”' => :double
    '«' | '»' => :angled
    else => :single
  }
}

pub inline fn role_of(text: Str, at: Size, lexicon: Lexicon) -> Role {
  proved require text.is_boundary(at) and at < text.size
  claim never panics
  claim terminates

  mark = chars.at(text, at)
  previous = chars.before(text, at)
  next = chars.at(text, at + mark.utf8_size())
  match kind_of(mark) {
    :double if mark == '"' => straight_double_role(text, at, lexicon.lines)
    :double => double_role(previous, mark, next)
    :angled => if mark == '«' { :opens } else { :closes }
    :single if chars.is_in_word(next) => role_before_word(text, at, lexicon)
    :single if mark != '‘' and takes_apostrophe(text, at, lexicon) => :may_close
    :single => single_role(previous, mark, next)
  }
}

// A straight double mark has no shape to go by. It opens in three places where its spacing alone
// would close the quotation that it's in.
inline fn straight_double_role(text: Str, at: Size, lines: Lines) -> Role {
  proved require text.is_boundary(at) and text.get(at) == '"'

  (previous, next) = (chars.before(text, at), chars.at(text, at + 1))

  // At the start of a paragraph, though a space follows: " 'Stop,' he told us.
  if next.is_space() and previous.is_space() and chars.starts_worded_paragraph(text, at, lines) {
    return :opens
  }

  // Between two backticks and a word: ``"No," he cried.
  if text[..at].ends_with("``") and chars.is_in_word(next) { return :opens }

  // Between a dash or another mark and a letter: He had one word—"no."
  if (chars.is_dash(previous) or is_mark(previous)) and unicode.is_letter(next) { return :opens }

  double_role(previous, '"', next)
}

// Spacing counts for more than shape, since word processors often curl a mark the wrong way.
inline fn double_role(previous: Char, mark: Char, next: Char) -> Role {
  if ends_number(previous) and mark != '“' { return :may_close }
  if is_before_opening(previous) != next.is_space() {
    return if next.is_space() { :closes } else { :opens }
  }

  match mark {
    '“' => :opens
    '”' => :closes
    else => if next is '.' | ',' | ';' | ':' | '!' | '?' | ')' | ']' { :closes } else { :toggles }
  }
}

// Whether the word before this offset is like those of "runnin'", "the U.S.' role" and "Bros.'
// film".
fn takes_apostrophe(text: Str, at: Size, lexicon: Lexicon) -> Bool {
  proved require text.is_boundary(at)

  before = text[..at]
  before.ends_with("in")
    or before.ends_with("IN")
    or before.ends_with("S.")
    or (before.ends_with("s.") and lexicon.has(:abbreviation, text, at - 1))
}

// The role of a single mark that has no letter or digit after it.
fn single_role(previous: Char, mark: Char, next: Char) -> Role {
  if is_before_opening(previous) {
    if mark == '’' { return :may_close }
    return if mark == '\'' and next.is_space() { :toggles } else { :opens }
  }

  if mark == '‘' and not next.is_space() { return :opens }
  if previous is 's' | 'S' or ends_number(previous) { return :may_close }
  if chars.is_in_word(previous) and next.is_space() { :may_close } else { :closes }
}

// The role of a single mark that has a letter or a digit after it.
fn role_before_word(text: Str, at: Size, lexicon: Lexicon) -> Role {
  spec after = at + chars.holding(text, at).utf8_size()
  proved require text.is_boundary(at) and text.is_boundary(after) and after < text.size

  mark = chars.at(text, at)
  previous = chars.before(text, at)
  if mark == '’' or chars.is_in_word(previous) { return :apostrophe }

  // As in Jr.'s.
  if mark == '\'' and previous is '.' | '!' | '?' | ')' | ']' { return :apostrophe }
  if mark == '\'' and previous == ',' { return :toggles }

  word = at + mark.utf8_size()
  end = chars.word_end(text, word)

  // As in '08 and '90s.
  may_be_year = chars.skip(text, word, char => char is '0'..='9') - word is 1 | 2
  if may_be_year and text[word..end].ends_with("0s") { return :apostrophe }
  if may_be_year or lexicon.has(:elision, text, end) { :may_open } else { :opens }
}

inline fn ends_number(char: Char) -> Bool { char is '0'..='9' | '¼'..='¾' | '⅐'..='⅞' }
inline fn is_before_opening(char: Char) -> Bool { char.is_space() or char is '(' | '[' }

// Whether an opening mark carries on the quotation that it's in, and doesn't start an inner one. A
// quotation of several paragraphs opens again in each, after any that's around it.
pub fn reopens(text: Str, at: Size, kind: Kind, lines: Lines) -> Bool {
  proved require text.is_boundary(at)

  var outer = skip_other_kinds(text, at, kind)
  if kind is not :double and text[..outer].ends_with("``") {
    outer = skip_other_kinds(text, outer - 2, kind)
  }

  above = chars.skip_spaces_back(text, outer)
  if chars.breaks_paragraph(text[above..outer], lines) { return true }

  // Some copy has a paragraph on each line, but a line break in mid-sentence is only a wrap.
  stop_end = chars.skip_back(text, above, 0, char => chars.is_closer(char))
  text[above..outer].has('\n') and chars.is_stop(chars.before(text, stop_end))
}

fn skip_other_kinds(text: Str, at: Size, kind: Kind) -> Size {
  proved require text.is_boundary(at)

  chars.skip_back(text, at, 0, char => is_mark(char) and kind_of(char) != kind)
}
