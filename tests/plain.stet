// The package's rules as a plain scan, with no masks, hashing or shortcuts. It takes only types
// from the package, and must never call its code, or one slip would change both.

import unicode
import wirecut { Limit, Sentence, Span, Style }
import ./plain_attribution
import ./plain_quotes

// A run of characters between spaces.
data Token { start: Size, end: Size }

fn tokens(text: Str) -> List<Token> {
  var found = List<Token>()
  for (at, char) in unicode.char_indices(text) {
    if char.is_space() { continue }
    end = at + char.utf8_size()
    if edit found.last() is some(token) and token.end == at {
      token.end = end
    } else {
      found.push(Token { start: at, end })
    }
  }

  found
}

// Returns a limit in each unit that the text just meets, and one that it just breaks.
pub fn limits_around(text: Str) -> List<Limit> {
  var limits = List<Limit>()
  for short in 0..=1 {
    limits.push(:bytes(text.size - short))
    limits.push(:characters(text.char_count() - short))
    limits.push(:utf16_units(text.to_utf16().size - short))
    limits.push(:words(unicode.words(text).size - short))
  }

  limits
}

pub fn fits(text: Str, limit: Limit) -> Bool {
  match limit {
    :bytes(most) | :characters(most) | :utf16_units(most) | :words(most) =>
      size_in(limit, text) <= most
  }
}

pub fn size_in(unit: Limit, text: Str) -> Size {
  match unit {
    :bytes(_) => text.size
    :characters(_) => text.char_count()
    :utf16_units(_) => text.to_utf16().size
    :words(_) => unicode.words(text).size
  }
}

pub fn trim(text: Str, sentences: [Sentence], limit: Limit, essential_end: Int = 0) -> Str? {
  require sentences.all(sentence => text.is_boundary(sentence.end))

  for sentence in reverse sentences {
    opening = text[..sentence.end]
    if is_acceptable(text, sentence, essential_end) and fits(opening, limit) { return opening }
  }

  none
}

pub fn is_acceptable(text: Str, last: Sentence, essential_end: Int) -> Bool {
  var at = last.end
  for char in text[last.end..].chars {
    if at >= essential_end { break }
    if not char.is_space() { return false }
    at += char.utf8_size()
  }

  last.tie is none
}

// Returns every offset that an editor may give as an ending.
pub fn possible_endings(text: Str, style: Style = Style {}) -> List<Int> {
  all = tokens(text)
  all
    .filter(
      token => token == all.last()
        or is_any(last_char(parts_of(text[..token.end], style).0), ".!?…")
    )
    .map(token => token.end)
}

// Splits the text before its last closing marks, which may have spaces among them.
pub fn parts_of(text: Str, style: Style) -> (Str, Str) {
  var rest = text
  loop {
    (body, marks) = unicode.split_suffix_where(rest, c => is_any(c, `"'”’»)]`))
    (above, gap) = unicode.split_suffix_where(body, c => c.is_space())
    is_inner = [("'’", `"”`), (`"”`, "'’")].any(((left, right)) => {
      (is_any(last_char(above), left) or (left.has('"') and above.ends_with("''")))
        and (is_any(first_char(marks), right) or (right.has('"') and marks.starts_with("''")))
    })

    if not is_inner or is_paragraph_break(gap, style) { return (body, text[body.size..]) }
    rest = above
  }
}

pub fn read(
  text: Str,
  style: Style,
  inseparable: [Span] = [],
  endings: [Int] = [],
) -> List<Sentence> {
  var all = split(text, style, endings)
  quoted = plain_quotes.quoted_bytes(text, style)
  attributed = plain_attribution.tied(text, all, quoted, style)
  for index in 0..all.size {
    Sentence { end, next_start, .. } = all[index]
    all[index].tie = if ends_in_title(text[..end], style) {
      :title
    } else if quoted[end] {
      :quotation
    } else if attributed.has(index) {
      :attribution
    } else if inseparable.any(span => span.start < end and span.end > next_start) {
      :editor
    } else {
      none
    }
  }

  all
}

fn split(text: Str, style: Style, endings: [Int]) -> List<Sentence> {
  var found = List<Sentence>(), first = 0
  all = tokens(text)
  for index, token in all {
    next = all.get(index + 1)
    runs_on = next is some(following) and not ends_sentence(text, token, following, style)
    if runs_on and not endings.has(token.end) { continue }
    found.push(Sentence {
      start: all[first].start,
      end: token.end,
      next_start: next?.start else text.size,
    })

    first = index + 1
  }

  found
}

fn ends_sentence(text: Str, token: Token, next: Token, style: Style) -> Bool {
  (body, closers) = parts_of(text[..token.end], style)
  stop = last_char(body)
  if not is_any(stop, ".!?…") { return false }
  mark = body.size - stop.utf8_size()
  before = text[..mark]
  if ends_in_title(before, style) { return false }
  if is_paragraph_break(text[token.end..next.start], style) { return true }

  (_, upcoming) = unicode.split_prefix_where(text[next.start..next.end], c => not is_word_char(c))
  if upcoming.is_empty() or unicode.is_lower(first_char(upcoming)) { return false }
  if style.exceptions.any(phrase => is_in_exception(text, mark, phrase)) { return false }
  if is_any(stop, "!?") {
    is_quoted = is_any(last_char(closers), `"'”’»`)
    return not (is_quoted and plain_attribution.names_speaker(text[next.start..], style))
  }

  if stop == '…' or before.ends_with(".") or last_char(before).is_space() {
    return not closers.is_empty()
  }

  if ends_in_initial(before) or ends_in_abbreviation(before, style) {
    (word, rest) = unicode.split_prefix_where(upcoming, c => is_word_char(c))
    return ends_in_any(text[..next.end - rest.size], style.openers)
      and not is_any(first_char(rest), ".-&/")
      and not is_in_capitals(word, text[next.end - rest.size..])
  }

  not ends_in_list_number(before, style)
}

fn is_in_capitals(word: Str, after: Str) -> Bool {
  (_, following) = unicode.split_prefix_where(after, c => c.is_digit() or not is_word_char(c))
  letters = if word.char_count() == 1 { following } else { word }
  unicode.split_prefix_where(letters, c => unicode.is_upper(c)).0.char_count() >= 2
}

fn ends_in_list_number(before: Str, style: Style) -> Bool {
  (rest, number) = unicode.split_suffix_where(before, c => c.is_digit())
  (above, gap) = unicode.split_suffix_where(rest, c => c.is_space())
  if number.size is not 1 | 2 { return false }
  (above.is_empty() or gap.has('\n')) and not wraps_abbreviation(rest, style)
}

// Whether the text stops at a wrap after an abbreviation, on a line that isn't a list's item.
fn wraps_abbreviation(text: Str, style: Style) -> Bool {
  var earlier = text
  for _ in 0..4 {
    (above, gap) = unicode.split_suffix_where(earlier, c => c.is_space())
    word = above.strip_suffix(".") else return false
    if is_paragraph_break(gap, style) or not ends_in_abbreviation(word, style) { return false }

    line = unicode.trim(above.lines().last() else "")
    (number, rest) = unicode.split_prefix_where(line, c => c.is_digit())
    is_numbered =
      not number.is_empty() and rest.starts_with(".") and not first_char(rest[1..]).is_digit()
    if not is_numbered { return true }
    earlier = above[..above.size - line.size]
  }

  false
}

pub fn ends_in_title(before: Str, style: Style) -> Bool {
  is_at_title(unicode.split_suffix_where(before, c => not is_word_char(c)).0, style)
}

pub fn is_at_title(before: Str, style: Style) -> Bool {
  title_starts(before, style).any(start => {
    lead = before[..start]
    word = lead.strip_suffix(".") else lead.strip_suffix("&") else ""
    not is_word_char(last_char(word))
      or not title_starts(word, style).is_empty()
      or (lead.ends_with(".") and ends_in_initial(word))
  })
}

// Returns the start of each listed title that the text ends in.
fn title_starts(text: Str, style: Style) -> List<Size> {
  var starts = List<Size>()
  for entry in style.titles {
    title = entry.trim_suffix(".")
    if start_of_any_spelling(text, title) is some(start) { starts.push(start) }
    if start_of_any_spelling(text, unicode.upper(title)) is some(start) { starts.push(start) }
  }

  starts
}

// Matches as `ends_in` does, but ignores the case of every letter, and the shape of an apostrophe.
fn start_of_any_spelling(text: Str, title: Str) -> Size? {
  var rest = text
  for _ in title.chars { _ = rest.next_back() }
  tail = text[rest.size..]
  if unicode.is_upper(first_char(title)) and not unicode.is_upper(first_char(tail)) { return none }
  if ends_in(text, tail) and plain_spelling(tail) == plain_spelling(title) {
    rest.size
  } else {
    none
  }
}

// The Kelvin sign and the long s aren't taken for ASCII letters.
fn plain_spelling(word: Str) -> List<Char> {
  word.replace("’", "'")
    .char_list()
    .map(c => if c is '\u{212a}' | 'ſ' { c } else { unicode.fold_char(c) })
}

pub fn ends_in_initial(before: Str) -> Bool {
  (rest, word) = unicode.split_suffix_where(before, c => is_word_char(c))
  letter = first_char(word)
  word.char_count() == 1
    and not rest.ends_with("&")
    and (unicode.is_upper(letter) or (unicode.is_lower(letter) and rest.ends_with(".")))
}

pub fn ends_in_abbreviation(before: Str, style: Style) -> Bool {
  ends_in_any(before, style.abbreviations)
    or style.titles.any(title => {
      start_of_any_spelling(before, title.lower_ascii().trim_suffix(".")) is not none
    })
    or not title_starts(before, style).is_empty()
}

fn is_in_exception(text: Str, mark: Size, phrase: Str) -> Bool {
  // The |s keep the spaces beside the mark from being trimmed.
  before = unicode.words("{text[..mark]}|").join(" ")
  after = unicode.words(text[mark..]).join(" ")
  whole = unicode.words(phrase).join(" ")
  unicode.char_indices(whole).any(((at, _)) => {
    rest = whole[at..]
    after.lower_ascii().starts_with(rest.lower_ascii())
      and not (is_word_char(last_char(rest)) and is_word_char(first_char(after[rest.size..])))
      and ends_in(before, "{whole[..at]}|")
  })
}

pub fn ends_in_any(text: Str, entries: [Text]) -> Bool {
  entries.any(entry => ends_in(text, entry.trim_suffix(".")))
}

fn ends_in(text: Str, entry: Str) -> Bool {
  tail = text.last_bytes(entry.size)
  if not tail.equals_no_case_ascii(entry) { return false }
  if unicode.is_upper(first_char(entry)) and not unicode.is_upper(first_char(tail)) { return false }
  not (is_word_char(first_char(tail)) and is_word_char(last_char(text[..text.size - tail.size])))
}

pub fn is_paragraph_break(gap: Str, style: Style) -> Bool {
  gap.count("\n") >= (if style.paragraph_per_line { 1 } else { 2 })
    or (gap.has('\n') and not gap.ends_with("\n"))
}

pub fn is_word_char(char: Char) -> Bool { unicode.is_letter(char) or unicode.is_digit(char) }

pub fn is_any(char: Char, choices: Str) -> Bool {
  for choice in choices.chars {
    if choice == char { return true }
  }

  false
}

pub fn first_char(text: Str) -> Char {
  var rest = text
  rest.next_char() else ' '
}

pub fn last_char(text: Str) -> Char {
  var rest = text
  rest.next_back() else ' '
}
