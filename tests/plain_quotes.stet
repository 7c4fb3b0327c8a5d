// The part of the plain scan that follows quotations. It must never call the package's code either.

import unicode
import wirecut { Style }
import ./plain { ends_in_any, first_char, is_any, is_paragraph_break, is_word_char, last_char }

type Role = opens | closes | toggles | may_open | may_close | apostrophe

const kinds = ["\"“”", "'‘’", "«»"]
const double = 0
const single = 1
const numerals = "0123456789¼½¾⅐⅑⅒⅓⅔⅕⅖⅗⅘⅙⅚⅛⅜⅝⅞"

fn kind_of(char: Char) -> Size? { kinds.find_where(marks => is_any(char, marks)) }

// Returns whether each byte is in a quotation, with one more item for the end of the text.
pub fn quoted_bytes(text: Str, style: Style) -> List<Bool> {
  var quoted = List.filled(text.size + 1, false)
  var starts = [0; 3], depths = [0; 3], paragraph = 0

  // For each kind, the first doubtful mark in this paragraph, and in the one before.
  var doubts: [Int?; 3] = [none; 3], earlier_doubts: [Int?; 3] = [none; 3]

  // The depths at which backticks opened the quotations that are open, and whether they opened a
  // doubted one in this paragraph, or in the one before.
  var ticked = List<Int>(), doubts_ticked = false, doubted_ticked = false, read_to = 0
  for (at, written) in unicode.char_indices(text) {
    if written.is_space() or at < read_to { continue }
    (_, gap) = unicode.split_suffix_where(text[..at], c => c.is_space())
    if is_paragraph_break(gap, style) {
      (paragraph, earlier_doubts, doubts) = (at, doubts, [none; 3])
      (doubted_ticked, doubts_ticked) = (doubts_ticked, false)
    }

    rest = text[at..]
    is_in_backticks = if depths[double] > 0 { not ticked.is_empty() } else { doubts_ticked }
    closes_inner = depths[single] == 0 and rest.starts_with("'''") and not rest.starts_with("''''")
    if is_in_backticks and closes_inner { continue }
    var char = written
    if rest.starts_with("``") { char = '“' }
    if is_in_backticks and rest.starts_with("''") { char = '”' }

    kind = kind_of(char) else continue
    end = at + if char == written { char.utf8_size() } else { 2 }
    read_to = end
    role = role_of(text[..at], char, text[end..], style)
    is_closing = role is :closes | :toggles | :may_close
    if kind == single and depths.sum() > depths[single] { continue }

    edit open_at = starts[kind]
    edit depth = depths[kind]
    if depth > 0 {
      if role is :opens {
        depth = if reopens(text[..at], kind, style) { 1 } else { depth + 1 }
      }

      if is_closing { depth -= 1 }
      if depth == 0 {
        quoted[open_at..end].fill(true)
        doubts[kind] = if role is :may_close { doubts[kind] else at } else { none }
      }
    } else if is_closing and doubts[kind] is some(doubt) {
      quoted[doubt..end].fill(true)
      if role is not :may_close { doubts[kind] = none }
    } else if at == paragraph
        and role is :opens | :toggles | :may_open
        and earlier_doubts[kind] is some(doubt) {
      (open_at, depth) = (doubt, 1)
      if kind == double and doubted_ticked { ticked.push(1) }
    } else if role is :opens | :toggles {
      (open_at, depth) = (at, 1)
    } else if role is :may_open {
      doubts[kind] = doubts[kind] else at
    } else if role is :closes {
      quoted[paragraph..end].fill(true)
    }

    if kind == double {
      if char != written and role is :opens { ticked.push(depth) }
      if depth == 0 and not ticked.is_empty() { doubts_ticked = true }
      if doubts[double] is none { doubts_ticked = false }
      ticked.retain(level => level <= depth)
    }
  }

  for kind, depth in depths {
    if depth > 0 { quoted[starts[kind]..].fill(true) }
  }

  quoted
}

fn reopens(before: Str, kind: Size, style: Style) -> Bool {
  var rest = without_other_kinds(before, kind)
  if kind != double { rest = without_other_kinds(rest.trim_suffix("``"), kind) }
  (above, gap) = unicode.split_suffix_where(rest, c => c.is_space())
  (body, _) = unicode.split_suffix_where(above, c => is_any(c, `"'”’»)]`))
  is_paragraph_break(gap, style) or (gap.has('\n') and is_any(last_char(body), ".!?…"))
}

fn without_other_kinds(before: Str, kind: Size) -> Str {
  unicode.split_suffix_where(before, c => kind_of(c) is some(other) and other != kind).0
}

fn starts_paragraph_with_words(before: Str, after: Str, style: Style) -> Bool {
  (above, gap) = unicode.split_suffix_where(before, c => c.is_space())
  (lead, words) = unicode.split_prefix_where(after, c => not is_word_char(c))
  (above.is_empty() or is_paragraph_break(gap, style))
    and not words.is_empty()
    and not unicode
      .split_where(lead, c => not c.is_space())
      .any(each => is_paragraph_break(each, style))
}

fn role_of(before: Str, mark: Char, after: Str, style: Style) -> Role {
  if mark == '«' { return :opens }
  if mark == '»' { return :closes }
  previous = last_char(before)
  next = first_char(after)
  is_free_before = previous.is_space() or is_any(previous, "([")
  if is_any(mark, kinds[0]) {
    if is_any(previous, numerals) and mark != '“' { return :may_close }
    if is_free_before and not next.is_space() { return :opens }
    if before.ends_with("``") and mark == '"' and is_word_char(next) { return :opens }
    if mark == '"' and starts_paragraph_with_words(before, after, style) { return :opens }
    if mark == '"' and is_any(previous, "-–—{kinds.join("")}") and unicode.is_letter(next) {
      return :opens
    }

    if next.is_space() and not is_free_before { return :closes }
    if mark == '“' { return :opens }
    return if mark == '”' or is_any(next, ".,;:!?)]") { :closes } else { :toggles }
  }

  (word, _) = unicode.split_prefix_where(after, c => is_word_char(c))
  if not word.is_empty() {
    if mark == '’' or is_word_char(previous) { return :apostrophe }
    if mark == '\'' and is_any(previous, ".!?)]") { return :apostrophe }
    if mark == '\'' and previous == ',' { return :toggles }
    (digits, _) = unicode.split_prefix_where(word, c => is_any(c, "0123456789"))
    if digits.size is 1 | 2 and word.ends_with("0s") { return :apostrophe }
    elisions = style.elisions.map(
      entry => Text(entry.trim().trim_prefix("'").trim_prefix("‘").trim_prefix("’"))
    )
    return if digits.size is 1 | 2 or ends_in_any("{before}{mark}{word}", elisions) {
      :may_open
    } else {
      :opens
    }
  }

  if mark == '‘' and (is_free_before or not next.is_space()) { return :opens }
  if mark == '\'' and is_free_before {
    return if next.is_space() { :toggles } else { :opens }
  }

  is_clipped = before.last_bytes(2) is "in" | "IN" | "S."
    or (before.ends_with("s.") and plain.ends_in_abbreviation(before.trim_suffix("."), style))
  is_doubtful = is_free_before
    or (is_clipped and mark != '‘')
    or is_any(previous, "sS{numerals}")
    or (is_word_char(previous) and next.is_space())

  if is_doubtful { :may_close } else { :closes }
}
