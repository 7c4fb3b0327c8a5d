// The rule for titles. A word is a real title if it's a spelling of a listed one, and isn't just
// the end of an address or a brand. So the Gov of Lt.Gov. is real, but that of WEATHER.GOV is only
// an abbreviation.

part title_claims, proofs/titles

import unicode
import ./chars
import ./lexicon { Lexicon, Match }
import ./matching
import ./words

// Whether a real title ends at this offset.
pub inline fn is_real(text: Str, end: Size, lexicon: Lexicon) -> Bool {
  proved require text.is_boundary(end)
  claim result == lists_real(text, end, lexicon)
  claim never panics
  claim terminates

  first = lexicon.find_title(text, end) else return false
  any_is_real(text, end, first, lexicon)
}

// Several titles may end at one offset, as Gov. and Dep.Gov. would if both were listed. Most words
// match none, so this loop is kept out of line.
fn any_is_real(text: Str, end: Size, first: Match, lexicon: Lexicon) -> Bool {
  proved require text.is_boundary(end) and lexicon.find_title(text, end) == first
  claim result == lists_real(text, end, lexicon)
  claim terminates

  var found = first
  while not may_start_at(text, found.start, lexicon) {
    decreases lexicon.all().size - found.index
    invariant found.index < min(lexicon.all().size, Size.max_items())
      and lexicon.all()[found.index].kind is :title
      and lexicon.all()[found.index].match_start(text, end) == found.start
    invariant every index, listing in lexicon.all() {
      if index < found.index and listing.kind is :title {
        not spells_real(listing.before, text, end, lexicon)
      }
    }

    found = lexicon.find_title(text, end, found.index + 1) else return false
  }

  true
}

// A real title isn't joined to a word, unless that's a listed title too.
inline fn may_start_at(text: Str, start: Size, lexicon: Lexicon) -> Bool {
  proved require text.is_boundary(start)
  claim result == (not is_joined(text, start) or lexicon.lists(:title, text, start - 1))

  not is_joined(text, start) or lexicon.find_title(text, start - 1) is not none
}

// Whether a period or & alone joins a word to the one before it, as in WEATHER.GOV and M&Ms. An
// initial's period doesn't count.
pub inline fn is_joined(text: Str, start: Size) -> Bool {
  proved require text.is_boundary(start)

  text.get(start - 1) is some('.' | '&')
    and chars.is_in_word(chars.before(text, start - 1))
    and not (text[start - 1] == '.' and chars.is_initial(text, start - 1))
}

// Returns where the title starts, if it ends at the anchor. It goes a character at a time, since
// the copy's capitals and apostrophes needn't have the size of those that were listed.
pub fn match_before(text: Str, anchor: Size, title: Str) -> Size? {
  proved require text.is_boundary(anchor)
  claim result == start_of(title, title.size, text, anchor)
  claim if result is some(start) { text.is_boundary(start) }
  claim never panics
  claim terminates

  var size = title.size, start = anchor
  while size > 0 {
    decreases size
    invariant start_of(title, size, text, start) == start_of(title, title.size, text, anchor)

    (listed, written) = (chars.before(title, size), chars.before(text, start))
    if start == 0 or not are_alike(listed, written) { return none }
    size -= listed.utf8_size()
    start -= written.utf8_size()
  }

  start
}

// Words are looked up by their ASCII letters, so those only match each other. That leaves out the
// likes of the Kelvin sign.
inline fn are_alike(listed: Char, written: Char) -> Bool {
  if listed is '\'' | '’' { return written is '\'' | '’' }
  if Int(listed) < 0x80 or Int(written) < 0x80 {
    return listed.lower_ascii() == written.lower_ascii()
  }

  unicode.fold_char(listed) == unicode.fold_char(written)
}

// The title in capitals, if that may have other letters, as ß has SS.
pub fn respelled(title: Str) -> Text? {
  if title.is_ascii() { return none }
  capitals = unicode.upper(title)

  // The capital of ǰ has a separate accent, which no word ends in.
  if chars.is_in_word(chars.before(capitals, capitals.size)) { capitals } else { none }
}
