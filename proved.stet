// SPEC.md's promises, for the whole way from a desk's style to what an outlet gets.

import ./scan/chars
import ./scan/titles { has_last_word, last_joint, spells_title }
import ./wirecut { Desk, Limit, Outlet, Span, Style }

// Whether the last word of text[..end] is a real title. Unlike `Desk.ends_in_title`, this goes by
// the style's list as the caller wrote it, so the claims here also cover how a desk takes that in.
// It leaves out the spellings that a desk adds, such as the GROSS of Groß.
spec fn ends_in_given_title(style: Style, text: Str, end: Size) -> Bool {
  require text.size <= Size.max_items()

  any entry in style.titles {
    title = entry.trim().trim_suffix(".")
    has_last_word(text, end, title)
      and (last_joint(text, end, title) is not some(joint)
        or any first in style.titles { spells_title(first.trim().trim_suffix("."), text, joint) })
  }
}

pub fn trim(
  style: Style,
  text: Str,
  inseparable: [Span],
  essential_end: Int,
  endings: [Int],
  limit: Limit,
) -> Text? {
  claim if succeeds and result is some(opening) {
    text.starts_with(opening) and limit.allows(opening)
  }

  claim if succeeds and result is some(opening) {
    chars.are_spaces(text, opening.size, essential_end)
  }

  claim if succeeds and result is some(opening) {
    not ends_in_given_title(style, text, opening.size)
  }

  desk = Desk.new(style)
  story = desk.read(text, inseparable, essential_end, endings)
  opening = try story.trim(limit)
  Text(opening)
}

// Returns the opening and the whole message.
pub fn send(
  style: Style,
  text: Str,
  inseparable: [Span],
  essential_end: Int,
  endings: [Int],
  outlet: Outlet,
) -> (Text, Text)? {
  claim if succeeds and result is some((opening, message)) {
    is_whole = chars.are_spaces(text, opening.size, text.size)
    text.starts_with(opening)
      and message
        == opening
          + (if is_whole { outlet.credit } else { outlet.continuation_mark + outlet.credit })
      and every limit in outlet.limits { limit.allows(message) }
  }

  claim if succeeds and result is some((opening, _)) {
    chars.are_spaces(text, opening.size, essential_end)
  }

  // The mark and the credit never go out alone, or after a title.
  claim if succeeds and result is some((opening, _)) {
    not chars.are_spaces(text, 0, opening.size)
      and not ends_in_given_title(style, text, opening.size)
  }

  desk = Desk.new(style)
  story = desk.read(text, inseparable, essential_end, endings)
  :sent(message) = story.send(outlet) else return none
  (Text(message.opening), message.text)
}
