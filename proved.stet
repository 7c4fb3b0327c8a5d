// SPEC.md's promises, for the whole way from a desk's style to what an outlet gets.

import ./scan/chars
import ./scan/endings as ending_rules { has_last_word }
import ./wirecut { Desk, Limit, Outlet, Span, Style }

pub fn trim(
  style: Style,
  text: Str,
  inseparable: [Span],
  essential_end: Int,
  endings: [Int],
  limit: Limit,
) -> Text? {
  claim if succeeds and result is some(opening) {
    text.starts_with(opening) and limit.allows(opening)
  }

  claim if succeeds and result is some(opening) {
    chars.are_spaces(text, opening.size, essential_end)
  }

  claim if succeeds and result is some(opening) {
    every title in style.titles {
      not has_last_word(text, opening.size, title.trim().trim_suffix("."))
    }
  }

  desk = Desk.new(style)
  story = desk.read(text, inseparable, essential_end, endings)
  opening = try story.trim(limit)
  Text(opening)
}

// Returns the opening and the whole message.
pub fn send(
  style: Style,
  text: Str,
  inseparable: [Span],
  essential_end: Int,
  endings: [Int],
  outlet: Outlet,
) -> (Text, Text)? {
  claim if succeeds and result is some((opening, message)) {
    is_whole = chars.are_spaces(text, opening.size, text.size)
    text.starts_with(opening)
      and message
        == opening
          + (if is_whole { outlet.credit } else { outlet.continuation_mark + outlet.credit })
      and every limit in outlet.limits { limit.allows(message) }
  }

  claim if succeeds and result is some((opening, _)) {
    chars.are_spaces(text, opening.size, essential_end)
  }

  // The mark and the credit never go out alone, or after a title.
  claim if succeeds and result is some((opening, _)) {
    not chars.are_spaces(text, 0, opening.size) and every title in style.titles {
      not has_last_word(text, opening.size, title.trim().trim_suffix("."))
    }
  }

  desk = Desk.new(style)
  story = desk.read(text, inseparable, essential_end, endings)
  :sent(message) = story.send(outlet) else return none
  (Text(message.opening), message.text)
}
