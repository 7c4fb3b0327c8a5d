// SPEC.md's promises, for the whole way from a desk's style to what an outlet gets.

import ./scan/chars
import ./scan/endings { has_last_word }
import ./wirecut { Desk, Limit, Span, Style }

pub fn send(
  style: Style,
  text: Str,
  inseparable: [Span],
  essential_end: Int,
  limit: Limit,
) -> Text? {
  claim if succeeds and result is some(opening) {
    text.starts_with(opening) and limit.allows(opening)
  }

  claim if succeeds and result is some(opening) {
    chars.are_spaces(text, opening.size, essential_end)
  }

  claim if succeeds and result is some(opening) {
    every title in style.titles {
      not has_last_word(text, opening.size, title.trim().trim_suffix("."))
    }
  }

  desk = Desk.new(style)
  story = desk.read(text, inseparable, essential_end)
  opening = try story.trim(limit)
  Text(opening)
}
