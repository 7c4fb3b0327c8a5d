// Why closing marks can be read a run at a time.

part of closing_marks

// Whether more marks follow the spaces here, with a space after those.
pub spec fn goes_on(text: Str, end: Size, lines: Lines) -> Bool {
  require text.size <= Size.max_items()
  require text.is_boundary(end)

  next = chars.skip_spaces(text, end)
  not chars.breaks_paragraph(text[end..next], lines)
    and chars.holding(text, chars.skip_closers(text, next)).is_space()
}

// text[start..end] is a whole run of marks.
proof fn steps_back(text: Str, start: Size, end: Size, lines: Lines) {
  require text.size <= Size.max_items()
  require text.is_boundary(start), start <= end, not chars.holding(text, end - 1).is_space()
  require every index in start..end { chars.is_closer(chars.holding(text, index)) }
  require not chars.is_closer(chars.holding(text, start - 1))

  spec from = chars.skip_spaces_back(text, start)
  claim ends_in_stop(text, end, lines)
    == if may_be_inner(text, from, start, lines) {
      ends_in_stop(text, from, lines)
    } else {
      chars.is_stop(chars.holding(text, start - 1))
    }

  if may_be_inner(text, from, start, lines) {
    prove every index in from..start { is_inner_space(text, index, lines) }
  } else {
    prove not is_inner_space(text, start - 1, lines)
  }
}
