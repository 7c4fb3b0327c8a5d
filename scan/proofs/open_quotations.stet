// Why a quotation that's clearly open at a cut is among those that are found.

part of quotations

pub proof fn holds_clear_quotation(text: Str, lexicon: Lexicon, cut: Sentence) {
  require text.size <= Size.max_items()
  require cut.is_inside(text), chars.are_spaces(text, cut.end, cut.next_start)
  claim if is_clearly_quoted(text, cut.end, lexicon) {
    cut.splits_any(plain_quotations(text, lexicon))
  }

  if is_clearly_quoted(text, cut.end, lexicon) {
    prove every after in 1..cut.end + 1 {
      if clearly_opens(text, after, lexicon)
          and (every later in after + 1..cut.end + 1 {
            not could_close(text, after, later, lexicon.lines)
          }) {
        read_to(text, lexicon, cut.next_start).opened_before(after)
      }
    } by {
      opens_by_itself(text, lexicon, after, cut)
      stays_open(text, lexicon, after, cut.next_start)
    }

    stays_quoted(text, lexicon, cut, text.size)
    reading = read_to(text, lexicon, text.size)
    unclosed = Span { start: reading.first_open(text), end: text.size + 1 }
    merging_loses_nothing(reading.found, unclosed, cut)
  }
}

// The mark isn't the first of two apostrophes, since the second could close it.
proof fn opens_by_itself(text: Str, lexicon: Lexicon, after: Int, cut: Sentence) {
  require text.size <= Size.max_items()
  require cut.is_inside(text), chars.are_spaces(text, cut.end, cut.next_start)
  require 0 < after <= cut.end, clearly_opens(text, after, lexicon)
  claim if follows_two(text, after + 1, '\'') {
    after < cut.end and could_close(text, after, after + 1, lexicon.lines)
  }
}

spec fn Reading.opened_before(self, offset: Int) -> Bool {
  @has_open(:double, offset) or @has_open(:single, offset) or @has_open(:angled, offset)
}

spec fn Reading.has_open(self, kind: Kind, offset: Int) -> Bool {
  @opens[Int(kind)] is some(open) and open.start < offset
}

proof fn stays_open(text: Str, lexicon: Lexicon, after: Int, to: Int) {
  require text.size <= Size.max_items()
  require 0 < after <= to, clearly_opens(text, after, lexicon)
  require every later in after + 1..to + 1 { not could_close(text, after, later, lexicon.lines) }
  require not follows_two(text, after + 1, '\'')
  claim read_to(text, lexicon, to).holds(kind_before(text, after), after)

  earlier = read_to(text, lexicon, to - 1)
  kind = kind_before(text, after)
  if after < to { stays_open(text, lexicon, after, to - 1) }
  reading_is_sound(text, lexicon, to - 1)
  doubles_only_after_backticks(text, lexicon, to - 1)
  clear_marks_have_roles(text, lexicon, after, to)
  if earlier.ends_doubled(text, to) {
    doubled = quote_marks.doubled_mark(text, to)
    mark_holds(Reading { ..earlier, doubled_end: to }, text, doubled, kind, after, lexicon.lines)
  } else if mark_before(text, to, lexicon) is some(mark) {
    mark_holds(earlier, text, mark, kind, after, lexicon.lines)
  }
}

// Whether a quotation of this kind is open from before the offset. A single one may be hidden.
spec fn Reading.holds(self, kind: Kind, offset: Int) -> Bool {
  @opened_before(offset) and (kind is :single or @has_open(kind, offset))
}

proof fn mark_holds(reading: Reading, text: Str, mark: Mark, kind: Kind, after: Int, lines: Lines) {
  require text.size <= Size.max_items()

  spec opens_it = reading.is_sound(text, after - 1)
    and mark.kind == kind
    and mark.role is :opens
    and mark.start < after
  spec leaves_it = reading.holds(kind, after)
    and (mark.role is :opens | :apostrophe or (kind is not :single and mark.kind != kind))
  claim if opens_it or leaves_it { reading.after_mark(text, mark, lines).holds(kind, after) }
}

spec fn Reading.has_nothing_doubled(self) -> Bool {
  not (@opens[Int(Kind.double)] is some(open) and open.doubled_depth is not none)
    and not (@doubts[Int(Kind.double)] is some(doubt) and doubt.is_doubled)
}

proof fn doubles_only_after_backticks(text: Str, lexicon: Lexicon, to: Int) {
  require text.size <= Size.max_items()
  require 0 <= to

  spec reading = read_to(text, lexicon, to)
  spec end = reading.doubled_end
  claim reading.has_nothing_doubled() or has_backticks(text, to)
  claim end == 0 or follows_two(text, end, '`') or follows_two(text, end, '\'')

  if to > 0 { doubles_only_after_backticks(text, lexicon, to - 1) }
}

proof fn clear_marks_have_roles(text: Str, lexicon: Lexicon, opened: Int, after: Int) {
  require text.size <= Size.max_items()

  spec found = mark_before(text, after, lexicon)
  claim if clearly_opens(text, after, lexicon) {
    if follows_two(text, after, '`') {
      chars.holding(text, after - 3) != '`' and quote_marks.doubled_mark(text, after).role is :opens
    } else {
      found is some(mark) and mark.role is :opens and mark.start < after
    }
  }

  spec kind = kind_before(text, opened)
  claim if found is some(mark) and (kind is :single or kind == mark.kind) {
    mark.role is :opens | :apostrophe or could_close(text, opened, after, lexicon.lines)
  }

  claim if follows_two(text, after, '`') and kind is not :angled {
    quote_marks.doubled_mark(text, after).role is :opens
      or could_close(text, opened, after, lexicon.lines)
  }

  claim if follows_two(text, after, '\'') and kind is not :angled and has_backticks(text, after) {
    could_close(text, opened, after, lexicon.lines)
  }

  chars.no_space_is_in_a_word(around(text, after).0)
  if follows_mark(text, after) { chars.ends_at(text, after) }
}

proof fn stays_quoted(text: Str, lexicon: Lexicon, cut: Sentence, to: Int) {
  require text.size <= Size.max_items()
  require cut.next_start <= to, read_to(text, lexicon, cut.next_start).opened_before(cut.end)

  spec reading = read_to(text, lexicon, to)
  claim reading.opened_before(cut.end) or cut.splits_any(reading.found)

  if cut.next_start < to {
    stays_quoted(text, lexicon, cut, to - 1)
    earlier = read_to(text, lexicon, to - 1)
    if earlier.ends_doubled(text, to) {
      doubled = quote_marks.doubled_mark(text, to)
      mark_loses_nothing(Reading { ..earlier, doubled_end: to }, text, doubled, cut, lexicon.lines)
    }

    if mark_before(text, to, lexicon) is some(mark) {
      mark_loses_nothing(earlier, text, mark, cut, lexicon.lines)
    }
  }
}

proof fn mark_loses_nothing(reading: Reading, text: Str, mark: Mark, cut: Sentence, lines: Lines) {
  require text.size <= Size.max_items()
  require cut.next_start < mark.end, reading.opened_before(cut.end) or cut.splits_any(reading.found)

  spec next = reading.after_mark(text, mark, lines)
  claim next.opened_before(cut.end) or cut.splits_any(next.found)

  prove every start: Size, is_doubled: Bool {
    if start < cut.end or cut.splits_any(reading.found) {
      cut.splits_any(reading.closed(text, start, mark, is_doubled, lines).found)
    }
  } by {
    merging_loses_nothing(reading.found, Span { start, end: mark.end }, cut)
  }
}

proof fn merging_loses_nothing(found: [Span], span: Span, cut: Sentence) {
  require cut.next_start < span.end
  claim if span.start < cut.end or cut.splits_any(found) {
    cut.splits_any(with_quotation(found, span))
  }

  if found.last() is some(last) and last.end >= span.start {
    merging_loses_nothing(
      found[..found.size - 1],
      Span { ..span, start: min(span.start, last.start) },
      cut,
    )
  }
}
