// The quotations that a plain scan finds, by looking for a mark at every offset. Only claims use
// this. Don't merge it with Pairing, or one slip would change both.

part of quotations

pub spec fn plain_quotations(text: Str, lexicon: Lexicon) -> [Span] {
  opaque

  require text.size <= Size.max_items()

  read_to(text, lexicon, text.size).finished(text)
}

pub spec type Reading {
  found: List<Span> = [],
  opens: [Unclosed?; 3] = [none; 3],
  doubts: [Doubt?; 3] = [none; 3],
  doubled_end: Int = 0,
}

spec data Unclosed { start: Size, depth: Int = 1, doubled_depth: Int? = none }

pub spec fn read_to(text: Str, lexicon: Lexicon, to: Int) -> Reading {
  require text.size <= Size.max_items()

  if to <= 0 { return Reading {} }
  earlier = read_to(text, lexicon, to - 1)
  if earlier.ends_doubled(text, to) {
    doubled = quote_marks.doubled_mark(text, to)
    return Reading { ..earlier, doubled_end: to }.after_mark(text, doubled, lexicon.lines)
  }

  if earlier.is_in_backticks(to - 1) and follows_two(text, to + 1, '\'') { return earlier }
  if mark_before(text, to, lexicon) is some(mark) {
    earlier.after_mark(text, mark, lexicon.lines)
  } else {
    earlier
  }
}

spec fn Reading.after_mark(self, text: Str, mark: Mark, lines: Lines) -> Reading {
  opaque

  require text.size <= Size.max_items()

  Mark { kind, role, start, .. } = mark
  can_close = role is :closes | :toggles | :may_close
  if kind is :single and @hides_single_marks() { return self }
  if @opens[Int(kind)] is some(open) {
    if role is :may_open | :apostrophe { return self }
    if can_close and open.depth <= 1 {
      return @closed(text, open.start, mark, open.doubled_depth is not none, lines)
    }

    if can_close { return @with_open(kind, open.with_depth(open.depth - 1)) }
    reopens = text.is_boundary(start) and quote_marks.reopens(text, start, kind, lines)
    deeper = open.with_depth(if reopens { 1 } else { open.depth + 1 })
    return @with_open(kind, deeper.doubled_if(mark.is_doubled))
  }

  if @doubts[Int(kind)] is some(doubt) {
    if can_close and start < doubt.next_paragraph {
      return @closed(text, doubt.at, mark, doubt.is_doubled, lines)
    }

    if role is :opens | :toggles | :may_open and start == doubt.next_paragraph {
      is_doubled = mark.is_doubled or doubt.is_doubled
      return @with_open(kind, Unclosed { start: doubt.at }.doubled_if(is_doubled))
    }
  }

  match role {
    :opens | :toggles => @with_open(kind, Unclosed { start }.doubled_if(mark.is_doubled))
    :may_open => @doubting(text, mark, false, lines)
    :closes => @closed(text, paragraph_of(text, start, lines).0, mark, false, lines)
    :may_close | :apostrophe => self
  }
}

spec fn Unclosed.with_depth(self, depth: Int) -> Unclosed {
  is_left = @doubled_depth is some(doubled) and doubled > depth
  Unclosed { start: @start, depth, doubled_depth: if is_left { none } else { @doubled_depth } }
}

spec fn Unclosed.doubled_if(self, is_doubled: Bool) -> Unclosed {
  if is_doubled {
    Unclosed { ..self, doubled_depth: @doubled_depth else @depth }
  } else {
    self
  }
}

// Whether two backticks or two apostrophes end here, and count as one mark.
spec fn Reading.ends_doubled(self, text: Str, to: Int) -> Bool {
  leaves_one = follows_two(text, to + 1, '\'') and not follows_two(text, to + 2, '\'')
  is_closing = follows_two(text, to, '\'')
    and @is_in_backticks(to - 1)
    and (@opens[Int(Kind.single)] is not none or not leaves_one)
  @doubled_end != to - 1 and (is_closing or follows_two(text, to, '`'))
}

spec fn Reading.is_in_backticks(self, at: Int) -> Bool {
  match (@opens[Int(Kind.double)], @doubts[Int(Kind.double)]) {
    (some(open), _) => open.doubled_depth is not none
    (none, some(doubt)) => doubt.is_doubled and at < doubt.next_paragraph
    (none, none) => false
  }
}

spec fn Reading.hides_single_marks(self) -> Bool {
  @opens[Int(Kind.double)] is not none or @opens[Int(Kind.angled)] is not none
}

spec fn Reading.with_open(self, kind: Kind, open: Unclosed?) -> Reading {
  var next = self
  next.opens[Int(kind)] = open
  next
}

spec fn Reading.closed(
  self,
  text: Str,
  start: Size,
  mark: Mark,
  is_doubled: Bool,
  lines: Lines,
) -> Reading {
  require text.size <= Size.max_items()

  var next = Reading {
    ..@with_open(mark.kind, none),
    found: with_quotation(@found, Span { start, end: mark.end }),
  }

  if mark.role is :may_close { return next.doubting(text, mark, is_doubled, lines) }
  next.doubts[Int(mark.kind)] = none
  next
}

spec fn Reading.doubting(self, text: Str, mark: Mark, is_doubled: Bool, lines: Lines) -> Reading {
  require text.size <= Size.max_items()

  var next = self
  if @doubts[Int(mark.kind)] is some(doubt) and mark.start < doubt.next_paragraph {
    next.doubts[Int(mark.kind)] = Doubt { ..doubt, is_doubled: doubt.is_doubled or is_doubled }
    return next
  }

  next.doubts[Int(mark.kind)] = Doubt {
    at: mark.start,
    next_paragraph: paragraph_of(text, mark.start, lines).1,
    is_doubled,
  }

  next
}

pub spec fn Reading.finished(self, text: Str) -> [Span] {
  start = @first_open(text)
  if start < text.size {
    with_quotation(@found, Span { start, end: text.size + 1 })
  } else {
    @found
  }
}

// Where the first quotation that's still open starts, or else the end of the text.
spec fn Reading.first_open(self, text: Str) -> Int {
  [double, single, angled] = @opens
  min(double?.start else text.size, min(single?.start else text.size, angled?.start else text.size))
}

spec fn with_quotation(found: [Span], span: Span) -> [Span] {
  last = found.last() else return [span]
  if last.end < span.start { return found + [span] }
  with_quotation(found[..found.size - 1], Span { ..span, start: min(span.start, last.start) })
}

// Where this offset's paragraph starts, and where the next one does.
spec fn paragraph_of(text: Str, at: Int, lines: Lines) -> (Size, Size) {
  require text.size <= Size.max_items()
  claim text.is_boundary(result.0) and text.is_boundary(result.1) and result.0 <= max(at, 0)

  if at < 0 { return (0, 0) }
  (start, next) = paragraph_of(text, at - 1, lines)
  if at < next { (start, next) } else { (next, chars.next_paragraph(text, next, lines)) }
}
