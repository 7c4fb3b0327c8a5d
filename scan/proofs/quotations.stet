// Why Pairing finds a plain scan's quotations, and what's true of those.

part of quotations

pub spec fn Pairing.reading(self) -> Reading {
  Reading {
    found: @found,
    opens: [@unclosed(:double), @unclosed(:single), @unclosed(:angled)],
    doubts: @doubts,
    doubled_end: @doubled_end,
  }
}

spec fn Pairing.unclosed(self, kind: Kind) -> Unclosed? {
  open = try @opens[Int(kind)]
  Unclosed { start: open.start, depth: open.depth, doubled_depth: open.doubled_depth }
}

spec fn Pairing.has_a_paragraph(self) -> Bool {
  is_paragraph(@text, @paragraph, @next_paragraph, @lines)
}

// Whether the mark is in its text, isn't hidden, and isn't in a paragraph that it has left.
spec fn Pairing.may_take(self, mark: Mark) -> Bool {
  @has_a_paragraph()
    and @paragraph <= mark.start < mark.end <= @text.size
    and @text.is_boundary(mark.start)
    and not (mark.kind is :single and @reading().hides_single_marks())
}

spec fn is_paragraph(text: Str, start: Size, next: Size, lines: Lines) -> Bool {
  require text.size <= Size.max_items()

  paragraph_of(text, next - 1, lines) == (start, next)
    and every at in start..next { paragraph_of(text, at, lines) == (start, next) }
}

proof fn finds_next_paragraph(text: Str, start: Size, lines: Lines) {
  require text.size <= Size.max_items()
  require start < text.size, paragraph_of(text, start - 1, lines).1 == start

  spec next = chars.next_paragraph(text, start, lines)
  claim every at in start..next { paragraph_of(text, at, lines) == (start, next) }
}

// How far a batch has been read, after this many of its marks.
spec fn reached(batch: Batch, done: Int) -> Int {
  require done <= batch.quotes.all().size

  if done <= 0 { batch.start } else { batch.base + batch.quotes.all()[done - 1] }
}

proof fn skips_to_next(batch: Batch, text: Str, lexicon: Lexicon, done: Int) {
  require text.size <= Size.max_items()

  spec ends = batch.quotes.all()

  require batch.covers(text), 0 <= done <= ends.size

  spec to = if done < ends.size { batch.base + ends[done] - 1 } else { batch.end(text) }
  claim reached(batch, done) <= to
    and read_to(text, lexicon, to) == read_to(text, lexicon, reached(batch, done))

  passes_over(text, lexicon, reached(batch, done), to)
}

proof fn passes_over(text: Str, lexicon: Lexicon, from: Int, to: Int) {
  require text.size <= Size.max_items()
  require 0 <= from <= to, every after in from + 1..to + 1 { not Sort.quote.matters(text, after) }
  claim read_to(text, lexicon, to) == read_to(text, lexicon, from)

  if from < to {
    passes_over(text, lexicon, from, to - 1)
    unfold Sort.quote.matters(text, to)
    if mark_before(text, to, lexicon) is some(mark) { every_mark_matters(text, lexicon, to) }
  }
}

proof fn every_mark_matters(text: Str, lexicon: Lexicon, after: Int) {
  require text.size <= Size.max_items()
  claim if mark_before(text, after, lexicon) is some(mark) {
    mark.role is :apostrophe or Sort.quote.matters(text, after)
  }

  if follows_mark(text, after) { chars.ends_at(text, after) }
}

proof fn describes_mark(text: Str, lexicon: Lexicon, after: Int) {
  require text.size <= Size.max_items()
  claim (mark_before(text, after, lexicon) is not none) == follows_mark(text, after)
  claim if mark_before(text, after, lexicon) is some(mark) {
    mark.end == after and starts_mark(text, mark.start, after)
  }

  if follows_mark(text, after) { chars.ends_at(text, after) }
}

// Whether a mark starts here, in text[..to].
spec fn starts_mark(text: Str, at: Int, to: Int) -> Bool {
  at < to
    and text.is_boundary(at)
    and (is_mark(chars.holding(text, at)) or chars.holding(text, at) == '`')
}

proof fn common_pair_is_right(text: Str, lexicon: Lexicon, first_end: Size, second_end: Size) {
  require text.size <= Size.max_items()
  require read_to(text, lexicon, second_end - 1) == read_to(text, lexicon, first_end), 0 < first_end

  spec before = read_to(text, lexicon, first_end - 1)
  claim before.found.size < first_end
  claim if before.opens[Int(Kind.double)] is none
      and before.doubts[Int(Kind.double)] is none
      and common_pair.start_of(text, first_end, second_end) is some(start) {
    read_to(text, lexicon, second_end)
      == Reading { ..before, found: before.found + [Span { start, end: second_end }] }
  }

  reading_is_sound(text, lexicon, first_end - 1)
  if common_pair.start_of(text, first_end, second_end) is some(start) {
    common_pair.has_right_roles(text, lexicon, first_end, second_end, start)
    if mark_before(text, first_end, lexicon) is some(mark) {
      unfold before.after_mark(text, mark, lexicon.lines)
    }

    if mark_before(text, second_end, lexicon) is some(mark) {
      unfold read_to(text, lexicon, first_end).after_mark(text, mark, lexicon.lines)
    }
  }
}

pub spec fn Reading.is_sound(self, text: Str, to: Int) -> Bool {
  require text.size <= Size.max_items()

  are_apart(@found)
    and @found.size + Int(@first_open(text) < text.size) <= to
    and (every span in @found { is_quotation(text, span) and span.end <= min(to, text.size) })
    and (every unclosed in @opens {
      if unclosed is some(open) { starts_mark(text, open.start, to) and open.depth <= to }
    })
    and every doubted in @doubts {
      if doubted is some(doubt) { starts_mark(text, doubt.at, to) }
    }
}

pub proof fn reading_is_sound(text: Str, lexicon: Lexicon, to: Int) {
  require text.size <= Size.max_items()
  require 0 <= to
  claim read_to(text, lexicon, to).is_sound(text, to)

  if to > 0 {
    reading_is_sound(text, lexicon, to - 1)
    earlier = read_to(text, lexicon, to - 1)
    if earlier.ends_doubled(text, to) {
      doubled = quote_marks.doubled_mark(text, to)
      stays_sound(Reading { ..earlier, doubled_end: to }, text, doubled, lexicon.lines)
    }

    describes_mark(text, lexicon, to)
    if mark_before(text, to, lexicon) is some(mark) {
      stays_sound(earlier, text, mark, lexicon.lines)
    }
  }
}

proof fn stays_sound(reading: Reading, text: Str, mark: Mark, lines: Lines) {
  require text.size <= Size.max_items()
  require reading.is_sound(text, mark.end - 1),
    may_end_quotation(text, mark.end),
    starts_mark(text, mark.start, mark.end)
  claim reading.after_mark(text, mark, lines).is_sound(text, mark.end)

  prove every start in 0..mark.end {
    every is_doubled: Bool {
      if text.is_boundary(start) {
        reading.closed(text, start, mark, is_doubled, lines).is_sound(text, mark.end)
      }
    }
  } by {
    merging_is_sound(text, reading.found, Span { start, end: mark.end })
  }
}

proof fn merging_is_sound(text: Str, found: [Span], span: Span) {
  require text.size <= Size.max_items()
  require are_apart(found), is_quotation(text, span)
  require every other in found { is_quotation(text, other) and other.end <= span.end }

  spec merged = with_quotation(found, span)
  claim are_apart(merged) and merged.size <= found.size + 1
  claim every other in merged { is_quotation(text, other) and other.end <= span.end }

  if found.last() is some(last) and last.end >= span.start {
    merging_is_sound(text, found[..found.size - 1], Span {
      ..span,
      start: min(span.start, last.start),
    })
  }
}

pub proof fn plain_quotations_are_sound(text: Str, lexicon: Lexicon) {
  require text.size <= Size.max_items()
  claim are_quotations(text, plain_quotations(text, lexicon))

  reading = read_to(text, lexicon, text.size)
  reading_is_sound(text, lexicon, text.size)
  start = reading.first_open(text)
  if start < text.size {
    merging_is_sound(text, reading.found, Span { start, end: text.size + 1 })
  }
}
