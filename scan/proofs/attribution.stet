// Why looking only around some of the quotations ties all that it should, and no more.

part of attribution

spec fn Scan.has(self, passage: Passage) -> Bool {
  passage.first <= passage.last < @sentences.size
    and passage.first_quote <= passage.quotes_end <= @quotations.size
}

// Whether the :quotation ties are the only ones, apart from the last sentence's.
pub spec fn has_quotation_ties(sentences: [Sentence], quotations: [Span]) -> Bool {
  every index in 0..sentences.size - 1 {
    if sentences[index].splits_any(quotations) {
      sentences[index].tie == :quotation
    } else {
      sentences[index].tie is none
    }
  }
}

// Whether `tied` differs only by :attribution ties that have a reason.
pub spec fn has_reasons(
  text: Str,
  quotations: [Span],
  sentences: [Sentence],
  tied: [Sentence],
) -> Bool {
  tied.size == sentences.size and every index, cut in tied {
    cut == sentences[index]
      or (sentences[index].tie is none
        and cut == Sentence { ..sentences[index], tie: :attribution }
        and borders_lone_quotation(text, quotations, sentences, index))
  }
}

proof fn keeps_layout(text: Str, quotations: [Span], sentences: [Sentence], tied: [Sentence]) {
  require sentence.divide(text, sentences), has_reasons(text, quotations, sentences, tied)
  claim every cut in tied { cut.is_inside(text) }
  claim every index, cut in sentences {
    tied[index].end == cut.end and (tied[index].tie == :quotation) == (cut.tie == :quotation)
  }
}

// Whether the passage that has this sentence starts no later than the offset.
spec fn is_not_past(sentences: [Sentence], member: Int, offset: Int) -> Bool {
  (member == 0 or member < sentences.size) and every index in 0..member {
    sentences[index].tie == :quotation or sentences[index].end <= offset
  }
}

spec fn passage_start(sentences: [Sentence], member: Int) -> Int {
  require 0 <= member < sentences.size
  claim 0 <= result <= member and (result == 0 or sentences[result - 1].tie != :quotation)
  claim every index in result..member { sentences[index].tie == :quotation }

  if member > 0 and sentences[member - 1].tie == :quotation {
    passage_start(sentences, member - 1)
  } else {
    member
  }
}

proof fn starts_in_a_sentence(text: Str, quote: Span, sentences: [Sentence]) {
  require sentence.divide(text, sentences), is_quotation(text, quote)
  claim sentences.size > 0 and quote.start < sentences[sentences.size - 1].end
}

proof fn break_sets_off(text: Str, offset: Size) {
  require text.is_boundary(offset)

  spec start = chars.skip_spaces_back(text, offset)
  claim if chars.breaks_paragraph(text[start..offset]) { is_set_off(text, offset) }

  prove every index in start..offset { not chars.is_in_word(chars.holding(text, index)) } by {
    chars.no_space_is_in_a_word(chars.holding(text, index))
  }

  if text.bytes[start..offset].find('\n') is some(index) {
    prove chars.holding(text, start + index) == '\n'
  }
}

proof fn needs_no_neighbor(
  text: Str,
  quotations: [Span],
  index: Int,
  sentences: [Sentence],
  tied: [Sentence],
) {
  require sentence.divide(text, sentences), has_quotation_ties(sentences, quotations)
  require 0 <= index < quotations.size

  spec quote = quotations[index]

  require is_quotation(text, quote), is_mid_sentence(text, quote)

  claim is_attributed(text, quotations, index, sentences, tied)

  unfold is_attributed(text, quotations, index, sentences, tied)
  prove chars.is_in_word(chars.holding(text, quote.end + 1))
  prove every cut in sentences { quote.end + 1 < cut.end or cut.next_start < quote.end } by {
    goes_on(text, quote, cut)
  }
}

proof fn goes_on(text: Str, quote: Span, cut: Sentence) {
  require is_quotation(text, quote), is_mid_sentence(text, quote)
  require cut.is_inside(text), chars.are_spaces(text, cut.end, cut.next_start)
  claim quote.end + 1 < cut.end or cut.next_start < quote.end

  chars.ends_at(text, quote.end)
  prove chars.holding(text, quote.end - chars.holding(text, quote.end - 1).utf8_size() - 1) == ','
  prove chars.holding(text, quote.end) == ' ' and not chars.holding(text, quote.end + 1).is_space()
  unfold chars.ends_in_stop(text, cut.end)
}

// A quotation starts in only one passage, so it's enough to look at that.
proof fn settles(
  text: Str,
  quotations: [Span],
  index: Int,
  sentences: [Sentence],
  tied: [Sentence],
  first: Int,
  last: Int,
) {
  require sentence.divide(text, sentences),
    0 <= index < quotations.size,
    is_passage(sentences, first, last)

  spec quote = quotations[index]

  require is_not_past(sentences, last, quote.start), quote.start < sentences[last].end
  require keeps_neighbor(text, sentences, tied, first - 1, last)
    or not chars.has_no_word(text, sentences[first].start, quote.start)
    or not chars.has_no_word(text, quote.end, sentences[last].end)
    or (index + 1 < quotations.size and quotations[index + 1].start < sentences[last].end)

  claim is_attributed(text, quotations, index, sentences, tied)

  prove every from: Size, to: Size {
    if ends_passage(text, quote, sentences, from, to) { from == first and to == last }
  }

  unfold is_attributed(text, quotations, index, sentences, tied)
}

// Whether they have only neighbors that exist, and one of the nearest.
spec fn Sides.are_nearest(self, before: Int, after: Int) -> Bool {
  (before > 0 or not @before)
    and (after > 0 or not @after)
    and ((@before and before >= after) or (@after and after >= before) or max(before, after) == 0)
}

proof fn ties_are_right(
  text: Str,
  quotations: [Span],
  index: Int,
  sentences: [Sentence],
  earlier: [Sentence],
  tied: [Sentence],
  passage: Passage,
  sides: Sides,
) {
  spec first = passage.first
  spec last = passage.last

  require sentence.divide(text, sentences),
    has_quotation_ties(sentences, quotations),
    0 <= index < quotations.size

  spec quote = quotations[index]

  require ends_passage(text, quote, sentences, first, last)
  require chars.has_no_word(text, sentences[first].start, quote.start)
    or is_set_off(text, quote.start)
  require has_reasons(text, quotations, sentences, earlier)
  require every done in 0..index { is_attributed(text, quotations, done, sentences, earlier) }
  require sides.are_nearest(nearness(text, earlier, first - 1), nearness(text, earlier, last))
  require tied.size == earlier.size and every at, cut in tied {
    is_chosen = (sides.before and at == first - 1) or (sides.after and at == last)
    cut == if is_chosen { Sentence { ..earlier[at], tie: :attribution } } else { earlier[at] }
  }

  claim has_reasons(text, quotations, sentences, tied)
  claim every done in 0..index + 1 { is_attributed(text, quotations, done, sentences, tied) }

  prove if sides.before {
    borders_lone_quotation(text, quotations, sentences, first - 1)
  } by {
    unfold borders_lone_quotation(text, quotations, sentences, first - 1)
  }

  prove if sides.after { borders_lone_quotation(text, quotations, sentences, last) } by {
    unfold borders_lone_quotation(text, quotations, sentences, last)
  }

  more_ties_strand_nothing(text, quotations, index, sentences, earlier, tied)
  settles(text, quotations, index, sentences, tied, first, last)
}

pub proof fn more_ties_strand_nothing(
  text: Str,
  quotations: [Span],
  count: Int,
  sentences: [Sentence],
  earlier: [Sentence],
  tied: [Sentence],
) {
  require count <= quotations.size, sentence.only_gained_ties(earlier, tied)
  require every index in 0..count { is_attributed(text, quotations, index, sentences, earlier) }
  claim every index in 0..count { is_attributed(text, quotations, index, sentences, tied) } by {
    unfold is_attributed(text, quotations, index, sentences, earlier)
    unfold is_attributed(text, quotations, index, sentences, tied)
  }
}
