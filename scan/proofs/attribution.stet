// Why looking only around some of the quotations ties all that it should, and no more.

part of attribution

spec fn Scan.has(self, passage: Passage) -> Bool {
  passage.first <= passage.last < @sentences.size
    and passage.first_quote <= passage.quotes_end <= @quotations.size
}

spec fn Scan.layout(self) -> Layout {
  Layout { text: @text, sentences: @sentences, quotations: @quotations, lexicon: @lexicon }
}

// Whether it fits its text, and has only :quotation ties, apart from the last sentence's.
pub spec fn Layout.is_sound(self) -> Bool {
  sentence.divide(@text, @sentences)
    and are_quotations(@text, @quotations)
    and every index in 0..@sentences.size - 1 {
      cut = @sentences[index]
      if cut.splits_any(@quotations) { cut.tie == :quotation } else { cut.tie is none }
    }
}

// Whether `tied` differs only by :attribution ties that have a reason.
pub spec fn Layout.justifies(self, tied: [Sentence]) -> Bool {
  tied.size == @sentences.size and every index, cut in tied {
    cut == @sentences[index]
      or (@sentences[index].tie is none
        and cut == Sentence { ..@sentences[index], tie: :attribution }
        and @may_part_speaker(index))
  }
}

// Whether it keeps the speakers of the passages that end before this quotation starts.
spec fn Layout.keeps_speakers_before(self, count: Int, tied: [Sentence]) -> Bool {
  require 0 <= count <= @quotations.size

  every index in 0..@sentences.size {
    is_done = count == @quotations.size or @sentences[index].end <= @quotations[count].start
    if is_done and @lacks_speaker(index) and @speaks_next(index) { is_tied(tied, index) }
  }
}

proof fn keeps_layout(layout: Layout, tied: [Sentence]) {
  require layout.is_sound(), layout.justifies(tied)
  claim sentence.are_laid_out(layout.text, tied)
  claim every index, cut in layout.sentences {
    tied[index].end == cut.end and (tied[index].tie == :quotation) == (cut.tie == :quotation)
  }
}

// Whether the passage that has this sentence starts no later than the offset.
spec fn Layout.is_not_past(self, member: Int, offset: Int) -> Bool {
  (member == 0 or member < @sentences.size) and every index in 0..member {
    @sentences[index].tie == :quotation or @sentences[index].end <= offset
  }
}

spec fn passage_start(sentences: [Sentence], member: Int) -> Int {
  require 0 <= member < sentences.size
  claim 0 <= result <= member and (result == 0 or sentences[result - 1].tie != :quotation)
  claim every index in result..member { sentences[index].tie == :quotation }

  if member > 0 and sentences[member - 1].tie == :quotation {
    passage_start(sentences, member - 1)
  } else {
    member
  }
}

proof fn needs_no_neighbor(layout: Layout, index: Int, tied: [Sentence]) {
  require layout.is_sound(), 0 <= index < layout.quotations.size

  spec quote = layout.quotations[index]

  require is_mid_sentence(layout.text, quote)

  claim layout.is_attributed(index, tied)

  prove chars.is_in_word(chars.holding(layout.text, quote.end + 1))
  prove every cut in layout.sentences { quote.end + 1 < cut.end or cut.next_start < quote.end } by {
    goes_on(layout.text, quote, cut)
  }
}

proof fn goes_on(text: Str, quote: Span, cut: Sentence) {
  require text.size <= Size.max_items()
  require is_quotation(text, quote), is_mid_sentence(text, quote)
  require cut.is_inside(text), chars.are_spaces(text, cut.end, cut.next_start)
  claim quote.end + 1 < cut.end or cut.next_start < quote.end

  prove chars.holding(text, quote.end) == ' ' and not chars.holding(text, quote.end + 1).is_space()
}

// A quotation starts in only one passage, so it's enough to look at that.
proof fn settles(layout: Layout, index: Int, tied: [Sentence], first: Int, last: Int) {
  require layout.is_sound(), 0 <= index < layout.quotations.size, layout.is_passage(first, last)

  spec quote = layout.quotations[index]

  require layout.is_not_past(last, quote.start), quote.start < layout.sentences[last].end
  require not layout.is_alone(index, first, last)
    or layout.are_enough(tied_sides(tied, first, last), first, last)

  claim layout.is_attributed(index, tied)
}

// Whether they're enough, and have only neighbors that exist.
spec fn Layout.are_right_sides(self, sides: Sides, first: Int, last: Int) -> Bool {
  @are_enough(sides, first, last)
    and (@nearness(first - 1) > 0 or not sides.before)
    and (@nearness(last) > 0 or not sides.after)
}

proof fn ties_are_right(
  layout: Layout,
  index: Int,
  earlier: [Sentence],
  tied: [Sentence],
  passage: Passage,
  sides: Sides,
) {
  spec first = passage.first
  spec last = passage.last

  require layout.is_sound(), 0 <= index < layout.quotations.size
  require layout.may_be_alone(layout.quotations[index], first, last)
  require layout.justifies(earlier), layout.are_attributed(index, earlier)
  require Layout { ..layout, sentences: earlier }.are_right_sides(sides, first, last)
  require tied.size == earlier.size and every at, cut in tied {
    is_chosen = (sides.before and at == first - 1) or (sides.after and at == last)
    cut == if is_chosen { Sentence { ..earlier[at], tie: :attribution } } else { earlier[at] }
  }

  claim layout.justifies(tied) and layout.are_attributed(index + 1, tied)

  more_ties_strand_nothing(layout, index, earlier, tied)
  settles(layout, index, tied, first, last)
}

pub proof fn more_ties_strand_nothing(
  layout: Layout,
  count: Int,
  earlier: [Sentence],
  tied: [Sentence],
) {
  require count <= layout.quotations.size, layout.are_attributed(count, earlier)
  require tied.size == earlier.size
  require every index, cut in earlier { cut.tie is none or tied[index].tie is not none }
  claim every index in 0..count { layout.is_attributed(index, tied) }
}
