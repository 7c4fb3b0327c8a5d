// Why looking only around some of the quotations ties all that it should, and no more.

part of attribution

spec fn Scan.has(self, passage: Passage) -> Bool {
  passage.first <= passage.last < @sentences.size
    and passage.first_quote <= passage.quotes_end <= @quotations.size
}

// Whether it's a whole passage, with all of its quotations.
spec fn Scan.is_whole(self, passage: Passage) -> Bool {
  Passage { first, last, first_quote, quotes_end } = passage
  @has(passage)
    and @layout().is_passage(first, last)
    and (every index in 0..first_quote { @quotations[index].end <= @sentences[first].start })
    and (every index in 0..quotes_end { @quotations[index].start < @sentences[last].end })
    and every index in quotes_end..@quotations.size {
      @sentences[last].end <= @quotations[index].start
    }
}

spec fn Scan.layout(self) -> Layout {
  Layout { text: @text, sentences: @sentences, quotations: @quotations, lexicon: @lexicon }
}

// Whether it fits its text, and has only :quotation ties, apart from the last sentence's.
pub spec fn Layout.is_sound(self) -> Bool {
  sentence.divide(@text, @sentences)
    and are_quotations(@text, @quotations)
    and every index in 0..@sentences.size - 1 {
      cut = @sentences[index]
      if cut.splits_any(@quotations) { cut.tie == :quotation } else { cut.tie is none }
    }
}

// Whether `tied` differs only by :attribution ties that have a reason.
pub spec fn Layout.justifies(self, tied: [Sentence]) -> Bool {
  tied.size == @sentences.size and every index, cut in tied {
    cut == @sentences[index]
      or (@sentences[index].tie is none
        and cut == Sentence { ..@sentences[index], tie: :attribution }
        and @may_part_speaker(index))
  }
}

proof fn keeps_layout(layout: Layout, tied: [Sentence]) {
  require layout.is_sound(), layout.justifies(tied)
  claim sentence.are_laid_out(layout.text, tied)
  claim every index, cut in layout.sentences {
    tied[index].end == cut.end and (tied[index].tie == :quotation) == (cut.tie == :quotation)
  }
}

// Whether the passage that has this sentence starts no later than the offset.
spec fn Layout.is_not_past(self, member: Int, offset: Int) -> Bool {
  (member == 0 or member < @sentences.size) and every index in 0..member {
    @sentences[index].tie == :quotation or @sentences[index].end <= offset
  }
}

spec fn passage_start(sentences: [Sentence], member: Int) -> Int {
  require 0 <= member < sentences.size
  claim 0 <= result <= member and (result == 0 or sentences[result - 1].tie != :quotation)
  claim every index in result..member { sentences[index].tie == :quotation }

  if member > 0 and sentences[member - 1].tie == :quotation {
    passage_start(sentences, member - 1)
  } else {
    member
  }
}

proof fn needs_no_neighbor(layout: Layout, index: Int, tied: [Sentence]) {
  require layout.is_sound(), 0 <= index < layout.quotations.size

  spec quote = layout.quotations[index]

  require is_safe_to_skip(layout.text, quote)

  claim layout.is_attributed(index, tied)

  prove chars.is_in_word(chars.holding(layout.text, quote.end + 1))
  prove every cut in layout.sentences { quote.end + 1 < cut.end or cut.next_start < quote.end } by {
    goes_on(layout.text, quote, cut)
  }
}

proof fn goes_on(text: Str, quote: Span, cut: Sentence) {
  require text.size <= Size.max_items()
  require is_quotation(text, quote), is_safe_to_skip(text, quote)
  require cut.is_inside(text), chars.are_spaces(text, cut.end, cut.next_start)
  claim quote.end + 1 < cut.end or cut.next_start < quote.end

  prove chars.holding(text, quote.end) == ' ' and not chars.holding(text, quote.end + 1).is_space()
}

// A quotation starts in only one passage, so it's enough to look at that.
proof fn settles(layout: Layout, index: Int, tied: [Sentence], first: Int, last: Int) {
  require layout.is_sound(), 0 <= index < layout.quotations.size, layout.is_passage(first, last)

  spec quote = layout.quotations[index]

  require layout.is_not_past(last, quote.start), quote.start < layout.sentences[last].end
  require layout.attribute(tied_sides(tied, first, last), index, first, last)

  claim layout.is_attributed(index, tied)
}

// Whether they're enough, and have only neighbors that exist.
spec fn Layout.are_right_sides(self, sides: Sides, first: Int, last: Int) -> Bool {
  @are_enough(sides, first, last)
    and (@nearness(first - 1) > 0 or not sides.before)
    and (@nearness(last) > 0 or not sides.after)
}

// Whether they're enough for the passage's last quotation, and each has its reason.
spec fn Layout.are_needed_sides(self, sides: Sides, index: Int, first: Int, last: Int) -> Bool {
  require 0 <= index < @quotations.size

  may_be_alone = @may_be_alone(@quotations[index], first, last)
  @attribute(sides, index, first, last)
    and (not sides.before or (@nearness(first - 1) > 0 and may_be_alone))
    and (not sides.after or (@nearness(last) > 0 and (may_be_alone or @may_need_next(first, last))))
}

// Only a sentence's :quotation tie matters to the rules.
proof fn ties_change_no_need(
  layout: Layout,
  tied: [Sentence],
  sides: Sides,
  index: Int,
  first: Int,
  last: Int,
) {
  spec later = Layout { ..layout, sentences: tied }

  require layout.is_sound(), layout.justifies(tied), 0 <= index < layout.quotations.size
  require later.are_needed_sides(sides, index, first, last)

  claim layout.are_needed_sides(sides, index, first, last)

  keeps_layout(layout, tied)
  prove every from: Int, to: Int { later.is_passage(from, to) == layout.is_passage(from, to) }
  prove later.nearness(last) == layout.nearness(last)
  prove later.nearness(first - 1) == layout.nearness(first - 1)
  prove later.needs_next(first, last) == layout.needs_next(first, last)
  prove later.may_need_next(first, last) == layout.may_need_next(first, last)
}

proof fn ties_are_right(
  layout: Layout,
  index: Int,
  earlier: [Sentence],
  tied: [Sentence],
  passage: Passage,
  sides: Sides,
) {
  spec first = passage.first
  spec last = passage.last

  require layout.is_sound(), 0 <= index < layout.quotations.size
  require layout.ends_passage(layout.quotations[index], first, last)
  require layout.justifies(earlier), layout.are_attributed(index, earlier)
  require Layout { ..layout, sentences: earlier }.are_needed_sides(sides, index, first, last)
  require tied.size == earlier.size and every at, cut in tied {
    is_chosen = (sides.before and at == first - 1) or (sides.after and at == last)
    cut == if is_chosen { Sentence { ..earlier[at], tie: :attribution } } else { earlier[at] }
  }

  claim layout.justifies(tied) and layout.are_attributed(index + 1, tied)

  ties_change_no_need(layout, earlier, sides, index, first, last)
  more_ties_strand_nothing(layout, index, earlier, tied)
  settles(layout, index, tied, first, last)
}

pub proof fn more_ties_strand_nothing(
  layout: Layout,
  count: Int,
  earlier: [Sentence],
  tied: [Sentence],
) {
  require count <= layout.quotations.size, layout.are_attributed(count, earlier)
  require tied.size == earlier.size
  require every index, cut in earlier { cut.tie is none or tied[index].tie is not none }
  claim every index in 0..count { layout.is_attributed(index, tied) }
}

// A passage that ends on a quoted word has a last quotation, so it was looked at.
pub proof fn every_speaker_is_kept(layout: Layout, tied: [Sentence]) {
  require layout.is_sound(), layout.strands_no_quotation(tied)
  claim every first: Size, last: Size {
    if layout.needs_next(first, last) { is_tied(tied, last) }
  } by {
    speaker_is_kept(layout, tied, first, last)
  }
}

proof fn speaker_is_kept(layout: Layout, tied: [Sentence], first: Size, last: Size) {
  require layout.is_sound(), layout.strands_no_quotation(tied), layout.needs_next(first, last)
  claim is_tied(tied, last)

  end = layout.sentences[last].end
  word_end = chars.last_word_end(layout.text, end)
  prove layout.sentences[first].start < word_end <= end and is_quoted(layout.quotations, word_end)
  if layout.quotations.find_last_where(quote => quote.start < end) is some(index) {
    quote = layout.quotations[index]
    prove word_end <= quote.end <= layout.sentences[last].next_start

    // The last quotation that starts in the passage is the one that ends it.
    prove layout.is_last_in(index, first, last)
    unfold layout.is_attributed(index, tied)
  }
}
