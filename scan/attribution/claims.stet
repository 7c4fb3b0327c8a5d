// The terms of the claims about attributions. They say which cuts have to be refused and which may
// be, and only tests cover the few cases in between.

part of attribution

// A story whose sentences have their :quotation ties.
pub spec data Layout {
  text: Text,
  sentences: List<Sentence>,
  quotations: List<Span>,
  lexicon: Lexicon,
} where text.size <= Size.max_items() and is_utf8(text)

// Whether, in `tied`, each closed quotation that has all its passage's words keeps its attribution,
// and each that ends a passage keeps any speaker that it needs from the next.
pub spec fn Layout.strands_no_quotation(self, tied: [Sentence]) -> Bool {
  @are_attributed(@quotations.size, tied)
}

pub spec fn Layout.are_attributed(self, count: Int, tied: [Sentence]) -> Bool {
  require count <= @quotations.size

  every index in 0..count { @is_attributed(index, tied) }
}

spec fn Layout.is_attributed(self, index: Int, tied: [Sentence]) -> Bool {
  opaque

  require 0 <= index < @quotations.size

  every first: Size, last: Size {
    @attribute(tied_sides(tied, first, last), index, first, last)
  }
}

// Whether ties on these sides of a passage are enough for this quotation.
spec fn Layout.attribute(self, sides: Sides, index: Int, first: Int, last: Int) -> Bool {
  require 0 <= index < @quotations.size

  (not @is_alone(index, first, last) or @are_enough(sides, first, last))
    and (sides.after or not (@is_last_in(index, first, last) and @needs_next(first, last)))
}

spec fn tied_sides(tied: [Sentence], first: Int, last: Int) -> Sides {
  Sides { before: is_tied(tied, first - 1), after: is_tied(tied, last) }
}

spec fn is_tied(sentences: [Sentence], index: Int) -> Bool {
  sentences.get(index) is some(cut) and cut.tie is not none
}

// Whether they include one of a passage's nearest neighbors, and each of those that has a speech
// verb.
spec fn Layout.are_enough(self, sides: Sides, first: Int, last: Int) -> Bool {
  (before, after) = (@nearness(first - 1), @nearness(last))
  if before != after {
    return if before > after { sides.before } else { sides.after }
  }

  if before == 0 { return true }
  (sides.before or sides.after)
    and (sides.before or not @speaks(first - 1))
    and (sides.after or not @speaks(last + 1))
}

// 2 if this sentence and the next share a paragraph, 1 if they don't, and 0 if one doesn't exist.
spec fn Layout.nearness(self, index: Int) -> Int {
  if not (0 <= index < @sentences.size - 1 and @sentences[index].is_inside(@text)) { return 0 }
  cut = @sentences[index]
  if chars.breaks_paragraph(@text[cut.end..cut.next_start], @lexicon.lines) { 1 } else { 2 }
}

spec fn Layout.speaks(self, index: Int) -> Bool {
  @sentences.get(index) is some(neighbor)
    and has_unquoted_verb(@text, neighbor.start, neighbor.end, @quotations, @lexicon)
}

spec fn has_unquoted_verb(
  text: Str,
  start: Int,
  end: Int,
  quotations: [Span],
  lexicon: Lexicon,
) -> Bool {
  require text.size <= Size.max_items()

  any after in start + 1..end + 1 {
    lexicon.lists(:speech_verb, text, after) and not is_quoted(quotations, after)
  }
}

spec fn is_quoted(quotations: [Span], word_end: Int) -> Bool {
  any quote in quotations { quote.start < word_end <= quote.end }
}

// Whether, in `tied`, no cut parts quoted words from a speaker who follows them.
pub spec fn Layout.keeps_speakers(self, tied: [Sentence]) -> Bool {
  every first: Size, last: Size {
    if @needs_next(first, last) { is_tied(tied, last) }
  }
}

// Whether this passage lacks a speaker, and the next has a speech verb in the same paragraph.
spec fn Layout.needs_next(self, first: Int, last: Int) -> Bool {
  @lacks_speaker(first, last) and any next_last: Size {
    @is_passage(last + 1, next_last)
      and @starts_with_verb(@sentences[last + 1].start, @sentences[next_last].end)
  }
}

// The same, but the next may instead end in a title, with its verb yet to come.
spec fn Layout.may_need_next(self, first: Int, last: Int) -> Bool {
  @needs_next(first, last)
    or (@lacks_speaker(first, last) and any next_last: Size {
      @is_passage(last + 1, next_last) and ends_in_title(@text, @sentences[next_last].end, @lexicon)
    })
}

spec fn Layout.lacks_speaker(self, first: Int, last: Int) -> Bool {
  @is_passage(first, last)
    and @nearness(last) == 2
    and @ends_quoted_without_verb(@sentences[first].start, @sentences[last].end)
}

// Whether the last paragraph of text[start..end] ends on a quoted word, and has no speech verb
// outside quotations.
spec fn Layout.ends_quoted_without_verb(self, start: Size, end: Size) -> Bool {
  if not (@text.is_boundary(start) and @text.is_boundary(end)) { return false }
  paragraph = chars.last_paragraph(@text, start, end, @lexicon.lines)
  word_end = chars.last_word_end(@text, end)
  paragraph < word_end
    and is_quoted(@quotations, word_end)
    and not has_unquoted_verb(@text, paragraph, end, @quotations, @lexicon)
}

// Whether the first paragraph of text[start..end] has a speech verb outside quotations.
spec fn Layout.starts_with_verb(self, start: Size, end: Size) -> Bool {
  if not (start <= end and @text.is_boundary(start) and @text.is_boundary(end)) { return false }
  paragraph_end = chars.next_paragraph(@text[..end], start, @lexicon.lines)
  has_unquoted_verb(@text, start, paragraph_end, @quotations, @lexicon)
}

// Whether the cut after this sentence may be refused for an attribution's sake.
pub spec fn Layout.may_part_speaker(self, index: Int) -> Bool {
  opaque

  @borders_lone_quotation(index) or any first: Size { @may_need_next(first, index) }
}

// Whether a quotation that may stand alone is on one side of that cut.
spec fn Layout.borders_lone_quotation(self, index: Int) -> Bool {
  opaque

  index < @sentences.size - 1 and any quote in @quotations {
    any first: Size, last: Size {
      (index == first - 1 or index == last) and @may_be_alone(quote, first, last)
    }
  }
}

// Whether this quotation is closed, is the passage's last, and has all of its words.
spec fn Layout.is_alone(self, index: Int, first: Int, last: Int) -> Bool {
  require 0 <= index < @quotations.size

  @is_last_in(index, first, last)
    and chars.has_no_word(@text, @sentences[first].start, @quotations[index].start)
}

spec fn Layout.is_last_in(self, index: Int, first: Int, last: Int) -> Bool {
  require 0 <= index < @quotations.size

  @ends_passage(@quotations[index], first, last)
    and (index == @quotations.size - 1 or @sentences[last].end <= @quotations[index + 1].start)
}

// Whether the quotation is closed, none of the passage's words follow it, and no unquoted one runs
// straight into it.
spec fn Layout.may_be_alone(self, quote: Span, first: Int, last: Int) -> Bool {
  @ends_passage(quote, first, last)
    and (chars.has_no_word(@text, @sentences[first].start, quote.start)
      or follows_quotation(@text, @quotations, quote.start)
      or is_set_off(@text, quote.start))
}

spec fn follows_quotation(text: Str, quotations: [Span], offset: Int) -> Bool {
  any quote in quotations {
    quote.start < offset and chars.has_no_word(text, quote.end, offset)
  }
}

// Whether a dash, a period or a line break comes between this offset and the word before it.
spec fn is_set_off(text: Str, offset: Int) -> Bool {
  any index in 0..offset {
    chars.holding(text, index) is '-' | '–' | '—' | '.' | '\n'
      and chars.has_no_word(text, index + 1, offset)
  }
}

// Whether sentences[first..=last] are a passage in which this quotation closes, with no word after
// it.
spec fn Layout.ends_passage(self, quote: Span, first: Int, last: Int) -> Bool {
  @is_passage(first, last)
    and (first == 0 or @sentences[first - 1].end <= quote.start)
    and quote.start < @sentences[last].end
    and quote.end <= @text.size
    and chars.has_no_word(@text, quote.end, @sentences[last].end)
}

spec fn Layout.is_passage(self, first: Int, last: Int) -> Bool {
  0 <= first <= last < @sentences.size
    and (first == 0 or @sentences[first - 1].tie != :quotation)
    and (last == @sentences.size - 1 or @sentences[last].tie != :quotation)
    and every index in first..last { @sentences[index].tie == :quotation }
}
