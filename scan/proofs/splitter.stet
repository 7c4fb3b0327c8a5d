// Why the stops that are never judged don't matter, and what's true of a plain scan's sentences.

part of splitter

proof fn has_every_ending(batch: Batch, text: Str, lexicon: Lexicon) {
  require text.size <= Size.max_items()
  require batch.covers(text)
  claim every after in batch.start + 1..batch.end(text) + 1 {
    if ends_after(text, after, lexicon) {
      any end in batch.stops.all() { batch.base + end == after }
    }
  } by {
    every_ending_matters(text, lexicon, after)
  }
}

proof fn every_ending_matters(text: Str, lexicon: Lexicon, after: Int) {
  require text.size <= Size.max_items()
  require ends_after(text, after, lexicon)
  claim Sort.stop.matters(text, after)

  chars.ends_at(text, after)
  describes_ending(text, lexicon, after)
}

proof fn passes_over(text: Str, lexicon: Lexicon, from: Int, to: Int) {
  require text.size <= Size.max_items()
  require 0 <= from, every after in from + 1..to + 1 { not ends_after(text, after, lexicon) }
  claim if from <= to { ended_by(text, lexicon, to) == ended_by(text, lexicon, from) }

  if from < to { passes_over(text, lexicon, from, to - 1) }
}

// How far a batch has been read, after this many of the stops that were kept.
spec fn reached(batch: Batch, kept: [Judged], done: Int) -> Int {
  require done <= kept.size

  if done <= 0 { batch.start } else { batch.base + kept[done - 1].after }
}

proof fn sifting_is_right(
  quick: Glance,
  lexicon: Lexicon,
  text: Str,
  batch: Batch,
  kept: [Judged],
) {
  require text.size <= Size.max_items()

  spec stops = batch.stops.all()

  require quick.suits(lexicon), batch.covers(text)
  require quick.has_sifted(text.bytes[batch.base..], stops, stops.size, kept)

  claim every judged in kept {
    after = batch.base + judged.after
    batch.start < after <= batch.end(text)
      and judged.verdict is not :runs_on
      and judged.verdict.is_right(judged.gap, text, after, lexicon)
  } by {
    glance.is_never_wrong(quick, lexicon, text, batch.base, judged.after)
  }

  claim every after in batch.start + 1..batch.end(text) + 1 {
    if ends_after(text, after, lexicon) {
      any judged in kept { batch.base + judged.after == after }
    }
  } by {
    glance.is_never_wrong(quick, lexicon, text, batch.base, u16(after - batch.base))
  }

  has_every_ending(batch, text, lexicon)
}

proof fn describes_ending(text: Str, lexicon: Lexicon, after: Int) {
  require text.size <= Size.max_items()
  require ends_after(text, after, lexicon)

  spec ending = candidate_at(text, after, lexicon.lines)
  claim ending.end < ending.next_start < text.size
  claim closing_marks.ends_in_stop(text, ending.end, lexicon.lines)
  claim every index in after..ending.end { not chars.is_stop(chars.holding(text, index)) }
  claim not chars.holding(text, ending.end - 1).is_space()
  claim chars.are_spaces(text, ending.end, ending.next_start)
  claim not chars.holding(text, ending.next_start).is_space()
  claim not ends_in_title(text, ending.end, lexicon)

  chars.ends_at(text, after)
  chars.no_mark_is_in_a_word()
  prove every index in ending.mark..ending.end {
    not chars.is_in_word(chars.holding(text, index))
  } by {
    chars.no_space_is_in_a_word(chars.holding(text, index))
  }
}

proof fn endings_are_in_order(text: Str, lexicon: Lexicon, to: Int) {
  require text.size <= Size.max_items()
  require 0 <= to

  spec ended = ended_by(text, lexicon, to)
  spec start = start_after(text, ended)
  claim sentence.are_laid_out(text, ended)
  claim ended.is_empty() or ended[0].start == chars.skip_spaces(text, 0)
  claim every sentence in ended {
    closing_marks.ends_in_stop(text, sentence.end, lexicon.lines)
  }

  claim every sentence in ended {
    sentence.tie is none and not ends_in_title(text, sentence.end, lexicon)
  }

  claim every index in to..start { not chars.is_stop(chars.holding(text, index)) }
  claim text.is_boundary(start) and ended.size <= start
  claim if start == text.size {
    ended.is_empty()
  } else {
    not chars.holding(text, start).is_space()
  }

  if to > 0 {
    endings_are_in_order(text, lexicon, to - 1)
    if ends_after(text, to, lexicon) { describes_ending(text, lexicon, to) }
  }
}

// A plain scan's sentences are in order. Only the last can end in a title, and then it's tied.
pub proof fn plain_sentences_are_sound(text: Str, lexicon: Lexicon) {
  require text.size <= Size.max_items()

  spec sentences = endings.plain_sentences(text, lexicon)
  claim sentence.divide(text, sentences)
  claim every sentence in sentences {
    sentence.next_start == text.size
      or closing_marks.ends_in_stop(text, sentence.end, lexicon.lines)
  }

  claim sentences.is_empty() or chars.are_spaces(text, 0, sentences[0].start)
  claim every index, sentence in sentences {
    if ends_in_title(text, sentence.end, lexicon) {
      sentence.tie == :title and index == sentences.size - 1
    } else {
      sentence.tie is none
    }
  }

  endings_are_in_order(text, lexicon, text.size)
}
