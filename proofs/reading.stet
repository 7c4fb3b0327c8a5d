// How Desk.read's claims follow from those of its passes.

part of wirecut

proof fn scan_is_sound(desk: Desk, text: Str) {
  require text.size <= Size.max_items()

  spec found = ending_rules.plain_sentences(text, desk.lexicon)
  claim quotations.are_quotations(text, quotations.plain_quotations(text, desk.lexicon))
  claim found.is_empty() or chars.are_spaces(text, 0, found[0].start)
  claim every cut in found { given_endings.is_possible(text, cut.end, desk.lexicon.lines) }
  claim every cut in found {
    if titles.ends_in_title(text, cut.end, desk.lexicon) {
      cut.tie == :title and cut.next_start == text.size
    } else {
      cut.tie is none
    }
  }

  plain_sentences_are_sound(text, desk.lexicon)
  quotations.plain_quotations_are_sound(text, desk.lexicon)
}

// `split` is the sentences before the passes that tie them, `attributed` is what the attribution
// rules left, and `tied` is the result.
proof fn passes_tie_rightly(
  desk: Desk,
  text: Str,
  inseparable: [Span],
  endings: [Int],
  split: [Sentence],
  attributed: [Sentence],
  tied: [Sentence],
) {
  require text.size <= Size.max_items()

  spec quoted = quotations.plain_quotations(text, desk.lexicon)
  spec scanned = ending_rules.plain_sentences(text, desk.lexicon)
  spec plain = attribution.Layout {
    text,
    sentences: sentence.with_ties(split, quoted, :quotation),
    quotations: quoted,
    lexicon: desk.lexicon,
  }

  require given_endings.adds_just(scanned, endings, split)
  require every cut in split {
    breaks_off = cut.next_start == text.size and titles.ends_in_title(text, cut.end, desk.lexicon)
    if breaks_off { cut.tie == :title } else { cut.tie is none }
  }

  require plain.is_sound(), plain.justifies(attributed), plain.strands_no_quotation(attributed)
  require tied.size == split.size
  require every index, cut in sentence.with_ties(attributed, inseparable, :editor) {
    tied[index] == given_endings.with_title_tie(text, cut, desk.lexicon)
  }

  claim sentence.divide(text, tied) and given_endings.adds_just(scanned, endings, tied)
  claim desk.ties_titles_and_quotations(text, tied)
  claim desk.allows_no_harm(text, tied)
  claim desk.has_reason_for_each_tie(text, tied, inseparable)

  prove every index, cut in split { tied[index].end == cut.end }
  prove every cut in tied { cut.tie != :quotation or cut.splits_any(quoted) }
  prove every cut in tied {
    (cut.tie == :title) == titles.ends_in_title(text, cut.end, desk.lexicon)
  }

  // The layout that the claims rebuild from the result is the one that the attribution rules got.
  prove tied.map(cut => as_scanned(text, cut)) == split
  prove identical(desk.plain_layout(text, tied), plain)
  attribution.more_ties_strand_nothing(plain, quoted.size, attributed, tied)
  attribution.every_speaker_is_kept(plain, tied)
  cuts_are_safe(desk, text, tied)
}

proof fn cuts_are_safe(desk: Desk, text: Str, sentences: [Sentence]) {
  require text.size <= Size.max_items()

  spec quoted = quotations.plain_quotations(text, desk.lexicon)

  require sentence.are_laid_out(text, sentences)
  require every cut in sentences {
    cut.tie is not none
      or not (cut.splits_any(quoted) or titles.ends_in_title(text, cut.end, desk.lexicon))
  }

  claim every cut in sentences { cut.tie is not none or desk.is_safe_cut(text, cut.end) } by {
    if cut.tie is none { cut_is_safe(desk, text, cut) }
  }

  claim every cut in sentences {
    desk.ends_in_title(text, cut.end) == titles.ends_in_title(text, cut.end, desk.lexicon)
  } by {
    titles.finds_every_title(text, desk.lexicon, cut.end)
  }
}

proof fn cut_is_safe(desk: Desk, text: Str, cut: Sentence) {
  require text.size <= Size.max_items()
  require cut.is_inside(text), chars.are_spaces(text, cut.end, cut.next_start)
  require not titles.ends_in_title(text, cut.end, desk.lexicon)
  require not cut.splits_any(quotations.plain_quotations(text, desk.lexicon))
  claim desk.is_safe_cut(text, cut.end)

  titles.finds_every_title(text, desk.lexicon, cut.end)
  quotations.holds_clear_quotation(text, desk.lexicon, cut)
}
