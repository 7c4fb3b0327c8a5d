// How Desk.read's claims follow from those of its passes.

part of wirecut

proof fn cuts_are_safe(desk: Desk, text: Str, sentences: [Sentence]) {
  require text.size <= Size.max_items()

  spec quoted = quotations.plain_quotations(text, desk.lexicon)

  require sentence.are_laid_out(text, sentences)
  require every cut in sentences {
    cut.tie is not none
      or not (cut.splits_any(quoted) or ending_rules.ends_in_title(text, cut.end, desk.lexicon))
  }

  claim every cut in sentences { cut.tie is not none or desk.is_safe_cut(text, cut.end) } by {
    if cut.tie is none { cut_is_safe(desk, text, cut) }
  }

  claim every cut in sentences {
    desk.ends_in_title(text, cut.end) == ending_rules.ends_in_title(text, cut.end, desk.lexicon)
  } by {
    ending_rules.finds_every_title(text, desk.lexicon, cut.end)
  }
}

proof fn cut_is_safe(desk: Desk, text: Str, cut: Sentence) {
  require text.size <= Size.max_items()
  require cut.is_inside(text), chars.are_spaces(text, cut.end, cut.next_start)
  require not ending_rules.ends_in_title(text, cut.end, desk.lexicon)
  require not cut.splits_any(quotations.plain_quotations(text, desk.lexicon))
  claim desk.is_safe_cut(text, cut.end)

  ending_rules.finds_every_title(text, desk.lexicon, cut.end)
  quotations.holds_clear_quotation(text, desk.lexicon, cut)
}
