// How Desk.read's claims follow from those of its passes.

part of wirecut

proof fn cuts_are_safe(desk: Desk, text: Str, sentences: [Sentence]) {
  require text.size <= Size.max_items()

  spec plain = ending_rules.plain_sentences(text, desk.lexicon)
  spec quoted = quotations.plain_quotations(text, desk.lexicon)

  require sentence.only_gained_ties(plain, sentences)
  require every cut in sentences { cut.tie is not none or not cut.splits_any(quoted) }

  claim every index, cut in sentences {
    cut.tie is not none or desk.is_safe_cut(text, cut.end)
  } by {
    cut_is_safe(desk, text, plain[index])
  }

  claim every index, cut in sentences {
    if plain[index].tie == :title {
      any title: Text {
        desk.has_title(title) and ending_rules.has_last_word(text, cut.end, title)
      }
    }
  } by {
    ending_rules.finds_every_title(text, desk.lexicon, cut.end)
  }

  plain_sentences_are_sound(text, desk.lexicon)
}

proof fn cut_is_safe(desk: Desk, text: Str, cut: Sentence) {
  require text.size <= Size.max_items()
  require cut.is_inside(text), chars.are_spaces(text, cut.end, cut.next_start)
  require not ending_rules.ends_in_title(text, cut.end, desk.lexicon)
  require not cut.splits_any(quotations.plain_quotations(text, desk.lexicon))
  claim desk.is_safe_cut(text, cut.end)

  quotations.holds_plain_quotation(text, desk.lexicon, cut)
}
