// The terms of the claims about a Desk.

part of wirecut

pub spec fn Desk.has_title(self, word: Str) -> Bool { @lexicon.knows(:title, word) }

// Whether text[..end] neither stops clearly inside a quotation, nor has a title as its last word.
pub spec fn Desk.is_safe_cut(self, text: Str, end: Size) -> Bool {
  opaque

  require text.size <= Size.max_items()

  not quotations.is_clearly_quoted(text, end, @lexicon) and not @ends_in_title(text, end)
}

// Whether the last word of text[..end] is a real title. This is `titles.ends_in_title` in a
// caller's terms: it goes by `has_title`, and not by the lexicon's entries. A word that's joined to
// the one before it is only a title if that one is too, as in Lt.Gov.
pub spec fn Desk.ends_in_title(self, text: Str, end: Size) -> Bool {
  require text.size <= Size.max_items()

  any title: Text {
    @has_title(title)
      and titles.has_last_word(text, end, title)
      and (titles.last_joint(text, end, title) is not some(joint) or any first: Text {
        @has_title(first) and titles.spells_title(first, text, joint)
      })
  }
}

// A story as the attribution rules get it: these sentences, before any tie that comes later, and
// the quotations that a scan finds by trying the full rules at every offset.
spec fn Desk.plain_layout(self, text: Str, sentences: [Sentence]) -> attribution.Layout {
  require text.size <= Size.max_items()

  quoted = quotations.plain_quotations(text, @lexicon)
  tied = sentence.with_ties(sentences.map(cut => as_scanned(text, cut)), quoted, :quotation)
  attribution.Layout { text, sentences: tied, quotations: quoted, lexicon: @lexicon }
}

// A scan only ties a story's last sentence, and only for a title.
spec fn as_scanned(text: Str, cut: Sentence) -> Sentence {
  if cut.next_start == text.size and cut.tie == :title {
    cut
  } else {
    Sentence { ..cut, tie: none }
  }
}

// Whether each sentence that ends in a title has that tie, and each other one that ends inside a
// plain scan's quotation has that one. So no cut splits such a quotation.
spec fn Desk.ties_titles_and_quotations(self, text: Str, sentences: [Sentence]) -> Bool {
  require text.size <= Size.max_items()

  every cut in sentences {
    if @ends_in_title(text, cut.end) {
      cut.tie == :title
    } else if cut.splits_any(quotations.plain_quotations(text, @lexicon)) {
      cut.tie == :quotation
    } else {
      true
    }
  }
}

// Whether lone quotations and quoted words keep their neighbors, and each untied sentence is a safe
// place to cut.
spec fn Desk.allows_no_harm(self, text: Str, sentences: [Sentence]) -> Bool {
  require text.size <= Size.max_items()

  @plain_layout(text, sentences).strands_no_quotation(sentences)
    and @plain_layout(text, sentences).keeps_speakers(sentences)
    and every cut in sentences { cut.tie is not none or @is_safe_cut(text, cut.end) }
}

spec fn Desk.has_reason_for_each_tie(
  self,
  text: Str,
  sentences: [Sentence],
  inseparable: [Span],
) -> Bool {
  require text.size <= Size.max_items()

  every index, cut in sentences {
    match cut.tie {
      none => true
      some(:title) => @ends_in_title(text, cut.end)
      some(:quotation) => cut.splits_any(quotations.plain_quotations(text, @lexicon))
      some(:attribution) => @plain_layout(text, sentences).may_part_speaker(index)
      some(:editor) => cut.splits_any(inseparable)
    }
  }
}
