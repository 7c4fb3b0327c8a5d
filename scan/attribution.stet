// Ties a quotation to the sentence that says who spoke. There are two rules, which are in
// attribution/lone_quotations.stet and attribution/quoted_words.stet.

part attribution/passages, attribution/lone_quotations, attribution/quoted_words
part attribution/split_titles, attribution/claims, proofs/attribution

import ../sentence { Sentence, Span }
import ./chars { Lines }
import ./lexicon { Lexicon }
import ./quotations { are_quotations, is_quotation }
import ./speech_verbs { Verbs }
import ./titles { ends_in_title }

// The sentences need their :quotation ties already.
pub fn tie(
  edit sentences: List<Sentence>,
  text: Str,
  quotations: [Span],
  lexicon: Lexicon,
  verbs: Verbs,
) {
  spec layout = Layout { text, sentences: old sentences, quotations, lexicon }
  proved require layout.is_sound() and verbs.suit(lexicon)
  claim sentence.only_gained_ties(old sentences, sentences)
  claim layout.justifies(sentences) and layout.strands_no_quotation(sentences)
  claim terminates

  var last: Size = 0
  for index, quote in quotations {
    invariant layout.justifies(sentences) and layout.are_attributed(index, sentences)
    invariant index == quotations.size or layout.is_not_past(last, quotations[index].start)

    proof keeps_layout(layout, sentences)
    if is_safe_to_skip(text, quote) {
      proof needs_no_neighbor(layout, index, sentences)
      continue
    }

    while sentences[last].end <= quote.start {
      invariant layout.is_not_past(last, quote.start)

      last += 1
    }

    scan = Scan { text, sentences, quotations, lexicon, verbs }
    last = scan.passage_end(last)
    if index + 1 < quotations.size and quotations[index + 1].start < sentences[last].end {
      proof settles(layout, index, sentences, passage_start(old sentences, last), last)
      continue
    }

    passage = scan.passage_to(last, index + 1)
    prove layout.is_passage(passage.first, last)
    if not scan.ends_with_quotation(passage) {
      proof settles(layout, index, sentences, passage.first, last)
      continue
    }

    sides = scan.sides_to_tie(passage)
    spec earlier = sentences
    if sides.before { sentences[passage.first - 1].tie = :attribution }
    if sides.after { sentences[passage.last].tie = :attribution }
    proof ties_are_right(layout, index, earlier, sentences, passage, sides)
  }
}

// This is only a shortcut, and changes no tie. Most quotations end in a comma and then a word, as
// in `"We ran," Lee said.`, and neither rule applies to those.
inline fn is_safe_to_skip(text: [u8], quote: Span) -> Bool {
  if not (4 <= quote.end <= text.size - 2) { return false }

  // A curly mark has 0x80 as its middle byte.
  mark_size = if text[quote.end - 1] < 0x80 { 1 } else { 2 + Int(text[quote.end - 2] == 0x80) }
  (text[quote.end - mark_size - 1] == ',')
    & (text[quote.end] == ' ')
    & chars.is_ascii_in_word(text[quote.end + 1])
}

// Applies both rules. A passage keeps each neighbor that either one asks for.
inline fn Scan.sides_to_tie(self, passage: Passage) -> Sides {
  proved require @is_whole(passage) and passage.quotes_end > 0
  spec index = passage.quotes_end - 1
  proved require @layout().is_last_in(index, passage.first, passage.last)
  claim @layout().are_needed_sides(result, index, passage.first, passage.last)

  var sides = Sides { before: false, after: false }
  if @stands_alone(passage) { sides = @ties_for_lone_quotation(passage) }
  Sides { ..sides, after: sides.after or (@lacks_speaker(passage) and @speaks_next(passage)) }
}
