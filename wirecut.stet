// Finds the true sentence endings in news copy, and trims stories to length.

pub module

must not panic

part desk_claims, proofs/reading

import ./limit
import ./outlet
import ./scan/attribution
import ./scan/chars
import ./scan/endings as ending_rules
import ./scan/given_endings
import ./scan/glance { Glance }
import ./scan/lexicon { Lexicon }
import ./scan/marks { Batch }
import ./scan/quotations { Pairing }
import ./scan/speech_verbs { Verbs }
import ./scan/splitter { Splitter, plain_sentences_are_sound }
import ./scan/style_entries
import ./scan/titles
import ./sentence
import ./story
import ./style

pub type Style = style.Style
pub type BadEntry = style_entries.BadEntry
pub type BadEnding = given_endings.BadEnding
pub type Sentence = sentence.Sentence
pub type Tie = sentence.Tie
pub type Span = sentence.Span
pub type Story = story.Story
pub type Limit = limit.Limit
pub type Outlet = outlet.Outlet
pub type Answer = outlet.Answer
pub type Message = outlet.Message
pub type Reason = outlet.Reason
pub type TooLong = outlet.TooLong
pub type BrokenLimit = outlet.BrokenLimit
pub type Cause = outlet.Cause

// An editor's span that's backward or not inside the story, as one made for an earlier update may
// be.
pub data BadSpan { span: Span, story_size: Size }

BadSpan is Shown {
  fn text(self) -> Text {
    "the span {@span.start}..{@span.end} isn't part of a story of {@story_size} bytes"
  }
}

// An offset for the end of the essential part that's below 0 or above the story's size.
pub data BadEssentialEnd { offset: Int, story_size: Size }

BadEssentialEnd is Shown {
  fn text(self) -> Text {
    "the essential part can't end at offset {@offset} in a story of {@story_size} bytes"
  }
}

// A Style that's ready to use. Make one, and read every story with it.
pub type Desk { lexicon: Lexicon, glance: Glance, verbs: Verbs }
  claim @glance.suits(@lexicon) and @verbs.suit(@lexicon)

pub fn Desk.new(house_style: Style = Style {}) -> Desk fails BadEntry {
  claim if succeeds {
    every word: Text {
      result.has_title(word) == lexicon.is_among(house_style.titles, word)
    }
  }

  words = Lexicon.new(house_style)
  Desk { glance: Glance.new(words), verbs: Verbs.new(words), lexicon: words }
}

// Finds a story's sentences, in time that's linear in its size. Read each update once, and trim the
// result for every outlet. The sentences that a span of `inseparable` touches are sent together or
// not at all. Spans may overlap, and be in any order. Nothing is sent without every character that
// starts before the byte offset `essential_end`, other than white space.
//
// A sentence also ends at each byte offset in `endings`, which may be in any order and may repeat.
// Each has to be just past a stop and its closing marks, with white space next, or else be the end
// of the last sentence. It's tied as one that was found would be, and also if it follows a title.
//
// It's inline so that a caller who gives no endings doesn't pay for them.
pub inline fn Desk.read(
  self,
  text: Str,
  inseparable: [Span] = [],
  essential_end: Int = 0,
  endings: [Int] = [],
) -> Story fails BadSpan | BadEssentialEnd | BadEnding {
  claim terminates
  claim (fails BadSpan) == inseparable.any(span => not (0 <= span.start <= span.end <= text.size))
  claim (fails BadEssentialEnd) == (not (fails BadSpan) and not (0 <= essential_end <= text.size))
  claim fails
    == (fails BadSpan
      or fails BadEssentialEnd
      or any offset in endings { not given_endings.is_possible(text, offset, @lexicon.lines) })
  claim if fails BadEnding(error) {
    given_endings.is_first_bad(text, endings, error.offset, @lexicon.lines)
  }

  claim if succeeds {
    result.text == text and result.essential_end == essential_end
  }

  claim if succeeds { result.never_splits(inseparable) }

  // Its sentences are those of a plain scan, with no shortcuts, apart from the editor's endings.
  // Any that the scan finds may be given too.
  spec scanned = ending_rules.plain_sentences(text, @lexicon)
  claim if succeeds { given_endings.adds_just(scanned, endings, result.sentences) }
  claim if succeeds and endings.is_empty() { sentence.only_gained_ties(scanned, result.sentences) }
  claim if fails BadEnding(error) { not given_endings.has_end(scanned, error.offset) }

  // No cut does harm, and none is refused without its reason.
  claim if succeeds { @ties_titles_and_quotations(text, result.sentences) }
  claim if succeeds { @allows_no_harm(text, result.sentences) }
  claim if succeeds {
    @has_reason_for_each_tie(text, result.sentences, inseparable)
  }

  check_spans(text, inseparable)
  check_essential_end(text, essential_end)

  Found { sentences: found, quoted } = @scan(text)
  proof scan_is_sound(self, text)
  var sentences = found
  if not endings.is_empty() {
    offsets = given_endings.checked(text, endings, @lexicon.lines)
    sentences = given_endings.split(text, sentences, offsets, proof_only(@lexicon.lines))
  }

  spec split = sentences
  sentence.tie_spans(edit sentences, quoted, :quotation)
  attribution.tie(edit sentences, text, quoted, @lexicon, @verbs)
  spec attributed = sentences
  sentence.tie_spans(edit sentences, inseparable.sorted_by(span => span.start), :editor)

  // The scan finds no ending after a title, but an editor may give one. This comes last, so that it
  // doesn't hide from the attribution rules that a quotation goes on.
  if not endings.is_empty() { given_endings.tie_titles(edit sentences, text, @lexicon) }

  proof passes_tie_rightly(self, text, inseparable, endings, split, attributed, sentences)
  story.new(text, sentences, essential_end)
}

inline fn check_spans(text: Str, spans: [Span]) fails BadSpan {
  for span in spans {
    if not (0 <= span.start <= span.end <= text.size) {
      fail BadSpan { span, story_size: text.size }
    }
  }
}

inline fn check_essential_end(text: Str, offset: Int) fails BadEssentialEnd {
  if not (0 <= offset <= text.size) { fail BadEssentialEnd { offset, story_size: text.size } }
}

data Found { sentences: List<Sentence>, quoted: List<Span> }

// Finds the endings and the quotations in one pass over the text, a batch of marks at a time.
fn Desk.scan(self, text: Str) -> Found {
  claim sentence.divide(text, result.sentences)
  claim result.sentences == ending_rules.plain_sentences(text, @lexicon)
  claim result.quoted == quotations.plain_quotations(text, @lexicon)
  claim terminates

  var batch = Batch.new(text), splitter = Splitter.new(text)
  var pairing = Pairing.new(text, @lexicon.lines)
  loop {
    decreases (Int(not batch.is_last), text.size - batch.marked_to)

    // Both passes have read just as far as this batch's start.
    invariant batch.covers(text)
      and splitter.has_read(batch.start, @lexicon)
      and pairing.has_read(batch.start, @lexicon)

    splitter.add(batch, @lexicon, @glance)
    pairing.add(batch, @lexicon)
    if batch.is_last { break }
    batch.advance(text)
  }

  proof plain_sentences_are_sound(text, @lexicon)
  proof quotations.reading_is_sound(text, @lexicon, text.size)
  Found { sentences: splitter.finish(@lexicon), quoted: pairing.finish() }
}
