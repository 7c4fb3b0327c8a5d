// Finds the true sentence endings in news copy, and trims stories to length.

pub module

must not panic

part proofs/reading

import ./limit
import ./outlet
import ./scan/attribution
import ./scan/chars
import ./scan/endings as ending_rules
import ./scan/given_endings
import ./scan/glance { Glance }
import ./scan/lexicon { Lexicon }
import ./scan/marks { Batch }
import ./scan/quotations { Pairing }
import ./scan/speech_verbs { Verbs }
import ./scan/splitter { Splitter, plain_sentences_are_sound }
import ./sentence
import ./story
import ./style

pub type Style = style.Style
pub type BadEntry = lexicon.BadEntry
pub type BadEnding = given_endings.BadEnding
pub type Sentence = sentence.Sentence
pub type Tie = sentence.Tie
pub type Span = sentence.Span
pub type Story = story.Story
pub type Limit = limit.Limit
pub type Outlet = outlet.Outlet
pub type Answer = outlet.Answer
pub type Message = outlet.Message
pub type Reason = outlet.Reason
pub type TooLong = outlet.TooLong
pub type BrokenLimit = outlet.BrokenLimit
pub type Cause = outlet.Cause

// An editor's span that's backward or not inside the story, as one made for an earlier update may
// be.
pub data BadSpan { span: Span, story_size: Size }

BadSpan is Shown {
  fn text(self) -> Text {
    "the span {@span.start}..{@span.end} isn't part of a story of {@story_size} bytes"
  }
}

// An offset for the end of the essential part that's below 0 or above the story's size.
pub data BadEssentialEnd { offset: Int, story_size: Size }

BadEssentialEnd is Shown {
  fn text(self) -> Text {
    "the essential part can't end at offset {@offset} in a story of {@story_size} bytes"
  }
}

// A Style that's ready to use. Make one, and read every story with it.
pub type Desk { lexicon: Lexicon, glance: Glance, verbs: Verbs }
  claim @glance.suits(@lexicon) and @verbs.suit(@lexicon)

pub spec fn Desk.has_title(self, word: Str) -> Bool { @lexicon.knows(:title, word) }

// Whether text[..end] neither stops plainly inside a quotation, nor has a title as its last word.
pub spec fn Desk.is_safe_cut(self, text: Str, end: Size) -> Bool {
  opaque

  require text.size <= Size.max_items()

  not quotations.is_plainly_quoted(text, end, @lexicon) and not @ends_in_title(text, end)
}

pub spec fn Desk.ends_in_title(self, text: Str, end: Size) -> Bool {
  require text.size <= Size.max_items()

  any title: Text {
    @has_title(title) and ending_rules.has_last_word(text, end, title)
  }
}

// What a scan finds that tries the full rules at every offset, with no masks or shortcuts.
spec fn Desk.plain_layout(self, text: Str) -> attribution.Layout {
  require text.size <= Size.max_items()

  quoted = quotations.plain_quotations(text, @lexicon)
  sentences = sentence.with_ties(ending_rules.plain_sentences(text, @lexicon), quoted, :quotation)
  attribution.Layout { text, sentences, quotations: quoted, lexicon: @lexicon }
}

pub fn Desk.new(house_style: Style = Style {}) -> Desk fails BadEntry {
  claim if succeeds {
    every word: Text {
      result.has_title(word) == lexicon.is_among(house_style.titles, word)
    }
  }

  words = Lexicon.new(house_style)
  Desk { glance: Glance.new(words), verbs: Verbs.new(words), lexicon: words }
}

// Finds a story's sentences, in time that's linear in its size. Read each update once, and trim the
// result for every outlet. The sentences that a span of `inseparable` touches are sent together or
// not at all. Spans may overlap, and be in any order. Nothing is sent without every character that
// starts before the byte offset `essential_end`, other than white space.
//
// A sentence also ends at each byte offset in `endings`, which may be in any order and may repeat.
// Each has to be just past a stop and its closing marks, with white space next, or else be the end
// of the last sentence. It's tied as one that was found would be, and also if it follows a title.
pub fn Desk.read(
  self,
  text: Str,
  inseparable: [Span] = [],
  essential_end: Int = 0,
  endings: [Int] = [],
) -> Story fails BadSpan | BadEssentialEnd | BadEnding {
  claim terminates
  claim (fails BadSpan) == inseparable.any(span => not (0 <= span.start <= span.end <= text.size))
  claim fails == (fails BadSpan or not (0 <= essential_end <= text.size))
  claim if succeeds {
    result.text == text and result.essential_end == essential_end
  }

  claim if succeeds { result.never_splits(inseparable) }

  // Its sentences and quotations are those of a plain scan.
  spec plain = @plain_layout(text)
  claim if succeeds { sentence.only_gained_ties(plain.sentences, result.sentences) }
  claim if succeeds { result.never_splits(plain.quotations) }

  // No cut does harm.
  claim if succeeds { plain.strands_no_quotation(result.sentences) }
  claim if succeeds {
    every cut in result.sentences { cut.tie is not none or @is_safe_cut(text, cut.end) }
  }

  // No cut is refused without its reason.
  claim if succeeds {
    every index, cut in result.sentences {
      match cut.tie {
        none => true
        some(:title) => @ends_in_title(text, cut.end)
        some(:quotation) => cut.splits_any(plain.quotations)
        some(:attribution) => plain.borders_lone_quotation(index)
        some(:editor) => cut.splits_any(inseparable)
      }
    }
  }

  for span in inseparable {
    if not (0 <= span.start <= span.end <= text.size) {
      fail BadSpan { span, story_size: text.size }
    }
  }

  if not (0 <= essential_end <= text.size) {
    fail BadEssentialEnd { offset: essential_end, story_size: text.size }
  }

  Found { sentences: untied, quoted } = @scan(text)
  var sentences = untied
  if not endings.is_empty() {
    sentences = given_endings.split(text, sentences, given_endings.checked(text, endings))
  }

  proof plain_sentences_are_sound(text, @lexicon)
  proof quotations.plain_quotations_are_sound(text, @lexicon)
  sentence.tie_spans(edit sentences, quoted, :quotation)
  attribution.tie(edit sentences, text, quoted, @lexicon, @verbs)
  spec attributed = sentences
  sentence.tie_spans(edit sentences, inseparable.sorted_by(span => span.start), :editor)

  // The scan finds no ending after a title, but an editor may give one. This comes last, so that it
  // doesn't hide from the attribution rules that a quotation goes on.
  if not endings.is_empty() { given_endings.tie_titles(edit sentences, text, @lexicon) }
  proof attribution.more_ties_strand_nothing(plain, quoted.size, attributed, sentences)
  proof cuts_are_safe(self, text, sentences)
  story.new(text, sentences, essential_end)
}

data Found { sentences: List<Sentence>, quoted: List<Span> }

fn Desk.scan(self, text: Str) -> Found {
  claim sentence.divide(text, result.sentences)
  claim result.sentences == ending_rules.plain_sentences(text, @lexicon)
  claim result.quoted == quotations.plain_quotations(text, @lexicon)
  claim terminates

  var batch = Batch.new(text), splitter = Splitter.new(text)
  var pairing = Pairing.new(text, @lexicon.lines)
  loop {
    decreases (Int(not batch.is_last), text.size - batch.marked_to)

    // Both passes have read just as far as this batch's start.
    invariant batch.covers(text)
      and splitter.has_read(batch.start, @lexicon)
      and pairing.has_read(batch.start, @lexicon)

    splitter.add(batch, @lexicon, @glance)
    pairing.add(batch, @lexicon)
    if batch.is_last { break }
    batch.advance(text)
  }

  proof plain_sentences_are_sound(text, @lexicon)
  proof quotations.reading_is_sound(text, @lexicon, text.size)
  Found { sentences: splitter.finish(@lexicon), quoted: pairing.finish() }
}
