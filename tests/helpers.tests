// What several files of tests share.
//
// A sample is a story with some of these signs in it, which aren't part of its text:
//   ^  An editor gives an ending here.
//   ~  A sentence ends here, whether or not it's tied.
//   |  The story can be cut here.

import random
import wirecut { Desk, Style, Tie }

// Each sample has a ~ after each of its sentences, apart from the last.
pub fn expect_endings(samples: [Str], style: Style = Style {}) {
  desk = Desk.new(style)
  for sample in samples {
    text = text_of(sample)
    story = desk.read(text, endings: given_endings(sample))
    found = story.sentences.map(sentence => Text(text[sentence.start..sentence.end]))
    expect found == sample.split('~').map(part => text_of(part.trim()))
  }
}

// Each sample has a | wherever it can be cut, and one at its end if it can go whole.
pub fn expect_cuts(samples: [Str], style: Style = Style {}) {
  desk = Desk.new(style)
  for sample in samples {
    text = text_of(sample)
    var shown = copy text
    for sentence in reverse desk.read(text, endings: given_endings(sample)).sentences {
      if sentence.tie is none { shown.insert(sentence.end, "|") }
    }

    expect shown == sample.replace("^", "")
  }
}

// Returns the tie of each of the sample's sentences.
pub fn ties(sample: Str) -> List<Tie?> {
  text = text_of(sample)
  Desk.new().read(text, endings: given_endings(sample)).sentences.map(sentence => sentence.tie)
}

fn text_of(sample: Str) -> Text { sample.replace("^", "").replace("~", "").replace("|", "") }

fn given_endings(sample: Str) -> List<Int> {
  sizes = sample.split('^').map(part => text_of(part).size)
  List.filled_by(sizes.size - 1, last => sizes[..last + 1].sum())
}

pub fn pick(edit rng: random.Rng, choices: [Str]) -> Text { choices[rng.below(choices.size)] }

pub fn is_accepted(style: Style) -> Bool {
  _ = Desk.new(style) catch _ { return false }
  true
}
