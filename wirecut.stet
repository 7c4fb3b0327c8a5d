// Finds the true sentence endings in news copy, and trims stories to length.

pub module

import ./scan/endings
import ./scan/lexicon { Lexicon }
import ./scan/marks
import ./sentence
import ./story
import ./style

pub type Style = style.Style
pub type BadEntry = lexicon.BadEntry
pub type Sentence = sentence.Sentence
pub type Tie = sentence.Tie
pub type Story = story.Story
pub type Limit = story.Limit

// A Style that's ready to use. Make one, and read every story with it.
pub type Desk { lexicon: Lexicon }

pub fn Desk.new(house_style: Style = Style {}) -> Desk fails BadEntry {
  Desk { lexicon: Lexicon.new(house_style) }
}

// Finds a story's sentences, in time that's linear in its size. Read each update once, and trim the
// result for every outlet.
pub fn Desk.read(self, text: Str) -> Story {
  story.new(text, endings.sentences(text, marks.find(text).stops, @lexicon))
}
