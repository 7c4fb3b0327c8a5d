// Finds the true sentence endings in news copy.

pub module

import ./scan/endings
import ./scan/lexicon { Lexicon }
import ./scan/marks
import ./sentence
import ./style

pub type Style = style.Style
pub type BadEntry = lexicon.BadEntry
pub type Sentence = sentence.Sentence

// A Style that's ready to use. Make one, and read every story with it.
pub type Desk { lexicon: Lexicon }

pub fn Desk.new(house_style: Style = Style {}) -> Desk fails BadEntry {
  Desk { lexicon: Lexicon.new(house_style) }
}

// Returns a story's sentences, in time that's linear in its size.
pub fn Desk.sentences(self, text: Str) -> List<Sentence> {
  endings.sentences(text, marks.find(text).stops, @lexicon)
}
