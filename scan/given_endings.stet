// Checks the endings that an editor gives, and splits a story's sentences at them.

import ../sentence { Sentence }
import ./chars { Lines }
import ./closing_marks { StopSearch }
import ./lexicon { Lexicon }
import ./titles { ends_in_title }

// An offset at which no sentence can end, as one made for an earlier update may be.
pub data BadEnding { offset: Int, story_size: Size }

BadEnding is Shown {
  fn text(self) -> Text {
    "no sentence can end at offset {@offset} in this story of {@story_size} bytes"
  }
}

// Whether it's just past a stop and its closing marks, with a space next, or is the story's end.
pub spec fn is_possible(text: Str, offset: Int, lines: Lines) -> Bool {
  require text.size <= Size.max_items()

  text.is_boundary(offset)
    and not chars.holding(text, offset - 1).is_space()
    and (chars.are_spaces(text, offset, text.size)
      or (closing_marks.ends_in_stop(text, offset, lines)
        and chars.holding(text, offset).is_space()))
}

pub spec fn is_first_bad(text: Str, offsets: [Int], bad: Int, lines: Lines) -> Bool {
  require text.size <= Size.max_items()

  offsets.first_where(offset => not is_possible(text, offset, lines)) == bad
}

pub spec fn are_checked(text: Str, offsets: [Int], lines: Lines) -> Bool {
  require text.size <= Size.max_items()

  (every offset in offsets { is_possible(text, offset, lines) })
    and every later in 0..offsets.size {
      every earlier in 0..later { offsets[earlier] < offsets[later] }
    }
}

// Whether `after` starts where `before` does, and has its ends, those given, and no others.
pub spec fn adds_just(before: [Sentence], offsets: [Int], after: [Sentence]) -> Bool {
  after.first()?.start == before.first()?.start
    and (every cut in before { has_end(after, cut.end) })
    and (every offset in offsets { has_end(after, offset) })
    and every cut in after { has_end(before, cut.end) or offsets.has(cut.end) }
}

pub spec fn has_end(sentences: [Sentence], offset: Int) -> Bool {
  any cut in sentences { cut.end == offset }
}

// Returns the endings in rising order, with no repeats. Fails at the list's first bad one.
pub fn checked(text: Str, offsets: [Int], lines: Lines) -> List<Int> fails BadEnding {
  claim fails == any offset in offsets { not is_possible(text, offset, lines) }
  claim if fails BadEnding(error) { is_first_bad(text, offsets, error.offset, lines) }
  claim if succeeds {
    are_checked(text, result, lines)
      and every offset: Int { result.has(offset) == offsets.has(offset) }
  }

  claim terminates

  // A repeat isn't checked again, since it may follow a long row of closing marks.
  var seen = Set<Int>(), search = StopSearch.new(text, lines)
  for done, offset in offsets {
    invariant every earlier in offsets[..done] { is_possible(text, earlier, lines) }
    invariant every other: Int { seen.has(other) == offsets[..done].has(other) }
    invariant search.text == text and search.lines == lines

    if seen.add(offset) and not may_end(edit search, offset) {
      fail BadEnding { offset, story_size: text.size }
    }
  }

  seen.keys().sorted()
}

fn may_end(edit search: StopSearch, offset: Int) -> Bool {
  claim search.text == old search.text and search.lines == old search.lines
  claim result == is_possible(search.text, offset, search.lines)
  claim terminates

  text = search.text
  if not text.is_boundary(offset) or chars.before(text, offset).is_space() { return false }

  // The last sentence needs no stop.
  next_start = chars.skip_spaces(text, offset)
  if next_start == text.size { return true }
  next_start > offset and search.finds_stop(offset)
}

// Returns the sentences that were found, each split at the checked endings that are inside it.
pub fn split(
  text: Str,
  found: [Sentence],
  offsets: [Int],
  lines: ProofOnly<Lines>,
) -> List<Sentence> {
  proved require sentence.divide(text, found) and are_checked(text, offsets, lines)
  proved require found.first() is not some(first) or chars.are_spaces(text, 0, first.start)
  proved require every cut in found { cut.tie is none or cut.next_start == text.size }
  claim sentence.divide(text, result) and adds_just(found, offsets, result)
  claim every cut in result {
    if cut.next_start == text.size {
      found.last() is some(last) and cut == Sentence { ..last, start: cut.start }
    } else {
      cut.tie is none
    }
  }

  claim terminates

  var sentences = List<Sentence>(), next: Size = 0
  for done, whole in found {
    invariant next <= offsets.size and sentence.are_laid_out(text, sentences)
    invariant adds_just(found[..done], offsets[..next], sentences)
    invariant if done > 0 {
      sentences.last() is some(last) and last == Sentence { ..found[done - 1], start: last.start }
    }

    invariant every cut in sentences { cut.tie is none or cut.next_start == text.size }
    invariant done == 0 or next == offsets.size or found[done - 1].next_start < offsets[next]

    sentences.push(whole)
    while offsets.get(next) is some(end) and end <= whole.end {
      decreases offsets.size - next
      invariant adds_just(found[..done + 1], offsets[..next], sentences)
      invariant sentences.last() is some(last)
        and last == Sentence { ..whole, start: last.start }
        and (next == offsets.size or last.start < offsets[next])

      if end < whole.end { split_last(edit sentences, text, end, lines) }
      next += 1
    }
  }

  sentences
}

fn split_last(edit sentences: List<Sentence>, text: Str, end: Size, lines: ProofOnly<Lines>) {
  proved require sentence.are_laid_out(text, sentences) and is_possible(text, end, lines)
  proved require sentences.last() is some(last) and last.start < end < last.end
  spec index = (old sentences).size - 1
  spec last = (old sentences)[index]
  spec start = chars.skip_spaces(text, end)
  claim sentences
    == (old sentences)[..index]
      + [Sentence { start: last.start, end, next_start: start }, Sentence { ..last, start }]
  claim sentence.are_laid_out(text, sentences)

  whole = sentences.pop() else never
  next_start = chars.skip_spaces(text, end)
  sentences.push(Sentence { start: whole.start, end, next_start })
  sentences.push(Sentence { ..whole, start: next_start })
}

// Ties each sentence whose last word is a title. That reason comes before any that it had.
pub fn tie_titles(edit sentences: List<Sentence>, text: Str, lexicon: Lexicon) {
  proved require sentence.are_laid_out(text, sentences)
  claim sentences.size == old sentences.size
    and every index, cut in old sentences { sentences[index] == with_title_tie(text, cut, lexicon) }
  claim terminates

  var searched_to: Size = 0, word_end: Size = 0
  for done, edit cut in sentences {
    invariant searched_to == if done == 0 { 0 } else { (old sentences)[done - 1].end }
    invariant text.is_boundary(searched_to) and word_end == chars.last_word_end(text, searched_to)

    proof unfold ends_in_title(text, cut.end, lexicon)

    // Stopping at the sentence before keeps a long row of periods from being read again for each.
    reached = chars.skip_back(text, cut.end, searched_to, char => not chars.is_in_word(char))
    if reached > searched_to { word_end = reached }
    searched_to = cut.end
    if titles.is_real(text, word_end, lexicon) { cut.tie = :title }
  }
}

pub spec fn with_title_tie(text: Str, cut: Sentence, lexicon: Lexicon) -> Sentence {
  require text.size <= Size.max_items()

  if ends_in_title(text, cut.end, lexicon) { Sentence { ..cut, tie: :title } } else { cut }
}
