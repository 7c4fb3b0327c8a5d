// The part of the plain scan that finds attributions. It must never call the package's code either.

import unicode
import wirecut { Sentence, Style }
import ./plain {
  ends_in_any, ends_in_initial, first_char, is_any, is_paragraph_break, is_word_char, last_char,
}

// Whether the text starts with a name and then a speech verb.
pub fn names_speaker(text: Str, style: Style) -> Bool {
  for token in unicode.words(text) {
    if not unicode.is_upper(first_char(token)) {
      (word, _) = unicode.split_prefix_where(token, c => is_word_char(c))
      return unicode.is_lower(first_char(word)) and ends_in_any(word, style.speech_verbs)
    }

    if not token.char_list().all(c => is_word_char(c) or is_any(c, ".-'’")) { return false }
    if token.strip_suffix(".") is some(body) {
      if not (ends_in_initial(body) or plain.is_at_title(body, style)) { return false }
    }
  }

  false
}

// Sentences that are joined by quotations. `last` is the index of the last one.
data Passage { start: Size, end: Size, last: Size }

// Returns the indexes of the sentences that an attribution ties to the next.
pub fn tied(text: Str, sentences: [Sentence], quoted: [Bool], style: Style) -> List<Size> {
  var passages = List<Passage>()
  for index, sentence in sentences {
    start = if index > 0 and quoted[sentences[index - 1].end] {
      passages.pop()?.start
    } else {
      none
    }

    passages.push(Passage { start: start else sentence.start, end: sentence.end, last: index })
  }

  // Each passage that stands alone needs a neighbor, and so does a paragraph that has no others.
  alone = passages.map(passage => stands_alone(text, passage, quoted, style))
  var runs = List<(Size, Size)>(), paragraph = 0
  for index, passage in passages {
    if alone[index] { runs.push((index, index)) }
    if passages.get(index + 1) is some(next)
        and not is_paragraph_break(text[passage.end..next.start], style) {
      continue
    }

    if not alone[paragraph..index + 1].has(false) { runs.push((paragraph, index)) }
    paragraph = index + 1
  }

  var found = List<Size>()
  for (first, last) in runs {
    (start, end) = (passages[first].start, passages[last].end)

    // A neighbor scores 2 for being in the same paragraph, and 1 for having a speech verb.
    var before = -1, after = -1, from_headline = 0
    if passages.get(first - 1) is some(previous) {
      before = Int(speaks(text, previous, quoted, style))
      from_headline =
        before - Int(speaks(text, last_paragraph(text, previous, style), quoted, style))
      if not is_paragraph_break(text[previous.end..start], style) { before += 2 }
    }

    if passages.get(last + 1) is some(next) {
      after = Int(speaks(text, next, quoted, style))
      if not is_paragraph_break(text[end..next.start], style) { after += 2 }
    }

    (body, _) = plain.parts_of(text[..end], style)
    runs_on = after >= 2 and is_any(last_char(body), "?!")
    may_name_speaker = passages.get(last + 1) is some(next)
      and last + 2 < passages.size
      and before / 2 == after / 2
      and plain.ends_in_title(text[next.start..next.end], style)
    if before >= max(after, 0) { found.push(passages[first - 1].last) }
    if after >= max(before - from_headline, 0) or runs_on or may_name_speaker {
      found.push(passages[last].last)
    }
  }

  for index, passage in passages {
    own = last_paragraph(text, passage, style)
    (words, _) = unicode.split_suffix_where(text[own.start..own.end], c => not is_word_char(c))
    ends_quoted = not words.is_empty() and quoted[own.start + words.size - 1]
    if ends_quoted
        and not speaks(text, own, quoted, style)
        and speaks(text, what_follows(text, passages[index..], style), quoted, style) {
      found.push(passage.last)
    }
  }

  found
}

// The part of the second passage that's in the first one's last paragraph. It runs on past any
// ending after a title.
fn what_follows(text: Str, passages: [Passage], style: Style) -> Passage {
  start = passages[0].end
  next = passages[1..].first_where(each => not plain.ends_in_title(text[..each.end], style))
  whole = Passage { ..passages[0], start, end: next?.end else text.size }
  Passage { ..whole, end: paragraph_starts(text, whole, style).first() else whole.end }
}

fn stands_alone(text: Str, passage: Passage, quoted: [Bool], style: Style) -> Bool {
  // Only the last passage can end inside a quotation, and then it never goes out.
  if quoted[passage.end] { return false }
  var start = passage.end
  for _ in passage.start..passage.end {
    later = start
    while start > passage.start and not quoted[start - 1] { start -= 1 }
    end = start
    while start > passage.start and quoted[start - 1] { start -= 1 }
    if start == end or has_words(text[end..later]) { break }
    if not has_words(text[passage.start..start]) { return true }

    (_, lead) = unicode.split_suffix_where(text[..start], c => not is_word_char(c))
    gaps = unicode.split_where(lead, c => not c.is_space())
    starts_paragraph = gaps.any(gap => is_paragraph_break(gap, style))
    if starts_paragraph and not (lead.has(':') or lead.has(',')) { return true }
    if starts_paragraph or lead.char_list().any(c => is_any(c, "-–—.")) {
      words = Passage { ..passage, end: start - lead.size }
      return not speaks(text, last_paragraph(text, words, style), quoted, style)
    }
  }

  false
}

fn last_paragraph(text: Str, passage: Passage, style: Style) -> Passage {
  Passage { ..passage, start: paragraph_starts(text, passage, style).last() else passage.start }
}

fn paragraph_starts(text: Str, passage: Passage, style: Style) -> List<Size> {
  var starts = List<Size>()
  for (offset, char) in unicode.char_indices(text[passage.start..passage.end]) {
    at = passage.start + offset
    (_, gap) = unicode.split_suffix_where(text[..at], c => c.is_space())
    if not char.is_space() and is_paragraph_break(gap, style) { starts.push(at) }
  }

  starts
}

fn has_words(text: Str) -> Bool { text.char_list().any(c => is_word_char(c)) }

fn speaks(text: Str, passage: Passage, quoted: [Bool], style: Style) -> Bool {
  unicode.char_indices(text[passage.start..passage.end]).any(((offset, char)) => {
    at = passage.start + offset
    end = at + char.utf8_size()
    ends_word = is_word_char(char) and not is_word_char(first_char(text[end..]))
    ends_word and not quoted[at] and ends_in_any(text[..end], style.speech_verbs)
  })
}
