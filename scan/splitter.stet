// Finds a story's sentences from its batches of stops. They're proved to be a plain scan's.

part proofs/splitter

import ../sentence { Sentence }
import ./chars
import ./closing_marks
import ./endings { Candidate, candidate_at, ended_by, ends_after, start_after }
import ./glance { Glance, Judged }
import ./lexicon { Lexicon }
import ./marks { Batch, Sort }
import ./titles { ends_in_title }

// A story's sentences so far.
pub type Splitter {
  pub readonly text: Str,
  found: List<Sentence> = [],
  // Where the next sentence starts.
  start: Size,
  // The last stop that needed the full rules, and the end of the word before it.
  previous_mark: Size = 0,
  word_end: Size = 0,
}

// Whether it has just the sentences whose stops are in text[..to].
pub spec fn Splitter.has_read(self, to: Int, lexicon: Lexicon) -> Bool {
  @found == ended_by(@text, lexicon, to)
    and @found.size <= to <= @text.size
    and @start == start_after(@text, @found)
    and @previous_mark <= to
    and @text.is_boundary(@previous_mark)
    and @word_end == chars.last_word_end(@text, @previous_mark)
}

pub inline fn Splitter.new(text: Str) -> Splitter {
  Splitter { text, start: chars.skip_spaces(text, 0) }
}

pub fn Splitter.add(edit self, batch: Batch, lexicon: Lexicon, quick: Glance) {
  proved require quick.suits(lexicon) and batch.covers(@text) and @has_read(batch.start, lexicon)
  claim @text == old @text and @has_read(batch.end(@text), lexicon)
  claim never panics
  claim terminates

  // A glance has a fixed cost, which isn't worth paying for an alert's only stop.
  stops = batch.stops.all()
  proof has_every_ending(batch, @text, lexicon)
  if stops.size <= 1 {
    spec only = if stops.is_empty() { batch.start } else { batch.base + stops[0] }
    proof passes_over(@text, lexicon, batch.start, only - 1)
    if stops.first() is some(after) { @judge(batch.base + after, lexicon) }
    proof passes_over(@text, lexicon, only, batch.end(@text))
    return
  }

  var kept = [Judged {}; marks.capacity]
  count = quick.sift(@text.bytes[batch.base..], stops, edit kept)
  proof sifting_is_right(quick, lexicon, @text, batch, kept[..count])
  @found.reserve(count + 1)
  for done, judged in kept[..count] {
    invariant @text == old @text and @has_read(reached(batch, kept[..count], done), lexicon)

    after = batch.base + judged.after
    proof passes_over(@text, lexicon, reached(batch, kept[..count], done), after - 1)
    if judged.verdict is :unsure {
      @judge(after, lexicon)
    } else {
      @end_sentence(after + judged.gap.closers_end, after + judged.gap.spaces_end)
    }
  }

  proof passes_over(@text, lexicon, reached(batch, kept[..count], count), batch.end(@text))
}

inline fn Splitter.end_sentence(edit self, end: Size, next_start: Size) {
  @found.push(Sentence { start: @start, end, next_start })
  @start = next_start
}

// Applies the full rules to a place where a stop may end.
inline fn Splitter.judge(edit self, after: Size, lexicon: Lexicon) {
  proved require after <= @text.size and @has_read(after - 1, lexicon)
  claim @text == old @text and @has_read(after, lexicon)
  claim never panics
  claim terminates

  proof if endings.follows_stop(@text, after) {
    unfold candidate_at(@text, after, lexicon.lines)
    unfold candidate_at(@text, after, lexicon.lines).passes(@text, lexicon)
  }

  if after == @text.size or not @text.is_boundary(after) { return }
  stop = chars.before(@text, after)
  end = closing_marks.skip(@text, after, lexicon.lines)
  next_start = chars.skip_spaces(@text, end)
  if next_start == end or next_start == @text.size or not chars.is_stop(stop) { return }

  // Stopping at the previous mark keeps a long row of periods from being read again for each.
  proof chars.ends_at(@text, after)
  mark = after - stop.utf8_size()
  word_end = chars.skip_back(@text, mark, @previous_mark, char => not chars.is_in_word(char))
  if word_end > @previous_mark { @word_end = word_end }
  @previous_mark = mark

  // The shortcut finds the word that a search all the way back would.
  prove @word_end == chars.last_word_end(@text, mark)

  if endings.is_ending(@text, Candidate { word_end: @word_end, mark, end, next_start }, lexicon) {
    @end_sentence(end, next_start)
  }
}

// Returns the story's sentences. Whatever follows the last true ending counts as one too.
pub fn Splitter.finish(take self, lexicon: Lexicon) -> List<Sentence> {
  proved require @has_read(@text.size, lexicon)
  claim result == endings.plain_sentences((old self).text, lexicon)
  claim never panics
  claim terminates

  proof endings_are_in_order(@text, lexicon, @text.size)
  if @start < @text.size {
    end = chars.skip_spaces_back(@text, @text.size)
    last_word_end = chars.last_word_end(@text, end)
    @end_sentence(end, @text.size)
    if titles.is_real(@text, last_word_end, lexicon) { @found[@found.size - 1].tie = :title }
  }

  take @found
}
