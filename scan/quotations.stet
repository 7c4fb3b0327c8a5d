// Pairs quotation marks. Where copy can be read two ways, it takes the reading with the longer
// quotation, because a story that's trimmed early does less harm than one that's cut mid-quote.

part plain_quotations, proofs/open_quotations, proofs/quotations

import unicode
import ../sentence { Sentence, Span }
import ./chars { Lines }
import ./common_pair
import ./lexicon { Lexicon }
import ./marks { Batch, Sort }
import ./quote_marks { Kind, Mark, Role, follows_mark, follows_two, is_mark, mark_before }

pub spec fn are_quotations(text: Str, spans: [Span]) -> Bool {
  require text.size <= Size.max_items()

  are_apart(spans) and every span in spans { is_quotation(text, span) }
}

spec fn are_apart(spans: [Span]) -> Bool {
  every later in 0..spans.size {
    every earlier in 0..later { spans[earlier].end < spans[later].start }
  }
}

// Whether it starts before the story's last spaces, and ends with a mark or is never closed.
pub spec fn is_quotation(text: Str, span: Span) -> Bool {
  require text.size <= Size.max_items()

  text.is_boundary(span.start)
    and span.start < min(span.end, chars.skip_spaces_back(text, text.size))
    and (may_end_quotation(text, span.end) or span.end == text.size + 1)
}

spec fn may_end_quotation(text: Str, after: Int) -> Bool {
  follows_mark(text, after) or follows_two(text, after, '`')
}

// Whether any reader would say that this offset is inside a quotation: a mark before it clearly
// opens one, and no later mark could close that. This owes nothing to the pairing rules.
pub spec fn is_clearly_quoted(text: Str, cut: Int, lexicon: Lexicon) -> Bool {
  opaque

  require text.size <= Size.max_items()

  any after in 1..cut + 1 {
    clearly_opens(text, after, lexicon)
      and every later in after + 1..cut + 1 { not could_close(text, after, later, lexicon.lines) }
  }
}

// Whether the mark that ends here has a space or a bracket before it, and faces a word. A single
// one mustn't be an elision's, as in '08 or 'em. A straight double one may show it in other ways.
spec fn clearly_opens(text: Str, after: Int, lexicon: Lexicon) -> Bool {
  opaque

  require text.size <= Size.max_items()

  if not text.is_boundary(after) { return false }
  if can_only_open(text, after, lexicon.lines) { return true }
  (previous, mark, next) = if follows_two(text, after, '`') {
    (chars.holding(text, after - 3), '“', chars.holding(text, after))
  } else {
    around(text, after)
  }

  if not (previous.is_space() or previous is '(' | '[') or next.is_space() { return false }
  is_long_number = every index in after..after + 3 { chars.holding(text, index) is '0'..='9' }
  is_elided = (next is '0'..='9' and not is_long_number)
    or lexicon.lists(:elision, text, chars.word_end(text, after))
  mark is '"' | '“' | '«' or (mark is '\'' | '‘' and not is_elided)
}

// Whether a straight double mark ends here, and either starts a paragraph that has words, or is
// between a dash or another mark and a letter.
spec fn can_only_open(text: Str, after: Int, lines: Lines) -> Bool {
  require text.size <= Size.max_items()

  (previous, mark, next) = around(text, after)
  mark == '"'
    and text.is_boundary(after - 1)
    and (chars.starts_worded_paragraph(text, after - 1, lines)
      or ((chars.is_dash(previous) or is_mark(previous)) and unicode.is_letter(next)))
}

// A double or angled quotation needs a mark of its own kind. A single one doesn't, since it may end
// with one that's around it. Backticks need a space after them, and two apostrophes only count as a
// double mark somewhere after two backticks.
spec fn could_close(text: Str, opened: Int, after: Int, lines: Lines) -> Bool {
  opaque

  require text.size <= Size.max_items()

  if can_only_open(text, after, lines) { return false }
  kind = kind_before(text, opened)
  (previous, mark, next) = around(text, after)
  if follows_two(text, after, '`') { return kind is not :angled and next.is_space() }
  if kind is :double and follows_two(text, after, '\'') { return has_backticks(text, after) }
  follows_mark(text, after)
    and (kind is :single or kind == quote_marks.kind_of(mark))
    and not (mark is '\'' | '’' and chars.is_in_word(previous) and chars.is_in_word(next))
}

spec fn kind_before(text: Str, after: Int) -> Kind {
  if follows_two(text, after, '`') { return :double }
  quote_marks.kind_of(chars.holding(text, after - 1))
}

spec fn has_backticks(text: Str, to: Int) -> Bool {
  any after in 0..to + 1 { follows_two(text, after, '`') }
}

// The character that ends at this offset, between its neighbors.
spec fn around(text: Str, after: Int) -> (Char, Char, Char) {
  char = chars.holding(text, after - 1)
  (chars.holding(text, after - char.utf8_size() - 1), char, chars.holding(text, after))
}

// The outermost quotation of one kind that's open. If a doubled mark opened it or one inside it,
// `doubled_depth` is the depth of the outermost such one.
data Open { start: Size, depth: Size, doubled_depth: Size? }

inline fn Open.new(start: Size, is_doubled: Bool) -> Open {
  Open { start, depth: 1, doubled_depth: if is_doubled { 1 } else { none } }
}

inline fn Open.at_depth(self, depth: Size, opens_doubled: Bool) -> Open {
  if @doubled_depth is some(outer) and outer <= depth { return Open { ..self, depth } }
  Open { ..self, depth, doubled_depth: if opens_doubled { depth } else { none } }
}

// A mark that was taken to leave no quotation open, perhaps wrongly. The doubt lasts until a sure
// closing mark, or the start of the next paragraph. `is_doubled` says that a doubled mark opened
// the quotation.
data Doubt { at: Size, next_paragraph: Size, is_doubled: Bool }

// A story's quotations so far.
pub type Pairing {
  pub readonly text: Str,
  lines: Lines,
  found: List<Span> = [],
  // These two have an item for each Kind.
  opens: [Open?; 3] = [none; 3],
  doubts: [Doubt?; 3] = [none; 3],
  // Where the last doubled mark ended.
  doubled_end: Size = 0,
  // The paragraph that was last asked for. Well-formed copy seldom needs one.
  paragraph: Size = 0,
  next_paragraph: Size = 0,
}

// Whether it holds what a plain scan of text[..to] would.
pub spec fn Pairing.has_read(self, to: Int, lexicon: Lexicon) -> Bool {
  @reading() == read_to(@text, lexicon, to)
    and @lines == lexicon.lines
    and 0 <= to <= @text.size
    and @paragraph < max(to, 1)
    and @has_a_paragraph()
}

pub inline fn Pairing.new(text: Str, lines: Lines) -> Pairing { Pairing { text, lines } }

pub fn Pairing.add(edit self, batch: Batch, lexicon: Lexicon) {
  proved require batch.covers(@text) and @has_read(batch.start, lexicon)
  claim @text == old @text and @has_read(batch.end(@text), lexicon)
  claim never panics
  claim terminates

  ends = batch.quotes.all()
  @found.reserve(ends.size / 2)
  var index: Size = 0
  while index < ends.size {
    invariant index <= ends.size
      and @text == old @text
      and @has_read(reached(batch, index), lexicon)

    proof skips_to_next(batch, @text, lexicon, index)
    proof skips_to_next(batch, @text, lexicon, index + 1)
    after = batch.base + ends[index]
    proof if index + 1 < ends.size {
      common_pair_is_right(@text, lexicon, after, batch.base + ends[index + 1])
    }

    if index + 1 < ends.size and @add_common_pair(after, batch.base + ends[index + 1]) {
      index += 2
    } else {
      @step(after, lexicon)
      index += 1
    }
  }
}

inline fn Pairing.is_open(self, kind: Kind) -> Bool { @opens[Int(kind)] is not none }

// Takes two marks at once if they surely open and close a double quotation, as most do.
inline fn Pairing.add_common_pair(edit self, first_end: Size, second_end: Size) -> Bool {
  if @is_open(:double) or @doubts[Int(Kind.double)] is not none { return false }
  start = common_pair.start_of(@text, first_end, second_end) else return false
  @found.push(Span { start, end: second_end })
  true
}

// Applies the full rules to a place where a mark may end.
fn Pairing.step(edit self, after: Size, lexicon: Lexicon) {
  proved require after <= @text.size and @has_read(after - 1, lexicon)
  claim @text == old @text and @has_read(after, lexicon)
  claim never panics
  claim terminates

  proof reading_is_sound(@text, lexicon, after - 1)
  mark = @next_mark(after, lexicon) else return
  match @opens[Int(mark.kind)] {
    none => @step_outside(mark)
    some(open) => @step_inside(open, mark)
  }
}

// Returns the mark that ends at this offset, if there's one that counts.
inline fn Pairing.next_mark(edit self, after: Size, lexicon: Lexicon) -> Mark? {
  proved require after <= @text.size and @has_read(after - 1, lexicon)
  claim read_to(@text, lexicon, after)
    == if result is some(mark) { @reading().after_mark(@text, mark, @lines) } else { @reading() }
  claim if result is some(mark) { mark.end == after and @may_take(mark) }

  proof unfold mark_before(@text, after, lexicon)
  if not @text.is_boundary(after) { return none }
  char = chars.before(@text, after)
  if char == '`' { return @doubled_mark(after) }
  if not is_mark(char) { return none }
  if char == '\'' and @awaits_apostrophes(after - 1) {
    // Of three, the first closes an inner quotation, as in ``He cried, `Stop.''' But if a single
    // one is open around this, the third closes that.
    runs_on = @text.get(after) == '\''
    if runs_on and @text.get(after + 1) != '\'' and not @is_open(:single) { return none }
    if @doubled_mark(after) is some(mark) { return mark }
    if runs_on { return none }
  }

  // A single mark may really be an apostrophe, so it never hides the other kinds, and they hide it.
  kind = quote_marks.kind_of(char)
  if kind is :single and (@is_open(:double) or @is_open(:angled)) { return none }

  proof chars.ends_at(@text, after)
  start = after - char.utf8_size()
  Mark { kind, role: quote_marks.role_of(@text, start, lexicon), start, end: after }
}

// Takes the two bytes before this offset as one mark, if they're alike and neither is taken.
inline fn Pairing.doubled_mark(edit self, after: Size) -> Mark? {
  if @text.get(after - 2) != @text[after - 1] or @doubled_end == after - 1 { return none }
  @doubled_end = after
  quote_marks.doubled_mark(@text, after)
}

// Whether a quotation that backticks opened is still open at this offset, or may be.
inline fn Pairing.awaits_apostrophes(self, at: Size) -> Bool {
  if @opens[Int(Kind.double)] is some(open) { return open.doubled_depth is not none }
  @doubts[Int(Kind.double)] is some(doubt) and doubt.is_doubled and at < doubt.next_paragraph
}

// Returns the outermost quotations with their marks, in order and apart. One that's never closed
// ends a byte past the text, so that the story's own end is inside it.
pub fn Pairing.finish(take self) -> List<Span> {
  proved require @reading().is_sound(@text, @text.size)
  claim result == (old self).reading().finished((old self).text)
  claim never panics
  claim terminates

  var start = @text.size
  for unclosed in @opens {
    if unclosed is some(open) { start = min(start, open.start) }
  }

  if start < @text.size { @add_quotation(start, @text.size + 1) }
  take @found
}

inline fn Pairing.step_inside(edit self, open: Open, mark: Mark) {
  proved require @may_take(mark) and @opens[Int(mark.kind)] == open and open.depth < mark.end
  claim @reading() == (old self).reading().after_mark(@text, mark, @lines)
  claim @has_a_paragraph() and @paragraph <= mark.start

  proof unfold @reading().after_mark(@text, mark, @lines)
  Mark { kind, role, start, is_doubled, .. } = mark
  match role {
    :opens => {
      depth = if quote_marks.reopens(@text, start, kind, @lines) { 1 } else { open.depth + 1 }
      @opens[Int(kind)] = open.at_depth(depth, is_doubled)
    }
    :closes | :toggles | :may_close if open.depth > 1 => {
      @opens[Int(kind)] = open.at_depth(open.depth - 1, opens_doubled: false)
    }
    :closes | :toggles | :may_close => @close(open.start, mark, open.doubled_depth is not none)
    :may_open | :apostrophe => {}
  }
}

inline fn Pairing.step_outside(edit self, mark: Mark) {
  proved require @may_take(mark) and not @is_open(mark.kind)
  claim @reading() == (old self).reading().after_mark(@text, mark, @lines)
  claim @has_a_paragraph() and @paragraph <= mark.start

  proof unfold @reading().after_mark(@text, mark, @lines)
  Mark { kind, role, start, is_doubled, .. } = mark
  if @doubts[Int(kind)] is some(doubt) {
    // The doubted quotation went on after all, if it closes here or reopens the next paragraph.
    if start < doubt.next_paragraph and role is :closes | :toggles | :may_close {
      @close(doubt.at, mark, doubt.is_doubled)
      return
    }

    if start == doubt.next_paragraph and role is :opens | :toggles | :may_open {
      @opens[Int(kind)] = Open.new(doubt.at, is_doubled or doubt.is_doubled)
      return
    }
  }

  match role {
    :opens | :toggles => @opens[Int(kind)] = Open.new(start, is_doubled)
    :may_open => @start_doubting(kind, start, is_doubled: false)

    // Its opening mark was lost or misread, and could have been anywhere in the paragraph.
    :closes => {
      @move_to_paragraph_of(start)
      @close(@paragraph, mark, was_doubled: false)
    }
    :may_close | :apostrophe => {}
  }
}

inline fn Pairing.close(edit self, start: Size, mark: Mark, was_doubled: Bool) {
  @add_quotation(start, mark.end)
  @opens[Int(mark.kind)] = none
  if mark.role is :may_close {
    @start_doubting(mark.kind, mark.start, was_doubled)
  } else {
    @doubts[Int(mark.kind)] = none
  }
}

// An earlier doubt in the same paragraph is kept, since it reaches further back.
fn Pairing.start_doubting(edit self, kind: Kind, at: Size, is_doubled: Bool) {
  proved require @has_a_paragraph() and @paragraph <= at < @text.size

  if edit @doubts[Int(kind)] is some(doubt) and at < doubt.next_paragraph {
    if is_doubled { doubt.is_doubled = true }
    return
  }

  @move_to_paragraph_of(at)
  @doubts[Int(kind)] = Doubt { at, next_paragraph: @next_paragraph, is_doubled }
}

// It only moves forward, so all calls together read the text once.
fn Pairing.move_to_paragraph_of(edit self, at: Size) {
  proved require @has_a_paragraph() and @paragraph <= at < @text.size
  claim @has_a_paragraph() and (@paragraph, @next_paragraph) == paragraph_of(@text, at, @lines)
  claim never panics
  claim terminates

  while @next_paragraph <= at {
    decreases @text.size - @next_paragraph

    proof finds_next_paragraph(@text, @next_paragraph, @lines)
    @paragraph = @next_paragraph
    @next_paragraph = chars.next_paragraph(@text, @paragraph, @lines)
  }
}

// Adds a quotation, and merges into it those that it overlaps or touches.
inline fn Pairing.add_quotation(edit self, start: Size, end: Int) {
  claim @found == with_quotation(old @found, Span { start, end })

  var span = Span { start, end }
  while @found.last() is some(last) and last.end >= span.start {
    span.start = min(span.start, last.start)
    _ = @found.pop()
  }

  @found.push(span)
}
