// Pairs quotation marks. Where copy can be read two ways, it takes the reading with the longer
// quotation, because a story that's trimmed early does less harm than one that's cut mid-quote.

import ../sentence { Span }
import ./chars
import ./lexicon { Lexicon }
import ./marks { Batch }
import ./quote_marks { Kind, Role }

// The outermost quotation that's open. Marks of other kinds are ignored until it closes.
data Open { kind: Kind, start: Size, depth: Size }

// A mark that was taken to leave no quotation open, perhaps wrongly. The doubt lasts until a sure
// closing mark, or the start of the next paragraph.
data Doubt { at: Size, next_paragraph: Size }

// A story's quotations so far.
pub type Pairing {
  text: Str,
  found: List<Span> = [],
  open: Open? = none,
  // For each Kind.
  doubts: [Doubt?; 3] = [none; 3],
  // The paragraph that was last asked for. Well-formed copy seldom needs one.
  paragraph: Size = 0,
  next_paragraph: Size = 0,
}

pub inline fn Pairing.new(text: Str) -> Pairing { Pairing { text } }

pub fn Pairing.add(edit self, batch: Batch, lexicon: Lexicon) {
  ends = batch.quotes.all()
  @found.reserve(ends.size / 2)
  var index: Size = 0
  while index < ends.size {
    after = batch.base + ends[index]
    if index + 1 < ends.size and @add_plain_pair(after, batch.base + ends[index + 1]) {
      index += 2
    } else {
      @step(after, lexicon)
      index += 1
    }
  }
}

// Takes two marks at once if they plainly open and close a double quotation, as most do.
inline fn Pairing.add_plain_pair(edit self, first_end: Size, second_end: Size) -> Bool {
  if @open is not none or @doubts[Int(Kind.double)] is not none { return false }
  start = quote_marks.plain_pair_start(@text, first_end, second_end) else return false
  @found.push(Span { start, end: second_end })
  true
}

// Applies the full rules to a place where a mark may end.
fn Pairing.step(edit self, after: Size, lexicon: Lexicon) {
  if not @text.is_boundary(after) { return }
  mark = chars.before(@text, after)
  if mark is not '"' | '“' | '”' | '\'' | '‘' | '’' | '«' | '»' { return }
  kind = quote_marks.kind_of(mark)
  if @open is some(open) and open.kind != kind { return }

  span = Span { start: after - mark.utf8_size(), end: after }
  role = quote_marks.role_of(@text, span.start, lexicon)
  match @open {
    none => @step_outside(kind, role, span)
    some(open) => @step_inside(open, role, span)
  }
}

// Returns the outermost quotations with their marks, in order and apart. One that's never closed
// ends a byte past the text, so that the story's own end is inside it.
pub fn Pairing.finish(take self) -> List<Span> {
  if @open is some(open) { @add_quotation(open.start, @text.size + 1) }
  take @found
}

inline fn Pairing.step_inside(edit self, open: Open, role: Role, mark: Span) {
  match role {
    // A quotation of several paragraphs opens again in each, and closes only in the last.
    :opens => {
      depth = if chars.starts_line(@text, mark.start) { 1 } else { open.depth + 1 }
      @open = Open { ..open, depth }
    }
    :closes | :toggles | :may_close if open.depth > 1 => {
      @open = Open { ..open, depth: open.depth - 1 }
    }
    :closes | :toggles | :may_close => @close(open.kind, open.start, role, mark)
    :may_open | :apostrophe => {}
  }
}

inline fn Pairing.step_outside(edit self, kind: Kind, role: Role, mark: Span) {
  if @doubts[Int(kind)] is some(doubt) {
    // The doubted quotation went on after all, if it closes here or reopens the next paragraph.
    if mark.start < doubt.next_paragraph and role is :closes | :toggles | :may_close {
      @close(kind, doubt.at, role, mark)
      return
    }

    if mark.start == doubt.next_paragraph and role is :opens | :toggles | :may_open {
      @open = Open { kind, start: doubt.at, depth: 1 }
      return
    }
  }

  match role {
    :opens | :toggles => @open = Open { kind, start: mark.start, depth: 1 }
    :may_open => @start_doubting(kind, mark.start)

    // Its opening mark was lost or misread, and could have been anywhere in the paragraph.
    :closes => {
      @move_to_paragraph_of(mark.start)
      @close(kind, @paragraph, role, mark)
    }
    :may_close | :apostrophe => {}
  }
}

inline fn Pairing.close(edit self, kind: Kind, start: Size, role: Role, mark: Span) {
  @add_quotation(start, mark.end)
  @open = none
  if role is :may_close { @start_doubting(kind, mark.start) } else { @doubts[Int(kind)] = none }
}

// An earlier doubt in the same paragraph is kept, since it reaches further back.
fn Pairing.start_doubting(edit self, kind: Kind, at: Size) {
  if @doubts[Int(kind)] is some(doubt) and at < doubt.next_paragraph { return }
  @move_to_paragraph_of(at)
  @doubts[Int(kind)] = Doubt { at, next_paragraph: @next_paragraph }
}

// It only moves forward, so all calls together read the text once.
fn Pairing.move_to_paragraph_of(edit self, at: Size) {
  while @next_paragraph <= at {
    @paragraph = @next_paragraph
    @next_paragraph = chars.next_paragraph(@text, @paragraph)
  }
}

// Adds a quotation, and merges into it those that it overlaps or touches.
inline fn Pairing.add_quotation(edit self, start: Size, end: Int) {
  var span = Span { start, end }
  while @found.last() is some(last) and last.end >= span.start {
    span.start = min(span.start, last.start)
    _ = @found.pop()
  }

  @found.push(span)
}
