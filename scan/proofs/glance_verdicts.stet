// Why a sure glance gives the full rules' answer, for any story and any desk.

part of glance

// The verdict on a stop that has these bytes on each side.
spec fn Glance.verdict_on(self, behind: u64, ahead: u64) -> Verdict {
  @look_up(
    u8.wrap(direct_clues(behind, ahead)),
    word_key(behind),
    opener_slot(ahead),
    gap_key(ahead),
    gaps.slot_of(gap_key(ahead)),
  )
}

proof fn agrees_with_full_rules(quick: Glance, lexicon: Lexicon, text: Str, after: Size) {
  require text.size <= Size.max_items()
  require quick.suits(lexicon), 8 <= after <= text.size - 8

  spec behind = text.bytes.load_be64(after - 8)
  spec ahead = text.bytes.load_le64(after)
  spec slot = gaps.slot_of(gap_key(ahead))
  spec gap_clue = gaps.known.clues[slot][Int(lexicon.lines)]
  claim quick.verdict_on(behind, ahead).is_right(gaps.known.shapes[slot], text, after, lexicon)

  loads_backward(text, after)
  if text[after - 1] != '.' {
    doubts_other_stops(quick, behind, ahead)
  } else if gaps.known.keys[slot] == gap_key(ahead) {
    period = after - 1
    prove text.is_boundary(after)
    reads_behind(quick, lexicon, text, period, behind)
    reads_ahead(quick, lexicon, text, after, behind)

    sense = Sense.all[quick.senses.get(Int.wrap(word_key(behind)))]
    opener = quick.openers[opener_slot(ahead)]
    is_lowercase = is_lowercase_next(text, after)
    next = next_from(is_lowercase, opener, gap_clue)
    joins_clues(sense, edge_at(text, period), is_lowercase, opener, gap_clue)
    unfold quick.suits(lexicon)
    prove quick.verdict_on(behind, ahead) == verdict_for(sense, edge_at(text, period), next)

    keeps_to_first_marks(text, after, lexicon.lines)
    candidate = endings.candidate_at(text, after, lexicon.lines)
    unfold endings.candidate_at(text, after, lexicon.lines)
    prove chars.is_in_word(chars.holding(text, period - 1)) or sense is :unclear
    if sense is not :unclear {
      prove chars.is_closer(chars.holding(text, after)) or chars.holding(text, after).is_space()
      table_follows_rules(lexicon, text, candidate, sense, next)
      unfold candidate.passes(text, lexicon)
    }
  }
}

// Unless a paragraph starts, a known gap has a word after its opening marks, so they close nothing.
proof fn keeps_to_first_marks(text: Str, after: Size, lines: Lines) {
  require text.size <= Size.max_items()
  require text.is_boundary(after)

  spec end = chars.skip_closers(text, after)
  spec next_start = chars.skip_spaces(text, end)

  require chars.breaks_paragraph(text[end..next_start], lines)
    or not chars.holding(text, chars.skip_marks(text, next_start)).is_space()

  claim closing_marks.skip(text, after, lines) == end

  chars.no_mark_is_in_a_word()
}

proof fn doubts_other_stops(quick: Glance, behind: u64, ahead: u64) {
  require byte_of(behind, 0) != '.'
  claim quick.verdict_on(behind, ahead) is :unsure

  direct = u8.wrap(direct_clues(behind, ahead))
  other_stop_wins(
    direct,
    quick.senses.get(Int.wrap(word_key(behind))),
    quick.openers[opener_slot(ahead)],
    gaps.known.clues[gaps.slot_of(gap_key(ahead))][Int(quick.lines)],
  )
}

proof fn other_stop_wins(direct: u8, sense: u8, opener: u8, gap: u8) {
  require direct & 7 == 7

  spec clues = direct | sense | opener | gap
  claim verdicts[clues] is :unsure
}

// The step from `verdict_for` to endings.is_ending.
proof fn table_follows_rules(
  lexicon: Lexicon,
  text: Str,
  candidate: endings.Candidate,
  sense: Sense,
  next: Next,
) {
  require text.size <= Size.max_items()

  spec period = candidate.mark

  require candidate.is_inside(text), candidate.word_end == period, period >= 7, text[period] == '.'
  require not chars.is_ascii_in_word(text.get(period + 1) else ' ')
  require sense.holds_at(lexicon, text, period),
    next.holds_at(lexicon, text, candidate.end, candidate.next_start)

  spec verdict = verdict_for(sense, edge_at(text, period), next)
  claim verdict is :unsure or (verdict is :ends) == endings.is_ending(text, candidate, lexicon)

  knows_list_numbers(lexicon, text, period)

  // A program that imports the package needs this step. See slow/importer.sh.
  prove lexicon.lists(:title, text, period) or not titles.lists_real(text, period, lexicon)
}

proof fn knows_list_numbers(lexicon: Lexicon, text: Str, period: Size) {
  require text.size <= Size.max_items()
  require 7 <= period < text.size, text[period] == '.', chars.is_ascii_in_word(text[period - 1])
  claim if shape_at(text, period) is not :number or edge_at(text, period) is :mid_line | :period {
    not endings.is_list_number(text, period, lexicon)
  }

  prove (chars.holding(text, period - 2) is '0'..='9') == (text[period - 2] is '0'..='9')

  is_mid_line(text, period - 2)
}

proof fn is_mid_line(text: Str, start: Size) {
  require text.size <= Size.max_items()
  require 2 <= start < text.size

  spec previous = text[start - 1]
  claim if text.is_boundary(start)
      and previous < 0x80
      and (previous > ' ' or (previous != '\n' and ' ' < text[start - 2] < 0x80)) {
    not chars.starts_line(text, start)
  }

  prove if ' ' < text[start - 2] < 0x80 { not chars.holding(text, start - 2).is_space() }
}

spec fn shape_at(text: [u8], period: Int) -> Sense {
  require 0 <= period <= text.size

  sense_by_shape(
    words.last_size(text, period),
    byte_before(text, period, 1),
    byte_before(text, period, 2),
  )
}

spec fn edge_at(text: [u8], period: Int) -> Edge {
  require 0 <= period <= text.size

  size = words.last_size(text, period)
  edge_by_bytes(size, byte_before(text, period, size + 1), byte_before(text, period, size + 2))
}

// What a sense tells about the word before a period, unless it's `unclear`.
spec fn Sense.holds_at(self, lexicon: Lexicon, text: Str, period: Int) -> Bool {
  require text.size <= Size.max_items()
  require 0 < period < text.size

  shape = shape_at(text, period)
  chars.is_ascii_in_word(text[period - 1])
    and Int(self) >= Int(shape)
    and @misses_nothing(lexicon, text, period)
    and (edge_at(text, period) is :odd or self == shape or @is_listed(lexicon, text, period))
}

spec fn Sense.misses_nothing(self, lexicon: Lexicon, text: Str, period: Int) -> Bool {
  require text.size <= Size.max_items()

  is_exception = lexicon.lists(:exception, text, period)
    and not chars.is_ascii_in_word(text.get(period + 1) else ' ')
  (self is :title or not lexicon.lists(:title, text, period))
    and (self is :title | :abbreviation or not lexicon.lists(:abbreviation, text, period))
    and (self is :title | :abbreviation | :doubtful or not is_exception)
}

spec fn Sense.is_listed(self, lexicon: Lexicon, text: Str, period: Int) -> Bool {
  require text.size <= Size.max_items()

  self is :doubtful
    or (self is :title
      and (edge_at(text, period) is :period or titles.lists_real(text, period, lexicon)))
    or (self is :abbreviation and lexicon.lists(:abbreviation, text, period))
}

proof fn reads_behind(quick: Glance, lexicon: Lexicon, text: Str, period: Size, behind: u64) {
  require text.size <= Size.max_items()
  require quick.suits(lexicon), 7 <= period < text.size, text[period] == '.'
  require every k in 1..8 { byte_of(behind, k) == byte_before(text, period, k) }

  spec clue = quick.senses.get(Int.wrap(word_key(behind)))
  claim edge_clue(behind) == 8 * Int(edge_at(text, period))
  claim clue < 8
    and (Sense.all[clue] is :unclear or Sense.all[clue].holds_at(lexicon, text, period))

  size = u8(min(words.last_size(text, period), 7))
  finds_key(behind, text, period)
  finds_edge(behind, size)
  finds_basic_sense(behind, size)
  unfold quick.suits(lexicon)
  if clue != Sense.unclear.clue() {
    key = word_key(behind)
    prove word_table.is_key(Int.wrap(key))
    prove key != 0
    prove chars.is_ascii_in_word(byte_of(behind, 1)) by bits
    misses_no_entry(lexicon, text, period, key)
    invents_no_entry(lexicon, text, period, key)
  }
}

proof fn misses_no_entry(lexicon: Lexicon, text: Str, period: Size, key: u64) {
  require text.size <= Size.max_items()
  require period < text.size, text[period] == '.', is_key_of(key, text, period)
  require every listing in lexicon.all() { not may_follow_any_word(listing) }

  spec sense = sense_among(lexicon.all(), Int.wrap(key))
  claim sense is :unclear or sense.misses_nothing(lexicon, text, period)

  misses_no_kind(lexicon, :exception, text, period, key)
}

// The least sense that a key has, if an entry of this kind matches.
spec fn least_sense(kind: Kind, text: Str, period: Int) -> Sense {
  match kind {
    :title => :unclear
    :abbreviation => :abbreviation
    :exception if not chars.is_ascii_in_word(text.get(period + 1) else ' ') => :doubtful
    else => :ordinary
  }
}

proof fn misses_no_kind(lexicon: Lexicon, kind: Kind, text: Str, period: Size, key: u64) {
  require text.size <= Size.max_items()
  require period < text.size, text[period] == '.', is_key_of(key, text, period)
  require every listing in lexicon.all() { not may_follow_any_word(listing) }
  claim if lexicon.lists(kind, text, period) {
    Int(sense_among(lexicon.all(), Int.wrap(key))) >= Int(least_sense(kind, text, period))
  }

  prove every listing in lexicon.all() {
    if listing.matches(text, period) {
      Int(sense_from(listing, Int.wrap(key))) >= Int(least_sense(listing.kind, text, period))
    }
  } by {
    match_gives_sense(listing, text, period, key)
  }
}

proof fn match_gives_sense(listing: Listing, text: Str, period: Size, key: u64) {
  require text.size <= Size.max_items()
  require period < text.size, text[period] == '.', is_key_of(key, text, period)
  require listing.is_valid(), not may_follow_any_word(listing), listing.matches(text, period)
  claim Int(sense_from(listing, Int.wrap(key))) >= Int(least_sense(listing.kind, text, period))

  if not listing.before.is_empty() { has_an_entrys_key(key, text, period, listing.before) }
  if fits_key(listing.before) {
    titles.ascii_matches(listing.before, listing.before.size, text, period)
  }
}

proof fn invents_no_entry(lexicon: Lexicon, text: Str, period: Size, key: u64) {
  require text.size <= Size.max_items()
  require period < text.size, text[period] == '.', is_key_of(key, text, period)

  spec sense = sense_among(lexicon.all(), Int.wrap(key))
  claim edge_at(text, period) is :odd
    or sense is :unclear
    or sense == basic_sense(Int.wrap(key))
    or sense.is_listed(lexicon, text, period)

  if edge_at(text, period) is not :odd
      and lexicon.all().first_where(each => sense_from(each, Int.wrap(key)) == sense)
        is some(listing) {
    unfold sense_from(listing, Int.wrap(key))
    if sense is :title | :abbreviation { sense_gives_match(listing, text, period, key) }
    if sense is :title and edge_at(text, period) is not :period {
      prove titles.spells_real(listing.before, text, period, lexicon)
    }
  }
}

proof fn sense_gives_match(listing: Listing, text: Str, period: Size, key: u64) {
  require text.size <= Size.max_items()
  require period < text.size, text[period] == '.', is_key_of(key, text, period)
  require listing.is_valid(), edge_at(text, period) is not :odd
  require sense_from(listing, Int.wrap(key)) is :title | :abbreviation
  claim listing.matches(text, period)
  claim titles.start_of(listing.before, listing.before.size, text, period)
    == period - words.last_size(text, period)

  unfold sense_from(listing, Int.wrap(key))
  entry = listing.before.bytes
  if Int.wrap(key) == key_of(entry.upper_ascii()) {
    short_key_spells(key, text, period, entry.upper_ascii())
  } else {
    short_key_spells(key, text, period, entry.lower_ascii())
  }

  titles.ascii_matches(listing.before, entry.size, text, period)
}

// What it tells about the copy after the spaces at text[end..next_start].
spec fn Next.holds_at(self, lexicon: Lexicon, text: Str, end: Size, next_start: Size) -> Bool {
  require text.size <= Size.max_items()
  require text.is_boundary(end), text.is_boundary(next_start), end <= next_start

  word = chars.skip_marks(text, next_start)
  first = chars.holding(text, word)
  if chars.breaks_paragraph(text[end..next_start], lexicon.lines) { return self is :paragraph }
  self is not :paragraph
    and not first.is_space()
    and chars.is_lowercase(first) == (self is :lowercase)
    and not (self is :capital and lexicon.lists(:opener, text, chars.word_end(text, word)))
}

spec fn next_from(is_lowercase: Bool, opener_clue: u8, gap_clue: u8) -> Next {
  if gap_clue == gaps.breaks_paragraph { return :paragraph }
  if is_lowercase {
    :lowercase
  } else if opener_clue == 0 and gap_clue == 0 {
    :capital
  } else {
    :may_open
  }
}

spec fn gap_size(text: [u8], after: Int) -> Int {
  opaque

  require 0 <= after <= text.size - 8
  claim gaps.is_gap_size(text, after, result)

  text[after..after + 8].find_where(byte => chars.is_ascii_in_word(byte)) else 8
}

spec fn is_lowercase_next(text: [u8], after: Int) -> Bool {
  require 0 <= after <= text.size - 8

  gap_size(text, after) < 8 and text[after + gap_size(text, after)] is 'a'..='z'
}

proof fn reads_ahead(quick: Glance, lexicon: Lexicon, text: Str, after: Size, behind: u64) {
  require text.size <= Size.max_items()
  require quick.suits(lexicon),
    text.is_boundary(after),
    after <= text.size - 8,
    byte_of(behind, 0) == '.'

  spec ahead = text.bytes.load_le64(after)
  spec slot = gaps.slot_of(gap_key(ahead))
  spec gap_clue = gaps.known.clues[slot][Int(lexicon.lines)]
  spec opener = quick.openers[opener_slot(ahead)]
  spec is_lowercase = is_lowercase_next(text, after)
  spec end = chars.skip_closers(text, after)

  require gaps.known.keys[slot] == gap_key(ahead)

  claim direct_clues(behind, ahead) == edge_clue(behind) + Int(is_lowercase) * lowercase_next
  claim opener == 0 or opener == opener_next
  claim gaps.is_gap(
    text,
    after,
    gap_size(text, after),
    gaps.known.shapes[slot],
    gap_clue,
    lexicon.lines,
  )
  claim next_from(is_lowercase, opener, gap_clue)
    .holds_at(lexicon, text, end, chars.skip_spaces(text, end))

  size = gap_size(text, after)
  loaded_word_has_bytes(text, after)
  finds_gap(behind, ahead, u8(size))
  gaps.found_gap_is_right(text, after, size, slot, lexicon.lines)
  unfold quick.suits(lexicon)
  if gap_clue == 0 {
    word_end = chars.word_end(text, after + size)
    unfold lexicon.lists(:opener, text, word_end)
    prove every listing in lexicon.all() {
      if listing.kind is :opener and listing.matches(text, word_end) { opener == opener_next }
    } by {
      misses_no_opener(quick.openers, listing.before, text, after, size)
    }
  }
}

proof fn misses_no_opener(openers: Openers, entry: Str, text: Str, after: Size, gap: Int) {
  require text.size <= Size.max_items()
  require gaps.is_gap_size(text, after, gap), gap is 1 | 2, has_words(openers, entry, entry.size)
  require not entry.is_empty(), is_spelled(entry, text, chars.word_end(text, after + gap))
  claim openers[opener_slot(text.bytes.load_le64(after))] == opener_next

  first = after + gap
  size = chars.word_end(text, first) - first
  prove chars.is_in_word(chars.holding(text, first))
  prove 0 < size <= entry.size
  start = entry.size - size
  prove not chars.is_ascii_in_word(text[after + (gap - 1)])
  prove starts_word(entry, start)
  loaded_word_has_bytes(text, after)
  finds_opener(
    text.bytes.load_le64(after),
    u8(gap),
    entry.bytes[start..].load_le64_padded(),
    u8(min(size, 6)),
  )
}

proof fn joins_clues(sense: Sense, edge: Edge, is_lowercase: Bool, opener: u8, gap: u8) {
  require opener == 0 or opener == opener_next
  require gap == 0 or gap == gaps.wide or gap == gaps.breaks_paragraph

  spec direct = u8(8 * Int(edge) + Int(is_lowercase) * lowercase_next)
  claim verdicts[direct | sense.clue() | opener | gap]
    == verdict_for(sense, edge, next_from(is_lowercase, opener, gap))
}
