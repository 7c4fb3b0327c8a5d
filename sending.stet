// Makes an outlet's message from a story, or finds why there can't be one.

part of story

pub spec fn Story.is_cut_at(self, end: Int) -> Bool { not chars.are_spaces(@text, end, @text.size) }

// The message that the outlet would get with the opening text[..end].
pub spec fn Story.message_to(self, outlet: Outlet, end: Int) -> Str {
  require @text.is_boundary(end)

  @text[..end]
    + if @is_cut_at(end) { outlet.continuation_mark + outlet.credit } else { outlet.credit }
}

// Whether the opening that ends with this sentence is acceptable, and its message fits.
pub spec fn Story.may_send(self, outlet: Outlet, last: Sentence) -> Bool {
  require @text.is_boundary(last.end)

  @may_end_with(last) and outlet.allows(@message_to(outlet, last.end))
}

// Whether the sentence at this index ends the shortest acceptable opening.
pub spec fn Story.is_shortest(self, index: Int) -> Bool {
  0 <= index < @sentences.size
    and @may_end_with(@sentences[index])
    and every earlier in 0..index { not @may_end_with(@sentences[earlier]) }
}

// Whether the report is right about the opening that ends with the sentence at this index.
pub spec fn Story.describes(self, report: TooLong, outlet: Outlet, index: Int) -> Bool {
  require 0 <= index < @sentences.size

  end = @sentences[index].end
  report.opening == @text[..end]
    and lists_broken(report.broken, outlet.limits, @message_to(outlet, end))
    and match report.cause {
      :one_sentence => index == 0
      :tie(tie) => index > 0 and @sentences[index - 1].tie == tie
      :essential_part => index > 0 and @sentences[index - 1].tie is none
    }
}

// Answers with the longest acceptable opening whose message meets all of the outlet's limits, or
// with the reason that there's none. Each limit takes time that's at most linear in the story and
// the outlet's texts.
pub fn Story.send(self, outlet: Outlet) -> Answer {
  claim terminates
  claim if result is :sent(message) {
    @text.starts_with(message.opening)
      and message.is_cut == @is_cut_at(message.opening.size)
      and message.text == @message_to(outlet, message.opening.size)
      and outlet.allows(message.text)
  }

  claim if result is :sent(message) {
    any sentence in @sentences {
      sentence.end == message.opening.size and @may_end_with(sentence)
    }
  }

  claim every sentence in @sentences {
    if @may_send(outlet, sentence) {
      result is :sent(message) and message.opening.size >= sentence.end
    }
  }

  claim (result is :unsent(:blank)) == chars.are_spaces(@text, 0, @text.size)
  claim if result is :unsent(:held_back(tie)) {
    @sentences.last() is some(last)
      and last.tie == tie
      and every sentence in @sentences { not @may_end_with(sentence) }
  }

  claim if result is :unsent(:too_long(report)) {
    any index in 0..@sentences.size { @is_shortest(index) and @describes(report, outlet, index) }
  }

  proof only_last_is_whole(self)
  last = @sentences.last() else return :unsent(:blank)
  shortest = @sentences.find_where(sentence => @is_acceptable(sentence)) else {
    // The whole story has the essential part, so only a tie can hold it back.
    return :unsent(:held_back(last.tie else never))
  }

  // The whole story takes no mark, so it may fit where a shorter opening doesn't.
  if @is_acceptable(last) and @count_fitting_all(outlet.limits, outlet.credit) == @sentences.size {
    opening = @text[..last.end]
    return :sent(Message { opening, text: opening + outlet.credit, is_cut: false })
  }

  suffix = outlet.continuation_mark + outlet.credit
  fitting = min(@count_fitting_all(outlet.limits, suffix), @sentences.size - 1)
  opening = @longest_opening(fitting) else return :unsent(:too_long(@too_long(outlet, shortest)))
  :sent(Message { opening, text: opening + suffix, is_cut: true })
}

// Returns what `send` does for each outlet, in the same order.
pub fn Story.send_each(self, outlets: [Outlet]) -> List<Answer> {
  claim result.size == outlets.size
  claim every index, outlet in outlets { result[index] == @send(outlet) }

  outlets.map(outlet => @send(outlet))
}

// Returns how many sentences fit every limit, with the suffix after them.
fn Story.count_fitting_all(self, limits: [Limit], suffix: Str) -> Size {
  claim result <= @sentences.size
  claim every index, sentence in @sentences {
    (index < result) == every limit in limits { limit.allows(@text[..sentence.end] + suffix) }
  }

  var fitting = @sentences.size
  for limit in limits {
    prove every index, sentence in @sentences {
      limit.size_of(@text[..sentence.end] + suffix)
        == limit.size_of(@text[..sentence.end]) + limit.size_of_suffix(suffix)
    } by {
      suffix_adds_up(self, limit, index, suffix)
    }

    fitting = min(fitting, @count_fitting(limit, limit.measure_suffix(suffix)))
  }

  fitting
}

// Describes the shortest acceptable opening, which ends with the sentence at this index.
fn Story.too_long(self, outlet: Outlet, index: Size) -> TooLong {
  proved require index < @sentences.size
  claim @describes(result, outlet, index)

  opening = @text[..@sentences[index].end]
  is_cut = index < @sentences.size - 1
  suffix = if is_cut { outlet.continuation_mark + outlet.credit } else { outlet.credit }
  cause: Cause = if index == 0 {
    :one_sentence
  } else if @sentences[index - 1].tie is some(tie) {
    :tie(tie)
  } else {
    :essential_part
  }

  TooLong { opening, broken: broken_limits(outlet.limits, opening + suffix), cause }
}
