// Sending, by building and measuring every message. Like the plain scan, it takes only types from
// the package.

import unicode
import wirecut { Answer, BrokenLimit, Cause, Message, Outlet, Sentence, TooLong }
import ./plain

pub fn send(text: Str, sentences: [Sentence], essential_end: Int, outlet: Outlet) -> Answer {
  if unicode.trim(text).is_empty() { return :unsent(:blank) }

  acceptable = sentences.filter(sentence => plain.is_acceptable(text, sentence, essential_end))
  shortest = acceptable.first() else {
    tie = sentences[sentences.size - 1].tie else panic("only a tie holds back a whole story")
    return :unsent(:held_back(tie))
  }

  for sentence in reverse acceptable {
    candidate = message(text, sentence.end, outlet)
    if outlet.limits.all(limit => plain.fits(candidate.text, limit)) { return :sent(candidate) }
  }

  least = message(text, shortest.end, outlet)
  broken = outlet.limits
    .filter(limit => not plain.fits(least.text, limit))
    .map(limit => BrokenLimit { limit, needed: plain.size_in(limit, least.text) })
  cause: Cause = match sentences.last_where(sentence => sentence.end < shortest.end) {
    none => :one_sentence
    some(before) => if before.tie is some(tie) { :tie(tie) } else { :essential_part }
  }

  :unsent(:too_long(TooLong { opening: least.opening, broken, cause }))
}

pub fn message(text: Str, end: Size, outlet: Outlet) -> Message {
  (opening, is_cut) = (text[..end], not unicode.trim(text[end..]).is_empty())
  mark = if is_cut { outlet.continuation_mark } else { "" }
  Message { opening, text: "{opening}{mark}{outlet.credit}", is_cut }
}
