// Why judging stops in groups is the same as judging each by itself.

part of glance

spec fn is_loaded(text: [u8], after: u16, behind: u64, ahead: u64) -> Bool {
  opaque

  if not (8 <= after <= text.size - 8) { return behind == 0 }
  behind == text.load_be64(after - 8) and ahead == text.load_le64(after)
}

spec data Lanes {
  behind: [u64; group_size],
  ahead: [u64; group_size],
  clues: [u8; group_size],
  next_words: [OpenerSlot; group_size],
  gap_slots: [gaps.Slot; group_size],
}

// Whether the first few lanes have their keys and clues, and the rest are as they were loaded.
spec fn Lanes.are_keyed(self, loaded: Lanes, count: Int) -> Bool {
  every index in 0..group_size {
    (behind, ahead) = (loaded.behind[index], loaded.ahead[index])
    if index < count {
      @clues[index] == u8.wrap(direct_clues(behind, ahead))
        and @next_words[index] == opener_slot(ahead)
        and @behind[index] == word_key(behind)
        and @ahead[index] == gap_key(ahead)
        and @gap_slots[index] == gaps.slot_of(gap_key(ahead))
    } else {
      @behind[index] == behind and @ahead[index] == ahead
    }
  }
}

proof fn sifts_one_more(
  quick: Glance,
  text: [u8],
  stops: [u16],
  done: Int,
  kept: [Judged],
  judged: Judged,
  behind: u64,
  ahead: u64,
) {
  require 0 <= done < stops.size, marks.rise(stops), quick.has_sifted(text, stops, done, kept)
  require judged.after == stops[done], is_loaded(text, judged.after, behind, ahead)
  require judged.gap == gaps.known.shapes[gaps.slot_of(gap_key(ahead))]
  require judged.verdict == quick.verdict_on(behind, ahead)
  claim quick.has_sifted(
    text,
    stops,
    done + 1,
    if judged.verdict is :runs_on { kept } else { kept + [judged] },
  )

  prove judged.verdict is :unsure or judged == quick.judge(text, judged.after) by {
    doubts_other_stops(quick, 0, ahead)
  }
}
