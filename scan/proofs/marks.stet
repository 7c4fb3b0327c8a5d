// Why a batch loses no mark, at the edge of a block or anywhere else.

part of marks

// What a list of ends is about: one sort of mark in a text, from some offset on.
spec data Scope { sort: Sort, text: List<u8>, base: Int, from: Int }

spec fn Scope.is_listed_to(self, ends: [u16], to: Int) -> Bool {
  @sort.is_listed(ends, @base, @text, @from, to)
}

// Whether it has a bit for each mark that matters in the block at `start`, and none for a space or
// for what's past the text.
spec fn is_mask(sort: Sort, mask: u64, text: [u8], start: Int) -> Bool {
  (every after in start + 1..start + block_size + 1 {
    if sort.matters(text, after) { has_bit(mask, after - start - 1) }
  })
    and every k in 0..block_size {
      if has_bit(mask, k) { byte_at(text, start + k) != ' ' }
    }
}

proof fn masks_are_right(text: [u8], start: Int, block: [u8]) {
  require text.size <= Size.max_items()
  require 0 <= start <= text.size - block_size, block == text[start..start + block_size]
  claim is_mask(:stop, stops_in(block), text, start)
  claim is_mask(:quote, quotes_in(block), text, start)

  prove every after in start + 1..start + block_size + 1 {
    if Sort.quote.matters(text, after) { has_bit(quotes_in(block), after - start - 1) }
  } by {
    lane_is_right(text, start, block, after - start - 1)
  }

  prove every k in 0..block_size {
    if block[k] == ' ' {
      not has_bit(stops_in(block), k) and not has_bit(quotes_in(block), k)
    }
  }
}

proof fn lane_is_right(text: [u8], start: Int, block: [u8], k: Int) {
  require 0 <= start <= text.size - block_size, block == text[start..start + block_size]
  require 0 <= k < block_size
  claim if Sort.stop.matters(text, start + k + 1) { has_bit(stops_in(block), k) }
  claim if Sort.quote.matters(text, start + k + 1) { has_bit(quotes_in(block), k) }
  claim if block[k] == ' ' {
    not has_bit(stops_in(block), k) and not has_bit(quotes_in(block), k)
  }

  unfold Sort.stop.matters(text, start + k + 1)
  unfold Sort.quote.matters(text, start + k + 1)
}

proof fn drops_overlap(sort: Sort, mask: u64, text: [u8], start: Int, overlap: Int) {
  require start + block_size == text.size,
    0 <= overlap < block_size,
    is_mask(sort, mask, text, start)
  claim is_mask(sort, mask >> overlap, text, start + overlap)
}

// Whether the blocks at these starts are in order and apart, and have all the quotation marks of
// text[from..to].
spec fn has_quoting_blocks(starts: [u16], base: Int, text: [u8], from: Int, to: Int) -> Bool {
  (every later in 0..starts.size {
    every earlier in 0..later { starts[earlier] + block_size <= starts[later] }
  })
    and (every start in starts { from <= base + start <= to - block_size })
    and every after in from + 1..to + 1 {
      if Sort.quote.matters(text, after) {
        any start in starts { base + start < after <= base + start + block_size }
      }
    }
}

// Whether each total bounds the quotation marks in the blocks before it, and leaves room for the
// next block's.
spec fn are_running_totals(totals: [Int], starts: [u16], stretch: [u8]) -> Bool {
  totals.size == starts.size + 1 and every index, start in starts {
    totals[index] <= nearly_full
      and totals[index] + quote_count(stretch, start) <= totals[index + 1]
  }
}

spec fn quote_count(stretch: [u8], start: Int) -> Int {
  opaque

  if not (0 <= start <= stretch.size - block_size) { return 0 }
  quotes_in(stretch[start..start + block_size]).count_ones()
}

proof fn bounds_the_quotes(block: [u8]) {
  require block.size == block_size

  spec possible = possible_quotes_in(block)
  claim quotes_in(block).count_ones() <= possible.count_ones()
  claim if possible == 0 { quotes_in(block) == 0 } else { possible.count_ones() > 0 }

  prove quotes_in(block) & possible == quotes_in(block)
}

// Whether the ends are those of the mask's bits below `limit`, in order.
spec fn lists_bits(ends: [u16], mask: u64, from: Int, limit: Int) -> Bool {
  rise(ends)
    and (every end in ends { from < end <= from + limit and has_bit(mask, end - from - 1) })
    and every k in 0..limit {
      if has_bit(mask, k) {
        any end in ends { end == from + 1 + k }
      }
    }
}

// Whether the mask's lowest bits are written as ends, and `left` has the rest.
spec fn is_written(ends: [u16], mask: u64, left: u64, from: Int) -> Bool {
  next = masks.first_set_bit(left)
  ends.size + left.count_ones() == mask.count_ones()
    and lists_bits(ends, mask, from, next)
    and every k in next..block_size { has_bit(left, k) == has_bit(mask, k) }
}

proof fn writes_next(ends: [u16], mask: u64, left: u64, from: Int) {
  require 0 <= from < max_span, is_written(ends, mask, left, from)
  claim (left == 0) == (ends.size == mask.count_ones())
  claim if left != 0 {
    is_written(
      ends + [u16(from + 1 + masks.first_set_bit(left))],
      mask,
      masks.clear_first_set_bit(left),
      from,
    )
  }

  one_bit_fewer(left)
  prove left == 0
    or masks.first_set_bit(left) < masks.first_set_bit(masks.clear_first_set_bit(left))
}

proof fn one_bit_fewer(mask: u64) {
  claim if mask != 0 {
    masks.clear_first_set_bit(mask).count_ones() == mask.count_ones() - 1
  } by bits
}

proof fn lists_join(scope: Scope, earlier: [u16], added: [u16], mask: u64, from: Int) {
  spec start = scope.base + from

  require scope.from <= start <= scope.text.size, scope.is_listed_to(earlier, start)
  require is_mask(scope.sort, mask, scope.text, start), lists_bits(added, mask, from, block_size)

  claim scope.is_listed_to(earlier + added, min(start + block_size, scope.text.size))
}
