// For proofs about a loop that visits each set bit of a mask.
import masks

// The positions of the set bits, in order, where the lowest bit stands for `base`.
pub spec fn places(mask: u64, base: Int) -> [Int] {
  decreases mask
  claim result.size == mask.count_ones() by { clearing_takes_one(mask) }
  claim every place in result { base <= place < base + 64 and has_bit(mask, place - base) }

  if mask == 0 { return [] }
  [base + masks.first_set_bit(mask)] + places(masks.clear_first_set_bit(mask), base)
}

// If the bits from `from` on say which positions pass a test, those are the places.
pub proof fn are_those_that(mask: u64, base: Int, from: Int, test: fn(Int) -> Bool) {
  require 0 <= from <= 64
  require every k in 0..64 { has_bit(mask, k) == (k >= from and test(base + k)) }
  decreases 64 - from
  claim places(mask, base) == range_list(base + from, base + 64).filter(test)

  if from < 64 {
    rest = if has_bit(mask, from) { masks.clear_first_set_bit(mask) } else { mask }
    are_those_that(rest, base, from + 1, test)
    range_list_join(base + from, base + from + 1, base + 64)
  }
}

pub proof fn shift(mask: u64, base: Int) {
  decreases mask
  claim every i in 0..mask.count_ones() { places(mask, base)[i] == base + places(mask, 0)[i] }

  if mask != 0 { shift(masks.clear_first_set_bit(mask), base) }
}

proof fn clearing_takes_one(mask: u64) {
  claim if mask != 0 {
    masks.clear_first_set_bit(mask).count_ones() == mask.count_ones() - 1
  } by bits
}
