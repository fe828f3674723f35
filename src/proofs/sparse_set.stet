// The facts about bits that a SparseSet relies on.
part of sparse_set

spec fn has_bit(bits: u64, position: Int) -> Bool {
  0 <= position < 64 and ((bits >> position) & 1) == 1
}

spec fn is_union(set: SparseSet, some_words: [Word], more_words: [Word]) -> Bool {
  every number: Size {
    set.has(number)
      == (some_words.any(word => word.has(number)) or more_words.any(word => word.has(number)))
  }
}

spec fn Word.members(self) -> [Int] {
  claim result.size == @bits.count_ones()
  claim every number: Size { result.has(number) == @has(number) }

  set_bits(@bits).map(position => 64 * @index + position)
}

// The positions of the bits that are set, lowest first.
spec fn set_bits(bits: u64) -> [Int] {
  claim result.size == bits.count_ones()
  claim every position in result { 0 <= position < 64 }
  claim every position in 0..64 { result.has(position) == has_bit(bits, position) }
  decreases bits

  if bits == 0 { return [] }
  proof lowest_bit_goes(bits)
  [Int(bits.trailing_zeros())] + set_bits(bits & u64(bits - 1))
}

proof fn lowest_bit_goes(bits: u64) {
  require bits > 0
  claim (bits & u64(bits - 1)).count_ones() == bits.count_ones() - 1
  claim every position in 0..64 {
    has_bit(bits, position)
      == (position == bits.trailing_zeros() or has_bit(bits & u64(bits - 1), position))
  }
}
