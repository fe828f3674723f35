// A bit set that leaves out its empty words.
//
// Each lump has a set of imports. A page can have a great many lumps with a few imports each, where
// plain bit sets would be mostly zeros, or with thousands each, where lists would be too long.
part proofs/sparse_set

// Bit n is set if the set has `64 * index + n`.
data Word { index: Size, bits: u64 }

// The words are in order and none is empty, so two sets of the same numbers are equal.
pub type SparseSet { words: List<Word> = [] }

pub spec fn SparseSet.has(self, number: Int) -> Bool {
  any word in @words { word.has(number) }
}

spec fn Word.has(self, number: Int) -> Bool {
  64 * @index <= number < 64 * @index + 64 and has_bit(@bits, number - 64 * @index)
}

pub fn SparseSet.of(numbers: [Size]) -> SparseSet {
  claim every number: Size { result.has(number) == numbers.has(number) }

  var set = SparseSet {}
  sorted = numbers.sorted()
  for at, number in sorted {
    invariant every other: Size { set.has(other) == sorted[..at].has(other) }

    set.append(Word { index: number / 64, bits: u64(1 << (number % 64)) })
  }

  set
}

pub fn SparseSet.union(self, other: SparseSet) -> SparseSet {
  claim every number: Size { result.has(number) == (@has(number) or other.has(number)) }

  var both = SparseSet {}, done = 0
  for at, word in other.words {
    while @words.get(done) is some(earlier) and earlier.index <= word.index {
      invariant 0 <= done <= @words.size and is_union(both, @words[..done], other.words[..at])

      both.append(earlier)
      done += 1
    }

    both.append(word)
  }

  both.words.extend(@words[done..])
  both
}

// The word mustn't come before the last.
fn SparseSet.append(edit self, word: Word) {
  claim every number: Size { @has(number) == ((old self).has(number) or word.has(number)) }

  if @words.last()?.index == word.index {
    @words[@words.size - 1].bits |= word.bits
  } else {
    @words.push(word)
  }
}

pub fn SparseSet.is_empty(self) -> Bool {
  claim if result {
    every number: Size { not @has(number) }
  }

  @words.is_empty()
}

// The set's numbers, as `get` counts through them.
pub spec fn SparseSet.members(self) -> [Int] {
  claim every number: Size { result.has(number) == @has(number) }

  @words.flat_map(word => word.members())
}

pub fn SparseSet.count(self) -> Size {
  claim result == @members().size

  @words.sum(word => word.bits.count_ones())
}

// The number that has this many smaller ones in the set.
pub fn SparseSet.get(self, position: Size) -> Size? {
  claim (result is not none) == (position < @members().size)
  claim if result is some(number) { number == @members()[position] }

  var to_skip = position
  for at, word in @words {
    invariant to_skip == position - @words[..at].flat_map(earlier => earlier.members()).size

    if to_skip >= word.bits.count_ones() {
      to_skip -= word.bits.count_ones()
      continue
    }

    var bits = word.bits
    for skipped in 0..to_skip {
      invariant set_bits(bits) == set_bits(word.bits)[skipped..]

      bits &= bits - 1
    }

    prove @words == @words[..at] + [word] + @words[at + 1..]
    prove @members()
      == @words[..at].flat_map(other => other.members())
        + word.members()
        + @words[at + 1..].flat_map(other => other.members())
    return 64 * word.index + bits.trailing_zeros()
  }

  none
}
