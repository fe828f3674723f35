// A bit set that leaves out its empty words.
//
// Each lump has a set of imports. A page can have a great many lumps with a few imports each, where
// plain bit sets would be mostly zeros, or with thousands each, where lists would be too long.

// Bit n is set if the set has `64 * index + n`.
data Word { index: Size, bits: u64 }

// The words are in order and none is empty, so two sets of the same numbers are equal.
pub type SparseSet { words: List<Word> = [] }

pub fn SparseSet.of(numbers: [Size]) -> SparseSet {
  var set = SparseSet {}
  for number in numbers.sorted() {
    set.append(Word { index: number / 64, bits: u64(1 << (number % 64)) })
  }

  set
}

pub fn SparseSet.union(self, other: SparseSet) -> SparseSet {
  var both = SparseSet {}, done = 0
  for word in other.words {
    while @words.get(done) is some(earlier) and earlier.index <= word.index {
      both.append(earlier)
      done += 1
    }

    both.append(word)
  }

  both.words.extend(@words[done..])
  both
}

// The word mustn't come before the last.
fn SparseSet.append(edit self, word: Word) {
  if @words.last()?.index == word.index {
    @words[@words.size - 1].bits |= word.bits
  } else {
    @words.push(word)
  }
}

pub fn SparseSet.count(self) -> Size { @words.sum(word => word.bits.count_ones()) }

// The number that has this many smaller ones in the set.
pub fn SparseSet.get(self, position: Size) -> Size? {
  var to_skip = position
  for word in @words {
    if to_skip >= word.bits.count_ones() {
      to_skip -= word.bits.count_ones()
      continue
    }

    var bits = word.bits
    for _ in 0..to_skip { bits &= bits - 1 }
    return 64 * word.index + bits.trailing_zeros()
  }

  none
}
