// An immutable set of small numbers, which shares memory with the sets that it was made from.
//
// Every term has a set of variables, and it's often an operand's set with a few more. With flat
// sets, a long chain of terms would take quadratic memory.

// A binary tree with 64 numbers in each branch. The root has block 0, which is 0 to 63, and the
// later blocks go to its two sides in turn.
pub type NumberSet = empty | branch(Frozen<Branch>)
pub type Branch { bits: u64, odd: NumberSet, even: NumberSet }

// Whether the set has the number `64 * block + bit`.
pub spec fn NumberSet.has(self, block: Int, bit: Int) -> Bool {
  :branch(root) = self else return false
  if block <= 0 { return 0 <= bit < 64 and ((root.bits >> bit) & 1) == 1 }
  if block % 2 == 1 {
    root.odd.has((block - 1) / 2, bit)
  } else {
    root.even.has((block - 1) / 2, bit)
  }
}

pub fn NumberSet.of(number: Size) -> NumberSet { with_block(number / 64, u64(1) << (number % 64)) }

// allow(deep-input): each call halves the block, so there are at most 57.
fn with_block(block: Size, bits: u64) -> NumberSet {
  claim terminates

  if block == 0 { return join(bits, :empty, :empty) }
  side = with_block((block - 1) / 2, bits)
  if block % 2 == 1 { join(0, side, :empty) } else { join(0, :empty, side) }
}

pub fn NumberSet.union(self, other: NumberSet) -> NumberSet {
  claim every block: Int {
    every bit in 0..64 {
      result.has(block, bit) == (@has(block, bit) or other.has(block, bit))
    }
  }

  :branch(a) = self else return other
  :branch(b) = other else return self
  if a == b { return self }  // Related sets have most branches in common, so keep sharing those.
  join(a.bits | b.bits, a.odd.union(b.odd), a.even.union(b.even))
}

pub fn NumberSet.without(self, other: NumberSet) -> NumberSet {
  claim every block: Int {
    every bit in 0..64 {
      result.has(block, bit) == (@has(block, bit) and not other.has(block, bit))
    }
  }

  :branch(a) = self else return :empty
  :branch(b) = other else return self
  join(a.bits & ~b.bits, a.odd.without(b.odd), a.even.without(b.even))
}

pub fn NumberSet.overlaps(self, other: NumberSet) -> Bool {
  claim every block: Int {
    every bit in 0..64 {
      if @has(block, bit) and other.has(block, bit) { result }
    }
  }

  :branch(a) = self else return false
  :branch(b) = other else return false
  (a.bits & b.bits) != 0 or a.odd.overlaps(b.odd) or a.even.overlaps(b.even)
}

// Returns the numbers in increasing order.
pub fn NumberSet.list(self) -> List<Int> {
  var numbers = List<Int>()
  @collect(0, 1, edit numbers)
  numbers.sorted()
}

// The blocks under this branch are `block`, `block + stride`, and so on.
fn NumberSet.collect(self, block: Int, stride: Int, edit numbers: List<Int>) {
  :branch(root) = self else return
  for bit in 0..64 {
    if ((root.bits >> bit) & 1) == 1 { numbers.push(64 * block + bit) }
  }

  root.odd.collect(block + stride, 2 * stride, edit numbers)
  root.even.collect(block + 2 * stride, 2 * stride, edit numbers)
}

// A set with no numbers is always `:empty`, so that a caller can match on that.
fn join(bits: u64, take odd: NumberSet, take even: NumberSet) -> NumberSet {
  if bits == 0 and odd is :empty and even is :empty { return :empty }
  :branch(Frozen.of(Branch { bits, odd, even }))
}
