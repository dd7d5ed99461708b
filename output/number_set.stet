// An immutable set of small numbers, which shares memory with the sets that it was made from.
//
// Every term has a set of variables, and it's often an operand's set with a few more. With flat
// sets, a long chain of terms would take quadratic memory.

import splitmix

// A binary tree with 64 numbers in each branch. The root has block 0, which is 0 to 63, and the
// later blocks go to its two sides in turn.
pub type NumberSet = empty | branch(Frozen<Branch>)
pub type Branch { hash: u64, bits: u64, odd: NumberSet, even: NumberSet }

// A number of any size. A set's type doesn't limit its depth, so a claim about every Int wouldn't
// cover all that it could hold.
pub spec data Number { value: Int }

pub spec fn NumberSet.has(self, number: Number) -> Bool {
  claim if result { number.value >= 0 }

  :branch(root) = self else return false
  if number.value < 64 { return has_bit(root.bits, number.value) }
  if number.value / 64 % 2 == 1 {
    root.odd.has(below(number))
  } else {
    root.even.has(below(number))
  }
}

pub spec fn NumberSet.is_just(self, number: Number) -> Bool {
  @has(number) and every other: Number { other == number or not @has(other) }
}

spec fn has_bit(bits: u64, bit: Int) -> Bool { 0 <= bit < 64 and ((bits >> bit) & 1) == 1 }

// What a number of a branch is called in the side that holds it.
spec fn below(number: Number) -> Number {
  Number { value: (number.value / 64 - 1) / 2 * 64 + number.value % 64 }
}

// The opposite, where `side` is 1 for the odd side and 2 for the even one.
spec fn above(number: Number, side: Int) -> Number {
  Number { value: (number.value / 64 * 2 + side) * 64 + number.value % 64 }
}

pub fn NumberSet.of(number: Size) -> NumberSet {
  claim every other: Number { result.has(other) == (other.value == number) }

  with_block(number / 64, u64(1) << (number % 64))
}

// allow(deep-input): each call halves the block, so there are at most 57.
fn with_block(block: Size, bits: u64) -> NumberSet {
  claim terminates
  claim every number: Number {
    result.has(number)
      == (number.value >= 0 and number.value / 64 == block and has_bit(bits, number.value % 64))
  }

  if block == 0 { return join(bits, :empty, :empty) }

  // An importer proves this function again, and its search needs this step.
  prove every number: Number {
    if number.value >= 64 {
      below(number).value >= 0
        and below(number).value / 64 == (number.value / 64 - 1) / 2
        and below(number).value % 64 == number.value % 64
    }
  }

  side = with_block((block - 1) / 2, bits)
  if block % 2 == 1 { join(0, side, :empty) } else { join(0, :empty, side) }
}

pub fn NumberSet.union(self, other: NumberSet) -> NumberSet {
  claim every number: Number { result.has(number) == (@has(number) or other.has(number)) }

  var unions = Unions()
  unions.of(self, other)
}

// Remembers the unions of large branches, by their hashes. When two sets each gain a few numbers,
// their new union then shares most of its memory with the old one.
pub type Unions { known: Map<(u64, u64), Union>, results: Map<u64, NumberSet> }
  claim every _, entry in @known { is_union(entry.both, entry.left, entry.right) }

data Union { left: NumberSet, right: NumberSet, both: NumberSet }

spec fn is_union(both: NumberSet, left: NumberSet, right: NumberSet) -> Bool {
  every number: Number { both.has(number) == (left.has(number) or right.has(number)) }
}

pub fn Unions.new() -> Unions { Unions { known: Map(), results: Map() } }

pub fn Unions.of(edit self, left: NumberSet, right: NumberSet) -> NumberSet {
  claim every number: Number {
    result.has(number) == (left.has(number) or right.has(number))
  }

  :branch(a) = left else return right
  :branch(b) = right else return left
  if a == b { return left }  // Related sets have most branches in common, so keep sharing those.

  // Work that only goes down one side is cheaper to repeat than to remember.
  is_large = a.has_both_sides() and b.has_both_sides()
  key = (a.hash, b.hash)
  if is_large and @known.get(key) is some(entry) and entry.left == left and entry.right == right {
    return entry.both
  }

  both = @share(join(a.bits | b.bits, @of(a.odd, b.odd), @of(a.even, b.even)))
  if is_large { @known[key] = Union { left, right, both } }
  both
}

// Returns the first copy that was made of a large set. `==` is instant on a branch and itself, but
// has to read all of two copies.
fn Unions.share(edit self, take set: NumberSet) -> NumberSet {
  claim result == old set

  :branch(root) = set else return set
  if not root.has_both_sides() { return set }
  first = @results.get_or_insert(root.hash, set)
  if first == set { first } else { set }
}

fn Branch.has_both_sides(self) -> Bool { @odd is not :empty and @even is not :empty }

pub fn NumberSet.without(self, other: NumberSet) -> NumberSet {
  claim every number: Number {
    result.has(number) == (@has(number) and not other.has(number))
  }

  :branch(a) = self else return :empty
  :branch(b) = other else return self
  if a == b { return :empty }

  // A branch that loses nothing is kept, so that it's quick to compare with the one that it was.
  (odd, even) = (a.odd.without(b.odd), a.even.without(b.even))
  if (a.bits & b.bits) == 0 and odd == a.odd and even == a.even { return self }
  join(a.bits & ~b.bits, odd, even)
}

pub spec fn NumberSet.meets(self, other: NumberSet) -> Bool {
  any number: Number { @has(number) and other.has(number) }
}

pub fn NumberSet.overlaps(self, other: NumberSet) -> Bool {
  claim result == @meets(other)

  :branch(a) = self else return false
  :branch(b) = other else return false
  prove every bit in 0..64 {
    if has_bit(a.bits & b.bits, bit) {
      @has(Number { value: bit }) and other.has(Number { value: bit })
    }
  }

  prove every number: Number {
    if a.odd.has(number) and b.odd.has(number) {
      @has(above(number, 1)) and other.has(above(number, 1))
    }
  }

  prove every number: Number {
    if a.even.has(number) and b.even.has(number) {
      @has(above(number, 2)) and other.has(above(number, 2))
    }
  }

  (a.bits & b.bits) != 0 or a.odd.overlaps(b.odd) or a.even.overlaps(b.even)
}

// A set with no numbers is always `:empty`, so that a caller can match on that.
fn join(bits: u64, take odd: NumberSet, take even: NumberSet) -> NumberSet {
  // With this, a proof about a caller needn't look into the hash.
  claim every number: Number {
    result.has(number)
      == if number.value < 64 {
        has_bit(bits, number.value)
      } else if number.value / 64 % 2 == 1 {
        (old odd).has(below(number))
      } else {
        (old even).has(below(number))
      }
  }

  if bits == 0 and odd is :empty and even is :empty { return :empty }
  hash = splitmix.mix(splitmix.mix(splitmix.mix(bits) +% odd.hash()) +% even.hash())
  :branch(Frozen.of(Branch { hash, bits, odd, even }))
}

// Only speed depends on this, since sets with the same hash are still compared.
fn NumberSet.hash(self) -> u64 {
  if self is :branch(root) { root.hash } else { 1 }
}
