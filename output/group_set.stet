// An immutable set of groups, which shares memory with the sets that it was made from. A *group* is
// the variables that just the same quantifiers bind, and dependencies.stet gives each a number.
//
// Every term has a set of groups, and it's often an operand's set with a few more. With flat sets,
// a long chain of terms would take quadratic memory.

import splitmix

// A binary tree with 64 groups in each branch. The root has block 0, which is groups 0 to 63, and
// the later blocks go to its two sides in turn.
pub type GroupSet = empty | branch(Frozen<Branch>)
pub type Branch { hash: u64, bits: u64, odd: GroupSet, even: GroupSet }

// A group, whose number may be of any size. A set's type doesn't limit its depth, so a claim about
// every Int wouldn't cover all that it could hold.
pub spec data Group { number: Int }

pub spec fn GroupSet.has(self, group: Group) -> Bool {
  claim if result { group.number >= 0 }

  :branch(root) = self else return false
  if group.number < 64 { return has_bit(root.bits, group.number) }
  if group.number / 64 % 2 == 1 { root.odd.has(below(group)) } else { root.even.has(below(group)) }
}

pub spec fn GroupSet.is_just(self, group: Group) -> Bool {
  @has(group) and every other: Group { other == group or not @has(other) }
}

spec fn has_bit(bits: u64, bit: Int) -> Bool { 0 <= bit < 64 and ((bits >> bit) & 1) == 1 }

// What a group of a branch is called in the side that holds it.
spec fn below(group: Group) -> Group {
  Group { number: (group.number / 64 - 1) / 2 * 64 + group.number % 64 }
}

// The opposite, where `side` is 1 for the odd side and 2 for the even one.
spec fn above(group: Group, side: Int) -> Group {
  Group { number: (group.number / 64 * 2 + side) * 64 + group.number % 64 }
}

pub fn GroupSet.of(number: Size) -> GroupSet {
  claim every group: Group { result.has(group) == (group.number == number) }

  with_block(number / 64, u64(1) << (number % 64))
}

// allow(deep-input): each call halves the block, so there are at most 57.
fn with_block(block: Size, bits: u64) -> GroupSet {
  claim terminates
  claim every group: Group {
    result.has(group)
      == (group.number >= 0 and group.number / 64 == block and has_bit(bits, group.number % 64))
  }

  if block == 0 { return join(bits, :empty, :empty) }

  // An importer proves this function again, and its search needs this step.
  prove every group: Group {
    if group.number >= 64 {
      below(group).number >= 0
        and below(group).number / 64 == (group.number / 64 - 1) / 2
        and below(group).number % 64 == group.number % 64
    }
  }

  side = with_block((block - 1) / 2, bits)
  if block % 2 == 1 { join(0, side, :empty) } else { join(0, :empty, side) }
}

pub fn GroupSet.union(self, other: GroupSet) -> GroupSet {
  claim every group: Group { result.has(group) == (@has(group) or other.has(group)) }

  var unions = Unions()
  unions.of(self, other)
}

// Remembers the unions of large branches, by their hashes. When two sets each gain a few groups,
// their new union then shares most of its memory with the old one.
pub type Unions { known: Map<(u64, u64), Union>, results: Map<u64, GroupSet> }
  claim every _, entry in @known { is_union(entry.both, entry.left, entry.right) }

data Union { left: GroupSet, right: GroupSet, both: GroupSet }

spec fn is_union(both: GroupSet, left: GroupSet, right: GroupSet) -> Bool {
  every group: Group { both.has(group) == (left.has(group) or right.has(group)) }
}

pub fn Unions.new() -> Unions { Unions { known: Map(), results: Map() } }

pub fn Unions.of(edit self, left: GroupSet, right: GroupSet) -> GroupSet {
  claim every group: Group { result.has(group) == (left.has(group) or right.has(group)) }

  :branch(a) = left else return right
  :branch(b) = right else return left
  if a == b { return left }  // Related sets have most branches in common, so keep sharing those.

  // Work that only goes down one side is cheaper to repeat than to remember.
  is_large = a.has_both_sides() and b.has_both_sides()
  key = (a.hash, b.hash)
  if is_large and @known.get(key) is some(entry) and entry.left == left and entry.right == right {
    return entry.both
  }

  both = @share(join(a.bits | b.bits, @of(a.odd, b.odd), @of(a.even, b.even)))
  if is_large { @known[key] = Union { left, right, both } }
  both
}

// Returns the first copy that was made of a large set. `==` is instant on a branch and itself, but
// has to read all of two copies.
fn Unions.share(edit self, take set: GroupSet) -> GroupSet {
  claim result == old set

  :branch(root) = set else return set
  if not root.has_both_sides() { return set }
  first = @results.get_or_insert(root.hash, set)
  if first == set { first } else { set }
}

fn Branch.has_both_sides(self) -> Bool { @odd is not :empty and @even is not :empty }

pub fn GroupSet.without(self, other: GroupSet) -> GroupSet {
  claim every group: Group { result.has(group) == (@has(group) and not other.has(group)) }

  :branch(a) = self else return :empty
  :branch(b) = other else return self
  if a == b { return :empty }

  // A branch that loses nothing is kept, so that it's quick to compare with the one that it was.
  (odd, even) = (a.odd.without(b.odd), a.even.without(b.even))
  if (a.bits & b.bits) == 0 and odd == a.odd and even == a.even { return self }
  join(a.bits & ~b.bits, odd, even)
}

pub spec fn GroupSet.meets(self, other: GroupSet) -> Bool {
  any group: Group { @has(group) and other.has(group) }
}

pub fn GroupSet.overlaps(self, other: GroupSet) -> Bool {
  claim result == @meets(other)

  :branch(a) = self else return false
  :branch(b) = other else return false
  prove every bit in 0..64 {
    if has_bit(a.bits & b.bits, bit) {
      @has(Group { number: bit }) and other.has(Group { number: bit })
    }
  }

  prove every group: Group {
    if a.odd.has(group) and b.odd.has(group) {
      @has(above(group, 1)) and other.has(above(group, 1))
    }
  }

  prove every group: Group {
    if a.even.has(group) and b.even.has(group) {
      @has(above(group, 2)) and other.has(above(group, 2))
    }
  }

  (a.bits & b.bits) != 0 or a.odd.overlaps(b.odd) or a.even.overlaps(b.even)
}

// A set with no groups is always `:empty`, so that a caller can match on that.
fn join(bits: u64, take odd: GroupSet, take even: GroupSet) -> GroupSet {
  // With this, a proof about a caller needn't look into the hash.
  claim every group: Group {
    result.has(group)
      == if group.number < 64 {
        has_bit(bits, group.number)
      } else if group.number / 64 % 2 == 1 {
        (old odd).has(below(group))
      } else {
        (old even).has(below(group))
      }
  }

  if bits == 0 and odd is :empty and even is :empty { return :empty }
  hash = splitmix.mix(splitmix.mix(splitmix.mix(bits) +% odd.hash()) +% even.hash())
  :branch(Frozen.of(Branch { hash, bits, odd, even }))
}

// Only speed depends on this, since sets with the same hash are still compared.
fn GroupSet.hash(self) -> u64 {
  if self is :branch(root) { root.hash } else { 1 }
}
