type SmallNumber = Int where 0 <= it < 600

fn set_of(numbers: [SmallNumber]) -> GroupSet {
  var set = GroupSet.empty
  for number in numbers { set = set.union(GroupSet.of(number)) }
  set
}

fn GroupSet.list(self) -> List<Int> {
  List.filled_by(600, number => number).filter(number => @overlaps(GroupSet.of(number)))
}

test "a set agrees with a plain list" (added: List<SmallNumber>, removed: List<SmallNumber>) {
  left = set_of(added).without(set_of(removed))
  for number in 0..600 {
    expect left.overlaps(GroupSet.of(number)) == (added.has(number) and not removed.has(number))
  }

  expect set_of(added).overlaps(set_of(removed)) == added.any(number => removed.has(number))
  expect set_of(added).list() == Set.of(added).map(number => Int(number)).sorted()
  expect left.without(set_of(added)) is :empty
}

// The sets are dense enough to be remembered, and each round meets most of the last one's branches.
test "remembered unions agree with a plain set" (rounds: List<(SmallNumber, SmallNumber)>) {
  var unions = Unions(), expected = Set<Int>()
  var left = set_of([1, 65, 129, 193, 257, 321, 385])
  var right = set_of([2, 66, 130, 194, 258, 322, 386])
  expected.extend(left.list() + right.list())
  for (for_left, for_right) in rounds {
    left = unions.of(left, GroupSet.of(for_left))
    right = unions.of(right, GroupSet.of(for_right))
    expected.extend([Int(for_left), Int(for_right)])
    expect unions.of(left, right).list() == expected.keys().sorted()
  }
}
