type SmallNumber = Int where 0 <= it < 600

fn set_of(numbers: [SmallNumber]) -> NumberSet {
  var set = NumberSet.empty
  for number in numbers { set = set.union(NumberSet.of(number)) }
  set
}

test "a set agrees with a plain list" (added: List<SmallNumber>, removed: List<SmallNumber>) {
  left = set_of(added).without(set_of(removed))
  for number in 0..600 {
    expect left.overlaps(NumberSet.of(number)) == (added.has(number) and not removed.has(number))
  }

  expect set_of(added).overlaps(set_of(removed)) == added.any(number => removed.has(number))
  expect set_of(added).list() == Set.of(added).map(number => Int(number)).sorted()
  expect left.without(set_of(added)) is :empty
}
