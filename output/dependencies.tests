test "a term depends on the quantified variables that it doesn't bind itself" {
  var graph = Graph()
  p = graph.intern(:variable("p"), :bool)
  q = graph.intern(:variable("q"), :bool)
  never_bound = graph.intern(:variable("r"), :bool)
  body = graph.intern(:application(:operator(:conjunction), [p, q, never_bound]), :bool)
  inner = graph.intern(:quantified(:exists, [q], body, []), :bool)
  outer = graph.intern(:quantified(:forall, [p], inner, []), :bool)

  free = Dependencies(graph, [outer]).free
  expect free[body].overlaps(free[p]) and free[body].overlaps(free[q])
  expect free[inner].overlaps(free[p]) and not free[inner].overlaps(free[q])
  expect free[outer] is :empty and free[never_bound] is :empty
}

test "a quantifier that isn't in the script makes no term depend on its variable" {
  var graph = Graph()
  p = graph.intern(:variable("p"), :bool)
  negated = graph.intern(:application(:operator(:negation), [p]), :bool)
  _ = graph.intern(:quantified(:exists, [p], negated, []), :bool)
  expect Dependencies(graph, [negated]).free[negated] is :empty
}

test "variables are in one group just when the same quantifiers bind them" {
  var graph = Graph()
  [p, q, r] = ["p", "q", "r"].map(name => graph.intern(:variable(name), :bool)) else panic("three")
  inner = graph.intern(:quantified(:exists, [r], p, []), :bool)
  outer = graph.intern(:quantified(:forall, [p, q, r], inner, []), :bool)
  _ = graph.intern(:quantified(:exists, [q], q, []), :bool)

  free = Dependencies(graph, [outer]).free
  expect free[p] == free[q] and not free[p].overlaps(free[r])
}
