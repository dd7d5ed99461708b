import smtlib { Builder, Sort, Term }

test "another builder's term isn't mistaken for one of ours" {
  var ours = Builder(), theirs = Builder()
  y = theirs.variable("y", :int)
  expect ours.negate(y) fails :foreign_term
  _ = ours.variable("x", :int)
  expect ours.negate(y) fails :foreign_term
}

test "a copy of a builder shares the terms from before it was copied" {
  var original = Builder()
  x = original.variable("x", :int)
  var fork = copy original
  negated = fork.negate(x)
  _ = original.abs(x)
  expect original.sort_of(negated) fails :foreign_term
}

test "another builder's term is refused wherever a call takes a term" {
  var ours = Builder(), theirs = Builder()
  p = ours.variable("p", :bool)

  // The first of these has the same id as p, and the second has an id that we haven't reached.
  (q, r) = (theirs.variable("q", :bool), theirs.variable("r", :bool))
  foreign = each(q, r)
  expect ours.sort_of(foreign) fails :foreign_term
  expect ours.assert(foreign) fails :foreign_term
  expect ours.forall([foreign], p) fails :foreign_term
  expect ours.exists([p, foreign], p) fails :foreign_term
  expect ours.forall([p], foreign) fails :foreign_term
  expect ours.exists([], foreign) fails :foreign_term
  expect ours.forall([p], p, [[foreign]]) fails :foreign_term
  expect ours.and([foreign]) fails :foreign_term
  expect ours.distinct([foreign]) fails :foreign_term
  expect ours.ite(p, p, foreign) fails :foreign_term
  ours.check_sat()
  expect ours.get_value([p, foreign]) fails :foreign_term
}

test "another builder's variable isn't mistaken for ours of the same name and another sort" {
  var ours = Builder(), theirs = Builder()
  _ = ours.variable("x", :array(:int, :int))
  x = theirs.variable(
    "x",
    each(:int, :array(:bool, :int), :array(:int, :bool), :array(:int, :declared("Int"))),
  )
  expect ours.sort_of(x) fails :foreign_term
}

// Builds a term in a copy of the builder, so that every such term gets the same id.
fn in_fork(original: Builder, build: fn(edit Builder) -> Term fails smtlib.Problem) -> Term {
  var fork = copy original
  build(edit fork)
}

test "0 + x in one builder isn't mistaken for 1 * x in another" {
  var ours = Builder()
  (zero, one, x) = (ours.int(0), ours.int(1), ours.variable("x", :int))
  sum = in_fork(ours, (edit fork) => fork.add([zero, x]))
  _ = ours.multiply([one, x])
  expect ours.sort_of(sum) fails :foreign_term
}

test "a + b + c * d in one builder isn't mistaken for c * d * (a + b) in another" {
  var ours = Builder()
  (a, b) = (ours.variable("a", :int), ours.variable("b", :int))
  (c, d) = (ours.variable("c", :int), ours.variable("d", :int))
  (sum, product) = (ours.add([a, b]), ours.multiply([c, d]))
  theirs = in_fork(ours, (edit fork) => fork.add([a, b, product]))
  _ = ours.multiply([c, d, sum])
  expect ours.sort_of(theirs) fails :foreign_term
}

test "terms with one id have different handles if they differ in any part" {
  var smt = Builder(), terms = List<Term>()
  variables = List.filled_by(10, number => smt.variable("x{number}", :int))
  operands = variables + List.filled_by(10, number => smt.int(number))
  bodies = [smt.variable("p", :bool), smt.variable("q", :bool)]

  for value in [false, true] { terms.push(in_fork(smt, (edit fork) => fork.bool(value))) }
  for value in [-10, 10, 11] { terms.push(in_fork(smt, (edit fork) => fork.int(value))) }
  for a in operands {
    terms.push(in_fork(smt, (edit fork) => fork.negate(a)))
    for b in operands {
      terms.push(in_fork(smt, (edit fork) => fork.add([a, b])))
      terms.push(in_fork(smt, (edit fork) => fork.multiply([a, b])))
      terms.push(in_fork(smt, (edit fork) => fork.subtract(a, b)))
      terms.push(in_fork(smt, (edit fork) => fork.less(a, b)))
      terms.push(in_fork(smt, (edit fork) => fork.greater(a, b)))
    }
  }

  for variable in variables {
    for body in bodies {
      terms.push(in_fork(smt, (edit fork) => fork.forall([variable], body)))
      terms.push(in_fork(smt, (edit fork) => fork.exists([variable], body)))
      terms.push(in_fork(smt, (edit fork) => fork.exists([bodies[0], variable], body)))
    }
  }

  expect Set.of(terms).size == terms.size
}

test "another builder's function is refused, unless we have the same one at the same position" {
  var ours = Builder(), theirs = Builder()
  f = theirs.function("f", [:int], :int)
  i = ours.variable("i", :int)
  expect ours.apply(f, [i]) fails :foreign_function

  (name, argument, sort) = (each("f", "g"), each(Sort.int, :declared("Int")), each(Sort.int, :bool))
  _ = ours.function(name, [argument], sort)
  if name == "f" and argument == :int and sort == :int {
    expect ours.apply(f, [i]) succeeds
    expect ours.apply(f, [theirs.variable("j", :int)]) fails :foreign_term
  } else {
    expect ours.apply(f, [i]) fails :foreign_function
  }
}

test "g(i) in one builder isn't mistaken for f(i) in another" {
  var ours = Builder()
  i = ours.variable("i", :int)
  theirs = in_fork(ours, (edit fork) => fork.apply(fork.function("g", [:int], :int), [i]))
  _ = ours.apply(ours.function("f", [:int], :int), [i])
  expect ours.sort_of(theirs) fails :foreign_term
}

test "quantifiers with one id have different handles if their patterns differ" {
  var smt = Builder()
  i = smt.variable("i", :int)
  a = smt.apply(smt.function("p", [:int], :bool), [i])
  b = smt.apply(smt.function("q", [:int], :bool), [i])
  choices: List<List<List<Term>>> = [
    [],
    [[a]],
    [[b]],
    [[a, b]],
    [[b, a]],
    [[a], [b]],
    [[a, a], [b]],
    [[a], [a, b]],
  ]
  terms = choices.map(patterns => in_fork(smt, (edit fork) => fork.forall([i], a, patterns)))
  expect Set.of(terms).size == choices.size
}
