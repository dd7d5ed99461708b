import smtlib { Builder }

test "another builder's term isn't mistaken for one of ours" {
  var ours = Builder(), theirs = Builder()
  y = theirs.variable("y", :int)
  expect ours.negate(y) fails :foreign_term
  _ = ours.variable("x", :int)
  expect ours.negate(y) fails :foreign_term
}

test "a copy of a builder shares the terms from before it was copied" {
  var original = Builder()
  x = original.variable("x", :int)
  var fork = copy original
  negated = fork.negate(x)
  _ = original.abs(x)
  expect original.sort_of(negated) fails :foreign_term
}

test "another builder's term is refused wherever a call takes a term" {
  var ours = Builder(), theirs = Builder()
  p = ours.variable("p", :bool)

  // The first of these has the same id as p, and the second has an id that we haven't reached.
  (q, r) = (theirs.variable("q", :bool), theirs.variable("r", :bool))
  foreign = each(q, r)
  expect ours.sort_of(foreign) fails :foreign_term
  expect ours.assert(foreign) fails :foreign_term
  expect ours.forall([foreign], p) fails :foreign_term
  expect ours.exists([p, foreign], p) fails :foreign_term
  expect ours.forall([p], foreign) fails :foreign_term
  expect ours.exists([], foreign) fails :foreign_term
  expect ours.and([foreign]) fails :foreign_term
  expect ours.distinct([foreign]) fails :foreign_term
  expect ours.ite(p, p, foreign) fails :foreign_term
}

test "another builder's variable isn't mistaken for ours of the same name and another sort" {
  var ours = Builder(), theirs = Builder()
  _ = ours.variable("x", :array(:int, :int))
  x = theirs.variable("x", each(:int, :array(:bool, :int), :array(:int, :bool)))
  expect ours.sort_of(x) fails :foreign_term
}
