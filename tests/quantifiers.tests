import smtlib { Builder }

import ./reader

test "a shared term is bound just inside the innermost quantifier that it depends on" {
  var smt = Builder()
  (n, i, j) = (smt.variable("n", :int), smt.variable("i", :int), smt.variable("j", :int))
  parts = [smt.abs(n), smt.abs(i), smt.subtract(i, j)]
  smt.assert(smt.forall([i], smt.exists([j], smt.less(smt.add(parts), smt.multiply(parts)))))
  expect smt.script().text.lines() == [
    "(set-logic ALL)",
    "(declare-fun n_1 () Int)",
    "(define-fun $1 () Int (abs n_1))",
    "(assert (forall ((i_2 Int)) (let (($2 (abs i_2))) (exists ((j_3 Int)) "
      + "(let (($3 (- i_2 j_3))) (< (+ $1 $2 $3) (* $1 $2 $3)))))))",
  ]
}

test "the name of a term with a free variable isn't used where that variable is bound" {
  var smt = Builder()
  x = smt.variable("x", :int)
  positive = smt.greater(x, smt.int(0))
  smt.assert(smt.ite(positive, smt.forall([x], positive), positive))
  expect smt.script().text.lines() == [
    "(set-logic ALL)",
    "(declare-fun x_1 () Int)",
    "(define-fun $1 () Bool (> x_1 0))",
    "(assert (ite $1 (forall ((x_1 Int)) (> x_1 0)) $1))",
  ]
}

test "a quantifier takes variables and a Boolean body" {
  var smt = Builder()
  x = smt.variable("x", :int)
  zero = smt.equal(x, smt.int(0))
  expect smt.forall([x], x) fails :wrong_sorts("forall", [:int])
  expect smt.exists([smt.abs(x)], zero) fails :not_a_variable
  expect smt.forall([], zero) == zero
  expect smt.exists([x, x], zero) == smt.exists([x], zero)
}

test "nested quantifiers that two binders share become a function of the bound variable" {
  var smt = Builder()
  (i, j, k) = (smt.variable("i", :int), smt.variable("j", :int), smt.variable("k", :int))
  nested = smt.forall([j], smt.exists([k], smt.distinct([i, j, k])))
  smt.assert(smt.forall([i], nested))
  smt.assert(smt.exists([i], nested))
  expect smt.script().text.lines() == [
    "(set-logic ALL)",
    "(define-fun $1 ((i_1 Int)) Bool "
      + "(forall ((j_2 Int)) (exists ((k_3 Int)) (distinct i_1 j_2 k_3))))",
    "(assert (forall ((i_1 Int)) ($1 i_1)))",
    "(assert (exists ((i_1 Int)) ($1 i_1)))",
  ]
}

test "a function shares a term whose variable is only bound by some other quantifier" {
  var smt = Builder()
  (i, j, k) = (smt.variable("i", :int), smt.variable("j", :int), smt.variable("k", :int))
  n = smt.variable("n", :int)
  limit = smt.abs(n)
  nested = smt.forall([j], smt.exists([k], smt.distinct([i, j, k, limit])))
  smt.assert(smt.exists([n], smt.less(n, smt.int(0))))
  smt.assert(smt.greater(limit, smt.int(0)))
  smt.assert(smt.forall([i], nested))
  smt.assert(smt.exists([i], nested))
  expect smt.script().text.lines() == [
    "(set-logic ALL)",
    "(assert (exists ((n_1 Int)) (< n_1 0)))",
    "(declare-fun n_1 () Int)",
    "(define-fun $1 () Int (abs n_1))",
    "(assert (> $1 0))",
    "(define-fun $2 ((i_2 Int)) Bool "
      + "(forall ((j_3 Int)) (exists ((k_4 Int)) (distinct i_2 j_3 k_4 $1))))",
    "(assert (forall ((i_2 Int)) ($2 i_2)))",
    "(assert (exists ((i_2 Int)) ($2 i_2)))",
  ]
}

test "parameters are in the order that they were first bound, even by a discarded quantifier" {
  var smt = Builder()
  (a, b) = (smt.variable("a", :int), smt.variable("b", :int))
  (j, k) = (smt.variable("j", :int), smt.variable("k", :int))
  _ = smt.exists([b], smt.bool(true))
  nested = smt.forall([j], smt.exists([k], smt.distinct([a, b, j, k])))
  smt.assert(smt.xor(smt.forall([a, b], nested), smt.exists([a, b], nested)))
  expect smt.script().text.contains("(define-fun $1 ((b_1 Int) (a_2 Int)) Bool ")
}

test "a function may call another" {
  var smt = Builder()
  (a, b) = (smt.variable("a", :bool), smt.variable("b", :bool))
  (j, k) = (smt.variable("j", :bool), smt.variable("k", :bool))
  p = smt.forall([j], smt.exists([k], smt.or([a, b, j, k])))
  q = smt.xor(smt.forall([a], p), smt.exists([a], p))
  smt.assert(smt.xor(smt.forall([b], q), smt.exists([b], q)))
  expect smt.script().text.lines() == [
    "(set-logic ALL)",
    "(define-fun $1 ((a_1 Bool) (b_2 Bool)) Bool "
      + "(forall ((j_3 Bool)) (exists ((k_4 Bool)) (or a_1 b_2 j_3 k_4))))",
    "(define-fun $2 ((b_2 Bool)) Bool (forall ((a_1 Bool)) ($1 a_1 b_2)))",
    "(define-fun $3 ((b_2 Bool)) Bool (exists ((a_1 Bool)) ($1 a_1 b_2)))",
    "(assert (xor (forall ((b_2 Bool)) (xor ($2 b_2) ($3 b_2))) "
      + "(exists ((b_2 Bool)) (xor ($2 b_2) ($3 b_2)))))",
  ]
}

// Each level quantifies the one below it twice, and the lowest uses every variable.
fn doubling_tower(height: Size) -> smtlib.Script {
  var smt = Builder()
  variables = List.filled_by(height, level => smt.variable("x{level}", :int))
  var formula = smt.distinct(variables)
  for x in variables {
    formula = smt.xor(smt.forall([x], formula), smt.exists([x], formula))
  }

  smt.assert(formula)
  smt.script()
}

test "reuse under different binders doesn't grow exponentially" {
  height = each(50, 200)
  text = doubling_tower(height).text
  expect text.count("(forall") == height + 1 and text.count("(distinct") == 4

  // A level has two functions, which average height / 2 parameters. A parameter takes at most 33
  // bytes, in the definition and the two calls.
  expect text.size < 33 * height * height
}

test "a tower of shared quantifiers still expands to all of its copies" {
  expect reader.read_back(doubling_tower(6))[0].count("(distinct x0 x1 x2 x3 x4 x5)") == 64
}

test "each of 200 nested quantifiers gets the shared term that depends on it" {
  var smt = Builder()
  variables = List.filled_by(200, level => smt.variable("x{level + 1}", :int))
  parts = variables.map(x => smt.abs(x))
  var formula = smt.less(smt.add(parts), smt.multiply(parts))
  for x in reverse variables { formula = smt.forall([x], formula) }
  smt.assert(formula)
  text = smt.script().text
  for n in 1..=200 {
    expect text.contains("(forall ((x{n}_{n} Int)) (let ((${n} (abs x{n}_{n})))")
  }
}
