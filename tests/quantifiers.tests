import smtlib { Builder }

test "a shared term is bound just inside the innermost quantifier that it depends on" {
  var smt = Builder()
  (n, i, j) = (smt.variable("n", :int), smt.variable("i", :int), smt.variable("j", :int))
  parts = [smt.abs(n), smt.abs(i), smt.subtract(i, j)]
  smt.assert(smt.forall([i], smt.exists([j], smt.less(smt.add(parts), smt.multiply(parts)))))
  expect smt.script().text.lines() == [
    "(set-logic ALL)",
    "(declare-fun n_1 () Int)",
    "(define-fun $1 () Int (abs n_1))",
    "(assert (forall ((i_2 Int)) (let (($2 (abs i_2))) (exists ((j_3 Int)) "
      + "(let (($3 (- i_2 j_3))) (< (+ $1 $2 $3) (* $1 $2 $3)))))))",
  ]
}

test "the name of a term with a free variable isn't used where that variable is bound" {
  var smt = Builder()
  x = smt.variable("x", :int)
  positive = smt.greater(x, smt.int(0))
  smt.assert(smt.ite(positive, smt.forall([x], positive), positive))
  expect smt.script().text.lines() == [
    "(set-logic ALL)",
    "(declare-fun x_1 () Int)",
    "(define-fun $1 () Bool (> x_1 0))",
    "(assert (ite $1 (forall ((x_1 Int)) (> x_1 0)) $1))",
  ]
}

test "a quantifier takes variables and a Boolean body" {
  var smt = Builder()
  x = smt.variable("x", :int)
  zero = smt.equal(x, smt.int(0))
  expect smt.forall([x], x) fails :wrong_sorts("forall", [:int])
  expect smt.exists([smt.abs(x)], zero) fails :not_a_variable
  expect smt.forall([], zero) == zero
  expect smt.exists([x, x], zero) == smt.exists([x], zero)
}
