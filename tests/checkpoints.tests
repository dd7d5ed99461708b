import smtlib { Builder }

test "a symbol is declared again after its scope is popped, and one from outside isn't" {
  var smt = Builder()
  x = smt.variable("x", :int)
  smt.assert(smt.greater(x, smt.int(0)))
  smt.push()
  y = smt.variable("y", :int)
  smt.assert(smt.less(x, y))
  smt.pop()
  smt.assert(smt.equal(x, y))
  expect smt.script().text.lines() == [
    "(set-logic ALL)",
    "(declare-fun x_1 () Int)",
    "(assert (> x_1 0))",
    "(push 1)",
    "(declare-fun y_2 () Int)",
    "(assert (< x_1 y_2))",
    "(pop 1)",
    "(declare-fun y_2 () Int)",
    "(assert (= x_1 y_2))",
  ]
}

test "a name is used in inner scopes, and not after its own is popped" {
  var smt = Builder()
  off = smt.not(smt.variable("on", :bool))
  smt.push()
  smt.assert(off)
  smt.push()
  smt.assert(smt.not(off))
  smt.pop()
  smt.pop()
  smt.assert(off)
  expect smt.script().text.lines() == [
    "(set-logic ALL)",
    "(push 1)",
    "(declare-fun on_1 () Bool)",
    "(define-fun $1 () Bool (not on_1))",
    "(assert $1)",
    "(push 1)",
    "(assert (not $1))",
    "(pop 1)",
    "(pop 1)",
    "(declare-fun on_1 () Bool)",
    "(assert (not on_1))",
  ]
}

test "a function is defined again after a pop, and may be given a declared variable" {
  var smt = Builder()
  (i, j, k) = (smt.variable("i", :int), smt.variable("j", :int), smt.variable("k", :int))
  p = smt.forall([j], smt.exists([k], smt.distinct([i, j, k])))
  smt.push()
  smt.assert(smt.forall([i], p))
  smt.pop()
  smt.assert(p)
  body = "(forall ((j_2 Int)) (exists ((k_3 Int)) (distinct i_1 j_2 k_3)))"
  expect smt.script().text.lines() == [
    "(set-logic ALL)",
    "(push 1)",
    "(define-fun $1 ((i_1 Int)) Bool {body})",
    "(assert (forall ((i_1 Int)) ($1 i_1)))",
    "(pop 1)",
    "(define-fun $2 ((i_1 Int)) Bool {body})",
    "(declare-fun i_1 () Int)",
    "(assert ($2 i_1))",
  ]
}

test "a pop needs a push" {
  var smt = Builder()
  smt.push()
  expect smt.depth == 1
  smt.pop()
  expect smt.pop() fails :no_checkpoint
  expect smt.script().text == "(set-logic ALL)\n(push 1)\n(pop 1)\n"
}
