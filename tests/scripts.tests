import big
import smtlib { Builder, Logic, Variable }

test "a variable is declared once, just before it's first needed" {
  var smt = Builder()
  _ = smt.variable("unused", :int)
  seen = smt.variable("seen", :array(:int, :bool))
  x = smt.variable("x", :int)
  smt.assert(smt.less(x, smt.int(3)))
  smt.assert(smt.select(seen, x))
  smt.check_sat()
  smt.get_model()
  expect smt.script(logic: "QF_ALIA").text.lines() == [
    "(set-option :produce-models true)",
    "(set-logic QF_ALIA)",
    "(declare-fun x_1 () Int)",
    "(assert (< x_1 3))",
    "(declare-fun seen_2 () (Array Int Bool))",
    "(assert (select seen_2 x_1))",
    "(check-sat)",
    "(get-model)",
  ]
}

test "a term that two assertions share is named before the first, and its parts aren't" {
  var smt = Builder()
  x = smt.variable("x", :int)
  distance = smt.abs(smt.subtract(x, smt.int(5)))
  smt.assert(smt.at_least(distance, smt.int(1)))
  smt.assert(smt.at_most(distance, smt.int(2)))
  expect smt.script().text.lines() == [
    "(set-logic ALL)",
    "(declare-fun x_1 () Int)",
    "(define-fun $1 () Int (abs (- x_1 5)))",
    "(assert (>= $1 1))",
    "(assert (<= $1 2))",
  ]
}

test "a term that's doubled 200 times takes a line for each" {
  var smt = Builder()
  var total = smt.variable("x", :int)
  for _ in 0..200 { total = smt.add([total, total]) }
  smt.assert(smt.greater(total, smt.int(0)))
  script = smt.script()
  expect script.text.lines().size == 202 and script.text.size < 200 * 40
}

test "integers of any size and sign are written exactly" {
  var smt = Builder()
  huge = smt.big_int(big.Integer.from_int(2).pow(64))
  smt.assert(smt.distinct([smt.int(0), smt.int(Int.min_value()), huge]))
  expect smt.script().text.lines()[1]
    == "(assert (distinct 0 (- 9223372036854775808) 18446744073709551616))"
}

test "the map leads back to variables whose names look alike" {
  var smt = Builder()
  spaced = smt.variable("a b", :int)
  dotted = smt.variable("a.b", :int)
  smt.assert(smt.less(spaced, dotted))
  script = smt.script()
  expect script.text.ends_with("(assert (< a_b_1 a_b_2))\n")
  expect script.variables.size == 2
  expect script.variables["a_b_1"] == Variable { name: "a b", sort: :int, term: spaced }
  expect script.variables["a_b_2"] == Variable { name: "a.b", sort: :int, term: dotted }
}

test "only a Boolean term can be asserted" {
  var smt = Builder()
  expect smt.assert(smt.int(1)) fails :wrong_sorts("assert", [:int])
  expect smt.script().text == "(set-logic ALL)\n"
}

test "a model needs a check just before it" {
  var smt = Builder()
  expect smt.get_model() fails :model_without_check
  smt.check_sat()
  smt.assert(smt.bool(true))
  expect smt.get_model() fails :model_without_check
}

test "a push or a pop discards the model, and asking for it doesn't" {
  var smt = Builder()
  smt.check_sat()
  smt.push()
  expect smt.get_model() fails :model_without_check
  smt.check_sat()
  smt.get_model()
  expect smt.get_model() succeeds
  smt.pop()
  expect smt.get_model() fails :model_without_check
  expect smt.script().text.ends_with("(check-sat)\n(get-model)\n(get-model)\n(pop 1)\n")
}

test "a logic's name has only letters, digits and underscores" {
  allowed = "ABCDEFGHIJKLMNOPQRSTUVWXYZabcdefghijklmnopqrstuvwxyz0123456789_"
  byte = u8(each(0..128))
  expect (Logic.of("QF{Char(byte)}") is not none) == allowed.bytes.has(byte)
}

test "a logic's name can't hold a command" { expect Logic.of(each("", "ALL) (exit", "1")) is none }

test "a later script stands alone, and has its own symbols" {
  var smt = Builder()
  (alpha, beta) = (smt.variable("α", :bool), smt.variable("β", :bool))
  quantified = smt.forall([alpha], alpha)
  smt.assert(smt.and([quantified, beta]))
  first = smt.script()
  smt.assert(quantified)
  second = smt.script()
  expect first.variables["v___1"].term == beta and second.variables["v___1"].term == alpha
  expect not second.text.starts_with(first.text)
}
