import smtlib { Builder, Sort, Variable }

import ../test/support/answers { refusal }
import ./reader

const ref = Sort.declared("Ref")

test "a sort that only a binder mentions is declared, and one that's never needed isn't" {
  var smt = Builder()
  sort = Sort.array(:int, :declared("T"))
  _ = smt.variable("u", :declared("U"))
  a = smt.variable("a", sort)
  smt.assert(smt.forall([a], smt.equal(a, a)))
  script = smt.script()
  expect script.text.lines() == [
    "(set-logic ALL)",
    "(declare-sort T_1 0)",
    "(assert (forall ((a_2 (Array Int T_1))) (= a_2 a_2)))",
  ]
  expect script.sorts.size == 1 and script.sorts["T_1"] == "T"
  expect script.variables.size == 1
  expect script.variables["a_2"] == Variable { name: "a", sort, term: a }
}

test "the sort of a bound variable is declared even if the body doesn't use it" {
  var smt = Builder()
  smt.assert(smt.exists([smt.variable("r", ref)], smt.bool(true)))
  expect smt.script().text.lines()[1..]
    == ["(declare-sort Ref_1 0)", "(assert (exists ((r_2 Ref_1)) true))"]
}

test "a sort is declared again after its own checkpoint is popped, and not after an inner one" {
  var smt = Builder()
  (r, s) = (smt.variable("r", ref), smt.variable("s", ref))
  smt.push()
  smt.assert(smt.equal(r, r))
  smt.push()
  smt.pop()
  smt.assert(smt.equal(r, s))
  smt.pop()
  smt.assert(smt.equal(s, s))
  expect smt.script().text.lines() == [
    "(set-logic ALL)",
    "(push 1)",
    "(declare-sort Ref_1 0)",
    "(declare-fun r_2 () Ref_1)",
    "(assert (= r_2 r_2))",
    "(push 1)",
    "(pop 1)",
    "(declare-fun s_3 () Ref_1)",
    "(assert (= r_2 s_3))",
    "(pop 1)",
    "(declare-sort Ref_1 0)",
    "(declare-fun s_3 () Ref_1)",
    "(assert (= s_3 s_3))",
  ]
}

test "any text can name a sort and a variable at once" (name: Text) {
  var smt = Builder()
  x = smt.variable(name, :array(:declared(name), :declared("{name}'")))
  smt.assert(smt.equal(x, x))
  expect reader.read_back(smt.script()) == ["(= {name} {name})"]
}

test "a declared sort differs from every other, even if it's named Int" {
  var smt = Builder()
  sort = Sort.declared("Int")
  x = smt.variable("Int", sort)
  expect smt.add([x, smt.int(1)]) fails :wrong_sorts("+", [:declared("Int"), :int])
  expect smt.equal(x, smt.int(0)) fails :wrong_sorts("=", _)
  expect smt.equal(x, smt.variable("r", ref)) fails :wrong_sorts("=", _)
  expect smt.variable("Int", :int) fails :name_taken("Int", :declared("Int"))
  expect smt.equal(x, smt.variable("y", :declared("Int"))) succeeds
}

test "a message puts a declared sort's name in double quotes" {
  var smt = Builder()
  x = smt.variable("x", :declared("Int"))
  expect refusal(() => smt.add([x, smt.int(1)])) == "`+` can't be applied to \"Int\", Int"
  expect refusal(() => smt.variable("x", :int)) == "the variable `x` already has the sort \"Int\""

  _ = smt.function("f", [:array(:int, ref), :int], ref)
  expect refusal(() => smt.function("f", [:int], :int))
    == "the function `f` already takes (Array Int \"Ref\"), Int to \"Ref\""
}
