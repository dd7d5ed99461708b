import smtlib { Builder, DeclaredFunction, Sort, Variable }

test "a function is declared after its sorts, and after a pop only if it's needed" {
  var smt = Builder()
  ref = Sort.declared("Ref")
  next = smt.function("next", [ref], ref)
  r = smt.variable("r", ref)
  smt.push()
  smt.assert(smt.distinct([smt.apply(next, [r]), smt.apply(next, [smt.apply(next, [r])])]))
  smt.pop()
  smt.assert(smt.equal(r, r))
  expect smt.script().text.lines() == [
    "(set-logic ALL)",
    "(push 1)",
    "(declare-sort Ref_1 0)",
    "(declare-fun r_2 () Ref_1)",
    "(declare-fun next_3 (Ref_1) Ref_1)",
    "(define-fun $1 () Ref_1 (next_3 r_2))",
    "(assert (distinct $1 (next_3 $1)))",
    "(pop 1)",
    "(declare-sort Ref_1 0)",
    "(declare-fun r_2 () Ref_1)",
    "(assert (= r_2 r_2))",
  ]

  smt.assert(smt.equal(smt.apply(next, [r]), r))
  expect smt.script().text.lines()[11..]
    == ["(declare-fun next_3 (Ref_1) Ref_1)", "(assert (= (next_3 r_2) r_2))"]
}

test "a function that no assertion needs isn't declared, and nor are its sorts" {
  var smt = Builder()
  _ = smt.apply(smt.function("f", [:int], :declared("U")), [smt.int(0)])
  smt.assert(smt.bool(true))
  script = smt.script()
  expect script.text == "(set-logic ALL)\n(assert true)\n"
  expect script.sorts.is_empty() and script.functions.is_empty()
}

test "a sort, a function and a variable that are all named Int each lead back to their own" {
  var smt = Builder()
  sort = Sort.declared("Int")
  function = smt.function("Int", [sort], :bool)
  term = smt.variable("Int", sort)
  smt.assert(smt.apply(function, [term]))
  script = smt.script()
  expect script.text.lines()[1..] == [
    "(declare-sort Int_1 0)",
    "(declare-fun Int_2 () Int_1)",
    "(declare-fun Int_3 (Int_1) Bool)",
    "(assert (Int_3 Int_2))",
  ]
  expect script.sorts.size == 1 and script.variables.size == 1 and script.functions.size == 1
  expect script.sorts["Int_1"] == "Int"
  expect script.variables["Int_2"] == Variable { name: "Int", sort, term }
  expect script.functions["Int_3"]
    == DeclaredFunction { name: "Int", arguments: [sort], result: :bool, function }
}

test "a function refuses the wrong number or sorts of arguments" {
  var smt = Builder()
  f = smt.function("f", [:int], :int)
  i = smt.variable("i", :int)
  expect smt.apply(f, []) fails :wrong_sorts("f", [])
  expect smt.apply(f, [i, i]) fails :wrong_sorts("f", [:int, :int])
  expect smt.apply(f, [smt.bool(true)]) fails :wrong_sorts("f", [:bool])
}

test "a name has one signature, with at least one argument" {
  var smt = Builder()
  f = smt.function("f", [:int], :int)
  i = smt.variable("i", :int)
  expect smt.function("f", [:int], :bool) fails :signature_taken("f", [:int], :int)
  expect smt.function("f", [:int, :int], :int) fails :signature_taken("f", [:int], :int)
  expect smt.function("c", [], :int) fails :no_arguments("c")
  expect smt.function("c", [:bool], :bool) succeeds

  again = smt.function("f", [:int], :int)
  expect again == f and smt.apply(again, [i]) == smt.apply(f, [i])
}
