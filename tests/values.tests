import smtlib { Builder, Problem, Sort, Term, Variable }

// Asserts x < y, and returns x and y.
fn assert_less(edit smt: Builder) -> (Term, Term) {
  (x, y) = (smt.variable("x", :int), smt.variable("y", :int))
  smt.assert(smt.less(x, y))
  (x, y)
}

fn last_lines(smt: Builder, count: Size) -> List<Text> {
  smt.script().text.lines().last_items(count).map(line => copy line)
}

test "values are asked for in the order given" {
  var smt = Builder()
  (x, y) = assert_less(edit smt)
  smt.check_sat()
  smt.get_value([y, x])
  expect smt.script().text.lines() == [
    "(set-option :produce-models true)",
    "(set-logic ALL)",
    "(declare-fun x_1 () Int)",
    "(declare-fun y_2 () Int)",
    "(assert (< x_1 y_2))",
    "(check-sat)",
    "(get-value (y_2 x_1))",
  ]
}

test "a request may have repeats, literals and terms that were built after the check" {
  var smt = Builder()
  (x, _) = assert_less(edit smt)
  smt.check_sat()
  smt.get_value([smt.add([x, smt.int(1)]), x, x, smt.int(-3), smt.bool(true)])
  expect last_lines(smt, 2) == ["(check-sat)", "(get-value ((+ x_1 1) x_1 x_1 (- 3) true))"]
}

test "a request may start with a negative literal or a name, in a checkpoint that stays open" {
  var smt = Builder()
  minus_three = smt.int(-3)
  product = smt.multiply([minus_three, smt.variable("x", :int)])
  smt.push()
  smt.assert(smt.less(product, minus_three))
  smt.check_sat()
  smt.get_value([minus_three, product])
  smt.get_value([product])
  expect smt.script().text.lines() == [
    "(set-option :produce-models true)",
    "(set-logic ALL)",
    "(push 1)",
    "(declare-fun x_1 () Int)",
    "(define-fun $1 () Int (* (- 3) x_1))",
    "(assert (< $1 (- 3)))",
    "(check-sat)",
    "(get-value ((- 3) $1))",
    "(get-value ($1))",
  ]
}

test "a request may have terms of any sorts" {
  var smt = Builder()
  ref = Sort.declared("Ref")
  (x, r) = (smt.variable("x", :int), smt.variable("r", ref))
  a = smt.variable("a", :array(:int, ref))
  p = smt.function("p", [ref], :bool)
  smt.push()
  smt.assert(smt.equal(smt.select(a, x), r))
  smt.assert(smt.apply(p, [r]))
  smt.check_sat()
  smt.get_value([r, a, smt.apply(p, [smt.select(a, smt.int(0))])])
  smt.pop()
  expect last_lines(smt, 3)
    == ["(check-sat)", "(get-value (r_4 a_2 (p_5 (select a_2 0))))", "(pop 1)"]
}

test "requests for values and for a model may follow each other" {
  var smt = Builder()
  (x, y) = assert_less(edit smt)
  smt.check_sat()
  smt.get_value([x])
  smt.get_model()
  smt.get_value([y])
  smt.get_value([x, y])
  expect last_lines(smt, 5) == [
    "(check-sat)",
    "(get-value (x_1))",
    "(get-model)",
    "(get-value (y_2))",
    "(get-value (x_1 y_2))",
  ]
  expect smt.script().text.count(":produce-models") == 1
}

test "values need a check just before them" {
  var smt = Builder()
  expect smt.get_value([smt.bool(true)]) fails :value_without_check
  (x, y) = assert_less(edit smt)
  expect smt.get_value([x]) fails :value_without_check
  smt.check_sat()
  smt.push()
  expect smt.get_value([x]) fails :value_without_check
  smt.check_sat()
  smt.pop()
  expect smt.get_value([x]) fails :value_without_check
  smt.check_sat()
  smt.assert(smt.less(y, x))
  expect smt.get_value([x]) fails :value_without_check
}

test "a request with no terms, a quantifier or another builder's term changes nothing" {
  var smt = Builder()
  (x, y) = assert_less(edit smt)
  smt.check_sat()
  before = smt.script().text
  less = smt.less(x, y)
  expect smt.get_value([]) fails :no_terms
  expect smt.get_value([smt.forall([y], less)]) fails :value_of_quantifier(0)
  choice = smt.ite(smt.exists([y], less), smt.int(1), smt.int(0))
  expect smt.get_value([x, choice]) fails :value_of_quantifier(1)
  expect smt.script().text == before and not before.contains(":produce-models")
  expect smt.get_value([x]) succeeds

  var other = Builder()
  other.check_sat()
  expect other.get_value([x]) fails :foreign_term
}

test "a refusal says why" {
  expect Problem.value_without_check.text()
    == "values can only be asked for straight after a check, or a request for a model or values"
  expect Problem.no_terms.text() == "a request for values needs at least one term"
  expect Problem.value_of_quantifier(1).text()
    == "the term at index 1 holds a quantifier, so its value can't be asked for"
}

test "what only a request needs is declared before its check, and is in the maps" {
  var smt = Builder()
  (x, _) = assert_less(edit smt)
  smt.check_sat()
  smt.check_sat()
  smt.get_value([x])
  smt.get_model()
  ref = Sort.declared("Ref")
  r = smt.variable("r", ref)
  smt.get_value([smt.apply(smt.function("p", [ref], :bool), [r])])
  expect last_lines(smt, 8) == [
    "(check-sat)",
    "(declare-sort Ref_3 0)",
    "(declare-fun r_4 () Ref_3)",
    "(declare-fun p_5 (Ref_3) Bool)",
    "(check-sat)",
    "(get-value (x_1))",
    "(get-model)",
    "(get-value ((p_5 r_4)))",
  ]

  script = smt.script()
  expect script.variables["r_4"] == Variable { name: "r", sort: ref, term: r }
  expect script.sorts["Ref_3"] == "Ref" and script.functions["p_5"].name == "p"
}

test "a variable that was popped, or only ever bound, is declared for a request" {
  var smt = Builder()
  (x, y) = (smt.variable("x", :int), smt.variable("y", :int))
  smt.push()
  smt.assert(smt.exists([y], smt.less(x, y)))
  smt.pop()
  smt.check_sat()
  smt.get_value([smt.less(x, y)])
  expect last_lines(smt, 6) == [
    "(assert (exists ((y_2 Int)) (< x_1 y_2)))",
    "(pop 1)",
    "(declare-fun x_1 () Int)",
    "(declare-fun y_2 () Int)",
    "(check-sat)",
    "(get-value ((< x_1 y_2)))",
  ]
}

test "a term that a request shares is named before its first use, and never after the check" {
  var smt = Builder()
  (x, y) = assert_less(edit smt)
  (sum, negated, size) = (smt.add([x, y]), smt.negate(x), smt.abs(y))
  smt.check_sat()
  smt.get_value([smt.less(x, y), sum, sum, negated, size])
  smt.get_value([negated])
  smt.assert(smt.less(x, size))
  expect smt.script().text.lines()[4..] == [
    "(define-fun $1 () Bool (< x_1 y_2))",
    "(assert $1)",
    "(define-fun $2 () Int (+ x_1 y_2))",
    "(define-fun $3 () Int (- x_1))",
    "(define-fun $4 () Int (abs y_2))",
    "(check-sat)",
    "(get-value ($1 $2 $2 $3 $4))",
    "(get-value ($3))",
    "(assert (< x_1 $4))",
  ]
}

test "asking for a term that's doubled 200 times takes a line for each" {
  var smt = Builder()
  smt.check_sat()
  var total = smt.variable("x", :int)
  for _ in 0..200 { total = smt.add([total, total]) }
  smt.get_value([total])
  expect smt.script().text.lines().size == 204
  expect last_lines(smt, 2) == ["(check-sat)", "(get-value ((+ $199 $199)))"]
}
