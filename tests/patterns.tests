import smtlib { Builder, Term }

import ../test/support/answers { refusal, try_patterns }

// These apply the three functions that the tests use.
fn f(edit smt: Builder, a: Term) -> Term { smt.apply(smt.function("f", [:int], :int), [a]) }
fn p(edit smt: Builder, a: Term) -> Term { smt.apply(smt.function("p", [:int], :bool), [a]) }

fn g(edit smt: Builder, a: Term, b: Term) -> Term {
  smt.apply(smt.function("g", [:int, :int], :int), [a, b])
}

fn variables(edit smt: Builder) -> (Term, Term, Term) {
  (smt.variable("i", :int), smt.variable("j", :int), smt.variable("k", :int))
}

fn doubled(edit smt: Builder, start: Term, times: Size) -> Term {
  var term = start
  for _ in 0..times { term = g(edit smt, term, term) }
  term
}

test "a pattern is written in full, outside the body's lets" {
  var smt = Builder()
  (i, _, _) = variables(edit smt)
  fi = f(edit smt, i)
  body = smt.at_least(smt.multiply([fi, fi]), i)
  axiom = smt.forall([i], body, patterns: [[fi]])
  smt.assert(axiom)
  expect smt.script().text.lines()[1..] == [
    "(declare-fun f_1 (Int) Int)",
    "(assert (forall ((i_2 Int)) "
      + "(! (let (($1 (f_1 i_2))) (>= (* $1 $1) i_2)) :pattern ((f_1 i_2)))))",
  ]
  expect axiom != smt.forall([i], body) and axiom == smt.forall([i, i], body, [[fi]])
  expect smt.forall([i], body, []) == smt.forall([i], body)
}

test "a quantifier depends on the variables and functions that only its pattern mentions" {
  var smt = Builder()
  (i, _, k) = variables(edit smt)
  q = smt.forall([i], p(edit smt, i), [[g(edit smt, i, k)]])
  smt.assert(smt.exists([k], smt.and([q, q])))
  smt.assert(q)
  text = "(forall ((i_4 Int)) (! (p_1 i_4) :pattern ((g_2 i_4 k_3))))"
  expect smt.script().text.lines()[1..] == [
    "(declare-fun p_1 (Int) Bool)",
    "(declare-fun g_2 (Int Int) Int)",
    "(assert (exists ((k_3 Int)) (let (($1 {text})) (and $1 $1))))",
    "(declare-fun k_3 () Int)",
    "(assert {text})",
  ]
}

test "a part is named if the body and a pattern both write the one term that holds it" {
  var smt = Builder()
  (i, _, k) = variables(edit smt)
  cell = smt.select(smt.store(smt.variable("a", :array(:int, :int)), k, k), i)
  smt.assert(smt.forall([k], smt.exists([i], smt.less(cell, i), [[cell]])))
  expect smt.script().text.lines()[2]
    == "(assert (forall ((k_2 Int)) (let (($1 (store a_1 k_2 k_2))) "
      + "(exists ((i_3 Int)) (! (< (select $1 i_3) i_3) :pattern ((select $1 i_3)))))))"
}

test "nested quantifiers keep their patterns when they become a function" {
  var smt = Builder()
  (i, j, k) = variables(edit smt)
  inner = smt.exists([j], smt.less(i, j), [[f(edit smt, j)]])
  nested = smt.forall([i], inner, [[g(edit smt, i, k)]])
  smt.assert(smt.xor(smt.forall([k], nested, [[f(edit smt, k)]]), smt.exists([k], nested)))
  expect smt.script().text.lines()[3..] == [
    "(define-fun $1 ((k_3 Int)) Bool (forall ((i_4 Int)) (! (exists ((j_5 Int)) "
      + "(! (< i_4 j_5) :pattern ((f_1 j_5)))) :pattern ((g_2 i_4 k_3)))))",
    "(assert (xor (forall ((k_3 Int)) (! ($1 k_3) :pattern ((f_1 k_3)))) "
      + "(exists ((k_3 Int)) ($1 k_3))))",
  ]
}

test "patterns and their terms are written in order" {
  var smt = Builder()
  (i, j, _) = variables(edit smt)
  (fi, fj) = (f(edit smt, i), f(edit smt, j))
  smt.assert(smt.forall([i, j], smt.less(fi, fj), [[fi, fj], [g(edit smt, i, j)]]))
  expect smt.script().text.lines()[3]
    == "(assert (forall ((i_3 Int) (j_4 Int)) (! (< (f_1 i_3) (f_1 j_4)) "
      + ":pattern ((f_1 i_3) (f_1 j_4)) :pattern ((g_2 i_3 j_4)))))"
}

test "a bad pattern is refused with its reason, and changes nothing" {
  var smt = Builder()
  (i, j, k) = variables(edit smt)
  (fi, fj, gij, zero) = (f(edit smt, i), f(edit smt, j), g(edit smt, i, j), smt.int(0))
  body = smt.less(fi, fj)
  quantified = smt.exists([k], p(edit smt, k))
  cases: List<(List<Term>, smtlib.PatternFlaw)> = [
    ([], :empty),
    ([fi], :misses_variable("j")),
    ([i, fj], :wrong_kind_of_term),
    ([smt.add([i, j])], :wrong_kind_of_term),
    ([gij, f(edit smt, zero)], :term_without_variable),
    ([gij, f(edit smt, k)], :term_without_variable),
    ([g(edit smt, i, smt.ite(quantified, j, zero))], :holds_quantifier),
    ([g(edit smt, gij, smt.ite(quantified, zero, zero))], :holds_quantifier),
  ]

  var untouched = copy smt
  for (pattern, flaw) in cases {
    expect refusal(() => smt.forall([i, j], body, [[gij], pattern]))
      == "the pattern at index 1 {flaw}"
  }

  expect smt.forall([i, j], body) == untouched.forall([i, j], body)
}

test "a call with several faults is refused for the one that's checked first" {
  var smt = Builder()
  (i, j, _) = variables(edit smt)
  (fi, sum) = (f(edit smt, i), smt.add([i, j]))
  b = smt.less(fi, f(edit smt, j))
  c = smt.ite(smt.exists([j], b), i, i)
  expect refusal(() => smt.forall([sum], fi, [[]])) == "`forall` can't be applied to Int"
  expect refusal(() => smt.forall([sum], b, [[]])) == "a quantifier can only bind variables"
  expect refusal(() => smt.forall([i, j], b, [[fi], []]))
    == "the pattern at index 0 doesn't mention the bound variable `j`"
  expect refusal(() => smt.forall([i], b, [[c]]))
    == "the pattern at index 0 has a term that neither applies a declared function "
      + "nor reads an array"
  expect refusal(() => smt.forall([i], b, [[f(edit smt, c)]]))
    == "the pattern at index 0 holds a quantifier"
  expect refusal(() => smt.get_value([]))
    == "values can only be asked for straight after a check, or a request for a model or values"
  expect smt.script().text == "(set-logic ALL)\n"
}

test "a quantifier with no variables can't have a pattern" {
  var smt = Builder()
  body = p(edit smt, smt.variable("i", :int))
  expect smt.forall([], body, [[body]]) fails :bad_pattern(0, :term_without_variable)
  expect smt.exists([], body, [[]]) fails :bad_pattern(0, :empty)
}

test "each term may have 1,000 applications that mention the variables" {
  var smt = Builder()
  (i, _, _) = variables(edit smt)
  body = p(edit smt, i)
  var term = i
  for _ in 0..999 { term = f(edit smt, term) }
  largest = f(edit smt, term)
  smt.assert(smt.forall([i], body, [[largest], [largest, largest]]))
  expect smt.script().text.count("(f_2 ") == 3_000

  too_large = f(edit smt, each(largest, smt.abs(term)))
  expect smt.forall([i], body, [[too_large]]) fails :bad_pattern(0, :too_large)
}

test "an application counts each time that it's written" {
  var smt = Builder()
  (i, _, _) = variables(edit smt)
  body = p(edit smt, i)
  smt.assert(smt.forall([i], body, [[doubled(edit smt, i, 9)]]))
  text = smt.script().text
  expect text.count("(g_2 ") == 511 and not text.contains("let")

  too_large = doubled(edit smt, i, each(10, 100))
  expect smt.forall([i], body, [[too_large]]) fails :bad_pattern(0, :too_large)
}

test "a term that was too large for one variable is taken for another" {
  var smt = Builder()
  (i, j, _) = variables(edit smt)
  body = p(edit smt, i)
  term = g(edit smt, doubled(edit smt, i, 9), doubled(edit smt, j, 9))
  for _ in 0..2 {
    expect smt.forall([i, j], body, [[term]]) fails :bad_pattern(0, :too_large)
    for variable in [i, j] { expect smt.forall([variable], body, [[term]]) succeeds }
  }
}

test "one large term gets the right answer for each of several variables in turn" {
  var smt = Builder()
  (i, j, k) = variables(edit smt)
  term = g(edit smt, doubled(edit smt, i, 10), j)
  start = "the pattern at index 0 has a term"
  too_large = "{start} with over 1,000 applications that mention the bound variables"
  expect try_patterns(edit smt, [i], [[term]]) == too_large
  expect try_patterns(edit smt, [i, j], [[term]]) == too_large
  expect try_patterns(edit smt, [k], [[term]])
    == "{start} that mentions none of the bound variables"
  accepted = smt.forall([j], smt.bool(true), [[term]])
  expect try_patterns(edit smt, [i], [[term]]) == too_large

  smt.assert(accepted)
  text = smt.script().text
  expect text.lines().size == 13
  expect text.lines()[12]
    == "(assert (forall ((j_3 Int)) (! true :pattern ((g_2 (g_2 $9 $9) j_3)))))"
}

test "a part that doesn't mention the variables doesn't count, and is shared" {
  var smt = Builder()
  (i, _, k) = variables(edit smt)
  h = doubled(edit smt, k, 100)
  axiom = smt.forall([i], p(edit smt, i), [[g(edit smt, i, h)]])
  smt.assert(each(axiom, smt.exists([k], axiom)))
  text = smt.script().text
  expect text.size < 10_000 and text.count("(g_") == 101
}
