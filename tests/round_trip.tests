// Builds random scripts twice, with the package and as plain text with no sharing, and expects the
// package's script to read back as that text.
//
// Many scripts read back the same, so a hash also pins the exact text of some. It catches a change
// in their symbols, their layout or the order of their declarations, `let`s or parameters.

import random
import smtlib { Builder, Sort, Term, Variable }

import ../test/support/answers
import ./reader
import ./samples { Sample, terms_of, text_of }

const int_array = Sort.array(:int, :int)

// The plain text grows exponentially, so longer terms than this aren't built on.
const longest_text = 1_500

// Each session adds variables with some of these names to its fixed ones.
const extra_names: List<Text> = ["", "é", "a.b", "2nd", "x) (exit"]

type Session {
  rng: random.Rng,
  smt: Builder = Builder(),
  sorts: List<Sort> = [:bool, :int, int_array],
  variables: List<Sample> = [],
  samples: List<Sample> = [],
  commands: List<Text> = [],
  // Whether it also uses declared sorts, declared functions and patterns.
  has_own_theory: Bool = false,
  asks_for_values: Bool = false,
}

fn Session.new(seed: Int, has_own_theory: Bool, asks_for_values: Bool) -> Session {
  var session = Session { rng: random.new(seed), has_own_theory, asks_for_values }
  variables: List<(Text, Sort)> = [
    ("x", :int),
    ("x_1", :int),
    ("$1", :int),
    ("let", :bool),
    ("a|b", int_array),
  ]
  for (name, sort) in variables { session.add_variable(name, sort) }
  if has_own_theory {
    for name in ["Int", "x_2"] {
      session.sorts.push(:declared(name))
      session.add_variable(name, :declared(name))
    }
  }

  for name in extra_names {
    if session.rng.chance(0.4) { session.add_variable(name, session.old_or_new_sort()) }
  }

  session.keep(session.smt.int(7), :int, "7")
  session.keep(session.smt.int(-2), :int, "(- 2)")
  session.keep(session.smt.bool(false), :bool, "false")
  session
}

fn Session.add_variable(edit self, name: Str, sort: Sort) {
  term = @smt.variable(name, sort)
  @variables.push(Sample { term, sort, text: name })
  @keep(term, sort, name)
}

// A new sort is an array of earlier ones, so arrays can hold arrays and be indexed by them.
fn Session.old_or_new_sort(edit self) -> Sort {
  if @rng.chance(0.3) { return @pick_sort() }
  sort = Sort.array(@pick_sort(), @pick_sort())
  @sorts.push_unique(sort)
  sort
}

fn Session.pick_sort(edit self) -> Sort { @sorts[@rng.below(@sorts.size)] }

fn Session.keep(edit self, term: Term, sort: Sort, text: Str) {
  expect @smt.sort_of(term) == sort
  if text.size <= longest_text { @samples.push(Sample { term, sort, text }) }
}

// Prefers the newest samples, so that terms get deep and share their parts.
fn Session.pick(edit self, sort: Sort) -> Sample {
  choices = @samples.filter(sample => sample.sort == sort)
  count = if @rng.chance(0.6) { 3 } else { choices.size }
  @rng.choice(choices.last_items(count)) else panic("each sort has a variable")
}

fn Session.add_application(edit self) {
  (p, q) = (@pick(:bool), @pick(:bool))
  (m, n) = (@pick(:int), @pick(:int))
  sort = @pick_sort()
  (a, b) = (@pick(sort), @pick(sort))
  match @rng.below(24) {
    0 => @keep(@smt.not(p.term), :bool, "(not {p.text})")
    1 => @keep(@smt.and([p.term, q.term]), :bool, "(and {p.text} {q.text})")
    2 => @keep(@smt.or([p.term, q.term, p.term]), :bool, "(or {p.text} {q.text} {p.text})")
    3 => @keep(@smt.xor(p.term, q.term), :bool, "(xor {p.text} {q.text})")
    4 => @keep(@smt.implies(p.term, q.term), :bool, "(=> {p.text} {q.text})")
    5 => @keep(@smt.equal(a.term, b.term), :bool, "(= {a.text} {b.text})")
    6 => @keep(@smt.distinct([m.term, n.term]), :bool, "(distinct {m.text} {n.text})")
    7 => @keep(@smt.less(m.term, n.term), :bool, "(< {m.text} {n.text})")
    8 => @keep(@smt.at_most(m.term, n.term), :bool, "(<= {m.text} {n.text})")
    9 => @keep(@smt.greater(m.term, n.term), :bool, "(> {m.text} {n.text})")
    10 => @keep(@smt.at_least(m.term, n.term), :bool, "(>= {m.text} {n.text})")
    11 => @keep(@smt.equal(m.term, n.term), :bool, "(= {m.text} {n.text})")
    12 => @keep(@smt.add([m.term, n.term]), :int, "(+ {m.text} {n.text})")
    13 => @keep(@smt.subtract(m.term, n.term), :int, "(- {m.text} {n.text})")
    14 => @keep(@smt.multiply([m.term, n.term]), :int, "(* {m.text} {n.text})")
    15 => @keep(@smt.div(m.term, n.term), :int, "(div {m.text} {n.text})")
    16 => @keep(@smt.mod(m.term, n.term), :int, "(mod {m.text} {n.text})")
    17 => @keep(@smt.negate(m.term), :int, "(- {m.text})")
    18 => @keep(@smt.abs(m.term), :int, "(abs {m.text})")
    19 => @keep(@smt.ite(p.term, m.term, n.term), :int, "(ite {p.text} {m.text} {n.text})")
    20 => @keep(@smt.distinct([a.term, b.term]), :bool, "(distinct {a.text} {b.text})")
    21 => @keep(@smt.ite(p.term, a.term, b.term), sort, "(ite {p.text} {a.text} {b.text})")
    else => @add_array_access()
  }
}

fn Session.add_array_access(edit self) {
  arrays = @sorts.filter(sort => sort is :array(_, _))
  :array(index, element) = arrays[@rng.below(arrays.size)] else panic("these are all arrays")
  (a, i, e) = (@pick(:array(index, element)), @pick(index), @pick(element))
  if @rng.chance(0.5) {
    @keep(@smt.select(a.term, i.term), element, "(select {a.text} {i.text})")
  } else {
    @keep(@smt.store(a.term, i.term, e.term), a.sort, "(store {a.text} {i.text} {e.text})")
  }
}

// Applies the function that's named after this signature.
fn Session.apply(edit self, arguments: [Sample], sort: Sort) -> Sample {
  given = arguments.map(argument => argument.sort)
  name = (given + [sort]).map(each => "{@sorts.find(each) else panic("a listed sort")}").join(">")
  term = @smt.apply(@smt.function(name, given, sort), terms_of(arguments))
  text = "({name} {text_of(arguments)})"
  @keep(term, sort, text)
  Sample { term, sort, text }
}

// Each term has one of the variables, and some other term, which may have any of them or none.
fn Session.pattern_for(edit self, variables: [Sample]) -> List<Sample> {
  variables.map(variable => {
    other = @pick(@pick_sort())
    @apply(
      [if reader.has_quantifier(other.text) { variable } else { other }, variable],
      @pick_sort(),
    )
  })
}

// There are few variables, so each is often bound several times over, and free as well.
fn Session.add_quantifier(edit self) {
  variables = @rng.sample(@variables, 1 + @rng.below(3))
  terms = terms_of(variables)
  pattern_count = if @has_own_theory { @rng.below(3) } else { 0 }
  chosen = List.filled_by(pattern_count, _ => @pattern_for(variables))
  patterns = chosen.map(terms_of)
  body = @pick(:bool)
  var rest = "({text_of(variables)}) {body.text}"
  for pattern in chosen { rest.add(" :pattern ({text_of(pattern)})") }

  if @rng.chance(0.5) {
    @keep(@smt.forall(terms, body.term, patterns), :bool, "(forall {rest})")
  } else {
    @keep(@smt.exists(terms, body.term, patterns), :bool, "(exists {rest})")
  }
}

// A quantifier that's never asserted adds nothing to the script or its maps. One can still reorder
// a function's parameters, as quantifiers.tests shows, but this one has variables of its own.
fn Session.add_unused_quantifier(edit self) {
  unused = List.filled_by(@rng.below(200), number => @smt.variable("unused {number}", :int))
  _ = @smt.forall(unused, @smt.bool(true))
}

fn Session.has_model(self) -> Bool {
  @commands.last() is some(last) and (last == "check-sat" or last.starts_with("get-"))
}

fn Session.ask_for_model(edit self) {
  if @has_model() {
    @smt.get_model()
    @commands.push("get-model")
  } else {
    expect @smt.get_model() fails :model_without_check
  }
}

fn Session.ask_for_values(edit self) {
  asked = List.filled_by(@rng.below(5), _ => @pick(@pick_sort()))
  terms = terms_of(asked)
  if not @has_model() {
    expect @smt.get_value(terms) fails :value_without_check
  } else if asked.is_empty() {
    expect @smt.get_value(terms) fails :no_terms
  } else if asked.find_where(sample => reader.has_quantifier(sample.text)) is some(index) {
    expect @smt.get_value(terms) fails :value_of_quantifier(found) and found == index
  } else {
    @smt.get_value(terms)
    @commands.push("get-value ({text_of(asked)})")
  }
}

fn Session.step(edit self) {
  if @asks_for_values and @rng.chance(if @has_model() { 0.5 } else { 0.05 }) { @ask_for_values() }

  match @rng.below(22) {
    0 => {
      @smt.push()
      @commands.push("push")
    }
    1 if @smt.depth == 0 => expect @smt.pop() fails :no_checkpoint
    1 => {
      @smt.pop()
      @commands.push("pop")
    }
    2 => {
      @smt.check_sat()
      @commands.push("check-sat")
    }
    3..=5 => {
      formula = @pick(:bool)
      @smt.assert(formula.term)
      @commands.push(formula.text)
    }
    6..=9 => @add_quantifier()
    10 => @ask_for_model()
    11 if @samples.size < 30 => @add_unused_quantifier()
    12..=14 if @has_own_theory => {
      _ = @apply(List.filled_by(1 + @rng.below(2), _ => @pick(@pick_sort())), @pick_sort())
    }
    else => @add_application()
  }
}

// Returns the script's text.
fn expect_round_trip(
  seed: Int,
  step_count: Int,
  has_own_theory: Bool = false,
  asks_for_values: Bool = false,
) -> Text {
  var session = Session(seed, has_own_theory, asks_for_values)
  for _ in 0..step_count { session.step() }
  script = session.smt.script()
  expect reader.read_back(script) == session.commands
  for _, variable in script.variables {
    Variable { name, sort, term } = variable
    expect session.variables.has(Sample { term, sort, text: name })
  }

  script.text
}

test "a script reads back as the formulas that were built" (seed: Int, step_count: u8) {
  _ = expect_round_trip(seed, step_count)
  _ = expect_round_trip(seed, step_count, has_own_theory: true)
  _ = expect_round_trip(seed, step_count, has_own_theory: true, asks_for_values: true)
}

test "300 long scripts read back as the formulas that were built" {
  set_time_limit(120s)
  texts = List.filled_by(300, seed => expect_round_trip(seed, 200))

  // The scripts have to reach the hard cases: a `let`, a function with parameters, a model, and
  // arrays inside arrays.
  expect texts.count(text => text.contains("(let ")) > 100
  expect texts.count(text => text.contains(")) Bool (")) > 100
  expect texts.count(text => text.contains("(get-model)")) > 50
  expect texts.count(text => text.contains("(Array (Array")) > 50
  expect texts.count(text => text.contains("(Array Int (Array")) > 10

  expect answers.hash(texts.join("")) == 11_634_759_472_285_470_742
}

test "300 long scripts with their own sorts, functions and patterns read back too" {
  set_time_limit(120s)
  texts = List.filled_by(300, seed => expect_round_trip(seed, 200, has_own_theory: true))

  // The hard cases here are a sort that's declared again, and a pattern that's in a function with
  // parameters, is beside a `let` or uses a name.
  lines = texts.flat_map(text => text.lines())
  expect texts.count(text => text.count("(declare-sort Int_") > 1) > 50
  expect lines.count(line => line.contains(")) Bool (") and line.contains(":pattern")) > 50
  expect lines.count(line => line.contains("(! (let ")) > 100
  expect lines.count(line => line.split_text(":pattern").get(1) is some(rest) and rest.has('$'))
    > 100

  expect answers.hash(texts.join("")) == 10_829_168_176_203_775_576
}

test "300 long scripts that ask for values read back too" {
  set_time_limit(120s)
  texts = List.filled_by(300, seed => {
    expect_round_trip(seed, 200, has_own_theory: true, asks_for_values: true)
  })

  // The hard cases here are requests that follow each other or a model, that use a name, or that
  // need something declared or defined before their check.
  lines = texts.flat_map(text => text.lines())
  pairs = List.filled_by(lines.size - 1, at => (lines[at], lines[at + 1]))
  for (first, second) in [
    ("(get-value", "(get-value"),
    ("(get-value", "(get-model"),
    ("(get-model", "(get-value"),
    ("(declare-fun", "(check-sat"),
    ("(define-fun", "(check-sat"),
  ] {
    expect pairs.count(((a, b)) => a.starts_with(first) and b.starts_with(second)) > 100
  }

  expect lines.count(line => line.starts_with("(get-value") and line.has('$')) > 100
}
