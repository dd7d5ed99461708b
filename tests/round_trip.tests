// Builds random scripts twice, with the package and as plain text with no sharing, and expects the
// package's script to read back as that text.

import random
import smtlib { Builder, Sort, Term }

import ./reader

const int_array = Sort.array(:int, :int)

// The plain text grows exponentially, so longer terms than this aren't built on.
const longest_text = 1_500

// The first samples are the variables.
const variable_count = 5

data Sample { term: Term, sort: Sort, text: Text }

type Session {
  rng: random.Rng,
  smt: Builder = Builder(),
  samples: List<Sample> = [],
  commands: List<Text> = [],
}

fn Session.new(seed: Int) -> Session {
  var session = Session { rng: random.new(seed) }
  variables: List<(Text, Sort)> = [
    ("x", :int),
    ("x_1", :int),
    ("$1", :int),
    ("let", :bool),
    ("a|b", int_array),
  ]
  for (name, sort) in variables { session.keep(session.smt.variable(name, sort), sort, name) }
  session.keep(session.smt.int(7), :int, "7")
  session.keep(session.smt.int(-2), :int, "(- 2)")
  session.keep(session.smt.bool(false), :bool, "false")
  session
}

fn Session.keep(edit self, term: Term, sort: Sort, text: Str) {
  expect @smt.sort_of(term) == sort
  if text.size <= longest_text { @samples.push(Sample { term, sort, text }) }
}

// Prefers the newest samples, so that terms get deep and share their parts.
fn Session.pick(edit self, sort: Sort) -> Sample {
  choices = @samples.filter(sample => sample.sort == sort)
  count = if @rng.chance(0.6) { 3 } else { choices.size }
  @rng.choice(choices.last_items(count)) else panic("each sort has a variable")
}

fn Session.add_application(edit self) {
  (p, q) = (@pick(:bool), @pick(:bool))
  (m, n) = (@pick(:int), @pick(:int))
  (a, b) = (@pick(int_array), @pick(int_array))
  match @rng.below(23) {
    0 => @keep(@smt.not(p.term), :bool, "(not {p.text})")
    1 => @keep(@smt.and([p.term, q.term]), :bool, "(and {p.text} {q.text})")
    2 => @keep(@smt.or([p.term, q.term, p.term]), :bool, "(or {p.text} {q.text} {p.text})")
    3 => @keep(@smt.xor(p.term, q.term), :bool, "(xor {p.text} {q.text})")
    4 => @keep(@smt.implies(p.term, q.term), :bool, "(=> {p.text} {q.text})")
    5 => @keep(@smt.equal(a.term, b.term), :bool, "(= {a.text} {b.text})")
    6 => @keep(@smt.distinct([m.term, n.term]), :bool, "(distinct {m.text} {n.text})")
    7 => @keep(@smt.less(m.term, n.term), :bool, "(< {m.text} {n.text})")
    8 => @keep(@smt.at_most(m.term, n.term), :bool, "(<= {m.text} {n.text})")
    9 => @keep(@smt.greater(m.term, n.term), :bool, "(> {m.text} {n.text})")
    10 => @keep(@smt.at_least(m.term, n.term), :bool, "(>= {m.text} {n.text})")
    11 => @keep(@smt.equal(m.term, n.term), :bool, "(= {m.text} {n.text})")
    12 => @keep(@smt.add([m.term, n.term]), :int, "(+ {m.text} {n.text})")
    13 => @keep(@smt.subtract(m.term, n.term), :int, "(- {m.text} {n.text})")
    14 => @keep(@smt.multiply([m.term, n.term]), :int, "(* {m.text} {n.text})")
    15 => @keep(@smt.div(m.term, n.term), :int, "(div {m.text} {n.text})")
    16 => @keep(@smt.mod(m.term, n.term), :int, "(mod {m.text} {n.text})")
    17 => @keep(@smt.negate(m.term), :int, "(- {m.text})")
    18 => @keep(@smt.abs(m.term), :int, "(abs {m.text})")
    19 => @keep(@smt.ite(p.term, m.term, n.term), :int, "(ite {p.text} {m.text} {n.text})")
    20 => @keep(@smt.select(a.term, m.term), :int, "(select {a.text} {m.text})")
    21 => @keep(@smt.ite(p.term, a.term, b.term), int_array, "(ite {p.text} {a.text} {b.text})")
    else => @keep(@smt.store(a.term, m.term, n.term), a.sort, "(store {a.text} {m.text} {n.text})")
  }
}

// There are few variables, so each is often bound several times over, and free as well.
fn Session.add_quantifier(edit self) {
  variables = @rng.sample(@samples[..variable_count], 1 + @rng.below(2))
  terms = variables.map(variable => variable.term)
  body = @pick(:bool)
  rest = "({variables.map(variable => variable.text).join(" ")}) {body.text}"
  if @rng.chance(0.5) {
    @keep(@smt.forall(terms, body.term), :bool, "(forall {rest})")
  } else {
    @keep(@smt.exists(terms, body.term), :bool, "(exists {rest})")
  }
}

fn Session.step(edit self) {
  match @rng.below(20) {
    0 => {
      @smt.push()
      @commands.push("push")
    }
    1 if @smt.depth == 0 => expect @smt.pop() fails :no_checkpoint
    1 => {
      @smt.pop()
      @commands.push("pop")
    }
    2 => {
      @smt.check_sat()
      @commands.push("check-sat")
    }
    3..=5 => {
      formula = @pick(:bool)
      @smt.assert(formula.term)
      @commands.push(formula.text)
    }
    6..=9 => @add_quantifier()
    else => @add_application()
  }
}

// Returns the script's text.
fn expect_round_trip(seed: Int, step_count: Int) -> Text {
  var session = Session(seed)
  for _ in 0..step_count { session.step() }
  script = session.smt.script()
  expect reader.read_back(script) == session.commands
  script.text
}

test "a script reads back as the formulas that were built" (seed: Int, step_count: u8) {
  _ = expect_round_trip(seed, step_count)
}

test "300 long scripts read back as the formulas that were built" {
  set_time_limit(120s)
  texts = List.filled_by(300, seed => expect_round_trip(seed, 200))

  // The scripts have to reach the hard cases: a `let`, and a function with parameters.
  expect texts.count(text => text.contains("(let ")) > 100
  expect texts.count(text => text.contains(")) Bool (")) > 100
}
