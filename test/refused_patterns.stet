// Tries a bad pattern over each state of a growing memory, for every reason that one is refused and
// in several settings. It fails unless each is refused for that reason, and that costs within a few
// times what as many legal patterns do.

import smtlib { Builder, Term }
import tasks

import ./support/answers { try_patterns }
import ./support/timing

table Reason             | message: Str {
  empty                  | "has no terms"
  foreign_term           | "another builder"
  misses_variable        | "doesn't mention"
  wrong_kind_of_term     | "neither applies"
  term_without_variable  | "mentions none"
  holds_quantifier       | "holds a quantifier"
  variable_at_the_bottom | "over 1,000"
  variable_at_each_level | "over 1,000"
  variable_in_a_long_sum | "over 1,000"
}

type Setting =
  | plain
  | newest_memory_first
  | new_variable_for_each
  | variables_were_free   // An earlier pattern had the variables, and didn't bind them.
  | among_other_patterns  // Between the tries, small patterns bind a variable that the memory has.

const rounds = 30_000

fn f(edit smt: Builder, a: Term, b: Term) -> Term {
  smt.apply(smt.function("f", [:int, :int], :int), [a, b])
}

// The memory after each round. For some reasons, it's the memory that makes a pattern bad.
fn memories(edit smt: Builder, reason: Reason?, i: Term) -> List<Term> {
  (k, zero) = (smt.variable("k", :int), smt.int(0))
  first = match reason {
    some(:holds_quantifier) => smt.ite(smt.exists([k], smt.less(k, zero)), k, zero)
    some(:variable_at_the_bottom) => i
    some(:variable_in_a_long_sum) =>
      smt.add(List.filled_by(rounds, n => f(edit smt, i, smt.int(n))))
    else => zero
  }

  var memory = smt.store(smt.variable("memory", :array(:int, :int)), k, first)
  List
    .filled_by(1_000 + rounds, round => {
      value = if reason == :variable_at_each_level { i } else { zero }
      memory = smt.store(memory, smt.variable("address{round}", :int), value)
      memory
    })
    .last_items(rounds)
}

// With no reason, the patterns are legal.
fn build(reason: Reason?, setting: Setting) -> Builder {
  var smt = Builder(), other = Builder()
  (i, j, k) = (smt.variable("i", :int), smt.variable("j", :int), smt.variable("k", :int))
  xs = List.filled_by(rounds, round => smt.variable("x{round}", :int))
  var states = memories(edit smt, reason, i)
  if setting is :newest_memory_first { states.reverse() }
  if setting is :variables_were_free { take_and_refuse(edit smt, k, f(edit smt, i, j)) }

  for round, memory in states {
    x = if setting is :new_variable_for_each { xs[round] } else { j }
    term = f(edit smt, f(edit smt, x, i), smt.select(memory, i))
    patterns: List<List<Term>> = match reason {
      some(:empty) => [[term], []]
      some(:foreign_term) => [[term], [other.bool(true)]]
      some(:misses_variable) => [[smt.select(memory, x)]]
      some(:wrong_kind_of_term) => [[term, memory]]
      some(:term_without_variable) => [[smt.select(memory, k)]]
      else => [[term]]
    }

    given = try_patterns(edit smt, [x, i], patterns) else "taken"
    if not given.contains(reason?.message else "taken") { panic("the answer was wrong") }
    if setting is :among_other_patterns { take_and_refuse(edit smt, k, k) }
  }

  smt
}

fn take_and_refuse(edit smt: Builder, variable: Term, operand: Term) {
  term = f(edit smt, variable, operand)
  _ = try_patterns(edit smt, [variable], [[term], []])
  _ = try_patterns(edit smt, [variable], [[term]])
}

// Has legal patterns over the memory, and small ones that bind j. The bad patterns between them
// mustn't make it forget the memory, by having j free or by binding one of its addresses.
fn legal_among_refused() -> Builder {
  var smt = Builder()
  (i, j) = (smt.variable("i", :int), smt.variable("j", :int))
  small = f(edit smt, j, j)
  for memory in memories(edit smt, none, i) {
    cell = smt.select(memory, i)
    _ = try_patterns(edit smt, [i], [[small]])
    _ = try_patterns(edit smt, [i], [[cell], []])
    _ = try_patterns(edit smt, [i], [[cell]])
    _ = try_patterns(edit smt, [j], [[small]])
    _ = try_patterns(edit smt, [smt.variable("address0", :int)], [[small]])
  }

  smt
}

fn main() {
  start = Clock.monotonic()
  _ = timing.write("legal", tasks.Limits {}, () => build(none, :plain))
  limits = tasks.Limits { cpu: :total((Clock.monotonic() - start) * 10 + 2s), memory: 200_000_000 }
  _ = timing.write("legal_among_refused", limits, legal_among_refused)
  for reason in Reason.all {
    for setting in Setting.all {
      _ = timing.write("{reason} {setting}", limits, () => build(reason, setting))
    }
  }
}
