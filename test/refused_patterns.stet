// Tries a bad pattern over each state of a growing memory, for every reason that one is refused and
// in several settings. It fails unless each is refused for that reason, and that costs within a few
// times what as many legal patterns do, and leaves the script as it would have been.

import smtlib { Builder, Term }
import tasks

import ./support/answers { try_patterns }
import ./support/memories
import ./support/shapes
import ./support/timing

table Reason             | message: Str {
  empty                  | "has no terms"
  foreign_term           | "another builder"
  misses_variable        | "doesn't mention"
  wrong_kind_of_term     | "neither applies"
  term_without_variable  | "mentions none"
  holds_quantifier       | "holds a quantifier"
  variable_at_the_bottom | "over 1,000"
  variable_at_each_level | "over 1,000"
  variable_in_a_long_sum | "over 1,000"
}

type Setting =
  | plain
  | newest_memory_first
  | new_variable_for_each
  | variables_were_free   // An earlier pattern had the variables, and didn't bind them.
  | among_other_patterns  // Between the tries, small patterns bind a variable that the memory has.

const rounds = 30_000

fn f(edit smt: Builder, a: Term, b: Term) -> Term {
  smt.apply(smt.function("f", [:int, :int], :int), [a, b])
}

// The memory after each round. For some reasons, it's the memory that makes a pattern bad.
fn memories_for(edit smt: Builder, reason: Reason?, i: Term) -> List<Term> {
  (k, zero) = (smt.variable("k", :int), smt.int(0))
  first = match reason {
    some(:holds_quantifier) => smt.ite(smt.exists([k], smt.less(k, zero)), k, zero)
    some(:variable_at_the_bottom) => i
    some(:variable_in_a_long_sum) =>
      smt.add(List.filled_by(rounds, n => f(edit smt, i, smt.int(n))))
    else => zero
  }

  start = smt.store(memories.initial(edit smt), k, first)
  value = if reason == :variable_at_each_level { i } else { zero }
  memories.grow(edit smt, start, 1_000 + rounds, value).last_items(rounds)
}

// With no reason, the patterns are legal.
fn build(reason: Reason?, setting: Setting) -> Builder {
  var smt = Builder(), other = Builder()
  (i, j, k) = (smt.variable("i", :int), smt.variable("j", :int), smt.variable("k", :int))
  xs = shapes.variables(edit smt, rounds, :int)
  var states = memories_for(edit smt, reason, i)
  if setting is :newest_memory_first { states.reverse() }
  if setting is :variables_were_free { take_and_refuse(edit smt, k, f(edit smt, i, j)) }

  for round, memory in states {
    x = if setting is :new_variable_for_each { xs[round] } else { j }
    term = f(edit smt, f(edit smt, x, i), smt.select(memory, i))
    patterns: List<List<Term>> = match reason {
      some(:empty) => [[term], []]
      some(:foreign_term) => [[term], [other.bool(true)]]
      some(:misses_variable) => [[smt.select(memory, x)]]
      some(:wrong_kind_of_term) => [[term, memory]]
      some(:term_without_variable) => [[smt.select(memory, k)]]
      else => [[term]]
    }

    given = try_patterns(edit smt, [x, i], patterns) else "taken"
    if not given.contains(reason?.message else "taken") { panic("the answer was wrong") }
    if setting is :among_other_patterns { take_and_refuse(edit smt, k, k) }
  }

  smt
}

fn take_and_refuse(edit smt: Builder, variable: Term, operand: Term) {
  term = f(edit smt, variable, operand)
  _ = try_patterns(edit smt, [variable], [[term], []])
  _ = try_patterns(edit smt, [variable], [[term]])
}

// Has legal patterns over the memory, and small ones that bind j. The bad patterns between them
// mustn't make it forget the memory, by having j free or by binding one of its addresses.
fn legal_among_refused() -> Builder {
  var smt = Builder()
  (i, j) = (smt.variable("i", :int), smt.variable("j", :int))
  small = f(edit smt, j, j)
  for memory in memories_for(edit smt, none, i) {
    cell = smt.select(memory, i)
    _ = try_patterns(edit smt, [i], [[small]])
    _ = try_patterns(edit smt, [i], [[cell], []])
    _ = try_patterns(edit smt, [i], [[cell]])
    _ = try_patterns(edit smt, [j], [[small]])
    _ = try_patterns(edit smt, [memories.address(edit smt, 0)], [[small]])
  }

  smt
}

// Each round asserts an axiom with no pattern, and may first try one that leaves j out.
fn without_patterns(tries_one: Bool) -> Builder {
  var smt = Builder()
  (i, j) = (smt.variable("i", :int), smt.variable("j", :int))
  states = memories.grow(edit smt, memories.initial(edit smt), 100_000)
  for memory in states.first_items(50_000) {
    cell = smt.select(memory, i)
    body = smt.at_most(cell, smt.select(memory, j))
    patterns: List<List<Term>> = if tries_one { [[cell]] } else { [] }
    smt.assert(smt.forall([i, j], body, patterns) catch _ { smt.forall([i, j], body) })
  }

  smt
}

fn main() -> u8 {
  start = Clock.monotonic()
  _ = timing.write("legal", tasks.Limits {}, () => build(none, :plain))
  limits = tasks.Limits { cpu: :total((Clock.monotonic() - start) * 10 + 2s), memory: 200_000_000 }
  _ = timing.write("legal_among_refused", limits, legal_among_refused)
  for reason in Reason.all {
    for setting in Setting.all {
      _ = timing.write("{reason} {setting}", limits, () => build(reason, setting))
    }
  }

  // Each of these takes about a second. Searching the whole memory in every round takes minutes.
  script_limits = tasks.Limits { cpu: :total(60s), memory: 1_000_000_000 }
  untried = timing.write("never_tried", script_limits, () => without_patterns(false))
  if timing.write("refused", script_limits, () => without_patterns(true)) != untried { return 1 }

  0
}
