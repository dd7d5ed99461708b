// Tries many random patterns in one Builder, which remembers terms from one quantifier to the next,
// and compares its answers with the rules as they apply to plain trees.

import random
import smtlib { Builder, Term }

import ../test/support/answers { try_patterns }

// A term, and how it was built. The rules here look only at the labels and the operands.
data Tree { term: Term, label: Text, operands: List<Frozen<Tree>> = [] }

fn Tree.has_any(self, labels: [Text]) -> Bool {
  labels.has(@label) or @operands.any(operand => operand.has_any(labels))
}

fn Tree.applications_with(self, names: [Text]) -> Int {
  if @operands.is_empty() or not @has_any(names) { return 0 }
  1 + @operands.sum(operand => operand.applications_with(names))
}

fn first_flaw(names: [Text], pattern: [Frozen<Tree>]) -> smtlib.PatternFlaw? {
  if pattern.is_empty() { return :empty }
  for tree in pattern {
    if tree.label is not "g" | "select" { return :wrong_kind_of_term }
    if tree.has_any(["exists"]) { return :holds_quantifier }
    if not tree.has_any(names) { return :term_without_variable }
    if tree.applications_with(names) > 1_000 { return :too_large }
  }

  :misses_variable(try names.first_where(name => not pattern.any(tree => tree.has_any([name]))))
}

const variable_names: List<Text> = ["i", "j", "k", "l"]

fn combine(edit smt: Builder, choice: Int, a: Frozen<Tree>, b: Frozen<Tree>) -> Frozen<Tree> {
  (label, term) = match choice {
    0 => {
      condition = smt.exists([smt.variable("n", :int)], smt.bool(true))
      ("exists", smt.ite(condition, a.term, b.term))
    }
    1..=5 => ("+", smt.add([a.term, b.term]))
    6..=10 => {
      cell = smt.select(smt.variable("a", :array(:int, :int)), a.term)
      return Frozen.of(Tree { term: cell, label: "select", operands: [a] })
    }
    else => ("g", smt.apply(smt.function("g", [:int, :int], :int), [a.term, b.term]))
  }

  Frozen.of(Tree { term, label, operands: [a, b] })
}

// Returns the message of each refusal, and "taken" for each pattern that wasn't refused.
fn try_random_patterns(seed: Int) -> List<Text> {
  var smt = Builder(), rng = random.new(seed), messages = List<Text>()
  variables =
    variable_names.map(label => Frozen.of(Tree { term: smt.variable(label, :int), label }))

  var samples = copy variables
  for _ in 0..100 {
    recent = samples.last_items(if rng.chance(0.8) { 2 } else { samples.size })
    operands = rng.sample(if rng.chance(0.05) { variables[..] } else { recent }, 2)
    sample = combine(edit smt, rng.below(40), operands[0], operands[rng.below(2)])
    if sample.applications_with(variable_names) < 3_000 { samples.push(sample) }

    bound = rng.sample(variables, 1 + rng.below(2))
    pattern = rng.sample(samples.last_items(8), 1 + rng.below(2))
    (bound_terms, terms) = (bound.map(tree => tree.term), pattern.map(tree => tree.term))
    answer = try_patterns(edit smt, bound_terms, [terms]) else "taken"

    flaw = first_flaw(bound.map(tree => tree.label), pattern)
    expect answer == (flaw.map(found => "the pattern at index 0 {found}") else "taken")
    messages.push(answer)
  }

  messages
}

test "a pattern is taken just when the rules allow it" (seed: Int) { _ = try_random_patterns(seed) }

test "random patterns meet each rule" {
  messages = List.filled_by(50, try_random_patterns).flat_map(each => each)
  for word in ["taken", "doesn't mention", "neither", "none of", "quantifier", "over 1,000"] {
    expect messages.count(answer => answer.contains(word)) > 20
  }
}
