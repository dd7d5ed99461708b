// Reads back random scripts whose quantifiers bind runs of variables, and whose terms each use just
// a few. So a function takes only some of the variables that a binder around its calls has.

import random
import smtlib { Builder }

import ../test/support/answers
import ./reader
import ./samples { Sample, terms_of, text_of }

fn variable(edit smt: Builder, name: Str) -> Sample {
  Sample { term: smt.variable(name, :bool), sort: :bool, text: name }
}

fn either(edit smt: Builder, operands: [Sample]) -> Sample {
  Sample { term: smt.or(terms_of(operands)), sort: :bool, text: "(or {text_of(operands)})" }
}

fn for_all(edit smt: Builder, bound: [Sample], body: Sample) -> Sample {
  term = smt.forall(terms_of(bound), body.term)
  Sample { term, sort: :bool, text: "(forall ({text_of(bound)}) {body.text})" }
}

// Returns the script's text.
fn expect_round_trip(seed: Int) -> Text {
  var smt = Builder(), rng = random.new(seed), asserted = List<Sample>()
  run_size = 1 + rng.below(4)
  variables = List.filled_by(6 * run_size, number => variable(edit smt, "x{number}"))
  var samples = rng.sample(variables, 4)
  for step in 0..40 {
    recent = rng.sample(samples.last_items(if rng.chance(0.8) { 3 } else { samples.size }), 2)
    sample = if rng.chance(0.4) {
      either(edit smt, recent + rng.sample(variables, rng.below(4)))
    } else {
      run = variables[rng.below(6) * run_size..].first_items(run_size * (1 + rng.below(2)))
      for_all(edit smt, rng.sample(run, run.size), recent[0])
    }

    if sample.text.size < 1_000 { samples.push(sample) }
    if rng.chance(0.15) { asserted.push(sample) }

    // These move the variables that are bound later to other branches of a GroupSet.
    if step < 8 and rng.chance(0.1) {
      for number in 0..rng.below(100) {
        other = variable(edit smt, "y{step}_{number}")
        asserted.push(for_all(edit smt, [other], other))
      }
    }
  }

  for formula in asserted { smt.assert(formula.term) }
  script = smt.script()
  expect reader.read_back(script) == asserted.map(formula => formula.text)
  script.text
}

test "a script with many bound variables reads back" (seed: Int) { _ = expect_round_trip(seed) }

test "300 scripts with many bound variables keep their exact text" {
  set_time_limit(120s)
  texts = List.filled_by(300, expect_round_trip)

  // The hard case is a function that has several parameters and calls another.
  functions = texts.flat_map(text => text.lines()).filter(line => line.contains(")) Bool ("))
  expect functions.count(line => {
    line.cut_text(")) Bool (").0.contains(") (") and line.contains("($")
  }) > 300

  expect answers.hash(texts.join("")) == 10_726_831_130_048_374_233
}
