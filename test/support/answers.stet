// Puts what the package answers in a form that a test can compare, here and in tests/.

import siphash
import smtlib { Builder, Problem, Term }

// A test pins the exact text of a large script, or of many, by this.
pub fn hash(text: Str) -> u64 { siphash.siphash13([0; 16], 0, text) }

// Returns the message that a call is refused with, or none if it's accepted.
pub fn refusal<T>(call: fn() -> T fails Problem) -> Text? {
  _ = call() catch problem { return "{problem}" }
  none
}

// The same for "for all of these variables, true", with these patterns.
pub fn try_patterns(edit smt: Builder, variables: [Term], patterns: [List<Term>]) -> Text? {
  refusal(() => smt.forall(variables, smt.bool(true), patterns))
}
