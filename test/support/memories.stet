// A memory that grows by one `store` in each round, so that each state holds all the earlier ones.

import smtlib { Builder, Term }

pub fn initial(edit smt: Builder) -> Term { smt.variable("m", :array(:int, :int)) }

pub fn address(edit smt: Builder, round: Size) -> Term { smt.variable("a{round}", :int) }

// Stores a value at the round's own address. With no value, it stores the round's number.
pub fn next(edit smt: Builder, memory: Term, round: Size, value: Term? = none) -> Term {
  smt.store(memory, address(edit smt, round), value else smt.int(round))
}

// Returns the memory after each round.
pub fn grow(edit smt: Builder, first: Term, rounds: Size, value: Term? = none) -> List<Term> {
  var memory = first
  List.filled_by(rounds, round => {
    memory = next(edit smt, memory, round, value)
    memory
  })
}
