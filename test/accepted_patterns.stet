// Times formulas that have a pattern in each round, and fails if one takes far longer than it would
// in linear time, or if a script writes the memory that its patterns share more than once.

import smtlib { Builder, Sort, Term }
import tasks

import ./support/memories
import ./support/shapes
import ./support/timing

type Workload =
  | one_variable
  | newest_memory_first
  | variable_for_each
  | nested_axioms
  | sort_for_each

const rounds = 100_000

fn axiom(edit smt: Builder, variable: Term, cell: Term) -> Term {
  smt.forall([variable], smt.at_least(cell, smt.int(0)), [[cell]])
}

fn build(workload: Workload) -> Builder {
  var smt = Builder()
  (i, j) = (smt.variable("i", :int), smt.variable("j", :int))
  xs = shapes.variables(edit smt, rounds, :int)
  var states = memories.grow(edit smt, memories.initial(edit smt), rounds)
  if workload is :newest_memory_first { states.reverse() }

  for round, memory in states {
    smt.assert(match workload {
      :one_variable | :newest_memory_first => axiom(edit smt, i, smt.select(memory, i))
      :variable_for_each => axiom(edit smt, xs[round], smt.select(memory, xs[round]))
      :nested_axioms => {
        row = smt.select(memory, j)
        cell = smt.apply(smt.function("cell", [:int, :int], :int), [row, i])
        smt.forall([j], axiom(edit smt, i, cell), [[row]])
      }
      :sort_for_each => {
        sort = Sort.declared("Ref{round}")
        ref = smt.variable("ref{round}", sort)
        address = smt.apply(smt.function("address{round}", [sort], :int), [ref])
        axiom(edit smt, ref, smt.select(memory, address))
      }
    })
  }

  smt
}

fn main() -> u8 {
  // Each takes about a second. Searching the whole memory in every round takes several minutes.
  limits = tasks.Limits { cpu: :total(60s), memory: 10_000 * rounds }
  for workload in Workload.all {
    text = timing.write(workload.name, limits, () => build(workload))
    if text.count("(store ") != rounds or text.count(":pattern") != text.count("(forall") {
      return 1
    }
  }

  0
}
