// Times large formulas of several shapes, and fails if a script or the memory that it takes isn't
// linear in its formula's size, or if it doesn't write each round's terms exactly once.

import smtlib { Builder, Term }
import tasks

type Workload =
  | deep_sharing
  | many_checkpoints
  | many_quantifiers
  | wide_quantifier
  | nested_quantifiers
  | two_histories

const rounds = 100_000
const most_bytes_per_round = 250
const limits = tasks.Limits { memory: 8_000 * rounds }

// The new state of the memory uses the old one twice.
fn increment(edit smt: Builder, memory: Term, address: Term) -> Term {
  smt.store(memory, address, smt.add([smt.select(memory, address), smt.int(1)]))
}

// A claim about a program that increments one cell after another.
fn about_increments(edit smt: Builder, addresses: [Term]) -> Term {
  first = smt.variable("memory", :array(:int, :int))
  var memory = first
  for address in addresses { memory = increment(edit smt, memory, address) }
  smt.equal(first, memory)
}

// A claim that two such programs, which take the addresses in turn, agree after every step. Each
// comparison joins two large sets of variables, neither of which was made from the other.
fn about_two_histories(edit smt: Builder, addresses: [Term]) -> Term {
  first = smt.variable("memory", :array(:int, :int))
  var memories = [first, first], comparisons = List<Term>()
  for at, address in addresses {
    memories[at % 2] = increment(edit smt, memories[at % 2], address)
    comparisons.push(smt.equal(memories[0], memories[1]))
  }

  smt.and(comparisons)
}

fn build(workload: Workload) -> Builder {
  var smt = Builder()
  xs = List.filled_by(rounds, number => smt.variable("x{number}", :int))
  match workload {
    :deep_sharing => smt.assert(about_increments(edit smt, xs))
    :many_checkpoints => for x in xs {
      smt.push()
      smt.assert(about_increments(edit smt, [x]))
      smt.pop()
    }
    :many_quantifiers => for x in xs {
      smt.assert(smt.forall([x], about_increments(edit smt, [x])))
    }
    :wide_quantifier => smt.assert(smt.forall(xs, about_increments(edit smt, xs)))
    :nested_quantifiers => {
      var formula = about_increments(edit smt, xs)
      for x in reverse xs { formula = smt.exists([x], formula) }
      smt.assert(formula)
    }
    :two_histories => smt.assert(smt.forall(xs, about_two_histories(edit smt, xs)))
  }

  smt
}

fn main() -> u8 {
  for workload in Workload.all {
    start = Clock.monotonic()
    text = tasks.isolated(limits: limits, () => build(workload).script().text)
    Console.print("{workload.name}: {text.size.with_commas()} bytes in {Clock.monotonic() - start}")
    if text.size > most_bytes_per_round * rounds { return 1 }
    if ["(store ", "(select ", "(+ "].any(head => text.count(head) != rounds) { return 1 }
  }

  0
}
