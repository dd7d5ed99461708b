// Times large formulas of several shapes, and fails if a script isn't linear in its formula's size,
// or doesn't write each round's terms exactly once.

import smtlib { Builder, Term }

type Workload =
  | deep_sharing
  | many_checkpoints
  | many_quantifiers
  | wide_quantifier
  | nested_quantifiers

const rounds = 100_000
const most_bytes_per_round = 250

// A claim about a program that increments one cell after another. Each state of its memory uses the
// one before it twice.
fn about_increments(edit smt: Builder, addresses: [Term]) -> Term {
  first = smt.variable("memory", :array(:int, :int))
  var memory = first
  for address in addresses {
    memory = smt.store(memory, address, smt.add([smt.select(memory, address), smt.int(1)]))
  }

  smt.equal(first, memory)
}

fn build(workload: Workload) -> Builder {
  var smt = Builder()
  xs = List.filled_by(rounds, number => smt.variable("x{number}", :int))
  match workload {
    :deep_sharing => smt.assert(about_increments(edit smt, xs))
    :many_checkpoints => for x in xs {
      smt.push()
      smt.assert(about_increments(edit smt, [x]))
      smt.pop()
    }
    :many_quantifiers => for x in xs {
      smt.assert(smt.forall([x], about_increments(edit smt, [x])))
    }
    :wide_quantifier => smt.assert(smt.forall(xs, about_increments(edit smt, xs)))
    :nested_quantifiers => {
      var formula = about_increments(edit smt, xs)
      for x in reverse xs { formula = smt.exists([x], formula) }
      smt.assert(formula)
    }
  }

  smt
}

fn main() -> u8 {
  for workload in Workload.all {
    start = Clock.monotonic()
    text = build(workload).script().text
    Console.print("{workload.name}: {text.size.with_commas()} bytes in {Clock.monotonic() - start}")
    if text.size > most_bytes_per_round * rounds { return 1 }
    if ["(store ", "(select ", "(+ "].any(head => text.count(head) != rounds) { return 1 }
  }

  0
}
