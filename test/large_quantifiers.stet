// Times formulas whose quantifiers bind many variables, and fails if one takes far more time or
// memory than its size calls for, or if its script has changed.

import smtlib { Builder, Sort, Term }
import tasks

import ./support/timing

table Workload         | size: Size | most_gigabytes: Int | hash: u64 {
  discarded_quantifier | 100_000    | 1                   | 2_816_269_385_502_748_324
}

fn variables(edit smt: Builder, count: Size, sort: Sort) -> List<Term> {
  List.filled_by(count, number => smt.variable("x{number}", sort))
}

// For all u, there exists w such that sum + z + u + more < w.
fn nested(edit smt: Builder, sum: Term, z: Term, more: [Term]) -> Term {
  (u, w) = (smt.variable("u", :int), smt.variable("w", :int))
  smt.forall([u], smt.exists([w], smt.less(smt.add([sum, z, u] + more), w)))
}

fn build(workload: Workload) -> Builder {
  var smt = Builder()
  (z, size) = (smt.variable("z", :int), workload.size)
  match workload {
    :discarded_quantifier => {
      xs = variables(edit smt, size, :int)
      sum = smt.add(xs)
      shared = nested(edit smt, sum, z, [])
      _ = smt.exists(xs, smt.less(sum, smt.int(0)))
      for k in 0..size {
        smt.assert(smt.forall([z], smt.or([shared, smt.equal(z, smt.int(k))])))
      }
    }
  }

  smt
}

fn main() -> u8 {
  for workload in Workload.all {
    // Each takes a second or two. In quadratic time it takes minutes.
    limits = tasks.Limits { cpu: :total(30s), memory: workload.most_gigabytes * 1_000_000_000 }
    text = timing.write(workload.name, limits, () => build(workload))
    if timing.hash(text) != workload.hash { return 1 }
  }

  0
}
