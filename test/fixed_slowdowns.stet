// Times formulas that were once reported as slow, just as they were reported. It fails if one takes
// far more time or memory than its size calls for, or if its script has changed. The next such
// formula gets a row here when it's fixed.

import smtlib { Builder }
import tasks

import ./support/answers
import ./support/shapes
import ./support/timing

table Workload         | size: Size | most_gigabytes: Int | hash: u64 {
  discarded_quantifier | 100_000    | 1                   | 2_816_269_385_502_748_324
  each_used_twice      | 60_000     | 1                   | 3_672_573_215_564_757_715
  circuit              | 20_000     | 1                   | 15_879_657_597_398_185_877
  larger_circuit       | 40_000     | 2                   | 12_010_043_670_938_436_372
  divided_circuit      | 20_000     | 1                   | 16_191_748_407_718_617_911
}

fn build(workload: Workload) -> Builder {
  var smt = Builder()
  size = workload.size
  match workload {
    :discarded_quantifier => {
      xs = shapes.variables(edit smt, size, :int)
      sum = smt.add(xs)
      _ = smt.exists(xs, smt.less(sum, smt.int(0)))
      for formula in shapes.share(edit smt, :one_used_often, sum, size) { smt.assert(formula) }
    }
    :each_used_twice => {
      xs = shapes.variables(edit smt, size, :int)
      sum = smt.add(xs)
      smt.assert(smt.exists(xs, smt.less(sum, smt.int(0))))
      for formula in shapes.share(edit smt, :many_used_twice, sum, size) { smt.assert(formula) }
    }
    :circuit | :larger_circuit | :divided_circuit => {
      xs = shapes.variables(edit smt, size, :bool)
      output = smt.or(shapes.circuit(edit smt, xs, 20))
      split = if workload is :divided_circuit { size / 2 } else { size }
      smt.assert(smt.forall(xs[..split], smt.exists(xs[split..], output)))
    }
  }

  smt
}

fn main() -> u8 {
  for workload in Workload.all {
    // Each takes a second or two. In quadratic time it takes minutes.
    limits = tasks.Limits { cpu: :total(30s), memory: workload.most_gigabytes * 1_000_000_000 }
    text = timing.write(workload.name, limits, () => build(workload))
    if answers.hash(text) != workload.hash { return 1 }
  }

  0
}
