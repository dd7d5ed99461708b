// Writes some of the large scripts that README.md warns of, and the loop that avoids one. It fails
// if one has changed, or doesn't have the size that's given there.

import smtlib { Builder }
import tasks

import ./support/answers
import ./support/memories
import ./support/shapes
import ./support/timing

table Workload         | kilobytes: Int | hash: u64 {
  checkpoint_loop      | 238_276        | 1_079_171_450_619_544_469
  loop_with_names      | 591            | 5_441_213_809_071_622_719
  many_binders         | 54_127         | 10_915_162_292_205_683_111
  weakest_precondition | 32_461         | 4_697_778_822_294_896_409
  one_use_binds_many   | 92_798         | 2_587_759_896_368_557_803
}

const rounds = 3_000

fn build(workload: Workload) -> Builder {
  var smt = Builder()
  zero = smt.int(0)
  match workload {
    :checkpoint_loop | :loop_with_names => {
      var memory = memories.initial(edit smt)
      for round in 0..rounds {
        memory = memories.next(edit smt, memory, round)
        if workload is :loop_with_names {
          named = smt.variable("m{round}", :array(:int, :int))
          smt.assert(smt.equal(named, memory))
          memory = named
        }

        smt.push()
        smt.assert(smt.less(smt.select(memory, zero), zero))
        smt.check_sat()
        smt.pop()
      }
    }
    :many_binders => {
      (x, g) = (smt.variable("x", :int), smt.function("g", [:int], :int))
      var term = x
      for _ in 0..rounds { term = smt.apply(g, [term]) }
      for round in 0..rounds { smt.assert(smt.forall([x], smt.less(term, smt.int(round)))) }
    }
    :weakest_precondition => {
      xs = shapes.variables(edit smt, 1_000, :int)
      var goal = smt.less(smt.add(xs), zero)
      for x in reverse xs {
        conditions = [smt.less(x, zero), smt.greater(x, zero)]
        goal = smt.and(conditions.map(condition => smt.forall([x], smt.implies(condition, goal))))
      }

      smt.assert(goal)
    }
    :one_use_binds_many => {
      xs = shapes.variables(edit smt, rounds, :int)
      sum = smt.add(xs)
      smt.assert(smt.exists(xs, shapes.nested(edit smt, sum, smt.variable("z", :int), [])))
      for formula in shapes.share(edit smt, :one_used_often, sum, rounds) { smt.assert(formula) }
    }
  }

  smt
}

fn main() -> u8 {
  for workload in Workload.all {
    text = timing.write(workload.name, tasks.Limits {}, () => build(workload))
    if text.size / 1_000 != workload.kilobytes or answers.hash(text) != workload.hash { return 1 }
  }

  0
}
