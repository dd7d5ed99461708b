// Adds quantifiers over the inputs of a large formula, for every mix of its shape and theirs. It
// fails unless that costs within a few times what the formula does without them.

import smtlib { Builder }
import tasks

import ./support/shapes { Binders, Core, Sharing }
import ./support/timing

const input_count = 20_000
const most_memory = 400_000_000

fn build(core: Core, sharing: Sharing, added: Binders?) -> Builder {
  var smt = Builder()
  inputs = shapes.variables(edit smt, input_count, :int)
  term = shapes.combine(edit smt, core, inputs)
  formula = smt.and(shapes.share(edit smt, sharing, term, input_count))
  if added is some(binders) {
    _ = shapes.bind(edit smt, binders, inputs, smt.less(term, smt.int(0)))
  }

  smt.assert(formula)
  smt
}

fn main() -> u8 {
  for core in Core.all {
    for sharing in Sharing.all {
      start = Clock.monotonic()
      plain = timing.write("{core} {sharing}", tasks.Limits {}, () => build(core, sharing, none))
      cpu = (Clock.monotonic() - start) * 5 + 2s
      limits = tasks.Limits { cpu: :total(cpu), memory: most_memory }
      for binders in Binders.all {
        label = "{core} {sharing} {binders}"
        if timing.write(label, limits, () => build(core, sharing, binders)) != plain { return 1 }
      }
    }
  }

  0
}
