// Adds quantifiers over the inputs of a large formula, for every mix of its shape and theirs. It
// fails unless that costs within a few times what the formula does without them. A new shape goes
// in support/shapes.stet, and is then tried in every mix.

import smtlib { Builder }
import tasks

import ./support/shapes { Binders, Core, Sharing }
import ./support/timing

// What becomes of the added quantifiers. The last makes the inputs a function's parameters.
type Use = discarded | asserted_apart | around_all | around_one_copy

const input_count = 20_000
const most_memory = 400_000_000

fn build(core: Core, sharing: Sharing, added: (Binders, Use)?) -> Builder {
  var smt = Builder()
  inputs = shapes.variables(edit smt, input_count, :int)
  term = shapes.combine(edit smt, core, inputs)
  var formula = smt.and(shapes.share(edit smt, sharing, term, input_count))
  if added is some((binders, use)) {
    is_negative = smt.less(term, smt.int(0))
    match use {
      :discarded => _ = shapes.bind(edit smt, binders, inputs, is_negative)
      :asserted_apart => smt.assert(shapes.bind(edit smt, binders, inputs, is_negative))
      :around_all => formula = shapes.bind(edit smt, binders, inputs, formula)
      :around_one_copy => smt.assert(shapes.bind(edit smt, binders, inputs, formula))
    }
  }

  smt.assert(formula)
  smt
}

// README.md warns of a circuit whose inputs each have their own binder, and of many calls that each
// pass many variables.
fn meets_a_limit(core: Core, sharing: Sharing, binders: Binders, use: Use) -> Bool {
  (core is :circuit and binders is :one_for_each and use is not :discarded)
    or (sharing is not :used_once and use is :around_all | :around_one_copy)
}

fn main() -> u8 {
  for core in Core.all {
    for sharing in Sharing.all {
      start = Clock.monotonic()
      plain = timing.write("{core} {sharing}", tasks.Limits {}, () => build(core, sharing, none))
      cpu = (Clock.monotonic() - start) * 5 + 2s
      limits = tasks.Limits { cpu: :total(cpu), memory: most_memory }
      for binders in Binders.all {
        for use in Use.all {
          if meets_a_limit(core, sharing, binders, use) { continue }

          label = "{core} {sharing} {binders} {use}"
          text = timing.write(label, limits, () => build(core, sharing, (binders, use)))
          if use is :discarded and text != plain { return 1 }
        }
      }
    }
  }

  0
}
