// Says what's true partway through a schedule.

part of schedule

spec fn agrees(solver: Solver, introduced: Map<PlacedId, Size>, checkpoints: [Size]) -> Bool {
  knows_first(solver.known, introduced, introduced.size)
    and solver.saved.size == checkpoints.size
    and every level, count in checkpoints {
      count <= introduced.size
        and knows_first(solver.saved[level], introduced, count)
        and every outer in 0..level { checkpoints[outer] <= count }
    }
}

spec fn knows_first(
  known: SpecMap<PlacedId, Int>,
  introduced: Map<PlacedId, Size>,
  count: Int,
) -> Bool {
  every id: PlacedId {
    if introduced.position(id) is some(position) and position < count {
      known.get(id) is some(at) and at == introduced[id]
    } else {
      not known.has(id)
    }
  }
}

spec fn Visit.term(self) -> PlacedId {
  match self {
    :enter(id) | :leave(id) => id
  }
}

// A term that's waiting to be left isn't introduced yet. All that's above it on the stack is inside
// it, and includes each operand that it still lacks.
spec fn Schedule.can_finish(self, visits: [Visit]) -> Bool {
  every at, visit in visits {
    if visit is :leave(id) {
      not @introduced.has(id)
        and (every above in at + 1..visits.size {
          @layout.rank(visits[above].term()) < @layout.rank(id)
        })
        and every operand in @layout.operands_of(id) { @will_have(operand, visits, at + 1) }
    }
  }
}

spec fn Schedule.will_have(self, id: PlacedId, visits: [Visit], first: Int) -> Bool {
  @introduced.has(id) or any at, visit in visits { at >= first and visit.term() == id }
}

proof fn naming_changes_nothing_else(layout: Layout, before: [Step], after: [Step]) {
  require before.size == after.size
  require every at, step in before {
    after[at] == step or (step is :leave_unnamed(id) and after[at] == :define(id))
  }

  decreases before.size

  claim identical(solver_after(after), solver_after(before))
  claim is_well_scoped(layout, after) == is_well_scoped(layout, before)
  claim commands_in(after) == commands_in(before)

  if before.size > 0 {
    naming_changes_nothing_else(layout, before[..before.size - 1], after[..after.size - 1])
  }
}
