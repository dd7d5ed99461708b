// Says what's true partway through a schedule.

part of schedule

spec fn tracks(introduced: Given<PlacedId, Size>, solver: Solver) -> Bool {
  introduced.agrees(solver.known, solver.saved, (known, id, note) => {
    if note is some(at) { known.get(id) == Position { at } } else { not known.has(id) }
  })
}

spec fn Visit.term(self) -> PlacedId {
  match self {
    :enter(id) | :leave(id) => id
  }
}

// A term that's waiting to be left isn't introduced yet. All that's above it on the stack is inside
// it, and includes each operand that it still lacks.
spec fn Schedule.can_finish(self, visits: [Visit]) -> Bool {
  every at, visit in visits {
    if visit is :leave(id) {
      not @introduced.items.has(id)
        and (every above in at + 1..visits.size {
          @layout.rank(visits[above].term()) < @layout.rank(id)
        })
        and every operand in @layout.operands_of(id) { @will_have(operand, visits, at + 1) }
    }
  }
}

spec fn Schedule.will_have(self, id: PlacedId, visits: [Visit], first: Int) -> Bool {
  @introduced.items.has(id) or any at, visit in visits { at >= first and visit.term() == id }
}

// Whether each unnamed term will have one use at most, once the terms that are waiting to be left
// are introduced and the roots are used. A use that's yet to be entered doesn't count, since
// entering it will name the term.
spec fn Schedule.will_name_shared_terms(self, visits: [Visit], roots: [PlacedId]) -> Bool {
  (every id: PlacedId {
    @introduced.items.has(id) or coming_uses(@layout, visits, roots, id) <= 0
  })
    and every at, step in @steps {
      if step is :leave_unnamed(id) {
        coming = if @introduced.items.get(id) == at {
          coming_uses(@layout, visits, roots, id)
        } else {
          0
        }

        use_count(@layout, @steps, id, at) + coming <= 1
      }
    }
}

// Whether commands that use just these terms can be run, with nothing more introduced or named.
spec fn Schedule.is_ready_for(self, roots: [PlacedId]) -> Bool {
  (every root in roots { @introduced.items.has(root) }) and @will_name_shared_terms([], roots)
}

spec fn needs_of(layout: Layout, commands: [Command]) -> [PlacedId] {
  commands.flat_map(command => Step.run(command).needs(layout))
}

// Whether `will_name_shared_terms` still holds once this visit is off the top of the stack.
spec fn Schedule.has_made_visit(self, earlier: Schedule, visit: Visit) -> Bool {
  every visits: List<Visit> {
    every roots: List<PlacedId> {
      if earlier.will_name_shared_terms(visits + [visit], roots) {
        @will_name_shared_terms(visits, roots)
      }
    }
  }
}

// The uses of a term by the coming commands and the waiting terms, less those that have a visit.
spec fn coming_uses(layout: Layout, visits: [Visit], roots: [PlacedId], id: PlacedId) -> Int {
  roots.count_of(id) + visits.sum(visit => visit.coming_uses(layout, id))
}

spec fn Visit.coming_uses(self, layout: Layout, id: PlacedId) -> Int {
  as_operand = if self is :leave(user) { layout.operands_of(user).count_of(id) } else { 0 }
  if @term() == id { as_operand - 1 } else { as_operand }
}

proof fn entering_covers_each_use(layout: Layout, operands: [PlacedId], id: PlacedId) {
  claim operands.reversed()
      .map(operand => Visit.enter(operand))
      .sum(visit => visit.coming_uses(layout, id))
    == -operands.count_of(id)
}

proof fn later_steps_are_unused(layout: Layout, script: [Step], id: PlacedId, at: Int) {
  require at >= script.size
  decreases script.size

  claim use_count(layout, script, id, at) == 0
  claim solver_after(script).known.get(id) != Position { at }
  claim every known in solver_after(script).saved { known.get(id) != Position { at } }

  if script.size > 0 {
    later_steps_are_unused(layout, script[..script.size - 1], id, at)
  }
}

proof fn naming_changes_nothing_else(layout: Layout, before: [Step], after: [Step]) {
  require before.size == after.size
  require every at, step in before {
    after[at] == step or (step is :leave_unnamed(id) and after[at] == :define(id))
  }

  decreases before.size

  claim identical(solver_after(after), solver_after(before))
  claim is_well_scoped(layout, after) == is_well_scoped(layout, before)
  claim commands_in(after) == commands_in(before)
  claim every id: PlacedId {
    every at: Size {
      use_count(layout, after, id, at) == use_count(layout, before, id, at)
    }
  }

  if before.size > 0 {
    naming_changes_nothing_else(layout, before[..before.size - 1], after[..after.size - 1])
  }
}
