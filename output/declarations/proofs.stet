// Says what's true partway through a plan.

part of declarations

spec fn agrees(solver: Solver, declared: Set<Declaration>, checkpoints: [Size]) -> Bool {
  knows_first(solver.known, declared, declared.size)
    and solver.saved.size == checkpoints.size
    and every level, count in checkpoints {
      count <= declared.size
        and knows_first(solver.saved[level], declared, count)
        and every outer in 0..level { checkpoints[outer] <= count }
    }
}

spec fn knows_first(known: SpecSet<Declaration>, declared: Set<Declaration>, count: Int) -> Bool {
  every item: Declaration {
    known.has(item) == (declared.position(item) is some(at) and at < count)
  }
}

spec fn Planner.is_new(self, item: Declaration) -> Bool { solver_after(@entries).newest.has(item) }

// Whether a declaration has been made since then if it was needed and missing, and otherwise not.
spec fn Planner.has_added(self, earlier: Planner, item: Declaration, is_needed: Bool) -> Bool {
  @declared.has(item) == (earlier.declared.has(item) or is_needed)
    and @is_new(item) == (earlier.is_new(item) or (is_needed and not earlier.declared.has(item)))
}
