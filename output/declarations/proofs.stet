// Says what's true partway through a plan.

part of declarations

spec fn tracks(declared: Given<Declaration, ()>, solver: Solver) -> Bool {
  declared.agrees(
    solver.known,
    solver.saved,
    (known, item, note) => known.has(item) == (note is not none),
  )
}

spec fn Planner.is_new(self, item: Declaration) -> Bool { solver_after(@entries).newest.has(item) }

// Whether a declaration has been made since then if it was needed and missing, and otherwise not.
spec fn Planner.has_added(self, earlier: Planner, item: Declaration, is_needed: Bool) -> Bool {
  @declared.items.has(item) == (earlier.declared.items.has(item) or is_needed)
    and @is_new(item)
      == (earlier.is_new(item) or (is_needed and not earlier.declared.items.has(item)))
}

// A request needs no declaration of its own, so none can come just before it.
proof fn declaring_keeps_models(graph: Graph, layout: Layout, entries: [Entry]) {
  require declares_only_when_needed(graph, layout, entries)
  require schedule.keeps_models(steps_in(entries))
  decreases entries.size

  claim keeps_models(entries)

  if entries.size > 0 {
    earlier = entries[..entries.size - 1]
    declaring_keeps_models(graph, layout, earlier)
  }
}
