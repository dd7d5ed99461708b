// Defines the terms that the claims of `steps` use.

part of schedule

// Whether the solver still has what a check found, if this was the last thing that it read.
pub spec fn Command.leaves_model(self) -> Bool { self is :check_sat | :get_model | :get_value(_) }

pub spec fn Command.needs_model(self) -> Bool { self is :get_model | :get_value(_) }

// Whether each request comes straight after a check or another request.
pub spec fn asks_in_time(commands: [Command]) -> Bool {
  every at, command in commands {
    if command.needs_model() { at > 0 and commands[at - 1].leaves_model() }
  }
}

// Whether that's so of these steps too, with no term introduced in between.
pub spec fn keeps_models(script: [Step]) -> Bool {
  every at, step in script {
    if step is :run(command) and command.needs_model() {
      at > 0 and script[at - 1] is :run(previous) and previous.leaves_model()
    }
  }
}

// Whether the layout has each term that a command writes.
pub spec fn Command.is_placed(self, layout: Layout) -> Bool {
  match self {
    :assert(id) => layout.has_root(id)
    :get_value(ids) => every id in ids { layout.has_root(id) }
    :push | :pop | :check_sat | :get_model => true
  }
}

// A proof's list may be too long for its positions to fit in a SpecMap's Ints.
spec data Position { at: Int }

// What a solver has been given, with the position of the step that gave it each term. A push saves
// that, and a pop goes back to it.
spec data Solver { known: SpecMap<PlacedId, Position>, saved: List<SpecMap<PlacedId, Position>> }

spec fn solver_after(script: [Step]) -> Solver {
  last = script.last() else return Solver { known: SpecMap(), saved: [] }
  Solver { known, saved } = solver_after(script[..script.size - 1])
  match last {
    :run(:push) => Solver { known, saved: saved + [known] }
    :run(:pop) if saved.last() is some(outer) => Solver {
      known: outer,
      saved: saved[..saved.size - 1],
    }
    :run(_) => Solver { known, saved }
    :declare_variable(id) | :define(id) | :leave_unnamed(id) | :skip(id) => {
      Solver { known: known.with_entry(id, Position { at: script.size - 1 }), saved }
    }
  }
}

// Whether the solver always has the terms that a step needs, and never the one that it introduces.
pub spec fn is_well_scoped(layout: Layout, script: [Step]) -> Bool {
  last = script.last() else return true
  earlier = script[..script.size - 1]
  known = solver_after(earlier).known
  is_well_scoped(layout, earlier)
    and (every id in last.needs(layout) { known.has(id) })
    and if last.term() is some(id) { not known.has(id) }
}

// Whether each term that has no name, and so is written where it's used, has one use at most.
pub spec fn names_shared_terms(layout: Layout, script: [Step]) -> Bool {
  every at, step in script {
    if step is :leave_unnamed(id) { use_count(layout, script, id, at) <= 1 }
  }
}

// How many times a term is needed while the solver has it from the step at this position.
spec fn use_count(layout: Layout, script: [Step], id: PlacedId, at: Int) -> Int {
  last = script.last() else return 0
  earlier = script[..script.size - 1]
  new_uses = if solver_after(earlier).known.get(id) is some(position) and position.at == at {
    last.needs(layout).count_of(id)
  } else {
    0
  }

  use_count(layout, earlier, id, at) + new_uses
}

spec fn Step.term(self) -> PlacedId? {
  match self {
    :declare_variable(id) | :define(id) | :leave_unnamed(id) | :skip(id) => id
    :run(_) => none
  }
}

spec fn Step.needs(self, layout: Layout) -> [PlacedId] {
  match self {
    :declare_variable(id) | :define(id) | :leave_unnamed(id) | :skip(id) => layout.operands_of(id)
    :run(:assert(formula)) if layout.find_root(formula) is some(root) => [root]
    :run(:get_value(terms)) => terms.filter_map(term => layout.find_root(term))
    :run(_) => []
  }
}

// Whether a step introduces its term in the right way, as by declaring a variable that isn't bound.
pub spec fn Step.suits_its_term(self, graph: Graph, layout: Layout) -> Bool {
  id = @term() else return true
  placed = layout.terms.get(Int(id)) else return false
  if placed.home is not none { return self is :skip(_) }
  if placed.form is :function(_) { return self is :define(_) }

  node = graph.nodes.get(Int(placed.node)) else return false
  match node.shape {
    :boolean(_) | :integer(_) => self is :skip(_)
    :variable(_) => self is :declare_variable(_)
    :application(_, _) | :quantified(_, _, _, _) => self is :define(_) | :leave_unnamed(_)
  }
}

pub spec fn commands_in(script: [Step]) -> [Command] {
  last = script.last() else return []
  earlier = commands_in(script[..script.size - 1])
  if last is :run(command) { earlier + [command] } else { earlier }
}
