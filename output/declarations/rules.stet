// Defines the terms that the claims of `plan` use.

part of declarations

// The declarations that a solver has. A push saves them, and a pop goes back to them. `newest` has
// those that came after the last step.
spec data Solver {
  known: SpecSet<Declaration>,
  newest: SpecSet<Declaration>,
  saved: List<SpecSet<Declaration>>,
}

spec fn solver_after(entries: [Entry]) -> Solver {
  last = entries.last() else return Solver { known: SpecSet(), newest: SpecSet(), saved: [] }
  Solver { known, newest, saved } = solver_after(entries[..entries.size - 1])
  match last {
    :declaration(new) => Solver { known: known.with_key(new), newest: newest.with_key(new), saved }
    :step(:run(:push)) => Solver { known, newest: SpecSet(), saved: saved + [known] }
    :step(:run(:pop)) if saved.last() is some(outer) => {
      Solver { known: outer, newest: SpecSet(), saved: saved[..saved.size - 1] }
    }
    :step(_) => Solver { known, newest: SpecSet(), saved }
  }
}

// Whether the solver always has what an entry needs, and never what it declares.
pub spec fn is_well_declared(graph: Graph, layout: Layout, entries: [Entry]) -> Bool {
  last = entries.last() else return true
  earlier = entries[..entries.size - 1]
  known = solver_after(earlier).known
  is_well_declared(graph, layout, earlier)
    and (every needed: Declaration {
      if last.needs(graph, layout, needed) { known.has(needed) }
    })
    and if last is :declaration(new) { not known.has(new) }
}

// Whether each declaration is needed by the next step.
pub spec fn declares_only_when_needed(graph: Graph, layout: Layout, entries: [Entry]) -> Bool {
  last = entries.last() else return true
  earlier = entries[..entries.size - 1]
  declares_only_when_needed(graph, layout, earlier) and every new: Declaration {
    if last is :step(_) and solver_after(earlier).newest.has(new) { last.needs(graph, layout, new) }
  }
}

// Whether each request comes straight after a check or another request, with nothing in between
// that would make the solver discard what it found.
pub spec fn keeps_models(entries: [Entry]) -> Bool {
  every at, entry in entries {
    if entry is :step(:run(command)) and command.needs_model() {
      at > 0 and entries[at - 1] is :step(:run(previous)) and previous.leaves_model()
    }
  }
}

spec fn Entry.needs(self, graph: Graph, layout: Layout, needed: Declaration) -> Bool {
  match self {
    :declaration(:sort(_)) | :step(:run(_)) => false
    :declaration(:function(id)) => needed.is_in_signature(graph, id)
    :step(:declare_variable(id) | :define(id) | :leave_unnamed(id) | :skip(id)) => {
      layout.terms.get(Int(id)) is some(placed) and needed.is_needed_by(graph, placed)
    }
  }
}

// This leaves out a term's operands, which have earlier steps of their own.
spec fn Declaration.is_needed_by(self, graph: Graph, placed: Placed) -> Bool {
  node = graph.nodes.get(Int(placed.node)) else return false
  @is_in_sort(node.sort)
    or (placed.form is :function(parameters) and @is_in_binder(graph, parameters))
    or match node.shape {
      :boolean(_) | :integer(_) | :variable(_) | :application(:operator(_), _) => false
      :application(:function(id), _) => @is_needed_to_apply(graph, id)
      :quantified(_, variables, _, patterns) => {
        placed.form is :plain
          and (@is_in_binder(graph, variables) or @is_in_patterns(graph, patterns))
      }
    }
}

spec fn Declaration.is_in_patterns(self, graph: Graph, patterns: [Pattern]) -> Bool {
  any pattern in patterns { @is_in_pattern(graph, pattern.tokens) }
}

spec fn Declaration.is_in_pattern(self, graph: Graph, tokens: [Token]) -> Bool {
  any token in tokens {
    token is :open(:function(id)) and @is_needed_to_apply(graph, id)
  }
}

spec fn Declaration.is_needed_to_apply(self, graph: Graph, id: FunctionId) -> Bool {
  self == :function(id) or @is_in_signature(graph, id)
}

spec fn Declaration.is_in_signature(self, graph: Graph, id: FunctionId) -> Bool {
  function = graph.functions.get(Int(id)) else return false
  @is_in_sort(function.result) or @is_in_sorts(function.arguments)
}

spec fn Declaration.is_in_binder(self, graph: Graph, variables: [NodeId]) -> Bool {
  any id in variables {
    graph.nodes.get(Int(id)) is some(node) and @is_in_sort(node.sort)
  }
}

spec fn Declaration.is_in_sorts(self, list: [Sort]) -> Bool {
  any sort in list { @is_in_sort(sort) }
}

spec fn Declaration.is_in_sort(self, sort: Sort) -> Bool {
  match sort {
    :bool | :int => false
    :array(index, element) => @is_in_sort(index) or @is_in_sort(element)
    :declared(name) => self == :sort(name)
  }
}

pub spec fn steps_in(entries: [Entry]) -> [Step] {
  last = entries.last() else return []
  earlier = steps_in(entries[..entries.size - 1])
  if last is :step(step) { earlier + [step] } else { earlier }
}
