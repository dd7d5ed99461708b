// Defines the terms that the claims of `place` use.

part of placement

// Whether each term is made of copies of its node's parts, in their order.
pub spec fn Layout.mirrors(self, graph: Graph) -> Bool {
  every id: PlacedId, _ in @terms { @mirrors_node(graph, @terms[id]) }
}

pub spec fn Layout.mirrors_node(self, graph: Graph, placed: Placed) -> Bool {
  node = graph.nodes.get(Int(placed.node)) else return false
  match placed.form {
    :plain => @are_copies(placed.operands, node.shape.parts())
    :function(parameters) => {
      placed.home is none
        and node.shape is :quantified(_, _, _, _)
        and @are_copies(placed.operands, [placed.node])
        and @terms[placed.operands[0]].form is :plain
        and are_parameters(graph, parameters, placed.node)
    }
    :call => {
      node.shape is :quantified(_, _, _, _)
        and placed.operands.first() is some(first)
        and @terms.get(Int(first)) is some(callee)
        and callee.node == placed.node
        and callee.form is :function(parameters)
        and @are_copies(placed.operands[1..], parameters)
    }
  }
}

spec fn are_parameters(graph: Graph, parameters: [NodeId], body: NodeId) -> Bool {
  every variable in parameters {
    graph.is_quantified(variable) and graph.is_free(variable, body)
  }
}

spec fn Layout.are_copies(self, ids: [PlacedId], nodes: [NodeId]) -> Bool {
  ids.size == nodes.size and every at, id in ids { @is_copy(id, nodes[at]) }
}

pub spec fn Layout.is_copy(self, id: PlacedId, node: NodeId) -> Bool {
  Int(id) < @terms.size and @terms[id].node == node and @terms[id].form is not :function(_)
}

pub spec fn Layout.operands_of(self, id: PlacedId) -> [PlacedId] {
  if Int(id) < @terms.size { @terms[id].operands } else { [] }
}

// Whether no term is inside itself.
pub spec fn Layout.is_acyclic(self) -> Bool {
  every id: PlacedId {
    every operand in @operands_of(id) { @rank(operand) < @rank(id) }
  }
}

// A call, its function and that function's body all have the same node.
pub spec fn Layout.rank(self, id: PlacedId) -> Int {
  placed = @terms.get(Int(id)) else return 0
  3 * Int(placed.node) + match placed.form {
    :plain => 0
    :function(_) => 1
    :call => 2
  }
}

pub spec fn Layout.find_root(self, formula: NodeId) -> PlacedId? { try @ids.get((formula, none)) }

// Whether `root` finds a copy of this formula that's outside every quantifier.
pub spec fn Layout.has_root(self, formula: NodeId) -> Bool {
  @find_root(formula) is some(id) and @is_copy(id, formula) and @terms[id].home is none
}

pub spec fn Layout.has_one_copy_per_home(self) -> Bool {
  every a: PlacedId, placed in @terms {
    every b: PlacedId {
      if @is_copy(a, placed.node) and @is_copy(b, placed.node) and @terms[b].home == placed.home {
        a == b
      }
    }
  }
}

// Whether each scope has a `let` for just the shared compound terms whose home it is. A term is
// listed before its parts, so that it's bound inside them.
pub spec fn Layout.lets_are_right(self, graph: Graph) -> Bool {
  every scope: PlacedId, binder in @terms {
    @is_newest_node_first(binder.lets) and every id: PlacedId, placed in @terms {
      binder.lets.has(id)
        == (placed.home == scope and placed.is_compound(graph) and @use_count(id) > 1)
    }
  }
}

spec fn Layout.is_newest_node_first(self, ids: [PlacedId]) -> Bool {
  (every id in ids { Int(id) < @terms.size }) and every at, id in ids {
    every earlier in 0..at { @terms[ids[earlier]].node > @terms[id].node }
  }
}

spec fn Layout.use_count(self, id: PlacedId) -> Int {
  @terms.sum(user => user.operands.count_of(id))
}

pub spec fn Placed.is_compound(self, graph: Graph) -> Bool {
  graph.nodes.get(Int(@node)) is some(node)
    and node.shape is :application(_, _) | :quantified(_, _, _, _)
}

// Whether a quantifier that holds others is written out in one place at most, whatever its homes.
pub spec fn Layout.never_multiplies(self, graph: Graph) -> Bool {
  every a: PlacedId, first in @terms {
    every b: PlacedId, second in @terms {
      if first.node == second.node and first.form is :plain and second.form is :plain {
        a == b or not nests_quantifiers(graph, first.node)
      }
    }
  }
}

spec fn nests_quantifiers(graph: Graph, term: NodeId) -> Bool {
  graph.nodes.get(Int(term)) is some(node)
    and node.shape is :quantified(_, _, body, _)
    and graph.has_quantifier(body)
}

pub spec fn Layout.homes_are_right(self, graph: Graph) -> Bool {
  every path: List<PlacedId> {
    if @is_path(path) and path.last() is some(id) {
      @terms[id].home == @innermost_binder(graph, path[..path.size - 1], @terms[id].node)
    }
  }
}

// Whether a function takes every variable of its body that's bound around any of its calls.
pub spec fn Layout.passes_bound_variables(self, graph: Graph) -> Bool {
  every path: List<PlacedId> {
    if @is_path(path) and path.last() is some(id) and @terms[id].form is :call {
      every variable: NodeId {
        if graph.is_free(variable, @terms[id].node) and not @parameters_for(id).has(variable) {
          @innermost_binder(graph, path[..path.size - 1], variable) is none
        }
      }
    }
  }
}

// The parameters of the function that a call is to.
spec fn Layout.parameters_for(self, call: PlacedId) -> [NodeId] {
  function = @operands_of(call).first() else return []
  placed = @terms.get(Int(function)) else return []
  if placed.form is :function(parameters) { parameters } else { [] }
}

// Whether each parameter gets a bound variable from some call. One that didn't would give a
// function its own copies of terms that it could share with the top level.
pub spec fn Layout.needs_every_parameter(self) -> Bool {
  every _: PlacedId, placed in @terms {
    every parameter: NodeId {
      if placed.form is :function(parameters) and parameters.has(parameter) {
        @is_passed_from_a_binder(placed.node, parameter)
      }
    }
  }
}

spec fn Layout.is_passed_from_a_binder(self, node: NodeId, variable: NodeId) -> Bool {
  any call in @terms {
    call.node == node and call.form is :call and any argument in call.operands {
      @is_copy(argument, variable) and @terms[argument].home is not none
    }
  }
}

// Whether the first term is at the top level, and each of the others is written inside the one
// before it. A function isn't written inside its calls, so it starts paths of its own.
spec fn Layout.is_path(self, path: [PlacedId]) -> Bool {
  (every id in path { Int(id) < @terms.size })
    and path.size > 0
    and @terms[path[0]].home is none
    and every at in 1..path.size {
      @terms[path[at - 1]].operands.has(path[at]) and @terms[path[at]].form is not :function(_)
    }
}

// The last of these terms that binds a variable which is free in the node.
spec fn Layout.innermost_binder(self, graph: Graph, around: [PlacedId], node: NodeId) -> PlacedId? {
  id = try around.last()
  placed = try @terms.get(Int(id))
  if graph.depends_on(node, placed.binds(graph)) { return id }
  @innermost_binder(graph, around[..around.size - 1], node)
}

// The variables that a term binds in its operands.
spec fn Placed.binds(self, graph: Graph) -> [NodeId] {
  match @form {
    :function(parameters) => parameters
    :plain
      if graph.nodes.get(Int(@node)) is some(node) and node.shape is :quantified(_, bound, _, _) =>
        bound
    else => []
  }
}
