// Remembers the terms that earlier patterns were made of. Many patterns may share one large term,
// such as the state of a memory, and searching it again for each would take quadratic time.

import ./graph { Graph, NodeId }

// No term here is a quantifier, and each comes after its operands. So none holds a quantifier, and
// none mentions a variable that comes later or isn't here.
pub type Searched { pub readonly terms: Set<NodeId> }

pub fn Searched.new() -> Searched { Searched { terms: Set() } }

// Counts the terms that come before any of these variables.
pub fn Searched.count_before(self, variables: [NodeId]) -> Size {
  var count = @terms.size
  for variable in variables {
    if @terms.position(variable) is some(at) { count = min(count, at) }
  }

  count
}

// Adds the applications that a quantifier's search found. It first drops that quantifier's
// variables and all that follows them, since they're likely to be bound again, and would hide
// what's added.
pub fn Searched.update(edit self, graph: Graph, variables: [NodeId], applications: [NodeId]) {
  for at in reverse @count_before(variables)..@terms.size { @terms.swap_remove(@terms.key_at(at)) }
  for id in applications {
    if not @terms.has(id) { @add(graph, id) }
  }
}

fn Searched.add(edit self, graph: Graph, id: NodeId) {
  :application(_, operands) = graph.nodes[id].shape else panic("only applications are given")
  for operand in operands {
    if graph.nodes[operand].shape.is_compound() and not @terms.has(operand) {
      panic("a search finds a term's operands first")
    }

    @terms.add(operand)
  }

  @terms.add(id)
}
