// Says when a term is too large for a pattern, and shows that it then stays so. Only claims use
// this, both those of the checker and those of what it remembers.

import ../graph { Graph, NodeId }

pub spec fn is_too_large(graph: Graph, variables: [NodeId], term: NodeId) -> Bool {
  full_count(graph, variables, term) > 1_000
}

// How many applications mention the variables, when a term is written out in full.
pub spec fn full_count(graph: Graph, variables: [NodeId], term: NodeId) -> Int {
  decreases (Int(term), 1, 0)

  claim result >= 0

  node = graph.nodes.get(Int(term)) else return 0
  :application(_, operands) = node.shape else return 0
  if not graph.depends_on(term, variables) { return 0 }
  1 + total_count(graph, variables, operands, term)
}

// Operands always come before the term that uses them, and testing that shows that this ends.
spec fn total_count(graph: Graph, variables: [NodeId], operands: [NodeId], user: NodeId) -> Int {
  decreases (Int(user), 0, operands.size)

  claim result >= 0

  last = operands.last() else return 0
  if last >= user { return 0 }
  total_count(graph, variables, operands[..operands.size - 1], user)
    + full_count(graph, variables, last)
}

pub proof fn total_is_a_sum(graph: Graph, variables: [NodeId], operands: [NodeId], user: NodeId) {
  require every id in operands { id < user }
  decreases operands.size

  claim total_count(graph, variables, operands, user)
    == operands.sum(id => full_count(graph, variables, id))

  if operands.size > 0 {
    total_is_a_sum(graph, variables, operands[..operands.size - 1], user)
  }
}

// A count can only go up when a graph has grown, or when more of a term's variables are bound.
pub proof fn count_grows(graph: Graph, few: [NodeId], later: Graph, many: [NodeId], term: NodeId) {
  require graph.nodes.is_prefix_of(later.nodes)
  require every variable in few {
    if graph.is_free(variable, term) { many.has(variable) }
  }

  decreases (Int(term), 1, 0)

  claim full_count(graph, few, term) <= full_count(later, many, term)

  if graph.nodes.get(Int(term)) is some(node) and node.shape is :application(_, operands) {
    prove every variable in few {
      if graph.is_free(variable, term) { later.is_free(variable, term) }
    } by {
      stays_free_as_graph_grows(graph, later, variable, term)
    }

    total_grows(graph, few, later, many, operands, term)
  }
}

proof fn total_grows(
  graph: Graph,
  few: [NodeId],
  later: Graph,
  many: [NodeId],
  operands: [NodeId],
  user: NodeId,
) {
  require graph.nodes.is_prefix_of(later.nodes)
  require every variable in few {
    every id in operands {
      if graph.is_free(variable, id) { many.has(variable) }
    }
  }

  decreases (Int(user), 0, operands.size)

  claim total_count(graph, few, operands, user) <= total_count(later, many, operands, user)

  if operands.last() is some(last) and last < user {
    count_grows(graph, few, later, many, last)
    total_grows(graph, few, later, many, operands[..operands.size - 1], user)
  }
}

proof fn stays_free_as_graph_grows(graph: Graph, later: Graph, variable: NodeId, term: NodeId) {
  require graph.nodes.is_prefix_of(later.nodes) and graph.is_free(variable, term)
  decreases Int(term)

  claim later.is_free(variable, term)

  prove every id in graph.nodes[term].shape.parts() {
    if graph.is_free(variable, id) { later.is_free(variable, id) }
  } by {
    stays_free_as_graph_grows(graph, later, variable, id)
  }
}
