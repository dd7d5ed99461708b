// Works out which variables each term depends on, and which terms have a quantifier in them.

import ../terms/graph { Graph, NodeId }
import ./number_set { NumberSet }

// Only a variable that some quantifier binds can limit where a term goes, so the sets leave out the
// rest. They hold positions in `quantified`.
pub type Dependencies {
  quantified: Set<NodeId>,
  pub readonly free: SideTable<NodeId, NumberSet>,
  pub readonly has_quantifier: SideTable<NodeId, Bool>,
}

pub fn Dependencies.new(graph: Graph) -> Dependencies {
  var found = Dependencies { quantified: Set(), free: SideTable(), has_quantifier: SideTable() }
  for node in graph.nodes {
    if node.shape is :quantified(_, variables, _) { found.quantified.extend(variables) }
  }

  for id: NodeId, node in graph.nodes {
    found.free.push(match node.shape {
      :variable(_) if found.quantified.position(id) is some(number) => NumberSet.of(number)
      :boolean(_) | :integer(_) | :variable(_) => :empty
      :application(_, operands) => found.free_in(operands)
      :quantified(_, variables, body) => found.free[body].without(found.free_in(variables))
    })

    found.has_quantifier.push(match node.shape {
      :boolean(_) | :integer(_) | :variable(_) => false
      :application(_, operands) => operands.any(operand => found.has_quantifier[operand])
      :quantified(_, _, _) => true
    })
  }

  found
}

pub fn Dependencies.list_free(self, term: NodeId) -> List<NodeId> {
  @free[term].list().map(number => @quantified.key_at(number))
}

// Returns the variables that are free in any of these terms.
pub fn Dependencies.free_in(self, terms: [NodeId]) -> NumberSet {
  var variables = NumberSet.empty
  for id in terms { variables = variables.union(@free[id]) }
  variables
}
