// Works out which variables each term depends on.

import ../terms/graph { Graph, NodeId, quantifier_parts }
import ./number_set { Number, NumberSet, Unions }

// Only a variable that's bound somewhere in the script can limit where a term goes, so the sets
// leave out the rest. They hold positions in `quantified`. A term that isn't in the script has
// none.
pub type Dependencies { quantified: Set<NodeId>, pub readonly free: SideTable<NodeId, NumberSet> }

pub spec fn Dependencies.describes(self, graph: Graph) -> Bool {
  (every variable: NodeId { @quantified.has(variable) == graph.is_quantified(variable) })
    and @describes_first(graph, graph.nodes.size)
}

spec fn Dependencies.describes_first(self, graph: Graph, count: Int) -> Bool {
  @free.items.size == count and every term: NodeId {
    if Int(term) < count { @is_free_set(graph, @free[term], term) }
  }
}

spec fn Dependencies.is_free_set(self, graph: Graph, set: NumberSet, term: NodeId) -> Bool {
  every number: Number {
    set.has(number)
      == (0 <= number.value < @quantified.size
        and graph.is_free(@quantified.key_at(number.value), term))
  }
}

// Whether the terms whose sets overlap this one are just those that depend on these variables.
pub spec fn Dependencies.stands_for(
  self,
  graph: Graph,
  set: NumberSet,
  variables: [NodeId],
) -> Bool {
  every term: NodeId {
    if Int(term) < @free.items.size { set.meets(@free[term]) == graph.depends_on(term, variables) }
  }
}

pub fn Dependencies.new(graph: Graph, formulas: [NodeId]) -> Dependencies {
  claim result.describes(graph)

  var found = Dependencies { quantified: Set(), free: SideTable() }
  for at, node in graph.nodes {
    invariant every variable: NodeId {
      found.quantified.has(variable) == any done in 0..at {
        graph.nodes[done].shape is :quantified(_, bound, _, _) and bound.has(variable)
      }
    }

    if node.shape is :quantified(_, variables, _, _) { found.quantified.extend(variables) }
  }

  used = find_used(graph, formulas)
  var bound_in_script = Set<NodeId>()
  for id: NodeId, node in graph.nodes {
    if used[id] and node.shape is :quantified(_, variables, _, _) {
      bound_in_script.extend(variables)
    }
  }

  found.quantified.retain_all(bound_in_script)

  var unions = Unions()
  for id: NodeId, node in graph.nodes {
    invariant found.describes_first(graph, Int(id))

    free = match node.shape {
      :variable(_) if found.quantified.position(id) is some(number) => NumberSet.of(number)
      :boolean(_) | :integer(_) | :variable(_) => :empty
      _ if not used[id] => :empty
      :application(_, operands) => found.free_in(operands, edit unions)
      :quantified(_, variables, body, patterns) => {
        parts = quantifier_parts(body, patterns)
        prove every part_id in parts { part_id < id }
        prove every variable: NodeId {
          graph.is_free(variable, id)
            == (not variables.has(variable)
              and any part_id in parts { graph.is_free(variable, part_id) })
        }

        bound = found.set_of(variables)
        prove every number: Number {
          bound.has(number)
            == (0 <= number.value < found.quantified.size
              and variables.has(found.quantified.key_at(number.value)))
        }

        found.free_in(parts, edit unions).without(bound)
      }
    }

    prove if node.shape is :quantified(_, _, _, _) { found.is_free_set(graph, free, id) }
    found.free.push(free)
  }

  found
}

// Marks the formulas, and all the terms that are written inside them.
fn find_used(graph: Graph, formulas: [NodeId]) -> SideTable<NodeId, Bool> {
  var used = SideTable<NodeId, Bool>.filled(graph.nodes, false)
  mark(edit used, formulas)
  for id: NodeId, node in reverse graph.nodes {
    if not used[id] { continue }

    match node.shape {
      :boolean(_) | :integer(_) | :variable(_) => {}
      :application(_, operands) => mark(edit used, operands)
      :quantified(_, _, body, patterns) => mark(edit used, quantifier_parts(body, patterns))
    }
  }

  used
}

fn mark(edit used: SideTable<NodeId, Bool>, terms: [NodeId]) {
  for term in terms { used[term] = true }
}

// Lists the bound variables, in the order that a function takes them.
pub fn Dependencies.variables(self) -> List<NodeId> { @quantified.keys() }

// Returns the variables that are free in any of these terms.
fn Dependencies.free_in(self, terms: [NodeId], edit unions: Unions) -> NumberSet {
  claim every number: Number {
    result.has(number) == any term in terms { @free.get(term) is some(set) and set.has(number) }
  }

  var variables = NumberSet.empty
  for id in terms { variables = unions.of(variables, @free[id]) }
  variables
}

pub fn Dependencies.set_of(self, variables: [NodeId]) -> NumberSet {
  claim every number: Number {
    result.has(number)
      == any variable in variables { @free.get(variable) is some(own) and own.has(number) }
  }

  claim every graph: Graph {
    if @describes(graph) and every variable in variables { graph.is_quantified(variable) } {
      @stands_for(graph, result, variables)
    }
  }

  var unions = Unions()
  set = @free_in(variables, edit unions)

  prove every graph: Graph {
    if @describes(graph) and every variable in variables { graph.is_quantified(variable) } {
      @stands_for(graph, set, variables)
    }
  } by {
    union_stands_for(self, graph, set, variables)
  }

  set
}

proof fn union_stands_for(found: Dependencies, graph: Graph, set: NumberSet, variables: [NodeId]) {
  require found.describes(graph)
  require every variable in variables { graph.is_quantified(variable) }
  require every number: Number {
    set.has(number)
      == any variable in variables { found.free.get(variable) is some(own) and own.has(number) }
  }

  claim found.stands_for(graph, set, variables)

  prove every variable in variables {
    found.quantified.position(variable) is some(value) and set.has(Number { value })
  }
}
