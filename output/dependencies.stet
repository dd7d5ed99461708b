// Works out which variables each term depends on.

part dependencies/rules, dependencies/proofs

import ../terms/graph { Graph, NodeId, quantifier_parts }
import ./number_set { Number, NumberSet, Unions }

// Only a variable that's bound somewhere in the script can limit where a term goes, and those that
// just the same quantifiers bind limit it in the same way. So they share one number, and a term's
// set has the numbers of its free variables. With a number for each of a circuit's inputs, its
// gates' sets would take quadratic memory. A compound term that isn't in the script gets no set.
pub type Dependencies {
  used: SideTable<NodeId, Bool>,
  numbers: Map<NodeId, Size>,
  pub readonly free: SideTable<NodeId, NumberSet>,
}

pub fn Dependencies.new(graph: Graph, formulas: [NodeId]) -> Dependencies {
  claim result.describes(graph) and every formula in formulas { result.covers(graph, formula) }

  used = find_used(graph, formulas)
  numbers = number_variables(graph, used)
  var found = Dependencies { used, numbers, free: SideTable() }, unions = Unions()
  for id: NodeId, node in graph.nodes {
    invariant found.describes_first(graph, Int(id))
      and every formula in formulas { found.covers(graph, formula) }

    free = match node.shape {
      :variable(_) if found.numbers.get(id) is some(number) => NumberSet.of(number)
      :boolean(_) | :integer(_) | :variable(_) => :empty
      _ if not found.used[id] => :empty
      :application(_, operands) => found.free_in(operands, edit unions)
      :quantified(_, variables, body, patterns) => {
        parts = quantifier_parts(body, patterns)
        (inside, bound) = (found.free_in(parts, edit unions), found.set_of(variables))
        outside = inside.without(bound)
        proof binding_removes_numbers(found, graph, id, variables, inside, bound, outside)
        outside
      }
    }

    prove if found.covers(graph, id) { found.is_free_set(graph, free, id) } by { cases node.shape }
    found.free.push(free)
  }

  found
}

// Marks the formulas, and all the terms that are written inside them.
fn find_used(graph: Graph, formulas: [NodeId]) -> SideTable<NodeId, Bool> {
  claim result.items.size == graph.nodes.size and has_parts_from(graph, result, 0)
  claim every formula in formulas { result.get(formula) == true }

  var used = SideTable<NodeId, Bool>.filled(graph.nodes, false)
  mark(edit used, formulas)
  for id: NodeId, node in reverse graph.nodes {
    invariant used.items.size == graph.nodes.size and has_parts_from(graph, used, Int(id))

    if not used[id] { continue }

    match node.shape {
      :boolean(_) | :integer(_) | :variable(_) => {}
      :application(_, operands) => mark(edit used, operands)
      :quantified(_, _, body, patterns) => mark(edit used, quantifier_parts(body, patterns))
    }
  }

  used
}

fn mark(edit used: SideTable<NodeId, Bool>, terms: [NodeId]) {
  claim used.items.size == old used.items.size
  claim every id: NodeId {
    (used.get(id) == true) == (terms.has(id) or (old used).get(id) == true)
  }

  for term in terms { used[term] = true }
}

// Lists the script's quantifiers that bind each variable. The variables are in the order that they
// were first bound, by any quantifier at all.
fn find_binders(graph: Graph, used: SideTable<NodeId, Bool>) -> Map<NodeId, List<NodeId>> {
  claim lists_binders(graph, used, result, graph.nodes.size, [])

  var binders = Map<NodeId, List<NodeId>>()
  for id: NodeId, node in graph.nodes {
    :quantified(_, variables, _, _) = node.shape else continue
    for at, variable in variables {
      invariant lists_binders(graph, used, binders, Int(id), variables[..at])

      edit own = binders.get_or_insert(variable, [])
      if used[id] { own.push(id) }
    }
  }

  binders
}

fn number_variables(graph: Graph, used: SideTable<NodeId, Bool>) -> Map<NodeId, Size> {
  claim numbers_suit(graph, used, result)

  binders = find_binders(graph, used)
  var numbers = Map<NodeId, Size>(), groups = Map<List<NodeId>, Size>()
  for variable, own in binders {
    invariant every list, number in groups { groups.position(list) == number }
    invariant every done, number in numbers {
      binders.get(done) is some(list) and groups.get(list) == number
    }

    invariant every done, list in binders { _rest.has(done) or list.size == 0 or numbers.has(done) }

    if not own.is_empty() { numbers[variable] = groups.get_or_insert(own, groups.size) }
  }

  numbers
}

// Lists the bound variables, in the order that a function takes them.
pub fn Dependencies.variables(self) -> List<NodeId> {
  claim every variable: NodeId { result.has(variable) == (@number_of(variable) is not none) }

  @numbers.keys()
}

// Returns the variables that are free in any of these terms.
fn Dependencies.free_in(self, terms: [NodeId], edit unions: Unions) -> NumberSet {
  claim @is_union(result, terms)

  var variables = NumberSet.empty
  for id in terms { variables = unions.of(variables, @free[id]) }
  variables
}

pub fn Dependencies.set_of(self, variables: [NodeId]) -> NumberSet {
  claim @is_union(result, variables)

  var unions = Unions()
  @free_in(variables, edit unions)
}
