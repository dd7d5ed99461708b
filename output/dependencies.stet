// Works out which groups of variables each term depends on.
//
// Only a variable that's bound somewhere in the script can limit where a term goes. Those that just
// the same quantifiers bind limit it in the same way, so they form one *group*, and placement never
// tells them apart. If each of a circuit's inputs were tracked alone, its gates' sets would take
// quadratic memory.

part dependencies/rules, dependencies/proofs

import ../terms/graph { Graph, NodeId, quantifier_parts }
import ./group_set { Group, GroupSet, Unions }

pub type Dependencies {
  used: SideTable<NodeId, Bool>,
  // The number of each bound variable's group.
  groups: Map<NodeId, Size>,
  // The variables that have a group, in the order that a function takes them.
  pub readonly parameter_order: List<NodeId>,
  // For each term, the groups that have a variable which is free in it. That may be just one of a
  // group's variables. A compound term that isn't in the script has none.
  pub readonly free: SideTable<NodeId, GroupSet>,
}
  claim every variable: NodeId { @parameter_order.has(variable) == @groups.has(variable) }

pub fn Dependencies.new(graph: Graph, formulas: [NodeId]) -> Dependencies {
  claim result.describes(graph) and every formula in formulas { result.covers(graph, formula) }

  used = find_used(graph, formulas)
  var parameter_order = in_order_first_bound(graph)
  groups = group_variables(graph, used, parameter_order)
  parameter_order.retain(variable => groups.has(variable))

  var found = Dependencies { used, groups, parameter_order, free: SideTable() }, unions = Unions()
  for id: NodeId, node in graph.nodes {
    invariant found.describes_first(graph, Int(id))
      and every formula in formulas { found.covers(graph, formula) }

    free = match node.shape {
      :variable(_) if found.groups.get(id) is some(number) => GroupSet.of(number)
      :boolean(_) | :integer(_) | :variable(_) => :empty
      _ if not found.used[id] => :empty
      :application(_, operands) => found.groups_free_in(operands, edit unions)
      :quantified(_, variables, body, patterns) => {
        parts = quantifier_parts(body, patterns)
        (inside, bound) = (found.groups_free_in(parts, edit unions), found.groups_of(variables))
        outside = inside.without(bound)
        proof binding_removes_groups(found, graph, id, variables, inside, bound, outside)
        outside
      }
    }

    prove if found.covers(graph, id) { found.is_free_set(graph, free, id) } by { cases node.shape }
    found.free.push(free)
  }

  found
}

// Marks the formulas, and all the terms that are written inside them.
fn find_used(graph: Graph, formulas: [NodeId]) -> SideTable<NodeId, Bool> {
  claim result.items.size == graph.nodes.size and has_parts_from(graph, result, 0)
  claim every formula in formulas { result.get(formula) == true }

  var used = SideTable<NodeId, Bool>.filled(graph.nodes, false)
  mark(edit used, formulas)
  for id: NodeId, node in reverse graph.nodes {
    invariant used.items.size == graph.nodes.size and has_parts_from(graph, used, Int(id))

    if not used[id] { continue }

    match node.shape {
      :boolean(_) | :integer(_) | :variable(_) => {}
      :application(_, operands) => mark(edit used, operands)
      :quantified(_, _, body, patterns) => mark(edit used, quantifier_parts(body, patterns))
    }
  }

  used
}

fn mark(edit used: SideTable<NodeId, Bool>, terms: [NodeId]) {
  claim used.items.size == old used.items.size
  claim every id: NodeId {
    (used.get(id) == true) == (terms.has(id) or (old used).get(id) == true)
  }

  for term in terms { used[term] = true }
}

// Lists the variables of all the graph's quantifiers, in the order that they were first bound. A
// function's parameters are in this order, so even a quantifier that's in no script affects them.
fn in_order_first_bound(graph: Graph) -> List<NodeId> {
  claim every variable: NodeId { result.has(variable) == graph.is_quantified(variable) }

  var order = List<NodeId>(), is_listed = SideTable<NodeId, Bool>.filled(graph.nodes, false)
  for at, node in graph.nodes {
    invariant lists_bound_variables(graph, order, is_listed, at, [])

    :quantified(_, variables, _, _) = node.shape else continue
    for done, variable in variables {
      invariant lists_bound_variables(graph, order, is_listed, at, variables[..done])

      if not is_listed[variable] { order.push(variable) }
      is_listed[variable] = true
    }
  }

  order
}

// Lists the script's quantifiers that bind each variable.
fn find_binders(graph: Graph, used: SideTable<NodeId, Bool>) -> Map<NodeId, List<NodeId>> {
  claim lists_binders(graph, used, result, graph.nodes.size, [])

  var binders = Map<NodeId, List<NodeId>>()
  for id: NodeId, node in graph.nodes {
    :quantified(_, variables, _, _) = node.shape else continue
    if not used[id] { continue }

    for at, variable in variables {
      invariant lists_binders(graph, used, binders, Int(id), variables[..at])

      binders.get_or_insert(variable, []).push(id)
    }
  }

  binders
}

// Gives a group to each variable that the script binds. The groups are numbered in this order.
fn group_variables(
  graph: Graph,
  used: SideTable<NodeId, Bool>,
  order: [NodeId],
) -> Map<NodeId, Size> {
  proved require every variable: NodeId { order.has(variable) == graph.is_quantified(variable) }

  claim groups_suit(graph, used, result)

  binders = find_binders(graph, used)
  var groups = Map<NodeId, Size>(), by_binders = Map<List<NodeId>, Size>()
  for at, variable in order {
    invariant every list, number in by_binders { by_binders.position(list) == number }
    invariant every done, number in groups {
      binders.get(done) is some(list) and by_binders.get(list) == number
    }

    invariant every done in order[..at] { groups.has(done) or not binders.has(done) }

    own = binders.get(variable) else continue
    groups[variable] = by_binders.get_or_insert(own, by_binders.size)
  }

  groups
}

// Returns the groups of the variables that are free in any of these terms.
fn Dependencies.groups_free_in(self, terms: [NodeId], edit unions: Unions) -> GroupSet {
  claim @is_union(result, terms)

  var groups = GroupSet.empty
  for id in terms { groups = unions.of(groups, @free[id]) }
  groups
}

pub fn Dependencies.groups_of(self, variables: [NodeId]) -> GroupSet {
  claim @is_union(result, variables)

  var unions = Unions()
  @groups_free_in(variables, edit unions)
}
