// Says how the sets are worked out, and what follows from them.

part of dependencies

// Whether a list and its flags have just the variables that are bound before `end`, and `more`.
spec fn lists_bound_variables(
  graph: Graph,
  order: [NodeId],
  is_listed: SideTable<NodeId, Bool>,
  end: Int,
  more: [NodeId],
) -> Bool {
  is_listed.items.size == graph.nodes.size and every variable: NodeId {
    order.has(variable) == (is_listed.get(variable) == true)
      and order.has(variable)
        == (more.has(variable) or any at, node in graph.nodes {
          at < end and node.shape is :quantified(_, bound, _, _) and bound.has(variable)
        })
  }
}

// Whether each variable's list has its binders before `end`, and that one too if it's in `more`.
spec fn lists_binders(
  graph: Graph,
  used: SideTable<NodeId, Bool>,
  binders: Map<NodeId, List<NodeId>>,
  end: Int,
  more: [NodeId],
) -> Bool {
  (every variable, _ in binders {
    graph.is_free(variable, variable) and graph.is_quantified(variable)
  })
    and every variable: NodeId {
      every id: NodeId {
        (binders.get(variable) is some(list) and list.has(id))
          == (is_binder(graph, used, id, variable)
            and (Int(id) < end or (Int(id) == end and more.has(variable))))
      }
    }
}

pub proof fn variable_has_its_group(found: Dependencies, graph: Graph, variable: NodeId) {
  require found.describes_first(graph, found.free.items.size)
  require Int(variable) < found.free.items.size and graph.is_free(variable, variable)

  claim every group: Group {
    found.free[variable].has(group) == (found.group_of(variable) == group)
  }

  claim if found.group_of(variable) is some(group) { found.free[variable].is_just(group) }
}

pub proof fn union_stands_for(
  found: Dependencies,
  graph: Graph,
  id: NodeId,
  variables: [NodeId],
  set: GroupSet,
) {
  require found.describes_first(graph, found.free.items.size) and Int(id) <= found.free.items.size
  require found.covers(graph, id)
    and graph.nodes[id].shape is :quantified(_, bound, _, _)
    and bound == variables
  require found.is_union(set, variables)

  claim found.stands_for(set, variables)

  prove every variable: NodeId {
    variables.has(variable) == is_binder(graph, found.used, id, variable)
  }

  prove every variable in variables {
    every group: Group {
      found.free[variable].has(group) == (found.group_of(variable) == group)
    }
  }
}

proof fn binding_removes_groups(
  found: Dependencies,
  graph: Graph,
  id: NodeId,
  variables: [NodeId],
  inside: GroupSet,
  bound: GroupSet,
  outside: GroupSet,
) {
  require found.describes_first(graph, Int(id))
  require found.covers(graph, id)
    and graph.nodes[id].shape is :quantified(_, listed, _, _)
    and listed == variables
  require found.is_union(inside, graph.nodes[id].shape.parts()) and found.is_union(bound, variables)
  require every group: Group {
    outside.has(group) == (inside.has(group) and not bound.has(group))
  }

  claim found.is_free_set(graph, outside, id)

  parts = graph.nodes[id].shape.parts()
  union_stands_for(found, graph, id, variables, bound)
  prove every part_id in parts {
    part_id < id and found.is_free_set(graph, found.free[part_id], part_id)
  }

  prove every variable: NodeId {
    graph.is_free(variable, id)
      == (not variables.has(variable) and any part_id in parts { graph.is_free(variable, part_id) })
  }
}

pub proof fn meeting_finds_a_variable(
  found: Dependencies,
  graph: Graph,
  set: GroupSet,
  term: NodeId,
) {
  require found.describes(graph) and found.covers(graph, term)

  claim set.meets(found.free[term])
    == any variable: NodeId { graph.is_free(variable, term) and found.holds(set, variable) }
}
