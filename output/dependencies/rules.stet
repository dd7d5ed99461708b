// Defines the terms that the claims about dependencies use.

part of dependencies

pub spec fn Dependencies.describes(self, graph: Graph) -> Bool {
  @describes_first(graph, graph.nodes.size)
}

spec fn Dependencies.describes_first(self, graph: Graph, count: Int) -> Bool {
  @free.items.size == count
    and @used.items.size == graph.nodes.size
    and has_parts_from(graph, @used, 0)
    and groups_suit(graph, @used, @groups)
    and every term: NodeId {
      if Int(term) < count and @covers(graph, term) { @is_free_set(graph, @free[term], term) }
    }
}

// Whether a term's set is worked out.
pub spec fn Dependencies.covers(self, graph: Graph, term: NodeId) -> Bool {
  graph.nodes.get(Int(term)) is some(node)
    and (@used.get(term) == true or node.shape is :variable(_))
}

// Whether the parts of each used term, from `first` on, are used too.
spec fn has_parts_from(graph: Graph, used: SideTable<NodeId, Bool>, first: Int) -> Bool {
  every id: NodeId, node in graph.nodes {
    if Int(id) >= first and used.get(id) == true {
      every part_id in node.shape.parts() { used.get(part_id) == true }
    }
  }
}

// Whether each variable that the script binds has a group, and a quantifier that binds it also
// binds the rest of that group.
spec fn groups_suit(
  graph: Graph,
  used: SideTable<NodeId, Bool>,
  groups: Map<NodeId, Size>,
) -> Bool {
  (every variable, _ in groups {
    graph.is_free(variable, variable) and graph.is_quantified(variable)
  })
    and every id: NodeId {
      every variable: NodeId {
        if is_binder(graph, used, id, variable) {
          groups.has(variable) and every other, number in groups {
            if groups.get(variable) == number { is_binder(graph, used, id, other) }
          }
        }
      }
    }
}

spec fn is_binder(
  graph: Graph,
  used: SideTable<NodeId, Bool>,
  id: NodeId,
  variable: NodeId,
) -> Bool {
  used.get(id) == true
    and graph.nodes.get(Int(id)) is some(node)
    and node.shape is :quantified(_, bound, _, _)
    and bound.has(variable)
}

spec fn Dependencies.is_free_set(self, graph: Graph, set: GroupSet, term: NodeId) -> Bool {
  (every variable, number in @groups {
    if graph.is_free(variable, term) { set.has(Group { number }) }
  })
    and every group: Group {
      if set.has(group) {
        any variable, number in @groups { number == group.number and graph.is_free(variable, term) }
      }
    }
}

pub spec fn Dependencies.group_of(self, variable: NodeId) -> Group? {
  Group { number: try @groups.get(variable) }
}

// Whether a set has a variable's group.
pub spec fn Dependencies.holds(self, set: GroupSet, variable: NodeId) -> Bool {
  @group_of(variable) is some(group) and set.has(group)
}

pub spec fn Dependencies.is_union(self, set: GroupSet, terms: [NodeId]) -> Bool {
  every group: Group {
    set.has(group) == any term in terms { @free.get(term) is some(own) and own.has(group) }
  }
}

// Whether a set has the groups of these variables, and those have no other variables.
pub spec fn Dependencies.stands_for(self, set: GroupSet, variables: [NodeId]) -> Bool {
  every variable: NodeId { @holds(set, variable) == variables.has(variable) }
}
