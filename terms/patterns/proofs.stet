// Says what's true partway through checking a pattern.

part of patterns

spec fn is_count(graph: Graph, variables: [NodeId], term: NodeId, count: Int) -> Bool {
  Int(term) < graph.nodes.size
    and not graph.has_quantifier(term)
    and count == full_count(graph, variables, term)
    and count <= most_applications
}

spec fn Measure.is_right(self, graph: Graph, variables: [NodeId], term: NodeId) -> Bool {
  match self {
    :fits(count) => is_count(graph, variables, term, count)
    :too_large(cause) => is_too_large(graph, cause, term) and is_too_large(graph, variables, term)
  }
}

// Whether each term on a search's stack is no larger than the open ones below it.
spec fn are_nested(graph: Graph, pending: [Visit]) -> Bool {
  every at, visit in pending {
    every below in 0..at {
      if pending[below].is_open { is_within(graph, visit.id, pending[below].id) }
    }
  }
}

spec fn is_within(graph: Graph, inner: NodeId, outer: NodeId) -> Bool {
  every variables: List<NodeId> {
    full_count(graph, variables, inner) <= full_count(graph, variables, outer)
  }
}

proof fn operands_are_within(graph: Graph, term: NodeId, operands: [NodeId]) {
  require graph.nodes.get(Int(term)) is some(node)
    and node.shape is :application(_, own)
    and own == operands

  claim every operand in operands { is_within(graph, operand, term) }

  prove every variables: List<NodeId> {
    every operand in operands {
      full_count(graph, variables, operand) <= full_count(graph, variables, term)
    }
  } by {
    total_is_a_sum(graph, variables, operands, term)
  }
}

// Whether a set has each operand that mentions the variables, for its first terms.
spec fn has_operands(graph: Graph, variables: [NodeId], terms: Set<NodeId>, count: Int) -> Bool {
  every id: NodeId {
    if terms.position(id) is some(at)
        and at < count
        and graph.nodes.get(Int(id)) is some(node)
        and node.shape is :application(_, operands) {
      every operand in operands {
        if graph.depends_on(operand, variables) { terms.has(operand) }
      }
    }
  }
}

proof fn variable_is_found(
  graph: Graph,
  variables: [NodeId],
  terms: Set<NodeId>,
  term: NodeId,
  variable: NodeId,
) {
  require has_operands(graph, variables, terms, terms.size)
    and terms.has(term)
    and not graph.has_quantifier(term)
  require variables.has(variable) and graph.is_free(variable, term)
  decreases Int(term)

  claim terms.has(variable)

  if graph.nodes[term].shape is :application(_, operands)
      and operands.first_where(id => graph.is_free(variable, id)) is some(operand) {
    variable_is_found(graph, variables, terms, operand, variable)
  }
}

proof fn spellings_are_joined(graph: Graph, variables: [NodeId], operands: [NodeId], user: NodeId) {
  require every id in operands { id < user }
  decreases operands.size

  claim spellings(graph, variables, operands, user)
    == operands.flat_map(id => spelling(graph, variables, id))

  if operands.size > 0 {
    spellings_are_joined(graph, variables, operands[..operands.size - 1], user)
  }
}

// What a stack of tokens will be spelled as, starting from its top.
spec fn still_to_spell(graph: Graph, variables: [NodeId], pending: [Token]) -> [Token] {
  top = pending.last() else return []
  rest = still_to_spell(graph, variables, pending[..pending.size - 1])
  if top is :part(id) { spelling(graph, variables, id) + rest } else { [top] + rest }
}

// Whether some tokens neither lose a variable of these terms nor add one, and have each bound one
// as a part by itself.
spec fn keeps_variables(
  graph: Graph,
  variables: [NodeId],
  terms: [NodeId],
  tokens: [Token],
) -> Bool {
  (every token in tokens {
    if token is :part(id) {
      Int(id) < graph.nodes.size and (variables.has(id) or not graph.depends_on(id, variables))
    }
  })
    and every variable: NodeId {
      (any term in terms { graph.is_free(variable, term) })
        == any token in tokens { token is :part(id) and graph.is_free(variable, id) }
    }
}

proof fn joining_keeps_variables(graph: Graph, variables: [NodeId], terms: [NodeId]) {
  require every term in terms {
    keeps_variables(graph, variables, [term], spelling(graph, variables, term))
  }

  decreases terms.size

  claim keeps_variables(
    graph,
    variables,
    terms,
    terms.flat_map(term => spelling(graph, variables, term)),
  )

  if terms.size > 0 {
    joining_keeps_variables(graph, variables, terms[..terms.size - 1])
  }
}

proof fn spelling_keeps_variables(graph: Graph, variables: [NodeId], term: NodeId) {
  require Int(term) < graph.nodes.size and not graph.has_quantifier(term)
  decreases Int(term)

  claim keeps_variables(graph, variables, [term], spelling(graph, variables, term))

  if graph.nodes[term].shape is :application(_, operands) and graph.depends_on(term, variables) {
    prove every operand in operands {
      keeps_variables(graph, variables, [operand], spelling(graph, variables, operand))
    } by {
      spelling_keeps_variables(graph, variables, operand)
    }

    joining_keeps_variables(graph, variables, operands)
    spellings_are_joined(graph, variables, operands, term)
  }
}
