// Defines the terms that the claims about patterns use.

part of patterns

// Whether a quantifier over these variables may have these terms as a pattern.
pub spec fn is_legal(graph: Graph, variables: [NodeId], terms: [NodeId]) -> Bool {
  terms.size > 0
    and (every term in terms { is_legal_term(graph, variables, term) })
    and every variable in variables {
      any term in terms { graph.is_free(variable, term) }
    }
}

spec fn is_legal_term(graph: Graph, variables: [NodeId], term: NodeId) -> Bool {
  graph.nodes.get(Int(term)) is some(node)
    and node.shape is :application(:function(_) | :operator(:select), _)
    and graph.depends_on(term, variables)
    and not graph.has_quantifier(term)
    and not is_too_large(graph, variables, term)
}

// Whether a pattern has these terms, and writes them one after another.
pub spec fn spells(graph: Graph, variables: [NodeId], pattern: Pattern, terms: [NodeId]) -> Bool {
  pattern.terms == terms
    and pattern.tokens == terms.flat_map(term => spelling(graph, variables, term))
}

// A term with just those applications written out that mention the variables.
spec fn spelling(graph: Graph, variables: [NodeId], term: NodeId) -> [Token] {
  decreases (Int(term), 1, 0)

  node = graph.nodes.get(Int(term)) else return [:part(term)]
  :application(head, operands) = node.shape else return [:part(term)]
  if not graph.depends_on(term, variables) { return [:part(term)] }
  [Token.open(head)] + spellings(graph, variables, operands, term) + [Token.close]
}

spec fn spellings(graph: Graph, variables: [NodeId], operands: [NodeId], user: NodeId) -> [Token] {
  decreases (Int(user), 0, operands.size)

  last = operands.last() else return []
  if last >= user { return [] }
  spellings(graph, variables, operands[..operands.size - 1], user)
    + spelling(graph, variables, last)
}
