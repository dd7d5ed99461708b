// Adds every application and quantifier that has just these parts, in this order.
fn Graph.add_terms_of(edit self, parts: [NodeId]) {
  given = parts.map(id => @nodes[id].sort)
  for operator in Operator.all {
    if sorts.result_sort(operator, given) is some(sort) {
      _ = @intern(:application(:operator(operator), parts), sort)
    }
  }

  for at, function in copy @functions {
    id = FunctionId.at(@functions, at)
    if function.arguments == given {
      _ = @intern(:application(:function(id), parts), function.result)
    }
  }

  (variables, body) = (parts[..parts.size - 1], parts[parts.size - 1])
  can_bind = variables.size > 0 and variables.all(id => @nodes[id].shape is :variable(_))
  if can_bind and @nodes[body].sort is :bool {
    for kind in Quantifier.all { _ = @intern(:quantified(kind, variables, body, []), :bool) }
  }
}

fn Graph.add_terms_of_one_or_two(edit self, choices: [NodeId]) {
  for a in choices {
    @add_terms_of([a])
    for b in choices { @add_terms_of([a, b]) }
  }
}

fn Graph.all_ids(self) -> List<NodeId> { List.filled_by(@nodes.size, at => NodeId.at(@nodes, at)) }

// A hash that's built up from its parts' hashes tends to collide on terms that arrange the same
// pieces differently, so this makes every arrangement of a few.
test "terms that are two levels deep all have different fingerprints" {
  var graph = Graph()
  _ = graph.intern(:boolean(true), :bool)
  _ = graph.intern(:integer(big.Integer.from_int(1)), :int)
  _ = graph.intern(:variable("true"), :bool)
  _ = graph.intern(:variable("1"), :int)
  _ = graph.intern(:variable("+"), :array(:int, :bool))
  for name in ["f", "-"] { _ = graph.add_function(name, [:int], :int) }

  leaves = graph.all_ids()
  graph.add_terms_of_one_or_two(leaves)
  small_terms = graph.all_ids()
  graph.add_terms_of_one_or_two(small_terms)
  for a in leaves {
    for b in leaves {
      for c in small_terms {
        for parts in [[a, b, c], [a, c, b], [c, a, b]] { graph.add_terms_of(parts) }
      }
    }
  }

  expect graph.nodes.size > 50_000
  expect Set.of(graph.nodes.map(node => node.fingerprint)).size == graph.nodes.size
}
