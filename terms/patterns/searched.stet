// Remembers the terms that earlier patterns were made of. Many patterns may share one large term,
// such as the state of a memory, and searching it again for each would take quadratic time.

import ../graph { Graph, NodeId }

// A list of terms, in which each comes after all that it mentions.
pub type Searched { terms: Set<NodeId> }

// No term here is a quantifier, and each comes after its operands. So none holds a quantifier, and
// none mentions a variable that comes later or isn't here.
pub spec fn Searched.suits(self, graph: Graph) -> Bool {
  every id: NodeId {
    if @terms.position(id) is some(at) {
      Int(id) < graph.nodes.size and match graph.nodes[id].shape {
        :boolean(_) | :integer(_) | :variable(_) => true
        :application(_, operands) => every operand in operands { @has_among_first(at, operand) }
        :quantified(_, _, _, _) => false
      }
    }
  }
}

pub fn Searched.new() -> Searched { Searched { terms: Set() } }

pub fn Searched.has_among_first(self, count: Int, id: NodeId) -> Bool {
  @terms.position(id) is some(at) and at < count
}

pub fn Searched.has_after_first(self, count: Int, id: NodeId) -> Bool {
  @terms.position(id) is some(at) and at >= count
}

pub fn Searched.count(self) -> Size { @terms.size }

// Counts the terms that come before any of these variables.
pub fn Searched.count_before(self, variables: [NodeId]) -> Size {
  claim result <= @terms.size and every id in variables { not @has_among_first(result, id) }

  var count = @terms.size
  for variable in variables {
    if @terms.position(variable) is some(at) { count = min(count, at) }
  }

  count
}

// Keeps just the first terms.
pub fn Searched.truncate(edit self, graph: ProofOnly<Graph>, count: Size) {
  proved require @suits(graph) and count <= @terms.size

  claim @suits(graph)

  for at in reverse count..@terms.size {
    invariant @suits(graph) and @terms.size == at

    @terms.swap_remove(@terms.key_at(at))
  }
}

// Adds some applications that hold no quantifier, and all that's in them. This keeps its own stack,
// since a term can be deeper than the call stack.
pub fn Searched.add_all(edit self, graph: Graph, applications: [NodeId]) {
  proved require @suits(graph)

  claim @suits(graph)

  var pending = applications.reversed()
  while pending.pop() is some(id) {
    invariant @suits(graph)

    if @terms.has(id) { continue }

    :application(_, operands) = graph.nodes[id].shape else panic("there's no quantifier here")
    missing =
      operands.filter(each => graph.nodes[each].shape.is_compound() and not @terms.has(each))
    if not missing.is_empty() {
      pending.push(id)
      pending.append(missing.reversed())
      continue
    }

    for at, operand in operands {
      invariant @suits(graph) and every done in operands[..at] { @terms.has(done) }
      invariant every each in operands {
        @terms.has(each) or not graph.nodes[each].shape.is_compound()
      }

      @terms.add(operand)
    }

    @terms.add(id)
  }
}

// Whether the first terms have no quantifier, and none of these variables.
pub spec fn Searched.starts_without(self, graph: Graph, variables: [NodeId], count: Size) -> Bool {
  every id: NodeId {
    if @has_among_first(count, id) {
      not graph.has_quantifier(id) and not graph.depends_on(id, variables)
    }
  }
}

pub proof fn first_terms_lack_variables(
  searched: Searched,
  graph: Graph,
  variables: [NodeId],
  count: Size,
) {
  require searched.suits(graph)
  require every id in variables { not searched.has_among_first(count, id) }
  decreases count

  claim searched.starts_without(graph, variables, count)

  if count > 0 {
    first_terms_lack_variables(searched, graph, variables, count - 1)
  }
}
