// Converts between the graph's ids and the handles that a user holds.

part of smtlib

fn Builder.intern(edit self, take shape: Shape, take sort: Sort) -> Term {
  proved require graph.is_well_sorted(
    shape, sort, @graph.functions, @graph.nodes, @graph.nodes.size,
  )

  id = @graph.intern(shape, sort)
  @term_at(id)
}

fn Builder.term_at(self, id: NodeId) -> Term {
  Term { id, fingerprint: @graph.nodes[id].fingerprint }
}

fn Builder.has(self, term: Term) -> Bool {
  Int(term.id) < @graph.nodes.size and @term_at(term.id) == term
}

fn Builder.id_of(self, term: Term) -> NodeId {
  if not @has(term) { fail Problem.foreign_term }
  term.id
}

fn Builder.sorts_of(self, terms: [Term]) -> List<Sort> {
  terms.map(term => @graph.nodes[term.id].sort)
}

fn Builder.variable_at(self, id: NodeId) -> Variable {
  node = @graph.nodes[id]
  :variable(name) = node.shape else panic("only a variable has a variable's symbol")
  Variable { name, sort: node.sort, term: @term_at(id) }
}

fn Builder.function_at(self, id: FunctionId) -> Function {
  Function { id, fingerprint: @graph.functions[id].fingerprint }
}

fn Builder.has_function(self, function: Function) -> Bool {
  Int(function.id) < @graph.functions.size and @function_at(function.id) == function
}

fn Builder.declared_function_at(self, id: FunctionId) -> DeclaredFunction {
  found = @graph.functions[id]
  DeclaredFunction {
    name: found.name,
    arguments: found.arguments,
    result: found.result,
    function: @function_at(id),
  }
}
