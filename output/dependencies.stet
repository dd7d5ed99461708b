// Works out which variables each term depends on.

import ../terms/graph { Graph, NodeId, quantifier_parts }
import ./number_set { Number, NumberSet, Unions }

// Only a variable that's bound somewhere in the script can limit where a term goes, and those that
// just the same quantifiers bind limit it in the same way. So they share one number, and a term's
// set has the numbers of its free variables. With a number for each of a circuit's inputs, its
// gates' sets would take quadratic memory. A compound term that isn't in the script gets no set.
pub type Dependencies {
  used: SideTable<NodeId, Bool>,
  numbers: Map<NodeId, Size>,
  pub readonly free: SideTable<NodeId, NumberSet>,
}

pub spec fn Dependencies.describes(self, graph: Graph) -> Bool {
  @free.items.size == graph.nodes.size and every term: NodeId {
    if @used.get(term) == true { @is_free_set(graph, @free[term], term) }
  }
}

spec fn Dependencies.is_free_set(self, graph: Graph, set: NumberSet, term: NodeId) -> Bool {
  every number: Number {
    set.has(number)
      == any variable, value in @numbers { value == number.value and graph.is_free(variable, term) }
  }
}

// Whether the terms whose sets overlap this one are just those that depend on these variables.
pub spec fn Dependencies.stands_for(
  self,
  graph: Graph,
  set: NumberSet,
  variables: [NodeId],
) -> Bool {
  every term: NodeId {
    if @used.get(term) == true and @free.get(term) is some(free) {
      set.meets(free) == graph.depends_on(term, variables)
    }
  }
}

pub fn Dependencies.new(graph: Graph, formulas: [NodeId]) -> Dependencies {
  claim result.describes(graph)

  used = find_used(graph, formulas)
  numbers = number_variables(find_binders(graph, used))
  var found = Dependencies { used, numbers, free: SideTable() }, unions = Unions()
  for id: NodeId, node in graph.nodes {
    free = match node.shape {
      :variable(_) if found.numbers.get(id) is some(number) => NumberSet.of(number)
      :boolean(_) | :integer(_) | :variable(_) => :empty
      _ if not found.used[id] => :empty
      :application(_, operands) => found.free_in(operands, edit unions)
      :quantified(_, variables, body, patterns) => {
        found.free_in(quantifier_parts(body, patterns), edit unions)
          .without(found.set_of(variables))
      }
    }

    found.free.push(free)
  }

  found
}

// Marks the formulas, and all the terms that are written inside them.
fn find_used(graph: Graph, formulas: [NodeId]) -> SideTable<NodeId, Bool> {
  var used = SideTable<NodeId, Bool>.filled(graph.nodes, false)
  mark(edit used, formulas)
  for id: NodeId, node in reverse graph.nodes {
    if not used[id] { continue }

    match node.shape {
      :boolean(_) | :integer(_) | :variable(_) => {}
      :application(_, operands) => mark(edit used, operands)
      :quantified(_, _, body, patterns) => mark(edit used, quantifier_parts(body, patterns))
    }
  }

  used
}

fn mark(edit used: SideTable<NodeId, Bool>, terms: [NodeId]) {
  for term in terms { used[term] = true }
}

// Lists the script's quantifiers that bind each variable. The variables are in the order that they
// were first bound, by any quantifier at all.
fn find_binders(graph: Graph, used: SideTable<NodeId, Bool>) -> Map<NodeId, List<NodeId>> {
  var binders = Map<NodeId, List<NodeId>>()
  for id: NodeId, node in graph.nodes {
    :quantified(_, variables, _, _) = node.shape else continue
    for variable in variables {
      edit own = binders.get_or_insert(variable, [])
      if used[id] { own.push(id) }
    }
  }

  binders
}

fn number_variables(binders: Map<NodeId, List<NodeId>>) -> Map<NodeId, Size> {
  var numbers = Map<NodeId, Size>(), groups = Map<List<NodeId>, Size>()
  for variable, own in binders {
    if not own.is_empty() { numbers[variable] = groups.get_or_insert(own, groups.size) }
  }

  numbers
}

// Lists the bound variables, in the order that a function takes them.
pub fn Dependencies.variables(self) -> List<NodeId> { @numbers.keys() }

// Returns the variables that are free in any of these terms.
fn Dependencies.free_in(self, terms: [NodeId], edit unions: Unions) -> NumberSet {
  claim every number: Number {
    result.has(number) == any term in terms { @free.get(term) is some(set) and set.has(number) }
  }

  var variables = NumberSet.empty
  for id in terms { variables = unions.of(variables, @free[id]) }
  variables
}

pub fn Dependencies.set_of(self, variables: [NodeId]) -> NumberSet {
  claim every number: Number {
    result.has(number)
      == any variable in variables { @free.get(variable) is some(own) and own.has(number) }
  }

  var unions = Unions()
  @free_in(variables, edit unions)
}
