// Decides which quantifier each term is written under.
//
// A term's *home* is the innermost quantifier around it that binds one of its variables. If there's
// none, the term belongs at the top level, where any assertion can share it. A node gets one copy
// for each home, since `x + 1` under one binder of x isn't the same value as under another.

import ../terms/graph { Graph, NodeId }
import ./dependencies { Dependencies }
import ./scopes { Scopes }

pub type PlacedId = index of Layout.terms

pub type Form =
  | plain
  | function(List<NodeId>)  // It has these parameters, and its one operand is its body.
  | call                    // Its operands are the function and then the arguments.

// A node in one of its homes.
pub data Placed {
  node: NodeId,
  home: PlacedId?,
  form: Form = :plain,
  use_count: Size = 0,
  operands: List<PlacedId> = [],
  // Quantifiers and functions are scopes. A scope binds some variables, and has a `let` for each
  // shared term whose home it is, listed from the innermost to the outermost.
  lets: List<PlacedId> = [],
}

pub type Layout { pub readonly terms: List<Placed>, ids: Map<(NodeId, PlacedId?), PlacedId> }

// Returns where one of the formulas that `place` was given went.
pub fn Layout.root(self, formula: NodeId) -> PlacedId { @ids[(formula, none)] }

type Placer {
  graph: read Graph,
  dependencies: Dependencies,
  copies: SideTable<NodeId, List<PlacedId>>,
  scopes: Scopes = Scopes(),
  layout: Layout = Layout { terms: [], ids: Map() },
}

pub fn place(graph: Graph, formulas: [NodeId]) -> Layout {
  copies = SideTable<NodeId, List<PlacedId>>.filled(graph.nodes, [])
  var placer = Placer { graph, dependencies: Dependencies(graph), copies }
  for formula in formulas { _ = placer.use_from(none, formula) }

  // A node comes after its operands, so in this order all of a node's uses are known by its turn.
  for node: NodeId, _ in reverse graph.nodes {
    if placer.would_multiply(node) { placer.replace_copies_with_calls(node) }
    for id in replace(edit placer.copies[node], []) {
      placer.bind_if_shared(id)
      placer.place_operands(id)
    }
  }

  placer.layout
}

// Counts a use of a node inside a scope, and returns the copy that the use refers to.
fn Placer.use_from(edit self, scope: PlacedId?, node: NodeId) -> PlacedId {
  home = @scopes.home_of(@dependencies.free[node], scope)
  id = @layout.ids.get((node, home)) else @add_copy(node, home)
  @layout.terms[id].use_count += 1
  id
}

fn Placer.add_copy(edit self, node: NodeId, home: PlacedId?) -> PlacedId {
  id = @layout.add(Placed { node, home })
  @layout.ids[(node, home)] = id
  @copies[node].push(id)
  id
}

fn Layout.add(edit self, take placed: Placed) -> PlacedId {
  @terms.push(placed)
  PlacedId.at(@terms, @terms.size - 1)
}

// Each copy of a quantifier is a new home, which needs its own copies of the quantifiers inside it.
// Left alone, their number could double at every level of nesting.
fn Placer.would_multiply(self, node: NodeId) -> Bool {
  @copies[node].size > 1
    and @graph.nodes[node].shape is :quantified(_, _, body)
    and @dependencies.has_quantifier[body]
}

// Leaves a node with just one copy, which is the body of a function of its free variables. Each
// call passes those same variables, and so gets them from the binders around it.
fn Placer.replace_copies_with_calls(edit self, node: NodeId) {
  parameters = @dependencies.list_free(node)
  function = @layout.add(Placed { node, home: none, form: :function(parameters) })
  @scopes.open(function, @dependencies.free[node], none)

  for id in replace(edit @copies[node], []) {
    @bind_if_shared(id)
    home = @layout.terms[id].home
    @layout.terms[id].form = :call
    @layout.terms[id].operands = [function] + parameters.map(variable => @use_from(home, variable))
  }

  @layout.terms[function].operands = [@use_from(function, node)]
}

// Whether a term at the top level is shared depends on the pops, so the schedule decides that.
fn Placer.bind_if_shared(edit self, id: PlacedId) {
  Placed { node, home, use_count, .. } = @layout.terms[id]
  if home is some(scope) and use_count > 1 and @graph.nodes[node].shape.is_compound() {
    @layout.terms[scope].lets.push(id)
  }
}

fn Placer.place_operands(edit self, id: PlacedId) {
  Placed { node, home, .. } = @layout.terms[id]
  match @graph.nodes[node].shape {
    :boolean(_) | :integer(_) | :variable(_) => {}
    :application(_, operands) => {
      @layout.terms[id].operands = operands.map(operand => @use_from(home, operand))
    }
    :quantified(_, variables, body) => {
      @scopes.open(id, @dependencies.free_in(variables), home)
      @layout.terms[id].operands = [@use_from(id, body)]
    }
  }
}
