// Decides which quantifier each term is written under.
//
// A term's *home* is the innermost quantifier around it that binds one of its variables. If there's
// none, the term belongs at the top level, where any assertion can share it. A node gets one copy
// for each home, since `x + 1` under one binder of x isn't the same value as under another.

import ../terms/graph { Graph, NodeId }
import ./dependencies { Dependencies }
import ./scopes { Scopes }

pub type PlacedId = index of Layout.terms

pub type Form =
  | plain
  | function(List<NodeId>)  // It has these parameters, and its one operand is its body.
  | call                    // Its operands are the function and then the arguments.

// A node in one of its homes.
pub data Placed {
  node: NodeId,
  home: PlacedId?,
  form: Form = :plain,
  operands: List<PlacedId> = [],
  // Quantifiers and functions are scopes. A scope binds some variables, and has a `let` for each
  // shared term whose home it is, listed from the innermost to the outermost.
  lets: List<PlacedId> = [],
}

pub type Layout { pub readonly terms: List<Placed>, ids: Map<(NodeId, PlacedId?), PlacedId> }

// Returns where one of the formulas that `place` was given went.
pub fn Layout.root(self, formula: NodeId) -> PlacedId { @ids[(formula, none)] }

type Placer {
  graph: read Graph,
  dependencies: Dependencies,
  copies: SideTable<NodeId, List<PlacedId>>,
  scopes: Scopes = Scopes(),
  layout: Layout = Layout { terms: [], ids: Map() },
}

pub fn place(graph: Graph, formulas: [NodeId]) -> Layout {
  copies = SideTable<NodeId, List<PlacedId>>.filled(graph.nodes, [])
  var placer = Placer { graph, dependencies: Dependencies(graph), copies }
  for formula in formulas { _ = placer.use_from(none, formula) }

  // A node comes after its operands, so in this order all of a node's uses are known by its turn.
  for node: NodeId, _ in reverse graph.nodes {
    if placer.would_multiply(node) { placer.make_function(node) } else { placer.place_copies(node) }
  }

  placer.bind_shared_terms()
  placer.layout
}

// Returns the copy of a node that a use inside this scope refers to.
fn Placer.use_from(edit self, scope: PlacedId?, node: NodeId) -> PlacedId {
  home = @scopes.home_of(@dependencies.free[node], scope)
  @layout.ids.get((node, home)) else @add_copy(node, home)
}

fn Placer.add_copy(edit self, node: NodeId, home: PlacedId?) -> PlacedId {
  id = @layout.add(Placed { node, home })
  @layout.ids[(node, home)] = id
  @copies[node].push(id)
  id
}

fn Layout.add(edit self, take placed: Placed) -> PlacedId {
  @terms.push(placed)
  PlacedId.at(@terms, @terms.size - 1)
}

// Each copy of a quantifier is a new home, which needs its own copies of the quantifiers inside it.
// Left alone, their number could double at every level of nesting.
fn Placer.would_multiply(self, node: NodeId) -> Bool {
  @copies[node].size > 1
    and @graph.nodes[node].shape is :quantified(_, _, body)
    and @dependencies.has_quantifier[body]
}

// Turns a node's copies into calls of a function of its free variables, whose body is one more
// copy.
fn Placer.make_function(edit self, node: NodeId) {
  parameters = @dependencies.list_free(node)
  function = @layout.add(Placed { node, home: none, form: :function(parameters) })
  @scopes.open(function, @dependencies.free[node], none)

  for at in 0..@copies[node].size { @make_call(@copies[node][at], function, parameters) }

  body = @use_from(function, node)
  @layout.terms[function].operands = [body]
  @place_operands(body)
}

// A call passes the function's own parameters, and so gets them from the binders around it.
fn Placer.make_call(edit self, id: PlacedId, function: PlacedId, parameters: [NodeId]) {
  home = @layout.terms[id].home
  @layout.terms[id].operands = [function] + parameters.map(variable => @use_from(home, variable))
  @layout.terms[id].form = :call
}

fn Placer.place_copies(edit self, node: NodeId) {
  for at in 0..@copies[node].size { @place_operands(@copies[node][at]) }
}

fn Placer.place_operands(edit self, id: PlacedId) {
  Placed { node, home, .. } = @layout.terms[id]
  match @graph.nodes[node].shape {
    :boolean(_) | :integer(_) | :variable(_) => {}
    :application(_, operands) => {
      @layout.terms[id].operands = operands.map(operand => @use_from(home, operand))
    }
    :quantified(_, variables, body) => {
      @scopes.open(id, @dependencies.free_in(variables), home)
      @layout.terms[id].operands = [@use_from(id, body)]
    }
  }
}

// Whether a term at the top level is shared depends on the pops, so the schedule decides that.
fn Placer.bind_shared_terms(edit self) {
  use_counts = @layout.count_uses()
  for node: NodeId, each in reverse @graph.nodes {
    if not each.shape.is_compound() { continue }
    for id in @copies[node] {
      if use_counts[id] > 1 and @layout.terms[id].home is some(scope) {
        @layout.terms[scope].lets.push(id)
      }
    }
  }
}

fn Layout.count_uses(self) -> SideTable<PlacedId, Size> {
  var counts = SideTable<PlacedId, Size>.filled(@terms, 0)
  for placed in @terms {
    for operand in placed.operands { counts[operand] += 1 }
  }

  counts
}
