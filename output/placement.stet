// Decides which quantifier each term is written under.
//
// A term's *home* is the innermost quantifier around it that binds one of its variables. If there's
// none, the term belongs at the top level, where any assertion can share it. A node gets one copy
// for each home, since `x + 1` under one binder of x isn't the same value as under another.

part placement/rules, placement/proofs

import ../terms/graph { Graph, NodeId, quantifier_parts }
import ./dependencies { Dependencies }
import ./number_set { NumberSet }
import ./scopes { Scopes }

pub type PlacedId = index of Layout.terms

pub type Form =
  | plain
  | function(List<NodeId>)  // It has these parameters, and its one operand is its body.
  | call                    // Its operands are the function and then the arguments.

// A node in one of its homes.
pub data Placed {
  node: NodeId,
  home: PlacedId?,
  form: Form = :plain,
  operands: List<PlacedId> = [],
  // Quantifiers and functions are scopes. A scope binds some variables, and has a `let` for each
  // shared term whose home it is, listed from the innermost to the outermost.
  lets: List<PlacedId> = [],
}

pub type Layout { pub readonly terms: List<Placed>, ids: Map<(NodeId, PlacedId?), PlacedId> }

// Returns where one of the formulas that `place` was given went.
pub fn Layout.root(self, formula: NodeId) -> PlacedId { @ids[(formula, none)] }

type Placer {
  graph: read Graph,
  dependencies: Dependencies,
  copies: SideTable<NodeId, List<PlacedId>>,
  scopes: Scopes = Scopes(),
  layout: Layout = Layout { terms: [], ids: Map() },
}
  claim @dependencies.describes(@graph) and @copies.items.size == @graph.nodes.size
  claim scopes_agree(@graph, @dependencies, @scopes, @layout.terms)
  claim @layout.ids_agree()
  claim @layout.copies_agree(@copies)
  claim every method { @extends(old self) }
  claim every method except [bind_shared_terms] {
    if (old @layout).has_no_lets() { @layout.has_no_lets() }
  }

pub fn place(graph: Graph, formulas: [NodeId]) -> Layout {
  claim every formula in formulas { result.has_root(formula) }
  claim result.mirrors(graph) and result.is_acyclic()

  // A term has one copy in each of its homes, and if that's shared, it has one `let` there.
  claim result.has_one_copy_per_home()
  claim result.lets_are_right(graph)
  claim result.never_multiplies(graph) and result.needs_every_parameter()

  // However a term is reached, its home is the innermost scope on the way that it depends on. So
  // it's never lifted out of one, and never shared with a use that's under a different one.
  claim result.homes_are_right(graph) and result.passes_bound_variables(graph)

  copies = SideTable<NodeId, List<PlacedId>>.filled(graph.nodes, [])
  var placer = Placer { graph, dependencies: Dependencies(graph, formulas), copies }
  for at, formula in formulas {
    invariant every done in formulas[..at] { placer.layout.has_root(done) }
    invariant every id: PlacedId, _ in placer.layout.terms { placer.is_waiting(id) }

    _ = placer.use_from(none, formula)
  }

  // A node comes after its operands, so in this order all of a node's uses are known by its turn.
  for node: NodeId, _ in reverse graph.nodes {
    invariant every formula in formulas { placer.layout.has_root(formula) }

    if placer.would_multiply(node) { placer.make_function(node) } else { placer.place_copies(node) }
  }

  for variable in placer.dependencies.variables() { placer.pass_to_functions(variable) }
  placer.bind_shared_terms()
  proof mirror_is_acyclic(graph, placer.layout)
  proof finished_homes_are_right(placer)
  proof finished_calls_pass_bound_variables(placer)
  proof finished_functions_need_their_parameters(placer)
  placer.layout
}

// Returns the copy of a node that a use inside this scope refers to.
fn Placer.use_from(edit self, scope: PlacedId?, node: NodeId) -> PlacedId {
  proved require if scope is some(id) { @scopes.opened.has(id) }

  claim @layout.is_copy(result, node) and @is_placed_from(scope, result)
  claim @only_adds_to(old self, Int(node) + 1)

  home = @scopes.home_of(@dependencies.free[node], scope)
  @layout.ids.get((node, home)) else @add_copy(node, home)
}

fn Placer.use_all_from(
  edit self,
  scope: PlacedId?,
  nodes: [NodeId],
  user: ProofOnly<NodeId>,
) -> List<PlacedId> {
  proved require if scope is some(id) { @scopes.opened.has(id) }
  proved require every node in nodes { node < user }

  claim @layout.are_copies(result, nodes) and every id in result { @is_placed_from(scope, id) }
  claim @only_adds_to(old self, Int(user))

  var ids = List<PlacedId>()
  ids.reserve(nodes.size)
  for node in nodes { ids.push(@use_from(scope, node)) }

  ids
}

fn Placer.add_copy(edit self, node: NodeId, home: PlacedId?) -> PlacedId {
  proved require not @layout.ids.has((node, home)) and Int(node) < @graph.nodes.size
  proved require if home is some(scope) {
    @scopes.opened.get(scope) is some(binder) and binder.binds.meets(@dependencies.free[node])
  }

  claim Int(result) == old @layout.terms.size
    and @layout.terms == old @layout.terms + [Placed { node, home }]
  claim @copies[node] == (old @copies)[node] + [result]
  claim @only_adds_to(old self, Int(node) + 1)

  id = @layout.add(Placed { node, home })
  @layout.ids[(node, home)] = id
  @copies[node].push(id)
  id
}

fn Layout.add(edit self, take placed: Placed) -> PlacedId {
  @terms.push(placed)
  PlacedId.at(@terms, @terms.size - 1)
}

// Each copy of a quantifier is a new home, which needs its own copies of the quantifiers inside it.
// Left alone, their number could double at every level of nesting.
fn Placer.would_multiply(self, node: NodeId) -> Bool {
  @copies[node].size > 1
    and @graph.nodes[node].shape is :quantified(_, _, body, _)
    and @graph.holds_quantifier(body)
}

// Turns a node's copies into calls of a function, whose body is one more copy. It gets its
// parameters later, when that body's variables have been placed.
fn Placer.make_function(edit self, node: NodeId) {
  proved require @is_about_to_place(node) and nests_quantifiers(@graph, node)
  proved require @copies[node].size > 1

  claim @has_placed(node)

  function = @add_function(node, @bound_variables(node))
  for at in 0..@copies[node].size { @make_call(@copies[node][at], function) }
  @add_body(function, node)
}

// Returns the variables of a node that are bound around any of its copies. The rest are the same
// declared variable in every copy, so a function can share the terms that depend only on those.
fn Placer.bound_variables(self, node: NodeId) -> NumberSet {
  free = @dependencies.free[node]
  var unbound = free
  for id in @copies[node] { unbound = @scopes.unbound(unbound, @layout.terms[id].home) }
  free.without(unbound)
}

fn Placer.add_function(edit self, node: NodeId, binds: NumberSet) -> PlacedId {
  function = @layout.add(Placed { node, home: none, form: :function([]) })
  @scopes.open(function, binds, none)
  function
}

fn Placer.make_call(edit self, id: PlacedId, function: PlacedId) {
  @layout.terms[id].operands = [function]
  @layout.terms[id].form = :call
}

fn Placer.add_body(edit self, function: PlacedId, node: NodeId) {
  proved require @is_turn_of(node) and nests_quantifiers(@graph, node)
  proved require @layout.terms.get(Int(function)) is some(placed)
    and placed.node == node
    and placed.home is none
    and placed.form is :function(parameters)
    and are_parameters(@graph, parameters, node)
    and @are_bound_at_calls(node, parameters)
  proved require @scopes.opened.get(function) is some(scope)
    and scope.binds.meets(@dependencies.free[node])
  proved require every id: PlacedId, placed in @layout.terms {
    if placed.node == node and id != function {
      id < function and @is_finished(id) and placed.form is :call
    }
  }

  claim @has_placed(node)

  body = @add_copy(node, function)
  @layout.terms[function].operands = [body]
  proof keeps_turn(old self, self, node)
  prove @is_finished(function)
  @place_operands(body)
}

fn Placer.place_copies(edit self, node: NodeId) {
  proved require @is_about_to_place(node)
  proved require @copies[node].size <= 1 or not nests_quantifiers(@graph, node)

  claim @has_placed(node)

  for at in 0..@copies[node].size {
    invariant @has_finished_first(old self, at, node)

    @place_operands(@copies[node][at])
  }
}

fn Placer.place_operands(edit self, id: PlacedId) {
  proved require @is_waiting(id) and @is_turn_of(@layout.terms[id].node)
  proved require if nests_quantifiers(@graph, @layout.terms[id].node) {
    @copies[@layout.terms[id].node].last() == id
  }

  claim @has_finished(old self, id) and @layout.terms[id].form is :plain

  Placed { node, home, .. } = @layout.terms[id]
  match @graph.nodes[node].shape {
    :boolean(_) | :integer(_) | :variable(_) => {}
    :application(_, operands) => {
      @layout.terms[id].operands = @use_all_from(home, operands, proof_only(node))
    }
    :quantified(_, variables, body, patterns) => {
      @scopes.open(id, @dependencies.set_of(variables), home)
      parts = quantifier_parts(body, patterns)
      @layout.terms[id].operands = @use_all_from(id, parts, proof_only(node))
    }
  }

  proof finishing_keeps_the_rest(old self, self, id, node)
}

// Makes a variable a parameter of each function that's a home of it. The calls then use it too, and
// that can give it a home in the functions that they're in.
fn Placer.pass_to_functions(edit self, variable: NodeId) {
  var at = 0
  while at < @copies[variable].size {
    if @layout.terms[@copies[variable][at]].home is some(scope)
        and @layout.terms[scope].form is :function(_) {
      @add_parameter(scope, variable)
    }

    at += 1
  }
}

// A call passes the function's own parameters, and so gets them from the binders around it.
fn Placer.add_parameter(edit self, function: PlacedId, variable: NodeId) {
  node = @layout.terms[function].node
  for at in 0..@copies[node].size {
    id = @copies[node][at]
    if @layout.terms[id].form is :call {
      argument = @use_from(@layout.terms[id].home, variable)
      @layout.terms[id].operands.push(argument)
    }
  }

  if edit @layout.terms[function].form is :function(parameters) { parameters.push(variable) }
}

// Whether a term at the top level is shared depends on the pops, so the schedule decides that.
fn Placer.bind_shared_terms(edit self) {
  proved require @are_all_finished() and @layout.has_no_lets()

  claim @are_all_finished() and @layout.lets_are_right(@graph)

  use_counts = @layout.count_uses()
  for node: NodeId, each in reverse @graph.nodes {
    invariant @layout.has_lets_for(@graph, use_counts, node, [])

    if not each.shape.is_compound() { continue }
    for at, id in @copies[node] {
      invariant @layout.only_lets_differ(old @layout)
      invariant @layout.has_lets_for(@graph, use_counts, Int(node) + 1, @copies[node][..at])

      if use_counts[id] > 1 and @layout.terms[id].home is some(scope) {
        @layout.terms[scope].lets.push(id)
      }
    }
  }

  proof lets_change_nothing_else(old self, self)
  prove every id: PlacedId { @layout.use_count(id) == (old @layout).use_count(id) }
}

fn Layout.count_uses(self) -> SideTable<PlacedId, Size> {
  claim result.items.size == @terms.size
  claim every id: PlacedId, _ in @terms { result[id] == @use_count(id) }

  var counts = SideTable<PlacedId, Size>.filled(@terms, 0)
  for at, placed in @terms {
    invariant every id: PlacedId, _ in @terms {
      counts[id] == @terms[..at].sum(user => user.operands.count_of(id))
    }

    spec before = counts
    for done, operand in placed.operands {
      invariant every id: PlacedId, _ in @terms {
        counts[id] == before[id] + placed.operands[..done].count_of(id)
      }

      counts[operand] += 1
    }
  }

  counts
}
