// Decides which quantifier each term is written under.
//
// A term's *home* is the innermost quantifier around it that binds one of its variables. If there's
// none, the term belongs at the top level, where any assertion can share it. A node gets one copy
// for each home, since `x + 1` under one binder of x isn't the same value as under another.

part placement/rules, placement/proofs, placement/parameter_proofs

import ../terms/graph { Graph, NodeId, quantifier_parts }
import ./dependencies { Dependencies }
import ./group_set { GroupSet }
import ./scopes { Scopes }

pub type PlacedId = index of Layout.terms

pub type Form =
  | plain
  | function(List<NodeId>)  // It has these parameters, and its one operand is its body.
  | call                    // Its operands are the function and then the arguments.

// A node in one of its homes.
pub data Placed {
  node: NodeId,
  home: PlacedId?,
  form: Form = :plain,
  operands: List<PlacedId> = [],
  // Quantifiers and functions are scopes. A scope binds some variables, and has a `let` for each
  // shared term whose home it is, listed from the innermost to the outermost.
  lets: List<PlacedId> = [],
}

pub type Layout { pub readonly terms: List<Placed>, ids: Map<(NodeId, PlacedId?), PlacedId> }

// Returns where one of the formulas that `place` was given went.
pub fn Layout.root(self, formula: NodeId) -> PlacedId { @ids[(formula, none)] }

type Placer {
  graph: read Graph,
  dependencies: Dependencies,
  copies: SideTable<NodeId, List<PlacedId>>,
  scopes: Scopes = Scopes(),
  layout: Layout = Layout { terms: [], ids: Map() },
}
  claim @dependencies.describes(@graph) and @copies.items.size == @graph.nodes.size
  claim scopes_agree(@graph, @dependencies, @scopes, @layout.terms)
  claim @layout.ids_agree()
  claim @layout.copies_agree(@copies)
  claim every method except [pass_to_functions, add_parameter] { @extends(old self) }
  claim every method except [bind_shared_terms] {
    if (old @layout).has_no_lets() { @layout.has_no_lets() }
  }

pub fn place(graph: Graph, formulas: [NodeId]) -> Layout {
  claim every formula in formulas { result.has_root(formula) }
  claim result.mirrors(graph) and result.is_acyclic()

  // A term has one copy in each of its homes, and if that's shared, it has one `let` there.
  claim result.has_one_copy_per_home()
  claim result.lets_are_right(graph)
  claim result.never_multiplies(graph) and result.needs_every_parameter()

  // However a term is reached, its home is the innermost scope on the way that it depends on. So
  // it's never lifted out of one, and never shared with a use that's under a different one.
  claim result.homes_are_right(graph) and result.passes_bound_variables(graph)

  copies = SideTable<NodeId, List<PlacedId>>.filled(graph.nodes, [])
  var placer = Placer { graph, dependencies: Dependencies(graph, formulas), copies }
  for at, formula in formulas {
    invariant every done in formulas[..at] { placer.layout.has_root(done) }
    invariant every id: PlacedId, _ in placer.layout.terms { placer.is_waiting(id) }

    _ = placer.use_from(none, formula)
  }

  // A node comes after its operands, so in this order all of a node's uses are known by its turn.
  for node: NodeId, _ in reverse graph.nodes {
    if placer.would_multiply(node) { placer.make_function(node) } else { placer.place_copies(node) }
  }

  // Each variable goes at the end of a function's parameters, so they end up in this order.
  spec order = placer.dependencies.parameter_order
  for at in 0..placer.dependencies.parameter_order.size {
    invariant placer.dependencies.parameter_order == order
    invariant every formula in formulas { placer.layout.has_root(formula) }
    invariant placer.are_all_finished()
      and every done in order[..at] { placer.layout.has_passed(done) }

    placer.pass_to_functions(placer.dependencies.parameter_order[at])
  }

  placer.bind_shared_terms()
  proof functions_have_their_parameters(placer)
  proof mirror_is_acyclic(graph, placer.layout)
  proof finished_homes_are_right(placer)
  proof finished_calls_pass_bound_variables(placer)
  proof finished_functions_need_their_parameters(placer)
  placer.layout
}

// Returns the copy of a node that a use inside this scope refers to.
fn Placer.use_from(edit self, scope: PlacedId?, node: NodeId) -> PlacedId {
  proved require @can_use(scope, node)

  claim @layout.is_copy(result, node) and @is_placed_from(scope, result)
  claim @only_adds_to(old self, Int(node) + 1) and (old @copies)[node].is_prefix_of(@copies[node])

  home = @scopes.home_of(@dependencies.free[node], scope)
  proof home_can_use(self, scope, node)
  @layout.ids.get((node, home)) else @add_copy(node, home)
}

fn Placer.use_all_from(
  edit self,
  scope: PlacedId?,
  nodes: [NodeId],
  user: ProofOnly<NodeId>,
) -> List<PlacedId> {
  proved require every node in nodes { node < user and @can_use(scope, node) }

  claim @layout.are_copies(result, nodes) and every id in result { @is_placed_from(scope, id) }
  claim @only_adds_to(old self, Int(user))

  var ids = List<PlacedId>()
  ids.reserve(nodes.size)
  for node in nodes { ids.push(@use_from(scope, node)) }

  ids
}

fn Placer.add_copy(edit self, node: NodeId, home: PlacedId?) -> PlacedId {
  proved require not @layout.ids.has((node, home)) and @can_use(home, node)
  proved require if home is some(scope) {
    @scopes.opened.get(scope) is some(binder) and binder.binds.meets(@dependencies.free[node])
  }

  claim Int(result) == old @layout.terms.size
    and @layout.terms == old @layout.terms + [Placed { node, home }]
  claim @copies[node] == (old @copies)[node] + [result]
  claim @only_adds_to(old self, Int(node) + 1)

  id = @layout.add(Placed { node, home })
  @layout.ids[(node, home)] = id
  @copies[node].push(id)
  id
}

fn Layout.add(edit self, take placed: Placed) -> PlacedId {
  @terms.push(placed)
  PlacedId.at(@terms, @terms.size - 1)
}

// Each copy of a quantifier is a new home, which needs its own copies of the quantifiers inside it.
// Left alone, their number could double at every level of nesting.
fn Placer.would_multiply(self, node: NodeId) -> Bool {
  @copies[node].size > 1
    and @graph.nodes[node].shape is :quantified(_, _, body, _)
    and @graph.holds_quantifier(body)
}

// Turns a node's copies into calls of a function, whose body is one more copy. It gets its
// parameters later, when that body's variables have been placed.
fn Placer.make_function(edit self, node: NodeId) {
  proved require @is_about_to_place(node) and nests_quantifiers(@graph, node)
  proved require @copies[node].size > 1

  claim @has_placed(node)

  function = @add_function(node)
  spec start = self
  for at in 0..@copies[node].size {
    invariant @has_finished_first(start, at, node) and identical(@scopes, start.scopes)
    invariant every id in @copies[node][..at] { @layout.terms[id].form is :call }

    prove start.has_bound_variables_in(@copies[node][at], function)
    @make_call(@copies[node][at], function)
  }

  proof calls_bind_what_copies_did(start, self, function, node)
  @add_body(function, node)
}

// Returns the groups that a node depends on and that are bound around any of its copies. Its other
// variables are the declared ones in every copy, so a function can share the terms that depend only
// on those.
fn Placer.bound_groups(self, node: NodeId) -> GroupSet {
  proved require @dependencies.covers(@graph, node)

  claim every variable: NodeId {
    if @graph.is_free(variable, node) {
      @dependencies.holds(result, variable)
        == any id in @copies[node] { @is_bound_at(id, variable) }
    }
  }

  proof free_variables_are_single(self, node)
  free = @dependencies.free[node]
  var unbound = free
  for at, id in @copies[node] {
    invariant every variable: NodeId {
      if @graph.is_free(variable, node) and @dependencies.group_of(variable) is some(group) {
        unbound.has(group) == every done in @copies[node][..at] { not @is_bound_at(done, variable) }
      }
    }

    unbound = @scopes.unbound_groups(unbound, @layout.terms[id].home)
  }

  free.without(unbound)
}

fn Placer.add_function(edit self, node: NodeId) -> PlacedId {
  proved require @is_about_to_place(node) and @copies[node].size > 1

  claim Int(result) == old @layout.terms.size
  claim @layout.terms == old @layout.terms + [Placed { node, home: none, form: :function([]) }]
  claim @scopes.opened.get(result) is some(scope) and scope.binds.meets(@dependencies.free[node])
  claim @is_turn_of(node) and every id in @copies[node] { @is_waiting(id) }
  claim every id in @copies[node] { @has_bound_variables_in(id, result) }
  claim @takes_only_bound_variables(result, node)

  binds = @bound_groups(node)

  // Two copies have different homes, so one is in a scope, which binds a variable of the node.
  prove @layout.terms[@copies[node][0]].home != @layout.terms[@copies[node][1]].home
  proof home_binds_a_variable(self, @copies[node][0])
  proof home_binds_a_variable(self, @copies[node][1])
  proof dependencies.meeting_finds_a_variable(@dependencies, @graph, binds, node)
  prove binds.meets(@dependencies.free[node])

  function = @layout.add(Placed { node, home: none, form: :function([]) })
  @scopes.open(function, binds, none)
  proof keeps_turn(old self, self, node)
  proof function_takes_what_it_binds(self, function)
  prove every id in @copies[node] {
    every variable: NodeId {
      @is_bound_at(id, variable) == (old self).is_bound_at(id, variable)
    }
  }

  function
}

fn Placer.make_call(edit self, id: PlacedId, function: PlacedId) {
  proved require @is_waiting(id) and Int(function) < @layout.terms.size
  proved require @is_turn_of(@layout.terms[id].node)
    and nests_quantifiers(@graph, @layout.terms[id].node)
  proved require @layout.terms[function].node == @layout.terms[id].node
    and @layout.terms[function].form is :function([])
  proved require @has_bound_variables_in(id, function)

  claim @has_finished(old self, id) and @layout.terms[id].form is :call
  claim identical(@scopes, old @scopes)

  @layout.terms[id].operands = [function]
  @layout.terms[id].form = :call
  proof finishing_keeps_the_rest(old self, self, id, @layout.terms[id].node)
}

fn Placer.add_body(edit self, function: PlacedId, node: NodeId) {
  proved require @is_turn_of(node) and nests_quantifiers(@graph, node)
  proved require @layout.terms.get(Int(function)) is some(placed)
    and placed.node == node
    and placed.home is none
    and placed.form is :function([])
    and @are_bound_at_calls(node, function)
  proved require @scopes.opened.get(function) is some(scope)
    and scope.binds.meets(@dependencies.free[node])
  proved require every id: PlacedId, placed in @layout.terms {
    if placed.node == node and id != function {
      id < function and @is_finished(id) and placed.form is :call
    }
  }

  claim @has_placed(node)

  body = @add_copy(node, function)
  @layout.terms[function].operands = [body]
  proof keeps_turn(old self, self, node)
  prove @is_finished(function)
  @place_operands(body)
}

fn Placer.place_copies(edit self, node: NodeId) {
  proved require @is_about_to_place(node)
  proved require @copies[node].size <= 1 or not nests_quantifiers(@graph, node)

  claim @has_placed(node)

  for at in 0..@copies[node].size {
    invariant @has_finished_first(old self, at, node)

    @place_operands(@copies[node][at])
  }
}

fn Placer.place_operands(edit self, id: PlacedId) {
  proved require @is_waiting(id) and @is_turn_of(@layout.terms[id].node)
  proved require if nests_quantifiers(@graph, @layout.terms[id].node) {
    @copies[@layout.terms[id].node].last() == id
  }

  claim @has_finished(old self, id) and @layout.terms[id].form is :plain

  Placed { node, home, .. } = @layout.terms[id]
  match @graph.nodes[node].shape {
    :boolean(_) | :integer(_) | :variable(_) => {}
    :application(_, operands) => {
      proof parts_can_be_used(self, id)
      @layout.terms[id].operands = @use_all_from(home, operands, proof_only(node))
    }
    :quantified(_, variables, body, patterns) => {
      binds = @dependencies.groups_of(variables)
      proof dependencies.union_stands_for(@dependencies, @graph, node, variables, binds)
      @scopes.open(id, binds, home)
      parts = quantifier_parts(body, patterns)
      proof parts_can_be_used(self, id)
      @layout.terms[id].operands = @use_all_from(id, parts, proof_only(node))
    }
  }

  proof finishing_keeps_the_rest(old self, self, id, node)
}

// Makes a variable a parameter of each function that's a home of it. The calls then use it too, and
// that can give it a home in the functions that they're in.
fn Placer.pass_to_functions(edit self, variable: NodeId) {
  proved require @are_all_finished() and @graph.is_free(variable, variable)

  claim @are_all_finished() and @only_passes(old self, variable) and @layout.has_passed(variable)

  var at = 0
  while at < @copies[variable].size {
    invariant @are_all_finished() and @only_passes(old self, variable)
    invariant if (old @layout).has_no_lets() { @layout.has_no_lets() }
    invariant 0 <= at <= @copies[variable].size and every id in @copies[variable][..at] {
      @layout.is_passed_to(@layout.terms[id].home, variable)
    }

    if @layout.terms[@copies[variable][at]].home is some(scope)
        and @layout.terms[scope].form is :function(_) {
      @add_parameter(scope, variable)
    }

    at += 1
  }
}

fn Placer.add_parameter(edit self, function: PlacedId, variable: NodeId) {
  proved require @are_all_finished() and @takes(function, variable)
  proved require @layout.terms[function].form is :function(_)

  claim @are_all_finished() and @only_passes(old self, variable)
  claim @layout.terms[function].binds(@graph).has(variable)
  claim (old @copies)[variable].is_prefix_of(@copies[variable])

  @add_arguments(@layout.terms[function].node, variable)
  spec middle = self
  if edit @layout.terms[function].form is :function(parameters) { parameters.push(variable) }

  // An importer proves this function again, and its search needs this step.
  proof adding_only_passes(old self, middle, self, function, variable)
  proof passing_keeps_all_finished(old self, middle, self, function, variable)
}

// A call passes the function's own parameters, and so gets them from the binders around it.
fn Placer.add_arguments(edit self, node: NodeId, variable: NodeId) {
  proved require @graph.is_free(variable, node) and variable != node

  claim @has_added_arguments(old self, (old @copies)[node], variable)
  claim (old @copies)[variable].is_prefix_of(@copies[variable])

  for at in 0..@copies[node].size {
    invariant @has_added_arguments(old self, (old @copies)[node][..at], variable)
    invariant (old @copies)[variable].is_prefix_of(@copies[variable])
    invariant if (old @layout).has_no_lets() { @layout.has_no_lets() }

    id = @copies[node][at]
    if @layout.terms[id].form is :call {
      argument = @use_from(@layout.terms[id].home, variable)
      @layout.terms[id].operands.push(argument)
    }
  }
}

// Whether a term at the top level is shared depends on the pops, so the schedule decides that.
fn Placer.bind_shared_terms(edit self) {
  proved require @are_all_finished() and @layout.has_no_lets()

  claim @are_all_finished() and @layout.lets_are_right(@graph)
  claim @layout.only_lets_differ(old @layout)

  use_counts = @layout.count_uses()
  for node: NodeId, each in reverse @graph.nodes {
    invariant @layout.has_lets_for(@graph, use_counts, node, [])

    if not each.shape.is_compound() { continue }
    for at, id in @copies[node] {
      invariant @layout.only_lets_differ(old @layout)
      invariant @layout.has_lets_for(@graph, use_counts, Int(node) + 1, @copies[node][..at])

      if use_counts[id] > 1 and @layout.terms[id].home is some(scope) {
        @layout.terms[scope].lets.push(id)
      }
    }
  }

  proof lets_change_nothing_else(old self, self)
  prove every id: PlacedId { @layout.use_count(id) == (old @layout).use_count(id) }
}

fn Layout.count_uses(self) -> SideTable<PlacedId, Size> {
  claim result.items.size == @terms.size
  claim every id: PlacedId, _ in @terms { result[id] == @use_count(id) }

  var counts = SideTable<PlacedId, Size>.filled(@terms, 0)
  for at, placed in @terms {
    invariant every id: PlacedId, _ in @terms {
      counts[id] == @terms[..at].sum(user => user.operands.count_of(id))
    }

    spec before = counts
    for done, operand in placed.operands {
      invariant every id: PlacedId, _ in @terms {
        counts[id] == before[id] + placed.operands[..done].count_of(id)
      }

      counts[operand] += 1
    }
  }

  counts
}
