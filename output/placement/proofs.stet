// Says what's true partway through a placement, and shows that each term gets the right home. All
// that's about a function's parameters is in parameter_proofs.stet.

part of placement

// Every term's home is an open scope, and every open scope agrees with its term.
spec fn scopes_agree(graph: Graph, found: Dependencies, all: Scopes, terms: [Placed]) -> Bool {
  (every at, placed in terms {
    Int(placed.node) < found.free.items.size
      and found.covers(graph, placed.node)
      and if placed.home is some(home) {
        Int(home) < at
          and all.opened.get(home) is some(binder)
          and binder.binds.meets(found.free[placed.node])
          and terms[Int(home)].can_enclose(graph, placed.node)
      }
  })
    and every id, scope in all.opened {
      Int(id) < terms.size
        and scope.home == terms[Int(id)].home
        and (terms[Int(id)].form is :function(_)
          or found.stands_for(scope.binds, terms[Int(id)].binds(graph)))
    }
}

// Whether each variable of a node is free in this scope, or else bound by its quantifier. A
// function binds groups that other variables may have too, and this shows that those never turn up
// in it.
spec fn Placed.can_enclose(self, graph: Graph, node: NodeId) -> Bool {
  every variable: NodeId {
    if graph.is_free(variable, node) {
      graph.is_free(variable, @node) or (@form is :plain and @binds(graph).has(variable))
    }
  }
}

spec fn Placer.can_use(self, scope: PlacedId?, node: NodeId) -> Bool {
  @dependencies.covers(@graph, node)
    and if scope is some(id) {
      @scopes.opened.has(id)
        and @layout.terms.get(Int(id)) is some(placed)
        and placed.can_enclose(@graph, node)
    }
}

proof fn home_can_use(placer: Placer, scope: PlacedId?, node: NodeId) {
  require placer.can_use(scope, node)
  decreases if scope is some(id) { Int(id) + 1 } else { 0 }

  claim placer.can_use(placer.search(scope, node), node)

  if scope is some(id)
      and placer.scopes.opened.get(id) is some(opened)
      and not opened.binds.meets(placer.dependencies.free[node]) {
    dependencies.meeting_finds_a_variable(placer.dependencies, placer.graph, opened.binds, node)
    home_can_use(placer, opened.home, node)
  }
}

proof fn parts_can_be_used(placer: Placer, id: PlacedId) {
  require placer.layout.terms.get(Int(id)) is some(placed)
    and placed.form is :plain
    and placer.scopes.opened.has(id)
      == (placer.graph.nodes[placed.node].shape is :quantified(_, _, _, _))

  claim every part_id in placer.graph.nodes[placer.layout.terms[id].node].shape.parts() {
    placer.can_use(placer.scope_inside(id), part_id)
  }
}

// `ids` finds each copy, and nothing else.
spec fn Layout.ids_agree(self) -> Bool {
  (every key, id in @ids { @is_copy(id, key.0) and @terms[id].home == key.1 })
    and every id: PlacedId, placed in @terms {
      placed.form is :function(_) or @ids.get((placed.node, placed.home)) == id
    }
}

// Each node's list has just its copies, from the oldest to the newest.
spec fn Layout.copies_agree(self, copies: SideTable<NodeId, List<PlacedId>>) -> Bool {
  (every node: NodeId {
    if copies.get(node) is some(list) {
      every at, id in list {
        @is_copy(id, node) and every earlier in 0..at { list[earlier] < id }
      }
    }
  })
    and every id: PlacedId, placed in @terms {
      placed.form is :function(_) or (copies.get(placed.node) is some(list) and list.has(id))
    }
}

spec fn Placer.extends(self, earlier: Placer) -> Bool {
  identical(@graph, earlier.graph)
    and identical(@dependencies, earlier.dependencies)
    and earlier.layout.terms.size <= @layout.terms.size
    and every at, was in earlier.layout.terms {
      now = @layout.terms[at]
      now.node == was.node
        and now.home == was.home
        and (now.form == was.form or (was.form is :plain and now.form is :call))
    }
}

spec fn Placer.is_waiting(self, id: PlacedId) -> Bool {
  Int(id) < @layout.terms.size
    and @layout.terms[id].form is :plain
    and @layout.terms[id].operands.size == 0
    and not @scopes.opened.has(id)
}

spec fn Placer.is_finished(self, id: PlacedId) -> Bool {
  placed = @layout.terms.get(Int(id)) else return false
  @layout.mirrors_node(@graph, placed)
    and (@scopes.opened.has(id) or placed.binds(@graph).size == 0)
    and (every operand in placed.operands { @is_placed_from(@scope_inside(id), operand) })
    and match placed.form {
      :plain => not nests_quantifiers(@graph, placed.node) or @copies[placed.node].last() == id
      :function(parameters) => {
        @scopes.opened.has(id)
          and nests_quantifiers(@graph, placed.node)
          and (every body in placed.operands {
            @layout.terms.get(Int(body)) is some(inside) and inside.home == id
          })
          and @are_bound_at_calls(placed.node, id)
          and every parameter in parameters { @takes(id, parameter) }
      }
      :call => placed.operands.first() is some(function) and @has_bound_variables_in(id, function)
    }
}

// Where the search for the homes of a term's operands starts.
spec fn Placer.scope_inside(self, id: PlacedId) -> PlacedId? {
  if @scopes.opened.has(id) { id } else { (try @layout.terms.get(Int(id))).home }
}

spec fn Placer.is_placed_from(self, scope: PlacedId?, id: PlacedId) -> Bool {
  placed = @layout.terms.get(Int(id)) else return false
  placed.form is :function(_) or placed.home == @search(scope, placed.node)
}

spec fn Placer.search(self, scope: PlacedId?, node: NodeId) -> PlacedId? {
  scopes.search(@scopes.opened, try @dependencies.free.get(node), scope)
}

// The terms of later nodes have their operands, and those of earlier nodes don't.
spec fn Placer.is_turn_of(self, node: NodeId) -> Bool {
  every id: PlacedId, placed in @layout.terms {
    (if placed.node > node { @is_finished(id) }) and if placed.node < node { @is_waiting(id) }
  }
}

// Whether all that has happened is that some nodes before `end` have gained copies.
spec fn Placer.only_adds_to(self, earlier: Placer, end: Int) -> Bool {
  identical(@graph, earlier.graph)
    and identical(@dependencies, earlier.dependencies)
    and identical(@scopes, earlier.scopes)
    and earlier.layout.terms.is_prefix_of(@layout.terms)
    and (every id: PlacedId, placed in @layout.terms {
      Int(id) < earlier.layout.terms.size or (Int(placed.node) < end and @is_waiting(id))
    })
    and every node: NodeId {
      Int(node) < end or @copies.get(node) == earlier.copies.get(node)
    }
}

// Whether nothing has changed but this node's terms, and earlier nodes have only gained copies.
spec fn Placer.only_works_on(self, earlier: Placer, node: NodeId) -> Bool {
  @extends(earlier)
    and @scopes.answers_as(earlier.scopes)
    and (every id: PlacedId, placed in @layout.terms {
      placed.node == node or @is_unchanged(earlier, id) or (placed.node < node and @is_waiting(id))
    })
    and every later: NodeId {
      later <= node or @copies.get(later) == earlier.copies.get(later)
    }
}

spec fn Placer.is_unchanged(self, earlier: Placer, id: PlacedId) -> Bool {
  Int(id) < earlier.layout.terms.size <= @layout.terms.size
    and @layout.terms[id] == earlier.layout.terms[id]
    and @scopes.opened.get(id) == earlier.scopes.opened.get(id)
}

// Whether a finished term is unchanged, and so is all else that it relies on.
spec fn Placer.is_undisturbed(self, earlier: Placer, id: PlacedId) -> Bool {
  @is_unchanged(earlier, id) and earlier.is_finished(id) and match @layout.terms[id].form {
    :plain => @copies.get(@layout.terms[id].node) == earlier.copies.get(@layout.terms[id].node)
    :function(_) => @layout.terms[@layout.terms[id].operands[0]].form is :plain
    :call => true
  }
}

proof fn stays_finished(earlier: Placer, now: Placer, id: PlacedId) {
  require now.extends(earlier) and now.scopes.answers_as(earlier.scopes)
  require now.is_undisturbed(earlier, id)

  claim now.is_finished(id)

  placed = earlier.layout.terms[id]
  prove now.scope_inside(id) == earlier.scope_inside(id)
  prove every operand in placed.operands { now.is_placed_from(now.scope_inside(id), operand) }
}

proof fn keeps_turn(earlier: Placer, now: Placer, node: NodeId) {
  require earlier.is_turn_of(node)
  require now.only_works_on(earlier, node)

  claim now.is_turn_of(node)
  claim every id: PlacedId {
    if now.is_undisturbed(earlier, id) { now.is_finished(id) }
  }

  prove every id: PlacedId {
    if now.is_undisturbed(earlier, id) { now.is_finished(id) }
  } by {
    stays_finished(earlier, now, id)
  }

  prove every id: PlacedId, placed in now.layout.terms {
    if placed.node > node { now.is_undisturbed(earlier, id) }
  }
}

// Whether one more copy of a node is finished, and its other terms are as they were.
spec fn Placer.has_finished(self, earlier: Placer, id: PlacedId) -> Bool {
  done = @layout.terms.get(Int(id)) else return false
  @is_turn_of(done.node)
    and @is_finished(id)
    and @copies.get(done.node) == earlier.copies.get(done.node)
    and every other: PlacedId, placed in @layout.terms {
      if placed.node == done.node and other != id {
        @is_unchanged(earlier, other)
          and if earlier.is_finished(other)
              and (done.form is :plain or placed.form is not :function(_)) {
                @is_finished(other)
              }
      }
    }
}

proof fn finishing_keeps_the_rest(earlier: Placer, now: Placer, id: PlacedId, node: NodeId) {
  require earlier.layout.is_copy(id, node) and earlier.is_turn_of(node)
  require now.only_works_on(earlier, node)
  require now.copies.get(node) == earlier.copies.get(node)
  require every other: PlacedId, placed in now.layout.terms {
    if placed.node == node and other != id { now.is_unchanged(earlier, other) }
  }

  require now.is_finished(id)

  claim now.has_finished(earlier, id)

  keeps_turn(earlier, now, node)
}

// Whether a node's first `count` copies are finished, and its other terms are as they were.
spec fn Placer.has_finished_first(self, earlier: Placer, count: Int, node: NodeId) -> Bool {
  list = @copies.get(node) else return false
  @extends(earlier)
    and @is_turn_of(node)
    and earlier.copies.get(node) == list
    and (every at, id in list {
      if at < count { @is_finished(id) } else { @is_waiting(id) }
    })
    and every id: PlacedId, placed in @layout.terms {
      if placed.node == node and placed.form is :function(_) { @is_unchanged(earlier, id) }
    }
}

spec fn Placer.is_about_to_place(self, node: NodeId) -> Bool {
  Int(node) < @graph.nodes.size
    and @is_turn_of(node)
    and every id: PlacedId, placed in @layout.terms {
      if placed.node == node { @is_waiting(id) }
    }
}

spec fn Placer.has_placed(self, node: NodeId) -> Bool {
  @is_turn_of(node) and every id: PlacedId, placed in @layout.terms {
    if placed.node == node { @is_finished(id) }
  }
}

spec fn Placer.are_all_finished(self) -> Bool {
  every id: PlacedId, _ in @layout.terms { @is_finished(id) }
}

spec fn Layout.only_lets_differ(self, earlier: Layout) -> Bool {
  identical(@ids, earlier.ids)
    and @terms.size == earlier.terms.size
    and every at, placed in @terms { placed == Placed { ..earlier.terms[at], lets: placed.lets } }
}

spec fn Layout.has_no_lets(self) -> Bool {
  every placed in @terms { placed.lets.size == 0 }
}

// Whether `let`s have been chosen for the nodes from `first` on, and for some more terms.
spec fn Layout.has_lets_for(
  self,
  graph: Graph,
  use_counts: SideTable<PlacedId, Size>,
  first: Int,
  more: [PlacedId],
) -> Bool {
  every scope: PlacedId, binder in @terms {
    @is_newest_node_first(binder.lets) and every id: PlacedId, placed in @terms {
      binder.lets.has(id)
        == ((Int(placed.node) >= first or more.has(id))
          and placed.home == scope
          and placed.is_compound(graph)
          and (use_counts.get(id) else 0) > 1)
    }
  }
}

proof fn lets_change_nothing_else(earlier: Placer, now: Placer) {
  require earlier.are_all_finished() and now.layout.only_lets_differ(earlier.layout)
  require now.extends(earlier)
    and identical(now.scopes, earlier.scopes)
    and now.copies == earlier.copies

  claim now.are_all_finished()

  prove every id: PlacedId, _ in now.layout.terms { now.is_finished(id) }
}

proof fn finished_homes_are_right(placer: Placer) {
  require placer.are_all_finished() and placer.has_all_parameters()

  claim placer.layout.homes_are_right(placer.graph)

  layout = placer.layout
  prove every path: List<PlacedId> {
    if layout.is_path(path) and path.last() is some(id) {
      layout.terms[id].home
        == layout.innermost_binder(placer.graph, path[..path.size - 1], layout.terms[id].node)
    }
  } by {
    last = path[path.size - 1]
    homes_follow_the_path(placer, path, layout.terms[last].node)
  }
}

proof fn search_resumes_at_home(placer: Placer, scope: PlacedId?, id: PlacedId, inner: NodeId) {
  require placer.is_placed_from(scope, id) and placer.layout.terms[id].form is not :function(_)
  require placer.dependencies.covers(placer.graph, inner)
    and has_every_free_variable(placer.graph, placer.layout.terms[id].node, inner)

  claim placer.search(placer.layout.terms[id].home, inner) == placer.search(scope, inner)

  (found, node) = (placer.dependencies, placer.layout.terms[id].node)
  scopes.search_can_resume(placer.scopes, found.free[inner], found.free[node], scope)
}

proof fn scope_meets_its_dependents(placer: Placer, id: PlacedId, inner: NodeId) {
  require placer.has_all_parameters() and placer.is_finished(id) and placer.scopes.opened.has(id)
  require placer.dependencies.covers(placer.graph, inner)
  require placer.layout.terms[id].form is not :function(_)
    or has_every_free_variable(placer.graph, placer.layout.terms[id].node, inner)

  claim placer.scopes.opened[id].binds.meets(placer.dependencies.free[inner])
    == placer.graph.depends_on(inner, placer.layout.terms[id].binds(placer.graph))

  (found, binds) = (placer.dependencies, placer.scopes.opened[id].binds)
  dependencies.meeting_finds_a_variable(found, placer.graph, binds, inner)
  if placer.layout.terms[id].form is :function(_) { function_takes_what_it_binds(placer, id) }
  prove every variable: NodeId {
    if placer.graph.is_free(variable, inner) {
      found.holds(binds, variable) == placer.layout.terms[id].binds(placer.graph).has(variable)
    }
  }
}

// A search goes from home to home, and so skips some of the scopes on a path. It finds the same one
// anyway, as long as it only looks for variables of the term that it starts from.
proof fn homes_follow_the_path(placer: Placer, path: [PlacedId], inner: NodeId) {
  require placer.are_all_finished()
    and placer.layout.is_path(path)
    and placer.has_all_parameters()
    and placer.dependencies.covers(placer.graph, inner)
  require has_every_free_variable(
    placer.graph,
    placer.layout.terms[path[path.size - 1]].node,
    inner,
  )
  decreases path.size

  claim placer.search(placer.layout.terms[path[path.size - 1]].home, inner)
    == placer.layout.innermost_binder(placer.graph, path[..path.size - 1], inner)

  if path.size > 1 {
    (user, id) = (path[path.size - 2], path[path.size - 1])
    layout = placer.layout
    search_resumes_at_home(placer, placer.scope_inside(user), id, inner)
    if placer.scopes.opened.has(user) { scope_meets_its_dependents(placer, user, inner) }
    if not placer.graph.depends_on(inner, layout.terms[user].binds(placer.graph)) {
      prove every variable: NodeId {
        if placer.graph.is_free(variable, inner) {
          placer.graph.is_free(variable, layout.terms[user].node)
        }
      } by {
        is_free_in_its_user(placer.graph, layout, layout.terms[user], id, variable)
      }

      homes_follow_the_path(placer, path[..path.size - 1], inner)
    }
  }
}

// Whether each variable that's free in `inner` is free in `outer` too.
spec fn has_every_free_variable(graph: Graph, outer: NodeId, inner: NodeId) -> Bool {
  every variable: NodeId {
    if graph.is_free(variable, inner) { graph.is_free(variable, outer) }
  }
}

proof fn is_free_in_its_user(
  graph: Graph,
  layout: Layout,
  user: Placed,
  operand: PlacedId,
  variable: NodeId,
) {
  require layout.mirrors(graph) and layout.mirrors_node(graph, user) and user.operands.has(operand)
  require layout.terms.get(Int(operand)) is some(placed)
    and placed.form is not :function(_)
    and graph.is_free(variable, placed.node)
  require not user.binds(graph).has(variable)

  claim graph.is_free(variable, user.node)
}

proof fn mirror_is_acyclic(graph: Graph, layout: Layout) {
  require layout.mirrors(graph)

  claim layout.is_acyclic()
}
