// Shows that a function ends up with just the parameters that are bound around its calls.

part of placement

spec fn Placer.is_bound_at(self, id: PlacedId, variable: NodeId) -> Bool {
  @layout.terms.get(Int(id)) is some(placed) and @search(placed.home, variable) is not none
}

// Whether a function has a variable as a parameter, or is yet to get it.
spec fn Placer.takes(self, function: PlacedId, variable: NodeId) -> Bool {
  @layout.terms.get(Int(function)) is some(placed)
    and @scopes.opened.has(function)
    and @graph.is_free(variable, placed.node)
    and @search(function, variable) is not none
}

spec fn Placer.has_bound_variables_in(self, id: PlacedId, function: PlacedId) -> Bool {
  placed = @layout.terms.get(Int(id)) else return false
  every variable: NodeId {
    if @graph.is_free(variable, placed.node) and @is_bound_at(id, variable) {
      @takes(function, variable)
    }
  }
}

spec fn Placer.are_bound_at_calls(self, node: NodeId, function: PlacedId) -> Bool {
  every variable: NodeId {
    if @takes(function, variable) {
      any id: PlacedId {
        @layout.is_copy(id, node) and @layout.terms[id].form is :call and @is_bound_at(id, variable)
      }
    }
  }
}

proof fn home_binds_a_variable(placer: Placer, id: PlacedId) {
  require Int(id) < placer.layout.terms.size

  claim placer.layout.terms[id].home is none or any variable: NodeId {
    placer.graph.is_free(variable, placer.layout.terms[id].node)
      and placer.is_bound_at(id, variable)
  }

  if placer.layout.terms[id].home is some(home) {
    (found, node, binds) =
      (placer.dependencies, placer.layout.terms[id].node, placer.scopes.opened[home].binds)
    dependencies.meeting_finds_a_variable(found, placer.graph, binds, node)
  }
}

proof fn free_variables_are_single(placer: Placer, node: NodeId) {
  require placer.dependencies.covers(placer.graph, node)

  claim every variable: NodeId {
    if placer.graph.is_free(variable, node) { placer.is_single(variable, node) }
  }
}

// Whether a variable's set is one of the node's groups, unless it's never bound.
spec fn Placer.is_single(self, variable: NodeId, node: NodeId) -> Bool {
  if @dependencies.group_of(variable) is some(group) {
    @dependencies.free.get(variable) is some(own)
      and own.is_just(group)
      and @dependencies.free.get(node) is some(all)
      and all.has(group)
  } else {
    every id: PlacedId { not @is_bound_at(id, variable) }
  }
}

proof fn function_takes_what_it_binds(placer: Placer, function: PlacedId) {
  require placer.scopes.opened.get(function) is some(scope) and scope.home is none

  claim every variable: NodeId {
    placer.takes(function, variable)
      == (placer.graph.is_free(variable, placer.layout.terms[function].node)
        and placer.dependencies.holds(placer.scopes.opened[function].binds, variable))
  }
}

spec fn Placer.takes_only_bound_variables(self, function: PlacedId, node: NodeId) -> Bool {
  list = @copies.get(node) else return false
  every variable: NodeId {
    if @takes(function, variable) {
      any id in list { @is_bound_at(id, variable) }
    }
  }
}

proof fn calls_bind_what_copies_did(
  earlier: Placer,
  now: Placer,
  function: PlacedId,
  node: NodeId,
) {
  require earlier.takes_only_bound_variables(function, node)
  require now.extends(earlier) and identical(now.scopes, earlier.scopes)
  require every id in earlier.copies[node] { now.layout.terms[id].form is :call }

  claim now.are_bound_at_calls(node, function)

  prove every id in earlier.copies[node] {
    now.layout.is_copy(id, node) and every variable: NodeId {
      now.is_bound_at(id, variable) == earlier.is_bound_at(id, variable)
    }
  }
}

// Whether a variable is a parameter of this scope, if that's a function.
spec fn Layout.is_passed_to(self, scope: PlacedId?, variable: NodeId) -> Bool {
  id = scope else return true
  placed = @terms.get(Int(id)) else return true
  :function(parameters) = placed.form else return true
  parameters.has(variable)
}

spec fn Layout.has_passed(self, variable: NodeId) -> Bool {
  every id: PlacedId {
    if @is_copy(id, variable) { @is_passed_to(@terms[id].home, variable) }
  }
}

// Whether the only new terms are copies of this variable, and no function has lost a parameter.
spec fn Placer.only_passes(self, earlier: Placer, variable: NodeId) -> Bool {
  identical(@graph, earlier.graph)
    and identical(@dependencies, earlier.dependencies)
    and earlier.layout.terms.size <= @layout.terms.size
    and every id: PlacedId, now in @layout.terms {
      if earlier.layout.terms.get(Int(id)) is some(was) {
        now.node == was.node and now.home == was.home and now.form.includes(was.form)
      } else {
        now.node == variable
      }
    }
}

spec fn Form.includes(self, earlier: Form) -> Bool {
  :function(before) = earlier else return self == earlier
  self is :function(parameters) and every parameter in before { parameters.has(parameter) }
}

// Whether all that has happened is that the calls among these terms have gained an argument.
spec fn Placer.has_added_arguments(
  self,
  earlier: Placer,
  ids: [PlacedId],
  variable: NodeId,
) -> Bool {
  @extends(earlier)
    and identical(@scopes, earlier.scopes)
    and (every node: NodeId {
      node == variable or @copies.get(node) == earlier.copies.get(node)
    })
    and every id: PlacedId, now in @layout.terms {
      if earlier.layout.terms.get(Int(id)) is some(was) {
        now.form == was.form
          and if was.form is :call and ids.has(id) {
            now.operands.last() is some(argument)
              and now.operands == was.operands + [argument]
              and @layout.is_copy(argument, variable)
              and @is_placed_from(was.home, argument)
          } else {
            now.operands == was.operands
          }
      } else {
        now.node == variable and @is_waiting(id)
      }
    }
}

// Whether a function's calls gained an argument, and then it gained the parameter.
spec fn Placer.has_added_parameter(
  self,
  earlier: Placer,
  middle: Placer,
  function: PlacedId,
  variable: NodeId,
) -> Bool {
  was = earlier.layout.terms.get(Int(function)) else return false
  calls = earlier.copies.get(was.node) else return false
  middle.has_added_arguments(earlier, calls, variable)
    and identical(@graph, middle.graph)
    and identical(@dependencies, middle.dependencies)
    and identical(@scopes, middle.scopes)
    and @copies == middle.copies
    and @layout.terms.size == middle.layout.terms.size
    and was.form is :function(before)
    and @layout.terms[function].form is :function(parameters)
    and parameters == before + [variable]
    and every id: PlacedId, now in @layout.terms {
      then = middle.layout.terms[id]
      now.node == then.node
        and now.home == then.home
        and now.operands == then.operands
        and (id == function or now.form == then.form)
    }
}

proof fn adding_only_passes(
  earlier: Placer,
  middle: Placer,
  now: Placer,
  function: PlacedId,
  variable: NodeId,
) {
  require now.has_added_parameter(earlier, middle, function, variable)

  claim now.only_passes(earlier, variable)
}

proof fn passing_keeps_all_finished(
  earlier: Placer,
  middle: Placer,
  now: Placer,
  function: PlacedId,
  variable: NodeId,
) {
  require earlier.are_all_finished() and earlier.takes(function, variable)
  require now.has_added_parameter(earlier, middle, function, variable)

  claim now.are_all_finished()

  prove every id: PlacedId, _ in earlier.layout.terms { now.is_finished(id) } by {
    passing_keeps_one_finished(earlier, middle, now, function, variable, id)
  }
}

proof fn passing_keeps_one_finished(
  earlier: Placer,
  middle: Placer,
  now: Placer,
  function: PlacedId,
  variable: NodeId,
  id: PlacedId,
) {
  require earlier.are_all_finished()
    and earlier.takes(function, variable)
    and Int(id) < earlier.layout.terms.size
  require now.has_added_parameter(earlier, middle, function, variable)

  claim now.is_finished(id)

  (was, placed) = (earlier.layout.terms[id], now.layout.terms[id])
  prove earlier.is_finished(id) and earlier.is_finished(function)
  prove earlier.graph.is_quantified(variable) by {
    dependencies.variable_has_its_group(earlier.dependencies, earlier.graph, variable)
  }

  prove every other: PlacedId {
    every node: NodeId {
      now.takes(other, node) == earlier.takes(other, node)
        and if Int(other) < earlier.layout.terms.size {
          now.is_bound_at(other, node) == earlier.is_bound_at(other, node)
            and now.layout.is_copy(other, node) == earlier.layout.is_copy(other, node)
        }
    }
  }

  if was.form is :call {
    prove earlier.is_finished(was.operands[0])
    prove earlier.is_finished(earlier.layout.terms[was.operands[0]].operands[0])
    prove earlier.is_finished(earlier.layout.terms[function].operands[0])
  }

  // A node has just one function, since its body is the node's last copy.
  prove if was.form is :call {
    (was.operands[0] == function) == (was.node == earlier.layout.terms[function].node)
  }

  prove now.layout.mirrors_node(now.graph, placed) by { cases was.form }
  adding_only_passes(earlier, middle, now, function, variable)
  if was.form is :function(_) { calls_still_bind(earlier, now, variable, id) }
  prove now.scope_inside(id) == earlier.scope_inside(id)
  prove every operand in was.operands { now.is_placed_from(now.scope_inside(id), operand) }
  if was.form is :call and was.operands[0] == function {
    free_variable_leaves_its_term(earlier, id, variable)
  }

  prove every operand in placed.operands { now.is_placed_from(now.scope_inside(id), operand) }
}

proof fn calls_still_bind(earlier: Placer, now: Placer, variable: NodeId, function: PlacedId) {
  require now.only_passes(earlier, variable) and identical(now.scopes, earlier.scopes)
  require earlier.layout.terms.get(Int(function)) is some(placed)
    and earlier.are_bound_at_calls(placed.node, function)

  claim now.are_bound_at_calls(earlier.layout.terms[function].node, function)

  node = earlier.layout.terms[function].node
  prove every id: PlacedId {
    every other: NodeId {
      if earlier.layout.is_copy(id, node)
          and earlier.layout.terms[id].form is :call
          and earlier.is_bound_at(id, other) {
        now.layout.is_copy(id, node)
          and now.layout.terms[id].form is :call
          and now.is_bound_at(id, other)
      }
    }
  }
}

spec fn Placer.has_passed_all(self) -> Bool {
  every variable: NodeId {
    if @dependencies.group_of(variable) is not none { @layout.has_passed(variable) }
  }
}

spec fn Placer.has_all_parameters(self) -> Bool {
  every id: PlacedId, placed in @layout.terms {
    if placed.form is :function(parameters) {
      every variable: NodeId {
        if @takes(id, variable) { parameters.has(variable) }
      }
    }
  }
}

proof fn functions_have_their_parameters(placer: Placer) {
  require placer.are_all_finished() and placer.has_passed_all()

  claim placer.has_all_parameters()

  prove every id: PlacedId, placed in placer.layout.terms {
    every variable: NodeId {
      if placed.form is :function(parameters) and placer.takes(id, variable) {
        parameters.has(variable)
      }
    }
  } by {
    variable_is_reached(placer, id, variable)
  }
}

// Some operand of a term leads down to each of its variables. So if a function binds one of them
// there, a copy of that variable has the function as its home.
proof fn variable_is_reached(placer: Placer, id: PlacedId, variable: NodeId) {
  require placer.are_all_finished() and placer.has_passed_all()
  require placer.layout.terms.get(Int(id)) is some(term)
    and placer.graph.is_free(variable, term.node)
  decreases placer.layout.rank(id)

  claim placer.layout.is_passed_to(placer.search(placer.scope_inside(id), variable), variable)

  (layout, placed, scope) = (placer.layout, placer.layout.terms[id], placer.scope_inside(id))
  prove placer.is_finished(id)
  prove placer.graph.is_free(variable, variable)
  dependencies.variable_has_its_group(placer.dependencies, placer.graph, variable)
  prove every operand in placed.operands { layout.rank(operand) < layout.rank(id) }
  prove every operand in placed.operands {
    if layout.terms[operand].form is not :function(_)
        and placer.graph.is_free(variable, layout.terms[operand].node) {
      placer.layout.is_passed_to(placer.search(scope, variable), variable)
    }
  } by {
    search_resumes_at_home(placer, scope, operand, variable)
    free_variable_leaves_its_term(placer, operand, variable)
    variable_is_reached(placer, operand, variable)
  }

  if placed.form is :call and placer.is_bound_at(id, variable) {
    function = placed.operands[0]
    prove placer.is_finished(function) and placer.takes(function, variable)
    variable_is_reached(placer, function, variable)
    prove layout.parameters_for(id).has(variable)
    if layout.parameters_for(id).find(variable) is some(at) {
      prove layout.is_copy(placed.operands[at + 1], variable)
    }
  }

  if placed.form is not :function(_) { free_variable_leaves_its_term(placer, id, variable) }
  if placed.form is :plain and placed.node != variable {
    parts = placer.graph.nodes[placed.node].shape.parts()
    prove any part_id in parts { placer.graph.is_free(variable, part_id) }
    if parts.find_where(part_id => placer.graph.is_free(variable, part_id)) is some(at) {
      prove layout.is_copy(placed.operands[at], parts[at])
    }
  }
}

proof fn free_variable_leaves_its_term(placer: Placer, id: PlacedId, variable: NodeId) {
  require placer.layout.terms.get(Int(id)) is some(placed)
    and placed.form is not :function(_)
    and placer.graph.is_free(variable, placed.node)

  claim placer.search(placer.scope_inside(id), variable)
    == placer.search(placer.layout.terms[id].home, variable)

  dependencies.variable_has_its_group(placer.dependencies, placer.graph, variable)
  if placer.scopes.opened.get(id) is some(scope) {
    prove not placer.dependencies.holds(scope.binds, variable)
    prove not scope.binds.meets(placer.dependencies.free[variable])
  }
}

proof fn finished_calls_pass_bound_variables(placer: Placer) {
  require placer.are_all_finished() and placer.has_all_parameters()

  claim placer.layout.passes_bound_variables(placer.graph)

  layout = placer.layout
  prove every path: List<PlacedId> {
    every variable: NodeId {
      if layout.is_path(path)
          and path.last() is some(id)
          and placer.graph.is_free(variable, layout.terms[id].node) {
        placer.search(layout.terms[id].home, variable)
          == layout.innermost_binder(placer.graph, path[..path.size - 1], variable)
      }
    }
  } by {
    homes_follow_the_path(placer, path, variable)
  }
}

proof fn finished_functions_need_their_parameters(placer: Placer) {
  require placer.are_all_finished() and placer.has_all_parameters()

  claim placer.layout.needs_every_parameter()

  layout = placer.layout
  prove every function: PlacedId, placed in layout.terms {
    every parameter: NodeId {
      if placed.form is :function(parameters) and parameters.has(parameter) {
        layout.is_passed_from_a_binder(placed.node, parameter)
      }
    }
  } by {
    prove placer.is_finished(function) and placer.takes(function, parameter)

    prove every id: PlacedId {
      if layout.is_copy(id, placed.node)
          and layout.terms[id].form is :call
          and placer.is_bound_at(id, parameter) {
        layout.is_passed_from_a_binder(placed.node, parameter)
      }
    } by {
      call_passes_variable(placer, id, parameter)
    }
  }
}

proof fn call_passes_variable(placer: Placer, id: PlacedId, variable: NodeId) {
  require placer.is_finished(id) and placer.layout.terms[id].form is :call
  require placer.has_all_parameters()
  require placer.graph.is_free(variable, placer.layout.terms[id].node)
    and placer.is_bound_at(id, variable)

  claim placer.layout.is_passed_from_a_binder(placer.layout.terms[id].node, variable)

  (layout, call) = (placer.layout, placer.layout.terms[id])
  if layout.parameters_for(id).find(variable) is some(at) {
    argument = call.operands[at + 1]
    prove layout.is_copy(argument, variable) and layout.terms[argument].home is not none
  }
}
