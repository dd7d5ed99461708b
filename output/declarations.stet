// Decides where the user's sorts and functions are declared, among the steps of a schedule.

part declarations/rules, declarations/proofs

import ../terms/graph { FunctionId, Graph, NodeId, Pattern, Token }
import ../terms/sorts { Sort }
import ./checkpoints { Given }
import ./placement { Layout, Placed }
import ./schedule { Step }

pub type Declaration = sort(Text) | function(FunctionId)

// One entry of a script's plan. A variable is a term, so it's declared by a step.
pub type Entry = declaration(Declaration) | step(Step)

type Planner {
  graph: read Graph,
  layout: read Layout,
  entries: List<Entry> = [],
  declared: Given<Declaration, ()> = Given(),
}
  claim tracks(@declared, solver_after(@entries))
  claim is_well_declared(@graph, @layout, @entries)
  claim declares_only_when_needed(@graph, @layout, @entries)
  claim every method {
    identical(@graph, old @graph) and identical(@layout, old @layout)
  }
  claim every method except [add_step] { steps_in(@entries) == steps_in(old @entries) }

pub fn plan(graph: Graph, layout: Layout, steps: [Step]) -> List<Entry> {
  claim steps_in(result) == steps

  // A sort or a function is declared before it's needed, again if it was popped, and never twice at
  // once.
  claim is_well_declared(graph, layout, result)
  claim declares_only_when_needed(graph, layout, result)
  claim if schedule.keeps_models(steps) { keeps_models(result) } by {
    declaring_keeps_models(graph, layout, result)
  }

  var planner = Planner { graph, layout }
  planner.entries.reserve(steps.size)
  for at, step in steps {
    invariant steps_in(planner.entries) == steps[..at]
    invariant identical(planner.graph, graph) and identical(planner.layout, layout)
    invariant every item: Declaration { not planner.is_new(item) }

    if step is :declare_variable(id) | :define(id) | :leave_unnamed(id) | :skip(id) {
      planner.declare_for(layout.terms[id])
    }

    planner.add_step(step)
  }

  planner.entries
}

fn Planner.add_step(edit self, step: Step) {
  proved require every item: Declaration {
    if Entry.step(step).needs(@graph, @layout, item) {
      @declared.items.has(item)
    } else {
      not @is_new(item)
    }
  }

  claim @entries == old @entries + [:step(step)]

  if step is :run(:push) { @declared.push() }
  if step is :run(:pop) { @declared.pop() }

  @entries.push(:step(step))
}

// A binder lists the sort of each variable, even one that nothing inside it uses. A call has its
// quantifier's node, but doesn't write that binder or its patterns.
fn Planner.declare_for(edit self, placed: Placed) {
  claim every item: Declaration {
    @has_added(old self, item, item.is_needed_by(@graph, placed))
  }

  node = @graph.nodes[placed.node]
  @declare_sort(node.sort)
  if node.shape is :application(:function(id), _) { @declare_function(id) }
  if placed.form is :plain and node.shape is :quantified(_, variables, _, patterns) {
    @declare_sorts_of(variables)
    @declare_for_patterns(patterns)
  }

  if placed.form is :function(parameters) { @declare_sorts_of(parameters) }
}

fn Planner.declare_for_patterns(edit self, patterns: [Pattern]) {
  claim every item: Declaration {
    @has_added(old self, item, item.is_in_patterns(@graph, patterns))
  }

  for pattern in patterns { @declare_functions_in(pattern) }
}

// The applications that a pattern spells out have no steps of their own.
fn Planner.declare_functions_in(edit self, pattern: Pattern) {
  claim every item: Declaration {
    @has_added(old self, item, item.is_in_pattern(@graph, pattern.tokens))
  }

  for token in pattern.tokens {
    if token is :open(:function(id)) { @declare_function(id) }
  }
}

fn Planner.declare_function(edit self, id: FunctionId) {
  claim every item: Declaration {
    @has_added(old self, item, item.is_needed_to_apply(@graph, id))
  }

  @declare_sorts(@graph.functions[id].arguments)
  @declare_sort(@graph.functions[id].result)
  @declare(:function(id))
}

fn Planner.declare_sorts_of(edit self, variables: [NodeId]) {
  claim every item: Declaration {
    @has_added(old self, item, item.is_in_binder(@graph, variables))
  }

  for id in variables { @declare_sort(@graph.nodes[id].sort) }
}

fn Planner.declare_sorts(edit self, list: [Sort]) {
  claim every item: Declaration { @has_added(old self, item, item.is_in_sorts(list)) }

  for sort in list { @declare_sort(sort) }
}

fn Planner.declare_sort(edit self, sort: Sort) {
  claim every item: Declaration { @has_added(old self, item, item.is_in_sort(sort)) }

  match sort {
    :bool | :int => {}
    :array(index, element) => {
      @declare_sort(index)
      @declare_sort(element)
    }
    :declared(name) => @declare(:sort(name))
  }
}

fn Planner.declare(edit self, declaration: Declaration) {
  proved require every item: Declaration {
    if Entry.declaration(declaration).needs(@graph, @layout, item) { @declared.items.has(item) }
  }

  claim every item: Declaration { @has_added(old self, item, item == declaration) }

  if @declared.items.has(declaration) { return }
  @declared.add(declaration, ())
  @entries.push(:declaration(declaration))
}
