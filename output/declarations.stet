// Decides where the user's sorts and functions are declared, among the steps of a schedule.

import ../terms/graph { FunctionId, Graph, NodeId, Pattern }
import ../terms/sorts { Sort }
import ./placement { Layout, Placed }
import ./schedule { Step }

pub type Declaration = sort(Text) | function(FunctionId)

// One entry of a script's plan.
pub type Entry = declare(Declaration) | step(Step)

type Planner {
  graph: read Graph,
  layout: read Layout,
  entries: List<Entry> = [],
  // What the solver has at this point. The newest come last.
  declared: Set<Declaration> = Set(),
  // The size of `declared` at each open checkpoint.
  checkpoints: List<Size> = [],
}
  claim every method except [add_step] { steps_in(@entries) == steps_in(old @entries) }

pub fn plan(graph: Graph, layout: Layout, steps: [Step]) -> List<Entry> {
  claim steps_in(result) == steps

  var planner = Planner { graph, layout }
  planner.entries.reserve(steps.size)
  for at, step in steps {
    invariant steps_in(planner.entries) == steps[..at]

    if step is :declare(id) | :define(id) | :leave_unnamed(id) | :skip(id) {
      planner.declare_for(layout.terms[id])
    }

    planner.add_step(step)
  }

  planner.entries
}

fn Planner.add_step(edit self, step: Step) {
  if step is :run(:push) { @checkpoints.push(@declared.size) }
  if step is :run(:pop) {
    kept = @checkpoints.pop() else panic("a Builder refuses a pop that has no push")
    for at in reverse kept..@declared.size { @declared.swap_remove(@declared.key_at(at)) }
  }

  @entries.push(:step(step))
}

// A binder lists the sort of each variable, even one that nothing inside it uses.
fn Planner.declare_for(edit self, placed: Placed) {
  node = @graph.nodes[placed.node]
  @declare_sort(node.sort)
  if node.shape is :application(:function(id), _) { @declare_function(id) }
  if node.shape is :quantified(_, variables, _, patterns) {
    @declare_sorts_of(variables)
    for pattern in patterns { @declare_functions_in(pattern) }
  }

  if placed.form is :function(parameters) { @declare_sorts_of(parameters) }
}

// The applications that a pattern spells out have no steps of their own.
fn Planner.declare_functions_in(edit self, pattern: Pattern) {
  for token in pattern.tokens {
    if token is :open(:function(id)) { @declare_function(id) }
  }
}

fn Planner.declare_function(edit self, id: FunctionId) {
  for sort in @graph.functions[id].arguments { @declare_sort(sort) }
  @declare_sort(@graph.functions[id].result)
  @declare(:function(id))
}

fn Planner.declare_sorts_of(edit self, variables: [NodeId]) {
  for id in variables { @declare_sort(@graph.nodes[id].sort) }
}

fn Planner.declare_sort(edit self, sort: Sort) {
  match sort {
    :bool | :int => {}
    :array(index, element) => {
      @declare_sort(index)
      @declare_sort(element)
    }
    :declared(name) => @declare(:sort(name))
  }
}

fn Planner.declare(edit self, declaration: Declaration) {
  if @declared.add(declaration) { @entries.push(:declare(declaration)) }
}

pub spec fn steps_in(entries: [Entry]) -> [Step] {
  last = entries.last() else return []
  earlier = steps_in(entries[..entries.size - 1])
  if last is :step(step) { earlier + [step] } else { earlier }
}
