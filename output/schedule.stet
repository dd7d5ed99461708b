// Decides which declarations and definitions go before each of the user's commands.

import ../terms/graph { Graph, NodeId }
import ./placement { Layout, PlacedId }

pub type Command = assert(NodeId) | push | pop | check_sat | get_model

// How many checkpoints are open after these commands.
pub spec fn depth_after(commands: [Command]) -> Int {
  commands.count_of(:push) - commands.count_of(:pop)
}

pub type Step =
  | declare(PlacedId)
  | define(PlacedId)         // The term is shared, so it's given a name.
  | leave_unnamed(PlacedId)  // The term has one use, and is written there.
  | skip(PlacedId)           // It's a literal, or its home is a quantifier or a function.
  | run(Command)

type Schedule {
  graph: read Graph,
  layout: read Layout,
  steps: List<Step> = [],
  // For each term that the solver has at this point, the position of the step that introduced it.
  // The newest come last.
  introduced: Map<PlacedId, Size> = Map(),
  // The size of `introduced` at each open checkpoint.
  checkpoints: List<Size> = [],
}

pub fn steps(graph: Graph, layout: Layout, commands: [Command]) -> List<Step> {
  var schedule = Schedule { graph, layout }
  for command in commands {
    if command is :assert(id) { schedule.introduce_all(layout.root(id)) }
    schedule.run(command)
  }

  schedule.steps
}

fn Schedule.run(edit self, command: Command) {
  match command {
    :push => @checkpoints.push(@introduced.size)
    :pop => {
      kept = @checkpoints.pop() else panic("a Builder refuses a pop that has no push")
      forget_after(edit @introduced, kept)
    }
    :assert(_) | :check_sat | :get_model => {}
  }

  @steps.push(:run(command))
}

// A pop makes the solver forget declarations and definitions too, so they have to be introduced
// again if they're needed later.
fn forget_after(edit introduced: Map<PlacedId, Size>, kept: Size) {
  for at in reverse kept..introduced.size { introduced.swap_remove(introduced.key_at(at)) }
}

type Visit = enter(PlacedId) | leave(PlacedId)

// Introduces the parts of a term that the solver doesn't have yet, each before the terms that use
// it. This keeps its own stack, since a term can be deeper than the call stack.
fn Schedule.introduce_all(edit self, root: PlacedId) {
  var visits: List<Visit> = [:enter(root)]
  while visits.pop() is some(visit) {
    match visit {
      :enter(id) if @introduced.has(id) => @use_again(id)
      :enter(id) => {
        visits.push(:leave(id))
        for operand in reverse @layout.terms[id].operands { visits.push(:enter(operand)) }
      }
      :leave(id) => @introduce(id)
    }
  }
}

fn first_step(graph: Graph, layout: Layout, id: PlacedId) -> Step {
  placed = layout.terms[id]
  if placed.home is not none { return :skip(id) }
  if placed.form is :function(_) { return :define(id) }

  match graph.nodes[placed.node].shape {
    :boolean(_) | :integer(_) => :skip(id)
    :variable(_) => :declare(id)
    :application(_, _) | :quantified(_, _, _) => :leave_unnamed(id)
  }
}

fn Schedule.introduce(edit self, id: PlacedId) {
  @introduced[id] = @steps.size
  @steps.push(first_step(@graph, @layout, id))
}

// A second use shows that a term is shared, so this goes back and names it before its first.
fn Schedule.use_again(edit self, id: PlacedId) {
  at = @introduced[id]
  if @steps[at] is :leave_unnamed(_) { @steps[at] = :define(id) }
}
