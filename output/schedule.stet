// Decides which declarations and definitions go before each of the user's commands.

import ../terms/graph { Graph, NodeId }

pub type Command = assert(NodeId) | push | pop | check_sat | get_model

// How many checkpoints are open after these commands.
pub spec fn depth_after(commands: [Command]) -> Int {
  commands.count_of(:push) - commands.count_of(:pop)
}

pub type Step =
  | declare(NodeId)
  | define(NodeId)         // The term is shared, so it's given a name.
  | leave_unnamed(NodeId)  // The term has one use, and is written there.
  | run(Command)

type Schedule {
  steps: List<Step>,
  // For each term that the solver has at this point, the position of the step that introduced it.
  // The newest come last.
  introduced: Map<NodeId, Size>,
  // The size of `introduced` at each open checkpoint.
  checkpoints: List<Size>,
}

pub fn steps(graph: Graph, commands: [Command]) -> List<Step> {
  var schedule = Schedule { steps: [], introduced: Map(), checkpoints: [] }
  for command in commands {
    match command {
      :assert(id) => schedule.introduce_all(graph, id)
      :push => schedule.checkpoints.push(schedule.introduced.size)
      :pop => schedule.forget_since_checkpoint()
      :check_sat | :get_model => {}
    }

    schedule.steps.push(:run(command))
  }

  schedule.steps
}

// A pop makes the solver forget declarations and definitions too, so they have to be introduced
// again if they're needed later.
fn Schedule.forget_since_checkpoint(edit self) {
  kept = @checkpoints.pop() else panic("a Builder refuses a pop that has no push")
  for at in reverse kept..@introduced.size { @introduced.swap_remove(@introduced.key_at(at)) }
}

type Visit = enter(NodeId) | leave(NodeId)

// Introduces the parts of a term that the solver doesn't have yet, each before the terms that use
// it. This keeps its own stack, since a term can be deeper than the call stack.
fn Schedule.introduce_all(edit self, graph: Graph, root: NodeId) {
  var visits: List<Visit> = [:enter(root)]
  while visits.pop() is some(visit) {
    match visit {
      :enter(id) if @introduced.has(id) => @use_again(id)
      :enter(id) => match graph.nodes[id].shape {
        :boolean(_) | :integer(_) => {}
        :variable(_) => @introduce(id, :declare(id))
        :application(_, operands) => {
          visits.push(:leave(id))
          for operand in reverse operands { visits.push(:enter(operand)) }
        }
      }
      :leave(id) => @introduce(id, :leave_unnamed(id))
    }
  }
}

fn Schedule.introduce(edit self, id: NodeId, step: Step) {
  @introduced[id] = @steps.size
  @steps.push(step)
}

// A second use shows that a term is shared, so this goes back and names it before its first.
fn Schedule.use_again(edit self, id: NodeId) {
  edit step = @steps[@introduced[id]]
  if step is :leave_unnamed(_) { step = :define(id) }
}
