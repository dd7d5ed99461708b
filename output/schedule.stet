// Decides which declarations and definitions go before each of the user's commands.

part schedule/rules, schedule/proofs

import ../terms/graph { Graph, NodeId }
import ./checkpoints { Given }
import ./placement { Layout, PlacedId }

pub type Command = assert(NodeId) | push | pop | check_sat | get_model | get_value(List<NodeId>)

// Whether a command asks for something that the last check found.
pub fn Command.is_request(self) -> Bool { self is :get_model | :get_value(_) }

// The terms that a command writes, in their order.
pub fn Command.terms(self) -> List<NodeId> {
  match self {
    :assert(id) => [id]
    :get_value(ids) => ids
    :push | :pop | :check_sat | :get_model => []
  }
}

// How many checkpoints are open after these commands.
pub spec fn depth_after(commands: [Command]) -> Int {
  commands.count_of(:push) - commands.count_of(:pop)
}

pub type Step =
  | declare_variable(PlacedId)
  | define(PlacedId)         // The term is shared, so it's given a name.
  | leave_unnamed(PlacedId)  // The term has one use, and is written there.
  | skip(PlacedId)           // It's a literal, or its home is a quantifier or a function.
  | run(Command)

type Schedule {
  graph: read Graph,
  layout: read Layout,
  steps: List<Step> = [],
  // For each term that the solver has at this point, the position of the step that introduced it.
  introduced: Given<PlacedId, Size> = Given(),
}
  claim tracks(@introduced, solver_after(@steps))
  claim every id, at in @introduced.items { at < @steps.size and @steps[at].term() == id }
  claim is_well_scoped(@layout, @steps)
  claim keeps_models(@steps)
  claim every step in @steps { step.suits_its_term(@graph, @layout) }
  claim every method {
    identical(@graph, old @graph) and identical(@layout, old @layout)
  }
  claim every method except [run, run_together] { commands_in(@steps) == commands_in(old @steps) }

pub fn steps(graph: Graph, layout: Layout, commands: [Command]) -> List<Step> {
  proved require layout.is_acyclic() and asks_in_time(commands)

  claim commands_in(result) == commands and keeps_models(result)

  // A variable is declared before it's needed, again if it was popped, and never twice at once.
  claim is_well_scoped(layout, result)
  claim every step in result { step.suits_its_term(graph, layout) }

  // With that, this says that no compound term at the top level is written twice in one scope.
  claim names_shared_terms(layout, result)

  var schedule = Schedule { graph, layout }, start = 0
  while start < commands.size {
    // The commands so far have all been run, in order.
    invariant 0 <= start <= commands.size and commands_in(schedule.steps) == commands[..start]

    // A request is never parted from its check.
    invariant start == commands.size or not commands[start].needs_model()

    var end = start + 1
    while end < commands.size and commands[end].is_request() { end += 1 }
    schedule.run_together(commands[start..end])
    start = end
  }

  schedule.steps
}

// Runs a command and any requests that follow it. A declaration or a definition would make the
// solver discard what a check found, so all that they need goes before the first.
fn Schedule.run_together(edit self, commands: [Command]) {
  proved require @layout.is_acyclic() and names_shared_terms(@layout, @steps)
  proved require asks_in_time(commands) and every command in commands[1..] { command.needs_model() }

  claim commands_in(@steps) == commands_in(old @steps) + commands
  claim names_shared_terms(@layout, @steps)

  @introduce_all(roots_of(@layout, commands))
  for at, command in commands {
    invariant identical(@graph, old @graph) and identical(@layout, old @layout)
    invariant commands_in(@steps) == commands_in(old @steps) + commands[..at]
    invariant at == 0 or @steps.last() == :run(commands[at - 1])
    invariant @is_ready_for(needs_of(@layout, commands[at..]))

    spec later = needs_of(@layout, commands[at + 1..])
    prove needs_of(@layout, commands[at..]) == Step.run(command).needs(@layout) + later
    @run(command)
  }
}

fn roots_of(layout: Layout, commands: [Command]) -> List<PlacedId> {
  claim result == needs_of(layout, commands)

  var roots = List<PlacedId>()
  for command in commands {
    own = command.terms().map(id => layout.root(id))
    prove own == Step.run(command).needs(layout)
    roots.append(own)
  }

  roots
}

fn Schedule.run(edit self, command: Command) {
  proved require every id in Step.run(command).needs(@layout) { @introduced.items.has(id) }
  proved require if command.needs_model() {
    @steps.last() is some(:run(last)) and last.leaves_model()
  }

  claim @steps == old @steps + [:run(command)]
  claim every later: List<PlacedId> {
    if command is not :pop and (old self).is_ready_for(Step.run(command).needs(@layout) + later) {
      @is_ready_for(later)
    }
  }

  match command {
    :push => @introduced.push()
    :pop => @introduced.pop()
    :assert(_) | :check_sat | :get_model | :get_value(_) => {}
  }

  @steps.push(:run(command))
}

type Visit = enter(PlacedId) | leave(PlacedId)

// Introduces the parts of some terms that the solver doesn't have yet, each before the terms that
// use it. This keeps its own stack, since a term can be deeper than the call stack.
fn Schedule.introduce_all(edit self, roots: [PlacedId]) {
  proved require @layout.is_acyclic() and names_shared_terms(@layout, @steps)

  claim @is_ready_for(roots)

  var visits = roots.reversed().map(root => Visit.enter(root))
  while visits.pop() is some(visit) {
    invariant identical(@graph, old @graph) and identical(@layout, old @layout)
    invariant commands_in(@steps) == commands_in(old @steps)
    invariant @can_finish(visits) and every root in roots { @will_have(root, visits, 0) }
    invariant @will_name_shared_terms(visits, roots)

    prove @will_name_shared_terms(visits + [visit], roots)
    match visit {
      :enter(id) if @introduced.items.has(id) => @use_again(id)
      :enter(id) => plan_visits(@layout, id, edit visits)
      :leave(id) => @introduce(id)
    }
  }
}

fn plan_visits(layout: Layout, id: PlacedId, edit visits: List<Visit>) {
  spec entries = layout.operands_of(id).reversed().map(operand => Visit.enter(operand))

  claim visits == old visits + [:leave(id)] + entries
  claim every used: PlacedId {
    visits.sum(visit => visit.coming_uses(layout, used))
      == (old visits + [:enter(id)]).sum(visit => visit.coming_uses(layout, used))
  } by {
    entering_covers_each_use(layout, layout.operands_of(id), used)
  }

  visits.push(:leave(id))
  for operand in reverse layout.terms[id].operands { visits.push(:enter(operand)) }
}

fn first_step(graph: Graph, layout: Layout, id: PlacedId) -> Step {
  placed = layout.terms[id]
  if placed.home is not none { return :skip(id) }
  if placed.form is :function(_) { return :define(id) }

  match graph.nodes[placed.node].shape {
    :boolean(_) | :integer(_) => :skip(id)
    :variable(_) => :declare_variable(id)
    :application(_, _) | :quantified(_, _, _, _) => :leave_unnamed(id)
  }
}

fn Schedule.introduce(edit self, id: PlacedId) {
  proved require not @introduced.items.has(id)
  proved require every operand in @layout.operands_of(id) { @introduced.items.has(operand) }

  claim every other: PlacedId {
    @introduced.items.has(other) == (other == id or (old @introduced).items.has(other))
  }

  claim @has_made_visit(old self, :leave(id))

  proof later_steps_are_unused(@layout, @steps, id, @steps.size)
  @introduced.add(id, @steps.size)
  @steps.push(first_step(@graph, @layout, id))
}

// A second use shows that a term is shared, so this goes back and names it before its first.
fn Schedule.use_again(edit self, id: PlacedId) {
  claim identical(@introduced, old @introduced)
  claim @has_made_visit(old self, :enter(id))

  at = @introduced.items[id]
  if @steps[at] is :leave_unnamed(_) { @steps[at] = :define(id) }
  proof naming_changes_nothing_else(@layout, old @steps, @steps)
}
