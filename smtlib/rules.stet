// Defines the terms that the claims of a Builder's calls use.

part of smtlib

spec fn Builder.differs_only_in_history(self, other: Builder) -> Bool {
  identical(self, Builder { ..other, history: @history })
}

spec fn Builder.is_good_plan(self, layout: Layout, plan: [Entry]) -> Bool {
  steps = declarations.steps_in(plan)
  has_the_commands = schedule.commands_in(steps) == @commands
    and layout.mirrors(@graph)
    and every command in @commands { command.is_placed(layout) }

  writes_once_per_scope = layout.has_one_copy_per_home()
    and layout.lets_are_right(@graph)
    and layout.never_multiplies(@graph)
    and layout.needs_every_parameter()
    and schedule.names_shared_terms(layout, steps)
  never_lifts = layout.homes_are_right(@graph) and layout.passes_bound_variables(@graph)
  declares_what_it_needs = schedule.is_well_scoped(layout, steps)
    and declarations.is_well_declared(@graph, layout, plan)
    and declarations.declares_only_when_needed(@graph, layout, plan)
    and every step in steps { step.suits_its_term(@graph, layout) }

  has_the_commands
    and writes_once_per_scope
    and never_lifts
    and declares_what_it_needs
    and declarations.keeps_models(plan)
}

// Whether each entry in the maps has the name and the sorts that go with its handle.
spec fn Builder.is_described_by(self, script: Script) -> Bool {
  (every symbol, variable in script.variables {
    symbols.is_identifier(symbol)
      and @stands_for(variable.term, :variable(variable.name))
      and @has_sort(variable.term, variable.sort)
  })
    and every _, declared in script.functions {
      @is_function(declared.function, declared.name, declared.arguments, declared.result)
    }
}

spec fn Script.leads_to(self, symbol: Text, named: writer.Named) -> Bool {
  match named {
    :variable(id) => @variables.get(symbol) is some(variable) and variable.term.id == id
    :sort(name) => @sorts.get(symbol) == name
    :function(id) => @functions.get(symbol) is some(declared) and declared.function.id == id
  }
}

spec fn Builder.stands_for(self, term: Term, shape: Shape) -> Bool {
  @has(term) and @graph.nodes[term.id].shape == shape
}

spec fn Builder.has_sort(self, term: Term, sort: Sort) -> Bool {
  @has(term) and @graph.nodes[term.id].sort == sort
}

spec fn Builder.is_function(
  self,
  function: Function,
  name: Str,
  arguments: [Sort],
  sort: Sort,
) -> Bool {
  found = @graph.functions.get(Int(function.id)) else return false
  @has_function(function)
    and found.name == name
    and found.arguments == arguments
    and found.result == sort
}

spec fn Builder.is_integer(self, term: Term, value: Int) -> Bool {
  @has(term) and @graph.nodes[term.id].shape is :integer(stored) and stored.value() == value
}

// Whether a term applies this operator to these operands, or is what too short a list of them
// means.
spec fn Builder.is_application(self, term: Term, operator: Operator, operands: [Term]) -> Bool {
  match operator {
    :distinct if operands.size < 2 => @stands_for(term, :boolean(true))
    :conjunction | :disjunction | :add | :multiply if operands.size == 1 => term == operands[0]
    :conjunction if operands.size == 0 => @stands_for(term, :boolean(true))
    :disjunction if operands.size == 0 => @stands_for(term, :boolean(false))
    :add if operands.size == 0 => @is_integer(term, 0)
    :multiply if operands.size == 0 => @is_integer(term, 1)
    else => {
      @has(term)
        and @graph.nodes[term.id].shape is :application(:operator(applied), ids)
        and applied == operator
        and ids == operands.map(operand => operand.id)
    }
  }
}

spec fn Builder.can_quantify(self, variables: [Term], body: Term, patterns: [List<Term>]) -> Bool {
  @has_sort(body, :bool)
    and (every term in variables { @has(term) and @graph.nodes[term.id].shape is :variable(_) })
    and @allows_patterns(ids_of(variables), patterns)
}

spec fn ids_of(terms: [Term]) -> [NodeId] { terms.map(term => term.id) }

spec fn Builder.allows_patterns(self, variables: [NodeId], patterns: [List<Term>]) -> Bool {
  every terms in patterns {
    (every term in terms { @has(term) }) and is_legal(@graph, variables, ids_of(terms))
  }
}

// Whether a quantifier has just these patterns, in this order.
spec fn Builder.has_patterns(
  self,
  term: Term,
  source: Graph,
  variables: [Term],
  patterns: [List<Term>],
) -> Bool {
  if variables.size == 0 { return patterns.size == 0 }

  @has(term)
    and @graph.nodes[term.id].shape is :quantified(_, _, _, stored)
    and are_spelled(source, ids_of(variables), stored, patterns)
}

spec fn are_spelled(
  source: Graph,
  variables: [NodeId],
  stored: [Pattern],
  given: [List<Term>],
) -> Bool {
  stored.size == given.size
    and every at, terms in given { spells(source, variables, stored[at], ids_of(terms)) }
}

// Whether a term binds just these variables in this body, each of them once.
spec fn Builder.is_quantifier(
  self,
  term: Term,
  kind: Quantifier,
  variables: [Term],
  body: Term,
) -> Bool {
  if variables.size == 0 { return term == body }

  @has(term)
    and @graph.nodes[term.id].shape is :quantified(stored_kind, bound, stored_body, _)
    and stored_kind == kind
    and stored_body == body.id
    and bound.all_distinct(id => id)
    and (every variable in variables { bound.has(variable.id) })
    and every id in bound { variables.any(variable => variable.id == id) }
}
