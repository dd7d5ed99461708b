// Checks and stores the terms that the calls for operators and quantifiers ask for.

part of smtlib

fn Builder.operate(edit self, operator: Operator, operands: [Term]) -> Term {
  spec before = old self
  spec are_ours = every term in operands { before.has(term) }

  // A call is refused exactly when it's ill-typed, or uses a term that isn't in this builder.
  claim succeeds
    == (are_ours and sorts.result_sort(operator, before.sorts_of(operands)) is not none)
  claim if succeeds { @is_application(result, operator, operands) }

  ids = operands.map(term => @id_of(term))
  given = @sorts_of(operands)
  sort = sorts.result_sort(operator, given) else fail Problem.wrong_sorts(operator.symbol, given)

  // SMT-LIB wants at least two operands for each operator that takes a list.
  match (operator, operands.size) {
    (:conjunction, 0) | (:distinct, 0 | 1) => @bool(true)
    (:disjunction, 0) => @bool(false)
    (:add, 0) => @int(0)
    (:multiply, 0) => @int(1)
    (:conjunction | :disjunction | :add | :multiply, 1) => operands[0]
    else => @intern(:application(:operator(operator), ids), sort)
  }
}

fn Builder.quantify(
  edit self,
  kind: Quantifier,
  variables: [Term],
  body: Term,
  patterns: [List<Term>],
) -> Term {
  claim succeeds == (old self).can_quantify(variables, body, patterns)
  claim if succeeds { @is_quantifier(result, kind, variables, body) }
  claim if succeeds { @has_patterns(result, old @graph, variables, patterns) }

  sort = @sort_of(body)
  if sort is not :bool { fail Problem.wrong_sorts(kind.name, [sort]) }

  ids = variables.map(term => @id_of(term))
  if ids.any(id => @graph.nodes[id].shape is not :variable(_)) { fail Problem.not_a_variable }
  checked = @check_patterns(ids, patterns)

  // Solvers reject a list that's empty or has repeats, though its meaning is clear.
  if ids.is_empty() { return body }
  @intern(:quantified(kind, Set.of(ids).into_list(), body.id, checked), :bool)
}

// Checks the patterns in order, and remembers what that found, whether or not they're accepted.
fn Builder.check_patterns(edit self, variables: [NodeId], patterns: [List<Term>]) -> List<Pattern> {
  proved require @graph.are_variables(variables)

  claim succeeds == (old self).allows_patterns(variables, patterns)
  claim if succeeds { are_spelled(@graph, variables, result, patterns) }
  claim @differs_only_in_history(old self)
  claim if succeeds {
    every pattern in result {
      every id in pattern.parts() { Int(id) < @graph.nodes.size }
    }
  }

  if patterns.is_empty() { return [] }

  var checker = Checker(@graph, variables, @history), checked = List<Pattern>()
  for index, terms in patterns {
    invariant checker.is_for(@graph, variables) and @allows_patterns(variables, patterns[..index])
    invariant are_spelled(@graph, variables, checked, patterns[..index])

    ids = terms.map(term => @id_of(term)) catch problem {
      @history.add_refused(@graph, variables, checker.independent_applications(), none)
      fail problem
    }

    pattern = checker.pattern(ids) catch refusal {
      @history.add_refused(@graph, variables, checker.independent_applications(), refusal.excess)
      fail Problem.bad_pattern(index, refusal.flaw)
    }

    checked.push(pattern)
  }

  @history.add_accepted(@graph, variables, checker.independent_applications())
  checked
}
