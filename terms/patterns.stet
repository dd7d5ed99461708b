// Checks a quantifier's patterns, and spells them out as they'll be written.

part patterns/rules, patterns/proofs

import ./graph { Graph, NodeId, Pattern, Token }
import ./history { History, Unbound }

// The most applications that a pattern's term may have which mention the quantifier's variables.
// Those are written in full, so with no limit a pattern could grow exponentially.
const most_applications = 1_000

pub type Flaw =
  | empty
  | misses_variable(Text)
  | wrong_kind_of_term
  | term_without_variable
  | holds_quantifier
  | too_large

pub Flaw is Shown {
  fn text(self) -> Text {
    match self {
      :empty => "has no terms"
      :misses_variable(name) => "doesn't mention the bound variable `{name}`"
      :wrong_kind_of_term =>
        "has a term that neither applies a declared function nor reads an array"
      :term_without_variable => "has a term that mentions none of the bound variables"
      :holds_quantifier => "holds a quantifier"
      :too_large => {
        limit = most_applications.with_commas()
        "has a term with over {limit} applications that mention the bound variables"
      }
    }
  }
}

// Makes the patterns of one quantifier.
pub type Checker {
  graph: read Graph,
  variables: [NodeId],
  bound: Set<NodeId>,
  history: read History,
  unbound: Unbound,
  // For each term that's been searched, how many of its applications mention the variables when
  // it's written in full. The count stops just past the limit.
  counts: Map<NodeId, Size> = Map(),
}
  claim @graph.are_variables(@variables)
  claim every id: NodeId { @bound.has(id) == @variables.has(id) }
  claim @history.rules_out(@graph, @variables, @unbound)
  claim every id, count in @counts { is_count(@graph, @variables, id, count) }
  claim every method {
    identical(@graph, old @graph) and @variables == old @variables
  }

pub fn Checker.new(graph: Graph, variables: [NodeId], history: History) -> Checker {
  proved require graph.are_variables(variables) and history.suits(graph)

  claim result.is_for(graph, variables)

  unbound = history.find_unbound(proof_only(graph), variables)
  Checker { graph, variables, bound: Set.of(variables), history, unbound }
}

pub spec fn Checker.is_for(self, graph: Graph, variables: [NodeId]) -> Bool {
  identical(@graph, graph) and @variables == variables
}

// Returns the applications that were found to mention none of the variables, innermost first.
pub fn Checker.unbound_applications(self) -> List<NodeId> {
  @counts.filter((id, count) => count == 0 and @graph.nodes[id].shape.is_compound()).keys()
}

pub fn Checker.pattern(edit self, terms: [NodeId]) -> Pattern fails Flaw {
  claim succeeds == is_legal(@graph, @variables, terms)
  claim if succeeds { spells(@graph, @variables, result, terms) }

  // A quantifier is placed by its patterns' parts, so those have to stand for the whole terms.
  claim if succeeds { keeps_variables(@graph, @variables, terms, result.tokens) }
  claim if succeeds {
    every id in result.parts() { Int(id) < @graph.nodes.size }
  }

  if terms.is_empty() { fail Flaw.empty }

  var pattern = Pattern { terms, tokens: [] }
  for at, term in terms {
    invariant @is_for(old @graph, old @variables) and pattern.terms == terms
    invariant pattern.tokens == terms[..at].flat_map(done => spelling(@graph, @variables, done))
    invariant every done in terms[..at] { is_legal_term(@graph, @variables, done) }

    @check_term(term)
    @spell(term, edit pattern.tokens)
  }

  prove every term in terms {
    keeps_variables(@graph, @variables, [term], spelling(@graph, @variables, term))
  } by {
    spelling_keeps_variables(@graph, @variables, term)
  }

  proof joining_keeps_variables(@graph, @variables, terms)
  prove keeps_variables(@graph, @variables, terms, pattern.tokens)

  parts = Set.of(pattern.parts())
  prove every id: NodeId { parts.has(id) == pattern.tokens.has(:part(id)) }
  prove every id in @variables {
    parts.has(id) == any term in terms { @graph.is_free(id, term) }
  }

  if @variables.first_where(id => not parts.has(id)) is some(missing) {
    :variable(name) = @graph.nodes[missing].shape else panic("only a variable is bound")
    fail Flaw.misses_variable(name)
  }

  pattern
}

fn Checker.check_term(edit self, term: NodeId) {
  claim succeeds == is_legal_term(@graph, @variables, term)

  if @graph.nodes[term].shape is not :application(:function(_) | :operator(:select), _) {
    fail Flaw.wrong_kind_of_term
  }

  if @graph.holds_quantifier(term) { fail Flaw.holds_quantifier }

  @search(term)
  if @counts[term] == 0 { fail Flaw.term_without_variable }
  if @counts[term] > most_applications { fail Flaw.too_large }
}

// Counts a term and all that's in it, each once. This keeps its own stack, since a term can be
// deeper than the call stack.
fn Checker.search(edit self, term: NodeId) {
  proved require not @graph.has_quantifier(term)

  claim @counts.has(term)

  var pending: List<NodeId> = [term]
  while pending.pop() is some(id) {
    invariant @is_for(old @graph, old @variables)
    invariant @counts.has(term) or pending.first() == term
    invariant every waiting in pending { not @graph.has_quantifier(waiting) }

    if @counts.has(id) { continue }

    match @graph.nodes[id].shape {
      _ if @history.has_among(@unbound, id) => @counts[id] = 0
      :boolean(_) | :integer(_) | :variable(_) => @counts[id] = 0
      :application(_, operands) if operands.all(operand => @counts.has(operand)) => {
        count = @count_application(operands)
        prove @graph.depends_on(id, @variables)
          == operands.any(operand => @graph.depends_on(operand, @variables))
        proof total_is_a_sum(@graph, @variables, operands, id)
        prove not @graph.has_quantifier(id)
        prove is_count(@graph, @variables, id, count)
        @counts[id] = count
      }
      :application(_, operands) => {
        pending.push(id)
        pending.append(operands.reversed())
      }
      :quantified(_, _, _, _) => panic("the term holds no quantifier")
    }
  }
}

fn Checker.count_application(self, operands: [NodeId]) -> Size {
  proved require every id in operands { @counts.has(id) }

  claim result
    == if operands.any(id => @graph.depends_on(id, @variables)) {
      min(operands.sum(id => full_count(@graph, @variables, id)), most_applications) + 1
    } else {
      0
    }

  prove every id in operands {
    @graph.depends_on(id, @variables) == (@counts[id] > 0 or @bound.has(id))
  }

  if not operands.any(id => @counts[id] > 0 or @bound.has(id)) { return 0 }

  var inside = 0
  for at, id in operands {
    invariant 0 <= inside
    invariant inside
      == min(operands[..at].sum(done => full_count(@graph, @variables, done)), most_applications)

    inside = min(inside + @counts[id], most_applications)
  }

  inside + 1
}

fn Checker.spell(self, term: NodeId, edit tokens: List<Token>) {
  claim tokens == old tokens + spelling(@graph, @variables, term)

  var pending: List<Token> = [:part(term)]
  while pending.pop() is some(token) {
    invariant tokens + still_to_spell(@graph, @variables, pending)
      == old tokens + spelling(@graph, @variables, term)

    if token is :part(id)
        and @counts[id] > 0
        and @graph.nodes[id].shape is :application(head, operands) {
      proof spellings_are_joined(@graph, @variables, operands, id)
      tokens.push(:open(head))
      @push_operands(operands, edit pending)
    } else {
      tokens.push(token)
    }
  }
}

fn Checker.push_operands(self, operands: [NodeId], edit pending: List<Token>) {
  spec rest = [Token.close] + still_to_spell(@graph, @variables, old pending)

  claim still_to_spell(@graph, @variables, pending)
    == operands.flat_map(id => spelling(@graph, @variables, id)) + rest

  pending.push(:close)
  for at, operand in reverse operands {
    invariant still_to_spell(@graph, @variables, pending)
      == operands[at..].flat_map(id => spelling(@graph, @variables, id)) + rest

    pending.push(:part(operand))
  }
}
