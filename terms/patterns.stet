// Checks a quantifier's patterns, and spells them out as they'll be written.

import ./graph { Graph, NodeId, Pattern, Token }
import ./searched { Searched }

// The most applications that a pattern's term may have which mention the quantifier's variables.
// Those are written in full, so with no limit a pattern could grow exponentially.
const most_applications = 1_000

pub type Flaw =
  | empty
  | misses_variable(Text)
  | wrong_kind_of_term
  | term_without_variable
  | holds_quantifier
  | too_large

pub Flaw is Shown {
  fn text(self) -> Text {
    match self {
      :empty => "has no terms"
      :misses_variable(name) => "doesn't mention the bound variable `{name}`"
      :wrong_kind_of_term =>
        "has a term that neither applies a declared function nor reads an array"
      :term_without_variable => "has a term that mentions none of the bound variables"
      :holds_quantifier => "holds a quantifier"
      :too_large => {
        "has a term with over {most_applications.with_commas()} applications that mention the bound variables"
      }
    }
  }
}

// Makes the patterns of one quantifier.
pub type Checker {
  graph: read Graph,
  variables: [NodeId],
  bound: Set<NodeId>,
  searched: read Searched,
  // This many of those terms, from the first on, mention none of the variables.
  unbound_count: Size,
  // For each term that's been searched, how many of its applications mention the variables when
  // it's written in full. The count stops just past the limit.
  counts: Map<NodeId, Size> = Map(),
}

pub fn Checker.new(graph: Graph, variables: [NodeId], searched: Searched) -> Checker {
  unbound_count = searched.count_before(variables)
  Checker { graph, variables, bound: Set.of(variables), searched, unbound_count }
}

// Returns the applications that were found to mention none of the variables, innermost first.
pub fn Checker.unbound_applications(self) -> List<NodeId> {
  @counts.filter((id, count) => count == 0 and @graph.nodes[id].shape.is_compound()).keys()
}

pub fn Checker.pattern(edit self, terms: [NodeId]) -> Pattern fails Flaw {
  if terms.is_empty() { fail Flaw.empty }

  var pattern = Pattern { terms, tokens: [] }
  for term in terms {
    @check_term(term)
    @spell(term, edit pattern.tokens)
  }

  parts = Set.of(pattern.parts())
  if @variables.first_where(id => not parts.has(id)) is some(missing) {
    :variable(name) = @graph.nodes[missing].shape else panic("only a variable is bound")
    fail Flaw.misses_variable(name)
  }

  pattern
}

fn Checker.check_term(edit self, term: NodeId) {
  if @graph.nodes[term].shape is not :application(:function(_) | :operator(:select), _) {
    fail Flaw.wrong_kind_of_term
  }

  @search(term)
  if @counts[term] == 0 { fail Flaw.term_without_variable }
  if @counts[term] > most_applications { fail Flaw.too_large }
}

// Counts a term and all that's in it, each once. This keeps its own stack, since a term can be
// deeper than the call stack.
fn Checker.search(edit self, term: NodeId) {
  var pending: List<NodeId> = [term]
  while pending.pop() is some(id) {
    if @counts.has(id) { continue }

    match @graph.nodes[id].shape {
      _ if @searched.terms.position(id) is some(at) and at < @unbound_count => @counts[id] = 0
      :boolean(_) | :integer(_) | :variable(_) => @counts[id] = 0
      :application(_, operands) if operands.all(operand => @counts.has(operand)) => {
        @counts[id] = @count_application(operands)
      }
      :application(_, operands) => {
        pending.push(id)
        for operand in reverse operands { pending.push(operand) }
      }
      :quantified(_, _, _, _) => fail Flaw.holds_quantifier
    }
  }
}

fn Checker.count_application(self, operands: [NodeId]) -> Size {
  inside = operands.sum(id => Int(@counts[id]))
  if inside == 0 and not operands.any(id => @bound.has(id)) { return 0 }
  min(inside, most_applications) + 1
}

fn Checker.spell(self, term: NodeId, edit tokens: List<Token>) {
  var pending: List<Token> = [:part(term)]
  while pending.pop() is some(token) {
    if token is :part(id)
        and @counts[id] > 0
        and @graph.nodes[id].shape is :application(head, operands) {
      tokens.push(:open(head))
      pending.push(:close)
      for operand in reverse operands { pending.push(:part(operand)) }
    } else {
      tokens.push(token)
    }
  }
}
