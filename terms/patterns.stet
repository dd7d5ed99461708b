// Checks a quantifier's patterns, and spells them out as they'll be written.

part patterns/rules, patterns/proofs

import ./graph { Graph, NodeId, Pattern, Token }
import ./patterns/history { Cutoffs, History }
import ./patterns/oversized { Excess }
import ./patterns/sizes { count_grows, full_count, is_too_large, total_is_a_sum }

// The most applications that a pattern's term may have which mention the quantifier's variables.
// Those are written in full, so with no limit a pattern could grow exponentially.
const most_applications = 1_000

pub type Flaw =
  | empty
  | misses_variable(Text)
  | wrong_kind_of_term
  | term_without_variable
  | holds_quantifier
  | too_large

pub Flaw is Shown {
  fn text(self) -> Text {
    match self {
      :empty => "has no terms"
      :misses_variable(name) => "doesn't mention the bound variable `{name}`"
      :wrong_kind_of_term =>
        "has a term that neither applies a declared function nor reads an array"
      :term_without_variable => "has a term that mentions none of the bound variables"
      :holds_quantifier => "holds a quantifier"
      :too_large => {
        limit = most_applications.with_commas()
        "has a term with over {limit} applications that mention the bound variables"
      }
    }
  }
}

// Why a pattern was refused. If a term was too large, `excess` has what's worth remembering of
// that.
pub data Refusal { flaw: Flaw, excess: Excess? = none }

// Makes the patterns of one quantifier.
pub type Checker {
  graph: read Graph,
  variables: [NodeId],
  bound: Set<NodeId>,
  history: read History,
  cutoffs: Cutoffs,
  // For each term that's been searched, how many of its applications mention the variables when
  // it's written in full.
  counts: Map<NodeId, Size> = Map(),
}
  claim @graph.are_variables(@variables)
  claim every id: NodeId { @bound.has(id) == @variables.has(id) }
  claim @history.suits(@graph) and @history.rules_out(@graph, @variables, @cutoffs)
  claim every id, count in @counts { is_count(@graph, @variables, id, count) }
  claim every method {
    identical(@graph, old @graph) and @variables == old @variables
  }

pub fn Checker.new(graph: Graph, variables: [NodeId], history: History) -> Checker {
  proved require graph.are_variables(variables) and history.suits(graph)

  claim result.is_for(graph, variables)

  cutoffs = history.find_cutoffs(proof_only(graph), variables)
  Checker { graph, variables, bound: Set.of(variables), history, cutoffs }
}

pub spec fn Checker.is_for(self, graph: Graph, variables: [NodeId]) -> Bool {
  identical(@graph, graph) and @variables == variables
}

// Returns the applications that were found to mention none of the variables, innermost first.
pub fn Checker.independent_applications(self) -> List<NodeId> {
  @counts.filter((id, count) => count == 0 and @graph.nodes[id].shape.is_compound()).keys()
}

pub fn Checker.pattern(edit self, terms: [NodeId]) -> Pattern fails Refusal {
  claim succeeds == is_legal(@graph, @variables, terms)
  claim if succeeds { spells(@graph, @variables, result, terms) }
  claim if fails Refusal { excess: some(excess), .. } { excess.suits(@graph) }

  // A quantifier is placed by its patterns' parts, so those have to stand for the whole terms.
  claim if succeeds { keeps_variables(@graph, @variables, terms, result.tokens) }
  claim if succeeds {
    every id in result.parts() { Int(id) < @graph.nodes.size }
  }

  if terms.is_empty() { fail Refusal { flaw: :empty } }

  var pattern = Pattern { terms, tokens: [] }
  for at, term in terms {
    invariant pattern.tokens == terms[..at].flat_map(done => spelling(@graph, @variables, done))

    @check_term(term)
    @spell(term, edit pattern.tokens)
  }

  prove every term in terms {
    keeps_variables(@graph, @variables, [term], spelling(@graph, @variables, term))
  } by {
    spelling_keeps_variables(@graph, @variables, term)
  }

  proof joining_keeps_variables(@graph, @variables, terms)
  prove keeps_variables(@graph, @variables, terms, pattern.tokens)

  parts = Set.of(pattern.parts())
  prove every id: NodeId { parts.has(id) == pattern.tokens.has(:part(id)) }
  prove every id in @variables {
    parts.has(id) == any term in terms { @graph.is_free(id, term) }
  }

  if @variables.first_where(id => not parts.has(id)) is some(missing) {
    :variable(name) = @graph.nodes[missing].shape else panic("only a variable is bound")
    fail Refusal { flaw: :misses_variable(name) }
  }

  pattern
}

fn Checker.check_term(edit self, term: NodeId) {
  claim succeeds == is_legal_term(@graph, @variables, term)
  claim if fails Refusal { excess: some(excess), .. } { excess.suits(@graph) }

  if @graph.nodes[term].shape is not :application(:function(_) | :operator(:select), _) {
    fail Refusal { flaw: :wrong_kind_of_term }
  }

  if @graph.holds_quantifier(term) { fail Refusal { flaw: :holds_quantifier } }

  if @search(term) is some(excess) { fail Refusal { flaw: :too_large, excess } }
  if @counts[term] == 0 { fail Refusal { flaw: :term_without_variable } }
}

// A term on a search's stack. An open one is waiting for its operands, so it holds all above it.
data Visit { id: NodeId, is_open: Bool = false }

// Counts a term and all that's in it, each once, or stops at the first part that's too large. This
// keeps its own stack, since a term can be deeper than the call stack.
fn Checker.search(edit self, term: NodeId) -> Excess? {
  proved require not @graph.has_quantifier(term)

  claim if result is some(excess) {
    excess.suits(@graph) and is_too_large(@graph, @variables, term)
  } else {
    @counts.has(term)
  }

  var pending: List<Visit> = [Visit { id: term }], tried_causes = Set<Int>()
  while pending.pop() is some(Visit { id, .. }) {
    invariant @is_for(old @graph, old @variables) and are_nested(@graph, pending)
    invariant if pending.first() is some(first) {
      first.id == term and (first.is_open or pending.size == 1)
    } else {
      @counts.has(term)
    }

    invariant every waiting in pending { not @graph.has_quantifier(waiting.id) }

    prove every visit in pending {
      if visit.is_open { is_within(@graph, id, visit.id) }
    }

    prove is_within(@graph, id, term)
    if @counts.has(id) { continue }

    match @recall(id, edit tried_causes) else @measure(id) {
      some(:fits(count)) => @counts[id] = count
      some(:too_large(cause)) => return excess_of(id, pending, cause)
      none => {
        :application(_, operands) = @graph.nodes[id].shape else panic("it waits for its operands")
        proof operands_are_within(@graph, id, operands)
        open(id, operands, edit pending)
      }
    }
  }

  none
}

fn open(id: NodeId, operands: [NodeId], edit pending: List<Visit>) {
  claim pending
    == old pending
      + [Visit { id, is_open: true }]
      + operands.reversed().map(operand => Visit { id: operand })

  pending.push(Visit { id, is_open: true })
  for operand in reverse operands { pending.push(Visit { id: operand }) }
}

// The terms around one that's too large are too large as well.
fn excess_of(term: NodeId, pending: [Visit], variables: [NodeId]) -> Excess {
  claim result.variables == variables
  claim every id in result.terms {
    id == term or any visit in pending { visit.is_open and visit.id == id }
  }

  around = pending.filter(visit => visit.is_open).map(visit => visit.id)
  Excess { terms: around + [term], variables }
}

// A term's count, or else some of the variables, which are enough to make it too large.
type Measure = fits(Size) | too_large(List<NodeId>)

// Returns what earlier patterns showed of a term, if that holds for these variables too.
fn Checker.recall(self, term: NodeId, edit tried_causes: Set<Int>) -> Measure? {
  claim if result is some(found) { found.is_right(@graph, @variables, term) }

  if @history.oversized.find_cause(term, @bound, edit tried_causes) is some(cause) {
    proof count_grows(@graph, cause, @graph, @variables, term)
    return :too_large(cause)
  }

  if @history.has_before(@cutoffs, term) { :fits(0) } else { none }
}

// Counts a term from its operands' counts. Returns none if one of those isn't known yet.
fn Checker.measure(self, term: NodeId) -> Measure? {
  proved require not @graph.has_quantifier(term)

  claim if result is some(found) { found.is_right(@graph, @variables, term) }

  :application(_, operands) = @graph.nodes[term].shape else return :fits(0)
  if not operands.all(operand => @counts.has(operand)) { return none }

  count = @count_application(operands)
  prove @graph.depends_on(term, @variables)
    == operands.any(operand => @graph.depends_on(operand, @variables))
  proof total_is_a_sum(@graph, @variables, operands, term)
  if count > most_applications { :too_large(@variables_in(term)) } else { :fits(count) }
}

// Lists just those of the variables that a term mentions, since the next quantifier may not have
// the others. The term's operands have to have been counted.
fn Checker.variables_in(self, term: NodeId) -> List<NodeId> {
  proved require not @graph.has_quantifier(term)

  claim full_count(@graph, @variables, term) <= full_count(@graph, result, term) by {
    count_grows(@graph, @variables, @graph, result, term)
  }

  var inside = Set.of([term]), at = 0
  while at < inside.size {
    if @graph.nodes[inside.key_at(at)].shape is :application(_, operands) {
      spec before = inside
      for done, id in operands {
        invariant before.keys().is_prefix_of(inside.keys()) and inside.has(term)
        invariant has_operands(@graph, @variables, inside, at)
        invariant every operand in operands[..done] {
          if @graph.depends_on(operand, @variables) { inside.has(operand) }
        }

        if @mentions_variables(id) { inside.add(id) }
      }
    }

    at += 1
  }

  prove every variable in @variables {
    if @graph.is_free(variable, term) { inside.has(variable) }
  } by {
    variable_is_found(@graph, @variables, inside, term, variable)
  }

  @variables.filter(id => inside.has(id))
}

fn Checker.mentions_variables(self, counted: NodeId) -> Bool {
  claim result == @graph.depends_on(counted, @variables)

  @counts[counted] > 0 or @bound.has(counted)
}

fn Checker.count_application(self, operands: [NodeId]) -> Size {
  proved require every id in operands { @counts.has(id) }

  claim result
    == if operands.any(id => @graph.depends_on(id, @variables)) {
      min(operands.sum(id => full_count(@graph, @variables, id)), most_applications) + 1
    } else {
      0
    }

  if not operands.any(id => @mentions_variables(id)) { return 0 }

  var inside = 0
  for at, id in operands {
    invariant inside
      == min(operands[..at].sum(done => full_count(@graph, @variables, done)), most_applications)

    inside = min(inside + @counts[id], most_applications)
  }

  inside + 1
}

fn Checker.spell(self, term: NodeId, edit tokens: List<Token>) {
  claim tokens == old tokens + spelling(@graph, @variables, term)

  var pending: List<Token> = [:part(term)]
  while pending.pop() is some(token) {
    invariant tokens + still_to_spell(@graph, @variables, pending)
      == old tokens + spelling(@graph, @variables, term)

    if token is :part(id)
        and @counts[id] > 0
        and @graph.nodes[id].shape is :application(head, operands) {
      proof spellings_are_joined(@graph, @variables, operands, id)
      tokens.push(:open(head))
      @push_operands(operands, edit pending)
    } else {
      tokens.push(token)
    }
  }
}

fn Checker.push_operands(self, operands: [NodeId], edit pending: List<Token>) {
  spec rest = [Token.close] + still_to_spell(@graph, @variables, old pending)

  claim still_to_spell(@graph, @variables, pending)
    == operands.flat_map(id => spelling(@graph, @variables, id)) + rest

  pending.push(:close)
  for operand in reverse operands { pending.push(:part(operand)) }
}
