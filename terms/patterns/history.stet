// What a Builder has learned from the patterns that it has checked. It only makes later checks
// quicker, and never changes their answers.
//
// To check a pattern, patterns.stet searches each of its terms, and counts the applications that
// mention the quantifier's variables. Many patterns may share one large term, so the search asks
// here before it goes into a term. Two kinds of answer can save it the trouble:
// - The term mentions none of the variables, so it counts for nothing. searched.stet knows that.
// - The term was too large, for variables that are bound again now. oversized.stet knows that.
//
// Once a quantifier has been accepted or refused, the Builder adds what its search found.

import ../graph { Graph, NodeId }
import ./oversized { Excess, Oversized }
import ./searched { Searched, first_terms_are_unbound }

// Refused patterns are kept apart. Otherwise a variable that was free in one could make the Builder
// forget the terms of the accepted ones, as soon as it was bound.
pub type History {
  accepted: Searched = Searched(),
  refused: Searched = Searched(),
  // How many operands refused calls have read again, less the terms that were dropped to stop that.
  repeated_work: Size = 0,
  pub readonly oversized: Oversized = Oversized(),
}

// How many terms of each kind, from the first on, are known to mention none of some variables.
pub type Unbound { accepted: Size, refused: Size }

pub spec fn History.suits(self, graph: Graph) -> Bool {
  @accepted.suits(graph) and @refused.suits(graph) and @oversized.suits(graph)
}

pub spec fn History.rules_out(self, graph: Graph, variables: [NodeId], unbound: Unbound) -> Bool {
  every id: NodeId {
    if @has_among(unbound, id) {
      not graph.has_quantifier(id) and not graph.depends_on(id, variables)
    }
  }
}

pub fn History.new() -> History { History {} }

pub fn History.find_unbound(self, graph: ProofOnly<Graph>, variables: [NodeId]) -> Unbound {
  proved require @suits(graph)

  claim @rules_out(graph, variables, result)

  accepted = @accepted.count_before(variables)
  refused = @refused.count_before(variables)
  proof first_terms_are_unbound(@accepted, graph, variables, accepted)
  proof first_terms_are_unbound(@refused, graph, variables, refused)
  Unbound { accepted, refused }
}

pub fn History.has_among(self, unbound: Unbound, id: NodeId) -> Bool {
  @accepted.has_among_first(unbound.accepted, id) or @refused.has_among_first(unbound.refused, id)
}

// Adds the applications that were found to mention none of a quantifier's variables. It first drops
// those variables, since they're likely to be bound again, and would hide what's added.
pub fn History.add_accepted(edit self, graph: Graph, variables: [NodeId], applications: [NodeId]) {
  proved require @suits(graph)

  claim @suits(graph)

  @accepted.truncate(proof_only(graph), @accepted.count_before(variables))
  @accepted.add_all(graph, applications)
}

// The same for a call that was refused. This drops the variables only once they've caused as much
// work as dropping them could, so that a cheap refusal can't make the next one search it all again.
pub fn History.add_refused(
  edit self,
  graph: Graph,
  variables: [NodeId],
  applications: [NodeId],
  excess: Excess?,
) {
  proved require @suits(graph) and if excess is some(found) { found.suits(graph) }

  claim @suits(graph)

  kept = @refused.count_before(variables)
  for id in applications {
    if @refused.has_after_first(kept, id) and graph.nodes[id].shape is :application(_, operands) {
      @repeated_work += operands.size
    }
  }

  hidden = @refused.count() - kept
  if @repeated_work >= hidden {
    @repeated_work -= hidden
    @refused.truncate(proof_only(graph), kept)
  }

  @refused.add_all(graph, applications)
  if excess is some(found) { @oversized.add(found) }
}
