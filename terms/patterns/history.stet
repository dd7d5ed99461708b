// What a Builder has learned from the patterns that it has checked. It only makes later checks
// quicker, and never changes their answers.
//
// To check a pattern, patterns.stet searches each of its terms, and counts the applications that
// mention the quantifier's variables. Many patterns may share one large term, so the search asks
// here before it goes into a term. Two kinds of answer can save it the trouble:
// - The term mentions none of the variables, so it counts for nothing. searched.stet knows that.
// - The term was too large, for variables that are bound again now. oversized.stet knows that.
//
// Once a quantifier has been accepted or refused, the Builder adds what its search found.

import ../graph { Graph, NodeId }
import ./oversized { Excess, Oversized }
import ./searched { Searched, first_terms_lack_variables }

// Refused patterns are kept apart. Otherwise a variable that was free in one could make the Builder
// forget the terms of the accepted ones, as soon as it was bound.
pub type History {
  accepted: Searched = Searched(),
  refused: Searched = Searched(),
  // How many of the terms in `refused` may still be dropped. `add_refused` says why.
  drop_allowance: Size = 0,
  pub readonly oversized: Oversized = Oversized(),
}

// Where the first of a quantifier's variables is, in each of the two lists of searched terms. The
// terms before that mention none of them. Those from there on may, so the list is no help for them.
pub type Cutoffs { accepted: Size, refused: Size }

pub spec fn History.suits(self, graph: Graph) -> Bool {
  @accepted.suits(graph) and @refused.suits(graph) and @oversized.suits(graph)
}

pub spec fn History.rules_out(self, graph: Graph, variables: [NodeId], cutoffs: Cutoffs) -> Bool {
  @accepted.starts_without(graph, variables, cutoffs.accepted)
    and @refused.starts_without(graph, variables, cutoffs.refused)
}

pub fn History.new() -> History { History {} }

pub fn History.find_cutoffs(self, graph: ProofOnly<Graph>, variables: [NodeId]) -> Cutoffs {
  proved require @suits(graph)

  claim @rules_out(graph, variables, result)

  accepted = @accepted.count_before(variables)
  refused = @refused.count_before(variables)

  // In each list, a term comes after the variables that it mentions.
  proof first_terms_lack_variables(@accepted, graph, variables, accepted)
  proof first_terms_lack_variables(@refused, graph, variables, refused)
  Cutoffs { accepted, refused }
}

// Whether a term is known to mention none of the variables that these cutoffs were found for.
pub fn History.has_before(self, cutoffs: Cutoffs, id: NodeId) -> Bool {
  @accepted.has_among_first(cutoffs.accepted, id) or @refused.has_among_first(cutoffs.refused, id)
}

// Adds the applications that were found to mention none of a quantifier's variables. It first drops
// the terms from the cutoff on. The same variables are likely to be bound again, and whatever is
// added after one of them would then be no help.
pub fn History.add_accepted(edit self, graph: Graph, variables: [NodeId], applications: [NodeId]) {
  proved require @suits(graph)

  claim @suits(graph)

  @accepted.truncate(proof_only(graph), @accepted.count_before(variables))
  @accepted.add_all(graph, applications)
}

// The same for a call that was refused, except that it doesn't always drop the terms from the
// cutoff on. Either choice can be slow:
// - If it always did, a tiny pattern that binds an early variable would throw away a large term,
//   which the next pattern would have to search again.
// - If it never did, a large term after the cutoff would be searched again by every pattern that
//   binds these variables.
//
// So each operand that's read again for the second reason allows one term to be dropped, and the
// terms go when that covers them all. Dropping then wastes about as much as keeping already has.
pub fn History.add_refused(
  edit self,
  graph: Graph,
  variables: [NodeId],
  applications: [NodeId],
  excess: Excess?,
) {
  proved require @suits(graph) and if excess is some(found) { found.suits(graph) }

  claim @suits(graph)

  cutoff = @refused.count_before(variables)
  for id in applications {
    was_searched_again = @refused.has_after_first(cutoff, id)
    if was_searched_again and graph.nodes[id].shape is :application(_, operands) {
      @drop_allowance += operands.size
    }
  }

  count_to_drop = @refused.count() - cutoff
  if @drop_allowance >= count_to_drop {
    @drop_allowance -= count_to_drop
    @refused.truncate(proof_only(graph), cutoff)
  }

  @refused.add_all(graph, applications)
  if excess is some(found) { @oversized.add(found) }
}
