// Remembers the terms that were too large for a pattern. One may be very deep, with a bound
// variable only at the bottom, and finding that again for each term that's built on it would take
// quadratic time.

import ../graph { Graph, NodeId }
import ./sizes { count_grows, is_too_large }

// Some terms that are too large for any quantifier which binds all of these variables.
pub data Excess { terms: List<NodeId>, variables: List<NodeId> }

// A term's *cause* is the position in `causes` of the variables that make it too large.
pub type Oversized { causes: Set<List<NodeId>> = Set(), cause_of: Map<NodeId, Int> = Map() }

pub spec fn Excess.suits(self, graph: Graph) -> Bool {
  every term in @terms { is_too_large(graph, @variables, term) }
}

// This speaks for every graph that this one can grow into, so that adding a term or a function
// needs no proof that what's remembered is still true.
pub spec fn Oversized.suits(self, graph: Graph) -> Bool {
  every term, cause in @cause_of {
    0 <= cause < @causes.size and stays_too_large(graph, @causes.key_at(cause), term)
  }
}

spec fn stays_too_large(graph: Graph, variables: [NodeId], term: NodeId) -> Bool {
  every later: Graph {
    if graph.nodes.is_prefix_of(later.nodes) { is_too_large(later, variables, term) }
  }
}

pub fn Oversized.new() -> Oversized { Oversized {} }

pub fn Oversized.add(edit self, excess: Excess) {
  claim every graph: Graph {
    if (old self).suits(graph) and excess.suits(graph) { @suits(graph) }
  }

  proof excess_stays_too_large(excess)
  @causes.add(excess.variables)
  cause = @causes.position(excess.variables) else panic("it was just added")
  for term in excess.terms { @cause_of[term] = cause }
}

// Returns the variables that made a term too large before, if they're all bound again. A long list
// of them may be the cause for many terms, so a search reads each list just once, and notes that in
// `tried`.
pub fn Oversized.find_cause(
  self,
  term: NodeId,
  bound: Set<NodeId>,
  edit tried: Set<Int>,
) -> List<NodeId>? {
  cause = try @cause_of.get(term)
  variables = @causes.key_at(cause)
  if tried.add(cause) and variables.all(id => bound.has(id)) { variables } else { none }
}

proof fn excess_stays_too_large(excess: Excess) {
  claim every graph: Graph {
    every term in excess.terms {
      if excess.suits(graph) { stays_too_large(graph, excess.variables, term) }
    }
  }

  prove every graph: Graph {
    every later: Graph {
      every term in excess.terms {
        if excess.suits(graph) and graph.nodes.is_prefix_of(later.nodes) {
          is_too_large(later, excess.variables, term)
        }
      }
    }
  } by {
    count_grows(graph, excess.variables, later, excess.variables, term)
  }
}
