// The pieces that large quantified formulas are put together from.

import random
import smtlib { Builder, Sort, Term }

// How one term is made of many inputs.
pub type Core = sum | chain | circuit

// How quantifiers divide the inputs among them.
pub type Binders = one_for_all | a_few_ranges | a_few_at_random | one_for_each

// How nested quantifiers around a term are shared among the binders of one more variable.
pub type Sharing = used_once | one_used_often | many_used_twice

pub fn variables(edit smt: Builder, count: Size, sort: Sort) -> List<Term> {
  List.filled_by(count, number => smt.variable("x{number}", sort))
}

// Returns the last layer of a circuit, whose gates each read two from the layer before.
pub fn circuit(edit smt: Builder, inputs: [Term], layer_count: Size) -> List<Term> {
  var layer = copy inputs, rng = random.new(1)
  are_boolean = smt.sort_of(inputs[0]) is :bool
  for _ in 0..layer_count {
    other = rng.sample(layer, layer.size)
    layer = List.filled_by(layer.size, at => {
      if are_boolean { smt.xor(layer[at], other[at]) } else { smt.subtract(layer[at], other[at]) }
    })
  }

  layer
}

pub fn combine(edit smt: Builder, core: Core, inputs: [Term]) -> Term {
  match core {
    :sum => smt.add(inputs)
    :chain => {
      var term = smt.int(0)
      for input in inputs { term = smt.subtract(input, term) }
      term
    }
    :circuit => smt.add(circuit(edit smt, inputs, 10))
  }
}

// Puts quantifiers around a body, starting with the innermost.
pub fn bind(edit smt: Builder, binders: Binders, inputs: [Term], body: Term) -> Term {
  var formula = body, rng = random.new(2)
  order = if binders is :a_few_at_random { rng.sample(inputs, inputs.size) } else { copy inputs }
  share = match binders {
    :one_for_all => inputs.size
    :a_few_ranges | :a_few_at_random => inputs.size.ceil_div(5)
    :one_for_each => 1
  }

  for bound in order.chunks(share) { formula = smt.exists(bound, formula) }
  formula
}

// For all u, there exists w such that term + z + u + more < w.
pub fn nested(edit smt: Builder, term: Term, z: Term, more: [Term]) -> Term {
  (u, w) = (smt.variable("u", :int), smt.variable("w", :int))
  smt.forall([u], smt.exists([w], smt.less(smt.add([term, z, u] + more), w)))
}

// Returns some formulas, which have `count` uses of one nested quantifier or `count` of those.
pub fn share(edit smt: Builder, sharing: Sharing, term: Term, count: Size) -> List<Term> {
  z = smt.variable("z", :int)
  match sharing {
    :used_once => [smt.forall([z], nested(edit smt, term, z, []))]
    :one_used_often => {
      one = nested(edit smt, term, z, [])
      List.filled_by(count, k => smt.forall([z], smt.or([one, smt.equal(z, smt.int(k))])))
    }
    :many_used_twice => {
      many = List.filled_by(count, k => nested(edit smt, term, z, [smt.int(k)]))
      [smt.forall([z], smt.or(many)), smt.exists([z], smt.and(many))]
    }
  }
}
