// Times large formulas of several shapes, and fails if a script or the memory that it takes isn't
// linear in its formula's size, or if it doesn't write each round's terms exactly once. A new way
// to use a term, such as a new command, gets a workload here.

import random
import smtlib { Builder, Term }
import tasks

import ./support/shapes { Binders }
import ./support/timing

type Workload =
  | deep_sharing
  | many_checkpoints
  | many_quantifiers
  | wide_quantifier
  | nested_quantifiers
  | many_calls
  | histories(Size, Order, Binders)
  | values(Requests)

// The order in which the histories use the variables, compared with the order that binds them.
type Order = in_turn | a_range_each | shuffled

// How the memory after each round is asked for.
type Requests = all_at_once | after_one_check | after_a_check_each

const rounds = 100_000
const most_bytes_per_round = 250

// The new state of the memory uses the old one twice.
fn increment(edit smt: Builder, memory: Term, address: Term) -> Term {
  smt.store(memory, address, smt.add([smt.select(memory, address), smt.int(1)]))
}

// A claim about a program that increments one cell after another.
fn about_increments(edit smt: Builder, addresses: [Term]) -> Term {
  first = smt.variable("memory", :array(:int, :int))
  var memory = first
  for address in addresses { memory = increment(edit smt, memory, address) }
  smt.equal(first, memory)
}

// A claim that several such programs, which take the addresses in turn, differ after every step.
// Each comparison joins large sets of variables, none of which was made from another.
fn about_histories(edit smt: Builder, count: Size, addresses: [Term]) -> Term {
  first = smt.variable("memory", :array(:int, :int))
  var memories = List.filled(count, first), comparisons = List<Term>()
  for at, address in addresses {
    memories[at % count] = increment(edit smt, memories[at % count], address)
    comparisons.push(smt.distinct(memories))
  }

  smt.and(comparisons)
}

fn reorder(variables: [Term], order: Order, history_count: Size) -> List<Term> {
  range_size = variables.size / history_count
  match order {
    :in_turn => copy variables
    :a_range_each => List.filled_by(variables.size, at => {
      variables[at % history_count * range_size + at / history_count]
    })
    :shuffled => {
      var rng = random.new(1)
      rng.sample(variables, variables.size)
    }
  }
}

// Each memory holds all the earlier ones, and no assertion mentions any of them.
fn ask_for_memories(edit smt: Builder, requests: Requests, addresses: [Term]) {
  var memory = smt.variable("memory", :array(:int, :int))
  memories = addresses.map(address => {
    memory = increment(edit smt, memory, address)
    memory
  })

  smt.check_sat()
  if requests is :all_at_once { return smt.get_value(memories) }
  for each_memory in memories {
    smt.get_value([each_memory])
    if requests is :after_a_check_each { smt.check_sat() }
  }
}

fn build(workload: Workload) -> Builder {
  var smt = Builder()
  xs = shapes.variables(edit smt, rounds, :int)
  match workload {
    :deep_sharing => smt.assert(about_increments(edit smt, xs))
    :many_checkpoints => for x in xs {
      smt.push()
      smt.assert(about_increments(edit smt, [x]))
      smt.pop()
    }
    :many_quantifiers => for x in xs {
      smt.assert(smt.forall([x], about_increments(edit smt, [x])))
    }
    :wide_quantifier => smt.assert(smt.forall(xs, about_increments(edit smt, xs)))
    :nested_quantifiers => {
      body = about_increments(edit smt, xs)
      smt.assert(shapes.bind(edit smt, :one_for_each, xs.reversed(), body))
    }
    :many_calls => {
      (y, z) = (smt.variable("y", :int), smt.variable("z", :int))
      body = smt.and([about_increments(edit smt, xs), smt.less(y, z)])
      nested = smt.forall(xs, smt.exists([y], body))
      for round in 0..rounds {
        smt.assert(smt.forall([z], smt.or([nested, smt.equal(z, smt.int(round))])))
      }
    }
    :histories(count, order, binders) => {
      body = about_histories(edit smt, count, reorder(xs, order, count))
      innermost_first = if binders is :one_for_each { xs.reversed() } else { xs }
      smt.assert(shapes.bind(edit smt, binders, innermost_first, body))
    }
    :values(requests) => ask_for_memories(edit smt, requests, xs)
  }

  smt
}

fn workloads() -> List<Workload> {
  var all: List<Workload> = [
    :deep_sharing,
    :many_checkpoints,
    :many_quantifiers,
    :wide_quantifier,
    :nested_quantifiers,
    :many_calls,
    :histories(2, :in_turn, :one_for_all),
  ]
  for order in Order.all {
    for binders in [Binders.one_for_all, Binders.one_for_each] {
      all.push(:histories(4, order, binders))
    }
  }

  for requests in Requests.all { all.push(:values(requests)) }
  all
}

// Shuffled variables change a different path of each set at every step, so less of it is shared.
fn most_memory_per_round(workload: Workload) -> Int {
  if workload is :histories(_, :shuffled, _) { 15_000 } else { 10_000 }
}

fn main() -> u8 {
  for workload in workloads() {
    limits = tasks.Limits { memory: most_memory_per_round(workload) * rounds }
    text = timing.write("{workload}", limits, () => build(workload))
    if text.size > most_bytes_per_round * rounds { return 1 }
    if ["(store ", "(select ", "(+ "].any(head => text.count(head) != rounds) { return 1 }
  }

  0
}
