// Stores terms as a graph in which equal terms are one node. That's how repeated subterms are
// found, whether the user kept a term and reused it or built it a second time.

import big
import siphash

import ./sorts { Operator, Sort }

pub type NodeId = index of Graph.nodes
pub type FunctionId = index of Graph.functions

// A function that the user declared. Its fingerprint serves as a node's does.
pub data Function { name: Text, arguments: List<Sort>, result: Sort, fingerprint: u64 }

// What an application applies.
pub type Head = operator(Operator) | function(FunctionId)

pub type Quantifier = forall | exists

// A pattern's terms, and how they're written. An application that mentions the quantifier's
// variables is spelled out, from `open` to `close`, each time that it occurs. What's left are the
// pattern's parts, which are placed and shared as any term's operands are.
pub data Pattern { terms: List<NodeId>, tokens: List<Token> }
pub type Token = open(Head) | part(NodeId) | close

fn Token.part_id(self) -> NodeId? {
  if self is :part(id) { id } else { none }
}

pub fn Pattern.parts(self) -> List<NodeId> { @tokens.filter_map(token => token.part_id()) }

pub type Shape =
  | boolean(Bool)
  | integer(big.Integer)
  | variable(Text)
  | application(Head, List<NodeId>)
  | quantified(Quantifier, List<NodeId>, NodeId, List<Pattern>)  // The NodeId is the body.

pub fn Shape.is_compound(self) -> Bool { self is :application(_, _) | :quantified(_, _, _, _) }

// The terms that are written inside this one. A quantifier's variables are only listed.
pub spec fn Shape.parts(self) -> [NodeId] {
  match self {
    :boolean(_) | :integer(_) | :variable(_) => []
    :application(_, operands) => operands
    :quantified(_, _, body, patterns) => [body] + parts_of(patterns)
  }
}

spec fn parts_of(patterns: [Pattern]) -> [NodeId] {
  patterns.flat_map(pattern => pattern.tokens.filter_map(token => token.part_id()))
}

pub fn quantifier_parts(body: NodeId, patterns: [Pattern]) -> List<NodeId> {
  claim result == [body] + parts_of(patterns)

  [body] + patterns.flat_map(pattern => pattern.parts())
}

// The fingerprint is a hash of the whole term. It tells this node from one that has the same id in
// another graph.
pub data Node { shape: Shape, sort: Sort, fingerprint: u64, has_quantifier: Bool }

pub type Graph {
  pub readonly nodes: List<Node> = [],
  ids: Map<Shape, NodeId> = Map(),
  pub readonly functions: List<Function> = [],
  function_ids: Map<Text, FunctionId> = Map(),
}
  // Every term is well sorted, and comes after the terms that it's made of.
  claim every at, node in @nodes {
    is_well_sorted(node.shape, node.sort, @functions, @nodes, at)
  }
  claim every node in @nodes {
    node.has_quantifier == is_or_holds_quantifier(node.shape, @nodes)
  }
  claim every shape, id in @ids { Int(id) < @nodes.size and @nodes[id].shape == shape }
  claim every at, node in @nodes { @ids.get(node.shape) is some(id) and Int(id) == at }
  // No term is stored twice.
  claim every at, node in @nodes {
    every earlier in 0..at { @nodes[earlier].shape != node.shape }
  }
  // A name stands for one function.
  claim every name, id in @function_ids {
    Int(id) < @functions.size and @functions[id].name == name
  }
  claim every at, function in @functions {
    @function_ids.get(function.name) is some(id) and Int(id) == at
  }

pub fn Graph.new() -> Graph { Graph {} }

pub fn Graph.find_function(self, name: Str) -> FunctionId? { try @function_ids.get(name) }

pub fn Graph.add_function(edit self, name: Str, arguments: [Sort], sort: Sort) -> FunctionId {
  proved require @find_function(name) is none

  fingerprint = @hash("{arguments.map(each => each.text()).join(" ")} -> {sort} {name}", [])
  @functions.push(Function { name, arguments, result: sort, fingerprint })
  id = FunctionId.at(@functions, @functions.size - 1)
  @function_ids[name] = id
  id
}

pub fn Graph.find(self, shape: Shape) -> NodeId? { try @ids.get(shape) }

// Returns the node that has this shape, and adds it if it's new.
pub fn Graph.intern(edit self, take shape: Shape, take sort: Sort) -> NodeId {
  proved require is_well_sorted(shape, sort, @functions, @nodes, @nodes.size)

  claim Int(result) < @nodes.size and @nodes[result].shape == old shape
  claim (old @nodes).is_prefix_of(@nodes) and @functions == old @functions
  claim @find(old shape) == result
  claim if (old self).find(old shape) is some(id) { result == id and identical(self, old self) }

  if @find(shape) is some(id) { return id }

  has_quantifier = match shape {
    :boolean(_) | :integer(_) | :variable(_) => false
    :application(_, operands) => operands.any(operand => @nodes[operand].has_quantifier)
    :quantified(_, _, _, _) => true
  }

  @nodes.push(Node { shape, sort, fingerprint: @fingerprint(shape, sort), has_quantifier })
  id = NodeId.at(@nodes, @nodes.size - 1)
  @ids.put(shape, id)
  id
}

// Whether a term is a quantifier or has one inside it. This takes no search, however large it is.
pub fn Graph.holds_quantifier(self, term: NodeId) -> Bool {
  claim result == @has_quantifier(term)

  proof flags_are_right(self, term)
  @nodes[term].has_quantifier
}

fn Graph.fingerprint(self, shape: Shape, sort: Sort) -> u64 {
  match shape {
    :boolean(value) => @hash("{value}", [])
    :integer(value) => @hash(value.decimal(), [])
    :variable(name) => @hash("{sort} {name}", [])
    :application(:operator(operator), operands) => @hash(operator.symbol, operands)
    :application(:function(id), operands) => @hash("apply {@functions[id].fingerprint}", operands)
    :quantified(kind, variables, body, patterns) => {
      label = kind.name + patterns.map(pattern => " {pattern.terms.size}").join("")
      @hash(label, variables + [body] + patterns.flat_map(pattern => pattern.terms))
    }
  }
}

// A fingerprint only has to catch mistakes, so its key needn't be secret.
const hash_key: [u8; 16] = [0; 16]

// This hashes one message that spells the term out. Hashes that are combined by arithmetic collide
// on terms that arrange the same parts differently.
fn Graph.hash(self, label: Str, parts: [NodeId]) -> u64 {
  var message = copy label.bytes
  for id in parts { message.put_le64(@nodes[id].fingerprint) }
  siphash.siphash13(hash_key, u64(label.size), message)
}

// Whether a shape has this sort, and is made only of the first `count` nodes.
pub spec fn is_well_sorted(
  shape: Shape,
  sort: Sort,
  functions: [Function],
  nodes: [Node],
  count: Int,
) -> Bool {
  match shape {
    :boolean(_) => sort is :bool
    :integer(_) => sort is :int
    :variable(_) => true
    :application(head, operands) => {
      (every id in operands { Int(id) < count <= nodes.size })
        and head.has_signature(functions, operands.map(id => nodes[Int(id)].sort), sort)
    }
    :quantified(_, variables, body, _) => {
      Int(body) < count <= nodes.size
        and (every id in shape.parts() { Int(id) < count })
        and nodes[Int(body)].sort is :bool
        and sort is :bool
        and variables.size > 0
        and every id in variables { Int(id) < count and nodes[Int(id)].shape is :variable(_) }
    }
  }
}

spec fn Head.has_signature(self, functions: [Function], operands: [Sort], sort: Sort) -> Bool {
  match self {
    :operator(operator) => sorts.has_signature(operator, operands, sort)
    :function(id) => {
      functions.get(Int(id)) is some(function)
        and function.arguments == operands
        and function.result == sort
    }
  }
}

// Whether a term mentions a variable outside any quantifier of its own that binds it.
pub spec fn Graph.is_free(self, variable: NodeId, term: NodeId) -> Bool {
  decreases Int(term)

  claim if result {
    variable <= term and Int(term) < @nodes.size and @nodes[variable].shape is :variable(_)
  }

  node = @nodes.get(Int(term)) else return false
  match node.shape {
    :boolean(_) | :integer(_) => false
    :variable(_) => term == variable
    :application(_, operands) => any operand in operands { @is_free(variable, operand) }
    :quantified(_, bound, _, _) => {
      not bound.has(variable) and any id in node.shape.parts() { @is_free(variable, id) }
    }
  }
}

pub spec fn Graph.depends_on(self, term: NodeId, variables: [NodeId]) -> Bool {
  any variable in variables { @is_free(variable, term) }
}

pub spec fn Graph.are_variables(self, ids: [NodeId]) -> Bool {
  every id in ids { Int(id) < @nodes.size and @nodes[id].shape is :variable(_) }
}

pub spec fn Graph.is_quantified(self, variable: NodeId) -> Bool {
  any node in @nodes {
    node.shape is :quantified(_, bound, _, _) and bound.has(variable)
  }
}

pub spec fn Graph.has_quantifier(self, term: NodeId) -> Bool {
  decreases Int(term)

  node = @nodes.get(Int(term)) else return false
  match node.shape {
    :boolean(_) | :integer(_) | :variable(_) => false
    :application(_, operands) => any operand in operands { @has_quantifier(operand) }
    :quantified(_, _, _, _) => true
  }
}

spec fn is_or_holds_quantifier(shape: Shape, nodes: [Node]) -> Bool {
  match shape {
    :boolean(_) | :integer(_) | :variable(_) => false
    :application(_, operands) => {
      any id in operands { nodes.get(Int(id)) is some(node) and node.has_quantifier }
    }
    :quantified(_, _, _, _) => true
  }
}

proof fn flags_are_right(graph: Graph, term: NodeId) {
  decreases Int(term)

  claim if graph.nodes.get(Int(term)) is some(node) {
    node.has_quantifier == graph.has_quantifier(term)
  }

  if graph.nodes.get(Int(term)) is some(node) and node.shape is :application(_, operands) {
    prove every id in operands { graph.nodes[id].has_quantifier == graph.has_quantifier(id) } by {
      flags_are_right(graph, id)
    }
  }
}
