// Writes a script's plan as SMT-LIB 2.6 text.

import ../terms/graph { FunctionId, Graph, Head, NodeId, Pattern }
import ../terms/sorts { Sort }
import ./declarations { Declaration, Entry }
import ./placement { Layout, Placed, PlacedId }
import ./schedule { Command, Step }
import ./symbols

// Something that the user named.
pub type Named = variable(NodeId) | sort(Text) | function(FunctionId)

pub data Output { text: Text, user_symbols: Map<Named, Text> }

type Writer {
  graph: read Graph,
  layout: read Layout,
  text: Text = "",
  user_symbols: Map<Named, Text> = Map(),
  shared_symbols: Map<PlacedId, Text> = Map(),
  shared_count: Size = 0,
}
  claim every at, entry in @user_symbols.entry_list() {
    symbols.is_identifier(entry.value) and entry.value.ends_with("_" + decimal(at + 1))
  }
  claim every _, symbol in @shared_symbols {
    any number in 1..=@shared_count { symbol == "$" + decimal(number) }
  }
  // No two shared terms have the same name.
  claim every id, symbol in @shared_symbols {
    every other, other_symbol in @shared_symbols { other == id or other_symbol != symbol }
  }
  claim every method { identical(@layout, old @layout) }
  // A variable, a sort or a function keeps its symbol.
  claim every method {
    (old @user_symbols).entry_list().is_prefix_of(@user_symbols.entry_list())
  }

pub fn write(graph: Graph, layout: Layout, plan: [Entry], logic: Str) -> Output {
  claim every id, symbol in result.user_symbols {
    symbols.is_identifier(symbol)
      and every other, other_symbol in result.user_symbols { other == id or other_symbol != symbol }
  }

  claim every entry in plan { has_symbol_for(result.user_symbols, layout, entry) }

  var writer = Writer { graph, layout }
  if plan.any(entry => entry is :step(:run(command)) and command.is_request()) {
    writer.text.add("(set-option :produce-models true)\n")
  }

  writer.text.add("(set-logic {logic})\n")
  for at, entry in plan {
    invariant identical(writer.layout, layout)
    invariant every done in plan[..at] { has_symbol_for(writer.user_symbols, layout, done) }

    match entry {
      :declaration(declaration) => writer.write_declaration(declaration)
      :step(step) => writer.write_step(step)
    }
  }

  Output { text: writer.text, user_symbols: writer.user_symbols }
}

// Whether whatever an entry declares has a symbol.
spec fn has_symbol_for(given: Map<Named, Text>, layout: Layout, entry: Entry) -> Bool {
  match entry {
    :declaration(:sort(name)) => given.has(:sort(name))
    :declaration(:function(id)) => given.has(:function(id))
    :step(:declare_variable(id)) =>
      Int(id) < layout.terms.size and given.has(:variable(layout.terms[id].node))
    :step(_) => true
  }
}

fn Writer.write_declaration(edit self, declaration: Declaration) {
  claim has_symbol_for(@user_symbols, @layout, :declaration(declaration))

  match declaration {
    :sort(name) => @text.add("(declare-sort {@symbol(:sort(name), name)} 0)\n")
    :function(id) => {
      symbol = @head_symbol(:function(id))
      arguments = @graph.functions[id].arguments.map(sort => @sort_text(sort)).join(" ")
      @text.add("(declare-fun {symbol} ({arguments}) {@sort_text(@graph.functions[id].result)})\n")
    }
  }
}

fn Writer.write_step(edit self, step: Step) {
  match step {
    :declare_variable(id) => {
      node = @layout.terms[id].node
      @text.add("(declare-fun {@variable_symbol(node)} () {@sort_text_of(node)})\n")
    }
    :define(id) => @write_definition(id)
    :leave_unnamed(id) => @shared_symbols.swap_remove(id)  // It may have had a name before a pop.
    :skip(_) => {}
    :run(command) => @write_command(command)
  }
}

fn Writer.write_definition(edit self, id: PlacedId) {
  placed = @layout.terms[id]
  parameters = if placed.form is :function(variables) { @sorted_variables(variables) } else { "" }
  @text.add("(define-fun {@name(id)} ({parameters}) {@sort_text_of(placed.node)}")

  var pending = List<Piece>()
  if placed.form is :function(_) {
    push_body(placed, edit pending)
  } else {
    pending.push(:in_full(id))
  }

  @write_pieces(pending)
  @text.add(")\n")
}

fn Writer.write_command(edit self, command: Command) {
  match command {
    :assert(id) => {
      @text.add("(assert")
      @write_pieces([:operand(@layout.root(id))])
      @text.add(")\n")
    }
    :push => @text.add("(push 1)\n")
    :pop => @text.add("(pop 1)\n")
    :check_sat => @text.add("(check-sat)\n")
    :get_model => @text.add("(get-model)\n")
    :get_value(ids) => {
      var pending: List<Piece> = [:close]
      for id in reverse ids { pending.push(:operand(@layout.root(id))) }
      pending.push(:list)

      @text.add("(get-value")
      @write_pieces(pending)
      @text.add(")\n")
    }
  }
}

// A piece of a command that's still to be written.
type Piece =
  | operand(PlacedId)  // The term's name, or the term in full if it has none.
  | in_full(PlacedId)
  | binding(PlacedId)  // A `let`, up to where its body starts.
  | annotation         // What holds a body and its patterns, up to where the body starts.
  | pattern            // The keyword before a pattern's list of terms.
  | head(Head)         // An application in a pattern, up to where its operands start.
  | list               // The start of a list of terms.
  | close

// Writes a stack of pieces from its top, with a space before each that doesn't end a list or come
// first in one. A term can be deeper than the call stack, so its parts go on this one.
fn Writer.write_pieces(edit self, take pending: List<Piece>) {
  var is_first_in_list = false
  while pending.pop() is some(piece) {
    if piece is not :close and not is_first_in_list { @text.push(' ') }
    is_first_in_list = piece is :list

    match piece {
      :operand(id) if @shared_symbols.get(id) is some(symbol) => @text.add(symbol)
      :operand(id) | :in_full(id) => @begin_term(@layout.terms[id], edit pending)
      :binding(id) => {
        @text.add("(let (({@name(id)}")
        pending.extend([:close, :close, :in_full(id)])
      }
      :annotation => @text.add("(!")
      :pattern => @text.add(":pattern")
      :head(head) => @text.add("({@head_symbol(head)}")
      :list => @text.push('(')
      :close => @text.push(')')
    }
  }
}

// Writes the start of a term, and pushes the rest.
fn Writer.begin_term(edit self, placed: Placed, edit pending: List<Piece>) {
  match placed.form {
    :plain => @begin_plain_term(placed, edit pending)
    :function(_) => panic("a function is only defined or called")
    :call => {
      @open(@shared_symbols[placed.operands[0]], edit pending)
      push_operands(placed.operands[1..], edit pending)
    }
  }
}

fn Writer.begin_plain_term(edit self, placed: Placed, edit pending: List<Piece>) {
  match @graph.nodes[placed.node].shape {
    :boolean(value) => @text.add("{value}")
    // SMT-LIB has no negative numerals.
    :integer(value) if value.negative => @text.add("(- {value.magnitude})")
    :integer(value) => @text.add("{value}")
    :variable(_) => @text.add(@variable_symbol(placed.node))
    :application(head, _) => {
      @open(@head_symbol(head), edit pending)
      push_operands(placed.operands, edit pending)
    }
    :quantified(kind, variables, _, patterns) => {
      @open("{kind.name} ({@sorted_variables(variables)})", edit pending)
      if patterns.is_empty() {
        push_body(placed, edit pending)
      } else {
        push_annotated_body(placed, patterns, edit pending)
      }
    }
  }
}

fn Writer.open(edit self, head: Str, edit pending: List<Piece>) {
  @text.add("({head}")
  pending.push(:close)
}

// This and the functions below push the last piece first.
fn push_operands(operands: [PlacedId], edit pending: List<Piece>) {
  for operand in reverse operands { pending.push(:operand(operand)) }
}

// Pushes the body of a quantifier or a function, inside its `let`s.
fn push_body(scope: Placed, edit pending: List<Piece>) {
  pending.grow_by(scope.lets.size, :close)
  pending.push(:operand(scope.operands[0]))
  for shared in scope.lets { pending.push(:binding(shared)) }
}

// The annotation has to be just inside the binder, so the `let`s go around the body alone.
fn push_annotated_body(quantifier: Placed, patterns: [Pattern], edit pending: List<Piece>) {
  pending.push(:close)
  push_patterns(patterns, quantifier.operands[1..], edit pending)
  push_body(quantifier, edit pending)
  pending.push(:annotation)
}

// `parts` has the copy of each of the patterns' parts.
fn push_patterns(patterns: [Pattern], parts: [PlacedId], edit pending: List<Piece>) {
  var parts_left = parts.size
  for pattern in reverse patterns {
    pending.push(:close)
    for token in reverse pattern.tokens {
      match token {
        :open(head) => pending.push(:head(head))
        :part(_) => {
          parts_left -= 1
          pending.push(:operand(parts[parts_left]))
        }
        :close => pending.push(:close)
      }
    }

    pending.extend([:list, :pattern])
  }
}

// Lists variables with their sorts, as in `(i_1 Int) (p_2 Bool)`.
fn Writer.sorted_variables(edit self, variables: [NodeId]) -> Text {
  variables.map(id => "({@variable_symbol(id)} {@sort_text_of(id)})").join(" ")
}

fn Writer.sort_text_of(edit self, id: NodeId) -> Text { @sort_text(@graph.nodes[id].sort) }

fn Writer.sort_text(edit self, sort: Sort) -> Text {
  match sort {
    :bool | :int => sort.text()
    :array(index, element) => "(Array {@sort_text(index)} {@sort_text(element)})"
    :declared(name) => @symbol(:sort(name), name)
  }
}

// Gives a shared term a new name, and returns it.
fn Writer.name(edit self, id: PlacedId) -> Text {
  @shared_count += 1
  symbol = symbols.for_shared_term(@shared_count)
  @shared_symbols[id] = symbol
  symbol
}

fn Writer.head_symbol(edit self, head: Head) -> Text {
  match head {
    :operator(operator) => operator.symbol
    :function(id) => @symbol(:function(id), @graph.functions[id].name)
  }
}

fn Writer.variable_symbol(edit self, id: NodeId) -> Text {
  :variable(name) = @graph.nodes[id].shape else panic("only a variable is declared or bound")
  @symbol(:variable(id), name)
}

// Each gets its symbol when it's first written, and keeps it to the end of the script.
fn Writer.symbol(edit self, named: Named, name: Str) -> Text {
  claim @user_symbols.get(named) == result

  number = @user_symbols.size + 1
  @user_symbols.get_or_insert_by(named, () => symbols.for_name(name, number))
}
