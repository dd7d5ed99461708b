// Builds typed formulas, and writes them as SMT-LIB scripts for a solver.

pub module

part smtlib/compound_terms, smtlib/handles, smtlib/rules

import big

import ./output/declarations { Entry }
import ./output/placement { Layout }
import ./output/schedule { Command }
import ./output/symbols
import ./output/writer
import ./terms/graph { FunctionId, Graph, NodeId, Pattern, Quantifier, Shape }
import ./terms/patterns { Checker, Flaw, is_legal, spells }
import ./terms/patterns/history { History }
import ./terms/sorts { Operator }

// A term's type: `:bool`, `:int`, `:array(index, element)`, or `:declared(name)` for a sort of your
// own, whose name may be any text.
pub type Sort = sorts.Sort

// A small handle for a term in a Builder. Equal terms have equal handles, and a handle stays valid
// whatever is pushed or popped.
pub type Term { id: NodeId, fingerprint: u64 }

pub Term is Equal

// A handle of the same kind for a declared function.
pub type Function { id: FunctionId, fingerprint: u64 }

pub Function is Equal

// Why a call was refused. A refused call has no effect on any later answer.
pub type Problem =
  | wrong_sorts(Text, List<Sort>)  // An operator or a function, and the sorts that it was given.
  | name_taken(Text, Sort)  // A variable's name, and the sort that it already has.
  | signature_taken(Text, List<Sort>, Sort)  // A function's name, and the signature that it has.
  | no_arguments(Text)
  | foreign_term
  | foreign_function
  | not_a_variable
  | bad_pattern(Size, PatternFlaw)  // A pattern's index in its list, and what's wrong with it.
  | no_checkpoint
  | model_without_check
  | value_without_check
  | no_terms
  | value_of_quantifier(Size)  // The index in its list of a term that holds a quantifier.

pub type PatternFlaw = Flaw

Problem is Shown {
  fn text(self) -> Text {
    match self {
      :wrong_sorts(name, given) => "`{name}` can't be applied to {list_sorts(given)}"
      :name_taken(name, sort) => "the variable `{name}` already has the sort {sort}"
      :signature_taken(name, arguments, sort) => {
        "the function `{name}` already takes {list_sorts(arguments)} to {sort}"
      }
      :no_arguments(name) => "the function `{name}` needs at least one argument"
      :foreign_term => "the term was made by another builder"
      :foreign_function => "the function was made by another builder"
      :not_a_variable => "a quantifier can only bind variables"
      :bad_pattern(index, flaw) => "the pattern at index {index} {flaw}"
      :no_checkpoint => "there's no checkpoint to pop"
      :model_without_check => "a model can only be asked for straight after a check"
      :value_without_check =>
        "values can only be asked for straight after a check, or a request for a model or values"
      :no_terms => "a request for values needs at least one term"
      :value_of_quantifier(index) =>
        "the term at index {index} holds a quantifier, so its value can't be asked for"
    }
  }
}

fn list_sorts(given: [Sort]) -> Text {
  if given.is_empty() { "nothing" } else { given.map(sort => sort.text()).join(", ") }
}

// The name of an SMT-LIB logic, such as "QF_LIA".
pub type Logic = Text where is_logic_name(it)

pub fn is_logic_name(name: Str) -> Bool {
  name.size > 0
    and name[0].is_letter()
    and name.bytes.all(c => c.is_letter() or c.is_digit() or c == '_')
}

// The maps have an entry for each variable, sort and function of yours that the text mentions,
// under its symbol there. A sort's entry is its name.
pub data Script {
  text: Text,
  variables: Map<Text, Variable>,
  sorts: Map<Text, Text> = Map(),
  functions: Map<Text, DeclaredFunction> = Map(),
}

pub data Variable { name: Text, sort: Sort, term: Term }
pub data DeclaredFunction { name: Text, arguments: List<Sort>, result: Sort, function: Function }

// Holds the terms that have been built, and the commands of a script. `depth` counts the
// checkpoints that have been pushed and not yet popped.
pub type Builder {
  graph: Graph,
  history: History = History(),
  commands: List<Command> = [],
  pub readonly depth: Size = 0,
}
  claim @history.suits(@graph)
  claim @depth == schedule.depth_after(@commands)
  claim every end in 0..=@commands.size { schedule.depth_after(@commands[..end]) >= 0 }
  claim every command in @commands {
    if command is :assert(id) {
      Int(id) < @graph.nodes.size and @graph.nodes[id].sort is :bool
    }
  }
  claim schedule.asks_in_time(@commands)
  claim every pub method except [forall, exists] {
    if fails { identical(self, old self) }
  }
  claim every pub method {
    if fails { @differs_only_in_history(old self) }
  }
  // No call changes or removes an earlier term, function or command.
  claim every pub method {
    (old @graph.nodes).is_prefix_of(@graph.nodes)
      and (old @graph.functions).is_prefix_of(@graph.functions)
      and (old @commands).is_prefix_of(@commands)
  }
  claim every pub method except [assert, push, pop, check_sat, get_model, get_value] {
    @commands == old @commands
  }

pub fn Builder.new() -> Builder { Builder { graph: Graph.new() } }

// Returns the variable with this name, which may be any text, and makes it if it's new.
pub fn Builder.variable(edit self, name: Str, sort: Sort) -> Term fails Problem {
  claim fails
    == any node in old @graph.nodes { node.shape == :variable(name) and node.sort != sort }
  claim if succeeds {
    @stands_for(result, :variable(name)) and @has_sort(result, sort)
  }

  shape = Shape.variable(name)
  if @graph.find(shape) is some(id) and @graph.nodes[id].sort != sort {
    fail Problem.name_taken(name, @graph.nodes[id].sort)
  }

  @intern(shape, sort)
}

// Returns the function with this name, which may be any text, and makes it if it's new. It takes
// one or more arguments, and its result has the last sort.
pub fn Builder.function(edit self, name: Str, arguments: [Sort], sort: Sort) -> Function
    fails Problem {
  claim fails
    == (arguments.size == 0 or any taken in old @graph.functions {
      taken.name == name and (taken.arguments != arguments or taken.result != sort)
    })

  claim if succeeds { @is_function(result, name, arguments, sort) }

  if arguments.is_empty() { fail Problem.no_arguments(name) }
  id = @graph.find_function(name) else @graph.add_function(name, arguments, sort)
  found = @graph.functions[id]
  if found.arguments != arguments or found.result != sort {
    fail Problem.signature_taken(name, found.arguments, found.result)
  }

  @function_at(id)
}

pub fn Builder.apply(edit self, function: Function, arguments: [Term]) -> Term fails Problem {
  spec before = old self
  spec are_ours = before.has_function(function) and every term in arguments { before.has(term) }

  claim succeeds
    == (are_ours and before.sorts_of(arguments) == before.graph.functions[function.id].arguments)
  claim if succeeds {
    @has_sort(result, @graph.functions[function.id].result)
      and @graph.nodes[result.id].shape is :application(:function(applied), ids)
      and applied == function.id
      and ids == arguments.map(argument => argument.id)
  }

  if not @has_function(function) { fail Problem.foreign_function }
  ids = arguments.map(term => @id_of(term))
  given = @sorts_of(arguments)
  declared = @graph.functions[function.id]
  if given != declared.arguments { fail Problem.wrong_sorts(declared.name, given) }

  @intern(:application(:function(function.id), ids), declared.result)
}

pub fn Builder.bool(edit self, value: Bool) -> Term {
  claim @stands_for(result, :boolean(value))

  @intern(:boolean(value), :bool)
}

pub fn Builder.int(edit self, value: Int) -> Term {
  claim @is_integer(result, value)

  @big_int(big.Integer.from_int(value))
}

pub fn Builder.big_int(edit self, value: big.Integer) -> Term {
  claim @stands_for(result, :integer(value))

  @intern(:integer(value), :int)
}

pub fn Builder.sort_of(self, term: Term) -> Sort fails Problem { @graph.nodes[@id_of(term)].sort }

// Logic. The `and` of no terms is true, and the `or` of none is false.
pub fn Builder.not(edit self, a: Term) -> Term fails Problem { @operate(:negation, [a]) }
pub fn Builder.and(edit self, terms: [Term]) -> Term fails Problem { @operate(:conjunction, terms) }
pub fn Builder.or(edit self, terms: [Term]) -> Term fails Problem { @operate(:disjunction, terms) }
pub fn Builder.xor(edit self, a: Term, b: Term) -> Term fails Problem { @operate(:xor, [a, b]) }

pub fn Builder.implies(edit self, a: Term, b: Term) -> Term fails Problem {
  @operate(:implies, [a, b])
}

// These compare terms of any one sort. Fewer than two terms are always distinct.
pub fn Builder.equal(edit self, a: Term, b: Term) -> Term fails Problem { @operate(:equal, [a, b]) }

pub fn Builder.distinct(edit self, terms: [Term]) -> Term fails Problem {
  @operate(:distinct, terms)
}

// If-then-else, for two terms of any one sort.
pub fn Builder.ite(edit self, condition: Term, if_true: Term, if_false: Term) -> Term
    fails Problem {
  @operate(:ite, [condition, if_true, if_false])
}

// Arithmetic. The sum of no terms is 0, and their product is 1.
pub fn Builder.add(edit self, terms: [Term]) -> Term fails Problem { @operate(:add, terms) }

pub fn Builder.multiply(edit self, terms: [Term]) -> Term fails Problem {
  @operate(:multiply, terms)
}

pub fn Builder.subtract(edit self, a: Term, b: Term) -> Term fails Problem {
  @operate(:subtract, [a, b])
}

pub fn Builder.negate(edit self, a: Term) -> Term fails Problem { @operate(:negate, [a]) }
pub fn Builder.abs(edit self, a: Term) -> Term fails Problem { @operate(:abs, [a]) }

// SMT-LIB's division is Euclidean, so unlike Stet's it never leaves a negative remainder.
pub fn Builder.div(edit self, a: Term, b: Term) -> Term fails Problem { @operate(:div, [a, b]) }
pub fn Builder.mod(edit self, a: Term, b: Term) -> Term fails Problem { @operate(:mod, [a, b]) }

// a < b, a <= b, a > b and a >= b, for integers.
pub fn Builder.less(edit self, a: Term, b: Term) -> Term fails Problem { @operate(:less, [a, b]) }

pub fn Builder.at_most(edit self, a: Term, b: Term) -> Term fails Problem {
  @operate(:at_most, [a, b])
}

pub fn Builder.greater(edit self, a: Term, b: Term) -> Term fails Problem {
  @operate(:greater, [a, b])
}

pub fn Builder.at_least(edit self, a: Term, b: Term) -> Term fails Problem {
  @operate(:at_least, [a, b])
}

// The element of an array at an index.
pub fn Builder.select(edit self, array: Term, index: Term) -> Term fails Problem {
  @operate(:select, [array, index])
}

// An array that's like the given one, except that it has `value` at `index`.
pub fn Builder.store(edit self, array: Term, index: Term, value: Term) -> Term fails Problem {
  @operate(:store, [array, index, value])
}

// A quantifier binds its variables inside its body only. The same variables may also be bound by
// other quantifiers, even nested ones, and may be used outside any, where they're declared.
//
// A pattern is a list of terms that together mention every one of the variables. Each has to apply
// a declared function or read an array, mention one of the variables, and hold no quantifier.
// Written in full, it may have at most 1,000 applications that mention the variables.
pub fn Builder.forall(edit self, variables: [Term], body: Term, patterns: [List<Term>] = []) -> Term
    fails Problem {
  claim succeeds == (old self).can_quantify(variables, body, patterns)
  claim if succeeds { @is_quantifier(result, :forall, variables, body) }
  claim if succeeds { @has_patterns(result, old @graph, variables, patterns) }

  @quantify(:forall, variables, body, patterns)
}

pub fn Builder.exists(edit self, variables: [Term], body: Term, patterns: [List<Term>] = []) -> Term
    fails Problem {
  claim succeeds == (old self).can_quantify(variables, body, patterns)
  claim if succeeds { @is_quantifier(result, :exists, variables, body) }
  claim if succeeds { @has_patterns(result, old @graph, variables, patterns) }

  @quantify(:exists, variables, body, patterns)
}

// Tells the solver that a Boolean term holds.
pub fn Builder.assert(edit self, formula: Term) fails Problem {
  claim succeeds == (old self).has_sort(formula, :bool)
  claim if succeeds { @commands == old @commands + [:assert(formula.id)] }

  sort = @sort_of(formula)
  if sort is not :bool { fail Problem.wrong_sorts("assert", [sort]) }
  @commands.push(:assert(formula.id))
}

// Sets a checkpoint.
pub fn Builder.push(edit self) {
  claim @depth == old @depth + 1
  claim @commands == old @commands + [:push]

  @commands.push(:push)
  @depth += 1
}

// Takes back the assertions since the latest checkpoint, and removes it. Every term can still be
// used afterward.
pub fn Builder.pop(edit self) fails Problem {
  claim if old @depth == 0 { fails } else { succeeds and @depth == old @depth - 1 }
  claim if succeeds { @commands == old @commands + [:pop] }

  if @depth == 0 { fail Problem.no_checkpoint }
  @commands.push(:pop)
  @depth -= 1
}

// Asks the solver whether the assertions that are in force can all hold.
pub fn Builder.check_sat(edit self) {
  claim @commands == old @commands + [:check_sat]

  @commands.push(:check_sat)
}

// Asks the solver for all the values that it found. This has to come straight after `check_sat`,
// `get_model` or `get_value`, since any other command makes the solver discard them.
pub fn Builder.get_model(edit self) fails Problem {
  claim succeeds == ((old @commands).last() is some(:check_sat | :get_model | :get_value(_)))
  claim if succeeds { @commands == old @commands + [:get_model] }

  if not @has_model() { fail Problem.model_without_check }
  @commands.push(:get_model)
}

// Asks the solver for the values of one or more terms, which it gives in this order. They may have
// any sorts, and needn't be in any assertion, but can't hold a quantifier. This is allowed just
// where `get_model` is.
pub fn Builder.get_value(edit self, terms: [Term]) fails Problem {
  spec before = old self

  claim succeeds
    == (before.commands.last() is some(:check_sat | :get_model | :get_value(_))
      and terms.size > 0
      and every term in terms {
        before.has(term) and not before.graph.has_quantifier(term.id)
      })

  claim if succeeds {
    @commands == old @commands + [:get_value(terms.map(term => term.id))]
  }

  if not @has_model() { fail Problem.value_without_check }
  if terms.is_empty() { fail Problem.no_terms }
  ids = terms.map(term => @id_of(term))
  if ids.find_where(id => @graph.holds_quantifier(id)) is some(index) {
    fail Problem.value_of_quantifier(index)
  }

  @commands.push(:get_value(ids))
}

// Whether the solver still has what a check found.
fn Builder.has_model(self) -> Bool {
  @commands.last() is some(last) and (last is :check_sat or last.is_request())
}

// Writes the commands so far as a whole script. It's left to the solver to check that the formulas
// are within the logic. A later script needn't begin with this one, and may use its symbols for
// other things.
pub fn Builder.script(self, logic: Logic = "ALL") -> Script {
  // The writer is given a plan of these commands that keeps the rules of sharing and scope. That
  // its text follows the plan is only tested.
  claim before writer.write(terms, layout, plan, _) {
    identical(terms, @graph) and @is_good_plan(layout, plan)
  }

  // The maps have just the symbols that the writer gave out, and each leads back to what got it.
  claim any writer.write(_, _, _, _) returned output {
    result.text == output.text and every named: writer.Named {
      every symbol: Text {
        result.leads_to(symbol, named) == (output.user_symbols.get(named) == symbol)
      }
    }
  }

  claim @is_described_by(result)

  layout = placement.place(@graph, @commands.flat_map(command => command.terms()))
  plan = declarations.plan(@graph, layout, schedule.steps(@graph, layout, @commands))
  output = writer.write(@graph, layout, plan, logic)
  var script = Script { text: "", variables: Map() }
  for named, symbol in output.user_symbols {
    invariant @is_described_by(script)
    invariant every done: writer.Named {
      every given: Text {
        script.leads_to(given, done)
          == (output.user_symbols.get(done) == given and not _rest.has(done))
      }
    }

    match named {
      :variable(id) => script.variables[symbol] = @variable_at(id)
      :sort(name) => script.sorts[symbol] = name
      :function(id) => script.functions[symbol] = @declared_function_at(id)
    }
  }

  script.text = output.text
  script
}
