// Reads a script back by SMT-LIB's rules of scope and sorts, and expands every name, so that a test
// can compare what a solver would see with what was built. It calls none of the package's code.
//
// It's stricter than a solver, since it also rejects a script that breaks the package's own rules.

import scan
import smtlib { Script, Sort, Variable }

pub type Flaw =
  | malformed(Text)
  | out_of_order(Text)
  | not_in_scope(Text)
  | already_in_scope(Text)
  | wrong_sort(Text)
  | wrong_in_map(Text)
  | captured(Text)  // A name is used where one of its variables has a different binder.
  | written_twice(Text)
  | not_needed(Text)

type Expression = atom(Text) | list(List<Expression>)

Expression is Shown {
  fn text(self) -> Text {
    match self {
      :atom(word) => word
      :list(items) => "({items.map(item => item.text()).join(" ")})"
    }
  }
}

fn Expression.is_integer(self) -> Bool {
  self is :atom(word) | :list([:atom("-"), :atom(word)]) and word.bytes.all(c => c.is_digit())
}

const word_bytes = ascii_set_where(c => c.is_letter() or c.is_digit() or "$*_-+=<>:!".has(c))

fn parse(edit input: scan.Scanner) -> Expression {
  if input.eat_token("(") {
    var items = List<Expression>()
    while not input.eat_token(")") { items.push(parse(edit input)) }
    return :list(items)
  }

  word = input.eat_word(word_bytes)
  if word.is_empty() { fail Flaw.malformed("at byte {input.offset()}") }
  :atom(word)
}

// A term in full, with the user's names, and the entry that each of its free variables refers to.
data Meaning { text: Text, sort: Expression, binders: Map<Text, Size> = Map() }

// Something that has a symbol, and how many more uses it takes to justify that.
data Entry { symbol: Text, meaning: Meaning, parameters: List<Text> = [], uses_owed: Int }

// A pop restores all of this.
data Level { visible: Map<Text, Size> = Map(), written: Set<(Text, List<Size>)> = Set() }

// A solver takes options before its logic is set, and has a model only straight after a check.
type Mode = starting | asserting | checked

type Reader {
  script: Script,
  entries: List<Entry> = [],
  level: Level = Level {},
  outer_levels: List<Level> = [],
  mode: Mode = :starting,
  produces_models: Bool = false,
  declarations: Set<Size> = Set(),  // The entries that `declare-fun` and `declare-sort` made.
  // For each function's text and parameter, whether any call has passed it a bound variable. This
  // outlasts a pop, after which the same function may have another name.
  is_parameter_needed: Map<(Text, Text), Bool> = Map(),
}

// Returns the script's assertions, pushes, pops, checks and requests, in order.
pub fn read_back(script: Script) -> List<Text> {
  var reader = Reader { script }, commands = List<Text>()
  var input = scan.new(script.text)
  while input.skip_to_token() is not none {
    if reader.run(parse(edit input)) is some(command) { commands.push(command) }
  }

  for entry in reader.entries {
    if entry.uses_owed > 0 { fail Flaw.not_needed(entry.symbol) }
  }

  // A needless parameter stops a function from sharing the terms that mention it.
  for (_, parameter), is_needed in reader.is_parameter_needed {
    if not is_needed { fail Flaw.not_needed(parameter) }
  }

  mapped = script.variables.keys() + script.sorts.keys() + script.functions.keys()
  for symbol in mapped {
    is_in_text = reader.entries.any(entry => entry.symbol == symbol)
    if not is_in_text or mapped.count(other => other == symbol) > 1 {
      fail Flaw.wrong_in_map(symbol)
    }
  }

  commands
}

fn Reader.run(edit self, command: Expression) -> Text? {
  :list([:atom(name), ..]) = command else fail Flaw.malformed("{command}")
  if @mode is :checked and name is not "get-model" | "get-value" {
    @check_declarations_were_needed()
  }

  @mode = @mode_after(name) else fail Flaw.out_of_order(name)

  match command {
    :list([:atom("assert"), term]) => {
      meaning = @meaning_of(term)
      if meaning.sort != :atom("Bool") { fail Flaw.wrong_sort(name) }
      @check_declarations_were_needed()
      return meaning.text
    }
    :list([:atom("check-sat" | "get-model")]) => return name
    :list([:atom("get-value"), :list(terms)]) if not terms.is_empty() => {
      asked = terms.map(term => @meaning_of(term).text).join(" ")
      if has_quantifier(asked) { fail Flaw.malformed("{command}") }
      return "get-value ({asked})"
    }
    :list([:atom("push"), :atom("1")]) => {
      @outer_levels.push(@level)
      return "push"
    }
    :list([:atom("pop"), :atom("1")]) => {
      @level = @outer_levels.pop() else fail Flaw.malformed("{command}")
      return "pop"
    }
    :list([:atom("set-option"), :atom(":produce-models"), :atom("true")]) => @produces_models = true
    :list([:atom("set-logic"), :atom(_)]) => {}
    :list([:atom("declare-sort"), :atom(symbol), :atom("0")]) => {
      @begin_declaration(symbol)
      text = @script.sorts.get(symbol) else fail Flaw.wrong_in_map(symbol)
      @add(Entry { symbol, meaning: Meaning { text, sort: :atom("a sort") }, uses_owed: 1 })
    }
    :list([:atom("declare-fun"), :atom(symbol), :list([]), sort]) => {
      @begin_declaration(symbol)
      @add_variable(symbol, sort, uses_owed: 1)
    }
    :list([:atom("declare-fun"), :atom(symbol), :list(arguments), sort]) => {
      @begin_declaration(symbol)
      @add_function(symbol, arguments, sort)
    }
    :list([:atom("define-fun"), :atom(symbol), :list(sorted_variables), sort, body]) => {
      _ = @read_sort(sort)
      (parameters, meaning) = @meaning_under(sorted_variables, body)
      if meaning.sort != sort { fail Flaw.wrong_sort(symbol) }
      @add_name(symbol, parameters, meaning)
    }
    else => fail Flaw.malformed("{command}")
  }

  none
}

pub fn has_quantifier(term: Str) -> Bool { term.contains("(forall") or term.contains("(exists") }

fn Reader.mode_after(self, command: Str) -> Mode? {
  match (command, @mode) {
    ("set-option", :starting) => :starting
    ("set-logic", :starting) => :asserting
    ("get-model" | "get-value", :checked) if @produces_models => :checked
    ("set-option" | "set-logic" | "get-model" | "get-value", _) | (_, :starting) => none
    ("check-sat", _) => :checked
    else => :asserting
  }
}

fn Reader.begin_declaration(edit self, symbol: Str) {
  if @level.visible.has(symbol) { fail Flaw.already_in_scope(symbol) }
  @declarations.add(@entries.size)
}

// A declaration comes with the first assertion that needs it, or with the check before the first
// request that does, and no sooner.
fn Reader.check_declarations_were_needed(self) {
  for at in @declarations {
    if @entries[at].uses_owed > 0 { fail Flaw.not_needed(@entries[at].symbol) }
  }
}

fn Reader.use(edit self, symbol: Str) -> Entry {
  at = @level.visible.get(symbol) else fail Flaw.not_in_scope(symbol)
  @entries[at].uses_owed -= 1
  @entries[at]
}

fn Reader.read_sort(edit self, sort: Expression) -> Sort {
  match sort {
    :atom("Bool") => :bool
    :atom("Int") => :int
    :atom(symbol) if @script.sorts.has(symbol) => :declared(@use(symbol).meaning.text)
    :list([:atom("Array"), index, element]) => :array(@read_sort(index), @read_sort(element))
    else => fail Flaw.malformed("{sort}")
  }
}

fn Reader.add_variable(edit self, symbol: Str, sort: Expression, uses_owed: Int = 0) {
  variable = @script.variables.get(symbol) else fail Flaw.wrong_in_map(symbol)
  if variable.sort != @read_sort(sort) { fail Flaw.wrong_sort(symbol) }
  var meaning = Meaning { text: variable.name, sort }
  meaning.binders[symbol] = @entries.size
  @add(Entry { symbol, meaning, uses_owed })
}

// A function's entry has its whole signature as its sort, with the result last.
fn Reader.add_function(edit self, symbol: Str, arguments: [Expression], sort: Expression) {
  function = @script.functions.get(symbol) else fail Flaw.wrong_in_map(symbol)
  signature = arguments + [sort]
  if signature.map(each => @read_sort(each)) != function.arguments + [function.result] {
    fail Flaw.wrong_sort(symbol)
  }

  @add(Entry {
    symbol,
    meaning: Meaning { text: function.name, sort: :list(signature) },
    uses_owed: 1,
  })
}

// A plain name has to be used twice. A function's other calls may be beyond a pop.
fn Reader.add_name(edit self, symbol: Str, parameters: [Text], meaning: Meaning) {
  if @level.visible.has(symbol) { fail Flaw.already_in_scope(symbol) }
  @add(Entry { symbol, meaning, parameters, uses_owed: if parameters.is_empty() { 2 } else { 1 } })
}

fn Reader.add(edit self, take entry: Entry) {
  @level.visible[entry.symbol] = @entries.size
  @entries.push(entry)
}

fn Reader.meaning_of(edit self, term: Expression) -> Meaning {
  match term {
    :atom("true" | "false") => Meaning { text: "{term}", sort: :atom("Bool") }
    _ if term.is_integer() => Meaning { text: "{term}", sort: :atom("Int") }
    :atom(symbol) => @look_up(symbol, [])
    :list([:atom("let"), :list([:list([:atom(symbol), value])]), body]) => {
      @add_name(symbol, [], @meaning_of(value))
      meaning = @meaning_of(body)
      @level.visible.swap_remove(symbol)
      meaning
    }
    :list([:atom(head), :list(sorted_variables), body]) if head is "forall" | "exists" => {
      (bound, meaning) = match body {
        :list(items) if items is [:atom("!"), inner, _, ..] => {
          @meaning_under(sorted_variables, inner, items[2..])
        }
        else => @meaning_under(sorted_variables, body)
      }

      if bound.is_empty() { fail Flaw.malformed("{term}") }
      if meaning.sort != :atom("Bool") { fail Flaw.wrong_sort(head) }
      names = bound.map(symbol => @script.variables[symbol].name).join(" ")
      @note_written(Meaning { ..meaning, text: "({head} ({names}) {meaning.text})" })
    }
    :list(items) if items is [:atom(head), _, ..] => {
      @note_written(
        if @level.visible.has(head) and not @script.functions.has(head) {
          @look_up(head, items[1..])
        } else {
          @application(head, items[1..].map(argument => @meaning_of(argument)))
        }
      )
    }
    else => fail Flaw.malformed("{term}")
  }
}

// Reads the body of a quantifier or a definition, and returns the symbols that it binds too.
fn Reader.meaning_under(
  edit self,
  sorted_variables: [Expression],
  body: Expression,
  attributes: [Expression] = [],
) -> (List<Text>, Meaning) {
  outside = copy @level.visible
  var bound = List<Text>()
  for variable in sorted_variables {
    :list([:atom(symbol), sort]) = variable else fail Flaw.malformed("{variable}")
    if bound.has(symbol) { fail Flaw.already_in_scope(symbol) }
    @add_variable(symbol, sort)
    bound.push(symbol)
  }

  var meaning = @meaning_of(body)
  for attribute in attributes.chunks(2) {
    [:atom(":pattern"), :list(terms)] = attribute else fail Flaw.malformed("{attribute}")
    pattern = terms.map(term => @meaning_in_pattern(bound, term))
    meaning.text.add(" :pattern ({pattern.map(term => term.text).join(" ")})")
    for term in pattern { meaning.depend_on(term) }
  }

  meaning.binders.retain((symbol, _) => not bound.has(symbol))
  @level.visible = outside
  (bound, meaning)
}

// A compound part that mentions the bound variables can't be named, and may be written any number
// of times. A `let` or a quantifier fails here as an application would that's malformed.
fn Reader.meaning_in_pattern(edit self, bound: [Text], term: Expression) -> Meaning {
  if term is :list(items) and items is [:atom(head), _, ..] and not term.is_integer() {
    meaning = @application(head, items[1..].map(operand => @meaning_in_pattern(bound, operand)))
    return if meaning.mentions(bound) { meaning } else { @note_written(meaning) }
  }

  meaning = @meaning_of(term)
  if meaning.mentions(bound) and not bound.has("{term}") { fail Flaw.malformed("{term}") }
  meaning
}

// A name can be replaced by its text as long as its variables mean here what they meant where it
// was defined, and its arguments are its own parameters.
fn Reader.look_up(edit self, symbol: Str, arguments: [Expression]) -> Meaning {
  entry = @use(symbol)
  if entry.meaning.binders.any((variable, binder) => @level.visible.get(variable) != binder) {
    fail Flaw.captured(symbol)
  }

  if arguments.map(argument => argument.text()) != entry.parameters { fail Flaw.malformed(symbol) }
  var meaning = entry.meaning
  for argument in arguments { meaning.depend_on(@meaning_of(argument)) }
  for parameter in entry.parameters {
    edit is_needed = @is_parameter_needed.get_or_insert((meaning.text, parameter), false)
    if not @declarations.has(@level.visible[parameter]) { is_needed = true }
  }

  meaning
}

fn Reader.application(edit self, head: Str, operands: [Meaning]) -> Meaning {
  given = operands.map(operand => operand.sort)
  (name, sort) = if @script.functions.has(head) {
    @use_function(head, given)
  } else {
    (copy head, result_sort(head, given) else fail Flaw.wrong_sort(head))
  }

  var meaning = Meaning { text: "({name} {operands.map(each => each.text).join(" ")})", sort }
  for operand in operands { meaning.depend_on(operand) }
  meaning
}

// Returns the user's name for a declared function, and the sort of its result.
fn Reader.use_function(edit self, symbol: Str, given: [Expression]) -> (Text, Expression) {
  function = @use(symbol).meaning
  :list(signature) = function.sort else fail Flaw.malformed(symbol)
  if signature[..signature.size - 1] != given { fail Flaw.wrong_sort(symbol) }
  (function.text, signature[given.size])
}

// The signatures of the theories Core, Ints and ArraysEx.
fn result_sort(head: Str, operands: [Expression]) -> Expression? {
  (bool, int) = (Expression.atom("Bool"), Expression.atom("Int"))
  first = operands[0]
  are_several_alike = operands.size >= 2 and operands.all(sort => sort == first)
  match head {
    "not" if operands == [bool] => bool
    "and" | "or" | "xor" | "=>" if are_several_alike and first == bool => bool
    "=" | "distinct" if are_several_alike => bool
    "<" | "<=" | ">" | ">=" if are_several_alike and first == int => bool
    "-" | "abs" if operands == [int] => int
    "+" | "-" | "*" | "div" if are_several_alike and first == int => int
    "mod" if operands == [int, int] => int
    "ite" if operands is [_, branch, _] and operands == [bool, branch, branch] => branch
    "select" if first is :list([_, index, element]) and operands[1..] == [index] => element
    "store" if first is :list([_, index, element]) and operands[1..] == [index, element] => first
    else => none
  }
}

fn Meaning.mentions(self, variables: [Text]) -> Bool {
  variables.any(symbol => @binders.has(symbol))
}

fn Meaning.depend_on(edit self, part: Meaning) {
  for variable, binder in part.binders { @binders[variable] = binder }
}

// Two terms are the same term in the same scope if their text and their binders are the same.
fn Reader.note_written(edit self, take meaning: Meaning) -> Meaning {
  is_new = @level.written.put((meaning.text, meaning.binders.values().sorted()))
  if not is_new { fail Flaw.written_twice(meaning.text) }
  meaning
}

fn read_with_x(text: Str) -> List<Text> {
  var smt = smtlib.Builder(), script = Script { text: "(set-logic ALL) {text}", variables: Map() }
  script.variables["x"] = Variable {
    name: "user's",
    sort: :bool,
    term: smt.variable("user's", :bool),
  }

  read_back(script)
}

const declare_x = "(declare-fun x () Bool)"

test "the reader expands names" {
  expect read_with_x("{declare_x} (assert (let ((a (not x))) (or a a)))")
    == ["(or (not user's) (not user's))"]
}

test "the reader rejects each kind of bad script" {
  expect read_with_x("(assert (not true)") fails :malformed(_)
  expect read_with_x("(push 1) {declare_x} (pop 1) (assert x)") fails :not_in_scope("x")
  expect read_with_x("{declare_x} {declare_x}") fails :already_in_scope("x")
  expect read_with_x("(define-fun a () Int true)") fails :wrong_sort("a")
  expect read_with_x("(declare-fun y () Bool)") fails :wrong_in_map("y")
  expect read_with_x("{declare_x} (assert (or (not x) (not x)))") fails :written_twice(_)
  expect read_with_x("{declare_x} (assert (let ((a (not x))) a))") fails :not_needed("a")

  lifted = "(let ((a (not x))) (forall ((x Bool)) (or a a)))"
  expect read_with_x("(assert {lifted})") fails :not_in_scope("x")
  expect read_with_x("{declare_x} (assert {lifted})") fails :captured("a")
}

test "the reader wants a pattern on a quantifier, and outside its lets" {
  body = "(let ((a (not x))) (or a a))"
  expect read_with_x("(assert (forall ((x Bool)) (! {body} :pattern ((not x)))))")
    == ["(forall (user's) (or (not user's) (not user's)) :pattern ((not user's)))"]

  bad = each(
    "(! {body} :pattern (a))",
    "(! x :pattern ({body}))",
    "(let ((a (not x))) (! (or a a) :pattern ((not x))))",
    "(! (not true) :pattern ((or x (not true))))",
  )
  expect read_with_x("(assert (forall ((x Bool)) {bad}))") fails _
}

test "the reader rejects a parameter that's only ever given a declared variable" {
  start = "{declare_x} (define-fun f ((x Bool)) Bool (not x)) (assert (f x))"
  expect read_with_x(start) fails :not_needed("x")
  expect read_with_x("{start} (assert (forall ((x Bool)) (f x)))") succeeds
}

test "the reader rejects operands of the wrong sort or number" {
  formula = each(
    "1",
    "(not 1)",
    "(and true)",
    "(or true 1)",
    "(= true 1)",
    "(< true false)",
    "(= (+ 1) 1)",
    "(= (mod 1 2 3) 1)",
    "(ite 1 true true)",
    "(ite true true 1)",
    "(select 1 1)",
    "(forall ((x Bool)) 1)",
  )
  expect read_with_x("(assert {formula})") fails :wrong_sort(_)
}

fn read_commands(text: Str) -> List<Text> { read_back(Script { text, variables: Map() }) }

test "the reader rejects commands that a solver isn't ready for" {
  (models, logic) = ("(set-option :produce-models true)", "(set-logic ALL)")
  expect read_commands("{models} {logic} (check-sat) (get-model)") == ["check-sat", "get-model"]
  expect read_commands("(check-sat)") fails :out_of_order("check-sat")
  expect read_commands("{logic} {models}") fails :out_of_order("set-option")
  expect read_commands("{logic} (check-sat) (get-model)") fails :out_of_order("get-model")
  expect read_commands("{models} {logic} (check-sat) (push 1) (get-model)") fails :out_of_order(_)
}

test "the reader wants a request for values to be legal, and to come while there's a model" {
  start = "(set-option :produce-models true) (set-logic ALL) (check-sat)"
  expect read_commands("{start} (get-value (1 true)) (get-model)")
    == ["check-sat", "get-value (1 true)", "get-model"]
  expect read_commands("(set-logic ALL) (check-sat) (get-value (1))") fails :out_of_order(_)
  expect read_commands(
    "{start} (define-fun a () Int (- 1 2)) (get-value (a a))"
  ) fails :out_of_order("get-value")
  expect read_commands("{start} (get-value (x))") fails :not_in_scope("x")
  expect read_commands("{start} (get-value ())") fails :malformed(_)
  expect read_with_x("{declare_x} (check-sat) (assert x)") fails :not_needed("x")
}

fn read_with_sort(text: Str) -> List<Text> {
  var smt = smtlib.Builder(), script = Script { text: "(set-logic ALL) {text}", variables: Map() }
  sort = Sort.declared("Ref")
  script.sorts["S"] = "Ref"
  script.variables["x"] = Variable { name: "r", sort, term: smt.variable("r", sort) }
  read_back(script)
}

test "the reader wants a sort declared just when it's needed" {
  (declare, use) = ("(declare-sort S 0)", "(assert (forall ((x S)) true))")
  expect read_with_sort("{declare} {use}") == ["(forall (r) true)"]
  expect read_with_sort("(push 1) {declare} (pop 1) {use}") fails :not_in_scope("S")
  expect read_with_sort("{declare} {declare} {use}") fails :already_in_scope("S")
  expect read_with_sort("{declare} (assert true) {use}") fails :not_needed("S")
  expect read_with_sort("(assert (forall ((x Int)) true))") fails :wrong_sort("x")
}
