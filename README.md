# smtlib
This Stet package writes formulas as SMT-LIB 2.6 scripts, which is the text that solvers such as Z3 and cvc5 read. It's for programs that hand questions to a solver, as verifiers and planners do.

You build Boolean, integer and array formulas by calling methods. The package checks their types, names the parts that repeat so that they aren't written out again, and puts each declaration where the solver needs it. Running the solver and reading its answers are up to you.

## Your first script
Make a project with `stet new first tool empty`. In that folder, run `stet add DIR local/smtlib`, where DIR is this package's folder. Then save this as src/main.stet, and run it with `stet run src/main.stet`. It asks whether 2x² can be less than x, and then whether x² can be 49.

```stet
import local/smtlib { Builder }

fn main() {
  var smt = Builder()
  x = smt.variable("x", :int)
  square = smt.multiply([x, x])

  smt.push()
  smt.assert(smt.less(smt.add([square, square]), x))
  smt.check_sat()
  smt.pop()

  smt.assert(smt.equal(square, smt.int(49)))
  smt.check_sat()

  script = smt.script()
  Console.print(script.text)
  for symbol, variable in script.variables { Console.print("; {symbol} is {variable.name}") }
}
```
```smt2
(set-logic ALL)
(push 1)
(declare-fun x_1 () Int)
(define-fun $1 () Int (* x_1 x_1))
(assert (< (+ $1 $1) x_1))
(check-sat)
(pop 1)
(declare-fun x_1 () Int)
(assert (= (* x_1 x_1) 49))
(check-sat)

; x_1 is x
```

The program has three steps, as most will.

1. **It builds terms.** A *term* is a variable, a literal, or an operation on other terms, and SMT-LIB calls its type a *sort*. A `Builder` stores each term once, and gives you a small handle that you can use as often as you like. The solver needs `x` to be declared, and the package does that for you. `square` is used twice in the first question, so it's given the name `$1`.
2. **It gives commands.** `assert` says that a Boolean term holds, and `check_sat` asks whether all the assertions can hold at once. `push` sets a *checkpoint*, and `pop` takes back everything since then. The solver forgets declarations at a pop too, so `x` is declared again. Your handles stay usable.
3. **It takes the script.** `script()` returns the text to give to the solver. Your names may be any text, so each is written as a legal *symbol*, such as `x_1`. The script has maps that lead from the symbols in the solver's answers back to your names.

A call that makes no sense, such as adding a Boolean to an integer, is *refused*, and fails with a message that says why.

demo/main.stet is a longer example, which asks two questions about a transfer between bank accounts.

## A Builder's calls
| For | Calls |
|-|-|
| Variables | `variable(name, sort)`, where a sort is `:bool`, `:int`, `:array(index, element)` or `:declared(name)` |
| Functions | `function(name, [argument sorts], result sort)`, `apply(function, [arguments])` |
| Literals | `bool`, `int`, `big_int` |
| Logic | `not`, `and([…])`, `or([…])`, `xor`, `implies` |
| Terms of any sort | `equal`, `distinct([…])`, `ite`, `sort_of` |
| Arithmetic | `add([…])`, `multiply([…])`, `subtract`, `negate`, `abs`, `div`, `mod` |
| Order | `less`, `at_most`, `greater`, `at_least` |
| Arrays | `select(array, index)`, `store(array, index, value)` |
| Quantifiers | `forall([variables], body)`, `exists([variables], body)`, either of which may take `patterns: [[terms], …]` |
| Commands | `assert`, `push`, `pop`, `check_sat`, `get_model`, `get_value([…])` |
| The result | `script()`, or `script(logic: "QF_LIA")` to tell the solver which kinds of formula to expect |

A script has its `text`, and three maps whose keys are its symbols. `variables` gives each variable's `name`, `sort` and `term`. `sorts` gives each declared sort's name. `functions` gives each declared function's `name`, `arguments`, `result` and `function`, which is its handle. The next two sections explain the calls for functions, quantifiers and values.

## Your own sorts, functions and axioms
You can declare a sort or a function and leave its meaning to the solver. An *axiom* is an assertion that says what you know about it, usually with a *quantifier*, which is `forall` or `exists`. A quantifier *binds* its variables, so inside it they stand for all values or for some value. The same variable can be bound by any number of quantifiers. You can also use it outside them, where it's called *free*.

This axiom says that `previous` undoes `next`. It has a *pattern*, which tells the solver to use the axiom wherever it meets `next` of something.

```stet
import local/smtlib { Builder, Sort }

fn main() {
  var smt = Builder()
  ref = Sort.declared("Ref")
  next = smt.function("next", [ref], ref)
  previous = smt.function("previous", [ref], ref)

  r = smt.variable("r", ref)
  after = smt.apply(next, [r])
  smt.assert(smt.forall([r], smt.equal(smt.apply(previous, [after]), r), patterns: [[after]]))

  script = smt.script()
  Console.print(script.text)
  for symbol, name in script.sorts { Console.print("; {symbol} is {name}") }
  for symbol, function in script.functions { Console.print("; {symbol} is {function.name}") }
}
```
```smt2
(set-logic ALL)
(declare-sort Ref_1 0)
(declare-fun next_2 (Ref_1) Ref_1)
(declare-fun previous_3 (Ref_1) Ref_1)
(assert (forall ((r_4 Ref_1)) (! (= (previous_3 (next_2 r_4)) r_4) :pattern ((next_2 r_4)))))

; Ref_1 is Ref
; next_2 is next
; previous_3 is previous
```
A sort or a function is declared with the first assertion or request for values that needs it, and again if it's needed after a pop. Any text can name one, and the same text can name a variable, a function and a sort at once.

Each pattern is a list of terms. The quantifier is refused unless:
- each pattern has a term, and its terms together mention every variable that the quantifier binds;
- each term applies a declared function or reads an array, mentions one of those variables, and holds no quantifier;
- each term, written out in full, has at most 1,000 applications that mention those variables.

## Asking for values
If a check finds that the assertions can hold, the solver has a *model*, which is a value for everything that was declared. `get_model` asks for all of it, and `get_value` for just the terms that you list. The solver answers in your order, repeats included, so match its answers to your list by position. A term that has a name, such as `$1`, appears in them under that name.

```stet
import local/smtlib { Builder }

fn main() {
  var smt = Builder()
  stock = smt.variable("stock", :array(:int, :int))
  item = smt.variable("item", :int)
  count = smt.select(stock, item)
  smt.assert(smt.less(count, smt.int(0)))
  smt.check_sat()

  other = smt.variable("other", :int)
  smt.get_value([item, count, smt.select(stock, other)])
  Console.print(smt.script().text.trim_end())
}
```
```smt2
(set-option :produce-models true)
(set-logic ALL)
(declare-fun stock_1 () (Array Int Int))
(declare-fun item_2 () Int)
(define-fun $1 () Int (select stock_1 item_2))
(assert (< $1 0))
(declare-fun other_3 () Int)
(check-sat)
(get-value (item_2 $1 (select stock_1 other_3)))
```
The terms may have any sorts, may be built after the check, and needn't be in any assertion. Whatever has to be declared or defined for them goes before the check, as `other` does here, since the solver would otherwise discard what it found.

`get_value` is refused unless:
- it comes straight after `check_sat`, `get_model` or another `get_value`, as `get_model` has to;
- it has at least one term;
- no term holds a quantifier.

## When a call is refused
A refused call fails with a `Problem`. It has no effect on any later answer, so you can catch it and carry on. This program tries a pattern, and does without it when it's refused.

```stet
import local/smtlib { Builder }

fn main() {
  var smt = Builder()
  x = smt.variable("x", :int)
  size = smt.abs(x)
  body = smt.at_least(size, x)
  axiom = smt.forall([x], body, patterns: [[size]]) catch problem {
    Console.print("; {problem}")
    smt.forall([x], body)
  }

  smt.assert(axiom)
  Console.print(smt.script().text.trim_end())
}
```
```smt2
; the pattern at index 0 has a term that neither applies a declared function nor reads an array
(set-logic ALL)
(assert (forall ((x_1 Int)) (>= (abs x_1) x_1)))
```
A call is refused exactly when it:
- has the wrong sorts, or a term or function that this Builder doesn't recognize;
- gives a variable's name a second sort, gives a function's name other argument or result sorts than it has, or makes a function with no arguments;
- binds something other than a variable, or has a pattern that breaks the rules above;
- pops with no checkpoint open;
- asks for a model or values other than straight after a check or another such request;
- asks for the values of no terms, or of one that holds a quantifier.

## Several scripts from one Builder
You can add commands after `script()`, and call it again.
- **A symbol holds for one script.** A later one may use it for something else, so read a solver's answers with the maps of the script that it was given.
- **Each script stands alone,** and needn't begin with an earlier one. So you can't send just the new lines to a running solver.

## Where a shared term goes
You don't need this section to write a script, but it helps you to read one, and explains the limits below.

A term is *shared* if it's used more than once, and *compound* if it's neither a variable nor a literal. A shared compound term is written once and named. Its name can only be used in one part of the script, which is its *scope*. There are three kinds of scope.

- **The top level** is the scope of a term that depends on no quantifier around it. That term becomes a `define-fun` before the first assertion that needs it, or before the check if a request for values needs it first. Later commands use the name until it's popped.
- **A quantifier** is the scope of a term that mentions its variables. That term becomes a `let` just inside the innermost quantifier that it depends on. So `x + 1` under two different quantifiers over `x` is written under each.
- **A generated function** is a `define-fun` with parameters, which the package writes by itself, unlike the functions that you declare. Say that nested quantifiers mention `x`, and are needed under several quantifiers that bind `x`. Copies of them could grow exponentially, so they become one function of `x`, which is called under each. It has its own copy of each term that depends on its parameters.

In a pattern, the parts that mention its quantifier's variables are written in full, with no `let`. Its other parts are shared as usual.

## Checkpoints in a loop
Nothing is moved ahead of a push, and a pop takes back what was written since. So a loop that pushes, checks a growing term and pops writes that term's whole history in every round. To keep it small, give each round's term a new variable *before* the push, and build on that:

```stet
import local/smtlib { Builder }

fn main() {
  var smt = Builder()
  zero = smt.int(0)
  var memory = smt.variable("m", :array(:int, :int))
  for round in 0..2 {
    stored = smt.store(memory, smt.variable("a{round}", :int), smt.int(round))
    memory = smt.variable("m{round}", :array(:int, :int))
    smt.assert(smt.equal(memory, stored))

    smt.push()
    smt.assert(smt.less(smt.select(memory, zero), zero))
    smt.check_sat()
    smt.pop()
  }

  Console.print(smt.script().text.trim_end())
}
```
```smt2
(set-logic ALL)
(declare-fun m0_1 () (Array Int Int))
(declare-fun m_2 () (Array Int Int))
(declare-fun a0_3 () Int)
(assert (= m0_1 (store m_2 a0_3 0)))
(push 1)
(assert (< (select m0_1 0) 0))
(check-sat)
(pop 1)
(declare-fun m1_4 () (Array Int Int))
(declare-fun a1_5 () Int)
(assert (= m1_4 (store m0_1 a1_5 1)))
(push 1)
(assert (< (select m1_4 0) 0))
(check-sat)
(pop 1)
```
With 3,000 rounds that's 0.6 MB. Without the new variables it's 238 MB.

## Limits
Time and memory usually grow about in step with the sizes of the formula and its script. A formula of 400,000 terms, nested 300,000 deep, is built and written in under a second and 0.2 GB, and ten times that takes about 7 seconds and 2 GB. A few quantifiers add little, however many variables they bind. A circuit of 20,000 inputs and 420,000 terms takes about a second and 0.3 GB, with or without them. A term that you discard costs about what it took to build, though each `script()` glances at it. A refused pattern costs about what an accepted one does.

These are the exceptions that we know of, and **there may be others.** The sizes are measured, and the times are rough.

### Large scripts
A shared term is written once *per scope*, and again after it's popped. So although reuse never makes a script grow exponentially, it can grow with the square or the cube of the formula.
- **What's first needed after a push is written again after the pop.** The loop above, without its new variables, takes 238 MB for 3,000 rounds.
- **A term is copied under each quantifier that binds its variables.** If t applies a declared function to `x` 3,000 times over, 3,000 assertions of "for all x, t < k" take 54 MB. Writing them takes about 10 seconds and 2 GB.
- **So is a quantifier that holds no others,** which is where growth can be cubic. If 200 assertions each bind `x` around the same 200 quantifiers over `y`, and those share one body that uses both, that body is written 40,000 times. With a body of 200 terms, that's 61 MB from about 1,200 terms.
- **Each level of shared quantifiers is a generated function, which lists all of its variables that are bound further out.** Take a weakest precondition whose branches each bind a new variable, as in "(for all x, x < 0 implies p) and (for all x, x > 0 implies p)". If the innermost p uses them all, 1,000 levels take 32 MB.
- **Every call of a generated function passes each variable that's bound around any call.** If a shared quantifier has 3,000 uses, and just one more binds 3,000 of its variables, the script goes from 0.3 MB to 93 MB.
- **Each generated function has its own copy of a term that depends on a parameter,** even if one quantifier is around all of their calls. 2,000 that share a term of 2,000 parts take 34 MB.
- **A literal is written in full at each use,** so one of 10,000 digits that's used 10,000 times takes 100 MB.

### Slow, though the script is small
- **Variables that are bound separately can take quadratic time and memory.** Variables that just the same quantifiers of a script bind are tracked as one *group*. Thousands of groups are costly in two ways:
  - Many terms may each depend on a different large mix of them. If each of that circuit's inputs has a quantifier of its own, anywhere in the script, it takes about 30 seconds and 5 GB. With 1,000 quantifiers that divide the inputs, it takes 2 seconds and 0.4 GB. **Overlapping quantifiers reach this limit much sooner,** since each can double the number of groups. If each binds a random half of the inputs, ten take 2 seconds and 0.4 GB, and sixteen take 22 seconds and 4.6 GB. Chains do better than circuits: 400,000 terms under 100,000 quantifiers take from 1 to 10 seconds, and up to about 1 GB.
  - Many terms that depend on thousands of groups may be used under a quantifier that binds thousands of others. With 240,000 shared quantifiers, and as many variables on each side, that takes 30 seconds for 100 MB of text. Twice as many take two minutes.
- **A large term that patterns share may be searched again, when a variable is free in one pattern and bound for another.** Otherwise it's searched about once. Say that m is an array that grows in each round, and that each has the nested axiom "for all j, with the pattern [g(j)], for all i, with the pattern [f(g(j), m[i])], …". 30,000 of those take about two minutes, or as much as six on a busy machine. Refused patterns can meet this too: if i and j are both deep inside m, 30,000 patterns that are too large, tried for i and for j in turn, take 20 seconds.
- **A pattern's limit of 1,000 counts applications, and not their operands.** A long sum that mentions a bound variable is read in full for each pattern that has it, accepted or refused, and is written in full too. 10,000 patterns with one sum of 10,000 operands take about 8 seconds to check.
- **A very deep sort is slow.** An array sort that's nested 10,000 deep takes 0.1 seconds, and one that's 200,000 deep takes half a minute.

## What's proved, and what's tested
The compiler proves some of this package's rules for every input, and the rest are only tested on some. `script()` first makes a *plan*, which says where each term goes and what's declared or defined before each command, and then writes that plan as text. The rules on sharing and declaring are proved of the plan. **That the text follows the plan is only tested.**

These rules are proved of a Builder's calls, and smtlib.stet and smtlib/rules.stet have their exact words:
- The type checker accepts exactly the operands that SMT-LIB allows, for the operators and operand counts above, and exactly the arguments in a declared function's signature. Every term is well typed, none is stored twice, and every assertion is Boolean.
- A call that's refused leaves the Builder as it was, except that `forall` and `exists` may remember what they learned of a pattern's terms. All else here is proved whatever they remember. No call changes an earlier term, function or command.
- A call is refused in exactly the cases that are listed under "When a call is refused".
- Otherwise it returns the term or function, or adds the one command, that you asked for. A request for values has just your terms, and a quantifier just your patterns, in your order.

These are proved of the plan, and the rules.stet files under output/ have their exact words:
- It has your commands in order, and each term has the operands that you gave it.
- **Once per scope.** A compound term that's used twice in a scope is written once there, and named. What was popped is written again if it's needed. The rule leaves out the parts of a pattern that mention its quantifier's variables, which are always written in full.
- **Nested quantifiers aren't copied.** However many scopes share a quantifier that holds others, they use one copy of it, as a generated function if need be. That function takes just those of its variables that are bound around at least one call.
- **Never lifted.** Wherever a term is used, it's placed in the innermost quantifier or generated function around that use which binds one of its variables, or at the top level if there's none.
- **Declared again.** Each free variable, sort, declared function and top-level name is declared or defined before it's needed, again if it's needed after it was popped, and never twice at once. A sort or a function of yours is declared just before a term that needs it.
- **Asked in time.** Each request for a model or values comes straight after its check or another request, with no declaration or definition in between. The rules above cover the terms that it asks for.

These are proved of the symbols and the maps of one script:
- Each variable, sort or function has at most one symbol, which nothing else has. It's a letter followed by letters, digits and underscores. No two shared terms have the same name at once.
- The maps have just those symbols, including one for everything that's declared. They lead from each to its variable's name, sort and term, its sort's name, or its function's name, signature and handle.

The proofs are about calls that return, and put no bound on a script's size or on the time that a call takes. That `script()` always ends, and never panics, is only tested.

These are only tested:
- The text is well sorted, means the formulas that were built, has each pattern on its quantifier, asks for just your terms in your order while the solver has its model, keeps the plan's rules and agrees with the maps. A separate, strict reader (tests/reader.tests) checks all of that on hundreds of random scripts, with nested arrays, declared sorts and functions, quantifiers, patterns, checkpoints, models and values.
- A script that asks for a model or values turns on `:produce-models`, and a variable that's only ever bound is in the map.
- Each operator's call, such as `less`, uses the right operator and operands, a quantifier lists its variables in your order, and a refusal gives the right reason, whatever was refused before.
- Reuse doesn't make a script grow exponentially, deep terms don't overflow the stack, and large formulas of many shapes stay within limits on time or memory, as do discarded quantifiers and refused patterns. Tests pin the sizes of the loop above and of three other large scripts. The other figures under Limits were measured by hand.
- Each example above prints what's shown, and passes `stet prove`, in a project of its own.

The tests don't run a real solver.

Every call checks that each term or function is this Builder's, which recognizes one by its position and a 64-bit hash of it. That different ones get different hashes is only tested, and someone who set out to could make two collide.
