# smtlib
A Stet package that writes formulas as SMT-LIB 2.6 scripts, for solvers such as Z3 and cvc5. You build Boolean, integer and array terms, with sorts and functions of your own, quantifiers and checkpoints. It checks their types, names the repeated subterms, and puts each declaration where the solver needs it. Running the solver is up to you.

Add it to your project with `stet add DIR local/smtlib`, where DIR is this folder.

```stet
import local/smtlib { Builder }

fn main() {
  var smt = Builder()
  x = smt.variable("x", :int)
  square = smt.multiply([x, x])

  smt.push()
  smt.assert(smt.less(smt.add([square, square]), x))
  smt.check_sat()
  smt.pop()

  smt.assert(smt.equal(square, smt.int(49)))
  smt.check_sat()

  script = smt.script()
  Console.print(script.text)
  for symbol, variable in script.variables { Console.print("; {symbol} is {variable.name}") }
}
```
```smt2
(set-logic ALL)
(push 1)
(declare-fun x_1 () Int)
(define-fun $1 () Int (* x_1 x_1))
(assert (< (+ $1 $1) x_1))
(check-sat)
(pop 1)
(declare-fun x_1 () Int)
(assert (= (* x_1 x_1) 49))
(check-sat)

; x_1 is x
```
demo/main.stet is a longer example, with arrays and quantifiers.

## Your own sorts, functions and axioms
This says that `previous` undoes `next`. Its pattern tells the solver to use that wherever it meets `next` of something.

```stet
import local/smtlib { Builder, Sort }

fn main() {
  var smt = Builder()
  ref = Sort.declared("Ref")
  next = smt.function("next", [ref], ref)
  previous = smt.function("previous", [ref], ref)

  r = smt.variable("r", ref)
  after = smt.apply(next, [r])
  smt.assert(smt.forall([r], smt.equal(smt.apply(previous, [after]), r), patterns: [[after]]))

  script = smt.script()
  Console.print(script.text)
  for symbol, name in script.sorts { Console.print("; {symbol} is {name}") }
  for symbol, function in script.functions { Console.print("; {symbol} is {function.name}") }
}
```
```smt2
(set-logic ALL)
(declare-sort Ref_1 0)
(declare-fun next_2 (Ref_1) Ref_1)
(declare-fun previous_3 (Ref_1) Ref_1)
(assert (forall ((r_4 Ref_1)) (! (= (previous_3 (next_2 r_4)) r_4) :pattern ((next_2 r_4)))))

; Ref_1 is Ref
; next_2 is next
; previous_3 is previous
```
A sort or a function is declared with the first assertion or request for values that needs it, and again if it's needed after a pop. Any text can name one, and the same text can name a variable, a function and a sort at once.

Each pattern is a list of terms. The quantifier is refused unless:
- each pattern has a term, and its terms together mention every variable that the quantifier binds;
- each term applies a declared function or reads an array, mentions one of those variables, and holds no quantifier;
- each term, written out in full, has at most 1,000 applications that mention those variables.

## Asking for values
After a check, `get_model` asks for all that the solver found, and `get_value` for just the terms that you list. The solver answers in your order, repeats included, so match its answers to your list by position. A shared term appears in them under its name, such as `$1`.

```stet
import local/smtlib { Builder }

fn main() {
  var smt = Builder()
  stock = smt.variable("stock", :array(:int, :int))
  item = smt.variable("item", :int)
  count = smt.select(stock, item)
  smt.assert(smt.less(count, smt.int(0)))
  smt.check_sat()

  other = smt.variable("other", :int)
  smt.get_value([item, count, smt.select(stock, other)])
  Console.print(smt.script().text.trim_end())
}
```
```smt2
(set-option :produce-models true)
(set-logic ALL)
(declare-fun stock_1 () (Array Int Int))
(declare-fun item_2 () Int)
(define-fun $1 () Int (select stock_1 item_2))
(assert (< $1 0))
(declare-fun other_3 () Int)
(check-sat)
(get-value (item_2 $1 (select stock_1 other_3)))
```
The terms may have any sorts, may be built after the check, and needn't be in any assertion. Whatever has to be declared or defined for them goes before the check, as `other` does here, since the solver would otherwise discard what it found.

`get_value` is refused unless:
- it comes straight after `check_sat`, `get_model` or another `get_value`, as `get_model` has to;
- it has at least one term;
- no term holds a quantifier.

## A Builder's calls
| For | Calls |
|-|-|
| Variables | `variable(name, sort)`, where a sort is `:bool`, `:int`, `:array(index, element)` or `:declared(name)` |
| Functions | `function(name, [argument sorts], result sort)`, `apply(function, [arguments])` |
| Literals | `bool`, `int`, `big_int` |
| Logic | `not`, `and([…])`, `or([…])`, `xor`, `implies` |
| Terms of any sort | `equal`, `distinct([…])`, `ite`, `sort_of` |
| Arithmetic | `add([…])`, `multiply([…])`, `subtract`, `negate`, `abs`, `div`, `mod` |
| Order | `less`, `at_most`, `greater`, `at_least` |
| Arrays | `select(array, index)`, `store(array, index, value)` |
| Quantifiers | `forall([variables], body)`, `exists([variables], body)`, either of which may take `patterns: [[terms], …]` |
| Commands | `assert`, `push`, `pop`, `check_sat`, `get_model`, `get_value([…])` |
| The result | `script()` or `script(logic: "QF_LIA")`, which has the `text` and three maps from its symbols: `variables`, to a `name`, `sort` and `term`; `sorts`, to a name; and `functions`, to a `name`, `arguments`, `result` and `function` |

A call fails with a `Problem` if, for instance, its operands have the wrong sorts or there's no checkpoint to pop. A term or a function stays usable after a pop. A variable can be bound by any number of quantifiers, and used outside them too.

## Where a shared term goes
- If it depends on no quantifier around it, it becomes a `define-fun` before the first assertion that needs it, or before the check if a request for values needs it first. Later commands use that name until it's popped.
- Otherwise it becomes a `let` just inside the innermost quantifier that it depends on.
- Nested quantifiers that are needed under several binders of their variables become one function of those variables, which is called under each binder. Copies of them could grow exponentially. A function has its own copy of each term that depends on its parameters.
- In a pattern, the parts that mention its quantifier's variables are written in full, with no `let`. Its other parts are shared as usual.

## Checkpoints in a loop
Nothing is moved ahead of a push, and a pop takes back what was written since. So a loop that pushes, checks a growing term and pops writes that term's whole history in every round. To keep it small, give each round's term a new variable *before* the push, and build on that:

```stet
import local/smtlib { Builder }

fn main() {
  var smt = Builder()
  zero = smt.int(0)
  var memory = smt.variable("m", :array(:int, :int))
  for round in 0..2 {
    stored = smt.store(memory, smt.variable("a{round}", :int), smt.int(round))
    memory = smt.variable("m{round}", :array(:int, :int))
    smt.assert(smt.equal(memory, stored))

    smt.push()
    smt.assert(smt.less(smt.select(memory, zero), zero))
    smt.check_sat()
    smt.pop()
  }

  Console.print(smt.script().text.trim_end())
}
```
```smt2
(set-logic ALL)
(declare-fun m0_1 () (Array Int Int))
(declare-fun m_2 () (Array Int Int))
(declare-fun a0_3 () Int)
(assert (= m0_1 (store m_2 a0_3 0)))
(push 1)
(assert (< (select m0_1 0) 0))
(check-sat)
(pop 1)
(declare-fun m1_4 () (Array Int Int))
(declare-fun a1_5 () Int)
(assert (= m1_4 (store m0_1 a1_5 1)))
(push 1)
(assert (< (select m1_4 0) 0))
(check-sat)
(pop 1)
```
With 3,000 rounds that's 0.6 MB. Without the new variables it's 238 MB.

## Several scripts from one Builder
You can add commands after `script()`, and call it again.
- **A symbol holds for one script.** A later one may use it for something else, so read a solver's answers with the maps of the script that it was given.
- **Each script stands alone,** and needn't begin with an earlier one. So you can't send just the new lines to a running solver.

## Limits
Time and memory usually grow about in step with the sizes of the formula and its script. A formula of 400,000 terms, nested 300,000 deep, is built and written in under a second and 0.2 GB, and ten times that takes about 7 seconds and 2 GB. A few quantifiers add little, however many variables they bind: a circuit of 420,000 terms takes about a second and 0.3 GB, with or without them. A term that you discard costs about what it took to build, though each `script()` glances at it. A pattern that's refused costs about what an accepted one does.

These are the exceptions that we know of, and **there may be others.** The sizes are measured, and the times are rough, since they vary with the machine and its load.

### Large scripts
A shared term is written once *per scope*, and each checkpoint, each binder and each function that's made from shared quantifiers is a scope. So although reuse never makes a script grow exponentially, it can grow with the square or the cube of the formula.
- **What's first needed after a push is written again after the pop.** The loop above, without its new variables, takes 238 MB for 3,000 rounds.
- **A term is copied under each binder of its variables.** If t applies a function to `x` 3,000 times over, 3,000 assertions of "for all x, t < k" take 54 MB. Writing them takes about 10 seconds and 2 GB.
- **So is a quantifier that holds no others,** which is where growth can be cubic. If 200 assertions each bind `x` around the same 200 quantifiers over `y`, and those share one body that uses both, that body is written 40,000 times. With a body of 200 terms, that's 61 MB from about 1,200 terms.
- **Each level of shared quantifiers is a function, which lists all of its variables that are bound further out.** Take a weakest precondition whose branches each bind a new variable, as in "(for all x, x < 0 implies p) and (for all x, x > 0 implies p)". If the innermost p uses them all, 1,000 levels take 32 MB.
- **Every call of such a function passes each variable that's bound around any call.** If a shared quantifier has 3,000 uses, and just one more binds 3,000 of its variables, the script goes from 0.3 MB to 93 MB.
- **Each such function has its own copy of a term that depends on a parameter,** even if one binder is around all of their calls. 2,000 functions that share a term of 2,000 parts take 34 MB.
- **A literal is written in full at each use,** so one of 10,000 digits that's used 10,000 times takes 100 MB.

### Slow, though the script is small
- **Thousands of variables that are bound separately can take quadratic time and memory.** Variables that just the same quantifiers of a script bind are tracked as one, and others are told apart. That's costly in two ways:
  - Many terms may each depend on a different large mix of them. If each of that circuit's 20,000 inputs has a quantifier of its own, around the circuit or anywhere else in the script, it takes about 30 seconds and 5 GB. With 1,000 quantifiers that divide the inputs, it takes 2 seconds and 0.4 GB. Chains do better: 400,000 terms under 100,000 binders take from 1 to 10 seconds, and up to about 1 GB.
  - Many terms that depend on thousands of them may be used under a binder of thousands of others. With 240,000 shared quantifiers, and as many variables on each side, that takes 30 seconds for 100 MB of text. Twice as many take two minutes.
- **A large term that patterns share may be searched again, when a variable is free in one pattern and bound for another.** Otherwise it's searched about once. Say that m is an array that grows in each round, and that each has the nested axiom "for all j, with the pattern [g(j)], for all i, with the pattern [f(g(j), m[i])], …". 30,000 of those take about two minutes, or as much as six on a busy machine. Refused patterns can meet this too: if i and j are both deep inside m, 30,000 patterns that are too large, tried for i and for j in turn, take 20 seconds.
- **A pattern's limit of 1,000 counts applications, and not their operands.** A long sum that mentions a bound variable is read in full for each pattern that has it, accepted or refused, and is written in full too. 10,000 patterns with one sum of 10,000 operands take about 8 seconds to check.
- **A very deep sort is slow.** An array sort that's nested 10,000 deep takes 0.1 seconds, and one that's 200,000 deep takes half a minute.

## What's proved, and what's tested
`script()` first makes a *plan*, which says where each term goes and what's declared or defined before each command, and then writes that plan as text. The rules on sharing and declaring are proved of the plan. **That the text follows the plan is only tested.**

Proved of a Builder's calls:
- The type checker accepts exactly the operands that SMT-LIB allows, for the operators and operand counts above, and exactly the arguments in a declared function's signature. Every term is well typed, none is stored twice, and every assertion is Boolean.
- A call that's refused leaves the Builder as it was, except that `forall` and `exists` may remember what they learned of a pattern's terms. All else here is proved whatever they remember. No call changes an earlier term, function or command.
- A call is refused exactly when it:
  - has the wrong sorts, or a term or function that this Builder doesn't recognize;
  - gives a variable's name a second sort, gives a function's name a second signature, or makes a function with no arguments;
  - binds something other than a variable, or has a pattern that breaks the rules above;
  - pops with no checkpoint open;
  - asks for a model or values other than straight after a check or another such request;
  - asks for the values of no terms, or of one that holds a quantifier.
- Otherwise it returns the term or function, or adds the one command, that you asked for. A request for values has just your terms, and a quantifier just your patterns, in your order.

Proved of the plan (the rules.stet files under output/ have the exact words):
- It has your commands in order, and each term has the operands that you gave it.
- **Once per scope.** A compound term that's used twice in a scope is written once there, and named. The top level is a scope, and so is each quantifier and each function that's made from shared quantifiers. What was popped is written again if it's needed. The rule leaves out the parts of a pattern that mention its quantifier's variables, which are always written in full.
- **Nested quantifiers aren't copied.** However many binders share a quantifier that holds others, they use one copy of it, as a function if need be. That function takes just those of its variables that are bound around at least one call.
- **Never lifted.** Wherever a term is used, it's placed in the innermost quantifier or such function around that use which binds one of its variables, or at the top level if there's none.
- **Declared again.** Each unbound variable, sort, function and top-level name is declared or defined before it's needed, again if it's needed after it was popped, and never twice at once. A sort or a function is declared just before a term that needs it.
- **Asked in time.** Each request for a model or values comes straight after its check or another request, with no declaration or definition in between. The rules above cover the terms that it asks for.

Proved of the symbols and the maps of one script:
- Each variable, sort or function has at most one symbol, which nothing else has. It's a letter followed by letters, digits and underscores. No two shared terms have the same name at once.
- The maps have just those symbols, including one for everything that's declared. They lead from each to its variable's name, sort and term, its sort's name, or its function's name, signature and handle.

The proofs are about calls that return, and put no bound on a script's size or on the time that a call takes. That `script()` always ends, and never panics, is only tested.

Only tested:
- The text is well sorted, means the formulas that were built, has each pattern on its quantifier, asks for just your terms in your order while the solver has its model, keeps the plan's rules and agrees with the maps. A separate, strict reader (tests/reader.tests) checks all of that on hundreds of random scripts, with nested arrays, declared sorts and functions, quantifiers, patterns, checkpoints, models and values.
- A script that asks for a model or values turns on `:produce-models`, and a variable that's only ever bound is in the map.
- Each operator's call, such as `less`, uses the right operator and operands, a quantifier lists its variables in your order, and a refusal gives the right reason, whatever was refused before.
- Reuse doesn't make a script grow exponentially, deep terms don't overflow the stack, and large formulas of many shapes stay within limits on time or memory, as do discarded quantifiers and refused patterns. Tests pin the sizes of the loop above and of three other large scripts. The other figures under Limits were measured by hand.
- Each example above prints what's shown, and passes `stet prove`, in a project of its own.

The tests don't run a real solver.

Checked on every call: that each term or function is this Builder's. It recognizes one by its position and a 64-bit hash of it. That different ones get different hashes is only tested, and someone who set out to could make two collide.
