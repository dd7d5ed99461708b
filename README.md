# smtlib
A Stet package that writes formulas as SMT-LIB 2.6 scripts, for solvers such as Z3 and cvc5. You build Boolean, integer and array terms, with sorts and functions of your own, quantifiers and checkpoints. It checks their types, names the repeated subterms, and puts each declaration where the solver needs it. Running the solver is up to you.

Add it to your project with `stet add DIR local/smtlib`, where DIR is this folder.

```stet
import local/smtlib { Builder }

fn main() {
  var smt = Builder()
  x = smt.variable("x", :int)
  square = smt.multiply([x, x])

  smt.push()
  smt.assert(smt.less(smt.add([square, square]), x))
  smt.check_sat()
  smt.pop()

  smt.assert(smt.equal(square, smt.int(49)))
  smt.check_sat()

  script = smt.script()
  Console.print(script.text)
  for symbol, variable in script.variables { Console.print("; {symbol} is {variable.name}") }
}
```
```smt2
(set-logic ALL)
(push 1)
(declare-fun x_1 () Int)
(define-fun $1 () Int (* x_1 x_1))
(assert (< (+ $1 $1) x_1))
(check-sat)
(pop 1)
(declare-fun x_1 () Int)
(assert (= (* x_1 x_1) 49))
(check-sat)

; x_1 is x
```
demo/main.stet is a longer example, with arrays and quantifiers.

## Your own sorts, functions and axioms
This says that `previous` undoes `next`. Its pattern tells the solver to use that wherever it meets `next` of something.

```stet
import local/smtlib { Builder, Sort }

fn main() {
  var smt = Builder()
  ref = Sort.declared("Ref")
  next = smt.function("next", [ref], ref)
  previous = smt.function("previous", [ref], ref)

  r = smt.variable("r", ref)
  after = smt.apply(next, [r])
  smt.assert(smt.forall([r], smt.equal(smt.apply(previous, [after]), r), patterns: [[after]]))

  script = smt.script()
  Console.print(script.text)
  for symbol, name in script.sorts { Console.print("; {symbol} is {name}") }
  for symbol, function in script.functions { Console.print("; {symbol} is {function.name}") }
}
```
```smt2
(set-logic ALL)
(declare-sort Ref_1 0)
(declare-fun next_2 (Ref_1) Ref_1)
(declare-fun previous_3 (Ref_1) Ref_1)
(assert (forall ((r_4 Ref_1)) (! (= (previous_3 (next_2 r_4)) r_4) :pattern ((next_2 r_4)))))

; Ref_1 is Ref
; next_2 is next
; previous_3 is previous
```
A sort or a function is declared with the first assertion or request for values that needs it, and again if it's needed after a pop. Any text can name one, and the same text can name a variable, a function and a sort at once.

Each pattern is a list of terms. The quantifier is refused unless:
- each pattern has a term, and its terms together mention every variable that the quantifier binds;
- each term applies a declared function or reads an array, mentions one of those variables, and holds no quantifier;
- each term, written out in full, has at most 1,000 applications that mention those variables.

## Asking for values
After a check, `get_model` asks for all that the solver found, and `get_value` for just the terms that you list. The solver answers in your order, repeats included, so match its answers to your list by position. A shared term appears in them under its name, such as `$1`.

```stet
import local/smtlib { Builder }

fn main() {
  var smt = Builder()
  stock = smt.variable("stock", :array(:int, :int))
  item = smt.variable("item", :int)
  count = smt.select(stock, item)
  smt.assert(smt.less(count, smt.int(0)))
  smt.check_sat()

  other = smt.variable("other", :int)
  smt.get_value([item, count, smt.select(stock, other)])
  Console.print(smt.script().text.trim_end())
}
```
```smt2
(set-option :produce-models true)
(set-logic ALL)
(declare-fun stock_1 () (Array Int Int))
(declare-fun item_2 () Int)
(define-fun $1 () Int (select stock_1 item_2))
(assert (< $1 0))
(declare-fun other_3 () Int)
(check-sat)
(get-value (item_2 $1 (select stock_1 other_3)))
```
The terms may have any sorts, may be built after the check, and needn't be in any assertion. Whatever has to be declared or defined for them goes before the check, as `other` does here, since the solver would otherwise discard what it found.

`get_value` is refused unless:
- it comes straight after `check_sat`, `get_model` or another `get_value`, as `get_model` has to;
- it has at least one term;
- no term holds a quantifier.

## A Builder's calls
| For | Calls |
|-|-|
| Variables | `variable(name, sort)`, where a sort is `:bool`, `:int`, `:array(index, element)` or `:declared(name)` |
| Functions | `function(name, [argument sorts], result sort)`, `apply(function, [arguments])` |
| Literals | `bool`, `int`, `big_int` |
| Logic | `not`, `and([…])`, `or([…])`, `xor`, `implies` |
| Terms of any sort | `equal`, `distinct([…])`, `ite`, `sort_of` |
| Arithmetic | `add([…])`, `multiply([…])`, `subtract`, `negate`, `abs`, `div`, `mod` |
| Order | `less`, `at_most`, `greater`, `at_least` |
| Arrays | `select(array, index)`, `store(array, index, value)` |
| Quantifiers | `forall([variables], body)`, `exists([variables], body)`, either of which may take `patterns: [[terms], …]` |
| Commands | `assert`, `push`, `pop`, `check_sat`, `get_model`, `get_value([…])` |
| The result | `script()` or `script(logic: "QF_LIA")`, which has the `text` and three maps from its symbols: `variables`, to a `name`, `sort` and `term`; `sorts`, to a name; and `functions`, to a `name`, `arguments`, `result` and `function` |

A call fails with a `Problem` if, for instance, its operands have the wrong sorts or there's no checkpoint to pop. A term or a function stays usable after a pop. A variable can be bound by any number of quantifiers, and used outside them too.

## Where a shared term goes
- If it depends on no quantifier around it, it becomes a `define-fun` before the first assertion that needs it, or before the check if a request for values needs it first. Later commands use that name until it's popped.
- Otherwise it becomes a `let` just inside the innermost quantifier that it depends on.
- Nested quantifiers that are needed under several binders of their variables become one function of those variables, which is called under each binder. Copies of them could grow exponentially. A function has its own copy of each term that depends on its parameters.
- In a pattern, the parts that mention its quantifier's variables are written in full, with no `let`. Its other parts are shared as usual.

## Limits
Each binder and each such function is a scope of its own. So although reuse never makes a script grow exponentially, it can be large in three cases:
- **A quantifier that holds no others is copied under each binder of its variables,** so growth can be cubic. If 200 assertions each bind `x` around the same 200 quantifiers over `y`, and those share one body that uses both, that body is written 40,000 times. With a body of 200 terms, that's 61 MB from about 1,200 terms.
- **Each such function has its own copy of a term that depends on a parameter,** even if one binder is around all of their calls. 2,000 functions that share a term of 2,000 parts take 34 MB.
- **A literal is written in full at each use,** so one of 10,000 digits that's used 10,000 times takes 100 MB.

Patterns have two costs of their own. The limit of 1,000 counts applications and not their operands, so a pattern that repeats a long sum is long too. And a large term that many patterns share is usually searched just once, but may be searched again each time that a variable is free in one pattern and then bound for another.

Otherwise time and memory grow about in step with a formula's size. One of 400,000 terms, nested 300,000 deep, is built and written in under a second, or in a few seconds and up to 1 GB if it also binds 100,000 variables. Ten times that takes from 5 seconds to over half a minute, and 4 GB or more.

## What's proved, and what's tested
`script()` first makes a *plan*, which says where each term goes and what's declared or defined before each command, and then writes that plan as text. The rules on sharing and declaring are proved of the plan. **That the text follows the plan is only tested.**

Proved of a Builder's calls:
- The type checker accepts exactly the operands that SMT-LIB allows, for the operators and operand counts above, and exactly the arguments in a declared function's signature. Every term is well typed, none is stored twice, and every assertion is Boolean.
- A call that's refused leaves the Builder as it was, and no call changes an earlier term, function or command.
- A call is refused exactly when it:
  - has the wrong sorts, or a term or function that this Builder doesn't recognize;
  - gives a variable's name a second sort, gives a function's name a second signature, or makes a function with no arguments;
  - binds something other than a variable, or has a pattern that breaks the rules above;
  - pops with no checkpoint open;
  - asks for a model or values other than straight after a check or another such request;
  - asks for the values of no terms, or of one that holds a quantifier.
- Otherwise it returns the term or function, or adds the one command, that you asked for. A request for values has just your terms, and a quantifier just your patterns, in your order.

Proved of the plan (the rules.stet files under output/ have the exact words):
- It has your commands in order, and each term has the operands that you gave it.
- **Once per scope.** A compound term that's used twice in a scope is written once there, and named. The top level is a scope, and so is each quantifier and each function that's made from shared quantifiers. What was popped is written again if it's needed. The rule leaves out the parts of a pattern that mention its quantifier's variables, which are always written in full.
- **Nested quantifiers aren't copied.** However many binders share a quantifier that holds others, they use one copy of it, as a function if need be. That function takes just those of its variables that are bound around at least one call.
- **Never lifted.** Wherever a term is used, it's placed in the innermost quantifier or such function around that use which binds one of its variables, or at the top level if there's none.
- **Declared again.** Each unbound variable, sort, function and top-level name is declared or defined before it's needed, again if it's needed after it was popped, and never twice at once. A sort or a function is declared just before a term that needs it.
- **Asked in time.** Each request for a model or values comes straight after its check or another request, with no declaration or definition in between. The rules above cover the terms that it asks for.

Proved of the symbols and the maps of one script:
- Each variable, sort or function has at most one symbol, which nothing else has. It's a letter followed by letters, digits and underscores. No two shared terms have the same name at once.
- The maps have just those symbols, including one for everything that's declared. They lead from each to its variable's name, sort and term, its sort's name, or its function's name, signature and handle.

If you add commands and call `script()` again, a symbol may stand for something else. So **read a solver's answers with the maps of the script that it was given.**

The proofs are about calls that return, and put no bound on a script's size or on the time that a call takes. That `script()` always ends, and never panics, is only tested.

Only tested:
- The text is well sorted, means the formulas that were built, has each pattern on its quantifier, asks for just your terms in your order while the solver has its model, keeps the plan's rules and agrees with the maps. A separate, strict reader (tests/reader.tests) checks all of that on hundreds of random scripts, with nested arrays, declared sorts and functions, quantifiers, patterns, checkpoints, models and values.
- A script that asks for a model or values turns on `:produce-models`, and a variable that's only ever bound is in the map.
- Each operator's call, such as `less`, uses the right operator and operands, a quantifier lists its variables in your order, and a refusal gives the right reason.
- Reuse doesn't make a script grow exponentially, deep terms don't overflow the stack, and large formulas of several shapes stay within a limit on memory.
- Each example above prints what's shown, and passes `stet prove`, in a project of its own.

The tests don't run a real solver.

Checked on every call: that each term or function is this Builder's. It recognizes one by its position and a 64-bit hash of it. That different ones get different hashes is only tested, and someone who set out to could make two collide.
