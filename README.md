# smtlib
A Stet package that writes formulas as SMT-LIB 2.6 scripts, for solvers such as Z3 and cvc5. You build Boolean, integer and array terms, with quantifiers and checkpoints. It checks their types, names the repeated subterms, and puts each declaration where the solver needs it. Running the solver is up to you.

Add it to your project with `stet add DIR local/smtlib`, where DIR is this folder.

```stet
import local/smtlib { Builder }

fn main() {
  var smt = Builder()
  x = smt.variable("x", :int)
  square = smt.multiply([x, x])

  smt.push()
  smt.assert(smt.less(smt.add([square, square]), x))
  smt.check_sat()
  smt.pop()

  smt.assert(smt.equal(square, smt.int(49)))
  smt.check_sat()

  script = smt.script()
  Console.print(script.text)
  for symbol, variable in script.variables { Console.print("; {symbol} is {variable.name}") }
}
```
```smt2
(set-logic ALL)
(push 1)
(declare-fun x_1 () Int)
(define-fun $1 () Int (* x_1 x_1))
(assert (< (+ $1 $1) x_1))
(check-sat)
(pop 1)
(declare-fun x_1 () Int)
(assert (= (* x_1 x_1) 49))
(check-sat)

; x_1 is x
```
demo/main.stet is a longer example, with arrays and quantifiers.

## A Builder's calls
| For | Calls |
|-|-|
| Variables | `variable(name, sort)`, where a sort is `:bool`, `:int` or `:array(index, element)` |
| Literals | `bool`, `int`, `big_int` |
| Logic | `not`, `and([…])`, `or([…])`, `xor`, `implies` |
| Terms of any sort | `equal`, `distinct([…])`, `ite`, `sort_of` |
| Arithmetic | `add([…])`, `multiply([…])`, `subtract`, `negate`, `abs`, `div`, `mod` |
| Order | `less`, `at_most`, `greater`, `at_least` |
| Arrays | `select(array, index)`, `store(array, index, value)` |
| Quantifiers | `forall([variables], body)`, `exists([variables], body)` |
| Commands | `assert`, `push`, `pop`, `check_sat`, `get_model` |
| The result | `script()` or `script(logic: "QF_LIA")`, which has the `text`, and a map, `variables`, from each symbol to its variable's `name`, `sort` and `term` |

A call fails with a `Problem` if, for instance, its operands have the wrong sorts or there's no checkpoint to pop. A term stays usable after a pop. A variable can be bound by any number of quantifiers, and used outside them too.

## Where a shared term goes
- If it depends on no quantifier around it, it becomes a `define-fun` before the first assertion that needs it. Later assertions use that name until it's popped.
- Otherwise it becomes a `let` just inside the innermost quantifier that it depends on.
- Nested quantifiers that are needed under several binders of their variables become one function of those variables, which is called under each binder. Copies of them could grow exponentially. A function has its own copy of each term that depends on its parameters.

So a term is written again under each binder of its variables, and reuse under many binders can still make a large script. If 200 assertions each bind `x` around the same 200 quantifiers over `y`, and those share one body that uses both, that body is written 40,000 times.

Otherwise time and memory grow about in step with a formula's size. One of 400,000 terms, nested 300,000 deep, is built and written in under a second, or in a few seconds and up to 1 GB if it also binds 100,000 variables. Ten times that takes from 5 seconds to over half a minute, and 4 GB or more.

## What's proved, and what's tested
`script()` first makes a *plan*, which says where each term goes and what's declared or defined before each command, and then writes that plan as text. The spec's three promises are proved of the plan. **That the text follows the plan is only tested.**

Proved of a Builder's calls:
- The type checker accepts exactly the operands that SMT-LIB's signatures allow, for the operators and operand counts above. Every term in a Builder is well typed, none is stored twice, and every assertion is Boolean.
- A call that's refused leaves the Builder as it was, and no call changes an earlier term or command.
- A call is refused exactly when it has the wrong sorts or a term that fails the check below, gives a name a second sort, binds something other than a variable, pops with no checkpoint open, or asks for a model other than straight after a check or another model.
- Otherwise it returns the term, or adds the one command, that you asked for. That each one-line call, such as `less`, passes on the right operator and operands is only tested, and so is the order of a quantifier's variables.

Proved of the plan that `script()` writes from (output/placement/rules.stet and output/schedule/rules.stet have the exact words):
- It has your commands in order, and each term has the operands that you gave it.
- **Once per scope.** A term has one copy in each scope that it belongs to, and a compound term that's used twice there gets a name. A quantifier that holds others has just one copy that isn't a call, however many binders share it. No bound on a script's size is proved.
- **Never lifted.** Wherever a term is used, it belongs to the innermost quantifier around that use which binds one of its variables, or to the top level if there's none. A function's parameters count as such a quantifier. They're just those variables of its body that are bound around at least one of its calls, and each call passes them from the binders around that call.
- **Declared again.** Each unbound variable and each top-level name that a command needs is introduced before it and hasn't been popped since. None is introduced while the solver still has it.

Proved of the symbols and the map:
- A variable's symbol is a letter followed by letters, digits and underscores. It never changes, and no other variable or shared term has it. No two shared terms have the same name at once.
- The map has just the symbols that variables were given, including each one that's declared, and leads from each to that variable's name, sort and term.

The proofs are about calls that return. That `script()` always ends, and never panics, is only tested.

Only tested:
- The text is well sorted, means the formulas that were built, keeps the three promises and agrees with the map. A separate, strict reader (tests/reader.tests) checks all of that on hundreds of random scripts, with nested arrays, quantifiers, checkpoints and models.
- Reuse doesn't make a script grow exponentially, deep terms don't overflow the stack, and large formulas of several shapes stay within a limit on memory.
- The example above prints what's shown, and passes `stet prove`, in a project of its own.

The tests don't run a real solver.

Checked on every call: that the Builder has the term that it's given, by the term's position and a 64-bit hash of it. That different terms get different hashes is only tested, and someone who set out to could make two collide.
