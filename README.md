# smtlib
A Stet package that writes formulas as SMT-LIB 2.6 scripts, for solvers such as Z3 and cvc5. You build Boolean, integer and array terms, with quantifiers and checkpoints. It checks their types, names the repeated subterms, and puts each declaration where the solver needs it. Running the solver is up to you.

Add it to your project with `stet add DIR local/smtlib`, where DIR is this folder.

```stet
import local/smtlib { Builder }

fn main() {
  var smt = Builder()
  x = smt.variable("x", :int)
  square = smt.multiply([x, x])

  smt.push()
  smt.assert(smt.less(smt.add([square, square]), x))
  smt.check_sat()
  smt.pop()

  smt.assert(smt.equal(square, smt.int(49)))
  smt.check_sat()

  script = smt.script()
  Console.print(script.text)
  for symbol, variable in script.variables { Console.print("; {symbol} is {variable.name}") }
}
```
```smt2
(set-logic ALL)
(push 1)
(declare-fun x_1 () Int)
(define-fun $1 () Int (* x_1 x_1))
(assert (< (+ $1 $1) x_1))
(check-sat)
(pop 1)
(declare-fun x_1 () Int)
(assert (= (* x_1 x_1) 49))
(check-sat)

; x_1 is x
```
demo/main.stet is a longer example, with arrays and quantifiers.

## A Builder's calls
| For | Calls |
|-|-|
| Variables | `variable(name, sort)`, where a sort is `:bool`, `:int` or `:array(index, element)` |
| Literals | `bool`, `int`, `big_int` |
| Logic | `not`, `and([…])`, `or([…])`, `xor`, `implies` |
| Terms of any sort | `equal`, `distinct([…])`, `ite`, `sort_of` |
| Arithmetic | `add([…])`, `multiply([…])`, `subtract`, `negate`, `abs`, `div`, `mod` |
| Order | `less`, `at_most`, `greater`, `at_least` |
| Arrays | `select(array, index)`, `store(array, index, value)` |
| Quantifiers | `forall([variables], body)`, `exists([variables], body)` |
| Commands | `assert`, `push`, `pop`, `check_sat`, `get_model` |
| The result | `script()` or `script(logic: "QF_LIA")`, which has the `text`, and a map, `variables`, from each symbol to its variable's `name`, `sort` and `term` |

A call fails with a `Problem` if, for instance, its operands have the wrong sorts or there's no checkpoint to pop. A term stays usable after a pop. A variable can be bound by any number of quantifiers, and used outside them too.

## Where a shared term goes
- If it depends on no quantifier around it, it becomes a `define-fun` before the first assertion that needs it. Later assertions use that name until it's popped.
- Otherwise it becomes a `let` just inside the innermost quantifier that it depends on.
- Nested quantifiers that are needed under several binders of their variables become one function of those variables, which is called under each binder. Copies of them could grow exponentially.

A formula of 400,000 terms, nested 300,000 deep, is built and written in under a second, and ten times that takes 5 to 11 seconds and up to 4 GB.

## What's proved, and what's tested
Proved:
- The type checker accepts exactly the operands that SMT-LIB's signatures allow, for the operators and operand counts above. Every term in a Builder is well typed.
- A call that's refused leaves the Builder as it was.
- A pop is refused exactly when no checkpoint is open.
- The symbol that's made from any name and number is a letter followed by letters, digits and underscores, and different numbers give different symbols. A shared term's symbol is never one of those. That each variable gets its own number is only tested.

Only tested:
- The text means the formulas that were built, writes each compound term once per scope, keeps every variable under its own binder, declares each symbol where it's needed, and agrees with the map. A separate, strict reader (tests/reader.tests) checks all of that on hundreds of random scripts.
- Scripts stay small under heavy reuse, and deep terms don't overflow the stack.

The tests don't run a real solver.

Checked on every call: that a term belongs to the Builder that it's given to, by a 64-bit hash of the term.
