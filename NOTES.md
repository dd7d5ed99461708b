# Notes

## Open questions
- **What gives way when two of the spec's promises conflict?** Take `t1 = (forall x1. t0) and (exists x1. t0)`, then `t2 = (forall x2. t1) and (exists x2. t1)`, and so on, where `t0` mentions every x. If each term's text stays inside the quantifiers that it depends on, the script doubles at every level. So in this one case, a quantifier that holds other quantifiers and is needed under different binders of its variables, the text is written once as a function of those variables, and its *calls* stay inside the binders. We read "not lifted outside a quantifier" as allowing that, since no variable is parted from its binder. The other choice would be to refuse such formulas.
- **Is it enough that a script doesn't grow exponentially?** We take each binder and each function as a scope of its own, so these three cases keep the spec's words, and are still large.
  - A quantifier that holds no others is copied under each binder of its variables, so growth can be cubic. The README's example with a body of 200 terms is 61 MB, from about 1,200 terms. Making such a quantifier a function too would leave it quadratic, but would use the reading above far more often.
  - Each function has its own copy of a term that depends on a parameter, even if one binder is around all of their calls. 2,000 functions that share a term of 2,000 parts take 34 MB. Passing that term as an argument would take under 1 MB.
  - A literal is written in full at each use, so one of 10,000 digits that's used 10,000 times takes 100 MB. Long ones could be named, except as coefficients.

## Rules that must always hold
1. The solver reads the formulas that I built, in the order that I gave them.
2. A term of the wrong type is refused when I build it, and a refused call changes nothing.
3. A shared compound term is written once per scope, so reuse never makes my script grow exponentially.
4. No term is lifted outside a quantifier that it depends on, and none is captured by a quantifier that it doesn't belong to.
5. Every symbol is declared before it's used, never twice at once, and again if I need it after its checkpoint was popped.
6. Whatever I call my variables, each gets a legal name of its own, and the map leads from that name back to it.

## Other rules
- A name stands for one variable in a Builder, whatever is pushed or popped. Asking for it with a second sort is refused.
- A term from another Builder is refused, unless this one has the same term at the same position, as a copy of a Builder does.
- A variable keeps one symbol for the whole script. One that no assertion mentions isn't declared and isn't in the map. One that's only ever bound is in the map, but isn't declared.
- Terms are the same only if they're built the same way: `x + y` isn't `y + x`, and quantifiers over different variables differ.
- Nothing is simplified, except for lists that SMT-LIB would reject. `and`, `or`, `add` and `multiply` give their identity for no terms and the term itself for one, `distinct` of fewer than two is true, a quantifier with no variables is its body, and a variable that's listed twice is bound once.
- A literal is never named, even a negative one, since a solver's linear logics want to see a coefficient as a number.
- Nothing is moved ahead of a push. A term that's first needed inside each of several checkpoints is written in each.
- `get_model` is refused unless the command before it is `check_sat` or `get_model`. A script that has one starts by turning on `:produce-models`.
- The logic is `ALL` unless the caller names one, and the formulas aren't checked against it.
- A script may end with checkpoints still open, and has no `check-sat` or `exit` that wasn't asked for.
