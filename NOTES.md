# Notes

## Rules that must always hold
1. The solver reads the formulas that I built, in the order that I gave them.
2. A term of the wrong type is refused when I build it, and a refused call has no effect on any later answer.
3. A shared compound term is written once per scope, so reuse never makes my script grow exponentially. The exception is the parts of a pattern that mention its quantifier's variables, which are written in full.
4. No term is lifted outside a quantifier that it depends on, and none is captured by a quantifier that it doesn't belong to. Writing shared quantifiers as a generated function of their variables isn't lifting, since no variable is parted from its binder.
5. Every variable, sort and function is declared before the solver reads it, never twice at once, and again if I need it after its checkpoint was popped.
6. Each script stands alone, and is read with its own maps. Whatever I call my variables, sorts and functions, each gets a legal symbol of its own and keeps it throughout that script, and the maps lead from the symbol back to it.
7. Every pattern reaches the solver on the quantifier that I gave it to, wherever that's written, and means the terms that I built.
8. The solver is asked for just the terms that I gave, in my order, while it still has what my last check found.

## Other rules
- A name stands for one variable, and for one function, throughout a Builder, whatever is pushed or popped.
- A declared sort is just its name, so it's the same in every Builder, and is never a built-in one. A message puts its name in double quotes, to tell "Int" from Int.
- A term or a function from another Builder is accepted only if this one has the same one at the same position, as a copy of a Builder does.
- A variable, a sort or a function that no assertion or request for values needs isn't declared, and isn't in the maps. A sort or a function is needed even if only a binder or a pattern has it. A variable that's only ever bound is in the map, but isn't declared.
- Terms are the same only if they're built the same way: `x + y` isn't `y + x`, and quantifiers differ if their variables or their patterns do, even just in order.
- Nothing is simplified, except for lists that SMT-LIB would reject. `and`, `or`, `add` and `multiply` give their identity for no terms and the term itself for one, and `distinct` of fewer than two is true. A variable that's listed twice is bound once. A quantifier with no variables is its body, and can have no patterns.
- Patterns and their terms are written in the order given, repeats included. A use in a pattern never earns a term one of the quantifier's own `let`s. A part that doesn't mention the quantifier's variables counts as used each time that the pattern's text has it.
- A generated function has its parameters in the order that the Builder's quantifiers first bound them, counting those that aren't in the script.
- A literal is never named, even a negative one, since a solver's linear logics want to see a coefficient as a number.
- A request for values counts as a use of each term, each time that it's listed, so a term may get its name before an earlier assertion. It may ask about what was popped, and a variable that's bound elsewhere is the declared one there. What's declared or defined for it is in a model from the same check too.
- The logic is `ALL` unless the caller names one, and the formulas aren't checked against it.
- A script that asks for a model or values starts by turning on `:produce-models`, once. A script may end with checkpoints still open, and has no `check-sat` or `exit` that wasn't asked for.
- The costs under README.md's limits are accepted, both the large scripts that follow from sharing once per scope and the slow cases. Any other shape that's found to cost far more than its formula and its script is added there. Otherwise a few quantifiers cost within a few times what the formula does without them.
