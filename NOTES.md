# Notes

## Open questions
None.

## Rules that must always hold
1. The solver reads the formulas that I built, in the order that I gave them.
2. A term of the wrong type is refused when I build it, and a refused call has no effect on any later answer.
3. A shared compound term is written once per scope, so reuse never makes my script grow exponentially. The exception is the parts of a pattern that mention its quantifier's variables, which are written in full.
4. No term is lifted outside a quantifier that it depends on, and none is captured by a quantifier that it doesn't belong to.
5. Every variable, sort and function is declared before the solver reads it, never twice at once, and again if I need it after its checkpoint was popped.
6. Whatever I call my variables, sorts and functions, each gets a legal symbol of its own and keeps it throughout one script, and that script's maps lead from the symbol back to it. A later script from the same Builder may use the symbol for something else, so each is read with its own maps.
7. Every pattern reaches the solver on the quantifier that I gave it to, wherever that's written, and means the terms that I built.
8. The solver is asked for just the terms that I gave, in my order, while it still has what my last check found.

## Other rules
- A name stands for one variable in a Builder, whatever is pushed or popped. Asking for it with a second sort is refused.
- A name stands for one function in a Builder too. A second signature is refused, and so is one with no arguments. One text may name a variable, a function and a sort at once.
- A declared sort is just its name, so it's the same in every Builder, and is never a built-in one. A message puts its name in double quotes, to tell "Int" from Int.
- A term or a function from another Builder is refused, unless this one has the same one at the same position, as a copy of a Builder does.
- A sort or a function is declared with the first assertion or request for values whose text needs it, even if only for a binder or a pattern. One that's never needed isn't declared and isn't in the result.
- A variable keeps one symbol for the whole script. One that no assertion or request for values mentions isn't declared and isn't in the map. One that's only ever bound is in the map, but isn't declared.
- Terms are the same only if they're built the same way: `x + y` isn't `y + x`, and quantifiers differ if their variables or their patterns do, even just in order.
- Nothing is simplified, except for lists that SMT-LIB would reject. `and`, `or`, `add` and `multiply` give their identity for no terms and the term itself for one, `distinct` of fewer than two is true, a quantifier with no variables is its body, and a variable that's listed twice is bound once.
- A quantifier is refused unless each of its patterns has a term, and the terms of each together mention every variable that it binds. Each term has to apply a declared function or read an array, mention one of those variables, hold no quantifier, and have at most 1,000 applications that mention those variables when it's written in full. So a quantifier with no variables can have no patterns.
- Patterns and their terms are written in the order given, repeats included. A use in a pattern never earns a term one of the quantifier's own `let`s. A part that doesn't mention the quantifier's variables counts as used each time that the pattern's text has it.
- Nested quantifiers that are shared under different binders of their variables are written once, as a function of those variables, and called under each binder. That isn't lifting, since no variable is parted from its binder.
- Each binder and each such function is a scope of its own. So a quantifier that holds no others is copied under each binder of its variables, and each function has its own copy of a term that depends on its parameters. Every call passes each variable that's bound around any call. The large scripts that this can give are accepted, as are those from a long literal that's used often.
- Such a function's parameters are in the order that the Builder's quantifiers first bound them, counting those that aren't in the script.
- A literal is never named, even a negative one, since a solver's linear logics want to see a coefficient as a number.
- Nothing is moved ahead of a push. A term that's first needed inside each of several checkpoints is written in each, and the large scripts that this can give are accepted.
- `get_model` and `get_value` are refused unless the command before is `check_sat` or one of those two. A script that has either starts by turning on `:produce-models`, once.
- `get_value` is also refused if it has no terms, or if one holds a quantifier. It may ask about variables, sorts and functions that no assertion mentions, or that were popped. A variable that's bound elsewhere is the declared one there.
- A declaration or a definition would make the solver discard what it found. So those that a request for values is the first to need go just before its check, and a model from that check has them too.
- A request for values counts as a use of each term, each time that it's listed. So a shared term is asked for by its name, and may get that name before an earlier assertion.
- The logic is `ALL` unless the caller names one, and the formulas aren't checked against it.
- A script may end with checkpoints still open, and has no `check-sat` or `exit` that wasn't asked for.
- Each script stands alone, and needn't begin with an earlier one from the same Builder. So its new lines can't just be sent to a running solver.
- A few quantifiers cost within a few times what the formula does without them, a discarded term about what it took to build, and a refused pattern about what an accepted one does. A shape that's known to cost far more than its formula and its script goes in README.md's limits, which don't claim to be complete.
- A large term may be searched again when a variable is free in one pattern and bound for another. That's an accepted limit: 30,000 such nested axioms over a growing array take about two minutes.
