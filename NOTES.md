# Notes

## Open questions
- **What gives way when two of the spec's promises conflict?** Take `t1 = (forall x1. t0) and (exists x1. t0)`, then `t2 = (forall x2. t1) and (exists x2. t1)`, and so on, where `t0` mentions every x. If each term's text stays inside the quantifiers that it depends on, the script doubles at every level. So in this one case, a quantifier that holds other quantifiers and is needed under different binders of its variables, the text is written once as a function of those variables, and its *calls* stay inside the binders. We read "not lifted outside a quantifier" as allowing that, since no variable is parted from its binder. The other choice would be to refuse such formulas.

## Rules that must always hold
1. The solver reads the formulas that I built, in the order that I gave them.
2. A term of the wrong type is refused when I build it, and a refused call changes nothing.
3. A shared compound term is written once per scope, so reuse never makes my script grow exponentially.
4. No term is lifted outside a quantifier that it depends on, and none is captured by a quantifier that it doesn't belong to.
5. Every symbol is declared before it's used, never twice at once, and again if I need it after its checkpoint was popped.
6. Whatever I call my variables, each gets a legal name of its own, and the map leads from that name back to it.
