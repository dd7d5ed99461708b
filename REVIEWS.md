# Reviews

## 2027-01-08, at 887a445
I found no wrong script and no panic. I found two inputs that take minutes where a second would do, and large scripts that README.md says can't happen.

### What I tried
All of it ran from built programs that import the package. There was no solver to read the scripts.
- 100,000 random programs, against a model and a reader that I wrote in Python. I compared each refusal, each command's meaning, the declarations, the sharing and the maps, and none differed. They had odd names, extreme integers, nested arrays, shadowed variables and checkpoints. About 70,000 asked for values, 40,000 had patterns, and 4,400 had quantifiers that became functions.
- 100,000 nested checkpoints with a request in each, a term doubled 200,000 times and asked for 200,000 times, and 100,000 levels of shared quantifiers that shadow each other. Each took under 2 seconds.
- Pairs of large inputs that differ in one call, two scripts from one Builder, and most of the gaps that README.md names.

### Bugs
Every variable below is an integer, except the array m.

**1. A quantifier that's never used makes `script()` take 4 minutes, not half a second.**
```stet
var smt = Builder()
xs = List.filled_by(100_000, k => smt.variable("x{k}", :int))
(z, u, w) = (smt.variable("z", :int), smt.variable("u", :int), smt.variable("w", :int))
sum = smt.add(xs)
q = smt.forall([u], smt.exists([w], smt.less(smt.add([sum, z, u]), w)))
_ = smt.exists(xs, smt.less(sum, smt.int(0)))  // This is never asserted.
for k in 0..100_000 { smt.assert(smt.forall([z], smt.or([q, smt.equal(z, smt.int(k))]))) }
text = smt.script().text
```
- Right answer: a few seconds at most. It's none of README.md's large cases, and it says that otherwise time grows about in step with a formula's size, with "a few seconds" for 400,000 terms and 100,000 bound variables. This has 500,000 terms.
- What it did: `script()` took 236 s. Without the commented line it took 0.5 s, and gave the very same 12 MB of text. With 10,000 in place of both 100,000s it took 1.4 s, and with 20,000 it took 7 s.

**2. Refused patterns that share a large term take minutes.** A verifier might try a pattern, and do without it if it's refused. For r in 0..50,000, set m to `store(m, a_r, r)`, where a_r is a new variable. Try "for all i and j, m[i] <= m[j]" with the pattern [m[i]], which is rightly refused. Catch that, and assert the quantifier with no pattern.
- Right answer: about a second. README.md's one exception to searching a shared term once is a variable that's free in one pattern and then bound for another, and there's none here.
- What it did: building took 227 s, and 1.3 s for 5,000 rounds. With the legal pattern [m[i], m[j]], all 50,000 took 0.2 s.

**3. Scripts grow quadratically outside README.md's "three cases".**
- Input A: apply f to x 3,000 times to get t. For k in 0..3,000, assert "for all x, t < k". No quantifier is shared or nested. Those 12,000 terms gave 54 MB, and took 8 s and 1.8 GB. With 1,000 they gave 6 MB.
- Input B: take bug 1 with 3,000 in place of both 100,000s, and `smt.assert(smt.exists(xs, q))` in place of the commented line. That one assertion takes the script from 0.3 MB to 93 MB. With 10,000, which is 50,000 terms, it's 1.08 GB.
- Right answer: by README.md, time and memory "about in step with a formula's size". A follows from NOTES.md's rule that each binder is a scope, so there it's probably README.md that's wrong. B isn't among the costs that the owner accepted.

### For the owner to decide
- **Is the cost of searching a pattern again acceptable?** README.md names it, but not its size. With m growing as in bug 2, assert in each of 30,000 rounds "for all j, with the pattern [g(j)], for all i, with the pattern [f(g(j), m[i])], f(g(j), m[i]) >= 0". Building took 135 s. With f's arguments the other way round it took 0.1 s.
- **Should a symbol stay the same from one `script()` to the next?** Let q be "for all α, α * α >= 0", and assert "q and β < 0". In that script `v___1` is β and `v___2` is α. Now assert q, and in the next script they've swapped. Each script's own map is right, but a caller who keeps the first map reads the wrong variable, with no warning. NOTES.md says both "keeps it" and "for the whole script".
- **Should a later script begin with the earlier one?** Assert x + 1 < 0, check, and take the script. Ask for [x + 1], and the next script has a new first line, a new definition and a reworded assertion. So a caller who sees `sat` and then wants values can't send just the new lines, and has to run the whole check again.
