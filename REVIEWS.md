# Reviews

## 2027-01-08, at 887a445
I found no wrong script and no panic. I found two inputs that take minutes where a second would do, and large scripts that README.md says can't happen.

### What I tried
All of it ran from built programs that import the package. There was no solver to read the scripts.
- 100,000 random programs, against a model and a reader that I wrote in Python. I compared each refusal, each command's meaning, the declarations, the sharing and the maps, and none differed. They had odd names, extreme integers, nested arrays, shadowed variables and checkpoints. About 70,000 asked for values, 40,000 had patterns, and 4,400 had quantifiers that became functions.
- 100,000 nested checkpoints with a request in each, a term doubled 200,000 times and asked for 200,000 times, and 100,000 levels of shared quantifiers that shadow each other. Each took under 2 seconds.
- Pairs of large inputs that differ in one call, two scripts from one Builder, and most of the gaps that README.md names.

### Bugs
Every variable below is an integer, except the array m.

**1. A quantifier that's never used makes `script()` take 4 minutes, not half a second.**
```stet
var smt = Builder()
xs = List.filled_by(100_000, k => smt.variable("x{k}", :int))
(z, u, w) = (smt.variable("z", :int), smt.variable("u", :int), smt.variable("w", :int))
sum = smt.add(xs)
q = smt.forall([u], smt.exists([w], smt.less(smt.add([sum, z, u]), w)))
_ = smt.exists(xs, smt.less(sum, smt.int(0)))  // This is never asserted.
for k in 0..100_000 { smt.assert(smt.forall([z], smt.or([q, smt.equal(z, smt.int(k))]))) }
text = smt.script().text
```
- Right answer: a few seconds at most. It's none of README.md's large cases, and it says that otherwise time grows about in step with a formula's size, with "a few seconds" for 400,000 terms and 100,000 bound variables. This has 500,000 terms.
- What it did: `script()` took 236 s. Without the commented line it took 0.5 s, and gave the very same 12 MB of text. With 10,000 in place of both 100,000s it took 1.4 s, and with 20,000 it took 7 s.

**2. Refused patterns that share a large term take minutes.** A verifier might try a pattern, and do without it if it's refused. For r in 0..50,000, set m to `store(m, a_r, r)`, where a_r is a new variable. Try "for all i and j, m[i] <= m[j]" with the pattern [m[i]], which is rightly refused. Catch that, and assert the quantifier with no pattern.
- Right answer: about a second. README.md's one exception to searching a shared term once is a variable that's free in one pattern and then bound for another, and there's none here.
- What it did: building took 227 s, and 1.3 s for 5,000 rounds. With the legal pattern [m[i], m[j]], all 50,000 took 0.2 s.

**3. Scripts grow quadratically outside README.md's "three cases".**
- Input A: apply f to x 3,000 times to get t. For k in 0..3,000, assert "for all x, t < k". No quantifier is shared or nested. Those 12,000 terms gave 54 MB, and took 8 s and 1.8 GB. With 1,000 they gave 6 MB.
- Input B: take bug 1 with 3,000 in place of both 100,000s, and `smt.assert(smt.exists(xs, q))` in place of the commented line. That one assertion takes the script from 0.3 MB to 93 MB. With 10,000, which is 50,000 terms, it's 1.08 GB.
- Right answer: by README.md, time and memory "about in step with a formula's size". A follows from NOTES.md's rule that each binder is a scope, so there it's probably README.md that's wrong. B isn't among the costs that the owner accepted.

### For the owner to decide
- **Is the cost of searching a pattern again acceptable?** README.md names it, but not its size. With m growing as in bug 2, assert in each of 30,000 rounds "for all j, with the pattern [g(j)], for all i, with the pattern [f(g(j), m[i])], f(g(j), m[i]) >= 0". Building took 135 s. With f's arguments the other way round it took 0.1 s.
- **Should a symbol stay the same from one `script()` to the next?** Let q be "for all α, α * α >= 0", and assert "q and β < 0". In that script `v___1` is β and `v___2` is α. Now assert q, and in the next script they've swapped. Each script's own map is right, but a caller who keeps the first map reads the wrong variable, with no warning. NOTES.md says both "keeps it" and "for the whole script".
- **Should a later script begin with the earlier one?** Assert x + 1 < 0, check, and take the script. Ask for [x + 1], and the next script has a new first line, a new definition and a reworded assertion. So a caller who sees `sat` and then wants values can't send just the new lines, and has to run the whole check again.

## 2027-01-08, second review, at cf395a7
The code is the same as above, and I too found no wrong script. I found one formula that runs out of memory, one that takes minutes, and two everyday uses whose scripts grow quadratically.

### What I tried
All of it ran from built programs that import the package, and again with no solver. These were all right:
- 5,000 scripts of quantified Boolean formulas, built from known truth tables and evaluated from their text in Python. All 166,551 assertions had the right table. Each script had quantifiers that became functions, and took its 6 variables from 700 bound ones. They also had patterns, shadowing and checkpoints.
- Copies of a Builder that part ways and are given each other's terms and functions, and copies in 64 tasks.
- Refusals' messages as an importer prints them, patterns of 1,000 and 1,001 applications, bad names for a logic, and `stet prove deps` in an importer.
- 200,000 integers that differ only in their high bits, 200,000 names that differ only in the middle, 100,000 checkpoints on top of 131,071 declared sorts and functions, and 100,000 patterns over a growing array with fresh or alternating variables. Each took under 2 seconds.
- An array sort nested 10,000 deep took 0.1 s. One nested 200,000 deep took 34 s, but didn't overflow the stack.

### Bugs
**1. Quantifying a circuit's inputs takes quadratic memory: over 16 GB for 840,000 terms.** This circuit has 20 layers of n gates, and each gate reads two from the layer before.
```stet
n = 40_000
var smt = Builder(), rng = random.new(1)
xs = List.filled_by(n, k => smt.variable("x{k}", :bool))
var layer = copy xs
for _ in 0..20 {
  other = rng.sample(layer, n)
  layer = List.filled_by(n, i => smt.xor(layer[i], other[i]))
}
smt.assert(smt.forall(xs, smt.or(layer)))
text = smt.script().text
```
- Right answer: a few seconds and about 2 GB at most. There's one quantifier, used once, so it's none of README.md's large cases. It says that time and memory otherwise grow about in step with the formula, with "a few seconds and up to 1 GB" for 400,000 terms and 100,000 bound variables.
- What it did: `script()` ran out of memory after 2 minutes, under a limit of 16 GB that I set with `tasks.isolated`. Without the `forall` it took 1 s and 0.4 GB. Doubling n doubles the text, but takes four times the memory:

  | n | Terms | Text | `script()` | Memory |
  |-|-|-|-|-|
  | 5,000 | 105,000 | 4 MB | 1.4 s | 0.3 GB |
  | 10,000 | 210,000 | 8 MB | 5 s | 1.3 GB |
  | 20,000 | 420,000 | 16 MB | 25 s | 4.9 GB |

**2. Many shared quantifiers, each used just twice, take 2 minutes and not half a second.** This resembles the first review's bug 1, but here every quantifier is asserted and none is used often. So try a fix on both.
```stet
var smt = Builder()
xs = List.filled_by(60_000, k => smt.variable("x{k}", :int))
(z, u, w) = (smt.variable("z", :int), smt.variable("u", :int), smt.variable("w", :int))
sum = smt.add(xs)
smt.assert(smt.exists(xs, smt.less(sum, smt.int(0))))  // This makes it slow.
qs = List.filled_by(60_000, k => {
  smt.forall([u], smt.exists([w], smt.less(smt.add([sum, z, u, smt.int(k)]), w)))
})
smt.assert(smt.forall([z], smt.or(qs)))
smt.assert(smt.exists([z], smt.and(qs)))
text = smt.script().text
```
- Right answer: a few seconds at most, by the same words of README.md. It has 360,000 terms, and its text is only 15 MB.
- What it did: `script()` took 120 s. Without the commented line it took 0.5 s, for 13 MB.

**3. Two everyday uses give quadratic scripts, outside README.md's "three cases".** Neither is among the first review's inputs.
- Input A is a weakest precondition for a run of branches. Make 3,000 integer variables, and let p be "their sum < 0". For each variable x, from the last to the first, set p to "(for all x, x < 0 implies p) and (for all x, x > 0 implies p)". Assert p. Those 24,000 terms gave 331 MB, and took 15 s and 1.9 GB. With 1,000 variables they gave 32 MB.
- Input B is a bounded model checker's loop, and has no quantifier. For r in 0..3,000, set the array m to `store(m, a_r, r)`, where a_r is a new variable. Then push, assert m[0] < 0, check and pop. Those 15,000 terms gave 238 MB. With 1,000 rounds they gave 25 MB.
- Right answer: by README.md, time and memory "about in step with a formula's size". B follows from NOTES.md's rule that nothing is moved ahead of a push, so there it's probably README.md's Limits that are wrong.

### For the owner to decide
- **Is the cost of "nothing is moved ahead of a push" acceptable?** Input B above is the usual way to use checkpoints, and each round writes the array's whole history again. NOTES.md has the rule, but doesn't list these scripts among the large ones that are accepted.
