# Reviews

## 2027-01-07, at beafb7f
**No bug found.**

### What I tried
All of it went through a built caller, which isn't committed.
- Random problems against a brute-force model of my own, in Python: about 180,000 searches for matches (with and without given bindings), 85,000 for portions and 170,000 rewritings, checked step by step. They had ties, empty and one-argument operators, variables in subjects and given values, functions that decline, deep terms, and budgets given 1, 7 or 40 steps at a time. No answer differed. One more, a rewriting whose rule changes nothing, didn't finish on endless refills, and reports `OutOfBudget` on the default (item 1 below).
- Sizes: given runs and sums of 200,000 terms, 50,000 given names, 50,000 rules, and terms five or six million levels deep as a subject, a given value and a replacement. None panicked. The ticket's case 7 took 10 ms.
- About 40 lists of rules, for everyday algebra or that loop or grow. Each finished or ran out of the default budget within 1.5 s.
- Odd names and near-numbers, a search copied midway, and README.md's three examples in a project of their own.

### For the owner to decide
Each of these keeps to README.md, NOTES.md or the ticket, but could hurt a user. The worst is first. `plus` is associative and commutative, and `dot` is only associative.
1. **The obvious rule to unwrap a sum of one stops rewriting on any sum of 17 different terms.** `plus(?x)` to `?x` turns `f(plus(a))` into `f(a)`, and a user will want it, since `plus(a)` isn't `a`. But on `plus(a0, …, a16)`, which it doesn't change, `rewrite` fails with `OutOfBudget`. Each term doubles the cost: 22 terms took 558 million steps, 16 s and 670 MB. A `dot` of 300 runs out too. With `Rule.apply`, the same rule returns `plus(a, b)` unchanged and not none, so a loop until none never ends. Should a pattern be able to ask for exactly one argument, or README.md warn of this rule?
2. **Going on from an earlier match can silently miss a match that the two premises share.** `plus(?m*)` matches `plus(b, a)` with `m = [a, b]`. Given that, `dot(?m*)` has no match in `dot(b, a)`. Yet `pair(plus(?m*), dot(?m*))` matches the pair of them, with `m = [b, a]`. The ticket says that a run keeps the order given, but here the package chose that order. Should README.md say to match the ordered premise first?
3. **"No match" can come where some bindings do give the subject.** `pair(?x, plus(?x, b))` has none in `pair(plus(a), plus(a, b))`, though it has one when given `x = plus(a)`. Nor has `pair(f(?r*), plus(?r*))` in `pair(f(plus(a, b), c), plus(a, b, c))`. Sums of one arise easily: `plus(0, ?r*)` to `plus(?r*)` makes them. NOTES.md already asks about the first case.
4. **The budget of `Rule.apply` doesn't limit memory.** A replacement with `?x` 100 times, for a value of 100,000 nodes, succeeds on a budget of 200,000, and my caller took 1.8 GB to build and print it. That matters if strangers supply the rules.
5. **A refused value gets a misleading message.** Given `n = x`, `times(?n?number, ?r+)` fails with "?n is used as more than one kind of variable", though the pattern uses it once. The ticket asks for that failure, but its words could cover both cases.

I also saw the other limits that README.md names, and they seem harmless. Its hopeless search runs out in 0.15 s. `==` on terms six million deep stops the program, where `are_equal` works. Preparing a pattern took up to 0.2 s for 2,000 variables, 4 s for 8,000 and over a minute for 32,000.
