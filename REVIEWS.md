# Reviews

## 2027-01-07, at beafb7f
**No bug found.**

### What I tried
All of it went through a built caller, which isn't committed.
- Random problems against a brute-force model of my own, in Python: about 180,000 searches for matches (with and without given bindings), 85,000 for portions and 170,000 rewritings, checked step by step. They had ties, empty and one-argument operators, variables in subjects and given values, functions that decline, deep terms, and budgets given 1, 7 or 40 steps at a time. No answer differed. One more, a rewriting whose rule changes nothing, didn't finish on endless refills, and reports `OutOfBudget` on the default (item 1 below).
- Sizes: given runs and sums of 200,000 terms, 50,000 given names, 50,000 rules, and terms five or six million levels deep as a subject, a given value and a replacement. None panicked. The ticket's case 7 took 10 ms.
- About 40 lists of rules, for everyday algebra or that loop or grow. Each finished or ran out of the default budget within 1.5 s.
- Odd names and near-numbers, a search copied midway, and README.md's three examples in a project of their own.

### For the owner to decide
Each of these keeps to README.md, NOTES.md or the ticket, but could hurt a user. The worst is first. `plus` is associative and commutative, and `dot` is only associative.
1. **The obvious rule to unwrap a sum of one stops rewriting on any sum of 17 different terms.** `plus(?x)` to `?x` turns `f(plus(a))` into `f(a)`, and a user will want it, since `plus(a)` isn't `a`. But on `plus(a0, …, a16)`, which it doesn't change, `rewrite` fails with `OutOfBudget`. Each term doubles the cost: 22 terms took 558 million steps, 16 s and 670 MB. A `dot` of 300 runs out too. With `Rule.apply`, the same rule returns `plus(a, b)` unchanged and not none, so a loop until none never ends. Should a pattern be able to ask for exactly one argument, or README.md warn of this rule?
2. **Going on from an earlier match can silently miss a match that the two premises share.** `plus(?m*)` matches `plus(b, a)` with `m = [a, b]`. Given that, `dot(?m*)` has no match in `dot(b, a)`. Yet `pair(plus(?m*), dot(?m*))` matches the pair of them, with `m = [b, a]`. The ticket says that a run keeps the order given, but here the package chose that order. Should README.md say to match the ordered premise first?
3. **"No match" can come where some bindings do give the subject.** `pair(?x, plus(?x, b))` has none in `pair(plus(a), plus(a, b))`, though it has one when given `x = plus(a)`. Nor has `pair(f(?r*), plus(?r*))` in `pair(f(plus(a, b), c), plus(a, b, c))`. Sums of one arise easily: `plus(0, ?r*)` to `plus(?r*)` makes them. NOTES.md already asks about the first case.
4. **The budget of `Rule.apply` doesn't limit memory.** A replacement with `?x` 100 times, for a value of 100,000 nodes, succeeds on a budget of 200,000, and my caller took 1.8 GB to build and print it. That matters if strangers supply the rules.
5. **A refused value gets a misleading message.** Given `n = x`, `times(?n?number, ?r+)` fails with "?n is used as more than one kind of variable", though the pattern uses it once. The ticket asks for that failure, but its words could cover both cases.

I also saw the other limits that README.md names, and they seem harmless. Its hopeless search runs out in 0.15 s. `==` on terms six million deep stops the program, where `are_equal` works. Preparing a pattern took up to 0.2 s for 2,000 variables, 4 s for 8,000 and over a minute for 32,000.

## 2027-01-07, a second review, at a716acd
**One bug of speed, and one small mismatch with NOTES.md.** No search or rewriting lost a match or gave a false one.

### Bugs
1. **`matches_given` takes minutes over many small facts, if a binding that its pattern doesn't use is large.** This is the ticket's own job, of matching one fact and then trying each of the others:
   ```stet
   facts = List.filled_by(40_000, i => parse("le(a{i}, a{i + 1})"))
   first = Pattern(Laws(), parse("facts(le(?x, ?y), ?others*)"))
   second = Pattern(Laws(), parse("le(?y, ?z)"))
   known = first.matches(:apply("facts", facts)).first() else panic("it matches")
   others = known.run("others") else panic("it's bound")

   var found = 0
   for fact in others { found += second.matches_given(fact, known).count() }
   ```
   - **The right answer** is one match, in well under a second. The ticket and README.md say that a call costs about what preparing and searching the pattern would with the values written in, and here that's `le(a1, ?z)`. They add a copy of the bindings for each match, but all the calls except one have no match.
   - **The program** found the one match in 192 s. Preparing and searching `le(a1, ?z)` afresh for each fact took 0.13 s. Filtering plain `matches` by `y`, which the ticket set out to replace, took 0.04 s. The time is quadratic: 1.9 s for 5,000 facts, 7.7 s for 10,000 and 31 s for 20,000. A call with no match uses just 3 steps of its budget, so no budget stops it, and `stet check` gives no warning about it.
   - **One large term does it too.** After `le(?x, ?y)` matches `le(S, b)`, trying `le(?y, ?z)` on 10,000 facts takes 0.03 s if S is a sum of one term, 1 s for 10,000 terms and 20 s for 100,000.
2. **Small: values aren't always sorted as NOTES.md says.** It says "shallower terms first, and then by name, byte by byte", and that a variable in a subject is a leaf like an atom. So with `plus` commutative, `?a` should come first in the normal form of `plus(?a, z, a(), b)`. Both `normalize` and a match of `?x` give `plus(b, z, ?a, a())`. The order is the same every time, so this only hurts a caller who works it out from those words.

### What I tried
All of it went through built callers, which aren't committed. I looked where the first review didn't: at problems too large for brute force, at many calls in a row, and at older versions.
- 16,000 patterns with a planted match, in subjects of up to 450 nodes. I shuffled and regrouped each, renamed its variables, and gave some of its values. In every search that finished, the planted match turned up, none came twice, and the variants agreed.
- 15,000 rewritings of terms up to 30 levels deep, by patterns cut from them, against a plain loop over `portions`. About 3,500 of them took a survey. All 43,000 steps agreed.
- 30,000 searches against the package as it was at 9249257, before the last three features. The first 100 matches or portions of each were the same, in the same order.
- Every Unicode character, alone and at each end of a name, printed and parsed back as an atom, an operator and each kind of variable. Also about 25 broken or oddly spaced texts.
- About 40 timed shapes of search and rewriting. Every one that ran out of the default budget did so within 1.6 s.
- One pattern and one rewriter shared by 2,000 tasks, and `stet release` of a program that imports the package. Using a search again after `for` or `list()` is refused by the compiler.

### For the owner to decide
These keep to the documents, but could hurt a user. The worst is first. `plus` is associative and commutative, and `dot` is only associative.
1. **README.md's own simplifier runs out of budget on a sum that it doesn't change.** Its `add` declines decimals, and on the `plus` of the 140 numbers `0.5` to `139.5`, rewriting by that rule fails with `OutOfBudget`. README.md only gives the cost of 1,000 numbers that do add up. Should it warn that a function which declines is asked about every pair?
2. **A variable's name can decide whether a search gets an answer.** Let S be `a0` to `a17`. `pair(plus(?z, ?y), plus(?z, ?y, ?y))` finds its match in `pair(plus(S, b), plus(S, b, b))` in 228 steps. With `?x` in place of `?z`, it runs out of the default budget before that match.
3. **A run that's shared by an unordered and an ordered operator is costly, even if it's short.** `pair(plus(?r*), dot(?p*, ?r*, ?q*))` runs out of the default budget before its match, on `plus(a, b, c)` and a `dot` that has `c, a, b` amid 500 other atoms. It spends those 10 million steps in 2 ms.
4. **A byte order mark silently becomes part of the first name.** Text that starts with one, as a file from some editors does, parses to a `plus(a, b)` that looks right when it's printed. But `plus(?x, b)` has no match in it.
5. **A rewriter's memory grows with its rules times its laws.** 5,000 tiny rules take 12 MB with two operators declared associative and commutative, 80 MB with 100, and 1.3 GB with 2,000.
