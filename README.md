# anyorder
Matches patterns against terms whose operators may ignore grouping (associative) or order (commutative), so that one rule about sums applies however a sum is arranged. It finds each distinct match on demand, within a budget, and can replace the portion that matched, or rewrite by a list of rules until none applies.

Add it to your project with `stet add PATH/TO/THIS/FOLDER local/anyorder`.

```stet
import local/anyorder { Laws, Pattern, Rule, parse }

fn main() {
  laws = Laws(associative: ["plus"], commutative: ["plus"])
  sum = parse("plus(c, neg(b), plus(a, b))")

  // Prints {rest = [a, c], x = b}
  pattern = Pattern(laws, parse("plus(?x, neg(?x), ?rest*)"))
  for bindings in pattern.matches(sum) { Console.print("{bindings}") }

  // Prints plus(c, 0, a)
  cancel = Rule(laws, parse("plus(?x, neg(?x))"), parse("0"))
  if cancel.apply(sum) is some(simpler) { Console.print("{simpler}") }
}
```

demo/main.stet is a small algebra simplifier, which also shows how to handle a budget that runs out.

## Terms and patterns
A `Term` is `:atom(name)`, `:apply(name, arguments)` or `:variable(name, kind)`. Build one directly, or `parse` it. Printing a term gives text that parses. A name may be a word, a number or a sign, as in `+(x, 1.5)`, and any other goes in quotes, with `""` for a quote. `parse` skips one byte order mark (U+FEFF) at the very start of a text.

The package's calls take terms of any depth. Stet's own `==` and a Map's keys recurse, and run out of stack at a few million levels, so compare such terms with `are_equal`.

| Variable | What it captures |
|-|-|
| `?x` | One argument. Under an associative operator it may also take several, as a group such as `plus(a, b)`. |
| `?xs*` | A run of any number of arguments. |
| `?xs+` | A run of at least one. |
| `?n?number` | One atom that's a number, such as `7`, `007` or `-1.5`, but not `.5`, `3.` or `1e3`. It never tries groups. A replacement may write it as `?n`. |

Patterns and subjects are flattened before they're matched, and a repeated variable has to capture equal values. A run that only appears under commutative operators has no order, so its orderings count as one match. A value that a search finds is never something that flattening would take apart, so `pair(?x, plus(?x, b))` doesn't match `pair(plus(a), plus(a, b))` unless you give it `x = plus(a)`. There are no other laws, so `plus(a)` isn't `a`. To rewrite a sum without leaving a sum of one, use `?x` for the rest and not `?rest*`, or give a `Rewriter` the rule from `plus(?x)` to `?x`.

## Calls
| Call | What it does |
|-|-|
| `Laws(associative: […], commutative: […])` | Declares the laws. It has `flatten(term)`, `normalize(term)` and `are_equal(a, b)`. |
| `Pattern(laws, term)` | Prepares a pattern, for any number of subjects. |
| `pattern.matches(subject)` | Yields the `Bindings` of each match of the whole subject. |
| `pattern.matches_given(subject, bindings)` | Does the same, starting from bindings that you already have. |
| `pattern.matches_shared(subject, frozen)` | Does that without copying them first, for trying them on many subjects. |
| `bindings.term(name)`, `bindings.run(name)` | Return a variable's value. |
| `bindings.substitute(template)` | Puts the values into a term. |
| `pattern.portions(subject)` | Yields each `Portion` that matches: a subterm, or a group of an associative operator's arguments. |
| `portion.bindings`, `portion.term()` | Say what matched. Use them to test a condition of your own. |
| `portion.replace(term)` | Returns the flattened subject with that portion replaced. The other arguments keep their order. |
| `Rule(laws, pattern, replacement).apply(subject)` | Replaces the first portion that matches, or returns none. |

Loop over a search with `for`, or call its `first()` or `list()`. Those use it up, so to stop and go on later, keep it in a `var` and call `next()`.

## Going on from bindings
```stet
import local/anyorder { Bindings, Laws, Pattern, parse }

fn main() {
  laws = Laws(associative: ["plus"], commutative: ["plus"])
  first = Pattern(laws, parse("le(?x, ?y)"))
  second = Pattern(laws, parse("le(?y, ?z)"))

  // Prints {x = a, y = b, z = c}
  for known in first.matches(parse("le(a, b)")) {
    shared = Frozen.of(known)  // Do this once, for all the tries.
    for fact in [parse("le(b, c)"), parse("le(d, c)")] {
      for both in second.matches_shared(fact, shared) { Console.print("{both}") }
    }
  }

  // Prints {y = plus(c, a), rest = [b, d]}
  var mine = Bindings {}
  mine.values["y"] = :term(parse("plus(c, a)"))  // For a run, write `:run([…])`.
  split = Pattern(laws, parse("plus(?y, ?rest+)"))
  for bindings in split.matches_given(parse("plus(a, b, c, d)"), mine) {
    Console.print("{bindings}")
  }
}
```

`matches_given` and `matches_shared` find what `matches` would if each value were written into the pattern in place of its variable, with a run's terms spliced in, in your order. Each match also has a copy of all of your bindings, just as you gave them, even those that the pattern doesn't use. A value is flattened into the pattern, so given `y = plus(a)`, `plus(?y, b)` matches `plus(a, b)`. A variable inside a value is a leaf, as it is in a subject, so `y = f(?z)` only matches `f(?z)`.

**To try the same bindings on many subjects, freeze them once and use `matches_shared`.** Each call then costs about what preparing and searching that pattern would, so a try that finds no match costs nothing for the bindings that the pattern doesn't use. `matches_given` costs that plus a copy of all of your bindings, on every call, even one with no match. It needs the copy because a search goes on after the call, when yours may have changed or gone.

Either call fails with `BadVariable.wrong_kind` if a value doesn't suit its variable: a run for `?x`, a term for a run, an empty run for `?xs+`, or anything but a number for `?n?number`.

## Rewriting
```stet
import local/anyorder { Bindings, Laws, Rewriter, Term, parse }

// Returns none to decline.
fn add(bindings: Bindings) -> Term? {
  a = try "{try bindings.term("a")}".to_int()
  b = try "{try bindings.term("b")}".to_int()
  :atom("{try a.checked_add(b)}")
}

fn main() {
  simplifier = Rewriter(Laws(associative: ["plus"], commutative: ["plus"]), [
    :replace(parse("plus(0, ?x)"), parse("?x")),
    :compute(parse("plus(?a?number, ?b?number)"), add),
  ])

  // Prints f(y, 5)
  Console.print("{simplifier.rewrite(parse("f(plus(1, y, -1), plus(2, 3))"))}")
}
```

| Call | What it does |
|-|-|
| `Rewriter(laws, rules)` | Prepares a list of rules, for any number of terms. Each is `:replace(pattern, replacement)` or `:compute(pattern, function)`. |
| `rewriter.rewrite(term)` | Returns the term once no rule applies anywhere in it. |
| `rewriter.steps(term)` | Returns a `Rewriting`. Keep it in a `var`. |
| `rewriting.next()` | Takes a step, and returns its `rule` (from 0), `bindings`, `portion` and `replacement`. It returns none once rewriting has finished. |
| `rewriting.finish()` | Takes the steps that are left, and returns the finished term. |
| `rewriting.term()` | Returns the term so far, which takes a pass over it. |

The term is flattened at the start and after each step. A step is at the first place where some rule applies, going through arguments from left to right, and before their operator. It takes the earliest rule that applies there, and the first of that rule's portions there that isn't passed over. A portion is passed over if your function declines it, or if replacing it would leave the whole term equal up to the laws. Your function has to give the same answer for the same bindings.

## The budget
A search can take exponential time, so `matches`, `matches_given`, `matches_shared`, `portions` and `apply` take a `budget` of steps. The default is 10 million, which usually takes under half a second, and can take two on a subject of a million nodes. **No match is `none`, and running out is the failure `OutOfBudget`.** After that failure, `search.set_budget(steps)` lets `next()` go on from where it stopped. `search.budget_left()` says what remains.

A step is about one term looked at or copied, or 64 bytes of a long name, and the move that uses up the budget is allowed to finish, which is about one pass over the subject and the pattern at most. Building a replacement isn't counted, and nor is preparing, which takes about half a second for a subject of a million nodes, at any depth. For a pattern it's quadratic at worst, and takes a few tenths of a second with thousands of variables. Writing in given bindings is part of preparing, and so is the copy that `matches_given` begins with, but each match pays for its own copy of them. That copy is allowed to finish too.

A search gives up early in two cases where an application is missing, once the pattern and the subject are flattened:
- An operator is tried at a place that has fewer applications of some name among its arguments than the pattern has there. That try takes a few steps, and at most one more for each name. The search goes on elsewhere.
- The pattern, at any depth, applies a name that the subject applies nowhere. The whole search ends with no match, at its first step.

It's no cleverer than that, so other hopeless searches may still run out. `plus(f(?x), g(?y), h(k(?z)), ?rest*)` does on a sum of 150 `f`s, 150 `g`s, `h(a)` and `k(a)`, which has every name, and enough of each.

`rewrite` and `steps` take one `budget` for the whole rewriting, apart from preparing the first term and the time in your functions. Here a replacement is counted too, a step of the budget for each node, and it's paid for before it's made. So rules that loop or grow fail with `OutOfBudget`, which takes one or two seconds on the default. The term so far is then that of the last whole step, and `rewriting.set_budget(steps)` lets it go on, however little you give. Preparing takes about a second for a million nodes.

A step of rewriting costs about a pass over its own place for each rule that's tried there, so a sum of 1,000 numbers is added up on about 3 million. A term that no rule changes costs about one search for each rule, and at most a few passes over it besides. A rule costs nothing at a place that doesn't have its top operator, or until all of its pattern's operators and atoms have turned up.

**Your function may be asked about every pair,** in both orders, and again after each step in that sum. With the rule above for adding numbers, a declined pair costs about 13 steps, however long the rest of the sum is. So 300 decimals take about a million, and 900 run out of the default budget. A variable such as `?rest*` has to be copied for each portion, so leave it out of a rule whose function often declines.

**A rule that changes nothing can still run out of budget,** since each of its portions is tried and then passed over. `plus(?x, ?y)` to `plus(?y, ?x)` does on a sum of a dozen different terms. The exception is the rule that unwraps an associative operator, such as `plus(?x)` to `?x`, which costs one step of the budget wherever that has more than one argument.

## What's proved, and what's only tested
It's proved that each match you get is right. **That you get every match, and none twice, is only tested.** So is the rule that `none` means there's no match, and so is what rewriting does to a term.

The proofs hold for all laws, patterns, subjects and budgets, but they don't rule out a panic. "Equal" here means equal up to the laws: the same once flattened and sorted. equality.stet defines that, and proves that regrouping or reordering as the laws allow keeps a term equal. proved.stet states the main rules through the calls that you make.

### Proved
Terms:
- `flatten` removes the groups within associative operators, and changes nothing else. `normalize` also sorts each commutative operator's arguments.
- `are_equal` is true exactly when two terms are equal.
- `substitute` puts each variable's one value wherever that variable appears.

Matches and portions:
- Each match gives every variable a value of its kind. Putting those values into the pattern gives a term that's equal to the subject, or for a portion, to that portion.
- Each match of `matches_given` or `matches_shared` also has every binding that you gave, unchanged. The call is refused exactly when a value doesn't suit its variable. With no bindings, it's the same search as `matches`.
- A portion is a subterm, or a group of an associative operator's arguments. They're neighbors, unless the operator is commutative too.
- `replace` changes just the portion, and then flattens. The other arguments are each kept once, in order. If the replacement is equal to the portion, the result is equal to the subject.
- `Rule.apply` replaces the first portion that `portions` finds on the same budget. It returns none exactly when that search does, and fails exactly when that search runs out.

The budget:
- A search starts with all of its budget, and only `set_budget` adds any. It can't go on trying choices without using budget up.
- In a search or a rewriting, `next()` only fails when the budget is 0 and it has work left. It only returns none when it has no work left, and it does so from then on. A rewriting's `finish()` also only returns when no work is left. That no work is dropped on the way is only tested.
- A rewriting's `next()` makes one replacement if it returns a step, and none otherwise. It pays the price that it has worked out before it makes the replacement.

Some inner parts of a search are proved too, though not that they add up to every match. Dividing arguments among parts of a pattern leaves out no size that fits. Listing the ways to choose from some arguments repeats none and skips none. Going back on a choice restores the arguments that it took. Opening, sharing and removing a commutative operator's arguments, and copying a value, each charge at least a step per argument.

### Checked as it runs
If one of these checks fails, the package panics, and that's a bug in it. The proofs about matches and portions rely on the first two.
- The plan that's made for matching a pattern covers every part of it, including any values that you gave.
- The arguments that a portion leaves over belong to its operator.
- When rewriting copies part of a term to search it, each commutative operator's arguments are in order.
- Each index and sum that isn't proved safe is in range.

### Only tested
Matches and portions:
- Every match and every portion is found, and none twice, with or without given bindings. Small random problems are compared with a brute-force model. In larger ones, the results are counted against a formula, and a planted match has to turn up.
- Where a search finds its value, a repeated variable captures equal arguments of the flattened subject, which is stricter than giving an equal subject.
- Rearranging the pattern or the subject changes neither the matches nor their order. Subterms are tried from the outside in.
- A missing application ends a try or a search early, and that never loses a match.
- Which atoms count as numbers. The proofs about `?n?number` take the package's word for that. It finds all that `?n` would where the value is a number.
- A match from given bindings has no names but yours and the pattern's.
- A try by `matches_shared` that finds no match takes no time for the bindings that its pattern doesn't use.
- A valid pattern or rule is accepted, every match of a rule can fill its replacement, and a refusal names the right variable.

Rewriting, which the proofs about portions don't cover:
- It takes the right steps, reports them as they were taken, and changes the term in no other way. Random lists of rules are compared with a plain reference.
- It only finishes when no rule applies, and rules that loop or grow run out of budget.
- The rule that unwraps an associative operator costs next to nothing where there's nothing to unwrap.
- What a declined pair of numbers costs doesn't grow with the rest of the sum.

The budget, and the rest:
- Running out of budget drops no work, so it never looks like having no match, or having finished. If you go on, you get the same matches, portions and steps. Any answer that `Rule.apply` gives is the same on a larger budget.
- Each kind of work is charged to the budget, so that the time taken is in proportion to it. Tests count the steps, and limit the CPU time on wide subjects, long names and long values.
- Parsing, printing, and terms of a million nodes.
