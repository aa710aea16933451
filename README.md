# anyorder
This package finds patterns in terms, such as the formulas of an algebra program, and replaces what it finds. You tell it which operators ignore grouping (they're associative) and which ignore order (they're commutative). One rule about sums then applies however a sum happens to be arranged.

Add it to your project with `stet add PATH/TO/THIS/FOLDER local/anyorder`.

## A first example
This program finds a term and its negation in a sum, and then cancels them.

```stet
import local/anyorder { Laws, Pattern, Rule, parse }

fn main() {
  laws = Laws(associative: ["plus"], commutative: ["plus"])
  sum = parse("plus(c, neg(b), plus(a, b))")

  // Prints {rest = [a, c], x = b}
  pattern = Pattern(laws, parse("plus(?x, neg(?x), ?rest*)"))
  for bindings in pattern.matches(sum) { Console.print("{bindings}") }

  // Prints plus(c, 0, a)
  cancel = Rule(laws, parse("plus(?x, neg(?x))"), parse("0"))
  if cancel.apply(sum) is some(simpler) { Console.print("{simpler}") }
}
```

The term that's searched is called the *subject*. Each match gives you *bindings*, which are the values of the pattern's variables. A rule replaces just the *portion* of the subject that it matches, and leaves the other arguments alone.

It's proved that each match you get is right. That you get every match, and none twice, is only tested, and so is what rewriting does to a term. The last section has the details. demo/main.stet is a longer example, which simplifies some algebra.

## Terms and patterns
A `Term` is `:atom(name)`, `:apply(name, arguments)` or `:variable(name, kind)`. You can build one directly, or `parse` it, and printing a term gives text that parses. A name may be a word, a number or a sign, as in `+(x, 1.5)`. Any other name goes in quotes, with `""` for a quote. `parse` skips one byte order mark (U+FEFF) at the very start of a text.

A pattern is a term with variables in it. There are four kinds.

| Variable | What it captures |
|-|-|
| `?x` | One argument. Under an associative operator it may also take several, as a group such as `plus(a, b)`. |
| `?xs*` | A run of any number of arguments. |
| `?xs+` | A run of at least one. |
| `?n?number` | One atom that's a number, such as `7`, `007` or `-1.5`, but not `.5`, `3.` or `1e3`. It never tries groups. A replacement may write it as `?n`. |

Patterns and subjects are *flattened* before they're matched, which turns `plus(a, plus(b, c))` into `plus(a, b, c)` if `plus` is associative. A repeated variable has to capture equal values. A run that only appears under commutative operators has no order, so its orderings count as one match. A variable in a subject is just a leaf, and has nothing to do with the pattern's variable of that name.

## Matching and replacing
| Call | What it does |
|-|-|
| `Laws(associative: […], commutative: […])` | Declares the laws. It has `flatten(term)`, `normalize(term)` and `are_equal(a, b)`. |
| `Pattern(laws, term)` | Prepares a pattern, for any number of subjects. |
| `pattern.matches(subject)` | Yields the `Bindings` of each match of the whole subject. |
| `bindings.term(name)`, `bindings.run(name)` | Return a variable's value. |
| `bindings.substitute(template)` | Puts the values into a term. |
| `pattern.portions(subject)` | Yields each `Portion` that matches: a subterm, or a group of an associative operator's arguments. |
| `portion.bindings`, `portion.term()` | Say what matched. Use them to test a condition of your own. |
| `portion.replace(term)` | Returns the flattened subject with that portion replaced. The other arguments keep their order. |
| `Rule(laws, pattern, replacement).apply(subject)` | Replaces the first portion that matches, or returns none. |

A search only looks for a match when you ask for one. Loop over it with `for`, or call its `first()` or `list()`. Those use it up, so to stop and go on later, keep it in a `var` and call `next()`.

## The budget
A search can take exponential time, so each call that searches or rewrites takes a `budget` of steps. A step is about one term looked at or copied. The default is 10 million steps, which a search usually takes under half a second to use.

**Having no match is `none`, and running out of budget is the failure `OutOfBudget`.** Nothing is lost when a search runs out. Call `set_budget(steps)`, and `next()` goes on from where it stopped. `budget_left()` says what remains.

```stet
import local/anyorder { Laws, Matches, OutOfBudget, Pattern, parse }

fn answer(edit search: Matches) -> Text {
  found = search.next() catch OutOfBudget(_) { return "can't tell yet" }
  if found is some(bindings) { "{bindings}" } else { "no match" }
}

fn main() {
  twice = Pattern(Laws(associative: ["plus"], commutative: ["plus"]), parse("plus(?x, ?x)"))
  var search = twice.matches(parse("plus(a, b, b, a)"), budget: 1)

  // Prints can't tell yet
  Console.print(answer(edit search))

  // Prints {x = plus(a, b)}
  search.set_budget(100)
  Console.print(answer(edit search))
}
```

## Rewriting
A `Rewriter` applies a list of rules until none of them applies anywhere. A rule either has a replacement to fill in, or calls a function of yours to get one.

```stet
import local/anyorder { Bindings, Laws, Rewriter, Term, parse }

// Returns none to decline.
fn add(bindings: Bindings) -> Term? {
  a = try "{try bindings.term("a")}".to_int()
  b = try "{try bindings.term("b")}".to_int()
  :atom("{try a.checked_add(b)}")
}

fn main() {
  simplifier = Rewriter(Laws(associative: ["plus"], commutative: ["plus"]), [
    :replace(parse("plus(0, ?x)"), parse("?x")),
    :compute(parse("plus(?a?number, ?b?number)"), add),
  ])

  // Prints f(y, 5)
  Console.print("{simplifier.rewrite(parse("f(plus(1, y, -1), plus(2, 3))"))}")
}
```

| Call | What it does |
|-|-|
| `Rewriter(laws, rules)` | Prepares a list of rules, for any number of terms. Each is `:replace(pattern, replacement)` or `:compute(pattern, function)`. |
| `rewriter.rewrite(term)` | Returns the term once no rule applies anywhere in it. |
| `rewriter.steps(term)` | Returns a `Rewriting`. Keep it in a `var`. |
| `rewriting.next()` | Takes a step, and returns its `rule` (from 0), `bindings`, `portion` and `replacement`. It returns none once rewriting has finished. |
| `rewriting.finish()` | Takes the steps that are left, and returns the finished term. |
| `rewriting.term()` | Returns the term so far, which takes a pass over it. |

The term is flattened at the start and after each step. A step is at the first place where some rule applies, going through arguments from left to right, and before their operator. It takes the earliest rule that applies there, and the first of that rule's portions there that isn't passed over. A portion is passed over if your function declines it, or if replacing it would leave the whole term equal up to the laws. Your function has to give the same answer for the same bindings.

`rewrite` and `steps` take one `budget` for the whole rewriting, so rules that loop or grow fail with `OutOfBudget`. The term so far is then that of the last whole step, and `rewriting.set_budget(steps)` lets it go on, however little you give.

## Going on from bindings
To match several premises that share variables, start each search from the bindings that you already have.

```stet
import local/anyorder { Bindings, Laws, Pattern, parse }

fn main() {
  laws = Laws(associative: ["plus"], commutative: ["plus"])
  first = Pattern(laws, parse("le(?x, ?y)"))
  second = Pattern(laws, parse("le(?y, ?z)"))

  // Prints {x = a, y = b, z = c}
  for known in first.matches(parse("le(a, b)")) {
    shared = Frozen.of(known)  // Do this once, for all the tries.
    for fact in [parse("le(b, c)"), parse("le(d, c)")] {
      for both in second.matches_shared(fact, shared) { Console.print("{both}") }
    }
  }

  // Prints {y = plus(c, a), rest = [b, d]}
  var mine = Bindings {}
  mine.values["y"] = :term(parse("plus(c, a)"))  // For a run, write `:run([…])`.
  split = Pattern(laws, parse("plus(?y, ?rest+)"))
  for bindings in split.matches_given(parse("plus(a, b, c, d)"), mine) {
    Console.print("{bindings}")
  }
}
```

`matches_given` and `matches_shared` find what `matches` would if each value were written into the pattern in place of its variable, with a run's terms spliced in, in your order. Each match also has a copy of all of your bindings, just as you gave them, even those that the pattern doesn't use.

The two calls only differ in cost. `matches_given` copies all of your bindings on every call, since the search may outlive them. **To try the same bindings on many subjects, freeze them once and use `matches_shared`.**

A value is flattened into the pattern, so given `y = plus(a)`, `plus(?y, b)` matches `plus(a, b)`. A variable inside a value is a leaf, as it is in a subject, so `y = f(?z)` only matches `f(?z)`.

Either call fails with `BadVariable.wrong_kind` if a value doesn't suit its variable: a run for `?x`, a term for a run, an empty run for `?xs+`, or anything but a number for `?n?number`. A value for a name that the pattern doesn't use is never refused.

## Limits
In these examples, `plus` is associative and commutative, and `dot` is only associative.

### Answers that may surprise you
- **A sum of one isn't its term.** The only laws are those of grouping and order, so `plus(a)` isn't `a`. To rewrite a sum without leaving a sum of one, use `?x` for the rest and not `?rest*`, or give a `Rewriter` the rule from `plus(?x)` to `?x`.
- **A search never finds a value that flattening would take apart.** So `pair(?x, plus(?x, b))` doesn't match `pair(plus(a), plus(a, b))`, unless you give it `x = plus(a)`.
- **A run that's found under an unordered operator comes sorted, and keeps that order when it's given.** `plus(?m*)` matches `plus(b, a)` with `m = [a, b]`, and given that, `dot(?m*)` has no match in `dot(b, a)`. So match an ordered premise first.
- **`Rule.apply` may return a term that's equal to its subject,** so a loop that applies a rule until it returns none may never end. By `plus(?x)` to `?x`, it turns `plus(b, a)` into `plus(a, b)`. A `Rewriter` passes over such portions.

### What can run out of budget
- **A hopeless search isn't always seen to be hopeless.** A search only gives up early where an application is missing, as "What things cost" describes. `plus(f(?x), g(?y), h(k(?z)), ?rest*)` runs out on a sum of 150 `f`s, 150 `g`s, `h(a)` and `k(a)`, which has every name, and enough of each.
- **A variable's name can change what a search costs.** Let S be the 18 atoms `a0` to `a17`. `pair(plus(?z, ?y), plus(?z, ?y, ?y))` finds a match in `pair(plus(S, b), plus(S, b, b))` on a budget of 228. With `?x` in place of `?z`, it runs out of the default budget.
- **A run that's shared by an unordered and an ordered operator is costly,** even if it's short. `pair(plus(?r*), dot(?p*, ?r*, ?q*))` can run out on a `dot` of 500 terms.
- **Your function may be asked about every pair,** in both orders, and again after each step in that sum. With the rule above for adding numbers, a declined pair costs about 13 steps, however long the rest of the sum is. So 300 decimals take about a million steps, and 900 run out. A variable such as `?rest*` has to be copied for each portion, so leave it out of a rule whose function often declines.
- **A rule that changes nothing can still run out,** since each of its portions is tried and then passed over. `plus(?x, ?y)` to `plus(?y, ?x)` does on a sum of a dozen different terms. The exception is the rule that unwraps an associative operator, such as `plus(?x)` to `?x`, which costs one step wherever that operator has more than one argument.

### What the budget doesn't limit
- **Preparing isn't counted.** For a subject of a million nodes, at any depth, it takes about half a second, or a second for rewriting. For a pattern it's quadratic at worst, and takes a few tenths of a second with thousands of variables. Writing in given bindings is part of preparing, and so is the copy that `matches_given` begins with.
- **The move that uses up the budget is allowed to finish.** That's about one pass over the subject and the pattern at most, along with a match's copy of any bindings that you gave.
- **The budget of `Rule.apply` doesn't limit the memory that its replacement takes.** It only covers the search, so a match that's been found is never lost to it, and a replacement that has `?x` 100 times builds 100 copies on any budget. Take care if strangers supply the rules.
- **The time in your own functions isn't counted.**
- **A rewriter's memory grows with its rules times its declared operators.** 5,000 tiny rules take about 250 MB if 300 operators are declared associative and commutative.
- **Stet's own `==` and a Map's keys recurse,** and run out of stack at a few million levels. The package's calls take terms of any depth, so compare such terms with `are_equal`.

### What things cost
- A step is about one term looked at or copied, or 64 bytes of a long name. Using up the default budget can take two seconds on a subject of a million nodes, and takes one or two in a rewriting.
- A try at one place ends early if the flattened subject has fewer applications of some name among its arguments there than the flattened pattern does. Equal arguments each count. That takes a few steps, and at most one more for each name, and the search goes on elsewhere.
- A whole search ends at its first step if the pattern, at any depth, applies a name that the flattened subject applies nowhere.
- A call of `matches_shared` costs about what preparing and searching the pattern would with the values written in. Each match pays for its own copy of all of your bindings, but a try that finds none costs nothing for those that the pattern doesn't use.
- A step of rewriting costs about a pass over its own place for each rule that's tried there, so a sum of 1,000 numbers is added up on a budget of about 3 million. Its replacement costs a step of the budget for each node, and is paid for before it's made.
- A term that no rule changes costs about one search for each rule, and at most a few passes over it besides. A rule costs nothing at a place that doesn't have its top operator, or until all of its pattern's operators and atoms have turned up.

## What's proved, and what's only tested
It's proved that each match you get is right. **That you get every match, and none twice, is only tested.** So is the rule that `none` means there's no match, and so is what rewriting does to a term.

The proofs hold for all laws, patterns, subjects and budgets, but they don't rule out a panic. "Equal" here means equal up to the laws: the same once flattened and sorted. equality.stet defines that, and proves that regrouping or reordering as the laws allow keeps a term equal. proved.stet states the main rules through the calls that you make.

### Proved
Terms:
- `flatten` removes the groups within associative operators, and changes nothing else. `normalize` also sorts each commutative operator's arguments.
- `are_equal` is true exactly when two terms are equal.
- `substitute` puts each variable's one value wherever that variable appears.

Matches and portions:
- Each match gives every variable a value of its kind. Putting those values into the pattern gives a term that's equal to the subject, or for a portion, to that portion.
- Each match of `matches_given` or `matches_shared` also has every binding that you gave, unchanged. The call is refused exactly when a value doesn't suit its variable. With no bindings, it's the same search as `matches`.
- A portion is a subterm, or a group of an associative operator's arguments. They're neighbors, unless the operator is commutative too.
- `replace` changes just the portion, and then flattens. The other arguments are each kept once, in order. If the replacement is equal to the portion, the result is equal to the subject.
- `Rule.apply` replaces the first portion that `portions` finds on the same budget. It returns none exactly when that search does, and fails exactly when that search runs out.

The budget:
- A search starts with all of its budget, and only `set_budget` adds any. It can't go on trying choices without using budget up.
- In a search or a rewriting, `next()` only fails when the budget is 0 and it has work left. It only returns none when it has no work left, and it does so from then on. A rewriting's `finish()` also only returns when no work is left. That no work is dropped on the way is only tested.
- A rewriting's `next()` makes one replacement if it returns a step, and none otherwise. It pays the price that it has worked out before it makes the replacement.

Some inner parts of a search are proved too, though not that they add up to every match. Dividing arguments among parts of a pattern leaves out no size that fits. Listing the ways to choose from some arguments repeats none and skips none. Going back on a choice restores the arguments that it took. Opening, sharing and removing a commutative operator's arguments, and copying a value, each charge at least a step per argument.

### Checked as it runs
If one of these checks fails, the package panics, and that's a bug in it. The proofs about matches and portions rely on the first two.
- The plan that's made for matching a pattern covers every part of it, including any values that you gave.
- The arguments that a portion leaves over belong to its operator.
- When rewriting copies part of a term to search it, each commutative operator's arguments are in order.
- Each index and sum that isn't proved safe is in range.

### Only tested
Matches and portions:
- Every match and every portion is found, and none twice, with or without given bindings. Small random problems are compared with a brute-force model. In larger ones, the results are counted against a formula, and a planted match has to turn up.
- Where a search finds its value, a repeated variable captures equal arguments of the flattened subject, which is stricter than giving an equal subject.
- Rearranging the pattern or the subject changes neither the matches nor their order. Subterms are tried from the outside in.
- A missing application ends a try or a search early, and that never loses a match.
- Which atoms count as numbers. The proofs about `?n?number` take the package's word for that. It finds all that `?n` would where the value is a number.
- A match from given bindings has no names but yours and the pattern's.
- A try by `matches_shared` that finds no match takes no time for the bindings that its pattern doesn't use.
- A valid pattern or rule is accepted, every match of a rule can fill its replacement, and a refusal names the right variable.

Rewriting, which the proofs about portions don't cover:
- It takes the right steps, reports them as they were taken, and changes the term in no other way. Random lists of rules are compared with a plain reference.
- It only finishes when no rule applies, and rules that loop or grow run out of budget.
- The rule that unwraps an associative operator costs next to nothing where there's nothing to unwrap.
- What a declined pair of numbers costs doesn't grow with the rest of the sum.

The budget, and the rest:
- Running out of budget drops no work, so it never looks like having no match, or having finished. If you go on, you get the same matches, portions and steps. Any answer that `Rule.apply` gives is the same on a larger budget.
- Each kind of work is charged to the budget, so that the time taken is in proportion to it. Tests count the steps, and limit the CPU time on wide subjects, long names and long values.
- Parsing, printing, and terms of a million nodes.
