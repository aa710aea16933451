# anyorder
Matches patterns against terms whose operators may ignore grouping (associative) or order (commutative), so that one rule about sums applies however a sum is arranged. It finds each distinct match on demand, within a budget, and can replace the portion that matched.

Add it to your project with `stet add PATH/TO/THIS/FOLDER local/anyorder`.

```stet
import local/anyorder { Laws, Pattern, Rule, parse }

fn main() {
  laws = Laws(associative: ["plus"], commutative: ["plus"])
  sum = parse("plus(c, neg(b), plus(a, b))")

  // Prints {rest = [a, c], x = b}
  pattern = Pattern(laws, parse("plus(?x, neg(?x), ?rest*)"))
  for bindings in pattern.matches(sum) { Console.print("{bindings}") }

  // Prints plus(c, 0, a)
  cancel = Rule(laws, parse("plus(?x, neg(?x))"), parse("0"))
  if cancel.apply(sum) is some(simpler) { Console.print("{simpler}") }
}
```

demo/main.stet is a small algebra simplifier, which also shows how to handle a budget that runs out.

## Terms and patterns
A `Term` is `:atom(name)`, `:apply(name, arguments)` or `:variable(name, kind)`. Build one directly, or `parse` it. Printing a term gives text that parses. A name may be a word, a number or a sign, as in `+(x, 1.5)`, and any other goes in quotes, with `""` for a quote.

| Variable | What it captures |
|-|-|
| `?x` | One argument. Under an associative operator it may also take several, as a group such as `plus(a, b)`. |
| `?xs*` | A run of any number of arguments. |
| `?xs+` | A run of at least one. |

Patterns and subjects are flattened before they're matched, and a repeated variable has to capture equal values. A run that only appears under commutative operators has no order, so its orderings count as one match. There are no other laws, so `plus(a)` isn't `a`. To rewrite a sum without leaving a sum of one, use `?x` for the rest and not `?rest*`.

## Calls
| Call | What it does |
|-|-|
| `Laws(associative: […], commutative: […])` | Declares the laws. It has `flatten(term)`, `normalize(term)` and `are_equal(a, b)`. |
| `Pattern(laws, term)` | Prepares a pattern, for any number of subjects. |
| `pattern.matches(subject)` | Yields the `Bindings` of each match of the whole subject. |
| `bindings.term(name)`, `bindings.run(name)` | Return a variable's value. |
| `bindings.substitute(template)` | Puts the values into a term. |
| `pattern.portions(subject)` | Yields each `Portion` that matches: a subterm, or a group of an associative operator's arguments. |
| `portion.bindings`, `portion.term()` | Say what matched. Use them to test a condition of your own. |
| `portion.replace(term)` | Returns the flattened subject with that portion replaced. The other arguments keep their order. |
| `Rule(laws, pattern, replacement).apply(subject)` | Replaces the first portion that matches, or returns none. |

Loop over a search with `for`, or call its `first()` or `list()`. Those use it up, so to stop and go on later, keep it in a `var` and call `next()`.

## The budget
A search can take exponential time, so `matches`, `portions` and `apply` take a `budget` of steps. The default is 10 million, which takes under half a second. **No match is `none`, and running out is the failure `OutOfBudget`.** After that failure, `search.set_budget(steps)` lets `next()` go on from where it stopped. `search.budget_left()` says what remains.

A step is about one term looked at or copied, and the move that uses up the budget is allowed to finish. Preparing isn't counted. That takes about half a second for a subject of a million nodes, at any depth. For a pattern it's quadratic at worst, and takes a few tenths of a second with thousands of variables.

## What's proved, and what's only tested
Proved:
- `next()` only fails when its budget is 0 and the search has work left, and only returns none when it has none left. A search that's over stays over. That the work covers every match is only tested.
- The backtracking loop ends, and uses budget whenever it has work to do. That the steps it's charged are in proportion to its time is only measured.
- When arguments are divided between two sides of a pattern, the range of sizes that's worked out has every size that suits both, and no other. Trying each size is only tested.
- Each selection of a commutative operator's arguments comes strictly after the one before it, so a variable's list of choices has no repeats.
- Replacing a group keeps each of the operator's other arguments, once and in order. Finding the group and rebuilding the term around it are only tested.

Only tested, against a brute-force model on random patterns and subjects:
- Substituting a match into the pattern gives the subject, up to the laws, and a repeated variable has one value.
- Every match and every portion is found, and none twice.
- Rearranging the pattern or the subject changes neither the matches nor their order.
- A search that keeps running out of budget gives the same results as one that doesn't.

Parsing, printing and large subjects are also only tested. Indexes and sums that aren't proved safe are checked at run time.
