# Notes

## Rules that must always hold
1. Putting a match's bindings into the pattern gives my subject, up to the laws that I declared.
2. I never get the same match twice. For portions, that holds at each place: the same bindings come again where they match somewhere else.
3. A variable that I repeat has the same value everywhere.
4. I get every match, however the subject happens to be arranged and however early a search ends, so none means that there is none. The one exception is that a value that a search finds is never something that flattening would take apart.
5. Running out of budget never looks like having no match, having no more or having finished rewriting, and it never leaves half a step.
6. Replacing a portion leaves the other arguments alone: none is lost, repeated or moved past another.
7. I only pay for the matches that I ask for, and no search runs on past its budget. I can try many facts without paying at each miss for bindings that the pattern doesn't use.
8. When rewriting says that it has finished, no rule applies anywhere in the result, and the result came from my term by the reported steps alone.
9. A variable for numbers gives me exactly the matches that a plain one would, where its value is a number.
10. Every match keeps each binding that I gave, unchanged, whether or not the pattern uses it.
11. Printing any term gives text that parses back to that term.

## Other rules
These are the ones that neither SPEC.md nor README.md gives.

### Terms
- An operator's laws go by its name, whatever its number of arguments. Inside another `plus`, both `plus(a)` and `plus()` are flattened away.
- The atom `f` isn't the application `f()`, and doesn't count as applying `f`.
- Numbers are atoms like any other, so `1` isn't `1.0`.
- A byte order mark anywhere but at the very start of a text is part of a name. A name that starts with one is printed in quotes if it comes first in the text. A parse error's position counts a mark that was skipped.

### Variables
- Every variable has a name, and `?_` is a name like any other.
- A pattern is refused if it's just a run, or if it uses one name for two kinds of variable. A rule is also refused if its replacement does either, or if some match might not fill it.
- A variable for numbers is a kind of its own, so one pattern, or one replacement, can't have both `?n?number` and `?n`. `substitute` refuses to put anything but a number in `?n?number`.
- The matches of a variable for numbers needn't come in the order that a plain one's would.
- A run that a search finds is compared argument by argument, so the run `plus(a, b), c` isn't the run `a, b, c`.
- A value that a search finds is flattened and sorted, as by `normalize`: shallower terms first, then atoms before variables and variables before applications, and then by name, byte by byte. So arguments that a variable carries into a replacement may change order under a commutative operator.

### Portions
- A search for portions tries subterms from the outside in, and then from left to right, each along with its groups. Under an associative and commutative operator, a variable that appears once takes all that's left first, so `times(0, ?rest*)` first matches the whole product.
- One operator's groups come in no promised order of size or position, but in the same order every time. `dot(p, ?r*, q)` finds `dot(p, q)` in `dot(p, q, q)` before the whole, and `Rule.apply` replaces the first that's found.
- A group has at least one argument, and is only matched by a pattern that starts with its operator. So the pattern `?x` finds subterms, and no groups.
- Equal arguments of a commutative operator count as one place, and the first of them is the one that's replaced.
- A group's replacement goes where its first argument was.

### Rewriting
- Whether rewriting passes over a portion can depend on the operator around it: the rule from `a` to `plus(a)` applies in `f(a)`, and not in `plus(a, b)`.
- A step's portion is as it stood in the term, and its replacement is as it was filled in or returned, before flattening.
- My function may be asked about the same bindings more than once, and may not be asked again at each copy of a subterm that it has left alone.

### The budget
- A search fails on a budget of 0, even one that would end at once for a missing application. So does a rewriting, even with no rules. Once it has finished, it stays finished on any budget.
- Rewriting pays for a replacement even if it's then passed over. What's been paid isn't lost when the budget runs out.
