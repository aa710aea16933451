# Notes

## Rules that must always hold
1. Putting a match's bindings into the pattern gives my subject, up to the laws that I declared.
2. I never get the same match twice. For portions, that holds at each place: the same bindings come again where they match somewhere else.
3. A variable that I repeat has the same value everywhere.
4. I get every match, however the subject happens to be arranged, except that a value that a search finds is never something that flattening would take apart. One that I give may be.
5. Running out of budget never looks like having no match, or no more matches.
6. Replacing a portion leaves the other arguments alone: none is lost, repeated or moved past another.
7. I only pay for the matches that I ask for, and no search runs on past its budget.
8. Ending early never costs me a match: none still means that there is none.
9. When rewriting says that it has finished, no rule applies anywhere in the result, and the result came from my term by the reported steps alone.
10. Running out of budget never looks like having finished, and never leaves half a step.
11. A variable for numbers gives me exactly the matches that a plain one would, where its value is a number.
12. Every match keeps each binding that I gave, unchanged.
13. If I give no bindings, I get the matches of a plain search, in the same order.
14. I can try many facts without paying at each miss for bindings that the pattern doesn't use, and every match still has them all.
15. Printing any term gives text that parses back to that term.

## Other rules
- When an operator of the flattened pattern is tried at some place, and has more applications of some name among its arguments than the flattened subject has there, that try ends after about one pass over those arguments at most. The search goes on elsewhere. Equal arguments each count, whether or not their order matters.
- When the flattened pattern, at any depth, applies a name that the flattened subject applies nowhere, the whole search ends with no match, after about one pass over the subject and the pattern at most. That's still a search, so it fails on a budget of 0. An atom doesn't apply its name.
- The only laws are those of grouping and order, so `plus(a)` isn't `a`, and `plus(?x, ?rest*)` doesn't match `a`. Inside another `plus`, both `plus(a)` and `plus()` are flattened away.
- Where a search finds a variable's value, each appearance of it captures arguments of the flattened subject, and those captures have to be equal. So with nothing given, `pair(?x, plus(?x, b))` doesn't match `pair(plus(a), plus(a, b))`, where one `?x` would capture `plus(a)` and the other `a`. Likewise, the run `plus(a, b), c` isn't the run `a, b, c`.
- A value that a search finds is flattened and sorted, as by `normalize`: shallower terms first, then atoms before variables and variables before applications, and then by name, byte by byte. So arguments that a variable carries into a replacement may change order under a commutative operator.
- An operator's laws go by its name, whatever its number of arguments. The atom `f` isn't the application `f()`.
- Numbers are atoms like any other, so `1` isn't `1.0`.
- A variable in a subject is a leaf like an atom, and has nothing to do with the pattern's variable of that name.
- Given some bindings, a search finds what it would with each value written into the pattern, and a run's terms spliced in, in my order. The rules here about the flattened pattern then apply to that one.
- A value that I give is flattened into the pattern. So given `y = plus(a)`, `plus(?y, b)` matches `plus(a, b)`, and given `x = plus(a)`, `pair(?x, plus(?x, b))` matches `pair(plus(a), plus(a, b))`.
- A variable inside a value that I give is a leaf, and only matches that same leaf. So given `y = f(?z)`, `g(?y)` matches `g(f(?z))`, and not `g(f(a))`.
- A value that I give is refused if it doesn't suit its variable. One for a name that the pattern doesn't use is never refused.
- Each match pays for its copy of the bindings that I gave, even those that the pattern doesn't use. Writing them into the pattern is preparing, and isn't counted.
- A byte order mark anywhere but at the very start of a text is part of a name. A name that starts with one is printed in quotes if it comes first in the text. A parse error's position counts a mark that was skipped.
- Every variable has a name, and `?_` is a name like any other.
- A pattern is refused if it's just a run, or if it uses one name for two kinds of variable. A rule is also refused if its replacement does either, or if some match might not fill it.
- A portion is a subterm, or a group of an associative operator's arguments. Some of the arguments of any other operator aren't a portion.
- A search for portions tries subterms from the outside in, and then from left to right, each along with its groups. Under an associative and commutative operator, a variable that appears once takes all that's left first, so `times(0, ?rest*)` first matches the whole product.
- One operator's groups come in no promised order of size or position, but in the same order every time. `a(p, ?r*, q)` finds `a(p, q)` in `a(p, q, q)` before the whole, and `Rule.apply` replaces the first that's found.
- A group has at least one argument, and is only matched by a pattern that starts with its operator. So the pattern `?x` finds subterms, and no groups.
- Equal arguments of a commutative operator count as one place, and the first of them is the one that's replaced.
- A group's replacement goes where its first argument was.
- The budget of `Rule.apply` covers its search, and not the building of its replacement. So a match that's been found is never lost to it, and a replacement that has `?x` 100 times builds 100 copies on any budget.
- A variable for numbers is a kind of its own. So one pattern, or one replacement, can't have both `?n?number` and `?n`, though the replacement may use either. `substitute` refuses to put anything but a number in `?n?number`.
- The matches of a variable for numbers needn't come in the order that a plain one's would.
- Whether rewriting passes over a portion can depend on the operator around it: the rule from `a` to `plus(a)` applies in `f(a)`, and not in `plus(a, b)`.
- A step's portion is as it stood in the term, and its replacement is as it was filled in or returned, before flattening.
- Rewriting pays for all of a replacement before it uses it, even one that's then passed over. What's been paid isn't lost when the budget runs out.
- Rewriting on a budget of 0 fails, even with no rules. Once it has finished, it stays finished on any budget.
- My function may be asked about the same bindings more than once, and may not be asked again at each copy of a subterm that it has left alone.
