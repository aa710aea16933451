# Notes

## Open questions about the spec
- **Is a sum of one term the same as that term?** The spec only has laws for grouping and order, so `plus(a)` isn't `a`, and `plus(?x, ?rest*)` doesn't match `a`. Inside another `plus`, both `plus(a)` and `plus()` are flattened away.
- **May a variable stand for something that flattening would take apart?** We say no: each appearance of a variable captures arguments of the flattened subject, and those captures have to be equal. So `pair(?x, plus(?x, b))` doesn't match `pair(plus(a), plus(a, b))`, where one `?x` would capture `plus(a)` and the other `a`. Likewise, the run `plus(a, b), c` isn't the run `a, b, c`.
- **What is a portion?** We take it to be a subterm, or a group of an associative operator's arguments. Some of the arguments of any other operator aren't a portion, since no law lets them be grouped.
- **Does "no set of bindings appears twice" cover portions?** It holds for each place. A search for portions gives the same bindings again where they match somewhere else, since replacing that gives another result.
- **Should an operator's groups come largest first, or leftmost first?** The spec gives no order, so they come as the search finds them, and `Rule.apply` replaces the first. `a(p, ?r*, q)` finds `a(p, q)` in `a(p, q, q)` before the whole, and `plus(?x, neg(?x))` cancels `a` before `b` wherever they're written. Sorting the groups would mean finding them all first.
- **Does "the fixed parts first" mean noticing that an application is missing?** A part with no variables is looked up at once, but applications with variables are tried in combination. So `plus(f(?x), g(?y), h(?z), ?rest*)` runs out of the default budget on 150 `f`s and 150 `g`s, where counting heads would show that there's no `h`.
- **Should the budget cover a rule's replacement?** It only covers the search, so a match that's been found is never lost to it. But a replacement that has `?x` 100 times builds 100 copies on any budget, which for a value of 50,000 nodes takes about 1 GB.

## Rules that must always hold
1. Putting a match's bindings into the pattern gives my subject, up to the laws that I declared.
2. I never get the same match twice.
3. A variable that I repeat has the same value everywhere.
4. I get every match, however the subject happens to be arranged.
5. Running out of budget never looks like having no match, or no more matches.
6. Replacing a portion leaves the other arguments alone: none is lost, repeated or moved past another.
7. I only pay for the matches that I ask for, and no search runs on past its budget.

## Other rules
- A variable's value is flattened and sorted, as by `normalize`: shallower terms first, and then by name, byte by byte. So arguments that a variable carries into a replacement may change order under a commutative operator.
- An operator's laws go by its name, whatever its number of arguments. The atom `f` isn't the application `f()`.
- Numbers are atoms like any other, so `1` isn't `1.0`.
- A variable in a subject is a leaf like an atom, and has nothing to do with the pattern's variable of that name.
- Every variable has a name, and `?_` is a name like any other.
- A pattern is refused if it's just a run, or if it uses one name for two kinds of variable. A rule is also refused if its replacement does either, or if some match might not fill it.
- Subterms are tried from the outside in, and then from left to right, each along with its groups. Under an associative and commutative operator, a variable that appears once takes all that's left first, so `times(0, ?rest*)` first matches the whole product.
- A group has at least one argument, and is only matched by a pattern that starts with its operator. So the pattern `?x` finds subterms, and no groups.
- Equal arguments of a commutative operator count as one place, and the first of them is the one that's replaced.
- A group's replacement goes where its first argument was.
