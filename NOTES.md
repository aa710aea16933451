# Notes

## Open questions about the spec
- **Is a sum of one term the same as that term?** The spec only has laws for grouping and order, so `plus(a)` isn't `a`, and `plus(?x, ?rest*)` doesn't match `a`. Inside another `plus`, both `plus(a)` and `plus()` are flattened away.
- **May a variable stand for something that flattening would take apart?** We say no: each appearance of a variable captures arguments of the flattened subject, and those captures have to be equal. So `pair(?x, plus(?x, b))` doesn't match `pair(plus(a), plus(a, b))`, where one `?x` would capture `plus(a)` and the other `a`. Likewise, the run `plus(a, b), c` isn't the run `a, b, c`.
- **What is a portion?** We take it to be a subterm, or a group of an associative operator's arguments. Some of the arguments of any other operator aren't a portion, since no law lets them be grouped.
- **Does "no set of bindings appears twice" cover portions?** It holds for each place. A search for portions gives the same bindings again where they match somewhere else, since replacing that gives another result.

## Rules that must always hold
1. Putting a match's bindings into the pattern gives my subject, up to the laws that I declared.
2. I never get the same match twice.
3. A variable that I repeat has the same value everywhere.
4. I get every match, however the subject happens to be arranged.
5. Running out of budget never looks like having no match, or no more matches.
6. Replacing a portion leaves the other arguments alone: none is lost, repeated or moved past another.
7. I only pay for the matches that I ask for, and no search runs on past its budget.
