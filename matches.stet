// Finds the matches of a whole subject.

part proofs/matches

import ./bindings { Bindings, filling_obeys_laws, normal_keeps_variables }
import ./budget { Budget, OutOfBudget }
import ./catalog { Catalog }
import ./equality { are_equal, flattening_keeps_normal, normal, normal_is_normal }
import ./given { is_plan_given, joined, joins, written_in }
import ./laws { Laws }
import ./ledger { CheckedPlan, is_plan_of }
import ./machine { Machine, fills_part, part_can_be_filled }
import ./term { Term }
import ./tree { Tree, tree_of }

// A search that's under way. Loop over it with `for`, or call `next`, `first` or `list`.
pub type Matches {
  machine: Machine,
  internal readonly given: Frozen<Bindings>,
  budget: Budget,
  internal readonly pattern: ProofOnly<Tree>,
  internal readonly subject: ProofOnly<Tree>,
}
  claim @machine.is_valid() and is_plan_given(@machine.plan, @pattern, @given)
  claim @machine.value(@machine.plan.root) == [normal(@machine.plan.laws, @subject)]

internal spec fn Matches.laws(self) -> Laws { @machine.plan.laws }

internal fn Matches.new(
  laws: Laws,
  take plan: Frozen<CheckedPlan>,
  pattern: ProofOnly<Tree>,
  take given: Frozen<Bindings>,
  subject: Term,
  budget: Size,
) -> Matches {
  proved require identical(plan.laws, laws) and is_plan_given(plan, pattern, given)
  claim result.budget_left() == budget and identical(result.laws(), laws)
  claim result.pattern == pattern
    and result.subject == tree_of(subject)
    and result.given == old given

  proof flattening_keeps_normal(laws, tree_of(subject))
  (catalog, ids) = Catalog.of(laws.flat_outline(subject.outline()), laws)
  var machine = Machine(plan, catalog)
  machine.start(ids[0])
  Matches {
    machine,
    given,
    budget: Budget { left: budget },
    pattern,
    subject: proof_only(tree_of(subject)),
  }
}

pub Matches is Iterator {
  // Returns the next match, or none if there are no more. If it runs out of budget, nothing is
  // lost: after `set_budget`, it goes on from where it stopped.
  fn next(edit self) -> Bindings? fails OutOfBudget {
    // Putting the bindings into the pattern gives the subject, up to the laws.
    claim if succeeds and result is some(bindings) {
      bindings.can_fill(@pattern) and are_equal(@laws(), bindings.filled(@pattern), [@subject])
    }

    // Each match keeps every binding that was given.
    claim if succeeds and result is some(bindings) {
      every name, value in @given.values { bindings.values.get(name) == value }
    }

    claim identical(@given, old @given)

    // It only ever uses budget up.
    claim @budget_left() <= old @budget_left()

    // Running out of budget is told apart from having no more matches.
    claim if fails { @budget_left() == 0 and not @machine.is_finished() }
    claim if succeeds and result is none { @machine.is_finished() }
    claim if (old self).machine.is_finished() { succeeds and result is none }

    if not @machine.advance(edit @budget) { return none }
    found = @machine.bindings(edit @budget)
    proof gives_subject(@machine, found, written_in(@given, @pattern)[0], @subject)
    spec own = found
    bindings = joined(@given, found, edit @budget)
    proof joins(bindings, @given, own, @pattern)
    bindings
  }
}

pub fn Matches.budget_left(self) -> Size { @budget.left }
pub fn Matches.set_budget(edit self, steps: Size) { @budget.left = steps }
