// A pattern that's ready to be matched, and the search for its matches.

import ./bindings { BadVariable, Bindings }
import ./budget { Budget, OutOfBudget, default_budget }
import ./catalog { Catalog }
import ./laws { Laws }
import ./ledger { CheckedPlan }
import ./machine { Machine }
import ./parts { Part, PartId, follow_laws, parts_of, with_margins }
import ./plan { Plan }
import ./portions { Portions }
import ./term { Kind, Term, Token }

// Make one once, and match it against any number of subjects.
pub type Pattern { laws: Laws, plan: Frozen<CheckedPlan>, portion_plan: Frozen<CheckedPlan> }

// Fails if the whole pattern is a run, or if one name is used for two kinds of variable.
pub fn Pattern.new(take laws: Laws, term: Term) -> Pattern fails BadVariable {
  outline = laws.flat_outline(term.outline())
  _ = variable_kinds(outline)
  parts = parts_of(outline, laws)
  root = parts.size - 1
  Pattern {
    plan: checked_plan(parts, root, laws),
    portion_plan: checked_plan(with_margins(parts), root, laws),
    laws,
  }
}

fn checked_plan(take parts: List<Part>, root: PartId, laws: Laws) -> Frozen<CheckedPlan> {
  proved require follow_laws(parts, laws)
  claim result.parts == old parts and result.root == root and identical(result.laws, laws)

  Frozen.of(
    CheckedPlan.of(Plan(parts, root), proof_only(laws)) else panic("the planner places every part")
  )
}

internal fn variable_kinds(outline: [Token]) -> Map<Text, Kind> fails BadVariable {
  var kinds = Map<Text, Kind>()
  for at, token in outline {
    :variable(name, kind) = token.head else continue
    if at == 0 and kind != :single { fail :run_at_top(name) }
    if kinds.get_or_insert(name, kind) != kind { fail :wrong_kind(name) }
  }

  kinds
}

// Returns the ways in which the pattern matches the whole subject. None is looked for until it's
// asked for, and the budget is for all of them together.
pub fn Pattern.matches(self, subject: Term, budget: Size = default_budget) -> Matches {
  claim result.budget_left() == budget

  (catalog, ids) = Catalog.of(@laws.flat_outline(subject.outline()), @laws)
  var machine = Machine(@plan, catalog)
  machine.start(ids[0])
  Matches { machine, budget: Budget { left: budget } }
}

// Returns the portions of the subject that the pattern matches, from the outside in and from left
// to right. Like `matches`, it finds them on demand, and the budget is for all of them together.
pub fn Pattern.portions(self, subject: Term, budget: Size = default_budget) -> Portions {
  claim result.budget_left() == budget

  Portions(@laws, @portion_plan, subject, budget)
}

// A search that's under way. Loop over it with `for`, or call `next`, `first` or `list`.
pub type Matches { machine: Machine, budget: Budget }
  claim @machine.is_valid()

pub Matches is Iterator {
  // Returns the next match, or none if there are no more. If it runs out of budget, nothing is
  // lost: after `set_budget`, it goes on from where it stopped.
  fn next(edit self) -> Bindings? fails OutOfBudget {
    claim if fails { @budget_left() == 0 and not @machine.is_finished() }
    claim if succeeds and result is none { @machine.is_finished() }
    claim if (old self).machine.is_finished() { succeeds and result is none }

    if not @machine.advance(edit @budget) { return none }
    @machine.bindings(edit @budget)
  }
}

pub fn Matches.budget_left(self) -> Size { @budget.left }
pub fn Matches.set_budget(edit self, steps: Size) { @budget.left = steps }
