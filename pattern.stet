// A pattern that's ready to be matched, and the calls that start a search for it.

import ./bindings { BadVariable, Bindings }
import ./budget { default_budget }
import ./equality { flattened }
import ./given { is_suitable, nothing_is_written_in, plan_given }
import ./laws { Laws }
import ./ledger { CheckedPlan, is_plan_of }
import ./matches { Matches }
import ./parts { flat_parts, with_margins }
import ./portions { Portions, is_portion_plan_of }
import ./term { Term, Token }
import ./tree { Tree, is_outline, tree_of }

// Make one once, and match it against any number of subjects.
pub type Pattern {
  internal readonly laws: Laws,
  // The pattern as it was written, for given values to be written into.
  outline: Frozen<List<Token>>,
  plan: Frozen<CheckedPlan>,
  internal readonly portion_plan: Frozen<CheckedPlan>,
  internal readonly tree: ProofOnly<Tree>,
}
  claim is_outline(@outline, @tree) and @tree.head is not :variable(_, :run | :nonempty_run)
  claim identical(@plan.laws, @laws) and is_plan_of(@plan, @tree)
  claim identical(@portion_plan.laws, @laws) and is_portion_plan_of(@portion_plan, @tree)

// Fails if the whole pattern is a run, or if one name is used for two kinds of variable.
pub fn Pattern.new(take laws: Laws, term: Term) -> Pattern fails BadVariable {
  claim if succeeds {
    identical(result.laws, old laws)
      and result.tree == tree_of(term)
      and term is not :variable(_, :run | :nonempty_run)
  }

  outline = term.outline()
  parts = flat_parts(outline, laws)
  root = parts.size - 1
  portion_plan = CheckedPlan.for_parts(with_margins(parts), root, laws)
  Pattern {
    outline: Frozen.of(outline),
    plan: CheckedPlan.for_parts(parts, root, laws),
    portion_plan,
    laws,
    tree: proof_only(tree_of(term)),
  }
}

// Whether this is a search of the subject for this pattern, from these bindings, with all of its
// budget left.
spec fn Pattern.is_search(
  self,
  search: Matches,
  subject: Term,
  given: Bindings,
  budget: Size,
) -> Bool {
  identical(search.laws(), @laws)
    and search.pattern == @tree
    and search.subject == tree_of(subject)
    and search.given == given
    and search.budget_left() == budget
}

// Returns the ways in which the pattern matches the whole subject. None is looked for until it's
// asked for, and the budget is for all of them together.
pub fn Pattern.matches(self, subject: Term, budget: Size = default_budget) -> Matches {
  claim @is_search(result, subject, Bindings {}, budget)

  proof nothing_is_written_in(Bindings {}, @tree)
  Matches(@laws, @plan, @tree, Frozen.of(Bindings {}), subject, budget)
}

// Like `matches`, but as if each given value were written into the pattern in place of its
// variable. Each match also has all of the given bindings, unchanged. Fails if a value doesn't suit
// its variable. The search can outlive the bindings, so each call copies all of them.
pub fn Pattern.matches_given(
  self,
  subject: Term,
  given: Bindings,
  budget: Size = default_budget,
) -> Matches fails BadVariable {
  claim succeeds == is_suitable(given, @tree)
  claim if succeeds { @is_search(result, subject, given, budget) }
  claim if given.values.is_empty() { succeeds and identical(result, @matches(subject, budget)) }

  @matches_shared(subject, Frozen.of(given), budget)
}

// Like `matches_given`, but it shares the bindings, so only a match copies them. To try them on
// many subjects, call `Frozen.of(bindings)` once, and pass that each time.
pub fn Pattern.matches_shared(
  self,
  subject: Term,
  given: Frozen<Bindings>,
  budget: Size = default_budget,
) -> Matches fails BadVariable {
  claim succeeds == is_suitable(given, @tree)
  claim if succeeds { @is_search(result, subject, given, budget) }
  claim if given.values.is_empty() { succeeds and identical(result, @matches(subject, budget)) }

  if given.values.is_empty() {
    proof nothing_is_written_in(given, @tree)
    return @matches(subject, budget)
  }

  Matches(@laws, plan_given(given, @outline, @laws), @tree, given, subject, budget)
}

// Returns the portions of the subject that the pattern matches. Subterms are tried from the outside
// in and from left to right, but one operator's groups aren't in order of size or position. Like
// `matches`, it finds them on demand, and the budget is for all of them together.
pub fn Pattern.portions(self, subject: Term, budget: Size = default_budget) -> Portions {
  claim result.budget_left() == budget
  claim identical(result.subject.laws, @laws) and result.pattern == @tree
  claim result.subject.tree(0) == flattened(@laws, tree_of(subject))

  Portions(@laws, @portion_plan, proof_only(@tree), subject, budget)
}
