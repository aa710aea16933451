// A pattern that's ready to be matched, and the search for its matches.

part proofs/pattern

import ./bindings { BadVariable, Bindings, filling_obeys_laws, normal_keeps_variables }
import ./budget { Budget, OutOfBudget, default_budget }
import ./catalog { Catalog }
import ./equality { are_equal, flattened, flattening_keeps_normal, normal, normal_is_normal }
import ./given { is_suitable, joined, joins, nothing_is_written_in, write_in, written_in }
import ./laws { Laws }
import ./ledger { CheckedPlan }
import ./machine { Machine, fills_part, part_can_be_filled }
import ./parts {
  Part, PartId, are_tidy, follow_laws, has_one_kind_per_name, part_tree, parts_of, with_margins,
}
import ./plan { Plan }
import ./portions { Portions, is_portion_plan_of }
import ./term { Kind, Term, Token }
import ./tree { Tree, is_outline, reads_back, tree_at, tree_of }

// Make one once, and match it against any number of subjects.
pub type Pattern {
  internal readonly laws: Laws,
  // The pattern as it was written, for given values to be written into.
  outline: Frozen<List<Token>>,
  plan: Frozen<CheckedPlan>,
  internal readonly portion_plan: Frozen<CheckedPlan>,
  internal readonly tree: ProofOnly<Tree>,
}
  claim is_outline(@outline, @tree) and @tree.head is not :variable(_, :run | :nonempty_run)
  claim identical(@plan.laws, @laws) and is_plan_of(@plan, @tree)
  claim identical(@portion_plan.laws, @laws) and is_portion_plan_of(@portion_plan, @tree)

// Fails if the whole pattern is a run, or if one name is used for two kinds of variable.
pub fn Pattern.new(take laws: Laws, term: Term) -> Pattern fails BadVariable {
  claim if succeeds {
    identical(result.laws, old laws)
      and result.tree == tree_of(term)
      and term is not :variable(_, :run | :nonempty_run)
  }

  outline = term.outline()
  parts = flat_parts(outline, laws)
  root = parts.size - 1
  portion_plan = checked_plan(with_margins(parts), root, laws)
  Pattern {
    outline: Frozen.of(outline),
    plan: checked_plan(parts, root, laws),
    portion_plan,
    laws,
    tree: proof_only(tree_of(term)),
  }
}

fn flat_parts(outline: [Token], laws: Laws) -> List<Part> fails BadVariable {
  spec tree = tree_at(outline, 0)

  proved require is_outline(outline, tree)
  claim if succeeds {
    follow_laws(result, laws)
      and are_tidy(result)
      and result.size > 0
      and part_tree(result, result.size - 1) == normal(laws, tree)
      and tree.head is not :variable(_, :run | :nonempty_run)
  }

  proof flattening_keeps_normal(laws, tree)
  flat = laws.flat_outline(outline)
  _ = variable_kinds(flat)
  parts_of(flat, laws)
}

fn checked_plan(take parts: List<Part>, root: PartId, laws: Laws) -> Frozen<CheckedPlan> {
  proved require follow_laws(parts, laws)
  claim result.parts == old parts and result.root == root and identical(result.laws, laws)

  Frozen.of(
    CheckedPlan.of(Plan(parts, root), proof_only(laws)) else panic("the planner places every part")
  )
}

internal fn variable_kinds(outline: [Token]) -> Map<Text, Kind> fails BadVariable {
  claim if succeeds {
    has_one_kind_per_name(outline)
      and outline.first()?.head is not some(:variable(_, :run | :nonempty_run))
  }

  var kinds = Map<Text, Kind>()
  for at, token in outline {
    invariant every earlier in outline[..at] {
      if earlier.head is :variable(name, kind) { kinds.get(name) == kind }
    }

    :variable(name, kind) = token.head else continue
    if at == 0 and kind.is_run() { fail :run_at_top(name) }
    if kinds.get_or_insert(name, kind) != kind { fail :wrong_kind(name) }
  }

  kinds
}

// Returns the ways in which the pattern matches the whole subject. None is looked for until it's
// asked for, and the budget is for all of them together.
pub fn Pattern.matches(self, subject: Term, budget: Size = default_budget) -> Matches {
  claim result.budget_left() == budget and result.given.values.is_empty()
  claim identical(result.laws(), @laws)
    and result.pattern == @tree
    and result.subject == tree_of(subject)

  proof nothing_is_written_in(Bindings {}, @tree)
  @search(@plan, subject, Frozen.of(Bindings {}), budget)
}

// Like `matches`, but as if each given value were written into the pattern in place of its
// variable. Each match also has all of the given bindings, unchanged. Fails if a value doesn't suit
// its variable. The search can outlive the bindings, so each call copies all of them.
pub fn Pattern.matches_given(
  self,
  subject: Term,
  given: Bindings,
  budget: Size = default_budget,
) -> Matches fails BadVariable {
  claim succeeds == is_suitable(given, @tree)
  claim if succeeds {
    result.budget_left() == budget
      and identical(result.laws(), @laws)
      and result.pattern == @tree
      and result.subject == tree_of(subject)
      and result.given == given
  }

  // With nothing given, it's the very search that `matches` returns.
  claim if given.values.is_empty() { succeeds and identical(result, @matches(subject, budget)) }

  @matches_shared(subject, Frozen.of(given), budget)
}

// Like `matches_given`, but it shares the bindings, so only a match copies them. To try them on
// many subjects, call `Frozen.of(bindings)` once, and pass that each time.
pub fn Pattern.matches_shared(
  self,
  subject: Term,
  given: Frozen<Bindings>,
  budget: Size = default_budget,
) -> Matches fails BadVariable {
  claim succeeds == is_suitable(given, @tree)
  claim if succeeds {
    result.budget_left() == budget
      and identical(result.laws(), @laws)
      and result.pattern == @tree
      and result.subject == tree_of(subject)
      and result.given == given
  }

  claim if given.values.is_empty() { succeeds and identical(result, @matches(subject, budget)) }

  if given.values.is_empty() {
    proof nothing_is_written_in(given, @tree)
    return @matches(subject, budget)
  }

  outline = write_in(given, @outline)
  proof reads_back(outline, 0, written_in(given, @tree))
  parts = flat_parts(outline, @laws) catch _ { panic("`new` checked the variables") }
  root = parts.size - 1
  @search(checked_plan(parts, root, @laws), subject, given, budget)
}

fn Pattern.search(
  self,
  take plan: Frozen<CheckedPlan>,
  subject: Term,
  take given: Frozen<Bindings>,
  budget: Size,
) -> Matches {
  proved require identical(plan.laws, @laws) and is_plan_given(plan, @tree, given)
  claim result.budget_left() == budget and identical(result.laws(), @laws)
  claim result.pattern == @tree and result.subject == tree_of(subject) and result.given == old given

  proof flattening_keeps_normal(@laws, tree_of(subject))
  (catalog, ids) = Catalog.of(@laws.flat_outline(subject.outline()), @laws)
  var machine = Machine(plan, catalog)
  machine.start(ids[0])
  Matches {
    machine,
    given,
    budget: Budget { left: budget },
    pattern: proof_only(@tree),
    subject: proof_only(tree_of(subject)),
  }
}

// Returns the portions of the subject that the pattern matches. Subterms are tried from the outside
// in and from left to right, but one operator's groups aren't in order of size or position. Like
// `matches`, it finds them on demand, and the budget is for all of them together.
pub fn Pattern.portions(self, subject: Term, budget: Size = default_budget) -> Portions {
  claim result.budget_left() == budget
  claim identical(result.subject.laws, @laws) and result.pattern == @tree
  claim result.subject.tree(0) == flattened(@laws, tree_of(subject))

  Portions(@laws, @portion_plan, proof_only(@tree), subject, budget)
}

// A search that's under way. Loop over it with `for`, or call `next`, `first` or `list`.
pub type Matches {
  machine: Machine,
  internal readonly given: Frozen<Bindings>,
  budget: Budget,
  internal readonly pattern: ProofOnly<Tree>,
  internal readonly subject: ProofOnly<Tree>,
}
  claim @machine.is_valid() and is_plan_given(@machine.plan, @pattern, @given)
  claim @machine.value(@machine.plan.root) == [normal(@machine.plan.laws, @subject)]

internal spec fn Matches.laws(self) -> Laws { @machine.plan.laws }

pub Matches is Iterator {
  // Returns the next match, or none if there are no more. If it runs out of budget, nothing is
  // lost: after `set_budget`, it goes on from where it stopped.
  fn next(edit self) -> Bindings? fails OutOfBudget {
    // Putting the bindings into the pattern gives the subject, up to the laws.
    claim if succeeds and result is some(bindings) {
      bindings.can_fill(@pattern) and are_equal(@laws(), bindings.filled(@pattern), [@subject])
    }

    // Each match keeps every binding that was given.
    claim if succeeds and result is some(bindings) {
      every name, value in @given.values { bindings.values.get(name) == value }
    }

    claim identical(@given, old @given)

    // It only ever uses budget up.
    claim @budget_left() <= old @budget_left()

    // Running out of budget is told apart from having no more matches.
    claim if fails { @budget_left() == 0 and not @machine.is_finished() }
    claim if succeeds and result is none { @machine.is_finished() }
    claim if (old self).machine.is_finished() { succeeds and result is none }

    if not @machine.advance(edit @budget) { return none }
    found = @machine.bindings(edit @budget)
    proof gives_subject(@machine, found, written_in(@given, @pattern)[0], @subject)
    spec own = found
    bindings = joined(@given, found, edit @budget)
    proof joins(bindings, @given, own, @pattern)
    bindings
  }
}

pub fn Matches.budget_left(self) -> Size { @budget.left }
pub fn Matches.set_budget(edit self, steps: Size) { @budget.left = steps }
