// Finds the portions of a subject that a pattern matches, so that one can be replaced.

part proofs/portions

import ./bindings {
  Bindings, equal_arguments_count_the_same, filling_obeys_laws, normal_keeps_variables,
}
import ./budget { Budget, OutOfBudget }
import ./catalog { Catalog, Id, subterms_are_flat }
import ./equality {
  alike_is_equal, are_alike, are_equal, flat_keeps_shape, flattened, has_no_groups, is_flat, normal,
  normal_arguments, normal_is_alike, normal_is_normal,
}
import ./laws { Laws }
import ./ledger { CheckedPlan }
import ./leftovers { Leftovers, ids_at, is_outside }
import ./machine { Machine, fills_part, fills_parts, part_can_be_filled }
import ./parts { Part, PartId, are_tidy, has_distinct_names, has_margins, has_parts, part_tree }
import ./subject { Group, Place, Subject, equal_replacement_keeps_subject, group_tree, is_group_of }
import ./term { Term }
import ./tree { Tree, node, reads_token, tree_of }

// A subterm that matched, or a group of an associative operator's arguments.
pub type Portion {
  pub readonly bindings: Bindings,
  internal readonly subject: Frozen<Subject>,
  place: Place,
  group: Group?,
}
  // A group is of an associative operator's arguments, and they're neighbors if their order
  // matters.
  claim @subject.has_portion(@place, @group)

internal spec fn Portion.tree(self) -> Tree { @subject.portion(@place, @group) }

internal spec fn Portion.replaced(self, replacement: Tree) -> Tree {
  flattened(@subject.laws, @subject.replaced(@place, @group, replacement))
}

// Returns what was matched.
pub fn Portion.term(self) -> Term {
  claim tree_of(result) == @tree()

  @subject.term(@place, @group)
}

// Returns the flattened subject with this portion replaced. The other arguments keep their order,
// and the replacement goes where the first of a group was.
pub fn Portion.replace(self, replacement: Term) -> Term {
  spec laws = @subject.laws

  claim tree_of(result) == @replaced(tree_of(replacement))

  // Replacing it by something equal never changes what the subject means.
  claim if normal(laws, tree_of(replacement)) == normal(laws, @tree()) {
    normal(laws, tree_of(result)) == normal(laws, @subject.tree(0))
  }

  proof {
    if normal(laws, tree_of(replacement)) == normal(laws, @tree()) {
      equal_replacement_keeps_subject(@subject, @place, @group, tree_of(replacement))
    }
  }

  @subject.replace(@place, @group, replacement)
}

// A search that's under way. Loop over it with `for`, or call `next`, `first` or `list`.
pub type Portions {
  machine: Machine,
  budget: Budget,
  internal readonly subject: Frozen<Subject>,
  internal readonly pattern: ProofOnly<Tree>,
  // Where the machine is working, and the places that are left, with the next at the end.
  place: Place,
  unvisited: List<Place>,
}
  claim @machine.is_valid() and is_portion_plan_of(@machine.plan, @pattern)
  claim is_numbered(@subject, @machine)
  claim @machine.is_finished() or @is_at_place()

spec fn Portions.is_at_place(self) -> Bool {
  @place < @subject.tokens.size
    and @machine.value(@machine.plan.root) == [normal(@subject.laws, @subject.tree(@place))]
}

internal fn Portions.new(
  laws: Laws,
  take plan: Frozen<CheckedPlan>,
  pattern: ProofOnly<Tree>,
  term: Term,
  budget: Size,
) -> Portions {
  proved require identical(plan.laws, laws) and is_portion_plan_of(plan, pattern)

  tokens = laws.flat_outline(term.outline())
  (catalog, ids) = Catalog.of(tokens, laws)
  subject = Subject(laws, tokens, ids)
  machine = Machine(plan, catalog)

  // If nothing can match, one move finds that out. Like any other answer, it needs some budget.
  places: List<Place> = if machine.census.lacks_an_operator {
    [0]
  } else {
    subject.distinct_places()
  }

  Portions {
    machine,
    budget: Budget { left: budget },
    pattern,
    place: 0,
    unvisited: places.reversed(),
    subject: Frozen.of(subject),
  }
}

pub Portions is Iterator {
  // Returns the next portion, or none if there are no more. If it runs out of budget, nothing is
  // lost: after `set_budget`, it goes on from where it stopped.
  fn next(edit self) -> Portion? fails OutOfBudget {
    // Putting the bindings into the pattern gives the portion, up to the laws.
    claim if succeeds and result is some(portion) {
      identical(portion.subject, @subject)
        and portion.bindings.can_fill(@pattern)
        and are_equal(@subject.laws, portion.bindings.filled(@pattern), [portion.tree()])
    }

    claim identical(@subject, old @subject) and @pattern == old @pattern

    // It only ever uses budget up.
    claim @budget_left() <= old @budget_left()

    // Running out of budget is told apart from having no more portions.
    claim if fails { @budget_left() == 0 and not @is_finished() }
    claim if succeeds and result is none { @is_finished() }
    claim if (old self).is_finished() { succeeds and result is none }

    loop {
      decreases (@unvisited.size, @budget.left)

      if @machine.advance(edit @budget) {
        if @current() is some(portion) { return portion }
      } else {
        @place = try @unvisited.pop()
        @machine.start(@subject.ids[@place])
      }
    }
  }
}

spec fn Portions.is_finished(self) -> Bool { @machine.is_finished() and @unvisited.is_empty() }

pub fn Portions.budget_left(self) -> Size { @budget.left }
pub fn Portions.set_budget(edit self, steps: Size) { @budget.left = steps }

// Returns the portion that the machine has just found, or none if it left every argument over.
fn Portions.current(edit self) -> Portion? {
  proved require @machine.is_match() and @is_at_place()
  claim if result is some(portion) {
    identical(portion.subject, @subject)
      and portion.bindings.can_fill(@pattern)
      and are_equal(@subject.laws, portion.bindings.filled(@pattern), [portion.tree()])
  }

  claim @budget.left <= old @budget.left

  var group: Group? = none
  if group_positions(@machine, @subject, @place, edit @budget) is some(positions) {
    if positions.is_empty() { return none }

    // allow(slow-guard): it costs no more than making the list did.
    group = Group(positions)
  }

  bindings = @machine.bindings(edit @budget)
  proof gives_portion(@machine, @subject, @place, group, bindings, @pattern)
  Portion { bindings, subject: @subject, place: @place, group }
}

// Returns the positions of the arguments that no margin took, or none if that's all of them.
fn group_positions(
  machine: Machine,
  subject: Subject,
  place: Place,
  edit budget: Budget,
) -> List<Size>? {
  proved require machine.is_valid() and has_run_margins(machine.plan)
  proved require is_numbered(subject, machine) and place < subject.tokens.size
  claim if result is some(positions) {
    is_left_by(machine, subject, place, positions)
  } else {
    has_empty_margins(machine)
  }

  claim budget.left <= old budget.left

  leftovers = Leftovers.in_margins(machine)
  proof has_arity(machine, subject, place)
  arity = machine.catalog.nodes[subject.ids[place]].arguments.size
  positions = try leftovers.group_positions(arity, () => subject.argument_ids(place), edit budget)
  proof {
    if leftovers is :gathered(rest) {
      outside_is_left(machine, subject, place, subject.arguments(place), positions, rest)
    }
  }

  positions
}
