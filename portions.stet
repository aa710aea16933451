// Finds the portions of a subject that a pattern matches, so that one can be replaced.

import ./bag { Bag }
import ./bindings { Bindings }
import ./budget { Budget, OutOfBudget }
import ./catalog { Catalog, Id }
import ./laws { Laws }
import ./ledger { CheckedPlan }
import ./machine { Machine }
import ./subject { Group, Place, Subject }
import ./term { Term }

// A subterm that matched, or a group of an associative operator's arguments.
pub type Portion {
  pub readonly bindings: Bindings,
  subject: Frozen<Subject>,
  place: Place,
  group: Group?,
}

// Returns what was matched.
pub fn Portion.term(self) -> Term { @subject.term(@place, @group) }

// Returns the flattened subject with this portion replaced. The other arguments keep their order,
// and the replacement goes where the first of a group was.
pub fn Portion.replace(self, replacement: Term) -> Term {
  @subject.replace(@place, @group, replacement)
}

// A search that's under way. Loop over it with `for`, or call `next`, `first` or `list`.
pub type Portions {
  machine: Machine,
  budget: Budget,
  subject: Frozen<Subject>,
  // Where the machine is working, and the places that are left, with the next at the end.
  place: Place,
  unvisited: List<Place>,
}
  claim @machine.is_valid()

internal fn Portions.new(
  laws: Laws,
  take plan: Frozen<CheckedPlan>,
  term: Term,
  budget: Size,
) -> Portions {
  tokens = laws.flat_outline(term.outline())
  (catalog, ids) = Catalog.of(tokens, laws)
  subject = Subject(laws, tokens, ids)
  Portions {
    machine: Machine(plan, catalog),
    budget: Budget { left: budget },
    place: 0,
    unvisited: subject.distinct_places().reversed(),
    subject: Frozen.of(subject),
  }
}

pub Portions is Iterator {
  // Returns the next portion, or none if there are no more. If it runs out of budget, nothing is
  // lost: after `set_budget`, it goes on from where it stopped.
  fn next(edit self) -> Portion? fails OutOfBudget {
    claim if fails { @budget_left() == 0 and not @is_finished() }
    claim if succeeds and result is none { @is_finished() }
    claim if (old self).is_finished() { succeeds and result is none }

    loop {
      decreases (@unvisited.size, @budget.left)

      if @machine.advance(edit @budget) {
        if @current() is some(portion) { return portion }
      } else {
        @place = try @unvisited.pop()
        @machine.start(@subject.ids[@place])
      }
    }
  }
}

spec fn Portions.is_finished(self) -> Bool { @machine.is_finished() and @unvisited.is_empty() }

pub fn Portions.budget_left(self) -> Size { @budget.left }
pub fn Portions.set_budget(edit self, steps: Size) { @budget.left = steps }

// Returns the portion that the machine has just found, or none if it left every argument over.
fn Portions.current(edit self) -> Portion? {
  var group: Group? = none
  margins = @machine.margins()
  if margins.any(margin => not margin.is_empty()) {
    arity = @machine.catalog.nodes[@subject.ids[@place]].arguments.size
    positions = match margins {
      [before, after] =>
        List.filled_by(arity - before.size - after.size, i => Size(before.size + i))
      [rest] => positions_outside(@subject.value, @place, rest)
      else => panic("a pattern has at most two margins")
    }

    @budget.spend(positions.size)
    if positions.is_empty() { return none }

    // allow(slow-guard): it costs no more than making the list did.
    group = Group(positions)
  }

  Portion { bindings: @machine.bindings(edit @budget), subject: @subject, place: @place, group }
}

// Returns the positions of the arguments that aren't in `rest`. Of equal ones, it takes the first.
fn positions_outside(subject: Subject, place: Place, rest: [Id]) -> List<Size> {
  var left_over = Bag<Id>(rest), positions = List<Size>()
  for at, argument in reverse subject.arguments(place) {
    if not left_over.remove([subject.ids[argument]]) { positions.push(at) }
  }

  positions.reversed()
}
