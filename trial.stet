// Finds the portions at one place of a stored term, in the order that `Pattern.portions` does.

import ./bindings { Bindings }
import ./budget { Budget, OutOfBudget, cost_of_copying }
import ./catalog { Catalog, Id }
import ./excerpt { id_of }
import ./machine { Machine }
import ./store { Store, TermId }
import ./subject { Group }
import ./term { Term }
import ./trial_plan { Stop, TrialPlan }

// Making a machine takes an empty slot or two for each step of its plan, which is quick.
const plan_steps_per_step = 8

internal type Trial {
  machine: Machine,
  stop: Stop,
  // The term that each of the machine's ids stands for.
  terms: Set<TermId>,
  // Whether those are all of a term's subterms, so that it can be started again at any of them.
  internal readonly is_survey: Bool,
  place: TermId = 0,
}
  claim @machine.is_valid()

// Returns a trial that can only be started at this place.
internal fn Trial.excerpt(
  planned: TrialPlan,
  store: Store,
  place: TermId,
  edit budget: Budget,
) -> Trial {
  (catalog, terms) = planned.reach.excerpt(store, store.normal(place), planned.laws, edit budget)
  budget.spend(planned.plan.steps.size / plan_steps_per_step)
  Trial { machine: Machine(planned.plan, catalog), stop: planned.stop, terms, is_survey: false }
}

// Returns a trial for any place in a term.
internal fn Trial.survey(
  planned: TrialPlan,
  term: Term,
  edit store: Store,
  edit budget: Budget,
) -> Trial {
  budget.spend(cost_of_copying(term))
  (catalog, _) = Catalog.of(planned.laws.flat_outline(term.outline()), planned.laws)
  terms = Set.of(store.add_catalog(catalog))
  Trial { machine: Machine(planned.plan, catalog), stop: planned.stop, terms, is_survey: true }
}

internal fn Trial.start(edit self, store: Store, place: TermId) {
  @place = place
  @machine.start(@id_of(place, store))
}

// Moves on to the next portion and returns its bindings, or none if there are no more.
internal fn Trial.next(edit self, store: Store, edit budget: Budget) -> Bindings?
    fails OutOfBudget {
  while @machine.run_to(@stop.step, edit budget) {
    // A match that leaves every argument over isn't a portion.
    left_over = @stop.leftovers(@machine).count()
    if left_over == 0 or left_over < store.arguments(@place).size {
      return @bindings(store, edit budget)
    }
  }

  none
}

// The machine's own copies would stop where the excerpt does, so these come from the store.
fn Trial.bindings(self, store: Store, edit budget: Budget) -> Bindings {
  @machine.bindings_by(id => store.copy_of(@stored(id)), edit budget)
}

fn Trial.stored(self, id: Id) -> TermId { @terms.key_at(Int(id)) }

fn Trial.id_of(self, term: TermId, store: Store) -> Id {
  id_of(store.normal(term), @terms, @machine.catalog)
}

// Returns the positions of the current portion's arguments, or none if it's the whole place.
internal fn Trial.group(self, store: Store, edit budget: Budget) -> Group? {
  arguments = store.arguments(@place)
  positions = try @stop.leftovers(@machine).group_positions(
    arguments.size,
    () => arguments.map(argument => @id_of(argument, store)),
    edit budget,
  )

  // allow(slow-guard): it costs no more than making the list did.
  Group(positions)
}
