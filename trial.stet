// Finds the portions at one place of a stored term, in the order that `Pattern.portions` does.

import ./bag { Bag }
import ./bindings { Bindings, Value }
import ./budget { Budget, OutOfBudget }
import ./catalog { Id }
import ./excerpt { Reach }
import ./machine { Machine }
import ./parts { PartId }
import ./pattern { Pattern }
import ./store { Store, TermId }

// Making a machine takes an empty slot or two for each step of its plan, which is quick.
const plan_steps_per_step = 8

internal type Trial {
  internal readonly place: TermId,
  machine: Machine,
  // The term that each of the machine's ids stands for.
  terms: List<TermId>,
}
  claim @machine.is_valid()

internal fn Trial.new(
  pattern: Pattern,
  reach: Reach,
  store: Store,
  place: TermId,
  edit budget: Budget,
) -> Trial {
  (catalog, terms) = reach.excerpt(store, store.normal(place), edit budget)
  root = Id.at(catalog.nodes, terms.size - 1)
  budget.spend(pattern.portion_plan.steps.size / plan_steps_per_step)
  var machine = Machine(pattern.portion_plan, catalog)
  machine.start(root)
  Trial { place, machine, terms }
}

// Moves on to the next portion and returns its bindings, or none if there are no more.
internal fn Trial.next(edit self, store: Store, edit budget: Budget) -> Bindings?
    fails OutOfBudget {
  while @machine.advance(edit budget) {
    // A match that leaves every argument over isn't a portion.
    left_over = @machine.margins().sum(ids => ids.size)
    if left_over == 0 or left_over < store.arguments(@place).size {
      return @bindings(store, edit budget)
    }
  }

  none
}

fn Trial.bindings(self, store: Store, edit budget: Budget) -> Bindings {
  budget.spend(@machine.plan.parts.size)
  var bindings = Bindings {}
  for id, part in @machine.plan.parts[..@machine.plan.root + 1] {
    :variable(name, _) = part.head else continue
    budget.spend_on_name(part.head)
    bindings.values[name] = @value(id, store, edit budget)
  }

  bindings
}

// The machine's own values would stop where the excerpt does, so this copies them from the store.
fn Trial.value(self, part: PartId, store: Store, edit budget: Budget) -> Value {
  capture = @machine.captures[part]
  terms = capture.arguments(@machine.catalog).map(id => store.term(@stored(id), edit budget))
  capture.value_of(@machine.plan.parts[part], terms, @machine.catalog, edit budget)
}

fn Trial.stored(self, id: Id) -> TermId { @terms[Int(id)] }

// Returns the positions of the current portion's arguments, or none if it's the whole place.
internal fn Trial.group(self, store: Store, edit budget: Budget) -> List<Size>? {
  arguments = store.arguments(@place)
  margins = @machine.margins()
  if margins.all(ids => ids.is_empty()) { return none }

  match margins {
    [before, after] => {
      count = arguments.size - before.size - after.size
      budget.spend(count)
      List.filled_by(count, i => Size(before.size + i))
    }
    [rest] => {
      // Of equal arguments, the group has the first.
      budget.spend(arguments.size)
      var left_over = Bag<TermId>(rest.map(id => @stored(id)).sorted()), positions = List<Size>()
      for at, argument in reverse arguments {
        if not left_over.remove([store.normal(argument)]) { positions.push(at) }
      }

      positions.reversed()
    }
    else => panic("a pattern has at most two margins")
  }
}
