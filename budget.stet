// Limits how much work a search does.

import ./bindings { Bindings, Value }
import ./term { Head, Term }

// This many steps usually take well under a second.
pub const default_budget = 10_000_000

// Looking up this much of a name, which takes several passes over it, is about a step's work.
const name_bytes_per_step = 64

// A search or a rewriting used up its budget with work still to do, so there may be another match,
// portion or step.
pub data OutOfBudget {}

OutOfBudget is Shown {
  fn text(self) -> Text {
    "the search used up its budget, so there may be more matches"
  }
}

internal data Budget { left: Size }

// Pays for starting one more move of a search.
internal fn Budget.begin_move(edit self) fails OutOfBudget {
  claim fails == (old @left == 0)
  claim @left == max(old @left - 1, 0)

  if @left == 0 { fail OutOfBudget {} }
  @left -= 1
}

// Pays for the terms that a move has looked at or copied. A move that has begun is allowed to
// finish even if it costs more than is left, so any budget above 0 takes a search forward.
internal fn Budget.spend(edit self, steps: Size) {
  claim @left == max(old @left - steps, 0)

  @left = max(@left - steps, 0)
}

// Pays as much of a debt as it can, and fails unless that's all of it. This is for work that could
// be far more than a pass over what's there already, and so has to be paid for before it's done.
internal fn Budget.pay_off(edit self, edit owed: Size) fails OutOfBudget {
  claim fails == (old owed > old @left)
  claim @left == max(old @left - old owed, 0) and owed == max(old owed - old @left, 0)

  paid = min(owed, @left)
  @left -= paid
  owed -= paid
  if owed > 0 { fail OutOfBudget {} }
}

// Pays for copying a name or looking it up, which is only worth counting if it's long.
internal fn Budget.spend_on_name(edit self, head: Head) {
  claim @left <= old @left

  @spend(head.name().size / name_bytes_per_step)
}

// Compares two heads, and pays for that unless the lengths of their names tell them apart.
internal fn is_same_head(a: Head, b: Head, edit budget: Budget) -> Bool {
  claim result == (a == b) and budget.left <= old budget.left

  if a.name().size == b.name().size { budget.spend_on_name(a) }
  a == b
}

// Whether at least this many steps have been taken from `before`, or else all that it had.
internal spec fn Budget.has_paid(self, before: Budget, steps: Int) -> Bool {
  @left <= max(before.left - steps, 0)
}

// What a node with this name costs to copy: a step, and more if the name is long.
internal fn cost_of_name(name: Str) -> Size { 1 + name.size / name_bytes_per_step }

// A term that has just been copied, and what's owed for that.
internal data Copied { term: Term, cost: Size }

internal fn cost_of_copying(term: Term) -> Size { sum_over_nodes(term, cost_of_node) }

fn cost_of_value(value: Value) -> Size {
  match value {
    :term(term) => cost_of_copying(term)
    :run(terms) => terms.sum(cost_of_copying)
  }
}

internal fn cost_of_bindings(bindings: Bindings) -> Size {
  bindings.values.map((name, value) => cost_of_name(name) + cost_of_value(value)).sum()
}

// What it would cost to fill in a template. That's worked out without doing it, from one pass over
// the template and one over the values.
internal fn cost_of_filling(template: Term, bindings: Bindings) -> Size {
  costs = Map.of_pairs(bindings.values.map((name, value) => (copy name, cost_of_value(value))))

  // A variable has to be looked up, even if its run is empty.
  sum_over_nodes(template, node => match node {
    :variable(name, _) => max(cost_of_node(node), costs[name])
    :atom(_) | :apply(_, _) => cost_of_node(node)
  })
}

fn cost_of_node(node: Term) -> Size {
  match node {
    :atom(name) | :apply(name, _) | :variable(name, _) => cost_of_name(name)
  }
}

fn sum_over_nodes(term: Term, cost: fn(Term) -> Size) -> Size {
  var total = 0, waiting = List<read Term>()
  waiting.push(term)
  while waiting.pop() is some(node) {
    total += cost(node)
    :apply(_, arguments) = node else continue
    for argument in arguments { waiting.push(argument) }
  }

  total
}
