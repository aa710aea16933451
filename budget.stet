// Limits how much work a search does.

import ./term { Head }

// This many steps usually take well under a second.
pub const default_budget = 10_000_000

// Looking up this much of a name, which takes several passes over it, is about a step's work.
const name_bytes_per_step = 64

// The search stopped before it could tell whether there's another match.
pub data OutOfBudget {}

OutOfBudget is Shown {
  fn text(self) -> Text {
    "the search used up its budget, so there may be more matches"
  }
}

internal data Budget { left: Size }

// Pays for starting one more move of a search.
internal fn Budget.begin_move(edit self) fails OutOfBudget {
  claim fails == (old @left == 0)
  claim @left == max(old @left - 1, 0)

  if @left == 0 { fail OutOfBudget {} }
  @left -= 1
}

// Pays for the terms that a move has looked at or copied. A move that has begun is allowed to
// finish even if it costs more than is left, so any budget above 0 takes a search forward.
internal fn Budget.spend(edit self, steps: Size) {
  claim @left == max(old @left - steps, 0)

  @left = max(@left - steps, 0)
}

// Pays for copying a name or looking it up, which is only worth counting if it's long.
internal fn Budget.spend_on_name(edit self, head: Head) {
  claim @left <= old @left

  @spend(head.name().size / name_bytes_per_step)
}

// Compares two heads, and pays for that unless the lengths of their names tell them apart.
internal fn is_same_head(a: Head, b: Head, edit budget: Budget) -> Bool {
  claim result == (a == b) and budget.left <= old budget.left

  if a.name().size == b.name().size { budget.spend_on_name(a) }
  a == b
}

// Whether at least this many steps have been taken from `before`, or else all that it had.
internal spec fn Budget.has_paid(self, before: Budget, steps: Int) -> Bool {
  @left <= max(before.left - steps, 0)
}
