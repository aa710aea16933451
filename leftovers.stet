// The arguments of a place that a match leaves over. The others are the portion's group.

import ./bag { Bag }
import ./budget { Budget }
import ./catalog { Id }
import ./machine { Machine }

internal type Leftovers =
  // Where order matters, this many come before the group, and this many after it.
  | at_ends(Size, Size)
  // Where it doesn't, the one margin has taken these.
  | gathered([Id])
  // They're what's left in the root's bag, since the machine stopped before gathering them.
  | in_bag(read Bag<Id>)

// Returns what the margins took, in the match that was just found. A plan without any leaves
// nothing over.
internal fn Leftovers.in_margins(machine: Machine) -> Leftovers {
  proved require machine.is_valid()

  match machine.margins() {
    [] => :at_ends(0, 0)
    [rest] => :gathered(rest)
    [before, after] => :at_ends(before.size, after.size)
    else => panic("a pattern has at most two margins")
  }
}

internal fn Leftovers.count(self) -> Int {
  match self {
    :at_ends(before, after) => before + after
    :gathered(ids) => ids.size
    :in_bag(bag) => bag.size()
  }
}

// Returns the positions of the place's other arguments, or none if nothing is left over.
// `arguments` lists the ids of all `arity` of them as they're written, which takes a pass, so it's
// only called where order doesn't matter.
internal fn Leftovers.group_positions(
  self,
  arity: Size,
  arguments: pure fn() -> List<Id>,
  edit budget: Budget,
) -> List<Size>? {
  claim (result is none) == (@count() == 0) and budget.left <= old budget.left
  claim if result is some(positions) and self is :at_ends(before, after) {
    positions.size == arity - before - after and every i, at in positions { at == before + i }
  }

  claim if result is some(positions) and self is :gathered(rest) {
    is_outside(arguments(), positions, rest)
  }

  if @count() == 0 { return none }
  match self {
    :at_ends(before, after) => {
      budget.spend(arity - before - after)
      List.filled_by(arity - before - after, i => Size(before + i))
    }
    :gathered(rest) => {
      budget.spend(arity)
      positions_outside(arguments(), rest)
    }
    :in_bag(bag) => {
      budget.spend(bag.size() + arity)
      positions_outside(arguments(), bag.list())
    }
  }
}

// Returns the positions of the arguments that aren't in `rest`. Of equal ones, it takes the first.
fn positions_outside(arguments: [Id], rest: [Id]) -> List<Size> {
  claim is_outside(arguments, result, rest)

  var left_over = Bag<Id>(rest), positions = List<Size>()
  positions.reserve(arguments.size)
  for at, argument in reverse arguments {
    invariant every each in positions { each < arguments.size }
    invariant every id: Id {
      arguments[at..].count_of(id) + left_over.items().count_of(id)
        == ids_at(arguments, positions).count_of(id) + rest.count_of(id)
    }

    if not left_over.remove([argument]) { positions.push(at) }
  }

  if left_over.size() > 0 { panic("a margin only takes its operator's arguments") }
  prove ids_at(arguments, positions.reversed()) == ids_at(arguments, positions).reversed()
  positions.reverse()
  positions
}

// Whether the arguments at these positions, along with `rest`, are all of them.
internal spec fn is_outside(arguments: [Id], positions: [Size], rest: [Id]) -> Bool {
  (every at in positions { at < arguments.size })
    and is_permutation(arguments, ids_at(arguments, positions) + rest)
}

internal spec fn ids_at(ids: [Id], positions: [Size]) -> [Id] {
  first = ids.first() else return []
  positions.map(at => ids.get(at) else first)
}
