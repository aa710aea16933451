// A pattern as a list of its distinct subterms, which are its parts. A variable that's repeated is
// one part, and so is any other subterm.

import ./catalog { Catalog }
import ./laws { Laws, is_flat_outline }
import ./room { Room }
import ./term { Head, Token }

// A position in the list of parts.
internal type PartId = Size

internal data Part {
  head: Head,
  arguments: List<PartId> = [],
  is_associative: Bool = false,
  is_commutative: Bool = false,
}

internal spec fn follow_laws(parts: [Part], laws: Laws) -> Bool {
  every part in parts {
    part.is_associative == laws.ignores_grouping(part.head)
      and part.is_commutative == laws.ignores_order(part.head)
  }
}

// Returns the parts of a flat outline. The last is the whole pattern.
internal fn parts_of(tokens: [Token], laws: Laws) -> List<Part> {
  proved require is_flat_outline(laws, tokens)
  claim follow_laws(result, laws)

  (catalog, _) = Catalog.of(tokens, laws)
  catalog.nodes.map(node => Part {
    head: node.head,
    arguments: node.arguments.map(id => PartId(Int(id))),
    is_associative: laws.ignores_grouping(node.head),
    is_commutative: laws.ignores_order(node.head),
  })
}

// Lets a pattern match a group of its top operator's arguments, if that's associative. It adds
// runs, called margins, to take the others: one on each side, or just one if order doesn't matter.
// They're the only parts that come after the root.
internal fn with_margins(take parts: List<Part>) -> List<Part> {
  claim every laws: Laws {
    if follow_laws(old parts, laws) { follow_laws(result, laws) }
  }

  root = parts.size - 1
  if not parts[root].is_associative { return parts }

  parts[root].arguments.insert(0, parts.size)
  parts.push(Part { head: :variable("before", :run) })
  if parts[root].is_commutative { return parts }

  parts[root].arguments.push(parts.size)
  parts.push(Part { head: :variable("after", :run) })
  parts
}

internal fn Part.is_variable(self) -> Bool { @head is :variable(_, _) }
internal fn Part.is_run(self) -> Bool { @head is :variable(_, :run | :nonempty_run) }

// How many of `parent`'s arguments this part can take. Under an associative operator, a single
// variable can take several as a group.
internal fn Part.room_in(self, parent: Part) -> Room {
  match @head {
    :variable(_, :run) => Room { least: 0, flexible: 1 }
    :variable(_, :nonempty_run) => Room { least: 1, flexible: 1 }
    :variable(_, :single) if parent.is_associative => Room { least: 1, flexible: 1 }
    :variable(_, :single) | :atom(_) | :operator(_) => Room { least: 1 }
  }
}
