// A pattern as a list of its distinct subterms, which are its parts. A variable that's repeated is
// one part, and so is any other subterm.

part proofs/parts

import ./bindings { BadVariable }
import ./catalog { Catalog, has_own_place }
import ./equality { flattening_keeps_normal, normal }
import ./laws { Laws, is_flat_outline }
import ./room { Room }
import ./term { Head, Token }
import ./tree { Tree, is_outline, node, tree_at }
import ./variables { variable_kinds }

// A position in the list of parts.
internal type PartId = Size

internal data Part {
  head: Head,
  arguments: List<PartId> = [],
  is_associative: Bool = false,
  is_commutative: Bool = false,
}

internal spec fn follow_laws(parts: [Part], laws: Laws) -> Bool {
  every part in parts {
    part.is_associative == laws.ignores_grouping(part.head)
      and part.is_commutative == laws.ignores_order(part.head)
  }
}

// Returns the parts of a pattern as it was written, once its variables have been checked.
internal fn flat_parts(outline: [Token], laws: Laws) -> List<Part> fails BadVariable {
  spec tree = tree_at(outline, 0)

  proved require is_outline(outline, tree)
  claim if succeeds {
    follow_laws(result, laws)
      and are_tidy(result)
      and result.size > 0
      and part_tree(result, result.size - 1) == normal(laws, tree)
      and tree.head is not :variable(_, :run | :nonempty_run)
  }

  proof flattening_keeps_normal(laws, tree)
  flat = laws.flat_outline(outline)
  _ = variable_kinds(flat)
  parts_of(flat, laws)
}

// Returns the parts of a flat outline. The last is the whole pattern.
internal fn parts_of(tokens: [Token], laws: Laws) -> List<Part> {
  proved require is_flat_outline(laws, tokens)
  claim follow_laws(result, laws) and result.size > 0
  claim part_tree(result, result.size - 1) == normal(laws, tree_at(tokens, 0))
  claim if has_one_kind_per_name(tokens) { are_tidy(result) }

  (catalog, _) = Catalog.of(tokens, laws)
  parts = catalog.nodes.map(each => Part {
    head: each.head,
    arguments: each.arguments.map(id => PartId(Int(id))),
    is_associative: laws.ignores_grouping(each.head),
    is_commutative: laws.ignores_order(each.head),
  })

  proof {
    part_is_node(parts, catalog, parts.size - 1)
    if has_one_kind_per_name(tokens) { nodes_are_tidy(parts, catalog, tokens) }
  }

  parts
}

// Lets a pattern match a group of its top operator's arguments, if that's associative. It adds
// runs, called margins, to take the others: one on each side, or just one if order doesn't matter.
// They're the only parts that come after the root.
internal fn with_margins(take parts: List<Part>) -> List<Part> {
  claim has_margins(result, old parts)
  claim every laws: Laws {
    if follow_laws(old parts, laws) { follow_laws(result, laws) }
  }

  root = parts.size - 1
  if not parts[root].is_associative { return parts }

  parts[root].arguments.insert(0, parts.size)
  parts.push(Part { head: :variable("before", :run) })
  if parts[root].is_commutative { return parts }

  parts[root].arguments.push(parts.size)
  parts.push(Part { head: :variable("after", :run) })
  parts
}

internal fn Part.is_variable(self) -> Bool { @head is :variable(_, _) }
internal fn Part.is_run(self) -> Bool { @head is :variable(_, :run | :nonempty_run) }
internal fn Part.wants_number(self) -> Bool { @head is :variable(_, :number) }

// How many of `parent`'s arguments this part can take. Under an associative operator, a single
// variable can take several as a group.
internal fn Part.room_in(self, parent: Part) -> Room {
  match @head {
    :variable(_, :run) => Room { least: 0, flexible: 1 }
    :variable(_, :nonempty_run) => Room { least: 1, flexible: 1 }
    :variable(_, :single) if parent.is_associative => Room { least: 1, flexible: 1 }
    :variable(_, :single | :number) | :atom(_) | :operator(_) | :literal(_, _) => Room { least: 1 }
  }
}
