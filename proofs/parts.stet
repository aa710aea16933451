part of parts

// The subterm of the pattern that a part stands for.
internal spec fn part_tree(parts: [Part], id: Int) -> Tree {
  part = parts.get(id) else return node(:atom(""), [])
  node(part.head, trees_before(parts, part.arguments, id))
}

spec fn trees_before(parts: [Part], ids: [PartId], end: Int) -> [Tree] {
  decreases (max(end, 0), ids.size)

  last = ids.last() else return []
  if last >= min(end, parts.size) { return [] }
  trees_before(parts, ids[..ids.size - 1], end)
    + [node(parts[last].head, trees_before(parts, parts[last].arguments, last))]
}

proof fn lists_trees(parts: [Part], ids: [PartId], end: Int) {
  require end <= parts.size, every id in ids { id < end }
  decreases ids.size
  claim trees_before(parts, ids, end) == ids.map(id => part_tree(parts, id))

  if ids.size > 0 { lists_trees(parts, ids[..ids.size - 1], end) }
}

// Whether each part comes after its arguments, and no two variables have one name.
internal spec fn are_tidy(parts: [Part]) -> Bool {
  (every id, part in parts {
    every argument in part.arguments { argument < id }
  }) and has_distinct_names(parts)
}

internal spec fn has_distinct_names(parts: [Part]) -> Bool {
  every i, first in parts {
    every j, second in parts {
      if first.head is :variable(name, _) and second.head is :variable(other, _) {
        i == j or name != other
      }
    }
  }
}

internal spec fn has_one_kind_per_name(tokens: [Token]) -> Bool {
  every first in tokens {
    every second in tokens {
      if first.head is :variable(name, kind) and second.head is :variable(other, other_kind) {
        name != other or kind == other_kind
      }
    }
  }
}

internal proof fn has_parts(parts: [Part], id: Int) {
  require 0 <= id < parts.size, every argument in parts[id].arguments { argument < id }
  claim part_tree(parts, id)
    == node(parts[id].head, parts[id].arguments.map(each => part_tree(parts, each)))

  lists_trees(parts, parts[id].arguments, id)
}

spec fn copies(parts: [Part], catalog: Catalog) -> Bool {
  catalog.is_ordered() and parts.size == catalog.nodes.size and every id, part in parts {
    part.head == catalog.nodes[id].head
      and part.arguments.size == catalog.nodes[id].arguments.size
      and every i, argument in part.arguments { argument == Int(catalog.nodes[id].arguments[i]) }
  }
}

proof fn part_is_node(parts: [Part], catalog: Catalog, id: Int) {
  require copies(parts, catalog), 0 <= id < parts.size
  decreases id
  claim part_tree(parts, id) == catalog.trees[id]

  has_own_place(catalog, id)
  has_parts(parts, id)
  prove every i, argument in parts[id].arguments {
    part_tree(parts, argument) == catalog.trees[id].arguments[i]
  } by {
    part_is_node(parts, catalog, argument)
  }
}

proof fn nodes_are_tidy(parts: [Part], catalog: Catalog, tokens: [Token]) {
  require copies(parts, catalog), has_one_kind_per_name(tokens)
  require every tree in catalog.trees {
    any token in tokens { token.head == tree.head }
  }

  claim are_tidy(parts)

  prove every id, part in parts {
    (every argument in part.arguments { argument < id })
      and (any token in tokens { token.head == part.head })
      and every i, other in parts {
        i == id or other.head != part.head or part.head is :operator(_)
      }
  } by {
    has_own_place(catalog, id)
  }
}

// Whether `all` is what `with_margins` makes of these parts.
internal spec fn has_margins(all: [Part], parts: [Part]) -> Bool {
  root = parts.size - 1
  if root < 0 or all.size < parts.size { return false }
  if not all[root].is_associative { return all == parts }
  (was, now) = (parts[root], all[root])
  count = if now.is_commutative { 1 } else { 2 }
  all.size == parts.size + count
    and all[..root] == parts[..root]
    and now.head == was.head
    and now.arguments.size == was.arguments.size + count
    and now.arguments[1..1 + was.arguments.size] == was.arguments
    and now.arguments[0] == root + 1
    and (count == 1 or now.arguments[now.arguments.size - 1] == root + 2)
    and every id in root + 1..all.size { all[id].is_run() }
}
