part of portions

// Whether this is a plan for finding the portions that match this pattern.
internal spec fn is_portion_plan_of(plan: CheckedPlan, pattern: Tree) -> Bool {
  any parts: List<Part> { is_made_from(plan, parts, pattern) }
}

internal spec fn is_made_from(plan: CheckedPlan, parts: [Part], pattern: Tree) -> Bool {
  are_tidy(parts)
    and plan.root == parts.size - 1
    and has_margins(plan.parts, parts)
    and part_tree(parts, plan.root) == normal(plan.laws, pattern)
}

spec fn is_numbered(subject: Subject, machine: Machine) -> Bool {
  identical(subject.laws, machine.plan.laws)
    and machine.catalog.is_normal(subject.laws)
    and subject.ids.size == subject.tokens.size
    and every place, id in subject.ids {
      machine.catalog.trees.get(Int(id)) == normal(subject.laws, subject.tree(place))
    }
}

// The arguments of the pattern's root, as the bindings fill them.
spec fn inner_values(machine: Machine) -> [Tree] {
  (parts, root) = (machine.plan.parts, machine.plan.root)
  arguments = parts[root].arguments
  margins = parts.size - 1 - root
  machine.values(arguments.slice(min(margins, 1), arguments.size - Int(margins == 2)) else [])
}

proof fn fills_root(machine: Machine, bindings: Bindings, parts: [Part], pattern: Tree) {
  spec (plan, laws) = (machine.plan, machine.plan.laws)

  require is_made_from(plan, parts, pattern), machine.is_match(), machine.has_bound(bindings)

  claim are_equal(
    laws,
    bindings.filled(pattern),
    if plan.parts[plan.root].is_associative {
      [node(machine.head(plan.root), inner_values(machine))]
    } else {
      machine.value(plan.root)
    },
  )

  spec root = parts[plan.root]
  filling_obeys_laws(laws, bindings, pattern)
  if plan.parts[plan.root].is_associative {
    spec filled = bindings.all_filled(root.arguments.map(each => part_tree(parts, each)))
    has_parts(parts, plan.root)
    fills_parts(machine, bindings, parts, root.arguments)
    equal_arguments_count_the_same(laws, root.head, filled, machine.values(root.arguments))
  } else {
    fills_part(machine, bindings, parts, plan.root)
  }
}

// What the machine has shown of the subterm that it's working on.
spec fn has_found(machine: Machine, tree: Tree) -> Bool {
  laws = machine.plan.laws
  machine.is_match()
    and is_flat(laws, tree)
    and machine.value(machine.plan.root) == [normal(laws, tree)]
}

spec fn margin(machine: Machine, count: Int) -> [Tree] {
  if machine.plan.root + count < machine.plan.parts.size {
    machine.value(machine.plan.root + count)
  } else {
    []
  }
}

proof fn shares_out(machine: Machine, parts: [Part], tree: Tree) {
  spec (plan, laws, head) = (machine.plan, machine.plan.laws, tree.head)

  require has_margins(plan.parts, parts),
    plan.root == parts.size - 1,
    plan.parts[plan.root].is_associative,
    has_found(machine, tree)

  claim head == machine.head(plan.root) and laws.ignores_grouping(head)
  claim are_alike(
    laws,
    head,
    tree.arguments.map(each => normal(laws, each)),
    normal_arguments(laws, head, margin(machine, 1))
      + normal_arguments(laws, head, inner_values(machine))
      + normal_arguments(laws, head, margin(machine, 2)),
  )

  spec values = machine.values(plan.parts[plan.root].arguments)
  prove machine.is_matched(plan.root)
  prove inner_values(machine) == machine.values(parts[plan.root].arguments)
  prove values == margin(machine, 1) + inner_values(machine) + margin(machine, 2)
  normal_is_normal(laws, tree)
  normal_is_alike(laws, tree)
  normal_is_alike(laws, node(machine.head(plan.root), values))
  has_no_groups(laws, head, tree.arguments)
}

proof fn is_group(laws: Laws, tree: Tree, group: [Size], values: [Tree]) {
  require is_flat(laws, tree),
    tree.head is :operator(_),
    every at in group { at < tree.arguments.size }
  require are_alike(
    laws,
    tree.head,
    group.map(at => normal(laws, tree.arguments.get(at) else tree)),
    normal_arguments(laws, tree.head, values),
  )
  claim normal(laws, group_tree(tree, group)) == normal(laws, node(tree.head, values))

  has_no_groups(laws, tree.head, group_tree(tree, group).arguments)
  alike_is_equal(laws, group_tree(tree, group), node(tree.head, values))
}

proof fn margin_has_no_groups(machine: Machine, id: PartId) {
  spec (laws, head) = (machine.plan.laws, machine.head(machine.plan.root))

  require machine.catalog.is_normal(laws),
    machine.takes_span(id, machine.plan.root),
    machine.plan.parts.get(id)?.is_run() == true

  claim normal_arguments(laws, head, machine.value(id)).size == machine.value(id).size

  // A margin's arguments are flat, so none of them is spliced in.
  has_no_groups(laws, head, machine.value(id))
}

spec fn has_empty_margins(machine: Machine) -> Bool {
  margin(machine, 1).is_empty() and margin(machine, 2).is_empty()
}

// How a portion's group has been worked out from the margins.
spec fn is_left_by(machine: Machine, subject: Subject, place: Place, positions: [Size]) -> Bool {
  (before, after, tree) = (margin(machine, 1), margin(machine, 2), subject.tree(place))
  all = tree.arguments.map(each => normal(subject.laws, each))
  if machine.plan.parts.size == machine.plan.root + 3 {
    positions.size == all.size - before.size - after.size
      and every i, at in positions { at == before.size + i }
  } else {
    machine.plan.parts.size == machine.plan.root + 2
      and (every at in positions { at < all.size })
      and is_permutation(all, positions.map(at => all.get(at) else tree) + before)
  }
}

proof fn group_is_between(machine: Machine, parts: [Part], tree: Tree, group: Group) {
  spec (plan, laws, root) = (machine.plan, machine.plan.laws, machine.plan.root)

  require has_margins(plan.parts, parts),
    root == parts.size - 1,
    plan.parts.size == root + 3,
    has_found(machine, tree),
    machine.catalog.is_normal(laws)
  require group.size == tree.arguments.size - margin(machine, 1).size - margin(machine, 2).size
  require every i, at in group { at == margin(machine, 1).size + i }

  claim is_group_of(laws, tree, group)
  claim normal(laws, group_tree(tree, group))
    == normal(laws, node(machine.head(root), inner_values(machine)))

  shares_out(machine, parts, tree)
  margin_has_no_groups(machine, root + 1)
  is_group(laws, tree, group, inner_values(machine))
}

proof fn group_is_the_rest(machine: Machine, parts: [Part], tree: Tree, group: Group) {
  spec (plan, laws, root) = (machine.plan, machine.plan.laws, machine.plan.root)
  spec all = tree.arguments.map(each => normal(laws, each))

  require has_margins(plan.parts, parts),
    root == parts.size - 1,
    plan.parts.size == root + 2,
    has_found(machine, tree)
  require every at in group { at < all.size }
  require is_permutation(all, group.map(at => all.get(at) else tree) + margin(machine, 1))

  claim is_group_of(laws, tree, group)
  claim normal(laws, group_tree(tree, group))
    == normal(laws, node(machine.head(root), inner_values(machine)))

  spec (rest, inside) = (margin(machine, 1), group.map(at => all.get(at) else tree))
  shares_out(machine, parts, tree)
  prove every each in tree.arguments {
    normal(laws, normal(laws, each)) == normal(laws, each) and normal(laws, each).head == each.head
  } by {
    normal_is_normal(laws, each)
  }

  prove every each in all { normal(laws, each) == each and each.head != tree.head }
  has_no_groups(laws, tree.head, rest)
  prove normal_arguments(laws, tree.head, rest) == rest
  prove is_permutation(inside, normal_arguments(laws, tree.head, inner_values(machine)))
  prove inside == group.map(at => normal(laws, tree.arguments.get(at) else tree))
  is_group(laws, tree, group, inner_values(machine))
}

proof fn gives_portion(
  machine: Machine,
  subject: Subject,
  place: Place,
  group: Group?,
  bindings: Bindings,
  pattern: Tree,
) {
  spec (plan, laws, tree) = (machine.plan, machine.plan.laws, subject.tree(place))

  require is_portion_plan_of(plan, pattern),
    is_numbered(subject, machine),
    place < subject.tokens.size
  require machine.is_match(), machine.value(plan.root) == [normal(laws, tree)]
  require if has_distinct_names(plan.parts[..plan.root + 1]) { machine.has_bound(bindings) }
  require if group is some(positions) {
    is_left_by(machine, subject, place, positions)
  } else {
    has_empty_margins(machine)
  }

  claim subject.has_portion(place, group)
    and bindings.can_fill(pattern)
    and are_equal(laws, bindings.filled(pattern), [subject.portion(place, group)])

  subterms_are_flat(laws, subject.tokens, place)
  reads_token(subject.tokens, place)
  normal_is_normal(laws, tree)
  prove every parts: List<Part> {
    if is_made_from(plan, parts, pattern) {
      subject.has_portion(place, group)
        and bindings.can_fill(pattern)
        and are_equal(laws, bindings.filled(pattern), [subject.portion(place, group)])
    }
  } by {
    fills_root(machine, bindings, parts, pattern)
    part_can_be_filled(machine, bindings, parts, plan.root)
    normal_keeps_variables(laws, bindings, pattern)
    if group is some(positions) {
      if plan.parts.size == plan.root + 3 {
        group_is_between(machine, parts, tree, positions)
      } else {
        group_is_the_rest(machine, parts, tree, positions)
      }
    } else if plan.parts[plan.root].is_associative {
      shares_out(machine, parts, tree)
      has_no_groups(laws, tree.head, tree.arguments)
      alike_is_equal(laws, tree, node(tree.head, inner_values(machine)))
    }
  }
}

// What `positions_outside` says of ids is true of the trees that they stand for.
proof fn outside_is_left(
  machine: Machine,
  subject: Subject,
  place: Place,
  places: [Place],
  positions: [Size],
  rest: [Id],
) {
  spec (catalog, tree) = (machine.catalog, subject.tree(place))
  spec all = tree.arguments.map(each => normal(subject.laws, each))

  require is_numbered(subject, machine), places.map(each => subject.tree(each)) == tree.arguments
  require every each in places { each < subject.ids.size }
  require is_outside(ids_at(subject.ids, places), positions, rest)

  claim every at in positions { at < all.size }
  claim is_permutation(all, positions.map(at => all.get(at) else tree) + catalog.trees_of(rest))

  spec ids = ids_at(subject.ids, places)
  prove catalog.trees_of(ids) == all
  permutation_map(ids, ids_at(ids, positions) + rest, id => catalog.tree(id))
  prove catalog.trees_of(ids_at(ids, positions)) == positions.map(at => all.get(at) else tree)
}

spec fn has_run_margins(plan: CheckedPlan) -> Bool {
  every id in plan.root + 1..plan.parts.size { plan.parts[id].is_run() }
}

proof fn has_arity(machine: Machine, subject: Subject, place: Place) {
  require is_numbered(subject, machine), place < subject.tokens.size
  claim machine.catalog.nodes.get(Int(subject.ids[place]))?.arguments.size
    == subject.tree(place).arguments.size

  subterms_are_flat(subject.laws, subject.tokens, place)
  flat_keeps_shape(subject.laws, subject.tree(place))
}
