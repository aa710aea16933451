part of subject

// Whether `next` is where a subterm's arguments go on, after this many of them.
spec fn is_past(tokens: [Token], place: Int, count: Int, next: Int) -> Bool {
  arguments = tree_at(tokens, place).arguments
  0 <= count <= arguments.size
    and place < next <= tokens.size
    and next == place + 1 + all_written(arguments[..count]).size
    and trees_from(tokens, next)
      == arguments[count..] + trees_from(tokens, place)[min(1, trees_from(tokens, place).size)..]
}

proof fn passes_argument(tokens: [Token], place: Int, count: Int, next: Int) {
  require is_complete(tokens, 0), 0 <= place < tokens.size, is_past(tokens, place, count, next)

  spec arguments = tree_at(tokens, place).arguments

  claim (count == arguments.size) == (next >= end_of(tokens, place))
    and next <= end_of(tokens, place)
  claim if count < arguments.size {
    next < tokens.size
      and tree_at(tokens, next) == arguments[count]
      and is_past(tokens, place, count + 1, end_of(tokens, next))
  }

  prove end_of(tokens, place) == next + all_written(arguments[count..]).size
  if count < arguments.size { reads_tree(tokens, next) }
}

proof fn replaces_outline(tokens: [Token], place: Int, new: Tree, now: [Token], at: Int) {
  require is_complete(tokens, 0),
    0 <= at <= place < tokens.size,
    end_of(tokens, place) <= tokens.size
  require marks(now)
    == marks(tokens[..place]) + written(new) + marks(tokens[end_of(tokens, place)..])
  decreases place - at

  spec trees = with_subtree(trees_from(tokens, at), place - at, new)

  claim at <= now.size and marks(now)[at..] == all_written(trees)

  reads_token(tokens, at)
  if at == place {
    reads_tree(tokens, place)
    is_written(tokens, end_of(tokens, place))
  } else {
    replaces_outline(tokens, place, new, now, at + 1)
    first_is_written(trees)
  }
}

proof fn keeps_normal(laws: Laws, tokens: [Token], place: Int, new: Tree, at: Int) {
  require is_complete(tokens, 0), 0 <= at <= place < tokens.size
  require normal(laws, new) == normal(laws, tree_at(tokens, place))
  decreases place - at
  claim are_equal(
    laws,
    with_subtree(trees_from(tokens, at), place - at, new),
    trees_from(tokens, at),
  )

  reads_token(tokens, at)
  if at < place {
    keeps_normal(laws, tokens, place, new, at + 1)
    spec (first, was) = (tree_at(tokens, at), trees_from(tokens, at + 1))
    spec (now, arity) = (with_subtree(was, place - at - 1, new), first.arguments.size)
    prove every i, each in now { normal(laws, each) == now.map(tree => normal(laws, tree))[i] }
    prove are_equal(laws, now[..arity], first.arguments)
      and are_equal(laws, now[arity..], was[arity..])
    equal_arguments_count_the_same(laws, first.head, now[..arity], first.arguments)
    alike_is_equal(laws, node(first.head, now[..arity]), first)
  }
}

proof fn group_can_be_gathered(laws: Laws, tree: Tree, group: Group, replacement: Tree) {
  require is_group_of(laws, tree, group),
    normal(laws, replacement) == normal(laws, group_tree(tree, group))
  claim normal(laws, node(tree.head, with_group(tree.arguments, group, replacement)))
    == normal(laws, tree)

  spec (head, all, first) = (tree.head, tree.arguments, group[0])
  spec inside = group_tree(tree, group).arguments
  spec later = range_list(first + 1, all.size)
    .filter(at => not is_in(group, at))
    .map(at => all.get(at) else tree)
  splits_at_group(all, group, replacement, tree)
  gathers(laws, tree, group)
  group_is_alike(laws, head, node(head, inside))
  stays_alike(laws, head, all[..first] + inside + later, all)
  prove are_alike(
    laws,
    head,
    normal_arguments(laws, head, all[..first] + [replacement] + later),
    normal_arguments(laws, head, all[..first] + inside + later),
  )
  alike_is_equal(laws, node(head, all[..first] + [replacement] + later), tree)
}

proof fn group_rises(group: Group) {
  claim every j in 0..group.size {
    every i in 0..j { group[i] + j - i <= group[j] }
  }
}

proof fn splits_at_group(all: [Tree], group: Group, replacement: Tree, other: Tree) {
  spec first = group[0]

  require first < all.size

  claim with_group(all, group, replacement)
    == all[..first]
      + [replacement]
      + range_list(first + 1, all.size)
        .filter(at => not is_in(group, at))
        .map(at => all.get(at) else other)

  group_rises(group)
  prove range_list(0, all.size) == range_list(0, first) + [first] + range_list(first + 1, all.size)
  prove range_list(0, first).filter(at => at == first or not is_in(group, at))
    == range_list(0, first)
  prove range_list(first + 1, all.size).filter(at => at == first or not is_in(group, at))
    == range_list(first + 1, all.size).filter(at => not is_in(group, at))
}

proof fn finds_group(group: Group, end: Int, count: Int) {
  require end >= group[0],
    0 <= count <= group.size,
    every i, at in group { (i < count) == (at < end) }
  decreases end
  claim range_list(group[0], end).filter(at => is_in(group, at))
    == group[..count].map(at => Int(at))

  if end > group[0] {
    finds_group(group, end - 1, if group[count - 1] == end - 1 { count - 1 } else { count })
  }
}

proof fn gathers(laws: Laws, tree: Tree, group: Group) {
  require is_group_of(laws, tree, group)

  spec (all, first) = (tree.arguments, group[0])
  spec outside = range_list(first + 1, all.size).filter(at => not is_in(group, at))

  claim are_alike(
    laws,
    tree.head,
    all[..first] + group_tree(tree, group).arguments + outside.map(at => all.get(at) else tree),
    all,
  )

  spec rest = range_list(first, all.size)
  spec inside = group.map(at => Int(at))
  prove rest == [first] + range_list(first + 1, all.size)
  finds_group(group, all.size, group.size)
  if laws.ignores_order(tree.head) {
    prove is_permutation(inside + outside, rest)
    permutation_map(inside + outside, rest, at => all.get(at) else tree)
  } else {
    spec end = first + group.size
    prove inside == range_list(first, end)
    prove rest == range_list(first, end) + range_list(end, all.size)
    prove range_list(first, end).filter(at => not is_in(group, at)) == []
    prove range_list(end, all.size).filter(at => not is_in(group, at)) == range_list(end, all.size)
    prove inside + outside == rest
  }

  prove rest.map(at => all.get(at) else tree) == all[first..]
  prove inside.map(at => all.get(at) else tree) == group_tree(tree, group).arguments
}

// Replacing a portion by something equal to it gives something equal to the subject.
internal proof fn equal_replacement_keeps_subject(
  subject: Subject,
  place: Place,
  group: Group?,
  replacement: Tree,
) {
  spec laws = subject.laws

  require subject.has_portion(place, group),
    normal(laws, replacement) == normal(laws, subject.portion(place, group))

  claim normal(laws, flattened(laws, subject.replaced(place, group, replacement)))
    == normal(laws, subject.tree(0))

  spec tree = subject.tree(place)
  flattening_keeps_normal(laws, subject.replaced(place, group, replacement))
  if group is some(positions) {
    group_can_be_gathered(laws, tree, positions, replacement)
    keeps_normal(
      laws,
      subject.tokens,
      place,
      node(tree.head, with_group(tree.arguments, positions, replacement)),
      0,
    )
  } else {
    keeps_normal(laws, subject.tokens, place, replacement, 0)
  }
}
