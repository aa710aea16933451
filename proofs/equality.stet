part of equality

internal proof fn order_is_total(a: Tree, b: Tree) {
  decreases height(a)
  claim Int(is_before(a, b)) + Int(a == b) + Int(is_before(b, a)) == 1

  spec at = common_start(a.arguments, b.arguments)
  prove at == common_start(b.arguments, a.arguments)
  if at < min(a.arguments.size, b.arguments.size) {
    order_is_total(a.arguments[at], b.arguments[at])
  }
}

internal proof fn order_is_transitive(a: Tree, b: Tree, c: Tree) {
  decreases height(a)
  claim if is_before(a, b) and is_before(b, c) { is_before(a, c) }

  spec (first, second) =
    (common_start(a.arguments, b.arguments), common_start(b.arguments, c.arguments))
  spec at = min(first, second)
  if at < min(a.arguments.size, min(b.arguments.size, c.arguments.size)) {
    order_is_transitive(a.arguments[at], b.arguments[at], c.arguments[at])
  }
}

internal spec fn is_in_order(trees: [Tree]) -> Bool { trees.sorted((a, b) => is_before(a, b)) }

internal proof fn sorts(trees: [Tree]) {
  decreases trees.size
  claim is_in_order(in_order(trees))

  if trees.last() is some(last) {
    sorts(trees[..trees.size - 1])
    spec others = in_order(trees[..trees.size - 1])
    spec at = others.find_where(each => is_before(last, each)) else others.size
    prove every i in at..others.size { not is_before(others[i], last) } by {
      order_is_transitive(others[i], last, others[at])
      order_is_total(others[at], others[at])
    }
  }
}

internal proof fn has_one_order(sorted: [Tree], trees: [Tree]) {
  require is_permutation(sorted, trees), is_in_order(sorted)
  claim in_order(trees) == sorted

  sorts(trees)
  prove every i in 1..sorted.size {
    is_before(sorted[i - 1], sorted[i]) or sorted[i - 1] == sorted[i]
  } by {
    order_is_total(sorted[i - 1], sorted[i])
  }

  permutation_sorted(in_order(trees), sorted, (a, b) => is_before(a, b))
}

// Whether two lists of this operator's arguments are the same, apart from order that doesn't
// matter.
internal spec fn are_alike<T: Exact>(laws: Laws, operator: Head, a: [T], b: [T]) -> Bool {
  if laws.ignores_order(operator) { is_permutation(a, b) } else { a == b }
}

// The arguments of an operator's normal form, before they're sorted.
internal spec fn normal_arguments(laws: Laws, operator: Head, arguments: [Tree]) -> [Tree] {
  arguments.flat_map(each => ungrouped(laws, operator, normal(laws, each)))
}

internal proof fn normal_is_alike(laws: Laws, tree: Tree) {
  claim normal(laws, tree).head == tree.head
  claim are_alike(
    laws,
    tree.head,
    normal(laws, tree).arguments,
    normal_arguments(laws, tree.head, tree.arguments),
  )
}

internal proof fn alike_is_equal(laws: Laws, a: Tree, b: Tree) {
  require a.head == b.head

  spec (first, second) =
    (normal_arguments(laws, a.head, a.arguments), normal_arguments(laws, a.head, b.arguments))

  require are_alike(laws, a.head, first, second)

  claim normal(laws, a) == normal(laws, b)

  if laws.ignores_order(a.head) {
    sorts(first)
    has_one_order(in_order(first), second)
  }
}

internal proof fn reordering_pieces<T: Exact, U: Exact>(a: [T], b: [T], piece: fn(T) -> List<U>) {
  require is_permutation(a, b)
  claim is_permutation(a.flat_map(piece), b.flat_map(piece))

  prove every item in a.flat_map(piece) + b.flat_map(piece) {
    a.flat_map(piece).count_of(item) == b.flat_map(piece).count_of(item)
  } by {
    counts_by_pieces(a, piece, item)
  }
}

proof fn counts_by_pieces<T: Exact, U: Exact>(list: [T], piece: fn(T) -> List<U>, item: U) {
  claim list.flat_map(piece).count_of(item) == list.sum(each => piece(each).count_of(item))
}

internal proof fn stays_alike(laws: Laws, operator: Head, a: [Tree], b: [Tree]) {
  require are_alike(laws, operator, a, b)
  claim are_alike(
    laws,
    operator,
    normal_arguments(laws, operator, a),
    normal_arguments(laws, operator, b),
  )

  if laws.ignores_order(operator) {
    reordering_pieces(a, b, each => ungrouped(laws, operator, normal(laws, each)))
  }
}

// An associative operator's arguments count the same whether they're grouped or not.
internal proof fn group_is_alike(laws: Laws, operator: Head, tree: Tree) {
  claim are_alike(
    laws,
    operator,
    normal_arguments(laws, operator, ungrouped(laws, operator, tree)),
    normal_arguments(laws, operator, [tree]),
  )
}

// A tree may stand in for another with the same normal form, even if it's then ungrouped.
proof fn stand_ins_are_alike(laws: Laws, operator: Head, stand_ins: [Tree], trees: [Tree]) {
  require stand_ins.size == trees.size,
    every i, each in trees { normal(laws, stand_ins[i]) == normal(laws, each) }
  decreases trees.size
  claim are_alike(
    laws,
    operator,
    normal_arguments(laws, operator, stand_ins.flat_map(each => ungrouped(laws, operator, each))),
    normal_arguments(laws, operator, trees),
  )

  if trees.size > 0 {
    stand_ins_are_alike(laws, operator, stand_ins[1..], trees[1..])
    prove trees == [trees[0]] + trees[1..] and stand_ins == [stand_ins[0]] + stand_ins[1..]
  }
}

internal proof fn flattening_keeps_normal(laws: Laws, tree: Tree) {
  claim normal(laws, flattened(laws, tree)) == normal(laws, tree)

  prove every each in tree.arguments {
    normal(laws, flattened(laws, each)) == normal(laws, each)
  } by {
    flattening_keeps_normal(laws, each)
  }

  spec stand_ins = tree.arguments.map(each => flattened(laws, each))
  stand_ins_are_alike(laws, tree.head, stand_ins, tree.arguments)
  flat_map_same(
    stand_ins,
    each => ungrouped(laws, tree.head, each),
    tree.arguments,
    each => ungrouped(laws, tree.head, flattened(laws, each)),
  )
  alike_is_equal(laws, flattened(laws, tree), tree)
}

internal proof fn normal_is_normal(laws: Laws, tree: Tree) {
  claim normal(laws, normal(laws, tree)) == normal(laws, tree)

  prove every each in tree.arguments { normal(laws, normal(laws, each)) == normal(laws, each) } by {
    normal_is_normal(laws, each)
  }

  spec stand_ins = tree.arguments.map(each => normal(laws, each))
  spec unsorted = normal_arguments(laws, tree.head, tree.arguments)
  stand_ins_are_alike(laws, tree.head, stand_ins, tree.arguments)
  flat_map_same(
    stand_ins,
    each => ungrouped(laws, tree.head, each),
    tree.arguments,
    each => ungrouped(laws, tree.head, normal(laws, each)),
  )
  stays_alike(laws, tree.head, normal(laws, tree).arguments, unsorted)
  alike_is_equal(laws, normal(laws, tree), tree)
}

proof fn obeys_laws(laws: Laws, operator: Head, before: [Tree], group: [Tree], after: [Tree]) {
  spec plain = node(operator, before + group + after)
  spec grouped = node(operator, before + [node(operator, group)] + after)
  spec swapped = node(operator, group + before + after)
  spec inner = node(operator, before + group.map(each => normal(laws, each)) + after)

  claim if laws.ignores_grouping(operator) { normal(laws, grouped) == normal(laws, plain) }
  claim if laws.ignores_order(operator) { normal(laws, swapped) == normal(laws, plain) }
  claim normal(laws, inner) == normal(laws, plain)

  if laws.ignores_grouping(operator) {
    group_is_alike(laws, operator, node(operator, group))
    alike_is_equal(laws, grouped, plain)
  }

  if laws.ignores_order(operator) { alike_is_equal(laws, swapped, plain) }
  prove every each in group { normal(laws, normal(laws, each)) == normal(laws, each) } by {
    normal_is_normal(laws, each)
  }
}

// Whether no associative operator has a group among its arguments, at any depth.
internal spec fn is_flat(laws: Laws, tree: Tree) -> Bool {
  every each in tree.arguments {
    is_flat(laws, each) and not (each.head == tree.head and laws.ignores_grouping(tree.head))
  }
}

internal proof fn pieces_all_pass<T: Exact, U: Exact>(
  list: [T],
  piece: fn(T) -> List<U>,
  test: fn(U) -> Bool,
) {
  require every each in list {
    every item in piece(each) { test(item) }
  }

  claim every item in list.flat_map(piece) { test(item) }
}

internal proof fn flattened_is_flat(laws: Laws, tree: Tree) {
  claim is_flat(laws, flattened(laws, tree))

  prove every each in tree.arguments { is_flat(laws, flattened(laws, each)) } by {
    flattened_is_flat(laws, each)
  }

  pieces_all_pass(
    tree.arguments,
    each => ungrouped(laws, tree.head, flattened(laws, each)),
    item => is_flat(laws, item)
      and not (item.head == tree.head and laws.ignores_grouping(tree.head)),
  )
}

internal proof fn has_no_groups(laws: Laws, operator: Head, trees: [Tree]) {
  require every each in trees {
    not (each.head == operator and laws.ignores_grouping(operator))
  }

  decreases trees.size
  claim normal_arguments(laws, operator, trees) == trees.map(each => normal(laws, each))

  if trees.last() is some(last) { has_no_groups(laws, operator, trees[..trees.size - 1]) }
}

// A flat tree only has to be sorted.
internal proof fn flat_keeps_shape(laws: Laws, tree: Tree) {
  require is_flat(laws, tree)

  spec inner = tree.arguments.map(each => normal(laws, each))

  claim normal(laws, tree).head == tree.head
  claim normal(laws, tree).arguments
    == if laws.ignores_order(tree.head) { in_order(inner) } else { inner }
  claim height(normal(laws, tree)) == height(tree) and is_flat(laws, normal(laws, tree))

  has_no_groups(laws, tree.head, tree.arguments)
  prove every each in tree.arguments {
    height(normal(laws, each)) == height(each)
      and is_flat(laws, normal(laws, each))
      and normal(laws, each).head == each.head
  } by {
    flat_keeps_shape(laws, each)
  }

  permutation_has_same_items(normal(laws, tree).arguments, inner)
  prove every i, each in inner { height(each) == height(tree.arguments[i]) }
  prove every each in inner {
    height(each) < height(normal(laws, tree)) and height(each) < height(tree)
  }
}

// Whether a value appears among an operator's arguments as these, either as it is or ungrouped.
internal spec fn is_written_as(
  laws: Laws,
  operator: Head,
  value: [Tree],
  arguments: [Tree],
) -> Bool {
  value == arguments or (laws.ignores_grouping(operator) and value == [node(operator, arguments)])
}

internal proof fn written_is_alike(laws: Laws, operator: Head, value: [Tree], arguments: [Tree]) {
  require is_written_as(laws, operator, value, arguments)
  claim are_alike(
    laws,
    operator,
    normal_arguments(laws, operator, value),
    normal_arguments(laws, operator, arguments),
  )
}
