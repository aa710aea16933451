part of catalog

// Whether the node stands for the tree, if each id stands for that one of `trees`.
internal spec fn stands_for(node: Node, tree: Tree, trees: [Tree]) -> Bool {
  has_shape(node, tree, trees) and node.height == height(tree)
}

internal spec fn has_shape(node: Node, tree: Tree, trees: [Tree]) -> Bool {
  node.head == tree.head
    and node.arguments.size == tree.arguments.size
    and every i, id in node.arguments {
      Int(id) < trees.size and trees[Int(id)] == tree.arguments[i]
    }
}

spec fn is_rising(trees: [Tree]) -> Bool {
  every j in 0..trees.size {
    every i in 0..j { is_before(trees[i], trees[j]) }
  }
}

proof fn ids_follow_trees(trees: [Tree], i: Int, j: Int) {
  require is_rising(trees), 0 <= i < trees.size, 0 <= j < trees.size
  claim (i < j) == is_before(trees[i], trees[j]) and (i == j) == (trees[i] == trees[j])

  order_is_total(trees[i], trees[j])
}

proof fn nodes_follow_trees(a: Node, first: Tree, b: Node, second: Tree, trees: [Tree]) {
  require is_rising(trees), stands_for(a, first, trees), stands_for(b, second, trees)
  claim a.is_before(b) == is_before(first, second)
  claim (a == b) == (first == second)

  prove every i in 0..min(a.arguments.size, b.arguments.size) {
    (a.arguments[i] < b.arguments[i]) == is_before(first.arguments[i], second.arguments[i])
      and (a.arguments[i] == b.arguments[i]) == (first.arguments[i] == second.arguments[i])
  } by {
    ids_follow_trees(trees, Int(a.arguments[i]), Int(b.arguments[i]))
  }

  spec at = common_start(first.arguments, second.arguments)
  prove every i in 0..at { a.arguments[i] == b.arguments[i] }
}

spec fn is_subterm(tokens: [Token], subterm: Subterm) -> Bool {
  subterm.at < tokens.size
    and (every at in subterm.arguments { at < tokens.size })
    and subterm.arguments.map(at => tree_at(tokens, at)) == tree_at(tokens, subterm.at).arguments
}

internal proof fn subterms_are_flat(laws: Laws, tokens: [Token], at: Int) {
  require is_flat_outline(laws, tokens), 0 <= at <= tokens.size
  decreases at
  claim every tree in trees_from(tokens, at) { is_flat(laws, tree) }

  if at > 0 { subterms_are_flat(laws, tokens, at - 1) }
}

// The normal form of the subterm that starts at a token.
internal spec fn normal_at(laws: Laws, tokens: [Token], at: Int) -> Tree {
  normal(laws, tree_at(tokens, at))
}

spec fn is_numbered(laws: Laws, tokens: [Token], ids: [Id?], trees: [Tree]) -> Bool {
  ids.size == tokens.size and every at, known in ids {
    if known is some(id) {
      Int(id) < trees.size and trees[Int(id)] == normal_at(laws, tokens, at)
    }
  }
}

proof fn makes_node(
  laws: Laws,
  tokens: [Token],
  ids: [Id?],
  trees: [Tree],
  subterm: Subterm,
  written: [Id],
  node: Node,
) {
  require is_flat_outline(laws, tokens),
    is_rising(trees),
    is_numbered(laws, tokens, ids, trees),
    is_subterm(tokens, subterm)
  require written.size == subterm.arguments.size,
    every i, at in subterm.arguments { ids[at] == written[i] }
  require node.head == tokens[subterm.at].head, node.height == height(tree_at(tokens, subterm.at))
  require are_alike(laws, node.head, node.arguments, written)
  require if laws.ignores_order(node.head) { node.arguments.sorted((a, b) => a < b) }
  claim stands_for(node, normal_at(laws, tokens, subterm.at), trees)

  spec tree = tree_at(tokens, subterm.at)
  subterms_are_flat(laws, tokens, subterm.at)
  reads_token(tokens, subterm.at)
  flat_keeps_shape(laws, tree)
  prove every i, id in written {
    Int(id) < trees.size and trees[Int(id)] == normal(laws, tree.arguments[i])
  }

  prove every id in node.arguments { Int(id) < trees.size }
  spec inner = written.map(id => trees.get(Int(id)) else tree)
  spec arguments = node.arguments.map(id => trees.get(Int(id)) else tree)
  prove inner == tree.arguments.map(each => normal(laws, each))
  if laws.ignores_order(node.head) {
    permutation_map(node.arguments, written, id => trees.get(Int(id)) else tree)
    prove every j in 0..arguments.size {
      every i in 0..j { not is_before(arguments[j], arguments[i]) }
    } by {
      ids_follow_trees(trees, Int(node.arguments[j]), Int(node.arguments[i]))
    }

    has_one_order(arguments, inner)
  }

  prove normal(laws, tree).arguments == arguments
}

proof fn keeps_rising(trees: [Tree], next: Tree) {
  require is_rising(trees), if trees.last() is some(last) { is_before(last, next) }
  claim is_rising(trees + [next])

  prove every tree in trees { is_before(tree, next) } by {
    order_is_transitive(tree, trees[trees.size - 1], next)
  }
}

spec fn are_levels(tokens: [Token], levels: [List<Subterm>]) -> Bool {
  every level_height, level in levels {
    every subterm in level {
      is_subterm(tokens, subterm) and height(tree_at(tokens, subterm.at)) == level_height
    }
  }
}

spec fn Catalog.tree_for(self, node: Node) -> Tree {
  Tree {
    head: node.head,
    arguments: if node.head is :operator(_) { @trees_of(node.arguments) } else { [] },
  }
}

proof fn node_has_tree(catalog: Catalog, node: Node, tree: Tree) {
  require stands_for(node, tree, catalog.trees)
  claim catalog.tree_for(node) == tree
}

proof fn subterm_is_normal(laws: Laws, tokens: [Token], at: Int) {
  require is_flat_outline(laws, tokens), 0 <= at < tokens.size

  spec tree = normal_at(laws, tokens, at)

  claim is_flat(laws, tree) and normal(laws, tree) == tree

  subterms_are_flat(laws, tokens, at)
  flat_keeps_shape(laws, tree_at(tokens, at))
  normal_is_normal(laws, tree_at(tokens, at))
}

proof fn nodes_can_be_sorted(laws: Laws, tokens: [Token], nodes: [(Size, Node)], trees: [Tree]) {
  require is_rising(trees),
    every (at, node) in nodes { stands_for(node, normal_at(laws, tokens, at), trees) }
  claim is_strict_weak_order(nodes, (a, b) => a.1.is_before(b.1))

  spec all = nodes.map(each => normal_at(laws, tokens, each.0))
  prove every i in 0..nodes.size {
    every j in 0..nodes.size {
      nodes[i].1.is_before(nodes[j].1) == is_before(all[i], all[j])
    }
  } by {
    nodes_follow_trees(nodes[i].1, all[i], nodes[j].1, all[j], trees)
  }

  prove every i in 0..nodes.size {
    every j in 0..nodes.size {
      not (is_before(all[i], all[j]) and is_before(all[j], all[i]))
    }
  } by {
    order_is_total(all[i], all[j])
  }

  prove every i in 0..nodes.size {
    every j in 0..nodes.size {
      every k in 0..nodes.size {
        if is_before(all[i], all[k]) { is_before(all[i], all[j]) or is_before(all[j], all[k]) }
      }
    }
  } by {
    order_is_total(all[i], all[j])
    order_is_transitive(all[j], all[i], all[k])
  }
}

internal proof fn has_arguments(catalog: Catalog, id: Id) {
  require Int(id) < catalog.nodes.size
  claim catalog.tree(id).head == catalog.nodes[id].head
  claim catalog.tree(id).arguments == catalog.trees_of(catalog.nodes[id].arguments)
}

spec fn comes_from(laws: Laws, tokens: [Token], trees: [Tree]) -> Bool {
  every tree in trees {
    any at in 0..tokens.size { tree == normal_at(laws, tokens, at) }
  }
}

proof fn root_is_tallest(tokens: [Token], at: Int) {
  require is_outline(tokens, tree_at(tokens, 0)), 0 < at <= tokens.size
  decreases at
  claim every tree in trees_from(tokens, at) { height(tree) < height(tree_at(tokens, 0)) }

  if at > 1 { root_is_tallest(tokens, at - 1) }
}

proof fn root_is_last(laws: Laws, tokens: [Token], trees: [Tree], root: Int) {
  require is_flat_outline(laws, tokens), is_rising(trees), comes_from(laws, tokens, trees)
  require trees.get(root) == normal_at(laws, tokens, 0)
  claim root == trees.size - 1

  spec last = trees[trees.size - 1]
  prove every at in 0..tokens.size { not is_before(trees[root], normal_at(laws, tokens, at)) } by {
    subterms_are_flat(laws, tokens, at)
    reads_token(tokens, at)
    flat_keeps_shape(laws, tree_at(tokens, at))
    flat_keeps_shape(laws, tree_at(tokens, 0))
    if at > 0 { root_is_tallest(tokens, at) }
  }
}

proof fn heads_come_from(laws: Laws, tokens: [Token], trees: [Tree]) {
  require is_flat_outline(laws, tokens), comes_from(laws, tokens, trees)
  claim every tree in trees {
    any token in tokens { token.head == tree.head }
  }
}

// A node comes after its arguments, and differs from every other.
internal proof fn has_own_place(catalog: Catalog, at: Int) {
  require catalog.is_ordered(), 0 <= at < catalog.nodes.size

  spec own = catalog.nodes[at]

  claim catalog.trees[at].head == own.head
    and catalog.trees[at].arguments == catalog.trees_of(own.arguments)
  claim every id in own.arguments { Int(id) < at }
  claim every i, other in catalog.nodes {
    i == at or other.head != own.head or own.head is :operator(_)
  }

  prove every id in own.arguments { Int(id) < at } by {
    ids_follow_trees(catalog.trees, Int(id), at)
  }
}

internal spec fn Catalog.has_sorted_arguments(self, laws: Laws) -> Bool {
  opaque
  every node in @nodes {
    if laws.ignores_order(node.head) { node.arguments.is_sorted() }
  }
}

proof fn normal_is_sorted(catalog: Catalog, laws: Laws) {
  require catalog.is_ordered(), catalog.is_normal(laws)
  claim catalog.has_sorted_arguments(laws)

  prove every at, node in catalog.nodes {
    if laws.ignores_order(node.head) { node.arguments.is_sorted() }
  } by {
    spec tree = catalog.trees[at]
    sorts(normal_arguments(laws, tree.head, tree.arguments))
  }
}
