// Numbers the subterms of a flat term, so that two have the same id exactly when they're equal up
// to the laws.
//
// Ids follow one order on all terms: by height, then by head, then by arguments. So the order of
// two ids doesn't depend on how the term was arranged, or on what else is in it.
//
// A catalog may also be an excerpt, in which some of the applications are cut off (excerpt.stet).

part proofs/catalog

import ./budget { Copied, cost_of_name }
import ./equality {
  are_alike, common_start, flat_keeps_shape, has_one_order, height, is_before, is_flat, normal,
  normal_arguments, normal_is_normal, order_is_total, order_is_transitive, sorts,
}
import ./laws { Laws, is_flat_outline }
import ./term { Head, Token, from_outline, pop_arguments }
import ./tree {
  Tree, all_written, first_is_written, is_complete, is_outline, marks, reads_back, reads_token,
  tree_at, tree_of, trees_from, written,
}

internal type Id = index of Catalog.nodes

// The arguments of a commutative operator are sorted.
internal data Node { height: Size, head: Head, arguments: List<Id> }

internal type Catalog {
  internal readonly nodes: List<Node>,
  // How many subterms the whole term has, counting each of those that are equal.
  internal readonly term_size: Size,
  // Each id at its own position, for `alone` to lend.
  all_ids: List<Id>,
  // The ids that `find` looks through, which leaves out what an excerpt has cut off.
  whole_ids: List<Id> = [],
  // What each id stands for.
  internal readonly trees: ProofOnly<List<Tree>> = proof_only([]),
}
  claim @trees.size == @nodes.size and @all_ids.size == @nodes.size
  claim every at, id in @all_ids { Int(id) == at }
  claim every at, node in @nodes { has_shape(node, @trees[at], @trees) }

// Whether the ids follow the order of their trees, so that no two stand for the same one. An
// excerpt's follow the order of the terms that it was cut from instead.
internal spec fn Catalog.is_ordered(self) -> Bool {
  is_rising(@trees) and every at, node in @nodes { node.height == height(@trees[at]) }
}

internal spec fn Catalog.tree(self, id: Id) -> Tree {
  @trees.get(Int(id)) else Tree { head: :atom(""), arguments: [] }
}

internal spec fn Catalog.trees_of(self, ids: [Id]) -> [Tree] { ids.map(id => @tree(id)) }

// Whether each id stands for a flat tree in its normal form.
internal spec fn Catalog.is_normal(self, laws: Laws) -> Bool {
  every tree in @trees { is_flat(laws, tree) and normal(laws, tree) == tree }
}

fn Node.is_before(self, other: Node) -> Bool {
  (@height, head_key(@head), @arguments[..])
    < (other.height, head_key(other.head), other.arguments[..])
}

internal fn head_key(head: Head) -> (Int, Str, Int) {
  match head {
    :atom(name) => (0, name, 0)
    :variable(name, kind) => (1, name, Int(kind))
    :operator(name) => (2, name, 0)
    :literal(name, kind) => (3, name, Int(kind))
  }
}

// Returns the catalog of a flat outline, and the id of the subterm that starts at each token.
internal fn Catalog.of(tokens: [Token], laws: Laws) -> (Catalog, List<Id>) {
  proved require is_flat_outline(laws, tokens)
  claim result.0.is_normal(laws) and result.1.size == tokens.size
  claim result.0.is_ordered() and result.0.has_sorted_arguments(laws)
  claim result.1.first() is some(root) and Int(root) == result.0.nodes.size - 1
  claim every tree in result.0.trees {
    any token in tokens { token.head == tree.head }
  }

  claim every at, id in result.1 {
    result.0.trees.get(Int(id)) == normal(laws, tree_at(tokens, at))
  }

  var catalog = Catalog { nodes: [], term_size: tokens.size, all_ids: [] }
  var ids = List<Id?>.filled(tokens.size, none)
  for height, level in levels(tokens) {
    // Each level's nodes are taller than all so far, so adding them in order keeps the whole
    // sorted.
    invariant catalog.is_ordered() and every node in catalog.nodes { node.height < height }

    var nodes = level.map(subterm => {
      head = tokens[subterm.at].head
      var arguments = subterm.arguments.map(at => ids[at] else panic("lower levels come first"))
      spec unsorted = arguments
      if laws.ignores_order(head) { arguments.sort() }
      proof makes_node(laws, tokens, ids, catalog.trees, subterm, unsorted, Node {
        height,
        head,
        arguments,
      })

      (subterm.at, Node { height, head, arguments })
    })

    prove every (at, node) in nodes {
      at < tokens.size
        and node.height == height
        and stands_for(node, normal_at(laws, tokens, at), catalog.trees)
    }

    proof nodes_can_be_sorted(laws, tokens, nodes, catalog.trees)
    nodes.sort_with((a, b) => a.1.is_before(b.1))
    spec sorted = nodes
    for done, (at, node) in take nodes {
      invariant is_numbered(laws, tokens, ids, catalog.trees) and catalog.is_normal(laws)
      invariant catalog.is_ordered() and every each in catalog.nodes { each.height <= height }
      invariant every each in sorted {
        stands_for(each.1, normal_at(laws, tokens, each.0), catalog.trees)
      }

      invariant if catalog.nodes.last() is some(last) {
        if done == 0 { last.height < height } else { last == sorted[done - 1].1 }
      }

      spec tree = normal_at(laws, tokens, at)
      proof {
        subterm_is_normal(laws, tokens, at)
        node_has_tree(catalog, node, tree)
      }

      catalog.add(node)
      ids[at] = catalog.all_ids.last()
    }
  }

  proof {
    normal_is_sorted(catalog, laws)
    heads_come_from(laws, tokens, catalog.trees)
    if ids[0] is some(root) { root_is_last(laws, tokens, catalog.trees, Int(root)) }
  }

  (catalog, ids.map(id => id else panic("each token is in a level")))
}

// Numbers a node, unless it's the same as the last.
fn Catalog.add(edit self, take node: Node) {
  spec tree = (old self).tree_for(old node)

  proved require @is_ordered() and stands_for(node, @tree_for(node), @trees)
  proved require if @nodes.last() is some(last) { not node.is_before(last) }
  claim @is_ordered() and @nodes.last() == old node and @trees.last() == tree
  claim (@nodes == old @nodes and @trees == old @trees)
    or (@nodes == old @nodes + [old node] and @trees == old @trees + [tree])

  proof {
    if @nodes.last() is some(last) {
      nodes_follow_trees(node, tree, last, @trees[@trees.size - 1], @trees)
      order_is_total(tree, @trees[@trees.size - 1])
    }
  }

  if @nodes.last() == node { return }
  proof keeps_rising(@trees, tree)
  id = @number(node)
  @whole_ids.push(id)
}

fn Catalog.number(edit self, take node: Node) -> Id {
  proved require has_shape(node, @tree_for(node), @trees)
  claim @nodes == old @nodes + [old node]
  claim @trees == old @trees + [(old self).tree_for(old node)]

  @trees = proof_only(@trees + [@tree_for(node)])
  @nodes.push(node)
  id = Id.at(@nodes, @nodes.size - 1)
  @all_ids.push(id)
  id
}

// Begins an excerpt of a term of at most this size. Its subterms have to be pushed in order.
internal fn Catalog.excerpt(term_size: Size) -> Catalog {
  claim every laws: Laws { result.has_sorted_arguments(laws) }

  Catalog { nodes: [], term_size, all_ids: [] }
}

// Adds a subterm to an excerpt.
internal fn Catalog.push(edit self, head: Head, take arguments: List<Id>, laws: Laws) {
  require head is :operator(_) or arguments.is_empty()
  require every id in arguments { Int(id) < @nodes.size }
  require arguments.is_sorted() or not laws.ignores_order(head)
  claim if (old self).has_sorted_arguments(laws) { @has_sorted_arguments(laws) }

  id = @number(Node { height: @height_over(arguments), head, arguments })
  @whole_ids.push(id)
}

// Adds an application that's cut off. It becomes a variable, which only a variable can match.
internal fn Catalog.push_leaf(edit self, height: Size) {
  claim every laws: Laws {
    if (old self).has_sorted_arguments(laws) { @has_sorted_arguments(laws) }
  }

  _ = @number(Node { height, head: :variable("", :single), arguments: [] })
}

fn Catalog.height_over(self, arguments: [Id]) -> Size {
  arguments.map(id => @nodes[id].height + 1).max() else 0
}

// Where a subterm and its arguments start in an outline.
data Subterm { at: Size, arguments: List<Size> }

// Returns an outline's subterms, grouped by their height.
fn levels(tokens: [Token]) -> List<List<Subterm>> {
  proved require is_complete(tokens, 0)
  claim are_levels(tokens, result)

  var by_height = List<List<Subterm>>(), heights = List<Size>.filled(tokens.size, 0)
  var stack = List<Size>()
  for at, token in reverse tokens {
    invariant are_levels(tokens, by_height) and heights.size == tokens.size
    invariant every each in stack { at <= each < tokens.size }
    invariant stack.reversed().map(each => tree_at(tokens, each)) == trees_from(tokens, at)
    invariant every i, each in heights {
      each == if i < at { 0 } else { height(tree_at(tokens, i)) }
    }

    proof reads_token(tokens, at)
    arguments = pop_arguments(edit stack, token.arity)
    prove every each in arguments { at < each < tokens.size }
    prove arguments.map(each => tree_at(tokens, each)) == tree_at(tokens, at).arguments
    spec earlier = heights
    for done, argument in arguments {
      invariant heights == earlier.with_item_at(at, heights[at])
      invariant every i in 0..done { earlier[arguments[i]] < heights[at] }
      invariant heights[at] <= height(tree_at(tokens, at))

      heights[at] = max(heights[at], heights[argument] + 1)
    }

    prove every i, each in tree_at(tokens, at).arguments { height(each) == earlier[arguments[i]] }
    prove heights[at] == height(tree_at(tokens, at))
    by_height.grow_to(heights[at] + 1, [])
    by_height[heights[at]].push(Subterm { at, arguments })
    stack.push(at)
  }

  by_height
}

// Returns the id of the subterm with this head and these arguments, if there is one.
internal fn Catalog.find(self, take head: Head, take arguments: List<Id>) -> Id? {
  claim if result is some(id) {
    Int(id) < @nodes.size and @nodes[id].head == old head and @nodes[id].arguments == old arguments
  }

  wanted = Node { height: @height_over(arguments), head, arguments }
  id = try @whole_ids.get(@whole_ids.partition_point(each => @nodes[each].is_before(wanted)))
  if @nodes[id] == wanted { id } else { none }
}

// Returns a list of just this id, without allocating.
internal fn Catalog.alone(self, id: Id) -> [Id] {
  claim result == [id]

  @all_ids[Int(id)..Int(id) + 1]
}

internal fn Catalog.outline(self, root: Id) -> List<Token> {
  claim is_outline(result, @tree(root))

  var tokens = List<Token>(), waiting: List<Id> = [root]
  while waiting.pop() is some(id) {
    invariant marks(tokens) + all_written(@trees_of(waiting.reversed())) == written(@tree(root))

    spec later = @trees_of(waiting.reversed())
    node = @nodes[id]
    prove @trees_of(node.arguments) == @tree(id).arguments
    proof first_is_written([@tree(id)] + later)
    tokens.push(Token { head: node.head, arity: node.arguments.size })
    for at, argument in reverse node.arguments {
      invariant @trees_of(waiting.reversed()) == @trees_of(node.arguments[at..]) + later

      waiting.push(argument)
    }
  }

  proof reads_back(tokens, 0, [@tree(root)])
  tokens
}

// Whether this is the subterm, at a cost of at least a step.
internal spec fn Catalog.is_copy(self, copied: Copied, id: Id) -> Bool {
  tree_of(copied.term) == @tree(id) and copied.cost >= 1
}

internal fn Catalog.copy_of(self, id: Id) -> Copied {
  claim @is_copy(result, id)

  outline = @outline(id)
  Copied {
    term: from_outline(outline),
    cost: outline.sum(token => cost_of_name(token.head.name())),
  }
}
