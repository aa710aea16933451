// What "up to the laws" means in the claims. Nothing here is ever built or run.

part proofs/equality

import ./catalog { head_key }
import ./laws { Laws }
import ./term { Head }
import ./tree { Tree, node }

// The tree without the grouping that doesn't matter.
internal spec fn flattened(laws: Laws, tree: Tree) -> Tree {
  node(
    tree.head,
    tree.arguments.flat_map(each => ungrouped(laws, tree.head, flattened(laws, each))),
  )
}

// What an argument adds to an operator's list: itself, or its own arguments if it's just a group.
internal spec fn ungrouped(laws: Laws, operator: Head, argument: Tree) -> [Tree] {
  if argument.head == operator and laws.ignores_grouping(operator) {
    argument.arguments
  } else {
    [argument]
  }
}

// The tree flattened, and with each commutative operator's arguments in order. Two trees are equal
// up to the laws if this makes them the same.
internal spec fn normal(laws: Laws, tree: Tree) -> Tree {
  arguments = tree.arguments.flat_map(each => ungrouped(laws, tree.head, normal(laws, each)))
  node(tree.head, if laws.ignores_order(tree.head) { in_order(arguments) } else { arguments })
}

// Whether two lists of trees are equal up to the laws, item by item.
internal spec fn are_equal(laws: Laws, a: [Tree], b: [Tree]) -> Bool {
  a.map(each => normal(laws, each)) == b.map(each => normal(laws, each))
}

// Neither grouping nor order matters where the laws say so, at any depth.
pub proof fn laws_are_obeyed(
  laws: Laws,
  operator: Head,
  before: [Tree],
  group: [Tree],
  after: [Tree],
) {
  spec plain = normal(laws, node(operator, before + group + after))

  claim if laws.ignores_grouping(operator) {
    normal(laws, node(operator, before + [node(operator, group)] + after)) == plain
  }

  claim if laws.ignores_order(operator) {
    normal(laws, node(operator, group + before + after)) == plain
  }

  claim normal(laws, node(operator, before + group.map(each => normal(laws, each)) + after))
    == plain

  obeys_laws(laws, operator, before, group, after)
}

internal spec fn in_order(trees: [Tree]) -> [Tree] {
  decreases trees.size
  claim is_permutation(result, trees) and result.size == trees.size

  last = trees.last() else return []
  others = in_order(trees[..trees.size - 1])
  at = others.find_where(each => is_before(last, each)) else others.size
  others[..at] + [last] + others[at..]
}

// Trees are ordered by height, then by head, and then by their first arguments that differ.
internal spec fn is_before(a: Tree, b: Tree) -> Bool {
  decreases height(a)

  if height(a) != height(b) { return height(a) < height(b) }
  if a.head != b.head { return head_key(a.head) < head_key(b.head) }
  at = common_start(a.arguments, b.arguments)
  at < b.arguments.size and (at == a.arguments.size or is_before(a.arguments[at], b.arguments[at]))
}

internal spec fn height(tree: Tree) -> Int {
  claim result >= 0 and every each in tree.arguments { height(each) < result }
  claim result == 0 or any each in tree.arguments { height(each) + 1 == result }

  greatest(tree.arguments.map(each => height(each) + 1))
}

spec fn greatest(numbers: [Int]) -> Int {
  decreases numbers.size
  claim result >= 0 and every number in numbers { number <= result }
  claim result == 0 or any number in numbers { number == result }

  last = numbers.last() else return 0
  max(greatest(numbers[..numbers.size - 1]), last)
}

// How many items are the same at the start of both lists.
internal spec fn common_start<T: Exact>(a: [T], b: [T]) -> Int {
  decreases a.size
  claim 0 <= result <= min(a.size, b.size) and every i in 0..result { a[i] == b[i] }
  claim result == min(a.size, b.size) or a[result] != b[result]

  if a.is_empty() or b.is_empty() or a[0] != b[0] { 0 } else { 1 + common_start(a[1..], b[1..]) }
}
