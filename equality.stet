// What "up to the laws" means in the claims. Nothing here is ever built or run.

import ./laws { Laws }
import ./term { Head }
import ./tree { Tree, node }

// The tree without the grouping that doesn't matter.
internal spec fn flattened(laws: Laws, tree: Tree) -> Tree {
  node(
    tree.head,
    tree.arguments.flat_map(each => ungrouped(laws, tree.head, flattened(laws, each))),
  )
}

// What an argument adds to an operator's list: itself, or its own arguments if it's just a group.
internal spec fn ungrouped(laws: Laws, operator: Head, argument: Tree) -> [Tree] {
  if argument.head == operator and laws.ignores_grouping(operator) {
    argument.arguments
  } else {
    [argument]
  }
}
