part of tree

// A token whose arity has no limit. Code that writes an outline from the front is described by
// these.
internal spec data Mark { head: Head, arity: Int }

internal spec fn marks(tokens: [Token]) -> [Mark] {
  tokens.map(token => Mark { head: token.head, arity: token.arity })
}

internal spec fn written(tree: Tree) -> [Mark] {
  [Mark { head: tree.head, arity: tree.arguments.size }]
    + tree.arguments.flat_map(each => written(each))
}

internal spec fn all_written(trees: [Tree]) -> [Mark] { trees.flat_map(each => written(each)) }

internal proof fn first_is_written(trees: [Tree]) {
  require trees.size > 0
  claim all_written(trees)
    == [Mark { head: trees[0].head, arity: trees[0].arguments.size }]
      + all_written(trees[0].arguments + trees[1..])
}

internal proof fn reads_back(tokens: [Token], at: Int, trees: [Tree]) {
  require 0 <= at <= tokens.size, marks(tokens)[at..] == all_written(trees)
  decreases tokens.size - at
  claim is_complete(tokens, at) and trees_from(tokens, at) == trees

  if trees.size > 0 {
    first_is_written(trees)
    reads_back(tokens, at + 1, trees[0].arguments + trees[1..])
  }
}

internal proof fn outline_is_unique(a: [Token], b: [Token], at: Int) {
  require 0 <= at <= min(a.size, b.size), is_complete(a, at), is_complete(b, at)
  require trees_from(a, at) == trees_from(b, at)
  decreases a.size - at
  claim a[at..] == b[at..]

  if at < a.size { outline_is_unique(a, b, at + 1) }
}

internal proof fn reads_token(tokens: [Token], at: Int) {
  require 0 <= at < tokens.size, is_complete(tokens, 0)

  spec trees = trees_from(tokens, at)

  claim trees.size > 0 and trees[0] == tree_at(tokens, at)
  claim trees[0].head == tokens[at].head and trees[0].arguments.size == tokens[at].arity
  claim trees_from(tokens, at + 1) == trees[0].arguments + trees[1..]
}

internal proof fn is_written(tokens: [Token], at: Int) {
  require 0 <= at <= tokens.size, is_complete(tokens, 0)
  decreases tokens.size - at
  claim marks(tokens)[at..] == all_written(trees_from(tokens, at))

  if at < tokens.size {
    reads_token(tokens, at)
    is_written(tokens, at + 1)
  }
}

// Where the outline that starts at this token ends.
internal spec fn end_of(tokens: [Token], at: Int) -> Int { at + written(tree_at(tokens, at)).size }

internal proof fn reads_tree(tokens: [Token], at: Int) {
  require 0 <= at < tokens.size, is_complete(tokens, 0)

  spec end = end_of(tokens, at)

  claim at < end <= tokens.size and marks(tokens[at..end]) == written(tree_at(tokens, at))
  claim is_outline(tokens[at..end], tree_at(tokens, at))
  claim trees_from(tokens, end) == trees_from(tokens, at)[1..]

  spec trees = trees_from(tokens, at)
  is_written(tokens, at)
  reads_back(tokens[at..end], 0, [trees[0]])
  reads_back(tokens, end, trees[1..])
}

internal proof fn outline_is_written(tokens: [Token], tree: Tree) {
  require is_outline(tokens, tree)
  claim marks(tokens) == written(tree)

  is_written(tokens, 0)
}
