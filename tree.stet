// Terms as the claims see them. Nothing here is ever built or run, so it can recurse.

part proofs/tree

import ./term { Head, Term, Token }

// Unlike a Term, a tree may have any number of arguments.
internal spec data Tree { head: Head, arguments: List<Tree> }
  where head is :operator(_) or arguments.is_empty()

// Returns the tree with this head and these arguments. Only an operator keeps them.
internal spec fn node(head: Head, arguments: [Tree]) -> Tree {
  Tree { head, arguments: if head is :operator(_) { arguments } else { [] } }
}

internal spec fn tree_of(term: Term) -> Tree {
  match term {
    :atom(name) => node(:atom(name), [])
    :variable(name, kind) => node(:variable(name, kind), [])
    :apply(name, arguments) => node(:operator(name), arguments.map(each => tree_of(each)))
  }
}

internal spec fn trees_of(terms: [Term]) -> [Tree] { terms.map(each => tree_of(each)) }

// The trees whose outlines follow one another, from the token at `at` to the end.
internal spec fn trees_from(tokens: [Token], at: Int) -> [Tree] {
  decreases tokens.size - at

  if not 0 <= at < tokens.size { return [] }
  rest = trees_from(tokens, at + 1)
  arity = min(tokens[at].arity, rest.size)
  [node(tokens[at].head, rest[..arity])] + rest[arity..]
}

// The tree whose outline starts at this token.
internal spec fn tree_at(tokens: [Token], at: Int) -> Tree {
  trees_from(tokens, at).first() else node(:atom(""), [])
}

// Whether each token from `start` on has all of its arguments.
internal spec fn is_complete(tokens: [Token], start: Int) -> Bool {
  every at, token in tokens {
    if at >= start {
      token.arity <= trees_from(tokens, at + 1).size
        and (token.arity == 0 or token.head is :operator(_))
    }
  }
}

internal spec fn is_outline(tokens: [Token], tree: Tree) -> Bool {
  is_complete(tokens, 0) and trees_from(tokens, 0) == [tree]
}
