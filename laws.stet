// The laws that the user declares, and what they do to a term.

part proofs/laws

import ./catalog { Catalog }
import ./equality {
  flattened, flattened_is_flat, flattening_keeps_normal, is_flat, normal, ungrouped,
}
import ./term { Head, Term, Token, from_outline }
import ./tree {
  Mark, Tree, all_written, is_outline, marks, outline_is_unique, reads_back, reads_token, tree_at,
  tree_of, trees_from, written,
}

// Says which operators ignore grouping or order. Any other operator minds both.
pub type Laws { associative: Set<Text>, commutative: Set<Text> }

pub fn Laws.new(associative: [Str] = [], commutative: [Str] = []) -> Laws {
  // The other claims go by these two questions, which are answered just as the user declared.
  claim every head: Head {
    result.ignores_grouping(head) == is_named(head, associative)
      and result.ignores_order(head) == is_named(head, commutative)
  }

  Laws { associative: name_set(associative), commutative: name_set(commutative) }
}

spec fn is_named(head: Head, operators: [Str]) -> Bool {
  head is :operator(name) and any operator in operators { operator == name }
}

fn name_set(names: [Str]) -> Set<Text> {
  var set = Set<Text>()
  for name in names { set.add(name) }
  set
}

// Returns the term without the grouping that doesn't matter. Nothing is reordered.
pub fn Laws.flatten(self, term: Term) -> Term {
  claim tree_of(result) == flattened(self, tree_of(term))

  from_outline(@flat_outline(term.outline()))
}

// Returns the term flattened and sorted. Two terms are equal up to the laws exactly when this makes
// them the same, so the result also suits a Map's key, unless it's millions of levels deep.
pub fn Laws.normalize(self, term: Term) -> Term {
  claim tree_of(result) == normal(self, tree_of(term))

  proof flattening_keeps_normal(self, tree_of(term))
  (catalog, ids) = Catalog.of(@flat_outline(term.outline()), self)
  from_outline(catalog.outline(ids[0]))
}

// Returns whether two terms are equal up to the laws.
pub fn Laws.are_equal(self, a: Term, b: Term) -> Bool {
  claim result == (normal(self, tree_of(a)) == normal(self, tree_of(b)))

  (first, second) = (@normalize(a).outline(), @normalize(b).outline())
  proof {
    if tree_at(first, 0) == tree_at(second, 0) { outline_is_unique(first, second, 0) }
  }

  first == second
}

internal fn Laws.ignores_grouping(self, head: Head) -> Bool {
  head is :operator(name) and @associative.has(name)
}

internal fn Laws.ignores_order(self, head: Head) -> Bool {
  head is :operator(name) and @commutative.has(name)
}

internal spec fn is_flat_outline(laws: Laws, tokens: [Token]) -> Bool {
  is_outline(tokens, tree_at(tokens, 0)) and is_flat(laws, tree_at(tokens, 0))
}

// An operator in the flat outline, and how many of its arguments haven't been read.
data Unfinished { at: Size, unread: Size }

internal fn Laws.flat_outline(self, tokens: [Token]) -> List<Token> {
  spec whole = tree_at(tokens, 0)

  proved require is_outline(tokens, whole)
  claim is_outline(result, flattened(self, whole)) and is_flat_outline(self, result)

  var flat = List<Token>(), unfinished = List<Unfinished>()
  for at, token in tokens {
    invariant is_under_way(self, flat, unfinished, trees_from(tokens, at), whole)

    spec waiting = trees_from(tokens, at)
    while unfinished.last()?.unread == 0 {
      invariant is_under_way(self, flat, unfinished, waiting, whole)

      proof drops_finished(self, marks(flat), unfinished, waiting)
      unfinished.pop()
    }

    spec (flat_was, unfinished_was) = (flat, unfinished)
    proof reads_token(tokens, at)
    if edit unfinished.last() is some(parent) {
      parent.unread -= 1
      if token.head == flat[parent.at].head and @ignores_grouping(token.head) {
        parent.unread += token.arity
        proof skips_token(self, flat, unfinished_was, unfinished, waiting, whole)
        continue
      }

      flat[parent.at].arity += 1
    }

    unfinished.push(Unfinished { at: flat.size, unread: token.arity })
    flat.push(Token { head: token.head })
    proof writes_token(self, flat_was, flat, unfinished_was, unfinished, waiting, whole)
  }

  proof {
    nothing_is_unread(self, marks(flat), unfinished)
    flattened_is_flat(self, whole)
    reads_back(flat, 0, [flattened(self, whole)])
  }

  flat
}
