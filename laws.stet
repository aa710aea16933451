// The laws that the user declares, and what they do to a term.

import ./catalog { Catalog }
import ./term { Head, Term, Token, from_outline }

// Says which operators ignore grouping or order. Any other operator minds both.
pub type Laws { associative: Set<Text>, commutative: Set<Text> }

pub fn Laws.new(associative: [Str] = [], commutative: [Str] = []) -> Laws {
  Laws { associative: name_set(associative), commutative: name_set(commutative) }
}

fn name_set(names: [Str]) -> Set<Text> {
  var set = Set<Text>()
  for name in names { set.add(name) }
  set
}

// Returns the term without the grouping that doesn't matter. Nothing is reordered.
pub fn Laws.flatten(self, term: Term) -> Term { from_outline(@flat_outline(term.outline())) }

// Returns the term flattened and sorted. Two terms are equal up to the laws exactly when this makes
// them the same, so the result also suits a Map's key.
pub fn Laws.normalize(self, term: Term) -> Term {
  (catalog, ids) = Catalog.of(@flat_outline(term.outline()), self)
  from_outline(catalog.outline(ids[0]))
}

// Returns whether two terms are equal up to the laws.
pub fn Laws.are_equal(self, a: Term, b: Term) -> Bool {
  @normalize(a).outline() == @normalize(b).outline()
}

internal fn Laws.ignores_grouping(self, head: Head) -> Bool {
  head is :operator(name) and @associative.has(name)
}

internal fn Laws.ignores_order(self, head: Head) -> Bool {
  head is :operator(name) and @commutative.has(name)
}

// An operator in the flat outline, and how many of its arguments haven't been read.
data Unfinished { at: Size, unread: Size }

internal fn Laws.flat_outline(self, tokens: [Token]) -> List<Token> {
  var flat = List<Token>(), unfinished = List<Unfinished>()
  for token in tokens {
    while unfinished.last()?.unread == 0 { unfinished.pop() }
    if edit unfinished.last() is some(parent) {
      parent.unread -= 1
      if token.head == flat[parent.at].head and @ignores_grouping(token.head) {
        parent.unread += token.arity
        continue
      }

      flat[parent.at].arity += 1
    }

    unfinished.push(Unfinished { at: flat.size, unread: token.arity })
    flat.push(Token { head: token.head })
  }

  flat
}
