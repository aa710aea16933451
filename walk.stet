// Goes through a term's places from left to right and from the inside out, while they're replaced.
//
// The term is held open at the current place, so a replacement doesn't have to rebuild the
// operators above it. Each of those is put together once, when the walk comes back up to it.

import ./budget { Budget }
import ./store { HeadId, Store, TermId }
import ./term { Term, Token, from_outline }

// An operator above the current place. Its arguments begin at `start` in `Walk.passed`, and the
// rest of them are still waiting.
data Ancestor { head: HeadId, arity: Size, start: Size }

internal type Walk {
  // What a pass over the whole term would cost.
  internal readonly cost: Size,
  ancestors: List<Ancestor> = [],
  // The subterms to the left of the current place, and then that place's own.
  passed: List<TermId> = [],
  // The subterms to its right, with the next at the end.
  waiting: List<TermId>,
  // The normal forms in which no rule applies, and the `grouping` that each was found under. That
  // matters, since a replacement which flattening undoes is passed over.
  settled: Set<(TermId, HeadId?)> = Set(),
}

internal fn Walk.new(store: Store, root: TermId) -> Walk {
  Walk { cost: store.cost(root), waiting: [root] }
}

internal fn Walk.is_finished(self) -> Bool { @ancestors.is_empty() and @waiting.is_empty() }

// Returns the subterm that `advance` stopped at.
internal fn Walk.place(self) -> TermId { @passed[@passed.size - 1] }

// Returns the operator just above the current place, if it's associative.
internal fn Walk.grouping(self, store: Store) -> HeadId? {
  head = (try @ancestors.last()).head
  if store.is_associative(head) { head } else { none }
}

// Moves on to the next place that isn't known to be settled, if there is one. Every subterm
// on the way is either skipped, which is paid for here, or is where a later move stops.
internal fn Walk.advance(edit self, edit store: Store, edit budget: Budget) -> Bool {
  loop {
    if @ancestors.last() is some(parent) and @passed.size == parent.start + parent.arity {
      place = store.add(parent.head, @passed.split_off(parent.start), edit budget)
      @ancestors.pop()
      @passed.push(place)
      return true
    }

    term = @waiting.pop() else return false
    if @settled.has((store.normal(term), @grouping(store))) {
      budget.spend(1)
      @passed.push(term)
      continue
    }

    arguments = store.arguments(term)
    @ancestors.push(Ancestor {
      head: store.head_of(term),
      arity: arguments.size,
      start: @passed.size,
    })

    for argument in reverse arguments { @waiting.push(argument) }
  }
}

// Records that no rule applies at the current place. None does inside it, since those came first.
internal fn Walk.settle(edit self, store: Store) {
  @settled.add((store.normal(@place()), @grouping(store)))
}

// Replaces the current place, and goes back to just before it. Nothing earlier has changed.
internal fn Walk.replace(edit self, store: Store, replacement: TermId) {
  arguments = store.ungrouped(@grouping(store), replacement)
  @cost = @cost - store.cost(@place()) + arguments.sum(argument => store.cost(argument))
  @passed.pop()
  if edit @ancestors.last() is some(parent) { parent.arity = parent.arity - 1 + arguments.size }
  for argument in reverse arguments { @waiting.push(argument) }
}

// Returns the whole term.
internal fn Walk.term(self, store: Store) -> Term {
  var tokens = List<Token>(), written = 0
  for ancestor in @ancestors {
    for term in @passed[written..ancestor.start] { store.write(term, edit tokens) }
    tokens.push(Token { head: store.head(ancestor.head), arity: ancestor.arity })
    written = ancestor.start
  }

  for term in @passed[written..] + @waiting.reversed() { store.write(term, edit tokens) }
  from_outline(tokens)
}
