// Bindings that a search starts from. Their values are written into the pattern, which is then
// planned like any other, and they're added to each match that's found.

import ./bindings { BadVariable, Bindings }
import ./budget { Budget, cost_of_bindings }
import ./term { Term, Token, pop_arguments }

// Returns a pattern's outline with each given value in place of its variable, and each run spliced
// in. Fails if a value doesn't suit its variable.
internal fn write_in(given: Bindings, pattern: [Token]) -> List<Token> fails BadVariable {
  // Each width is how many arguments one subterm of the pattern has become.
  var backward = List<Token>(), widths = List<Size>()
  for token in reverse pattern {
    arity = pop_arguments(edit widths, token.arity).sum()
    if token.head is :variable(name, kind) and given.values.has(name) {
      terms = given.terms_for(name, kind)
      for term in reverse terms { push_literally(edit backward, term) }
      widths.push(terms.size)
    } else {
      backward.push(Token { head: token.head, arity })
      widths.push(1)
    }
  }

  backward.reverse()
  backward
}

// Adds a value's outline, last token first. A variable in it is a leaf, as it is in a subject.
fn push_literally(edit backward: List<Token>, term: Term) {
  var tokens = term.outline()
  for edit token in tokens {
    if token.head is :variable(name, kind) { token.head = :literal(name, kind) }
  }

  tokens.reverse()
  backward.append(tokens)
}

// Returns the given bindings, followed by those that were found.
internal fn joined(given: Bindings, take found: Bindings, edit budget: Budget) -> Bindings {
  if given.values.is_empty() { return found }

  budget.spend(cost_of_bindings(given))
  var all = copy given
  for name, value in take found.values { _ = all.values.get_or_insert(name, value) }
  all
}
