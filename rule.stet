// A pattern together with what to replace it by.

import ./bindings { BadVariable }
import ./budget { OutOfBudget, default_budget }
import ./laws { Laws }
import ./pattern { Pattern }
import ./portions { Portions }
import ./term { Kind, Term }
import ./tree { tree_of }
import ./variables { variable_kinds }

pub type Rule { internal readonly pattern: Pattern, replacement: Term }

// Fails unless every match of the pattern can fill in the replacement.
pub fn Rule.new(laws: Laws, pattern: Term, take replacement: Term) -> Rule fails BadVariable {
  claim if succeeds {
    identical(result.pattern.laws, laws)
      and result.pattern.tree == tree_of(pattern)
      and result.replacement == old replacement
  }

  captured = variable_kinds(pattern.outline())
  for name, needed in variable_kinds(replacement.outline()) {
    kind = captured.get(name) else fail :unbound(name)
    if not can_fill(kind, needed) { fail :wrong_kind(name) }
  }

  Rule { pattern: Pattern(laws, pattern), replacement }
}

fn can_fill(captured: Kind, needed: Kind) -> Bool {
  captured == needed or (captured, needed) is (:nonempty_run, :run) | (:number, :single)
}

// Returns the flattened subject with its first matching portion replaced, or none if no portion
// matches. To choose among the portions, use `Pattern.portions`.
pub fn Rule.apply(self, subject: Term, budget: Size = default_budget) -> Term? fails OutOfBudget {
  // It asks for one portion, from a search of this subject that has the whole budget.
  claim Portions.next.calls.size == 1
  claim before Portions.next(search) { identical(search, @pattern.portions(subject, budget)) }

  // It fails exactly when that search runs out, and returns none exactly when it has no portion.
  claim fails == Portions.next failed _
  claim (succeeds and result is none) == Portions.next returned none

  // Otherwise it replaces that portion, and nothing else, by the replacement as its bindings fill
  // it.
  claim if succeeds and result is some(term) {
    last Portions.next returned some(portion)
      and portion.bindings.filled(tree_of(@replacement)) is [filled]
      and tree_of(term) == portion.replaced(filled)
  }

  portion = try @pattern.portions(subject, budget).first()
  filled = portion.bindings.substitute(@replacement) catch _ {
    panic("`new` checked the variables")
  }

  portion.replace(filled)
}
