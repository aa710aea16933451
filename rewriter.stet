// A list of rules that's ready to rewrite terms by.

import ./bindings { BadVariable }
import ./budget { OutOfBudget, default_budget }
import ./excerpt { Reach }
import ./laws { Laws }
import ./pattern { Pattern }
import ./rewriting { Rewriting }
import ./rule { Rule }
import ./term { Term }

// A pattern, and a replacement for its bindings to fill in.
pub type RewriteRule = replace(Term, Term)

internal data PreparedRule { pattern: Pattern, reach: Reach, replacement: Term }

// Make one once, and rewrite any number of terms by it.
pub type Rewriter { laws: Laws, rules: Frozen<List<PreparedRule>> }

// Fails if a `Rule` would, for one of the rules.
pub fn Rewriter.new(take laws: Laws, rules: [RewriteRule]) -> Rewriter fails BadVariable {
  Rewriter { rules: Frozen.of(rules.map(rule => rule.prepared(laws))), laws }
}

fn RewriteRule.prepared(self, laws: Laws) -> PreparedRule fails BadVariable {
  :replace(term, replacement) = self
  pattern = Rule(laws, term, replacement).pattern
  plan = pattern.portion_plan
  PreparedRule { reach: Reach(plan.parts, plan.root), pattern, replacement }
}

// Returns the flattened term once no rule applies anywhere in it.
pub fn Rewriter.rewrite(self, term: Term, budget: Size = default_budget) -> Term fails OutOfBudget {
  var rewriting = @steps(term, budget)
  rewriting.finish()
}

// Returns the steps that rewrite the term. None is taken until it's asked for, and the budget is
// for all of them together.
pub fn Rewriter.steps(self, term: Term, budget: Size = default_budget) -> Rewriting {
  Rewriting(@laws, @rules, term, budget)
}
