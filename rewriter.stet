// A list of rules that's ready to rewrite terms by.

import ./agenda { Agenda }
import ./bindings { BadVariable, Bindings }
import ./budget { OutOfBudget, default_budget }
import ./laws { Laws }
import ./pattern { Pattern }
import ./rewriting { Rewriting }
import ./rule { Rule }
import ./term { Term }
import ./trial_plan { TrialPlan }

pub type RewriteRule =
  // A pattern, and a replacement for its bindings to fill in.
  | replace(Term, Term)
  // A pattern, and a function that returns its replacement, or none to decline. The function has to
  // give the same answer for the same bindings.
  | compute(Term, fn(Bindings) -> Term?)

internal type Replacement = template(Term) | function(fn(Bindings) -> Term?)

internal data PreparedRule { planned: TrialPlan, replacement: Replacement, only_unwraps: Bool }

// Make one once, and rewrite any number of terms by it.
pub type Rewriter { laws: Laws, rules: Frozen<List<PreparedRule>>, agenda: Agenda }

// Fails if one of the rules wouldn't make a `Rule`, or with a function, a `Pattern`.
pub fn Rewriter.new(take laws: Laws, rules: [RewriteRule]) -> Rewriter fails BadVariable {
  prepared = rules.map(rule => rule.prepared(laws))
  agenda = Agenda(prepared.map(rule => rule.planned.plan))
  Rewriter { laws, rules: Frozen.of(prepared), agenda }
}

fn RewriteRule.prepared(self, laws: Laws) -> PreparedRule fails BadVariable {
  (pattern, replacement) = match self {
    :replace(term, template) => (Rule(laws, term, template).pattern, Replacement.template(template))
    :compute(term, function) => (Pattern(laws, term), Replacement.function(function))
  }

  PreparedRule { planned: TrialPlan(pattern), replacement, only_unwraps: @only_unwraps(laws) }
}

// Whether the rule is like `plus(?x)` to `?x`. That replaces a group by itself, or by its one
// argument, which flattening can't tell from it. So it only changes an operator with one argument.
fn RewriteRule.only_unwraps(self, laws: Laws) -> Bool {
  self is :replace(pattern, :variable(replacement, _))
    and laws.flatten(pattern) is :apply(operator, [:variable(argument, _)])
    and argument == replacement
    and laws.ignores_grouping(:operator(operator))
}

// Returns the flattened term once no rule applies anywhere in it.
pub fn Rewriter.rewrite(self, term: Term, budget: Size = default_budget) -> Term fails OutOfBudget {
  var rewriting = @steps(term, budget)
  rewriting.finish()
}

// Returns the steps that rewrite the term. None is taken until it's asked for, and the budget is
// for all of them together.
pub fn Rewriter.steps(self, term: Term, budget: Size = default_budget) -> Rewriting {
  claim result.budget_left() == budget

  Rewriting(@laws, @rules, @agenda, term, budget)
}
