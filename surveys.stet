// Chooses the catalog that a rule is tried on.
//
// That's usually an excerpt of the place. But a large pattern's excerpts overlap, so a long way
// without a step could cost the pattern's size times the term's. Once a rule has spent more on them
// than the whole term would cost, it gets a survey: a catalog of everything, which it goes on using
// until the next step.

import ./agenda { RuleId }
import ./budget { Budget }
import ./store { Store }
import ./trial { Trial }
import ./trial_plan { TrialPlan }
import ./walk { Walk }

// A survey takes more memory than excerpts do, so it waits until they've cost this many passes.
const passes_before_survey = 2

// What has happened since the last step.
internal type Surveys {
  spent_on_excerpts: Map<RuleId, Size> = Map(),
  // The surveys that aren't in use.
  kept: Map<RuleId, Trial> = Map(),
}

internal fn Surveys.new() -> Surveys { Surveys {} }

fn Surveys.is_due(self, rule: RuleId, walk: Walk) -> Bool {
  @spent_on_excerpts.get(rule) is some(spent) and spent > passes_before_survey * walk.cost
}

// Begins a rule's search of the walk's place.
internal fn Surveys.begin(
  edit self,
  rule: RuleId,
  planned: TrialPlan,
  walk: Walk,
  edit store: Store,
  edit budget: Budget,
) -> Trial {
  var trial = if @is_due(rule, walk) {
    @kept.swap_remove(rule) else Trial.survey(planned, walk.term(store), edit store, edit budget)
  } else {
    before = budget.left
    excerpt = Trial.excerpt(planned, store, walk.place(), edit budget)
    @spent_on_excerpts.get_or_insert(rule, 0) += before - budget.left
    excerpt
  }

  trial.start(store, walk.place())
  trial
}

// Takes back a search that has ended without a step.
internal fn Surveys.end(edit self, rule: RuleId, take trial: Trial) {
  if trial.is_survey { @kept[rule] = trial }
}
