// Rewrites one term by a list of rules. All of its state is data, so it can stop after a step or
// when its budget runs out, and go on later.

import ./agenda { Agenda, RuleId }
import ./bindings { Bindings }
import ./budget { Budget, OutOfBudget, cost_of_copying, cost_of_filling }
import ./catalog { Catalog }
import ./laws { Laws }
import ./rewriter { PreparedRule, Replacement }
import ./store { Store, TermId }
import ./subject { Group }
import ./surveys { Surveys }
import ./term { Term }
import ./trial { Trial }
import ./walk { Walk }

// `rule` is a position in the list, from 0. The replacement is as it was before flattening.
pub data RewriteStep { rule: Size, bindings: Bindings, portion: Term, replacement: Term }

// A portion's bindings, and how much of its replacement is still to be paid for.
data Offer {
  bindings: Bindings,
  // What the rule's function returned. A template isn't filled in until it's been paid for.
  returned: Term? = none,
  owed: Size,
}

// Returns none if the rule's function declines.
fn Offer.of(replacement: Replacement, take bindings: Bindings) -> Offer? {
  match replacement {
    :template(template) => Offer { owed: cost_of_filling(template, bindings), bindings }
    :function(function) => {
      returned = try function(bindings)
      Offer { owed: cost_of_copying(returned), returned, bindings }
    }
  }
}

fn fill(replacement: Replacement, bindings: Bindings) -> Term {
  :template(template) = replacement else panic("a function's offer has its term already")
  bindings.substitute(template) catch _ { panic("`Rule.new` checked the variables") }
}

// A rule that's being tried at the walk's place.
data Attempt { rule: RuleId, trial: Trial, offer: Offer? = none }

// A rewriting that's under way. Call `next` for a step, or `finish` for all that are left.
pub type Rewriting {
  rules: Frozen<List<PreparedRule>>,
  agenda: Agenda,
  store: Store,
  walk: Walk,
  surveys: Surveys = Surveys(),
  attempt: Attempt? = none,
  budget: Budget,
}

internal fn Rewriting.new(
  laws: Laws,
  take rules: Frozen<List<PreparedRule>>,
  take agenda: Agenda,
  term: Term,
  budget: Size,
) -> Rewriting {
  tokens = laws.flat_outline(term.outline())
  (catalog, _) = Catalog.of(tokens, laws)
  var store = Store(laws, catalog), uncounted = Budget { left: 0 }
  root = store.add_outline(tokens, edit uncounted)
  agenda.notice(store, edit uncounted)
  Rewriting { rules, agenda, walk: Walk(store, root), store, budget: Budget { left: budget } }
}

pub Rewriting is Iterator {
  // Takes the next step, or returns none if no rule applies anywhere. If it runs out of budget, it
  // has taken no step and nothing is lost: after `set_budget`, it goes on from where it stopped.
  fn next(edit self) -> RewriteStep? fails OutOfBudget {
    // A call that returns a step makes one replacement, and any other call makes none.
    claim Walk.replace.calls.size == Int(succeeds and result is not none)

    // What's owed for that replacement has been paid in full.
    claim before Walk.replace { last Budget.pay_off returned _ }

    // Running out of budget is told apart from having finished.
    claim if fails { @budget_left() == 0 and not @is_finished() }
    claim if succeeds and result is none { @is_finished() }
    claim if (old self).is_finished() { succeeds and result is none }

    while not @is_finished() {
      edit attempt = @attempt else {
        @budget.begin_move()
        if @walk.advance(edit @store, edit @budget) { @try_rules(0) }
        continue
      }

      if edit attempt.offer is some(offer) {
        @budget.pay_off(edit offer.owed)
        if @take_offer() is some(step) { return step }
      } else if attempt.trial.next(@store, edit @budget) is some(bindings) {
        attempt.offer = Offer.of(@rules[attempt.rule].replacement, bindings)
      } else {
        @end_attempt()
      }
    }

    none
  }
}

fn Rewriting.is_finished(self) -> Bool { @attempt is none and @walk.is_finished() }

// Takes the steps that are left, and returns the finished term. It can go on after running out of
// budget, just as `next` can.
pub fn Rewriting.finish(edit self) -> Term fails OutOfBudget {
  claim succeeds == @is_finished()
  claim if fails { @budget_left() == 0 }

  while @next() is not none {}
  @term()
}

// Returns the flattened term after the steps so far. This takes a pass over it, and no budget.
pub fn Rewriting.term(self) -> Term { @walk.term(@store) }

pub fn Rewriting.budget_left(self) -> Size { @budget.left }
pub fn Rewriting.set_budget(edit self, steps: Size) { @budget.left = steps }

// Begins on the earliest rule from `first` on that could apply, or settles the place if none could.
fn Rewriting.try_rules(edit self, first: RuleId) {
  rule = @next_rule(first) else return @walk.settle(@store)
  trial = @surveys.begin(rule, @rules[rule].planned, @walk, edit @store, edit @budget)
  @attempt = Attempt { rule, trial }
}

// Skips a rule that has nothing to unwrap here, since it would try every group only to pass it
// over.
fn Rewriting.next_rule(edit self, first: RuleId) -> RuleId? {
  (head, arity) = (@store.head_of(@walk.place()), @store.arguments(@walk.place()).size)
  var rule = try @agenda.next_rule(head, first)
  while @rules[rule].only_unwraps and arity != 1 {
    @budget.spend(1)
    rule = try @agenda.next_rule(head, rule + 1)
  }

  rule
}

// Goes on from a rule that has no more portions here.
fn Rewriting.end_attempt(edit self) {
  Attempt { rule, trial, .. } = @attempt.take() else panic("a rule was being tried")
  @surveys.end(rule, trial)
  @try_rules(rule + 1)
}

// Replaces the portion that has been paid for, unless that would leave the whole term equal.
fn Rewriting.take_offer(edit self) -> RewriteStep? {
  edit attempt = @attempt else panic("an offer belongs to an attempt")
  Offer { bindings, returned, .. } = attempt.offer.take() else panic("the offer was just paid for")
  (rule, place) = (attempt.rule, @walk.place())
  group = attempt.trial.group(@store, edit @budget)
  replacement = returned else fill(@rules[rule].replacement, bindings)
  new = @store.add_outline(@store.laws.flat_outline(replacement.outline()), edit @budget)
  if @changes_nothing(place, group, new) { return none }

  portion = @store.portion(place, group, edit @budget)
  rewritten = @store.replaced(place, group, new, edit @budget)
  @walk.replace(@store, rewritten)
  @agenda.notice(@store, edit @budget)
  @surveys = Surveys()
  @attempt = none
  RewriteStep { rule, bindings, portion, replacement }
}

// Whether a replacement would give the operator that holds the portion the same arguments. Any
// other difference there shows in the whole term too.
fn Rewriting.changes_nothing(self, place: TermId, group: Group?, replacement: TermId) -> Bool {
  (normal, head) = (@store.normal(replacement), @store.head_of(place))
  positions =
    group else return @store.ungrouped(@walk.grouping(@store), normal) == [@store.normal(place)]

  was = positions.map(at => @store.normal(@store.arguments(place)[at]))
  now = @store.ungrouped(head, normal)
  if @store.is_commutative(head) { was.sorted() == now.sorted() } else { was == now }
}
