// Says which rules are worth trying at a place, so that the others cost nothing there.
//
// A rule can only match at a place that has its top operator or atom. It can't match anywhere until
// each of its pattern's operators and atoms has turned up, in the first term or in a replacement.

import ./budget { Budget }
import ./ledger { CheckedPlan }
import ./store { HeadId, Store }
import ./term { Head }

// A position in the list of rules.
internal type RuleId = Size

// Each pattern's top head, and for each operator or atom, the rules whose patterns have it.
data RuleHeads { tops: List<Head>, rules_by_head: Map<Head, List<RuleId>> }

internal type Agenda {
  rule_heads: Frozen<RuleHeads>,
  // For each rule, how many of its heads haven't turned up.
  missing_counts: List<Size>,
  // How many of the store's heads have been counted.
  noticed: Size = 0,
  // The rules that have all of theirs, in order, by their top head. A variable's is none.
  ready: Map<HeadId?, List<RuleId>>,
}

// Returns the agenda for a store that's empty. Each rewriting starts from a copy.
internal fn Agenda.new(plans: [Frozen<CheckedPlan>]) -> Agenda {
  var rules_by_head = Map<Head, List<RuleId>>(), missing_counts = List<Size>()
  var anywhere = List<RuleId>()
  for rule, plan in plans {
    heads = Set.of(plan.parts.filter(part => not part.is_variable()).map(part => part.head))
    for head in heads { rules_by_head.get_or_insert(head, []).push(rule) }
    missing_counts.push(heads.size)
    if heads.is_empty() { anywhere.push(rule) }
  }

  tops = plans.map(plan => plan.parts[plan.root].head)
  Agenda {
    rule_heads: Frozen.of(RuleHeads { tops, rules_by_head }),
    missing_counts,
    ready: Map.of_pairs([(none, anywhere)]),
  }
}

// Catches up with the heads that have been added to the store.
internal fn Agenda.notice(edit self, store: Store, edit budget: Budget) {
  rule_heads = copy @rule_heads  // This only adds to its count.
  for head in @noticed..store.head_count() {
    for rule in rule_heads.rules_by_head.get(store.head(head)) else continue {
      budget.spend(1)
      @missing_counts[rule] -= 1
      if @missing_counts[rule] > 0 { continue }

      budget.spend_on_name(rule_heads.tops[rule])
      top = store.find_head(rule_heads.tops[rule])
        else panic("all of the rule's heads have turned up")
      edit rules = @ready.get_or_insert(top, [])
      rules.insert(rules.partition_point(earlier => earlier < rule), rule)
    }
  }

  @noticed = store.head_count()
}

// Returns the earliest rule from `first` on that could match at a place with this head.
internal fn Agenda.next_rule(self, head: HeadId, first: RuleId) -> RuleId? {
  tops: [HeadId?; 2] = [head, none]
  tops
    .filter_map(top => {
      rules = try @ready.get(top)
      rules.get(rules.partition_point(rule => rule < first))
    })
    .min()
}
