// The spec's rules, stated through the calls that a user makes. Each function here tries a rule,
// and its claim is a proof that the answer is true for all laws, patterns, subjects and budgets.

import ./bindings { Bindings }
import ./equality { flattening_keeps_normal }
import ./laws { Laws }
import ./pattern { Pattern }
import ./term { Term }
import ./tree { tree_of }

pub fn each_match_gives_the_subject(
  laws: Laws,
  pattern: Term,
  subject: Term,
  budget: Size,
) -> Bool {
  claim if succeeds { result }

  var search = Pattern(laws, pattern).matches(subject, budget)
  while search.next() is some(bindings) {
    instance = bindings.substitute(pattern) catch _ { return false }
    if not laws.are_equal(instance, subject) { return false }
  }

  true
}

pub fn each_match_keeps_what_was_given(
  laws: Laws,
  pattern: Term,
  subject: Term,
  given: Bindings,
  budget: Size,
) -> Bool {
  claim if succeeds { result }

  var search = Pattern(laws, pattern).matches_given(subject, given, budget)
  while search.next() is some(bindings) {
    if not given.values.all((name, value) => bindings.values.get(name) == value) { return false }
    instance = bindings.substitute(pattern) catch _ { return false }
    if not laws.are_equal(instance, subject) { return false }
  }

  true
}

pub fn each_portion_can_be_put_back(
  laws: Laws,
  pattern: Term,
  subject: Term,
  budget: Size,
) -> Bool {
  claim if succeeds { result }

  proof flattening_keeps_normal(laws, tree_of(subject))
  var search = Pattern(laws, pattern).portions(subject, budget)
  while search.next() is some(portion) {
    instance = portion.bindings.substitute(pattern) catch _ { return false }
    if not laws.are_equal(instance, portion.term()) { return false }
    if not laws.are_equal(portion.replace(instance), subject) { return false }
  }

  true
}
