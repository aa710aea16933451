// The spec's rules, stated through the calls that a user makes. Each function here tries a rule,
// and its claim is a proof that the answer is true for all laws, patterns, subjects and budgets.

import ./laws { Laws }
import ./pattern { Pattern }
import ./term { Term }

pub fn each_match_gives_the_subject(
  laws: Laws,
  pattern: Term,
  subject: Term,
  budget: Size,
) -> Bool {
  claim if succeeds { result }

  var search = Pattern(laws, pattern).matches(subject, budget)
  while search.next() is some(bindings) {
    if not laws.are_equal(bindings.substitute(pattern), subject) { return false }
  }

  true
}
