// What it costs when a rule's function declines.

import anyorder { Rewriter, parse }
import random
import ./helpers { add, algebra_laws, decline, many, rewritten }
import ./model { test_laws }
import ./samples { one_of }

fn adder() -> Rewriter {
  Rewriter(algebra_laws(), [:compute(parse("plus(?a?number, ?b?number)"), add)])
}

test "300 decimals are left alone" {
  set_time_limit(120s)
  sum = "plus({many("#.5", 300)})"
  expect rewritten(adder(), sum) == ([], sum)
}

test "30 decimals among 3,000 names are left alone" {
  set_time_limit(120s)
  sum = "plus({many("#.5", 30)}, {many("x#", 3000)})"
  expect rewritten(adder(), sum) == ([], sum)
}

test "100 whole numbers are added up beside 30 decimals" {
  set_time_limit(120s)
  decimals = many("#.5", 30)
  (taken, term) = rewritten(adder(), "plus({decimals}, {many("#", 100, first: 100)})")
  expect taken.size == 99 and term == "plus({decimals}, 14950)"
}

const ample_budget = 1_000_000

// Returns the steps that it takes to decline all of the pattern's portions.
fn cost(pattern: Str, term: Str) -> Int {
  var rewriting =
    Rewriter(test_laws(), [:compute(parse(pattern), decline)]).steps(parse(term), ample_budget)
  expect rewriting.next() is none
  ample_budget - rewriting.budget_left()
}

test "the rest of a sum costs the same, however many portions are declined" (seed: u64) {
  set_time_limit(120s)
  var rng = random.new(seed)
  operator = one_of(edit rng, ["ac", "ac", "ac", "a"])
  arguments = one_of(edit rng, [
    "?m?number, ?n?number",
    "?l?number, ?m?number, ?n?number",
    "?n?number, ?n?number",
    "p, ?n?number",
    "f(?x), ?m?number, ?n?number",
    // These still have choices to make once the sum's own arguments are chosen.
    "ac2(?x, ?y), ?n?number",
    "c(?r*, ?s*), ?m?number, ?n?number",
  ])

  // In the order of terms, these come before the numbers, among them and after them.
  other = one_of(edit rng, ["!#", "#x", "x#", "x", "g(#)"])
  extras = [3, 4 + rng.below(4)].map(count => {
    core = "p, f(p), ac2(p, q, r), c(p, q), {many("#, #", count)}"
    costs = [50, 100].map(size => {
      cost("{operator}({arguments})", "{operator}({core}, {many(other, size)})")
    })

    costs[1] - costs[0]
  })

  expect (arguments, other, extras[1]) == (arguments, other, extras[0])
}
