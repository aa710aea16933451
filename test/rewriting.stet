// Rewrites terms of about a million nodes, and runs rules that never stop on the default budget.

import anyorder { OutOfBudget, Rewriter, parse }
import /tests/helpers { algebra_laws, decline, many, nested, rewriter }

const count = 500_000
const budget = 100 * count

data Wrong { what: Text }

fn check(what: Str, rules: Str, term: Str, expected: Str) {
  if "{rewriter(rules).rewrite(parse(term), budget)}" != expected { fail Wrong { what } }
}

fn check_runs_out(what: Str, rules: Str, term: Str) {
  _ = rewriter(rules).rewrite(parse(term)) catch OutOfBudget(_) { return }
  fail Wrong { what }
}

fn deep(inside: Str) -> Text { nested("f(g(", count, inside) }

fn main() {
  check(
    "many little sums",
    "plus(0, ?x) -> ?x",
    "h({many("plus(p#, 0)", count)})",
    "h({many("p#", count)})",
  )
  check(
    "groups that one sum takes in",
    "h(?x) -> plus(?x, q)",
    "plus({many("h(p#)", count)})",
    "plus({many("p#, q", count)})",
  )

  twice = "f(f(?x)) -> ?x"
  check("a step at the bottom of a deep term", twice, deep("f(f(a))"), deep("a"))
  check("a step at the top of a deep term", twice, "f(f(g({deep("a")})))", "g({deep("a")})")

  sum = "plus({many("#.5", 300)}, {many("p#, #q", count)})"
  check("a sum with nothing to unwrap", "plus(?x) -> ?x", sum, sum)

  choosy = Rewriter(algebra_laws(), [:compute(parse("plus(?a?number, ?b?number)"), decline)])
  if "{choosy.rewrite(parse(sum))}" != sum { fail Wrong { what: "pairs that are declined" } }

  check_runs_out("rules that undo each other", "a -> b; b -> a", "a")
  check_runs_out("a term that gets deeper", "a -> f(a)", "a")
  check_runs_out("a term that doubles", "f(?x) -> f(g(?x, ?x))", "f(a)")
}
