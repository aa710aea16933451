// Rewrites terms of about a million nodes, and runs rules that never stop on the default budget.

import anyorder { Bindings, Laws, OutOfBudget, RewriteRule, Rewriter, Term, parse }

const count = 500_000
const budget = 100 * count

data Wrong { what: Text }

fn laws() -> Laws { Laws(associative: ["plus"], commutative: ["plus"]) }

fn rewriter(rules: [(Str, Str)]) -> Rewriter {
  Rewriter(laws(), rules.map(((left, right)) => RewriteRule.replace(parse(left), parse(right))))
}

fn check(what: Str, rules: [(Str, Str)], term: Str, expected: Str) {
  if "{rewriter(rules).rewrite(parse(term), budget)}" != expected { fail Wrong { what } }
}

fn check_runs_out(what: Str, rules: [(Str, Str)], term: Str) {
  _ = rewriter(rules).rewrite(parse(term)) catch OutOfBudget(_) { return }
  fail Wrong { what }
}

// Returns many arguments, such as "g(p0), g(p1), …" for "g(p#)".
fn many(shape: Str) -> Text {
  List.filled_by(count, i => shape.replace("#", "{i}")).join(", ")
}

fn deep(inside: Str) -> Text { "f(g(".repeat(count) + inside + "))".repeat(count) }

fn decline(_bindings: Bindings) -> Term? { none }

fn main() {
  check("many little sums", [("plus(0, ?x)", "?x")], "h({many("plus(p#, 0)")})", "h({many("p#")})")
  check(
    "groups that one sum takes in",
    [("h(?x)", "plus(?x, q)")],
    "plus({many("h(p#)")})",
    "plus({many("p#, q")})",
  )

  twice = [("f(f(?x))", "?x")]
  check("a step at the bottom of a deep term", twice, deep("f(f(a))"), deep("a"))
  check("a step at the top of a deep term", twice, "f(f(g({deep("a")})))", "g({deep("a")})")

  sum = "plus({List.filled_by(300, i => "{i}.5").join(", ")}, {many("p#, #q")})"
  check("a sum with nothing to unwrap", [("plus(?x)", "?x")], sum, sum)

  choosy = Rewriter(laws(), [:compute(parse("plus(?a?number, ?b?number)"), decline)])
  if "{choosy.rewrite(parse(sum))}" != sum { fail Wrong { what: "pairs that are declined" } }

  check_runs_out("rules that undo each other", [("a", "b"), ("b", "a")], "a")
  check_runs_out("a term that gets deeper", [("a", "f(a)")], "a")
  check_runs_out("a term that doubles", [("f(?x)", "f(g(?x, ?x))")], "f(a)")
}
