// What rewriting costs, in steps of its budget.

import anyorder { Pattern, Rewriter, Term, default_budget, parse }
import ./rewriting { algebra, algebra_rules, laws, rewriter, rules }

// Returns many arguments, such as "g(p0), g(p1), …" for "g(p#)".
fn many(shape: Str, count: Size, separator: Str = ", ") -> Text {
  List.filled_by(count, i => shape.replace("#", "{i}")).join(separator)
}

fn cost(by_rules: Rewriter, term: Str) -> Int {
  var rewriting = by_rules.steps(parse(term))
  _ = rewriting.finish()
  default_budget - rewriting.budget_left()
}

test "a rule costs nothing until all of its names have turned up, or where its top can't match" {
  others = rules(many(each("plus(k#(?x), ?y)", "plus(k#, ?y)") + " -> a", 100, ";"))
  term = "list({many("plus(x#, 0)", 100)})"
  expect cost(Rewriter(laws(), others + algebra_rules()), term) == cost(algebra(), term)

  costs =
    [100, 200].map(count => cost(rewriter("g(a, ?x) -> a"), "f(g(a), {many("h(p#)", count)})"))
  expect costs[1] - costs[0] == 2 * 100
}

test "a rule whose names turn up later keeps its place in the list" {
  expect rewriter("f(c) -> early; f(?x) -> late; a -> b; b -> c").rewrite(parse("f(a)"))
    == parse("early")
}
