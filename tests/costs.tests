// What rewriting costs, in steps of its budget.

import anyorder { Rewriter, default_budget, parse }
import ./helpers {
  algebra, algebra_laws, algebra_pattern, algebra_rules, many, nested, node_count, rewriter,
  rewritten, rules,
}

fn cost(by_rules: Rewriter, term: Str) -> Int {
  var rewriting = by_rules.steps(parse(term))
  _ = rewriting.finish()
  default_budget - rewriting.budget_left()
}

test "a rule costs nothing until all of its names have turned up, or where its top can't match" {
  others = rules(many(each("plus(k#(?x), ?y)", "plus(k#, ?y)") + " -> a", 100, ";"))
  term = "list({many("plus(x#, 0)", 100)})"
  expect cost(Rewriter(algebra_laws(), others + algebra_rules()), term) == cost(algebra(), term)

  costs =
    [100, 200].map(count => cost(rewriter("g(a, ?x) -> a"), "f(g(a), {many("h(p#)", count)})"))
  expect costs[1] - costs[0] == 2 * 100
}

test "a rule whose names turn up later keeps its place in the list" {
  expect rewriter("f(c) -> early; f(?x) -> late; a -> b; b -> c").rewrite(parse("f(a)"))
    == parse("early")
}

// Returns what it costs to go through all of a pattern's portions.
fn search_cost(pattern: Str, term: Str) -> Int {
  var search = algebra_pattern(pattern).portions(parse(term))
  while search.next() is not none {}
  default_budget - search.budget_left()
}

test "a term that no rule changes costs about one search, however large the pattern is" {
  (pattern, term) = each(
    ("f(f(?x))", nested("f(g(", 2000, "a")),
    ("plus(?a?number, ?b?number)", nested("plus(#, f(", 2000, "a")),
    ("plus(?x, neg(?x))", nested("plus(x#, neg(", 2000, "a")),
    (nested("f(?x, ", 100, "?y"), nested("f(x#, ", 2000, "a")),
    ("f(g({many("?x#", 1000)}))", "list({many("f(g(x#))", 2000)})"),
  )

  limit = search_cost(pattern, term) + 5 * node_count(parse(term))
  expect cost(rewriter("{pattern} -> z"), term) <= limit

  // A step at the bottom changes all that's above it, which costs no more to search.
  expect cost(rewriter("{pattern} -> z; a -> b"), term) <= limit
}

test "a rule that has been tried for a long way still applies where it should" {
  pattern = nested("f(?x, ", 20, "?y")
  var rewriting = rewriter("{pattern} -> g(?x); a -> b").steps(
    parse("list({nested("f(p, ", 20, nested("f(x#, ", 500, "a"))}, {nested("f(q, ", 20, "a")})")
  )
  expect rewriting.finish() == parse("list(g(p), g(q))")
}

test "the zero is dropped from 50,000 little sums" {
  set_time_limit(120s)
  (taken, term) = rewritten(algebra(), "list({many("plus(x#, 0)", 50_000)})")
  expect taken == List.filled(50_000, Size(1)) and term == "list({many("x#", 50_000)})"
}

test "300 pairs cancel in one sum" {
  set_time_limit(120s)
  (taken, term) = rewritten(algebra(), "plus(z, {many("a#", 300)}, {many("neg(a#)", 300)})")
  expect taken == List.filled(300, Size(0)) + List.filled(300, Size(1)) and term == "z"
}

test "a thousand numbers are added up" {
  set_time_limit(120s)
  expect rewritten(algebra(), "plus(x, {many("#", 1001)})").1 == "plus(500500, x)"
}

test "a deep term is left alone, or changed at the bottom" {
  set_time_limit(120s)
  deep = nested("f(g(", 100_000, "a")
  (bottom, step_count) = each(("a", 0), ("f(f(a))", 1))
  (taken, term) = rewritten(rewriter("f(f(?x)) -> ?x"), nested("f(g(", 100_000, bottom))
  expect taken.size == step_count and term == deep
}

test "a step costs the same, however much is around its place" {
  (opening, closing) = each(("list(", ")"), ("dot(", ")"), ("list(plus(1, 2, f(", ")))"))

  // Each `h` is replaced by a group, which a `dot` takes in.
  by_rules = Rewriter(algebra_laws(), rules("h(?x) -> dot(?x, c)") + algebra_rules())
  wide = [100, 200, 300].map(count => cost(by_rules, "{opening}{many("h(x#)", count)}{closing}"))
  expect wide[2] - wide[1] == wide[1] - wide[0]

  deep = [100, 200, 300].map(
    depth => cost(by_rules, "{many("g(h(x#), {opening}", depth, "")}a{"{closing})".repeat(depth)}")
  )
  expect deep[2] - deep[1] == deep[1] - deep[0]
}

test "a step pays for each node of its replacement, and for its long names" {
  (argument, price) = each(("b", 1), ("b".repeat(640), 11), ("?x", 3), ("?r*", 1))
  costs = [100, 200].map(count => {
    var rewriting = rewriter("f(?x, ?r*) -> g({many(argument, count)})").steps(parse("f(h(p, q))"))
    _ = rewriting.next()
    default_budget - rewriting.budget_left()
  })

  expect costs[1] - costs[0] == price * 100
}

// Returns what each further argument costs, where `~` in the term stands for many of this shape.
fn steps_per_argument(text: Str, term: Str, shape: Str) -> Int {
  costs = [100, 200].map(count => cost(rewriter(text), term.replace("~", many(shape, count))))
  if (costs[1] - costs[0]) % 100 != 0 { panic("the cost isn't linear") }
  (costs[1] - costs[0]) / 100
}

test steps_per_argument {
  // Each place is a move, and skipping one that's known to be settled costs as much.
  "", "f(~)", "g(p#)"                           => 2
  "", "f(~)", "g(p)"                            => 1
  // An argument is copied into an excerpt, with its name, and what's inside it only if it's
  // reached.
  "f(q) -> q", "f(q, ~)", "g(p#)"               => 3
  "f(q) -> q", "f(q, ~)", "p#" + "_".repeat(64) => 3
  "f(g(q)) -> q", "f(q, ~)", "g(p#)"            => 4
  // A value is copied into the bindings and into the portion.
  "f(?x) -> q", "f(g(~))", "p#"                 => 3
  // An argument beside a group is copied into the new place, which is gone through and tried again.
  "dot(q, r) -> s", "dot(q, r, ~)", "p#"        => 5
  // In a sum, it also goes into two bags and is listed, and finding the group takes another pass.
  "plus(q, r) -> s", "plus(q, r, ~)", "p#"      => 9
}

test "a survey is paid for, on top of the excerpts that led to it" {
  (pattern, term) = (nested("f(?x, ", 100, "?y"), nested("f(x#, ", 2000, "a"))
  expect cost(rewriter("{pattern} -> z"), term)
    >= search_cost(pattern, term) + 3 * node_count(parse(term))
}
