// What rewriting costs, in steps of its budget.

import anyorder { Rewriter, Term, default_budget, parse }
import random { Rng }
import ./helpers {
  adder, algebra, algebra_laws, algebra_pattern, algebra_rules, cost_of_portions, decline, many,
  nested, node_count, rewriter, rewritten, rules,
}
import ./model { flat, test_laws }
import ./samples { one_of, random_term, rearranged, with_numbers }

fn cost_of_rewriting(by_rules: Rewriter, term: Str) -> Int {
  var rewriting = by_rules.steps(parse(term))
  _ = rewriting.finish()
  default_budget - rewriting.budget_left()
}

// Far more than any term that's left alone here needs, but quick to use up if a test goes wrong.
const ample_budget = 1_000_000

// Like `cost_of_rewriting`, but it fails the test if a step is taken.
fn cost_of_leaving_alone(by_rules: Rewriter, term: Term) -> Int {
  var rewriting = by_rules.steps(term, ample_budget)
  expect rewriting.next() is none
  ample_budget - rewriting.budget_left()
}

test "a rule costs nothing until all of its names have turned up, or where its top can't match" {
  others = rules(many(each("plus(k#(?x), ?y)", "plus(k#, ?y)") + " -> a", 100, ";"))
  term = "list({many("plus(x#, 0)", 100)})"
  expect cost_of_rewriting(Rewriter(algebra_laws(), others + algebra_rules()), term)
    == cost_of_rewriting(algebra(), term)

  costs = [100, 200].map(
    count => cost_of_rewriting(rewriter("g(a, ?x) -> a"), "f(g(a), {many("h(p#)", count)})")
  )
  expect costs[1] - costs[0] == 2 * 100
}

test "a rule whose names turn up later keeps its place in the list" {
  expect rewriter("f(c) -> early; f(?x) -> late; a -> b; b -> c").rewrite(parse("f(a)"))
    == parse("early")
}

test "a term that no rule changes costs about one search, however large the pattern is" {
  (pattern, term) = each(
    ("f(f(?x))", nested("f(g(", 2000, "a")),
    ("plus(?a?number, ?b?number)", nested("plus(#, f(", 2000, "a")),
    ("plus(?x, neg(?x))", nested("plus(x#, neg(", 2000, "a")),
    (nested("f(?x, ", 100, "?y"), nested("f(x#, ", 2000, "a")),
    ("f(g({many("?x#", 1000)}))", "list({many("f(g(x#))", 2000)})"),
  )

  limit =
    cost_of_portions(algebra_pattern(pattern).portions(parse(term))) + 5 * node_count(parse(term))
  expect cost_of_rewriting(rewriter("{pattern} -> z"), term) <= limit

  // A step at the bottom changes all that's above it, which costs no more to search.
  expect cost_of_rewriting(rewriter("{pattern} -> z; a -> b"), term) <= limit
}

test "a rule that has been tried for a long way still applies where it should" {
  pattern = nested("f(?x, ", 20, "?y")
  var rewriting = rewriter("{pattern} -> g(?x); a -> b").steps(
    parse("list({nested("f(p, ", 20, nested("f(x#, ", 500, "a"))}, {nested("f(q, ", 20, "a")})")
  )
  expect rewriting.finish() == parse("list(g(p), g(q))")
}

test "the zero is dropped from 50,000 little sums" {
  set_time_limit(120s)
  (taken, term) = rewritten(algebra(), "list({many("plus(x#, 0)", 50_000)})")
  expect taken == List.filled(50_000, Size(1)) and term == "list({many("x#", 50_000)})"
}

test "300 pairs cancel in one sum" {
  set_time_limit(120s)
  (taken, term) = rewritten(algebra(), "plus(z, {many("a#", 300)}, {many("neg(a#)", 300)})")
  expect taken == List.filled(300, Size(0)) + List.filled(300, Size(1)) and term == "z"
}

test "a thousand numbers are added up" {
  set_time_limit(120s)
  expect rewritten(algebra(), "plus(x, {many("#", 1001)})").1 == "plus(500500, x)"
}

test "a deep term is left alone, or changed at the bottom" {
  set_time_limit(120s)
  deep = nested("f(g(", 100_000, "a")
  (bottom, step_count) = each(("a", 0), ("f(f(a))", 1))
  (taken, term) = rewritten(rewriter("f(f(?x)) -> ?x"), nested("f(g(", 100_000, bottom))
  expect taken.size == step_count and term == deep
}

test "a step costs the same, however much is around its place" {
  (opening, closing) = each(("list(", ")"), ("dot(", ")"), ("list(plus(1, 2, f(", ")))"))

  // Each `h` is replaced by a group, which a `dot` takes in.
  by_rules = Rewriter(algebra_laws(), rules("h(?x) -> dot(?x, c)") + algebra_rules())
  wide = [100, 200, 300].map(
    count => cost_of_rewriting(by_rules, "{opening}{many("h(x#)", count)}{closing}")
  )
  expect wide[2] - wide[1] == wide[1] - wide[0]

  deep = [100, 200, 300].map(
    depth => cost_of_rewriting(
      by_rules,
      "{many("g(h(x#), {opening}", depth, "")}a{"{closing})".repeat(depth)}",
    )
  )
  expect deep[2] - deep[1] == deep[1] - deep[0]
}

test "a step pays for each node of its replacement, and for its long names" {
  (argument, price) = each(("b", 1), ("b".repeat(640), 11), ("?x", 3), ("?r*", 1))
  costs = [100, 200].map(count => {
    var rewriting = rewriter("f(?x, ?r*) -> g({many(argument, count)})").steps(parse("f(h(p, q))"))
    _ = rewriting.next()
    default_budget - rewriting.budget_left()
  })

  expect costs[1] - costs[0] == price * 100
}

// Returns what each further argument costs, where `~` in the term stands for many of this shape.
fn cost_per_argument(text: Str, term: Str, shape: Str) -> Int {
  costs = [100, 200].map(
    count => cost_of_rewriting(rewriter(text), term.replace("~", many(shape, count)))
  )
  if (costs[1] - costs[0]) % 100 != 0 { panic("the cost isn't linear") }
  (costs[1] - costs[0]) / 100
}

test cost_per_argument {
  // Each place is a move, and skipping one that's known to be settled costs as much.
  "", "f(~)", "g(p#)"                           => 2
  "", "f(~)", "g(p)"                            => 1
  // An argument is copied into an excerpt, with its name, and what's inside it only if it's
  // reached.
  "f(q) -> q", "f(q, ~)", "g(p#)"               => 3
  "f(q) -> q", "f(q, ~)", "p#" + "_".repeat(64) => 3
  "f(g(q)) -> q", "f(q, ~)", "g(p#)"            => 4
  // A value is copied into the bindings and into the portion.
  "f(?x) -> q", "f(g(~))", "p#"                 => 3
  // An argument beside a group is copied into the new place, which is gone through and tried again.
  "dot(q, r) -> s", "dot(q, r, ~)", "p#"        => 5
  // In a sum, it also goes into two bags and is listed, and finding the group takes another pass.
  "plus(q, r) -> s", "plus(q, r, ~)", "p#"      => 9
}

test "a survey is paid for, on top of the excerpts that led to it" {
  (pattern, term) = (nested("f(?x, ", 100, "?y"), nested("f(x#, ", 2000, "a"))
  least =
    cost_of_portions(algebra_pattern(pattern).portions(parse(term))) + 3 * node_count(parse(term))
  expect cost_of_rewriting(rewriter("{pattern} -> z"), term) >= least
}

test "300 decimals are left alone" {
  set_time_limit(120s)
  sum = "plus({many("#.5", 300)})"
  expect rewritten(adder("plus"), sum) == ([], sum)
}

test "30 decimals among 3,000 names are left alone" {
  set_time_limit(120s)
  sum = "plus({many("#.5", 30)}, {many("x#", 3000)})"
  expect rewritten(adder("plus"), sum) == ([], sum)
}

test "100 whole numbers are added up beside 30 decimals" {
  set_time_limit(120s)
  decimals = many("#.5", 30)
  (taken, term) = rewritten(adder("plus"), "plus({decimals}, {many("#", 100, first: 100)})")
  expect taken.size == 99 and term == "plus({decimals}, 14950)"
}

test "the rest of a sum costs the same, however many portions are declined" (seed: u64) {
  set_time_limit(120s)
  var rng = random.new(seed)
  operator = one_of(edit rng, ["ac", "ac", "ac", "a"])
  arguments = one_of(edit rng, [
    "?m?number, ?n?number",
    "?l?number, ?m?number, ?n?number",
    "?n?number, ?n?number",
    "p, ?n?number",
    "f(?x), ?m?number, ?n?number",
    // These still have choices to make once the sum's own arguments are chosen.
    "ac2(?x, ?y), ?n?number",
    "c(?r*, ?s*), ?m?number, ?n?number",
  ])

  // In the order of terms, these come before the numbers, among them and after them.
  other = one_of(edit rng, ["!#", "#x", "x#", "x", "g(#)"])
  declining = Rewriter(test_laws(), [:compute(parse("{operator}({arguments})"), decline)])
  extras = [3, 4 + rng.below(4)].map(count => {
    core = "p, f(p), ac2(p, q, r), c(p, q), {many("#, #", count)}"
    costs = [50, 100].map(size => {
      cost_of_leaving_alone(declining, parse("{operator}({core}, {many(other, size)})"))
    })

    costs[1] - costs[0]
  })

  expect (arguments, other, extras[1]) == (arguments, other, extras[0])
}

test "the rule that unwraps leaves a long sum or sequence as it is" {
  set_time_limit(120s)
  (operator, count) = each(("plus", 17), ("plus", 10_000), ("dot", 300), ("dot", 10_000))
  term = "{operator}({many("a#", count)})"
  expect rewritten(rewriter("{operator}(?x) -> ?x"), term) == ([], term)
}

test "the rule that unwraps costs one step where there's more than one argument" {
  unwrap = rewriter("plus(?x) -> ?x")
  expect rewritten(unwrap, "plus(b, a)") == ([], "plus(b, a)")
  expect cost_of_rewriting(unwrap, "plus(b, a)")
    == cost_of_rewriting(rewriter(""), "plus(b, a)") + 1
}

test "a sum of one that another rule leaves is unwrapped beside a long sum" {
  set_time_limit(120s)
  sum = "plus({many("a#", 100)})"
  by_rules = rewriter("plus(0, ?r*) -> plus(?r*); plus(?x) -> ?x")
  expect rewritten(by_rules, "f(plus(0, y), {sum})") == ([0, 1], "f(y, {sum})")
}

fn subterms(term: Term) -> List<Term> {
  :apply(_, arguments) = term else return [term]
  [term] + arguments.flat_map(subterms)
}

// Returns a flat term in which the operator has many arguments, and never has just one.
fn random_long_term(edit rng: Rng, operator: Str) -> Term {
  count = 2 + rng.below(200)
  arguments = List
    .filled_by(count, i => if rng.below(2) == 0 {
      Term.atom("{i}")
    } else {
      random_term(edit rng, 2)
    })
    .filter(
      each => not subterms(flat(each)).any(term => term is :apply(name, [_]) and name == operator)
    )
  flat(:apply(one_of(edit rng, ["f", "a", "ac"]), [
    :apply(operator, arguments + [:atom("p"), :atom("q")]),
  ]))
}

test "a rule with nothing to unwrap costs a pass at most, however it's written" (seed: u64) {
  set_time_limit(120s)
  var rng = random.new(seed)
  operator = one_of(edit rng, ["a", "a2", "ac", "ac2"])
  var pattern = rearranged(edit rng, parse("{operator}(?x)"))
  if rng.below(4) == 0 { pattern = with_numbers(pattern) }

  term = random_long_term(edit rng, operator)
  limit = cost_of_leaving_alone(Rewriter(test_laws(), []), term) + node_count(term)
  expect cost_of_leaving_alone(Rewriter(test_laws(), [:replace(pattern, parse("?x"))]), term)
    <= limit
}
