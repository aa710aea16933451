// What a search costs, in steps of its budget. It has to be charged for all that it looks at or
// copies, and an everyday pattern mustn't try every subset of a long sum.

import anyorder { Bindings, Laws, Matches, OutOfBudget, Pattern, parse }
import ./helpers { algebra_laws, algebra_pattern, cost_of_matches, cost_of_portions, many }
import ./model { test_laws }

// Far more than any search here needs, but quick to use up if a test is given damaged input.
const ample_budget = 200_000

// Writes out each `[shape]` as many arguments, so "f([p#])" is "f(p0, p1, …)".
fn expanded(text: Str, count: Size) -> Text {
  (before, rest) = text.cut('[')
  (shape, after) = (rest else return text).cut(']')
  before + many(shape, count) + expanded(after else panic("each [ is closed"), count)
}

type Search = matches | portions

fn cost_of_search(kind: Search, pattern: Str, subject: Str, count: Size) -> Int {
  prepared = Pattern(test_laws(), parse(expanded(pattern, count)))
  term = parse(expanded(subject, count))
  match kind {
    :matches => cost_of_matches(prepared.matches(term, ample_budget))
    :portions => cost_of_portions(prepared.portions(term, ample_budget))
  }
}

// Returns what each further argument costs, once there are many.
fn steps_per_argument(kind: Search, pattern: Str, subject: Str) -> Int {
  extra =
    cost_of_search(kind, pattern, subject, 2000) - cost_of_search(kind, pattern, subject, 1000)
  if extra % 1000 != 0 { panic("the cost isn't linear") }
  extra / 1000
}

// Each row adds a kind of work to those above it, and there's a step for each pass over an
// argument.
test steps_per_argument {
  // Arguments that are never looked at are free.
  :matches, "f(?r*, g(?x))", "f([p#])"                        => 0
  :matches, "f(g(?x), ?r*)", "f([p#], g(q))"                  => 0
  // Each name that an operator's applications need is looked for.
  :matches, "f(g(), [g#(?x)])", "f(k(g()), [g#(p)])"          => 1
  // A value is copied, with all that's inside it.
  :matches, "f(?r*)", "f([p#])"                               => 1
  :matches, "f(?r*)", "f([g(p#)])"                            => 2
  :matches, "?x", "f([p#])"                                   => 1
  // A known run is compared, even if it differs at the end.
  :matches, "f(g(?r*), ?r*, q)", "f(g([p#], p), [p#], r, q)"  => 1
  // The arguments of a subterm that's looked up are gathered.
  :matches, "f(g(?r*), ?s*, h(?r*), ?t*)", "f(g([p#]), h(q))" => 1
  // A group is looked up to see if it's one argument of another operator.
  :matches, "f(a(?x, q), ?s*, ?x, ?t*)", "f(a([p#], q), r)"   => 1
  // A bag is filled.
  :matches, "f(q, c(q, ?r*))", "f(q, c([p#]))"                => 1
  // Its entries and its arguments are gone through, to make a pool.
  :matches, "c(?r+, ?r+)", "c([p#])"                          => 3
  :matches, "c(?r+, ?r+)", "c([p], q, r)"                     => 2
  // A share is removed and copied, and then there's a look for the next one.
  :matches, "c(?r*)", "c([p#])"                               => 6
  // Each entry is looked for in a second bag, which is also filled.
  :matches, "f(c(?r+), c(?r+, ?s*))", "f(c([p#]), c([q#]))"   => 5
  // Each subterm is a move.
  :portions, "g(?x)", "f([p#], g())"                          => 1
  // So is one that lacks the only kind of application that it needs.
  :portions, "g(f(?x))", "f([g(p#)])"                         => 2
  // None is tried if the subject never applies one of the pattern's names.
  :portions, "g(?x)", "f([p#])"                               => 0
  // Looking for `q`, and then `r`, is a move and a comparison. The group is listed and copied.
  :portions, "a(q, ?r*, r)", "a(p, q, [p#], r)"               => 7
}

// Returns how many times a search pays for the name `~`, if that's long.
fn passes_over_name(pattern: Str, subject: Str) -> Int {
  long = "_".repeat(64)
  cost_of_search(:matches, pattern.replace("~", long), subject.replace("~", long), 0)
    - cost_of_search(:matches, pattern, subject, 0)
}

test passes_over_name {
  // A name that's never read is free, and so is one whose length rules it out.
  "f(?x, g(?y))", "f(~, g())"  => 0
  "~(?x)", "f(~(p))"           => 0
  // It's compared, looked up, or copied into the bindings.
  "~(?x)", "~(p)"              => 1
  "f(~)", "f(~)"               => 1
  "f(?x, ?~)", "f(g(~, ~), p)" => 3
  // It's read to see if it's a number.
  "f(?n?number)", "f(1~)"      => 1
}

// Returns how many more steps a search takes when the associative operator `L` has a name of 64,000
// bytes, which costs 1,000 each time that it's paid for.
fn cost_of_long_operator(
  pattern: Str,
  subject: Str,
  match_count: Size,
  is_commutative: Bool = false,
) -> Int {
  costs = ["L", "L".repeat(64_000)].map(name => {
    laws = Laws([name, "ac"], if is_commutative { [name, "ac"] } else { ["ac"] })
    prepared = Pattern(laws, parse(pattern.replace("L", name)))
    var search = prepared.matches(parse(subject.replace("L", name)), ample_budget), found = 0
    while search.next() is not none { found += 1 }
    expect found == match_count
    ample_budget - search.budget_left()
  })

  costs[1] - costs[0]
}

test "a group pays for its operator's name when it's copied into the bindings" {
  // The name is compared once, and the matches' values have six groups.
  expect cost_of_long_operator("L(?x, ?y)", "L(a, b, c, d, e)", 4) == (1 + 6) * 1000
}

test "a group pays for its operator's name when it's looked up" {
  // The name is compared once, and `?x` is a group in three of its four tries.
  (pattern, subject) = ("pair(L(?x, ?y), f(?r*, ?x, ?s*))", "pair(L(a, b, c, d, e), f(z, z))")
  expect cost_of_long_operator(pattern, subject, 0) == (1 + 3) * 1000
}

test "a known group pays to compare its operator with the one that it's put under" {
  // That's once for the look-up, which also pays for the name, and `?x` is copied.
  expect cost_of_long_operator("f(?x, L(?x, c))", "f(L(a, b), L(a, b, c))", 1) == (1 + 1 + 1) * 1000

  // `L` is opened, `?x` is a group in three moves that look for it again, and then it's copied.
  expect cost_of_long_operator("L(?x, ?x)", "L(a, b, a, b)", 1) == (1 + 3 + 1) * 1000
}

test "picking a group from another operator's bag pays to compare the two operators" {
  // The name is compared to open `L`, to pick `L(d, e)`, and to try removing its arguments.
  (pattern, subject) = ("f(L(?x, ?y), ac(?x, ?r*))", "f(L(a, b, c), ac(L(d, e)))")
  expect cost_of_long_operator(pattern, subject, 0, is_commutative: true) == 3 * 1000
}

fn cost_of_next(take search: Matches) -> Int {
  before = search.budget_left()
  expect search.next() is not none
  before - search.budget_left()
}

test "each variable of a match is paid for, even if it's empty" {
  pattern = Pattern(test_laws(), parse("f({many("?r#*", 1000)})"))
  expect cost_of_next(pattern.matches(parse("f()"), ample_budget)) >= 2 * 1000

  // A later match takes few moves, but it has as many variables.
  var search = pattern.matches(parse("f(p)"), ample_budget)
  _ = search.next()
  expect cost_of_next(search) >= 1000
}

// Returns the steps that it takes to find the three matches of `pattern` in `c(p, q, r, s)`.
fn cost_given(pattern: Str, given: Bindings) -> Int {
  var search =
    Pattern(test_laws(), parse(pattern)).matches_given(parse("c(p, q, r, s)"), given, ample_budget)
  for _ in 0..3 { expect search.next() is not none }
  expect search.next() is none
  ample_budget - search.budget_left()
}

test "given bindings cost what writing them in would, and a copy of them for each match" {
  written = cost_given("c(p, ?x, ?r*)", Bindings {})
  expect written == cost_of_search(:matches, "c(p, ?x, ?r*)", "c(p, q, r, s)", 0)

  // There's a step for each name and each node, and for each 64 bytes of a long name.
  var given = Bindings {}
  given.values["y"] = :term(parse("p"))
  expect cost_given("c(?y, ?x, ?r*)", given) == written + 3 * 2

  given.values["unused"] = :run(List.filled(100, parse("g(p)")))
  expect cost_given("c(?y, ?x, ?r*)", given) == written + 3 * (2 + 201)

  given.values["_".repeat(640)] = :term(:atom("_".repeat(6400)))
  expect cost_given("c(?y, ?x, ?r*)", given) == written + 3 * (2 + 201 + 112)
}

test "a search gives no more than its budget pays for, however large each match is" {
  (count, budget) = (2000, 100_000)
  sum = parse(expanded("ac([p#])", count))
  var search = Pattern(test_laws(), parse("ac(?x, ?y)")).matches(sum, budget), found = 0
  loop {
    bindings = search.next() catch OutOfBudget(_) { break }
    expect bindings is not none
    found += 1
  }

  // Each match has all of the arguments in it, which are removed from a bag and then copied.
  expect 0 < found <= budget / (2 * count)
}

const width = 300

// Returns the first match, on a budget that's linear in the size of the subject.
fn first(pattern: Str, subject: Str) -> Bindings? {
  Pattern(test_laws(), parse(pattern)).matches(parse(subject), 50 * width).first()
}

test "the first of a vast number of matches comes at once" {
  expect first("ac(?x, ?y, ?z)", "ac({many("p#", width)})") is not none
  expect first("a(?x, ?y, ?z, ?r*)", "a({many("p#", width)})") is not none
}

test "a fixed part that's missing ends the search" {
  expect first("ac(?x, ?y, q)", "ac({many("p#", width)})") is none
  expect first("a(?x, ?y, ?z, f(?w), ?r*)", "a({many("p#", width)})") is none
  expect first("a(?x, ?y, ?z, f(?w), ?r*)", "a({many("p#", width)}, f())") is none
  expect first("f(ac(?x, ?y), ac(?z, ?z))", "f(ac({many("p#", width)}), ac(p, q))") is none
}

test "a pair is found without trying every pair" {
  expect first("ac(?x, f(?x), ?r*)", "ac({many("p#", width)}, {many("f(q#)", width)})") is none
  expect first("ac(f(?x), g(?x), ?r*)", "ac({many("f(p#)", width)}, {many("g(q#)", width)})")
    is none
  expect first("ac(?x, ?x, ?r*)", "ac({many("p#", width)})") is none
}

test "applications aren't counted again each time that backtracking tries a sequence" {
  // There's a try for each `f`, which fails at the first argument.
  (sequence, wanted) = each(
    ("a({many("q#", width)}, g(q))", "a(?x, ?s*, g(?y), ?t*)"),
    ("a(q, {many("g#(q)", width)})", "a(?x, {many("g#(?y)", width)})"),
  )

  expect first("f(c(f(?x), ?r*), c({wanted}))", "f(c({many("f(p#)", width)}), c({sequence}))")
    is none
}

test "two sums can only share what both of them have" {
  left = "ac({many("p#", width)}, r, r)"
  expect first("f(ac(?x, ?r*), ac(?x, ?s*))", "f({left}, ac({many("q#", width)}))") is none
  expect first("f(ac(?n+, ?r*), c(?n+, ?s*))", "f({left}, c({many("q#", width)}))") is none
  expect first("f(ac(?x, ?x, ?r*), ac(?x, ?s*))", "f({left}, ac(r, q))")?.term("x") == parse("r")
}

test "a variable gets its value from a sequence before it shares a sum" {
  subject = "f(ac({many("p#", width)}), f({many("q#", width)}))"
  expect first("f(ac(?x, ?r*), f(?s*, ?x, ?t*))", subject) is none
}

test "a factor is found among the terms of a sum" {
  pattern = "ac(ac2(?x, ?y), ?x, ?r*)"
  expect first(pattern, "ac({many("p#", width)}, ac2({many("q#", width)}))") is none
  found = try first(pattern, "ac({many("p#", width)}, ac2(q, ac(p7, p8, p9)))")
  expect found.term("x") == parse("ac(p7, p8, p9)")
  expect first(pattern, "ac({many("p#", width)}, ac2(q, r), ac2(q, r, p))")?.term("x")
    == parse("ac2(q, r)")
}

test "a repeated value is found even if its copies are nearly all of the subject" {
  expect first(
    "f(g(?r*), ?s*, h({many("?r*", width)}), ?t*)",
    "f(g(p, q), h({many("p, q", width)}))",
  ) is not none
  expect first("f(a(?x), ?s*, a({many("?x", width)}), ?t*)", "f(a(p, q), a({many("p, q", width)}))")
    is not none
  expect first(
    "f(a(?x), ?s*, h({many("?x", width)}), ?t*)",
    "f(a(p, q), h({many("a(p, q)", width)}))",
  ) is not none
}

test "a search that would take ages stops at its budget" {
  expect first("ac(?x, ?x, ?y, ?y)", "ac({many("p#, p#", width)}, q, r)") fails OutOfBudget {}
}

fn first_shared(name: Str, budget: Size) -> Bindings? {
  sum = many("a#", 18)
  algebra_pattern("pair(plus(?{name}, ?y), plus(?{name}, ?y, ?y))")
    .matches(parse("pair(plus({sum}, b), plus({sum}, b, b))"), budget)
    .first()
}

test "a variable's name can decide which is shared out first, and so what a search costs" {
  found = try first_shared("z", 228)
  expect found.term("y") == parse("b")
  expect found.term("z") == algebra_laws().normalize(parse("plus({many("a#", 18)})"))
  expect first_shared("x", ample_budget) fails OutOfBudget {}
}
