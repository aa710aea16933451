// Everyday patterns mustn't try every subset of a long sum. Each budget here is linear in the size
// of the subject.

import anyorder { Bindings, OutOfBudget, Pattern, parse }
import ./helpers { many }
import ./model { test_laws }

const count = 300

fn first(pattern: Str, subject: Str) -> Bindings? {
  Pattern(test_laws(), parse(pattern)).matches(parse(subject), 50 * count).first()
}

test "the first of a vast number of matches comes at once" {
  expect first("ac(?x, ?y, ?z)", "ac({many("p#", count)})") is not none
  expect first("a(?x, ?y, ?z, ?r*)", "a({many("p#", count)})") is not none
}

test "a fixed part that's missing ends the search" {
  expect first("ac(?x, ?y, q)", "ac({many("p#", count)})") is none
  expect first("a(?x, ?y, ?z, f(?w), ?r*)", "a({many("p#", count)})") is none
  expect first("a(?x, ?y, ?z, f(?w), ?r*)", "a({many("p#", count)}, f())") is none
  expect first("f(ac(?x, ?y), ac(?z, ?z))", "f(ac({many("p#", count)}), ac(p, q))") is none
}

test "a pair is found without trying every pair" {
  expect first("ac(?x, f(?x), ?r*)", "ac({many("p#", count)}, {many("f(q#)", count)})") is none
  expect first("ac(f(?x), g(?x), ?r*)", "ac({many("f(p#)", count)}, {many("g(q#)", count)})")
    is none
  expect first("ac(?x, ?x, ?r*)", "ac({many("p#", count)})") is none
}

test "applications aren't counted again each time that backtracking tries a sequence" {
  // There's a try for each `f`, which fails at the first argument.
  (sequence, wanted) = each(
    ("a({many("q#", count)}, g(q))", "a(?x, ?s*, g(?y), ?t*)"),
    ("a(q, {many("g#(q)", count)})", "a(?x, {many("g#(?y)", count)})"),
  )

  expect first("f(c(f(?x), ?r*), c({wanted}))", "f(c({many("f(p#)", count)}), c({sequence}))")
    is none
}

test "two sums can only share what both of them have" {
  left = "ac({many("p#", count)}, r, r)"
  expect first("f(ac(?x, ?r*), ac(?x, ?s*))", "f({left}, ac({many("q#", count)}))") is none
  expect first("f(ac(?n+, ?r*), c(?n+, ?s*))", "f({left}, c({many("q#", count)}))") is none
  expect first("f(ac(?x, ?x, ?r*), ac(?x, ?s*))", "f({left}, ac(r, q))")?.term("x") == parse("r")
}

test "a variable gets its value from a sequence before it shares a sum" {
  subject = "f(ac({many("p#", count)}), f({many("q#", count)}))"
  expect first("f(ac(?x, ?r*), f(?s*, ?x, ?t*))", subject) is none
}

test "a factor is found among the terms of a sum" {
  pattern = "ac(ac2(?x, ?y), ?x, ?r*)"
  expect first(pattern, "ac({many("p#", count)}, ac2({many("q#", count)}))") is none
  found = try first(pattern, "ac({many("p#", count)}, ac2(q, ac(p7, p8, p9)))")
  expect found.term("x") == parse("ac(p7, p8, p9)")
  expect first(pattern, "ac({many("p#", count)}, ac2(q, r), ac2(q, r, p))")?.term("x")
    == parse("ac2(q, r)")
}

test "a repeated value is found even if its copies are nearly all of the subject" {
  expect first(
    "f(g(?r*), ?s*, h({many("?r*", count)}), ?t*)",
    "f(g(p, q), h({many("p, q", count)}))",
  ) is not none
  expect first("f(a(?x), ?s*, a({many("?x", count)}), ?t*)", "f(a(p, q), a({many("p, q", count)}))")
    is not none
  expect first(
    "f(a(?x), ?s*, h({many("?x", count)}), ?t*)",
    "f(a(p, q), h({many("a(p, q)", count)}))",
  ) is not none
}

test "a search that would take ages stops at its budget" {
  expect first("ac(?x, ?x, ?y, ?y)", "ac({many("p#, p#", count)}, q, r)") fails OutOfBudget {}
}

test "the budget covers each match's bindings, even empty ones" {
  var search = Pattern(test_laws(), parse("f({many("?r#*", count)})")).matches(parse("f(p)"))
  _ = search.next()
  before = search.budget_left()
  expect search.next() is not none
  expect before - search.budget_left() >= count
}
