// Everyday patterns mustn't try every subset of a long sum. Each budget here is linear in the size
// of the subject.

import anyorder { Bindings, OutOfBudget, Pattern, parse }
import ./model { test_laws }

const count = 300

// Returns many arguments, such as "g(p0), g(p1), …" for "g(p#)".
fn many(shape: Str) -> Text {
  List.filled_by(count, i => shape.replace("#", "{i}")).join(", ")
}

fn first(pattern: Str, subject: Str) -> Bindings? {
  Pattern(test_laws(), parse(pattern)).matches(parse(subject), 50 * count).first()
}

test "the first of a vast number of matches comes at once" {
  expect first("ac(?x, ?y, ?z)", "ac({many("p#")})") is not none
  expect first("a(?x, ?y, ?z, ?r*)", "a({many("p#")})") is not none
}

test "a fixed part that's missing ends the search" {
  expect first("ac(?x, ?y, q)", "ac({many("p#")})") is none
  expect first("a(?x, ?y, ?z, f(?w), ?r*)", "a({many("p#")})") is none
  expect first("a(?x, ?y, ?z, f(?w), ?r*)", "a({many("p#")}, f())") is none
  expect first("f(ac(?x, ?y), ac(?z, ?z))", "f(ac({many("p#")}), ac(p, q))") is none
}

test "a pair is found without trying every pair" {
  expect first("ac(?x, f(?x), ?r*)", "ac({many("p#")}, {many("f(q#)")})") is none
  expect first("ac(f(?x), g(?x), ?r*)", "ac({many("f(p#)")}, {many("g(q#)")})") is none
  expect first("ac(?x, ?x, ?r*)", "ac({many("p#")})") is none
}

test "applications aren't counted again each time that backtracking tries a sequence" {
  // There's a try for each `f`, which fails at the first argument.
  (sequence, wanted) = each(
    ("a({many("q#")}, g(q))", "a(?x, ?s*, g(?y), ?t*)"),
    ("a(q, {many("g#(q)")})", "a(?x, {many("g#(?y)")})"),
  )

  expect first("f(c(f(?x), ?r*), c({wanted}))", "f(c({many("f(p#)")}), c({sequence}))") is none
}

test "two sums can only share what both of them have" {
  left = "ac({many("p#")}, r, r)"
  expect first("f(ac(?x, ?r*), ac(?x, ?s*))", "f({left}, ac({many("q#")}))") is none
  expect first("f(ac(?n+, ?r*), c(?n+, ?s*))", "f({left}, c({many("q#")}))") is none
  expect first("f(ac(?x, ?x, ?r*), ac(?x, ?s*))", "f({left}, ac(r, q))")?.term("x") == parse("r")
}

test "a variable gets its value from a sequence before it shares a sum" {
  subject = "f(ac({many("p#")}), f({many("q#")}))"
  expect first("f(ac(?x, ?r*), f(?s*, ?x, ?t*))", subject) is none
}

test "a factor is found among the terms of a sum" {
  pattern = "ac(ac2(?x, ?y), ?x, ?r*)"
  expect first(pattern, "ac({many("p#")}, ac2({many("q#")}))") is none
  found = try first(pattern, "ac({many("p#")}, ac2(q, ac(p7, p8, p9)))")
  expect found.term("x") == parse("ac(p7, p8, p9)")
  expect first(pattern, "ac({many("p#")}, ac2(q, r), ac2(q, r, p))")?.term("x")
    == parse("ac2(q, r)")
}

test "a repeated value is found even if its copies are nearly all of the subject" {
  expect first("f(g(?r*), ?s*, h({many("?r*")}), ?t*)", "f(g(p, q), h({many("p, q")}))") is not none
  expect first("f(a(?x), ?s*, a({many("?x")}), ?t*)", "f(a(p, q), a({many("p, q")}))") is not none
  expect first("f(a(?x), ?s*, h({many("?x")}), ?t*)", "f(a(p, q), h({many("a(p, q)")}))")
    is not none
}

test "a search that would take ages stops at its budget" {
  expect first("ac(?x, ?x, ?y, ?y)", "ac({many("p#, p#")}, q, r)") fails OutOfBudget {}
}

test "the budget covers each match's bindings, even empty ones" {
  var search = Pattern(test_laws(), parse("f({many("?r#*")})")).matches(parse("f(p)"))
  _ = search.next()
  before = search.budget_left()
  expect search.next() is not none
  expect before - search.budget_left() >= count
}
