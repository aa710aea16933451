// Making a `Rule`, and applying it once.

import anyorder { OutOfBudget, Pattern, Rule, Term, parse }
import ./helpers { algebra_rule }
import ./model { test_laws }

fn rule(pattern: Str, replacement: Str) -> Rule {
  Rule(test_laws(), parse(pattern), parse(replacement))
}

fn applied(pattern: Str, replacement: Str, subject: Str) -> Text? {
  "{try rule(pattern, replacement).apply(parse(subject))}"
}

test applied {
  "ac(?x, f(?x))", "0", "ac(r, f(p), q, p)"      => "ac(r, 0, q)"
  "ac(0, ?x)", "?x", "f(ac(p, 0))"               => "f(p)"
  "ac(0, ?r*)", "0", "ac(p, 0, q)"               => "0"
  "f(?r+)", "a(?r*, ?r*)", "a(p, f(q, r), f(p))" => "a(p, q, r, q, r, f(p))"
  "ac(?x, f(?x))", "0", "ac(f(p), q)"            => none
}

test "a rule may return a term that's equal to its subject" {
  expect algebra_rule("plus(?x)", "?x").apply(parse("plus(b, a)")) == parse("plus(a, b)")
}

test "the arguments that a run carries into the replacement are sorted" {
  expect algebra_rule("plus(0, ?r*)", "plus(?r*)").apply(parse("plus(z, 0, b, a)"))
    == parse("plus(a, b, z)")
}

test "a replacement that a match might not fill is refused" {
  expect rule("f(?x)", "?y") fails :unbound("y")
  expect rule("f(?x)", "f(?x*)") fails :wrong_kind("x")
  expect rule("f(?x*)", each("f(?x)", "f(?x+)")) fails :wrong_kind("x")
  expect rule("f(?x*)", "?x*") fails :run_at_top("x")
}

test "a replacement can't use one name for two kinds of variable" {
  expect rule("f(?x+)", "f(?x+, ?x*)") fails :wrong_kind("x")
}

test "running out of budget isn't the same as not applying" {
  expect rule("r", "p").apply(parse("f(p, q)"), 1) fails OutOfBudget {}
}

test "the budget covers the search, and not the building of the replacement" {
  subject = parse("f(g(p, q, r))")
  var search = Pattern(test_laws(), parse("f(?x)")).portions(subject, 100)
  expect search.next() is not none

  large = rule("f(?x)", "g({"?x, ".repeat(999)}?x)").apply(subject, 100 - search.budget_left())
  expect large == Term.apply("g", List.filled(1000, parse("g(p, q, r)")))
}
