import anyorder { Matches, OutOfBudget, Pattern, default_budget, parse }
import ./model { test_laws }

fn search(pattern: Str, subject: Str, budget: Size = default_budget) -> Matches {
  Pattern(test_laws(), parse(pattern)).matches(parse(subject), budget)
}

fn matches(pattern: Str, subject: Str) -> Text {
  search(pattern, subject).map(bindings => "{bindings}").join(" ")
}

test "heads and counts have to agree" {
  expect matches("f(p, g(?x))", "f(p, g(q))") == `{x = q}`
  expect matches("?x", "f(p)") == `{x = f(p)}`
  expect matches("p", "p") == `{}`
  expect matches("f(?x)", each("g(p)", "f()", "f(p, q)", "f")) == ""
  expect matches("p", each("q", "p()")) == ""
}

test "runs share the arguments in order" {
  expect matches("f(?x*, ?y+)", "f(p, q)") == `{x = [], y = [p, q]} {x = [p], y = [q]}`
  expect matches("f(?x*, p, ?y*)", "f(p, q, p)") == `{x = [], y = [q, p]} {x = [p, q], y = []}`
}

test "a single variable takes a group under an associative operator" {
  expect matches("a(?x, ?y)", "a(a(p, q), r)") == `{x = p, y = a(q, r)} {x = a(p, q), y = r}`
  expect matches("a(?x, ?y)", "a(p)") == ""
}

test "a repeated variable has one value" {
  expect matches("f(?x*, ?x*)", "f(p, q, p, q)") == `{x = [p, q]}`
  expect matches("f(?x, a(?x, r))", "f(a(p, q), a(p, q, r))") == `{x = a(p, q)}`
  expect matches("a(?x, f(?x), ?y*)", "a(p, q, f(a(p, q)))") == `{x = a(p, q), y = []}`
  expect matches("f(?x, ?x)", "f(p, q)") == ""
}

test "a commutative operator's arguments match in any order" {
  expect matches("c(f(?x), ?y)", "c(q, f(p))") == `{x = p, y = q}`
  expect matches("c(?x, ?y)", "c(q, p)") == `{x = p, y = q} {x = q, y = p}`
  expect matches("c(?x, ?y)", "c(p, q, r)") == ""
  expect matches("ac(?x, f(?x), ?r*)", "ac(q, ac(f(ac(p, q)), r), p)") == `{r = [r], x = ac(p, q)}`
}

test "equal arguments don't make a match appear twice" {
  expect matches("c(?x, ?y)", "c(p, p)") == `{x = p, y = p}`
  expect matches("ac(f(?x), f(?y))", "ac(f(p), f(p))") == `{x = p, y = p}`
  expect matches("ac(?x, ?y)", "ac(p, p, p)") == `{x = p, y = ac(p, p)} {x = ac(p, p), y = p}`
  expect matches("c(?r*)", "c(q, p, q)") == `{r = [p, q, q]}`
}

test "a variable that's repeated in a bag takes equal shares" {
  expect matches("ac(?x, ?x)", "ac(p, q, q, p)") == `{x = ac(p, q)}`
  expect matches("ac(?x, ?x)", "ac(p, q, q)") == ""
}

test "a run takes its order from where order matters" {
  expect matches("f(c(?r*), f(?r*))", "f(c(p, q), f(q, p))") == `{r = [q, p]}`
  expect matches("c(?r*, f(?r*, ?s*))", "c(p, q, f(q, p, r))") == `{r = [q, p], s = [r]}`
}

test "each appearance of a variable has to capture the same arguments" {
  expect matches("f(?x, ac(?x, q))", "f(ac(p), ac(p, q))") == ""
  expect matches("f(f(?r*), a(?r*))", "f(f(a(p, q), r), a(p, q, r))") == ""
  expect matches("ac(?x, ?r*)", "p") == ""
}

test "a variable in the subject is a leaf" {
  expect matches("f(?x, ?y)", "f(?y, p)") == `{x = ?y, y = p}`
}

test "an underscore is a name like any other" {
  expect matches("f(?_, ?_)", "f(p, q)") == ""
  expect matches("f(?_, ?_)", "f(p, p)") == `{_ = p}`
}

test "a group that isn't in the subject can't be part of a subterm that is" {
  expect matches("f(a(?x, q), ?r*, g(?x), ?s*)", "f(a(p, p, q), g(p))") == ""
  expect matches("f(a(?x, q), ?r*, g(?x), ?s*)", "f(a(p, p, q), g(a(p, p)))")
    == `{r = [], s = [], x = a(p, p)}`
}

test "a pattern that has no meaning is refused" {
  expect search("?x*", "p") fails :run_at_top("x")
  expect search(each("f(?x, ?x*)", "f(?x+, g(?x*))"), "p") fails :wrong_kind("x")
}

test "running out of budget isn't the same as having no match" {
  pattern = "f(?x*, ?y, ?y, ?z*)"
  expect search(pattern, "f(p, q, r)").first() is none
  expect search(pattern, "f(p, q, r)", each(0, 1, 5)).first() fails OutOfBudget {}
}

test "a search goes on once it has more budget" {
  var found = search("f(?x*, p, ?y*)", "f(q, q, p)", 3)
  expect found.next() fails OutOfBudget {}
  expect found.next() fails OutOfBudget {}
  expect found.budget_left() == 0

  found.set_budget(100)
  expect found.next() is not none
  expect found.next() is none

  found.set_budget(0)
  expect found.next() is none
}
