import anyorder { OutOfBudget, Pattern, Portions, default_budget, parse }
import ./model { test_laws }

fn search(pattern: Str, subject: Str, budget: Size = default_budget) -> Portions {
  Pattern(test_laws(), parse(pattern)).portions(parse(subject), budget)
}

// Returns the subject with each portion in turn replaced by `_`.
fn holes(pattern: Str, subject: Str) -> Text {
  search(pattern, subject).map(portion => "{portion.replace(:atom("_"))}").join(" ")
}

test "a subterm is found from the outside in, and then from left to right" {
  expect holes("f(?x)", "g(f(f(p)), f(q))") == "g(_, f(q)) g(f(_), f(q)) g(f(f(p)), _)"
  expect holes("p", "f(q)") == ""
}

test "a group is replaced, and the other arguments keep their order" {
  expect holes("ac(?x, f(?x))", "ac(z, f(p), ac(y, p), x)") == "ac(z, _, y, x)"
  expect holes("a(p, q)", "a(p, q, r, q, p, q)") == "a(_, r, q, p, q) a(p, q, r, q, _)"
  expect holes("ac(p, q)", "f(ac(q, p))") == "f(_)"
}

test "only an associative operator's arguments can be grouped" {
  expect holes("c(p, q)", "c(p, q, r)") == ""
  expect holes("f(p, q)", "f(p, q, r)") == ""
}

test "equal arguments of a commutative operator count once" {
  expect holes("ac(p, q)", "ac(p, r, p, q, q)") == "ac(_, r, p, q)"
  expect holes("p", "c(f(p), f(p))") == "c(f(_), f(p))"
  expect holes("p", "f(p, p)") == "f(_, p) f(p, _)"
}

test "a lone variable takes all that it can first" {
  expect holes("ac(p, ?r*)", "ac(q, p)") == "_ ac(q, _)"
  expect holes("a(?r*, p, ?s*)", "a(q, p, r)") == "_ a(_, r) a(q, _) a(q, _, r)"
}

test "an operator's groups come as they're found, and not by size or position" {
  expect holes("a(p, ?r*, q)", "a(p, q, q)") == "a(_, q) _"
  expect holes("ac(?x, f(?x))", "ac(q, f(q), p, f(p))") == "ac(q, f(q), _) ac(_, p, f(p))"
}

test "a group is never empty" {
  expect holes("ac(?r*)", "ac(p)") == "_"
  expect holes("a()", "f(a(p), a())") == "f(a(p), _)"
}

test "a portion says what it matched, and its replacement is flattened" {
  portion = try search("ac(?x, f(?x))", "ac(z, f(p), y, p)").first()
  expect portion.term() == parse("ac(f(p), p)") and portion.bindings.term("x") == parse("p")
  expect portion.replace(parse("ac(r, q)")) == parse("ac(z, r, q, y)")
}

test "a pattern's own variables may have any name" {
  portion = try search("a(?before, q)", "a(p, q, r)").first()
  expect "{portion.bindings}" == `{before = p}`
}

test "running out of budget isn't the same as having no portion" {
  expect search("r", "f(p, q)").first() is none
  expect search("r", "f(p, q)", each(0, 1, 2)).first() fails OutOfBudget {}
}
