import anyorder { Laws, OutOfBudget, RewriteRule, Rewriter, Term, default_budget, parse }

pub fn laws() -> Laws {
  Laws(associative: ["plus", "times", "dot"], commutative: ["plus", "times"])
}

// Reads rules such as "f(?x) -> ?x; a -> b".
pub fn rules(text: Str) -> List<RewriteRule> {
  text.split(';').filter(rule => not rule.is_blank()).map(rule => {
    (pattern, replacement) = rule.cut_text("->")
    RewriteRule.replace(parse(pattern), parse(replacement else panic("a rule has an arrow")))
  })
}

pub fn rewriter(text: Str) -> Rewriter { Rewriter(laws(), rules(text)) }

// Returns each step's rule and the term after it.
fn steps(text: Str, term: Str) -> Text {
  var rewriting = rewriter(text).steps(parse(term), 10_000), lines = List<Text>()
  while rewriting.next() is some(step) { lines.push("{step.rule}: {rewriting.term()}") }
  expect rewriter(text).rewrite(parse(term)) == rewriting.term()
  lines.join("; ")
}

test "arguments come before their operator, and then the earliest rule is taken" {
  expect steps("f(g(?x)) -> outer; g(?x) -> inner; g(a) -> late", "f(g(a))") == "1: f(inner)"
  expect steps("a -> x; b -> y", "f(b, a)") == "1: f(y, a); 0: f(y, x)"
  expect steps("plus(a, b) -> x; c -> y", "plus(a, b, c)") == "1: plus(a, b, y); 0: plus(x, y)"
}

test "a replacement is flattened, and is rewritten in its turn" {
  expect steps("h(?x) -> dot(?x, c); dot(a, b) -> p; dot(b, c) -> q", "dot(a, h(b))")
    == "0: dot(a, b, c); 1: dot(p, c)"
  expect steps("a -> plus(); b -> f(a)", "plus(a, b)")
    == "0: plus(b); 1: plus(f(a)); 0: plus(f(plus()))"
}

test "an empty list only flattens the term" {
  var rewriting = rewriter("").steps(parse("plus(b, plus(a, c))"))
  expect rewriting.term() == parse("plus(b, a, c)")
  expect rewriting.next() is none
  expect rewriting.term() == parse("plus(b, a, c)")
}

test "a portion is passed over if replacing it would leave the whole term equal" {
  expect steps("plus(?x, ?y) -> plus(?y, ?x)", each("plus(b, a)", "plus(c, b, a)")) == ""
  expect rewriter("plus(?x, ?y) -> plus(?y, ?x)").rewrite(parse("plus(b, a)"))
    == parse("plus(b, a)")
  expect steps("plus(a) -> a", "plus(b, a)") == ""
  expect steps("plus(a) -> a", "plus(a)") == "0: a"
  expect steps("f(?r*, ?x, ?s*) -> f(?r*, a, ?s*)", "f(a, b)") == "0: f(a, a)"
}

test "a subterm that was left alone under one operator is tried again under another" {
  var rewriting = rewriter("a -> plus(a); plus(?x, b) -> f(?x)").steps(parse("plus(a, b)"))
  expect rewriting.next()?.rule == 1 and rewriting.next()?.rule == 0
  expect rewriting.finish() == parse("f(plus(a))")
}

test "a step says what it matched, and what replaced it" {
  term = parse("plus(f(b), c, b)")
  step = try rewriter("z -> y; plus(?x, f(?x)) -> plus(?x, plus(d))").steps(term).first()
  expect step.rule == 1 and "{step.bindings}" == `{x = b}`
  expect step.portion == parse("plus(f(b), b)") and step.replacement == parse("plus(b, plus(d))")
}

test "a list is refused if one of its rules would be" {
  expect rewriter("a -> b; f(?x) -> ?y") fails :unbound("y")
  expect rewriter("?x* -> a") fails :run_at_top("x")
}

test "rules that undo each other run out of budget" {
  set_time_limit(120s)
  expect rewriter("a -> b; b -> a").rewrite(parse("a")) fails OutOfBudget {}
}

test "a replacement that the budget can't pay for is never made" {
  copies = List.filled(1000, "?x").join(", ")
  var rewriting = rewriter("f(?x) -> f(g({copies}))").steps(parse("f(a)"), 100_000)
  expect rewriting.next() is not none
  expect rewriting.next() fails OutOfBudget {}
  expect rewriting.term() == :apply("f", [:apply("g", List.filled(1000, Term.atom("a")))])
}

test "running out of budget isn't the same as having finished" {
  var rewriting = rewriter(each("", "b -> c")).steps(parse("f(a)"), 0)
  expect rewriting.finish() fails OutOfBudget {}

  rewriting.set_budget(default_budget)
  expect rewriting.finish() == parse("f(a)")

  rewriting.set_budget(0)
  expect rewriting.next() is none
}
