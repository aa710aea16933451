// What rewriting does to a term, by examples.

import anyorder { Bindings, OutOfBudget, Rewriter, Term, default_budget, parse }
import ./helpers { add, adder, algebra, algebra_laws, rewriter, rewritten }

// Returns each step's rule and the term after it.
fn steps(text: Str, term: Str) -> Text {
  var rewriting = rewriter(text).steps(parse(term), 10_000), lines = List<Text>()
  while rewriting.next() is some(step) { lines.push("{step.rule}: {rewriting.term()}") }
  expect rewriter(text).rewrite(parse(term)) == rewriting.term()
  lines.join("; ")
}

test "arguments come before their operator, and then the earliest rule is taken" {
  expect steps("f(g(?x)) -> outer; g(?x) -> inner; g(a) -> late", "f(g(a))") == "1: f(inner)"
  expect steps("a -> x; b -> y", "f(b, a)") == "1: f(y, a); 0: f(y, x)"
  expect steps("plus(a, b) -> x; c -> y", "plus(a, b, c)") == "1: plus(a, b, y); 0: plus(x, y)"
}

test "a replacement is flattened, and is rewritten in its turn" {
  expect steps("h(?x) -> dot(?x, c); dot(a, b) -> p; dot(b, c) -> q", "dot(a, h(b))")
    == "0: dot(a, b, c); 1: dot(p, c)"
  expect steps("a -> plus(); b -> f(a)", "plus(a, b)")
    == "0: plus(b); 1: plus(f(a)); 0: plus(f(plus()))"
}

test "the arguments that a run carries into a replacement are sorted" {
  expect steps("plus(0, ?r*) -> plus(?r*)", "plus(z, 0, b, a)") == "0: plus(a, b, z)"
}

test "an empty list only flattens the term" {
  var rewriting = rewriter("").steps(parse("plus(b, plus(a, c))"))
  expect rewriting.term() == parse("plus(b, a, c)")
  expect rewriting.next() is none
  expect rewriting.term() == parse("plus(b, a, c)")
}

test "a portion is passed over if replacing it would leave the whole term equal" {
  expect steps("plus(?x, ?y) -> plus(?y, ?x)", each("plus(b, a)", "plus(c, b, a)")) == ""
  expect rewriter("plus(?x, ?y) -> plus(?y, ?x)").rewrite(parse("plus(b, a)"))
    == parse("plus(b, a)")
  expect steps("plus(a) -> a", "plus(b, a)") == ""
  expect steps("plus(a) -> a", "plus(a)") == "0: a"
  expect steps("f(?r*, ?x, ?s*) -> f(?r*, a, ?s*)", "f(a, b)") == "0: f(a, a)"
}

test "a subterm that was left alone under one operator is tried again under another" {
  var rewriting = rewriter("a -> plus(a); plus(?x, b) -> f(?x)").steps(parse("plus(a, b)"))
  expect rewriting.next()?.rule == 1 and rewriting.next()?.rule == 0
  expect rewriting.finish() == parse("f(plus(a))")
}

test "only an operator with one argument is unwrapped" {
  unwrap = rewriter("plus(?x) -> ?x")
  expect rewritten(unwrap, "plus(c, f(plus(a)), b)") == ([0], "plus(c, f(a), b)")
  expect rewritten(unwrap, "f(plus(), plus(plus(a)))") == ([0], "f(plus(), a)")
}

test "what's unwrapped is flattened into the operator around it" {
  var rewriting = rewriter("plus(?x) -> ?x").steps(parse("times(a, plus(times(b, c)))"))
  step = try rewriting.next()
  expect step.portion == parse("plus(times(b, c))") and step.replacement == parse("times(b, c)")
  expect rewriting.next() is none
  expect rewriting.term() == parse("times(a, b, c)")
}

test "a later rule still gets its turn where there's nothing to unwrap" {
  by_rules = rewriter("dot(?x) -> ?x; dot(?y) -> ?y; dot(a, b) -> c")
  expect rewritten(by_rules, "dot(a, b)") == ([2], "c")
}

test "a rule that only looks like unwrapping is tried on a longer sum" {
  expect rewritten(rewriter("plus(?x, ?x) -> ?x"), "plus(a, a, b)") == ([0], "plus(a, b)")
  expect rewritten(rewriter("plus(f(?x)) -> ?x"), "plus(f(a), b)") == ([0], "plus(a, b)")
  expect rewritten(rewriter("plus(?n?number) -> n"), "plus(1, b)") == ([0], "plus(n, b)")
}

test "a step says what it matched, and what replaced it" {
  term = parse("plus(f(b), c, b)")
  step = try rewriter("z -> y; plus(?x, f(?x)) -> plus(?x, plus(d))").steps(term).first()
  expect step.rule == 1 and "{step.bindings}" == `{x = b}`
  expect step.portion == parse("plus(f(b), b)") and step.replacement == parse("plus(b, plus(d))")
}

test "a list is refused if one of its rules would be" {
  expect rewriter("a -> b; f(?x) -> ?y") fails :unbound("y")
  expect rewriter("?x* -> a") fails :run_at_top("x")
}

test "rules that undo each other run out of budget" {
  set_time_limit(120s)
  expect rewriter("a -> b; b -> a").rewrite(parse("a")) fails OutOfBudget {}
}

test "a replacement that the budget can't pay for is never made" {
  copies = List.filled(1000, "?x").join(", ")
  var rewriting = rewriter("f(?x) -> f(g({copies}))").steps(parse("f(a)"), 100_000)
  expect rewriting.next() is not none
  expect rewriting.next() fails OutOfBudget {}
  expect rewriting.term() == :apply("f", [:apply("g", List.filled(1000, Term.atom("a")))])
}

test "running out of budget isn't the same as having finished" {
  var rewriting = rewriter(each("", "b -> c")).steps(parse("f(a)"), 0)
  expect rewriting.finish() fails OutOfBudget {}

  rewriting.set_budget(default_budget)
  expect rewriting.finish() == parse("f(a)")

  rewriting.set_budget(0)
  expect rewriting.next() is none
}

const algebra_terms: List<Text> = [
  "f(plus(2, times(1, plus(y, 3)), neg(y)), plus(neg(b), b))",
  "f(plus(2, 3, y, neg(y)), plus(neg(b), b))",
  "f(plus(2, 3, 0), plus(neg(b), b))",
  "f(plus(2, 3), plus(neg(b), b))",
  "f(5, plus(neg(b), b))",
  "f(5, 0)",
]

test "some algebra takes the same steps, however little budget it's given at a time" {
  allowance = each(1, default_budget)
  var rewriting = algebra().steps(parse(algebra_terms[0]), allowance), taken = List<Size>()
  loop {
    expect "{rewriting.term()}" == algebra_terms[taken.size]
    step = rewriting.next() catch OutOfBudget(_) {
      rewriting.set_budget(allowance)
      continue
    }

    taken.push((step else break).rule)
  }

  expect taken == [2, 0, 1, 3, 0]
  expect algebra().rewrite(parse(algebra_terms[0])) == parse("f(5, 0)")
}

fn make_ten(bindings: Bindings) -> Term? {
  if add(bindings) == Term.atom("10") { :atom("10") } else { none }
}

test "a portion is passed over if my function declines it" {
  tens = Rewriter(algebra_laws(), [:compute(parse("plus(?a?number, ?b?number)"), make_ten)])
  var rewriting = tens.steps(parse("plus(1, 4, x, 6)"))
  expect rewriting.next()?.portion == parse("plus(4, 6)")
  expect rewriting.next() is none
  expect rewriting.term() == parse("plus(1, 10, x)")
}

test "a step takes the first of equal numbers, and leaves the declined ones where they were" {
  var rewriting = adder("plus").steps(parse("plus(3, 0.5, x, 3, 3)"))
  expect rewriting.next() is not none
  expect rewriting.term() == parse("plus(6, 0.5, x, 3)")

  second = try rewriting.next()
  expect "{second.bindings}" == `{a = 3, b = 6}` and second.portion == parse("plus(6, 3)")
  expect rewriting.next() is none
  expect rewriting.term() == parse("plus(9, 0.5, x)")
}

test "where order matters, only numbers that are neighbors are added" {
  expect rewritten(adder("dot"), "dot(1, 0.5, 2, 3, x, 4)") == ([0], "dot(1, 0.5, 5, x, 4)")
}

fn constant(_bindings: Bindings, term: Term) -> Term? { term }

test "what my function returns is used as it is, and is paid for first" {
  large = Term.apply("g", List.filled(1000, Term.variable("x", :single)))
  var rewriting = Rewriter(algebra_laws(), [:compute(parse("f(?x)"), constant(_, large))])
    .steps(parse("f(a)"), 600)
  expect rewriting.next() fails OutOfBudget {}
  expect rewriting.term() == parse("f(a)")

  rewriting.set_budget(600)
  expect rewriting.next()?.replacement == large
}

test "a function's pattern is refused like any other" {
  expect Rewriter(algebra_laws(), [:compute(parse("f(?n?number, ?n)"), add)]) fails :wrong_kind("n")
}
