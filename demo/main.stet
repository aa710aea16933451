// Simplifies some algebra, with rules that apply however a sum or a product is arranged.

import anyorder {
  Bindings, Laws, Matches, OutOfBudget, Pattern, RewriteRule, Rewriter, Rewriting, Term, parse,
}

const rule_texts: List<(Text, Text)> = [
  ("plus(?x, neg(?x))", "0"),
  ("plus(0, ?x)", "?x"),
  ("times(1, ?x)", "?x"),
  ("plus(square(sin(?x)), square(cos(?x)))", "1"),
  ("plus(times(?x, ?y), times(?x, ?z))", "times(?x, plus(?y, ?z))"),
]

// Declines unless both are whole numbers, and their sum fits.
fn add(bindings: Bindings) -> Term? {
  a = try "{try bindings.term("a")}".to_int()
  b = try "{try bindings.term("b")}".to_int()
  :atom("{try a.checked_add(b)}")
}

fn algebra(laws: Laws) -> Rewriter {
  var rules = rule_texts.map(((left, right)) => RewriteRule.replace(parse(left), parse(right)))
  rules.push(:compute(parse("plus(?a?number, ?b?number)"), add))
  Rewriter(laws, rules)
}

fn show_steps(rewriter: Rewriter, term: Term) {
  var rewriting = rewriter.steps(term)
  Console.print("  {rewriting.term()}")
  while rewriting.next() is some(step) {
    Console.print(
      "    rule {step.rule}, with {step.bindings}: {step.portion} is {step.replacement}"
    )
    Console.print("= {rewriting.term()}")
  }
}

fn main() {
  laws = Laws(associative: ["plus", "times"], commutative: ["plus", "times"])

  Console.print("The ways to split a + b + a in two:")
  halves = Pattern(laws, parse("plus(?x, ?y)"))
  for bindings in halves.matches(parse("plus(a, b, a)")) { Console.print("  {bindings}") }

  Console.print("\nA simplification:")
  simplifier = algebra(laws)
  show_steps(
    simplifier,
    parse("plus(times(r, square(cos(t))), neg(b), plus(times(square(sin(t)), r), b))"),
  )

  sum = parse("plus(x, {List.filled_by(100, i => "{i + 1}").join(", ")})")
  Console.print("\nx + 1 + 2 + … + 100 is {simplifier.rewrite(sum)}")

  Console.print("\nA sum, a little at a time:")
  var rewriting = simplifier.steps(parse("plus(1, 2, y, 3, 4)"), budget: 60)
  Console.print("  With a budget of 60: {progress(edit rewriting)}")
  rewriting.set_budget(1000)
  Console.print("  With 1000 more: {progress(edit rewriting)}")

  Console.print("\nIs a + a + b + c twice something?")
  var search = Pattern(laws, parse("plus(?x, ?x)")).matches(parse("plus(a, a, b, c)"), budget: 1)
  Console.print("  With a budget of 1: {answer(edit search)}")
  search.set_budget(100)
  Console.print("  With 100 more: {answer(edit search)}")
}

fn progress(edit rewriting: Rewriting) -> Text {
  term = rewriting.finish() catch OutOfBudget(_) { return "{rewriting.term()} so far" }
  "finished at {term}"
}

fn answer(edit search: Matches) -> Text {
  found = search.next() catch OutOfBudget(_) { return "can't tell yet" }
  if found is some(bindings) { "yes, {bindings}" } else { "no" }
}
