// Simplifies some algebra, with rules that apply however a sum or a product is arranged.

import anyorder { Laws, Matches, OutOfBudget, Pattern, Rule, Term, parse }

const rule_texts: List<(Text, Text)> = [
  ("plus(?x, neg(?x))", "0"),
  ("plus(0, ?x)", "?x"),
  ("times(1, ?x)", "?x"),
  ("plus(square(sin(?x)), square(cos(?x)))", "1"),
  ("plus(times(?x, ?y), times(?x, ?z))", "times(?x, plus(?y, ?z))"),
]

// Each rule makes the term smaller, so this ends.
fn simplify(rules: [Rule], take start: Term) {
  var term = start
  Console.print("  {term}")
  while rewrite_once(rules, term) is some(simpler) {
    Console.print("= {simpler}")
    term = simpler
  }
}

fn rewrite_once(rules: [Rule], term: Term) -> Term? {
  for rule in rules {
    if rule.apply(term) is some(rewritten) { return rewritten }
  }

  none
}

fn main() {
  laws = Laws(associative: ["plus", "times"], commutative: ["plus", "times"])

  Console.print("The ways to split a + b + a in two:")
  halves = Pattern(laws, parse("plus(?x, ?y)"))
  for bindings in halves.matches(parse("plus(a, b, a)")) { Console.print("  {bindings}") }

  Console.print("\nA simplification:")
  rules = rule_texts.map(((left, right)) => Rule(laws, parse(left), parse(right)))
  simplify(
    rules,
    parse("plus(times(r, square(cos(t))), neg(b), plus(times(square(sin(t)), r), b))"),
  )

  Console.print("\nIs a + a + b + c twice something?")
  var search = Pattern(laws, parse("plus(?x, ?x)")).matches(parse("plus(a, a, b, c)"), budget: 1)
  Console.print("  With a budget of 1: {answer(edit search)}")
  search.set_budget(100)
  Console.print("  With 100 more: {answer(edit search)}")
}

fn answer(edit search: Matches) -> Text {
  found = search.next() catch OutOfBudget(_) { return "can't tell yet" }
  if found is some(bindings) { "yes, {bindings}" } else { "no" }
}
