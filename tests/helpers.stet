// What several test files share. It isn't a .tests file, so the scripts in test/ can use it too.

import anyorder {
  Bindings, Laws, Matches, Pattern, Portions, RewriteRule, Rewriter, Rule, Term, parse,
}

// Returns many arguments, such as "g(p0), g(p1), …" for "g(p#)".
pub fn many(shape: Str, count: Size, separator: Str = ", ", first: Int = 0) -> Text {
  List.filled_by(count, i => shape.replace("#", "{first + i}")).join(separator)
}

// Like `many`, for atoms that needn't be parsed.
pub fn atoms(shape: Str, count: Size, first: Int = 0) -> List<Term> {
  List.filled_by(count, i => Term.atom(shape.replace("#", "{first + i}")))
}

// Returns a deep term, such as "f(x0, f(x1, a))" for "f(x#, ", 2 and "a".
pub fn nested(opening: Str, depth: Size, inside: Str) -> Text {
  many(opening, depth, "") + inside + ")".repeat(depth * opening.count("("))
}

pub fn node_count(term: Term) -> Int {
  if term is :apply(_, arguments) { 1 + arguments.sum(node_count) } else { 1 }
}

// These are for examples that read as algebra. Random problems use the model's `test_laws`.
pub fn algebra_laws() -> Laws {
  Laws(associative: ["plus", "times", "dot"], commutative: ["plus", "times"])
}

pub fn algebra_pattern(text: Str) -> Pattern { Pattern(algebra_laws(), parse(text)) }

pub fn algebra_rule(pattern: Str, replacement: Str) -> Rule {
  Rule(algebra_laws(), parse(pattern), parse(replacement))
}

pub data MissingArrow {}

// Reads rules such as "f(?x) -> ?x; a -> b".
pub fn rules(text: Str) -> List<RewriteRule> {
  text.split(';').filter(rule => not rule.is_blank()).map(rule => {
    (pattern, replacement) = rule.cut_text("->")
    RewriteRule.replace(parse(pattern), parse(replacement else fail MissingArrow {}))
  })
}

pub fn rewriter(text: Str) -> Rewriter { Rewriter(algebra_laws(), rules(text)) }

// This is README.md's function, which declines decimals.
pub fn add(bindings: Bindings) -> Term? {
  a = try "{try bindings.term("a")}".to_int()
  b = try "{try bindings.term("b")}".to_int()
  :atom("{try a.checked_add(b)}")
}

// Rewrites by README.md's rule for adding numbers, under this operator.
pub fn adder(operator: Str) -> Rewriter {
  Rewriter(algebra_laws(), [:compute(parse("{operator}(?a?number, ?b?number)"), add)])
}

pub fn decline(_bindings: Bindings) -> Term? { none }

pub fn algebra_rules() -> List<RewriteRule> {
  rules("plus(?x, neg(?x)) -> 0; plus(0, ?x) -> ?x; times(1, ?x) -> ?x")
    + [RewriteRule.compute(parse("plus(?a?number, ?b?number)"), add)]
}

pub fn algebra() -> Rewriter { Rewriter(algebra_laws(), algebra_rules()) }

// Returns the rule of each step, and the finished term.
pub fn rewritten(by_rules: Rewriter, term: Str) -> (List<Size>, Text) {
  var rewriting = by_rules.steps(parse(term)), taken = List<Size>()
  while rewriting.next() is some(step) { taken.push(step.rule) }
  (taken, "{rewriting.term()}")
}

// Returns the steps of its budget that a search takes to find everything.
pub fn cost_of_matches(take search: Matches) -> Int {
  budget = search.budget_left()
  while search.next() is not none {}
  budget - search.budget_left()
}

pub fn cost_of_portions(take search: Portions) -> Int {
  budget = search.budget_left()
  while search.next() is not none {}
  budget - search.budget_left()
}
