// The rule that unwraps an associative operator with one argument.

import anyorder { Rewriter, Term, parse }
import random { Rng }
import ./helpers { many, node_count, rewriter, rewritten }
import ./model { flat, test_laws }
import ./samples { one_of, random_term, rearranged, with_numbers }

test "a long sum or sequence is left as it is" {
  set_time_limit(120s)
  (operator, count) = each(("plus", 17), ("plus", 10_000), ("dot", 300), ("dot", 10_000))
  term = "{operator}({many("a#", count)})"
  expect rewritten(rewriter("{operator}(?x) -> ?x"), term) == ([], term)
}

test "only an operator with one argument is unwrapped" {
  unwrap = rewriter("plus(?x) -> ?x")
  expect rewritten(unwrap, "plus(c, f(plus(a)), b)") == ([0], "plus(c, f(a), b)")
  expect rewritten(unwrap, "f(plus(), plus(plus(a)))") == ([0], "f(plus(), a)")
}

test "a later rule still gets its turn where there's nothing to unwrap" {
  by_rules = rewriter("dot(?x) -> ?x; dot(?y) -> ?y; dot(a, b) -> c")
  expect rewritten(by_rules, "dot(a, b)") == ([2], "c")
}

test "a rule that only looks like unwrapping is tried on a longer sum" {
  expect rewritten(rewriter("plus(?x, ?x) -> ?x"), "plus(a, a, b)") == ([0], "plus(a, b)")
  expect rewritten(rewriter("plus(f(?x)) -> ?x"), "plus(f(a), b)") == ([0], "plus(a, b)")
  expect rewritten(rewriter("plus(?n?number) -> n"), "plus(1, b)") == ([0], "plus(n, b)")
}

test "a sum of one that another rule leaves is unwrapped beside a long sum" {
  set_time_limit(120s)
  sum = "plus({many("a#", 100)})"
  by_rules = rewriter("plus(0, ?r*) -> plus(?r*); plus(?x) -> ?x")
  expect rewritten(by_rules, "f(plus(0, y), {sum})") == ([0, 1], "f(y, {sum})")
}

const ample_budget = 100_000

fn cost(by_rules: Rewriter, term: Term) -> Int {
  var rewriting = by_rules.steps(term, ample_budget)
  expect rewriting.next() is none
  ample_budget - rewriting.budget_left()
}

fn subterms(term: Term) -> List<Term> {
  :apply(_, arguments) = term else return [term]
  [term] + arguments.flat_map(subterms)
}

// Returns a flat term in which the operator has many arguments, and never has just one.
fn random_long_term(edit rng: Rng, operator: Str) -> Term {
  count = 2 + rng.below(200)
  arguments = List
    .filled_by(count, i => if rng.below(2) == 0 {
      Term.atom("{i}")
    } else {
      random_term(edit rng, 2)
    })
    .filter(
      each => not subterms(flat(each)).any(term => term is :apply(name, [_]) and name == operator)
    )
  flat(:apply(one_of(edit rng, ["f", "a", "ac"]), [
    :apply(operator, arguments + [:atom("p"), :atom("q")]),
  ]))
}

test "where it has nothing to unwrap it costs a pass at most, however it's written" (seed: u64) {
  set_time_limit(120s)
  var rng = random.new(seed)
  operator = one_of(edit rng, ["a", "a2", "ac", "ac2"])
  var pattern = rearranged(edit rng, parse("{operator}(?x)"))
  if rng.below(4) == 0 { pattern = with_numbers(pattern) }

  term = random_long_term(edit rng, operator)
  limit = cost(Rewriter(test_laws(), []), term) + node_count(term)
  expect cost(Rewriter(test_laws(), [:replace(pattern, parse("?x"))]), term) <= limit
}
