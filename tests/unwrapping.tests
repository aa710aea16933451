// The rule that unwraps an associative operator with one argument.

import anyorder { Rewriter, Term, parse }
import random { Rng }
import ./model { flat, test_laws }
import ./rewriting { rewriter }
import ./samples { one_of, random_term, rearranged, with_numbers }

fn atoms(count: Size) -> Text { List.filled_by(count, i => "a{i}").join(", ") }

// Returns the number of steps, and the finished term.
fn rewritten(rules: Str, term: Str) -> (Int, Text) {
  var rewriting = rewriter(rules).steps(parse(term)), count = 0
  while rewriting.next() is not none { count += 1 }
  (count, "{rewriting.term()}")
}

test "a long sum or sequence is left as it is" {
  set_time_limit(120s)
  (operator, count) = each(("plus", 17), ("plus", 10_000), ("dot", 300), ("dot", 10_000))
  term = "{operator}({atoms(count)})"
  expect rewritten("{operator}(?x) -> ?x", term) == (0, term)
}

test rewritten {
  "plus(?x) -> ?x", "plus(c, f(plus(a)), b)"                  => (1, "plus(c, f(a), b)")
  "plus(?x) -> ?x", "f(plus(), plus(plus(a)))"                => (1, "f(plus(), a)")
  // A later rule still gets its turn where there's nothing to unwrap.
  "dot(?x) -> ?x; dot(?y) -> ?y; dot(a, b) -> c", "dot(a, b)" => (1, "c")
  // These only look like it.
  "plus(?x, ?x) -> ?x", "plus(a, a, b)"                       => (1, "plus(a, b)")
  "plus(f(?x)) -> ?x", "plus(f(a), b)"                        => (1, "plus(a, b)")
  "plus(?n?number) -> n", "plus(1, b)"                        => (1, "plus(n, b)")
}

test "a sum of one that another rule leaves is unwrapped beside a long sum" {
  set_time_limit(120s)
  sum = "plus({atoms(100)})"
  expect rewritten("plus(0, ?r*) -> plus(?r*); plus(?x) -> ?x", "f(plus(0, y), {sum})")
    == (2, "f(y, {sum})")
}

const ample_budget = 100_000

fn cost(by_rules: Rewriter, term: Term) -> Int {
  var rewriting = by_rules.steps(term, ample_budget)
  expect rewriting.next() is none
  ample_budget - rewriting.budget_left()
}

fn subterms(term: Term) -> List<Term> {
  :apply(_, arguments) = term else return [term]
  [term] + arguments.flat_map(subterms)
}

// Returns a flat term in which the operator has many arguments, and never has just one.
fn random_long_term(edit rng: Rng, operator: Str) -> Term {
  count = 2 + rng.below(200)
  arguments = List
    .filled_by(count, i => if rng.below(2) == 0 {
      Term.atom("{i}")
    } else {
      random_term(edit rng, 2)
    })
    .filter(
      each => not subterms(flat(each)).any(term => term is :apply(name, [_]) and name == operator)
    )
  flat(:apply(one_of(edit rng, ["f", "a", "ac"]), [
    :apply(operator, arguments + [:atom("p"), :atom("q")]),
  ]))
}

test "where it has nothing to unwrap it costs a pass at most, however it's written" (seed: u64) {
  set_time_limit(120s)
  var rng = random.new(seed)
  operator = one_of(edit rng, ["a", "a2", "ac", "ac2"])
  var pattern = rearranged(edit rng, parse("{operator}(?x)"))
  if rng.below(4) == 0 { pattern = with_numbers(pattern) }

  term = random_long_term(edit rng, operator)
  limit = cost(Rewriter(test_laws(), []), term) + subterms(term).size
  expect cost(Rewriter(test_laws(), [:replace(pattern, parse("?x"))]), term) <= limit
}
