// The rule that unwraps an associative operator with one argument.

import anyorder { Term, parse }
import ./rewriting { rewriter }

fn atoms(count: Size) -> Text { List.filled_by(count, i => "a{i}").join(", ") }

// Returns the number of steps, and the finished term.
fn rewritten(rules: Str, term: Str) -> (Int, Text) {
  var rewriting = rewriter(rules).steps(parse(term)), count = 0
  while rewriting.next() is not none { count += 1 }
  (count, "{rewriting.term()}")
}

test "a long sum or sequence is left as it is" {
  set_time_limit(120s)
  (operator, count) = each(("plus", 17), ("plus", 10_000), ("dot", 300), ("dot", 10_000))
  term = "{operator}({atoms(count)})"
  expect rewritten("{operator}(?x) -> ?x", term) == (0, term)
}

test rewritten {
  "plus(?x) -> ?x", "plus(c, f(plus(a)), b)"   => (1, "plus(c, f(a), b)")
  "plus(?x) -> ?x", "f(plus(), plus(plus(a)))" => (1, "f(plus(), a)")
}

test "a sum of one that another rule leaves is unwrapped beside a long sum" {
  set_time_limit(120s)
  sum = "plus({atoms(100)})"
  expect rewritten("plus(0, ?r*) -> plus(?r*); plus(?x) -> ?x", "f(plus(0, y), {sum})")
    == (2, "f(y, {sum})")
}
