// What it costs when a rule's function declines.

import anyorder { Bindings, Rewriter, Term, parse }
import ./rewriting { laws }

// This is README.md's function, which declines decimals.
fn add(bindings: Bindings) -> Term? {
  a = try "{try bindings.term("a")}".to_int()
  b = try "{try bindings.term("b")}".to_int()
  :atom("{try a.checked_add(b)}")
}

// Returns many arguments, such as "0.5, 1.5, …" for "#.5".
fn many(shape: Str, count: Size, first: Int = 0) -> Text {
  List.filled_by(count, i => shape.replace("#", "{first + i}")).join(", ")
}

// Returns the number of steps, and the finished term.
fn added_up(sum: Str) -> (Int, Text) {
  adder = Rewriter(laws(), [:compute(parse("plus(?a?number, ?b?number)"), add)])
  var rewriting = adder.steps(parse(sum)), count = 0
  while rewriting.next() is not none { count += 1 }
  (count, "{rewriting.term()}")
}

test "300 decimals are left alone" {
  set_time_limit(120s)
  sum = "plus({many("#.5", 300)})"
  expect added_up(sum) == (0, sum)
}

test "30 decimals among 3,000 names are left alone" {
  set_time_limit(120s)
  sum = "plus({many("#.5", 30)}, {many("x#", 3000)})"
  expect added_up(sum) == (0, sum)
}

test "100 whole numbers are added up beside 30 decimals" {
  set_time_limit(120s)
  decimals = many("#.5", 30)
  expect added_up("plus({decimals}, {many("#", 100, 100)})") == (99, "plus({decimals}, 14950)")
}
