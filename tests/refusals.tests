// What a refusal says.

import anyorder { Bindings, Pattern, parse }
import ./rewriting { laws }

fn refusal<E: Shown>(call: fn() fails E) -> Text {
  call() catch problem { return "{problem}" }
  "accepted"
}

test "the words fit a value that's given, as well as a name with two kinds" {
  var given = Bindings {}
  given.values["r"] = :run([])
  (product, subject) = (Pattern(laws(), parse("times(?n?number, ?r+)")), parse("times(x, 2, 3)"))
  expect refusal(() => { _ = product.matches_given(subject, given) })
    == "?r is used as more than one kind of variable, or has a value that doesn't suit it"

  mixed = parse("f(?n, ?n*)")
  expect refusal(() => { _ = Pattern(laws(), mixed) })
    == "?n is used as more than one kind of variable, or has a value that doesn't suit it"
}
