// What a refusal says.

import anyorder { Bindings, Kind, Pattern, Rewriter, Rule, Term, Value, parse }
import ./helpers { algebra_laws }

fn refusal<E: Shown>(call: fn() fails E) -> Text {
  call() catch problem { return "{problem}" }
  "accepted"
}

test "the words fit a value that's given, as well as a name with two kinds" {
  var given = Bindings {}
  given.values["r"] = :run([])
  (product, subject) =
    (Pattern(algebra_laws(), parse("times(?n?number, ?r+)")), parse("times(x, 2, 3)"))
  expect refusal(() => { _ = product.matches_given(subject, given) })
    == "?r is used as more than one kind of variable, or has a value that doesn't suit it"

  mixed = parse("f(?n, ?n*)")
  expect refusal(() => { _ = Pattern(algebra_laws(), mixed) })
    == "?n is used as more than one kind of variable, or has a value that doesn't suit it"
}

const wrong_kind =
  "?v is used as more than one kind of variable, or has a value that doesn't suit it"

test "each call that refuses a value says that it may not suit" (kind: Kind, value: Value) {
  var given = Bindings {}
  given.values["v"] = value
  term = Term.apply("f", [:variable("v", kind)])
  pattern = Pattern(algebra_laws(), term)

  words = refusal(() => { _ = given.substitute(term) })
  expect words == "accepted" or words == wrong_kind
  expect refusal(() => { _ = pattern.matches_given(term, given) }) == words
  expect refusal(() => { _ = pattern.matches_shared(term, Frozen.of(given)) }) == words
}

test "each call that refuses two kinds for one name says so" {
  (first, second) = (each(Kind.all), each(Kind.all))
  if first == second { return }

  plain = Term.apply("f", [:variable("v", first)])
  mixed = Term.apply("f", [:variable("v", first), :variable("v", second)])
  expect refusal(() => { _ = Pattern(algebra_laws(), mixed) }) == wrong_kind
  expect refusal(() => { _ = Rule(algebra_laws(), plain, mixed) }) == wrong_kind
  expect refusal(() => { _ = Rewriter(algebra_laws(), [:replace(plain, mixed)]) }) == wrong_kind
}
