import anyorder { Laws, parse }
import random
import ./helpers { algebra_laws }
import ./model { flat, normal, test_laws }
import ./samples { random_term, rearranged }

fn flattened(text: Str) -> Text { "{test_laws().flatten(parse(text))}" }

test flattened {
  "ac(q, ac(r, ac(p)), ac())" => "ac(q, r, p)"
  "a(a(p, q), f(a(a(r))))"    => "a(p, q, f(a(r)))"
  "c(c(q, p), p)"             => "c(c(q, p), p)"
  "ac(ac2(p, q), ac)"         => "ac(ac2(p, q), ac)"
}

fn are_equal(a: Str, b: Str) -> Bool { test_laws().are_equal(parse(a), parse(b)) }

test are_equal {
  "ac(p, ac(q, r))", "ac(ac(r, p), q)" => true
  "c(c(p, q), r)", "c(r, c(q, p))"     => true
  "c(c(p, q), r)", "c(p, c(q, r))"     => false
  "a(p, q)", "a(q, p)"                 => false
  "ac(p, p, q)", "ac(p, q, q)"         => false
  "ac(p)", "p"                         => false
  "f()", "f"                           => false
  "1", "1.0"                           => false
  "?x", "?x*"                          => false
}

test "arguments are sorted by height, and then by name, byte by byte" {
  sum = parse("ac(f(g(a)), g(a), f(b), f(a, a), f(a), b, B, 9, 10)")
  expect "{test_laws().normalize(sum)}" == "ac(10, 9, B, b, f(a), f(a, a), f(b), g(a), f(g(a)))"
}

test "atoms are sorted before variables, and variables before applications" {
  expect algebra_laws().normalize(parse("plus(?a, z, a(), b)")) == parse("plus(b, z, ?a, a())")
}

test "with no laws, nothing changes" {
  term = parse("ac(q, ac(p))")
  expect Laws().normalize(term) == term
}

test "flattening and equality agree with the model" (seed: u64) {
  var rng = random.new(seed)
  laws = test_laws()
  term = random_term(edit rng, 4)
  expect laws.flatten(term) == flat(term)
  expect normal(laws.normalize(term)) == normal(term)
  expect laws.normalize(rearranged(edit rng, term)) == laws.normalize(term)

  other = random_term(edit rng, 2)
  expect laws.are_equal(term, other) == (normal(term) == normal(other))
}

test "a long sum that's nested in pairs is flattened" {
  sum = parse("ac(".repeat(20_000) + "p" + ", q)".repeat(20_000))
  expect test_laws().normalize(sum) is :apply("ac", arguments) and arguments.size == 20_001
}
