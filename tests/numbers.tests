// Variables for numbers, in matches, portions and single rules.

import anyorder { Bindings, ParseError, Pattern, Term, parse }
import random
import ./helpers { algebra_pattern, algebra_rule, many }
import ./model { describe, is_number, model_matches, test_laws }
import ./samples { random_portion_problem, random_problem, with_numbers }

// Returns the value of `?n` in each match.
fn values(text: Str, subject: Str) -> Text {
  algebra_pattern(text).matches(parse(subject)).filter_map(each => "{try each.term("n")}").join(" ")
}

test values {
  "plus(?n?number, ?r*)", "plus(2, x, -1.5, 2, 1e3, f(4), 007, .5, 3., -)" => "-1.5 007 2"
  "dot(?n?number, ?y, ?n?number)", "dot(1, a, 1)"       => "1"
  "dot(?n?number, ?y, ?n?number)", "dot(1, 2, a, 1, 2)" => ""
  "dot(?n?number, ?y, ?n?number)", "dot(1, a, 1.0)"     => ""
  "dot(?r*, ?n?number, ?s*)", "dot(2, a, 1)"            => "2 1"
  "?n?number", "12"                                     => "12"
  "?n?number", "12()"                                   => ""
  "?n?number", "?12"                                    => ""
  "?n?number", "+1"                                     => ""
  "?n?number", "٣"                                      => ""
}

test "a number is digits, with at most a sign and a fraction" {
  var name = ""
  for _ in 0..5 { name.add(each("", "0", "-", ".", "e")) }
  found = algebra_pattern("?n?number").matches(:atom(name)).first()
  expect (found is not none) == is_number(:atom(name))
}

test "a variable for numbers never tries groups" {
  names = many("x#", 10_000)
  (text, subject) = each(
    ("plus(?a?number, ?b?number)", "plus(7, {names})"),
    ("plus(?x, ?y, ?a?number, ?b?number)", "plus(7, {names})"),
    ("dot(?x, ?a?number, ?b?number, ?y)", "dot(7, {names})"),
  )

  expect algebra_pattern(text).portions(parse(subject), 1_000_000).first() is none
}

test "pairs of numbers come in sorted order, and the first of equal arguments is replaced" {
  found = algebra_pattern("plus(?a?number, ?b?number)").portions(parse("plus(2, x, 2, 10)"))
  expect found.map(each => "{each.bindings} {each.replace(:atom("_"))}") == [
    `{a = 10, b = 2} plus(_, x, 2)`,
    `{a = 2, b = 10} plus(_, x, 2)`,
    `{a = 2, b = 2} plus(_, x, 10)`,
  ]
}

test "it prints as it's written, and no other word may follow the second question mark" {
  expect "{parse("f(?n?number)")}" == "f(?n?number)"
  text = each("f(?n?atom)", "f(?n*?number)", "f(?n?number*)", "?n?numbers", "?n?", "?n? number")
  expect parse(text) fails ParseError { .. }
}

test "it's a kind of its own, which a replacement may write as a plain variable" {
  expect algebra_pattern("pair(?n?number, ?n)") fails :wrong_kind("n")
  expect algebra_rule("f(?n)", "g(?n?number)") fails :wrong_kind("n")
  expect algebra_rule("f(?n?number)", each("g(?n*)", "g(?n, ?n?number)")) fails :wrong_kind("n")

  subject = parse("pair(f(x), f(3))")
  expect algebra_rule("f(?n?number)", each("g(?n)", "g(?n?number)")).apply(subject)
    == parse("pair(f(x), g(3))")
  expect algebra_rule("f(?n?number)", "?n?number").apply(subject) == parse("pair(f(x), 3)")
}

test "only a number can be put in its place" {
  var bindings = Bindings {}
  bindings.values["n"] = each(:term(parse("x")), :term(parse("1()")), :run([parse("1")]))
  expect bindings.substitute(parse("f(?n?number)")) fails :wrong_kind("n")
}

fn plain(term: Term) -> Term {
  match term {
    :variable(name, :number) => :variable(name, :single)
    :apply(operator, arguments) => :apply(operator, arguments.map(plain))
    else => term
  }
}

fn has_numbers(bindings: Bindings) -> Bool {
  ["x", "y"].all(name => bindings.term(name) is not some(value) or is_number(value))
}

test "its matches are the model's, and those of a plain variable whose value is a number" (
  seed: u64,
) {
  set_time_limit(120s)
  var rng = random.new(seed)
  for _ in 0..20 {
    (left, right) = random_problem(edit rng)
    (term, subject) = (with_numbers(left), with_numbers(right))
    found = Pattern(test_laws(), term).matches(subject).list()
    expected = Pattern(test_laws(), plain(term)).matches(subject).filter(has_numbers)
    expect found.map(each => "{each}").sorted() == expected.map(each => "{each}").sorted()
    expect Set.of(found.map(each => describe(term, each))) == model_matches(term, subject)
  }
}

test "its portions are those of a plain variable whose value is a number" (seed: u64) {
  set_time_limit(120s)
  var rng = random.new(seed)
  for _ in 0..20 {
    (left, right) = random_portion_problem(edit rng)
    (term, subject) = (with_numbers(left), with_numbers(right))
    found = Pattern(test_laws(), term).portions(subject).list()
    expected =
      Pattern(test_laws(), plain(term)).portions(subject).filter(each => has_numbers(each.bindings))
    expect found.map(each => "{each.bindings} {each.replace(:atom("_"))}").sorted()
      == expected.map(each => "{each.bindings} {each.replace(:atom("_"))}").sorted()
  }
}

test "a variable for numbers doesn't go through a sum's other terms again for each number" {
  sum = List.filled_by(3000, i => if i % 100 == 0 { "{i}" } else { "{i}x" }).join(", ")
  triple = algebra_pattern("pair(plus(?a?number, ?b?number, ?r*), plus(?c?number, ?s*))")
  expect triple.matches(parse("pair(plus({sum}), plus(x))"), 20_000).first() is none
}
