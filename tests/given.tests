// Searches that start from given bindings.

import anyorder { Bindings, Matches, OutOfBudget, Term, default_budget, parse }
import tasks
import ./helpers { algebra_pattern, atoms }

// Reads bindings such as "y = f(a); m = [a, b]".
fn given(text: Str) -> Bindings {
  var bindings = Bindings {}
  for binding in text.split(';') {
    (name, rest) = binding.cut('=')
    value = (rest else continue).trim()
    bindings.values[name.trim()] = if value.starts_with("[") {
      :apply(_, terms) =
        parse("run({value[1..value.size - 1]})") else panic("that's an application")
      :run(terms)
    } else {
      :term(parse(value))
    }
  }

  bindings
}

fn search(text: Str, subject: Str, values: Str, budget: Size = default_budget) -> Matches {
  algebra_pattern(text).matches_given(parse(subject), given(values), budget)
}

fn matches(text: Str, subject: Str, values: Str) -> Text {
  search(text, subject, values).map(bindings => "{bindings}").join(" ")
}

test "a second premise goes on from the first one's match" {
  first = try algebra_pattern("le(?x, ?y)").matches(parse("le(a, b)")).first()
  expect first == given("x = a; y = b")

  second = algebra_pattern("le(?y, ?z)")
  expect second.matches_given(parse("le(b, c)"), first).list() == [given("x = a; y = b; z = c")]
  expect second.matches_given(parse("le(d, c)"), first).first() is none
  expect second.matches_given(parse("le(d, c)"), given("y = d")).list() == [given("y = d; z = c")]
  expect second.matches_given(parse("le(d, c)"), Bindings {}).list() == [given("y = d; z = c")]
  expect second.matches(parse("le(d, c)")).list() == [given("y = d; z = c")]
}

test "a given term matches up to the laws, and comes back as it was given" {
  expect matches("plus(?y, ?z)", "plus(a, b, c, d)", "y = plus(c, a)")
    == `{y = plus(c, a), z = plus(b, d)}`
  expect matches("plus(?y, ?z)", "plus(a, b, c, d)", "y = plus(a, a)") == ""
  expect matches(
    "pair(?y, times(?y, ?z))",
    "pair(plus(a, b), times(c, plus(a, b)))",
    "y = plus(b, a)",
  ) == `{y = plus(b, a), z = c}`
  expect matches("?y", "plus(a, b, c)", "y = plus(c, plus(b, a))") == `{y = plus(c, plus(b, a))}`
}

test "a given run is spliced in, in the order that it was given" {
  expect matches("dot(?p*, ?m+, ?s*)", "dot(a, b, c, a, b)", "m = [a, b]")
    == `{m = [a, b], p = [], s = [c, a, b]} {m = [a, b], p = [a, b, c], s = []}`
  expect matches("dot(?p*, ?m+, ?s*)", "dot(a, b, c, a, b)", "m = [b, a]") == ""
  expect matches("plus(?m*, ?z)", "plus(a, b, c)", "m = [c, a]") == `{m = [c, a], z = b}`
  expect matches("f(?m*, g(?m*), ?z)", "f(g(), a)", "m = []") == `{m = [], z = a}`
}

test "a run that was found under an unordered operator is sorted, and keeps that order" {
  sorted = try algebra_pattern("plus(?m*)").matches(parse("plus(b, a)")).first()
  expect sorted == given("m = [a, b]")
  expect algebra_pattern("dot(?m*)").matches_given(parse("dot(b, a)"), sorted).first() is none

  // So the ordered premise has to be matched first.
  ordered = try algebra_pattern("dot(?m*)").matches(parse("dot(b, a)")).first()
  expect ordered == given("m = [b, a]")
  expect algebra_pattern("plus(?m*)").matches_given(parse("plus(b, a)"), ordered).list()
    == [ordered]
}

test "a given value is flattened into the pattern, as if it were written there" {
  expect matches("pair(?x, plus(?x, b))", "pair(plus(a), plus(a, b))", "x = plus(a)")
    == `{x = plus(a)}`
  expect matches("pair(?x, plus(?x, b))", "pair(plus(a), plus(a, b))", "") == ""
  expect matches("plus(?y, b)", "plus(a, b)", "y = plus(a)") == `{y = plus(a)}`
  expect matches("plus(?x, ?z)", "plus(a, b)", "x = plus()") == `{x = plus(), z = plus(a, b)}`
  expect matches("dot(?m+, ?z)", "dot(a, b, c, d)", "m = [dot(a, b), c]")
    == `{m = [dot(a, b), c], z = d}`
}

test "a variable in a given value is a leaf, as it was in the subject that it came from" {
  first = try algebra_pattern("le(?x, ?y)").matches(parse("le(a, f(?z))")).first()
  second = algebra_pattern("le(?y, ?z)")
  expect second.matches_given(parse("le(f(?z), c)"), first).list()
    == [given("x = a; y = f(?z); z = c")]
  expect second.matches_given(parse(each("le(f(c), c)", "le(f(z), c)")), first).first() is none
}

test matches {
  // Such a leaf only matches itself, whatever the pattern's own variables are called.
  "g(?y)", "g(f(?z))", "y = f(?z)"                          => `{y = f(?z)}`
  "g(?y)", "g(f(a))", "y = f(?z)"                           => ""
  "f(?y, ?z)", "f(?y, a)", "y = ?y"                         => `{y = ?y, z = a}`
  "f(?y, ?z)", "f(?z*, a)", "y = ?z*"                       => `{y = ?z*, z = a}`
  "f(?y, ?z)", "f(?z, a)", "y = ?z*"                        => ""
  "f(?y, ?z)", "f(a)", "y = ?w*"                            => ""
  "f(?y, ?z)", "f(1, a)", "y = ?n?number"                   => ""
  "plus(?r+, ?z)", "plus(?z, a, ?w)", "r = [?z]"            => `{r = [?z], z = plus(a, ?w)}`
  "f(plus(?r+))", "f(plus(?z, g(), a))", "r = [g(), a, ?z]" => `{r = [g(), a, ?z]}`
  // It may be the whole pattern, even if it's written as a run.
  "?y", "?r*", "y = ?r*"                                    => `{y = ?r*}`
  "?y", "?r+", "y = ?r*"                                    => ""
  "?y", "r", "y = ?r"                                       => ""
}

test "names that the pattern doesn't use are kept, whatever their values are" {
  expect matches("f(?x)", "f(a)", "r = []; t = plus(b, plus(a))")
    == `{r = [], t = plus(b, plus(a)), x = a}`
}

test "the same matches come in the same order, a step of the budget at a time" {
  all = search("plus(?y, ?u, ?v)", "plus(a, a, b, c)", "y = a").list()
  expect all.filter_map(each => "{try each.term("u")}").sorted()
    == ["a", "b", "c", "plus(a, b)", "plus(a, c)", "plus(b, c)"]

  var slow = search("plus(?y, ?u, ?v)", "plus(a, a, b, c)", "y = a", 1), found = List<Bindings>()
  loop {
    next = slow.next() catch OutOfBudget(_) {
      slow.set_budget(1)
      continue
    }

    found.push(next else break)
  }

  expect found == all
}

test "a given number is an atom like any other" {
  expect matches("times(?n?number, ?r+)", "times(x, 2, 3)", "n = 2") == `{n = 2, r = [3, x]}`
  expect matches("times(?n?number, ?r+)", "times(x, 2, 3)", "n = 2.0") == ""
}

test "a value that doesn't suit its variable is refused at the start" {
  (text, subject) = ("times(?n?number, ?r+)", "times(x, 2, 3)")
  expect search(text, subject, each("n = x", "n = [2]", "n = times(2)"), 0) fails :wrong_kind("n")
  expect search(text, subject, each("r = x", "r = []"), 0) fails :wrong_kind("r")
  expect search("f(?x, g(?s*))", "a", "x = [a]") fails :wrong_kind("x")
  expect search("f(?x, g(?s*))", "a", "x = a; s = a") fails :wrong_kind("s")
}

test "with every variable given, there's one match or none" {
  expect matches("le(?x, ?y)", "le(a, b)", "x = a; y = b") == `{x = a, y = b}`
  expect matches("le(?x, ?y)", "le(b, a)", "x = a; y = b") == ""
  expect matches("plus(?x, ?r*)", "plus(a, a, a)", "x = a; r = [a, a]") == `{x = a, r = [a, a]}`
  expect search("le(?x, ?y)", each("le(a, b)", "c"), "x = a; y = b", 0).first() fails OutOfBudget {}
}

test "a known part of a long sum isn't searched for among its subsets" {
  var found = algebra_pattern("plus(?y, ?rest+)")
    .matches_given(:apply("plus", atoms("t#", 30)), given("y = plus(t7, t3)"), 10_000)
  bindings = try found.next()
  expect bindings.term("y") == parse("plus(t7, t3)") and bindings.run("rest")?.size == 28
  expect found.next() is none
}

test "half of a sum of 10,000 terms can be given" {
  var half = Bindings {}
  half.values["y"] = :term(:apply("plus", atoms("t#", 5000)))
  found = algebra_pattern("plus(?y, ?rest+)")
    .matches_given(:apply("plus", atoms("t#", 10_000)), half)
    .list()
  half.values["rest"] = :run(atoms("t#", 5000, first: 5000))
  expect found == [half]
}

// Returns the matches of `le(?y, ?z)` in all of the facts. Fails the test if that takes a second.
fn next_links(facts: [Term], known: Bindings) -> List<Bindings> {
  (link, shared) = (algebra_pattern("le(?y, ?z)"), Frozen.of(known))
  tasks.isolated(
    tasks.Limits { cpu: :total(1s) },
    f: () => facts.flat_map(fact => link.matches_shared(fact, shared).list()),
  )
}

test "bindings that hold 40,000 facts can be tried on each of them" {
  set_time_limit(120s)
  facts = List.filled_by(40_000, i => parse("le(a{i}, a{i + 1})"))
  known = try algebra_pattern("facts(le(?x, ?y), ?others*)").matches(:apply("facts", facts)).first()

  var expected = given("x = a0; y = a1; z = a2")
  expected.values["others"] = :run(copy facts[1..])
  expect next_links(try known.run("others"), known) == [expected]
}

test "a large value that the pattern doesn't use doesn't slow down 10,000 tries" {
  set_time_limit(120s)
  var known = given("y = b")
  known.values["x"] = :term(:apply("plus", atoms("t#", 100_000)))
  expect next_links(List.filled_by(10_000, i => parse("le(a{i}, c)")), known).is_empty()
}

test "a search keeps the bindings that it began with, though mine have changed since" {
  var mine = given("y = b; w = old"), shared = Frozen.of(mine)
  (link, fact) = (algebra_pattern("le(?y, ?z)"), parse("le(b, c)"))
  search = each(link.matches_given(fact, mine), link.matches_shared(fact, shared))
  mine.values.clear()
  shared.edit_value(bindings => bindings.values.clear())
  expect mine == shared.value and search.list() == [given("y = b; w = old; z = c")]
}
