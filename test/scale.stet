// Runs the package on subjects of about a million nodes: wide, deep and nested in pairs.

import anyorder { Bindings, OutOfBudget, Pattern, Rule, parse }
import /tests/helpers { algebra_laws, many }

const count = 500_000
const budget = 100 * count

data Wrong { what: Text }

fn check(what: Str, is_right: Bool) {
  if not is_right { fail Wrong { what } }
}

fn main() {
  laws = algebra_laws()
  cancel = Rule(laws, parse("plus(?x, neg(?x))"), parse("0"))

  wide = cancel.apply(parse("plus(z, {many("neg(p#)", count)}, neg(z))"), budget)
  check("a wide sum", wide == parse("plus(0, {many("neg(p#)", count)})"))

  nested = cancel.apply(parse("plus(".repeat(count) + "neg(z), {many("p#)", count)}"), budget)
  check("a sum that's nested in pairs", nested is none)

  // One sum has its `h` at the wrong depth, and the other has no `k` for it.
  three = Rule(laws, parse("plus(f(?x), g(?y), h(k(?z)))"), parse("0"))
  for last in ["k(h(a))", "h(a)"] {
    sum = parse("plus({many("f(p#), g(p#)", count)}, {last})")
    check("a sum that lacks an application", three.apply(sum) is none)
  }

  around = "s(".repeat(2 * count)
  closing = ")".repeat(2 * count)
  deep = cancel.apply(parse("{around}plus(neg(z), z){closing}"), budget)
  check("a deep term", deep is some(term) and "{term}" == "{around}0{closing}")

  var given = Bindings {}
  given.values["y"] = :term(parse("plus({many("p#", count)})"))
  halves = Pattern(laws, parse("plus(?y, ?rest+)"))
    .matches_given(parse("plus({many("q#, p#", count)})"), given, budget)
    .list()
  check("a wide value that's given", halves is [only] and only.run("rest")?.size == count)

  given.values["y"] = :term(parse("{around}?z{closing}"))
  premises = Pattern(laws, parse("le(?y, ?z)"))
    .matches_given(parse("le({around}?z{closing}, c)"), given, budget)
    .map(bindings => "{bindings}")
  check("a deep value that's given", premises == ["\{y = {around}?z{closing}, z = c}"])

  facts = List.filled_by(count, i => parse("le(a{i}, a{i + 1})"))
  known = Pattern(laws, parse("facts(le(?x, ?y), ?others*)"))
      .matches(:apply("facts", facts), budget)
      .first()
    else fail Wrong { what: "the first of many facts" }
  (link, shared) = (Pattern(laws, parse("le(?y, ?z)")), Frozen.of(known))
  links = facts.flat_map(fact => link.matches_shared(fact, shared, budget).list())
  check("bindings that are shared", links is [only] and only.run("others")?.size == count - 1)

  var search = Pattern(laws, parse("plus(?x, ?x, ?y, ?y)"))
    .matches(parse("plus({many("p#, p#", count)}, q, r)"))
  _ = search.next() catch OutOfBudget(_) { return }
  fail Wrong { what: "a search that's too hard" }
}
