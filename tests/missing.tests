// A search says that there's no match, and doesn't run out of budget, when the subject lacks an
// application that the pattern needs.

import anyorder { Bindings, Laws, Pattern, Rule, Term, default_budget, parse }

fn laws() -> Laws { Laws(associative: ["plus", "dot"], commutative: ["plus"]) }

// Returns many arguments, such as "f(a0), f(a1), …" for "f(a#)".
fn many(shape: Str, count: Size) -> Text {
  List.filled_by(count, i => shape.replace("#", "{i}")).join(", ")
}

fn fs_and_gs(count: Size) -> Text { "{many("f(a#)", count)}, {many("g(a#)", count)}" }

fn check_no_match(pattern: Str, subject: Str, budget: Size = 10_000) {
  (prepared, term) = (Pattern(laws(), parse(pattern)), parse(subject))
  expect prepared.matches(term, budget).first() is none
  expect prepared.portions(term, budget).first() is none
  expect Rule(laws(), parse(pattern), parse("0")).apply(term, budget) is none
}

test "a sum without an `h` doesn't match, even if there's one deeper in it" {
  check_no_match("plus(f(?x), g(?y), h(?z), ?rest*)", "plus({fs_and_gs(150)}, k(h(a)))")
}

test "a rule about a sine and a cosine doesn't apply to a sum of just one of them" {
  sum = parse("plus({many(each("cos(a#)", "sin(a#)"), 3000)})")
  expect Rule(laws(), parse("plus(sin(?x), cos(?y))"), parse("1")).apply(sum) is none
}

test "ten applications aren't enough for eleven" {
  subject = "plus({many("f(a#)", 10)}, {many("g(a#)", 5)})"
  check_no_match("plus({many("f(?x#)", 11)}, ?rest*)", subject)
}

test "equal arguments each count" {
  pattern = Pattern(laws(), parse("plus(f(?x), f(?y), ?rest*)"))
  [found] = pattern.matches(parse("plus(f(a), g(b), f(a))")).list() else panic("one match")
  expect "{found}" == `{rest = [g(b)], x = a, y = a}`
}

test "an application is missed at once where order matters, too" {
  check_no_match("dot(?p*, f(?x), ?q*, g(?y), ?r*, h(?z), ?s*)", "dot({fs_and_gs(300)}, k(h(a)))")
}

test "a rule goes on past a sum that lacks an application" {
  sum = "plus({fs_and_gs(150)})"
  rule = Rule(laws(), parse("plus(f(?x), g(?y), h(?z))"), parse("t(?x, ?y, ?z)"))
  expect rule.apply(parse("pair({sum}, plus(h(c), g(b), d, f(a)))"))
    == parse("pair({sum}, plus(t(a, b, c), d))")
}
