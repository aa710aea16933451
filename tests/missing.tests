// A search says that there's no match, and doesn't run out of budget, when the subject lacks an
// application that the pattern needs.

import anyorder { Bindings, OutOfBudget, Pattern, Rule, Term, default_budget, parse }
import random { Rng }
import ./helpers { algebra_laws, algebra_pattern, many, node_count }
import ./model { is_commutative, test_laws }
import ./samples { instance, one_of, random_pattern }

fn fs_and_gs(count: Size) -> Text { "{many("f(a#)", count)}, {many("g(a#)", count)}" }

fn check_no_match(pattern: Str, subject: Str, budget: Size = 10_000) {
  (prepared, term) = (algebra_pattern(pattern), parse(subject))
  expect prepared.matches(term, budget).first() is none
  expect prepared.portions(term, budget).first() is none
  expect Rule(algebra_laws(), parse(pattern), parse("0")).apply(term, budget) is none
}

test "a sum without an `h` doesn't match, even if there's one deeper in it" {
  check_no_match("plus(f(?x), g(?y), h(?z), ?rest*)", "plus({fs_and_gs(150)}, k(h(a)))")
}

test "a long sum without an `h` doesn't match, on the default budget" {
  set_time_limit(120s)
  sum = parse("plus({fs_and_gs(50_000)}, k(h(a)))")
  expect algebra_pattern("plus(f(?x), g(?y), h(?z), ?rest*)").matches(sum).first() is none
}

test "a rule about a sine and a cosine doesn't apply to a sum of just one of them" {
  sum = parse("plus({many(each("cos(a#)", "sin(a#)"), 3000)})")
  expect Rule(algebra_laws(), parse("plus(sin(?x), cos(?y))"), parse("1")).apply(sum) is none
}

test "ten applications aren't enough for eleven" {
  subject = "plus({many("f(a#)", 10)}, {many("g(a#)", 5)})"
  check_no_match("plus({many("f(?x#)", 11)}, ?rest*)", subject)
}

test "equal arguments each count" {
  pattern = algebra_pattern("plus(f(?x), f(?y), ?rest*)")
  [found] = pattern.matches(parse("plus(f(a), g(b), f(a))")).list() else panic("one match")
  expect "{found}" == `{rest = [g(b)], x = a, y = a}`
}

test "a subterm that has too few applications for one part may have enough for another" {
  // In one of these, the first `t` of the pattern is refused by the one that the second needs.
  subject = each("plus(t(f(a), g(a)), t(f(b), h(b)))", "plus(t(f(a), h(a)), t(f(b), g(b)))")
  pattern = algebra_pattern("plus(t(f(?w), g(?x)), t(f(?y), h(?z)))")
  expect pattern.matches(parse(subject)).count() == 1
}

test "an application is missed at once where order matters, too" {
  check_no_match("dot(?p*, f(?x), ?q*, g(?y), ?r*, h(?z), ?s*)", "dot({fs_and_gs(300)}, k(h(a)))")
}

test "a rule goes on past a sum that lacks an application" {
  sum = "plus({fs_and_gs(150)})"
  rule = Rule(algebra_laws(), parse("plus(f(?x), g(?y), h(?z))"), parse("t(?x, ?y, ?z)"))
  expect rule.apply(parse("pair({sum}, plus(h(c), g(b), d, f(a)))"))
    == parse("pair({sum}, plus(t(a, b, c), d))")
}

// These have every set of laws between them.
const outer_names: List<Text> = ["f", "a", "c", "ac"]
const inner_names: List<Text> = ["g", "a2", "c2", "ac2"]

// Returns a few applications, which may be equal or have no variables, with runs around each.
fn wanted_arguments(edit rng: Rng, operator: Str) -> List<Term> {
  var arguments: List<Term> = [:variable("rest", :run)]
  for at in 0..2 + rng.below(5) {
    inside = one_of(edit rng, ["?x{at}", "?x{at}", "?x{at}", "?y", "p1", ""])
    arguments.push(parse("{one_of(edit rng, inner_names)}({inside})"))
    if not is_commutative(operator) { arguments.push(:variable("r{at}", :run)) }
  }

  arguments
}

// Returns plenty of each kind of application, except for one kind that's wanted more often. Atoms
// of that name, and applications of it that are deeper, don't make up for that.
fn too_few_for(edit rng: Rng, wanted: [Term]) -> List<Term> {
  names = wanted.filter_map(each => if each is :apply(name, _) { copy name } else { none })
  scarce = names[rng.below(names.size)]
  var arguments: List<Term> = [:atom(scarce), parse("k({scarce}(p1), {scarce}())")]
  for name in inner_names {
    count = if name == scarce { names.count(each => each == scarce) - 1 } else { 30 }
    for _ in 0..count { arguments.push(parse("{name}(p{rng.below(30)})")) }
  }

  rng.shuffle(edit arguments)
  arguments
}

// Returns the first match, and the steps that it took to find.
fn first_match(pattern: Pattern, subject: Term, budget: Size) -> (Bindings?, Int) {
  var search = pattern.matches(subject, budget)
  (search.next(), budget - search.budget_left())
}

// The same, for the first portion.
fn first_portion(pattern: Pattern, subject: Term, budget: Size) -> (Bindings?, Int) {
  var search = pattern.portions(subject, budget)
  (search.next()?.bindings, budget - search.budget_left())
}

test "a place with too few applications costs about one pass, and the search goes on" (seed: u64) {
  set_time_limit(120s)
  var rng = random.new(seed)
  operator = one_of(edit rng, outer_names)
  wanted = wanted_arguments(edit rng, operator)
  offered = too_few_for(edit rng, wanted)
  (term, hopeless) = (Term.apply(operator, wanted), Term.apply(operator, offered))
  (pattern, one_pass) = (Pattern(test_laws(), term), offered.size + 10)
  expect first_match(pattern, hopeless, one_pass).0 is none

  // A search for portions also visits each of the arguments, and what's inside it.
  good = instance(edit rng, term)
  (expected, cost) = first_portion(pattern, :apply("k", [good]), default_budget)
  expect expected is not none
  expect first_portion(pattern, :apply("k", [hopeless, good]), cost + 3 * one_pass).0 == expected

  // The same goes for an operator that's deeper in the pattern.
  deeper = Pattern(test_laws(), parse("k(?before*, {term}, ?after*)"))
  (_, deeper_cost) = first_match(deeper, :apply("k", [good]), default_budget)
  (found, _) = first_match(deeper, :apply("k", [hopeless, good]), deeper_cost + one_pass)
  expect found?.run("before") == [test_laws().normalize(hopeless)]
}

test "a name that's applied nowhere ends the search, even if it's an atom's" {
  sum = "plus({fs_and_gs(150)}, {each("h(a)", "h(a), k")})"
  check_no_match("plus(f(?x), g(?y), h(k(?z)), ?rest*)", sum)
}

test "saying that there's no match takes a budget, and a search with none can go on later" {
  (pattern, subject) = (algebra_pattern("f(g(h(?x)))"), parse("f(g(a))"))
  var matches = pattern.matches(subject, 0), portions = pattern.portions(subject, 0)
  expect matches.next() fails OutOfBudget {}
  expect portions.next() fails OutOfBudget {}

  matches.set_budget(1)
  portions.set_budget(1)
  expect matches.next() is none
  expect portions.next() is none
}

// Renames one of the term's applications, at any depth.
fn with_one_renamed(edit rng: Rng, term: Term, name: Str) -> Term {
  :apply(operator, original) = term else panic("only an application is chosen")
  at = rng.below(original.size + 1)
  if original.get(at) is not some(:apply(_, _)) { return :apply(name, original) }
  var arguments = copy original
  arguments[at] = with_one_renamed(edit rng, original[at], name)
  :apply(operator, arguments)
}

test "a name that the subject never applies costs about one pass over it" (seed: u64) {
  set_time_limit(120s)
  var rng = random.new(seed)
  original = random_pattern(edit rng, 2)
  renamed = with_one_renamed(edit rng, original, "absent")

  // Before it gets to that name, the pattern can pick two `g`s in hundreds of ways.
  term = parse("c(g(?u), g(?v), k(k({renamed})), ?others*)")
  near_match = "k(k({instance(edit rng, original)}))"
  subject = parse("c({many("g(p#)", 30)}, {near_match}, absent, ?absent)")
  (pattern, one_pass) = (Pattern(test_laws(), term), node_count(subject) + node_count(term))
  expect first_match(pattern, subject, one_pass).0 is none
  expect first_portion(pattern, subject, one_pass).0 is none
}
