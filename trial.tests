import random
import ./budget { default_budget }
import ./pattern { Pattern }
import ./syntax
import ./term { from_outline }
import ./tests/model { flat, test_laws }
import ./tests/reference { portions_at_top }
import ./tests/samples { random_portion_problem, random_problem, with_numbers }

// Describes each portion at the top of the subject, and returns what they all cost.
fn tried(term: Term, subject: Term, is_survey: Bool = false) -> (List<Text>, Int) {
  (laws, planned) = (test_laws(), TrialPlan(Pattern(test_laws(), term)))
  var store = Store(laws, Catalog.of(syntax.parse("q"), laws).0)
  var budget = Budget { left: default_budget }, found = List<Text>()
  place = store.add_outline(flat(subject).outline(), edit budget)
  var trial = if is_survey {
    Trial.survey(planned, :apply("g", [subject, term]), edit store, edit budget)
  } else {
    Trial.excerpt(planned, store, place, edit budget)
  }

  trial.start(store, place)
  while trial.next(store, edit budget) is some(bindings) {
    var portion = flat(subject)
    if trial.group(store, edit budget) is some(positions) and portion is :apply(name, arguments) {
      portion = :apply(name, positions.map(at => arguments[at]))
    }

    found.push("{bindings} for {portion}")
  }

  (found, default_budget - budget.left)
}

test "a trial finds the portions that a search does, in the same order" (seed: u64) {
  set_time_limit(120s)
  var rng = random.new(seed)
  for round in 0..20 {
    var problem = if round % 2 == 0 {
      random_problem(edit rng)
    } else {
      random_portion_problem(edit rng)
    }

    if round % 5 == 0 { problem = (with_numbers(problem.0), with_numbers(problem.1)) }
    (pattern, subject) = problem
    expected =
      portions_at_top(pattern, flat(subject)).map(each => "{each.bindings} for {each.term()}")
    about = "{pattern} in {subject}"  // A failure prints this.
    expect (about, tried(pattern, subject).0) == (about, expected)
    expect (about, tried(pattern, subject, is_survey: true).0) == (about, expected)
  }
}

fn parse(text: Str) -> Term { from_outline(syntax.parse(text)) }

test "a group is compared with an application that the pattern doesn't name there" {
  subject = parse("f(ac(p, g(q), r), ac(g(q), p))")
  expect tried(parse("f(ac(?x, r), ?x)"), subject).0 == [`{x = ac(p, g(q))} for ` + "{subject}"]
}

test "a subterm that's in two places is opened as far as either needs" {
  expect tried(parse("f(k(g(?y)), g(h(?x)))"), parse("f(k(g(h(p))), g(h(p)))")).0.size == 1
}

test "a repeated value is found even if its copies are far larger than the excerpt" {
  pattern = parse("f(a(?x), ?s*, h({"?x, ".repeat(50)}?x), ?t*)")
  expect tried(pattern, parse("f(a(p, q), h({"a(p, q), ".repeat(50)}a(p, q)))")).0.size == 1
}

test "what's out of the pattern's reach costs nothing" {
  costs = [1, 1000].map(depth => {
    subject = parse("f({"g(f(".repeat(depth)}p{"))".repeat(depth)})")
    tried(parse("f(g(g(?x)))"), subject).1
  })

  expect costs[0] == costs[1]
}
