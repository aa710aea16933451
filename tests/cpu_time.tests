// A budget has to limit the work that's really done, whatever a search or a rewriting thinks that
// it has spent. A test's CPU time is counted from calls, loops and copies, so it's the same on
// every machine.

import anyorder { Bindings, Laws, OutOfBudget, Pattern, RewriteRule, Rewriter, Term, parse }
import random { Rng }
import tasks
import ./helpers { atoms, decline, many }
import ./model { is_associative, is_commutative, model_substitute, test_laws }
import ./samples { instance, plant, random_pattern }

// A search usually goes about five times as fast as this.
const steps_per_ms = 2000

// Rewriting tries the pattern's portions, with a function that declines them or with a replacement.
type Search = matches | portions | declining | rewriting

// Fails the test unless the search ends in the time that its budget allows. The last move is
// allowed to finish, so there's also time to go through the pattern and the subject.
fn check_pace(kind: Search, pattern: Term, subject: Term, budget: Size, laws: Laws = test_laws()) {
  prepared = Pattern(laws, pattern)
  steps = budget + size(pattern) + size(subject)
  limits = tasks.Limits { cpu: :total(Duration.from_ms(steps.ceil_div(steps_per_ms))) }
  match kind {
    :matches => {
      search = prepared.matches(subject, budget)
      _ = tasks.isolated(limits, f: () => (copy search).count() catch OutOfBudget(_) { 0 })
    }
    :portions => {
      search = prepared.portions(subject, budget)
      _ = tasks.isolated(limits, f: () => (copy search).count() catch OutOfBudget(_) { 0 })
    }
    :declining | :rewriting => {
      rule = if kind == :declining {
        RewriteRule.compute(pattern, decline)
      } else {
        RewriteRule.replace(pattern, :apply("g", [pattern, pattern]))
      }

      search = Rewriter(laws, [rule]).steps(subject, budget)
      _ = tasks.isolated(limits, f: () => (copy search).count() catch OutOfBudget(_) { 0 })
    }
  }
}

// How many steps' worth of time it takes to go through a term once.
fn size(term: Term) -> Int {
  match term {
    :atom(name) | :variable(name, _) => 1 + name.size / 256
    :apply(name, arguments) => 1 + name.size / 256 + arguments.sum(size)
  }
}

test "many portions of a long sum are found within the budget" {
  sum = parse("ac(q, c({many("q#", 12)}), {many("p#", 2000)})")
  check_pace(:portions, parse("ac(q, c(?r*, ?s*))"), sum, 50_000)
}

test "a sum of long numbers is shared within the budget" {
  numbers = List.filled_by(16, i => Term.atom("{i + 1}" + "0".repeat(20_000)))
  check_pace(:matches, parse("ac(?x, ?y)"), :apply("ac", numbers), 50_000)
}

test "a long name is looked up within the budget" {
  name = "k".repeat(20_000)
  pattern = parse("ac(f(?x), f(?y), {name}(?x, ?y), ?r*)")
  check_pace(:matches, pattern, parse("ac({many("f(p#)", 200)}, {name}(q, q))"), 50_000)
}

test "one move doesn't go through a long value once for each time that its variable appears" {
  long = many("p#", 2000)
  (pattern, subject) = each(
    ("f(g(?r*), ?s*, h({many("?r*", 200)}), ?t*)", "f(g({long}), h(q))"),
    ("f(a(?x), ?s*, h({many("?x", 200)}), ?t*)", "f(a({long}), h(q))"),
    ("f({many("c(?r*, ?s#*)", 200)})", "f(c({long}), {many("c(q#)", 199)})"),
  )

  check_pace(:matches, parse(pattern), parse(subject), 4000)
}

test "a long value that's given is copied into each match within the budget" {
  var given = Bindings {}
  given.values["unused"] = :run(atoms("w#", 50_000))
  search = Pattern(test_laws(), parse("ac(?x, ?y)"))
    .matches_given(parse("ac({many("p#", 16)})"), given, 100_000)
  limits = tasks.Limits { cpu: :total(Duration.from_ms(100_000 / steps_per_ms)) }
  expect tasks.isolated(limits, f: () => (copy search).count() catch OutOfBudget(_) { -1 }) == -1
}

// Returns the term with new arguments for one of its operators, which is often the top one.
fn changed(edit rng: Rng, term: Term, change: fn([Term]) -> List<Term>) -> Term {
  :apply(operator, original) = term else return term
  var arguments = copy original
  at = rng.below(arguments.size + 1)
  if arguments.get(at) is not some(:apply(_, _)) { return :apply(operator, change(original)) }
  arguments[at] = changed(edit rng, original[at], change)
  :apply(operator, arguments)
}

// Gives one of the term's operators far more arguments.
fn widened(edit rng: Rng, term: Term) -> Term {
  changed(edit rng, term, arguments => arguments + atoms("w#", 2000))
}

const problems_per_seed = 10

test "a search keeps to its budget, however wide its subject is" (seed: u64) {
  set_time_limit(120s)
  var rng = random.new(seed)
  for _ in 0..problems_per_seed {
    pattern = random_pattern(edit rng, 2)
    subject = widened(edit rng, instance(edit rng, pattern))
    for kind in Search.all { check_pace(kind, pattern, subject, 20_000) }
  }
}

fn names(term: Term) -> List<Text> {
  match term {
    :atom(name) | :variable(name, _) => [name]
    :apply(name, arguments) => [name] + arguments.flat_map(names)
  }
}

fn renamed(term: Term, rename: fn(Str) -> Text) -> Term {
  match term {
    :atom(name) => :atom(rename(name))
    :variable(name, kind) => :variable(rename(name), kind)
    :apply(name, arguments) => :apply(rename(name), arguments.map(each => renamed(each, rename)))
  }
}

fn lengthened(name: Str, chosen: Str) -> Text {
  if name == chosen { name + "_".repeat(100_000) } else { name }
}

test "a search keeps to its budget, however long a name is" (seed: u64) {
  set_time_limit(120s)
  var rng = random.new(seed)
  for _ in 0..problems_per_seed {
    pattern = random_pattern(edit rng, 2)
    subject = instance(edit rng, pattern)
    all = names(pattern) + names(subject)
    chosen = all[rng.below(all.size)]
    associative = all.filter(name => is_associative(name)).map(name => lengthened(name, chosen))
    commutative = all.filter(name => is_commutative(name)).map(name => lengthened(name, chosen))
    laws = Laws(associative, commutative)
    long_pattern = renamed(pattern, name => lengthened(name, chosen))
    long_subject = renamed(subject, name => lengthened(name, chosen))
    for kind in Search.all { check_pace(kind, long_pattern, long_subject, 20_000, laws) }
  }
}

// Adds many copies of one of the pattern's arguments.
fn repetitive(edit rng: Rng, pattern: Term) -> Term {
  changed(edit rng, pattern, arguments => match arguments.last() {
    some(last) => arguments + List.filled(2000, last)
    none => []
  })
}

test "a search keeps to its budget, however often its pattern repeats a long value" (seed: u64) {
  set_time_limit(120s)
  var rng = random.new(seed)
  for _ in 0..problems_per_seed {
    small = random_pattern(edit rng, 2)
    var bindings = Bindings {}
    plant(edit rng, small, edit bindings)
    for _, edit value in bindings.values {
      match edit value {
        :run(terms) | :term(:apply(_, terms)) => terms.append(atoms("w#", 500))
        :term(_) => {}
      }
    }

    (pattern, subject) = (repetitive(edit rng, small), model_substitute(small, bindings)[0])
    for kind in Search.all { check_pace(kind, pattern, subject, 8000) }
  }
}

test "rules that loop or grow keep to their budget" {
  long = "k".repeat(20_000)
  (pattern, replacement, subject) = each(
    ("p", "f(p)", "p"),
    ("p", "ac(p, p)", "p"),
    ("f(?x)", "f(g(?x))", "f(p)"),
    ("f(?x)", "f(c(?x, ?x))", "f(p)"),
    ("f(?x)", "f(g({many("?x", 1000)}))", "f(p)"),
    ("f(?x, ?y, ?r*)", "f(?y, ?x, {many("?r*", 1000)})", "f(p, q)"),
    ("c(p, ?r*)", "c(p, q, ?r*)", "c(p, {many("p#", 2000)})"),
    ("f(?x, ?y)", "f(?y, ?x)", "f({long}, q)"),
    ("p", "{long}(p)", "p"),
  )

  rewriting = Rewriter(test_laws(), [:replace(parse(pattern), parse(replacement))])
    .steps(parse(subject), 100_000)
  limits = tasks.Limits { cpu: :total(Duration.from_ms(100_000 / steps_per_ms)) }
  expect tasks.isolated(limits, f: () => (copy rewriting).count() catch OutOfBudget(_) { -1 }) == -1
}
