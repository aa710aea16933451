// Tries the rules for given bindings on random patterns, subjects and values.

import anyorder { Bindings, OutOfBudget, Pattern, Term, Value }
import random { Rng }
import tasks
import ./model {
  describe, is_number, model_matches, model_substitute, normal, test_laws, without_variables,
  written_in,
}
import ./samples { one_of, random_bindings, random_problem, rearranged, with_numbers }

const problems_per_seed = 20

fn changed(value: Value, change: fn(Term) -> Term) -> Value {
  match value {
    :term(term) => :term(change(term))
    :run(terms) => :run(terms.map(term => change(term)))
  }
}

// Turns some atoms into variables that have the names of the pattern's own.
fn with_leaves(term: Term) -> Term {
  match term {
    :atom("p") => :variable("z", :single)
    :atom("q") => :variable("x", :run)
    :apply(operator, arguments) => :apply(operator, arguments.map(with_leaves))
    else => term
  }
}

data Problem { pattern: Term, subject: Term, given: Bindings }

// Most of the given values are from one of the matches. The others are random, and so are those for
// names that the pattern doesn't use.
fn random_given_problem(edit rng: Rng) -> Problem {
  var (pattern, subject) = random_problem(edit rng)
  match rng.below(4) {
    0 => (pattern, subject) = (with_numbers(pattern), with_numbers(subject))
    1 => subject = with_leaves(subject)
    else => {}
  }

  all = Pattern(test_laws(), pattern).matches(subject).list()
  known = rng.choice(all) else Bindings {}
  var given = Bindings {}
  for name, other in random_bindings(edit rng).values {
    if rng.below(2) == 0 { continue }
    value = if rng.below(6) == 0 { other } else { known.values.get(name) else other }
    given.values[name] = changed(value, term => rearranged(edit rng, term))
  }

  Problem { pattern, subject, given }
}

// Whether a variable for numbers is given anything else. The other values all suit their variables.
fn is_unsuitable(pattern: Term, given: Bindings) -> Bool {
  match pattern {
    :variable(name, :number) => given.term(name) is some(term) and not is_number(term)
    :apply(_, arguments) => arguments.any(argument => is_unsuitable(argument, given))
    else => false
  }
}

// Returns what a match has besides the given bindings, as the model writes it.
fn found_part(bindings: Bindings, given: Bindings) -> Bindings {
  var found = Bindings {}
  for name, value in bindings.values {
    if not given.values.has(name) { found.values[name] = changed(value, without_variables) }
  }

  found
}

test "the matches are the model's for the pattern with the values written in" (seed: u64) {
  set_time_limit(120s)
  var rng = random.new(seed)
  for _ in 0..problems_per_seed {
    Problem { pattern, subject, given } = random_given_problem(edit rng)
    prepared = Pattern(test_laws(), pattern)
    if is_unsuitable(pattern, given) {
      expect prepared.matches_given(subject, given) fails :wrong_kind(_)
      expect prepared.matches_shared(subject, Frozen.of(given)) fails :wrong_kind(_)
      continue
    }

    written = written_in(pattern, given)[0]
    found = prepared.matches_given(subject, given).list()
    descriptions = Set.of(found.map(bindings => describe(written, found_part(bindings, given))))
    problem = "{pattern} against {subject}, given {given}"  // A failure prints this.
    expect (problem, descriptions) == (problem, model_matches(written, without_variables(subject)))
    expect descriptions.size == found.size
    expect prepared.matches_shared(subject, Frozen.of(given)).list() == found

    for bindings in found {
      expect given.values.all((name, value) => bindings.values.get(name) == value)
      expect normal(model_substitute(pattern, bindings)[0]) == normal(subject)
    }
  }
}

test "any part of a match leads back to that match, and all of it to just that one" (seed: u64) {
  set_time_limit(120s)
  var rng = random.new(seed)
  for _ in 0..problems_per_seed {
    Problem { pattern, subject, .. } = random_given_problem(edit rng)
    prepared = Pattern(test_laws(), pattern)
    all = prepared.matches(subject).list()
    expect prepared.matches_given(subject, Bindings {}).list() == all

    whole = rng.choice(all) else continue
    expect prepared.matches_given(subject, whole).list() == [whole]

    var part = copy whole
    part.values.retain((_, _) => rng.below(2) == 0)
    expect prepared.matches_given(subject, part).has(whole)
  }
}

test "a search that keeps running out of budget gives the same matches in order" (seed: u64) {
  set_time_limit(120s)
  var rng = random.new(seed)
  for _ in 0..problems_per_seed {
    Problem { pattern, subject, given } = random_given_problem(edit rng)
    if is_unsuitable(pattern, given) { continue }
    prepared = Pattern(test_laws(), pattern)
    var search = prepared.matches_given(subject, given, 0), found = List<Bindings>()
    expect search.next() fails OutOfBudget {}
    loop {
      next = search.next() catch _ {
        search.set_budget(1 + rng.below(4))
        continue
      }

      found.push(next else break)
    }

    expect found == prepared.matches_given(rearranged(edit rng, subject), given).list()
  }
}

// Returns bindings that no pattern uses, which are large in one of the ways that bindings can be.
fn ballast(edit rng: Rng) -> Bindings {
  var bindings = Bindings {}
  atoms = List.filled(20_000, Term.atom("w"))
  long = "w".repeat(5_000_000)
  match rng.below(5) {
    0 => for at, atom in atoms { bindings.values["w{at}"] = :term(atom) }
    1 => bindings.values["w"] = :run(atoms)
    2 => bindings.values["w"] = :term(:apply("ac", atoms))
    3 => bindings.values["w"] = :term(:atom(long))
    else => bindings.values[long] = :run([])
  }

  bindings
}

test "a try that finds no match has no time for bindings that its pattern doesn't use" (seed: u64) {
  set_time_limit(120s)
  var rng = random.new(seed)
  Problem { pattern, subject, given } = random_given_problem(edit rng)
  if is_unsuitable(pattern, given) { return }

  // Most problems have a match, so half of these facts are made to miss.
  prepared = Pattern(test_laws(), :apply("f", [pattern, :variable("v", :number)]))
  fact = Term.apply("f", [subject, :atom(one_of(edit rng, ["1", "p"]))])
  if prepared.matches_given(fact, given).first() is not none { return }

  var heavy = ballast(edit rng)
  for name, value in given.values { heavy.values[name] = value }
  for known in [Frozen.of(given), Frozen.of(heavy)] {
    expect tasks.isolated(
      tasks.Limits { cpu: :total(50ms) },
      f: () => List.filled_by(100, _ => prepared.matches_shared(fact, known).count()).sum(),
    ) == 0
  }
}
