// Tries the rules in NOTES.md on random patterns and subjects.

import anyorder { Bindings, OutOfBudget, Pattern, Portion, Portions, Rule, Term, default_budget }
import random
import ./model { cuts, describe, flat, model_matches, model_substitute, normal, test_laws }
import ./samples { random_portion_problem, random_problem, rearranged, top_operator }

const problems_per_seed = 20

test "the matches are the model's, each comes once, and each gives the subject" (seed: u64) {
  set_time_limit(120s)
  var rng = random.new(seed)
  for _ in 0..problems_per_seed {
    (pattern, subject) = random_problem(edit rng)
    found = Pattern(test_laws(), pattern).matches(subject).list()
    descriptions = Set.of(found.map(bindings => describe(pattern, bindings)))
    problem = "{pattern} against {subject}"  // A failure prints this.
    expect (problem, descriptions) == (problem, model_matches(pattern, subject))
    expect descriptions.size == found.size

    for bindings in found {
      instance = bindings.substitute(pattern)
      expect [instance] == model_substitute(pattern, bindings)
      expect normal(instance) == normal(subject)
    }
  }
}

test "rearranging the pattern or the subject changes neither the matches nor their order" (
  seed: u64,
) {
  set_time_limit(120s)
  var rng = random.new(seed)
  for _ in 0..problems_per_seed {
    (pattern, subject) = random_problem(edit rng)
    expected = Pattern(test_laws(), pattern).matches(subject).list()
    other = Pattern(test_laws(), rearranged(edit rng, pattern))
    expect other.matches(rearranged(edit rng, subject)).list() == expected
  }
}

test "a search that keeps running out of budget still gives every match once" (seed: u64) {
  set_time_limit(120s)
  var rng = random.new(seed)
  for _ in 0..problems_per_seed {
    (term, subject) = random_problem(edit rng)
    pattern = Pattern(test_laws(), term)
    var search = pattern.matches(subject, 0), found = List<Bindings>()
    loop {
      next = search.next() catch _ {
        expect search.budget_left() == 0
        search.set_budget(1 + rng.below(4))
        continue
      }

      found.push(next else break)
    }

    expect found == pattern.matches(subject).list()
  }
}

test "the portions are the model's, each comes once, and the rest is left alone" (seed: u64) {
  set_time_limit(120s)
  var rng = random.new(seed)
  for _ in 0..problems_per_seed {
    (pattern, subject) = random_portion_problem(edit rng)
    all_cuts = cuts(flat(subject), top_operator(pattern))
    var expected = Set<(Term, Text)>(), found = Set<(Term, Text)>()
    for (left, portion) in all_cuts {
      for description in model_matches(pattern, portion) {
        expected.add((normal(left), description))
      }
    }

    for portion in Pattern(test_laws(), pattern).portions(subject) {
      left = portion.replace(:atom("_"))
      expect all_cuts.has((left, portion.term()))
      expect found.add((normal(left), describe(pattern, portion.bindings)))
      expect normal(portion.replace(portion.bindings.substitute(pattern))) == normal(subject)
    }

    problem = "{pattern} in {subject}"  // A failure prints this.
    expect (problem, found) == (problem, expected)
  }
}

test "a search for portions that keeps running out of budget still gives each once" (seed: u64) {
  set_time_limit(120s)
  var rng = random.new(seed)
  for _ in 0..problems_per_seed {
    (term, subject) = random_portion_problem(edit rng)
    pattern = Pattern(test_laws(), term)
    var search = pattern.portions(subject, 0)
    for expected in pattern.portions(subject) {
      portion = try next_portion(edit search, 1 + rng.below(4))
      expect portion.bindings == expected.bindings
      expect portion.replace(:atom("_")) == expected.replace(:atom("_"))
    }

    expect next_portion(edit search, 1) is none
  }
}

test "whatever its budget, a rule gives the one right answer or says that it ran out" (seed: u64) {
  set_time_limit(120s)
  var rng = random.new(seed)
  (pattern, subject) = random_portion_problem(edit rng)
  replacement = Term.apply("g", [pattern])
  rule = Rule(test_laws(), pattern, replacement)

  var search = Pattern(test_laws(), pattern).portions(subject)
  expected = search.next().map(first => first.replace(first.bindings.substitute(replacement)))
  cost = default_budget - search.budget_left()
  expect (expected is none) == cuts(flat(subject), top_operator(pattern))
    .all(((_, portion)) => model_matches(pattern, portion).is_empty())

  expect rule.apply(subject, 0) fails OutOfBudget {}
  expect rule.apply(subject, cost) == expected
  for budget in 1..cost by 1 + cost / 30 {
    answer = rule.apply(subject, budget) catch OutOfBudget(_) { continue }
    expect answer == expected
  }
}

fn next_portion(edit search: Portions, allowance: Size) -> Portion? {
  loop {
    return search.next() catch _ {
      search.set_budget(allowance)
      continue
    }
  }
}
