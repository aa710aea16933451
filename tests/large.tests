// Every match is found, and none twice, in subjects that are too large for the model. That each
// match is a real one is proved, so it's enough to count them or to look for one that was planted.

import anyorder { Bindings, OutOfBudget, Pattern, Term, parse }
import random
import ./model { describe, flat, model_substitute, normal, test_laws }
import ./samples { plant, random_pattern, rearranged }

// Returns the operator applied to `counts[i]` copies of each atom `pi`.
fn subject(operator: Str, counts: [Int]) -> Term {
  var arguments = List<Term>()
  for i, count in counts { arguments.grow_by(count, :atom("p{i}")) }
  :apply(operator, arguments)
}

fn match_count(pattern: Str, subject: Term) -> Int {
  term = parse(pattern)
  var seen = Set<Text>()
  for bindings in Pattern(test_laws(), term).matches(subject) {
    expect seen.add(describe(term, bindings))
  }

  seen.size
}

fn portion_count(pattern: Str, subject: Term) -> Int {
  term = parse(pattern)
  var seen = Set<(Term, Text)>()
  for portion in Pattern(test_laws(), term).portions(subject) {
    expect seen.add((normal(portion.replace(:atom("_"))), describe(term, portion.bindings)))
  }

  seen.size
}

fn product(counts: [Int], ways: fn(Int) -> Int) -> Int {
  var total = 1
  for count in counts { total *= ways(count) }
  total
}

test "a long sum is shared in as many ways as there should be" {
  set_time_limit(120s)
  counts: List<Int> = each([1, 1, 1, 1, 1, 1], [5, 1, 4], [12, 3], [2, 2, 2, 2], [30])
  sum = subject("ac", counts)
  in_two = product(counts, n => n + 1)
  in_three = product(counts, n => (n + 1) * (n + 2) / 2)
  expect match_count("ac(?r*, ?s*)", sum) == in_two
  expect match_count("ac(?x, ?y)", sum) == in_two - 2
  expect match_count("ac(?x, ?y, ?z)", sum) == in_three - 3 * in_two + 3
  expect match_count("ac(?x, ?x, ?r*)", sum) == product(counts, n => n / 2 + 1) - 1
  expect match_count("ac(?x, ?x, ?x, ?r*)", sum) == product(counts, n => n / 3 + 1) - 1
  expect portion_count("ac(?x, ?y)", sum) == in_three - 2 * in_two + 1
}

test "two long sums share whatever both of them have" {
  pair = Term.apply("f", [subject("ac", [7, 2, 0, 9, 4]), subject("ac", [3, 8, 5, 9, 1])])
  expect match_count("f(ac(?x, ?r*), ac(?x, ?s*))", pair) == 4 * 3 * 10 * 2 - 1
  expect match_count("f(ac(?x, ?x, ?r*), ac(?x, ?s*))", pair) == 4 * 2 * 5 * 2 - 1
}

test "each of many arguments gets its turn" {
  set_time_limit(120s)
  many = List.filled(300, 1)
  expect match_count("c(?x, ?r*)", subject("c", many)) == 300
  expect match_count("f(?r*, ?x, ?s*)", subject("f", many)) == 300
  expect match_count("f(?r*, p0, ?s*)", subject("f", [300])) == 300
  expect match_count("c(?x, ?y, ?r*)", subject("c", List.filled(20, 2))) == 20 * 20
  expect match_count("a(?x, ?y, ?z)", subject("a", [40])) == 39 * 38 / 2
  expect portion_count("a(p0, p0)", subject("a", [300])) == 299
  expect portion_count("a(?x, ?x)", subject("a", [40])) == 20 * 20
}

test "a match that was planted in a large subject is found once" (seed: u64) {
  set_time_limit(120s)
  var rng = random.new(seed), finished = 0
  while finished < 3 {
    pattern = random_pattern(edit rng, 2)
    var planted = Bindings {}, seen = Set<Text>()
    plant(edit rng, pattern, edit planted)
    large = rearranged(edit rng, model_substitute(pattern, planted)[0])
    problem = "{pattern} against {flat(large)}"  // A failure prints this.

    // A few problems have millions of matches. Those are only checked for repeats, as far as they
    // go.
    var search = Pattern(test_laws(), pattern).matches(large, 20_000)
    loop {
      next = search.next() catch OutOfBudget(_) { break }
      bindings = next else {
        expect (problem, seen.has(describe(pattern, planted))) == (problem, true)
        finished += 1
        break
      }

      expect (problem, seen.add(describe(pattern, bindings))) == (problem, true)
    }
  }
}
