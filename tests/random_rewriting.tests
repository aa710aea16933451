// Tries NOTES.md's rules for rewriting on random lists of rules.

import anyorder {
  Bindings, OutOfBudget, RewriteRule, RewriteStep, Rewriter, Rewriting, Term, parse,
}
import random { Rng }
import ./model { flat, model_substitute, normal, test_laws }
import ./reference { leads_to, reference_step }
import ./samples {
  is_small, one_of, random_operator, random_portion_problem, random_term, rearranged, with_numbers,
}

const problems_per_seed = 10
const most_steps = 12

// These match almost anywhere, so that steps uncover one another.
const small_patterns: List<Text> = [
  "p", "q", "r", "?x", "f(?x)", "f(?r*)", "ac(?x)", "a(?x)", "ac()", "ac(p, ?x)", "ac(?x, ?x)",
  "ac(?x, ?y)", "a(?x, ?y)", "a(q, ?r*)", "c(?x, ?y)", "ac(?x, f(?x))",
]

fn variables(term: Term) -> List<Term> {
  match term {
    :atom(_) => []
    :variable(_, _) => [term]
    :apply(_, arguments) => arguments.flat_map(variables)
  }
}

fn random_template(edit rng: Rng, pattern: Term) -> Term {
  var arguments = variables(pattern).filter(_ => rng.below(3) > 0)
  if rng.below(2) == 0 { arguments.push(random_term(edit rng, 1)) }
  rng.shuffle(edit arguments)
  match rng.below(6) {
    // These two often change nothing, or nothing under one operator.
    0 => rearranged(edit rng, pattern)
    1 => :apply(one_of(edit rng, ["a", "ac"]), [pattern])
    2 | 3 =>
      arguments.first_where(each => each is not :variable(_, :run | :nonempty_run)) else :atom("r")
    else => :apply(random_operator(edit rng), arguments)
  }
}

// Declines about half of all bindings.
fn choosy(bindings: Bindings, template: Term) -> Term? {
  mixed = "{bindings}".bytes.sum(byte => Int(byte) * byte % 7)
  if mixed % 2 == 0 { none } else { model_substitute(template, bindings)[0] }
}

fn random_rewriting(edit rng: Rng) -> (List<RewriteRule>, Term) {
  (planted, term) = random_portion_problem(edit rng)
  var patterns =
    List.filled_by(rng.below(4), _ => parse(small_patterns[rng.below(small_patterns.size)]))
  patterns.insert(rng.below(patterns.size + 1), planted)

  has_numbers = rng.below(5) == 0
  rules = patterns.map(plain => {
    pattern = if has_numbers { with_numbers(plain) } else { plain }
    template = random_template(edit rng, pattern)
    if rng.below(3) == 0 {
      RewriteRule.compute(pattern, choosy(_, template))
    } else {
      RewriteRule.replace(pattern, template)
    }
  })

  (rules, if has_numbers { with_numbers(term) } else { term })
}

test "the steps are the reference's, and rewriting only finishes when it has none" (seed: u64) {
  set_time_limit(120s)
  var rng = random.new(seed)
  for _ in 0..problems_per_seed {
    (rules, first) = random_rewriting(edit rng)
    var rewriting = Rewriter(test_laws(), rules).steps(first), term = flat(first)
    for _ in 0..most_steps {
      if not is_small(term) { break }
      expected = reference_step(rules, term)
      expect (term, rewriting.next()) == (term, expected.map(each => each.0))
      expect rewriting.term() == (expected.map(each => each.1) else term)
      term = (expected else break).1
    }
  }
}

// Gives a little budget at a time, and checks that running out never changes the term.
fn next_step(edit rewriting: Rewriting, allowance: Size) -> RewriteStep? {
  before = rewriting.term()
  loop {
    return rewriting.next() catch OutOfBudget(_) {
      expect rewriting.budget_left() == 0 and rewriting.term() == before
      rewriting.set_budget(allowance)
      continue
    }
  }
}

test "running out of budget changes no step, and only a step changes the term" (seed: u64) {
  set_time_limit(120s)
  var rng = random.new(seed)
  (rules, first) = random_rewriting(edit rng)
  rewriter = Rewriter(test_laws(), rules)
  var ample = rewriter.steps(first), scant = rewriter.steps(first, 0)
  for _ in 0..most_steps {
    before = scant.term()
    if not is_small(before) { break }
    next = next_step(edit scant, 1 + rng.below(4))
    expect next == ample.next() and scant.term() == ample.term()
    step = next else {
      expect scant.term() == before
      break
    }

    expect leads_to(before, step, scant.term()) and normal(scant.term()) != normal(before)
  }
}
