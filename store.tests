import random
import ./budget { default_budget }
import ./syntax
import ./tests/model { test_laws }
import ./tests/samples { random_term, rearranged }

fn store_of(term: Term) -> Store {
  laws = test_laws()
  Store(laws, Catalog.of(laws.flat_outline(term.outline()), laws).0)
}

fn Store.add_term(edit self, term: Term) -> TermId {
  var budget = Budget { left: default_budget }
  @add_outline(@laws.flat_outline(term.outline()), edit budget)
}

test "a term is kept as it was written, and its normal form is the catalog's" (seed: u64) {
  var rng = random.new(seed), budget = Budget { left: default_budget }
  var store = store_of(random_term(edit rng, 3))
  for _ in 0..20 {
    term = Term.apply("c", List.filled_by(8, _ => random_term(edit rng, 3)))
    id = store.add_term(term)
    expect store.term(id, edit budget) == test_laws().flatten(term)
    expect store.term(store.normal(id), edit budget) == test_laws().normalize(term)
    expect store.cost(id) == test_laws().flatten(term).outline().size

    other = store.add_term(rearranged(edit rng, term))
    expect store.normal(other) == store.normal(id)
  }
}

// Returns what it costs to sort two new terms.
fn cost_of_sorting(left: Str, right: Str) -> Int {
  var store = store_of(:atom("p")), budget = Budget { left: default_budget }
  _ = store.add_outline(syntax.parse("c({left}, {right})"), edit budget)
  default_budget - budget.left
}

test cost_of_sorting {
  "q", "f(q)"                       => 0
  "f(q)", "f(r)"                    => 1
  "f(f(f(q)))", "f(f(f(r)))"        => 3
  "f(p, p, p, q)", "f(p, p, p, r)"  => 4
  "q".repeat(640), "r".repeat(6400) => 10
}
