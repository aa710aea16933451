import random
import ./bag { Bag }
import ./tests/model { test_laws }
import ./tests/samples { random_term, with_numbers }

test "a commutative operator's numbers are those in its bag, in the same order" (seed: u64) {
  var rng = random.new(seed)
  laws = test_laws()
  term = with_numbers(:apply("c", List.filled_by(12, _ => random_term(edit rng, 2))))
  (catalog, ids) = Catalog.of(laws.flat_outline(term.outline()), laws)
  numbers = Numbers(catalog)
  for id in ids {
    node = catalog.nodes[id]
    if not laws.ignores_order(node.head) { continue }
    in_bag = Bag<Id>(node.arguments).entries.map(entry => entry.item)
    expect numbers.among(id) == in_bag.filter(item => catalog.nodes[item].head.is_number())
  }
}
