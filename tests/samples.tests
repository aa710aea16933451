// Random terms over the model's operators. They use few names, so that subterms often repeat.

import anyorder { Term }
import random { Rng }
import ./model { is_associative, is_commutative }

pub fn one_of(edit rng: Rng, names: [Str]) -> Text { names[rng.below(names.size)] }

pub fn random_operator(edit rng: Rng) -> Text {
  one_of(edit rng, ["f", "a", "c", "ac", "ac", "ac2"])
}

pub fn random_term(edit rng: Rng, depth: Int) -> Term {
  if depth == 0 or rng.below(3) == 0 { return :atom(one_of(edit rng, ["p", "q", "r"])) }
  operator = random_operator(edit rng)
  count = rng.below(4)
  :apply(operator, List.filled_by(count, _ => random_term(edit rng, depth - 1)))
}

// Shuffles and regroups a term's arguments, wherever the laws allow it.
pub fn rearranged(edit rng: Rng, term: Term) -> Term {
  :apply(operator, original) = term else return term
  var arguments = original.map(argument => rearranged(edit rng, argument))
  if is_commutative(operator) { rng.shuffle(edit arguments) }
  if is_associative(operator) and rng.below(2) == 0 {
    start = rng.below(arguments.size + 1)
    end = start + rng.below(arguments.size - start + 1)
    group = Term.apply(operator, copy arguments[start..end])
    arguments.replace_range(start, end, [group])
  }

  :apply(operator, arguments)
}
