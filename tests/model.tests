// A slow, plain model of the laws. It shares only its types with the package.

import anyorder { Laws, Term }

// Each operator is named for its laws: `a` is associative, `c` is commutative, `ac` and `ac2` are
// both, and `f` is neither.
pub fn test_laws() -> Laws {
  Laws(associative: ["a", "ac", "ac2"], commutative: ["c", "ac", "ac2"])
}

pub fn is_associative(operator: Str) -> Bool { operator.starts_with("a") }
pub fn is_commutative(operator: Str) -> Bool { operator.contains("c") }

pub fn flat(term: Term) -> Term {
  :apply(operator, arguments) = term else return term
  var spliced = List<Term>()
  for argument in arguments.map(flat) {
    if argument is :apply(inner, nested) and inner == operator and is_associative(operator) {
      spliced.extend(nested)
    } else {
      spliced.push(argument)
    }
  }

  :apply(operator, spliced)
}

// Terms that are equal up to the laws have the same normal form.
pub fn normal(term: Term) -> Term {
  :apply(operator, arguments) = flat(term) else return term
  inner = arguments.map(normal)
  :apply(operator, if is_commutative(operator) { in_order(inner) } else { inner })
}

pub fn in_order(terms: [Term]) -> List<Term> { terms.sorted_by(term => "{term}") }
