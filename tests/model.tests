// A slow, plain model of the laws and of matching. It shares only its types with the package.

import anyorder { Bindings, Laws, Term, Value }

// Each operator is named for its laws: `a` and `a2` are associative, `c` and `c2` are commutative,
// `ac` and `ac2` are both, and `f` and `g` are neither.
pub fn test_laws() -> Laws {
  Laws(associative: ["a", "a2", "ac", "ac2"], commutative: ["c", "c2", "ac", "ac2"])
}

pub fn is_associative(operator: Str) -> Bool { operator.starts_with("a") }
pub fn is_commutative(operator: Str) -> Bool { operator.contains("c") }

pub fn flat(term: Term) -> Term {
  :apply(operator, arguments) = term else return term
  var spliced = List<Term>()
  for argument in arguments.map(flat) {
    if argument is :apply(inner, nested) and inner == operator and is_associative(operator) {
      spliced.extend(nested)
    } else {
      spliced.push(argument)
    }
  }

  :apply(operator, spliced)
}

// Terms that are equal up to the laws have the same normal form.
pub fn normal(term: Term) -> Term {
  :apply(operator, arguments) = flat(term) else return term
  inner = arguments.map(normal)
  :apply(operator, if is_commutative(operator) { in_order(inner) } else { inner })
}

pub fn in_order(terms: [Term]) -> List<Term> { terms.sorted_by(term => "{term}") }

// Tries every order of a commutative operator's arguments, and every way to cut them up. Returns a
// description of each match.
pub fn model_matches(pattern: Term, subject: Term) -> Set<Text> {
  found = match_term(flat(pattern), normal(subject), Bindings {})
  Set.of(found.map(bindings => describe(pattern, bindings)))
}

// Gives the same text for bindings that are equal up to the laws.
pub fn describe(pattern: Term, bindings: Bindings) -> Text {
  lines = bindings.values.map((name, value) => match value {
    :term(term) => "{name} = {normal(term)}"
    :run(terms) if has_order(pattern, name) => "{name} = {terms.map(normal)}"
    :run(terms) => "{name} = {in_order(terms.map(normal))}"
  })

  lines.sorted().join("; ")
}

fn has_order(pattern: Term, run: Str) -> Bool {
  :apply(operator, arguments) = pattern else return false
  arguments.any(argument => match argument {
    :variable(name, _) => name == run and not is_commutative(operator)
    else => has_order(argument, run)
  })
}

pub fn is_number(term: Term) -> Bool {
  :atom(name) = term else return false

  // Each stretch of digits becomes one 9.
  var shape = name.bytes.map(byte => if byte is '0'..='9' { u8('9') } else { byte })
  for at in reverse 1..shape.size {
    if shape[at] == '9' and shape[at - 1] == '9' { shape.remove(at) }
  }

  shape.utf8_lossy() is "9" | "-9" | "9.9" | "-9.9"
}

fn match_term(pattern: Term, subject: Term, so_far: Bindings) -> List<Bindings> {
  match (pattern, subject) {
    (:variable(_, :number), _) if not is_number(subject) => []
    (:variable(name, _), _) => bind(name, :term(normal(subject)), so_far)
    (:apply(operator, parts), :apply(other, arguments)) if operator == other => {
      orders = if is_commutative(operator) { permutations(arguments) } else { [arguments] }
      var found = List<Bindings>()
      for order in orders {
        for bindings in match_list(operator, parts, order, so_far) { found.push_unique(bindings) }
      }

      found
    }
    else => if pattern == subject { [so_far] } else { [] }
  }
}

fn match_list(operator: Str, parts: [Term], arguments: [Term], so_far: Bindings) -> List<Bindings> {
  part = parts.first() else return if arguments.is_empty() { [so_far] } else { [] }
  var found = List<Bindings>()
  for count in 0..=arguments.size {
    for bindings in match_run(operator, part, arguments[..count], so_far) {
      found.append(match_list(operator, parts[1..], arguments[count..], bindings))
    }
  }

  found
}

fn match_run(operator: Str, part: Term, run: [Term], so_far: Bindings) -> List<Bindings> {
  match part {
    :variable(name, :run) => bind(name, :run(copy run), so_far)
    :variable(name, :nonempty_run) if run.size > 0 => bind(name, :run(copy run), so_far)
    :variable(_, :single) if run.size > 1 and is_associative(operator) =>
      match_term(part, :apply(operator, copy run), so_far)
    else => if run.size == 1 { match_term(part, run[0], so_far) } else { [] }
  }
}

fn bind(name: Str, value: Value, so_far: Bindings) -> List<Bindings> {
  var bindings = copy so_far
  if bindings.values.get_or_insert(name, value) == value { [bindings] } else { [] }
}

fn permutations(terms: [Term]) -> List<List<Term>> {
  if terms.is_empty() { return [[]] }
  var all = List<List<Term>>()
  for at, term in terms {
    if terms[..at].has(term) { continue }
    for rest in permutations(terms[..at] + terms[at + 1..]) { all.push([term] + rest) }
  }

  all
}

pub fn model_substitute(template: Term, bindings: Bindings) -> List<Term> {
  match template {
    :atom(_) => [template]
    :apply(operator, arguments) => [
      :apply(operator, arguments.flat_map(argument => model_substitute(argument, bindings))),
    ]
    :variable(name, _) => match bindings.values.get(name) else panic("each variable is bound") {
      :term(term) => [term]
      :run(terms) => terms
    }
  }
}

// Returns a pattern with the given values written in. Their variables become atoms, as the
// subject's then have to.
pub fn written_in(pattern: Term, given: Bindings) -> List<Term> {
  match pattern {
    :variable(name, _) if given.values.has(name) =>
      model_substitute(pattern, given).map(without_variables)
    :apply(operator, arguments) => [
      :apply(operator, arguments.flat_map(argument => written_in(argument, given))),
    ]
    else => [pattern]
  }
}

// Turns each variable into an atom that's named for how it's written.
pub fn without_variables(term: Term) -> Term {
  match term {
    :atom(_) => term
    :variable(name, kind) => :atom("?{name}{kind.suffix}")
    :apply(operator, arguments) => :apply(operator, arguments.map(without_variables))
  }
}

// Returns each way to cut a portion out of a flat term: what's left, with `_` in the portion's
// place, and the portion itself. Only `grouping`'s arguments are grouped.
pub fn cuts(term: Term, grouping: Str) -> List<(Term, Term)> {
  var all: List<(Term, Term)> = [(:atom("_"), term)]
  :apply(operator, arguments) = term else return all
  for at, argument in arguments {
    for (left, portion) in cuts(argument, grouping) {
      all.push((:apply(operator, arguments[..at] + [left] + arguments[at + 1..]), portion))
    }
  }

  if operator != grouping or not is_associative(operator) { return all }
  for mask in 1..(1 << arguments.size) - 1 {
    var left = List<Term>(), inside = List<Term>(), positions = List<Int>()
    for at, argument in arguments {
      if ((mask >> at) & 1) == 0 {
        left.push(argument)
        continue
      }

      if inside.is_empty() { left.push(:atom("_")) }
      inside.push(argument)
      positions.push(at)
    }

    is_unbroken = positions[positions.size - 1] - positions[0] < positions.size
    if is_commutative(operator) or is_unbroken {
      all.push((:apply(operator, left), :apply(operator, inside)))
    }
  }

  all
}
