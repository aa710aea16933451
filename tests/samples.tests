// Random terms over the model's operators. They use few names, so that subterms often repeat.

import anyorder { Bindings, Term }
import random { Rng }
import ./model { flat, model_substitute, is_associative, is_commutative }

pub fn one_of(edit rng: Rng, names: [Str]) -> Text { names[rng.below(names.size)] }

pub fn random_operator(edit rng: Rng) -> Text {
  if rng.below(8) == 0 { return one_of(edit rng, ["g", "a2", "c2"]) }
  one_of(edit rng, ["f", "a", "c", "ac", "ac", "ac2"])
}

pub fn random_term(edit rng: Rng, depth: Int) -> Term {
  if depth == 0 or rng.below(3) == 0 {
    // Now and then an atom has the name of an operator or a variable.
    return :atom(
      one_of(edit rng, if rng.below(10) == 0 { ["ac", "a", "x"] } else { ["p", "q", "r"] })
    )
  }

  operator = random_operator(edit rng)
  count = rng.below(4)
  :apply(operator, List.filled_by(count, _ => random_term(edit rng, depth - 1)))
}

// Shuffles and regroups a term's arguments, wherever the laws allow it.
pub fn rearranged(edit rng: Rng, term: Term) -> Term {
  :apply(operator, original) = term else return term
  var arguments = original.map(argument => rearranged(edit rng, argument))
  if is_commutative(operator) { rng.shuffle(edit arguments) }
  if is_associative(operator) and rng.below(2) == 0 {
    start = rng.below(arguments.size + 1)
    end = start + rng.below(arguments.size - start + 1)
    group = Term.apply(operator, copy arguments[start..end])
    arguments.replace_range(start, end, [group])
  }

  :apply(operator, arguments)
}

pub fn random_pattern(edit rng: Rng, depth: Int) -> Term {
  operator = random_operator(edit rng)
  count = if rng.below(10) == 0 { rng.below(5) } else { 2 + rng.below(2) }
  :apply(operator, List.filled_by(count, _ => match rng.below(if depth > 0 { 10 } else { 6 }) {
    0 => random_term(edit rng, 1)
    1..=3 => :variable(one_of(edit rng, ["x", "x", "y", "z"]), :single)
    4 => :variable(one_of(edit rng, ["r", "r", "s"]), :run)
    5 => if rng.below(2) == 0 { :variable("r", :run) } else { :variable("n", :nonempty_run) }
    else => random_pattern(edit rng, depth - 1)
  }))
}

pub fn random_bindings(edit rng: Rng) -> Bindings {
  var bindings = Bindings {}
  for name in ["x", "y", "z"] { bindings.values[name] = :term(random_term(edit rng, 1)) }
  for (name, least) in [("r", 0), ("s", 0), ("n", 1)] {
    count = least + rng.below(3 - least)
    bindings.values[name] = :run(List.filled_by(count, _ => random_term(edit rng, rng.below(2))))
  }

  bindings
}

// Returns a pattern and a subject that often matches it, and otherwise nearly does. They're small
// enough for the model.
pub fn random_problem(edit rng: Rng) -> (Term, Term) {
  loop {
    pattern = random_pattern(edit rng, 1 + rng.below(2))
    var subject = model_substitute(pattern, random_bindings(edit rng))[0]
    if rng.below(3) == 0 { subject = disturbed(edit rng, subject) }
    if order_count(flat(subject)) <= 2000.0 { return (pattern, rearranged(edit rng, subject)) }
  }
}

// Turns some atoms into numbers, and `?x` and `?y` into variables for numbers.
pub fn with_numbers(term: Term) -> Term {
  match term {
    :atom("p") => :atom("1")
    :atom("q") => :atom("-2.5")
    :variable(name, :single) if name != "z" => :variable(name, :number)
    :apply(operator, arguments) => :apply(operator, arguments.map(with_numbers))
    else => term
  }
}

// Adds, drops or swaps an argument somewhere in the term.
pub fn disturbed(edit rng: Rng, term: Term) -> Term {
  :apply(operator, original) = term else return random_term(edit rng, 1)
  var arguments = copy original
  at = rng.below(arguments.size + 1)
  if at == arguments.size {
    // A variable in a subject is just a leaf, even if the pattern has one like it.
    leaf = if rng.below(2) == 0 { Term.variable("x", :single) } else { Term.variable("r", :run) }
    arguments.push(if rng.below(4) == 0 { leaf } else { random_term(edit rng, 1) })
  } else {
    match rng.below(4) {
      0 => arguments.remove(at)
      1 => arguments.swap(at, 0)
      else => arguments[at] = disturbed(edit rng, original[at])
    }
  }

  :apply(operator, arguments)
}

// How many ways there are to order the arguments of all the term's commutative operators.
fn order_count(term: Term) -> F64 {
  :apply(operator, arguments) = term else return 1.0
  var count = 1.0
  for at, argument in arguments {
    count *= order_count(argument) * if is_commutative(operator) { F64(at + 1) } else { 1.0 }
  }

  count
}

// Like `random_problem`, but the likely match is among other arguments, or deeper in the subject.
pub fn random_portion_problem(edit rng: Rng) -> (Term, Term) {
  loop {
    (pattern, inner) = random_problem(edit rng)
    var arguments = List.filled_by(rng.below(3), _ => random_term(edit rng, 1))
    arguments.insert(rng.below(arguments.size + 1), inner)
    operator = if rng.below(3) > 0 { top_operator(pattern) } else { random_operator(edit rng) }
    subject = Term.apply(operator, arguments)
    if is_small(flat(subject)) { return (pattern, subject) }
  }
}

// Whether the model can go through all of a flat term's portions.
pub fn is_small(term: Term) -> Bool { order_count(term) <= 200.0 and widest(term) <= 7 }

pub fn top_operator(term: Term) -> Text {
  :apply(operator, _) = term else panic("a random pattern starts with an operator")
  operator
}

fn widest(term: Term) -> Int {
  :apply(_, arguments) = term else return 0
  max(arguments.size, arguments.map(widest).max() else 0)
}

// Returns a term that flattening leaves whole, whichever operator it's put under.
fn random_argument(edit rng: Rng) -> Term {
  atom = Term.atom("p{rng.below(6)}")
  if rng.below(4) == 0 { :apply(one_of(edit rng, ["f", "c"]), [atom, :atom("q")]) } else { atom }
}

fn random_arguments(edit rng: Rng, least: Size) -> List<Term> {
  count = least + rng.below(5)
  List.filled_by(count, _ => random_argument(edit rng))
}

// Returns large values for the variables in a pattern.
pub fn plant(edit rng: Rng, pattern: Term, edit bindings: Bindings) {
  match pattern {
    :atom(_) => {}
    :apply(_, arguments) => for argument in arguments { plant(edit rng, argument, edit bindings) }
    :variable(name, :run) => bindings.values[name] = :run(random_arguments(edit rng, 0))
    :variable(name, :nonempty_run) => bindings.values[name] = :run(random_arguments(edit rng, 1))
    :variable(name, :number) => bindings.values[name] = :term(:atom("{rng.below(6)}"))
    :variable(name, :single) => {
      operator = one_of(edit rng, ["f", "a", "c", "ac", "ac", "ac2"])
      bindings.values[name] = :term(:apply(operator, random_arguments(edit rng, 2)))
    }
  }
}

// Returns a subject that the pattern matches, often in many ways.
pub fn instance(edit rng: Rng, pattern: Term) -> Term {
  var bindings = Bindings {}
  plant(edit rng, pattern, edit bindings)
  model_substitute(pattern, bindings)[0]
}
