// Rewriting as a caller would write it, starting again from the top for each step. The order of one
// place's portions comes from `Pattern.portions`, and everything else from the model.

import anyorder { Bindings, Pattern, Portion, RewriteRule, RewriteStep, Term }
import ./model { cuts, flat, is_associative, model_substitute, normal, test_laws }

// Returns the portions that are the whole of a flat term, or a group of its own arguments.
pub fn portions_at_top(pattern: Term, term: Term) -> List<Portion> {
  hole = Term.atom("_")
  Pattern(test_laws(), pattern).portions(term).filter(portion => {
    :apply(operator, left) = portion.replace(hole) else return true
    left.has(hole)
      and is_associative(operator)
      and portion.term() is :apply(inner, _)
      and inner == operator
  })
}

// The positions of the arguments that lead down to a place.
type Place = List<Size>

fn places(term: Term) -> List<Place> {
  var all = List<Place>()
  if term is :apply(_, arguments) {
    for at, argument in arguments {
      for inner in places(argument) { all.push([Size(at)] + inner) }
    }
  }

  all.push([])
  all
}

fn subterm(term: Term, place: [Size]) -> Term {
  if term is :apply(_, arguments) and place is [at, ..] {
    subterm(arguments[at], place[1..])
  } else {
    term
  }
}

fn with_subterm(term: Term, place: [Size], new: Term) -> Term {
  at = place.first() else return new
  :apply(operator, arguments) = term else panic("a place only leads through operators")
  changed = with_subterm(arguments[at], place[1..], new)
  :apply(operator, arguments[..at] + [changed] + arguments[at + 1..])
}

pub fn pattern_of(rule: RewriteRule) -> Term {
  match rule {
    :replace(pattern, _) | :compute(pattern, _) => pattern
  }
}

fn replacement_of(rule: RewriteRule, bindings: Bindings) -> Term? {
  match rule {
    :replace(_, template) => model_substitute(template, bindings)[0]
    :compute(_, function) => function(bindings)
  }
}

// Returns a flat term's next step, and the term after it.
pub fn reference_step(rules: [RewriteRule], term: Term) -> (RewriteStep, Term)? {
  for place in places(term) {
    for at, rule in rules {
      for portion in portions_at_top(pattern_of(rule), subterm(term, place)) {
        replacement = replacement_of(rule, portion.bindings) else continue
        after = flat(with_subterm(term, place, portion.replace(replacement)))
        if normal(after) == normal(term) { continue }
        step = RewriteStep {
          rule: at,
          bindings: portion.bindings,
          portion: portion.term(),
          replacement,
        }

        return (step, after)
      }
    }
  }

  none
}

// Whether putting the step's replacement in place of its portion can turn one term into the other.
pub fn leads_to(before: Term, step: RewriteStep, after: Term) -> Bool {
  grouping = if step.portion is :apply(operator, _) { operator[..] } else { "" }
  cuts(before, grouping).any(((left, portion)) => {
    portion == step.portion and flat(filled(left, step.replacement)) == after
  })
}

fn filled(term: Term, replacement: Term) -> Term {
  match term {
    :atom("_") => replacement
    :apply(operator, arguments) =>
      :apply(operator, arguments.map(each => filled(each, replacement)))
    else => term
  }
}
