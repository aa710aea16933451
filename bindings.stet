// The values of a pattern's variables, and putting them into a template.

import ./term { Kind, Term, pop_arguments }

pub type Value = term(Term) | run(List<Term>)

// The keys are the variables' names, without `?`, `*` or `+`.
pub data Bindings { values: Map<Text, Value> = Map() }

// What's wrong with the way that a pattern or a template uses a variable, which the case names.
pub type BadVariable = unbound(Text) | wrong_kind(Text) | run_at_top(Text)

BadVariable is Shown {
  fn text(self) -> Text {
    match self {
      :unbound(name) => "nothing gives ?{name} a value"
      :wrong_kind(name) => "?{name} is used as more than one kind of variable"
      :run_at_top(name) => "?{name} is a run, so it has to be among an operator's arguments"
    }
  }
}

Bindings is Shown {
  fn text(self) -> Text {
    "\{{@values.map((name, value) => "{name} = {value}").join(", ")}}"
  }
}

Value is Shown {
  fn text(self) -> Text {
    match self {
      :term(term) => "{term}"
      :run(terms) => "{terms}"
    }
  }
}

// Returns a single variable's value, or none if there's no single variable with that name.
pub fn Bindings.term(self, name: Str) -> read Term? {
  if @values.get(name) is some(:term(term)) { term } else { none }
}

// Returns a run variable's value, or none if there's no run variable with that name.
pub fn Bindings.run(self, name: Str) -> [Term]? {
  if @values.get(name) is some(:run(terms)) { terms } else { none }
}

// Returns the template with each variable replaced by its value. A run is spliced in among its
// operator's other arguments. The result isn't flattened.
pub fn Bindings.substitute(self, template: Term) -> Term fails BadVariable {
  if template is :variable(name, kind) and kind != :single { fail :run_at_top(name) }

  // Each entry is what one subterm of the template has become.
  var built = List<List<Term>>()
  for token in reverse template.outline() {
    var arguments = List<Term>()
    for terms in pop_arguments(edit built, token.arity) { arguments.append(terms) }
    built.push(match token.head {
      :variable(name, kind) => @terms_for(name, kind)
      :atom(_) | :operator(_) => [token.head.with_arguments(arguments)]
    })
  }

  built[0].pop() else panic("only a run can become no terms")
}

fn Bindings.terms_for(self, name: Str, kind: Kind) -> List<Term> fails BadVariable {
  value = @values.get(name) else fail :unbound(name)
  match (kind, value) {
    (:single, :term(term)) => [term]
    (:run, :run(terms)) => terms
    (:nonempty_run, :run(terms)) if not terms.is_empty() => terms
    else => fail :wrong_kind(name)
  }
}
