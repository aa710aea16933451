// The values of a pattern's variables, and putting them into a template.

part proofs/bindings

import ./equality {
  alike_is_equal, are_alike, are_equal, group_is_alike, normal, normal_arguments, normal_is_alike,
  reordering_pieces, stays_alike, ungrouped,
}
import ./laws { Laws }
import ./term { Head, Kind, Term, Token, is_numeral, pop_arguments }
import ./tree { Tree, is_outline, node, reads_token, tree_at, tree_of, trees_from, trees_of }

pub type Value = term(Term) | run(List<Term>)

// The keys are the variables' names, without `?`, `*`, `+` or `?number`.
pub data Bindings { values: Map<Text, Value> = Map() }

// What's wrong with the way that a pattern or a template uses a variable, which the case names.
pub type BadVariable = unbound(Text) | wrong_kind(Text) | run_at_top(Text)

BadVariable is Shown {
  fn text(self) -> Text {
    match self {
      :unbound(name) => "nothing gives ?{name} a value"
      :wrong_kind(name) =>
        "?{name} is used as more than one kind of variable, or has a value that doesn't suit it"
      :run_at_top(name) => "?{name} is a run, so it has to be among an operator's arguments"
    }
  }
}

Bindings is Shown {
  fn text(self) -> Text {
    "\{{@values.map((name, value) => "{name} = {value}").join(", ")}}"
  }
}

Value is Shown {
  fn text(self) -> Text {
    match self {
      :term(term) => "{term}"
      :run(terms) => "{terms}"
    }
  }
}

// Returns a single variable's value, or none if there's no single variable with that name.
pub fn Bindings.term(self, name: Str) -> read Term? {
  if @values.get(name) is some(:term(term)) { term } else { none }
}

// Returns a run variable's value, or none if there's no run variable with that name.
pub fn Bindings.run(self, name: Str) -> [Term]? {
  if @values.get(name) is some(:run(terms)) { terms } else { none }
}

// What a template becomes. That's one tree, unless the template is a run or has no value.
internal spec fn Bindings.filled(self, template: Tree) -> [Tree] {
  if template.head is :variable(name, _) {
    return if @values.get(name) is some(value) { value.trees() } else { [] }
  }

  [node(template.head.in_subject(), template.arguments.flat_map(each => @filled(each)))]
}

// Whether each of the template's variables has a value of its kind.
internal spec fn Bindings.can_fill(self, template: Tree) -> Bool {
  if template.head is :variable(name, kind) { return @values.get(name)?.suits(kind) == true }
  every each in template.arguments { @can_fill(each) }
}

internal spec fn Value.suits(self, kind: Kind) -> Bool {
  match self {
    :term(term) => kind == :single or (kind == :number and tree_of(term).head.is_number())
    :run(terms) => kind == :run or (kind == :nonempty_run and terms.size > 0)
  }
}

internal spec fn Value.trees(self) -> [Tree] {
  match self {
    :term(term) => [tree_of(term)]
    :run(terms) => trees_of(terms)
  }
}

// Returns the template with each variable replaced by its value. A run is spliced in among its
// operator's other arguments. The result isn't flattened.
pub fn Bindings.substitute(self, template: Term) -> Term fails BadVariable {
  claim if succeeds { [tree_of(result)] == @filled(tree_of(template)) }
  claim if @can_fill(tree_of(template)) and template is not :variable(_, :run | :nonempty_run) {
    succeeds
  }

  if template is :variable(name, kind) and kind.is_run() { fail :run_at_top(name) }

  // Each entry is what one subterm of the template has become.
  var built = List<List<Term>>()
  tokens = template.outline()
  for at, token in reverse tokens {
    invariant built.reversed().map(terms => trees_of(terms))
      == trees_from(tokens, at).map(tree => @filled(tree))
    invariant if at < tokens.size and tokens[at].head is not :variable(_, :run | :nonempty_run) {
      built.last()?.size == 1
    }

    proof reads_token(tokens, at)
    proof subterms_can_be_filled(self, tokens, at)
    spec templates = tree_at(tokens, at).arguments
    var arguments = List<Term>()
    pieces = pop_arguments(edit built, token.arity)
    prove pieces.map(terms => trees_of(terms)) == templates.map(tree => @filled(tree))
    for done, terms in take pieces {
      invariant trees_of(arguments) == @all_filled(templates[..done])

      arguments.append(terms)
    }

    built.push(match token.head {
      :variable(name, kind) => @terms_for(name, kind)
      :atom(_) | :operator(_) | :literal(_, _) => [token.head.with_arguments(arguments)]
    })
  }

  built[0].pop() else panic("only a run can become no terms")
}

internal fn Bindings.terms_for(self, name: Str, kind: Kind) -> List<Term> fails BadVariable {
  claim succeeds == (@values.get(name)?.suits(kind) == true)
  claim if succeeds {
    trees_of(result) == @values[name].trees() and (kind.is_run() or result.size == 1)
  }

  value = @values.get(name) else fail :unbound(name)
  match (kind, value) {
    (:single, :term(term)) => [term]
    (:number, :term(:atom(digits))) if is_numeral(digits) => [:atom(digits)]
    (:run, :run(terms)) => terms
    (:nonempty_run, :run(terms)) if not terms.is_empty() => terms
    else => fail :wrong_kind(name)
  }
}
