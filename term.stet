// Terms, and their outlines.
//
// An outline lists a term's nodes in the order that they're written. The package works on outlines
// and never recurses, so a term may be nested as deeply as memory allows.

import ./syntax
import ./tree {
  all_written, first_is_written, is_outline, marks, node, reads_back, tree_at, tree_of, trees_from,
  written,
}

// A pattern is a term with variables in it. In a subject, a variable is just another leaf.
pub type Term = atom(Text) | apply(Text, List<Term>) | variable(Text, Kind)

// What a variable captures, and what follows its name when it's written.
pub table Kind | suffix: Str {
  single       | ""
  run          | "*"
  nonempty_run | "+"
  number       | "?number"
}

internal fn Kind.is_run(self) -> Bool { self is :run | :nonempty_run }

Term is Shown {
  fn text(self) -> Text { syntax.write(@outline()) }
}

// A term's top node, without its arguments. A literal is a variable inside a value that's been
// written into a pattern (given.stet). It captures nothing, and only matches a subject's own leaf.
internal type Head = atom(Text) | operator(Text) | variable(Text, Kind) | literal(Text, Kind)

internal fn Head.name(self) -> Str {
  match self {
    :atom(name) | :operator(name) | :variable(name, _) | :literal(name, _) => name
  }
}

// The head that a subject has where it matches this one.
internal fn Head.in_subject(self) -> Head {
  if self is :literal(name, kind) { :variable(name, kind) } else { self }
}

// Whether this is an atom of digits, perhaps with a `-` in front, and perhaps followed by a `.` and
// more digits.
internal fn Head.is_number(self) -> Bool { self is :atom(name) and is_numeral(name) }

internal fn is_numeral(name: Str) -> Bool {
  (whole, fraction) = name.trim_prefix("-").cut('.')
  are_digits(whole) and (fraction is not some(digits) or are_digits(digits))
}

fn are_digits(text: Str) -> Bool {
  not text.is_empty() and text.bytes.all(byte => byte.is_digit())
}

// One node of an outline. The outlines of its `arity` arguments come straight after it.
internal data Token { head: Head, arity: Size = 0 }

internal fn Term.outline(self) -> List<Token> {
  claim is_outline(result, tree_of(self))

  var tokens = List<Token>(), waiting = List<read Term>()
  waiting.push(self)
  while waiting.pop() is some(term) {
    invariant marks(tokens) + all_written(waiting.reversed().map(each => tree_of(each)))
      == written(tree_of(self))

    proof first_is_written([tree_of(term)] + waiting.reversed().map(each => tree_of(each)))
    match term {
      :atom(name) => tokens.push(Token { head: :atom(name) })
      :variable(name, kind) => tokens.push(Token { head: :variable(name, kind) })
      :apply(name, arguments) => {
        tokens.push(Token { head: :operator(name), arity: arguments.size })
        spec earlier = waiting.reversed().map(each => tree_of(each))
        for at, argument in reverse arguments {
          invariant waiting.reversed().map(each => tree_of(each))
            == arguments[at..].map(each => tree_of(each)) + earlier

          waiting.push(argument)
        }
      }
    }
  }

  proof reads_back(tokens, 0, [tree_of(self)])
  tokens
}

internal fn from_outline(tokens: [Token]) -> Term {
  claim tree_of(result) == tree_at(tokens, 0)

  var built = List<Term>()
  for at, token in reverse tokens {
    invariant built.reversed().map(each => tree_of(each)) == trees_from(tokens, at)

    arguments = pop_arguments(edit built, token.arity)
    built.push(token.head.with_arguments(arguments))
  }

  built.pop() else panic("an outline has a root")
}

internal fn Head.with_arguments(self, take arguments: List<Term>) -> Term {
  claim tree_of(result) == node(self, (old arguments).map(each => tree_of(each)))

  match self {
    :atom(name) => :atom(name)
    :variable(name, kind) => :variable(name, kind)
    :operator(name) => :apply(name, arguments)
    :literal(_, _) => panic("no term has a literal")
  }
}

// Takes a node's arguments off the stack of a pass that reads an outline backward.
internal fn pop_arguments<T: Owned>(edit stack: List<T>, arity: Size) -> List<T> {
  claim identical((old stack).reversed(), result + stack.reversed()) and result.size == arity

  var arguments = stack.split_off(stack.size - arity)
  arguments.reverse()
  arguments
}
