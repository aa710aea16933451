// Terms, and their outlines.
//
// An outline lists a term's nodes in the order that they're written. The package works on outlines
// and never recurses, so a term may be nested as deeply as memory allows.

import ./syntax

// A pattern is a term with variables in it. In a subject, a variable is just another leaf.
pub type Term = atom(Text) | apply(Text, List<Term>) | variable(Text, Kind)

// What a variable captures, and what follows its name when it's written.
pub table Kind | suffix: Str {
  single       | ""
  run          | "*"
  nonempty_run | "+"
}

Term is Shown {
  fn text(self) -> Text { syntax.write(@outline()) }
}

// A term's top node, without its arguments.
internal type Head = atom(Text) | operator(Text) | variable(Text, Kind)

// One node of an outline. The outlines of its `arity` arguments come straight after it.
internal data Token { head: Head, arity: Size = 0 }

internal fn Term.outline(self) -> List<Token> {
  var tokens = List<Token>(), waiting = List<read Term>()
  waiting.push(self)
  while waiting.pop() is some(term) {
    match term {
      :atom(name) => tokens.push(Token { head: :atom(name) })
      :variable(name, kind) => tokens.push(Token { head: :variable(name, kind) })
      :apply(name, arguments) => {
        tokens.push(Token { head: :operator(name), arity: arguments.size })
        for argument in reverse arguments { waiting.push(argument) }
      }
    }
  }

  tokens
}

internal fn from_outline(tokens: [Token]) -> Term {
  var built = List<Term>()
  for token in reverse tokens {
    arguments = pop_arguments(edit built, token.arity)
    built.push(token.head.with_arguments(arguments))
  }

  built.pop() else panic("an outline has a root")
}

internal fn Head.with_arguments(self, take arguments: List<Term>) -> Term {
  match self {
    :atom(name) => :atom(name)
    :variable(name, kind) => :variable(name, kind)
    :operator(name) => :apply(name, arguments)
  }
}

// Takes a node's arguments off the stack of a pass that reads an outline backward.
internal fn pop_arguments<T: Owned>(edit stack: List<T>, arity: Size) -> List<T> {
  var arguments = stack.split_off(stack.size - arity)
  arguments.reverse()
  arguments
}
