import anyorder { Laws, ParseError, Pattern, Term, parse }

test "each kind of term is read" {
  expect parse(" + ( 1.5,π , f(), ?x, ?xs*, ?ys+, ?n?number )\n") == :apply("+", [
    :atom("1.5"),
    :atom("π"),
    :apply("f", []),
    :variable("x", :single),
    :variable("xs", :run),
    :variable("ys", :nonempty_run),
    :variable("n", :number),
  ])
}

test "an odd name is written in quotes" {
  text = `"a b"("", "say ""hi""", ?"x*"*, *)`
  expect parse(text)
    == :apply("a b", [:atom(""), :atom(`say "hi"`), :variable("x*", :run), :atom("*")])
  expect "{parse(text)}" == text
}

test "text that isn't one term is refused" {
  text =
    each("", "f(", "f(a", "f(a,)", "f(,a)", "f(a b)", "a b", "f(a))", "?", "? x", "?f(a)", `"a`)
  expect parse(text) fails ParseError { .. }
}

test "an error says where it is" {
  expect parse("f(a,\n  b c)") fails ParseError { line: 2, column: 5, .. }
}

test "any term is read back as it was written" (term: Term) { expect parse("{term}") == term }

test "a term may be very deep" {
  text = "s(".repeat(50_000) + "0" + ")".repeat(50_000)
  expect "{parse(text)}" == text
}

const mark = "\u{feff}"

test "a byte order mark at the start of a text is skipped" {
  sum = parse("{mark}plus(a, b)")
  expect sum == parse("plus(a, b)")

  pattern = Pattern(Laws(["plus"], ["plus"]), parse("plus(?x, b)"))
  expect pattern.matches(sum).map(bindings => "{bindings}") == [`{x = a}`]
  expect parse("{mark}?x") == :variable("x", :single)
  expect parse(each("", mark)) fails ParseError { message: "expected a name", .. }
}

test "a name may still start with a byte order mark" {
  atom = Term.atom("{mark}a")
  expect atom != parse("a") and parse("{atom}") == atom
}

// Puts some marks in front of each of the term's names.
fn marked(term: Term, marks: Str) -> Term {
  match term {
    :atom(name) => :atom(marks + name)
    :variable(name, kind) => :variable(marks + name, kind)
    :apply(name, arguments) => :apply(marks + name, arguments.map(each => marked(each, marks)))
  }
}

test "any term is read back, whether or not an editor has put a mark before it" (plain: Term) {
  term = marked(plain, mark.repeat(each(0..3)))
  expect parse("{each("", mark, "{mark} ")}{term}") == term
}

test "a mark anywhere else is part of a name, and needs no quotes" {
  expect parse(each("{mark}{mark}a", " {mark}a")) == :atom("{mark}a")

  text = "f{mark}({mark}a, {mark}(), ?{mark}x)"
  expect parse(text)
    == :apply("f{mark}", [:atom("{mark}a"), :apply(mark, []), :variable("{mark}x", :single)])
  expect "{parse(text)}" == text
}

test "an error's position is in the text that was given, mark and all" {
  expect parse("{mark}f(a b)") fails ParseError { offset: 7, line: 1, column: 6, .. }
}
