// Reads and writes terms as text, such as `plus(a, times(2, ?x), ?rest*)`.

import scan
import ./term { Head, Kind, Token }

// Some editors start a file with this, so it's skipped there. Anywhere else it's part of a name.
const byte_order_mark = "\u{feff}"

// A name with any other character is written in quotes. A variable's name can't have the signs that
// mark a run.
fn is_name_char(c: Char) -> Bool {
  not c.is_space() and not c.is_unsafe_to_print() and c is not '(' | ')' | ',' | '?' | '"'
}

fn is_variable_char(c: Char) -> Bool { is_name_char(c) and c is not '*' | '+' }

internal fn parse(text: Str) -> List<Token> fails scan.ParseError {
  var input = scan.new(text), tokens = List<Token>()
  var unclosed = List<Size>()  // The operators whose arguments are being read.
  _ = input.eat(byte_order_mark)
  loop {
    if unclosed.last() is some(parent) { tokens[parent].arity += 1 }
    head = parse_head(edit input)
    tokens.push(Token { head })
    if head is :operator(_) and not input.eat_token(")") {
      unclosed.push(tokens.size - 1)
      continue
    }

    while not unclosed.is_empty() and input.eat_token(")") { unclosed.pop() }
    if unclosed.is_empty() { break }
    if not input.eat_token(",") {
      fail input.error("expected a comma or a closing parenthesis")
    }
  }

  input.expect_end()
  tokens
}

// Reads an atom, a variable, or an operator with its opening parenthesis.
fn parse_head(edit input: scan.Scanner) -> Head {
  if input.eat_token("?") {
    name = parse_name(edit input, is_variable_char)
    kind: Kind = if input.eat("*") {
      :run
    } else if input.eat("+") {
      :nonempty_run
    } else if input.eat("?number") {
      :number
    } else {
      :single
    }

    return :variable(name, kind)
  }

  name = parse_name(edit input, is_name_char)
  if input.eat_token("(") { :operator(name) } else { :atom(name) }
}

fn parse_name(edit input: scan.Scanner, is_plain: fn(Char) -> Bool) -> Text {
  if input.eat(`"`) { return parse_quoted(edit input) }
  name = input.eat_chars_while(is_plain)
  if name.is_empty() { fail input.error("expected a name") }
  name
}

fn parse_quoted(edit input: scan.Scanner) -> Text {
  var name = ""
  loop {
    name.add(input.eat_until('"'))
    if not input.eat(`"`) { fail input.error("expected a closing quote") }
    if not input.eat(`"`) { return name }
    name.push('"')
  }
}

internal fn write(tokens: [Token]) -> Text {
  var out = ""
  var unwritten = List<Size>()  // How many arguments are left, for each open parenthesis.
  for token in tokens {
    write_head(edit out, token.head)
    if token.arity > 0 {
      unwritten.push(token.arity)
      continue
    }

    if token.head is :operator(_) { out.add(")") }
    while unwritten.pop() is some(count) {
      if count > 1 {
        unwritten.push(count - 1)
        out.add(", ")
        break
      }

      out.add(")")
    }
  }

  out
}

fn write_head(edit out: Text, head: Head) {
  is_first = out.is_empty()
  match head {
    :atom(name) => out.add(spelling(name, is_name_char, is_first))
    :operator(name) => out.add("{spelling(name, is_name_char, is_first)}(")
    :variable(name, kind) => out.add("?{spelling(name, is_variable_char)}{kind.suffix}")
    :literal(_, _) => panic("no term has a literal")
  }
}

fn spelling(name: Str, is_plain: fn(Char) -> Bool, starts_text: Bool = false) -> Text {
  would_lose_mark = starts_text and name.starts_with(byte_order_mark)
  if not name.is_empty() and name.chars.all(is_plain) and not would_lose_mark { return name }
  `"` + name.replace(`"`, `""`) + `"`
}
