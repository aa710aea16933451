import anyorder { Bindings, parse }

fn sample() -> Bindings {
  var bindings = Bindings {}
  bindings.values["x"] = :term(parse("f(?y)"))
  bindings.values["xs"] = :run([parse("p"), parse("q")])
  bindings.values["no"] = :run([])
  bindings
}

fn substituted(template: Str) -> Text { "{sample().substitute(parse(template))}" }

test substituted {
  "?x"                      => "f(?y)"
  "g(?xs*, r, h(?x, ?xs+))" => "g(p, q, r, h(f(?y), p, q))"
  "g(?no*)"                 => "g()"
  "x"                       => "x"
}

test "a variable that the bindings can't fill is refused" {
  expect substituted("g(?y)") fails :unbound("y")
  expect substituted("g(?x*)") fails :wrong_kind("x")
  expect substituted("g(?xs)") fails :wrong_kind("xs")
  expect substituted("g(?no+)") fails :wrong_kind("no")
  expect substituted("?xs*") fails :run_at_top("xs")
}

test "values are read by name and kind" {
  bindings = sample()
  expect bindings.term("x") == parse("f(?y)") and bindings.run("xs")?.size == 2
  expect bindings.term("xs") is none and bindings.run("x") is none and bindings.term("y") is none
  expect "{bindings}" == `{x = f(?y), xs = [p, q], no = []}`
}
