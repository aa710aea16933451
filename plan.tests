import ./parts { parts_of }
import ./syntax
import ./tests/model { test_laws }

// Describes each step of a pattern's plan by what it does, and the head of the part that it's
// about.
fn steps(pattern: Str) -> Text {
  laws = test_laws()
  parts = parts_of(laws.flat_outline(syntax.parse(pattern)), laws)
  plan = Plan(parts, parts.size - 1)
  plan.steps
    .map(step => {
      (verb, part) = match step {
        :open_span(open) => ("open", open.part)
        :look_up(part) => ("look up", part)
        :check_number(part) => ("check", part)
        :find(cut) => ("find", cut.part)
        :take_one(cut) => ("take", cut.part)
        :stretch(cut) => ("stretch", cut.part)
        :open_bag(open) => ("open", open.part)
        :pick(pick) => ("pick", pick.part)
        :pick_number(pick) => ("pick number", pick.part)
        :share(share) => ("share", share.part)
        :remove(remove) => ("remove", remove.part)
      }

      match parts[part].head {
        :atom(name) | :operator(name) | :variable(name, _) | :literal(name, _) => "{verb} {name}"
      }
    })
    .join(", ")
}

test "a fixed part is placed before the runs around it" {
  expect steps("f(?x*, ?y*, p, ?z*)")
    == "open f, look up p, find p, stretch x, stretch y, stretch z"
}

test "a variable gets its value where there's no choice" {
  expect steps("f(a(?x, ?y), ?y)") == "open f, take a, open a, take y, find y, stretch x"
}

test "a part whose variables are known is looked up" {
  expect steps("f(?x, ?r*, g(?x), ?s*)")
    == "open f, take x, look up g, find g, stretch r, stretch s"
}

test "a bag loses its fixed parts before its variables share the rest" {
  expect steps("ac(?r*, ?x, g(?x), p)")
    == "open ac, look up p, remove p, pick g, open g, remove g, take x, remove x, share r, remove r"
}

test "a number is placed and checked before the variables that accept anything" {
  expect steps("ac(?a, ?a, ?n?number)")
    == "open ac, pick number n, check n, remove n, share a, remove a, remove a"
  expect steps("a(?a, ?n?number, ?r*)") == "open a, take n, check n, stretch a, stretch r"
}
