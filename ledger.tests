import ./parts { parts_of }
import ./syntax
import ./tests/model { test_laws }

// Between them, these have every kind of step.
const patterns: List<Text> = [
  "f(?x*, ?y, p, g(?y), ?z+)",
  "ac(?r*, ?x, g(?x), p, p)",
  "a(?x, c(?x, ?y), g())",
  "a(?n?number, c(?m?number, ?n?number))",
]

fn plan_of(pattern: Str) -> Plan {
  parts = parts_of(test_laws().flat_outline(syntax.parse(pattern)), test_laws())
  Plan(parts, parts.size - 1)
}

fn passes(take plan: Plan) -> Bool { CheckedPlan.of(plan, proof_only(test_laws())) is not none }

test "the planner's plans pass" { expect passes(plan_of(patterns[each(0..4)])) }

test "a plan that leaves out a step, or takes one twice, is refused" {
  plan = plan_of(patterns[each(0..4)])
  for at, step in plan.steps {
    var shorter = copy plan, longer = copy plan
    shorter.steps.remove(at)
    longer.steps.insert(at, step)
    expect not passes(shorter) and not passes(longer)
  }
}

test "a plan that uses a value before it has one is refused" {
  var plan = plan_of("f(?x, ?r*, g(?x), ?s*)")
  expect plan.steps[1] is :take_one(_) and plan.steps[2] is :look_up(_)
  plan.steps.swap(1, 2)
  expect not passes(plan)
}

test "a plan for other arguments is refused" {
  var plan = plan_of(each("f(?x, ?y)", "c(?x, ?y)"))
  plan.parts[plan.root].arguments = each([0, 0], [0, 1, 1], [0])
  expect not passes(plan)
}
