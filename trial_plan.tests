import ./syntax
import ./term { from_outline }
import ./tests/model { test_laws }

// Returns how many steps a trial leaves out, and whether the leftovers are then in a bag.
fn left_out(pattern: Str) -> (Int, Bool) {
  planned = TrialPlan(Pattern(test_laws(), from_outline(syntax.parse(pattern))))
  (planned.plan.steps.size - planned.stop.step, planned.stop.leftover_bag is not none)
}

test left_out {
  "ac(p, ?n?number)"   => (2, true)
  // The `c` is shared out after the margin, so the margin's steps have to be moved.
  "ac(p, c(?r*, ?s*))" => (2, true)
  // Here the margin has a real choice, as it has to leave some for the variable.
  "ac(p, ?x)"          => (0, false)
  // Margins at the ends gather nothing, and other operators have none.
  "a(p, q)"            => (0, false)
  "c(p, ?r*)"          => (0, false)
}
