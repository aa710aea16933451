part of matches

proof fn gives_subject(machine: Machine, bindings: Bindings, pattern: Tree, subject: Tree) {
  spec (plan, laws) = (machine.plan, machine.plan.laws)

  require is_plan_of(plan, pattern), machine.is_match(), machine.has_bound(bindings)
  require machine.value(plan.root) == [normal(laws, subject)]

  claim are_equal(laws, bindings.filled(pattern), [subject]) and bindings.can_fill(pattern)

  fills_part(machine, bindings, plan.parts, plan.root)
  filling_obeys_laws(laws, bindings, pattern)
  normal_is_normal(laws, subject)
  part_can_be_filled(machine, bindings, plan.parts, plan.root)
  normal_keeps_variables(laws, bindings, pattern)
}
