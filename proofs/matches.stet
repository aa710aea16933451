part of matches

proof fn gives_subject(machine: Machine, bindings: Bindings, pattern: Tree, subject: Tree) {
  spec (plan, laws) = (machine.plan, machine.plan.laws)

  require is_plan_of(plan, pattern), machine.is_match(), machine.has_bound(bindings)
  require machine.value(plan.root) == [normal(laws, subject)]

  claim are_equal(laws, bindings.filled(pattern), [subject]) and bindings.can_fill(pattern)

  fills_part(machine, bindings, plan.parts, plan.root)
  filling_obeys_laws(laws, bindings, pattern)
  normal_is_normal(laws, subject)
  part_can_be_filled(machine, bindings, plan.parts, plan.root)
  normal_keeps_variables(laws, bindings, pattern)
}

// Whether this is a plan for matching the whole of a subject with this pattern.
internal spec fn is_plan_of(plan: CheckedPlan, pattern: Tree) -> Bool {
  are_tidy(plan.parts)
    and plan.root == plan.parts.size - 1
    and part_tree(plan.parts, plan.root) == normal(plan.laws, pattern)
}

// Whether this is a plan for the pattern with these values written in.
internal spec fn is_plan_given(plan: CheckedPlan, pattern: Tree, given: Bindings) -> Bool {
  is_suitable(given, pattern) and written_in(given, pattern) is [tree] and is_plan_of(plan, tree)
}
