// A pattern as rewriting runs it, which is so that a portion that's declined costs little.
//
// A plan for portions often has two steps that only gather the rest of a bag into its margin. They
// choose nothing and can't fail, so a trial has them moved to the end and stops before them. It
// finds the same portions in the same order, and their leftovers are still in the bag.
// `Pattern.portions` needs every portion's leftovers, and would gather them more often that way.

import ./excerpt { Reach }
import ./laws { Laws }
import ./ledger { CheckedPlan }
import ./leftovers { Leftovers }
import ./machine { Machine }
import ./pattern { Pattern }
import ./room { Room }

// The margin's share, and then its removal.
const gathering_steps = 2

internal type TrialPlan {
  internal readonly laws: Laws,
  internal readonly plan: Frozen<CheckedPlan>,
  internal readonly stop: Stop,
  internal readonly reach: Reach,
}
  claim identical(@plan.laws, @laws)

// The step before which a trial has found a portion. If that's short of the plan's end, the
// leftovers are in this bag.
internal type Stop { internal readonly step: Size, leftover_bag: Size? = none }

internal fn TrialPlan.new(take pattern: Pattern) -> TrialPlan {
  (plan, stop) = with_stop(pattern.portion_plan)
  TrialPlan { reach: Reach(plan.parts, plan.root), laws: pattern.laws, plan, stop }
}

// Returns the plan with any gathering steps at its end, and where to stop in it.
fn with_stop(take plan: Frozen<CheckedPlan>) -> (Frozen<CheckedPlan>, Stop) {
  claim result.0.parts == (old plan).parts and result.0.root == (old plan).root
  claim identical(result.0.laws, (old plan).laws)

  for at, step in plan.steps {
    // A margin that needn't leave room for any other part takes all that's left.
    :share(share) = step else continue
    if share.part <= plan.root or share.others != Room {} { continue }

    others = plan.steps[..at] + plan.steps[at + gathering_steps..]
    moved = plan.with_steps(others + plan.steps[at..at + gathering_steps])
      else panic("no other step uses a margin or its bag")
    return (Frozen.of(moved), Stop { step: others.size, leftover_bag: share.here.bag })
  }

  end = Stop { step: plan.steps.size }
  (plan, end)
}

// Returns what's left over, once the machine has been run to this stop.
internal fn Stop.leftovers(self, machine: Machine) -> Leftovers {
  from machine
  proved require machine.is_valid()

  bag = @leftover_bag else return Leftovers.in_margins(machine)
  :in_bag(machine.bags[bag])
}
