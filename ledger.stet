// Checks that a plan accounts for every part of its pattern. The machine's proofs only rely on
// what's checked here, so the planner can put the steps in any order that it likes, and needs no
// proof.

import ./census { Needs }
import ./equality { normal }
import ./laws { Laws }
import ./parts { Part, PartId, are_tidy, follow_laws, part_tree }
import ./plan { Cut, Open, Plan, Remove, Step }
import ./room { Room }
import ./tree { Tree }

// A plan that has passed the check.
internal type CheckedPlan {
  internal readonly parts: List<Part>,
  internal readonly root: PartId,
  internal readonly steps: List<Step>,
  internal readonly span_count: Size,
  internal readonly bag_count: Size,
  internal readonly needs: Needs,
  internal readonly picks_numbers: Bool,
  internal readonly ledger: ProofOnly<Ledger>,
  internal readonly laws: ProofOnly<Laws>,
}
  claim follow_laws(@parts, @laws)
  claim @ledger.covers(@parts, @root, @steps) and @ledger.stretches_margins(@parts, @root, @steps)
  claim every at, step in @steps { @ledger.allows(@parts, @steps, at, step) }
  claim every step in @steps {
    if step is :open_bag(open) { empties_bag(@parts, open, removals_from(@steps, open.slot)) }
  }

// Plans a pattern's parts, and checks the plan.
internal fn CheckedPlan.for_parts(
  take parts: List<Part>,
  root: PartId,
  laws: Laws,
) -> Frozen<CheckedPlan> {
  proved require follow_laws(parts, laws)
  claim result.parts == old parts and result.root == root and identical(result.laws, laws)

  Frozen.of(
    CheckedPlan.of(Plan(parts, root), proof_only(laws)) else panic("the planner places every part")
  )
}

// Whether this is a plan for matching the whole of a subject with this pattern.
internal spec fn is_plan_of(plan: CheckedPlan, pattern: Tree) -> Bool {
  are_tidy(plan.parts)
    and plan.root == plan.parts.size - 1
    and part_tree(plan.parts, plan.root) == normal(plan.laws, pattern)
}

// Returns none if the plan could accept a subject that doesn't match, which is a bug in the
// planner.
internal fn CheckedPlan.of(take plan: Plan, laws: ProofOnly<Laws>) -> CheckedPlan? {
  proved require follow_laws(plan.parts, laws)
  claim if result is some(checked) {
    checked.parts == (old plan).parts
      and checked.root == (old plan).root
      and identical(checked.laws, laws)
  }

  ledger = Ledger(plan)
  Plan { parts, root, steps, span_count, bag_count } = take plan
  if not ledger.covers(parts, root, steps) or not ledger.stretches_margins(parts, root, steps) {
    return none
  }

  removals = removals_by_bag(steps, bag_count)
  for at, step in steps {
    if not ledger.allows(parts, steps, at, step) { return none }
    if step is :open_bag(open) and not is_emptied(parts, open, removals[open.slot]) { return none }
  }

  needs = Needs(parts)
  picks_numbers = steps.any(step => step is :pick_number(_))
  CheckedPlan {
    parts,
    root,
    steps,
    span_count,
    bag_count,
    needs,
    picks_numbers,
    ledger: proof_only(ledger),
    laws,
  }
}

// Returns a plan for the same parts and slots with other steps, if it passes the check too.
internal fn CheckedPlan.with_steps(self, take steps: List<Step>) -> CheckedPlan? {
  claim if result is some(plan) {
    plan.parts == @parts and plan.root == @root and identical(plan.laws, @laws)
  }

  plan = Plan { parts: @parts, root: @root, steps, span_count: @span_count, bag_count: @bag_count }
  CheckedPlan.of(plan, @laws)
}

// Says which step does each job. The check takes none of it on trust.
internal data Ledger {
  // For each part, the step that gives it its value. The root has that from the start, at -1.
  captured_at: List<Int>,
  // For each part that isn't a plain variable, the step that opens it, looks it up or checks it.
  checked_at: List<Size>,
  // For each span.
  segments: List<Segment>,
  // For each bag.
  opened_at: List<Size>,
}

// The arguments of `parent` that a span is for, the step that makes it, and any that cuts it up.
internal data Segment {
  parent: PartId = 0,
  start: Size = 0,
  end: Size = 0,
  made_at: Size = 0,
  cut_at: Size? = none,
}

fn Ledger.new(plan: Plan) -> Ledger {
  var ledger = Ledger {
    captured_at: List.filled(plan.parts.size, plan.steps.size),
    checked_at: List.filled(plan.parts.size, 0),
    segments: List.filled(plan.span_count, Segment {}),
    opened_at: List.filled(plan.bag_count, 0),
  }

  // How many parts are placed in each span.
  var counts = List<Size>.filled(plan.span_count, 0)
  for step in reverse plan.steps {
    if step.cut() is some(cut) {
      counts[cut.span] = counts[cut.before.span] + 1 + counts[cut.after.span]
    }
  }

  ledger.captured_at[plan.root] = -1
  for at, step in plan.steps {
    if step.captured_part() is some(part) { ledger.captured_at[part] = at }
    if step.checked_part() is some(part) { ledger.checked_at[part] = at }
    if step is :open_bag(open) { ledger.opened_at[open.slot] = at }
    if step is :open_span(open) {
      ledger.segments[open.slot] = Segment {
        parent: open.part,
        end: counts[open.slot],
        made_at: at,
      }
    }

    cut = step.cut() else continue
    side = Segment { ..ledger.segments[cut.span], made_at: at }
    position = side.start + counts[cut.before.span]
    ledger.segments[cut.span].cut_at = at
    ledger.segments[cut.before.span] = Segment { ..side, end: position }
    ledger.segments[cut.after.span] = Segment { ..side, start: position + 1 }
  }

  ledger
}

// Whether the root keeps its value, and some step checks each part that isn't a plain variable.
internal fn Ledger.covers(self, parts: [Part], root: PartId, steps: [Step]) -> Bool {
  root < parts.size and @captured_at.get(root) == -1 and every id, part in parts {
    (part.is_variable() and not part.wants_number())
      or (@checked_at.get(id) is some(at)
        and steps.get(at) is some(step)
        and step.checked_part() == id
        and part.wants_number() == (step is :check_number(_)))
  }
}

// Whether each margin is a span of the root's arguments, if their order matters.
internal fn Ledger.stretches_margins(self, parts: [Part], root: PartId, steps: [Step]) -> Bool {
  parts.get(root)?.is_commutative == true or every id in root + 1..parts.size {
    @captured_at.get(id) is some(at)
      and steps.get(at) is some(:stretch(cut))
      and cut.part == id
      and cut.parent == root
  }
}

// Whether the step only uses what earlier steps have made, and overwrites none of it.
internal fn Ledger.allows(self, parts: [Part], steps: [Step], at: Size, step: Step) -> Bool {
  if step.captured_part() is some(part) and @captured_at.get(part) != at { return false }
  match step {
    :open_span(open) => @is_known(open.part, at)
      and parts.get(open.part) is some(part)
      and not part.is_commutative
      and @segments.get(open.slot) is some(all)
      and all.parent == open.part
      and all.start == 0
      and all.end == part.arguments.size
      and @makes_span(steps, at, open.slot, open.room)
    :check_number(id) => @is_known(id, at) and @checked_at.get(id) == at
    :look_up(id) =>
      parts.get(id) is some(part) and part.arguments.all(argument => @is_known(argument, at))
    :find(cut) => @is_known(cut.part, at) and @allows_cut(parts, steps, at, cut)
    :take_one(cut) | :stretch(cut) => @allows_cut(parts, steps, at, cut)
    :open_bag(open) => @is_known(open.part, at)
      and parts.get(open.part)?.is_commutative == true
      and @opened_at.get(open.slot) == at
    :pick(_) | :pick_number(_) => true
    :share(share) => @is_open(steps, at, share.here.bag, share.parent)
      and parts.get(share.part) is some(part)
      and parts.get(share.parent) is some(parent)
      and part.room_in(parent).flexible > 0
    :remove(remove) => @is_known(remove.part, at) and @is_open(steps, at, remove.bag, remove.parent)
  }
}

internal fn Ledger.is_known(self, part: PartId, at: Size) -> Bool {
  @captured_at.get(part) is some(captured) and captured < at
}

fn Ledger.is_open(self, steps: [Step], at: Size, bag: Size, parent: PartId) -> Bool {
  @opened_at.get(bag) is some(opened)
    and opened < at
    and steps.get(opened) is some(:open_bag(open))
    and open.slot == bag
    and open.part == parent
}

// Whether the cut places one of its span's parts, and leaves the others to the two sides.
internal fn Ledger.allows_cut(self, parts: [Part], steps: [Step], at: Size, cut: Cut) -> Bool {
  whole = @segments.get(cut.span) else return false
  before = @segments.get(cut.before.span) else return false
  after = @segments.get(cut.after.span) else return false
  parent = parts.get(cut.parent) else return false
  whole.made_at < at
    and not parent.is_commutative
    and whole.parent == cut.parent
    and before.parent == cut.parent
    and after.parent == cut.parent
    and whole.start == before.start <= before.end
    and before.end + 1 == after.start <= after.end == whole.end
    and parent.arguments.get(before.end) == cut.part
    and @makes_span(steps, at, cut.before.span, cut.before.room)
    and @makes_span(steps, at, cut.after.span, cut.after.room)
}

// Whether this step makes the span, which then either is cut up or has to be empty.
internal fn Ledger.makes_span(self, steps: [Step], at: Size, slot: Size, room: Room) -> Bool {
  segment = @segments.get(slot) else return false
  if segment.made_at != at { return false }
  cut_at = segment.cut_at else return segment.start == segment.end and room == Room {}
  steps.get(cut_at) is some(step) and step.cut()?.span == slot
}

// Whether each of the part's arguments is removed once, and the last removal has to leave nothing.
internal spec fn empties_bag(parts: [Part], open: Open, removals: [Remove]) -> Bool {
  parts.get(open.part) is some(part)
    and is_permutation(removals.map(remove => remove.part), part.arguments)
    and (removals.last()?.others else open.room) == Room {}
}

fn is_emptied(parts: [Part], open: Open, removals: [Remove]) -> Bool {
  claim if result { empties_bag(parts, open, removals) }

  removals.map(remove => remove.part).sorted() == parts[open.part].arguments.sorted()
    and (removals.last()?.others else open.room) == Room {}
}

internal spec fn removals_from(steps: [Step], bag: Size) -> [Remove] {
  last = steps.last() else return []
  removals_from(steps[..steps.size - 1], bag)
    + if last is :remove(remove) and remove.bag == bag { [remove] } else { [] }
}

fn removals_by_bag(steps: [Step], bag_count: Size) -> List<List<Remove>> {
  claim every bag, removals in result { removals == removals_from(steps, bag) }

  var by_bag = List<List<Remove>>.filled(bag_count, [])
  for step in steps {
    if step is :remove(remove) { by_bag[remove.bag].push(remove) }
  }

  by_bag
}
