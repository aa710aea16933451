part of machine

// What the machine's state stands for.

internal spec fn Machine.head(self, part: PartId) -> Head {
  (@plan.parts.get(part)?.head else :atom("")).in_subject()
}

spec fn Machine.span_trees(self, slot: Size) -> [Tree] {
  if @spans.get(slot) is some(some(span)) { @catalog.trees_of(span.ids(@catalog)) } else { [] }
}

spec fn Machine.bag_trees(self, bags: [Bag<Id>], slot: Size) -> [Tree] {
  if bags.get(slot) is some(bag) { @catalog.trees_of(bag.items()) } else { [] }
}

// What some trees come to as arguments of this part.
spec fn Machine.under(self, parent: PartId, trees: [Tree]) -> [Tree] {
  normal_arguments(@plan.laws, @head(parent), trees)
}

// The term that was opened for a part, if it has the part's head.
spec fn Machine.opened(self, part: PartId) -> Tree? {
  id = try (try @captures.get(part)).ids(@catalog).first()
  if @catalog.tree(id).head == @head(part) { @catalog.tree(id) } else { none }
}

// What's true of every capture and span, even those left over from choices that were given up.
spec fn Machine.is_tidy(self) -> Bool {
  @captures.size == @plan.parts.size
    and @catalog.has_sorted_arguments(@plan.laws)
    and (every bag in @bags { bag.is_sorted() })
    and (every id, capture in @captures { capture.suits(@plan.parts[id], @catalog, @plan.laws) })
    and every slot, known in @spans {
      if known is some(span) and @plan.ledger.segments.get(slot) is some(segment) {
        span.is_within(@catalog) and @catalog.tree(span.owner).head == @head(segment.parent)
      }
    }
}

// What a step has established once it's accepted, given the bags from before and after it.
spec fn Machine.holds(self, step: Step, was: [Bag<Id>], now: [Bag<Id>]) -> Bool {
  match step {
    :open_span(open) => @opened(open.part) is some(tree)
      and @span_trees(open.slot) == tree.arguments
      and open.room.allows(tree.arguments.size)
    :look_up(part) => @is_matched(part)
    :check_number(part) => @has_number(part)
    :find(cut) | :take_one(cut) => @is_cut(cut)
    :stretch(cut) => @is_cut(cut) and @takes_span(cut.part, cut.parent)
    :open_bag(open) => @opened(open.part) is some(tree)
      and is_permutation(@bag_trees(now, open.slot), tree.arguments)
      and open.room.allows(tree.arguments.size)
    :pick(_) | :pick_number(_) | :share(_) => true
    :remove(remove) => remove.others.allows(@bag_trees(now, remove.bag).size)
      and is_permutation(
        @under(remove.parent, @bag_trees(was, remove.bag)),
        @under(remove.parent, @bag_trees(now, remove.bag))
          + @under(remove.parent, @value(remove.part)),
      )
  }
}

spec fn Machine.is_cut(self, cut: Cut) -> Bool {
  (before, after) = (@span_trees(cut.before.span), @span_trees(cut.after.span))
  cut.before.room.allows(before.size)
    and cut.after.room.allows(after.size)
    and @under(cut.parent, @span_trees(cut.span))
      == @under(cut.parent, before)
        + @under(cut.parent, @value(cut.part))
        + @under(cut.parent, after)
}

// How each bag that was open before this step has changed since, if the step has been tried.
spec fn Machine.bags_follow(self, at: Int, is_tried: Bool, was: [Bag<Id>], now: [Bag<Id>]) -> Bool {
  was.size == now.size and every slot, bag in now {
    if @plan.ledger.opened_at.get(slot) is some(opened) and opened < at {
      if is_tried and @plan.steps.get(at) is some(:remove(remove)) and remove.bag == slot {
        bag.undoes_to(was[slot])
      } else {
        bag == was[slot]
      }
    }
  }
}

spec fn Machine.is_done(self, at: Int) -> Bool {
  opaque
  0 <= at < @plan.steps.size
    and at + 1 < @past_bags.size
    and @holds(@plan.steps[at], @past_bags[at], @past_bags[at + 1])
    and @bags_follow(at, true, @past_bags[at], @past_bags[at + 1])
}

// Each step before the trail's last still holds.
internal spec fn Machine.is_valid(self) -> Bool {
  opaque
  last = @trail.size - 1
  @is_tidy()
    and @trail.size <= @plan.steps.size + 1
    and @trail.size <= @past_bags.size
    and (every at in 0..last { @trail[at] > 0 and @is_done(at) })
    and (last < 0 or @bags_follow(last, @trail[last] > 0, @past_bags[last], @bags))
}

// What a step can rely on, when it's tried.
spec fn Machine.is_at(self, step: Step) -> Bool {
  @trail.size > 0
    and @plan.steps.get(@trail.size - 1) == step
    and @is_tidy()
    and every at in 0..@trail.size - 1 { @is_done(at) }
}

// What trying a step does. It changes nothing but what it's there to make.
spec fn Machine.has_tried(self, earlier: Machine, step: Step, is_accepted: Bool) -> Bool {
  identical(self, Machine {
    ..earlier,
    census: @census,
    captures: @captures,
    spans: @spans,
    bags: @bags,
  })
    and @is_tidy()
    and (every id, capture in @captures {
      step.captured_part() == id or earlier.captures.get(id) == capture
    })
    and @spans.size == earlier.spans.size
    and (every slot, span in @spans { makes_span(step, slot) or span == earlier.spans[slot] })
    and @bags.size == earlier.bags.size
    and (every slot, bag in @bags { changes_bag(step, slot) or bag == earlier.bags[slot] })
    and (not is_accepted or @holds(step, earlier.bags, @bags))
}

spec fn makes_span(step: Step, slot: Int) -> Bool {
  (step is :open_span(open) and open.slot == slot)
    or (step.cut() is some(cut) and (cut.before.span == slot or cut.after.span == slot))
}

spec fn changes_bag(step: Step, slot: Int) -> Bool {
  (step is :open_bag(open) and open.slot == slot)
    or (step is :remove(remove) and remove.bag == slot)
}

// A removal's first try can be undone, unless it says that it has no choices. Its second undoes it.
spec fn is_undoable(choice: Size, outcome: Outcome, was: Bag<Id>?, now: Bag<Id>?) -> Bool {
  if choice == 0 and outcome == :no_more_choices { return now == was }
  before = was else return false
  after = now else return false
  if choice == 0 { return after.undoes_to(before) }
  outcome == :no_more_choices and every first: Bag<Id> {
    if before.undoes_to(first) { after == first }
  }
}

// Why each kind of step holds.

proof fn looks_up(machine: Machine, id: PartId, found: Tree, placed: [Tree]) {
  require id < machine.plan.parts.size, machine.value(id) == [found], found.head == machine.head(id)

  spec (laws, head) = (machine.plan.laws, machine.head(id))
  spec values = machine.values(machine.plan.parts[id].arguments)

  require are_alike(laws, head, found.arguments, placed)
  require are_alike(laws, head, machine.under(id, values), machine.under(id, placed))

  claim machine.is_matched(id)

  stays_alike(laws, head, found.arguments, placed)
  if head is :operator(_) { alike_is_equal(laws, found, node(head, values)) }
}

proof fn keeps_values(earlier: Machine, machine: Machine, parts: [PartId]) {
  require identical(machine.plan, earlier.plan), identical(machine.catalog, earlier.catalog)
  require every part in parts { machine.captures.get(part) == earlier.captures.get(part) }
  claim machine.values(parts) == earlier.values(parts)
}

proof fn cuts_span(machine: Machine, cut: Cut, whole: Span, place: Span) {
  require whole.is_within(machine.catalog),
    place.owner == whole.owner,
    whole.start <= place.start <= place.end <= whole.end
  require machine.spans.get(cut.span) is some(some(span)) and span == whole
  require machine.spans.get(cut.before.span) is some(some(span))
    and span == Span { ..whole, end: place.start }
  require machine.spans.get(cut.after.span) is some(some(span))
    and span == Span { ..whole, start: place.end }
  require cut.before.room.allows(place.start - whole.start),
    cut.after.room.allows(whole.end - place.end)

  spec (laws, head) = (machine.plan.laws, machine.head(cut.parent))
  spec placed = machine.catalog.trees_of(place.ids(machine.catalog))

  require not laws.ignores_order(head), is_written_as(laws, head, machine.value(cut.part), placed)

  claim machine.is_cut(cut)

  written_is_alike(laws, head, machine.value(cut.part), placed)
  prove machine.span_trees(cut.span)
    == machine.span_trees(cut.before.span) + placed + machine.span_trees(cut.after.span)
}

proof fn opens_bag(catalog: Catalog, bag: Bag<Id>, owner: Id) {
  require Int(owner) < catalog.nodes.size,
    is_permutation(bag.items(), catalog.nodes[owner].arguments)
  claim is_permutation(catalog.trees_of(bag.items()), catalog.tree(owner).arguments)

  has_arguments(catalog, owner)
}

proof fn removes(machine: Machine, remove: Remove, was: Bag<Id>, now: Bag<Id>, wanted: [Id]) {
  spec (laws, head, catalog) = (machine.plan.laws, machine.head(remove.parent), machine.catalog)

  require laws.ignores_order(head), is_permutation(was.items(), now.items() + wanted)
  require is_written_as(laws, head, machine.value(remove.part), catalog.trees_of(wanted))

  claim is_permutation(
    machine.under(remove.parent, catalog.trees_of(was.items())),
    machine.under(remove.parent, catalog.trees_of(now.items()))
      + machine.under(remove.parent, machine.value(remove.part)),
  )

  permutation_map(was.items(), now.items() + wanted, id => catalog.tree(id))
  prove catalog.trees_of(now.items() + wanted)
    == catalog.trees_of(now.items()) + catalog.trees_of(wanted)
  stays_alike(
    laws,
    head,
    catalog.trees_of(was.items()),
    catalog.trees_of(now.items()) + catalog.trees_of(wanted),
  )
  written_is_alike(laws, head, machine.value(remove.part), catalog.trees_of(wanted))
}

// Why the steps go on holding.

proof fn stays_done(earlier: Machine, machine: Machine, last: Int, at: Int) {
  spec plan = earlier.plan

  require identical(machine.plan, plan), identical(machine.catalog, earlier.catalog)
  require 0 <= at < last <= plan.steps.size, earlier.is_done(at)
  require machine.past_bags.size > last, earlier.past_bags.size > last
  require machine.past_bags[at] == earlier.past_bags[at],
    machine.past_bags[at + 1] == earlier.past_bags[at + 1]
  require machine.captures.size == earlier.captures.size, machine.spans.size == earlier.spans.size
  require every id, capture in machine.captures {
    if plan.ledger.captured_at.get(id) is some(captured) and captured < last {
      capture == earlier.captures[id]
    }
  }

  require every slot, span in machine.spans {
    if plan.ledger.segments.get(slot) is some(segment) and segment.made_at < last {
      span == earlier.spans[slot]
    }
  }

  claim machine.is_done(at)

  spec step = plan.steps[at]
  prove plan.ledger.allows(plan.parts, plan.steps, at, step)
  if step is :look_up(id) { keeps_values(earlier, machine, plan.parts[id].arguments) }
  prove machine.holds(step, earlier.past_bags[at], earlier.past_bags[at + 1]) by { cases step }
}

// One pass of the loop in `advance`, in which `ready` is the machine with its choice counted.
proof fn moves_on(
  earlier: Machine,
  ready: Machine,
  tried: Machine,
  machine: Machine,
  outcome: Outcome,
) {
  spec (plan, at) = (earlier.plan, earlier.trail.size - 1)

  require earlier.is_valid(), 0 <= at < plan.steps.size
  require identical(ready, Machine { ..earlier, trail: ready.trail }), ready.trail.size == at + 1
  require ready.trail[..at] == earlier.trail[..at], ready.trail[at] > 0
  require tried.has_tried(ready, plan.steps[at], outcome == :accepted)
  require if plan.steps[at] is :remove(remove) {
    is_undoable(earlier.trail[at], outcome, ready.bags.get(remove.bag), tried.bags.get(remove.bag))
  }

  require identical(machine, Machine {
    ..tried,
    trail: machine.trail,
    past_bags: machine.past_bags,
  })

  require match outcome {
    :accepted => machine.trail == tried.trail + [0]
      and machine.past_bags == tried.past_bags[..at + 1] + [tried.bags]
    :rejected => machine.trail == tried.trail and machine.past_bags == tried.past_bags
    :no_more_choices => machine.trail == tried.trail[..at] and machine.past_bags == tried.past_bags
  }

  claim machine.is_valid()

  spec step = plan.steps[at]
  prove plan.ledger.allows(plan.parts, plan.steps, at, step)
  prove machine.is_tidy()
  prove every slot, segment in plan.ledger.segments {
    if makes_span(step, slot) { segment.made_at == at }
  }

  prove every i in 0..at { machine.is_done(i) } by { stays_done(earlier, machine, at, i) }
}

proof fn gets_ready(earlier: Machine, ready: Machine) {
  spec at = earlier.trail.size - 1

  require earlier.is_valid(), 0 <= at < earlier.plan.steps.size
  require identical(ready, Machine { ..earlier, trail: ready.trail }), ready.trail.size == at + 1

  claim ready.is_at(earlier.plan.steps[at])

  prove every i in 0..at { ready.is_done(i) }
}

proof fn steps_back(earlier: Machine, machine: Machine) {
  spec at = earlier.trail.size - 1

  require earlier.is_valid()
  require at == earlier.plan.steps.size or earlier.plan.steps.get(at) is some(:share(_))
  require identical(machine, Machine { ..earlier, trail: machine.trail }),
    machine.trail == earlier.trail[..at]

  claim machine.is_valid() and if at == earlier.plan.steps.size { machine.is_match() }

  prove every i in 0..at { machine.is_done(i) } by { stays_done(earlier, machine, at, i) }

  if at == earlier.plan.steps.size {
    prove every id, part in machine.plan.parts { part.is_variable() or machine.is_matched(id) } by {
      if not part.is_variable() { part_is_matched(machine, id) }
    }
  }
}

// Why it's a match once every step holds.

spec fn Machine.is_complete(self) -> Bool {
  @is_tidy() and every at in 0..@plan.steps.size { @is_done(at) }
}

proof fn span_is_filled(machine: Machine, slot: Size, segment: Segment, room: Room) {
  spec plan = machine.plan

  require machine.is_complete(), plan.ledger.segments.get(slot) == segment
  require plan.ledger.makes_span(plan.steps, segment.made_at, slot, room),
    room.allows(machine.span_trees(slot).size)
  require segment.parent < plan.parts.size,
    segment.start <= segment.end <= plan.parts[segment.parent].arguments.size
  decreases segment.end - segment.start

  claim machine.under(segment.parent, machine.span_trees(slot)) == machine.under(
    segment.parent,
    machine.values(plan.parts[segment.parent].arguments[segment.start..segment.end]),
  )

  if segment.cut_at is some(at) and plan.steps[at].cut() is some(cut) {
    prove plan.ledger.allows(plan.parts, plan.steps, at, plan.steps[at]) and machine.is_done(at)
    prove plan.ledger.allows_cut(plan.parts, plan.steps, at, cut) and machine.is_cut(cut)
    spec (before, after) =
      (plan.ledger.segments[cut.before.span], plan.ledger.segments[cut.after.span])
    span_is_filled(machine, cut.before.span, before, cut.before.room)
    span_is_filled(machine, cut.after.span, after, cut.after.room)
    spec arguments = plan.parts[segment.parent].arguments
    prove machine.values(arguments[segment.start..segment.end])
      == machine.values(arguments[before.start..before.end])
        + machine.value(cut.part)
        + machine.values(arguments[after.start..after.end])
  }
}

proof fn nothing_is_removed_yet(plan: CheckedPlan, bag: Size, end: Int) {
  require plan.ledger.opened_at.get(bag) is some(opened) and end <= opened + 1
  require 0 <= end <= plan.steps.size
  decreases end
  claim removals_from(plan.steps[..end], bag).is_empty()

  if end > 0 { nothing_is_removed_yet(plan, bag, end - 1) }
}

proof fn bag_is_shared_out(machine: Machine, opened: Size, open: Open, tree: Tree, end: Int) {
  spec plan = machine.plan

  require machine.is_complete(),
    opened < end <= plan.steps.size,
    plan.steps[opened] == :open_bag(open)
  require machine.opened(open.part) == tree, end < machine.past_bags.size
  decreases end

  spec removals = removals_from(plan.steps[..end], open.slot)
  spec left = machine.bag_trees(machine.past_bags[end], open.slot)

  claim (removals.last()?.others else open.room).allows(left.size)
  claim is_permutation(
    machine.under(open.part, tree.arguments),
    machine.under(open.part, left)
      + machine.under(open.part, machine.values(removals.map(remove => remove.part))),
  )

  spec at = end - 1
  prove plan.ledger.allows(plan.parts, plan.steps, opened, plan.steps[opened])
  prove plan.ledger.allows(plan.parts, plan.steps, at, plan.steps[at]) and machine.is_done(at)
  if at == opened {
    nothing_is_removed_yet(plan, open.slot, end)
    stays_alike(plan.laws, machine.head(open.part), left, tree.arguments)
  } else {
    bag_is_shared_out(machine, opened, open, tree, at)
    spec earlier = removals_from(plan.steps[..at], open.slot)
    if plan.steps[at] is :remove(remove) and remove.bag == open.slot {
      prove remove.parent == open.part and removals == earlier + [remove]
      prove machine.values(removals.map(each => each.part))
        == machine.values(earlier.map(each => each.part)) + machine.value(remove.part)
      prove machine.under(open.part, machine.values(removals.map(each => each.part)))
        == machine.under(open.part, machine.values(earlier.map(each => each.part)))
          + machine.under(open.part, machine.value(remove.part))
    } else {
      prove removals == earlier and left == machine.bag_trees(machine.past_bags[at], open.slot)
    }
  }
}

proof fn part_is_matched(machine: Machine, id: PartId) {
  spec plan = machine.plan

  require machine.is_complete(), id < plan.parts.size, not plan.parts[id].is_variable()

  claim machine.is_matched(id)

  spec (at, part) = (plan.ledger.checked_at[id], plan.parts[id])
  spec (step, values) = (plan.steps[at], machine.values(part.arguments))
  prove plan.ledger.allows(plan.parts, plan.steps, at, step) and machine.is_done(at)
  if step is not :look_up(_) and machine.opened(id) is some(tree) {
    prove machine.value(id) == [tree]
    if step is :open_span(open) {
      span_is_filled(machine, open.slot, plan.ledger.segments[open.slot], open.room)
      prove part.arguments[0..part.arguments.size] == part.arguments
    }

    if step is :open_bag(open) {
      prove machine.is_done(plan.steps.size - 1) and plan.steps[..plan.steps.size] == plan.steps
      bag_is_shared_out(machine, at, open, tree, plan.steps.size)
      spec removed = removals_from(plan.steps, open.slot).map(remove => remove.part)
      reordering_pieces(removed, part.arguments, each => machine.value(each))
      stays_alike(plan.laws, part.head, machine.values(removed), values)
    }

    prove are_alike(
      plan.laws,
      part.head,
      machine.under(id, tree.arguments),
      machine.under(id, values),
    )
    if part.head is :operator(_) { alike_is_equal(plan.laws, tree, node(part.head, values)) }
  }
}

spec fn Machine.bag_size(self, slot: Size) -> Int { @bags.get(slot)?.items().size else 0 }

// Why the bindings then give each part its value.

internal proof fn fills_parts(machine: Machine, bindings: Bindings, parts: [Part], ids: [PartId]) {
  spec laws = machine.plan.laws

  require every id in ids {
    are_equal(laws, bindings.filled(part_tree(parts, id)), machine.value(id))
  }

  decreases ids.size

  claim are_equal(
    laws,
    bindings.all_filled(ids.map(id => part_tree(parts, id))),
    machine.values(ids),
  )

  if ids.last() is some(last) {
    spec others = ids[..ids.size - 1]
    fills_parts(machine, bindings, parts, others)
    prove ids.map(id => part_tree(parts, id))
      == others.map(id => part_tree(parts, id)) + [part_tree(parts, last)]
  }
}

internal proof fn fills_part(machine: Machine, bindings: Bindings, parts: [Part], id: PartId) {
  spec (plan, laws) = (machine.plan, machine.plan.laws)

  require machine.is_match(), machine.has_bound(bindings), are_tidy(parts)
  require id <= plan.root, id < parts.size, every i in 0..=id { plan.parts.get(i) == parts[i] }
  decreases id

  claim are_equal(laws, bindings.filled(part_tree(parts, id)), machine.value(id))

  spec part = parts[id]
  has_parts(parts, id)
  if not part.is_variable() {
    prove every each in part.arguments {
      are_equal(laws, bindings.filled(part_tree(parts, each)), machine.value(each))
    } by {
      fills_part(machine, bindings, parts, each)
    }

    spec filled = bindings.all_filled(part.arguments.map(each => part_tree(parts, each)))
    fills_parts(machine, bindings, parts, part.arguments)
    equal_arguments_count_the_same(laws, part.head, filled, machine.values(part.arguments))
  }
}

// Whether the part has captured a span of the arguments of an operator like `parent`.
internal spec fn Machine.takes_span(self, part: PartId, parent: PartId) -> Bool {
  @captures.get(part) is some(:span(span))
    and span.is_within(@catalog)
    and @catalog.tree(span.owner).head == @head(parent)
}

internal proof fn part_can_be_filled(
  machine: Machine,
  bindings: Bindings,
  parts: [Part],
  id: PartId,
) {
  require machine.has_bound(bindings), are_tidy(parts), id <= machine.plan.root, id < parts.size
  require every i in 0..=id { machine.plan.parts.get(i)?.head == parts[i].head }
  decreases id
  claim bindings.can_fill(part_tree(parts, id))

  has_parts(parts, id)
  prove every each in parts[id].arguments { bindings.can_fill(part_tree(parts, each)) } by {
    part_can_be_filled(machine, bindings, parts, each)
  }
}

// One pass of the loop in `look_up`.
proof fn adds_known(machine: Machine, id: PartId, at: Int, placed: [Id], known: [Id]) {
  spec (laws, head, catalog) = (machine.plan.laws, machine.head(id), machine.catalog)

  require id < machine.plan.parts.size, 0 <= at < machine.plan.parts[id].arguments.size

  spec arguments = machine.plan.parts[id].arguments
  spec (earlier, value) = (machine.values(arguments[..at]), machine.value(arguments[at]))

  require are_alike(
    laws,
    head,
    machine.under(id, earlier),
    machine.under(id, catalog.trees_of(placed)),
  )
  require is_written_as(laws, head, value, catalog.trees_of(known))

  claim are_alike(
    laws,
    head,
    machine.under(id, machine.values(arguments[..at + 1])),
    machine.under(id, catalog.trees_of(placed + known)),
  )

  // The new arguments stand for the next value.
  written_is_alike(laws, head, value, catalog.trees_of(known))

  // Both lists grow at the end. Without these steps, the search is slow.
  prove machine.under(id, machine.values(arguments[..at + 1]))
        == machine.under(id, earlier) + machine.under(id, value)
      and machine.under(id, catalog.trees_of(placed + known))
        == machine.under(id, catalog.trees_of(placed))
          + machine.under(id, catalog.trees_of(known)) by {
    prove catalog.trees_of(placed + known) == catalog.trees_of(placed) + catalog.trees_of(known)
  }
}
