// Decides the order in which a pattern's parts are matched. The order is the same for every
// subject, so it's worked out once, as a list of steps for the machine.
//
// Whatever is forced comes first, anywhere in the pattern. Only when nothing is forced does the
// plan make a choice, and it takes the kind that's likely to rule out the most for the least work.

import ./parts { Part, PartId }
import ./room { Room }

// A step can rely on what the steps before it have captured. The arguments that are still to be
// matched are kept in numbered slots: spans if their order matters, and bags if it doesn't.
internal type Step =
  // Checks the head of the term that a part captured, and puts its arguments in a span.
  | open_span(Open)
  // Finds the subterm that a part has to equal, now that all of its arguments are known.
  | look_up(PartId)
  // Checks what a variable for numbers captured.
  | check_number(PartId)
  // Finds a part whose value is known.
  | find(Cut)
  // Gives a part one argument.
  | take_one(Cut)
  // Gives a variable any number of arguments, from one end of the span.
  | stretch(Cut)
  // Like `open_span`, for a commutative operator.
  | open_bag(Open)
  // Gives a part one of a bag's arguments, and leaves it in the bag.
  | pick(Pick)
  // Like `pick`, but it only offers the bag's numbers.
  | pick_number(Pick)
  // Gives a variable any number of a bag's arguments, and leaves them in the bag.
  | share(Share)
  // Takes a part whose value is known out of a bag.
  | remove(Remove)

internal data Open { part: PartId, room: Room, slot: Size }

// Places a part in a span of `parent`'s arguments, which leaves a span on each side of it.
internal data Cut { part: PartId, parent: PartId, span: Size, before: Side, after: Side }
internal data Side { room: Room, span: Size }

// `groups_from` is for a single variable that's also in the bag of another operator. If
// it takes a group from this bag, that group has to be one argument of the other. So its only
// choices are the arguments of the two bags, and not every share of this one.
internal data Pick { part: PartId, parent: PartId, bag: Size, groups_from: Size? = none }

// The bag's other parts need `others`. The same arguments have to be in each bag of `elsewhere`.
internal data Share { part: PartId, parent: PartId, here: Use, elsewhere: List<Use>, others: Room }

// A variable appears in this bag this many times.
internal data Use { bag: Size, times: Size }

internal data Remove { part: PartId, parent: PartId, bag: Size, others: Room }

// Returns the part that the step gives a value to.
internal fn Step.captured_part(self) -> PartId? {
  match self {
    :look_up(part) => part
    :take_one(cut) | :stretch(cut) => cut.part
    :pick(pick) | :pick_number(pick) => pick.part
    :share(share) => share.part
    :open_span(_) | :check_number(_) | :find(_) | :open_bag(_) | :remove(_) => none
  }
}

// Returns the part whose head the step checks.
internal fn Step.checked_part(self) -> PartId? {
  match self {
    :look_up(part) | :check_number(part) => part
    :open_span(open) | :open_bag(open) => open.part
    else => none
  }
}

internal fn Step.cut(self) -> Cut? {
  match self {
    :find(cut) | :take_one(cut) | :stretch(cut) => cut
    else => none
  }
}

internal data Plan {
  parts: List<Part>,
  root: PartId,
  steps: List<Step> = [],
  span_count: Size = 0,
  bag_count: Size = 0,
}

// Some of `parent`'s arguments that no step has placed yet, and the slot that they have to fill.
data Pending { parent: PartId, parts: Deque<PartId>, room: Room, slot: Size }

type Planner {
  plan: Plan,
  pending: List<Pending> = [],
  is_known: List<Bool>,
  // For each part, the parts that it's an argument of, once for each time that it appears.
  parents: List<List<PartId>>,
  surroundings: List<Surroundings>,
  // For each part, how many of its arguments aren't known yet.
  unknown_counts: List<Size>,
}

// Whether a part appears anywhere that order matters, and whether it appears under two different
// commutative operators.
data Surroundings { is_in_span: Bool, is_in_unlike_bags: Bool }

fn Surroundings.new(parents: [PartId], parts: [Part]) -> Surroundings {
  bags = parents.filter(parent => parts[parent].is_commutative)
  Surroundings {
    is_in_span: bags.size < parents.size,
    is_in_unlike_bags: bags.any(bag => parts[bag].head != parts[bags[0]].head),
  }
}

// The kinds of choice, in the order that they're made. A plain variable that appears only once
// accepts anything, so it waits until all that could fail has passed.
type Priority =
  | last_in_place
  | known_value
  | application
  | number
  | repeated_variable
  | repeated_share
  | lone_variable
  | lone_share

// Which pending list to choose in, and which of its parts to place.
data Choice { priority: Priority, list: Size, at: Size }

internal fn Plan.new(take parts: List<Part>, root: PartId) -> Plan {
  claim result.parts == old parts and result.root == root

  var parents = List<List<PartId>>.filled(parts.size, [])
  for id, part in parts {
    for argument in part.arguments { parents[argument].push(id) }
  }

  var planner = Planner {
    is_known: List.filled(parts.size, false),
    surroundings: parents.map(each => Surroundings(each, parts)),
    parents,
    unknown_counts: parts.map(part => part.arguments.size),
    plan: Plan { parts, root },
  }

  planner.capture(root)
  planner.look_up_leaves()
  loop {
    planner.place_forced_parts()
    if planner.pending.is_empty() { return planner.plan }
    planner.choose(planner.best_choice())
  }
}

fn Planner.room_of(self, part: PartId, parent: PartId) -> Room {
  @plan.parts[part].room_in(@plan.parts[parent])
}

fn Planner.total_room(self, parts: Deque<PartId>, parent: PartId) -> Room {
  var room = Room {}
  for part in parts { room = room.plus(@room_of(part, parent)) }
  room
}

fn Planner.new_span(edit self) -> Size {
  @plan.span_count += 1
  @plan.span_count - 1
}

fn Planner.new_bag(edit self) -> Size {
  @plan.bag_count += 1
  @plan.bag_count - 1
}

fn Planner.is_bag(self, pending: Pending) -> Bool { @plan.parts[pending.parent].is_commutative }

fn Planner.add_pending(edit self, take pending: Pending) {
  if not pending.parts.is_empty() { @pending.push(pending) }
}

// Follows a step that gave a part its value. Only a plain variable's needs no check.
fn Planner.capture(edit self, part: PartId) {
  if not @plan.parts[part].is_variable() { @open(part) }
  if @plan.parts[part].wants_number() { @plan.steps.push(:check_number(part)) }
  @learn(part)
}

fn Planner.open(edit self, part: PartId) {
  var parts = Deque<PartId>()
  for argument in @plan.parts[part].arguments { parts.push_back(argument) }
  room = @total_room(parts, part)
  is_bag = @plan.parts[part].is_commutative
  slot = if is_bag { @new_bag() } else { @new_span() }
  open = Open { part, room, slot }
  @plan.steps.push(if is_bag { :open_bag(open) } else { :open_span(open) })
  @add_pending(Pending { parent: part, parts, room, slot })
}

// Marks a part as known, and looks up each part that this completes.
fn Planner.learn(edit self, first: PartId) {
  @is_known[first] = true
  var learned: List<PartId> = [first]
  while learned.pop() is some(part) {
    for parent in @parents[part] {
      @unknown_counts[parent] -= 1
      if @unknown_counts[parent] > 0 or @is_known[parent] { continue }
      @plan.steps.push(:look_up(parent))
      @is_known[parent] = true
      learned.push(parent)
    }
  }
}

// This leads to every part that has no variables, so a subject that lacks one is refused at once.
fn Planner.look_up_leaves(edit self) {
  for id in 0..@plan.parts.size {
    part = @plan.parts[id]
    if @is_known[id] or part.is_variable() or not part.arguments.is_empty() { continue }
    @plan.steps.push(:look_up(id))
    @learn(id)
  }
}

fn Planner.place_forced_parts(edit self) {
  loop {
    step_count = @plan.steps.size
    for pending in @pending.take() {
      if @is_bag(pending) { @trim_bag(pending) } else { @trim_span(pending) }
    }

    if @plan.steps.size == step_count { return }
  }
}

fn Planner.trim_bag(edit self, take pending: Pending) {
  parent = pending.parent
  for part in pending.parts.filter(part => @is_known[part]) {
    pending.room = pending.room.minus(@room_of(part, parent))
    @plan.steps.push(:remove(Remove { part, parent, bag: pending.slot, others: pending.room }))
  }

  pending.parts.retain(part => not @is_known[part])
  @add_pending(pending)
}

// A part at either end of a span has only one place, as long as its width is known.
fn Planner.trim_span(edit self, take pending: Pending) {
  while pending.parts.first() is some(part) and @has_known_width(part, pending.parent) {
    pending.parts.pop_front()
    pending.room = pending.room.minus(@room_of(part, pending.parent))
    pending.slot = @cut(pending, part, Room {}, pending.room).after.span
  }

  while pending.parts.last() is some(part) and @has_known_width(part, pending.parent) {
    pending.parts.pop_back()
    pending.room = pending.room.minus(@room_of(part, pending.parent))
    pending.slot = @cut(pending, part, pending.room, Room {}).before.span
  }

  @add_pending(pending)
}

fn Planner.has_known_width(self, part: PartId, parent: PartId) -> Bool {
  @is_known[part] or @room_of(part, parent).flexible == 0
}

fn Planner.cut(edit self, pending: Pending, part: PartId, before: Room, after: Room) -> Cut {
  cut = Cut {
    part,
    parent: pending.parent,
    span: pending.slot,
    before: Side { room: before, span: @new_span() },
    after: Side { room: after, span: @new_span() },
  }

  if @is_known[part] {
    @plan.steps.push(:find(cut))
  } else {
    is_one = @has_known_width(part, pending.parent)
    @plan.steps.push(if is_one { :take_one(cut) } else { :stretch(cut) })
    @capture(part)
  }

  cut
}

fn Planner.best_choice(self) -> Choice {
  var choices = List<Choice>()
  for list, pending in @pending {
    if not @is_bag(pending) {
      choices.push(@span_choice(list))
      continue
    }

    is_last = pending.parts.all(part => part == pending.parts[0])
    for at, part in pending.parts {
      priority = @bag_priority(part, pending.parent, is_last) else continue
      choices.push(Choice { priority, list, at })
    }
  }

  choices.min_by(choice => Int(choice.priority)) else panic("a run only waits for a pending span")
}

// Returns none for a run that also appears where order matters. It has to get its value there,
// since a bag can't say what order it's in.
fn Planner.bag_priority(self, id: PartId, parent: PartId, is_last: Bool) -> Priority? {
  part = @plan.parts[id]
  if not part.is_variable() { return :application }
  if part.wants_number() { return :number }
  if part.is_run() and @surroundings[id].is_in_span { return none }

  is_one = @has_known_width(id, parent)
  if not @is_repeated(id) {
    return if is_one { :lone_variable } else { :lone_share }
  }

  if is_last { return :last_in_place }
  if is_one or (not part.is_run() and @surroundings[id].is_in_unlike_bags) {
    :repeated_variable
  } else {
    :repeated_share
  }
}

// Whether a group that the variable takes under `parent` is just one argument in `other`'s bag.
fn Planner.regroups(self, variable: PartId, parent: PartId, other: PartId) -> Bool {
  not @plan.parts[variable].is_run() and @plan.parts[other].head != @plan.parts[parent].head
}

fn Planner.span_choice(self, list: Size) -> Choice {
  parts = @pending[list].parts.map(part => part)
  if parts.find_where(part => @is_known[part]) is some(at) {
    return Choice { priority: :known_value, list, at }
  }

  if parts.find_where(part => not @plan.parts[part].is_variable()) is some(at) {
    return Choice { priority: :application, list, at }
  }

  if parts.find_where(part => @plan.parts[part].wants_number()) is some(at) {
    return Choice { priority: :number, list, at }
  }

  if parts.any(part => @is_repeated(part)) {
    return Choice {
      priority: if parts.size == 1 { :last_in_place } else { :repeated_variable },
      list,
      at: 0,
    }
  }

  // A variable is offered few arguments first, so a margin goes before its neighbors. Then a
  // portion starts out as large as it can be, and `product(0, ?rest*)` takes the whole product.
  Choice { priority: :lone_variable, list, at: parts.find_where(part => part > @plan.root) else 0 }
}

fn Planner.is_repeated(self, part: PartId) -> Bool { @parents[part].size > 1 }

fn Planner.choose(edit self, choice: Choice) {
  if @is_bag(@pending[choice.list]) {
    part = @pending[choice.list].parts[choice.at]
    @plan.steps.push(@bag_step(@pending[choice.list], part))
    @capture(part)
    return
  }

  pending = @pending.remove(choice.list)
  var left = @split_span(pending, choice.at)
  left.retain(each => not each.parts.is_empty())

  // What's left keeps its place in line, so that lone variables are filled from left to right.
  @pending.replace_range(choice.list, choice.list, left)
}

fn Planner.bag_step(self, pending: Pending, part: PartId) -> Step {
  parent = pending.parent
  pick = Pick { part, parent, bag: pending.slot }
  if @plan.parts[part].wants_number() { return :pick_number(pick) }
  if @has_known_width(part, parent) { return :pick(pick) }

  here = pending.use_of(part)
  others = pending.room.minus(@room_of(part, parent).times(here.times))
  var elsewhere = List<Use>()
  for other in @pending {
    if other.parent == parent or not @is_bag(other) or not other.parts.any(each => each == part) {
      continue
    }

    if not @regroups(part, parent, other.parent) {
      elsewhere.push(other.use_of(part))
    } else if others.flexible > 0 {
      return :pick(Pick { ..pick, groups_from: other.slot })
    }
  }

  :share(Share { part, parent, here, elsewhere, others })
}

fn Pending.use_of(self, part: PartId) -> Use {
  Use { bag: @slot, times: @parts.count(each => each == part) }
}

fn Planner.split_span(edit self, pending: Pending, at: Size) -> List<Pending> {
  parent = pending.parent
  var before = Deque<PartId>(), after = Deque<PartId>()
  for i, part in pending.parts {
    if i < at { before.push_back(part) }
    if i > at { after.push_back(part) }
  }

  cut = @cut(pending, pending.parts[at], @total_room(before, parent), @total_room(after, parent))
  [
    Pending { parent, parts: before, room: cut.before.room, slot: cut.before.span },
    Pending { parent, parts: after, room: cut.after.room, slot: cut.after.span },
  ]
}
