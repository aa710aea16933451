// Runs a plan on a subject, by backtracking. All of its state is data, so it can stop after a match
// or when its budget runs out, and go on later.
//
// No record is kept of earlier matches. Each step's choices give different values to some part, and
// a part's value follows from the bindings, so two paths can't end in the same bindings.

import ./bag { Bag }
import ./bindings { Bindings }
import ./budget { Budget, OutOfBudget }
import ./captures { Capture, Span }
import ./catalog { Catalog, Id }
import ./ledger { CheckedPlan }
import ./parts { PartId }
import ./plan { Cut, Open, Pick, Remove, Share }
import ./room { divide }
import ./shares { Shares }

// How one of a step's choices went. After `:rejected`, the step may have other choices.
type Outcome = accepted | rejected | no_more_choices

internal type Machine {
  plan: Frozen<CheckedPlan>,
  internal readonly catalog: Catalog,
  captures: List<Capture>,
  spans: List<Span?>,
  bags: List<Bag<Id>>,
  // For each step that has been reached, the number of the choice to try next. It's one longer than
  // the plan when a match is complete, and empty when the search is over.
  trail: List<Size> = [],
}

internal fn Machine.new(take plan: Frozen<CheckedPlan>, take catalog: Catalog) -> Machine {
  Machine {
    captures: List.filled(plan.parts.size, :nothing),
    spans: List.filled(plan.span_count, none),
    bags: List.filled(plan.bag_count, Bag<Id>([])),
    plan,
    catalog,
  }
}

// Begins a search for the matches of one subterm.
internal fn Machine.start(edit self, subject: Id) {
  require @is_finished()

  @captures[@plan.root] = :one(subject)
  @trail.push(0)
}

internal fn Machine.is_finished(self) -> Bool { @trail.is_empty() }

// Moves on to the next match, and returns false if there are no more.
internal fn Machine.advance(edit self, edit budget: Budget) -> Bool fails OutOfBudget {
  claim terminates
  claim if fails { budget.left == 0 and not @is_finished() }
  claim if succeeds and not result { @is_finished() }
  claim if (old self).is_finished() { succeeds and not result }
  claim if not (old self).is_finished() { fails or budget.left < old budget.left }

  while not @is_finished() {
    invariant budget.left < old budget.left or (budget == old budget and @trail == old @trail)
    decreases budget.left

    budget.begin_move()
    at = @trail.size - 1
    if at == @plan.steps.size {
      @trail.pop()
      return true
    }

    choice = @trail[at]
    @trail[at] += 1
    match @try_choice(at, choice, edit budget) {
      :accepted => @trail.push(0)
      :rejected => {}
      :no_more_choices => @trail.pop()
    }
  }

  false
}

// Returns the bindings of the match that `advance` has just found.
internal fn Machine.bindings(self, edit budget: Budget) -> Bindings {
  claim budget.has_paid(old budget, @plan.parts.size)

  budget.spend(@plan.parts.size)
  var bindings = Bindings {}
  for id in 0..=@plan.root {
    part = @plan.parts[id]
    if part.head is :variable(name, _) {
      bindings.values[name] = @captures[id].value(part, @catalog, edit budget)
    }
  }

  bindings
}

// Returns the arguments that each of the plan's margins took, in the match that was just found.
internal fn Machine.margins(self) -> List<[Id]> {
  @captures[@plan.root + 1..].map(capture => capture.arguments(@catalog))
}

fn Machine.try_choice(edit self, at: Size, choice: Size, edit budget: Budget) -> Outcome {
  plan = copy @plan  // This only adds to its count, and saves copying the step.
  match plan.steps[at] {
    :open_span(open) => accepted_if(choice == 0 and @open_span(open))
    :look_up(part) => accepted_if(choice == 0 and @look_up(part, edit budget))
    :find(cut) => @find(cut, choice, edit budget)
    :take_one(cut) => @take_one(cut, choice)
    :stretch(cut) => @stretch(cut, choice)
    :open_bag(open) => accepted_if(choice == 0 and @open_bag(open, edit budget))
    :pick(pick) => @pick(pick, choice)
    :share(share) if choice == 0 => @first_share(share, edit budget)
    :share(share) => @next_share(share, edit budget)
    :remove(remove) => @remove(remove, choice, edit budget)
  }
}

fn accepted_if(is_accepted: Bool) -> Outcome {
  if is_accepted { :accepted } else { :no_more_choices }
}

// Returns the one term that was captured by a part which isn't a variable.
fn Machine.captured_term(self, part: PartId) -> Id { @captures[part].arguments(@catalog)[0] }

// Returns the term that the part captured, if it has the right head and number of arguments.
fn Machine.term_to_open(self, open: Open) -> Id? {
  id = @captured_term(open.part)
  node = @catalog.nodes[id]
  if node.head == @plan.parts[open.part].head and open.room.fits(node.arguments.size) {
    id
  } else {
    none
  }
}

fn Machine.open_span(edit self, open: Open) -> Bool {
  owner = @term_to_open(open) else return false
  @spans[open.slot] = Span { owner, start: 0, end: @catalog.nodes[owner].arguments.size }
  true
}

fn Machine.known_arguments(self, part: PartId, parent: PartId, edit budget: Budget) -> [Id]? {
  from self

  @captures[part].arguments_in(@plan.parts[part], @plan.parts[parent], @catalog, edit budget)
}

fn Machine.look_up(edit self, id: PartId, edit budget: Budget) -> Bool {
  claim if result { budget.has_paid(old budget, @plan.parts[id].arguments.size) }

  part = @plan.parts[id]
  var arguments = List<Id>()
  for argument in part.arguments {
    known = @known_arguments(argument, id, edit budget) else return false
    budget.spend(1 + known.size)
    arguments.extend(known)
  }

  if part.is_commutative { arguments.sort() }
  @captures[id] = :one(@catalog.find(part.head, arguments) else return false)
  true
}

fn Machine.span(self, cut: Cut) -> Span { @spans[cut.span] else panic("an earlier step made it") }

// Returns one of the places for a part of this width, counting from the left, that leave the right
// amount of room on each side.
fn Machine.place(self, cut: Cut, width: Size, choice: Size) -> Span? {
  span = @span(cut)
  if width > span.size() { return none }
  (least, most) = divide(span.size() - width, cut.before.room, cut.after.room)
  if least + choice > most { return none }
  start = span.start + least + choice
  Span { ..span, start, end: start + width }
}

fn Machine.keep_sides(edit self, cut: Cut, place: Span) {
  span = @span(cut)
  @spans[cut.before.span] = Span { ..span, end: place.start }
  @spans[cut.after.span] = Span { ..span, start: place.end }
}

fn Machine.find(edit self, cut: Cut, choice: Size, edit budget: Budget) -> Outcome {
  wanted = @known_arguments(cut.part, cut.parent, edit budget) else return :no_more_choices
  place = @place(cut, wanted.size, choice) else return :no_more_choices
  for i, id in place.arguments(@catalog) {
    budget.spend(1)
    if id != wanted[i] { return :rejected }
  }

  @keep_sides(cut, place)
  :accepted
}

fn Machine.take_one(edit self, cut: Cut, choice: Size) -> Outcome {
  place = @place(cut, 1, choice) else return :no_more_choices
  @captures[cut.part] = :span(place)
  @keep_sides(cut, place)
  :accepted
}

// The choices go from the fewest arguments to the most.
fn Machine.stretch(edit self, cut: Cut, choice: Size) -> Outcome {
  room = @plan.parts[cut.part].room_in(@plan.parts[cut.parent])
  (least, most) = divide(@span(cut).size(), room, cut.before.room.plus(cut.after.room))
  if least + choice > most { return :no_more_choices }
  place = @place(cut, least + choice, 0) else panic("the width leaves enough room")
  @captures[cut.part] = :span(place)
  @keep_sides(cut, place)
  :accepted
}

fn Machine.open_bag(edit self, open: Open, edit budget: Budget) -> Bool {
  claim if result { budget.has_paid(old budget, @bags[open.slot].size()) }

  owner = @term_to_open(open) else return false
  arguments = @catalog.nodes[owner].arguments
  budget.spend(arguments.size)
  @bags[open.slot] = Bag<Id>(arguments)
  true
}

fn Machine.pick(edit self, pick: Pick, choice: Size) -> Outcome {
  own = @bags[pick.bag].entries
  entry = own.get(choice) else {
    other = pick.groups_from else return :no_more_choices
    group = @bags[other].entries.get(choice - own.size) else return :no_more_choices
    if @catalog.nodes[group.item].head != @plan.parts[pick.parent].head { return :rejected }
    group
  }

  if entry.count == 0 { return :rejected }
  @captures[pick.part] = :one(entry.item)
  :accepted
}

fn Machine.first_share(edit self, share: Share, edit budget: Budget) -> Outcome {
  // Each distinct argument is looked for in each bag, and the pool may be a copy of them all.
  spec own = (old @bags)[share.here.bag]

  claim budget.has_paid(old budget, own.entries.size * (1 + share.elsewhere.size) + own.size())

  bag = @bags[share.here.bag]
  times = share.here.times
  budget.spend(bag.entries.size * (1 + share.elsewhere.size) + bag.size())
  var pool = List<Id>()
  for entry in bag.entries {
    var count = entry.count / times
    for use in share.elsewhere {
      count = min(count, @bags[use.bag].count(entry.item) / use.times)
    }

    pool.grow_by(count, entry.item)
  }

  room = @plan.parts[share.part].room_in(@plan.parts[share.parent])
  (least, most) = divide(bag.size(), room.times(times), share.others)
  shares = Shares<Id>.first(pool, least.ceil_div(times), most.floor_div(times))
  @captures[share.part] = :share(@captured_term(share.parent), shares else return :no_more_choices)
  :accepted
}

fn Machine.next_share(edit self, share: Share, edit budget: Budget) -> Outcome {
  claim budget.has_paid(old budget, (old @captures[share.part]).arguments(@catalog).size)

  :share(_, shares) = edit @captures[share.part] else panic("the first choice made the shares")
  budget.spend(shares.current.size)
  accepted_if(shares.advance())
}

// A removal has one choice. Being asked for another is its cue to put the arguments back.
fn Machine.remove(edit self, remove: Remove, choice: Size, edit budget: Budget) -> Outcome {
  require remove.bag < @bags.size

  // Whatever is taken out is paid for, which also covers putting it back.
  claim budget.has_paid(old budget, (old @bags[remove.bag]).size() - @bags[remove.bag].size())

  if choice > 0 {
    @bags[remove.bag].undo()
    return :no_more_choices
  }

  parts = @plan.parts
  wanted = @captures[remove.part].arguments_in(
    parts[remove.part],
    parts[remove.parent],
    @catalog,
    edit budget,
  ) else return :no_more_choices
  budget.spend(wanted.size)
  edit bag = @bags[remove.bag]
  if bag.remove(wanted) and remove.others.fits(bag.size()) { :accepted } else { :rejected }
}
