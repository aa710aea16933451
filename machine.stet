// Runs a plan on a subject, by backtracking. All of its state is data, so it can stop after a match
// or when its budget runs out, and go on later.
//
// No record is kept of earlier matches. Each step's choices give different values to some part, and
// a part's value follows from the bindings, so two paths can't end in the same bindings.

part proofs/machine

import ./bag { Bag }
import ./bindings { Bindings, equal_arguments_count_the_same }
import ./budget { Budget, Copied, OutOfBudget, is_same_head }
import ./captures { Capture, Span }
import ./catalog { Catalog, Id, has_arguments }
import ./census { Census }
import ./equality {
  alike_is_equal, are_alike, are_equal, is_written_as, normal, normal_arguments, reordering_pieces,
  stays_alike, written_is_alike,
}
import ./ledger { CheckedPlan, Segment, removals_from }
import ./numbers { Numbers }
import ./parts { Part, PartId, are_tidy, has_distinct_names, has_parts, part_tree }
import ./plan { Cut, Open, Pick, Remove, Share, Step }
import ./room { Room, divide }
import ./shares { Shares }
import ./term { Head }
import ./tree { Tree, node }

// How one of a step's choices went. After `:rejected`, the step may have other choices.
type Outcome = accepted | rejected | no_more_choices

internal type Machine {
  internal readonly plan: Frozen<CheckedPlan>,
  internal readonly catalog: Catalog,
  internal readonly census: Census,
  // Listing these takes a pass over the subject, so it's only done for a plan that picks any.
  numbers: Numbers?,
  internal readonly captures: List<Capture>,
  spans: List<Span?>,
  internal readonly bags: List<Bag<Id>>,
  // For each step that has been reached, the number of the choice to try next. It's one longer than
  // the plan when a match is complete, and empty when the search is over.
  trail: List<Size> = [],
  // The bags as they were when each step on the trail was reached.
  past_bags: ProofOnly<List<List<Bag<Id>>>> = proof_only([]),
}

// The value that a part has captured, which is one tree unless the part is a run.
internal spec fn Machine.value(self, part: PartId) -> [Tree] {
  if part < @captures.size and part < @plan.parts.size {
    @captures[part].trees(@plan.parts[part], @catalog)
  } else {
    []
  }
}

internal spec fn Machine.values(self, parts: [PartId]) -> [Tree] {
  parts.flat_map(part => @value(part))
}

// Whether a part's value is its head applied to its arguments' values, up to the laws.
internal spec fn Machine.is_matched(self, id: PartId) -> Bool {
  @plan.parts.get(id) is some(part)
    and @value(id) is [tree]
    and normal(@plan.laws, tree) == normal(@plan.laws, node(@head(id), @values(part.arguments)))
}

spec fn Machine.has_number(self, id: PartId) -> Bool {
  @value(id) is [tree] and tree.head.is_number()
}

internal spec fn Machine.is_match(self) -> Bool {
  (every id, part in @plan.parts { part.is_variable() or @is_matched(id) })
    and (every id, part in @plan.parts { not part.wants_number() or @has_number(id) })
    and (@plan.parts[@plan.root].is_commutative
      or every margin in @plan.root + 1..@plan.parts.size { @takes_span(margin, @plan.root) })
}

// Whether each of the pattern's variables has the value that it captured.
internal spec fn Machine.has_bound(self, bindings: Bindings) -> Bool {
  every id in 0..=@plan.root { @is_bound(bindings, id) }
}

spec fn Machine.is_bound(self, bindings: Bindings, id: PartId) -> Bool {
  if @plan.parts.get(id)?.head is some(:variable(name, kind)) {
    bindings.values.get(name) is some(value) and value.trees() == @value(id) and value.suits(kind)
  } else {
    true
  }
}

internal fn Machine.new(take plan: Frozen<CheckedPlan>, take catalog: Catalog) -> Machine {
  proved require catalog.has_sorted_arguments(plan.laws)
  claim result.is_valid() and result.is_finished()
  claim identical(result.plan, old plan) and identical(result.catalog, old catalog)

  Machine {
    census: Census(plan.needs, catalog),
    numbers: if plan.picks_numbers { Numbers(catalog) } else { none },
    captures: List.filled(plan.parts.size, :nothing),
    spans: List.filled(plan.span_count, none),
    bags: List.filled(plan.bag_count, Bag<Id>([])),
    plan,
    catalog,
  }
}

// Begins a search for the matches of one subterm.
internal fn Machine.start(edit self, subject: Id) {
  require @is_finished()
  proved require @is_valid()
  claim @is_valid() and @value(@plan.root) == [@catalog.tree(subject)]

  @captures[@plan.root] = :one(subject)
  @trail.push(0)
  @past_bags = proof_only([@bags])
}

internal fn Machine.is_finished(self) -> Bool { @trail.is_empty() }

// Moves on to the next match, and returns false if there are no more.
internal fn Machine.advance(edit self, edit budget: Budget) -> Bool fails OutOfBudget {
  proved require @is_valid()
  claim @is_valid() and if succeeds and result { @is_match() }

  @run_to(@plan.steps.size, edit budget)
}

// Moves on to the next way to take all of the steps before `end`, and returns false if there are no
// more. One search has to keep to the same `end`.
internal fn Machine.run_to(edit self, end: Size, edit budget: Budget) -> Bool fails OutOfBudget {
  require end == @plan.steps.size or @plan.steps.get(end) is some(:share(_))
  require @trail.size <= end + 1
  proved require @is_valid()
  claim @is_valid() and if succeeds and result and end == @plan.steps.size { @is_match() }
  claim @value(@plan.root) == (old self).value(@plan.root)
  claim terminates
  claim if fails { budget.left == 0 and not @is_finished() }
  claim if succeeds and not result { @is_finished() }
  claim if (old self).is_finished() { succeeds and not result }
  claim if not (old self).is_finished() { fails or budget.left < old budget.left }

  while not @is_finished() {
    invariant budget.left < old budget.left or (budget == old budget and @trail == old @trail)
    invariant @is_valid() and @captures.get(@plan.root) == (old @captures).get(@plan.root)
    invariant @trail.size <= end + 1
    decreases budget.left

    spec earlier = self
    budget.begin_move()
    at = @trail.size - 1
    if at == end {
      @trail.pop()
      proof steps_back(earlier, self)
      return true
    }

    choice = @trail[at]
    @trail[at] += 1
    spec ready = self
    proof gets_ready(earlier, ready)
    outcome = @try_choice(at, choice, edit budget)
    spec tried = self
    match outcome {
      :accepted => {
        @trail.push(0)
        @past_bags = proof_only(@past_bags[..at + 1] + [@bags])
      }
      :rejected => {}
      :no_more_choices => @trail.pop()
    }

    proof moves_on(earlier, ready, tried, self, outcome)
  }

  false
}

// Returns the bindings of the match that `advance` has just found.
internal fn Machine.bindings(self, edit budget: Budget) -> Bindings {
  proved require @is_valid() and @is_match()
  claim if has_distinct_names(@plan.parts[..@plan.root + 1]) { @has_bound(result) }
  claim budget.has_paid(old budget, @plan.parts.size)

  @bindings_by(id => @catalog.copy_of(id), edit budget)
}

// Like `bindings`, but it's `copy_of` that copies each subterm.
internal fn Machine.bindings_by(
  self,
  copy_of: pure fn(Id) -> Copied,
  edit budget: Budget,
) -> Bindings {
  spec is_sound = @is_valid()
    and @is_match()
    and has_distinct_names(@plan.parts[..@plan.root + 1])
    and every id: Id {
      if copy_of(id) returns copied { @catalog.is_copy(copied, id) }
    }

  claim if is_sound { @has_bound(result) }
  claim budget.has_paid(old budget, @plan.parts.size)

  budget.spend(@plan.parts.size)
  var bindings = Bindings {}
  for id in 0..@plan.root + 1 {
    invariant if is_sound {
      every earlier in 0..id { @is_bound(bindings, earlier) }
    }

    part = @plan.parts[id]
    if part.head is :variable(name, _) {
      budget.spend_on_name(part.head)
      bindings.values[name] = @captures[id].value(part, @catalog, copy_of, edit budget)
    }
  }

  bindings
}

// Returns the arguments that each of the plan's margins took, in the match that was just found.
internal fn Machine.margins(self) -> List<[Id]> {
  proved require @is_valid()
  claim result.size == @plan.parts.size - @plan.root - 1
  claim every i, ids in result {
    if @plan.parts[@plan.root + 1 + i].is_run() {
      @catalog.trees_of(ids) == @value(@plan.root + 1 + i)
    }
  }

  @captures[@plan.root + 1..].map(capture => capture.arguments(@catalog))
}

fn Machine.try_choice(edit self, at: Size, choice: Size, edit budget: Budget) -> Outcome {
  proved require at < @plan.steps.size and @is_at(@plan.steps[at])
  claim @has_tried(old self, @plan.steps[at], result == :accepted)
  claim if @plan.steps[at] is :remove(remove) {
    is_undoable(choice, result, (old @bags).get(remove.bag), @bags.get(remove.bag))
  }

  claim budget.left <= old budget.left

  plan = copy @plan  // This only adds to its count, and saves copying the step.
  match plan.steps[at] {
    :open_span(open) => accepted_if(choice == 0 and @open_span(open, edit budget))
    :look_up(part) => accepted_if(choice == 0 and @look_up(part, edit budget))
    :check_number(part) => accepted_if(choice == 0 and @check_number(part, edit budget))
    :find(cut) => @find(cut, choice, edit budget)
    :take_one(cut) => @take_one(cut, choice)
    :stretch(cut) => @stretch(cut, choice)
    :open_bag(open) => accepted_if(choice == 0 and @open_bag(open, edit budget))
    :pick(pick) => @pick(pick, choice, edit budget)
    :pick_number(pick) => @pick_number(pick, choice)
    :share(share) if choice == 0 => @first_share(share, edit budget)
    :share(share) => @next_share(share, edit budget)
    :remove(remove) => @remove(remove, choice, edit budget)
  }
}

fn accepted_if(is_accepted: Bool) -> Outcome {
  if is_accepted { :accepted } else { :no_more_choices }
}

// Returns the one term that was captured by a part which isn't a variable.
fn Machine.captured_term(self, part: PartId) -> Id { @captures[part].arguments(@catalog)[0] }

// Returns the term that the part captured, if it has the right head and number of arguments, and
// the census doesn't rule it out. A plan opens its root first, so that can end a whole search.
fn Machine.term_to_open(edit self, open: Open, edit budget: Budget) -> Id? {
  if @census.lacks_an_operator { return none }
  id = @captured_term(open.part)
  node = @catalog.nodes[id]
  head = @plan.parts[open.part].head
  is_wanted = match head {
    :literal(_, _) => is_same_head(node.head, head.in_subject(), edit budget)
    else => is_same_head(node.head, head, edit budget)  // This saves copying the name.
  }

  if not is_wanted { return none }
  if not open.room.fits(node.arguments.size) { return none }
  if @census.has_enough(@plan.needs, open.part, id, edit budget) { id } else { none }
}

fn Machine.open_span(edit self, open: Open, edit budget: Budget) -> Bool {
  proved require @is_at(:open_span(open))
  claim @has_tried(old self, :open_span(open), result)

  owner = @term_to_open(open, edit budget) else return false
  @spans[open.slot] = Span { owner, start: 0, end: @catalog.nodes[owner].arguments.size }
  true
}

fn Machine.check_number(self, part: PartId, edit budget: Budget) -> Bool {
  [id] = @captures[part].arguments(@catalog) else panic("a variable for numbers takes no group")
  head = @catalog.nodes[id].head
  budget.spend_on_name(head)
  head.is_number()
}

fn Machine.known_arguments(self, part: PartId, parent: PartId, edit budget: Budget) -> [Id]? {
  from self

  @captures[part].arguments_in(@plan.parts[part], @plan.parts[parent], @catalog, edit budget)
}

fn Machine.look_up(edit self, id: PartId, edit budget: Budget) -> Bool {
  proved require @is_at(:look_up(id))
  claim @has_tried(old self, :look_up(id), result)

  claim if result { budget.has_paid(old budget, @plan.parts[id].arguments.size) }

  part = @plan.parts[id]
  var arguments = List<Id>(), least_size = 0
  for at, argument in part.arguments {
    invariant budget.has_paid(old budget, at)
    invariant are_alike(
      @plan.laws,
      part.head,
      @under(id, @values(part.arguments[..at])),
      @under(id, @catalog.trees_of(arguments)),
    )

    known = @known_arguments(argument, id, edit budget) else return false
    proof adds_known(self, id, at, arguments, known)
    budget.spend(1 + known.size)
    arguments.extend(known)

    // A long value may appear many times, so this stops once the term can't fit in the subject.
    least_size += max(known.size, @captures[argument].arguments(@catalog).size)
    if least_size > @catalog.term_size { return false }
  }

  spec unsorted = arguments
  if part.is_commutative { arguments.sort() }
  proof permutation_map(arguments, unsorted, each => @catalog.tree(each))
  budget.spend_on_name(part.head)
  found = @catalog.find(part.head.in_subject(), arguments) else return false
  @captures[id] = :one(found)
  proof {
    has_arguments(@catalog, found)
    keeps_values(old self, self, part.arguments)
    looks_up(self, id, @catalog.tree(found), @catalog.trees_of(unsorted))
  }

  true
}

fn Machine.span(self, cut: Cut) -> Span { @spans[cut.span] else panic("an earlier step made it") }

// Returns one of the places for a part of this width, counting from the left, that leave the right
// amount of room on each side.
fn Machine.place(self, cut: Cut, width: Size, choice: Size) -> Span? {
  span = @span(cut)
  if width > span.size() { return none }
  (least, most) = divide(span.size() - width, cut.before.room, cut.after.room)
  if least + choice > most { return none }
  start = span.start + least + choice
  Span { ..span, start, end: start + width }
}

fn Machine.keep_sides(edit self, cut: Cut, place: Span) {
  span = @span(cut)
  @spans[cut.before.span] = Span { ..span, end: place.start }
  @spans[cut.after.span] = Span { ..span, start: place.end }
}

fn Machine.find(edit self, cut: Cut, choice: Size, edit budget: Budget) -> Outcome {
  proved require @is_at(:find(cut))
  claim @has_tried(old self, :find(cut), result == :accepted)

  wanted = @known_arguments(cut.part, cut.parent, edit budget) else return :no_more_choices
  place = @place(cut, wanted.size, choice) else return :no_more_choices
  for i, id in place.arguments(@catalog) {
    budget.spend(1)
    if id != wanted[i] { return :rejected }
  }

  @keep_sides(cut, place)
  proof cuts_span(self, cut, (old self).span(cut), place)
  :accepted
}

fn Machine.take_one(edit self, cut: Cut, choice: Size) -> Outcome {
  proved require @is_at(:take_one(cut))
  claim @has_tried(old self, :take_one(cut), result == :accepted)

  place = @place(cut, 1, choice) else return :no_more_choices
  @captures[cut.part] = :span(place)
  @keep_sides(cut, place)
  proof cuts_span(self, cut, (old self).span(cut), place)
  :accepted
}

// The choices go from the fewest arguments to the most.
fn Machine.stretch(edit self, cut: Cut, choice: Size) -> Outcome {
  proved require @is_at(:stretch(cut))
  claim @has_tried(old self, :stretch(cut), result == :accepted)

  room = @plan.parts[cut.part].room_in(@plan.parts[cut.parent])
  (least, most) = divide(@span(cut).size(), room, cut.before.room.plus(cut.after.room))
  if least + choice > most { return :no_more_choices }
  place = @place(cut, least + choice, 0) else panic("the width leaves enough room")
  @captures[cut.part] = :span(place)
  @keep_sides(cut, place)
  proof cuts_span(self, cut, (old self).span(cut), place)
  :accepted
}

fn Machine.open_bag(edit self, open: Open, edit budget: Budget) -> Bool {
  proved require @is_at(:open_bag(open))
  claim @has_tried(old self, :open_bag(open), result)

  claim if result { budget.has_paid(old budget, @bags[open.slot].size()) }

  owner = @term_to_open(open, edit budget) else return false
  arguments = @catalog.nodes[owner].arguments
  budget.spend(arguments.size)
  @bags[open.slot] = Bag<Id>(arguments)
  proof opens_bag(@catalog, @bags[open.slot], owner)
  true
}

fn Machine.pick(edit self, pick: Pick, choice: Size, edit budget: Budget) -> Outcome {
  proved require @is_at(:pick(pick))
  claim @has_tried(old self, :pick(pick), result == :accepted)

  own = @bags[pick.bag].entries
  entry = own.get(choice) else {
    other = pick.groups_from else return :no_more_choices
    group = @bags[other].entries.get(choice - own.size) else return :no_more_choices
    operator = @catalog.nodes[group.item].head
    if not is_same_head(operator, @plan.parts[pick.parent].head, edit budget) { return :rejected }
    group
  }

  if entry.count == 0 { return :rejected }
  @captures[pick.part] = :one(entry.item)
  :accepted
}

// Has the choices of `pick` that are numbers, in the same order.
fn Machine.pick_number(edit self, pick: Pick, choice: Size) -> Outcome {
  proved require @is_at(:pick_number(pick))
  claim @has_tried(old self, :pick_number(pick), result == :accepted)

  numbers = @numbers else panic("they're listed for a plan that picks any")
  number =
    copy (numbers.among(@captured_term(pick.parent)).get(choice) else return :no_more_choices)
  if @bags[pick.bag].count(number) == 0 { return :rejected }
  @captures[pick.part] = :one(number)
  :accepted
}

fn Machine.first_share(edit self, share: Share, edit budget: Budget) -> Outcome {
  proved require @is_at(:share(share))
  claim @has_tried(old self, :share(share), result == :accepted)

  // Each distinct argument is looked for in each bag, and the pool may be a copy of them all.
  spec own = (old @bags)[share.here.bag]

  claim budget.has_paid(old budget, own.entries.size * (1 + share.elsewhere.size) + own.size())

  bag = @bags[share.here.bag]
  times = share.here.times
  budget.spend(bag.entries.size * (1 + share.elsewhere.size) + bag.size())
  var pool = List<Id>()
  for at, entry in bag.entries {
    invariant pool.sorted((a, b) => a < b)
    invariant every item in pool { at > 0 and item <= bag.entries[at - 1].item }

    var count = entry.count / times
    for use in share.elsewhere {
      // Without this, one move could take the bag's size times the number of other bags.
      if count == 0 { break }
      count = min(count, @bags[use.bag].count(entry.item) / use.times)
    }

    pool.grow_by(count, entry.item)
  }

  room = @plan.parts[share.part].room_in(@plan.parts[share.parent])
  (least, most) = divide(bag.size(), room.times(times), share.others)
  shares = Shares<Id>.first(pool, least.ceil_div(times), most.floor_div(times))
  @captures[share.part] = :share(@captured_term(share.parent), shares else return :no_more_choices)
  :accepted
}

fn Machine.next_share(edit self, share: Share, edit budget: Budget) -> Outcome {
  proved require @is_at(:share(share))
  claim @has_tried(old self, :share(share), result == :accepted)

  claim budget.has_paid(old budget, (old @captures[share.part]).ids(@catalog).size)

  :share(_, shares) = edit @captures[share.part] else panic("the first choice made the shares")
  budget.spend(shares.current.size)
  accepted_if(shares.advance())
}

// A removal has one choice. Being asked for another is its cue to put the arguments back.
fn Machine.remove(edit self, remove: Remove, choice: Size, edit budget: Budget) -> Outcome {
  proved require @is_at(:remove(remove))
  claim @has_tried(old self, :remove(remove), result == :accepted)
  claim is_undoable(choice, result, (old @bags).get(remove.bag), @bags.get(remove.bag))

  // Whatever is taken out is paid for, which also covers putting it back.
  claim budget.has_paid(old budget, (old self).bag_size(remove.bag) - @bag_size(remove.bag))

  if choice > 0 {
    @bags[remove.bag].undo()
    return :no_more_choices
  }

  parts = @plan.parts
  wanted = @captures[remove.part].arguments_in(
    parts[remove.part],
    parts[remove.parent],
    @catalog,
    edit budget,
  ) else return :no_more_choices
  budget.spend(wanted.size)
  if not @bags[remove.bag].remove(wanted) { return :rejected }
  proof removes(self, remove, (old @bags)[remove.bag], @bags[remove.bag], wanted)
  if remove.others.fits(@bags[remove.bag].size()) { :accepted } else { :rejected }
}
