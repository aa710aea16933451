// A budget has to limit the work that's really done, whatever a search thinks that it has spent. A
// test's CPU time is counted from calls, loops and copies, so it's the same on every machine.

import anyorder { OutOfBudget, Pattern, Term, parse }
import tasks
import ./model { test_laws }

// A search usually goes about five times as fast as this.
const steps_per_ms = 2000

type Search = matches | portions

// Fails the test unless the search ends in the time that its budget allows. The last move is
// allowed to finish, so there's also time to go through the pattern and the subject.
fn check_pace(kind: Search, pattern: Term, subject: Term, budget: Size) {
  prepared = Pattern(test_laws(), pattern)
  steps = budget + size(pattern) + size(subject)
  limits = tasks.Limits { cpu: :total(Duration.from_ms(steps.ceil_div(steps_per_ms))) }
  match kind {
    :matches => {
      search = prepared.matches(subject, budget)
      _ = tasks.isolated(limits, f: () => (copy search).count() catch OutOfBudget(_) { 0 })
    }
    :portions => {
      search = prepared.portions(subject, budget)
      _ = tasks.isolated(limits, f: () => (copy search).count() catch OutOfBudget(_) { 0 })
    }
  }
}

fn size(term: Term) -> Int {
  :apply(_, arguments) = term else return 1
  1 + arguments.sum(size)
}

// Returns many arguments, such as "g(p0), g(p1), …" for "g(p#)".
fn many(shape: Str, count: Size) -> Text {
  List.filled_by(count, i => shape.replace("#", "{i}")).join(", ")
}

test "many portions of a long sum are found within the budget" {
  sum = parse("ac(q, c({many("q#", 12)}), {many("p#", 2000)})")
  check_pace(:portions, parse("ac(q, c(?r*, ?s*))"), sum, 50_000)
}
