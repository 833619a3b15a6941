// A cache runs for months, so its memory has to depend on the most that it has held at once, and
// not on how much has passed through it.

import tasks
import tracemap { BudgetedMap, OverBudget, Read, TraceMap }

type Numbers = TraceMap<Int, Int, Int>

fn saw(input: Int, value: Int) -> Read<Int, Int> { Read { input, value } }

const site = 0
const user = 1
const session = 2

// The map never holds more than 2,300 entries, which fit well within the limit.
test "a question that loses most of its answers gives up their room" {
  size = tasks.isolated(limits: tasks.Limits { memory: 4 << 20 }, () => {
    var pages = Numbers.new()
    for n in 0..300 {
      pages.insert([saw(site, n), saw(user, -1)], 0)
      for id in 0..2000 {
        pages.insert([saw(site, n), saw(user, id), saw(session, 0)], 0)
      }

      pages.drop_input(session)
    }

    pages.size
  })

  expect size == 300
}

// With their repeats, these traces have a million reads, which would take 16 MB even in a list.
test "an entry takes no room for its repeats" {
  size = tasks.isolated(limits: tasks.Limits { memory: 8 << 20 }, () => {
    var pages = Numbers.new()
    for n in 0..5000 {
      pages.insert([saw(site, n)] + List.filled(200, saw(user, 0)) + [saw(session, 0)], n)
    }

    pages.size
  })

  expect size == 5000
}

// Which entries agree on an input or a value: the whole map's, one round's, or no two.
type Scope = map | round | entry

data Step { input: Scope, value: Scope }

// An input can only vary with what the answers before it have told apart, or traces would conflict.
fn trace_of(steps: [Step], round: Int, entry: Int) -> List<Read<Int, Int>> {
  ids = [0, 1 + round, 1000 + entry]
  var reads = List<Read<Int, Int>>(), told = 0
  for at, step in steps {
    reads.push(saw(-1 - at - steps.size * ids[min(Int(step.input), told)], ids[Int(step.value)]))
    told = max(told, Int(step.value))
  }

  reads + [saw(user, entry)]
}

// Each round stores 400 entries, and then drops all but one of them, or all.
test "whatever shape its traces have, a map needs no more memory for what it has dropped" {
  steps = [
    Step { input: :map, value: each(Scope.all) },
    Step { input: each(Scope.all), value: each(Scope.all) },
  ]
  kept = each(0, 1)
  size = tasks.isolated(limits: tasks.Limits { memory: 3 << 20 }, () => {
    var pages = Numbers.new()
    for round in 0..400 {
      for n in 0..400 {
        var reads = trace_of(steps, round, round * 400 + n)
        if n >= kept { reads.push(saw(session, 0)) }
        pages.insert(reads, n)
      }

      pages.drop_input(session)
    }

    pages.size
  })

  expect size == 400 * kept
}

type Budgeted = BudgetedMap<Int, Int, Int>

// One entry of each round is kept in use, so the questions above it outlive their other answers.
test "whatever shape its traces have, a map needs no more memory for what it has evicted" {
  steps = [
    Step { input: :map, value: each(Scope.all) },
    Step { input: each(Scope.all), value: each(Scope.all) },
  ]
  size = tasks.isolated(limits: tasks.Limits { memory: 3 << 20 }, () => {
    var pages = Budgeted.new(budget: 800)
    for round in 0..300 {
      for n in 0..400 { pages.insert(trace_of(steps, round, round * 400 + n), n) }
      for earlier in 0..=round {
        if pages.insert(trace_of(steps, earlier, earlier * 400), 0).is_new {
          panic("it was evicted")
        }
      }
    }

    pages.size()
  })

  expect size == 800
}

test "lookups take no room" {
  hits = tasks.isolated(limits: tasks.Limits { memory: 1 << 20 }, () => {
    var pages = Budgeted.new(budget: 10), found = 0
    for n in 0..10 { pages.insert([saw(user, n)], n) }
    for n in 0..500_000 {
      if pages.get(_ => n % 10) is not none { found += 1 }
    }

    found
  })

  expect hits == 500_000
}

test "pinning and unpinning take no room" {
  pinned = tasks.isolated(limits: tasks.Limits { memory: 1 << 20 }, () => {
    var pages = Budgeted.new(budget: 10)
    for n in 0..10 { pages.insert([saw(user, n)], n) }
    for n in 0..250_000 {
      pages.pin(_ => n % 10)
      pages.unpin(_ => (n + 3) % 10)
    }

    pages.pinned_count()
  })

  expect pinned == 7
}

// As nodes of a tree, this trace would take several times the limit.
test "an entry that's over the budget takes no room, even for a moment" {
  reads = List.filled_by(50_000, n => saw(n, 0))
  expect tasks.isolated(limits: tasks.Limits { memory: 6 << 20 }, () => {
    var pages = Budgeted.new(budget: 1)
    pages.insert(reads, 0, cost: 2).is_new
  }) fails OverBudget { cost: 2, budget: 1 }
}
