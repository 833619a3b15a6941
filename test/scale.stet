// Runs large maps through built code. A recursive walk would overflow the stack here, and a drop
// that searched the whole tree would take hours.

import tasks
import tracemap { BudgetedMap, Conflict, InputChanged, Read, TraceMap }
import ./check { check }

type Numbers = TraceMap<Int, Int, Int>

const count = 1_000_000

fn timed<E>(what: Str, work: fn() fails E) fails E {
  start = Clock.monotonic()
  work()
  Console.print("{what}: {(Clock.monotonic() - start).ms()} ms")
}

// Each entry reads six decimal digits, and so shares most of its trace with others.
fn bushy() {
  var map = Numbers.new()
  timed("insert a million traces of 6 reads", () => {
    for n in 0..count {
      map.insert(List.filled_by(6, place => Read { input: place, value: digit(n, place) }), n)
    }
  })

  timed("look each one up", () => {
    for n in 0..count {
      check(map.get(place => digit(n, place)) == n, "a lookup by digits")
    }
  })

  timed("drop them all", () => check(map.drop_input(3) == count, "the number dropped"))
}

fn digit(n: Int, place: Int) -> Int { n / Int(10).pow(place) % 10 }

// Each entry reads one shared input, and then one that no other entry reads.
fn wide() {
  var map = Numbers.new()
  for n in 0..count {
    map.insert([Read { input: -1, value: n }, Read { input: n, value: 0 }], n)
  }

  timed("ask a question that has a million answers", () => {
    for n in 0..count {
      var asked = List<Int>()
      found = map.get(input => {
        asked.push(input)
        if input == -1 { n } else { 0 }
      })

      check(found == n and asked == [-1, n], "a lookup at a wide question")
    }
  })

  timed("drop a million inputs, one at a time", () => {
    for n in 0..count { check(map.drop_input(n) == 1, "a drop of one entry") }
  })
}

fn deep() {
  reads = List.filled_by(count, n => Read { input: n, value: -n })
  timed("store, find, refuse and drop a trace of a million reads", () => {
    var map = Numbers.new()
    map.insert(reads, 7)
    var asked = 0
    found = map.get(input => {
      check(input == asked, "the order of a long lookup's questions")
      asked += 1
      -input
    })

    check(found == 7 and asked == count, "a long lookup")
    _ = map.insert([], 7) catch Conflict(conflict) {
      check(conflict.stored.reads == reads, "a long conflict")
      check("{conflict}".ends_with(", 999999 = -999999] => 7"), "a long conflict's message")
    }

    check(map.size == 1 and map.drop_input(count / 2) == 1, "a long drop")
  })
}

fn repetitive() {
  reads = List.filled_by(count, n => Read { input: n % 3, value: -(n % 3) })
  timed("store and find a million reads of three inputs", () => {
    var map = Numbers.new(), asked = List<Int>()
    map.insert(reads, 7)
    found = map.get(input => {
      asked.push(input)
      -input
    })

    check(found == 7 and asked == [0, 1, 2], "a lookup of a repetitive trace")
  })
}

fn changed_at_the_end() {
  var reads = List.filled_by(count, n => Read { input: n, value: -n })
  reads.push(Read { input: 0, value: 1 })
  timed("refuse a trace whose first input changes a million reads later", () => {
    var map = Numbers.new()
    _ = map.insert(reads, 7) catch InputChanged { input, first, later } {
      check(input == 0 and first == 0 and later == 1 and map.size == 0, "a late change")
      return
    }

    panic("a late change was accepted")
  })
}

// A use takes an entry from the middle of the order, where a search or a shift would be slowest.
fn budgeted() {
  var map = BudgetedMap<Int, Int, Int>.new(budget: count)
  for n in 0..count {
    map.insert([Read { input: -1, value: n }, Read { input: n % 2, value: 0 }], n)
  }

  timed("use half of a million entries, evict the others, and drop a quarter", () => {
    for n in count / 2..count by 2 {
      check(map.get(input => if input == -1 { n } else { 0 })?.value == n, "a use by a lookup")
      reads: [Read<Int, Int>] = [Read { input: -1, value: n + 1 }, Read { input: 1, value: 0 }]
      check(not map.insert(reads, n + 1).is_new, "a use by a store")
    }

    evicted = map.set_budget(count / 2).map(gone => gone.result.value)
    check(evicted == List.filled_by(count / 2, n => n), "what a lower budget evicts")
    check(map.drop_input(0).size == count / 4 and map.total_cost() == count / 4, "a large drop")
  })
}

// Each pin or unpin moves an entry from the middle of its part of the order to the other part.
fn pinned() {
  var map = BudgetedMap<Int, Int, Int>.new(budget: count)
  for n in 0..count { map.insert([Read { input: -1, value: n }], n) }

  timed("pin half of a million entries, unpin a quarter, and evict them all", () => {
    for n in count / 2..count { check(map.pin(_ => n), "a pin") }
    for n in count / 4 * 3..count { check(map.unpin(_ => n), "an unpin") }
    check(map.pinned_count() == count / 4, "the number pinned")

    others = map.set_budget(count / 4).map(gone => gone.result.value)
    in_order = List.filled_by(count, n => n)
    check(others == in_order[..count / 2] + in_order[count / 4 * 3..], "what goes before the pins")
    pins = map.set_budget(0).map(gone => gone.result.value)
    check(pins == in_order[count / 2..count / 4 * 3], "the order in which pins go")
  })
}

fn deep_with_budget() {
  reads = List.filled_by(count, n => Read { input: n, value: -n })
  timed("store, use, pin, unpin and evict a trace of a million reads", () => {
    var map = BudgetedMap<Int, Int, Int>.new(budget: 1)
    map.insert(reads, 7)
    check(map.get(input => -input)?.value == 7, "a long use")
    check(map.pin(input => -input) and map.unpin(input => -input), "a long pin")
    evicted = map.insert([Read { input: 0, value: 1 }], 8).evicted
    check(evicted.size == 1 and evicted[0].reads.list() == reads, "a long eviction")
  })
}

// All but the first of these are handed back as chains of a million links.
fn deep_and_shared() {
  start = List.filled_by(count, n => Read { input: n, value: -n })
  timed("evict, read and compare three traces that share a million reads", () => {
    var map = BudgetedMap<Int, Int, Int>.new(budget: 3)
    for n in 0..3 { map.insert(copy start + [Read { input: -1, value: n }], n) }
    evicted = map.set_budget(0)
    for n, gone in evicted {
      check(gone.reads.list() == copy start + [Read { input: -1, value: n }], "a long shared trace")
    }

    check(evicted[1].reads != evicted[2].reads, "a comparison of long traces")
  })
}

// This takes a few seconds. The limit leaves room for a slow machine, and none for quadratic
// work.
fn main() {
  tasks.isolated(limits: tasks.Limits { cpu: :total(40s) }, () => {
    bushy()
    wide()
    deep()
    repetitive()
    changed_at_the_end()
    budgeted()
    pinned()
    deep_with_budget()
    deep_and_shared()
  })
}
