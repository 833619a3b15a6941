// Compares the package with a plain list of entries, written from the words of SPEC.md and
// NOTES.md.

import random
import tracemap { BudgetedMap, Conflict, Entry, InputChanged, OverBudget, Read, Removed, TraceMap }

// With so few inputs and values, traces often overlap.
type Input = language | region | theme | font | zone | device
type Reading = Read<Input, u8>
type Stored = Entry<Input, u8, Bool>
type Cache = TraceMap<Input, u8, Bool>

// How many values an input has in a run, and so how many answers a question can have.
type Width = u8 where 2 <= it <= 5

// A path can be only as long as there are inputs, so a run has as many as it can while its contexts
// are few enough to try them all.
table input_count(width: Width) -> Int {
  2    => 6
  3    => 4
  else => 3
}

// Few random traces fit into a tree, so `branch` makes one that's more likely to. It follows a
// stored trace for a while, gives another answer, and reads on. If it reads an input again, it sees
// the same value.
type Step = insert(Stored) | branch(Fork, Stored) | drop(Input)

// Picks an entry, one of its reads, and one of the values that it didn't see there.
data Fork { entry: u8, at: u8, answer: u8 }

fn shared_reads(a: Stored, b: Stored) -> Int {
  var count = 0
  while count < min(a.reads.size, b.reads.size) and a.reads[count] == b.reads[count] { count += 1 }
  count
}

fn is_conflict(a: Stored, b: Stored) -> Bool {
  at = shared_reads(a, b)
  match (a.reads.get(at), b.reads.get(at)) {
    (some(x), some(y)) => x.input != y.input
    (none, none) => a.result != b.result
    else => true
  }
}

fn first_value(reads: [Reading], input: Input) -> u8? {
  reads.first_where(seen => seen.input == input)?.value
}

fn insert_in_both(edit cache: Cache, edit model: List<Stored>, given: Stored) {
  differing = given.reads.first_where(seen => first_value(given.reads, seen.input) != seen.value)
  if differing is some(seen) {
    _ = cache.insert(given.reads, given.result) catch InputChanged { input, first, later } {
      expect input == seen.input and later == seen.value
      expect first == first_value(given.reads, input)
      return
    }

    panic("a trace that saw two values was accepted")
  }

  var entry = Stored { reads: [], result: given.result }
  for seen in given.reads { entry.reads.push_unique(seen) }
  is_new = cache.insert(given.reads, given.result) catch Conflict(conflict) {
    expect conflict.refused == entry and model.has(conflict.stored)
    expect is_conflict(entry, conflict.stored)
    expect conflict.agreed == shared_reads(entry, conflict.stored)
    return
  }

  expect not model.any(stored => is_conflict(entry, stored))
  expect is_new == not model.has(entry)
  model.push_unique(entry)
}

fn narrowed_input(input: Input, width: Width) -> Input {
  Input.all[Int(input) % input_count(width)]
}

fn narrowed(entry: Stored, width: Width) -> Stored {
  reads = entry.reads.map(seen => Reading {
    input: narrowed_input(seen.input, width),
    value: seen.value % width,
  })

  Stored { ..entry, reads }
}

fn branched(model: [Stored], fork: Fork, rest: Stored, width: Width) -> Stored {
  if model.is_empty() { return rest }
  var reads = copy model[Int(fork.entry) % model.size].reads
  if reads.is_empty() { return rest }
  turn = Int(fork.at) % reads.size
  reads.truncate(turn + 1)
  reads[turn].value = (reads[turn].value + 1 + fork.answer % (width - 1)) % width
  for seen in rest.reads {
    reads.push(Reading { ..seen, value: first_value(reads, seen.input) else seen.value })
  }

  Stored { reads, result: rest.result }
}

// `answer` is given the number of questions so far, and the input. If it returns none, `ask` fails.
// A lookup should ask what the best-matching entry read, up to its first read that doesn't match.
fn check_lookup(cache: Cache, model: [Stored], answer: fn(Int, Input) -> u8?) {
  var questions = List<Input>(), results = List<Bool>()
  for entry in model {
    mismatch = List
      .filled_by(entry.reads.size, at => at)
      .first_where(at => answer(at, entry.reads[at].input) != entry.reads[at].value)
    if mismatch is none { results.push(entry.result) }
    needed = if mismatch is some(at) { at + 1 } else { entry.reads.size }
    if needed > questions.size { questions = entry.reads[..needed].map(seen => seen.input) }
  }

  is_unanswered = questions.last() is some(input) and answer(questions.size - 1, input) is none
  var asked = List<Input>()
  found = cache.get(input => {
    asked.push(input)
    answer(asked.size - 1, input) else fail NoAnswer {}
  }) catch _ {
    expect is_unanswered and asked == questions
    return
  }

  expect results.size <= 1 and found == results.first()
  expect not is_unanswered and asked == questions
}

data NoAnswer {}

// Tries every context that holds still. Then it gives one entry's values in turn, and at each turn
// tries failing and every other answer.
fn check_lookups(cache: Cache, model: [Stored], width: Width) {
  for digits in 0..Int(width).pow(input_count(width)) {
    check_lookup(cache, model, (_, input) => u8(digits / Int(width).pow(Int(input)) % width))
  }

  newest = model.last() else return
  for turn in 0..newest.reads.size {
    var script = newest.reads.map(seen => seen.value)
    check_lookup(cache, model, (at, _) => script[..turn].get(at))
    for value in 0..width {
      script[turn] = value
      check_lookup(cache, model, (at, _) => script.get(at))
    }
  }
}

fn run(steps: [Step], width: Width) {
  var cache = Cache.new(), model = List<Stored>()
  for step in steps {
    match step {
      :insert(entry) => insert_in_both(edit cache, edit model, narrowed(entry, width))
      :branch(fork, rest) => {
        insert_in_both(edit cache, edit model, branched(model, fork, narrowed(rest, width), width))
      }
      :drop(drawn) => {
        input = narrowed_input(drawn, width)
        size_before = model.size
        model.retain(entry => entry.reads.all(seen => seen.input != input))
        expect cache.drop_input(input) == size_before - model.size
      }
    }

    expect cache.size == model.size
    check_lookups(cache, model, width)
  }
}

test "it agrees with a plain list of entries" (steps: List<Step>, width: Width) {
  run(steps, width)
}

// Generated steps drop too often to grow a large tree, so these mostly branch.
fn long_run(seed: Int) -> List<Step> {
  var rng = random.new(seed), steps = List<Step>()
  for _ in 0..600 {
    reads = List.filled_by(1 + rng.below(5), _ => Reading {
      input: any_input(edit rng),
      value: any_byte(edit rng),
    })

    entry = Stored { reads, result: rng.below(2) == 0 }
    fork = Fork { entry: any_byte(edit rng), at: any_byte(edit rng), answer: any_byte(edit rng) }
    steps.push(if rng.below(130) == 0 { :drop(any_input(edit rng)) } else { :branch(fork, entry) })
  }

  steps
}

fn any_input(edit rng: random.Rng) -> Input { Input.all[rng.below(Input.all.size)] }

fn any_byte(edit rng: random.Rng) -> u8 { u8(rng.below(256)) }

test "it agrees with the list through a long run" { run(long_run(each(0..10)), 2) }

test "it agrees with the list through a long run of wider questions" {
  run(long_run(each(0..5)), each(3, 5))
}

// The rest does the same for a map with a budget. Its list is in order of use, with the least
// recently used entry first, whether or not it's pinned.

type Budgeted = BudgetedMap<Input, u8, Bool>
data Priced { entry: Stored, cost: Int }
data Model { budget: Int, held: List<Priced> = [], pinned: List<Stored> = [] }

// The calls that ask for inputs.
type Lookup = get | peek | pin | unpin

// A run's costs and budgets are these times its unit, so they can come close to 2^56.
type Cost = Int where 0 <= it <= 6
type Budget = Int where 0 <= it <= 64

// `again` and `look_up` pick a stored entry, which a random trace or context would seldom match.
type BudgetStep =
  | plain(Step, Cost)
  | again(u8, Cost)
  | look_up(Lookup, u8, Stored)
  | set_budget(Budget)

fn Model.total(self) -> Int { @held.sum(priced => priced.cost) }

fn Model.entries(self) -> List<Stored> { @held.map(priced => priced.entry) }

fn Model.use(edit self, at: Int) {
  priced = @held.remove(at)
  @held.push(priced)
}

fn Model.unpin(edit self, entry: Stored) { @pinned.retain(other => other != entry) }

fn Model.make_room(edit self, cost: Int) -> List<Priced> {
  var evicted = List<Priced>()
  while @total() + cost > @budget {
    // If only pinned entries are left, the least recently used of them has to go.
    gone = @held.remove(@held.find_where(priced => not @pinned.has(priced.entry)) else 0)
    @unpin(gone.entry)
    evicted.push(gone)
  }

  evicted
}

fn as_priced(removed: [Removed<Input, u8, Bool>]) -> List<Priced> {
  removed.map(gone => Priced {
    entry: Stored { reads: gone.reads.list(), result: gone.result },
    cost: gone.cost,
  })
}

fn store_in_both(edit cache: Budgeted, edit model: Model, given: Stored, given_cost: Size) {
  var entry = Stored { reads: [], result: given.result }
  for seen in given.reads { entry.reads.push_unique(seen) }
  cost = if given_cost == 0 { 1 } else { given_cost }
  differing = given.reads.first_where(seen => first_value(given.reads, seen.input) != seen.value)
  conflicts = model.entries().any(stored => is_conflict(entry, stored))
  place = model.entries().find(entry)

  insertion = cache.insert(given.reads, given.result, given_cost) catch refusal {
    match refusal {
      InputChanged(change) => {
        expect differing == Reading { input: change.input, value: change.later }
        expect change.first == first_value(given.reads, change.input)
      }
      Conflict(conflict) => {
        expect differing is none and conflict.refused == entry
        expect model.entries().has(conflict.stored) and is_conflict(entry, conflict.stored)
        expect conflict.agreed == shared_reads(entry, conflict.stored)
      }
      OverBudget(over) => {
        expect differing is none and not conflicts and place is none and cost > model.budget
        expect over.cost == cost and over.budget == model.budget
      }
    }

    return
  }

  expect differing is none and not conflicts and insertion.is_new == (place is none)
  if place is some(at) {
    expect insertion.evicted.is_empty()
    model.use(at)
  } else {
    expect cost <= model.budget and as_priced(insertion.evicted) == model.make_room(cost)
    model.held.push(Priced { entry, cost })
  }
}

// A context is a list of reads, where the first for each input counts. `ask` fails for an input
// that has none.
fn look_up_in_both(edit cache: Budgeted, edit model: Model, context: [Reading], lookup: Lookup) {
  var questions = List<Input>(), place: Int? = none
  for at, entry in model.entries() {
    mismatch = entry.reads.find_where(seen => first_value(context, seen.input) != seen.value)
    if mismatch is none { place = at }
    needed = if mismatch is some(turn) { turn + 1 } else { entry.reads.size }
    if needed > questions.size { questions = entry.reads[..needed].map(seen => seen.input) }
  }

  is_unanswered = questions.any(input => first_value(context, input) is none)
  var asked = List<Input>()
  expected = place.map(at => model.held[at].entry.result)
  is_right = match lookup {
    :get => cache.get(input => answer_from(context, input, edit asked))?.value == expected
    :peek => cache.peek(input => answer_from(context, input, edit asked))?.value == expected
    :pin => cache.pin(input => answer_from(context, input, edit asked)) == (place is not none)
    :unpin => cache.unpin(input => answer_from(context, input, edit asked)) == (place is not none)
  } catch _ {
    expect is_unanswered and asked == questions
    return
  }

  expect not is_unanswered and asked == questions and is_right
  at = place else return
  entry = model.held[at].entry
  match lookup {
    :peek => return
    :get => {}
    :pin => model.pinned.push_unique(entry)
    :unpin => model.unpin(entry)
  }

  model.use(at)
}

fn answer_from(context: [Reading], input: Input, edit asked: List<Input>) -> u8 {
  asked.push(input)
  first_value(context, input) else fail NoAnswer {}
}

fn drop_from_both(edit cache: Budgeted, edit model: Model, input: Input) {
  expected = model.held.filter(priced => priced.entry.reads.any(seen => seen.input == input))
  model.held.retain(priced => not expected.has(priced))
  for priced in expected { model.unpin(priced.entry) }
  dropped = as_priced(cache.drop_input(input))
  expect dropped.size == expected.size and expected.all(priced => dropped.has(priced))
}

// Half of the contexts agree with a stored entry.
fn context_for(model: Model, pick: u8, rest: Stored) -> List<Reading> {
  if pick % 2 == 1 or model.held.is_empty() { return rest.reads }
  model.held[Int(pick) / 2 % model.held.size].entry.reads + rest.reads
}

fn run_with_budget(steps: [BudgetStep], width: Width, budget: Budget, unit: Size) {
  var cache = Budgeted.new(budget * unit), model = Model { budget: budget * unit }
  for step in steps {
    match step {
      :plain(:insert(entry), cost) => {
        store_in_both(edit cache, edit model, narrowed(entry, width), cost * unit)
      }
      :plain(:branch(fork, rest), cost) => {
        entry = branched(model.entries(), fork, narrowed(rest, width), width)
        store_in_both(edit cache, edit model, entry, cost * unit)
      }
      :plain(:drop(input), _) =>
        drop_from_both(edit cache, edit model, narrowed_input(input, width))
      :again(pick, cost) => if not model.held.is_empty() {
        entry = copy model.held[Int(pick) % model.held.size].entry
        store_in_both(edit cache, edit model, entry, cost * unit)
      }
      :look_up(lookup, pick, rest) => {
        context = context_for(model, pick, narrowed(rest, width))
        look_up_in_both(edit cache, edit model, context, lookup)
      }
      :set_budget(units) => {
        model.budget = units * unit
        expect as_priced(cache.set_budget(units * unit)) == model.make_room(0)
      }
    }

    expect cache.budget == model.budget and cache.size() == model.held.size
    expect cache.total_cost() == model.total() and cache.total_cost() <= cache.budget
    expect cache.pinned_count() == model.pinned.size

    // Emptying a copy shows all that the map holds, and the order of eviction.
    var emptied = copy cache, emptied_model = Model { ..copy model, budget: 0 }
    expect as_priced(emptied.set_budget(0)) == emptied_model.make_room(0)
  }
}

test "a map with a budget agrees with a list in order of use" (
  steps: List<BudgetStep>,
  width: Width,
  budget: Budget,
) {
  run_with_budget(steps, width, budget, unit: each(1, 1 << 50))
}

// Mixes uses and changes of budget into a long run. Most of the uses are drawn from `lookups`.
fn long_run_with_budget(seed: Int, lookups: [Lookup]) -> List<BudgetStep> {
  var rng = random.new(seed + 100), steps = List<BudgetStep>()
  for step in long_run(seed) {
    steps.push(:plain(step, rng.below(7)))
    :branch(_, rest) = step else continue
    steps.push(match rng.below(25) {
      0 => :set_budget(rng.below(65))
      1..=5 => :again(any_byte(edit rng), rng.below(7))
      6..=10 => :look_up(:peek, any_byte(edit rng), rest)
      else => :look_up(lookups[rng.below(lookups.size)], any_byte(edit rng), rest)
    })
  }

  steps
}

test "a map with a budget agrees with the list through a long run" {
  run_with_budget(long_run_with_budget(each(0..5), [:get]), each(2, 3, 5), budget: 40, unit: 1)
}

test "it agrees with the list through a long run that pins and unpins" {
  steps = long_run_with_budget(each(0..5), [:get, :pin, :pin, :unpin])
  run_with_budget(steps, each(2, 3, 5), budget: 40, unit: 1)
}
