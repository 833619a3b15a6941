// Compares each kind of map with a plain list of entries, written from the words of SPEC.md,
// NOTES.md and README.md. Some of it looks like the package's code or its spec functions, but it
// must never call those, or one slip would change both.

import random
import tracemap { BudgetedMap, Conflict, Entry, InputChanged, OverBudget, Read, Removed, TraceMap }

// With so few inputs and values, traces often overlap.
type Input = language | region | theme | font | zone | device
type Reading = Read<Input, u8>
type Page = Entry<Input, u8, Bool>

// What a list of entries expects of either kind of map.

fn shared_reads(a: Page, b: Page) -> Int {
  var count = 0
  while count < min(a.reads.size, b.reads.size) and a.reads[count] == b.reads[count] { count += 1 }
  count
}

fn is_conflict(a: Page, b: Page) -> Bool {
  at = shared_reads(a, b)
  match (a.reads.get(at), b.reads.get(at)) {
    (some(x), some(y)) => x.input != y.input
    (none, none) => a.result != b.result
    else => true
  }
}

fn first_value(reads: [Reading], input: Input) -> u8? {
  reads.first_where(seen => seen.input == input)?.value
}

fn shortened(given: Page) -> Page {
  var entry = Page { reads: [], result: given.result }
  for seen in given.reads { entry.reads.push_unique(seen) }
  entry
}

// What a store should come to, apart from any budget. `changed` has the earliest read that differs,
// and `already_there` has the entry's place in the list.
type Outcome = changed(Reading) | conflict | already_there(Int) | new

fn expected_outcome(entries: [Page], given: Page) -> Outcome {
  differing = given.reads.first_where(seen => first_value(given.reads, seen.input) != seen.value)
  if differing is some(seen) { return :changed(seen) }

  entry = shortened(given)
  if entries.any(stored => is_conflict(entry, stored)) { return :conflict }
  if entries.find(entry) is some(at) { :already_there(at) } else { :new }
}

fn check_change(change: InputChanged<Input, u8>, entries: [Page], given: Page) {
  later = Reading { input: change.input, value: change.later }
  expect expected_outcome(entries, given) == :changed(later)
  expect change.first == first_value(given.reads, change.input)
}

fn check_conflict(conflict: Conflict<Input, u8, Bool>, entries: [Page], given: Page) {
  entry = shortened(given)
  expect expected_outcome(entries, given) == :conflict and conflict.refused == entry
  expect entries.has(conflict.stored) and is_conflict(entry, conflict.stored)
  expect conflict.agreed == shared_reads(entry, conflict.stored)
}

// What a lookup should ask, whether its last question goes unanswered, and the place in the list of
// the entry that it should find.
data Search { questions: List<Input>, is_unanswered: Bool, place: Int? }

// `answer` is given the number of questions so far, and the input. If it returns none, `ask` fails.
// A lookup should ask what the best-matching entry read, up to its first read that doesn't match.
fn expected_search(entries: [Page], answer: fn(Int, Input) -> u8?) -> Search {
  var questions = List<Input>(), places = List<Int>()
  for place, entry in entries {
    mismatch = List
      .filled_by(entry.reads.size, at => at)
      .first_where(at => answer(at, entry.reads[at].input) != entry.reads[at].value)
    if mismatch is none { places.push(place) }
    needed = if mismatch is some(at) { at + 1 } else { entry.reads.size }
    if needed > questions.size { questions = entry.reads[..needed].map(seen => seen.input) }
  }

  expect places.size <= 1
  is_unanswered = questions.last() is some(input) and answer(questions.size - 1, input) is none
  Search { questions, is_unanswered, place: places.first() }
}

// Records a question that a map asks, and answers it as `expected_search` supposes.
fn ask(input: Input, edit asked: List<Input>, answer: fn(Int, Input) -> u8?) -> u8 {
  asked.push(input)
  answer(asked.size - 1, input) else fail NoAnswer {}
}

data NoAnswer {}

fn has_read(entry: Page, input: Input) -> Bool { entry.reads.any(seen => seen.input == input) }

// The steps that a run takes.

// How many values an input has in a run, and so how many answers a question can have.
type Width = u8 where 2 <= it <= 5

// A path can be only as long as there are inputs, so a run has as many as it can while its contexts
// are few enough to try them all.
table input_count(width: Width) -> Int {
  2    => 6
  3    => 4
  else => 3
}

// Few random traces fit into a tree, so `branch` makes one that's more likely to. It follows a
// stored trace for a while, gives another answer, and reads on. If it reads an input again, it sees
// the same value.
type Step = insert(Page) | branch(Fork, Page) | drop(Input)

// Picks an entry, one of its reads, and one of the values that it didn't see there.
data Fork { entry: u8, at: u8, answer: u8 }

fn narrowed_input(input: Input, width: Width) -> Input {
  Input.all[Int(input) % input_count(width)]
}

fn narrowed(entry: Page, width: Width) -> Page {
  reads = entry.reads.map(seen => Reading {
    input: narrowed_input(seen.input, width),
    value: seen.value % width,
  })

  Page { ..entry, reads }
}

fn branched(model: [Page], fork: Fork, rest: Page, width: Width) -> Page {
  if model.is_empty() { return rest }
  var reads = copy model[Int(fork.entry) % model.size].reads
  if reads.is_empty() { return rest }
  turn = Int(fork.at) % reads.size
  reads.truncate(turn + 1)
  reads[turn].value = (reads[turn].value + 1 + fork.answer % (width - 1)) % width
  for seen in rest.reads {
    reads.push(Reading { ..seen, value: first_value(reads, seen.input) else seen.value })
  }

  Page { reads, result: rest.result }
}

// Generated steps drop too often to grow a large tree, so these mostly branch.
fn long_run(seed: Int) -> List<Step> {
  var rng = random.new(seed), steps = List<Step>()
  for _ in 0..600 {
    reads = List.filled_by(1 + rng.below(5), _ => Reading {
      input: any_input(edit rng),
      value: any_byte(edit rng),
    })

    entry = Page { reads, result: rng.below(2) == 0 }
    fork = Fork { entry: any_byte(edit rng), at: any_byte(edit rng), answer: any_byte(edit rng) }
    steps.push(if rng.below(130) == 0 { :drop(any_input(edit rng)) } else { :branch(fork, entry) })
  }

  steps
}

fn any_input(edit rng: random.Rng) -> Input { Input.all[rng.below(Input.all.size)] }

fn any_byte(edit rng: random.Rng) -> u8 { u8(rng.below(256)) }

// A map without a budget. Its model is just the list.

type PlainMap = TraceMap<Input, u8, Bool>

fn check_plain_store(edit cache: PlainMap, edit model: List<Page>, given: Page) {
  is_new = cache.insert(given.reads, given.result) catch refusal {
    match refusal {
      InputChanged(change) => check_change(change, model, given)
      Conflict(conflict) => check_conflict(conflict, model, given)
    }

    return
  }

  match expected_outcome(model, given) {
    :changed(_) | :conflict => panic("a trace that should be refused was accepted")
    :already_there(_) => expect not is_new
    :new => {
      expect is_new
      model.push(shortened(given))
    }
  }
}

fn check_plain_lookup(cache: PlainMap, model: [Page], answer: fn(Int, Input) -> u8?) {
  search = expected_search(model, answer)
  var asked = List<Input>()
  found = cache.get(input => ask(input, edit asked, answer)) catch _ {
    expect search.is_unanswered and asked == search.questions
    return
  }

  expect not search.is_unanswered and asked == search.questions
  expect found == search.place.map(at => model[at].result)
}

// Tries every context that holds still. Then it gives one entry's values in turn, and at each turn
// tries failing and every other answer.
fn check_plain_lookups(cache: PlainMap, model: [Page], width: Width) {
  for digits in 0..Int(width).pow(input_count(width)) {
    check_plain_lookup(cache, model, (_, input) => u8(digits / Int(width).pow(Int(input)) % width))
  }

  newest = model.last() else return
  for turn in 0..newest.reads.size {
    var script = newest.reads.map(seen => seen.value)
    check_plain_lookup(cache, model, (at, _) => script[..turn].get(at))
    for value in 0..width {
      script[turn] = value
      check_plain_lookup(cache, model, (at, _) => script.get(at))
    }
  }
}

fn run_plain(steps: [Step], width: Width) {
  var cache = PlainMap.new(), model = List<Page>()
  for step in steps {
    match step {
      :insert(entry) => check_plain_store(edit cache, edit model, narrowed(entry, width))
      :branch(fork, rest) => {
        check_plain_store(
          edit cache,
          edit model,
          branched(model, fork, narrowed(rest, width), width),
        )
      }
      :drop(drawn) => {
        input = narrowed_input(drawn, width)
        size_before = model.size
        model.retain(entry => not has_read(entry, input))
        expect cache.drop_input(input) == size_before - model.size
      }
    }

    expect cache.size == model.size
    check_plain_lookups(cache, model, width)
  }
}

test "a map without a budget agrees with a plain list of entries" (
  steps: List<Step>,
  width: Width,
) {
  run_plain(steps, width)
}

test "a map without a budget agrees with the list through a long run" {
  run_plain(long_run(each(0..10)), 2)
}

test "a map without a budget agrees with the list through a long run of wider questions" {
  run_plain(long_run(each(0..5)), each(3, 5))
}

// A map with a budget. Its list is in order of use, with the least recently used entry first,
// whether or not it's pinned.

type Budgeted = BudgetedMap<Input, u8, Bool>
data Priced { entry: Page, cost: Int }
data BudgetModel { budget: Int, held: List<Priced> = [], pinned: List<Page> = [] }

// The calls that ask for inputs.
type Lookup = get | peek | pin | unpin

// A run's costs and budgets are these times its unit, so they can come close to 2^56.
type Cost = Int where 0 <= it <= 6
type Budget = Int where 0 <= it <= 64

// `again` and `look_up` pick a stored entry, which a random trace or context would seldom match.
type BudgetStep =
  | plain(Step, Cost)
  | again(u8, Cost)
  | look_up(Lookup, u8, Page)
  | set_budget(Budget)

fn BudgetModel.total(self) -> Int { @held.sum(priced => priced.cost) }

fn BudgetModel.entries(self) -> List<Page> { @held.map(priced => priced.entry) }

fn BudgetModel.use(edit self, at: Int) {
  priced = @held.remove(at)
  @held.push(priced)
}

fn BudgetModel.unpin(edit self, entry: Page) { @pinned.retain(other => other != entry) }

fn BudgetModel.make_room(edit self, cost: Int) -> List<Priced> {
  var evicted = List<Priced>()
  while @total() + cost > @budget {
    // If only pinned entries are left, the least recently used of them has to go.
    gone = @held.remove(@held.find_where(priced => not @pinned.has(priced.entry)) else 0)
    @unpin(gone.entry)
    evicted.push(gone)
  }

  evicted
}

fn as_priced(removed: [Removed<Input, u8, Bool>]) -> List<Priced> {
  removed.map(gone => Priced {
    entry: Page { reads: gone.reads.list(), result: gone.result },
    cost: gone.cost,
  })
}

fn check_budgeted_store(
  edit cache: Budgeted,
  edit model: BudgetModel,
  given: Page,
  given_cost: Size,
) {
  cost = if given_cost == 0 { 1 } else { given_cost }
  outcome = expected_outcome(model.entries(), given)
  insertion = cache.insert(given.reads, given.result, given_cost) catch refusal {
    match refusal {
      InputChanged(change) => check_change(change, model.entries(), given)
      Conflict(conflict) => check_conflict(conflict, model.entries(), given)
      OverBudget(over) => {
        expect outcome == :new and cost > model.budget
        expect over.cost == cost and over.budget == model.budget
      }
    }

    return
  }

  match outcome {
    :changed(_) | :conflict => panic("a trace that should be refused was accepted")
    :already_there(at) => {
      expect not insertion.is_new and insertion.evicted.is_empty()
      model.use(at)
    }
    :new => {
      expect insertion.is_new and cost <= model.budget
      expect as_priced(insertion.evicted) == model.make_room(cost)
      model.held.push(Priced { entry: shortened(given), cost })
    }
  }
}

// A context is a list of reads, where the first for each input counts. `ask` fails for an input
// that has none.
fn check_budgeted_lookup(
  edit cache: Budgeted,
  edit model: BudgetModel,
  context: [Reading],
  lookup: Lookup,
) {
  search = expected_search(model.entries(), (_, input) => first_value(context, input))
  expected = search.place.map(at => model.held[at].entry.result)
  is_found = search.place is not none
  var asked = List<Input>()
  is_right = match lookup {
    :get => cache.get(input => ask_of(context, input, edit asked))?.value == expected
    :peek => cache.peek(input => ask_of(context, input, edit asked))?.value == expected
    :pin => cache.pin(input => ask_of(context, input, edit asked)) == is_found
    :unpin => cache.unpin(input => ask_of(context, input, edit asked)) == is_found
  } catch _ {
    expect search.is_unanswered and asked == search.questions
    return
  }

  expect not search.is_unanswered and asked == search.questions and is_right
  at = search.place else return
  entry = model.held[at].entry
  match lookup {
    :peek => return
    :get => {}
    :pin => model.pinned.push_unique(entry)
    :unpin => model.unpin(entry)
  }

  model.use(at)
}

fn ask_of(context: [Reading], input: Input, edit asked: List<Input>) -> u8 {
  ask(input, edit asked, (_, wanted) => first_value(context, wanted))
}

fn check_budgeted_drop(edit cache: Budgeted, edit model: BudgetModel, input: Input) {
  expected = model.held.filter(priced => has_read(priced.entry, input))
  model.held.retain(priced => not expected.has(priced))
  for priced in expected { model.unpin(priced.entry) }
  dropped = as_priced(cache.drop_input(input))
  expect dropped.size == expected.size and expected.all(priced => dropped.has(priced))
}

// Half of the contexts agree with a stored entry.
fn context_for(model: BudgetModel, pick: u8, rest: Page) -> List<Reading> {
  if pick % 2 == 1 or model.held.is_empty() { return rest.reads }
  model.held[Int(pick) / 2 % model.held.size].entry.reads + rest.reads
}

fn run_budgeted(steps: [BudgetStep], width: Width, budget: Budget, unit: Size) {
  var cache = Budgeted.new(budget * unit), model = BudgetModel { budget: budget * unit }
  for step in steps {
    match step {
      :plain(:insert(entry), cost) => {
        check_budgeted_store(edit cache, edit model, narrowed(entry, width), cost * unit)
      }
      :plain(:branch(fork, rest), cost) => {
        entry = branched(model.entries(), fork, narrowed(rest, width), width)
        check_budgeted_store(edit cache, edit model, entry, cost * unit)
      }
      :plain(:drop(input), _) =>
        check_budgeted_drop(edit cache, edit model, narrowed_input(input, width))
      :again(pick, cost) => if not model.held.is_empty() {
        entry = copy model.held[Int(pick) % model.held.size].entry
        check_budgeted_store(edit cache, edit model, entry, cost * unit)
      }
      :look_up(lookup, pick, rest) => {
        context = context_for(model, pick, narrowed(rest, width))
        check_budgeted_lookup(edit cache, edit model, context, lookup)
      }
      :set_budget(units) => {
        model.budget = units * unit
        expect as_priced(cache.set_budget(units * unit)) == model.make_room(0)
      }
    }

    expect cache.budget == model.budget and cache.size() == model.held.size
    expect cache.total_cost() == model.total() and cache.total_cost() <= cache.budget
    expect cache.pinned_count() == model.pinned.size

    // Emptying a copy shows all that the map holds, and the order of eviction.
    var emptied = copy cache, emptied_model = BudgetModel { ..copy model, budget: 0 }
    expect as_priced(emptied.set_budget(0)) == emptied_model.make_room(0)
  }
}

test "a map with a budget agrees with a list in order of use" (
  steps: List<BudgetStep>,
  width: Width,
  budget: Budget,
) {
  run_budgeted(steps, width, budget, unit: each(1, 1 << 50))
}

// Mixes uses and changes of budget into a long run. Most of the uses are drawn from `lookups`.
fn long_run_with_budget(seed: Int, lookups: [Lookup]) -> List<BudgetStep> {
  var rng = random.new(seed + 100), steps = List<BudgetStep>()
  for step in long_run(seed) {
    steps.push(:plain(step, rng.below(7)))
    :branch(_, rest) = step else continue
    steps.push(match rng.below(25) {
      0 => :set_budget(rng.below(65))
      1..=5 => :again(any_byte(edit rng), rng.below(7))
      6..=10 => :look_up(:peek, any_byte(edit rng), rest)
      else => :look_up(lookups[rng.below(lookups.size)], any_byte(edit rng), rest)
    })
  }

  steps
}

test "a map with a budget agrees with the list through a long run" {
  run_budgeted(long_run_with_budget(each(0..5), [:get]), each(2, 3, 5), budget: 40, unit: 1)
}

test "a map with a budget agrees with the list through a long run that pins and unpins" {
  steps = long_run_with_budget(each(0..5), [:get, :pin, :pin, :unpin])
  run_budgeted(steps, each(2, 3, 5), budget: 40, unit: 1)
}
