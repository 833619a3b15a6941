// Compares the package with a plain list of entries, written from the words of SPEC.md and
// NOTES.md.

import random
import tracemap { Conflict, Entry, InputChanged, Read, TraceMap }

// With so few inputs and values, traces often overlap.
type Input = language | region | theme | font | zone | device
type Reading = Read<Input, u8>
type Stored = Entry<Input, u8, Bool>
type Cache = TraceMap<Input, u8, Bool>

// How many values an input has in a run, and so how many answers a question can have.
type Width = u8 where 2 <= it <= 5

// A path can be only as long as there are inputs, so a run has as many as it can while its contexts
// are few enough to try them all.
table input_count(width: Width) -> Int {
  2    => 6
  3    => 4
  else => 3
}

// Few random traces fit into a tree, so `branch` makes one that's more likely to. It follows a
// stored trace for a while, gives another answer, and reads on. If it reads an input again, it sees
// the same value.
type Step = insert(Stored) | branch(Fork, Stored) | drop(Input)

// Picks an entry, one of its reads, and one of the values that it didn't see there.
data Fork { entry: u8, at: u8, answer: u8 }

fn shared_reads(a: Stored, b: Stored) -> Int {
  var count = 0
  while count < min(a.reads.size, b.reads.size) and a.reads[count] == b.reads[count] { count += 1 }
  count
}

fn is_conflict(a: Stored, b: Stored) -> Bool {
  at = shared_reads(a, b)
  match (a.reads.get(at), b.reads.get(at)) {
    (some(x), some(y)) => x.input != y.input
    (none, none) => a.result != b.result
    else => true
  }
}

fn first_value(reads: [Reading], input: Input) -> u8? {
  reads.first_where(seen => seen.input == input)?.value
}

fn insert_in_both(edit cache: Cache, edit model: List<Stored>, given: Stored) {
  differing = given.reads.first_where(seen => first_value(given.reads, seen.input) != seen.value)
  if differing is some(seen) {
    _ = cache.insert(given.reads, given.result) catch InputChanged { input, first, later } {
      expect input == seen.input and later == seen.value
      expect first == first_value(given.reads, input)
      return
    }

    panic("a trace that saw two values was accepted")
  }

  var entry = Stored { reads: [], result: given.result }
  for seen in given.reads { entry.reads.push_unique(seen) }
  is_new = cache.insert(given.reads, given.result) catch Conflict(conflict) {
    expect conflict.refused == entry and model.has(conflict.stored)
    expect is_conflict(entry, conflict.stored)
    expect conflict.agreed == shared_reads(entry, conflict.stored)
    return
  }

  expect not model.any(stored => is_conflict(entry, stored))
  expect is_new == not model.has(entry)
  model.push_unique(entry)
}

fn narrowed_input(input: Input, width: Width) -> Input {
  Input.all[Int(input) % input_count(width)]
}

fn narrowed(entry: Stored, width: Width) -> Stored {
  reads = entry.reads.map(seen => Reading {
    input: narrowed_input(seen.input, width),
    value: seen.value % width,
  })

  Stored { ..entry, reads }
}

fn branched(model: [Stored], fork: Fork, rest: Stored, width: Width) -> Stored {
  if model.is_empty() { return rest }
  var reads = copy model[Int(fork.entry) % model.size].reads
  if reads.is_empty() { return rest }
  turn = Int(fork.at) % reads.size
  reads.truncate(turn + 1)
  reads[turn].value = (reads[turn].value + 1 + fork.answer % (width - 1)) % width
  for seen in rest.reads {
    reads.push(Reading { ..seen, value: first_value(reads, seen.input) else seen.value })
  }

  Stored { reads, result: rest.result }
}

// `answer` is given the number of questions so far, and the input. If it returns none, `ask` fails.
// A lookup should ask what the best-matching entry read, up to its first read that doesn't match.
fn check_lookup(cache: Cache, model: [Stored], answer: fn(Int, Input) -> u8?) {
  var questions = List<Input>(), results = List<Bool>()
  for entry in model {
    mismatch = List
      .filled_by(entry.reads.size, at => at)
      .first_where(at => answer(at, entry.reads[at].input) != entry.reads[at].value)
    if mismatch is none { results.push(entry.result) }
    needed = if mismatch is some(at) { at + 1 } else { entry.reads.size }
    if needed > questions.size { questions = entry.reads[..needed].map(seen => seen.input) }
  }

  is_unanswered = questions.last() is some(input) and answer(questions.size - 1, input) is none
  var asked = List<Input>()
  found = cache.get(input => {
    asked.push(input)
    answer(asked.size - 1, input) else fail NoAnswer {}
  }) catch _ {
    expect is_unanswered and asked == questions
    return
  }

  expect results.size <= 1 and found == results.first()
  expect not is_unanswered and asked == questions
}

data NoAnswer {}

// Tries every context that holds still. Then it gives one entry's values in turn, and at each turn
// tries failing and every other answer.
fn check_lookups(cache: Cache, model: [Stored], width: Width) {
  for digits in 0..Int(width).pow(input_count(width)) {
    check_lookup(cache, model, (_, input) => u8(digits / Int(width).pow(Int(input)) % width))
  }

  newest = model.last() else return
  for turn in 0..newest.reads.size {
    var script = newest.reads.map(seen => seen.value)
    check_lookup(cache, model, (at, _) => script[..turn].get(at))
    for value in 0..width {
      script[turn] = value
      check_lookup(cache, model, (at, _) => script.get(at))
    }
  }
}

fn run(steps: [Step], width: Width) {
  var cache = Cache.new(), model = List<Stored>()
  for step in steps {
    match step {
      :insert(entry) => insert_in_both(edit cache, edit model, narrowed(entry, width))
      :branch(fork, rest) => {
        insert_in_both(edit cache, edit model, branched(model, fork, narrowed(rest, width), width))
      }
      :drop(drawn) => {
        input = narrowed_input(drawn, width)
        size_before = model.size
        model.retain(entry => entry.reads.all(seen => seen.input != input))
        expect cache.drop_input(input) == size_before - model.size
      }
    }

    expect cache.size == model.size
    check_lookups(cache, model, width)
  }
}

test "it agrees with a plain list of entries" (steps: List<Step>, width: Width) {
  run(steps, width)
}

// Generated steps drop too often to grow a large tree, so these mostly branch.
fn long_run(seed: Int) -> List<Step> {
  var rng = random.new(seed), steps = List<Step>()
  for _ in 0..600 {
    reads = List.filled_by(1 + rng.below(5), _ => Reading {
      input: any_input(edit rng),
      value: any_byte(edit rng),
    })

    entry = Stored { reads, result: rng.below(2) == 0 }
    fork = Fork { entry: any_byte(edit rng), at: any_byte(edit rng), answer: any_byte(edit rng) }
    steps.push(if rng.below(130) == 0 { :drop(any_input(edit rng)) } else { :branch(fork, entry) })
  }

  steps
}

fn any_input(edit rng: random.Rng) -> Input { Input.all[rng.below(Input.all.size)] }

fn any_byte(edit rng: random.Rng) -> u8 { u8(rng.below(256)) }

test "it agrees with the list through a long run" { run(long_run(each(0..10)), 2) }

test "it agrees with the list through a long run of wider questions" {
  run(long_run(each(0..5)), each(3, 5))
}
