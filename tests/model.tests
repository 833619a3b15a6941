// Compares the package with a plain list of entries, written from the words of SPEC.md.

import random
import tracemap { Entry, Read, TraceMap }

// With so few inputs and values, traces often overlap.
type Input = language | region | theme
type Reading = Read<Input, Bool>
type Stored = Entry<Input, Bool, Bool>
type Cache = TraceMap<Input, Bool, Bool>

// Few random traces fit into a tree, so `branch` makes one that's more likely to. It follows a
// stored trace for a while, gives the other answer, and reads on.
type Step = insert(Stored) | branch(u8, u8, Stored) | drop(Input)

fn shared_reads(a: Stored, b: Stored) -> Int {
  var count = 0
  while count < min(a.reads.size, b.reads.size) and a.reads[count] == b.reads[count] { count += 1 }
  count
}

fn is_conflict(a: Stored, b: Stored) -> Bool {
  at = shared_reads(a, b)
  match (a.reads.get(at), b.reads.get(at)) {
    (some(x), some(y)) => x.input != y.input
    (none, none) => a.result != b.result
    else => true
  }
}

fn insert_in_both(edit cache: Cache, edit model: List<Stored>, entry: Stored) {
  is_new = cache.insert(entry.reads, entry.result) catch conflict {
    expect conflict.refused == entry and model.has(conflict.stored)
    expect is_conflict(entry, conflict.stored)
    expect conflict.agreed == shared_reads(entry, conflict.stored)
    return
  }

  expect not model.any(stored => is_conflict(entry, stored))
  expect is_new == not model.has(entry)
  model.push_unique(entry)
}

fn branched(model: [Stored], pick: u8, at: u8, rest: Stored) -> Stored {
  if model.is_empty() { return rest }
  var reads = copy model[Int(pick) % model.size].reads
  if reads.is_empty() { return rest }
  turn = Int(at) % reads.size
  reads.truncate(turn + 1)
  reads[turn].value = not reads[turn].value
  Stored { reads: reads + rest.reads, result: rest.result }
}

// A lookup should ask what the best-matching entry read, up to its first read that doesn't match.
fn check_lookup(cache: Cache, model: [Stored], context: [Bool]) {
  var questions = List<Input>(), results = List<Bool>()
  for entry in model {
    mismatch = entry.reads.find_where(seen => context[Int(seen.input)] != seen.value)
    if mismatch is none { results.push(entry.result) }
    needed = if mismatch is some(at) { at + 1 } else { entry.reads.size }
    if needed > questions.size { questions = entry.reads[..needed].map(seen => seen.input) }
  }

  var asked = List<Input>()
  found = cache.get(input => {
    asked.push(input)
    context[Int(input)]
  })

  expect results.size <= 1 and found == results.first()
  expect asked == questions
}

fn run(steps: [Step]) {
  var cache = Cache.new(), model = List<Stored>()
  for step in steps {
    match step {
      :insert(entry) => insert_in_both(edit cache, edit model, entry)
      :branch(pick, at, rest) => {
        insert_in_both(edit cache, edit model, branched(model, pick, at, rest))
      }
      :drop(input) => {
        size_before = model.size
        model.retain(entry => entry.reads.all(seen => seen.input != input))
        expect cache.drop_input(input) == size_before - model.size
      }
    }

    expect cache.size == model.size
    for bits in 0..8 {
      check_lookup(cache, model, [(bits & 1) > 0, (bits & 2) > 0, bits >= 4])
    }
  }
}

test "it agrees with a plain list of entries" (steps: List<Step>) { run(steps) }

// Generated steps drop too often to grow a large tree, so these mostly branch.
test "it agrees with the list through a long run" {
  var rng = random.new(each(0..10)), steps = List<Step>()
  for _ in 0..400 {
    reads = List.filled_by(1 + rng.below(2), _ => Reading {
      input: Input.all[rng.below(3)],
      value: rng.below(2) == 0,
    })

    entry = Stored { reads, result: rng.below(2) == 0 }
    steps.push(
      if rng.below(40) == 0 {
        :drop(Input.all[rng.below(3)])
      } else {
        :branch(u8(rng.below(256)), u8(rng.below(256)), entry)
      }
    )
  }

  run(steps)
}
