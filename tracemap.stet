// A map that files each result under just the inputs that were read to produce it, so that one
// entry answers for every context that agrees on those.

pub module

part budget

import ./ledger { Ledger, after_pinning, after_use, with_newest }
import ./shared_reads { Sharer, whole }
import ./tree { Link, NodeId, Tree }

// An input that was read, and the value that was seen. A trace is a list of these.
pub type Read<I, V> = tree.Read<I, V>

// A result, with the reads that produced it in the order they were made.
pub type Entry<I, V, R> = tree.Entry<I, V, R>

// I names an input, V is an input's value, and R is a result.
pub type TraceMap<I: Key + Copy + Owned, V: Key + Copy + Owned, R: Owned> {
  tree: Tree<I, V, R>,
  pub readonly size: Size,
  // What the map holds, for the claims to speak of. Each entry is filed under its leaf.
  pub readonly entries: ProofOnly<SpecMap<NodeId, Stored<I, V, R>>>,
}
  claim @size == @entries.size()
  claim every id: NodeId { identical(@entries.get(id), @tree.entry(id)) }
  claim @tree.has_no_dead_ends()
  // No stored trace has an input twice.
  claim every _, entry in @entries { reads_each_once(entry.reads) }
  claim every _, entry in @entries { entry.reads.size <= 1 << 56 }

// Says that an entry was refused for a stored one. With its repeats left out, its first `agreed`
// reads are those of the stored entry, and then the two part ways. If several stored entries
// conflict with it, this is one of them.
pub data Conflict<I, V, R> { refused: Entry<I, V, R>, stored: Entry<I, V, R>, agreed: Size }

// A log cuts each Text short. As a LogLine, the message is cut one input, value or result at a
// time, so a long page can't crowd out the trace.
Conflict<I: Shown, V: Shown, R: Shown> is Shown {
  fn text(self) -> LogLine {
    answers: LogLine = if @agreed == 1 { "identical answer" } else { "identical answers" }
    refused: LogLine = "the new entry {next_step(@refused, @agreed)}"
    stored: LogLine = "a stored one {next_step(@stored, @agreed)}"
    "after {@agreed} {answers}, {refused} where {stored}: {describe(@stored)}"
  }
}

fn next_step<I: Shown, V, R: Shown>(entry: Entry<I, V, R>, done: Size) -> LogLine {
  if entry.reads.get(done) is some(next) { "reads {next.input}" } else { "gives {entry.result}" }
}

fn describe<I: Shown, V: Shown, R: Shown>(entry: Entry<I, V, R>) -> LogLine {
  "{entry.reads} => {entry.result}"
}

// Says that a trace was refused because it saw two values for one input. The input changed while
// the result was being made, so make it again. `later` is from the earliest read that differed.
pub data InputChanged<I, V> { input: I, first: V, later: V }

InputChanged<I: Shown, V: Shown> is Shown {
  fn text(self) -> LogLine { "the trace read {@input} as {@first}, and later as {@later}" }
}

pub fn TraceMap.new() -> TraceMap<I, V, R> {
  claim result.size == 0

  TraceMap { tree: Tree.new(), size: 0, entries: proof_only(SpecMap<NodeId, Stored<I, V, R>>()) }
}

// Returns the result whose whole trace matches what `ask` answers, or none. It asks for one input
// at a time, along a single path, and stops at the first answer that no stored trace has. If `ask`
// fails, so does the lookup.
pub fn TraceMap.get<I: Key + Copy + Owned, V: Key + Copy + Owned, R: Owned, E>(
  self,
  ask: fn(I) -> V fails E,
) -> read R? fails E {
  from self

  // A result is returned only if its whole trace matches.
  claim if succeeds and result is some(found) {
    any _, entry in @entries { matches(entry.reads, ask) and identical(entry.result, found) }
  }

  // An entry that matches is never missed.
  claim if succeeds {
    every _, entry in @entries {
      if matches(entry.reads, ask) { identical(result, some(entry.result)) }
    }
  }

  // After n questions, it asks only for what some entry read next, after n reads that it's been
  // told match. This sees just the calls of `consult`, so proofs/plain_map.stet shows that there
  // are no others.
  claim before consult<I, V>(input, _) {
    any _, entry in @entries {
      any at, seen in entry.reads {
        at == consult.calls.size and seen.input == input and were_answered<I, V>(entry.reads[..at])
      }
    }
  } except [ask]

  // It never asks for the same input twice.
  claim before consult<I, V>(input, _) {
    every consult<I, V>(earlier, _) returned _ { earlier != input }
  } except [ask]

  @tree.result_at(try @find(ask))
}

// Does a lookup's asking, and returns the leaf that it reaches.
inline fn TraceMap.find<I: Key + Copy + Owned, V: Key + Copy + Owned, R: Owned, E>(
  self,
  ask: fn(I) -> V fails E,
) -> NodeId? fails E {
  claim if succeeds and result is some(found) {
    @entries.get(found) is some(entry) and matches(entry.reads, ask)
  }

  claim if succeeds {
    every leaf, entry in @entries {
      if matches(entry.reads, ask) { result == leaf }
    }
  }

  prove every leaf, _ in @entries { @tree.root is not none } by { @tree.has_root(leaf) }
  var id = try @tree.root
  loop {
    invariant @tree.has(id) and matches(@tree.node(id).path, ask)

    // This one has to stand alone, since `matches` says nothing of an `ask` that changes state.
    invariant @tree.has(id)
      and consult.calls.size == @tree.node(id).path.size
      and were_answered<I, V>(@tree.node(id).path)
    invariant @tree.has(id) and every consult<I, V>(earlier, _) returned _ {
      any seen in @tree.node(id).path { seen.input == earlier }
    }

    invariant every _, entry in @entries {
      if matches(entry.reads.first_items(@tree.node(id).path.size), ask) {
        @tree.node(id).path.is_prefix_of(entry.reads)
      }
    }

    decreases @tree.depth_bound() - @tree.node(id).path.size

    prove every leaf, entry in @entries {
      if @tree.node(id).path.is_prefix_of(entry.reads) { @tree.leads_to(id, leaf) }
    } by {
      @tree.passes_through(id, leaf)
    }

    node = @tree.node(id)
    match node.content {
      :leaf(_) => {
        prove every _, entry in @entries {
          if node.path.is_prefix_of(entry.reads) { entry.reads.size == node.path.size }
        }

        return id
      }
      :question(input) => {
        spec leaf = @tree.leaf_under(id)
        proof @tree.passes_through(id, leaf)
        prove @entries.get(leaf) is some(entry)
          and entry.reads[node.path.size].input == input
          and entry.reads[..node.path.size] == node.path
        prove every _, entry in @entries {
          if node.path.is_prefix_of(entry.reads) { entry.reads.get(node.path.size)?.input == input }
        }

        id = try node.children.get(consult(input, ask))
      }
    }
  }
}

// A claim can't name the calls of a closure, so a lookup makes them through this.
fn consult<I, V: Owned, E>(input: read I, ask: fn(I) -> V fails E) -> V fails E { ask(input) }

// Stores a result under its trace, less any repeated reads, and returns false if that entry was
// already there. It fails, and changes nothing, if the trace saw two values for one input, or else
// if a stored entry does something else after identical answers.
pub fn TraceMap.insert<I: Key + Copy + Owned, V: Key + Copy + Owned, R: Equal + Copy + Owned>(
  edit self,
  reads: [Read<I, V>],
  take output: R,
) -> ignorable Bool fails InputChanged<I, V> | Conflict<I, V, R> {
  spec offered = Stored { reads: without_repeats(reads), result: old output }

  // A trace that saw two values for one input is refused for that, whatever the map holds.
  claim (fails InputChanged) == not holds_still(reads)
  claim if fails InputChanged { input, first, later } {
    is_first_change(reads, input, first, later)
  }

  // A refusal shows a stored entry that does conflict, and nothing is accepted that conflicts.
  claim if fails Conflict { refused, stored, agreed } {
    refused.reads == offered.reads
      and identical(refused.result, old output)
      and any _, entry in old @entries {
        entry.reads == stored.reads
          and identical(entry.result, stored.result)
          and conflicts_after(agreed, offered, entry)
      }
  }

  claim if succeeds {
    every _, entry in old @entries {
      every agreed in 0..=offered.reads.size { not conflicts_after(agreed, offered, entry) }
    }
  }

  // The entry is added if it's new, and nothing else changes.
  claim if succeeds {
    result == every _, entry in old @entries { entry.reads != offered.reads }
  }

  claim if succeeds and result {
    any id: NodeId {
      not (old @entries).has(id) and identical(@entries, (old @entries).with_entry(id, offered))
    }
  } else {
    identical(self, old self)
  }

  :new(vacancy, accepted) = take @judge(reads, output) else return false
  @add(vacancy, without_spare_room(accepted))
  true
}

// Either kind of map stores an entry in two steps, `judge` and then `add`. That lets each decide in
// between whether to keep a new entry, and in what form. Both are inline so that a store pays for
// no more calls.

// What's been found out about an entry that isn't refused. A new one's result is handed back.
type Verdict<I, V, R> = already_there(NodeId) | new(Vacancy<I, V>, R)

// Where a new entry would go, until the tree changes. The tree has its first `depth` reads, apart
// from the last one's answer to `question`. Holding a Link here would make `judge` copy each answer
// that it passes.
data Vacancy<I, V> { reads: List<Read<I, V>>, depth: Size, question: NodeId? }
  where depth <= reads.size and (question is none or depth > 0)

inline fn Vacancy.link<I, V: Copy + Owned>(self) -> Link<V>? {
  Link { question: try @question, answer: @reads[@depth - 1].value }
}

// Refuses an entry as `insert` says, or else finds its place.
inline fn TraceMap.judge<I: Key + Copy + Owned, V: Key + Copy + Owned, R: Equal + Copy + Owned>(
  self,
  reads: [Read<I, V>],
  take output: R,
) -> Verdict<I, V, R> fails InputChanged<I, V> | Conflict<I, V, R> {
  spec offered = Stored { reads: without_repeats(reads), result: old output }

  shortened = shorten(reads)
  var link: Link<V>? = none, depth = 0
  while @tree.node_at(link) is some(id) {
    invariant depth <= shortened.size
      and @tree.can_hang(link)
      and @tree.path_to(link) == shortened[..depth]
    decreases shortened.size - depth

    match @tree.node(id).content {
      :leaf(stored) if depth == shortened.size and stored == output => {
        prove @entries.get(id) is some(same) and same.reads == shortened
        prove every other, entry in @entries {
          every agreed in 0..=shortened.size { not conflicts_after(agreed, offered, entry) }
        } by {
          if other != id { @tree.parts_at_an_answer(id, other, agreed) }
        }

        return :already_there(id)
      }
      :question(input) if depth < shortened.size and input == shortened[depth].input => {
        link = Link { question: id, answer: shortened[depth].value }
        depth += 1
      }
      else => {
        rival = @tree.leaf_under(id)
        proof @tree.passes_through(id, rival)
        prove @tree.node(id).path == shortened[..depth]
        prove @entries.get(rival) is some(entry) and conflicts_after(depth, offered, entry)
        refused = Entry<I, V, R> { reads: shortened, result: output }
        stored = Entry<I, V, R> { reads: @tree.trace_to(rival), result: @tree.result_at(rival) }
        fail Conflict { refused, stored, agreed: depth }
      }
    }
  }

  prove every other, entry in @entries { entry.reads != shortened } by {
    @tree.misses_vacancy(link, other, shortened.size)
  }

  prove every other, entry in @entries {
    every agreed in 0..=shortened.size { not conflicts_after(agreed, offered, entry) }
  } by {
    @tree.misses_vacancy(link, other, agreed)
  }

  :new(Vacancy { reads: shortened, depth, question: link?.question }, output)
}

// Stores a result just as it's given, and returns its leaf.
inline fn TraceMap.add(edit self, vacancy: Vacancy<I, V>, take output: R) -> ignorable NodeId {
  spec added = Stored { reads: vacancy.reads, result: old output }

  proved require reads_each_once(vacancy.reads)
  proved require @tree.can_hang(vacancy.link()) and @tree.node_at(vacancy.link()) is none
  proved require @tree.path_to(vacancy.link()) == vacancy.reads[..vacancy.depth]

  leaf = @tree.graft(vacancy.link(), vacancy.reads[vacancy.depth..], output)
  @entries = proof_only(@entries.with_entry(leaf, added))
  @size += 1
  leaf
}

// Returns the copy of a result that either kind of map keeps. A move would keep all the room that
// the result was built in, and a written `copy` keeps none. It doesn't reach inside a Frozen.
inline fn without_spare_room<R: Copy + Owned>(output: R) -> R { copy output }

// Returns the first read of each input, in order. It fails at the earliest read that differs from
// one of those.
fn shorten<I: Key + Copy + Owned, V: Key + Copy + Owned>(trace: [Read<I, V>]) -> List<Read<I, V>>
    fails InputChanged<I, V> {
  claim fails == not holds_still(trace)
  claim if fails InputChanged { input, first, later } {
    is_first_change(trace, input, first, later)
  }

  claim if succeeds { result == without_repeats(trace) and reads_each_once(result) }

  var reads = List<Read<I, V>>(), positions = Map<read I, Size>()
  for done, seen in trace {
    invariant reads == without_repeats(trace[..done])
    invariant holds_still(trace[..done])
    invariant every at, kept in reads { positions.get(kept.input) == at }
    invariant every input, at in positions { at < reads.size and reads[at].input == input }

    at = positions.get_or_insert(seen.input, reads.size)
    if at == reads.size {
      reads.push(seen)
    } else if reads[at].value != seen.value {
      fail InputChanged { input: seen.input, first: reads[at].value, later: seen.value }
    }
  }

  reads
}

// Removes every entry that read this input, whatever value it saw, and returns how many there were.
// On average, it takes time in proportion to the length of their traces.
pub fn TraceMap.drop_input(edit self, input: read I) -> ignorable Size {
  claim result == old @size - @size
  claim every id: NodeId {
    if (old @entries).get(id) is some(entry) and entry.has_read(input) {
      not @entries.has(id)
    } else {
      identical(@entries.get(id), (old @entries).get(id))
    }
  }

  size_before = @size
  while @reader_of(input) is some(leaf) {
    invariant @size <= size_before
    decreases @size

    @remove(leaf)
  }

  size_before - @size
}

// Returns the leaf of one of the entries that read an input, if there are any. This and `remove`
// are inline so that a drop pays for no more calls.
inline fn TraceMap.reader_of(self, input: read I) -> NodeId? {
  claim if result is some(found) {
    @entries.get(found) is some(entry) and entry.has_read(input)
  } else {
    every _, entry in @entries { not entry.has_read(input) }
  }

  question = try @tree.question_for(input)
  leaf = @tree.leaf_under(question)
  proof @tree.passes_through(question, leaf)
  leaf
}

inline fn TraceMap.remove(edit self, leaf: NodeId) {
  proved require @entries.has(leaf)
  claim identical(@entries, (old @entries).without(leaf)) and @size == old @size - 1
  claim @tree.is_part_of(old @tree)

  @tree.prune(leaf)
  @entries = proof_only(@entries.without(leaf))
  @size -= 1
}

// The claims above are written in terms of these definitions, which are never compiled.

// An Entry as a proof sees it.
pub type Stored<I, V, R> = tree.Stored<I, V, R>

// Whether every input in a trace has the value that was seen.
pub spec fn matches<I, V: Equal, E>(reads: [Read<I, V>], ask: fn(I) -> V fails E) -> Bool {
  every seen in reads { ask(seen.input) returns value and value == seen.value }
}

// Whether the lookup has already asked for each of these inputs, and been given that value.
pub spec fn were_answered<I: Equal, V: Equal + Owned>(reads: [Read<I, V>]) -> Bool {
  every seen in reads {
    any consult<I, V>(input, _) returned value { input == seen.input and value == seen.value }
  }
}

// A trace, less each read that it had already made.
pub spec fn without_repeats<I: Equal, V: Equal>(trace: [Read<I, V>]) -> [Read<I, V>] {
  claim every seen in result { trace.has(seen) }
  claim every seen in trace { result.has(seen) }

  last = trace.last() else return []
  earlier = trace[..trace.size - 1]
  if earlier.has(last) { without_repeats(earlier) } else { without_repeats(earlier) + [last] }
}

// Whether no input is in a trace twice.
pub spec fn reads_each_once<I: Equal, V>(reads: [Read<I, V>]) -> Bool {
  every j in 0..reads.size {
    every i in 0..j { reads[i].input != reads[j].input }
  }
}

// Whether a trace saw just one value for each input.
pub spec fn holds_still<I: Equal, V: Equal>(trace: [Read<I, V>]) -> Bool {
  every a in trace {
    every b in trace { a.input != b.input or a.value == b.value }
  }
}

// Whether a trace holds still up to a read that sees `later`, for an input that had been `first`.
pub spec fn is_first_change<I: Equal, V: Equal>(
  trace: [Read<I, V>],
  input: I,
  first: V,
  later: V,
) -> Bool {
  first != later and any at, seen in trace {
    seen == Read { input, value: later }
      and holds_still(trace[..at])
      and trace[..at].has(Read { input, value: first })
  }
}

// Whether two entries start with this many identical reads, and then read different inputs, or give
// different results, or one reads on while the other gives a result.
pub spec fn conflicts_after<I: Equal, V: Equal, R: Equal>(
  agreed: Int,
  a: Stored<I, V, R>,
  b: Stored<I, V, R>,
) -> Bool {
  0 <= agreed <= min(a.reads.size, b.reads.size)
    and a.reads[..agreed] == b.reads[..agreed]
    and match (a.reads.get(agreed), b.reads.get(agreed)) {
      (some(x), some(y)) => x.input != y.input
      (none, none) => a.result != b.result
      else => true
    }
}
