// This file is only here for its proofs. A generic function is proved for the types and closures
// that it's given, so these calls choose them.
//
// The claims about panics and ending are here, and not in a `must` line of the package, because
// that would have every user's build prove them again.

import ./tracemap {
  BudgetedMap, Charge, Entry, InputChanged, Read, Removed, Stored, TraceMap, conflicts_after,
  holds_still, without_repeats,
}

pub type Pages = TraceMap<Text, Text, Text>

// An `ask` that never fails looks in a Context, where an input that isn't listed is empty.
pub type Context = Map<Text, Text>

pub fn value_in(context: Context, input: Str) -> Text { context.get(input) else "" }

// Whether a context has every value that a trace saw.
pub spec fn agrees(context: Context, reads: [Read<Text, Text>]) -> Bool {
  every seen in reads { (context.get(seen.input) else "") == seen.value }
}

pub spec fn differ_only_in(a: Context, b: Context, input: Text) -> Bool {
  every other: Text { other == input or a.get(other) == b.get(other) }
}

// An `ask` that can fail looks in Answers, and fails for an input that isn't listed.
pub type Answers = Map<Text, Text>
pub data UnknownInput { input: Text }

pub fn answer(known: Answers, input: Str) -> Text {
  known.get(input) else fail UnknownInput { input }
}

// Whether asking for each of a trace's inputs succeeds, and gives the value that it saw.
pub spec fn has_answers_for(known: Answers, reads: [Read<Text, Text>]) -> Bool {
  every seen in reads { known.get(seen.input) == seen.value }
}

pub fn store(edit pages: Pages, reads: [Read<Text, Text>], page: Text) -> Bool {
  require pages.size < 1 << 56  // The count has to fit in a Size. Memory runs out long before.
  claim terminates
  claim never panics

  pages.insert(reads, page)
}

pub fn drop(edit pages: Pages, input: Text) -> Size {
  claim terminates
  claim never panics

  pages.drop_input(input)
}

pub fn look_up(pages: Pages, context: Context) -> Str? {
  claim terminates
  claim never panics

  pages.get(input => value_in(context, input))
}

// A package's claim can't see the calls of a closure that it's given. But this closure calls
// `answer`, so these claims see every question, however `get` comes to ask it.
pub fn look_up_by_asking(pages: Pages, known: Answers) -> Str? {
  claim terminates
  claim never panics

  // No question goes round `consult`, whose calls are the ones that `get` counts. The proofs of the
  // next three claims need these two.
  claim before answer(_, _) { answer.calls.size == tracemap.consult.calls.size }
  claim answer.calls.size == tracemap.consult.calls.size

  // After n questions, it only asks another if some entry has matched for n reads and reads on.
  claim before answer(_, input) {
    any _, entry in pages.entries {
      any at, seen in entry.reads {
        at == answer.calls.size
          and has_answers_for(known, entry.reads[..at])
          and seen.input == input
      }
    }
  }

  // All the entries that have matched so far read that same input next, so there's just one path.
  claim before answer(_, input) {
    every _, entry in pages.entries {
      if has_answers_for(known, entry.reads.first_items(answer.calls.size)) {
        entry.reads.get(answer.calls.size)?.input == input
      }
    }
  }

  // No input is asked for twice. The first of these is only there to prove the second.
  claim before answer(_, _) {
    every answer(_, earlier) returned _ {
      any tracemap.consult<Text, Text>(asked, _) returned _ { asked == earlier }
    }
  }

  claim before answer(_, input) {
    every answer(_, earlier) returned _ { earlier != input }
  }

  // It leaves no question out: when it stops, no entry that has matched so far reads on.
  claim if succeeds {
    every _, entry in pages.entries {
      if has_answers_for(known, entry.reads.first_items(answer.calls.size)) {
        entry.reads.size == answer.calls.size
      }
    }
  }

  // A question that fails is the last one, and is never taken for a miss.
  claim before answer(_, _) { answer never failed }
  claim fails == (answer failed _)

  pages.get(input => answer(known, input))
}

// The claims below are about the harm that a cache can do, in terms of what lookups find. Only the
// steps of their proofs mention how entries are kept.

// A result that was accepted is what every context that agrees with its trace gets, so no older
// entry can hide it.
pub fn store_then_look_up(
  edit pages: Pages,
  reads: [Read<Text, Text>],
  page: Text,
  context: Context,
) -> Text? {
  claim if succeeds and agrees(context, reads) { result == page }

  // A trace that some context agrees with is never sent back to be rendered again.
  claim if fails InputChanged(_) { not agrees(context, reads) }

  pages.insert(reads, page)
  prove any _, entry in pages.entries {
    entry.reads == without_repeats(reads) and entry.result == page
  }

  prove if agrees(context, reads) { agrees(context, without_repeats(reads)) }
  try look_up(pages, context)
}

// A store, whether or not it's refused, takes no result away from anyone and changes none. And the
// new result isn't served to a context that differs in anything that it read.
pub fn store_among_others(
  edit pages: Pages,
  reads: [Read<Text, Text>],
  page: Text,
  context: Context,
) {
  claim if look_up(old pages, context) is some(earlier) { look_up(pages, context) == earlier }
  claim if not agrees(context, reads) { look_up(pages, context) == look_up(old pages, context) }

  pages.insert(reads, page)
}

// Good work isn't turned away: two traces that hold still and part at an answer are both accepted,
// whatever they repeat, or go on to read or give.
pub fn store_both(a: Entry<Text, Text, Text>, b: Entry<Text, Text, Text>, at: Size) -> Pages {
  require at < a.reads.size and at < b.reads.size and a.reads[..at] == b.reads[..at]
  require a.reads[at].input == b.reads[at].input and a.reads[at].value != b.reads[at].value
  proved require holds_still(a.reads) and holds_still(b.reads)
  claim succeeds and result.size == 2

  proof keeps_its_place(a.reads, at)
  proof keeps_its_place(b.reads, at)

  var pages = Pages.new()
  pages.insert(a.reads, a.result)
  pages.insert(b.reads, b.result)
  pages
}

// A read that isn't a repeat stays where it was, whatever is read after it.
proof fn keeps_its_place(trace: [Read<Text, Text>], at: Int) {
  require 0 <= at < trace.size and not trace[..at].has(trace[at])
  claim (without_repeats(trace[..at]) + [trace[at]]).is_prefix_of(without_repeats(trace))
  decreases trace.size

  if at < trace.size - 1 { keeps_its_place(trace[..trace.size - 1], at) }
}

// Once an input has been dropped, no answer depends on it until the next store.
pub fn drop_then_look_up(edit pages: Pages, input: Text, a: Context, b: Context) {
  claim if differ_only_in(a, b, input) { look_up(pages, a) == look_up(pages, b) }

  pages.drop_input(input)
}

// A drop costs nothing that didn't depend on the input.
pub fn store_then_drop(
  edit pages: Pages,
  reads: [Read<Text, Text>],
  page: Text,
  input: Text,
  context: Context,
) {
  require every seen in reads { seen.input != input }
  claim if succeeds and agrees(context, reads) { look_up(pages, context) == page }

  pages.insert(reads, page)
  prove any _, entry in pages.entries {
    entry.reads == without_repeats(reads) and entry.result == page
  }

  pages.drop_input(input)
  prove any _, entry in pages.entries {
    entry.reads == without_repeats(reads) and entry.result == page
  }
}

// The same for a map with a budget.

pub type Budgeted = BudgetedMap<Text, Text, Text>
pub type Gone = Removed<Text, Text, Text>

pub fn peek(pages: Budgeted, context: Context) -> Frozen<Text>? {
  claim terminates
  claim never panics

  pages.peek(input => value_in(context, input))
}

// A lookup answers as a peek does.
pub fn use(edit pages: Budgeted, context: Context) -> Frozen<Text>? {
  claim terminates
  claim never panics
  claim identical(result, peek(old pages, context))

  pages.get(input => value_in(context, input))
}

// A question that fails is the last one, and never causes a panic or is taken for a miss.
pub fn use_by_asking(edit pages: Budgeted, known: Answers) -> Frozen<Text>? {
  claim terminates
  claim never panics
  claim before answer(_, _) { answer never failed }
  claim fails == (answer failed _)

  pages.get(input => answer(known, input))
}

// The same goes for a peek.
pub fn peek_by_asking(pages: Budgeted, known: Answers) -> Frozen<Text>? {
  claim terminates
  claim never panics
  claim before answer(_, _) { answer never failed }
  claim fails == (answer failed _)

  pages.peek(input => answer(known, input))
}

pub fn store_within_budget(
  edit pages: Budgeted,
  reads: [Read<Text, Text>],
  page: Text,
  cost: Size,
  context: Context,
) -> List<Gone> {
  require pages.size() < 1 << 56
  claim terminates
  claim never panics

  // However much has to go, what was stored is there to be found.
  claim if succeeds and agrees(context, reads) { peek(pages, context)?.value == page }

  // No file is left behind: whatever a context no longer finds was handed back.
  claim if succeeds and peek(old pages, context) is some(earlier) {
    identical(peek(pages, context), some(earlier))
      or any gone in result { identical(gone.result, earlier) }
  }

  // Nothing is evicted while there's room.
  claim if succeeds and (old pages).total_cost() + max(cost, 1) <= pages.budget {
    result.is_empty()
  }

  evicted = pages.insert(reads, page, cost).evicted

  // For the first claim: the new entry is there, and matches any context that agrees with the
  // reads.
  prove any _, entry in pages.entries() {
    entry.reads == without_repeats(reads) and entry.result.value == page
  }

  prove if agrees(context, reads) { agrees(context, without_repeats(reads)) }

  // For the second: each entry that was there has either stayed or been handed back.
  prove every leaf, entry in (old pages).entries() {
    identical(pages.entries().get(leaf), some(entry))
      or any gone in evicted { identical(gone.result, entry.result) }
  }

  // For the third: the old total is what went plus what stayed. So if there was room, the last
  // entry to go would have fitted, and `insert` claims that it wouldn't.
  prove evicted.size <= (old pages).order().size
  prove (old pages).total_cost()
    == (old pages).order()[..evicted.size].sum(charge => charge.cost)
      + (old pages).order()[evicted.size..].sum(charge => charge.cost)
  prove if evicted.last() is some(gone) {
    gone.cost <= (old pages).order()[..evicted.size].sum(charge => charge.cost)
  }

  evicted
}

pub fn change_budget(edit pages: Budgeted, budget: Size) -> List<Gone> {
  claim terminates
  claim never panics
  claim if budget == 0 { pages.size() == 0 }
  claim if budget >= (old pages).total_cost() { result.is_empty() }

  pages.set_budget(budget)
}

pub fn drop_within_budget(edit pages: Budgeted, input: Text, a: Context, b: Context) -> List<Gone> {
  claim terminates
  claim never panics
  claim if differ_only_in(a, b, input) { identical(peek(pages, a), peek(pages, b)) }

  dropped = pages.drop_input(input)
  prove every _, entry in pages.entries() { not entry.has_read(input) }
  prove if differ_only_in(a, b, input) {
    every _, entry in pages.entries() { agrees(a, entry.reads) == agrees(b, entry.reads) }
  }

  dropped
}

// What's handed back can be read, and is the trace that the other claims speak of.
pub fn reads_of(gone: Gone) -> List<Read<Text, Text>> {
  claim terminates
  claim never panics
  claim result == gone.reads.path() and result.size == gone.reads.size

  gone.reads.list()
}

// Pinning or unpinning finds what a lookup would, and no context gets another answer for it.
pub fn set_pinned(edit pages: Budgeted, context: Context, is_pinned: Bool, other: Context) -> Bool {
  claim terminates
  claim never panics
  claim result == (peek(old pages, context) is not none)
  claim identical(peek(pages, other), peek(old pages, other))
  claim pages.size() == (old pages).size() and pages.total_cost() == (old pages).total_cost()

  if is_pinned {
    pages.pin(input => value_in(context, input))
  } else {
    pages.unpin(input => value_in(context, input))
  }
}

// For either, a question that fails is the last one, and never causes a panic or is taken for a
// miss.
pub fn set_pinned_by_asking(edit pages: Budgeted, known: Answers, is_pinned: Bool) -> Bool {
  claim terminates
  claim never panics
  claim before answer(_, _) { answer never failed }
  claim fails == (answer failed _)

  if is_pinned {
    pages.pin(input => answer(known, input))
  } else {
    pages.unpin(input => answer(known, input))
  }
}

spec fn pinned_cost(order: [Charge]) -> Int {
  order.sum(charge => if charge.is_pinned { charge.cost } else { 0 })
}

// Whether every entry that was pinned is still there as it was, and is still pinned.
spec fn keeps_pins(before: Budgeted, after: Budgeted) -> Bool {
  every charge in before.order() {
    if charge.is_pinned {
      after.order().has(charge)
        and identical(after.entries().get(charge.leaf), before.entries().get(charge.leaf))
    }
  }
}

// No pinned entry is lost while there's room for them all, however long ago it was used.
pub fn store_beside_pins(edit pages: Budgeted, reads: [Read<Text, Text>], page: Text, cost: Size) {
  claim if pinned_cost((old pages).order()) + max(cost, 1) <= pages.budget {
    keeps_pins(old pages, pages)
  }

  evicted = pages.insert(reads, page, cost).evicted
  proof pins_fill_the_rest((old pages).order(), evicted.size)
}

pub fn change_budget_beside_pins(edit pages: Budgeted, budget: Size) {
  claim if pinned_cost((old pages).order()) <= budget { keeps_pins(old pages, pages) }

  evicted = pages.set_budget(budget)
  proof pins_fill_the_rest((old pages).order(), evicted.size)
}

// If the last entry to be evicted was pinned, so are all those that stayed.
proof fn pins_fill_the_rest(order: [Charge], evicted: Int) {
  require 0 <= evicted <= order.size
  require every j in 0..order.size {
    every i in 0..j { order[j].is_pinned or not order[i].is_pinned }
  }

  claim if evicted > 0 and order[evicted - 1].is_pinned {
    order[evicted - 1].cost + order[evicted..].sum(charge => charge.cost) <= pinned_cost(order)
  }
}
