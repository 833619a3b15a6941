// What's proved of a BudgetedMap. Where plain_map.stet has a matching proof, it has the same name.
// A claim can't edit the map, so these say what a lookup would find by way of `peek`.

import ../tracemap { BudgetedMap, Charge, Read, Removed, without_repeats }
import ./contexts { Answers, Context, agrees, answer, differ_only_in, value_in }

pub type Pages = BudgetedMap<Text, Text, Text>
pub type Gone = Removed<Text, Text, Text>

// Lookups.

pub fn peek(pages: Pages, context: Context) -> Frozen<Text>? {
  claim terminates
  claim never panics

  // These restate the package's claim in terms of `agrees`, which makes the proofs below quicker.
  claim result is none or any _, entry in pages.entries() { agrees(context, entry.reads) }
  claim every _, entry in pages.entries() {
    if agrees(context, entry.reads) { identical(result, some(entry.result)) }
  }

  pages.peek(input => value_in(context, input))
}

// A lookup answers as a peek does.
pub fn look_up(edit pages: Pages, context: Context) -> Frozen<Text>? {
  claim terminates
  claim never panics
  claim identical(result, peek(old pages, context))

  pages.get(input => value_in(context, input))
}

// A question that fails is the last one, and never causes a panic or is taken for a miss.
pub fn look_up_by_asking(edit pages: Pages, known: Answers) -> Frozen<Text>? {
  claim terminates
  claim never panics
  claim before answer(_, _) { answer never failed }
  claim fails == (answer failed _)

  pages.get(input => answer(known, input))
}

// The same goes for a peek.
pub fn peek_by_asking(pages: Pages, known: Answers) -> Frozen<Text>? {
  claim terminates
  claim never panics
  claim before answer(_, _) { answer never failed }
  claim fails == (answer failed _)

  pages.peek(input => answer(known, input))
}

// Stores.

// Nothing is evicted while there's room.
pub fn store(edit pages: Pages, reads: [Read<Text, Text>], page: Text, cost: Size) -> List<Gone> {
  require pages.size() < 1 << 56
  claim terminates
  claim never panics
  claim if succeeds and (old pages).total_cost() + max(cost, 1) <= pages.budget {
    result.is_empty()
  }

  evicted = pages.insert(reads, page, cost).evicted

  // The old total is what went plus what stayed. So if there was room, the last entry to go would
  // have fitted, and `insert` claims that it wouldn't.
  spec was = (old pages).order()
  prove evicted.size <= was.size
  prove (old pages).total_cost()
    == was[..evicted.size].sum(charge => charge.cost)
      + was[evicted.size..].sum(charge => charge.cost)
  prove if evicted.last() is some(gone) {
    gone.cost <= was[..evicted.size].sum(charge => charge.cost)
  }

  evicted
}

// However much has to go, what was stored is there to be found.
pub fn store_then_look_up(
  edit pages: Pages,
  reads: [Read<Text, Text>],
  page: Text,
  cost: Size,
  context: Context,
) {
  claim if succeeds and agrees(context, reads) { peek(pages, context)?.value == page }

  pages.insert(reads, page, cost)

  // The entry is there without its repeats, and the context agrees with what's left.
  prove any _, entry in pages.entries() {
    entry.reads == without_repeats(reads) and entry.result.value == page
  }

  prove if agrees(context, reads) { agrees(context, without_repeats(reads)) }
}

// No file is left behind: whatever a context no longer finds was handed back.
pub fn store_among_others(
  edit pages: Pages,
  reads: [Read<Text, Text>],
  page: Text,
  cost: Size,
  context: Context,
) -> List<Gone> {
  claim if succeeds and peek(old pages, context) is some(earlier) {
    identical(peek(pages, context), some(earlier))
      or any gone in result { identical(gone.result, earlier) }
  }

  evicted = pages.insert(reads, page, cost).evicted

  // `insert` says this of each place in the order, and a lookup goes by the entries.
  prove every leaf, entry in (old pages).entries() {
    identical(pages.entries().get(leaf), some(entry))
      or any gone in evicted { identical(gone.result, entry.result) }
  }

  evicted
}

// Drops, and changes of budget.

pub fn drop(edit pages: Pages, input: Text) -> List<Gone> {
  claim terminates
  claim never panics

  pages.drop_input(input)
}

// Once an input has been dropped, no answer depends on it until the next store.
pub fn drop_then_look_up(edit pages: Pages, input: Text, a: Context, b: Context) {
  claim if differ_only_in(a, b, input) { identical(peek(pages, a), peek(pages, b)) }

  pages.drop_input(input)

  // No entry that's left read the input, so the two contexts agree with the same ones.
  prove every _, entry in pages.entries() { not entry.has_read(input) }
  prove if differ_only_in(a, b, input) {
    every _, entry in pages.entries() { agrees(a, entry.reads) == agrees(b, entry.reads) }
  }
}

pub fn set_budget(edit pages: Pages, budget: Size) -> List<Gone> {
  claim terminates
  claim never panics
  claim if budget == 0 { pages.size() == 0 }
  claim if budget >= (old pages).total_cost() { result.is_empty() }

  pages.set_budget(budget)
}

// What's handed back can be read, and is the trace that the other claims speak of.
pub fn reads_of(gone: Gone) -> List<Read<Text, Text>> {
  claim terminates
  claim never panics
  claim result == gone.reads.path() and result.size == gone.reads.size

  gone.reads.list()
}

// Pins.

// Pinning or unpinning finds what a lookup would, and no context gets another answer for it.
pub fn set_pinned(edit pages: Pages, context: Context, is_pinned: Bool, other: Context) -> Bool {
  claim terminates
  claim never panics
  claim result == (peek(old pages, context) is not none)
  claim identical(peek(pages, other), peek(old pages, other))
  claim pages.size() == (old pages).size() and pages.total_cost() == (old pages).total_cost()

  if is_pinned {
    pages.pin(input => value_in(context, input))
  } else {
    pages.unpin(input => value_in(context, input))
  }
}

// For either, a question that fails is the last one, and never causes a panic or is taken for a
// miss.
pub fn set_pinned_by_asking(edit pages: Pages, known: Answers, is_pinned: Bool) -> Bool {
  claim terminates
  claim never panics
  claim before answer(_, _) { answer never failed }
  claim fails == (answer failed _)

  if is_pinned {
    pages.pin(input => answer(known, input))
  } else {
    pages.unpin(input => answer(known, input))
  }
}

spec fn pinned_cost(order: [Charge]) -> Int {
  order.sum(charge => if charge.is_pinned { charge.cost } else { 0 })
}

// Whether every entry that was pinned is still there as it was, and is still pinned.
spec fn keeps_pins(before: Pages, after: Pages) -> Bool {
  every charge in before.order() {
    if charge.is_pinned {
      after.order().has(charge)
        and identical(after.entries().get(charge.leaf), before.entries().get(charge.leaf))
    }
  }
}

// No pinned entry is lost while there's room for them all, however long ago it was used.
pub fn store_beside_pins(edit pages: Pages, reads: [Read<Text, Text>], page: Text, cost: Size) {
  claim if pinned_cost((old pages).order()) + max(cost, 1) <= pages.budget {
    keeps_pins(old pages, pages)
  }

  evicted = pages.insert(reads, page, cost).evicted
  proof pins_fill_the_rest((old pages).order(), evicted.size)
}

pub fn set_budget_beside_pins(edit pages: Pages, budget: Size) {
  claim if pinned_cost((old pages).order()) <= budget { keeps_pins(old pages, pages) }

  evicted = pages.set_budget(budget)
  proof pins_fill_the_rest((old pages).order(), evicted.size)
}

// If the last entry to be evicted was pinned, so are all those that stayed.
proof fn pins_fill_the_rest(order: [Charge], evicted: Int) {
  require 0 <= evicted <= order.size
  require every j in 0..order.size {
    every i in 0..j { order[j].is_pinned or not order[i].is_pinned }
  }

  claim if evicted > 0 and order[evicted - 1].is_pinned {
    order[evicted - 1].cost + order[evicted..].sum(charge => charge.cost) <= pinned_cost(order)
  }
}
