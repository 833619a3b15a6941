// A TraceMap that stays within a budget, by evicting the entries that were used least recently.
// Pinned entries go only as a last resort, when they alone leave no room.
//
// It's a type of its own because its lookups edit it, and its stores have more to say. A TraceMap
// and its callers pay for none of that.

part of tracemap

pub type BudgetedMap<I: Key + Copy + Owned, V: Key + Copy + Owned, R: Owned> {
  // A call that edits the map can't lend a result out of it. So results are shared, or else every
  // hit would have to copy one.
  map: TraceMap<I, V, Frozen<R>>,
  ledger: Ledger,
  pub readonly budget: Size,
}
  // The ledger has every entry and nothing else, so its total is the sum of the entries' costs.
  claim every leaf: NodeId { @ledger.has(leaf) == @map.entries.has(leaf) }
  claim @ledger.order.size == @map.size and every charge in @ledger.order { charge.cost >= 1 }
  claim @ledger.total <= @budget

// The reads of an entry that's handed back. Entries that went in one call share the reads that they
// began with, and `list` makes a copy.
pub type SharedReads<I: Copy + Owned, V: Copy + Owned> = shared_reads.SharedReads<I, V>

// The older name for SharedReads, which is kept for the programs that use it.
pub type Trace<I: Copy + Owned, V: Copy + Owned> = SharedReads<I, V>

// An entry that was evicted or dropped. Its reads have no repeats, and its cost is at least 1.
pub data Removed<I: Copy + Owned, V: Copy + Owned, R: Owned> {
  reads: SharedReads<I, V>,
  result: Frozen<R>,
  cost: Size,
}

// Says whether a stored entry was new, and what was evicted to make room, in the order it went.
pub data Insertion<I: Copy + Owned, V: Copy + Owned, R: Owned> {
  is_new: Bool,
  evicted: List<Removed<I, V, R>>,
}

// Says that an entry was refused because it costs more than the whole budget.
pub data OverBudget { cost: Size, budget: Size }

OverBudget is Shown {
  fn text(self) -> LogLine { "the entry costs {@cost}, and the whole budget is {@budget}" }
}

pub fn BudgetedMap.new(budget: Size) -> BudgetedMap<I, V, R> {
  claim result.budget == budget and result.order().is_empty()

  BudgetedMap { map: TraceMap.new(), ledger: Ledger.new(), budget }
}

// The number of entries.
pub fn BudgetedMap.size(self) -> Size {
  claim result == @entries().size() and result == @order().size

  @map.size
}

// The sum of the entries' costs.
pub fn BudgetedMap.total_cost(self) -> Size {
  claim result == @order().sum(charge => charge.cost) and result <= @budget

  @ledger.total
}

// The number of entries that are pinned.
pub fn BudgetedMap.pinned_count(self) -> Size {
  claim result == @order().count(charge => charge.is_pinned)

  @ledger.pinned_count
}

// Looks up a result as `TraceMap.get` does, and makes its entry the most recently used. The result
// isn't copied, and can still be read after it's evicted.
pub fn BudgetedMap.get<I: Key + Copy + Owned, V: Key + Copy + Owned, R: Owned, E>(
  edit self,
  ask: fn(I) -> V fails E,
) -> Frozen<R>? fails E {
  claim identical(@entries(), (old self).entries()) and @budget == old @budget
  claim if succeeds { is_lookup(@entries(), ask, result) }

  // The entry that's returned is used, and a miss or a failure changes nothing.
  claim if succeeds and result is not none {
    any at, charge in (old self).order() {
      @entries().get(charge.leaf) is some(entry)
        and matches(entry.reads, ask)
        and @order() == after_use((old self).order(), at)
    }
  } else {
    identical(self, old self)
  }

  leaf = try @map.find(ask)
  @ledger.mark_used(leaf)
  @map.tree.result_at(leaf)
}

// Asks and answers as `get` does, but doesn't count as a use.
pub fn BudgetedMap.peek<I: Key + Copy + Owned, V: Key + Copy + Owned, R: Owned, E>(
  self,
  ask: fn(I) -> V fails E,
) -> Frozen<R>? fails E {
  claim if succeeds { is_lookup(@entries(), ask, result) }

  try @map.get(ask)
}

// Asks as `get` does, pins and uses the entry that it finds, and says whether there was one.
// Eviction passes over a pinned entry, unless the pinned entries alone leave no room.
pub fn BudgetedMap.pin<I: Key + Copy + Owned, V: Key + Copy + Owned, R: Owned, E>(
  edit self,
  ask: fn(I) -> V fails E,
) -> ignorable Bool fails E {
  claim if succeeds {
    @follows_pinning(old self, ask, is_pinned: true, is_found: result)
  } else {
    identical(self, old self)
  }

  @set_pinned(ask, is_pinned: true)
}

// Asks as `get` does, unpins and uses the entry that it finds, and says whether there was one. Pins
// don't add up, so this undoes any number of them.
pub fn BudgetedMap.unpin<I: Key + Copy + Owned, V: Key + Copy + Owned, R: Owned, E>(
  edit self,
  ask: fn(I) -> V fails E,
) -> ignorable Bool fails E {
  claim if succeeds {
    @follows_pinning(old self, ask, is_pinned: false, is_found: result)
  } else {
    identical(self, old self)
  }

  @set_pinned(ask, is_pinned: false)
}

fn BudgetedMap.set_pinned<I: Key + Copy + Owned, V: Key + Copy + Owned, R: Owned, E>(
  edit self,
  ask: fn(I) -> V fails E,
  is_pinned: Bool,
) -> Bool fails E {
  leaf = @map.find(ask) else return false
  @ledger.set_pinned(leaf, is_pinned)
  true
}

// Stores a result as `TraceMap.insert` does, makes it the most recently used, and evicts others
// until it fits. A cost of 0 counts as 1. An entry that was already there keeps its first cost and
// its pin, and a new one is refused if it costs more than the whole budget. A refusal changes
// nothing.
pub fn BudgetedMap.insert<I: Key + Copy + Owned, V: Key + Copy + Owned, R: Equal + Copy + Owned>(
  edit self,
  reads: [Read<I, V>],
  take output: R,
  cost: Size = 1,
) -> ignorable Insertion<I, V, R> fails InputChanged<I, V> | Conflict<I, V, R> | OverBudget {
  spec offered = Stored { reads: without_repeats(reads), result: Frozen.of(old output) }
  spec held = (old self).entries()
  spec is_new = every _, entry in held { entry.reads != offered.reads }
  spec price = if cost == 0 { 1 } else { cost }

  claim @budget == old @budget
  claim if fails { identical(self, old self) }

  // It's judged against all that the map held, and each refusal comes before the next.
  claim (fails InputChanged) == not holds_still(reads)
  claim if fails InputChanged { input, first, later } {
    is_first_change(reads, input, first, later)
  }

  claim if fails Conflict { refused, stored, agreed } {
    refused.reads == offered.reads
      and identical(refused.result, old output)
      and any _, entry in held {
        entry.reads == stored.reads
          and identical(entry.result.value, stored.result)
          and conflicts_after(agreed, offered, entry)
      }
  }

  claim if succeeds or fails OverBudget(_) {
    every _, entry in held {
      every agreed in 0..=offered.reads.size { not conflicts_after(agreed, offered, entry) }
    }
  }

  claim if fails OverBudget(over) {
    is_new and price > @budget and over.cost == price and over.budget == @budget
  }

  claim if succeeds { result.is_new == is_new }

  // An entry that was already there is used, and that's all.
  claim if succeeds and not result.is_new {
    result.evicted.is_empty()
      and identical(@entries(), held)
      and any at, charge in (old self).order() {
        held.get(charge.leaf)?.reads == offered.reads
          and @order() == after_use((old self).order(), at)
      }
  }

  // A new one isn't pinned, and is the most recently used once those that had to go have gone.
  claim if succeeds and result.is_new {
    @order().get(@size() - @pinned_count() - 1) is some(added)
      and added.cost == price
      and not added.is_pinned
      and not held.has(added.leaf)
      and identical(@entries().get(added.leaf), some(offered))
      and @order() == with_newest((old self).order()[result.evicted.size..], added)
  }

  claim if succeeds { @has_evicted(old self, result.evicted) }

  counted = max(cost, 1)
  is_affordable = counted <= @budget

  // A result can't shed its spare room once it's frozen. One that can't be kept needn't be copied.
  shared = Frozen.of(if is_affordable { without_spare_room(output) } else { output })
  verdict = @map.judge(reads, shared) catch Conflict(conflict) { fail thawed(conflict) }

  match take verdict {
    :already_there(leaf) => {
      @ledger.mark_used(leaf)
      Insertion { is_new: false, evicted: [] }
    }
    :new(vacancy, accepted) => {
      if not is_affordable { fail OverBudget { cost: counted, budget: @budget } }

      // The entry joins the tree first, since an eviction could prune the place where it hangs. It
      // joins the ledger last, so it can't be evicted itself.
      leaf = @map.add(vacancy, accepted)
      evicted = evict(edit @map, edit @ledger, @budget - counted)
      @ledger.add(leaf, counted, is_pinned: false)
      Insertion { is_new: true, evicted }
    }
  }
}

// Turns a conflict between shared results into the one that a TraceMap would fail with.
fn thawed<I, V, R: Copy + Owned>(take conflict: Conflict<I, V, Frozen<R>>) -> Conflict<I, V, R> {
  Conflict { refused, stored, agreed } = take conflict
  Conflict {
    refused: Entry<I, V, R> { reads: refused.reads, result: refused.result.into_owned() },
    stored: Entry<I, V, R> { reads: stored.reads, result: stored.result.into_owned() },
    agreed,
  }
}

// Changes the budget, and returns what was evicted to fit it, in the order it went.
pub fn BudgetedMap.set_budget(edit self, budget: Size) -> ignorable List<Removed<I, V, R>> {
  claim @budget == budget and @has_evicted(old self, result)
  claim @order() == (old self).order()[result.size..]

  @budget = budget
  evict(edit @map, edit @ledger, budget)
}

// Removes every entry that read this input, whatever value it saw and even if it's pinned, and
// returns them in no particular order.
pub fn BudgetedMap.drop_input(edit self, input: read I) -> ignorable List<Removed<I, V, R>> {
  spec held = (old self).entries()
  spec was = (old self).order()

  claim @budget == old @budget
  claim every id: NodeId {
    if held.get(id) is some(entry) and entry.has_read(input) {
      not @entries().has(id)
    } else {
      identical(@entries().get(id), held.get(id))
    }
  }

  // The others keep their costs, their pins and their order.
  claim @order() == was.filter(charge => not reads_input(held, charge, input))

  // Each entry that went is handed back once, and no other is.
  claim every charge in was {
    @entries().has(charge.leaf) or any gone in result { hands_back(gone, held, charge) }
  }

  claim every gone in result {
    any charge in was {
      reads_input(held, charge, input) and hands_back(gone, held, charge)
    }
  }

  claim result.size == was.size - @order().size

  var batch = Batch<I, V, R>.new()
  while @map.reader_of(input) is some(leaf) {
    invariant every id: NodeId { @ledger.has(id) == @map.entries.has(id) }
    invariant @ledger.order.size == @map.size and batch.removed.size == was.size - @map.size
    invariant @ledger.total <= @budget and every charge in @ledger.order { charge.cost >= 1 }
    invariant every id: NodeId {
      identical(@map.entries.get(id), held.get(id))
        or (not @map.entries.has(id) and held.get(id) is some(entry) and entry.has_read(input))
    }

    invariant @ledger.order.filter(charge => not reads_input(held, charge, input))
      == was.filter(charge => not reads_input(held, charge, input))
    invariant every charge in was {
      @ledger.order.has(charge) or any gone in batch.removed { hands_back(gone, held, charge) }
    }

    invariant batch.sharer.fits(@map.tree)
    invariant every charge in @ledger.order { was.has(charge) }
    invariant every gone in batch.removed {
      any charge in was {
        reads_input(held, charge, input) and hands_back(gone, held, charge)
      }
    }

    decreases @map.size

    // What goes isn't one of those that the filter keeps.
    proof filter_without(
      @ledger.order,
      @ledger.place_of(leaf),
      charge => not reads_input(held, charge, input),
    )
    batch.take_out(edit @map, edit @ledger, leaf)
  }

  prove every charge in @ledger.order { not reads_input(held, charge, input) }
  batch.removed
}

// Evicts entries in the ledger's order until the total is within a limit, and returns them. It's
// given a BudgetedMap's parts, since that type's claims don't hold partway through a change.
fn evict<I: Key + Copy + Owned, V: Key + Copy + Owned, R: Owned>(
  edit map: TraceMap<I, V, Frozen<R>>,
  edit ledger: Ledger,
  limit: Size,
) -> List<Removed<I, V, R>> {
  spec was = (old ledger).order

  proved require every leaf: NodeId { not ledger.has(leaf) or map.entries.has(leaf) }
  claim result.size <= was.size and ledger.order == was[result.size..]
  claim map.size == old map.size - result.size
  claim every at, gone in result { hands_back(gone, old map.entries, was[at]) }
  claim ledger.total <= limit
    and if result.last() is some(gone) { ledger.total + gone.cost > limit }
  claim every leaf: NodeId {
    if (old ledger).has(leaf) == ledger.has(leaf) {
      identical(map.entries.get(leaf), (old map).entries.get(leaf))
    } else {
      not ledger.has(leaf) and not map.entries.has(leaf)
    }
  }

  var batch = Batch<I, V, R>.new()
  while ledger.total > limit {
    invariant batch.removed.size <= was.size and ledger.order == was[batch.removed.size..]
    invariant map.size == old map.size - batch.removed.size and batch.sharer.fits(map.tree)

    // What has gone so far is handed back in order.
    invariant every at, gone in batch.removed { hands_back(gone, old map.entries, was[at]) }

    // The last of it wouldn't have fitted.
    invariant if batch.removed.last() is some(gone) { ledger.total + gone.cost > limit }

    invariant every leaf: NodeId {
      if (old ledger).has(leaf) == ledger.has(leaf) {
        identical(map.entries.get(leaf), (old map).entries.get(leaf))
      } else {
        not ledger.has(leaf) and not map.entries.has(leaf)
      }
    }

    decreases map.size

    leaf = ledger.first else panic("a ledger that has a total has an entry")
    batch.take_out(edit map, edit ledger, leaf)
  }

  batch.removed
}

// The entries that one call has removed so far, in the order they went. They share their reads, so
// the map mustn't gain an entry while a batch is in use.
type Batch<I: Key + Copy + Owned, V: Key + Copy + Owned, R: Owned> {
  removed: List<Removed<I, V, R>>,
  sharer: Sharer<I, V>,
}

fn Batch.new() -> Batch<I, V, R> { Batch { removed: [], sharer: Sharer.new() } }

// Moves an entry out of both the map and the ledger, and onto the end of the batch.
fn Batch.take_out(
  edit self,
  edit map: TraceMap<I, V, Frozen<R>>,
  edit ledger: Ledger,
  leaf: NodeId,
) {
  spec at = (old ledger).place_of(leaf)

  proved require map.entries.has(leaf) and ledger.has(leaf) and @sharer.fits(map.tree)
  claim @sharer.fits(map.tree)
  claim @removed.last() is some(gone)
    and identical(@removed, old @removed + [gone])
    and hands_back(gone, old map.entries, (old ledger).order[at])
    and ledger.total == old ledger.total - gone.cost
  claim identical(map.entries, (old map).entries.without(leaf)) and map.size == old map.size - 1
  claim ledger.order == (old ledger).order.without(at)
  claim every other: NodeId {
    ledger.has(other) == (other != leaf and (old ledger).has(other))
  }

  // Most calls remove just one entry, and a plain copy of its trace is quicker to make.
  reads = if @removed.is_empty() {
    whole(map.tree.trace_to(leaf))
  } else {
    @sharer.share(map.tree, leaf)
  }

  gone = Removed<I, V, R> { reads, result: map.tree.result_at(leaf), cost: ledger.remove(leaf) }
  map.remove(leaf)
  @removed.push(gone)  // This comes last, so that the list can grow into the room that was freed.
}

// The claims above are written in terms of these definitions, which are never compiled.

// An entry's leaf, its cost, and whether it's pinned.
pub type Charge = ledger.Charge

// Entries, each under its leaf.
pub type Held<I, V, R: Owned> = SpecMap<NodeId, Stored<I, V, Frozen<R>>>

pub spec fn BudgetedMap.entries(self) -> Held<I, V, R> { @map.entries }

// Each entry once, in the order of eviction: the unpinned and then the pinned, each with the least
// recently used first.
pub spec fn BudgetedMap.order(self) -> [Charge] { @ledger.order }

// Whether a lookup found the result of every entry that matches, and of no other.
pub spec fn is_lookup<I, V: Equal, R: Owned, E>(
  held: Held<I, V, R>,
  ask: fn(I) -> V fails E,
  found: Frozen<R>?,
) -> Bool {
  (found is none or any _, entry in held { matches(entry.reads, ask) }) and every _, entry in held {
    if matches(entry.reads, ask) { identical(found, some(entry.result)) }
  }
}

// Whether a pin or an unpin has found an entry just if one matches, and changed only that entry's
// pin and its place in the order. A miss changes nothing.
pub spec fn BudgetedMap.follows_pinning<I: Key + Copy + Owned, V: Key + Copy + Owned, R: Owned, E>(
  self,
  before: BudgetedMap<I, V, R>,
  ask: fn(I) -> V fails E,
  is_pinned: Bool,
  is_found: Bool,
) -> Bool {
  identical(@entries(), before.entries())
    and @budget == before.budget
    and is_found == (any _, entry in @entries() { matches(entry.reads, ask) })
    and if is_found { @has_set_pinned(before, ask, is_pinned) } else { identical(self, before) }
}

// Whether the entry that matches has been used, and left pinned or not. It keeps its cost, and the
// others keep their costs, their pins and their order.
pub spec fn BudgetedMap.has_set_pinned<I: Key + Copy + Owned, V: Key + Copy + Owned, R: Owned, E>(
  self,
  before: BudgetedMap<I, V, R>,
  ask: fn(I) -> V fails E,
  is_pinned: Bool,
) -> Bool {
  any at, charge in before.order() {
    @entries().get(charge.leaf) is some(entry)
      and matches(entry.reads, ask)
      and @order() == after_pinning(before.order(), at, is_pinned)
  }
}

// Whether these were the first entries in the order of eviction, and the last of them wouldn't fit
// back in. They're gone, and all the others are as they were.
pub spec fn BudgetedMap.has_evicted(
  self,
  before: BudgetedMap<I, V, R>,
  evicted: [Removed<I, V, R>],
) -> Bool {
  evicted.size <= before.order().size
    and (if evicted.last() is some(gone) { @ledger.total + gone.cost > @budget } else { true })
    and every at, charge in before.order() {
      if at < evicted.size {
        hands_back(evicted[at], before.entries(), charge) and not @entries().has(charge.leaf)
      } else {
        identical(@entries().get(charge.leaf), before.entries().get(charge.leaf))
      }
    }
}

// Whether `gone` is a charge's entry, with that cost.
pub spec fn hands_back<I: Equal + Copy + Owned, V: Equal + Copy + Owned, R: Owned>(
  gone: Removed<I, V, R>,
  held: Held<I, V, R>,
  charge: Charge,
) -> Bool {
  held.get(charge.leaf) is some(entry)
    and gone.reads.path() == entry.reads
    and identical(gone.result, entry.result)
    and gone.cost == charge.cost
}

pub spec fn reads_input<I: Equal, V, R: Owned>(
  held: Held<I, V, R>,
  charge: Charge,
  input: I,
) -> Bool {
  held.get(charge.leaf) is some(entry) and entry.has_read(input)
}

// Removing what a filter leaves out makes no difference to it.
proof fn filter_without(order: [Charge], at: Int, keeps: fn(Charge) -> Bool) {
  require 0 <= at < order.size and not keeps(order[at])
  claim order.without(at).filter(keeps) == order.filter(keeps)
}
