// A TraceMap that stays within a budget, by evicting the entries that were used least recently.
//
// It's a type of its own because its lookups edit it, and its stores have more to say. A TraceMap
// and its callers pay for none of that.

part of tracemap

pub type BudgetedMap<I: Key + Copy + Owned, V: Key + Copy + Owned, R: Owned> {
  // A call that edits the map can't lend a result out of it. So results are shared, or else every
  // hit would have to copy one.
  map: TraceMap<I, V, Frozen<R>>,
  ledger: Ledger,
  pub readonly budget: Size,
}

// An entry that was evicted or dropped. Its reads have no repeats, and its cost is at least 1.
pub data Removed<I, V, R: Owned> { reads: List<Read<I, V>>, result: Frozen<R>, cost: Size }

// Says whether a stored entry was new, and what was evicted to make room, in the order it went.
pub data Insertion<I, V, R: Owned> { is_new: Bool, evicted: List<Removed<I, V, R>> }

// Says that an entry was refused because it costs more than the whole budget.
pub data OverBudget { cost: Size, budget: Size }

OverBudget is Shown {
  fn text(self) -> LogLine { "the entry costs {@cost}, and the whole budget is {@budget}" }
}

pub fn BudgetedMap.new(budget: Size) -> BudgetedMap<I, V, R> {
  BudgetedMap { map: TraceMap.new(), ledger: Ledger.new(), budget }
}

// The number of entries.
pub fn BudgetedMap.size(self) -> Size { @map.size }

// The sum of the entries' costs.
pub fn BudgetedMap.total_cost(self) -> Size { @ledger.total }

// Looks up a result as `TraceMap.get` does, and makes its entry the most recently used. The result
// isn't copied, and can still be read after it's evicted.
pub fn BudgetedMap.get<I: Key + Copy + Owned, V: Key + Copy + Owned, R: Owned, E>(
  edit self,
  ask: fn(I) -> V fails E,
) -> Frozen<R>? fails E {
  leaf = try @map.find(ask)
  @ledger.mark_used(leaf)
  @map.tree.result_at(leaf)
}

// Asks and answers as `get` does, but doesn't count as a use.
pub fn BudgetedMap.peek<I: Key + Copy + Owned, V: Key + Copy + Owned, R: Owned, E>(
  self,
  ask: fn(I) -> V fails E,
) -> Frozen<R>? fails E {
  try @map.get(ask)
}

// Stores a result as `TraceMap.insert` does, makes it the most recently used, and evicts others
// until it fits. A cost of 0 counts as 1. An entry that was already there keeps its first cost, and
// a new one is refused if it costs more than the whole budget. A refusal changes nothing.
pub fn BudgetedMap.insert<I: Key + Copy + Owned, V: Key + Copy + Owned, R: Equal + Copy + Owned>(
  edit self,
  reads: [Read<I, V>],
  take output: R,
  cost: Size = 1,
) -> ignorable Insertion<I, V, R> fails InputChanged<I, V> | Conflict<I, V, R> | OverBudget {
  counted = max(cost, 1)
  filing = @map.file(
    reads,
    Frozen.of(output),
    may_add: counted <= @budget,
  ) catch Conflict(conflict) {
    fail thawed(conflict)
  }

  match filing {
    :already_there(leaf) => {
      @ledger.mark_used(leaf)
      Insertion { is_new: false, evicted: [] }
    }
    :left_out => fail OverBudget { cost: counted, budget: @budget }
    :added(leaf) => {
      // The entry joins the tree first, since an eviction could prune the place where it hangs. It
      // joins the ledger last, so it can't be evicted itself.
      evicted = evict(edit @map, edit @ledger, @budget - counted)
      @ledger.add(leaf, counted)
      Insertion { is_new: true, evicted }
    }
  }
}

// Turns a conflict between shared results into the one that a TraceMap would fail with.
fn thawed<I, V, R: Copy + Owned>(take conflict: Conflict<I, V, Frozen<R>>) -> Conflict<I, V, R> {
  Conflict { refused, stored, agreed } = take conflict
  Conflict {
    refused: Entry<I, V, R> { reads: refused.reads, result: refused.result.into_owned() },
    stored: Entry<I, V, R> { reads: stored.reads, result: stored.result.into_owned() },
    agreed,
  }
}

// Changes the budget, and returns what was evicted to fit it, in the order it went.
pub fn BudgetedMap.set_budget(edit self, budget: Size) -> ignorable List<Removed<I, V, R>> {
  @budget = budget
  evict(edit @map, edit @ledger, budget)
}

// Removes every entry that read this input, whatever value it saw, and returns them in no
// particular order.
pub fn BudgetedMap.drop_input(edit self, input: read I) -> ignorable List<Removed<I, V, R>> {
  var dropped = List<Removed<I, V, R>>()
  while @map.reader_of(input) is some(leaf) {
    dropped.push(take_out(edit @map, edit @ledger, leaf))
  }

  dropped
}

// Evicts the least recently used entries until the total is within a limit, and returns them.
fn evict<I: Key + Copy + Owned, V: Key + Copy + Owned, R: Owned>(
  edit map: TraceMap<I, V, Frozen<R>>,
  edit ledger: Ledger,
  limit: Size,
) -> List<Removed<I, V, R>> {
  var evicted = List<Removed<I, V, R>>()
  while ledger.total > limit {
    leaf = ledger.oldest else panic("a ledger that has a total has an entry")
    evicted.push(take_out(edit map, edit ledger, leaf))
  }

  evicted
}

fn take_out<I: Key + Copy + Owned, V: Key + Copy + Owned, R: Owned>(
  edit map: TraceMap<I, V, Frozen<R>>,
  edit ledger: Ledger,
  leaf: NodeId,
) -> Removed<I, V, R> {
  reads = map.tree.trace_to(leaf)
  Removed { reads, result: map.remove(leaf), cost: ledger.remove(leaf) }
}
