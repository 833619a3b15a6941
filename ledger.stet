// Keeps each entry's cost, and the order in which the entries would be evicted. The unpinned ones
// come first and then the pinned, each with the least recently used first, so an eviction never has
// to step over a pin. It's a doubly linked list in an arena, so every step takes the same time
// however many entries there are.

import ./tree { NodeId }

// An entry's leaf in the tree, what the entry costs, and whether it's pinned.
pub data Charge { leaf: NodeId, cost: Size, is_pinned: Bool }

data Line { cost: Size, is_pinned: Bool, previous: NodeId?, next: NodeId? }

pub type Ledger {
  // Each entry's line is at its leaf's id. The tree reuses those, so this is never the longer list.
  lines: List<Line?> = [],
  pub readonly first: NodeId? = none,
  last_unpinned: NodeId? = none,
  last: NodeId? = none,
  pub readonly total: Size = 0,
  pub readonly pinned_count: Size = 0,
  // What the links spell.
  pub readonly order: ProofOnly<List<Charge>> = proof_only([]),
}
  claim @total == @order.sum(charge => charge.cost)
  // The order has each entry once.
  claim every leaf: NodeId {
    @has(leaf) == any charge in @order { charge.leaf == leaf }
  }
  claim every j in 0..@order.size {
    every i in 0..j { @order[i].leaf != @order[j].leaf }
  }
  // The pinned entries come last.
  claim @pinned_count == pins_in(@order)
  claim every at, charge in @order { charge.is_pinned == (at >= @order.size - @pinned_count) }
  // The real fields agree with the order.
  claim @first == leaf_at(@order, 0) and @last == leaf_at(@order, @order.size - 1)
  claim @last_unpinned == leaf_at(@order, @order.size - @pinned_count - 1)
  claim every at, charge in @order {
    line_in(@lines, charge.leaf) is some(line)
      and line.cost == charge.cost
      and line.is_pinned == charge.is_pinned
      and line.previous == leaf_at(@order, at - 1)
      and line.next == leaf_at(@order, at + 1)
  }

spec fn leaf_at(order: [Charge], at: Int) -> NodeId? {
  if 0 <= at < order.size { order[at].leaf } else { none }
}

spec fn line_in(lines: [Line?], leaf: NodeId) -> Line? {
  if leaf < lines.size { lines[leaf] } else { none }
}

pub spec fn Ledger.has(self, leaf: NodeId) -> Bool { line_in(@lines, leaf) is not none }

// Where an entry is in the order.
pub spec fn Ledger.place_of(self, leaf: NodeId) -> Int {
  claim if @has(leaf) { 0 <= result < @order.size and @order[result].leaf == leaf }

  @order.find_where(charge => charge.leaf == leaf) else -1
}

pub spec fn pins_in(order: [Charge]) -> Int { order.count(charge => charge.is_pinned) }

// An order, with one more entry as the most recently used. That goes behind all the others, or just
// ahead of the pinned ones if it isn't pinned itself.
pub spec fn with_newest(order: [Charge], charge: Charge) -> [Charge] {
  claim every other in order { result.has(other) }
  claim result.sum(other => other.cost) == order.sum(other => other.cost) + charge.cost

  at = if charge.is_pinned { order.size } else { order.size - pins_in(order) }
  order[..at] + [charge] + order[at..]
}

// An order, after a use of the entry at one of its places, which leaves that entry pinned or not.
pub spec fn after_pinning(order: [Charge], at: Int, is_pinned: Bool) -> [Charge] {
  require 0 <= at < order.size

  with_newest(order.without(at), Charge { ..order[at], is_pinned })
}

// The same, for a use that leaves its pin as it was.
pub spec fn after_use(order: [Charge], at: Int) -> [Charge] {
  require 0 <= at < order.size

  with_newest(order.without(at), order[at])
}

pub fn Ledger.new() -> Ledger { Ledger {} }

// Adds an entry as the most recently used.
pub fn Ledger.add(edit self, leaf: NodeId, cost: Size, is_pinned: Bool) {
  proved require not @has(leaf)
  claim @order == with_newest(old @order, Charge { leaf, cost, is_pinned })
  claim every other: NodeId { @has(other) == (other == leaf or (old self).has(other)) }

  @order = proof_only(with_newest(@order, Charge { leaf, cost, is_pinned }))
  previous = if is_pinned { @last } else { @last_unpinned }
  prove if previous is some(id) { (old self).has(id) }
  prove if previous is some(id) and line_in(@lines, id)?.next is some(after) {
    (old self).has(after)
  }

  next = if previous is some(id) {
    replace(edit line_of(edit @lines, id).next, leaf)
  } else {
    replace(edit @first, leaf)
  }

  if next is some(id) { line_of(edit @lines, id).previous = leaf } else { @last = leaf }
  @lines.grow_to(leaf + 1, none)
  @lines[leaf] = Line { cost, is_pinned, previous, next }
  if is_pinned { @pinned_count += 1 } else { @last_unpinned = leaf }
  @total += cost
}

// Removes an entry, and returns its cost.
pub fn Ledger.remove(edit self, leaf: NodeId) -> Size {
  spec at = (old self).place_of(leaf)

  proved require @has(leaf)
  claim result == (old @order)[at].cost and @order == (old @order).without(at)
  claim @total == old @total - result
  claim every other: NodeId { @has(other) == (other != leaf and (old self).has(other)) }

  @order = proof_only(@order.without(at))
  Line { cost, is_pinned, previous, next } =
    @lines[leaf].take() else panic("only an entry's line is removed")
  if previous is some(id) { line_of(edit @lines, id).next = next } else { @first = next }
  if next is some(id) { line_of(edit @lines, id).previous = previous } else { @last = previous }
  if @last_unpinned == leaf { @last_unpinned = previous }
  if is_pinned { @pinned_count -= 1 }
  @total -= cost
  cost
}

// Makes an entry the most recently used.
pub fn Ledger.mark_used(edit self, leaf: NodeId) {
  proved require @has(leaf)
  claim @order == after_use(old @order, (old self).place_of(leaf)) and @total == old @total
  claim every other: NodeId { @has(other) == (old self).has(other) }

  @set_pinned(leaf, line_of(@lines, leaf).is_pinned)
}

// Pins or unpins an entry, and makes it the most recently used.
pub fn Ledger.set_pinned(edit self, leaf: NodeId, is_pinned: Bool) {
  proved require @has(leaf)
  claim @order == after_pinning(old @order, (old self).place_of(leaf), is_pinned)
  claim @total == old @total
  claim every other: NodeId { @has(other) == (old self).has(other) }

  cost = @remove(leaf)
  @add(leaf, cost, is_pinned)
}

fn line_of(lines: List<Line?>, leaf: NodeId) -> edit Line {
  lines[leaf] else panic("a line that's linked to is in the ledger")
}
