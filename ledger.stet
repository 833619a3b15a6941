// Keeps each entry's cost, and the order in which the entries were last used. It's a doubly linked
// list in an arena, so every step takes the same time however many entries there are.

import ./tree { NodeId }

// An entry's leaf in the tree, and what the entry costs.
pub data Charge { leaf: NodeId, cost: Size }

data Line { cost: Size, older: NodeId?, newer: NodeId? }

pub type Ledger {
  // Each entry's line is at its leaf's id. The tree reuses those, so this is never the longer list.
  lines: List<Line?> = [],
  pub readonly oldest: NodeId? = none,
  newest: NodeId? = none,
  pub readonly total: Size = 0,
  // What the links spell, with the least recently used entry first.
  pub readonly order: ProofOnly<List<Charge>> = proof_only([]),
}
  claim @total == @order.sum(charge => charge.cost)
  // The order has each entry once.
  claim every leaf: NodeId {
    @has(leaf) == any charge in @order { charge.leaf == leaf }
  }
  claim every j in 0..@order.size {
    every i in 0..j { @order[i].leaf != @order[j].leaf }
  }
  // The real fields agree with it.
  claim @oldest == leaf_at(@order, 0) and @newest == leaf_at(@order, @order.size - 1)
  claim every at, charge in @order {
    line_in(@lines, charge.leaf) is some(line)
      and line.cost == charge.cost
      and line.older == leaf_at(@order, at - 1)
      and line.newer == leaf_at(@order, at + 1)
  }

spec fn leaf_at(order: [Charge], at: Int) -> NodeId? {
  if 0 <= at < order.size { order[at].leaf } else { none }
}

spec fn line_in(lines: [Line?], leaf: NodeId) -> Line? {
  if leaf < lines.size { lines[leaf] } else { none }
}

pub spec fn Ledger.has(self, leaf: NodeId) -> Bool { line_in(@lines, leaf) is not none }

// Where an entry is in the order.
pub spec fn Ledger.place_of(self, leaf: NodeId) -> Int {
  claim if @has(leaf) { 0 <= result < @order.size and @order[result].leaf == leaf }

  @order.find_where(charge => charge.leaf == leaf) else -1
}

// An order, after a use of the entry at one of its places.
pub spec fn after_use(order: [Charge], at: Int) -> [Charge] {
  require 0 <= at < order.size

  order.without(at) + [order[at]]
}

pub fn Ledger.new() -> Ledger { Ledger {} }

// Adds an entry as the most recently used.
pub fn Ledger.add(edit self, leaf: NodeId, cost: Size) {
  proved require not @has(leaf)
  claim @order == old @order + [Charge { leaf, cost }]
  claim every other: NodeId { @has(other) == (other == leaf or (old self).has(other)) }

  @order = proof_only(@order + [Charge { leaf, cost }])
  @lines.grow_to(leaf + 1, none)
  @lines[leaf] = Line { cost, older: @newest, newer: none }
  if @newest is some(older) { line_of(edit @lines, older).newer = leaf } else { @oldest = leaf }
  @newest = leaf
  @total += cost
}

// Removes an entry, and returns its cost.
pub fn Ledger.remove(edit self, leaf: NodeId) -> Size {
  spec at = (old self).place_of(leaf)

  proved require @has(leaf)
  claim result == (old @order)[at].cost and @order == (old @order).without(at)
  claim @total == old @total - result
  claim every other: NodeId { @has(other) == (other != leaf and (old self).has(other)) }

  @order = proof_only(@order.without(at))
  Line { cost, older, newer } = @lines[leaf].take() else panic("only an entry's line is removed")
  if older is some(id) { line_of(edit @lines, id).newer = newer } else { @oldest = newer }
  if newer is some(id) { line_of(edit @lines, id).older = older } else { @newest = older }
  @total -= cost
  cost
}

// Makes an entry the most recently used.
pub fn Ledger.mark_used(edit self, leaf: NodeId) {
  proved require @has(leaf)
  claim @order == after_use(old @order, (old self).place_of(leaf)) and @total == old @total
  claim every other: NodeId { @has(other) == (old self).has(other) }

  cost = @remove(leaf)
  @add(leaf, cost)
}

fn line_of(lines: List<Line?>, leaf: NodeId) -> edit Line {
  lines[leaf] else panic("a line that's linked to is in the ledger")
}
