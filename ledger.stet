// Keeps each entry's cost, and the order in which the entries were last used. It's a doubly linked
// list in an arena, so every step takes the same time however many entries there are.

import ./tree { NodeId }

data Line { cost: Size, older: NodeId?, newer: NodeId? }

pub type Ledger {
  // Each entry's line is at its leaf's id. The tree reuses those, so this is never the longer list.
  lines: List<Line?> = [],
  pub readonly oldest: NodeId? = none,
  newest: NodeId? = none,
  pub readonly total: Size = 0,
}

pub fn Ledger.new() -> Ledger { Ledger {} }

// Adds an entry as the most recently used.
pub fn Ledger.add(edit self, leaf: NodeId, cost: Size) {
  @lines.grow_to(leaf + 1, none)
  @lines[leaf] = Line { cost, older: @newest, newer: none }
  if @newest is some(older) { line_of(edit @lines, older).newer = leaf } else { @oldest = leaf }
  @newest = leaf
  @total += cost
}

// Removes an entry, and returns its cost.
pub fn Ledger.remove(edit self, leaf: NodeId) -> Size {
  Line { cost, older, newer } = @lines[leaf].take() else panic("only an entry's line is removed")
  if older is some(id) { line_of(edit @lines, id).newer = newer } else { @oldest = newer }
  if newer is some(id) { line_of(edit @lines, id).older = older } else { @newest = older }
  @total -= cost
  cost
}

// Makes an entry the most recently used.
pub fn Ledger.mark_used(edit self, leaf: NodeId) {
  cost = @remove(leaf)
  @add(leaf, cost)
}

fn line_of(lines: List<Line?>, leaf: NodeId) -> edit Line {
  lines[leaf] else panic("a line that's linked to is in the ledger")
}
