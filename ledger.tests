// Empties a ledger from its oldest end, and returns each leaf with its cost.
fn drained(take ledger: Ledger) -> List<(NodeId, Size)> {
  var order = List<(NodeId, Size)>()
  while ledger.oldest is some(leaf) { order.push((leaf, ledger.remove(leaf))) }
  expect ledger.total == 0 and ledger.newest is none
  order
}

type Leaf = Int where 0 <= it <= 5

// A step adds the leaf if it's missing, and otherwise uses or removes it.
data Step { leaf: Leaf, cost: u8, is_removal: Bool }

test "a ledger agrees with a list that's kept in order of use" (steps: List<Step>) {
  var ledger = Ledger.new(), order = List<(NodeId, Size)>()
  for step in steps {
    if order.find_where(line => line.0 == step.leaf) is some(at) {
      line = order.remove(at)
      if step.is_removal {
        expect ledger.remove(step.leaf) == line.1
      } else {
        ledger.mark_used(step.leaf)
        order.push(line)
      }
    } else {
      ledger.add(step.leaf, step.cost)
      order.push((step.leaf, step.cost))
    }

    expect ledger.total == order.sum(line => line.1) and drained(ledger) == order
  }
}
