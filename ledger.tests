// Empties a ledger from its front, and returns what it held.
fn drained(take ledger: Ledger) -> List<Charge> {
  var order = List<Charge>()
  while ledger.first is some(leaf) {
    pins_before = ledger.pinned_count
    cost = ledger.remove(leaf)
    order.push(Charge { leaf, cost, is_pinned: ledger.pinned_count < pins_before })
  }

  expect ledger.total == 0 and ledger.pinned_count == 0
  expect ledger.last is none and ledger.last_unpinned is none
  order
}

type Leaf = Int where 0 <= it <= 5
type Action = use | remove | set_pinned

// A step adds the leaf if it's missing, and otherwise does its action.
data Step { leaf: Leaf, cost: u8, is_pinned: Bool, action: Action }

test "a ledger agrees with a list that's kept in order of use" (steps: List<Step>) {
  var ledger = Ledger.new(), order = List<Charge>()
  for step in steps {
    if order.find_where(charge => charge.leaf == step.leaf) is some(at) {
      charge = order.remove(at)
      match step.action {
        :remove => expect ledger.remove(step.leaf) == charge.cost
        :use => {
          ledger.mark_used(step.leaf)
          order.push(charge)
        }
        :set_pinned => {
          ledger.set_pinned(step.leaf, step.is_pinned)
          order.push(Charge { ..charge, is_pinned: step.is_pinned })
        }
      }
    } else {
      ledger.add(step.leaf, step.cost, step.is_pinned)
      order.push(Charge { leaf: step.leaf, cost: step.cost, is_pinned: step.is_pinned })
    }

    pinned = order.filter(charge => charge.is_pinned)
    expect ledger.total == order.sum(charge => charge.cost) and ledger.pinned_count == pinned.size
    expect drained(ledger) == order.filter(charge => not charge.is_pinned) + pinned
  }
}
