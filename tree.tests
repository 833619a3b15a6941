test "pruning leaves nothing behind, and a steady turnover needs no more memory" {
  var tree = Tree<Int, Int, Int>.new()
  for input in 0..1000 {
    question = tree.add(none, :question(input))
    tree.prune(tree.add(Link { question, answer: 0 }, :leaf(0)))
  }

  expect tree.slots.size == 2 and tree.root is none and tree.askers.is_empty()
}

test "pruning keeps the questions that lead elsewhere" {
  var tree = Tree<Int, Int, Text>.new()
  top = tree.add(none, :question(1))
  kept = tree.add(Link { question: top, answer: 0 }, :leaf("kept"))
  gone = tree.graft(Link { question: top, answer: 1 }, [Read { input: 2, value: 0 }], "gone")
  expect tree.result_at(gone) == "gone"
  tree.prune(gone)
  expect tree.question_for(2) is none
  expect tree.trace_to(kept) == [Read { input: 1, value: 0 }] and tree.result_at(kept) == "kept"
}

type TableSize = Int where 0 <= it <= 5000

test "shrinking moves no more entries than were removed" (targets: List<TableSize>) {
  var size = 0, peak: Size = 0, removed = 0, moved = 0
  for target in targets {
    while size > target {
      size -= 1
      removed += 1
      if should_shrink(size, edit peak) { moved += size }
    }

    size = target
    expect moved <= removed
  }
}
