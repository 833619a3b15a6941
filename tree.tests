test "pruning leaves nothing behind, and a steady turnover needs no more memory" {
  var tree = Tree<Int, Int, Int>.new()
  for input in 0..1000 {
    question = tree.add(none, :question(input))
    tree.prune(tree.add(Link { question, answer: 0 }, :leaf(0)))
  }

  expect tree.slots.size == 2 and tree.root is none and tree.askers.is_empty()
}
