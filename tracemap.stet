// A map that files each result under just the inputs that were read to produce it, so that one
// entry answers for every context that agrees on those.

pub module

import ./tree { Link, NodeId, Tree }

// An input that was read, and the value that was seen. A trace is a list of these.
pub type Read<I, V> = tree.Read<I, V>

// I names an input, V is an input's value, and R is a result.
pub type TraceMap<I: Key + Copy + Owned, V: Key + Copy + Owned, R: Owned> {
  tree: Tree<I, V, R>,
  pub readonly size: Size,
}

pub data Conflict {}

pub fn TraceMap.new() -> TraceMap<I, V, R> { TraceMap { tree: Tree.new(), size: 0 } }

// Returns the result whose whole trace matches what `ask` answers, or none. It asks for one input
// at a time, along a single path, and stops at the first answer that no stored trace has. If `ask`
// fails, so does the lookup.
pub fn TraceMap.get<I: Key + Copy + Owned, V: Key + Copy + Owned, R: Owned, E>(
  self,
  ask: fn(I) -> V fails E,
) -> read R? fails E {
  from self

  var id = try @tree.root
  loop {
    node = @tree.nodes.at(id)
    match node.content {
      :leaf(found) => return found
      :question(input) => id = try node.children.get(ask(input))
    }
  }
}

// Stores a result under its trace, and returns false if that entry was already there. It fails, and
// changes nothing, if a stored entry does something else after identical answers.
pub fn TraceMap.insert<I: Key + Copy + Owned, V: Key + Copy + Owned, R: Equal + Copy + Owned>(
  edit self,
  reads: [Read<I, V>],
  take output: R,
) -> ignorable Bool fails Conflict {
  var link: Link<I, V, R>? = none, depth = 0
  while @tree.node_at(link) is some(id) {
    match @tree.nodes.at(id).content {
      :leaf(stored) if depth == reads.size and stored == output => return false
      :question(input) if depth < reads.size and input == reads[depth].input => {
        link = Link { question: id, answer: reads[depth].value }
        depth += 1
      }
      else => fail Conflict {}
    }
  }

  for next in reads[depth..] {
    link = Link { question: @tree.add(link, :question(next.input)), answer: next.value }
  }

  _ = @tree.add(link, :leaf(output))
  @size += 1
  true
}
