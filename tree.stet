// The tree of questions behind a TraceMap. Each inner node asks for an input, and has a child for
// each answer that's been seen. Each leaf holds a result, and the path to it spells its trace.
//
// The nodes are kept in an arena and every walk is a loop, so no trace is too long for the stack.

import idmap { Id, IdMap }

// An input that was read, and the value that was seen.
pub data Read<I, V> { input: I, value: V }

// A result, with the reads that produced it in the order they were made.
pub data Entry<I, V, R> { reads: List<Read<I, V>>, result: R }

pub type NodeId<I, V: Key, R> = Id<Node<I, V, R>>

// Where a node hangs: under this answer to this question.
pub data Link<I, V: Key, R> { question: NodeId<I, V, R>, answer: V }

pub type Content<I, V: Key, R> = question(I) | leaf(R)

pub data Node<I, V: Key, R> {
  link: Link<I, V, R>?,
  content: Content<I, V, R>,
  children: Map<V, NodeId<I, V, R>>,
}

pub type Tree<I: Key + Copy + Owned, V: Key + Copy + Owned, R: Owned> {
  pub readonly nodes: IdMap<Node<I, V, R>>,
  pub readonly root: NodeId<I, V, R>?,
}

pub fn Tree.new() -> Tree<I, V, R> { Tree { nodes: IdMap.new(), root: none } }

// Returns the node that hangs at a link, or the root if there's no link.
pub fn Tree.node_at(self, link: Link<I, V, R>?) -> NodeId<I, V, R>? {
  place = link else return @root
  try @nodes.at(place.question).children.get(place.answer)
}

// Hangs a node at a vacant link, or makes it the root of an empty tree.
pub fn Tree.add(
  edit self,
  link: Link<I, V, R>?,
  take content: Content<I, V, R>,
) -> NodeId<I, V, R> {
  id = @nodes.add(Node { link, content, children: Map() })
  if link is some(place) {
    @nodes.at(place.question).children[place.answer] = id
  } else {
    @root = id
  }

  id
}

// Returns one of the leaves at or below a node.
pub fn Tree.leaf_under(self, top: NodeId<I, V, R>) -> NodeId<I, V, R> {
  var id = top
  while not @nodes.at(id).children.is_empty() { id = @nodes.at(id).children.value_at(0) }
  id
}

// Returns a copy of a leaf's result, with the trace that leads to it.
pub fn Tree.entry_at<I: Key + Copy + Owned, V: Key + Copy + Owned, R: Copy + Owned>(
  self,
  leaf: NodeId<I, V, R>,
) -> Entry<I, V, R> {
  :leaf(output) = @nodes.at(leaf).content else panic("only a leaf has an entry")
  var reads = List<Read<I, V>>(), id = leaf
  while @nodes.at(id).link is some(link) {
    :question(input) = @nodes.at(link.question).content else panic("only a question has children")
    reads.push(Read { input, value: link.answer })
    id = link.question
  }

  reads.reverse()
  Entry { reads, result: output }
}
