// The tree of questions behind a TraceMap. Each inner node asks for an input, and has a child for
// each answer that's been seen. Each leaf holds a result, and the path to it spells its trace.
//
// The nodes are kept in an arena and every walk is a loop, so no trace is too long for the stack.

import idmap { Id, IdMap }

// An input that was read, and the value that was seen.
pub data Read<I, V> { input: I, value: V }

pub type NodeId<I, V: Key, R> = Id<Node<I, V, R>>

// Where a node hangs: under this answer to this question.
pub data Link<I, V: Key, R> { question: NodeId<I, V, R>, answer: V }

pub type Content<I, V: Key, R> = question(I) | leaf(R)

pub data Node<I, V: Key, R> {
  link: Link<I, V, R>?,
  content: Content<I, V, R>,
  children: Map<V, NodeId<I, V, R>>,
}

pub type Tree<I: Key + Copy + Owned, V: Key + Copy + Owned, R: Owned> {
  pub readonly nodes: IdMap<Node<I, V, R>>,
  pub readonly root: NodeId<I, V, R>?,
}

pub fn Tree.new() -> Tree<I, V, R> { Tree { nodes: IdMap.new(), root: none } }

// Returns the node that hangs at a link, or the root if there's no link.
pub fn Tree.node_at(self, link: Link<I, V, R>?) -> NodeId<I, V, R>? {
  place = link else return @root
  try @nodes.at(place.question).children.get(place.answer)
}

// Hangs a node at a vacant link, or makes it the root of an empty tree.
pub fn Tree.add(
  edit self,
  link: Link<I, V, R>?,
  take content: Content<I, V, R>,
) -> NodeId<I, V, R> {
  id = @nodes.add(Node { link, content, children: Map() })
  if link is some(place) {
    @nodes.at(place.question).children[place.answer] = id
  } else {
    @root = id
  }

  id
}
