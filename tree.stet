// The tree of questions behind a TraceMap. Each inner node asks for an input, and has a child for
// each answer that's been seen. Each leaf holds a result, and the path to it spells its trace.
//
// The nodes are kept in an arena and every walk is a loop, so no trace is too long for the stack.

// An input that was read, and the value that was seen.
pub data Read<I, V> { input: I, value: V }

// A result, with the reads that produced it in the order they were made.
pub data Entry<I, V, R> { reads: List<Read<I, V>>, result: R }

// A node's position in the arena.
pub type NodeId = Size

// Where a node hangs: under this answer to this question.
pub data Link<V> { question: NodeId, answer: V }

pub type Content<I, R> = question(I) | leaf(R)

pub data Node<I, V: Key, R> { link: Link<V>?, content: Content<I, R>, children: Map<V, NodeId> }

pub type Tree<I: Key + Copy + Owned, V: Key + Copy + Owned, R: Owned> {
  slots: List<Node<I, V, R>?>,
  vacant: List<NodeId>,
  pub readonly root: NodeId?,
  // The questions that ask for each input, so that a drop needn't search the tree.
  askers: Map<I, Set<NodeId>>,
}

pub fn Tree.new() -> Tree<I, V, R> { Tree { slots: [], vacant: [], root: none, askers: Map() } }

pub fn Tree.node(self, id: NodeId) -> edit Node<I, V, R> {
  @slots[id] else panic("a node that's referred to is in the tree")
}

// Returns the node that hangs at a link, or the root if there's no link.
pub fn Tree.node_at(self, link: Link<V>?) -> NodeId? {
  place = link else return @root
  try @node(place.question).children.get(place.answer)
}

// Hangs a node at a vacant link, or makes it the root of an empty tree.
pub fn Tree.add(edit self, link: Link<V>?, take content: Content<I, R>) -> NodeId {
  id = @vacant.pop() else {
    @slots.push(none)
    @slots.size - 1
  }

  if content is :question(input) { @askers.get_or_insert(input, Set()).add(id) }
  @slots[id] = Node { link, content, children: Map() }
  if link is some(place) { @node(place.question).children[place.answer] = id } else { @root = id }

  id
}

// Removes a node that has no children, and returns the question that it hung from.
fn Tree.remove(edit self, id: NodeId) -> NodeId? {
  node = @slots[id].take() else panic("only a node in the tree is removed")
  @vacant.push(id)
  if node.content is :question(input) {
    @askers[input].swap_remove(id)
    if @askers[input].is_empty() { @askers.swap_remove(input) }
  }

  link = node.link else {
    @root = none
    return none
  }

  @node(link.question).children.swap_remove(link.answer)
  link.question
}

// Removes a leaf, and the questions that led only to it. If one of those stayed, lookups would ask
// it in vain, and it would block traces that no entry conflicts with.
pub fn Tree.prune(edit self, leaf: NodeId) {
  var id = leaf
  while @remove(id) is some(question) and @node(question).children.is_empty() { id = question }
}

// Returns one of the questions that ask for an input, if there are any.
pub fn Tree.question_for(self, input: read I) -> NodeId? { (try @askers.get(input)).key_at(0) }

// Returns one of the leaves at or below a node.
pub fn Tree.leaf_under(self, top: NodeId) -> NodeId {
  var id = top
  while not @node(id).children.is_empty() { id = @node(id).children.value_at(0) }
  id
}

// Returns a copy of a leaf's result, with the trace that leads to it.
pub fn Tree.entry_at<I: Key + Copy + Owned, V: Key + Copy + Owned, R: Copy + Owned>(
  self,
  leaf: NodeId,
) -> Entry<I, V, R> {
  :leaf(output) = @node(leaf).content else panic("only a leaf has an entry")
  var reads = List<Read<I, V>>(), id = leaf
  while @node(id).link is some(link) {
    :question(input) = @node(link.question).content else panic("only a question has children")
    reads.push(Read { input, value: link.answer })
    id = link.question
  }

  reads.reverse()
  Entry { reads, result: output }
}
