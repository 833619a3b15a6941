// The tree of questions behind a TraceMap. Each inner node asks for an input, and has a child for
// each answer that's been seen. Each leaf holds a result, and the path to it spells its trace.
//
// The nodes are kept in an arena and every walk is a loop, so no trace is too long for the stack.

part proofs/tree

// An input that was read, and the value that was seen.
pub data Read<I, V> { input: I, value: V }

Read<I: Shown, V: Shown> is Shown {
  fn text(self) -> LogLine { "{@input} = {@value}" }
}

// A result, with the reads that produced it in the order they were made.
pub data Entry<I, V, R> { reads: List<Read<I, V>>, result: R }

// A node's position in the arena.
pub type NodeId = Size

// Where a node hangs: under this answer to this question.
pub data Link<V> { question: NodeId, answer: V }

pub type Content<I, R> = question(I) | leaf(R)

// `path` is the reads that lead to the node. The code finds those by following the links. `peak`
// is for shrinking `children`.
pub data Node<I, V: Key, R> {
  link: Link<V>?,
  content: Content<I, R>,
  children: Map<V, NodeId>,
  peak: Size = 0,
  path: ProofOnly<List<Read<I, V>>>,
}

// The questions that ask for one input. `peak` is for shrinking `ids`.
data Askers { ids: Set<NodeId> = Set(), peak: Size = 0 }

pub type Tree<I: Key + Copy + Owned, V: Key + Copy + Owned, R: Owned> {
  pub readonly slots: List<Node<I, V, R>?>,
  vacant: List<NodeId>,
  pub readonly root: NodeId?,
  // The questions that ask for each input, so that a drop needn't search the tree.
  askers: Map<I, Askers>,
}
  // The vacant list has only empty slots, and has none twice.
  claim every id in @vacant { id < @slots.size and @slots[id] is none }
  claim every j in 0..@vacant.size {
    every i in 0..j { @vacant[i] != @vacant[j] }
  }
  // The links up and the links down agree, and each path is one read longer than its parent's.
  claim if @root is some(id) { node_in(@slots, id) is some(node) and node.link is none }
  claim every id: NodeId {
    if node_in(@slots, id) is some(node) {
      match node.link {
        none => @root == id and node.path.size == 0
        some(link) => node_in(@slots, link.question) is some(parent)
          and parent.content is :question(input)
          and parent.children.get(link.answer) == id
          and node.path == parent.path + [Read { input, value: link.answer }]
      }
    }
  }
  claim every id: NodeId {
    if node_in(@slots, id) is some(node) {
      every answer, child in node.children {
        node_in(@slots, child) is some(below) and below.link == Link { question: id, answer }
      }
    }
  }
  // The index has every question under its input, and nothing else.
  claim every id: NodeId {
    if node_in(@slots, id) is some(node) and node.content is :question(input) {
      @askers.get(input) is some(askers) and askers.ids.has(id)
    }
  }
  claim every input, askers in @askers {
    not askers.ids.is_empty() and every id in askers.ids {
      node_in(@slots, id) is some(node) and node.content is :question(asked) and asked == input
    }
  }

spec fn node_in<T: Exact>(slots: [T?], id: Int) -> T? {
  if 0 <= id < slots.size { slots[id] } else { none }
}

pub spec fn Tree.has(self, id: NodeId) -> Bool { node_in(@slots, id) is not none }

pub fn Tree.new() -> Tree<I, V, R> { Tree { slots: [], vacant: [], root: none, askers: Map() } }

pub fn Tree.node(self, id: NodeId) -> read Node<I, V, R> {
  proved require @has(id)

  occupant(@slots, id)
}

fn occupant<T>(slots: List<T?>, id: NodeId) -> edit T {
  slots[id] else panic("a node that's referred to is in the tree")
}

// Returns the node that hangs at a link, or the root if there's no link.
pub fn Tree.node_at(self, link: Link<V>?) -> NodeId? {
  proved require @can_hang(link)

  place = link else return @root
  try @node(place.question).children.get(place.answer)
}

// The reads that lead to a link.
pub spec fn Tree.path_to(self, link: Link<V>?) -> [Read<I, V>] {
  if link is some(place)
      and node_in(@slots, place.question) is some(parent)
      and parent.content is :question(input) {
    parent.path + [Read { input, value: place.answer }]
  } else {
    []
  }
}

// Hangs a node at a vacant link, or makes it the root of an empty tree.
fn Tree.add(edit self, link: Link<V>?, take content: Content<I, R>) -> NodeId {
  proved require @can_hang(link) and @node_at(link) is none
  claim not (old self).has(result) and @has(result)
  claim @node(result).path == (old self).path_to(link) and @node(result).children.is_empty()
  claim identical(@node(result).content, old content)
  claim every other: NodeId {
    other == result or identical(@entry(other), (old self).entry(other))
  }

  claim every other: NodeId {
    if other != result and @is_dead_end(other) {
      (old self).is_dead_end(other) and link?.question != other
    }
  }

  node = Node { link, content, children: Map(), path: proof_only(@path_to(link)) }
  id = @vacant.pop() else {
    @slots.push(none)
    @slots.size - 1
  }

  if node.content is :question(input) { @askers.get_or_insert(input, Askers {}).ids.add(id) }
  @slots[id] = node
  if link is some(place) {
    occupant(edit @slots, place.question).children[place.answer] = id
  } else {
    @root = id
  }

  id
}

// Hangs a chain of questions at a vacant link, and returns the leaf that ends it.
pub fn Tree.graft(edit self, start: Link<V>?, reads: [Read<I, V>], take output: R) -> NodeId {
  proved require @can_hang(start) and @node_at(start) is none and @has_no_dead_ends()
  claim (old self).entry(result) is none and @has_no_dead_ends()
  claim identical(
    @entry(result),
    some(Stored { reads: (old self).path_to(start) + reads, result: old output }),
  )
  claim every other: NodeId {
    other == result or identical(@entry(other), (old self).entry(other))
  }

  var link = start
  for at, next in reads {
    invariant @path_to(link) == (old self).path_to(start) + reads[..at]
    invariant every id: NodeId { identical(@entry(id), (old self).entry(id)) }
    invariant every id: NodeId {
      if @is_dead_end(id) { link?.question == id }
    }

    link = Link { question: @add(link, :question(next.input)), answer: next.value }
  }

  @add(link, :leaf(output))
}

// Removes a node that has no children, and returns the question that it hung from.
fn Tree.remove(edit self, id: NodeId) -> NodeId? {
  proved require @has(id) and @node(id).children.is_empty()

  node = @slots[id].take() else never
  @vacant.push(id)
  if node.content is :question(input) {
    edit askers = @askers[input]
    askers.ids.swap_remove(id)
    if should_shrink(askers.ids.size, edit askers.peak) { askers.ids.shrink_to_fit() }
    if askers.ids.is_empty() { @askers.swap_remove(input) }
  }

  link = node.link else {
    @root = none
    return none
  }

  edit parent = occupant(edit @slots, link.question)
  parent.children.swap_remove(link.answer)
  if should_shrink(parent.children.size, edit parent.peak) { parent.children.shrink_to_fit() }
  link.question
}

// A hash table keeps the room of what's removed from it, and no other table can use that. So this
// is asked after each removal, and keeps the table's `peak` size since it last shrank. By waiting
// until three quarters have gone, it makes shrinking cost no more than the removals did.
fn should_shrink(size: Size, edit peak: Size) -> Bool {
  is_sparse = size < peak / 4
  peak = if is_sparse { size } else { max(peak, size) }
  is_sparse
}

// Removes a leaf, and the questions that led only to it. If one of those stayed, lookups would ask
// it in vain, and it would block traces that no entry conflicts with.
pub fn Tree.prune(edit self, leaf: NodeId) {
  proved require @entry(leaf) is not none and @has_no_dead_ends()
  claim @entry(leaf) is none and @has_no_dead_ends() and @is_part_of(old self)
  claim every other: NodeId {
    other == leaf or identical(@entry(other), (old self).entry(other))
  }

  var id = leaf
  loop {
    // The node that goes next has no children, and is the only one that can be a dead end.
    invariant @has(id)
      and @node(id).children.is_empty()
      and every other: NodeId { other == id or not @is_dead_end(other) }
    invariant id == leaf or (@entry(id) is none and @entry(leaf) is none)
    invariant @is_part_of(old self)

    // The prover finds this one for our own types, but not for all of those that callers have.
    invariant every other: NodeId {
      other == leaf or identical(@entry(other), (old self).entry(other))
    }

    decreases @node(id).path.size

    id = @remove(id) else return
    if not @node(id).children.is_empty() { return }
  }
}

// Returns one of the questions that ask for an input, if there are any.
pub fn Tree.question_for(self, input: read I) -> NodeId? {
  claim if result is some(id) {
    @has(id) and @node(id).content is :question(asked) and asked == input
  } else {
    every id: NodeId {
      if @entry(id) is some(entry) { not entry.has_read(input) }
    }
  }

  prove every id: NodeId {
    if @entry(id) is some(entry) and entry.has_read(input) { @askers.has(input) }
  } by {
    @is_indexed(id)
  }

  (try @askers.get(input)).ids.key_at(0)
}

// Returns one of the leaves at or below a node.
pub fn Tree.leaf_under(self, top: NodeId) -> NodeId {
  proved require @has(top) and @has_no_dead_ends()
  claim @entry(result) is some(entry) and @node(top).path.is_prefix_of(entry.reads)

  var id = top
  while not @node(id).children.is_empty() {
    invariant @has(id) and @node(top).path.is_prefix_of(@node(id).path)
    decreases @depth_bound() - @node(id).path.size

    id = @node(id).children.value_at(0)
  }

  prove not @is_dead_end(id)
  id
}

pub fn Tree.result_at(self, leaf: NodeId) -> read R {
  proved require @entry(leaf) is not none
  claim @entry(leaf) is some(entry) and identical(entry.result, result)

  :leaf(output) = @node(leaf).content else panic("only a leaf has a result")
  output
}

// Returns the input that a link's question asks for.
pub inline fn Tree.input_at(self, link: Link<V>) -> read I {
  from self
  proved require @can_hang(link)

  :question(input) = @node(link.question).content else panic("only a question has children")
  input
}

// Returns a copy of the trace that leads to a leaf.
pub fn Tree.trace_to(self, leaf: NodeId) -> List<Read<I, V>> {
  proved require @entry(leaf) is not none
  claim @entry(leaf) is some(entry) and entry.reads == result

  var reads = List<Read<I, V>>(), id = leaf
  while @node(id).link is some(link) {
    invariant @has(id) and @node(id).path + reads.reversed() == @node(leaf).path
    decreases @node(id).path.size

    reads.push(Read { input: @input_at(link), value: link.answer })
    id = link.question
  }

  reads.reverse()
  reads
}

// An Entry as a proof sees it, with no limit on its length.
pub spec data Stored<I, V, R> { reads: List<Read<I, V>>, result: R }

pub spec fn Stored.has_read<I: Equal, V, R>(self, input: I) -> Bool {
  any seen in @reads { seen.input == input }
}

// The entry that a node stands for, if it's a leaf.
pub spec fn Tree.entry(self, id: NodeId) -> Stored<I, V, R>? {
  if node_in(@slots, id) is some(node) and node.content is :leaf(output) {
    Stored { reads: node.path, result: output }
  } else {
    none
  }
}

// Whether a node is a question that has no answers. There's one only partway through a change.
pub spec fn Tree.is_dead_end(self, id: NodeId) -> Bool {
  node_in(@slots, id) is some(node) and node.content is :question(_) and node.children.is_empty()
}

pub spec fn Tree.has_no_dead_ends(self) -> Bool {
  every id: NodeId { not @is_dead_end(id) }
}

// Whether every node was in an earlier tree, with the same path and content.
pub spec fn Tree.is_part_of(self, earlier: Tree<I, V, R>) -> Bool {
  every id: NodeId {
    if node_in(@slots, id) is some(node) {
      node_in(earlier.slots, id) is some(was)
        and node.path == was.path
        and identical(node.content, was.content)
    }
  }
}

// Whether a link starts at a question in the tree, or is the root's.
pub spec fn Tree.can_hang(self, link: Link<V>?) -> Bool {
  if link is some(place) {
    node_in(@slots, place.question) is some(parent) and parent.content is :question(_)
  } else {
    true
  }
}

// No path is longer than this, so a walk down the tree ends.
pub spec fn Tree.depth_bound(self) -> Int {
  claim every id: NodeId {
    if node_in(@slots, id) is some(node) { node.path.size <= result }
  }

  @slots.sum(slot => if slot is some(node) { node.path.size } else { 0 })
}
