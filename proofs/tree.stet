// Lemmas about paths. Each goes by induction from a node up to the root.

part of tree

// A tree that has any node has a root.
pub proof fn Tree.has_root(self, id: NodeId) {
  require @has(id)
  claim @root is not none
  decreases @node(id).path.size

  if @node(id).link is some(link) { @has_root(link.question) }
}

// Whether `top` is the node `id`, or else has a child for the read that `id` made next.
pub spec fn Tree.leads_to(self, top: NodeId, id: NodeId) -> Bool {
  above = node_in(@slots, top) else return false
  below = node_in(@slots, id) else return false
  next = below.path.get(above.path.size) else return top == id
  above.content is :question(input) and input == next.input and above.children.has(next.value)
}

// The only way to a node is through the nodes whose paths start its own.
pub proof fn Tree.passes_through(self, top: NodeId, id: NodeId) {
  require @has(top) and @has(id) and @node(top).path.is_prefix_of(@node(id).path)
  claim @leads_to(top, id)
  decreases @node(id).path.size

  if @node(id).link is some(link) {
    if @node(top).path.size < @node(id).path.size {
      @passes_through(top, link.question)
    } else if @node(top).link is some(top_link) {
      @passes_through(top_link.question, link.question)
    }
  }
}

// Where two paths have been the same so far and one reads on, the other reads the same input.
proof fn Tree.reads_alike(self, id: NodeId, other: NodeId, agreed: Int) {
  require @has(id) and @entry(other) is not none
  require 0 <= agreed < @node(id).path.size
    and @node(id).path[..agreed].is_prefix_of(@node(other).path)
  claim agreed < @node(other).path.size
    and @node(other).path[agreed].input == @node(id).path[agreed].input
  decreases @node(id).path.size

  if @node(id).link is some(link) {
    if agreed < @node(link.question).path.size {
      @reads_alike(link.question, other, agreed)
    } else {
      @passes_through(link.question, other)
    }
  }
}

// Two entries in one tree can only part ways at an answer.
pub proof fn Tree.parts_at_an_answer(self, a: NodeId, b: NodeId, agreed: Int) {
  require @entry(a) is not none and @entry(b) is not none and a != b
  claim if 0 <= agreed <= @node(a).path.size
      and @node(a).path[..agreed].is_prefix_of(@node(b).path) {
    agreed < @node(a).path.size
      and agreed < @node(b).path.size
      and @node(a).path[agreed].input == @node(b).path[agreed].input
  }

  if 0 <= agreed <= @node(a).path.size and @node(a).path[..agreed].is_prefix_of(@node(b).path) {
    if agreed < @node(a).path.size { @reads_alike(a, b, agreed) } else { @passes_through(a, b) }
  }
}

// An entry can only part from the way to a vacant link at an answer, and does so by that link.
pub proof fn Tree.misses_vacancy(self, link: Link<V>?, other: NodeId, agreed: Int) {
  require @can_hang(link) and @entry(other) is not none
  require @node_at(link) is none
  claim not @path_to(link).is_prefix_of(@node(other).path)
  claim if 0 <= agreed < @path_to(link).size
      and @path_to(link)[..agreed].is_prefix_of(@node(other).path) {
    agreed < @node(other).path.size
      and @node(other).path[agreed].input == @path_to(link)[agreed].input
  }

  @has_root(other)
  if link is some(place) {
    path = @node(place.question).path
    if path.is_prefix_of(@node(other).path) { @passes_through(place.question, other) }
    if 0 <= agreed < path.size and path[..agreed].is_prefix_of(@node(other).path) {
      @reads_alike(place.question, other, agreed)
    }
  }
}

// Every input on a node's path is in the index.
proof fn Tree.is_indexed(self, id: NodeId) {
  require @has(id)
  claim every seen in @node(id).path { @askers.has(seen.input) }
  decreases @node(id).path.size

  if @node(id).link is some(link) { @is_indexed(link.question) }
}
