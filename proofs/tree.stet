// Lemmas about paths. Each goes by induction from a node up to the root.

part of tree

// A tree that has any node has a root.
pub proof fn Tree.has_root(self, id: NodeId) {
  require @has(id)
  claim @root is not none
  decreases @node(id).path.size

  if @node(id).link is some(link) { @has_root(link.question) }
}

// Whether `top` is the node `id`, or else has a child for the read that `id` made next.
pub spec fn Tree.leads_to(self, top: NodeId, id: NodeId) -> Bool {
  above = node_in(@slots, top) else return false
  below = node_in(@slots, id) else return false
  next = below.path.get(above.path.size) else return top == id
  above.content is :question(input) and input == next.input and above.children.has(next.value)
}

// The only way to a node is through the nodes whose paths start its own.
pub proof fn Tree.passes_through(self, top: NodeId, id: NodeId) {
  require @has(top) and @has(id) and @node(top).path.is_prefix_of(@node(id).path)
  claim @leads_to(top, id)
  decreases @node(id).path.size

  if @node(id).link is some(link) {
    if @node(top).path.size < @node(id).path.size {
      @passes_through(top, link.question)
    } else if @node(top).link is some(top_link) {
      @passes_through(top_link.question, link.question)
    }
  }
}
