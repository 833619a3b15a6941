// The form in which a map hands back an entry's reads. The tree keeps a read once for all the
// entries that begin alike, so a list for each of them could be far larger than the whole map.
// These share their reads in the same way, and need nothing from the tree once they're made.

import ./tree { NodeId, Read, Tree }

// A trace's reads, of which the first may be shared with others. It keeps only its own reads alive.
pub type SharedReads<I: Copy + Owned, V: Copy + Owned> { form: Form<I, V>, pub readonly size: Size }
  claim @size == path_of(@form).size

type Form<I: Copy + Owned, V: Copy + Owned> =
  | whole(List<Read<I, V>>)
  | answered(Frozen<Question<I, V>>, V)

// An input, and the reads that came before it.
data Question<I: Copy + Owned, V: Copy + Owned> { earlier: SharedReads<I, V>, input: I }

// The trace that this stands for.
pub spec fn SharedReads.path(self) -> [Read<I, V>] { path_of(@form) }

spec fn path_of<I: Copy + Owned, V: Copy + Owned>(form: Form<I, V>) -> [Read<I, V>] {
  match form {
    :whole(reads) => reads
    :answered(question, value) =>
      path_of(question.earlier.form) + [Read { input: question.input, value }]
  }
}

// Holds a list of reads as it is, and shares nothing.
pub fn whole<I: Copy + Owned, V: Copy + Owned>(take reads: List<Read<I, V>>) -> SharedReads<I, V> {
  SharedReads { size: reads.size, form: :whole(reads) }
}

fn answered<I: Copy + Owned, V: Copy + Owned>(
  take question: Frozen<Question<I, V>>,
  take answer: V,
) -> SharedReads<I, V> {
  proved require question.earlier.size < 1 << 56

  SharedReads { size: question.earlier.size + 1, form: :answered(question, answer) }
}

// Returns a copy of the reads, in order.
pub fn SharedReads.list(self) -> List<Read<I, V>> {
  claim result == @path()

  var later = List<Read<I, V>>(), rest: read SharedReads<I, V> = self
  loop {
    invariant rest.path() + later.reversed() == @path()
    decreases rest.size

    match rest.form {
      :answered(question, value) => {
        later.push(Read { input: question.input, value })
        rest = question.earlier
      }
      :whole(start) => {
        var reads = copy start
        later.reverse()
        reads.append(later)
        return reads
      }
    }
  }
}

// Equal traces can differ in form, and comparing a long one by its parts would overflow the stack.
SharedReads<I: Equal, V: Equal> is Equal {
  fn equals(self, other: Self) -> Bool { @list() == other.list() }
}

SharedReads<I: Shown, V: Shown> is Shown {
  fn text(self) -> LogLine { "{@list()}" }
}

// Shares reads among the entries that one call removes. It knows questions by their ids, so it
// can't be used again once the tree has gained a node.
pub type Sharer<I: Key + Copy + Owned, V: Key + Copy + Owned> {
  // The questions so far that had several answers, since only there can two traces part.
  forks: Map<NodeId, Frozen<Question<I, V>>>,
}

pub fn Sharer.new() -> Sharer<I, V> { Sharer { forks: Map() } }

// Whether each fork that's still in the tree is remembered as it is there.
pub spec fn Sharer.fits<I: Key + Copy + Owned, V: Key + Copy + Owned, R: Owned>(
  self,
  tree: Tree<I, V, R>,
) -> Bool {
  every id, question in @forks {
    if tree.has(id) {
      question.earlier.path() == tree.node(id).path
        and tree.node(id).content is :question(input)
        and input == question.input
    }
  }
}

// Returns the reads that lead to a leaf, and shares what it can with those that it returned before.
pub fn Sharer.share<I: Key + Copy + Owned, V: Key + Copy + Owned, R: Owned>(
  edit self,
  tree: Tree<I, V, R>,
  leaf: NodeId,
) -> SharedReads<I, V> {
  proved require tree.entry(leaf) is some(entry) and entry.reads.size <= 1 << 56
  proved require @fits(tree)
  claim tree.entry(leaf) is some(entry) and entry.reads == result.path()
  claim @fits(tree)

  spec path = tree.node(leaf).path
  (start, below) = @climb(tree, leaf)
  var reads = start
  for at, id in reverse below {
    invariant @fits(tree) and reads.path() == path[..path.size - at]

    reads = @step_down(tree, reads, id)
  }

  reads
}

// Climbs from a leaf to the root, or to just under a fork that's remembered. Returns the reads that
// lead there, and the nodes that it left on the way, with the leaf first.
inline fn Sharer.climb<I: Key + Copy + Owned, V: Key + Copy + Owned, R: Owned>(
  self,
  tree: Tree<I, V, R>,
  leaf: NodeId,
) -> (SharedReads<I, V>, List<NodeId>) {
  spec path = tree.node(leaf).path

  proved require tree.has(leaf) and tree.node(leaf).path.size <= 1 << 56 and @fits(tree)
  claim is_climb(tree, result.1, leaf)
  claim result.0.path() == path[..path.size - result.1.size]

  var below = List<NodeId>(), top = leaf
  while tree.node(top).link is some(link) {
    // `below` has the way up so far, and `top` is the next node on it.
    invariant is_climb(tree, below, leaf)
    invariant tree.has(top) and tree.node(top).path == path[..path.size - below.size]
    decreases tree.node(top).path.size

    if @forks.get(link.question) is some(question) {
      return (answered(question, link.answer), below)
    }

    below.push(top)
    top = link.question
  }

  (whole<I, V>([]), below)
}

// Extends the reads that lead to a node's question with a copy of the one that leads on to the
// node. It remembers the question if that's a fork.
inline fn Sharer.step_down<I: Key + Copy + Owned, V: Key + Copy + Owned, R: Owned>(
  edit self,
  tree: Tree<I, V, R>,
  take earlier: SharedReads<I, V>,
  id: NodeId,
) -> SharedReads<I, V> {
  spec path = tree.node(id).path

  proved require tree.has(id) and 0 < tree.node(id).path.size <= 1 << 56 and @fits(tree)
  proved require earlier.path() == path[..path.size - 1]
  claim result.path() == path and @fits(tree)

  link = tree.node(id).link else panic("a node that's below another has a link")
  question = Frozen.of(Question { earlier, input: tree.input_at(link) })
  if tree.node(link.question).children.size > 1 { @forks[link.question] = question }
  answered(question, link.answer)
}

// Whether these nodes lead up from a leaf one at a time, and stop short of the root.
spec fn is_climb<I: Key + Copy + Owned, V: Key + Copy + Owned, R: Owned>(
  tree: Tree<I, V, R>,
  ids: [NodeId],
  leaf: NodeId,
) -> Bool {
  tree.has(leaf) and ids.size <= tree.node(leaf).path.size and every at, id in ids {
    tree.has(id) and tree.node(id).path == tree.node(leaf).path[..tree.node(leaf).path.size - at]
  }
}
