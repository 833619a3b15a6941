// The traces that a map hands back. The tree keeps a read once for all the entries that begin
// alike, so a copy for each of them could be far larger than the whole map. These share their reads
// in the same way, and need nothing from the tree once they're made.

import ./tree { NodeId, Read, Tree }

// A list of reads, which may share its start with other traces. It keeps only its own reads alive.
pub type Trace<I: Copy + Owned, V: Copy + Owned> { form: Form<I, V>, pub readonly size: Size }

type Form<I: Copy + Owned, V: Copy + Owned> =
  | whole(List<Read<I, V>>)
  | answered(Frozen<Question<I, V>>, V)

// An input, and the reads that came before it.
data Question<I: Copy + Owned, V: Copy + Owned> { earlier: Trace<I, V>, input: I }

fn whole<I: Copy + Owned, V: Copy + Owned>(take reads: List<Read<I, V>>) -> Trace<I, V> {
  Trace { size: reads.size, form: :whole(reads) }
}

fn answered<I: Copy + Owned, V: Copy + Owned>(
  take question: Frozen<Question<I, V>>,
  take answer: V,
) -> Trace<I, V> {
  Trace { size: question.earlier.size + 1, form: :answered(question, answer) }
}

// Returns a copy of the reads, in order.
pub fn Trace.list(self) -> List<Read<I, V>> {
  var later = List<Read<I, V>>(), rest: read Trace<I, V> = self
  loop {
    match rest.form {
      :answered(question, value) => {
        later.push(Read { input: question.input, value })
        rest = question.earlier
      }
      :whole(start) => {
        var reads = copy start
        later.reverse()
        reads.append(later)
        return reads
      }
    }
  }
}

// Equal traces can differ in form, and comparing a long one by its parts would overflow the stack.
Trace<I: Equal, V: Equal> is Equal {
  fn equals(self, other: Self) -> Bool { @list() == other.list() }
}

Trace<I: Shown, V: Shown> is Shown {
  fn text(self) -> LogLine { "{@list()}" }
}

// Makes the traces for one call that removes entries. It knows questions by their ids, so it can't
// be used again once the tree has gained a node.
pub type Tracer<I: Key + Copy + Owned, V: Key + Copy + Owned> {
  is_used: Bool,
  // The questions so far that had several answers, since only there can two traces part.
  forks: Map<NodeId, Frozen<Question<I, V>>>,
}

pub fn Tracer.new() -> Tracer<I, V> { Tracer { is_used: false, forks: Map() } }

// Returns the trace that leads to a leaf.
pub fn Tracer.trace_to<I: Key + Copy + Owned, V: Key + Copy + Owned, R: Owned>(
  edit self,
  tree: Tree<I, V, R>,
  leaf: NodeId,
) -> Trace<I, V> {
  // Most calls remove just one entry, and a plain copy is quicker to make.
  if not replace(edit @is_used, true) { return whole(tree.trace_to(leaf)) }

  // Climb to the root, or to a question that an earlier trace has.
  var trace = whole<I, V>([]), below = List<NodeId>(), top = leaf
  while tree.node(top).link is some(link) {
    if @forks.get(link.question) is some(question) {
      trace = answered(question, link.answer)
      break
    }

    below.push(top)
    top = link.question
  }

  // Copy the reads from there down.
  for id in reverse below {
    link = tree.node(id).link else panic("a node that's below another has a link")
    parent = tree.node(link.question)
    :question(input) = parent.content else panic("only a question has children")
    question = Frozen.of(Question { earlier: trace, input })
    if parent.children.size > 1 { @forks[link.question] = question }
    trace = answered(question, link.answer)
  }

  trace
}
