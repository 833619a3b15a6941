// What's proved of a TraceMap. Where budgeted_map.stet has a matching proof, it has the same name.

import ../tracemap { Entry, InputChanged, Read, TraceMap, holds_still, without_repeats }
import ./contexts { Answers, Context, agrees, answer, differ_only_in, has_answers_for, value_in }

pub type Pages = TraceMap<Text, Text, Text>

// Lookups.

pub fn look_up(pages: Pages, context: Context) -> Str? {
  claim terminates
  claim never panics

  pages.get(input => value_in(context, input))
}

// A package's claim can't see the calls of a closure that it's given. But this closure calls
// `answer`, so these claims see every question, however `get` comes to ask it.
pub fn look_up_by_asking(pages: Pages, known: Answers) -> Str? {
  claim terminates
  claim never panics

  // No question goes round `consult`, whose calls are the ones that `get` counts. The proofs of the
  // next three claims need these two.
  claim before answer(_, _) { answer.calls.size == tracemap.consult.calls.size }
  claim answer.calls.size == tracemap.consult.calls.size

  // After n questions, it only asks another if some entry has matched for n reads and reads on.
  claim before answer(_, input) {
    any _, entry in pages.entries {
      any at, seen in entry.reads {
        at == answer.calls.size
          and has_answers_for(known, entry.reads[..at])
          and seen.input == input
      }
    }
  }

  // All the entries that have matched so far read that same input next, so there's just one path.
  claim before answer(_, input) {
    every _, entry in pages.entries {
      if has_answers_for(known, entry.reads.first_items(answer.calls.size)) {
        entry.reads.get(answer.calls.size)?.input == input
      }
    }
  }

  // No input is asked for twice. The first of these is only there to prove the second.
  claim before answer(_, _) {
    every answer(_, earlier) returned _ {
      any tracemap.consult<Text, Text>(asked, _) returned _ { asked == earlier }
    }
  }

  claim before answer(_, input) {
    every answer(_, earlier) returned _ { earlier != input }
  }

  // It leaves no question out: when it stops, no entry that has matched so far reads on.
  claim if succeeds {
    every _, entry in pages.entries {
      if has_answers_for(known, entry.reads.first_items(answer.calls.size)) {
        entry.reads.size == answer.calls.size
      }
    }
  }

  // A question that fails is the last one, and is never taken for a miss.
  claim before answer(_, _) { answer never failed }
  claim fails == (answer failed _)

  pages.get(input => answer(known, input))
}

// Stores.

pub fn store(edit pages: Pages, reads: [Read<Text, Text>], page: Text) -> Bool {
  require pages.size < 1 << 56  // The count has to fit in a Size. Memory runs out long before.
  claim terminates
  claim never panics

  pages.insert(reads, page)
}

// A result that was accepted is what every context that agrees with its trace gets, so no older
// entry can hide it.
pub fn store_then_look_up(
  edit pages: Pages,
  reads: [Read<Text, Text>],
  page: Text,
  context: Context,
) -> Text? {
  claim if succeeds and agrees(context, reads) { result == page }

  // A trace that some context agrees with is never sent back to be rendered again.
  claim if fails InputChanged(_) { not agrees(context, reads) }

  pages.insert(reads, page)

  // The entry is there without its repeats, and the context agrees with what's left.
  prove any _, entry in pages.entries {
    entry.reads == without_repeats(reads) and entry.result == page
  }

  prove if agrees(context, reads) { agrees(context, without_repeats(reads)) }
  try look_up(pages, context)
}

// A store, whether or not it's refused, takes no result away from anyone and changes none. And the
// new result isn't served to a context that differs in anything that it read.
pub fn store_among_others(
  edit pages: Pages,
  reads: [Read<Text, Text>],
  page: Text,
  context: Context,
) {
  claim if look_up(old pages, context) is some(earlier) { look_up(pages, context) == earlier }
  claim if not agrees(context, reads) { look_up(pages, context) == look_up(old pages, context) }

  pages.insert(reads, page)
}

// Good work isn't turned away: two traces that hold still and part at an answer are both accepted,
// whatever they repeat, or go on to read or give.
pub fn store_both(a: Entry<Text, Text, Text>, b: Entry<Text, Text, Text>, at: Size) -> Pages {
  require at < a.reads.size and at < b.reads.size and a.reads[..at] == b.reads[..at]
  require a.reads[at].input == b.reads[at].input and a.reads[at].value != b.reads[at].value
  proved require holds_still(a.reads) and holds_still(b.reads)
  claim succeeds and result.size == 2

  proof keeps_its_place(a.reads, at)
  proof keeps_its_place(b.reads, at)

  var pages = Pages.new()
  pages.insert(a.reads, a.result)
  pages.insert(b.reads, b.result)
  pages
}

// A read that isn't a repeat stays where it was, whatever is read after it.
proof fn keeps_its_place(trace: [Read<Text, Text>], at: Int) {
  require 0 <= at < trace.size and not trace[..at].has(trace[at])
  claim (without_repeats(trace[..at]) + [trace[at]]).is_prefix_of(without_repeats(trace))
  decreases trace.size

  if at < trace.size - 1 { keeps_its_place(trace[..trace.size - 1], at) }
}

// Drops.

pub fn drop(edit pages: Pages, input: Text) -> Size {
  claim terminates
  claim never panics

  pages.drop_input(input)
}

// Once an input has been dropped, no answer depends on it until the next store.
pub fn drop_then_look_up(edit pages: Pages, input: Text, a: Context, b: Context) {
  claim if differ_only_in(a, b, input) { look_up(pages, a) == look_up(pages, b) }

  pages.drop_input(input)
}

// A drop costs nothing that didn't depend on the input.
pub fn store_then_drop(
  edit pages: Pages,
  reads: [Read<Text, Text>],
  page: Text,
  input: Text,
  context: Context,
) {
  require every seen in reads { seen.input != input }
  claim if succeeds and agrees(context, reads) { look_up(pages, context) == page }

  pages.insert(reads, page)
  prove any _, entry in pages.entries {
    entry.reads == without_repeats(reads) and entry.result == page
  }

  pages.drop_input(input)
  prove any _, entry in pages.entries {
    entry.reads == without_repeats(reads) and entry.result == page
  }
}
