// This file is only here for its proofs. A generic function is proved for the types and closures
// that it's given, so these calls choose them.
//
// The claims about panics and ending are here, and not in a `must` line of the package, because
// that would have every user's build prove them again.

import ./tracemap { Read, TraceMap }

pub type Pages = TraceMap<Text, Text, Text>

// Gives every input a value, which is empty unless it's listed.
pub type Context = Map<Text, Text>

pub fn store(edit pages: Pages, reads: [Read<Text, Text>], page: Text) -> Bool {
  require pages.size < 1 << 56  // The count has to fit in a Size. Memory runs out long before.
  claim terminates
  claim never panics

  pages.insert(reads, page)
}

pub fn drop(edit pages: Pages, input: Text) -> Size {
  claim terminates
  claim never panics

  pages.drop_input(input)
}

pub fn look_up(pages: Pages, context: Context) -> Str? {
  claim terminates
  claim never panics

  pages.get(input => context.get(input) else "")
}
