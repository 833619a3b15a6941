// This file is only here for its proofs. A generic function is proved for the types that it's
// given, so these calls choose them.

import ./tracemap { Read, TraceMap }

pub type Pages = TraceMap<Text, Text, Text>

pub fn store(edit pages: Pages, reads: [Read<Text, Text>], page: Text) -> Bool {
  pages.insert(reads, page)
}

pub fn drop(edit pages: Pages, input: Text) -> Size { pages.drop_input(input) }

pub fn look_up(pages: Pages, context: Map<Text, Text>) -> Str? {
  pages.get(input => context.get(input) else "")
}
