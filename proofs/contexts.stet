// The two kinds of `ask` that both maps' claims are proved for.

import ../tracemap { Read }

// An `ask` that never fails looks in a Context, where an input that isn't listed is empty.
pub type Context = Map<Text, Text>

pub fn value_in(context: Context, input: Str) -> Text { context.get(input) else "" }

// Whether a context has every value that a trace saw.
pub spec fn agrees(context: Context, reads: [Read<Text, Text>]) -> Bool {
  every seen in reads { (context.get(seen.input) else "") == seen.value }
}

pub spec fn differ_only_in(a: Context, b: Context, input: Text) -> Bool {
  every other: Text { other == input or a.get(other) == b.get(other) }
}

// An `ask` that can fail looks in Answers, and fails for an input that isn't listed.
pub type Answers = Map<Text, Text>
pub data UnknownInput { input: Text }

pub fn answer(known: Answers, input: Str) -> Text {
  known.get(input) else fail UnknownInput { input }
}

// Whether asking for each of a trace's inputs succeeds, and gives the value that it saw.
pub spec fn has_answers_for(known: Answers, reads: [Read<Text, Text>]) -> Bool {
  every seen in reads { known.get(seen.input) == seen.value }
}
