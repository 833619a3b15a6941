// What the tests of both kinds of map share.

import tracemap { Read }

// Turns "language=en region=US" into a trace.
pub fn reads(line: Str) -> List<Read<Text, Text>> {
  line.words().map(word => {
    (input, value) = word.cut('=')
    Read<Text, Text> { input, value: value else panic("a read is written input=value") }
  })
}

// Answers a question from a context such as "language=en region=US", and adds it to what's been
// said. It fails if the context doesn't have the input.
pub fn answer(context: Str, input: Str, edit said: Text) -> Text {
  said.add("{input}? ")
  reads(context).first_where(seen => seen.input == input)?.value else fail Unavailable { input }
}

pub data Unavailable { input: Text }
