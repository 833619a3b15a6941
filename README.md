# tracemap
A map that files each result under just the inputs that were read to produce it, so one entry
answers for every context that agrees on those. A page may depend on the language and, for some
languages, on the region, while dozens of other settings make no difference.

You store each result with its *trace*: the inputs that it read, in order, and the values that it
saw. The traces form a tree of questions, and a lookup asks you for one input at a time. Only the
first read of each input counts, so you can record every read, and a lookup still asks just once.

Add it to a Stet program with `stet add PATH/TO/THIS/FOLDER me/tracemap`.

```stet
import me/tracemap { Conflict, InputChanged, Read, TraceMap }

fn main() {
  // The types are an input's name, an input's value, and a result.
  var pages = TraceMap<Text, Text, Text>.new()
  pages.insert([Read { input: "language", value: "fr" }], "Bonjour")
  pages.insert(
    [Read { input: "language", value: "en" }, Read { input: "region", value: "US" }],
    "Howdy",
  )

  // This asks only for the language, and prints Bonjour.
  settings = Map<Text, Text>.of_pairs([("language", "fr"), ("region", "CA"), ("theme", "dark")])
  Console.print(pages.get(input => settings[input]) else "a miss")

  // This prints: render it again: the trace read language as fr, and later as de
  store(
    edit pages,
    [Read { input: "language", value: "fr" }, Read { input: "language", value: "de" }],
    "Bonhallo",
  )

  // This prints: the renderer has a bug: after 1 identical answer, the new entry gives Salut where
  // a stored one gives Bonjour: ["language" = fr] => Bonjour
  store(edit pages, [Read { input: "language", value: "fr" }], "Salut")

  // Only Howdy read the region, so this prints 1.
  Console.print("{pages.drop_input("region")}")
}

// There are two kinds of refusal, and neither changes the map.
fn store(edit pages: TraceMap<Text, Text, Text>, trace: [Read<Text, Text>], page: Text) {
  _ = pages.insert(trace, page) catch refusal {
    match refusal {
      InputChanged(change) => Console.print("render it again: {change}")
      Conflict(conflict) => Console.print("the renderer has a bug: {conflict}")
    }
  }
}
```

demo/main.stet is a page cache that records each trace as it renders, which is a good way to be sure
that no read is left out.

| Call | What it does |
|-|-|
| `get(ask)` | Calls `ask` for one input at a time, and returns the result, or none for a miss. `ask` may use ports, and if it fails, so does `get`. |
| `insert(reads, result)` | Stores an entry, less any repeated reads. Returns false if it was already there. Fails with an `InputChanged` if the trace saw two values for one input, or else with a `Conflict` if a stored entry does something else after identical answers. |
| `drop_input(input)` | Removes every entry that read the input, whatever value it saw, and returns how many there were. |
| `size` | The number of entries. |

An `InputChanged` means that a setting changed during the render, so render it again. It has the
`input`, the value that was seen `first`, and the `later` one, from the earliest read that differed.
To handle just this and pass a conflict on, write `catch InputChanged(change) { … }`.

A `Conflict` means that the renderer has a bug. It has the `refused` entry and the `stored` one,
each with its `reads` and `result`, and says on how many reads they `agreed`. Repeats are left out
of those reads and that count.

Each prints as above if the types that it holds can be printed. A message quotes any text that isn't
a plain word, and cuts each at 1,000 bytes, so use the fields to compare long pages.

Inputs and values can be any type that can be a Map's key. Results have to support `==` and
copying. Stet can't print an optional or a list of bytes, so a refusal that holds those is logged as
just "Conflict" or "InputChanged". To keep the message, wrap them in a variant, such as
`type Value = unset | set(Text)` for an input that may not be set.

`get` takes one hash lookup or so for each question, and `insert` a few for each read that it's
given. A conflict also copies the stored entry. On average, `drop_input` takes time in proportion to
the traces that it removes, however large the map is. A map's memory goes by the most that it has
held at once, and not by how much it has dropped. Repeats take no room.

## What's proved
- A lookup returns a result only if every input in its trace matches, and never misses an entry
  that matches.
- A lookup asks along one path, in order, and never for the same input twice. It calls `ask` just
  when some entry has matched every answer so far and reads on, and asks for the input that all such
  entries read next. This counts every call that `ask` gets.
- A lookup fails just when `ask` does, and asks nothing after that.
- A trace is refused as an `InputChanged` just when it saw two values for one input, and the refusal
  is about the earliest read that differed. Any other trace is refused just when, with its repeats
  left out, it conflicts with a stored entry, and the refusal holds such an entry. Either way, the
  map doesn't change.
- An accepted trace is stored as the first read of each input, in order. Every context that agrees
  with all of the reads that you gave finds your result, and any other gets what it got before. A
  lookup that found a result still finds it.
- A drop removes every entry that read the input and no other. After it, no lookup's result depends
  on that input.
- In a map of fewer than 2^56 entries, no lookup, insert or drop panics or runs forever, unless your
  `ask` does.

The proofs stop at the types and the `ask` that they're checked for. That's a map of Text, and an
`ask` that changes nothing and, for a given input, always gives the same answer or always fails.
They say nothing of time or memory, or of whether your trace has all the reads that you really made.
Your release build proves some of the tree's rules again for your own types, which takes a few
seconds.

## What's only tested
- An `ask` that changes something, or answers differently when it's asked again. Its questions and
  results are compared with a plain list's, where a question has up to five answers.
- Maps of other types, a result that's a NaN, and the messages of refusals.
- That a renderer which depends only on what it reads is never refused, and that a hit is what it
  would render now, if each input is dropped when the data behind it changes.
- That a map which is filled and thinned again and again stays within a limit on memory, and so does
  one whose traces are mostly repeats.
- Size: a million entries, a question with a million answers, and traces of a million reads, with
  and without repeats or a change. Their limit on time is loose, so it catches quadratic work, but
  not a slowdown of a few times.

## What's checked at run time
Guards on indexes and counts, and a few checks of the tree's links, stay in the built code. Only a
bug could make one panic, and for a map of Text it's proved that none does.
