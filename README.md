# tracemap
This package is a cache for results that depend on just a few of many inputs. A page may depend on
the language and, for some languages, on the region, while dozens of other settings make no
difference. The map files each result under just the inputs that were read to produce it, so one
entry answers for every context that agrees on those.

Add it to a Stet program with `stet add PATH/TO/THIS/FOLDER me/tracemap`.

## Caching a page
Look the page up. On a miss, render it while you record what's read, and then store it.

```stet
import me/tracemap { Read, TraceMap }

// The types are an input's name, an input's value, and a result.
type Pages = TraceMap<Text, Text, Text>
type Settings = Map<Text, Text>

// The renderer sees the settings only through this, so no read is left out.
type Recorder { settings: Settings, reads: List<Read<Text, Text>> = [] }

fn Recorder.get(edit self, input: Str) -> Text {
  value = @settings[input]
  @reads.push(Read { input, value })
  value
}

fn render(edit recorder: Recorder) -> Text {
  if recorder.get("language") == "fr" { return "Bonjour" }
  if recorder.get("region") == "US" { "Howdy" } else { "Hello" }
}

fn serve(edit pages: Pages, settings: Settings) -> Text {
  if pages.get(input => settings[input]) is some(page) { return "{page} (cached)" }

  var recorder = Recorder { settings }
  page = render(edit recorder)
  _ = pages.insert(recorder.reads, page) catch refusal { Log.line("not kept: {refusal}") }
  "{page} (rendered)"
}

fn visitor(language: Str, region: Str) -> Settings {
  Settings.of_pairs([("language", language), ("region", region)])
}

fn main() {
  var pages = Pages.new()
  Console.print(serve(edit pages, visitor("fr", "FR")))  // Bonjour (rendered)
  Console.print(serve(edit pages, visitor("fr", "CA")))  // Bonjour (cached)
  Console.print(serve(edit pages, visitor("en", "US")))  // Howdy (rendered)
  Console.print(serve(edit pages, visitor("en", "GB")))  // Hello (rendered)
  Console.print(serve(edit pages, visitor("en", "US")))  // Howdy (cached)
}
```

The reads that you store with a result are its *trace*: the inputs that it read, in order, and the
values that it saw. The traces form a tree of questions, and a lookup asks you for one input at a
time. Only the first read of each input counts, so you can record every read, and a lookup still
asks just once. For a longer example, read demo/main.stet, or run `stet run demo/main.stet`.

## Choosing a map
There are two kinds, and a map can't be changed from one to the other.
- Use a **`TraceMap`** if you know that all of your entries will fit in memory. It only grows, until
  you drop an input.
- Use a **`BudgetedMap`** if they may not, as when a visitor can make up a URL. It gives each entry
  a cost, and [evicts entries](#keeping-within-a-budget) to keep the total within its budget. Choose
  it too if you need to know which entries have gone.

In either, inputs and values can be any type that can be a Map's key, and results have to support
`==` and copying. If your data can change during a render, read
[Keeping pages fresh](#keeping-pages-fresh).

## The calls of a TraceMap
| Call | What it does |
|-|-|
| `get(ask)` | Calls `ask` for one input at a time, and returns the result, or none for a miss. `ask` may use ports, and if it fails, so does `get`. |
| `insert(reads, result)` | Stores an entry, less any repeated reads. Returns false if it was already there, and fails if it's [refused](#refusals). |
| `drop_input(input)` | Removes every entry that read the input, whatever value it saw, and returns how many there were. |
| `size` | Gives the number of entries. |

## Refusals
A store fails with the first of these that applies. A refusal changes nothing in the map.

1. An **`InputChanged`** means that the trace saw two values for one input. A setting changed during
   the render, so render it again. It has the `input`, the value that was seen `first`, and the
   `later` one, from the earliest read that differed.
2. A **`Conflict`** means that a stored entry does something else after identical answers, so a
   result depended on something that isn't in its trace. Either the renderer has a bug, or
   [data changed between two renders](#keeping-pages-fresh), and then the stored entry may be the
   stale one, even if you dropped its input. A conflict has the `refused` entry and the `stored`
   one, each with its `reads` and `result`, and says on how many reads they `agreed`. Repeats are
   left out of those reads and that count.
3. An **`OverBudget`** means that a new entry's `cost` is more than the whole `budget`. Only a
   `BudgetedMap` fails with this.

Import those names, and match on the refusal to tell them apart. To handle just one kind and pass
the others on, write `catch InputChanged(change) { … }`.

```stet fragment
_ = pages.insert(reads, page) catch refusal {
  match refusal {
    // For example: the trace read language as fr, and later as de
    InputChanged(change) => Log.line("render it again: {change}")

    // For example: after 1 identical answer, the new entry gives Salut where a stored one gives
    // Bonjour: ["language" = fr] => Bonjour
    Conflict(conflict) => Log.line("a read is missing from a trace: {conflict}")
  }
}
```

A message quotes any text that isn't a plain word, and cuts each at 1,000 bytes, so use the fields
to compare long pages. A refusal that holds a type that Stet can't print, such as an optional or a
list of bytes, is logged as just "Conflict" or "InputChanged". To keep the message, wrap that type
in a variant, such as `type Value = unset | set(Text)` for an input that may not be set.

## Keeping pages fresh
**A drop alone doesn't keep pages fresh if data can change during a render.** It removes what's
stored, and neither kind of map can know when a render began. Say that one request reads a price of
10, and waits. Another sets the price to 12, drops the product, and renders. The first then stores
"price 10", which is served from then on, and the second's "price 12" is refused as a `Conflict`.

So give the data a version. **Read the version before the data, and record that as a read.** A late
page is then filed under the old version, which no new lookup asks for.

```stet
import me/tracemap { Read, TraceMap }

data Product { id: Int, version: Int, price: Int }

fn render(product: Product) -> (List<Read<Text, Int>>, Text) {
  var reads: List<Read<Text, Int>> = [Read { input: "product", value: product.id }]
  reads.push(Read { input: "version", value: product.version })  // This comes before the price.
  (reads, "price {product.price}")
}

fn look_up(pages: TraceMap<Text, Int, Text>, product: Product) -> Text {
  pages.get(input => if input == "version" { product.version } else { product.id }) else "a miss"
}

fn main() {
  var pages = TraceMap<Text, Int, Text>.new(), product = Product { id: 7, version: 1, price: 10 }
  (late_reads, late_page) = render(product)

  // The price changes before that page is stored.
  product = Product { id: 7, version: 2, price: 12 }
  pages.drop_input("product")
  pages.insert(late_reads, late_page)
  Console.print(look_up(pages, product))  // a miss

  (reads, page) = render(product)
  pages.insert(reads, page)
  Console.print(look_up(pages, product))  // price 12
}
```

Change the version together with the data, and never use one again. The drop now only frees room.

A render that reads the old version and then the new data can still conflict with another of the old
version. That does no harm, since neither is served. To have it refused as an `InputChanged`
instead, record the version again after you read the data.

## Keeping within a budget
A `BudgetedMap` finds, refuses and drops entries by the same rules as a `TraceMap`. When it needs
room, it evicts the entries that were used least recently, until the total fits. An entry is *used*
when it's stored, even if it was already there, and when `get`, `pin` or `unpin` finds it.

```stet
import me/tracemap { BudgetedMap, Read }

type Pages = BudgetedMap<Text, Text, Text>

fn main() {
  // Each page costs its size in bytes, so there's room for two.
  var pages = Pages.new(budget: 30)
  serve(edit pages, "/home")  // rendered <p>/home</p>
  serve(edit pages, "/shop")  // rendered <p>/shop</p>
  serve(edit pages, "/home")  // cached <p>/home</p>
  serve(edit pages, "/help")  // rendered <p>/help</p>, and then: evicted <p>/shop</p>

  // This prints: 2 pages cost 24 of 30
  Console.print("{pages.size()} pages cost {pages.total_cost()} of {pages.budget}")

  // This prints: evicted <p>/home</p>
  for gone in pages.set_budget(20) { Console.print("evicted {gone.result}") }
}

fn serve(edit pages: Pages, url: Text) {
  if pages.get(_ => url) is some(page) {
    Console.print("cached {page}")
    return
  }

  page = "<p>{url}</p>"
  Console.print("rendered {page}")
  stored = pages.insert([Read { input: "url", value: url }], page, cost: page.size) catch refusal {
    Console.print("not kept: {refusal}")
    return
  }

  // If a result names a file, this is where to delete it.
  for gone in stored.evicted { Console.print("evicted {gone.result}") }
}
```

| Call | What it does |
|-|-|
| `get(ask)` | Looks up a result as a `TraceMap` does. It uses the entry that it returns, so it edits the map. |
| `peek(ask)` | Asks and answers as `get` does, but uses nothing, and works on a map that you may only read. |
| `insert(reads, result, cost)` | Stores an entry, unless it's [refused](#refusals), which is decided before anything is evicted. Returns `is_new`, and the entries that were `evicted` to make room, in the order they went. One that was already there keeps its first cost, and evicts nothing. |
| `set_budget(budget)` | Changes the budget, and returns the entries that were evicted to fit it, in the order they went. To be handed all that's left, set it to 0. |
| `drop_input(input)` | Removes every entry that read the input, and returns them in any order. |
| `budget`, `total_cost()`, `size()` | Give the budget, the sum of the entries' costs, and their number. |

Budgets and costs go from 0 to 2^56, and a cost that's left out, or is 0, counts as 1. A total that
equals the budget fits. Only the costs that you give are counted, so to limit memory, see
[A budget in bytes](#a-budget-in-bytes).

### What's handed back
A result that's found or handed back is a `Frozen`, so it isn't copied, however large it is, and you
can still read it after it's evicted. It prints and can be passed as the result itself. To compare
it or give it a default, write `.value`, as in `pages.get(ask)?.value else "a miss"`.

Each entry that's evicted or dropped is handed back as a `Removed`, with its `reads`, `result` and
`cost`. You may ignore it, or keep it whatever then happens to the map. It holds on to just its own
reads and result.

Entries that go in one call share the reads that they begin with, as they did in the map. So `reads`
is a `SharedReads`, whose older name `Trace` still works. It has a `size`, and prints and compares
with another as a list does. To read it, call `list()`. That makes a copy, so read them in turn, and
don't keep the lists of a large drop.

```stet fragment
for gone in pages.drop_input("template") {
  for seen in gone.reads.list() { Console.print("{seen.input} was {seen.value}") }
}
```

### Pinning an entry
A page that's seldom asked for is the first to be evicted. If it has to be there, *pin* it, and
eviction passes over it.

```stet
import me/tracemap { BudgetedMap, Read }

fn main() {
  var pages = BudgetedMap<Text, Text, Text>.new(budget: 100)
  pages.insert([Read { input: "url", value: "/outage" }], "Back soon")
  pages.pin(_ => "/outage")

  // A crawl pushes out everything else.
  for n in 0..1000 { pages.insert([Read { input: "url", value: "/search/{n}" }], "No results") }

  // This prints: Back soon, and 1 of 100 is pinned
  page = pages.get(_ => "/outage")?.value else "a miss"
  Console.print("{page}, and {pages.pinned_count()} of {pages.size()} is pinned")

  // Now it can be evicted like any other.
  pages.unpin(_ => "/outage")
}
```

| Call | What it does |
|-|-|
| `pin(ask)` | Asks as `get` does, and pins the entry that it finds. Returns whether it found one. A miss, or an `ask` that fails, changes nothing. |
| `unpin(ask)` | Does the same, but leaves the entry unpinned, whether or not it was pinned. Pins don't add up, so one unpin undoes any number of them. |
| `pinned_count()` | Gives the number of entries that are pinned. |

A new entry isn't pinned. A pinned one stays so when it's looked up or stored again. It's found,
conflicts and is dropped like any other, and counts in the size and the total. Its pin goes with it,
so after a drop, pin its successor yourself.

**The budget outranks a pin.** If you lower the budget below what the pinned entries cost, or store
an entry that fits the budget but not beside them, then pinned entries are evicted too, until the
total fits. They go after all the others, least recently used first, and are handed back as usual.
So keep the budget at least as large as your pinned entries and your costliest other entry together.

## Time and memory
These times are averages, and hold however large the map is.
- A lookup takes one hash lookup or so for each question. Pinning or unpinning takes as long.
- A store takes a few hash lookups for each read that it's given, and copies its result, which takes
  time in proportion to it. Storing an entry again also compares the two results, and a conflict
  also copies the stored entry.
- A use, an eviction or a drop takes time in proportion to the traces of the entries that it uses or
  removes, however many entries are pinned.

A map's memory goes by the most that it has held at once, and not by how much has passed through it.
Repeated reads take no room. A call that hands back many entries takes at most three times the
memory of the full map, however many it removes.

### Spare room
The copy of a result that a map keeps has none of the spare room that's left by building a page a
line at a time, or by cutting it short. These can still take more than their size, wherever they are
in a result:
- A `Frozen` is shared as it is, spare room and all, and so is one in an input or a value. Freeze a
  copy, as in `Frozen.of(copy page)`.
- A `Deque` keeps its empty slots when it's copied, as does any type that keeps its own in a list.
  Call its `shrink_to_fit()` before you store it, or store a List of its items.

### A budget in bytes
Give each entry the size of its result, plus 300 for each read, plus **twice** the size of each
input's name and value, since the map keeps each of those twice. You can leave out the size of a
short one that no visitor can lengthen. Add 200 more for each input whose name is made from data,
such as `price of 7`.

```stet fragment
cost = page.size + reads.sum(seen => 300 + 2 * (seen.input.size + seen.value.size))
```

A full map then takes about its budget, or less if its entries share their first reads. Leave room
beyond that for three things:
- A call that hands back many entries [takes more memory](#time-and-memory) than the map did.
- A program that has tasks, as a server does, rounds up each block of memory, which can add a third.
- The room for the most entries that the map has held isn't given back. So one that was full of tiny
  pages and then of large ones takes a little over twice its budget.

## What's proved
These are proved of a `TraceMap`:
- A lookup returns a result only if every input in its trace matches, and never misses an entry
  that matches.
- A lookup asks along one path, in order, and never for the same input twice. It calls `ask` just
  when some entry has matched every answer so far and reads on, and asks for the input that all such
  entries read next. This counts every call that `ask` gets.
- A lookup fails just when `ask` does, and asks nothing after that.
- A trace is refused as an `InputChanged` just when it saw two values for one input, and the refusal
  is about the earliest read that differed. Any other trace is refused just when, with its repeats
  left out, it conflicts with a stored entry, and the refusal holds such an entry. Either way, the
  map doesn't change.
- An accepted trace is stored as the first read of each input, in order. Every context that agrees
  with all of the reads that you gave finds your result, and any other gets what it got before. A
  lookup that found a result still finds it.
- A drop removes every entry that read the input and no other. After it, no lookup's result depends
  on that input, until you store an entry that read it. That may be from a render that began before
  the drop, so this doesn't prove that [a page is fresh](#keeping-pages-fresh).
- In a map of fewer than 2^56 entries, no lookup, insert or drop panics or runs forever, unless your
  `ask` does.

These are proved of a `BudgetedMap`:
- A lookup or a peek returns a result only if its whole trace matches, and never misses an entry
  that matches. Pinning or unpinning finds an entry just when a lookup would.
- A trace is refused as an `InputChanged` or a `Conflict` just as in a `TraceMap`, before anything
  is evicted. Any other trace is refused just when it's new and costs more than the budget, and the
  refusal holds the cost and the budget.
- After a store that isn't refused, every context that agrees with its reads finds your result. Any
  result that a context found before is still found, or was handed back.
- The total is the sum of the entries' costs, each of which is at least 1, and is never over the
  budget when a call returns.
- A store or a change of budget evicts the unpinned entries before any pinned one, each kind least
  recently used first, and stops as soon as the total fits. It hands back just those, in that order,
  each with its trace, result and cost, and leaves the others as they were.
- A store evicts no pinned entry if the new entry and all the pinned ones fit the budget together. A
  change of budget evicts none if the pinned ones fit the new budget.
- A store or a hit makes its entry the most recently used. A hit changes nothing else, and neither
  does storing an entry that's already there.
- Pinning or unpinning leaves its entry pinned or unpinned, and the most recently used. It changes
  nothing else: it evicts nothing, and no entry's trace, result or cost changes.
- A new entry isn't pinned, and only `pin` and `unpin` change whether an entry is. `pinned_count` is
  the number that are pinned.
- A drop removes every entry that read the input, even a pinned one, and no other. It hands back
  each of them once. The others keep their costs and their order.
- A miss, a refusal or a call that fails changes nothing. A lookup, a peek, a pin or an unpin fails
  just when `ask` does, asks nothing after that, and never takes that failure for a miss.
- In a map of fewer than 2^56 entries, none of these calls panics or runs forever, whether `ask`
  answers or fails.
- Calling `list()` on reads that were handed back gives the trace that was stored, and doesn't panic
  or run forever.

The proofs cover maps whose inputs, values and results are Text, and an `ask` that just looks its
answer up: it changes nothing, uses no ports, and for a given input always gives the same answer or
always fails. They say nothing of time or memory, or of whether your trace has all the reads that
you really made. Your release build proves some of the package's rules again for your own types,
which takes a few seconds for each kind of map.

## What's only tested
- An `ask` that changes something, or answers differently when it's asked again, is tested by
  comparing its questions and results with a plain list's, where a question has up to five answers.
- The questions that a `BudgetedMap` asks, for a lookup, a peek, a pin or an unpin, are compared
  with a plain list's too. It asks them by the same code as a `TraceMap`.
- There are tests of maps of other types, a result that's a NaN, the messages of refusals, and
  printing or comparing a `SharedReads`.
- A renderer that depends only on what it reads is never refused, and a hit is what it would render
  now, if each input is dropped when the data behind it changes, and no render is under way at the
  time.
- Where renders and changes do overlap, a hit is fresh and a new render is accepted, if each render
  records the data's version [before it reads the data](#keeping-pages-fresh).
- A map that's filled and thinned again and again stays within a limit on memory, and so does one
  whose traces are mostly repeats. So does a map with a budget, whatever passes through it.
- Peak memory is measured for calls that remove many entries, for results that had spare room, and
  for a full map of like entries at the advised costs, which is within a quarter of its budget. The
  program that's measured has no tasks.
- The largest tests have a million entries, a question with a million answers, and traces of a
  million reads, with and without repeats or a change. With a budget, they also pass two million
  URLs through room for 100,000, do the same past 100,000 pinned entries, make half a million pins,
  and get a million hits on a page of 10 MB. Their limits on time are loose, so they catch quadratic
  work, but not a slowdown of a few times.

## What's checked at run time
Guards on indexes and counts, and a few checks of the map's links, stay in the built code. Only a
bug could make one panic, and for the maps that the proofs cover, it's proved that none does.
