# Reviews

## 2027-01-09, at d894232
No wrong answer, lost entry, panic or slow call was found. There's one small bug, about memory.

### Bugs
1. **A budget in bytes that follows README.md takes up to twice that memory, if URLs are long.**
   - Input: a `BudgetedMap<Text, Text, Text>` with a budget of `256 << 20`. Store 200,000 different
     URLs of 8,000 bytes, each as the one read `url`, with a page of 100 bytes and a cost of
     `page.size + 300 + url.size`.
   - Right answer: about 256 MB. README.md says that for a budget in bytes you "add a few hundred
     for each read, and the size of any long value, such as a URL that a visitor chose".
   - What it did: `total_cost()` was within the budget, but the built program's peak resident memory
     was 509 MB. With URLs of 2,000 bytes and pages of 2,048, it was 383 MB. The same costs as in
     the first run, from URLs of 20 bytes and pages of 8,080, took 259 MB. So a visitor can push a
     server that was sized by that advice well past its budget, though the memory doesn't go on
     growing.

### For the owner to decide
README.md and NOTES.md give each of these rules, so they aren't counted as bugs.
1. **A store can evict a pinned page,** though the ticket says that a pinned entry isn't evicted.
   This is the open question in NOTES.md.
   - It needn't be a large store. With a budget of 3 and no costs, store and pin `/outage`, `/b` and
     `/c`. Storing `/search` then evicts `/outage`, to make room for a page that isn't pinned.
   - With a budget of `32 << 20` and `/outage` pinned at cost 2,048, a store at cost
     `(32 << 20) - 2047` evicts it. So does lowering the budget below the pins for a moment.
   - The call succeeds, a caller may ignore what it hands back, and a `Removed` doesn't say that it
     was pinned. So the loss may not be seen until the page is needed. Should such a call be
     refused?
2. **A drop removes a pinned page, and its pin is forgotten.** Pin `/outage`, drop `url`, and store
   `/outage` again. `pinned_count()` is 0, so the next crawl can evict it. The same goes for a page
   that's stored again after 1. Is it enough that the caller has to pin it again?

### What was tried
All of it was from programs that added the package with `stet add`.
- Over six million random calls on a `BudgetedMap`, compared with a new model that keeps a time of
  use for each entry. That covered each refusal, every question asked, a failing `ask`, pins, drops,
  copies of the map and budgets up to 2^56. The types were Ints, odd Text, optionals, bytes,
  recursive variants, records and tuples, and also floats and `Frozen`s as results.
- An empty trace, a NaN, -0.0, a result that's none, and a store that just fits beside a pin.
- An `ask` that prints, waits, fails or uses another map, and eight tasks that shared one map.
- Time: two million stores past 0 to a million pins, tables at the sizes where they grow, keys that
  differ only in their high bits, a million drops, and a budget that's lowered a million times. None
  took over 1.3 s, and a pin or an unpin took as long as a lookup.
- README.md's three examples print what it says. They release, and so do callers with other types.

### What's called proved
Each of these three slips in a `BudgetedMap` passed `stet prove`, and failed the tests. README.md
called the first two cases proved, and was silent on the third.
- `get` panics when `ask` fails.
- `pin` and `unpin` panic when `ask` fails.
- `peek` returns a miss when `ask` fails.

The proofs did refuse a drop that doesn't hand an entry back, and a failed pin that uses an entry.

## 2027-01-09, a second review, at e442fe1
No answer that breaks a rule, lost entry, panic or slow call was found. There are two more bugs
about memory. The first review's bug and questions still stand. Memory here is the peak resident
size of a released program, and each map is of `<Text, Text, Text>`.

### Bugs
1. **A budget in bytes that follows README.md takes nearly twice that memory for ordinary pages, and
   over 50 times for pages that were cut short.** Unlike the first review's bug, it needs no long
   URL.
   - Input: a `BudgetedMap` with a budget of `32 << 20`. Store 20,000 pages, each under the one read
     `url=/search/N`, at a cost of `page.size + 300`. Make each page from `var page = ""`, by calls
     of `page.add("<li>a search result here</li>\n")`.
   - Right answer: about 32 MB. README.md has each page cost its size, plus a few hundred for each
     read, and says that memory goes by the most that the map has held.
   - What it did: `total_cost()` was within the budget each time, but the memory wasn't.

     | Each page | Memory |
     |-|-|
     | 70 calls of `add` (2,100 bytes) | 59 MB |
     | `json.encode` of a list (2,081 bytes) | 61 MB |
     | 3,000 calls of `add`, and then `page.truncate(2000)`, as for a preview | 1,833 MB |
     | Those same 2,000 bytes, copied into a new Text | 33 MB |

     With a budget of `256 << 20`, pages like the first took 476 MB, and equal pages that were made
     by `repeat` took 271 MB.
2. **One drop or lower budget can take 70 times the memory of the whole map, if its entries begin
   with the same reads.**
   - Input: a `BudgetedMap` with a budget of 100,000, and no costs. Store 100,000 small pages, each
     with the reads `template=T url=/N`, where T is the same 20,000 bytes of a template's source.
     Then call `pages.drop_input("template")`, and ignore what it returns.
   - Right answer: not much more than the 28 MB that the full map takes. README.md says that memory
     goes by the most that the map has held at once, and that you may ignore what's handed back. The
     same stores and drop in a `TraceMap` peak at 24 MB.
   - What it did: the drop took 1,954 MB. `set_budget(50_000)` took 995 MB, and `set_budget(0)` took
     1,954 MB. So lowering the budget to save memory could itself exhaust it.
   - No value has to be long. With a template of 5 bytes and then 40 shared reads such as
     `setting7=on`, the map takes 28 MB, and the drop 357 MB.

### For the owner to decide
1. **A page that's being rendered during a drop is stored afterward, and is then served stale.**
   Every rule in NOTES.md holds, so this isn't counted as a bug. But README.md says that a hit is
   what would be rendered now "if each input is dropped when the data behind it changes", and
   doesn't mention this case.
   - Two tasks share a `BudgetedMap`. The first misses on `product=7`, reads a price of 10, and
     waits. The second sets the price to 12, calls `drop_input("product")`, and starts to render.
   - The first stores "price 10", which is accepted. The second's "price 12" is refused as a
     `Conflict`, which README.md calls a bug in the renderer. The next lookup returns "price 10".
   - Should the map be able to refuse a render that began before a drop, or should README.md tell
     callers to record the data's version as a read?

### What was tried
All of it was from programs that added the package with `stet add`.
- Pages made of fragments that are cached in the same map, nested, with pins, drops and budgets from
  2 to 5,000. A million requests all matched an uncached renderer, with no refusal. They did so too
  when built for JavaScript and for WebAssembly.
- Four million peeks in a parallel loop, whose results were read after they had all been evicted.
- Ten more sets of types, in both kinds of map. They included a result with its own `equals` or
  its own claim, Html, a Map, a Set, a Deque, Boxes, arrays, Decimals and refined types. Each gave
  the same answers as Text, and released.
- Releasing callers whose `ask` recurses, is random, parses headers, may panic, edits a table or
  looks in another map, and one that says `must only panic explicitly`.
- Messages for variants, records and 10 MB of bytes. Each part was quoted and cut, on one line.
- The ways that README.md reads a hit, such as `?.value else "a miss"`. None copied a page of 10 MB.
- Memory for traces of 1 to 30 short reads. An allowance of 300 bytes for each read is about right.
