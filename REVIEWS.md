# Reviews

## 2027-01-09, at d894232
No wrong answer, lost entry, panic or slow call was found. There's one small bug, about memory.

### Bugs
1. **A budget in bytes that follows README.md takes up to twice that memory, if URLs are long.**
   - Input: a `BudgetedMap<Text, Text, Text>` with a budget of `256 << 20`. Store 200,000 different
     URLs of 8,000 bytes, each as the one read `url`, with a page of 100 bytes and a cost of
     `page.size + 300 + url.size`.
   - Right answer: about 256 MB. README.md says that for a budget in bytes you "add a few hundred
     for each read, and the size of any long value, such as a URL that a visitor chose".
   - What it did: `total_cost()` was within the budget, but the built program's peak resident memory
     was 509 MB. With URLs of 2,000 bytes and pages of 2,048, it was 383 MB. The same costs as in
     the first run, from URLs of 20 bytes and pages of 8,080, took 259 MB. So a visitor can push a
     server that was sized by that advice well past its budget, though the memory doesn't go on
     growing.

### For the owner to decide
README.md and NOTES.md give each of these rules, so they aren't counted as bugs.
1. **A store can evict a pinned page,** though the ticket says that a pinned entry isn't evicted.
   This is the open question in NOTES.md.
   - It needn't be a large store. With a budget of 3 and no costs, store and pin `/outage`, `/b` and
     `/c`. Storing `/search` then evicts `/outage`, to make room for a page that isn't pinned.
   - With a budget of `32 << 20` and `/outage` pinned at cost 2,048, a store at cost
     `(32 << 20) - 2047` evicts it. So does lowering the budget below the pins for a moment.
   - The call succeeds, a caller may ignore what it hands back, and a `Removed` doesn't say that it
     was pinned. So the loss may not be seen until the page is needed. Should such a call be
     refused?
2. **A drop removes a pinned page, and its pin is forgotten.** Pin `/outage`, drop `url`, and store
   `/outage` again. `pinned_count()` is 0, so the next crawl can evict it. The same goes for a page
   that's stored again after 1. Is it enough that the caller has to pin it again?

### What was tried
All of it was from programs that added the package with `stet add`.
- Over six million random calls on a `BudgetedMap`, compared with a new model that keeps a time of
  use for each entry. That covered each refusal, every question asked, a failing `ask`, pins, drops,
  copies of the map and budgets up to 2^56. The types were Ints, odd Text, optionals, bytes,
  recursive variants, records and tuples, and also floats and `Frozen`s as results.
- An empty trace, a NaN, -0.0, a result that's none, and a store that just fits beside a pin.
- An `ask` that prints, waits, fails or uses another map, and eight tasks that shared one map.
- Time: two million stores past 0 to a million pins, tables at the sizes where they grow, keys that
  differ only in their high bits, a million drops, and a budget that's lowered a million times. None
  took over 1.3 s, and a pin or an unpin took as long as a lookup.
- README.md's three examples print what it says. They release, and so do callers with other types.

### What's called proved
Each of these three slips in a `BudgetedMap` passed `stet prove`, and failed the tests. README.md
called the first two cases proved, and was silent on the third.
- `get` panics when `ask` fails.
- `pin` and `unpin` panic when `ask` fails.
- `peek` returns a miss when `ask` fails.

The proofs did refuse a drop that doesn't hand an entry back, and a failed pin that uses an entry.
