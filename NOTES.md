# Notes

## Open questions
None.

## Rules that must always hold
1. I get a result only if every input in its trace has the value that it had when I stored it.
2. If my trace is accepted, every context that agrees with all of the reads that I gave finds my
   result until it's dropped or evicted, whatever its other inputs are, and no other context finds
   that entry.
3. A lookup asks me only for the inputs along one path, in their order, and stops at the first
   answer that no stored trace has. It never asks me for the same input twice.
4. My trace is refused just when it saw two values for one input, or its shortened form conflicts
   with a stored entry: after identical answers, it reads a different input or gives a different
   result. A map with a budget also refuses a new entry that costs more than the whole budget. I'm
   shown that input, that entry, or the cost and the budget, and the map doesn't change.
5. Storing an entry never changes another, and loses one only by evicting it. It never evicts the
   entry that it stores.
6. Dropping an input removes every entry that read it and no other. What's been dropped or evicted
   never causes a question or a refusal.
7. In a map with a budget, the total is the sum of the entries' costs, and is never over the budget
   when a call returns.
8. An entry leaves such a map only by a drop or an eviction, and is then handed back just once.
   Eviction passes over pinned entries, and takes the others least recently used first.
9. A pinned entry is evicted only if the pinned entries, with any that's being stored, cost more
   than the budget. They then go after all the others, least recently used first.
10. Pinning or unpinning evicts nothing, and changes no entry's trace, result or cost.
11. A map's memory goes by the most that it has held at once, even during a call that removes many
    entries. Such a call takes at most three times what the full map does, whether I ignore what's
    handed back or read each trace in turn.
12. A stored result takes the room of what it holds, however I built it, apart from the kinds of
    result that README.md names.

## Other rules
- A trace is *shortened* by leaving out each read of an input that it has already read with the same
  value, however far back. First reads keep their order. Lookups, "already there", conflicts, and a
  conflict's reads and count all go by the shortened trace, and repeats take no room in the map.
- A trace that saw two values for one input is refused, even in an empty map, or if the input went
  back to its first value. The refusal is about the earliest read that differs, and holds the input,
  its first value and the one that differed. It comes before a conflict, and a caller can tell the
  two apart without reading a message.
- A trace that stops where a stored one reads on, or reads on where it stops, is a conflict, even
  with an equal result.
- A refusal always holds what it's about, but needs a message only if the types can be printed.
- Results are compared with `==`, so one that holds a NaN conflicts with itself if it's stored again.
  0.0 and -0.0 are the same result, as are two Maps in different orders, and the first is kept.
- A result with an empty trace answers every lookup and conflicts with every other entry. It read no
  input, so no drop removes it, but it's evicted like any other.
- If several stored entries conflict with a trace, the refusal shows one, and which is unspecified.
- Whether a map has a budget is settled when it's made. One that has none keeps no costs, so it
  can't be given one later.
- A budget or a cost is a whole number from 0 to 2^56. A cost that's left out, or is 0, counts as 1,
  and is 1 in a refusal and in what's handed back. So a budget of 0 holds nothing.
- An entry is *used* when it's stored, when it's stored again, when a lookup returns it, and when
  pinning or unpinning finds it, whether or not it was pinned. A peek, a miss, a failed lookup, a
  refusal and being shown in a conflict use nothing.
- A store or a lower budget evicts entries until the total fits, and no further. A total that equals
  the budget fits.
- Pinning and unpinning ask for inputs just as a lookup does, and say whether they found an entry.
  If they miss, or I fail to answer, nothing changes.
- A new entry isn't pinned, even if one with its trace was before, so after a drop I have to pin a
  pinned entry's successor myself. Pins don't add up, so one unpin undoes any number of them. An
  entry stays pinned when it's looked up or stored again.
- A pinned entry is found, conflicts and is dropped like any other, and counts in the size and the
  total.
- A trace is judged before anything is evicted, in this order: two values for one input, a conflict,
  already there, and a cost over the whole budget. One that's already there keeps its first cost,
  and evicts nothing.
- What's evicted is handed back in the order it went, and what's dropped in any order, each with its
  shortened trace, its result and its cost.
- On average, a use or an eviction takes time in proportion to that entry's trace, however many
  entries are pinned.
