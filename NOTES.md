# Notes

## Open questions
None.

## Rules that must always hold
1. If my trace is accepted, every context that agrees with all of its reads finds my result until
   it's dropped or evicted, whatever its other inputs are. No other context finds that entry.
2. A lookup asks me only for the inputs along one path, in their order, and stops at the first
   answer that no stored trace has. It never asks me for the same input twice.
3. My trace is refused just when it saw two values for one input, or, with its repeats left out, it
   conflicts with a stored entry: after identical answers, it reads a different input or gives a
   different result. A map with a budget also refuses a new entry that costs more than the whole
   budget. I'm shown that input, that entry, or the cost and the budget, and the map doesn't change.
4. No call changes a stored entry's trace, result or cost. An entry leaves only by a drop or an
   eviction, and a map with a budget then hands it back just once.
5. Dropping an input removes every entry that read it and no other. What's been dropped or evicted
   never causes a question or a refusal.
6. In a map with a budget, the total is the sum of the entries' costs, and is never over the budget
   when a call returns.
7. Only a store or a lower budget evicts, and it stops as soon as the total fits. It takes the
   unpinned entries and then the pinned, each least recently used first, and never the entry that's
   being stored. So a pinned entry goes only if the pinned entries, with any that's being stored,
   cost more than the budget.
8. A map's memory goes by the most that it has held at once. A call that removes many entries takes
   at most three times what the full map does, whether I ignore what's handed back or read each
   trace in turn.
9. A stored result takes the room of what it holds, however I built it, apart from the kinds of
   result that README.md names.

## Other rules
- A trace that saw two values for one input is refused even in an empty map, or if the input went
  back to its first value.
- A trace that stops where a stored one reads on, or reads on where it stops, is a conflict, even
  with an equal result.
- If several stored entries conflict with a trace, the refusal shows one, and which is unspecified.
- Results are compared with `==`, so one that holds a NaN conflicts with itself if it's stored
  again. 0.0 and -0.0 are the same result, as are two Maps in different orders, and the first is
  kept.
- A result with an empty trace answers every lookup and conflicts with every other entry. It read no
  input, so no drop removes it, but it can be evicted.
- A cost that's left out, or is 0, is shown as 1 in a refusal and in what's handed back. A budget of
  0 holds nothing.
- The reads of an entry that's handed back have no repeats.
