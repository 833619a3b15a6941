# Notes

## Open questions
None.

## Rules that must always hold
1. I get a result only if every input in its trace has the value that it had when I stored it.
2. If my trace is accepted, every context that agrees with all of the reads that I gave finds my
   result, whatever its other inputs are, and no other context finds that entry.
3. A lookup asks me only for the inputs along one path, in their order, and stops at the first
   answer that no stored trace has. It never asks me for the same input twice.
4. My trace is refused just when it saw two values for one input, or its shortened form conflicts
   with a stored entry: after identical answers, it reads a different input or gives a different
   result. I'm shown that input or that entry, and the map doesn't change.
5. Storing an entry never changes or loses another.
6. Dropping an input removes every entry that read it and no other, and what's gone never causes a
   question or a refusal.

## Other rules
- A trace is *shortened* by leaving out each read of an input that it has already read with the same
  value, however far back. First reads keep their order. Lookups, "already there", conflicts, and a
  conflict's reads and count all go by the shortened trace, and repeats take no room in the map.
- A trace that saw two values for one input is refused, even in an empty map, or if the input went
  back to its first value. The refusal is about the earliest read that differs, and holds the input,
  its first value and the one that differed. It comes before a conflict, and a caller can tell the
  two apart without reading a message.
- A trace that stops where a stored one reads on, or reads on where it stops, is a conflict, even
  with an equal result.
- A refusal always holds what it's about, but needs a message only if the types can be printed.
- Results are compared with `==`, so one that holds a NaN conflicts with itself if it's stored again.
  0.0 and -0.0 are the same result, as are two Maps in different orders, and the first is kept.
- A result with an empty trace answers every lookup and conflicts with every other entry. It read no
  input, so only a new map is rid of it.
- If several stored entries conflict with a trace, the refusal shows one, and which is unspecified.
