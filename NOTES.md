# Notes

## Open questions
- **May a trace read the same input twice?** SPEC.md doesn't say. A trace is kept just as it's
  given, so a lookup asks for that input twice and both values have to match. If the two values
  differ, the entry is stored, but no context that holds still will find it. It also blocks a
  trace that reads the first value and then does anything else, until one of its inputs is dropped.
  The alternative is to refuse it, though no stored entry conflicts with it.
- **Is a trace refused if it stops where a stored one reads on, or reads on where a stored one
  stops?** We say yes, even if the results are equal. After identical answers, one gave a result and
  the other read an input, and a lookup can't do both.
- **Must a refusal print its entry for every type?** It always holds the entry, but has no message
  if a type can't be printed, as an optional or a list of bytes can't. README.md says to wrap those.
  The alternative is a method that takes the caller's own functions for printing them.

## Rules that must always hold
1. I get a result only if every input in its trace has the value that it had when I stored it.
2. If my context agrees with a stored trace, I get that result, whatever my other inputs are.
3. A lookup asks me only for the inputs along one path, in their order, and stops at the first
   answer that no stored trace has.
4. My trace is refused just when, after identical answers, it reads a different input or gives a
   different result than a stored one. I'm shown that entry, and the map doesn't change.
5. Storing an entry never changes or loses another.
6. Dropping an input removes every entry that read it and no other, and what's gone never causes a
   question or a refusal.

## Other rules
- Results are compared with `==`, so one that holds a NaN conflicts with itself if it's stored again.
  0.0 and -0.0 are the same result, as are two Maps in different orders, and the first is kept.
- A result with an empty trace answers every lookup and conflicts with every other entry. It read no
  input, so only a new map is rid of it.
- If several stored entries conflict with a trace, the refusal shows one, and which is unspecified.
