// Uses the map as a cache for made-up renderers. The comparison with a plain list restates what a
// conflict is, and would share a mistake in that rule. This only knows what a renderer gives.

import random
import tracemap { Entry, Read, TraceMap }

type Page = Entry<Int, Int, Int>

const input_count = 5
const value_count = 4

// What a renderer does next depends only on its seed and on what it has seen. Each input has a
// version, which stands for data behind it that can change without changing its value.
fn render(seed: Int, context: [Int], versions: [Int]) -> Page {
  var rng = random.new(seed), reads = List<Read<Int, Int>>()
  while reads.is_empty() or (reads.size < 6 and rng.below(3) > 0) {
    input = rng.below(input_count)
    reads.push(Read { input, value: context[input] })
    rng = random.new(rng.below(1 << 30) + versions[input] * value_count + context[input])
  }

  Page { reads, result: rng.below(1000) }
}

test "a renderer is never refused, and a hit is what it would render now" {
  seed = each(0..20)
  var rng = random.new(seed + 100), versions = List.filled(input_count, 0)
  var pages = TraceMap<Int, Int, Int>.new()
  for _ in 0..1000 {
    if rng.below(100) == 0 {
      changed = rng.below(input_count)
      versions[changed] += 1
      pages.drop_input(changed)
    }

    context = List.filled_by(input_count, _ => rng.below(value_count))
    fresh = render(seed, context, versions)
    var asked = Set<Int>()
    cached = pages.get(input => {
      expect asked.add(input)  // A renderer may read an input twice, but a lookup never does.
      context[input]
    })

    expect cached is none or cached == fresh.result
    expect pages.insert(fresh.reads, fresh.result) == (cached is none)

    // The inputs that it didn't read make no difference.
    expect pages.get(input => fresh.reads.first_where(seen => seen.input == input)?.value else -1)
      == fresh.result
  }
}
