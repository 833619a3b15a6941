#!/bin/sh
# A caller's release proves some of the package's claims again, for its own types. So this releases
# a program whose types are far from the Text that our own proofs use.

set -e
package=$PWD
program=$(mktemp -d)
trap 'rm -rf "$program"' EXIT
stet new "$program" tool empty
cd "$program"
stet add "$package" me/tracemap
cat > src/main.stet <<'END'
import me/tracemap { BudgetedMap, Read, Trace }

type Setting = language | region
type Value = unset | set(Text)
data Page { body: List<u8>, weight: F64 }

// A program can still use this older name for SharedReads.
fn length(reads: Trace<Setting, Value?>) -> Int { reads.list().size }

fn main() {
  var pages = BudgetedMap<Setting, Value?, Page>.new(budget: 5)
  for n in 0..7 {
    pages.insert([Read { input: :region, value: Value.set("{n}") }], Page { body: [], weight: 0.5 })
  }

  for gone in pages.set_budget(2) { Console.print("{length(gone.reads)}") }
  Console.print("{pages.drop_input(:region).size}")
}
END
stet release
