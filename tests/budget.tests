import tracemap { BudgetedMap, Conflict, InputChanged, OverBudget, Read, Removed }
import ./helpers { Unavailable, answer, reads }

type Pages = BudgetedMap<Text, Text, Text>

// An entry that was handed back, with its reads in a list.
data Gone { reads: List<Read<Text, Text>>, result: Text, cost: Size }

fn removed(line: Str, take result: Text, cost: Size) -> Gone {
  Gone { reads: reads(line), result, cost }
}

fn listed(entries: [Removed<Text, Text, Text>]) -> List<Gone> {
  entries.map(gone => Gone { reads: gone.reads.list(), result: gone.result, cost: gone.cost })
}

// These three make the calls that can remove entries, and return what was handed back. `store`
// expects its entry to be new.
fn store(edit pages: Pages, line: Str, page: Str, cost: Size = 1) -> ignorable List<Gone> {
  stored = pages.insert(reads(line), page, cost)
  expect stored.is_new
  listed(stored.evicted)
}

fn set_budget(edit pages: Pages, budget: Size) -> List<Gone> { listed(pages.set_budget(budget)) }

fn drop(edit pages: Pages, input: Text) -> List<Gone> { listed(pages.drop_input(input)) }

// Looks up a context, and describes the questions and the outcome, as in "language? Bonjour". A
// peek has to go the same way.
fn dialog(edit pages: Pages, context: Str) -> Text {
  peeked = peek(pages, context)
  var said = ""
  found = pages.get(input => answer(context, input, edit said))
  expect peeked == "{said}{found?.value else "miss"}"
  peeked
}

fn peek(pages: Pages, context: Str) -> Text {
  var said = ""
  found = pages.peek(input => answer(context, input, edit said))
  "{said}{found?.value else "miss"}"
}

// A map that's just full. A was used least recently.
fn abc() -> Pages {
  var pages = Pages.new(budget: 10)
  expect store(edit pages, "url=a", "A", cost: 3).is_empty()
  expect store(edit pages, "url=b", "B", cost: 3).is_empty()
  expect store(edit pages, "url=c", "C", cost: 4).is_empty()
  expect pages.budget == 10 and pages.total_cost() == 10 and pages.size() == 3
  pages
}

fn a() -> Gone { removed("url=a", "A", 3) }
fn b() -> Gone { removed("url=b", "B", 3) }
fn c() -> Gone { removed("url=c", "C", 4) }

// Uses and eviction.

test "a hit is a use, and a peek or a miss isn't" {
  var pages = abc()
  expect dialog(edit pages, "url=a") == "url? A"
  expect peek(pages, "url=b") == "url? B"
  expect dialog(edit pages, "url=z") == "url? miss"

  expect store(edit pages, "url=d", "D", cost: 5) == [b(), c()]
  expect pages.total_cost() == 8 and pages.size() == 2
  expect dialog(edit pages, "url=a") == "url? A" and dialog(edit pages, "url=d") == "url? D"
}

test "storing an entry again is a use, and keeps its first cost" {
  var pages = abc()
  again = pages.insert(reads("url=a url=a"), "A", cost: each(99, 0, 4))
  expect not again.is_new and again.evicted.is_empty() and pages.total_cost() == 10

  expect store(edit pages, "url=e", "E", cost: 0) == [b()]
  expect pages.total_cost() == 8 and pages.size() == 3
}

test "an evicted entry takes with it just the questions that only it needed" {
  var pages = Pages.new(budget: 1)
  store(edit pages, "language=en region=US language=en", "Howdy")
  expect store(edit pages, "language=en region=GB", "Hello")
    == [removed("language=en region=US", "Howdy", 1)]
  expect dialog(edit pages, "language=en region=GB") == "language? region? Hello"

  expect store(edit pages, "language=fr", "Bonjour")
    == [removed("language=en region=GB", "Hello", 1)]
  expect dialog(edit pages, "language=en region=GB") == "language? miss"
  expect pages.insert(reads("language=en"), "Hi").is_new
}

test "the largest costs don't overflow the total" {
  var pages = Pages.new(budget: 1 << 56)
  store(edit pages, "url=a", "A", cost: 1 << 56)
  expect store(edit pages, "url=b", "B", cost: 1 << 56) == [removed("url=a", "A", 1 << 56)]
  expect pages.total_cost() == 1 << 56
}

test "a lower budget evicts at once, and one of 0 holds nothing" {
  var pages = abc()
  expect set_budget(edit pages, 7) == [a()]
  expect pages.set_budget(100).is_empty() and pages.budget == 100 and pages.total_cost() == 7
  expect set_budget(edit pages, 0) == [b(), c()]
  expect dialog(edit pages, "url=b") == "miss"
  expect pages.insert(reads("url=a"), "A", cost: 0) fails OverBudget { cost: 1, budget: 0 }
  expect pages.insert([], "Z") fails OverBudget { cost: 1, budget: 0 }

  pages.set_budget(1)
  expect pages.insert([], "Z").is_new
  expect set_budget(edit pages, 0) == [removed("", "Z", 1)] and pages.size() == 0
}

test "a result that read nothing can be pinned and evicted, but not dropped" {
  var pages = Pages.new(budget: 5), said = ""
  store(edit pages, "", "Hi", cost: 2)
  expect pages.pin(input => answer("", input, edit said)) and said == ""
  expect drop(edit pages, "language").is_empty()
  expect pages.insert(reads("language=fr"), "Bonjour") fails Conflict { agreed: 0, .. }

  evicted = pages.set_budget(1)
  expect listed(evicted) == [removed("", "Hi", 2)] and pages.pinned_count() == 0
  expect evicted[0].reads.size == 0 and "{evicted[0].reads}" == "[]"
}

// Refusals.

test "refusals come in order, and evict nothing and use nothing" {
  var pages = abc()
  expect pages.insert(reads("url=d"), "D", cost: 11) fails OverBudget { cost: 11, budget: 10 }
  expect pages.insert(reads("url=a"), "X", cost: 3) fails Conflict { agreed: 1, .. }
  expect pages.insert(reads("url=a"), "X", cost: 11) fails Conflict { agreed: 1, .. }
  expect pages.insert(reads("url=d url=e"), "D", cost: 11) fails InputChanged {
    input: "url",
    first: "d",
    later: "e",
  }

  expect store(edit pages, "url=d", "D", cost: 10) == [a(), b(), c()] and pages.total_cost() == 10
}

test "the message for an entry that's over the budget gives both numbers" {
  var pages = abc()
  _ = pages.insert(reads("url=d"), "D", cost: 11) catch refusal {
    expect "{refusal}" == "the entry costs 11, and the whole budget is 10"
    return
  }

  panic("the entry was accepted")
}

test "an entry that was over the budget is new once the budget has room for it" {
  var pages = Pages.new(budget: 10)
  store(edit pages, "url=a", "A", cost: 4)
  expect store(edit pages, "url=b", "B", cost: 11) fails OverBudget { cost: 11, budget: 10 }
  expect set_budget(edit pages, 15).is_empty()
  expect store(edit pages, "url=b", "B", cost: 11).is_empty() and pages.total_cost() == 15
  expect store(edit pages, "url=c", "C") == [removed("url=a", "A", 4)] and pages.total_cost() == 12
}

test "a conflict holds both results, as a map with no budget gives them" {
  var pages = abc()
  _ = pages.insert(reads("url=a url=a"), "X") catch Conflict(conflict) {
    expect conflict.refused.reads == reads("url=a") and conflict.refused.result == "X"
    expect conflict.stored.reads == reads("url=a") and conflict.stored.result == "A"
    return
  }

  panic("the entry was accepted")
}

test "a conflict has the message that a map with no budget gives" {
  var pages = Pages.new(budget: 10)
  store(edit pages, "url=a", "A", cost: 3)
  _ = pages.insert(reads("url=a"), "X") catch refusal {
    expect "{refusal}"
      == "after 1 identical answer, the new entry gives X where a stored one gives A: "
        + `["url" = a] => A`
    return
  }

  panic("the entry was accepted")
}

test "results are compared with ==, so a NaN conflicts with itself and the first zero is kept" {
  var ratios = BudgetedMap<Text, Text, F64>.new(budget: 5)
  ratios.insert(reads("sold=0"), 0.0 / 0.0)
  expect ratios.insert(reads("sold=0"), 0.0 / 0.0) fails Conflict { agreed: 1, .. }

  expect ratios.insert(reads("sold=1"), 0.0).is_new
  expect not ratios.insert(reads("sold=1"), -0.0).is_new
  expect ratios.get(_ => "1")?.value is some(ratio) and ratio.bits() == 0
  expect ratios.size() == 2
}

// Drops, and what's handed back.

test "a drop hands back its entries, and frees their cost" {
  var pages = Pages.new(budget: 10)
  store(edit pages, "language=fr", "Bonjour", cost: 2)
  store(edit pages, "language=en region=US", "Howdy", cost: 5)
  store(edit pages, "language=de", "Hallo", cost: 3)
  expect drop(edit pages, "region") == [removed("language=en region=US", "Howdy", 5)]
  expect pages.total_cost() == 5

  expect store(edit pages, "language=en", "Hello", cost: 5).is_empty()
  expect store(edit pages, "language=it", "Ciao", cost: 1) == [removed("language=fr", "Bonjour", 2)]
  expect pages.total_cost() == 9

  pages.drop_input("language")
  expect pages.total_cost() == 0 and pages.size() == 0
}

test "a drop takes its pins and its questions with it, and leaves the others in order" {
  var pages = Pages.new(budget: 4)
  store(edit pages, "language=en region=US", "Howdy")
  store(edit pages, "language=en region=GB", "Hello")
  store(edit pages, "language=fr", "Bonjour")
  store(edit pages, "language=de", "Hallo")
  expect pages.pin(input => if input == "language" { "en" } else { "GB" })
  expect dialog(edit pages, "language=fr") == "language? Bonjour"

  expect drop(edit pages, "region").sorted_by(gone => gone.result)
    == [removed("language=en region=GB", "Hello", 1), removed("language=en region=US", "Howdy", 1)]
  expect pages.total_cost() == 2 and pages.pinned_count() == 0
  expect dialog(edit pages, "language=en") == "language? miss"
  expect set_budget(edit pages, 1) == [removed("language=de", "Hallo", 1)]
}

test "entries that go in one call each have their own trace, wherever those part" {
  var pages = Pages.new(budget: 5), said = ""
  store(edit pages, "a=1 b=1 c=1", "P")
  store(edit pages, "a=2 d=1", "Q")
  store(edit pages, "a=1 b=2", "R")
  store(edit pages, "a=1 b=1 c=2", "S")
  store(edit pages, "a=2 d=2", "T")
  expect pages.pin(input => answer("a=1 b=2", input, edit said))
  expect dialog(edit pages, "a=1 b=1 c=1") == "a? b? c? P"

  expect set_budget(edit pages, 0) == [
    removed("a=2 d=1", "Q", 1),
    removed("a=1 b=1 c=2", "S", 1),
    removed("a=2 d=2", "T", 1),
    removed("a=1 b=1 c=1", "P", 1),
    removed("a=1 b=2", "R", 1),
  ]
  expect dialog(edit pages, "") == "miss"
}

test "a hit can still be read after its entry is evicted" {
  var pages = abc()
  hit = pages.get(_ => "a")
  expect store(edit pages, "url=d", "D", cost: 10) == [b(), c(), a()]
  expect hit?.value == "A"
}

test "an entry that was handed back outlasts the questions that it shared" {
  var pages = Pages.new(budget: 2)
  store(edit pages, "language=en region=US", "Howdy")
  store(edit pages, "language=en region=GB", "Hello")
  kept = copy pages.set_budget(1)[0]
  pages.drop_input("language")
  store(edit pages, "theme=dark", "Night")
  expect kept.result.value == "Howdy" and kept.cost == 1
  expect kept.reads.list() == reads("language=en region=US")
}

test "traces that are handed back print and compare as lists do, whatever they share" {
  var pages = Pages.new(budget: 3)
  store(edit pages, "language=en region=US", "Howdy")
  store(edit pages, "language=en region=GB", "Hello")
  store(edit pages, "language=fr", "Bonjour")
  var twin = copy pages
  together = pages.set_budget(0)
  expect together == twin.set_budget(2) + twin.set_budget(1) + twin.set_budget(0)
  expect together[0].reads != together[1].reads
  expect together.map(gone => gone.reads.size) == [2, 2, 1]
  expect "{together[1].reads}" == "{reads("language=en region=GB")}"
}

// Pins.

test "a store passes over a pinned entry" {
  var pages = abc()
  expect pages.pin(_ => "a")
  expect dialog(edit pages, "url=b") == "url? B" and dialog(edit pages, "url=c") == "url? C"
  expect store(edit pages, "url=d", "D", cost: 3) == [b()]
  expect pages.total_cost() == 10 and pages.pinned_count() == 1
  expect dialog(edit pages, "url=a") == "url? A"
}

test "the entries that aren't pinned go least recently used first" {
  var pages = abc()
  pages.pin(_ => "b")
  expect dialog(edit pages, "url=c") == "url? C" and dialog(edit pages, "url=a") == "url? A"
  expect store(edit pages, "url=d", "D", cost: 7) == [c(), a()]
  expect pages.total_cost() == 10 and pages.size() == 2
}

test "one unpin undoes two pins, and is a use" {
  var pages = abc()
  expect pages.pin(_ => "a") and pages.pin(_ => "a") and pages.pinned_count() == 1
  expect dialog(edit pages, "url=b") == "url? B"
  expect pages.unpin(_ => "a") and pages.pinned_count() == 0
  expect store(edit pages, "url=d", "D", cost: 10) == [c(), b(), a()]
}

test "a pin that misses changes nothing, and unpinning uses an entry that isn't pinned" {
  var pages = abc()
  expect not pages.pin(_ => "z") and not pages.unpin(_ => "z") and pages.pinned_count() == 0

  expect pages.unpin(_ => "a")
  expect store(edit pages, "url=d", "D", cost: 1) == [b()] and pages.total_cost() == 8
}

test "a pinned entry conflicts like any other, and a lower budget passes over it" {
  var pages = abc()
  pages.pin(_ => "a")
  expect not pages.insert(reads("url=a"), "A", cost: 9).is_new
  expect pages.insert(reads("url=a"), "X") fails Conflict { agreed: 1, .. }
  expect dialog(edit pages, "url=b") == "url? B" and dialog(edit pages, "url=c") == "url? C"
  expect set_budget(edit pages, 3) == [b(), c()]
  expect pages.total_cost() == 3 and pages.pinned_count() == 1
}

test "pinning asks as a lookup does, and the entry outlasts those that share its questions" {
  var pages = Pages.new(budget: 2), said = ""
  store(edit pages, "language=en region=US", "Howdy")
  expect pages.pin(input => answer("language=en region=US theme=dark", input, edit said))
  expect said == "language? region? "

  expect store(edit pages, "language=fr", "Bonjour").is_empty()
  expect store(edit pages, "language=en region=GB", "Hello")
    == [removed("language=fr", "Bonjour", 1)]
  expect store(edit pages, "language=de", "Hallo") == [removed("language=en region=GB", "Hello", 1)]
  expect dialog(edit pages, "language=en region=US") == "language? region? Howdy"
}

test "a drop removes a pinned entry, and its pin doesn't pass to a new one" {
  var pages = Pages.new(budget: 2)
  store(edit pages, "url=a", "A")
  pages.pin(_ => "a")
  expect drop(edit pages, "url") == [removed("url=a", "A", 1)] and pages.pinned_count() == 0

  store(edit pages, "url=a", "A")
  store(edit pages, "url=b", "B")
  expect pages.pinned_count() == 0 and set_budget(edit pages, 1) == [removed("url=a", "A", 1)]
}

// In the next two, the budget outranks a pin. A was pinned first, but B is the less recently used
// of the two.
fn with_a_and_b_pinned() -> Pages {
  var pages = abc()
  expect pages.pin(_ => "a") and pages.pin(_ => "b")
  expect dialog(edit pages, "url=a") == "url? A" and dialog(edit pages, "url=c") == "url? C"
  pages
}

test "a store evicts pinned entries only if it can't fit beside them" {
  (cost, evicted) = each<(Size, List<Gone>)>((4, [c()]), (5, [c(), b()]), (10, [c(), b(), a()]))
  var pages = with_a_and_b_pinned()
  expect pages.insert(reads("url=d"), "D", cost: 11) fails OverBudget { cost: 11, budget: 10 }
  expect store(edit pages, "url=d", "D", cost) == evicted
  expect pages.pinned_count() == 3 - evicted.size and pages.total_cost() <= 10
  expect dialog(edit pages, "url=d") == "url? D"
}

test "a lower budget evicts pinned entries only if they cost more than it" {
  var pages = with_a_and_b_pinned()
  expect set_budget(edit pages, 6) == [c()] and pages.pinned_count() == 2
  expect set_budget(edit pages, 5) == [b()]
    and pages.pinned_count() == 1
    and pages.total_cost() == 3
  expect set_budget(edit pages, 0) == [a()] and pages.pinned_count() == 0 and pages.size() == 0
}

// An `ask` that fails.

type Asking = get | peek | pin | unpin

// Makes a call that has to fail, and describes how, as in "language? no language".
fn failed_dialog(edit pages: Pages, call: Asking, context: Str) -> Text {
  var said = ""
  _ = match call {
    :get => pages.get(input => answer(context, input, edit said)) is not none
    :peek => pages.peek(input => answer(context, input, edit said)) is not none
    :pin => pages.pin(input => answer(context, input, edit said))
    :unpin => pages.unpin(input => answer(context, input, edit said))
  } catch Unavailable { input } {
    return "{said}no {input}"
  }

  panic("the failure wasn't passed on")
}

test "a failure to answer is passed on by each call that asks, and changes nothing" {
  (call, is_pinned) = (each(Asking.all), each(false, true))
  var pages = Pages.new(budget: 2)
  store(edit pages, "language=en region=US", "Howdy")
  if is_pinned {
    pages.pin(input => if input == "language" { "en" } else { "US" })
  }

  store(edit pages, "language=fr", "Bonjour")

  expect failed_dialog(edit pages, call, "") == "language? no language"
  expect failed_dialog(edit pages, call, "language=en") == "language? region? no region"
  expect pages.pinned_count() == if is_pinned { 1 } else { 0 }
  expect store(edit pages, "language=de", "Hallo")
    == if is_pinned {
      [removed("language=fr", "Bonjour", 1)]
    } else {
      [removed("language=en region=US", "Howdy", 1)]
    }
}
