// Runs a cache of pages that has a budget through built code, under limits on time and memory.

import tasks
import tracemap { BudgetedMap, Read }
import ./check { check }

type Pages = BudgetedMap<Text, Text, Text>

fn url(path: Str) -> List<Read<Text, Text>> { [Read { input: "url", value: path }] }

// A crawler asks for two million pages, which have to be evicted in that same order. This returns
// how many were. `between` is called after each one is stored.
fn crawl(edit pages: Pages, between: fn(edit Pages)) -> Int {
  var evicted = 0
  for n in 0..2_000_000 {
    for gone in pages.insert(url("/{n}"), "page {n}").evicted {
      check(gone.reads.list() == url("/{evicted}"), "an evicted trace")
      check(gone.result.value == "page {evicted}", "an evicted page")
      evicted += 1
    }

    between(edit pages)
  }

  evicted
}

// Visitors keep asking for the home page during a crawl.
fn crawl_past_visitors() {
  var pages = Pages.new(budget: 100_000)
  pages.insert(url("home"), "Home")
  evicted = crawl(edit pages, (edit crawled) => {
    check(crawled.get(_ => "home")?.value == "Home", "the home page")
  })

  check(evicted == 1_900_001 and pages.size() == 100_000, "the number evicted")
}

// Copying the page for each hit would take many minutes.
fn serve_a_large_page() {
  var pages = Pages.new(budget: 1 << 30)
  pages.insert(url("atlas"), "x".repeat(10 << 20), cost: 10 << 20)
  for _ in 0..1_000_000 {
    check(pages.get(_ => "atlas")?.size == 10 << 20, "the large page")
  }
}

// Half of the room is pinned, and used less recently than anything else. Stepping over those
// entries for each eviction would take many minutes.
fn crawl_past_pins() {
  var pages = Pages.new(budget: 200_000)
  for n in 0..100_000 {
    pages.insert(url("/kept/{n}"), "kept {n}")
    check(pages.pin(_ => "/kept/{n}"), "a pin")
  }

  check(crawl(edit pages, (edit _) => {}) == 1_900_000, "the number evicted past the pins")
  check(pages.pinned_count() == 100_000, "the number pinned")
  for n in 0..100_000 {
    check(pages.get(_ => "/kept/{n}")?.value == "kept {n}", "a pinned page")
  }
}

// This takes a few seconds. The first 200,000 pages already need over 40 MB.
fn main() {
  tasks.isolated(limits: tasks.Limits { cpu: :total(30s), memory: 48 << 20 }, () => {
    crawl_past_visitors()
    serve_a_large_page()
  })

  // This one holds twice as many pages.
  tasks.isolated(limits: tasks.Limits { cpu: :total(30s), memory: 96 << 20 }, () => {
    crawl_past_pins()
  })
}
