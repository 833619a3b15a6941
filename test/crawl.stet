// Runs a cache of pages that has a budget through built code, under limits on time and memory.

import tasks
import tracemap { BudgetedMap, Read }

type Pages = BudgetedMap<Text, Text, Text>

fn url(path: Str) -> List<Read<Text, Text>> { [Read { input: "url", value: path }] }

// A crawler asks for two million pages, while visitors keep asking for the home page.
fn crawl() {
  var pages = Pages.new(budget: 100_000), evicted = 0
  pages.insert(url("home"), "Home")
  for n in 0..2_000_000 {
    for gone in pages.insert(url("/{n}"), "page {n}").evicted {
      if gone.reads.list() != url("/{evicted}") or gone.result.value != "page {evicted}" {
        panic("a page was evicted out of turn")
      }

      evicted += 1
    }

    if pages.get(_ => "home")?.value != "Home" { panic("the home page was evicted") }
  }

  if evicted != 1_900_001 or pages.size() != 100_000 { panic("the wrong number were evicted") }
}

// Copying the page for each hit would take many minutes.
fn serve_a_large_page() {
  var pages = Pages.new(budget: 1 << 30)
  pages.insert(url("atlas"), "x".repeat(10 << 20), cost: 10 << 20)
  for _ in 0..1_000_000 {
    if pages.get(_ => "atlas")?.size != 10 << 20 { panic("the large page wasn't found") }
  }
}

// Half of the room is pinned, and used less recently than anything else. Stepping over those
// entries for each eviction would take many minutes.
fn crawl_past_pins() {
  var pages = Pages.new(budget: 200_000), evicted = 0
  for n in 0..100_000 {
    pages.insert(url("/kept/{n}"), "kept {n}")
    if not pages.pin(_ => "/kept/{n}") { panic("a page wasn't there to be pinned") }
  }

  for n in 0..2_000_000 {
    for gone in pages.insert(url("/{n}"), "page {n}").evicted {
      if gone.reads.list() != url("/{evicted}") or gone.result.value != "page {evicted}" {
        panic("a page was evicted out of turn")
      }

      evicted += 1
    }
  }

  if evicted != 1_900_000 { panic("the wrong number were evicted") }
  if pages.pinned_count() != 100_000 { panic("the wrong number are pinned") }
  for n in 0..100_000 {
    if pages.get(_ => "/kept/{n}")?.value != "kept {n}" { panic("a pinned page was evicted") }
  }
}

// This takes a few seconds. The first 200,000 pages already need over 40 MB.
fn main() {
  tasks.isolated(limits: tasks.Limits { cpu: :total(30s), memory: 48 << 20 }, () => {
    crawl()
    serve_a_large_page()
  })

  // This one holds twice as many pages.
  tasks.isolated(limits: tasks.Limits { cpu: :total(30s), memory: 96 << 20 }, () => {
    crawl_past_pins()
  })
}
