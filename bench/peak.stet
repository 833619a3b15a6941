// A test that holds built code to limits on its peak resident memory. To add a workload, write its
// function, and give it a line and a limit in `list_workloads`.
//
// A process has just one peak, so test/peak.sh runs this once for each workload. It's in bench/
// because `stet test` would run a program in test/ just once, and reports one in a folder below
// that as not tested.
//
// Use no tasks or child processes here. A program that has them rounds its blocks up by as much as
// a third, whatever the map does, and these limits don't allow for that.

import tracemap { BudgetedMap, Read, Removed, TraceMap }
import unix { Process }
import ../test/check { check }

type Pages = BudgetedMap<Text, Text, Text>
type Reads = List<Read<Text, Text>>
type Gone = Removed<Text, Text, Text>

const megabyte = 1 << 20

fn saw(take input: Text, take value: Text) -> Read<Text, Text> { Read { input, value } }

fn list_workloads(edit runner: Runner) {
  runner.add("read what a lower budget evicts", megabytes: 85, read_what_goes)
  runner.add("drop entries that share 40 settings", megabytes: 85, drop_after_settings)
  runner.add("keep one entry of each drop", megabytes: 30, keep_one_of_each_drop)
  for removal in Removal.all {
    runner.add("ignore what goes: {removal}", megabytes: 85, () => ignore_what_goes(removal))
    for bulk in Bulk.all {
      for groups in [1, 100, bulky_count / 2, bulky_count] {
        runner.add_removal(
          "read bulky traces: {removal}, {bulk}, {groups} groups",
          times_full_map: 3,
          () => bulky_pages(bulk, groups),
          (edit pages) => remove_bulky(edit pages, bulk, groups, removal),
        )
      }
    }
  }

  // An entry takes the room of what it holds, however that was built.
  runner.add("store built pages", megabytes: 40, () => store_built_pages(is_preview: false))
  runner.add("store previews", megabytes: 40, () => store_built_pages(is_preview: true))
  runner.add("store frozen copies", megabytes: 12, store_frozen_copies)
  for slack in Slack.all {
    for has_budget in [false, true] {
      title = "store spare room: {slack}, has_budget: {has_budget}"
      runner.add(title, megabytes: 12, () => store_slack(slack, has_budget))
    }
  }

  // Whatever shape its traces have, a full map at the advised costs is within a quarter of its
  // budget.
  for (url_size, page_size) in [(8000, 100), (2000, 2048)] {
    title = "store URLs of {url_size} bytes"
    runner.add(title, megabytes: 320, () => store_long_urls(url_size, page_size))
  }

  for (reads, has_own_inputs) in [(1, false), (2, false), (2, true), (20, false), (20, true)] {
    for input_size in [0, 300, 8000] {
      for value_size in [0, 300, 8000] {
        shape = Shape { reads, has_own_inputs, input_size, value_size }
        runner.add("store as advised: {shape}", megabytes: 40, () => store_as_advised(shape))
      }
    }
  }
}

// The calls that can remove many entries at once.
type Removal = drop | halve_budget | zero_budget | large_store

// Every trace in the map has to begin by reading the template.
fn remove_many(edit pages: Pages, removal: Removal, large: Reads) -> List<Gone> {
  match removal {
    :drop => pages.drop_input("template")
    :halve_budget => pages.set_budget(pages.budget / 2)
    :zero_budget => pages.set_budget(0)
    :large_store => pages.insert(large, "large", cost: pages.budget).evicted
  }
}

fn at_url(start: Reads, name: Str) -> Reads { start + [saw("url", "/{name}")] }

fn pages_after(start: Reads) -> Pages {
  var pages = Pages.new(budget: 100_000)
  for n in 0..100_000 { pages.insert(at_url(start, "{n}"), "page {n}") }
  pages
}

fn long_template() -> Reads { [saw("template", "t".repeat(20_000))] }

fn ignore_what_goes(removal: Removal) {
  var pages = pages_after(long_template())
  _ = remove_many(edit pages, removal, at_url(long_template(), "large"))
  left = match removal {
    :drop | :zero_budget => 0
    :halve_budget => 50_000
    :large_store => 1
  }

  check(pages.size() == left, "the number left")
}

fn read_what_goes() {
  start = long_template()
  var pages = pages_after(start)
  evicted = pages.set_budget(50_000)
  check(evicted.size == 50_000, "the number evicted")
  for n, gone in evicted {
    check(gone.result.value == "page {n}" and gone.cost == 1, "an evicted page")
    check(gone.reads.list() == at_url(start, "{n}"), "an evicted trace")
  }
}

fn drop_after_settings() {
  start: Reads = [saw("template", "short")] + List.filled_by(40, n => saw("setting{n}", "on"))
  var pages = pages_after(start)
  dropped = pages.drop_input("template")
  check(dropped.size == 100_000 and dropped.all(gone => gone.reads.size == 42), "what's dropped")
}

// What makes a trace large.
type Bulk = long_input | long_value | many_reads

// The nth of some traces that fall into groups. Those of a group share their bulk, and are stored
// far apart.
fn bulky_trace(bulk: Bulk, groups: Int, n: Int) -> Reads {
  start: Reads = [saw("template", "short"), saw("group", "{n % groups}")]
  long = "{n % groups}" + "x".repeat(4000)
  match bulk {
    :long_input => start + [saw(long, "{n}")]
    :long_value => at_url(start + [saw("theme", long)], "{n}")
    :many_reads => at_url(start + List.filled_by(30, at => saw("setting{at}", "on")), "{n}")
  }
}

const bulky_count = 10_000

fn bulky_pages(bulk: Bulk, groups: Int) -> Pages {
  var pages = Pages.new(budget: bulky_count)
  for n in 0..bulky_count { pages.insert(bulky_trace(bulk, groups, n), "{n}") }
  pages
}

fn remove_bulky(edit pages: Pages, bulk: Bulk, groups: Int, removal: Removal) {
  removed = remove_many(edit pages, removal, bulky_trace(bulk, groups, bulky_count))
  check(removed.size >= bulky_count / 2, "the number removed")
  for gone in removed {
    n = gone.result.to_int() else panic("each page is its number")
    check(gone.reads.list() == bulky_trace(bulk, groups, n), "a bulky trace")
  }
}

// Each drop hands back 4 MB of reads, and one entry of each is kept.
fn keep_one_of_each_drop() {
  var pages = Pages.new(budget: 1000), kept = List<Gone>()
  for _ in 0..50 {
    for n in 0..1000 { pages.insert(bulky_trace(:long_input, 1000, n), "{n}") }
    kept.push(pages.drop_input("template")[500])
  }

  check(kept.all(gone => gone.reads.list()[2].input.size > 4000), "a trace that was kept")
}

fn built(lines: Int) -> Text {
  var page = ""
  for _ in 0..lines { page.add("<li>a search result here</li>\n") }
  page
}

// Pages are built a line at a time, and a preview is then cut short.
fn store_built_pages(is_preview: Bool) {
  var pages = Pages.new(budget: 32 * megabyte)
  for n in 0..20_000 {
    var page = built(if is_preview { 3000 } else { 70 })
    if is_preview { page.truncate(2000) }
    cost = page.size + 300
    pages.insert([saw("url", "/search/{n}")], take page, cost)
  }

  check(pages.size() == if is_preview { 14_588 } else { 13_981 }, "the number of built pages")
}

// Where an entry has room to spare: in its trace, or in one part of its result.
type Slack = input | value | text | list | item | map | set | deque | box

data Parts {
  text: Text = "",
  list: List<Text> = [],
  map: Map<Int, Int> = Map(),
  set: Set<Int> = Set(),
  deque: Deque<Int> = Deque(),
  box: Box<Text>? = none,
}

fn cut_short(take name: Text) -> Text {
  size = name.size
  name.add(built(2000))
  name.truncate(size)
  name
}

// Returns a small entry, of which one part was once over 30 KB.
fn slack_entry(slack: Slack, n: Int) -> (Reads, Parts) {
  var reads: Reads = [saw("url", "/{n}")], parts = Parts {}
  match slack {
    :input => reads.push(saw(cut_short("setting{n}"), "on"))
    :value => reads.push(saw("setting", cut_short("on")))
    :text => parts.text = cut_short("page")
    :item => parts.list.push(cut_short("line"))
    :box => parts.box = Box.of(cut_short("page"))
    :list => {
      parts.list = List.filled(4000, "")
      parts.list.truncate(1)
    }
    :map => {
      for key in 0..4000 { parts.map[key] = n }
      parts.map.retain((key, _) => key == 0)
    }
    :set => {
      for key in 0..4000 { parts.set.add(key) }
      parts.set.retain(key => key == 0)
    }
    :deque => {
      for key in 0..4000 { parts.deque.push_back(key) }
      parts.deque.retain(key => key == 0)
      parts.deque.shrink_to_fit()  // Even a copy keeps a Deque's room, so README.md asks for this.
    }
  }

  (reads, parts)
}

fn store_slack(slack: Slack, has_budget: Bool) {
  var plain = TraceMap<Text, Text, Parts>.new()
  var budgeted = BudgetedMap<Text, Text, Parts>.new(budget: 2000)
  for n in 0..2000 {
    (reads, parts) = slack_entry(slack, n)
    {
      if has_budget { budgeted.insert(reads, take parts) } else { plain.insert(reads, take parts) }
    } catch _ {
      panic("an entry with room to spare was refused")
    }
  }

  check(plain.size + budgeted.size() == 2000, "the number with room to spare")
}

// A Frozen is kept as it is, so README.md says to freeze a copy.
fn store_frozen_copies() {
  var pages = BudgetedMap<Text, Text, Frozen<Text>>.new(budget: 2000)
  for n in 0..2000 {
    page = cut_short("page")
    _ = pages.insert([saw("url", "/{n}")], Frozen.of(copy page)) catch _ {}
  }

  check(pages.size() == 2000, "the number of frozen pages")
}

// The cost in bytes that README.md advises. `own_inputs` counts the names that are made from data.
fn advised_cost(reads: Reads, page: Str, own_inputs: Int = 0) -> Size {
  page.size + reads.sum(seen => 300 + 2 * (seen.input.size + seen.value.size)) + 200 * own_inputs
}

fn store_long_urls(url_size: Int, page_size: Int) {
  var pages = Pages.new(budget: 256 * megabyte)
  page = "x".repeat(page_size)
  for n in 0..200_000 {
    reads: Reads = [saw("url", "/{n}".pad_end(url_size))]
    pages.insert(reads, page, advised_cost(reads, page))
  }
}

// Traces that share nothing after their first input. `has_own_inputs` gives each its own names for
// the rest.
data Shape { reads: Int, has_own_inputs: Bool, input_size: Int, value_size: Int }

// Stores entries until the map has been full for a whole turnover.
fn store_as_advised(shape: Shape) {
  var pages = Pages.new(budget: 32 * megabyte), n = 0, evicted = 0
  while evicted <= pages.size() {
    reads = List.filled_by(shape.reads, at => {
      input = if shape.has_own_inputs and at > 0 { "{at}/{n}" } else { "{at}" }
      saw(input.pad_end(shape.input_size), "{n}".pad_end(shape.value_size))
    })

    cost = advised_cost(reads, "page", if shape.has_own_inputs { shape.reads - 1 } else { 0 })
    evicted += pages.insert(reads, "page", cost).evicted.size
    n += 1
  }
}

// Numbers the workloads from 1 as they're listed, and runs just the chosen one.
type Runner { chosen: Int?, count: Int = 0, has_failed: Bool = false }

// Lists a workload whose peak has to stay under a fixed limit.
fn Runner.add<E>(edit self, title: Str, megabytes: Int, work: fn() fails E) fails E {
  @count += 1
  if @count != @chosen { return }

  work()
  @report(title, limit: megabytes * megabyte)
}

// Lists a workload whose limit is a multiple of the peak that it had reached by filling its map.
fn Runner.add_removal<E>(
  edit self,
  title: Str,
  times_full_map: Int,
  fill: fn() -> Pages fails E,
  remove: fn(edit Pages) fails E,
) fails E {
  @count += 1
  if @count != @chosen { return }

  var pages = fill()
  limit = times_full_map * peak()
  remove(edit pages)
  @report(title, limit)
}

fn Runner.report(edit self, title: Str, limit: Int) {
  @has_failed = peak() >= limit
  verdict = if @has_failed { "FAILED" } else { "ok" }
  Console.print("{verdict} {title}: {peak() / megabyte} MB of {limit / megabyte}")
}

fn peak() -> Int {
  :ok(_, _, bytes) = Process.resource_usage() else panic("the system reports a peak")
  bytes
}

// Runs the workload that has this number. With no number, it prints how many there are.
fn main() -> u8 {
  chosen = Env.args().first().map(argument => argument.to_int() else panic("a number is expected"))
  var runner = Runner { chosen }
  list_workloads(edit runner)
  match chosen {
    none => Console.print("{runner.count}")
    some(number) => check(1 <= number <= runner.count, "a workload's number")
  }

  if runner.has_failed { 1 } else { 0 }
}
