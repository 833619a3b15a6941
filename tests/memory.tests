// A cache runs for months, so its memory has to depend on the most that it has held at once, and
// not on how much has passed through it.

import tasks
import tracemap { Read, TraceMap }

type Numbers = TraceMap<Int, Int, Int>

fn saw(input: Int, value: Int) -> Read<Int, Int> { Read { input, value } }

const site = 0
const user = 1
const session = 2

// The map never holds more than 2,300 entries, which fit well within the limit.
test "a question that loses most of its answers gives up their room" {
  size = tasks.isolated(limits: tasks.Limits { memory: 4 << 20 }, () => {
    var pages = Numbers.new()
    for n in 0..300 {
      pages.insert([saw(site, n), saw(user, -1)], 0)
      for id in 0..2000 {
        pages.insert([saw(site, n), saw(user, id), saw(session, 0)], 0)
      }

      pages.drop_input(session)
    }

    pages.size
  })

  expect size == 300
}
