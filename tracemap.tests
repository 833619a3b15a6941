import system { FakeLog }
import ./tests/helpers { Unavailable, answer, reads }

type Pages = TraceMap<Text, Text, Text>

// English depends on the region, and French doesn't.
fn greetings() -> Pages {
  var pages = Pages.new()
  pages.insert(reads("language=en region=US"), "Howdy")
  pages.insert(reads("language=en region=GB"), "Hello")
  pages.insert(reads("language=fr"), "Bonjour")
  pages
}

// Looks up a context, and describes the questions and the outcome, as in "language? Bonjour".
fn dialog(pages: Pages, context: Str) -> Text {
  var said = ""
  found = pages.get(input => answer(context, input, edit said))
  "{said}{found else "miss"}"
}

test "one entry answers for every context that agrees on what it read" {
  context = "language=fr region={each("FR", "CA")} theme={each("dark", "light")}"
  expect dialog(greetings(), context) == "language? Bonjour"
}

test "a lookup asks along one path, and stops at the first unknown answer" {
  pages = greetings()
  expect pages.size == 3
  expect dialog(pages, "region=US language=en") == "language? region? Howdy"
  expect dialog(pages, "region=GB language=en") == "language? region? Hello"
  expect dialog(pages, "region=AU language=en") == "language? region? miss"
  expect dialog(pages, "region=US language=de") == "language? miss"
}

// A Map may change how it works as it grows, so this tries each width on the way up and down.
test "a question is asked once, however many answers it has" {
  (above, asked) = each(("", ""), ("site=shop", "site? "))
  var pages = Pages.new()
  for n in 0..300 {
    pages.insert(reads("{above} user={n} avatar{n}=on"), "page {n}")
    expect dialog(pages, "{above} user=0 avatar0=on") == "{asked}user? avatar0? page 0"
    expect dialog(pages, "{above} user={n} avatar{n}=on") == "{asked}user? avatar{n}? page {n}"
    expect dialog(pages, "{above} user={n} avatar{n}=off") == "{asked}user? avatar{n}? miss"
    expect dialog(pages, "{above} user={n + 1}") == "{asked}user? miss"
  }

  for n in 0..299 {
    expect pages.drop_input("avatar{n}") == 1
    expect dialog(pages, "{above} user={n}") == "{asked}user? miss"
    expect dialog(pages, "{above} user=299 avatar299=on") == "{asked}user? avatar299? page 299"
  }
}

test "an empty map, or a result that read nothing, asks nothing" {
  var pages = Pages.new()
  expect dialog(pages, "") == "miss"
  expect pages.insert([], "Hi")
  expect dialog(pages, "language=en") == "Hi"
}

test "empty text is an input, a value and a result like any other" {
  var pages = Pages.new()
  pages.insert([Read { input: "", value: "" }], "")
  expect pages.get(_ => "") == "" and pages.get(_ => "x") is none
  expect pages.drop_input("") == 1 and pages.size == 0
}

test "storing an entry again changes nothing" {
  var pages = greetings()
  expect not pages.insert(reads("language=en region=US"), "Howdy")
  expect pages.size == 3
}

// A French page whose renderer read the language three times.
fn canadian() -> Pages {
  var pages = Pages.new()
  expect pages.insert(reads("language=fr language=fr region=CA language=fr"), "Bonjour")
  pages
}

test "an input that was read several times is asked for once, in its first place" {
  pages = canadian()
  expect pages.size == 1
  expect dialog(pages, "language=fr region=CA") == "language? region? Bonjour"
  expect dialog(pages, "language=fr region=BE") == "language? region? miss"
}

test "an entry that differs only in its repeats was already there" {
  var pages = canadian()
  expect not pages.insert(reads("language=fr region=CA"), "Bonjour")
  expect not pages.insert(reads("language=fr region=CA region=CA"), "Bonjour")
  expect pages.size == 1
}

test "a conflict's entries and its count leave out repeats" {
  (given, page, shortened, agreed) = each(
    ("language=fr language=fr region=CA", "Salut", "language=fr region=CA", 2),
    ("language=fr language=fr", "Bonjour", "language=fr", 1),
  )
  var pages = canadian()
  _ = pages.insert(reads(given), page) catch Conflict(conflict) {
    expect conflict.refused.reads == reads(shortened) and conflict.agreed == agreed
    expect conflict.stored.reads == reads("language=fr region=CA")
    return
  }

  panic("the entry was accepted")
}

test "two inputs that have the same value aren't repeats" {
  var pages = Pages.new()
  pages.insert(reads("language=fr region=fr"), "Bonjour")
  expect dialog(pages, "language=fr region=be") == "language? region? miss"
}

test "a trace that saw two values for one input is refused, and blocks nothing" {
  var pages = Pages.new()
  trace = reads(each("language=fr language=de", "language=fr language=de language=fr"))
  expect pages.insert(trace, "Bonhallo") fails InputChanged {
    input: "language",
    first: "fr",
    later: "de",
  }

  expect pages.size == 0 and dialog(pages, "language=fr") == "miss"
  expect pages.insert(reads("language=fr"), "Bonjour")
  expect dialog(pages, "language=fr") == "language? Bonjour"
}

test "the earliest read that differs is the one that's refused, ahead of any conflict" {
  var pages = Pages.new()
  pages.insert(reads("language=fr"), "Bonjour")
  trace = reads("theme=dark region=US region=GB theme=light")
  expect pages.insert(trace, "Howdy") fails InputChanged {
    input: "region",
    first: "US",
    later: "GB",
  }

  expect pages.size == 1 and dialog(pages, "language=fr") == "language? Bonjour"
}

test "a lookup passes on its caller's failure" {
  expect dialog(greetings(), "language=en") fails Unavailable { input: "region" }
}

test "a value can be optional, for an input that isn't set" {
  var themes = TraceMap<Text, Text?, Int>.new()
  themes.insert([Read { input: "theme", value: none }], 1)
  expect themes.get(_ => none) == 1 and themes.get(_ => "dark") is none
}

type Value = unset | set(Text)
type Body = bytes(List<u8>)

test "a conflict can be printed if unset values and bytes are wrapped in variants" {
  var themes = TraceMap<Text, Value, Body>.new()
  themes.insert([Read { input: "theme", value: :unset }], :bytes([1]))
  themes.insert([Read { input: "theme", value: :set("dark") }], :bytes([2]))
  _ = themes.insert([Read { input: "theme", value: :unset }], :bytes([3])) catch conflict {
    expect "{conflict}".ends_with(`["theme" = unset] => bytes([1])`)
    return
  }

  panic("the entry was accepted")
}

// Tries an entry that has to be refused, and returns the message.
fn refusal(take pages: Pages, line: Str, page: Str) -> Text {
  size = pages.size
  _ = pages.insert(reads(line), page) catch conflict {
    expect pages.size == size
    return "{conflict}"
  }

  panic("the entry was accepted")
}

test "a different result after identical answers is refused" {
  expect refusal(greetings(), "language=en region=GB", "Hiya")
    == "after 2 identical answers, the new entry gives Hiya where a stored one gives Hello: "
      + `["language" = en, "region" = GB] => Hello`
}

test "a different input after identical answers is refused" {
  expect refusal(greetings(), "language=en theme=dark", "Howdy")
    == "after 1 identical answer, the new entry reads theme where a stored one reads region: "
      + `["language" = en, "region" = US] => Howdy`
}

test "the same reads in another order are refused" {
  expect refusal(greetings(), "region=US language=en", "Howdy")
    == "after 0 identical answers, the new entry reads region where a stored one reads language: "
      + `["language" = en, "region" = US] => Howdy`
}

test "a trace that stops early or reads on is refused, even with the same result" {
  expect refusal(greetings(), "language=en", "Howdy")
    == "after 1 identical answer, the new entry gives Howdy where a stored one reads region: "
      + `["language" = en, "region" = US] => Howdy`
  expect refusal(greetings(), "language=fr region=CA", "Bonjour")
    == "after 1 identical answer, the new entry reads region where a stored one gives Bonjour: "
      + `["language" = fr] => Bonjour`
}

test "a conflict holds both entries, and the stored one stays" {
  var pages = greetings()
  _ = pages.insert(reads("language=fr"), "Salut") catch Conflict(conflict) {
    expect conflict.refused.reads == reads("language=fr") and conflict.refused.result == "Salut"
    expect conflict.stored.reads == reads("language=fr") and conflict.stored.result == "Bonjour"
    expect conflict.agreed == 1
    expect dialog(pages, "language=fr") == "language? Bonjour"
    return
  }

  panic("the entry was accepted")
}

// Tries an entry that has to be refused, and returns the line that a log gets.
fn logged_refusal(take pages: Pages, trace: [Read<Text, Text>], page: Str) -> Text {
  _ = pages.insert(trace, page) catch conflict {
    var log = FakeLog.new()
    with Log = edit log { Log.line("refused: {conflict}") }
    return log.lines.join("\n")
  }

  panic("the entry was accepted")
}

test "a log shows the stored entry when the refused page is long" {
  line = logged_refusal(greetings(), reads("language=fr"), "<p>Salut</p>".repeat(100))
  expect line.contains(`["language" = fr] => Bonjour`)
}

type Padding = Int where 0 <= it <= 3000

fn padded(start: Str, padding: Padding) -> Text { start + "x".repeat(padding) }

// Each part of the stored entry starts with a mark of its own, and they should be logged in order.
test "no part of a refusal crowds another out of a log" (
  trace: List<(Padding, Padding)>,
  stored: Padding,
  refused: Padding,
) {
  var seen = List<Read<Text, Text>>(), marks = List<Text>()
  for at, (input, value) in trace {
    seen.push(Read { input: padded("input{at}.", input), value: padded("value{at}.", value) })
    marks += ["input{at}.", "value{at}."]
  }

  var pages = Pages.new()
  pages.insert(seen, padded("old.", stored))
  line = logged_refusal(pages, seen[..each(0..=seen.size)], padded("new.", refused))
  var rest = line[..]
  for mark in marks + ["old."] {
    rest = rest.cut_text(mark).1 else panic("{mark} isn't logged")
  }
}

test "a value can't pass for another read, or start a new line" {
  var pages = Pages.new()
  pages.insert([Read { input: "language", value: "en, region = US\n" }], "")
  expect refusal(pages, "", "Hi")
    == "after 0 identical answers, the new entry gives Hi where a stored one reads language: "
      + `["language" = "en, region = US\x0a"] => ""`
}

test "a changed input's message gives the input and both values" {
  expect refusal(greetings(), "language=fr region=CA language=de", "Bonhallo")
    == "the trace read language as fr, and later as de"
}

test "a changed input's parts are quoted and cut just as a conflict's are" {
  text = each("en, region = US\n", "", padded("long.", 3000))
  var pages = Pages.new()
  pages.insert([], "Hi")
  conflict = logged_refusal(pages, [], text)
  part = (conflict.cut_text("gives ").1 else panic("no result is logged")).cut_text(" where").0
  expect part != text and part.size < 1100

  trace: [Read<Text, Text>] = [Read { input: text, value: text }, Read { input: text, value: "de" }]
  expect logged_refusal(pages, trace, "Hi")
    .ends_with("refused: the trace read {part} as {part}, and later as de")
  expect logged_refusal(pages, trace.reversed(), "Hi")
    .ends_with("refused: the trace read {part} as de, and later as {part}")
}

test "a changed input has a message even if the map's results can't be printed" {
  var images = TraceMap<Text, Text, List<u8>>.new()
  _ = images.insert(reads("scale=1 scale=2"), [1]) catch InputChanged(change) {
    expect "{change}" == "the trace read scale as 1, and later as 2"
    return
  }

  panic("the entry was accepted")
}

test "a changed input is held even if its values can't be printed" {
  var themes = TraceMap<Text, Text?, Int>.new()
  trace: [Read<Text, Text?>] = [
    Read { input: "theme", value: none },
    Read { input: "theme", value: "" },
  ]
  expect themes.insert(trace, 1) fails InputChanged { input: "theme", first: none, later: some("") }
}

test "results are compared with ==, so a NaN conflicts with itself" {
  var ratios = TraceMap<Text, Text, F64>.new()
  expect ratios.insert(reads("sold=0"), 0.0 / 0.0)
  expect ratios.insert(reads("sold=0"), 0.0 / 0.0) fails Conflict { agreed: 1, .. }
  expect ratios.size == 1 and ratios.get(_ => "0") is some(ratio) and ratio.is_nan()
}

test "of two results that are == but not identical, the first is kept" {
  var ratios = TraceMap<Text, Text, F64>.new()
  expect ratios.insert(reads("sold=0"), 0.0) and not ratios.insert(reads("sold=0"), -0.0)
  expect ratios.get(_ => "0") is some(ratio) and ratio.bits() == 0
}

test "dropping an input removes just the entries that read it" {
  var pages = greetings()
  expect pages.drop_input("theme") == 0
  expect pages.drop_input("region") == 2 and pages.size == 1
  expect dialog(pages, "language=fr") == "language? Bonjour"
}

test "a dropped entry causes no question and no refusal" {
  var pages = greetings()
  pages.drop_input("region")
  expect dialog(pages, "language=en region=US") == "language? miss"
  expect pages.insert(reads("language=en"), "Hello")

  expect pages.drop_input("language") == 2
  expect dialog(pages, "") == "miss"
  expect pages.insert(reads("theme=dark"), "Boo")
}

test "an input is dropped wherever it was read, and an entry counts once" {
  var pages = Pages.new()
  pages.insert(reads("a=1 x=1 x=1 b=1"), "twice")
  pages.insert(reads("a=2 b=1 c=1 x=2"), "last")
  pages.insert(reads("a=2 b=2"), "never")
  expect pages.drop_input("x") == 2
  expect dialog(pages, "a=1") == "a? miss"
  expect dialog(pages, "a=2 b=1") == "a? b? miss"
  expect dialog(pages, "a=2 b=2") == "a? b? never"
}

test "entries that had repeats are dropped like any others" {
  var pages = Pages.new()
  pages.insert(reads("language=en region=US language=en region=US"), "Howdy")
  pages.insert(reads("language=fr language=fr"), "Bonjour")
  expect pages.drop_input("region") == 1
  expect dialog(pages, "language=en") == "language? miss"
  expect pages.drop_input("language") == 1 and pages.size == 0
}

test "a result that read nothing survives every drop" {
  var pages = Pages.new()
  pages.insert([], "Hi")
  expect pages.drop_input("language") == 0 and dialog(pages, "") == "Hi"
}
