// Caches a rendered page. It depends on the language, and for English on the region too, while the
// visitors' other settings make no difference.

import tracemap { Read, TraceMap }

type Setting = language | region | theme

data Visitor { language: Text, region: Text, theme: Text }

fn Visitor.get(self, setting: Setting) -> Text {
  match setting {
    :language => @language
    :region => @region
    :theme => @theme
  }
}

// The renderer sees a visitor only through this, so it can't read a setting without leaving a
// trace.
type Recorder { visitor: Visitor, reads: List<Read<Setting, Text>> = [] }

fn Recorder.get(edit self, setting: Setting) -> Text {
  value = @visitor.get(setting)
  @reads.push(Read { input: setting, value })
  value
}

fn render(edit settings: Recorder) -> Text {
  if settings.get(:language) == "fr" { return "Bonjour" }
  if settings.get(:region) == "US" { "Howdy" } else { "Hello" }
}

type Pages = TraceMap<Setting, Text, Text>

fn serve(edit pages: Pages, visitor: Visitor) {
  who = "{visitor.language}-{visitor.region}, {visitor.theme}"
  if pages.get(setting => visitor.get(setting)) is some(page) {
    Console.print("{who}: {page} (cached)")
    return
  }

  var recorder = Recorder { visitor }
  page = render(edit recorder)
  pages.insert(recorder.reads, page)
  Console.print("{who}: {page} (rendered)")
}

fn main() {
  var pages = Pages.new()
  serve(edit pages, Visitor { language: "fr", region: "FR", theme: "dark" })
  serve(edit pages, Visitor { language: "fr", region: "CA", theme: "light" })
  serve(edit pages, Visitor { language: "en", region: "US", theme: "dark" })
  serve(edit pages, Visitor { language: "en", region: "GB", theme: "dark" })
  serve(edit pages, Visitor { language: "en", region: "US", theme: "light" })

  // Two French pages with the same trace mean that a renderer used something that it didn't record.
  _ = pages.insert([Read { input: :language, value: "fr" }], "Salut") catch conflict {
    Console.print("refused: {conflict}")
  }

  Console.print("dropped {pages.drop_input(:region)} pages that read the region")
  serve(edit pages, Visitor { language: "fr", region: "BE", theme: "dark" })
  serve(edit pages, Visitor { language: "en", region: "US", theme: "dark" })
}
