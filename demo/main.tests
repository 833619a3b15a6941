import system { FakeLog, FakeStdout }

test "pages are shared, refused and dropped by what they read" {
  var stdout = FakeStdout.new()
  code = with Console = edit stdout, Log = FakeLog.new() { main() }
  expect code == 0
  expect stdout.out.utf8_lossy().lines() == [
    "fr-FR, dark: Bonjour (rendered)",
    "fr-CA, light: Bonjour (cached)",
    "en-US, dark: Howdy (rendered)",
    "en-GB, dark: Hello (rendered)",
    "en-US, light: Howdy (cached)",
    "refused: after 1 identical answer, the new entry gives Salut where a stored one gives "
      + "Bonjour: [language = fr] => Bonjour",
    "dropped 2 pages that read the region",
    "fr-BE, dark: Bonjour (cached)",
    "en-US, dark: Howdy (rendered)",
  ]
}
