import system { FakeStdout }

test "each reader sees more of the comment" {
  var stdout = FakeStdout.new()
  with Console = edit stdout { show_comment() }
  expect stdout.out.utf8_lossy().lines() == [
    "At chapter 05: So ██████████████████, ███████████████, and I was sure it would be ███████",
    "At chapter 20: So ÉLODIE IS THE HEIR, ███████████████, and I was sure it would be arsenic",
    "At chapter 31: So ÉLODIE IS THE HEIR, the heir drowns, and I was sure it would be arsenic",
  ]
}

test "one comment is shown through both screens" {
  var stdout = FakeStdout.new()
  with Console = edit stdout { compare_screens() }
  expect stdout.out.utf8_lossy().trim().lines() == [
    "As it's typed: Their faces when Mara’s father is the heir, and Elodie *dies*!",
    "Plain screen:  T████ faces when Mara’s father is the ████, and Elodie *dies*!",
    "Word screen:   Their faces when █████████████ is the ████, and ████████████*!",
  ]
}

test "the search reports its candidates for three readers" {
  var stdout = FakeStdout.new()
  with Console = edit stdout { search_discussion(20_000) }
  report = stdout.out.utf8_lossy()
  expect report.contains("Grouped 500 phrases") and report.count(" candidates (") == 3
}
