import system { FakeEnv, FakeLog, FakeStdout }

test "the demo draws the motif under its chords, and says where it came from" {
  var stdout = FakeStdout.new()
  code = with Console = edit stdout, Log = FakeLog.new(), Env = FakeEnv.new() { main() }
  printed = stdout.out.utf8_lossy()
  expect code == 0 and printed.starts_with("Phrase 0\n")
  expect printed.contains("  C4  O=  .") and printed.contains("  beat 0: notes 0 to 4\n")
  expect printed.contains("Phrase 0\n      C               Am              F               G\n")
  expect printed.contains("Phrase 3\n      F               C               Dm              G\n")
  expect printed.contains("Phrase 0, regrown") and printed.count("regrown") == 1
}
