import system { FakeLog, FakeStdout }

test "the hue lasts through black and gray, and the picture is drawn" {
  var stdout = FakeStdout.new()
  with Console = edit stdout, Log = FakeLog.new() { main() }
  printed = stdout.out.utf8_lossy()
  expect printed.contains("#000000      0   0   0 210  50   0 100\n")
  expect printed.contains("#808080    128 128 128 210   0  50 100\n")
  expect printed.contains("#ff88004d  255 136   0  32 100 100  30\n")
  expect printed.contains("It was #6699cc, and is now #e67e2267.")
  expect printed.count("▀") == 78 * 23
}
