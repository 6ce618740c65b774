import system { FakeLog, FakeStdout }

test "the demo draws a meadow of many poppies" {
  var stdout = FakeStdout.new()
  code = with Console = edit stdout, Log = FakeLog.new() { main() }
  picture = stdout.out.utf8_lossy()
  expect code == 0 and picture.starts_with("<svg ") and picture.ends_with("</svg>\n")
  expect picture.count("#2b2023") > 40
}
