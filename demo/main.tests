import system { FakeLog, FakeStdout }

const quotes = ascii_set("'\"")

test "the demo draws a meadow of many poppies" {
  var stdout = FakeStdout.new()
  code = with Console = edit stdout, Log = FakeLog.new() { main() }
  picture = stdout.out.utf8_lossy()
  expect code == 0 and picture.starts_with("<svg ") and picture.ends_with("</svg>\n")
  expect picture.count("#2b2023") > 40
}

// The field is the whole picture, and the margin is 20.
test "the demo keeps everything that it draws clear of the border" {
  var stdout = FakeStdout.new()
  _ = with Console = edit stdout, Log = FakeLog.new() { main() }
  picture = stdout.out.utf8_lossy()
  for shape in picture.split_text("<circle ").list()[1..] {
    numbers = shape.split_in(quotes).filter_map(word => word.to_int())
    (x, y, radius) = (numbers[0], numbers[1], numbers[2])
    expect min(x, y) - radius >= 20 and x + radius <= 9980 and y + radius <= 6580
  }
}
