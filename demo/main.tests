import system { FakeStdout }

test "each stop sees only the piece that's in line with the doorway" {
  var stdout = FakeStdout.new()
  with Console = edit stdout { main() }
  printed = stdout.out.utf8_lossy()
  expect printed.lines().filter(line => line.starts_with("From"))
    == ["From x = -3, draw: piano", "From x = 0, draw: table", "From x = 3, draw: sofa"]
}
