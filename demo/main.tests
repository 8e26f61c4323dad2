import system { FakeStdout }

test "only the margin is still known at the end" {
  var stdout = FakeStdout.new()
  with Console = edit stdout { main() }
  expect stdout.out.utf8_lossy().lines() == [
    "at the start    width=80 depth=0 step=2",
    "in the if       width=80 depth=1 step=2 margin=4",
    "in the else     width=80 depth=0 step=3 margin=4 spare=9",
    "after both      width=80 margin=4",
    "after the loop  margin=4",
    "lost in it      width=80",
  ]
}
