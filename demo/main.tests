import system { FakeStdout }

fn printed() -> Text {
  var stdout = FakeStdout.new()
  with Console = edit stdout { main() }
  stdout.out.utf8_lossy()
}

test "a message's envelope goes out at once, and its body only when it's asked for" {
  expect printed().contains("C: RCPT TO:<nobody@example.com>\nC: DATA\nS: 250 sender ok\n")
  expect printed().contains("S: 354 go ahead\nC: Lunch at noon?\nC: .\nS: 250 queued\n")
  expect not printed().contains("Running late.")
}

test "an outcome prints without its reply" {
  expect printed().contains("    RCPT TO:<nobody@example.com>: failed\n")
  expect printed().contains("    DATA: answered\n")
}

test "the commands that were cut off are told apart" {
  expect printed().ends_with("    DATA: may_have_run\n    QUIT: unsent\n")
}
