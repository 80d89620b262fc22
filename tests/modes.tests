import pipeline { Shape, Travel }
import ./helpers { Kind, Line, batched, events, new_line, rows, sent, silent, simple, sync }

test "a command that travels alone has nothing ahead of it or behind it" {
  var line = new_line()
  line.submit("a", simple)
  line.submit("mode", rows, :alone)
  line.submit("b", simple)
  expect sent(edit line) == ["a"]
  line.receive(:ok, "1")
  expect sent(edit line) == ["mode"]
  line.receive(:row, "2")
  line.receive(:notice, "3")
  expect events(edit line) == ["a answered 1", "#1 part 2", "unsolicited 3"]
  expect sent(edit line) == []
  line.receive(:ok, "4")
  expect events(edit line) == ["mode answered 4"]
  expect sent(edit line) == ["b"]
}

test "a command that travels last can follow others" {
  var line = new_line()
  line.submit("a", simple)
  line.submit("mode", simple, :last)
  line.submit("b", simple)
  expect sent(edit line) == ["a", "mode"]
  line.receive(:ok, "1")
  expect events(edit line) == ["a answered 1"] and sent(edit line) == []
}

test "nothing is sent until the user has seen how the mode change went" {
  var line = new_line()
  line.submit("STARTTLS", simple, each(:last, :alone))
  line.submit("password", simple)
  _ = sent(edit line)
  line.receive(:error, "no")
  expect sent(edit line) == []
  expect events(edit line) == ["STARTTLS failed no"]
  line.disconnect()
  expect events(edit line) == ["password unsent"]
}

test "a mode change that fails doesn't stop the pipeline" {
  var line = new_line()
  line.submit("AUTH", simple, each(:last, :alone))
  line.submit("QUIT", simple)
  _ = sent(edit line)
  line.receive(:error, "no")
  expect events(edit line) == ["AUTH failed no"] and sent(edit line) == ["QUIT"]
  line.receive(:ok, "bye")
  expect events(edit line) == ["QUIT answered bye"] and not line.is_stopped
}

test "a reply that's smuggled in behind a mode change answers nothing" {
  var line = new_line()
  line.submit("STARTTLS", simple, :alone)
  line.submit("password", simple)
  _ = sent(edit line)
  line.receive(:ok, "go")
  line.receive(:ok, "forged")
  expect events(edit line) == ["STARTTLS answered go", "password unsent", "unexpected forged"]
}

// STARTTLS has been sent, and LOGIN is behind it.
fn starting_tls(shape: Shape<Kind> = simple, travel: Travel = :alone) -> Line {
  var line = new_line()
  line.submit("STARTTLS", shape, travel, is_sync_point: true)
  line.submit("LOGIN", simple, is_sync_point: true)
  expect sent(edit line) == ["STARTTLS"]
  line
}

test "a notice that's forged behind STARTTLS stops the pipeline" {
  (shape, outcome) = each((simple, "answered begin"), (silent, "unconfirmed"))
  var line = starting_tls(shape)
  if not shape.is_silent() { line.receive(:ok, "begin") }
  line.receive(:notice, "forged")
  expect line.is_stopped
  expect events(edit line) == ["STARTTLS {outcome}", "LOGIN unsent", "unexpected forged"]
  expect sent(edit line) == []
}

test "taking an earlier event doesn't let a forged notice through" {
  var line = starting_tls()
  line.receive(:notice, "early")
  line.receive(:ok, "begin")
  expect line.next_event() == :unsolicited("early")
  line.receive(:notice, "forged")
  expect events(edit line) == ["STARTTLS answered begin", "LOGIN unsent", "unexpected forged"]
}

test "a notice is passed on before STARTTLS's answer, and after its outcome is taken" {
  var line = starting_tls()
  line.receive(:notice, "before")
  line.receive(:ok, "begin")
  expect events(edit line) == ["unsolicited before", "STARTTLS answered begin"]
  line.receive(:notice, "after")
  expect events(edit line) == ["unsolicited after"] and sent(edit line) == ["LOGIN"]
}

test "a notice is passed on behind a mode change that failed" {
  var line = starting_tls()
  line.receive(:error, "no")
  line.receive(:notice, "n")
  expect events(edit line) == ["STARTTLS failed no", "unsolicited n"]
  expect sent(edit line) == ["LOGIN"]
}

test "a notice is passed on behind a mode change that travels last" {
  var line = starting_tls(travel: :last)
  line.receive(:ok, "begin")
  line.receive(:notice, "n")
  expect events(edit line) == ["STARTTLS answered begin", "unsolicited n"]
  expect sent(edit line) == ["LOGIN"]
}

test "a notice is passed on if STARTTLS was answered before a suspension" {
  var line = starting_tls()
  line.receive(:ok, "begin")
  line.suspend()
  line.resume()
  line.receive(:notice, "n")
  expect events(edit line) == ["STARTTLS answered begin", "unsolicited n"]
  expect sent(edit line) == ["LOGIN"]
}

test "a notice is passed on if STARTTLS was answered before a reconnection" {
  var line = starting_tls()
  line.receive(:ok, "begin")
  line.reconnect()
  line.receive(:notice, "n")
  expect events(edit line) == ["STARTTLS answered begin", "LOGIN unsent", "unsolicited n"]
  expect not line.is_stopped
}

test "a command that travels alone waits for an abandoned one's answer" {
  var line = new_line()
  a = line.submit("a", simple)
  _ = sent(edit line)
  _ = line.cancel(a)
  line.submit("mode", simple, :alone)
  expect sent(edit line) == []
  line.receive(:ok, "1")
  expect sent(edit line) == ["mode"]
}

test "a mode change can be withdrawn, but not abandoned" {
  var line = new_line()
  line.submit("a", simple)
  first = line.submit("first", simple, :alone)
  second = line.submit("second", simple, :last)
  line.submit("b", simple)
  expect sent(edit line) == ["a"] and line.cancel(first) == :canceled
  expect events(edit line) == ["first withdrawn"]
  expect sent(edit line) == ["second"] and line.cancel(second) == :refused
  expect events(edit line) == [] and sent(edit line) == []
  line.receive(:ok, "1")
  line.receive(:ok, "2")
  expect line.cancel(second) == :already_finished
  expect events(edit line) == ["a answered 1", "second answered 2"]
}

test "a mode change that was cut off doesn't hold up the next connection" {
  var line = new_line()
  line.submit("mode", Shape<Kind>.many([:row], until: []), :alone)
  _ = sent(edit line)
  line.reconnect()
  line.submit("a", simple)
  expect events(edit line) == ["mode may_have_run"] and sent(edit line) == ["a"]
}

test "a mode change that's skipped before it's sent still holds back what's behind it" {
  var line = new_line()
  line.submit("a", batched)
  expect sent(edit line) == ["a"]
  fails_first = each(false, true)
  if fails_first { line.receive(:error, "1") }
  line.submit("STARTTLS", simple, each(:last, :alone))
  line.submit("sync", sync, is_sync_point: true)
  line.submit("password", simple)
  if not fails_first { line.receive(:error, "1") }
  expect sent(edit line) == []
  expect events(edit line) == ["a failed 1", "STARTTLS skipped"]
  expect sent(edit line) == ["sync", "password"]
}

test "a withdrawn mode change holds back what's behind it, and not what's ahead" {
  var line = new_line()
  line.submit("a", simple)
  mode = line.submit("STARTTLS", simple, each(:last, :alone))
  line.submit("password", simple)
  expect line.cancel(mode) == :canceled
  expect sent(edit line) == ["a"]
  expect events(edit line) == ["STARTTLS withdrawn"] and sent(edit line) == ["password"]
}

test "an unsent mode change holds the next connection until its outcome is taken" {
  var line = new_line()
  if each(false, true) { line.disconnect() }
  line.submit("STARTTLS", simple, each(:last, :alone))
  line.reconnect()
  line.submit("password", simple)
  expect sent(edit line) == []
  expect events(edit line) == ["STARTTLS unsent"] and sent(edit line) == ["password"]
}
