import pipeline { Ticket }
import ./helpers { events, new_line, rows, sent, simple }

test "a command that's canceled in time is never sent" {
  var line = new_line()
  line.submit("a", simple)
  b = line.submit("b", simple)
  line.submit("c", simple)
  expect line.cancel(b) == :canceled
  expect sent(edit line) == ["a", "c"]
  line.receive(:ok, "1")
  line.receive(:ok, "2")
  expect events(edit line) == ["b withdrawn", "a answered 1", "c answered 2"]
}

test "the rest of an abandoned command's answer is swallowed" {
  var line = new_line()
  a = line.submit("a", rows)
  line.submit("b", rows)
  _ = sent(edit line)
  line.receive(:row, "1")
  expect line.cancel(a) == :canceled
  expect events(edit line) == ["#0 part 1", "a abandoned"] and line.in_flight_count() == 2
  line.receive(:row, "2")
  line.receive(:notice, "3")
  line.receive(each(:ok, :error), "4")
  line.receive(:ok, "5")
  expect events(edit line) == ["unsolicited 3", "b answered 5"]
}

test "an abandoned command's answer still has to fit its shape" {
  var line = new_line()
  a = line.submit("a", simple)
  line.submit("b", rows)
  _ = sent(edit line)
  _ = line.cancel(a)
  line.receive(:row, "1")
  expect events(edit line) == ["a abandoned", "b may_have_run", "unexpected 1"]
}

test "canceling does nothing to a command that has its outcome, or with a made-up ticket" {
  var line = new_line()
  a = line.submit("a", simple)
  b = line.submit("b", simple)
  _ = sent(edit line)
  line.receive(:ok, "1")
  _ = line.cancel(b)
  expect line.cancel(each(a, b, Ticket(2), Ticket(-1))) == :already_finished
  expect events(edit line) == ["a answered 1", "b abandoned"]
}

test "a timeout that's left from the last connection cancels nothing on this one" {
  var line = new_line()
  a = line.submit("a", simple)
  line.reconnect()
  line.submit("b", simple)
  expect line.cancel(a) == :already_finished
  expect sent(edit line) == ["b"]
}
