import ./helpers { events, new_line, rows, sent, simple }

test "a disconnection separates unsent commands from those that may have run" {
  var line = new_line()
  line.submit("a", simple)
  line.submit("b", rows)
  line.submit("c", simple)
  _ = sent(edit line)
  line.submit("d", simple)
  line.receive(:ok, "1")
  line.receive(:row, "2")
  line.disconnect()
  expect line.is_stopped and sent(edit line) == []
  expect events(edit line)
    == ["a answered 1", "#1 part 2", "b may_have_run", "c may_have_run", "d unsent"]
}

test "disconnecting again adds nothing, and late replies are ignored" {
  var line = new_line()
  line.submit("a", simple)
  _ = sent(edit line)
  line.disconnect()
  line.disconnect()
  line.receive(:ok, "1")
  expect events(edit line) == ["a may_have_run"]
}

test "reconnecting cuts off what was in line, and keeps the events that haven't been taken" {
  var line = new_line()
  line.submit("a", rows)
  _ = sent(edit line)
  line.submit("b", simple)
  line.receive(:row, "1")
  line.reconnect()
  expect sent(edit line) == [] and line.in_flight_count() == 0
  line.receive(:ok, "2")
  expect events(edit line) == ["#0 part 1", "a may_have_run", "b unsent", "unexpected 2"]
}

test "a new connection starts with nothing due, and with new tickets" {
  var line = new_line()
  first = line.submit("a", simple)
  _ = sent(edit line)
  if each(false, true) { line.disconnect() }
  line.reconnect()
  expect line.submit("b", simple) != first
  expect sent(edit line) == ["b"]
  line.receive(:ok, "1")
  expect events(edit line) == ["a may_have_run", "b answered 1"]
}
