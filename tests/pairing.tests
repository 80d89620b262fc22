import pipeline { Shape }
import ./helpers { Kind, Line, events, new_line, rows, sent, simple }

test "commands are sent ahead, and replies pair with them in order" {
  var line = new_line()
  for name in ["a", "b", "c"] { line.submit(name, simple) }
  expect sent(edit line) == ["a", "b", "c"] and line.in_flight_count() == 3
  line.receive(:ok, "1")
  line.receive(:error, "2")
  line.receive(:ok, "3")
  expect events(edit line) == ["a answered 1", "b failed 2", "c answered 3"]
  expect sent(edit line) == [] and line.in_flight_count() == 0
}

test "parts are passed on as they come, and unsolicited messages can fall between them" {
  var line = new_line()
  line.receive(:notice, "early")
  line.submit("a", rows)
  line.submit("b", rows)
  _ = sent(edit line)
  line.receive(:row, "1")
  line.receive(:notice, "between")
  expect events(edit line) == ["unsolicited early", "#0 part 1", "unsolicited between"]
  line.receive(:ok, "2")
  line.receive(:row, "3")
  expect events(edit line) == ["a answered 2", "#1 part 3"]
}

test "every kind that's listed as unsolicited is passed on, and no other" {
  var line = Line.new(unsolicited: [:notice, :ready, :row])
  if each(false, true) { line.reconnect() }
  line.receive(:row, "1")
  line.receive(:ready, "2")
  line.receive(:notice, "3")
  line.receive(:ok, "4")
  expect events(edit line) == ["unsolicited 1", "unsolicited 2", "unsolicited 3", "unexpected 4"]
}

test "no kind is unsolicited unless it's listed" {
  var line = Line.new()
  line.receive(each(Kind.all), "1")
  expect events(edit line) == ["unexpected 1"]
}

test "a kind that the oldest command expects is its reply, even if it can be unsolicited" {
  var line = new_line()
  line.submit("a", Shape<Kind>.one([:notice]))
  _ = sent(edit line)
  line.receive(:notice, "1")
  line.receive(:notice, "2")
  expect events(edit line) == ["a answered 1", "unsolicited 2"]
}

test "a reply that doesn't fit stops the pipeline, even if a later command expects it" {
  var line = new_line()
  line.submit("a", simple)
  line.submit("b", rows)
  _ = sent(edit line)
  line.submit("c", simple)
  line.receive(:row, "1")
  expect line.is_stopped
  expect events(edit line) == ["a may_have_run", "b may_have_run", "c unsent", "unexpected 1"]
}

test "a reply can't answer a command that hasn't been sent" {
  var line = new_line()
  line.submit("a", simple)
  line.receive(:ok, "1")
  expect events(edit line) == ["a unsent", "unexpected 1"]
}

test "a stopped pipeline sends and delivers nothing, and gives new commands back" {
  var line = new_line()
  line.receive(:ok, "1")
  line.submit("a", simple)
  expect sent(edit line) == []
  line.receive(each(Kind.all), "2")
  expect events(edit line) == ["unexpected 1", "a unsent"]
}
