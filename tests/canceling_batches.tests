import pipeline { Ticket }
import ./helpers { Line, batched, events, new_line, rows, send_first, sent, silent, submit_batch }

test "a batch that hasn't been sent is withdrawn, by any of its tickets" {
  var line = new_line()
  _ = submit_batch(edit line, "a")
  tickets = submit_batch(edit line, "bcs")
  _ = submit_batch(edit line, "d")
  expect line.cancel_batch(tickets[each(0..3)]) == :canceled
  expect events(edit line) == ["b withdrawn", "c withdrawn", "s withdrawn"]
  expect sent(edit line) == ["a", "d"]
  line.receive(:ok, "a")
  line.receive(:ok, "d")
  expect events(edit line) == ["a answered a", "d answered d"]
}

test "what's left of a batch in flight is abandoned, and its answers are swallowed" {
  var line = new_line()
  line.submit("a", batched)
  line.submit("b", rows)
  s = line.submit("s", batched, is_sync_point: true)
  _ = submit_batch(edit line, "d")
  expect sent(edit line) == ["a", "b", "s", "d"]
  line.receive(:ok, "a")
  line.receive(:row, "r")
  expect line.cancel_batch(s) == :canceled
  expect events(edit line) == ["a answered a", "#1 part r", "b abandoned", "s abandoned"]
  expect line.in_flight_count() == 3
  line.receive(:row, "q")
  line.receive(:ok, "b")
  line.receive(:ok, "s")
  expect events(edit line) == []
  line.receive(:ok, "d")
  expect events(edit line) == ["d answered d"]
}

test "only a ticket that has no outcome cancels its batch" {
  var line = new_line()
  tickets = submit_batch(edit line, "abs")
  _ = submit_batch(edit line, "d")
  expect line.cancel(tickets[1]) == :canceled and events(edit line) == ["b withdrawn"]
  expect line.cancel_batch(each(tickets[1], Ticket(4), Ticket(-1))) == :already_finished
  expect events(edit line) == []
  expect line.cancel_batch(tickets[0]) == :canceled
  expect events(edit line) == ["a withdrawn", "s withdrawn"]
  expect line.cancel_batch(tickets[0]) == :already_finished
  expect events(edit line) == [] and sent(edit line) == ["d"]
}

test "later commands join a batch that was canceled before it was ended" {
  var line = new_line()
  a = line.submit("a", batched)
  line.submit("b", batched)
  expect line.cancel_batch(a) == :canceled and events(edit line) == ["a withdrawn", "b withdrawn"]
  _ = submit_batch(edit line, "cs")
  expect sent(edit line) == ["c", "s"]
  line.receive(:ok, "c")
  line.receive(:ok, "s")
  expect events(edit line) == ["c answered c", "s answered s"]
}

test "carried batches can be canceled while the pipeline is suspended" {
  var line = new_line()
  b = submit_batch(edit line, "abs", 2)[1]
  t = submit_batch(edit line, "ct", 2)[1]
  _ = submit_batch(edit line, "d", 2)
  send_first(edit line, 3)
  line.suspend()
  expect line.cancel_batch(b) == :canceled and line.cancel_batch(t) == :canceled
  expect events(edit line)
    == ["a abandoned", "b abandoned", "s abandoned", "c withdrawn", "t withdrawn"]
  line.resume()
  expect sent(edit line) == ["d"]
  line.receive(:ok, "d")
  expect events(edit line) == ["d answered d"]
}

test "a batch that's half sent is refused, and goes on" {
  var line = new_line()
  tickets = submit_batch(edit line, "abs")
  _ = submit_batch(edit line, "d")
  send_first(edit line, 1)
  expect line.cancel_batch(tickets[each(0..3)]) == :refused
  expect events(edit line) == [] and sent(edit line) == ["b", "s", "d"]
  expect line.cancel_batch(tickets[0]) == :canceled
}

test "a batch is still half sent when all that was sent has its outcome" {
  var line = new_line()
  ending = each("answered", "failed", "abandoned", "unconfirmed")
  a = line.submit("a", if ending == "unconfirmed" { silent } else { batched })
  expect sent(edit line) == ["a"]
  if ending == "answered" { line.receive(:ok, "1") }
  if ending == "failed" { line.receive(:error, "1") }
  if ending == "abandoned" { expect line.cancel_batch(a) == :canceled }
  expect events(edit line).size == 1
  s = line.submit("s", batched, is_sync_point: true)
  expect line.cancel_batch(s) == :refused and sent(edit line) == ["s"]
}

test "a carried batch is only half sent once it has begun on the new connection" {
  var line = new_line()
  a = submit_batch(edit line, "as", 2)[0]
  send_first(edit line, each(1, 2))
  line.suspend()
  line.resume()
  has_begun = each(false, true)
  if has_begun { send_first(edit line, 1) }
  expect line.cancel_batch(a) == if has_begun { :refused } else { :canceled }
}

test "a batch that hasn't been ended can be canceled partway through sending" {
  var line = new_line()
  line.submit("a", batched)
  b = line.submit("b", batched)
  send_first(edit line, 1)
  expect line.cancel_batch(b) == :canceled and events(edit line) == ["a abandoned", "b withdrawn"]
  _ = submit_batch(edit line, "cs")
  line.receive(:error, "e")
  expect events(edit line) == ["c skipped"] and sent(edit line) == ["s"]
}

test "a mode change in flight refuses its own batch, and no other" {
  var line = new_line()
  x = submit_batch(edit line, "x")[0]
  a = line.submit("a", batched)
  line.submit("mode", batched, :last, is_sync_point: true)
  y = submit_batch(edit line, "y")[0]
  expect sent(edit line) == ["x", "a", "mode"]
  expect line.cancel_batch(a) == :refused and events(edit line) == []
  expect line.cancel_batch(x) == :canceled and line.cancel_batch(y) == :canceled
  expect events(edit line) == ["x abandoned", "y withdrawn"]
}

test "a mode change that's withdrawn with its batch holds the line until its outcome is taken" {
  var line = new_line()
  line.submit("mode", batched, each(:last, :alone))
  s = line.submit("s", batched, is_sync_point: true)
  _ = submit_batch(edit line, "d")
  expect line.cancel_batch(s) == :canceled and sent(edit line) == []
  expect events(edit line) == ["mode withdrawn", "s withdrawn"] and sent(edit line) == ["d"]
}

test "a batch ends at its synchronization point, even one that's already abandoned" {
  var line = new_line()
  tickets = submit_batch(edit line, "as")
  _ = submit_batch(edit line, "dt")
  send_first(edit line, 3)
  expect line.cancel(tickets[1]) == :canceled and line.cancel_batch(tickets[0]) == :canceled
  expect events(edit line) == ["s abandoned", "a abandoned"] and sent(edit line) == ["t"]
  line.receive(:error, "e")
  for name in ["s", "d", "t"] { line.receive(:ok, name) }
  expect events(edit line) == ["d answered d", "t answered t"]
}

test "once a carried batch is canceled, the next suspension cuts what has joined it" {
  var line = new_line()
  a = line.submit("a", batched, tries: 3)
  _ = sent(edit line)
  line.suspend()
  expect line.cancel_batch(a) == :canceled
  _ = submit_batch(edit line, "bs", 3)
  line.resume()
  expect events(edit line) == ["a abandoned"] and sent(edit line) == ["b", "s"]
  line.suspend()
  expect events(edit line) == ["b may_have_run", "s may_have_run"]
}
