import pipeline { Shape }
import ./helpers { Kind, batched, events, new_line, sent, sync }

test "an error skips the rest of its batch, and not the next one" {
  var line = new_line()
  for name in ["a", "b", "c"] { line.submit(name, batched) }
  line.submit("sync", sync, is_sync_point: true)
  line.submit("d", batched)
  _ = sent(edit line)
  line.submit("e", batched)
  line.receive(:ok, "1")
  line.receive(:error, "2")
  expect events(edit line) == ["a answered 1", "b failed 2", "c skipped"]
  line.receive(:ready, "3")
  line.receive(:ok, "4")
  expect events(edit line) == ["sync answered 3", "d answered 4"] and sent(edit line) == ["e"]
}

test "the unsent part of a failed batch is never sent" {
  var line = new_line()
  line.submit("a", batched)
  line.submit("b", batched)
  _ = sent(edit line)
  line.submit("c", batched)
  line.submit("sync", sync, is_sync_point: true)
  line.receive(:error, "1")
  line.submit("d", batched)
  expect events(edit line) == ["a failed 1", "b skipped", "c skipped"]
  expect sent(edit line) == ["sync", "d"]
}

test "commands that join a failed batch are skipped until it ends" {
  var line = new_line()
  line.submit("a", batched)
  _ = sent(edit line)
  line.receive(:error, "1")
  line.submit("b", batched)
  line.submit("sync", sync, is_sync_point: true)
  line.submit("c", batched)
  expect events(edit line) == ["a failed 1", "b skipped"]
  expect sent(edit line) == ["sync", "c"]
}

test "an error at a synchronization point skips nothing" {
  var line = new_line()
  line.submit("sync", sync, is_sync_point: true)
  line.submit("a", batched)
  _ = sent(edit line)
  line.receive(:error, "1")
  line.receive(:ready, "2")
  line.receive(:ok, "3")
  expect events(edit line) == ["#0 part 1", "sync failed 2", "a answered 3"]
}

test "a batch error at a synchronization point ends its answer, even an abandoned one" {
  var line = new_line()
  a = line.submit("a", batched, is_sync_point: true)
  line.submit("b", batched)
  line.submit("c", batched, is_sync_point: true)
  expect sent(edit line) == ["a", "b", "c"]
  is_canceled = each(false, true)
  if is_canceled { expect line.cancel(a) == :canceled }
  line.receive(:error, "e")
  line.receive(:ok, "b")
  line.receive(:ok, "c")
  expect events(edit line)
    == [if is_canceled { "a abandoned" } else { "a failed e" }, "b answered b", "c answered c"]
  expect line.in_flight_count() == 0 and not line.is_stopped
}

test "a batch error partway through a synchronization point's answer skips nothing unsent" {
  var line = new_line()
  shape = Shape<Kind>.one([:header]).then(Shape.one([:row])).then(Shape.one([:done]))
  line.submit("s", shape.or_error([:error], :skips_batch), is_sync_point: true)
  expect sent(edit line) == ["s"]
  line.submit("b", batched)
  line.receive(:header, "h")
  line.receive(:error, "e")
  expect events(edit line) == ["#0 part h", "s failed e"] and line.in_flight_count() == 0
  line.submit("d", batched)
  expect sent(edit line) == ["b", "d"]
  line.receive(:ok, "b")
  line.receive(:ok, "d")
  expect events(edit line) == ["b answered b", "d answered d"]
}

test "only `finishes_answer` lets a synchronization point's answer go on after an error" {
  var line = new_line()
  goes_on = each(true, false)
  shape = Shape<Kind>.one([:ready])
    .or_error([:error], if goes_on { :finishes_answer } else { :skips_batch })

  line.submit("s", shape, is_sync_point: true)
  line.submit("b", batched)
  expect sent(edit line) == ["s", "b"]
  line.receive(:error, "e")
  line.receive(:ready, "r")
  line.receive(:ok, "b")
  if goes_on {
    expect events(edit line) == ["#0 part e", "s failed r", "b answered b"] and not line.is_stopped
  } else {
    expect events(edit line) == ["s failed e", "b may_have_run", "unexpected r"] and line.is_stopped
  }
}

test "an abandoned command's error still skips its batch" {
  var line = new_line()
  a = line.submit("a", batched)
  b = line.submit("b", batched)
  line.submit("c", batched)
  _ = sent(edit line)
  expect line.cancel(a) == :canceled and line.cancel(b) == :canceled
  line.receive(:error, "1")
  expect events(edit line) == ["a abandoned", "b abandoned", "c skipped"]
}

test "a skipped mode change lets the synchronization point out" {
  var line = new_line()
  line.submit("a", batched)
  line.submit("copy", batched, :last)
  line.submit("sync", sync, is_sync_point: true)
  expect sent(edit line) == ["a", "copy"]
  line.receive(:error, "1")
  expect events(edit line) == ["a failed 1", "copy skipped"] and sent(edit line) == ["sync"]
}

test "a synchronization point can be abandoned, but not withdrawn" {
  var line = new_line()
  line.submit("a", batched)
  end = line.submit("sync", sync, is_sync_point: true)
  line.submit("b", batched)
  expect line.cancel(end) == :refused
  expect sent(edit line) == ["a", "sync", "b"] and line.cancel(end) == :canceled
  line.receive(:error, "1")
  line.receive(:ready, "2")
  line.receive(:ok, "3")
  expect events(edit line) == ["sync abandoned", "a failed 1", "b answered 3"]
}

test "a failed batch ends with its connection" {
  var line = new_line()
  line.submit("a", batched)
  _ = sent(edit line)
  line.receive(:error, "1")
  line.reconnect()
  line.submit("b", batched)
  expect sent(edit line) == ["b"]
}

test "a synchronization point that's a batch by itself can be withdrawn" {
  var line = new_line()
  line.submit("a", batched)
  line.submit("sync", sync, is_sync_point: true)
  b = line.submit("b", batched, is_sync_point: true)
  line.submit("c", batched, is_sync_point: true)
  expect line.cancel(b) == :canceled and sent(edit line) == ["a", "sync", "c"]
  line.receive(:error, "1")
  line.receive(:ready, "2")
  line.receive(:ok, "3")
  expect events(edit line) == ["b withdrawn", "a failed 1", "sync answered 2", "c answered 3"]
}

test "a synchronization point can't be withdrawn just because the rest of its batch has ended" {
  var line = new_line()
  a = line.submit("a", batched)
  if each(false, true) {
    expect line.cancel(a) == :canceled and sent(edit line) == []
  } else {
    expect sent(edit line) == ["a"]
    line.receive(each(:ok, :error), "1")
  }

  end = line.submit("sync", sync, is_sync_point: true)
  expect line.cancel(end) == :refused
}

test "reconnecting starts a new batch" {
  var line = new_line()
  if each(false, true) { line.disconnect() }
  line.submit("a", batched)
  line.reconnect()
  b = line.submit("b", batched, is_sync_point: true)
  expect line.cancel(b) == :canceled
}
