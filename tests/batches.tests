import ./helpers { batched, events, new_line, sent, sync }

test "an error skips the rest of its batch, and not the next one" {
  var line = new_line()
  for name in ["a", "b", "c"] { line.submit(name, batched) }
  line.submit("sync", sync, is_sync_point: true)
  line.submit("d", batched)
  _ = sent(edit line)
  line.submit("e", batched)
  line.receive(:ok, "1")
  line.receive(:error, "2")
  expect events(edit line) == ["a answered 1", "b failed 2", "c skipped"]
  line.receive(:ready, "3")
  line.receive(:ok, "4")
  expect events(edit line) == ["sync answered 3", "d answered 4"] and sent(edit line) == ["e"]
}

test "the unsent part of a failed batch is never sent" {
  var line = new_line()
  line.submit("a", batched)
  line.submit("b", batched)
  _ = sent(edit line)
  line.submit("c", batched)
  line.submit("sync", sync, is_sync_point: true)
  line.receive(:error, "1")
  line.submit("d", batched)
  expect events(edit line) == ["a failed 1", "b skipped", "c skipped"]
  expect sent(edit line) == ["sync", "d"]
}

test "commands that join a failed batch are skipped until it ends" {
  var line = new_line()
  line.submit("a", batched)
  _ = sent(edit line)
  line.receive(:error, "1")
  line.submit("b", batched)
  line.submit("sync", sync, is_sync_point: true)
  line.submit("c", batched)
  expect events(edit line) == ["a failed 1", "b skipped"]
  expect sent(edit line) == ["sync", "c"]
}

test "an error at a synchronization point skips nothing" {
  var line = new_line()
  line.submit("sync", sync, is_sync_point: true)
  line.submit("a", batched)
  _ = sent(edit line)
  line.receive(:error, "1")
  line.receive(:ready, "2")
  line.receive(:ok, "3")
  expect events(edit line) == ["#0 part 1", "sync failed 2", "a answered 3"]
}

test "an abandoned command's error still skips its batch" {
  var line = new_line()
  a = line.submit("a", batched)
  b = line.submit("b", batched)
  line.submit("c", batched)
  _ = sent(edit line)
  expect line.cancel(a) == :canceled and line.cancel(b) == :canceled
  line.receive(:error, "1")
  expect events(edit line) == ["a abandoned", "b abandoned", "c skipped"]
}

test "a skipped mode change lets the synchronization point out" {
  var line = new_line()
  line.submit("a", batched)
  line.submit("copy", batched, :last)
  line.submit("sync", sync, is_sync_point: true)
  expect sent(edit line) == ["a", "copy"]
  line.receive(:error, "1")
  expect events(edit line) == ["a failed 1", "copy skipped"] and sent(edit line) == ["sync"]
}

test "a synchronization point can be abandoned, but not withdrawn" {
  var line = new_line()
  line.submit("a", batched)
  end = line.submit("sync", sync, is_sync_point: true)
  line.submit("b", batched)
  expect line.cancel(end) == :refused
  expect sent(edit line) == ["a", "sync", "b"] and line.cancel(end) == :canceled
  line.receive(:error, "1")
  line.receive(:ready, "2")
  line.receive(:ok, "3")
  expect events(edit line) == ["sync abandoned", "a failed 1", "b answered 3"]
}

test "a failed batch ends with its connection" {
  var line = new_line()
  line.submit("a", batched)
  _ = sent(edit line)
  line.receive(:error, "1")
  line.reconnect()
  line.submit("b", batched)
  expect sent(edit line) == ["b"]
}
