import ./helpers { batched, events, new_line, sent, silent, simple }

test "suspending cuts the unsent half of a batch, and carries the next one" {
  var line = new_line()
  line.submit("a", batched)
  expect sent(edit line) == ["a"]
  line.submit("s", batched, is_sync_point: true)
  line.submit("b", batched, is_sync_point: true)
  line.suspend()
  expect events(edit line) == ["a may_have_run", "s unsent"] and sent(edit line) == []
  line.resume()
  expect sent(edit line) == ["b"]
}

test "a batch that has failed is cut, however often the pipeline is suspended" {
  var line = new_line()
  line.submit("a", batched)
  _ = sent(edit line)
  line.receive(:error, "e")
  for _ in 0..each(1, 2) {
    line.suspend()
    line.resume()
  }

  line.submit("b", batched)
  line.submit("s", batched, is_sync_point: true)
  line.submit("c", batched)
  expect events(edit line) == ["a failed e", "b unsent", "s unsent"] and sent(edit line) == ["c"]
}

test "an unconfirmed command cuts its batch" {
  var line = new_line()
  line.submit("a", silent)
  _ = sent(edit line)
  line.submit("s", batched, is_sync_point: true)
  line.suspend()
  expect events(edit line) == ["a unconfirmed", "s unsent"]
}

test "suspending does nothing to a stopped pipeline, nor resuming to a running one" {
  var line = new_line()
  line.submit("a", simple)
  _ = sent(edit line)
  line.resume()
  expect line.in_flight_count() == 1 and events(edit line) == []
  line.disconnect()
  line.suspend()
  expect line.is_stopped and not line.is_suspended
}
