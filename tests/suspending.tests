import pipeline { Ticket, Tries }
import sim
import tasks
import ./helpers {
  Line, batched, events, new_line, rows, send_first, sent, silent, simple, submit_batch,
}

fn suspend_and_resume(edit line: Line) {
  line.suspend()
  line.resume()
}

test "suspending cuts the unsent half of a batch, and carries the next one" {
  var line = new_line()
  line.submit("a", batched)
  expect sent(edit line) == ["a"]
  line.submit("s", batched, is_sync_point: true)
  line.submit("b", batched, is_sync_point: true)
  line.suspend()
  expect events(edit line) == ["a may_have_run", "s unsent"] and sent(edit line) == []
  line.resume()
  expect sent(edit line) == ["b"]
}

test "a batch that has failed is cut, however often the pipeline is suspended" {
  var line = new_line()
  line.submit("a", batched)
  _ = sent(edit line)
  line.receive(:error, "e")
  for _ in 0..each(1, 2) { suspend_and_resume(edit line) }
  line.submit("b", batched)
  line.submit("s", batched, is_sync_point: true)
  line.submit("c", batched)
  expect events(edit line) == ["a failed e", "b unsent", "s unsent"] and sent(edit line) == ["c"]
}

test "an unconfirmed command cuts its batch" {
  var line = new_line()
  line.submit("a", silent)
  _ = sent(edit line)
  line.submit("s", batched, is_sync_point: true)
  line.suspend()
  expect events(edit line) == ["a unconfirmed", "s unsent"]
}

test "suspending does nothing to a stopped pipeline, nor resuming to a running one" {
  var line = new_line()
  line.submit("a", simple)
  _ = sent(edit line)
  line.resume()
  expect line.in_flight_count() == 1 and events(edit line) == []
  line.disconnect()
  line.suspend()
  expect line.is_stopped and not line.is_suspended
}

test "commands with a try left keep their tickets and their places" {
  var line = new_line(), tickets = List<Ticket>()
  for name in ["a", "b", "c", "d", "e"] {
    tickets += submit_batch(edit line, name, if name is "b" | "d" { 2 } else { 1 })
  }

  send_first(edit line, 4)
  line.receive(:ok, "a")
  line.suspend()
  expect events(edit line) == ["a answered a", "c may_have_run"]
  expect line.in_flight_count() == 0 and sent(edit line) == []
  expect line.is_suspended and not line.is_stopped
  line.receive(:ok, "late")
  line.receive(:notice, "late")
  expect events(edit line) == []

  tickets += submit_batch(edit line, "f")
  line.resume()
  for (at, name) in [(1, "b"), (3, "d"), (4, "e"), (5, "f")] {
    expect line.next_to_send() is some(next) and next.ticket == tickets[at] and next.command == name
  }

  for name in ["b", "d", "e", "f"] { line.receive(:ok, name) }
  expect events(edit line) == ["b answered b", "d answered d", "e answered e", "f answered f"]
}

test "a reply or a used-up try cuts a whole batch" {
  var line = new_line()
  _ = submit_batch(edit line, "abs", 2)
  line.submit("c", batched, tries: 2)
  line.submit("d", batched)
  _ = submit_batch(edit line, "t", 2)
  _ = submit_batch(edit line, "eu", 2)
  count = each(5, 4)
  send_first(edit line, count)
  line.receive(:ok, "a")
  suspend_and_resume(edit line)
  first: List<Text> = ["a answered a", "b may_have_run", "s may_have_run"]
  if count == 5 {
    expect events(edit line) == first + ["c may_have_run", "d may_have_run", "t unsent"]
    expect sent(edit line) == ["e", "u"]
  } else {
    expect events(edit line) == first and sent(edit line) == ["c", "d", "t", "e", "u"]
  }
}

test "a part or an abandoned command cuts its batch, and a withdrawn one doesn't" {
  var line = new_line()
  line.submit("a", rows, is_sync_point: true, tries: 2)
  b = submit_batch(edit line, "bcs", 2)[0]
  d = submit_batch(edit line, "det", 2)[0]
  expect line.cancel(d) == :canceled and sent(edit line) == ["a", "b", "c", "s", "e", "t"]
  expect line.cancel(b) == :canceled
  line.receive(:row, "r")
  suspend_and_resume(edit line)
  expect events(edit line) == [
    "d withdrawn", "b abandoned", "#0 part r", "a may_have_run", "c may_have_run", "s may_have_run",
  ]
  expect sent(edit line) == ["e", "t"]
}

test "only sending uses a try" {
  var line = new_line()
  _ = submit_batch(edit line, "a", 3)
  for _ in 0..3 {
    suspend_and_resume(edit line)
    expect events(edit line) == [] and sent(edit line) == ["a"]
  }

  suspend_and_resume(edit line)
  expect events(edit line) == ["a may_have_run"] and sent(edit line) == []
}

// The batch [a b s], whose tickets are 0 to 2, has been sent once and carried.
fn carried_line(tries: Tries = 2) -> Line {
  var line = new_line()
  _ = submit_batch(edit line, "abs", tries)
  _ = sent(edit line)
  line.suspend()
  line
}

test "a carried command may have run, even if it's skipped this time" {
  var line = carried_line()
  line.resume()
  send_first(edit line, 1)
  line.receive(:error, "e")
  expect sent(edit line) == ["s"]
  line.receive(:ok, "s")
  expect events(edit line) == ["a failed e", "b may_have_run", "s answered s"]
}

test "canceling a carried command abandons it, and the rest of its batch goes on" {
  var line = carried_line()
  expect line.cancel(Ticket(1)) == :canceled and line.cancel(Ticket(2)) == :refused
  line.resume()
  expect sent(edit line) == ["a", "s"]
  line.receive(:ok, "a")
  line.receive(:ok, "s")
  expect events(edit line) == ["b abandoned", "a answered a", "s answered s"]
}

test "disconnecting ends carried commands, and the suspension" {
  var line = carried_line()
  _ = submit_batch(edit line, "c")
  line.disconnect()
  expect events(edit line) == ["a may_have_run", "b may_have_run", "s may_have_run", "c unsent"]
  expect line.is_stopped and not line.is_suspended
  line.resume()
  expect line.is_stopped and events(edit line) == [] and sent(edit line) == []
}

test "a command that was abandoned while it waited cuts its batch at the next suspension" {
  var line = carried_line(3)
  expect line.cancel(Ticket(1)) == :canceled
  line.suspend()  // It's still suspended, so this does nothing.
  expect events(edit line) == ["b abandoned"]
  line.resume()
  send_first(edit line, each(0, 1, 2))
  line.suspend()
  expect events(edit line) == ["a may_have_run", "s may_have_run"]
}

test "what's submitted later shares the fate of its batch" {
  var line = new_line()
  line.submit("a", batched, tries: 2)
  _ = sent(edit line)
  (is_answered, reconnects) = each((true, false), (false, false), (true, true))
  if is_answered {
    line.receive(:ok, "a")
    expect events(edit line) == ["a answered a"]
  }

  line.suspend()
  if reconnects { line.reconnect() } else { line.resume() }
  _ = submit_batch(edit line, "bs")
  _ = submit_batch(edit line, "c")
  if reconnects {
    expect events(edit line) == [] and sent(edit line) == ["b", "s", "c"]
  } else if is_answered {
    expect events(edit line) == ["b unsent", "s unsent"] and sent(edit line) == ["c"]
  } else {
    expect events(edit line) == [] and sent(edit line) == ["a", "b", "s", "c"]
  }
}

test "a mode change holds the line whether it's cut or carried" {
  var line = new_line()
  tries: Tries = each(1, 2)
  mode = line.submit("m", batched, :last, is_sync_point: true, tries: tries)
  _ = submit_batch(edit line, "g")
  h = submit_batch(edit line, "h")[0]
  expect line.cancel(h) == :canceled and events(edit line) == ["h withdrawn"]
  expect sent(edit line) == ["m"]
  suspend_and_resume(edit line)
  if tries == 2 {
    expect sent(edit line) == ["m"] and line.cancel(mode) == :refused
    line.receive(:ok, "m")
  }

  expect sent(edit line) == []
  expect events(edit line) == [if tries == 2 { "m answered m" } else { "m may_have_run" }]
  expect sent(edit line) == ["g"]
}

test "a carried mode change can be canceled until it's sent again" {
  var line = new_line()
  mode = line.submit("m", batched, :alone, is_sync_point: true, tries: 2)
  _ = submit_batch(edit line, "g")
  _ = sent(edit line)
  suspend_and_resume(edit line)
  expect line.cancel(mode) == :canceled and sent(edit line) == []
  expect events(edit line) == ["m abandoned"] and sent(edit line) == ["g"]
}

fn submit_with(tries: Int) {
  var line = new_line()
  line.submit("a", simple, tries: tries)
}

test "a command has at least one try" {
  sim.allow_panics(1)
  expect tasks.isolated(() => submit_with(each(0, -1))) fails tasks.StopReport { .. }
}
