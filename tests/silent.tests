import pipeline { Shape }
import sim
import tasks
import ./helpers { Kind, batched, events, new_line, sent, silent, simple, sync }

test "a silent command is done once nothing is ahead of it, and takes no reply" {
  var line = new_line()
  line.submit("first", silent)
  line.submit("a", simple)
  line.submit("second", silent)
  line.submit("third", silent)
  line.submit("b", simple)
  expect events(edit line) == [] and sent(edit line) == ["first", "a", "second", "third", "b"]
  expect events(edit line) == ["first unconfirmed"]
  line.receive(:ok, "1")
  line.receive(:ok, "2")
  expect events(edit line)
    == ["a answered 1", "second unconfirmed", "third unconfirmed", "b answered 2"]
}

test "a silent command is skipped with its batch, which a silent one can end" {
  var line = new_line()
  line.submit("a", batched)
  line.submit("flush", silent)
  line.submit("end", silent, is_sync_point: true)
  line.submit("sync", sync, is_sync_point: true)
  _ = sent(edit line)
  line.receive(:error, "1")
  line.receive(:ready, "2")
  expect events(edit line) == ["a failed 1", "flush skipped", "end unconfirmed", "sync answered 2"]
}

test "a silent mode change holds the line until its outcome is taken" {
  var line = new_line()
  line.submit("mode", silent, :alone)
  line.submit("a", simple)
  expect sent(edit line) == ["mode"]
  expect events(edit line) == ["mode unconfirmed"] and sent(edit line) == ["a"]
}

test "a silent command can't expect an error" {
  sim.allow_panics(1)
  expect tasks.isolated(() => silent.or_error([:error])) fails tasks.StopReport { .. }
}

test "joining a silent shape to another adds no reply" {
  var line = new_line()
  line.submit("a", silent.then(silent), is_sync_point: true)
  line.submit("b", Shape<Kind>.one([:ok]).then(silent), is_sync_point: true)
  expect sent(edit line) == ["a", "b"]
  line.receive(:ok, "b")
  expect events(edit line) == ["a unconfirmed", "b answered b"]
}

fn oks(count: Int) -> Shape<Kind> { Shape<Kind>.exactly(count, [:ok]) }

test "a count of 0 can't stand in for a silent shape" {
  sim.allow_panics(1)
  expect tasks.isolated(() => oks(0)) fails tasks.StopReport { .. }
}
