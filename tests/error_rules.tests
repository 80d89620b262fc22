// Shapes that have several error rules.
import pipeline { Shape }
import sim
import tasks
import ./helpers { Kind, batched, events, new_line, sent }

const header: Shape<Kind> = Shape<Kind>.one([:header])
const row: Shape<Kind> = Shape<Kind>.one([:row])
const done: Shape<Kind> = Shape<Kind>.one([:done])

fn is_refused(build: fn() -> Shape<Kind>) -> Bool {
  sim.allow_panics(1)
  _ = tasks.isolated(() => build()) catch tasks.StopReport(_) { return true }
  false
}

test "a join can't give one kind of error two rules, however deep they are" {
  expect is_refused(() => header.or_error([:error]).then(done.or_error([:error], :skips_batch)))
  expect is_refused(() => batched.then(row).then(done.or_error([:error], :finishes_answer)))
}

test "`or_error` can't change a kind's rule" {
  expect is_refused(() => done.or_error([:error]).or_error([:error], :skips_batch))
  expect is_refused(() => batched.or_error([:error]))
  either = Shape<Kind>.one([:ok]).or_error([:error, :fatal])
  expect is_refused(() => either.or_error([:busy, :fatal], :finishes_answer))
}

test "a rule can be repeated, and another kind can have another rule" {
  var line = new_line()
  rest = done.or_error([:error]).or_error([:fatal], :skips_batch)
  line.submit("a", header.or_error([:error]).then(rest))
  line.submit("b", batched)
  line.submit("s", batched, is_sync_point: true)
  expect sent(edit line) == ["a", "b", "s"]
  line.receive(:header, "h")
  if each(false, true) {
    line.receive(:fatal, "f")
    line.receive(:ok, "s")
    expect events(edit line) == ["#0 part h", "a failed f", "b skipped", "s answered s"]
  } else {
    line.receive(:error, "e")
    line.receive(:ok, "b")
    line.receive(:ok, "s")
    expect events(edit line) == ["#0 part h", "a failed e", "b answered b", "s answered s"]
  }
}
