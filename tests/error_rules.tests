// Shapes that have several error rules.
import pipeline { AfterError, Shape }
import sim
import tasks
import ./helpers { Kind, batched, events, new_line, sent }

const header: Shape<Kind> = Shape<Kind>.one([:header])
const row: Shape<Kind> = Shape<Kind>.one([:row])
const done: Shape<Kind> = Shape<Kind>.one([:done])

fn is_refused(build: fn() -> Shape<Kind>) -> Bool {
  sim.allow_panics(1)
  _ = tasks.isolated(() => build()) catch tasks.StopReport(_) { return true }
  false
}

test "a join can't give one kind of error two rules, however deep they are" {
  expect is_refused(() => header.or_error([:error]).then(done.or_error([:error], :skips_batch)))
  expect is_refused(() => batched.then(row).then(done.or_error([:error], :finishes_answer)))
}

test "`or_error` can't change a kind's rule" {
  expect is_refused(() => done.or_error([:error]).or_error([:error], :skips_batch))
  expect is_refused(() => batched.or_error([:error]))
  either = Shape<Kind>.one([:ok]).or_error([:error, :fatal])
  expect is_refused(() => either.or_error([:busy, :fatal], :finishes_answer))
}

test "a rule can be repeated, and another kind can have another rule" {
  var line = new_line()
  rest = done.or_error([:error]).or_error([:fatal], :skips_batch)
  line.submit("a", header.or_error([:error]).then(rest))
  line.submit("b", batched)
  line.submit("s", batched, is_sync_point: true)
  expect sent(edit line) == ["a", "b", "s"]
  line.receive(:header, "h")
  if each(false, true) {
    line.receive(:fatal, "f")
    line.receive(:ok, "s")
    expect events(edit line) == ["#0 part h", "a failed f", "b skipped", "s answered s"]
  } else {
    line.receive(:error, "e")
    line.receive(:ok, "b")
    line.receive(:ok, "s")
    expect events(edit line) == ["#0 part h", "a failed e", "b answered b", "s answered s"]
  }
}

// With so few kinds of error, two rules often name the same one.
table ErrorKind | kind: Kind {
  error         | :error
  fatal         | :fatal
  busy          | :busy
}

// The calls that build a shape.
type Recipe = one | join(Recipe, Recipe) | or_error(Recipe, List<ErrorKind>, AfterError)

fn shape_of(recipe: Recipe) -> Shape<Kind> {
  match recipe {
    :one => done
    :join(first, second) => shape_of(first).then(shape_of(second))
    :or_error(inner, errors, after) =>
      shape_of(inner).or_error(errors.map(error => error.kind), after)
  }
}

// Every rule that a recipe gives this kind of error.
fn rules_for(recipe: Recipe, error: ErrorKind) -> List<AfterError> {
  match recipe {
    :one => []
    :join(first, second) => rules_for(first, error) + rules_for(second, error)
    :or_error(inner, errors, after) =>
      rules_for(inner, error) + errors.filter(each => each == error).map(_ => after)
  }
}

// The events when a reply of this kind is the first, and another command is in the same batch.
fn events_after(shape: Shape<Kind>, kind: Kind) -> List<Text> {
  var line = new_line()
  line.submit("a", shape)
  line.submit("b", batched)
  _ = sent(edit line)
  line.receive(kind, "e")
  events(edit line)
}

test "a shape is refused just when its rules conflict, and otherwise obeys them all" (
  recipe: Recipe,
) {
  has_conflict = ErrorKind.all.any(error => Set.of(rules_for(recipe, error)).size > 1)
  expect is_refused(() => shape_of(recipe)) == has_conflict
  if has_conflict { return }

  for error in ErrorKind.all {
    expected: List<Text> = match rules_for(recipe, error).first() {
      some(:ends_answer) => ["a failed e"]
      some(:finishes_answer) => ["#0 part e"]
      some(:skips_batch) => ["a failed e", "b skipped"]
      none => ["a may_have_run", "b may_have_run", "unexpected e"]
    }

    expect events_after(shape_of(recipe), error.kind) == expected
  }
}
