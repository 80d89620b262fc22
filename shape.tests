type Kind = header | row | done | ready | error

// Returns what the last of these replies does. Each of the others has to continue the answer.
fn last_fit(shape: Shape<Kind>, kinds: [Kind], is_sync_point: Bool = false) -> Fit {
  var fit = Fit.continues(Progress {})
  for kind in kinds {
    :continues(progress) = fit else panic("the answer ended early")
    fit = shape.fit(progress, kind, is_sync_point)
  }

  fit
}

const rows: Shape<Kind> = Shape<Kind>.one([:header]).then(Shape.many([:row], until: [:done]))

test "a single reply can be of any of the listed kinds, and no other" {
  shape = Shape<Kind>.one([:done, :ready])
  expect last_fit(shape, [each(:done, :ready)]) == :completes
  expect last_fit(shape, [each(:header, :row, :error)]) == :misfit
}

test "a multipart answer has any number of parts" {
  expect last_fit(rows, [:header, :done]) == :completes
  expect last_fit(rows, [:header, :row, :row, :done]) == :completes
  expect last_fit(rows, [:header, :row]) is :continues(_)
}

test "stages come in order" {
  expect last_fit(rows, [each(:row, :done)]) == :misfit
  expect last_fit(rows, [:header, :row, :header]) == :misfit
}

test "a counted answer ends with its last reply" {
  shape = Shape<Kind>.exactly(3, [:row])
  expect last_fit(shape, [:row, :row]) is :continues(_)
  expect last_fit(shape, [:row, :row, :row]) == :completes
}

test "an error can end an answer at any point" {
  expect last_fit(rows.or_error([:error]), [:error]) == :fails_command
  expect last_fit(rows.or_error([:error]), [:header, :row, :error]) == :fails_command
}

test "after some errors, the last stage still has to come" {
  shape = rows.then(Shape.one([:ready])).or_error([:error], :finishes_answer)
  expect last_fit(shape, [:header, :error, :ready]) == :fails_command
  expect last_fit(shape, [:error, :error, :ready]) == :fails_command
  expect last_fit(shape, [:header, :error, :row]) == :misfit
  expect last_fit(shape, [:header, :done, :ready]) == :completes
}

test "an error fails its batch, unless it comes at a synchronization point" {
  shape = Shape<Kind>.one([:ready]).or_error([:error], :skips_batch)
  expect last_fit(shape, [:error]) == :fails_batch
  expect last_fit(shape, [:error], is_sync_point: true) == :fails_command
}

// A header, rows until they're done, and then more rows until the server is ready.
const three_stages: Shape<Kind> = rows.then(Shape.many([:row], until: [:ready]))

test "an answer that has had an error still fails after more parts" {
  shape = three_stages.or_error([:error], :finishes_answer)
  expect last_fit(shape, [:header, :error, :row, :ready]) == :fails_command
}

test "an error that doesn't end the answer goes straight to its last stage" {
  is_sync_point = each(false, true)
  shape = three_stages.or_error([:error], :finishes_answer)
  expect last_fit(shape, [:error, :ready], is_sync_point) == :fails_command
  expect last_fit(shape, [:error, each(:header, :done)], is_sync_point) == :misfit
}

test "joined shapes share their errors" {
  shape = Shape<Kind>.one([:header]).then(Shape<Kind>.one([:done]).or_error([:error]))
  expect last_fit(shape, [:error]) == :fails_command
}

test "a kind that's listed twice is an end, then a part, and then an error" {
  shape = Shape<Kind>.many([:row, :done], until: [:done]).or_error([:row, :done, :error])
  expect last_fit(shape, [:row, :done]) == :completes
  expect last_fit(shape, [:error]) == :fails_command
}
