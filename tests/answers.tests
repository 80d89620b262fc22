// Builds shapes of any length, and plays the server's side of an answer to each. No two stages
// share a kind, so a reply that's taken for the wrong stage stops the pipeline.
import pipeline { AfterError, Event, Finished, Outcome, Pipeline, Shape, Ticket }

type Few = Int where 0 <= it <= 3
type Kind = part_of(Int) | end_of(Int) | error | pong

// How one piece of a shape is built. `many` holds the number of parts that the server sends.
type Piece = one | many(Few) | twice
type Pieces = List<Piece> where 1 <= it.size <= 5

// An error, which comes in place of the reply at this position, counted around the answer.
data Fault { position: u8, after: AfterError }

fn shape_of(pieces: [Piece]) -> Shape<Kind> {
  var shape = Shape<Kind>.silent()
  for at, piece in pieces {
    shape = shape.then(match piece {
      :one => Shape<Kind>.one([:end_of(at)])
      :many(_) => Shape<Kind>.many([:part_of(at)], until: [:end_of(at)])
      :twice => Shape<Kind>.exactly(2, [:end_of(at)])
    })
  }

  shape
}

// The replies of each stage, when nothing goes wrong.
fn stages_of(pieces: [Piece]) -> List<List<Kind>> {
  var stages = List<List<Kind>>()
  for at, piece in pieces {
    if piece is :twice { stages.push([:end_of(at)]) }
    parts = if piece is :many(count) { count } else { 0 }
    stages.push(List.filled(parts, Kind.part_of(at)) + [Kind.end_of(at)])
  }

  stages
}

fn finished(ticket: Ticket, command: Str, outcome: Outcome<Kind>) -> Event<Text, Kind> {
  :finished(Finished { ticket, command, outcome })
}

test "an answer of any shape ends where the server ends it, and fails if it had an error" (
  pieces: Pieces,
  fault: Fault?,
  is_sync_point: Bool,
  is_canceled: Bool,
) {
  stages = stages_of(pieces)
  var replies = stages.flat_map(stage => stage), skips_batch = false
  if fault is some(error) {
    replies.truncate(Int(error.position) % replies.size)
    replies.push(:error)
    skips_batch = error.after == :skips_batch and not is_sync_point
    if error.after == :finishes_answer { replies.extend(stages[stages.size - 1]) }
  }

  var line = Pipeline<Text, Kind, Kind>.new()
  shape = shape_of(pieces).or_error([:error], fault?.after else :ends_answer)
  query = line.submit("query", shape, :pipelined, is_sync_point)
  ping = line.submit("ping", Shape<Kind>.one([:pong]))
  while line.next_to_send() is not none {}
  if is_canceled { expect line.cancel(query) == :canceled }
  for reply in replies { line.receive(reply, reply) }
  if not skips_batch { line.receive(:pong, :pong) }

  if is_canceled {
    expect line.next_event() == finished(query, "query", :abandoned)
  } else {
    for reply in replies[..replies.size - 1] { expect line.next_event() == :part(query, reply) }
    last = replies[replies.size - 1]
    outcome: Outcome<Kind> = if fault is none { :answered(last) } else { :failed(last) }
    expect line.next_event() == finished(query, "query", outcome)
  }

  expect line.next_event()
    == finished(ping, "ping", if skips_batch { :skipped } else { :answered(:pong) })
  expect line.next_event() is none and not line.is_stopped
}
