// Times a million commands in several patterns, and fails if an outcome goes missing.
import pipeline { Shape, Ticket, Travel }
import random
import ./helpers { Kind, NumberLine, send_all, take_outcomes }

const depth = 1_000_000

const rows: Shape<Kind> = Shape<Kind>.many([:row], until: [:ok]).or_error([:error], :skips_batch)

fn submit_all(edit line: NumberLine, count: Size, travel: Travel) -> List<Ticket> {
  List.filled_by(count, number => line.submit(number, rows, travel))
}

type Job =
  | one_at_a_time
  | all_ahead
  | cancel_at_random
  | cancel_modes
  | cancel_batch
  | cancel_batch_as_it_grows
  | skip_batch
  | disconnect
  | cut_batch

// Returns the number of outcomes.
fn run(job: Job, count: Size) -> Int {
  var line = NumberLine.new(), outcomes = 0
  if job == :one_at_a_time {
    for number in 0..count {
      line.submit(number, rows)
      send_all(edit line)
      line.receive(:ok, number)
      outcomes += take_outcomes(edit line)
    }

    return outcomes
  }

  // Half of these stay in flight, and the other half stay waiting.
  if job == :cancel_batch_as_it_grows {
    for number in 0..count {
      ticket = line.submit(number, rows)
      if number < count / 2 { send_all(edit line) }
      _ = line.cancel_batch(ticket)
    }

    return take_outcomes(edit line)
  }

  var tickets = submit_all(edit line, count, if job == :cancel_modes { :alone } else { :pipelined })
  send_all(edit line)
  if job is :cancel_at_random | :cancel_modes {
    var rng = random.new(1)
    rng.shuffle(edit tickets)
    for ticket in tickets { _ = line.cancel(ticket) }
  }

  if job == :cancel_batch { _ = line.cancel_batch(tickets[0]) }
  if job == :skip_batch { line.receive(:error, 0) }
  if job == :disconnect { line.disconnect() }
  if job == :cut_batch { line.suspend() }
  while line.in_flight_count() > 0 {
    line.receive(:ok, 0)
    outcomes += take_outcomes(edit line)
  }

  outcomes + take_outcomes(edit line)
}

fn main() -> u8 {
  for job in Job.all {
    start = Clock.monotonic()
    outcomes = run(job, depth)
    Console.print("{job}: {outcomes} outcomes in {(Clock.monotonic() - start).ms()} ms")
    if outcomes != depth { return 1 }
  }

  0
}
