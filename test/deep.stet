// Times a million commands in several patterns, and fails if an outcome goes missing.
import pipeline { Shape, Ticket, Travel }
import random
import ./helpers { Kind, NumberLine, send_all, take_outcomes }

const depth = 1_000_000

const rows: Shape<Kind> = Shape<Kind>.many([:row], until: [:ok]).or_error([:error], :skips_batch)

// Submits every command, and then sends all that can go.
fn fill(edit line: NumberLine, travel: Travel = :pipelined) -> ignorable List<Ticket> {
  tickets = List.filled_by(depth, number => line.submit(number, rows, travel))
  send_all(edit line)
  tickets
}

// Answers whatever is in flight, and returns the number of outcomes.
fn drain(edit line: NumberLine) -> Int {
  var outcomes = 0
  while line.in_flight_count() > 0 {
    line.receive(:ok, 0)
    outcomes += take_outcomes(edit line)
  }

  outcomes + take_outcomes(edit line)
}

// Each of the jobs below is given an empty line, and returns the number of outcomes.

fn one_at_a_time(edit line: NumberLine) -> Int {
  var outcomes = 0
  for number in 0..depth {
    line.submit(number, rows)
    send_all(edit line)
    line.receive(:ok, number)
    outcomes += take_outcomes(edit line)
  }

  outcomes
}

fn all_ahead(edit line: NumberLine) -> Int {
  fill(edit line)
  drain(edit line)
}

fn cancel_at_random(edit line: NumberLine, travel: Travel) -> Int {
  var tickets = fill(edit line, travel), rng = random.new(1)
  rng.shuffle(edit tickets)
  for ticket in tickets { _ = line.cancel(ticket) }
  drain(edit line)
}

fn cancel_batch(edit line: NumberLine) -> Int {
  tickets = fill(edit line)
  _ = line.cancel_batch(tickets[0])
  drain(edit line)
}

// Half of these stay in flight, and the other half stay waiting.
fn cancel_batch_as_it_grows(edit line: NumberLine) -> Int {
  for number in 0..depth {
    ticket = line.submit(number, rows)
    if number < depth / 2 { send_all(edit line) }
    _ = line.cancel_batch(ticket)
  }

  take_outcomes(edit line)
}

fn skip_batch(edit line: NumberLine) -> Int {
  fill(edit line)
  line.receive(:error, 0)
  drain(edit line)
}

fn disconnect(edit line: NumberLine) -> Int {
  fill(edit line)
  line.disconnect()
  drain(edit line)
}

fn cut_batch(edit line: NumberLine) -> Int {
  fill(edit line)
  line.suspend()
  drain(edit line)
}

fn passes(name: Str, job: fn(edit NumberLine) -> Int) -> Bool {
  start = Clock.monotonic()
  var line = NumberLine.new()
  outcomes = job(edit line)
  Console.print("{name}: {outcomes} outcomes in {(Clock.monotonic() - start).ms()} ms")
  outcomes == depth
}

fn main() -> u8 {
  is_passed = passes("one_at_a_time", one_at_a_time)
    and passes("all_ahead", all_ahead)
    and passes("cancel_at_random", (edit line) => cancel_at_random(edit line, :pipelined))
    and passes("cancel_modes", (edit line) => cancel_at_random(edit line, :alone))
    and passes("cancel_batch", cancel_batch)
    and passes("cancel_batch_as_it_grows", cancel_batch_as_it_grows)
    and passes("skip_batch", skip_batch)
    and passes("disconnect", disconnect)
    and passes("cut_batch", cut_batch)

  if is_passed { 0 } else { 1 }
}
