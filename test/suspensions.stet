// Times many suspensions of a long line, for each history that the line may have and each thing
// that may happen between them. Those touch a few commands each, and the rest just go on waiting.
// It fails if an outcome goes missing, or as soon as one run of them has taken two seconds.
import pipeline { Ticket }
import random
import ./helpers { NumberLine, send_all, simple, take_outcomes }

const depth = 100_000
const suspensions = 30_000

type History =
  | just_submitted
  | one_batch
  | mode_changes
  | some_withdrawn
  | all_carried
  | some_abandoned
  | long_batch_begun

type Between = nothing | submit | send | answer | cancel_in_flight | cancel_anywhere

fn line_with(history: History) -> NumberLine {
  var line = NumberLine.new()
  for number in 0..depth {
    line.submit(
      number,
      simple,
      if history == :mode_changes { :last } else { :pipelined },
      is_sync_point: history != :one_batch and (history != :long_batch_begun or number > depth / 3),
      tries: Int.max_value(),
    )
  }

  if history is :all_carried | :some_abandoned {
    send_all(edit line)
    line.suspend()
    line.resume()
  }

  if history is :some_withdrawn | :some_abandoned {
    for number in 1..depth / 3 { _ = line.cancel(Ticket(number)) }
  }

  if history == :long_batch_begun { act(edit line, :answer, Ticket(0)) }
  line
}

fn act(edit line: NumberLine, between: Between, anywhere: Ticket) {
  match between {
    :nothing => {}
    :submit => line.submit(0, simple, is_sync_point: true)
    :send => _ = line.next_to_send()
    :answer => if line.next_to_send() is not none { line.receive(:ok, 0) }
    :cancel_in_flight => if line.next_to_send() is some(sent) { _ = line.cancel(sent.ticket) }
    :cancel_anywhere => _ = line.cancel(anywhere)
  }
}

fn is_quick(history: History, between: Between) -> Bool {
  var line = line_with(history), rng = random.new(1), outcomes = 0
  deadline = Clock.monotonic() + 2s
  for _ in 0..suspensions {
    act(edit line, between, Ticket(rng.below(depth)))
    line.suspend()
    line.resume()
    outcomes += take_outcomes(edit line)
    if Clock.monotonic() >= deadline { return false }
  }

  line.disconnect()
  outcomes + take_outcomes(edit line) == depth + if between == :submit { suspensions } else { 0 }
}

fn main() -> u8 {
  var failures = 0
  for history in History.all {
    for between in Between.all {
      start = Clock.monotonic()
      is_passed = is_quick(history, between)
      elapsed = Clock.monotonic() - start
      Console.print("{history}, {between}: passed: {is_passed}, in {elapsed.ms()} ms")
      if not is_passed { failures += 1 }
    }
  }

  if failures == 0 { 0 } else { 1 }
}
