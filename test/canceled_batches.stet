// Times canceling every second batch of a long line, newest first, before and after it's sent.
// It fails if anything is lost or out of order, or if either run takes five seconds.
import pipeline { Outcome, Ticket }
import ./helpers { NumberLine, batched, ends_next, sends_just }

const batch_count = 300_000
const batch_size = 3
const depth = batch_count * batch_size

fn is_canceled(batch: Int) -> Bool { batch % 2 == 1 }

fn cancels_every_second_batch(edit line: NumberLine, outcome: Outcome<Int>) -> Bool {
  for batch in reverse 0..batch_count {
    if not is_canceled(batch) { continue }
    first = batch * batch_size
    if line.cancel_batch(Ticket(first + 1)) != :canceled { return false }
    for number in first..first + batch_size {
      if not ends_next(edit line, number, outcome) { return false }
    }
  }

  line.next_event() is none
}

fn answers_those_kept(edit line: NumberLine, sent: [Int]) -> Bool {
  for number in sent {
    line.receive(:ok, number)
    if is_canceled(number / batch_size) { continue }
    if not ends_next(edit line, number, :answered(number)) { return false }
  }

  line.next_event() is none and line.in_flight_count() == 0
}

fn runs_correctly(sends_first: Bool) -> Bool {
  var line = NumberLine.new()
  all = List.filled_by(depth, number => number)
  for number in all {
    line.submit(number, batched, is_sync_point: number % batch_size == batch_size - 1)
  }

  if sends_first {
    sends_just(edit line, all)
      and cancels_every_second_batch(edit line, :abandoned)
      and answers_those_kept(edit line, all)
  } else {
    kept = all.filter(number => not is_canceled(number / batch_size))
    cancels_every_second_batch(edit line, :withdrawn)
      and sends_just(edit line, kept)
      and answers_those_kept(edit line, kept)
  }
}

fn main() -> u8 {
  for sends_first in [false, true] {
    start = Clock.monotonic()
    if not runs_correctly(sends_first) { return 1 }
    elapsed = Clock.monotonic() - start
    place = if sends_first { "in flight" } else { "waiting" }
    Console.print("half of {batch_count} batches {place} were canceled in {elapsed.ms()} ms")
    if elapsed >= 5s { return 1 }
  }

  0
}
