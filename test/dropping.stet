// Times a long line whose connection keeps dropping. It fails if an outcome is wrong, or as soon as
// a run has taken five seconds.
import pipeline { Tries }
import ./helpers { NumberLine, ends_next, simple }

const depth = 1_000_000
const window = 16
const answers_per_connection = 100

fn works_through_line(tries: Tries, deadline: MonotonicTime) -> Bool {
  var line = NumberLine.new(), written = Deque<Int>(), oldest = 0, answers = 0
  for number in 0..depth {
    line.submit(number, simple, is_sync_point: true, tries: tries)
  }

  while oldest < depth {
    while line.in_flight_count() < window and line.next_to_send() is some(outgoing) {
      written.push_back(outgoing.command)
    }

    line.receive(:ok, written.pop_front() else return false)
    if not ends_next(edit line, oldest, :answered(oldest)) { return false }
    oldest += 1
    answers += 1
    if answers % answers_per_connection != 0 { continue }

    line.suspend()
    line.resume()
    if tries == 1 {
      for number in written {
        if not ends_next(edit line, number, :may_have_run) { return false }
      }

      oldest += written.size
    }

    written.clear()
    if Clock.monotonic() >= deadline { return false }
  }

  line.next_event() is none and line.next_to_send() is none
}

fn main() -> u8 {
  for tries in [3, 1] {
    start = Clock.monotonic()
    is_done = works_through_line(tries, start + 5s)
    elapsed = Clock.monotonic() - start
    Console.print("{depth} commands, tries: {tries}, done: {is_done}, in {elapsed.ms()} ms")
    if not is_done { return 1 }
  }

  0
}
