// Times a million batches of one that are all sent, carried to a new connection and answered there.
// It fails if anything is lost or out of order, or if that takes five seconds.
import ./helpers { NumberLine, batched, ends_next, sends_just }

const depth = 1_000_000

fn answers_all_in_order(edit line: NumberLine) -> Bool {
  for number in 0..depth {
    line.receive(:ok, number)
    if not ends_next(edit line, number, :answered(number)) { return false }
  }

  line.next_event() is none
}

fn main() -> u8 {
  start = Clock.monotonic()
  var line = NumberLine.new()
  all = List.filled_by(depth, number => number)
  for number in all { line.submit(number, batched, is_sync_point: true, tries: 2) }
  if not sends_just(edit line, all) { return 1 }
  line.suspend()
  line.resume()
  if line.next_event() is not none { return 1 }
  if not sends_just(edit line, all) or not answers_all_in_order(edit line) { return 1 }

  elapsed = Clock.monotonic() - start
  Console.print("{depth} commands were carried and answered in {elapsed.ms()} ms")
  if elapsed < 5s { 0 } else { 1 }
}
