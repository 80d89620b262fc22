// Times a million batches of one that are all sent, carried to a new connection and answered there.
// It fails if anything is lost or out of order, or if that takes five seconds.
import pipeline { Pipeline, Shape, Ticket }

const depth = 1_000_000

type Kind = ok | error
type Line = Pipeline<Int, Kind, Int>

const batched: Shape<Kind> = Shape<Kind>.one([:ok]).or_error([:error], :skips_batch)

fn sends_all_in_order(edit line: Line) -> Bool {
  for number in 0..depth {
    outgoing = line.next_to_send() else return false
    if outgoing.ticket != Ticket(number) or outgoing.command != number { return false }
  }

  line.next_to_send() is none
}

fn answers_all_in_order(edit line: Line) -> Bool {
  for number in 0..depth {
    line.receive(:ok, number)
    some(:finished(finished)) = line.next_event() else return false
    if finished.command != number or finished.outcome != :answered(number) { return false }
  }

  line.next_event() is none
}

fn main() -> u8 {
  start = Clock.monotonic()
  var line = Line.new()
  for number in 0..depth { line.submit(number, batched, is_sync_point: true, tries: 2) }
  if not sends_all_in_order(edit line) { return 1 }
  line.suspend()
  line.resume()
  if line.next_event() is not none { return 1 }
  if not sends_all_in_order(edit line) or not answers_all_in_order(edit line) { return 1 }

  elapsed = Clock.monotonic() - start
  Console.print("{depth} commands were carried and answered in {elapsed.ms()} ms")
  if elapsed < 5s { 0 } else { 1 }
}
