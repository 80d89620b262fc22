// Times one answer to a shape that's joined from many pieces, which all have the same error rule.
// It fails if an event is wrong, or if the repeats make it slow.
import pipeline { Shape }
import ./helpers { Kind, NumberLine }

const pieces = 100_000

fn main() -> u8 {
  start = Clock.monotonic()
  var shape = Shape<Kind>.silent()
  for _ in 0..pieces {
    shape = shape.then(Shape<Kind>.one([:ok]).or_error([:error]))
  }

  var line = NumberLine.new(unsolicited: [:notice])
  line.submit(0, shape)
  _ = line.next_to_send()
  for number in 1..=pieces {
    line.receive(:notice, 0)
    line.receive(:ok, number)
  }

  var notices = 0, parts = 0, answers = List<Int>()
  while line.next_event() is some(event) {
    match event {
      :unsolicited(_) => notices += 1
      :part(_, _) => parts += 1
      :finished(finished) if finished.outcome is :answered(reply) => answers.push(reply)
      else => return 1
    }
  }

  elapsed = Clock.monotonic() - start
  Console.print("{notices} notices, {parts} parts and the answers {answers} in {elapsed.ms()} ms")
  if notices == pieces and parts == pieces - 1 and answers == [pieces] and elapsed < 1s {
    0
  } else {
    1
  }
}
