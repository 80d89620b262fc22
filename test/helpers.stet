// What the programs in this folder share. It has no `main`, so it isn't run as one of them.
//
// The package is proved again for each set of types that a program gives it, which takes about a
// minute. So use one of the two lines below, which cover both numbers and text.
import pipeline { Outcome, Pipeline, Shape, Ticket }

pub type Kind = ok | row | error | notice

pub type NumberLine = Pipeline<Int, Kind, Int>
pub type TextLine = Pipeline<Text, Kind, Text>

pub const simple: Shape<Kind> = Shape<Kind>.one([:ok]).or_error([:error])
pub const batched: Shape<Kind> = Shape<Kind>.one([:ok]).or_error([:error], :skips_batch)

pub fn send_all(edit line: NumberLine) {
  while line.next_to_send() is not none {}
}

// Whether these commands go out, in order and with their own tickets, and then no more.
pub fn sends_just(edit line: NumberLine, numbers: [Int]) -> Bool {
  for number in numbers {
    outgoing = line.next_to_send() else return false
    if outgoing.ticket != Ticket(number) or outgoing.command != number { return false }
  }

  line.next_to_send() is none
}

// Whether the next event gives this command this outcome.
pub fn ends_next<Value: Owned + Equal>(
  edit line: Pipeline<Value, Kind, Value>,
  command: Value,
  outcome: Outcome<Value>,
) -> Bool {
  line.next_event() is some(:finished(finished))
    and finished.command == command
    and finished.outcome == outcome
}

// Takes all the events, which have to be outcomes, and returns how many there were.
pub fn take_outcomes(edit line: NumberLine) -> Int {
  var count = 0
  while line.next_event() is some(event) {
    if event is not :finished(_) { panic("only outcomes were due") }
    count += 1
  }

  count
}
