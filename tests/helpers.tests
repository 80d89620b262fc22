// A small protocol for the tests, whose commands and replies are both text.
import pipeline { Event, Outcome, Pipeline, Shape, Ticket, Tries }

pub type Kind = ok | header | row | done | error | fatal | busy | ready | notice
pub type Line = Pipeline<Text, Kind, Text>

pub const simple: Shape<Kind> = Shape<Kind>.one([:ok]).or_error([:error])
pub const rows: Shape<Kind> = Shape<Kind>.many([:row], until: [:ok]).or_error([:error])
pub const batched: Shape<Kind> = Shape<Kind>.one([:ok]).or_error([:error], :skips_batch)
pub const sync: Shape<Kind> = Shape<Kind>.one([:ready]).or_error([:error], :finishes_answer)
pub const silent: Shape<Kind> = Shape<Kind>.silent()

pub fn new_line() -> Line { Line.new(unsolicited: [:notice]) }

// Submits a command for each letter, with the last as the synchronization point.
pub fn submit_batch(edit line: Line, names: Str, tries: Tries = 1) -> List<Ticket> {
  List.filled_by(names.size, at => {
    line.submit(names[at..at + 1], batched, is_sync_point: at == names.size - 1, tries: tries)
  })
}

pub fn send_first(edit line: Line, count: Size) {
  for _ in 0..count { expect line.next_to_send() is not none }
}

// Sends all that can go, and returns it.
pub fn sent(edit line: Line) -> List<Text> {
  var commands = List<Text>()
  while line.next_to_send() is some(outgoing) { commands.push(outgoing.command) }
  commands
}

// Takes all the events, and describes each one.
pub fn events(edit line: Line) -> List<Text> {
  var lines = List<Text>()
  while line.next_event() is some(event) { lines.push(describe(event)) }
  lines
}

fn describe(event: Event<Text, Text>) -> Text {
  match event {
    :part(ticket, reply) => "#{Int(ticket)} part {reply}"
    :finished(finished) => "{finished.command} {describe_outcome(finished.outcome)}"
    :unsolicited(reply) => "unsolicited {reply}"
    :unexpected(reply) => "unexpected {reply}"
  }
}

fn describe_outcome(outcome: Outcome<Text>) -> Text {
  match outcome {
    :answered(reply) => "answered {reply}"
    :failed(reply) => "failed {reply}"
    else => "{outcome}"
  }
}
