// Withdraws commands in every way while the line can't move, with too little memory to keep
// anything for each of them.
import pipeline { Ticket, Travel }
import tasks
import ./helpers { Line, events, new_line, sent, simple }

// Even their tickets would take more than twice the limit.
const withdrawals = 20_000
const little_memory = tasks.Limits { memory: 64_000 }

type Cause = suspension | mode_change | waiting_to_travel_alone | full_window
type Few = Int where 1 <= it <= 4

data Outage {
  cause: Cause,
  travel: Travel,
  batch_size: Few,
  ends_batches: Bool,
  // How many batches are waiting when one is canceled, and whether that's the newest or the oldest.
  backlog: Few,
  cancels_newest: Bool,
}

// "A" is waiting, and can't be sent yet.
fn stuck_line(cause: Cause) -> Line {
  var line = new_line()
  line.submit("first", simple, if cause == :mode_change { :last } else { :pipelined }, true)
  expect sent(edit line) == ["first"]
  line.submit(
    "A",
    simple,
    if cause == :waiting_to_travel_alone { :alone } else { :pipelined },
    true,
  )
  if cause == :suspension { line.suspend() }
  _ = events(edit line)
  line
}

// If batches aren't ended, they're all one, so its commands are canceled singly.
fn withdraw(edit line: Line, batch: [Ticket], outage: Outage) {
  if outage.ends_batches and batch.size > 1 {
    expect line.cancel_batch(batch[0]) == :canceled
  } else {
    for ticket in batch { expect line.cancel(ticket) == :canceled }
  }

  for ticket in batch {
    expect line.next_event() is some(:finished(finished))
      and finished.ticket == ticket
      and finished.outcome == :withdrawn
  }
}

// Returns what's sent once the outage is over.
fn sit_out(outage: Outage) -> List<Text> {
  var line = stuck_line(outage.cause), backlog = List<List<Ticket>>()
  for _ in 0..withdrawals / outage.batch_size {
    backlog.push(List.filled_by(outage.batch_size, at => {
      line.submit(
        "late",
        simple,
        outage.travel,
        outage.ends_batches and at == outage.batch_size - 1,
      )
    }))

    if backlog.size == outage.backlog {
      batch = backlog.remove(if outage.cancels_newest { backlog.size - 1 } else { 0 })
      withdraw(edit line, batch, outage)
    }
  }

  for batch in backlog { withdraw(edit line, batch, outage) }
  line.submit("B", simple)
  line.resume()
  var written = List<Text>()
  loop {
    while line.in_flight_count() > 0 { line.receive(:ok, "ok") }
    _ = events(edit line)
    written.push(line.next_to_send()?.command else return written)
  }
}

test "withdrawn commands keep no memory, however they're withdrawn" (outage: Outage) {
  expect tasks.isolated(little_memory, () => sit_out(outage)) == ["A", "B"]
}
