// Claims about a pipeline's whole life. Nothing imports this file.

import ./ledger { Ledger }
import ./pipeline { Pipeline, Shape, Ticket, Travel, Tries }

pub type Call =
  | submit(Int, Shape<Int>, Travel, Bool, Tries)
  | next_to_send
  | receive(Int, Int)
  | cancel(Ticket)
  | cancel_batch(Ticket)
  | next_event
  | disconnect
  | reconnect
  | suspend
  | resume

// Any calls, in any order and with any shapes and replies, return without a panic. Only
// `Ledger.add` can run out of room, for tickets or for open commands.
pub fn make_calls(unsolicited: [Int], calls: [Call]) {
  claim never panics except [Ledger.add]
  claim terminates

  var line = Pipeline<Int, Int, Int>.new(copy unsolicited)
  for call in calls {
    // `new` starts out this way, and every public method keeps it so.
    invariant line.is_settled()

    match call {
      :submit(command, shape, travel, is_sync_point, tries) =>
        line.submit(command, shape, travel, is_sync_point, tries)
      :next_to_send => _ = line.next_to_send()
      :receive(kind, reply) => receive(edit line, kind, reply)
      :cancel(ticket) => _ = line.cancel(ticket)
      :cancel_batch(ticket) => _ = line.cancel_batch(ticket)
      :next_event => _ = line.next_event()
      :disconnect => line.disconnect()
      :reconnect => line.reconnect()
      :suspend => line.suspend()
      :resume => line.resume()
    }
  }
}

// This is the one call that relies on `is_settled`.
fn receive(edit line: Pipeline<Int, Int, Int>, kind: Int, reply: Int) {
  proved require line.is_settled()
  claim never panics
  claim line.is_settled()

  line.receive(kind, reply)
}
