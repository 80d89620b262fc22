// What a pipeline remembers about batches, besides which one each command is in.

must only panic explicitly

import ./events { Ticket }

// Names a batch by the ticket of its first command, or the ticket that its first will get. So
// batches are in the same order as their commands, and no two that have any share a name.
internal type Batch = distinct Int

internal fn Batch.starting_at(first: Ticket) -> Batch { Batch(Int(first)) }

internal fn Batch.first_ticket(self) -> Ticket { Ticket(Int(self)) }

// What has become of a batch whose synchronization point hasn't been submitted yet.
internal type Fate =
  | going
  // The commands that join it are `skipped`, but for the synchronization point.
  | failed
  // The commands that join it are `unsent`, and so is the synchronization point.
  | cut

// The batch that the next command will join. It's replaced as a whole when that batch ends.
internal data CurrentBatch {
  id: Batch,
  fate: Fate = :going,
  // Each of its commands before this ticket has its outcome. This batch can grow after it's
  // canceled, and canceling it again mustn't go over those each time.
  open_from: Ticket,
}

internal fn CurrentBatch.starting_at(first: Ticket) -> CurrentBatch {
  CurrentBatch { id: Batch.starting_at(first), open_from: first }
}

// What has happened to batches since the last suspension, and may no longer show in the line.
// Batches are sent and answered in order, so it's enough to know how far each of those has got.
internal data BatchHistory {
  // The last in which a command was sent. While its synchronization point waits, it's half sent
  // and can't be canceled.
  last_sent: Batch? = none,
  // The last in which a command had a reply or was `unconfirmed`, which may be well behind
  // `last_sent`. A suspension has to cut it. Those before it have left the line.
  last_answered: Batch? = none,
  // Those in which a carried command was abandoned while it waited. A suspension has to cut them
  // too, and the entries that show it may have been dropped by then.
  to_cut: Set<Batch> = Set(),
}

// Forgets all of it. The set keeps its memory, since growing it again would take more.
internal fn BatchHistory.clear(edit self) {
  @last_sent = none
  @last_answered = none
  @to_cut.clear()
}
