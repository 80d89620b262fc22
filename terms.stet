// The terms that the pipeline's claims are written in. None of this is compiled.

part of pipeline

// Whether a reply of this kind fits the answer that's due next.
pub spec fn Pipeline.expects<Command: Owned, Kind: Owned + Equal, Reply: Owned>(
  self,
  kind: Kind,
) -> Bool {
  @in_flight.first() is some(head) and head.shape.expects(head.progress, kind)
}

// Whether this is the command that was submitted with this ticket.
pub spec fn Pipeline.is_ticket_of(self, ticket: Ticket, command: Command) -> Bool {
  @ledger.is_ticket_of(ticket, command)
}

// The tickets that `next_to_send` has returned so far.
pub spec fn Pipeline.sent(self) -> [Ticket] { @ledger.sent }

// Those that it has returned since the pipeline was last suspended.
pub spec fn Pipeline.sent_here(self) -> [Ticket] { @ledger.sent_here }

// The tickets of the commands that were sent, and then carried to another connection.
pub spec fn Pipeline.sent_earlier(self) -> [Ticket] { @ledger.sent_earlier }

// The tickets of the outcomes that `next_event` has returned so far.
pub spec fn Pipeline.reported(self) -> [Ticket] { @ledger.reported }

// Whether a command has been submitted and has no outcome yet.
pub spec fn Pipeline.is_open(self, ticket: Ticket) -> Bool { @ledger.open.has(ticket) }

// The events that haven't been taken yet, oldest first.
spec fn Pipeline.events(self) -> [Event<Command, Reply>] { @ledger.events.items() }

// Whether the line is as this state needs it to be.
spec fn Pipeline.can_be_in(self, state: State) -> Bool {
  match state {
    :running => true
    // No reply is due while the user has yet to switch modes.
    :switching(ticket) => @in_flight.is_empty()
      and @sent_here().has(ticket)
      and @ledger.changes_mode(ticket)
      and not @reported().has(ticket)
    :suspended => @in_flight.is_empty()
    // Every command has its outcome.
    :stopped => @waiting.is_empty() and @in_flight.is_empty() and @ledger.open.is_empty()
  }
}

// The command whose outcome has to be taken before any reply is let in.
spec fn Pipeline.switching(self) -> Ticket? {
  if @state is :switching(ticket) { ticket } else { none }
}

// Whether the next command would join a batch that has failed, in a pipeline that hasn't stopped.
spec fn Pipeline.is_skipping(self) -> Bool { @current.fate == :failed and not @is_stopped }

// Whether it would join a batch that has been cut, in a pipeline that hasn't stopped.
spec fn Pipeline.is_cutting(self) -> Bool { @current.fate == :cut and not @is_stopped }

// Whether it's running, with nothing in line and a new batch.
spec fn Pipeline.is_fresh(self) -> Bool {
  @line().is_empty()
    and @ledger.open.is_empty()
    and not @is_skipping()
    and not @is_stopped
    and not @is_cutting()
    and not @is_suspended
    and @switching() is none
    and Int(@current.id) == @ledger.issued
}

// Whether an entry says what its command was submitted with.
spec fn Pipeline.is_as_submitted(self, entry: Entry<Kind>) -> Bool {
  entry.batch == @ledger.batch_of(entry.ticket)
    and entry.is_sync_point == @ledger.is_sync_point(entry.ticket)
    and (entry.travel != :pipelined) == @ledger.changes_mode(entry.ticket)
}

// Whether a command is the first that was submitted to its batch.
spec fn Pipeline.starts_batch(self, ticket: Ticket) -> Bool {
  Int(@ledger.batch_of(ticket)) == Int(ticket)
}

// Whether any command of this batch has been sent on this connection.
spec fn Pipeline.has_sent_from(self, batch: Batch) -> Bool {
  any ticket in @sent_here() { @ledger.batch_of(ticket) == batch }
}

// Whether each command before this one in its batch has its outcome, and wasn't sent on this
// connection.
spec fn Pipeline.has_nothing_to_end(self, entry: Entry<Kind>) -> Bool {
  every ticket: Ticket {
    if Int(entry.batch) <= Int(ticket) < Int(entry.ticket) {
      not @is_open(ticket) and not @sent_here().has(ticket)
    }
  }
}

// Whether this batch has a mode change that was sent on this connection, and has no outcome yet.
spec fn Pipeline.has_mode_change_sent(self, batch: Batch) -> Bool {
  any ticket in @sent_here() {
    @is_open(ticket) and @ledger.batch_of(ticket) == batch and @ledger.changes_mode(ticket)
  }
}

// Whether the server has had some of this batch, and its synchronization point is still to be sent.
spec fn Pipeline.owes_sync_point(self, batch: Batch) -> Bool {
  @has_sent_from(batch) and any ticket: Ticket {
    @is_open(ticket)
      and @ledger.batch_of(ticket) == batch
      and @ledger.is_sync_point(ticket)
      and not @sent_here().has(ticket)
  }
}

// Whether suspending has to cut this batch.
spec fn Pipeline.must_cut(self, batch: Batch) -> Bool {
  @ledger.batches.last_answered == batch
    or @ledger.batches.to_cut.has(batch)
    or any entry in @in_flight {
      entry.batch == batch and not (@is_open(entry.ticket) and @has_try_left(entry.ticket))
    }
}

spec fn Pipeline.has_try_left(self, ticket: Ticket) -> Bool {
  @sent().count_of(ticket) < @ledger.tries(ticket)
}

// Whether the first command in flight, if there is one, expects a reply.
pub spec fn Pipeline.is_settled(self) -> Bool {
  not (@in_flight.first() is some(head) and head.shape.is_silent())
}

// The waiting entries whose commands have no outcome, oldest first.
spec fn Pipeline.to_send(self) -> [Entry<Kind>] {
  @waiting.items().filter(entry => @is_open(entry.ticket))
}

spec fn Pipeline.next_in_line(self) -> Entry<Kind>? {
  @waiting.items().first_where(entry => @is_open(entry.ticket))
}

spec fn is_in_order<Kind: Owned>(entries: [Entry<Kind>]) -> Bool {
  every later in 0..entries.size {
    every earlier in 0..later { entries[earlier].ticket < entries[later].ticket }
  }
}

spec fn ends_with_newest(tickets: [Ticket]) -> Bool {
  opaque

  every ticket in tickets { ticket <= tickets[tickets.size - 1] }
}

spec fn is_in_batch_order<Kind: Owned>(entries: [Entry<Kind>]) -> Bool {
  every later in 0..entries.size {
    every earlier in 0..later { entries[earlier].batch <= entries[later].batch }
  }
}

// The number of entries before the first synchronization point.
spec fn batch_size<Kind: Owned>(entries: [Entry<Kind>]) -> Int {
  entries.find_where(entry => entry.is_sync_point) else entries.size
}

// What's left in flight once a reply has been offered to the first entry.
spec fn after_reply<Kind: Owned>(entries: [Entry<Kind>], fit: Fit) -> [Entry<Kind>] {
  head = entries.first() else return []
  rest = entries[1..]
  match fit {
    :continues(progress) => [Entry { ..head, progress }] + rest
    :completes | :fails_command => past_silent(rest)
    :fails_batch => past_silent(rest[batch_size(rest)..])
    :misfit => entries
  }
}

spec fn past_silent<Kind: Owned>(entries: [Entry<Kind>]) -> [Entry<Kind>] {
  if entries.first() is some(head) and head.shape.is_silent() {
    past_silent(entries[1..])
  } else {
    entries
  }
}

// Every entry, oldest first.
spec fn Pipeline.line(self) -> [Entry<Kind>] { @in_flight.items() + @waiting.items() }

// Whether no command that's still in line has been given its outcome since an earlier time.
spec fn Pipeline.spares_line(self, earlier: Pipeline<Command, Kind, Reply>) -> Bool {
  every entry in @in_flight { @is_open(entry.ticket) == earlier.is_open(entry.ticket) }
    and every entry in @waiting { @is_open(entry.ticket) == earlier.is_open(entry.ticket) }
}

spec fn ends_with<Kind: Owned>(entries: [Entry<Kind>], end: [Entry<Kind>]) -> Bool {
  end.size <= entries.size and identical(end, entries[entries.size - end.size..])
}

spec fn has_ticket<Kind: Owned>(entries: [Entry<Kind>], ticket: Ticket) -> Bool {
  any entry in entries { entry.ticket == ticket }
}

// The command that an event reports as a failed batch would: as `skipped`, or as `may_have_run` if
// it was sent on an earlier connection.
spec fn passed_over<Command: Owned, Reply: Owned>(
  event: Event<Command, Reply>,
  sent_earlier: [Ticket],
) -> Ticket? {
  match event {
    :finished(finished)
      if finished.outcome is :may_have_run and sent_earlier.has(finished.ticket) => finished.ticket
    else => event.skipped()
  }
}

// Whether all that has happened to a ledger is that this batch's open commands were skipped.
spec fn skips<Command: Owned, Kind: Owned, Reply: Owned>(
  before: Ledger<Command, Reply>,
  after: Ledger<Command, Reply>,
  batch: [Entry<Kind>],
) -> Bool {
  after.has_history_of(before)
    and after.only_adds(
      before,
      event => passed_over(event, before.sent_earlier) is some(ticket)
        and has_ticket(batch, ticket),
    )
    and every ticket: Ticket {
      after.open.has(ticket) == (before.open.has(ticket) and not has_ticket(batch, ticket))
    }
}

// Whether all that has happened to a ledger is that those of these entries that are in these
// batches were cut off.
spec fn cuts<Command: Owned, Kind: Owned, Reply: Owned>(
  before: Ledger<Command, Reply>,
  after: Ledger<Command, Reply>,
  entries: [Entry<Kind>],
  batches: Set<Batch>,
) -> Bool {
  after.has_history_of(before)
    and after.only_adds(before, event => event.is_cut_off())
    and every ticket: Ticket {
      after.open.has(ticket)
        == (before.open.has(ticket)
          and not (has_ticket(entries, ticket) and batches.has(before.batch_of(ticket))))
    }
}

// Whether all that has happened to a ledger is that these entries were canceled, from the ticket
// `first` to the end of this batch.
spec fn cancels<Command: Owned, Kind: Owned, Reply: Owned>(
  before: Ledger<Command, Reply>,
  after: Ledger<Command, Reply>,
  entries: [Entry<Kind>],
  first: Ticket,
  batch: Batch,
) -> Bool {
  after.has_history_of(before)
    and after.batches.last_answered == before.batches.last_answered
    and after.only_adds(before, event => event.is_canceled())
    and every ticket: Ticket {
      after.open.has(ticket)
        == (before.open.has(ticket)
          and not (has_ticket(entries, ticket)
            and first <= ticket
            and before.batch_of(ticket) <= batch))
    }
}

// The event that gives a command this outcome.
spec fn ending<Command: Owned, Reply: Owned>(
  ticket: Ticket,
  command: Command,
  outcome: Outcome<Reply>,
) -> Event<Command, Reply> {
  :finished(Finished { ticket, command, outcome })
}

// The event, if there is one, that passes this reply on to the first command in flight.
spec fn Pipeline.delivery<Command: Owned, Kind: Owned + Equal, Reply: Owned>(
  self,
  kind: Kind,
  reply: Reply,
) -> [Event<Command, Reply>] {
  if not @expects(kind) { return [] }
  head = @in_flight.items().first() else return []
  open = @ledger.open.get(head.ticket) else return []
  match head.shape.fit(head.progress, kind, head.is_sync_point) {
    :continues(_) => [:part(head.ticket, reply)]
    :completes => [ending(head.ticket, open.command, :answered(reply))]
    :fails_command | :fails_batch => [ending(head.ticket, open.command, :failed(reply))]
    :misfit => []
  }
}

// Whether an event reports one of these entries, which expects no reply, as `unconfirmed`.
spec fn ends_silent<Command: Owned, Kind: Owned, Reply: Owned>(
  event: Event<Command, Reply>,
  entries: [Entry<Kind>],
) -> Bool {
  event.is_unconfirmed() and any entry in entries {
    event.is_outcome_of(entry.ticket) and entry.shape.is_silent()
  }
}

// The line is in the order of its tickets, and so of its batches.
proof fn batches_are_in_order<Command: Owned, Kind: Owned, Reply: Owned>(
  line: Pipeline<Command, Kind, Reply>,
) {
  spec ledger = line.ledger
  claim is_in_batch_order(line.in_flight.items()) and is_in_batch_order(line.waiting.items())
  claim every ticket: Ticket {
    if 0 <= Int(ticket) < ledger.issued { Int(ledger.batch_of(ticket)) <= Int(ticket) }
  }

  claim every later: Ticket {
    every earlier: Ticket {
      if 0 <= Int(earlier) < Int(later) < ledger.issued {
        if Int(earlier) < Int(ledger.batch_of(later)) {
          ledger.batch_of(earlier) < ledger.batch_of(later)
        } else {
          ledger.batch_of(earlier) == ledger.batch_of(later) and not ledger.is_sync_point(earlier)
        }
      }
    }
  }
}
