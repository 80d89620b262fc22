// Gives up on a command or a batch. Their entries stay in line, so that no reply shifts.

part of pipeline

// Gives a command its outcome now: `withdrawn` if it has never been sent, and otherwise
// `abandoned`.
//
// It's refused for a mode-changing command that has been sent on this connection, since only its
// answer says what mode the server is in. It's also refused for a synchronization point that
// hasn't, since dropping that would join two batches, unless it's the only command that was
// submitted to its batch.
pub fn Pipeline.cancel(edit self, ticket: Ticket) -> Cancellation {
  // Nothing moves in line, and no other command is touched.
  claim identical(self, Pipeline { ..old self, ledger: @ledger })
  claim @ledger.batches.last_answered == old @ledger.batches.last_answered
  claim @ledger.only_adds(
    old @ledger,
    event => event.is_outcome_of(ticket) and event.recipient() is none,
  )
  claim every other: Ticket {
    other == ticket or @is_open(other) == (old self).is_open(other)
  }

  claim (result == :already_finished) == not (old self).is_open(ticket)
  claim (result == :refused) == @is_open(ticket)
  claim (result == :refused)
    == (old @ledger.open.get(ticket) is some(was)
      and if @sent_here().has(ticket) {
        @ledger.changes_mode(ticket)
      } else {
        was.is_sync_point and not @starts_batch(ticket)
      })

  // The outcome says whether the command was sent, and a cancel that doesn't work changes nothing.
  claim if result == :canceled {
    old @ledger.open.get(ticket) is some(was)
      and identical(
        @events(),
        (old self).events() + [
          ending(ticket, was.command, if @sent().has(ticket) { :abandoned } else { :withdrawn }),
        ],
      )
  } else {
    identical(self, old self)
  }

  open = @ledger.open.get(ticket) else return :already_finished
  is_sent = open.is_sent
  ends_others = open.is_sync_point and open.batch.first_ticket() != ticket
  if (open.changes_mode and is_sent) or (ends_others and not is_sent) { return :refused }
  @ledger.cancel(ticket)
  :canceled
}

// Cancels all that's left of this command's batch, oldest first, up to and including its
// synchronization point. If that hasn't been submitted yet, later commands join the batch as usual.
//
// It's refused, and cancels nothing, if what's left has a mode change that has been sent on this
// connection. It's also refused if the synchronization point is waiting and any of the batch has
// been sent on this connection, since the server would take the next batch as the rest of this one.
pub fn Pipeline.cancel_batch(edit self, ticket: Ticket) -> Cancellation {
  // Nothing moves in line.
  claim identical(self, Pipeline {
    ..old self,
    ledger: @ledger,
    current: CurrentBatch { ..old @current, open_from: @current.open_from },
  })

  claim @ledger.batches.last_answered == old @ledger.batches.last_answered

  // It cancels all that's left of the batch and nothing else, or it changes nothing.
  spec chosen = old @ledger.batch_of(ticket)
  claim if result == :canceled {
    every other: Ticket {
      @is_open(other) == ((old self).is_open(other) and @ledger.batch_of(other) != chosen)
    }
  } else {
    identical(self, old self)
  }

  claim @ledger.only_adds(old @ledger, event => event.is_canceled())

  // It's refused only where it has to be.
  claim (result == :already_finished) == not (old self).is_open(ticket)
  claim (result == :refused)
    == ((old self).is_open(ticket)
      and ((old self).has_mode_change_sent(chosen) or (old self).owes_sync_point(chosen)))

  proof batches_are_in_order(self)
  batch = @ledger.open.get(ticket)?.batch else return :already_finished
  if @is_changing_mode(batch) or @is_half_sent(batch) { return :refused }

  first = if batch == @current.id {
    replace(edit @current.open_from, @ledger.next_ticket())
  } else {
    batch.first_ticket()
  }

  cancel_entries(@in_flight, batch, first, edit @ledger)
  cancel_entries(@waiting, batch, first, edit @ledger)

  // Each open command was in one of those two, so all of the batch is canceled.
  prove every other: Ticket {
    @is_open(other) == ((old self).is_open(other) and @ledger.batch_of(other) != batch)
  }

  :canceled
}

// Whether this batch has a mode change in flight. Nothing is ever in flight behind one.
fn Pipeline.is_changing_mode(self, batch: Batch) -> Bool {
  claim result == @has_mode_change_sent(batch)

  @in_flight.last() is some(entry) and entry.batch == batch and entry.travel != :pipelined
}

// Whether some of this batch has been sent on this connection, and its synchronization point is
// waiting.
fn Pipeline.is_half_sent(self, batch: Batch) -> Bool {
  claim result == @owes_sync_point(batch)

  proof batches_are_in_order(self)
  @ledger.batches.last_sent == batch
    and @waiting.get(end_of_batch(@waiting, batch) - 1) is some(entry)
    and entry.batch == batch
    and entry.is_sync_point
}

// Cancels each of these entries from the ticket `first` to the end of its batch.
fn cancel_entries<Command: Owned, Kind: Owned, Reply: Owned>(
  entries: Deque<Entry<Kind>>,
  batch: Batch,
  first: Ticket,
  edit ledger: Ledger<Command, Reply>,
) {
  proved require is_in_order(entries.items()) and is_in_batch_order(entries.items())
  proved require every entry in entries { entry.batch == ledger.batch_of(entry.ticket) }
  claim cancels(old ledger, ledger, entries.items(), first, batch)

  start = entries.size.partition_point(at => entries[at].ticket < first)
  for at in start..end_of_batch(entries, batch) {
    invariant cancels(old ledger, ledger, entries.items()[..at], first, batch)

    ledger.cancel(entries[at].ticket)
  }
}

// The number of entries that are in this batch or an earlier one.
fn end_of_batch<Kind: Owned>(entries: Deque<Entry<Kind>>, batch: Batch) -> Int {
  proved require is_in_batch_order(entries.items())
  claim 0 <= result <= entries.size
  claim every at, entry in entries.items() { (at < result) == (entry.batch <= batch) }

  entries.size.partition_point(at => entries[at].batch <= batch)
}
