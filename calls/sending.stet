// Puts commands in line, and lets them out to be sent.

part of pipeline

// Puts a command in line. Its outcome comes right away if the pipeline has stopped or its batch
// has been cut (`unsent`), or if its batch has already failed (`skipped`). A synchronization point
// ends a batch, and is never skipped.
//
// `tries` is how many times it may be sent. More than 1 lets `suspend` keep it after it's sent, and
// so says that it's safe to run again, even after commands that followed it.
pub fn Pipeline.submit(
  edit self,
  take command: Command,
  take shape: Shape<Kind>,
  travel: Travel = :pipelined,
  is_sync_point: Bool = false,
  tries: Tries = 1,
) -> ignorable Ticket {
  spec is_skipped = (old self).is_skipping() and not is_sync_point
  spec is_unsent = old @is_stopped or (old self).is_cutting()
  claim Int(result) == old @ledger.issued and @ledger.issued == old @ledger.issued + 1
  claim @is_ticket_of(result, old command)
  claim @ledger.changes_mode(result) == (travel != :pipelined)
  claim @ledger.tries(result) == tries and @ledger.is_sync_point(result) == is_sync_point
  claim @ledger.batch_of(result) == old @current.id
  claim @current.id == if is_sync_point { Batch(@ledger.issued) } else { old @current.id }
  claim identical(@ledger.added[..Int(result)], old @ledger.added)
  claim @is_open(result) == not (is_unsent or is_skipped)
  claim @is_skipping() == is_skipped
    and @is_cutting() == ((old self).is_cutting() and not is_sync_point)

  // It goes behind the others that are still to be sent. Its answer starts at the first stage, with
  // no error.
  spec progress = Progress { stage: 0, has_failed: false }
  claim identical(
    @to_send(),
    (old self).to_send()
      + if @is_open(result) {
        [
          Entry {
            ticket: result,
            batch: old @current.id,
            shape: old shape,
            travel,
            is_sync_point,
            progress,
          },
        ]
      } else {
        []
      },
  )

  // The only event is its own outcome, if it isn't put in line.
  claim identical(
    @events(),
    (old self).events()
      + if @is_open(result) {
        []
      } else {
        [ending(result, old command, if is_unsent { :unsent } else { :skipped })]
      },
  )

  @drop_finished_in_bulk()
  spec swept = self
  ticket = @ledger.add(command, @current.id, is_sync_point, travel != :pipelined, tries)

  // The new ticket is none of those that are waiting.
  prove every entry in @waiting {
    @ledger.open.has(entry.ticket) == swept.is_open(entry.ticket)
  }

  if @is_stopped or @current.fate == :cut {
    @ledger.finish(ticket, :unsent)
  } else if @current.fate == :failed and not is_sync_point {
    @ledger.finish(ticket, :skipped)
  } else {
    @waiting.push_back(Entry { ticket, batch: @current.id, shape, travel, is_sync_point })
  }

  // Whatever became of it, the others are still to be sent.
  prove identical(
    swept.waiting.items().filter(entry => @ledger.open.has(entry.ticket)),
    swept.to_send(),
  )
  if is_sync_point { @current = CurrentBatch.starting_at(@ledger.next_ticket()) }

  ticket
}

// Returns the next command to write, or none if there's nothing that can safely go yet. From here
// on it counts as sent, even if writing it fails.
pub fn Pipeline.next_to_send<Command: Owned + Copy, Kind: Owned, Reply: Owned>(
  edit self,
) -> Outgoing<Command>? {
  claim @sent()
    == if result is some(outgoing) {
      (old self).sent() + [outgoing.ticket]
    } else {
      (old self).sent()
    }

  claim @sent_here()
    == if result is some(outgoing) {
      (old self).sent_here() + [outgoing.ticket]
    } else {
      (old self).sent_here()
    }

  // The oldest command that wasn't canceled goes out, unless the pipeline is suspended or a mode
  // change is in the way.
  claim if (old self).next_in_line() is some(entry)
      and not @is_suspended
      and not old @ledger.is_held(entry.ticket)
      and (entry.travel != :alone or old @in_flight.is_empty()) {
    result is some(outgoing) and outgoing.ticket == entry.ticket
  } else {
    result is none
  }

  // No command goes out in a mode that the user hasn't heard about, whatever became of the commands
  // that were to change it.
  claim if result is some(outgoing) {
    every ticket: Ticket {
      if ticket < outgoing.ticket and @ledger.changes_mode(ticket) { @reported().has(ticket) }
    }
  }

  // It takes its place behind those in flight, with the shape that it was submitted with.
  claim identical(
    @in_flight.items(),
    if result is not none and (old self).next_in_line() is some(entry) {
      past_silent(old @in_flight.items() + [entry])
    } else {
      old @in_flight.items()
    },
  )

  // On a connection, commands go out in order, each at most once, and never after their outcome.
  claim if result is some(outgoing) {
    (old self).is_open(outgoing.ticket)
      and every ticket in (old self).sent_here() { ticket < outgoing.ticket }
  }

  claim if result is some(outgoing) { (old self).has_try_left(outgoing.ticket) }

  claim if result is some(outgoing) { @is_ticket_of(outgoing.ticket, outgoing.command) }

  // With nothing to send, no event to take and no answer due, every outcome has been taken.
  claim if result is none and @events().is_empty() and @in_flight.is_empty() and not @is_suspended {
    every ticket: Ticket {
      if 0 <= Int(ticket) < @ledger.issued { @reported().has(ticket) }
    }
  }

  // A silent command that travels alone succeeds as it's sent.
  claim if result is not none
      and (old self).next_in_line() is some(entry)
      and entry.travel == :alone
      and entry.shape.is_silent() {
    @switching() == entry.ticket
  } else {
    @switching() == (old self).switching()
  }

  // Sending ends no command but a silent one.
  claim @ledger.only_adds(old @ledger, event => ends_silent(event, (old self).line()))

  if @is_suspended { return none }
  @drop_finished_at_front()
  if not @may_send(try @waiting.first()) { return none }

  // A mode change that was still in flight would have had no outcome taken, and so held this back.
  prove every ahead in @in_flight {
    not (@is_open(ahead.ticket) and @reported().has(ahead.ticket))
  }

  prove every ahead in @in_flight { ahead.ticket < @waiting.items()[0].ticket }
  prove every ahead in @in_flight { ahead.travel == :pipelined }

  entry = try @waiting.pop_front()
  ticket = entry.ticket
  command = @ledger.hand_out(ticket) else panic("finished commands have just been dropped")

  // Those ahead of it still count as sent, and none behind it does. Without these, the proof's
  // search is long.
  prove every ahead in @in_flight { @ledger.sent_here.has(ahead.ticket) }
  prove every behind in @waiting { ticket < behind.ticket }
  prove every behind in @waiting {
    every earlier in @ledger.sent_here { earlier < behind.ticket }
  }

  @in_flight.push_back(entry)
  @pass_silent_commands()
  Outgoing { ticket, command }
}

fn Pipeline.may_send(self, entry: Entry<Kind>) -> Bool {
  not @ledger.is_held(entry.ticket) and (entry.travel != :alone or @in_flight.is_empty())
}

// A waiting command that's withdrawn, abandoned or cut is finished, and leaves its entry behind.
// This drops those entries until the first is one that can be sent.
fn Pipeline.drop_finished_at_front(edit self) {
  spec dropped = (old @waiting).items().find_where(entry => (old self).is_open(entry.ticket))
    else old @waiting.size
  claim @waiting.items() == (old @waiting).items()[dropped..]
  claim identical(self, Pipeline { ..old self, waiting: @waiting })

  while @waiting.first() is some(entry) and not @ledger.open.has(entry.ticket) {
    invariant 0 <= old @waiting.size - @waiting.size <= dropped
    invariant @waiting.items() == (old @waiting).items()[old @waiting.size - @waiting.size..]
    decreases @waiting.size

    _ = @waiting.pop_front()
  }
}

// Drops finished commands' entries wherever they are, so that they can't pile up while the line
// isn't moving. It waits until they're most of those waiting, which keeps it quick on average.
fn Pipeline.drop_finished_in_bulk(edit self) {
  claim identical(@to_send(), (old self).to_send())
  claim identical(self, Pipeline { ..old self, waiting: @waiting })

  if @waiting.size > 2 * @ledger.open.size {
    @waiting.retain(entry => @ledger.open.has(entry.ticket))
  }
}
