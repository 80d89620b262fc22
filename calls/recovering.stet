// Deals with a lost connection, by stopping or by carrying batches over to the next one.

part of pipeline

// Stops the pipeline because its connection is gone. Each command that has no outcome yet ends as
// `unsent` or `may_have_run`.
pub fn Pipeline.disconnect(edit self) {
  claim @is_stopped and not @is_suspended and @ledger.cuts_off(old @ledger)

  @waiting.clear()
  @in_flight.clear()
  @ledger.cut_off_all()
  @enter(:stopped)
}

// Disconnects, and then starts again for a new connection. Unlike a new pipeline, this one goes on
// counting its tickets, so an old ticket can't be mistaken for a new command's.
pub fn Pipeline.reconnect(edit self) {
  // Nothing from the old connection is left to take the new one's replies, or to be sent on it.
  claim @is_fresh() and @ledger.cuts_off(old @ledger)

  // The ledger still names the last batch that was sent. That's harmless, since the batch has
  // ended, and every later one has a new name.
  claim if @ledger.batches.last_sent is some(batch) { batch < @current.id }

  @disconnect()
  @current = CurrentBatch.starting_at(@ledger.next_ticket())
  @enter(:running)
}

// Keeps what can safely go on the next connection, because this one is gone. Each batch is carried
// whole, to wait again with no event, or is cut whole, and ends as at a disconnection. Nothing is
// sent or received until `resume`. It does nothing if the pipeline has stopped or is suspended.
pub fn Pipeline.suspend(edit self) {
  spec does_nothing = old @is_stopped or old @is_suspended
  claim if does_nothing { identical(self, old self) }
  claim @is_suspended == not @is_stopped

  // Whether a command is carried depends only on its batch, and that goes for those still to come.
  claim if not does_nothing {
    every ticket: Ticket {
      @is_open(ticket)
        == ((old self).is_open(ticket) and not (old self).must_cut(@ledger.batch_of(ticket)))
    }
  }

  claim if not does_nothing {
    @is_cutting()
        == ((old self).is_cutting() or (old self).is_skipping() or (old self).must_cut(@current.id))
      and not @is_skipping()
  }

  // The carried commands wait in their old order and as they were, and the others are cut off.
  claim if not does_nothing {
    identical(
      @waiting.items(),
      (old @in_flight).items().filter(entry => @is_open(entry.ticket)) + (old @waiting).items(),
    )
  }

  claim @ledger.only_adds(old @ledger, event => event.is_cut_off())

  // Whatever was sent and is carried now counts as sent on an earlier connection.
  claim if not does_nothing {
    @sent_here().is_empty() and every ticket: Ticket {
      @sent_earlier().has(ticket)
        == ((old self).sent_earlier().has(ticket) or (@is_open(ticket) and @sent().has(ticket)))
    }
  }

  if not @has_connection() { return }

  // A switch of modes ends with its connection, and the ledger is about to forget what that sent.
  @enter(:running)
  proof batches_are_in_order(self)
  cut = @batches_to_cut()

  // A command that's out of tries is in flight, so its batch is cut.
  prove every ticket, open in @ledger.open {
    open.tries_left > 0 or (has_ticket(@in_flight.items(), ticket) and cut.has(open.batch))
  }

  if @current.fate == :failed or cut.has(@current.id) { @current.fate = :cut }
  cut_batches(@in_flight, cut, edit @ledger)
  cut_batches(@waiting, cut, edit @ledger)
  @in_flight.retain(entry => @ledger.open.has(entry.ticket))
  @ledger.carry_over(@in_flight.map(entry => entry.ticket))
  move_to_front(edit @in_flight, edit @waiting)

  // Every carried command is waiting again, in its old order.
  prove is_in_order(@waiting.items())
  prove every ticket: Ticket {
    if @ledger.open.has(ticket) { has_ticket(@waiting.items(), ticket) }
  }

  @enter(:suspended)
}

// Lets a suspended pipeline send again, once the new connection's handshake is done. It does
// nothing to any other.
pub fn Pipeline.resume(edit self) {
  spec state = if old @is_suspended { State.running } else { old @state }
  claim identical(self, Pipeline { ..old self, state, is_suspended: false })

  if @is_suspended { @enter(:running) }
}

// The batches in which a command has had a reply, has an outcome other than `withdrawn`, or has no
// try left.
fn Pipeline.batches_to_cut(self) -> Set<Batch> {
  claim every batch: Batch { result.has(batch) == @must_cut(batch) }

  var cut = copy @ledger.batches.to_cut
  if @ledger.batches.last_answered is some(batch) { cut.add(batch) }
  for entry in @in_flight {
    can_go_again = @ledger.open.get(entry.ticket) is some(open) and open.tries_left > 0
    if not can_go_again { cut.add(entry.batch) }
  }

  cut
}

// Cuts off each of these entries that's in one of these batches, oldest first. It jumps over the
// others by a search, since there may be far more of them.
fn cut_batches<Command: Owned, Kind: Owned, Reply: Owned>(
  entries: Deque<Entry<Kind>>,
  batches: Set<Batch>,
  edit ledger: Ledger<Command, Reply>,
) {
  proved require is_in_batch_order(entries.items())
  proved require every entry in entries { entry.batch == ledger.batch_of(entry.ticket) }
  claim cuts(old ledger, ledger, entries.items(), batches)

  oldest_first = batches.keys().sorted()
  var at: Size = 0
  for done, batch in oldest_first {
    invariant at <= entries.size and cuts(old ledger, ledger, entries.items()[..at], batches)
    invariant every later in at..entries.size {
      if batches.has(entries[later].batch) { oldest_first[done..].has(entries[later].batch) }
    }

    spec from = at
    if at < entries.size and entries[at].batch < batch {
      at = entries.size.partition_point(other => entries[other].batch < batch)
    }

    // The search jumped over nothing that has to be cut.
    prove batches.has(batch) and from <= at
    prove every other in oldest_first[done..] { batch <= other }
    prove every jumped in from..at { not batches.has(entries[jumped].batch) }
    while at < entries.size and entries[at].batch == batch {
      invariant from <= at <= entries.size
      invariant cuts(old ledger, ledger, entries.items()[..at], batches)
      invariant every later in at..entries.size { batch <= entries[later].batch }
      decreases entries.size - at

      ledger.cut_off(entries[at].ticket)
      at += 1
    }
  }
}

fn move_to_front<Kind: Owned>(edit from: Deque<Entry<Kind>>, edit to: Deque<Entry<Kind>>) {
  claim from.is_empty() and identical(to.items(), (old from).items() + (old to).items())

  while from.pop_back() is some(entry) {
    invariant identical(from.items() + to.items(), (old from).items() + (old to).items())
    decreases from.size

    to.push_front(entry)
  }
}
