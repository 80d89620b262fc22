// Holds each command until it has its outcome, and each event until the user takes it.
//
// Only this module can add an outcome, and it does so by giving the command up. So no mistake
// elsewhere can give a command two.

must only panic explicitly

import ./batch { Batch, BatchHistory }
import ./events { Event, Finished, Outcome, Ticket }
import ./ticket_set { TicketSet }

pub type Tries = Int where it >= 1

internal data OpenCommand<Command: Owned> {
  command: Command,
  // Its entry in line says these three things too, but canceling starts from a ticket, and would
  // have to search the line for them.
  batch: Batch,
  is_sync_point: Bool,
  changes_mode: Bool,
  tries_left: Int where it >= 0,
  // Whether it has been sent on this connection.
  is_sent: Bool = false,
  was_sent_earlier: Bool = false,
}

internal type Ledger<Command: Owned, Reply: Owned> {
  pub readonly issued: Size = 0,
  // The commands that have no outcome yet.
  pub readonly open: Map<Ticket, OpenCommand<Command>> = Map(),
  pub readonly events: Deque<Event<Command, Reply>> = Deque(),
  pub readonly batches: BatchHistory = BatchHistory {},
  // The mode changes whose outcomes the user hasn't taken, whether or not they were sent. Their
  // last replies would be too early to let go, since the user hasn't switched modes by then.
  mode_changes: TicketSet = TicketSet.new(),
  // Every command as it was when it was added, in the order of their tickets.
  pub readonly added: ProofOnly<List<OpenCommand<Command>>> = proof_only([]),
  // A command's ticket for each time that it has been handed out for sending.
  pub readonly sent: ProofOnly<List<Ticket>> = proof_only([]),
  // Those since the last `carry_over`.
  pub readonly sent_here: ProofOnly<List<Ticket>> = proof_only([]),
  // The tickets of the commands that were sent, and then carried over with no outcome.
  pub readonly sent_earlier: ProofOnly<List<Ticket>> = proof_only([]),
  // The ticket of each outcome that the user has taken.
  pub readonly reported: ProofOnly<List<Ticket>> = proof_only([]),
}
  // Each command is either open, or has one outcome waiting, or has had one taken.
  claim every ticket: Ticket {
    @reported.count_of(ticket)
        + @events.items().count(event => event.is_outcome_of(ticket))
        + (if @open.has(ticket) { 1 } else { 0 })
      == (if 0 <= Int(ticket) < @issued { 1 } else { 0 })
  }

  claim every ticket in @sent { 0 <= Int(ticket) < @issued }
  claim every ticket in @sent_here { @sent.has(ticket) }
  claim every ticket in @sent_earlier { @sent.has(ticket) }
  claim @batches.last_sent == @sent_here.last().map(ticket => @batch_of(ticket))
  claim every ticket, entry in @open {
    entry.is_sent == @sent_here.has(ticket)
      and entry.was_sent_earlier == @sent_earlier.has(ticket)
      and (entry.is_sent or entry.was_sent_earlier) == @sent.has(ticket)
  }

  claim every event in @events {
    if event is :finished(finished) { finished.outcome.is_true_to(@sent.has(finished.ticket)) }
  }

  // A command that may have run on an earlier connection is never said not to have run.
  claim every event in @events {
    if event is :finished(finished) and finished.outcome.denies_running() {
      not @sent_earlier.has(finished.ticket)
    }
  }

  // No command is sent more times than its tries, and one that's waiting has a try left.
  claim every ticket: Ticket { @sent.count_of(ticket) <= @tries(ticket) }
  claim every ticket, entry in @open {
    entry.tries_left == @tries(ticket) - @sent.count_of(ticket)
      and (entry.is_sent or entry.tries_left > 0)
  }

  // A ticket always stays with its own command.
  claim @added.size == @issued
  claim every ticket, entry in @open {
    @is_ticket_of(ticket, entry.command)
      and entry.batch == @batch_of(ticket)
      and entry.is_sync_point == @is_sync_point(ticket)
      and entry.changes_mode == @changes_mode(ticket)
  }

  claim every event in @events {
    if event is :finished(finished) { @is_ticket_of(finished.ticket, finished.command) }
  }

  claim @mode_changes.is_all_before(Ticket(@issued))
  claim every ticket: Ticket {
    @mode_changes.members.has(ticket) == (@changes_mode(ticket) and not @reported.has(ticket))
  }

internal fn Ledger.new() -> Ledger<Command, Reply> { Ledger {} }

// The ticket that the next command will get.
internal fn Ledger.next_ticket(self) -> Ticket { Ticket(@issued) }

internal fn Ledger.add(
  edit self,
  take command: Command,
  batch: Batch,
  is_sync_point: Bool,
  changes_mode: Bool,
  tries: Tries,
) -> Ticket {
  ticket = @next_ticket()
  @issued += 1
  @added = proof_only(
    @added + [OpenCommand { command, batch, is_sync_point, changes_mode, tries_left: tries }]
  )
  @open[ticket] = OpenCommand { command, batch, is_sync_point, changes_mode, tries_left: tries }
  if changes_mode { @mode_changes.add(ticket) }
  ticket
}

// Whether a command is behind a mode change whose outcome hasn't been taken.
internal fn Ledger.is_held(self, ticket: Ticket) -> Bool {
  claim result == any earlier: Ticket {
    earlier < ticket and @changes_mode(earlier) and not @reported.has(earlier)
  }

  @mode_changes.has_older_than(ticket)
}

// Marks a command as sent and returns it, unless it already has its outcome.
internal fn Ledger.hand_out<Command: Owned + Copy, Reply: Owned>(
  edit self,
  ticket: Ticket,
) -> Command? {
  proved require not @sent_here.has(ticket)
  claim never panics
  claim if result is some(command) { @is_ticket_of(ticket, command) }

  edit entry = try @open.get(ticket)

  // This can't happen. But without the check, `stet add` takes a minute to prove the subtraction.
  if entry.tries_left == 0 { panic("a command only waits while it has a try left") }
  entry.is_sent = true
  entry.tries_left -= 1
  @batches.last_sent = entry.batch
  @sent = proof_only(@sent + [ticket])
  @sent_here = proof_only(@sent_here + [ticket])
  entry.command
}

// Notes that a command of this batch had a reply or was `unconfirmed`, even one that's abandoned.
internal fn Ledger.note_answer(edit self, batch: Batch) { @batches.last_answered = batch }

// Passes a part of an answer on, unless its command already has its outcome.
internal fn Ledger.add_part(edit self, ticket: Ticket, take reply: Reply) {
  if @open.has(ticket) { @events.push_back(:part(ticket, reply)) }
}

internal fn Ledger.add_unsolicited(edit self, take reply: Reply) {
  @events.push_back(:unsolicited(reply))
}

internal fn Ledger.add_unexpected(edit self, take reply: Reply) {
  @events.push_back(:unexpected(reply))
}

// Gives a command its outcome, unless it already has one. The caller says how it ended on this
// connection. If it was sent on an earlier one too, `after_earlier_try` may change that.
internal fn Ledger.finish(edit self, ticket: Ticket, take outcome: Outcome<Reply>) {
  proved require outcome.is_true_to(@sent_here.has(ticket)) or not @open.has(ticket)

  entry = @open.swap_remove(ticket) else return
  told = if entry.was_sent_earlier { after_earlier_try(outcome) } else { outcome }
  @events.push_back(:finished(Finished { ticket, command: take entry.command, outcome: told }))
}

// A command that was sent on an earlier connection may have run there, whatever happened on this
// one.
fn after_earlier_try<Reply: Owned>(take outcome: Outcome<Reply>) -> Outcome<Reply> {
  match outcome {
    :withdrawn => :abandoned
    :unsent | :skipped => :may_have_run
    :answered(_) | :failed(_) | :unconfirmed | :abandoned | :may_have_run => outcome
  }
}

// Withdraws or abandons a command, unless it already has its outcome. A carried one that's waiting
// is `withdrawn` from this connection, and `finish` reports that as `abandoned`.
internal fn Ledger.cancel(edit self, ticket: Ticket) {
  entry = @open.get(ticket) else return
  if entry.was_sent_earlier and not entry.is_sent { @batches.to_cut.add(entry.batch) }
  @finish(ticket, if entry.is_sent { :abandoned } else { :withdrawn })
}

// Gives a command an outcome that says whether it was sent, unless it already has one.
internal fn Ledger.cut_off(edit self, ticket: Ticket) {
  is_sent = @open.get(ticket)?.is_sent else return
  @finish(ticket, if is_sent { :may_have_run } else { :unsent })
}

// Cuts off every open command, oldest first, which leaves no batch for a suspension to cut.
internal fn Ledger.cut_off_all(edit self) {
  claim never panics
  claim @cuts_off(old self)
  claim @has_history_of(old self)
  claim @batches.last_answered is none and @batches.to_cut.is_empty()

  tickets = @open.keys().sorted()
  for at, ticket in tickets {
    invariant @only_adds(old self, event => event.is_cut_off())
    invariant every other: Ticket {
      if @open.has(other) { tickets[at..].has(other) }
    }

    invariant every later in at..tickets.size { @open.has(tickets[later]) }

    @cut_off(ticket)
  }

  @batches.last_answered = none
  @batches.to_cut.clear()
}

// Keeps the open commands for a new connection, on which none of them has been sent. It's given
// those that were sent on the old one, so that it needn't go over the rest.
internal fn Ledger.carry_over(edit self, in_flight: [Ticket]) {
  proved require every ticket, entry in @open { entry.is_sent == in_flight.has(ticket) }
  proved require every _, entry in @open { entry.tries_left > 0 }
  claim identical(self, Ledger {
    ..old self,
    open: @open,
    batches: @batches,
    sent_here: @sent_here,
    sent_earlier: @sent_earlier,
  })

  claim every ticket: Ticket { @open.has(ticket) == old @open.has(ticket) }
  claim @batches.last_sent is none and @batches.last_answered is none
  claim @batches.to_cut.is_empty() and @sent_here.is_empty()
  claim every ticket: Ticket {
    @sent_earlier.has(ticket)
      == (old @sent_earlier.has(ticket) or (@open.has(ticket) and @sent.has(ticket)))
  }

  @sent_earlier = proof_only(@sent_earlier + @sent_here.filter(ticket => @open.has(ticket)))
  @sent_here = proof_only([])
  @batches.clear()
  for at, ticket in in_flight {
    invariant every other: Ticket { @open.has(other) == old @open.has(other) }
    invariant every other, entry in @open {
      old @open.get(other) is some(was)
        and identical(
          entry,
          if in_flight[..at].has(other) {
            OpenCommand { ..was, is_sent: false, was_sent_earlier: true }
          } else {
            was
          },
        )
    }

    if edit @open.get(ticket) is some(entry) {
      entry.was_sent_earlier = true
      entry.is_sent = false
    }
  }
}

internal fn Ledger.next_event(edit self) -> Event<Command, Reply>? {
  event = try @events.pop_front()
  if event is :finished(finished) {
    @mode_changes.remove(finished.ticket)
    @reported = proof_only(@reported + [finished.ticket])
  }

  event
}

// Whether the events of an earlier ledger are all still here, and each one since is as described.
internal spec fn Ledger.only_adds(
  self,
  earlier: Ledger<Command, Reply>,
  describes: fn(Event<Command, Reply>) -> Bool,
) -> Bool {
  earlier.events.size <= @events.size
    and identical(@events.items()[..earlier.events.size], earlier.events.items())
    and every at in earlier.events.size..@events.size { describes(@events.items()[at]) }
}

// Whether every command of an earlier ledger has its outcome, and each one since is `unsent` or
// `may_have_run`.
internal spec fn Ledger.cuts_off(self, earlier: Ledger<Command, Reply>) -> Bool {
  @open.is_empty() and @only_adds(earlier, event => event.is_cut_off())
}

// Whether nothing has been added, sent, carried over or reported since an earlier ledger.
internal spec fn Ledger.has_history_of(self, earlier: Ledger<Command, Reply>) -> Bool {
  @issued == earlier.issued
    and identical(@added, earlier.added)
    and @sent == earlier.sent
    and @sent_here == earlier.sent_here
    and @sent_earlier == earlier.sent_earlier
    and @reported == earlier.reported
}

// Whether these commands come one batch after another, with nothing behind a synchronization point
// in its batch, and this batch can take the next.
internal spec fn is_in_batches<Command: Owned>(added: [OpenCommand<Command>], next: Batch) -> Bool {
  opaque

  Int(next) <= added.size and every at, entry in added {
    Int(entry.batch) <= at
      and entry.can_precede(at, next)
      and every earlier in 0..at { added[earlier].can_precede(earlier, entry.batch) }
  }
}

// Whether the command at this position can be followed by one in this batch.
spec fn OpenCommand.can_precede(self, at: Int, batch: Batch) -> Bool {
  if at < Int(batch) { @batch < batch } else { @batch == batch and not @is_sync_point }
}

// Whether this is the command that was given this ticket.
internal spec fn Ledger.is_ticket_of(self, ticket: Ticket, command: Command) -> Bool {
  0 <= Int(ticket) < @added.size and identical(@added[Int(ticket)].command, command)
}

// Whether this ticket's command was added as a synchronization point.
internal spec fn Ledger.is_sync_point(self, ticket: Ticket) -> Bool {
  @added.get(Int(ticket)) is some(entry) and entry.is_sync_point
}

// Whether this ticket's command was added as one that changes the mode.
internal spec fn Ledger.changes_mode(self, ticket: Ticket) -> Bool {
  @added.get(Int(ticket)) is some(entry) and entry.changes_mode
}

// The batch that this ticket's command was added to.
internal spec fn Ledger.batch_of(self, ticket: Ticket) -> Batch {
  @added.get(Int(ticket))?.batch else Batch(-1)
}

// The tries that this ticket's command was added with.
internal spec fn Ledger.tries(self, ticket: Ticket) -> Int {
  @added.get(Int(ticket))?.tries_left else 0
}
