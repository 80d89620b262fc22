// Pairs unnumbered replies with the commands that caused them, for protocols that answer strictly
// in order.
//
// A pipeline does no input or output. Its user submits commands, writes what `next_to_send`
// returns, passes each reply to `receive`, and takes what happened from `next_event`.
//
// This file has a pipeline's state, and the claims that hold of it between calls. Each job that
// changes the line is in calls/, with its helpers.

pub module

part calls/sending, calls/receiving, calls/canceling, calls/recovering
part terms, calls/receiving_rules

must only panic explicitly

import ./batch { Batch, CurrentBatch }
import ./events
import ./ledger as ledgers { Ledger, is_in_batches }
import ./shape as shapes { Fit, Progress }

pub type Shape<Kind: Owned> = shapes.Shape<Kind>
pub type ReplyCount = shapes.ReplyCount
pub type AfterError = shapes.AfterError
pub type Tries = ledgers.Tries
pub type Ticket = events.Ticket
pub type Outgoing<Command: Owned> = events.Outgoing<Command>
pub type Event<Command: Owned, Reply: Owned> = events.Event<Command, Reply>
pub type Finished<Command: Owned, Reply: Owned> = events.Finished<Command, Reply>
pub type Outcome<Reply: Owned> = events.Outcome<Reply>

// What a command may share the connection with. One that changes the mode is `last` or `alone`.
pub type Travel =
  | pipelined
  // It can follow other commands, but nothing is sent behind it until its outcome has been taken.
  | last
  // Like `last`, and it also waits until every command ahead of it has been answered. Once it has
  // succeeded, any reply stops the pipeline until its outcome has been taken.
  | alone

// What came of a call to `cancel` or `cancel_batch`. Only `canceled` changes anything.
pub type Cancellation = canceled | already_finished | refused

// A command's place in line. The command itself is in the ledger, so canceling it, or cutting it
// while it waits, leaves its entry where it is. An abandoned command's answer still has to be
// followed once the ledger has let it go, so the entry has its own `batch`, `travel` and
// `is_sync_point`. A claim below says that the two agree.
type Entry<Kind: Owned> {
  ticket: Ticket,
  batch: Batch,
  shape: Shape<Kind>,
  travel: Travel,
  is_sync_point: Bool,
  progress: Progress = Progress {},
}
  claim @shape.is_silent() or @shape.has_stage(@progress)

// How things stand with the connection.
type State =
  | running
  // This command travels alone and has succeeded, and its outcome hasn't been taken. The server has
  // changed its mode, and the user hasn't.
  | switching(Ticket)
  | suspended
  | stopped

// Tracks one connection at a time. `Command` and `Reply` are whatever the user writes and reads,
// and are only passed along. `Kind` is how the user classifies replies.
pub type Pipeline<Command: Owned, Kind: Owned, Reply: Owned> {
  unsolicited: List<Kind>,
  ledger: Ledger<Command, Reply>,
  // Not sent on this connection yet, oldest first.
  waiting: Deque<Entry<Kind>> = Deque(),
  // Sent, oldest first. The next reply belongs to the first of them.
  in_flight: Deque<Entry<Kind>> = Deque(),
  current: CurrentBatch = CurrentBatch.starting_at(Ticket(0)),
  state: State = :running,
  // These two show the state to users, and only `enter` sets them.
  pub readonly is_suspended: Bool = false,
  pub readonly is_stopped: Bool = false,
}
  claim @is_suspended == (@state == :suspended) and @is_stopped == (@state == :stopped)
  claim @can_be_in(@state)

  // No command is forgotten: one that has no outcome is still in line.
  claim every ticket: Ticket {
    if @is_open(ticket) {
      has_ticket(@in_flight.items(), ticket) or has_ticket(@waiting.items(), ticket)
    }
  }

  claim every pub method except [next_event] { @reported() == (old self).reported() }

  // The line is in the order of submission, and what has been sent is ahead of what hasn't.
  claim is_in_order(@in_flight.items()) and is_in_order(@waiting.items())
  claim every entry in @in_flight { @sent_here().has(entry.ticket) }
  claim every entry in @waiting {
    0 <= Int(entry.ticket) < @ledger.issued
      and every ticket in @sent_here() { ticket < entry.ticket }
  }

  claim every entry in @in_flight { @is_as_submitted(entry) }
  claim every entry in @waiting { @is_as_submitted(entry) }

  // Only the first command in flight is partway through its answer, so a carried one starts afresh.
  claim every entry in @waiting { entry.progress == Progress {} }
  claim every at, entry in @in_flight.items() {
    entry.progress == Progress {} or (at == 0 and @ledger.batches.last_answered == entry.batch)
  }

  claim every pub method except [next_to_send, receive, disconnect, reconnect, suspend] {
    identical(@in_flight, old @in_flight)
  }

  // Commands that are waiting only leave from the front, and the rest stay as they were submitted.
  claim every pub method except [submit, suspend] {
    ends_with(old @waiting.items(), @waiting.items())
  }

  // A batch is a run of tickets, so a search finds it, and it's sent before any later one.
  claim is_in_batches(@ledger.added, @current.id)
  claim ends_with_newest(@sent_here())

  // Canceling a batch again misses nothing by starting where it last stopped.
  claim Int(@current.id) <= Int(@current.open_from) <= @ledger.issued and every ticket: Ticket {
    if @is_open(ticket) and @ledger.batch_of(ticket) == @current.id { @current.open_from <= ticket }
  }

  // Two batches are never joined, since a synchronization point can't lose its turn to be sent
  // while any of its batch is open, or has been sent on this connection.
  claim every entry in @waiting {
    @is_open(entry.ticket) or not entry.is_sync_point or @has_nothing_to_end(entry)
  }

  // Only canceling and cutting end a command that's still in line.
  claim every pub method except [submit, cancel, cancel_batch, suspend] { @spares_line(old self) }

  // Only `receive` gives a command a reply.
  claim every pub method except [receive, next_event] {
    @ledger.only_adds(old @ledger, event => event.recipient() is none)
  }

  // `skipped` tells the user that a command didn't run, so only a failed batch may give it.
  claim every pub method except [submit, receive, next_event] {
    @ledger.only_adds(old @ledger, event => event.skipped() is none)
  }

  // Nothing is ever in flight behind a mode change, or ahead of one that travels alone.
  claim every at, entry in @in_flight.items() {
    if entry.travel != :pipelined {
      at == @in_flight.size - 1
        and (entry.travel == :last or at == 0)
        and @ledger.changes_mode(entry.ticket)
        and @is_open(entry.ticket)
    }
  }

  claim every pub method except [
    next_to_send,
    receive,
    next_event,
    disconnect,
    reconnect,
    suspend,
  ] { @switching() == (old self).switching() }

  // The user is never left waiting for a reply to a command that gets none. Helpers break this
  // partway through a call, so it's claimed of `new` and of the public methods.
  claim every pub method {
    if (old self).is_settled() { @is_settled() }
  }

  // While a failed batch is still being submitted, all that was in line has been skipped.
  claim if @is_skipping() { @line().is_empty() }

  // No other call stops, suspends or starts a pipeline, or fails, cuts or ends a batch.
  claim every pub method except [receive, disconnect, reconnect] { @is_stopped == old @is_stopped }
  claim every pub method except [submit, receive, disconnect, reconnect, suspend] {
    @is_skipping() == (old self).is_skipping()
  }

  claim every pub method except [suspend, resume, disconnect, reconnect] {
    @is_suspended == old @is_suspended
  }
  claim every pub method except [submit, receive, disconnect, reconnect, suspend] {
    @is_cutting() == (old self).is_cutting()
  }
  claim every pub method except [submit, reconnect] { @current.id == old @current.id }

  // No ticket is used twice, and only `next_to_send` sends.
  claim every pub method except [submit] {
    @ledger.issued == old @ledger.issued and identical(@ledger.added, old @ledger.added)
  }

  claim every pub method except [next_to_send] { @sent() == (old self).sent() }
  claim every pub method except [next_to_send, suspend] { @sent_here() == (old self).sent_here() }
  claim every pub method except [suspend] { @sent_earlier() == (old self).sent_earlier() }

  claim every pub method { identical(@unsolicited, old @unsolicited) }

// `unsolicited` lists the kinds of reply that the server may send at any time.
pub fn Pipeline.new(take unsolicited: List<Kind> = []) -> Pipeline<Command, Kind, Reply> {
  claim identical(result.unsolicited, old unsolicited)
  claim result.is_fresh() and result.is_settled()
  claim result.ledger.issued == 0 and result.ledger.events.is_empty()

  Pipeline { unsolicited, ledger: Ledger.new() }
}

// Returns the oldest event that hasn't been taken yet.
pub fn Pipeline.next_event(edit self) -> Event<Command, Reply>? {
  claim if result is some(:finished(finished)) {
    finished.outcome.is_true_to(@sent().has(finished.ticket))
      and not (finished.outcome.denies_running() and @sent_earlier().has(finished.ticket))
      and @is_ticket_of(finished.ticket, finished.command)
  }

  claim identical(result, old @ledger.events.items().first())
  claim identical(
    @ledger.events.items(),
    old @ledger.events.items()[min(1, old @ledger.events.size)..],
  )

  // No command is given a second outcome, and once the events run out, only those that are still in
  // line have had none.
  claim if result is some(:finished(finished)) {
    not (old self).reported().has(finished.ticket)
      and @reported() == (old self).reported() + [finished.ticket]
  } else {
    @reported() == (old self).reported()
  }

  claim if result is none {
    every ticket: Ticket {
      if 0 <= Int(ticket) < @ledger.issued { @reported().has(ticket) or @is_open(ticket) }
    }
  }

  // Replies are shut out until that very outcome is taken.
  claim if result is some(:finished(finished)) and (old self).switching() == finished.ticket {
    @switching() is none
  } else {
    @switching() == (old self).switching()
  }

  if @state is :switching(ticket)
      and @ledger.events.first() is some(:finished(finished))
      and finished.ticket == ticket {
    @enter(:running)
  }

  @ledger.next_event()
}

// The number of commands that were sent and are still in line. That includes abandoned ones, and
// silent ones that are behind another.
pub fn Pipeline.in_flight_count(self) -> Size { @in_flight.size }

// Changes the state, once the line is ready for that.
fn Pipeline.enter(edit self, state: State) {
  proved require @can_be_in(state)

  @state = state
  @is_suspended = state == :suspended
  @is_stopped = state == :stopped
}

fn Pipeline.has_connection(self) -> Bool { @state is :running | :switching(_) }
