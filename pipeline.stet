// Pairs unnumbered replies with the commands that caused them, for protocols that answer strictly
// in order.
//
// A pipeline does no input or output. Its user submits commands, writes what `next_to_send`
// returns, passes each reply to `receive`, and takes what happened from `next_event`.

pub module

part terms

must only panic explicitly

import ./events
import ./ledger as ledgers { Batch, Ledger, is_in_batches }
import ./shape as shapes { Fit, Progress }

pub type Shape<Kind: Owned> = shapes.Shape<Kind>
pub type ReplyCount = shapes.ReplyCount
pub type AfterError = shapes.AfterError
pub type Tries = ledgers.Tries
pub type Ticket = events.Ticket
pub type Outgoing<Command: Owned> = events.Outgoing<Command>
pub type Event<Command: Owned, Reply: Owned> = events.Event<Command, Reply>
pub type Finished<Command: Owned, Reply: Owned> = events.Finished<Command, Reply>
pub type Outcome<Reply: Owned> = events.Outcome<Reply>

// What a command may share the connection with. One that changes the mode is `last` or `alone`.
pub type Travel =
  | pipelined
  // It can follow other commands, but nothing is sent behind it until its outcome has been taken.
  | last
  // Like `last`, and it also waits until every command ahead of it has been answered. Once it has
  // succeeded, any reply stops the pipeline until its outcome has been taken.
  | alone

// What came of a call to `cancel` or `cancel_batch`. Only `canceled` changes anything.
pub type Cancellation = canceled | already_finished | refused

// A command's place in line. The command itself is in the ledger, so canceling it, or cutting it
// while it waits, leaves its entry where it is.
type Entry<Kind: Owned> {
  ticket: Ticket,
  batch: Batch,
  shape: Shape<Kind>,
  travel: Travel,
  is_sync_point: Bool,
  progress: Progress = Progress {},
}
  claim @shape.is_silent() or @shape.has_stage(@progress)

// Tracks one connection at a time. `Command` and `Reply` are whatever the user writes and reads,
// and are only passed along. `Kind` is how the user classifies replies.
pub type Pipeline<Command: Owned, Kind: Owned, Reply: Owned> {
  unsolicited: List<Kind>,
  ledger: Ledger<Command, Reply>,
  // Not sent on this connection yet, oldest first.
  waiting: Deque<Entry<Kind>> = Deque(),
  // Sent, oldest first. The next reply belongs to the first of them.
  in_flight: Deque<Entry<Kind>> = Deque(),
  // The batch that the next command will join.
  batch: Batch = Batch(0),
  // No command of that batch before this ticket is open, so canceling it again can start here.
  canceled_until: Ticket = Ticket(0),
  // A batch has failed, and the synchronization point that ends it hasn't been submitted yet.
  is_skipping: Bool = false,
  // A batch has been cut, and the synchronization point that ends it hasn't been submitted yet.
  is_cutting: Bool = false,
  // The last batch in which a command had a reply or was `unconfirmed`, since the last suspension.
  // Those before it have left the line.
  begun: Batch? = none,
  // The batches of the commands that were abandoned while they waited to be sent again, since the
  // last suspension. Their entries may be dropped before the next one, which has to cut them.
  abandoned: Set<Batch> = Set(),
  // A command that travels alone, from when it succeeds on this connection until its outcome is
  // taken. The server has changed its mode by then, and the user hasn't.
  switching: Ticket? = none,
  pub readonly is_suspended: Bool = false,
  pub readonly is_stopped: Bool = false,
}
  // A stopped pipeline has given every command its outcome.
  claim if @is_stopped {
    @waiting.is_empty() and @in_flight.is_empty() and @ledger.open.is_empty()
  }

  // No command is forgotten: one that has no outcome is still in line.
  claim every ticket: Ticket {
    if @is_open(ticket) {
      has_ticket(@in_flight.items(), ticket) or has_ticket(@waiting.items(), ticket)
    }
  }

  claim every pub method except [next_event] { @reported() == (old self).reported() }

  // The line is in the order of submission, and what has been sent is ahead of what hasn't.
  claim is_in_order(@in_flight.items()) and is_in_order(@waiting.items())
  claim every entry in @in_flight { @sent_here().has(entry.ticket) }
  claim every entry in @waiting {
    0 <= Int(entry.ticket) < @ledger.issued
      and every ticket in @sent_here() { ticket < entry.ticket }
  }

  claim every entry in @in_flight { @is_as_submitted(entry) }
  claim every entry in @waiting { @is_as_submitted(entry) }

  // Only the first command in flight is partway through its answer, so a carried one starts afresh.
  claim every entry in @waiting { entry.progress == Progress {} }
  claim every at, entry in @in_flight.items() {
    entry.progress == Progress {} or (at == 0 and @begun == entry.batch)
  }

  claim every pub method except [next_to_send, receive, disconnect, reconnect, suspend] {
    identical(@in_flight, old @in_flight)
  }

  // Commands that are waiting only leave from the front, and the rest stay as they were submitted.
  claim every pub method except [submit, suspend] {
    ends_with(old @waiting.items(), @waiting.items())
  }

  // A batch is a run of tickets, so a search finds it, and it's sent before any later one.
  claim is_in_batches(@ledger.added, @batch)
  claim ends_with_newest(@sent_here())

  // Canceling a batch again misses nothing by starting where it last stopped.
  claim Int(@canceled_until) <= @ledger.issued and every ticket: Ticket {
    if @is_open(ticket) and @ledger.batch_of(ticket) == @batch { @canceled_until <= ticket }
  }

  // Two batches are never joined, since a synchronization point can't lose its turn to be sent
  // while any of its batch is open, or has been sent on this connection.
  claim every entry in @waiting {
    @is_open(entry.ticket) or not entry.is_sync_point or @has_nothing_to_end(entry)
  }

  // Only canceling and cutting end a command that's still in line.
  claim every pub method except [submit, cancel, cancel_batch, suspend] { @spares_line(old self) }

  // Only `receive` gives a command a reply.
  claim every pub method except [receive, next_event] {
    @ledger.only_adds(old @ledger, event => event.recipient() is none)
  }

  // `skipped` tells the user that a command didn't run, so only a failed batch may give it.
  claim every pub method except [submit, receive, next_event] {
    @ledger.only_adds(old @ledger, event => event.skipped() is none)
  }

  // Nothing is ever in flight behind a mode change, or ahead of one that travels alone.
  claim every at, entry in @in_flight.items() {
    if entry.travel != :pipelined {
      at == @in_flight.size - 1
        and (entry.travel == :last or at == 0)
        and @ledger.changes_mode(entry.ticket)
        and @is_open(entry.ticket)
    }
  }

  // No reply is due while the user has yet to switch modes.
  claim if @switching is some(ticket) {
    @in_flight.is_empty()
      and not (@is_stopped or @is_suspended)
      and @sent_here().has(ticket)
      and @ledger.changes_mode(ticket)
      and not @reported().has(ticket)
  }

  claim every pub method except [
    next_to_send,
    receive,
    next_event,
    disconnect,
    reconnect,
    suspend,
  ] { @switching == old @switching }

  // The user is never left waiting for a reply to a command that gets none. Helpers break this
  // partway through a call, so it's claimed of `new` and of the public methods.
  claim every pub method {
    if (old self).is_settled() { @is_settled() }
  }

  // While a failed batch is still being submitted, all that was in line has been skipped.
  claim if @is_skipping { @line().is_empty() and not @is_stopped }

  claim if @is_suspended { @in_flight.is_empty() and not @is_stopped }
  claim not (@is_cutting and @is_stopped)

  // No other call stops, suspends or starts a pipeline, or fails, cuts or ends a batch.
  claim every pub method except [receive, disconnect, reconnect] { @is_stopped == old @is_stopped }
  claim every pub method except [submit, receive, disconnect, reconnect, suspend] {
    @is_skipping == old @is_skipping
  }

  claim every pub method except [suspend, resume, disconnect, reconnect] {
    @is_suspended == old @is_suspended
  }
  claim every pub method except [submit, receive, disconnect, reconnect, suspend] {
    @is_cutting == old @is_cutting
  }
  claim every pub method except [submit, reconnect] { @batch == old @batch }

  // No ticket is used twice, and only `next_to_send` sends.
  claim every pub method except [submit] {
    @ledger.issued == old @ledger.issued and identical(@ledger.added, old @ledger.added)
  }

  claim every pub method except [next_to_send] { @sent() == (old self).sent() }
  claim every pub method except [next_to_send, suspend] { @sent_here() == (old self).sent_here() }
  claim every pub method except [suspend] { @sent_earlier() == (old self).sent_earlier() }

  claim every pub method { identical(@unsolicited, old @unsolicited) }

// `unsolicited` lists the kinds of reply that the server may send at any time.
pub fn Pipeline.new(take unsolicited: List<Kind> = []) -> Pipeline<Command, Kind, Reply> {
  claim identical(result.unsolicited, old unsolicited)
  claim result.is_fresh() and result.is_settled()
  claim result.ledger.issued == 0 and result.ledger.events.is_empty()

  Pipeline { unsolicited, ledger: Ledger.new() }
}

// Puts a command in line. Its outcome comes right away if the pipeline has stopped or its batch
// has been cut (`unsent`), or if its batch has already failed (`skipped`). A synchronization point
// ends a batch, and is never skipped.
//
// `tries` is how many times it may be sent. More than 1 lets `suspend` keep it after it's sent, and
// so says that it's safe to run again, even after commands that followed it.
pub fn Pipeline.submit(
  edit self,
  take command: Command,
  take shape: Shape<Kind>,
  travel: Travel = :pipelined,
  is_sync_point: Bool = false,
  tries: Tries = 1,
) -> ignorable Ticket {
  spec is_skipped = old @is_skipping and not is_sync_point
  spec is_unsent = old @is_stopped or old @is_cutting
  claim Int(result) == old @ledger.issued and @ledger.issued == old @ledger.issued + 1
  claim @is_ticket_of(result, old command)
  claim @ledger.changes_mode(result) == (travel != :pipelined)
  claim @ledger.tries(result) == tries and @ledger.is_sync_point(result) == is_sync_point
  claim @ledger.batch_of(result) == old @batch
  claim @batch == if is_sync_point { Batch(@ledger.issued) } else { old @batch }
  claim identical(@ledger.added[..Int(result)], old @ledger.added)
  claim @is_open(result) == not (is_unsent or is_skipped)
  claim @is_skipping == is_skipped and @is_cutting == (old @is_cutting and not is_sync_point)

  // It goes behind the others that are still to be sent. Its answer starts at the first stage, with
  // no error.
  spec progress = Progress { stage: 0, has_failed: false }
  claim identical(
    @to_send(),
    (old self).to_send()
      + if @is_open(result) {
        [
          Entry {
            ticket: result,
            batch: old @batch,
            shape: old shape,
            travel,
            is_sync_point,
            progress,
          },
        ]
      } else {
        []
      },
  )

  // The only event is its own outcome, if it isn't put in line.
  claim identical(
    @events(),
    (old self).events()
      + if @is_open(result) {
        []
      } else {
        [ending(result, old command, if is_unsent { :unsent } else { :skipped })]
      },
  )

  @sweep_waiting()
  spec swept = self
  ticket =
    @ledger.add(command, @batch, is_sync_point, changes_mode: travel != :pipelined, tries: tries)
  prove every entry in @waiting {
    @ledger.open.has(entry.ticket) == swept.is_open(entry.ticket)
  }

  if @is_stopped or @is_cutting {
    @ledger.finish(ticket, :unsent)
  } else if @is_skipping and not is_sync_point {
    @ledger.finish(ticket, :skipped)
  } else {
    @waiting.push_back(Entry { ticket, batch: @batch, shape, travel, is_sync_point })
  }

  prove identical(
    swept.waiting.items().filter(entry => @ledger.open.has(entry.ticket)),
    swept.to_send(),
  )
  if is_sync_point {
    @batch = Batch(@ledger.issued)
    @is_skipping = false
    @is_cutting = false
  }

  ticket
}

// Returns the next command to write, or none if there's nothing that can safely go yet. From here
// on it counts as sent, even if writing it fails.
pub fn Pipeline.next_to_send<Command: Owned + Copy, Kind: Owned, Reply: Owned>(
  edit self,
) -> Outgoing<Command>? {
  claim @sent()
    == if result is some(outgoing) {
      (old self).sent() + [outgoing.ticket]
    } else {
      (old self).sent()
    }

  claim @sent_here()
    == if result is some(outgoing) {
      (old self).sent_here() + [outgoing.ticket]
    } else {
      (old self).sent_here()
    }

  // The oldest command that wasn't canceled goes out, unless the pipeline is suspended or a mode
  // change is in the way.
  claim if (old self).next_in_line() is some(entry)
      and not @is_suspended
      and not old @ledger.is_held(entry.ticket)
      and (entry.travel != :alone or old @in_flight.is_empty()) {
    result is some(outgoing) and outgoing.ticket == entry.ticket
  } else {
    result is none
  }

  // No command goes out in a mode that the user hasn't heard about, whatever became of the commands
  // that were to change it.
  claim if result is some(outgoing) {
    every ticket: Ticket {
      if ticket < outgoing.ticket and @ledger.changes_mode(ticket) { @reported().has(ticket) }
    }
  }

  // It takes its place behind those in flight, with the shape that it was submitted with.
  claim identical(
    @in_flight.items(),
    if result is not none and (old self).next_in_line() is some(entry) {
      past_silent(old @in_flight.items() + [entry])
    } else {
      old @in_flight.items()
    },
  )

  // On a connection, commands go out in order, each at most once, and never after their outcome.
  claim if result is some(outgoing) {
    (old self).is_open(outgoing.ticket)
      and every ticket in (old self).sent_here() { ticket < outgoing.ticket }
  }

  claim if result is some(outgoing) { (old self).has_try_left(outgoing.ticket) }

  claim if result is some(outgoing) { @is_ticket_of(outgoing.ticket, outgoing.command) }

  // With nothing to send, no event to take and no answer due, every outcome has been taken.
  claim if result is none and @events().is_empty() and @in_flight.is_empty() and not @is_suspended {
    every ticket: Ticket {
      if 0 <= Int(ticket) < @ledger.issued { @reported().has(ticket) }
    }
  }

  // A silent command that travels alone succeeds as it's sent.
  claim if result is not none
      and (old self).next_in_line() is some(entry)
      and entry.travel == :alone
      and entry.shape.is_silent() {
    @switching == entry.ticket
  } else {
    @switching == old @switching
  }

  // Sending ends no command but a silent one.
  claim @ledger.only_adds(old @ledger, event => ends_silent(event, (old self).line()))

  if @is_suspended { return none }
  @drop_withdrawn()
  if not @may_send(try @waiting.first()) { return none }

  // A mode change that was still in flight would have had no outcome taken, and so held this back.
  prove every ahead in @in_flight {
    not (@is_open(ahead.ticket) and @reported().has(ahead.ticket))
  }

  prove every ahead in @in_flight { ahead.ticket < @waiting.items()[0].ticket }
  prove every ahead in @in_flight { ahead.travel == :pipelined }

  entry = try @waiting.pop_front()
  ticket = entry.ticket
  command = @ledger.hand_out(ticket) else panic("canceled commands have just been dropped")
  @in_flight.push_back(entry)
  @pass_silent_commands()
  Outgoing { ticket, command }
}

// Takes in the next reply from the connection. It's ignored if the pipeline has stopped or is
// suspended. Between the success of a command that travels alone and the taking of its outcome, any
// reply is unexpected.
pub fn Pipeline.receive<Command: Owned, Kind: Owned + Equal, Reply: Owned>(
  edit self,
  kind: Kind,
  take reply: Reply,
) {
  claim if old @is_stopped or old @is_suspended { identical(self, old self) }
  spec may_be_unsolicited = (old @unsolicited).has(kind) and old @switching is none
  claim @is_stopped
    == (old @is_stopped
      or not (old @is_suspended or (old self).expects(kind) or may_be_unsolicited))

  // What was sent in the old mode can't pass for something that was sent in the new one.
  claim if old @switching is not none {
    @is_stopped
      and @ledger.only_adds(old @ledger, event => event.is_cut_off() or event is :unexpected(_))
  }

  // An unsolicited message is passed on, and changes nothing else.
  claim if not old @is_stopped
      and not old @is_suspended
      and not (old self).expects(kind)
      and may_be_unsolicited {
    identical(self, Pipeline { ..old self, ledger: @ledger })
      and identical(@ledger.open, old @ledger.open)
      and identical(@events(), (old self).events() + [:unsolicited(old reply)])
  }

  // The reply that stops the pipeline is reported too, after the outcomes of what it cut off.
  claim if @is_stopped and not old @is_stopped {
    every at in (old self).events().size..@events().size - 1 { @events()[at].is_cut_off() }
  }

  claim if @is_stopped and not old @is_stopped {
    @events().size > (old self).events().size
      and identical(@events()[@events().size - 1], :unexpected(old reply))
  }

  // The reply goes to the first command in flight or to none, and it does go there if it fits.
  spec first = old @in_flight.items().first()
  claim @ledger.only_adds(
    old @ledger,
    event => event.recipient() is none or event.recipient() == first?.ticket,
  )
  claim if first is some(head) and (old self).expects(kind) and (old self).is_open(head.ticket) {
    @ledger.events.items().get(old @ledger.events.size) is some(event)
      and event.recipient() == head.ticket
  }

  // The user gets that very reply, and is told truly whether it ends the command, and how. It's
  // delivered only once, and not at all if its command was canceled.
  spec delivered = (old self).delivery(kind, old reply)
  spec later = (old self).events().size + delivered.size
  claim if (old self).expects(kind) {
    later <= @events().size
      and identical(@events()[..later], (old self).events() + delivered)
      and every at in later..@events().size {
        @events()[at].is_unconfirmed()
          or passed_over(@events()[at], (old self).sent_earlier()) is not none
      }
  }

  // Which command is first after that has nothing to do with which ones were canceled.
  claim if first is some(head) and not @is_stopped {
    identical(
      @in_flight.items(),
      after_reply(old @in_flight.items(), head.shape.fit(head.progress, kind, head.is_sync_point)),
    )
  }

  // Only the success of a command that travels alone shuts out later replies, and it always does.
  claim if first is some(head)
      and head.travel == :alone
      and head.shape.fit(head.progress, kind, head.is_sync_point) is :completes {
    @switching == head.ticket
  } else {
    @switching is none
  }

  // A batch error is the last reply that its command takes, wherever that is in its batch.
  claim if first is some(head) and head.shape.error_at(head.progress, kind) == :skips_batch {
    not @is_open(head.ticket) and ends_with(old @in_flight.items()[1..], @in_flight.items())
  }

  // An error that fails a batch skips the rest of it, and no reply skips anything else.
  spec rest = (old self).line()[min(1, old @in_flight.size)..]
  spec batch = rest[..batch_size(rest)]
  spec fails_batch =
    first is some(head) and head.shape.fit(head.progress, kind, head.is_sync_point) is :fails_batch
  claim if fails_batch {
    every entry in batch { not @is_open(entry.ticket) }
  }

  claim if fails_batch {
    @ledger.only_adds(
      old @ledger,
      event => not batch.any(entry => event.is_unconfirmed() and event.is_outcome_of(entry.ticket)),
    )
  }

  claim @ledger.only_adds(
    old @ledger,
    event => if passed_over(event, (old self).sent_earlier()) is some(ticket) {
      (fails_batch and has_ticket(batch, ticket)) or (@is_stopped and event.is_cut_off())
    } else {
      true
    },
  )

  claim @ledger.only_adds(
    old @ledger,
    event => not event.is_unconfirmed() or ends_silent(event, old @in_flight.items()),
  )

  claim @is_skipping
    == if fails_batch { batch.size == rest.size } else { old @is_skipping and not @is_stopped }

  claim @is_cutting == (old @is_cutting and not @is_stopped)

  // No reply to a synchronization point skips a command, now or when it's submitted.
  claim if first is some(head) and head.is_sync_point {
    @ledger.only_adds(old @ledger, event => event.skipped() is none) and not @is_skipping
  }

  if @is_stopped or @is_suspended { return }
  edit head = @in_flight.first() else return @receive_unclaimed(kind, reply)
  match head.shape.fit(head.progress, kind, head.is_sync_point) {
    :continues(progress) => {
      head.progress = progress
      @begun = head.batch
      @ledger.add_part(head.ticket, reply)

      // The same commands are still in flight. Without this, the proof's search is long.
      prove every at, entry in (old @in_flight).items() {
        @in_flight.items()[at].ticket == entry.ticket
      }
    }
    :completes => @finish_head(:answered(reply))
    :fails_command => @finish_head(:failed(reply))
    :fails_batch => {
      @finish_head(:failed(reply))
      prove @line() == rest
      prove identical(@in_flight.items(), (old @in_flight).items()[1..])
      prove @ledger.only_adds(
        old @ledger,
        event => event.recipient() == first?.ticket
          and event.skipped() is none
          and not event.is_cut_off(),
      )
      prove identical(@events(), (old self).events() + delivered)
      @skip_batch()
    }
    :misfit => return @receive_unclaimed(kind, reply)
  }

  prove later <= @events().size and identical(@events()[..later], (old self).events() + delivered)
  prove every at in later..@events().size {
    passed_over(@events()[at], (old self).sent_earlier()) is not none
  }

  prove @ledger.only_adds(
    old @ledger,
    event => event.recipient() is none or event.recipient() == first?.ticket,
  )
  prove if first is some(oldest)
      and (old self).expects(kind)
      and (old self).is_open(oldest.ticket) {
    @ledger.events.items().get(old @ledger.events.size) is some(event)
      and event.recipient() == oldest.ticket
  }

  // So far, only a failed batch has passed a command over. Without this, the proof's search is
  // long.
  prove @ledger.only_adds(
    old @ledger,
    event => passed_over(event, (old self).sent_earlier()) is none
      or (fails_batch
        and passed_over(event, (old self).sent_earlier()) is some(ticket)
        and has_ticket(batch, ticket)),
  )

  // The silent commands that come next don't travel alone, and aren't in a batch that has failed.
  // Without these, the proof's search is long.
  prove not (@in_flight.items().first() is some(next)
    and next.travel == :alone
    and next.shape.is_silent())
  prove @ledger.only_adds(old @ledger, event => not event.is_unconfirmed())
  prove if fails_batch {
    every entry in batch { not has_ticket(@in_flight.items(), entry.ticket) }
  }

  // Only those are left to pass. Without this, the proof's search is long.
  prove if first is some(oldest) {
    identical(
      past_silent(@in_flight.items()),
      after_reply(
        old @in_flight.items(),
        oldest.shape.fit(oldest.progress, kind, oldest.is_sync_point),
      ),
    )
  }

  prove @spares_line(old self)
  @pass_silent_commands()
}

// Gives a command its outcome now: `withdrawn` if it has never been sent, and otherwise
// `abandoned`.
//
// It's refused for a mode-changing command that has been sent on this connection, since only its
// answer says what mode the server is in. It's also refused for a synchronization point that
// hasn't, since dropping that would join two batches, unless it's the only command that was
// submitted to its batch.
pub fn Pipeline.cancel(edit self, ticket: Ticket) -> Cancellation {
  // Nothing moves in line, and no other command is touched.
  claim identical(self, Pipeline { ..old self, ledger: @ledger, abandoned: @abandoned })
  claim @ledger.only_adds(
    old @ledger,
    event => event.is_outcome_of(ticket) and event.recipient() is none,
  )
  claim every other: Ticket {
    other == ticket or @is_open(other) == (old self).is_open(other)
  }

  claim (result == :already_finished) == not (old self).is_open(ticket)
  claim (result == :refused) == @is_open(ticket)
  claim (result == :refused)
    == (old @ledger.open.get(ticket) is some(was)
      and if @sent_here().has(ticket) {
        @ledger.changes_mode(ticket)
      } else {
        was.is_sync_point and not @starts_batch(ticket)
      })

  // The outcome says whether the command was sent, and a cancel that doesn't work changes nothing.
  claim if result == :canceled {
    old @ledger.open.get(ticket) is some(was)
      and identical(
        @events(),
        (old self).events() + [
          ending(ticket, was.command, if @sent().has(ticket) { :abandoned } else { :withdrawn }),
        ],
      )
  } else {
    identical(self, old self)
  }

  open = @ledger.open.get(ticket) else return :already_finished
  is_sent = open.is_sent
  ends_others = open.is_sync_point and open.batch != Batch(Int(ticket))
  if (open.changes_mode and is_sent) or (ends_others and not is_sent) { return :refused }
  give_up(ticket, edit @ledger, edit @abandoned)
  :canceled
}

// Cancels all that's left of this command's batch, oldest first, up to and including its
// synchronization point. If that hasn't been submitted yet, later commands join the batch as usual.
//
// It's refused, and cancels nothing, if what's left has a mode change that has been sent on this
// connection. It's also refused if the synchronization point is waiting and any of the batch has
// been sent on this connection, since the server would take the next batch as the rest of this one.
pub fn Pipeline.cancel_batch(edit self, ticket: Ticket) -> Cancellation {
  // Nothing moves in line.
  claim identical(self, Pipeline {
    ..old self,
    ledger: @ledger,
    abandoned: @abandoned,
    canceled_until: @canceled_until,
  })

  // It cancels all that's left of the batch and nothing else, or it changes nothing.
  spec chosen = old @ledger.batch_of(ticket)
  claim if result == :canceled {
    every other: Ticket {
      @is_open(other) == ((old self).is_open(other) and @ledger.batch_of(other) != chosen)
    }
  } else {
    identical(self, old self)
  }

  claim @ledger.only_adds(old @ledger, event => event.is_canceled())

  // It's refused only where it has to be.
  claim (result == :already_finished) == not (old self).is_open(ticket)
  claim (result == :refused)
    == ((old self).is_open(ticket)
      and ((old self).has_mode_change_sent(chosen) or (old self).owes_sync_point(chosen)))

  proof batches_are_in_order(self)
  batch = @ledger.open.get(ticket)?.batch else return :already_finished
  if @is_changing_mode(batch) or @is_half_sent(batch) { return :refused }

  var first = Ticket(Int(batch))
  if batch == @batch {
    first = max(first, replace(edit @canceled_until, Ticket(@ledger.issued)))
  }

  give_up_batch(@in_flight, batch, first, edit @ledger, edit @abandoned)
  give_up_batch(@waiting, batch, first, edit @ledger, edit @abandoned)
  prove every other: Ticket {
    @is_open(other) == ((old self).is_open(other) and @ledger.batch_of(other) != batch)
  }

  :canceled
}

// Returns the oldest event that hasn't been taken yet.
pub fn Pipeline.next_event(edit self) -> Event<Command, Reply>? {
  claim if result is some(:finished(finished)) {
    finished.outcome.is_true_to(@sent().has(finished.ticket))
      and not (finished.outcome.denies_running() and @sent_earlier().has(finished.ticket))
      and @is_ticket_of(finished.ticket, finished.command)
  }

  claim identical(result, old @ledger.events.items().first())
  claim identical(
    @ledger.events.items(),
    old @ledger.events.items()[min(1, old @ledger.events.size)..],
  )

  // No command is given a second outcome, and once the events run out, only those that are still in
  // line have had none.
  claim if result is some(:finished(finished)) {
    not (old self).reported().has(finished.ticket)
      and @reported() == (old self).reported() + [finished.ticket]
  } else {
    @reported() == (old self).reported()
  }

  claim if result is none {
    every ticket: Ticket {
      if 0 <= Int(ticket) < @ledger.issued { @reported().has(ticket) or @is_open(ticket) }
    }
  }

  // Replies are shut out until that very outcome is taken.
  claim if result is some(:finished(finished)) and old @switching == finished.ticket {
    @switching is none
  } else {
    @switching == old @switching
  }

  event = try @ledger.next_event()
  if event is :finished(finished) and @switching == finished.ticket { @switching = none }
  event
}

// Stops the pipeline because its connection is gone. Each command that has no outcome yet ends as
// `unsent` or `may_have_run`.
pub fn Pipeline.disconnect(edit self) {
  claim @is_stopped and not @is_suspended and @ledger.cuts_off(old @ledger)

  @is_stopped = true
  @is_suspended = false
  @is_skipping = false
  @is_cutting = false
  @switching = none
  @abandoned.clear()
  @waiting.clear()
  @in_flight.clear()
  @ledger.cut_off_all()
}

// Disconnects, and then starts again for a new connection. Unlike a new pipeline, this one goes on
// counting its tickets, so an old ticket can't be mistaken for a new command's.
pub fn Pipeline.reconnect(edit self) {
  // Nothing from the old connection is left to take the new one's replies, or to be sent on it.
  claim @is_fresh() and @ledger.cuts_off(old @ledger)

  @disconnect()
  @is_stopped = false
  @batch = Batch(@ledger.issued)
}

// Keeps what can safely go on the next connection, because this one is gone. Each batch is carried
// whole, to wait again with no event, or is cut whole, and ends as at a disconnection. Nothing is
// sent or received until `resume`. It does nothing if the pipeline has stopped or is suspended.
pub fn Pipeline.suspend(edit self) {
  spec does_nothing = old @is_stopped or old @is_suspended
  claim if does_nothing { identical(self, old self) }
  claim @is_suspended == not @is_stopped

  // Whether a command is carried depends only on its batch, and that goes for those still to come.
  claim if not does_nothing {
    every ticket: Ticket {
      @is_open(ticket)
        == ((old self).is_open(ticket) and not (old self).must_cut(@ledger.batch_of(ticket)))
    }
  }

  claim if not does_nothing {
    @is_cutting == (old @is_cutting or (old self).must_cut(@batch)) and not @is_skipping
  }

  // The carried commands wait in their old order and as they were, and the others are cut off.
  claim if not does_nothing {
    identical(
      @waiting.items(),
      (old @in_flight).items().filter(entry => @is_open(entry.ticket)) + (old @waiting).items(),
    )
  }

  claim @ledger.only_adds(old @ledger, event => event.is_cut_off())

  // Whatever was sent and is carried now counts as sent on an earlier connection.
  claim if not does_nothing {
    @sent_here().is_empty() and every ticket: Ticket {
      @sent_earlier().has(ticket)
        == ((old self).sent_earlier().has(ticket) or (@is_open(ticket) and @sent().has(ticket)))
    }
  }

  if @is_stopped or @is_suspended { return }
  proof batches_are_in_order(self)
  cut = @batches_to_cut()

  // A command that's out of tries is in flight, so its batch is cut.
  prove every ticket, open in @ledger.open {
    open.tries_left > 0 or (has_ticket(@in_flight.items(), ticket) and cut.has(open.batch))
  }

  @is_suspended = true
  @is_skipping = false
  @switching = none
  if cut.has(@batch) { @is_cutting = true }
  @begun = none
  @abandoned.clear()
  cut_batches(@in_flight, cut, edit @ledger)
  cut_batches(@waiting, cut, edit @ledger)
  @in_flight.retain(entry => @ledger.open.has(entry.ticket))
  @ledger.carry_over(@in_flight.map(entry => entry.ticket))
  move_to_front(edit @in_flight, edit @waiting)
  prove is_in_order(@waiting.items())
  prove every ticket: Ticket {
    if @ledger.open.has(ticket) { has_ticket(@waiting.items(), ticket) }
  }
}

// Lets a suspended pipeline send again, once the new connection's handshake is done. It does
// nothing to any other.
pub fn Pipeline.resume(edit self) {
  claim identical(self, Pipeline { ..old self, is_suspended: false })

  @is_suspended = false
}

// The number of commands that were sent and are still in line. That includes abandoned ones, and
// silent ones that are behind another.
pub fn Pipeline.in_flight_count(self) -> Size { @in_flight.size }

fn Pipeline.may_send(self, entry: Entry<Kind>) -> Bool {
  not @ledger.is_held(entry.ticket) and (entry.travel != :alone or @in_flight.is_empty())
}

// Whether this batch has a mode change in flight. Nothing is ever in flight behind one.
fn Pipeline.is_changing_mode(self, batch: Batch) -> Bool {
  claim result == @has_mode_change_sent(batch)

  @in_flight.last() is some(entry) and entry.batch == batch and entry.travel != :pipelined
}

// Whether some of this batch has been sent on this connection, and its synchronization point is
// waiting.
fn Pipeline.is_half_sent(self, batch: Batch) -> Bool {
  claim result == @owes_sync_point(batch)

  proof batches_are_in_order(self)
  @ledger.last_batch_sent == batch
    and @waiting.get(end_of_batch(@waiting, batch) - 1) is some(entry)
    and entry.batch == batch
    and entry.is_sync_point
}

// The number of entries that are in this batch or an earlier one.
fn end_of_batch<Kind: Owned>(entries: Deque<Entry<Kind>>, batch: Batch) -> Int {
  proved require is_in_batch_order(entries.items())
  claim 0 <= result <= entries.size
  claim every at, entry in entries.items() { (at < result) == (entry.batch <= batch) }

  entries.size.partition_point(at => entries[at].batch <= batch)
}

// Gives up on each of these entries from the ticket `first` to the end of its batch.
fn give_up_batch<Command: Owned, Kind: Owned, Reply: Owned>(
  entries: Deque<Entry<Kind>>,
  batch: Batch,
  first: Ticket,
  edit ledger: Ledger<Command, Reply>,
  edit abandoned: Set<Batch>,
) {
  proved require is_in_order(entries.items()) and is_in_batch_order(entries.items())
  proved require every entry in entries { entry.batch == ledger.batch_of(entry.ticket) }
  claim gives_up(old ledger, ledger, entries.items(), first, batch)

  start = entries.size.partition_point(at => entries[at].ticket < first)
  for at in start..end_of_batch(entries, batch) {
    invariant gives_up(old ledger, ledger, entries.items()[..at], first, batch)

    give_up(entries[at].ticket, edit ledger, edit abandoned)
  }
}

// Withdraws or abandons a command, unless it already has its outcome.
fn give_up<Command: Owned, Reply: Owned>(
  ticket: Ticket,
  edit ledger: Ledger<Command, Reply>,
  edit abandoned: Set<Batch>,
) {
  open = ledger.open.get(ticket) else return
  if open.was_sent_earlier and not open.is_sent { abandoned.add(open.batch) }
  ledger.finish(ticket, if open.is_sent { :abandoned } else { :withdrawn })
}

// The batches in which a command has had a reply, has an outcome other than `withdrawn`, or has no
// try left.
fn Pipeline.batches_to_cut(self) -> Set<Batch> {
  claim every batch: Batch { result.has(batch) == @must_cut(batch) }

  var cut = copy @abandoned
  if @begun is some(batch) { cut.add(batch) }
  for entry in @in_flight {
    can_go_again = @ledger.open.get(entry.ticket) is some(open) and open.tries_left > 0
    if not can_go_again { cut.add(entry.batch) }
  }

  cut
}

fn move_to_front<Kind: Owned>(edit from: Deque<Entry<Kind>>, edit to: Deque<Entry<Kind>>) {
  claim from.is_empty() and identical(to.items(), (old from).items() + (old to).items())

  while from.pop_back() is some(entry) {
    invariant identical(from.items() + to.items(), (old from).items() + (old to).items())
    decreases from.size

    to.push_front(entry)
  }
}

// Cuts off each of these entries that's in one of these batches, oldest first. It jumps over the
// others by a search, since there may be far more of them.
fn cut_batches<Command: Owned, Kind: Owned, Reply: Owned>(
  entries: Deque<Entry<Kind>>,
  batches: Set<Batch>,
  edit ledger: Ledger<Command, Reply>,
) {
  proved require is_in_batch_order(entries.items())
  proved require every entry in entries { entry.batch == ledger.batch_of(entry.ticket) }
  claim cuts(old ledger, ledger, entries.items(), batches)

  oldest_first = batches.keys().sorted()
  var at: Size = 0
  for done, batch in oldest_first {
    invariant at <= entries.size and cuts(old ledger, ledger, entries.items()[..at], batches)
    invariant every later in at..entries.size {
      if batches.has(entries[later].batch) { oldest_first[done..].has(entries[later].batch) }
    }

    spec from = at
    if at < entries.size and entries[at].batch < batch {
      at = entries.size.partition_point(other => entries[other].batch < batch)
    }

    prove batches.has(batch) and from <= at
    prove every other in oldest_first[done..] { batch <= other }
    prove every jumped in from..at { not batches.has(entries[jumped].batch) }
    while at < entries.size and entries[at].batch == batch {
      invariant from <= at <= entries.size
      invariant cuts(old ledger, ledger, entries.items()[..at], batches)
      invariant every later in at..entries.size { batch <= entries[later].batch }
      decreases entries.size - at

      ledger.cut_off(entries[at].ticket)
      at += 1
    }
  }
}

// Drops the waiting entries whose commands have their outcomes, so that they can't pile up while
// the line isn't moving. It waits until they're most of them, which keeps it quick on average.
fn Pipeline.sweep_waiting(edit self) {
  claim identical(@to_send(), (old self).to_send())
  claim identical(self, Pipeline { ..old self, waiting: @waiting })

  if @waiting.size > 2 * @ledger.open.size {
    @waiting.retain(entry => @ledger.open.has(entry.ticket))
  }
}

fn Pipeline.drop_withdrawn(edit self) {
  spec dropped = (old @waiting).items().find_where(entry => (old self).is_open(entry.ticket))
    else old @waiting.size
  claim @waiting.items() == (old @waiting).items()[dropped..]
  claim identical(self, Pipeline { ..old self, waiting: @waiting })

  while @waiting.first() is some(entry) and not @ledger.open.has(entry.ticket) {
    invariant 0 <= old @waiting.size - @waiting.size <= dropped
    invariant @waiting.items() == (old @waiting).items()[old @waiting.size - @waiting.size..]
    decreases @waiting.size

    _ = @waiting.pop_front()
  }
}

fn Pipeline.finish_head(edit self, take outcome: Outcome<Reply>) {
  proved require outcome.is_true_to(was_sent: true) and not @in_flight.is_empty()
  claim never panics
  claim @spares_line(old self)

  head = @in_flight.pop_front() else panic("the caller has just looked at the first command")
  @begun = head.batch
  if head.travel == :alone and outcome is :answered(_) | :unconfirmed { @switching = head.ticket }
  @ledger.finish(head.ticket, outcome)
}

// A command that expects no reply is done as soon as it's the first in flight.
fn Pipeline.pass_silent_commands(edit self) {
  claim identical(@in_flight.items(), past_silent(old @in_flight.items()))
  claim ends_with(old @in_flight.items(), @in_flight.items()) and @is_settled()
  claim every ticket: Ticket {
    if @is_open(ticket) { (old self).is_open(ticket) }
  }

  claim @spares_line(old self)

  claim identical(self, Pipeline {
    ..old self,
    in_flight: @in_flight,
    ledger: @ledger,
    begun: @begun,
    switching: @switching,
  })

  claim if old @in_flight.items().first() is some(head)
      and head.travel == :alone
      and head.shape.is_silent() {
    @switching == head.ticket
  } else {
    @switching == old @switching
  }

  claim @ledger.only_adds(old @ledger, event => ends_silent(event, old @in_flight.items()))

  while @in_flight.first() is some(head) and head.shape.is_silent() {
    // The commands that have gone so far make no difference to where this stops.
    invariant identical(past_silent(@in_flight.items()), past_silent(old @in_flight.items()))
    decreases @in_flight.size

    @finish_head(:unconfirmed)
  }
}

// The rest of a batch can be in flight, waiting, or not even submitted yet.
fn Pipeline.skip_batch(edit self) {
  proved require not @is_stopped

  spec line = (old self).line()
  spec batch = line[..batch_size(line)]
  claim @line() == line[batch.size..] and @is_skipping == (batch.size == line.size)
  claim @in_flight.items() == old @in_flight.items()[batch_size(old @in_flight.items())..]
  claim skips(old @ledger, @ledger, batch)
  claim @spares_line(old self)

  skip_to_sync_point(edit @in_flight, edit @ledger)
  if not @in_flight.is_empty() { return }
  skip_to_sync_point(edit @waiting, edit @ledger)
  @is_skipping = @waiting.is_empty()
}

fn skip_to_sync_point<Command: Owned, Kind: Owned, Reply: Owned>(
  edit entries: Deque<Entry<Kind>>,
  edit ledger: Ledger<Command, Reply>,
) {
  spec all = (old entries).items()
  claim entries.items() == all[batch_size(all)..]
  claim skips(old ledger, ledger, all[..batch_size(all)])

  while entries.first() is some(entry) and not entry.is_sync_point {
    invariant entries.items() == all[all.size - entries.size..]
    invariant skips(old ledger, ledger, all[..all.size - entries.size])
    decreases entries.size

    ledger.finish(entry.ticket, :skipped)
    _ = entries.pop_front()
  }
}

fn Pipeline.receive_unclaimed<Command: Owned, Kind: Owned + Equal, Reply: Owned>(
  edit self,
  kind: Kind,
  take reply: Reply,
) {
  if @unsolicited.has(kind) and @switching is none { return @ledger.add_unsolicited(reply) }

  // Either it may be forged, or we've lost our place in the stream, and then any later reply could
  // go to the wrong command.
  @disconnect()
  @ledger.add_unexpected(reply)
}
