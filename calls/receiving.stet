// Pairs each reply with its command, and skips the rest of a batch that has failed.

part of pipeline

// Takes in the next reply from the connection. It's ignored if the pipeline has stopped or is
// suspended. Between the success of a command that travels alone and the taking of its outcome, any
// reply is unexpected.
pub fn Pipeline.receive<Command: Owned, Kind: Owned + Equal, Reply: Owned>(
  edit self,
  kind: Kind,
  take reply: Reply,
) {
  claim if old @is_stopped or old @is_suspended { identical(self, old self) }
  spec may_be_unsolicited = (old @unsolicited).has(kind) and (old self).switching() is none
  claim @is_stopped
    == (old @is_stopped
      or not (old @is_suspended or (old self).expects(kind) or may_be_unsolicited))

  // What was sent in the old mode can't pass for something that was sent in the new one.
  claim if (old self).switching() is not none {
    @is_stopped
      and @ledger.only_adds(old @ledger, event => event.is_cut_off() or event is :unexpected(_))
  }

  // An unsolicited message is passed on, and changes nothing else.
  claim if not old @is_stopped
      and not old @is_suspended
      and not (old self).expects(kind)
      and may_be_unsolicited {
    identical(self, Pipeline { ..old self, ledger: @ledger })
      and identical(@ledger.open, old @ledger.open)
      and identical(@ledger.batches, old @ledger.batches)
      and identical(@events(), (old self).events() + [:unsolicited(old reply)])
  }

  // The reply that stops the pipeline is reported too, after the outcomes of what it cut off.
  claim if @is_stopped and not old @is_stopped {
    every at in (old self).events().size..@events().size - 1 { @events()[at].is_cut_off() }
  }

  claim if @is_stopped and not old @is_stopped {
    @events().size > (old self).events().size
      and identical(@events()[@events().size - 1], :unexpected(old reply))
  }

  // The reply goes to the first command in flight or to none, and it does go there if it fits.
  spec first = old @in_flight.items().first()
  claim @ledger.only_adds(
    old @ledger,
    event => event.recipient() is none or event.recipient() == first?.ticket,
  )
  claim if first is some(head) and (old self).expects(kind) and (old self).is_open(head.ticket) {
    @ledger.events.items().get(old @ledger.events.size) is some(event)
      and event.recipient() == head.ticket
  }

  // The user gets that very reply, and is told truly whether it ends the command, and how. It's
  // delivered only once, and not at all if its command was canceled.
  spec delivered = (old self).delivery(kind, old reply)
  spec later = (old self).events().size + delivered.size
  claim if (old self).expects(kind) {
    later <= @events().size
      and identical(@events()[..later], (old self).events() + delivered)
      and every at in later..@events().size {
        @events()[at].is_unconfirmed()
          or passed_over(@events()[at], (old self).sent_earlier()) is not none
      }
  }

  // Which command is first after that has nothing to do with which ones were canceled.
  claim if first is some(head) and not @is_stopped {
    identical(
      @in_flight.items(),
      after_reply(old @in_flight.items(), head.shape.fit(head.progress, kind, head.is_sync_point)),
    )
  }

  // Only the success of a command that travels alone shuts out later replies, and it always does.
  claim if first is some(head)
      and head.travel == :alone
      and head.shape.fit(head.progress, kind, head.is_sync_point) is :completes {
    @switching() == head.ticket
  } else {
    @switching() is none
  }

  // A batch error is the last reply that its command takes, wherever that is in its batch.
  claim if first is some(head) and head.shape.error_at(head.progress, kind) == :skips_batch {
    not @is_open(head.ticket) and ends_with(old @in_flight.items()[1..], @in_flight.items())
  }

  // An error that fails a batch skips the rest of it, and no reply skips anything else.
  spec rest = (old self).line()[min(1, old @in_flight.size)..]
  spec batch = rest[..batch_size(rest)]
  spec fails_batch =
    first is some(head) and head.shape.fit(head.progress, kind, head.is_sync_point) is :fails_batch
  claim if fails_batch {
    every entry in batch { not @is_open(entry.ticket) }
  }

  claim if fails_batch {
    @ledger.only_adds(
      old @ledger,
      event => not batch.any(entry => event.is_unconfirmed() and event.is_outcome_of(entry.ticket)),
    )
  }

  claim @ledger.only_adds(
    old @ledger,
    event => if passed_over(event, (old self).sent_earlier()) is some(ticket) {
      (fails_batch and has_ticket(batch, ticket)) or (@is_stopped and event.is_cut_off())
    } else {
      true
    },
  )

  claim @ledger.only_adds(
    old @ledger,
    event => not event.is_unconfirmed() or ends_silent(event, old @in_flight.items()),
  )

  claim @is_skipping()
    == if fails_batch {
      batch.size == rest.size and not @is_cutting()
    } else {
      (old self).is_skipping() and not @is_stopped
    }

  claim @is_cutting() == ((old self).is_cutting() and not @is_stopped)

  // No reply to a synchronization point skips a command, now or when it's submitted.
  claim if first is some(head) and head.is_sync_point {
    @ledger.only_adds(old @ledger, event => event.skipped() is none) and not @is_skipping()
  }

  if not @has_connection() { return }
  edit head = @in_flight.first() else return @receive_misfit(kind, reply)
  match head.shape.fit(head.progress, kind, head.is_sync_point) {
    :continues(progress) => {
      head.progress = progress
      @ledger.note_answer(head.batch)
      @ledger.add_part(head.ticket, reply)

      // The same commands are still in flight. Without this, the proof's search is long.
      prove every at, entry in (old @in_flight).items() {
        @in_flight.items()[at].ticket == entry.ticket
      }
    }
    :completes => @finish_head(:answered(reply))
    :fails_command => @finish_head(:failed(reply))
    :fails_batch => {
      @finish_head(:failed(reply))
      prove @line() == rest
      prove identical(@in_flight.items(), (old @in_flight).items()[1..])
      prove @ledger.only_adds(
        old @ledger,
        event => event.recipient() == first?.ticket
          and event.skipped() is none
          and not event.is_cut_off(),
      )
      prove identical(@events(), (old self).events() + delivered)
      @skip_batch()
    }
    :misfit => return @receive_misfit(kind, reply)
  }

  prove later <= @events().size and identical(@events()[..later], (old self).events() + delivered)
  prove every at in later..@events().size {
    passed_over(@events()[at], (old self).sent_earlier()) is not none
  }

  prove @ledger.only_adds(
    old @ledger,
    event => event.recipient() is none or event.recipient() == first?.ticket,
  )
  prove if first is some(oldest)
      and (old self).expects(kind)
      and (old self).is_open(oldest.ticket) {
    @ledger.events.items().get(old @ledger.events.size) is some(event)
      and event.recipient() == oldest.ticket
  }

  // So far, only a failed batch has passed a command over. Without this, the proof's search is
  // long.
  prove @ledger.only_adds(
    old @ledger,
    event => passed_over(event, (old self).sent_earlier()) is none
      or (fails_batch
        and passed_over(event, (old self).sent_earlier()) is some(ticket)
        and has_ticket(batch, ticket)),
  )

  // The silent commands that come next don't travel alone, and aren't in a batch that has failed.
  // Without these, the proof's search is long.
  prove not (@in_flight.items().first() is some(next)
    and next.travel == :alone
    and next.shape.is_silent())
  prove @ledger.only_adds(old @ledger, event => not event.is_unconfirmed())
  prove if fails_batch {
    every entry in batch { not has_ticket(@in_flight.items(), entry.ticket) }
  }

  // Only those are left to pass. Without this, the proof's search is long.
  prove if first is some(oldest) {
    identical(
      past_silent(@in_flight.items()),
      after_reply(
        old @in_flight.items(),
        oldest.shape.fit(oldest.progress, kind, oldest.is_sync_point),
      ),
    )
  }

  prove @spares_line(old self)
  @pass_silent_commands()
}

// Takes in a reply that's no part of the answer that's due, or that came when none was.
fn Pipeline.receive_misfit<Command: Owned, Kind: Owned + Equal, Reply: Owned>(
  edit self,
  kind: Kind,
  take reply: Reply,
) {
  if @unsolicited.has(kind) and @state == :running { return @ledger.add_unsolicited(reply) }

  // Either it may be forged, or we've lost our place in the stream, and then any later reply could
  // go to the wrong command.
  @disconnect()
  @ledger.add_unexpected(reply)
}

fn Pipeline.finish_head(edit self, take outcome: Outcome<Reply>) {
  proved require outcome.is_true_to(was_sent: true) and not @in_flight.is_empty()
  claim never panics
  claim @spares_line(old self)

  head = @in_flight.pop_front() else panic("the caller has just looked at the first command")
  @ledger.note_answer(head.batch)
  starts_switch = head.travel == :alone and outcome is :answered(_) | :unconfirmed
  @ledger.finish(head.ticket, outcome)
  if starts_switch { @enter(:switching(head.ticket)) }
}

// A command that expects no reply is done as soon as it's the first in flight.
fn Pipeline.pass_silent_commands(edit self) {
  claim identical(@in_flight.items(), past_silent(old @in_flight.items()))
  claim ends_with(old @in_flight.items(), @in_flight.items()) and @is_settled()
  claim every ticket: Ticket {
    if @is_open(ticket) { (old self).is_open(ticket) }
  }

  claim @spares_line(old self)

  claim identical(self, Pipeline {
    ..old self,
    in_flight: @in_flight,
    ledger: @ledger,
    state: @state,
  })

  claim identical(@ledger.batches.to_cut, old @ledger.batches.to_cut)

  claim if old @in_flight.items().first() is some(head)
      and head.travel == :alone
      and head.shape.is_silent() {
    @switching() == head.ticket
  } else {
    @switching() == (old self).switching()
  }

  claim @ledger.only_adds(old @ledger, event => ends_silent(event, old @in_flight.items()))

  while @in_flight.first() is some(head) and head.shape.is_silent() {
    // The commands that have gone so far make no difference to where this stops.
    invariant identical(past_silent(@in_flight.items()), past_silent(old @in_flight.items()))
    decreases @in_flight.size

    @finish_head(:unconfirmed)
  }
}

// The rest of a batch can be in flight, waiting, or not even submitted yet.
fn Pipeline.skip_batch(edit self) {
  proved require not @is_stopped

  spec line = (old self).line()
  spec batch = line[..batch_size(line)]
  claim @line() == line[batch.size..]
    and @is_skipping() == (batch.size == line.size and not @is_cutting())
  claim @in_flight.items() == old @in_flight.items()[batch_size(old @in_flight.items())..]
  claim skips(old @ledger, @ledger, batch)
  claim @spares_line(old self)

  skip_to_sync_point(edit @in_flight, edit @ledger)
  if not @in_flight.is_empty() { return }
  skip_to_sync_point(edit @waiting, edit @ledger)
  if @waiting.is_empty() and @current.fate == :going { @current.fate = :failed }
}

fn skip_to_sync_point<Command: Owned, Kind: Owned, Reply: Owned>(
  edit entries: Deque<Entry<Kind>>,
  edit ledger: Ledger<Command, Reply>,
) {
  spec all = (old entries).items()
  claim entries.items() == all[batch_size(all)..]
  claim skips(old ledger, ledger, all[..batch_size(all)])

  while entries.first() is some(entry) and not entry.is_sync_point {
    invariant entries.items() == all[all.size - entries.size..]
    invariant skips(old ledger, ledger, all[..all.size - entries.size])
    decreases entries.size

    ledger.finish(entry.ticket, :skipped)
    _ = entries.pop_front()
  }
}
