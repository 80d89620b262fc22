// Pairs each reply with its command, and skips the rest of a batch that has failed.

part of pipeline

// Takes in the next reply from the connection. It's ignored if the pipeline has stopped or is
// suspended. Between the success of a command that travels alone and the taking of its outcome, any
// reply is unexpected.
pub fn Pipeline.receive<Command: Owned, Kind: Owned + Equal, Reply: Owned>(
  edit self,
  kind: Kind,
  take reply: Reply,
) {
  claim if old @is_stopped or old @is_suspended { identical(self, old self) }

  // receiving_rules.stet spells these out.
  claim stops_only_at_unexpected(old self, self, kind)
  claim reports_unexpected_last(old self, self, old reply)
  claim shuts_out_forgeries(old self, self)
  claim switches_at_lone_success(old self, self, kind)
  claim passes_on_unsolicited(old self, self, kind, old reply)
  claim goes_to_head(old self, self, kind)
  claim delivers_once(old self, self, kind, old reply)
  claim moves_line_on(old self, self, kind)
  claim ends_answer_at_batch_error(old self, self, kind)
  claim skips_failed_batch(old self, self, kind)
  claim skips_nothing_else(old self, self, kind)
  claim passes_failure_on(old self, self, kind)
  claim skips_nothing_at_sync_point(old self, self)
  claim passes_only_silent(old self, self)

  if not @has_connection() { return }
  edit head = @in_flight.first() else return @receive_misfit(kind, reply)
  match head.shape.fit(head.progress, kind, head.is_sync_point) {
    :continues(progress) => {
      head.progress = progress
      @ledger.note_answer(head.batch)
      @ledger.add_part(head.ticket, reply)
    }
    :completes => @end_answer(:answered(reply))
    :fails_command => @end_answer(:failed(reply))
    :fails_batch => @fail_batch(reply)
    :misfit => @receive_misfit(kind, reply)
  }
}

// Ends the first command's answer, and moves on to the next command that expects one.
fn Pipeline.end_answer(edit self, take outcome: Outcome<Reply>) {
  proved require outcome is :answered(_) | :failed(_) and not @in_flight.is_empty()
  claim ends_head(old self, self, old outcome)
  claim identical(@in_flight.items(), past_silent(old @in_flight.items()[1..]))
  claim @ledger.only_adds(
    old @ledger,
    event => passed_over(event, (old self).sent_earlier()) is none,
  )

  @finish_head(outcome)

  // So far, just the first command has left, and its outcome is the only new event.
  prove identical(@in_flight.items(), (old @in_flight).items()[1..])
  prove identical(@events(), (old self).events() + (old self).ending_of_head(old outcome))
  prove @ledger.only_adds(old @ledger, event => event.recipient() == (old self).head()?.ticket)
  @pass_silent_commands()
}

// Takes in a reply that's no part of the answer that's due, or that came when none was.
fn Pipeline.receive_misfit<Command: Owned, Kind: Owned + Equal, Reply: Owned>(
  edit self,
  kind: Kind,
  take reply: Reply,
) {
  if @unsolicited.has(kind) and @state == :running { return @ledger.add_unsolicited(reply) }

  // Either it may be forged, or we've lost our place in the stream, and then any later reply could
  // go to the wrong command.
  @disconnect()
  @ledger.add_unexpected(reply)
}

// Takes the first command in flight out of line, with this outcome unless it was abandoned.
fn Pipeline.finish_head(edit self, take outcome: Outcome<Reply>) {
  proved require outcome.is_true_to(was_sent: true) and not @in_flight.is_empty()
  claim never panics
  claim @spares_line(old self)
  claim @is_stopped == old @is_stopped and @is_suspended == old @is_suspended

  // A command that travels alone is always the only one in flight.
  claim every entry in @in_flight { entry.travel != :alone }

  head = @in_flight.pop_front() else panic("the caller has just looked at the first command")
  @ledger.note_answer(head.batch)
  starts_switch = head.travel == :alone and outcome is :answered(_) | :unconfirmed
  @ledger.finish(head.ticket, outcome)
  if starts_switch { @enter(:switching(head.ticket)) }
}

// A command that expects no reply is done as soon as it's the first in flight.
fn Pipeline.pass_silent_commands(edit self) {
  claim identical(@in_flight.items(), past_silent(old @in_flight.items()))
  claim ends_with(old @in_flight.items(), @in_flight.items()) and @is_settled()
  claim every ticket: Ticket {
    if @is_open(ticket) { (old self).is_open(ticket) }
  }

  claim @spares_line(old self)

  claim identical(self, Pipeline {
    ..old self,
    in_flight: @in_flight,
    ledger: @ledger,
    state: @state,
  })

  claim identical(@ledger.batches.to_cut, old @ledger.batches.to_cut)

  claim if old @in_flight.items().first() is some(head)
      and head.travel == :alone
      and head.shape.is_silent() {
    @state == :switching(head.ticket)
  } else {
    @state == old @state
  }

  claim @ledger.only_adds(old @ledger, event => ends_silent(event, old @in_flight.items()))

  while @in_flight.first() is some(head) and head.shape.is_silent() {
    // The commands that have gone so far make no difference to where this stops.
    invariant identical(past_silent(@in_flight.items()), past_silent(old @in_flight.items()))
    decreases @in_flight.size

    @finish_head(:unconfirmed)
  }
}

// Fails the first command, skips the rest of its batch, and moves on to the next command that
// expects an answer. Its claims say all that it does, so `receive` needs no proof steps.
fn Pipeline.fail_batch(edit self, take error: Reply) {
  proved require not @in_flight.is_empty()
  claim ends_head(old self, self, :failed(old error))

  // Just the batch is skipped, and none of it is taken for a silent command that ran.
  spec batch = (old self).rest_of_batch()
  claim every entry in batch { not @is_open(entry.ticket) }
  claim @is_skipping() == (batch.size == (old self).behind_head().size and not @is_cutting())
  claim @ledger.only_adds(
    old @ledger,
    event => if passed_over(event, (old self).sent_earlier()) is some(ticket) {
      has_ticket(batch, ticket)
    } else {
      true
    },
  )

  claim @ledger.only_adds(
    old @ledger,
    event => not batch.any(entry => event.is_unconfirmed() and event.is_outcome_of(entry.ticket)),
  )

  // The line moves on, and the rest is left alone.
  claim identical(@in_flight.items(), after_reply(old @in_flight.items(), :fails_batch))
  claim ends_with(old @waiting.items(), @waiting.items()) and @spares_line(old self)
  claim @is_settled() and @ledger.has_history_of(old @ledger)
  claim @is_cutting() == (old self).is_cutting() and @state == old @state

  spec delivered = @ending_of_head(:failed(error))
  spec first = @head()?.ticket
  @finish_head(:failed(error))

  // So far, just the first command has left, and its failure is the only new event.
  prove @line() == (old self).behind_head()
  prove identical(@in_flight.items(), (old @in_flight).items()[1..])
  prove @state == old @state
  prove identical(@events(), (old self).events() + delivered)
  prove @ledger.only_adds(old @ledger, event => event.recipient() == first)
  @skip_batch()

  // Skipping gave no command a reply, and left the state alone.
  prove @state == old @state
  prove delivers_just(old self, self, delivered)
  prove @ledger.only_adds(
    old @ledger,
    event => event.recipient() is none or event.recipient() == first,
  )

  // The silent commands that come next don't travel alone, and aren't in the batch that failed.
  prove every entry in @in_flight { entry.travel != :alone }
  prove @ledger.only_adds(old @ledger, event => not event.is_unconfirmed())
  prove every entry in batch { not has_ticket(@in_flight.items(), entry.ticket) }
  prove @spares_line(old self)
  @pass_silent_commands()
}

// The rest of a batch can be in flight, waiting, or not even submitted yet.
fn Pipeline.skip_batch(edit self) {
  proved require not @is_stopped

  spec line = (old self).line()
  spec batch = line[..batch_size(line)]
  claim @line() == line[batch.size..]
    and @is_skipping() == (batch.size == line.size and not @is_cutting())
  claim @in_flight.items() == old @in_flight.items()[batch_size(old @in_flight.items())..]
  claim skips(old @ledger, @ledger, batch)
  claim @spares_line(old self)

  skip_to_sync_point(edit @in_flight, edit @ledger)
  if not @in_flight.is_empty() { return }
  skip_to_sync_point(edit @waiting, edit @ledger)
  if @waiting.is_empty() and @current.fate == :going { @current.fate = :failed }
}

fn skip_to_sync_point<Command: Owned, Kind: Owned, Reply: Owned>(
  edit entries: Deque<Entry<Kind>>,
  edit ledger: Ledger<Command, Reply>,
) {
  spec all = (old entries).items()
  claim entries.items() == all[batch_size(all)..]
  claim skips(old ledger, ledger, all[..batch_size(all)])

  while entries.first() is some(entry) and not entry.is_sync_point {
    invariant entries.items() == all[all.size - entries.size..]
    invariant skips(old ledger, ledger, all[..all.size - entries.size])
    decreases entries.size

    ledger.finish(entry.ticket, :skipped)
    _ = entries.pop_front()
  }
}
