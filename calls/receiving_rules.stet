// What `receive` claims. Each rule compares the pipeline `before` a reply with the one `after` it.
// None of this is compiled.

part of pipeline

// A reply stops the pipeline just if it neither fits nor can be unsolicited.
spec fn stops_only_at_unexpected<Command: Owned, Kind: Owned + Equal, Reply: Owned>(
  before: Pipeline<Command, Kind, Reply>,
  after: Pipeline<Command, Kind, Reply>,
  kind: Kind,
) -> Bool {
  after.is_stopped
    == (before.is_stopped
      or not (before.is_suspended or before.expects(kind) or before.may_be_unsolicited(kind)))
}

// The reply that stops the pipeline is reported too, after the outcomes of what it cut off.
spec fn reports_unexpected_last<Command: Owned, Kind: Owned, Reply: Owned>(
  before: Pipeline<Command, Kind, Reply>,
  after: Pipeline<Command, Kind, Reply>,
  reply: Reply,
) -> Bool {
  if before.is_stopped or not after.is_stopped { return true }
  last = after.events().size - 1
  before.events().size <= last
    and identical(after.events()[last], :unexpected(reply))
    and every at in before.events().size..last { after.events()[at].is_cut_off() }
}

// What was sent in the old mode can't pass for something that was sent in the new one.
spec fn shuts_out_forgeries<Command: Owned, Kind: Owned, Reply: Owned>(
  before: Pipeline<Command, Kind, Reply>,
  after: Pipeline<Command, Kind, Reply>,
) -> Bool {
  if before.switching() is none { return true }
  after.is_stopped
    and after.ledger.only_adds(
      before.ledger,
      event => event.is_cut_off() or event is :unexpected(_),
    )
}

// Only the success of a command that travels alone shuts out later replies, and it always does.
spec fn switches_at_lone_success<Command: Owned, Kind: Owned + Equal, Reply: Owned>(
  before: Pipeline<Command, Kind, Reply>,
  after: Pipeline<Command, Kind, Reply>,
  kind: Kind,
) -> Bool {
  if before.head() is some(head) and head.travel == :alone and head.fit(kind) is :completes {
    after.switching() == head.ticket
  } else {
    after.switching() is none
  }
}

// An unsolicited message is passed on, and changes nothing else.
spec fn passes_on_unsolicited<Command: Owned, Kind: Owned + Equal, Reply: Owned>(
  before: Pipeline<Command, Kind, Reply>,
  after: Pipeline<Command, Kind, Reply>,
  kind: Kind,
  reply: Reply,
) -> Bool {
  if before.is_stopped or before.is_suspended { return true }
  if before.expects(kind) or not before.may_be_unsolicited(kind) { return true }
  identical(after, Pipeline { ..before, ledger: after.ledger })
    and identical(after.ledger.open, before.ledger.open)
    and identical(after.ledger.batches, before.ledger.batches)
    and identical(after.events(), before.events() + [:unsolicited(reply)])
}

// The reply goes to the first command in flight or to none, and it does go there if it fits.
spec fn goes_to_head<Command: Owned, Kind: Owned + Equal, Reply: Owned>(
  before: Pipeline<Command, Kind, Reply>,
  after: Pipeline<Command, Kind, Reply>,
  kind: Kind,
) -> Bool {
  first = before.head()
  after.ledger.only_adds(
    before.ledger,
    event => event.recipient() is none or event.recipient() == first?.ticket,
  )
    and if first is some(head) and before.expects(kind) and before.is_open(head.ticket) {
      after.events().get(before.events().size) is some(event) and event.recipient() == head.ticket
    } else {
      true
    }
}

// The user gets that very reply, and is told truly whether it ends the command, and how. It's
// delivered only once, and not at all if its command was canceled.
spec fn delivers_once<Command: Owned, Kind: Owned + Equal, Reply: Owned>(
  before: Pipeline<Command, Kind, Reply>,
  after: Pipeline<Command, Kind, Reply>,
  kind: Kind,
  reply: Reply,
) -> Bool {
  not before.expects(kind) or delivers_just(before, after, before.delivery(kind, reply))
}

// Which command is first after that has nothing to do with which ones were canceled.
spec fn moves_line_on<Command: Owned, Kind: Owned + Equal, Reply: Owned>(
  before: Pipeline<Command, Kind, Reply>,
  after: Pipeline<Command, Kind, Reply>,
  kind: Kind,
) -> Bool {
  head = before.head() else return true
  after.is_stopped
    or identical(after.in_flight.items(), after_reply(before.in_flight.items(), head.fit(kind)))
}

// A batch error is the last reply that its command takes, wherever that is in its batch.
spec fn ends_answer_at_batch_error<Command: Owned, Kind: Owned + Equal, Reply: Owned>(
  before: Pipeline<Command, Kind, Reply>,
  after: Pipeline<Command, Kind, Reply>,
  kind: Kind,
) -> Bool {
  head = before.head() else return true
  if head.shape.error_at(head.progress, kind) != :skips_batch { return true }
  not after.is_open(head.ticket)
    and ends_with(before.in_flight.items()[1..], after.in_flight.items())
}

// An error that fails a batch skips the rest of it, even the silent commands.
spec fn skips_failed_batch<Command: Owned, Kind: Owned + Equal, Reply: Owned>(
  before: Pipeline<Command, Kind, Reply>,
  after: Pipeline<Command, Kind, Reply>,
  kind: Kind,
) -> Bool {
  if not before.fails_batch(kind) { return true }
  batch = before.rest_of_batch()
  after.ledger.only_adds(
    before.ledger,
    event => not batch.any(entry => event.is_unconfirmed() and event.is_outcome_of(entry.ticket)),
  ) and every entry in batch { not after.is_open(entry.ticket) }
}

// No reply skips anything else.
spec fn skips_nothing_else<Command: Owned, Kind: Owned + Equal, Reply: Owned>(
  before: Pipeline<Command, Kind, Reply>,
  after: Pipeline<Command, Kind, Reply>,
  kind: Kind,
) -> Bool {
  after.ledger.only_adds(
    before.ledger,
    event => if passed_over(event, before.sent_earlier()) is some(ticket) {
      (before.fails_batch(kind) and has_ticket(before.rest_of_batch(), ticket))
        or (after.is_stopped and event.is_cut_off())
    } else {
      true
    },
  )
}

// Commands that are submitted later are skipped just if the failed batch hasn't been ended. No
// reply cuts a batch, or lets one go on that was cut.
spec fn passes_failure_on<Command: Owned, Kind: Owned + Equal, Reply: Owned>(
  before: Pipeline<Command, Kind, Reply>,
  after: Pipeline<Command, Kind, Reply>,
  kind: Kind,
) -> Bool {
  after.is_cutting() == (before.is_cutting() and not after.is_stopped)
    and after.is_skipping()
      == if before.fails_batch(kind) {
        before.rest_of_batch().size == before.behind_head().size and not after.is_cutting()
      } else {
        before.is_skipping() and not after.is_stopped
      }
}

// No reply to a synchronization point skips a command, now or when it's submitted.
spec fn skips_nothing_at_sync_point<Command: Owned, Kind: Owned, Reply: Owned>(
  before: Pipeline<Command, Kind, Reply>,
  after: Pipeline<Command, Kind, Reply>,
) -> Bool {
  if not (before.head() is some(head) and head.is_sync_point) { return true }
  after.ledger.only_adds(before.ledger, event => event.skipped() is none)
    and not after.is_skipping()
}

// Only a silent command that was in flight is `unconfirmed`.
spec fn passes_only_silent<Command: Owned, Kind: Owned, Reply: Owned>(
  before: Pipeline<Command, Kind, Reply>,
  after: Pipeline<Command, Kind, Reply>,
) -> Bool {
  after.ledger.only_adds(
    before.ledger,
    event => not event.is_unconfirmed() or ends_silent(event, before.in_flight.items()),
  )
}

// Whether the first command in flight has left the line with this outcome. No other was given a
// reply, and only silent ones were `unconfirmed`.
spec fn ends_head<Command: Owned, Kind: Owned, Reply: Owned>(
  before: Pipeline<Command, Kind, Reply>,
  after: Pipeline<Command, Kind, Reply>,
  outcome: Outcome<Reply>,
) -> Bool {
  head = before.head() else return false
  not after.is_open(head.ticket)
    and ends_with(before.in_flight.items()[1..], after.in_flight.items())
    and delivers_just(before, after, before.ending_of_head(outcome))
    and passes_only_silent(before, after)
    and after.ledger.only_adds(
      before.ledger,
      event => event.recipient() is none or event.recipient() == head.ticket,
    )
}

// The event that gives the first command in flight this outcome, unless it was abandoned.
spec fn Pipeline.ending_of_head(self, outcome: Outcome<Reply>) -> [Event<Command, Reply>] {
  head = @head() else return []
  open = @ledger.open.get(head.ticket) else return []
  [ending(head.ticket, open.command, outcome)]
}

// Whether these events came first, and any others are of commands that were silent or passed over.
spec fn delivers_just<Command: Owned, Kind: Owned, Reply: Owned>(
  before: Pipeline<Command, Kind, Reply>,
  after: Pipeline<Command, Kind, Reply>,
  delivered: [Event<Command, Reply>],
) -> Bool {
  later = before.events().size + delivered.size
  later <= after.events().size
    and identical(after.events()[..later], before.events() + delivered)
    and every at in later..after.events().size {
      after.events()[at].is_unconfirmed()
        or passed_over(after.events()[at], before.sent_earlier()) is not none
    }
}

// The first command in flight.
spec fn Pipeline.head(self) -> Entry<Kind>? { @in_flight.items().first() }

// The rest of the line.
spec fn Pipeline.behind_head(self) -> [Entry<Kind>] { @line()[min(1, @in_flight.size)..] }

// Those of them that are before the next synchronization point.
spec fn Pipeline.rest_of_batch(self) -> [Entry<Kind>] {
  @behind_head()[..batch_size(@behind_head())]
}

spec fn Entry.fit<Kind: Owned + Equal>(self, kind: Kind) -> Fit {
  @shape.fit(@progress, kind, @is_sync_point)
}

spec fn Pipeline.fails_batch<Command: Owned, Kind: Owned + Equal, Reply: Owned>(
  self,
  kind: Kind,
) -> Bool {
  @head() is some(head) and head.fit(kind) is :fails_batch
}

spec fn Pipeline.may_be_unsolicited<Command: Owned, Kind: Owned + Equal, Reply: Owned>(
  self,
  kind: Kind,
) -> Bool {
  @unsolicited.has(kind) and @switching() is none
}
