// What a pipeline tells its user.

// Names one submitted command. A pipeline counts its tickets up from 0.
pub type Ticket = distinct Int

// How a command ended. One that was sent on an earlier connection is never `skipped`, `withdrawn`
// or `unsent`.
pub type Outcome<Reply: Owned> =
  // Its whole answer came, and this is the last reply.
  | answered(Reply)
  // The server reported an error. This is the last reply, which is the error itself unless the
  // server finishes its answer after that error.
  | failed(Reply)
  // It expects no reply. It was sent, and no command is left ahead of it that could skip it.
  | unconfirmed
  // It didn't run, because a command before it in its batch failed.
  | skipped
  // It was canceled before it was sent.
  | withdrawn
  // It was canceled after it was sent, so it may still run. Its answer is swallowed.
  | abandoned
  // The pipeline stopped, or its batch was cut, before it was sent.
  | unsent
  // The pipeline stopped, or its batch was cut, after it was sent and before its whole answer came.
  // Or it was skipped on this connection, but had been sent on an earlier one.
  | may_have_run

// Prints just the case's name, since a reply may hold what a log mustn't.
pub Outcome<Reply: Owned> is Shown {
  fn text(self) -> Text {
    match self {
      :answered(_) => "answered"
      :failed(_) => "failed"
      :unconfirmed => "unconfirmed"
      :skipped => "skipped"
      :withdrawn => "withdrawn"
      :abandoned => "abandoned"
      :unsent => "unsent"
      :may_have_run => "may_have_run"
    }
  }
}

// A command's one outcome. The command is given back, so that it can be submitted again.
pub data Finished<Command: Owned, Reply: Owned> {
  ticket: Ticket,
  command: Command,
  outcome: Outcome<Reply>,
}

pub type Event<Command: Owned, Reply: Owned> =
  // A reply to this command, with more to come.
  | part(Ticket, Reply)
  | finished(Finished<Command, Reply>)
  // A message that answers no command.
  | unsolicited(Reply)
  // The reply that stopped the pipeline, because it fit no shape or came too soon after a command
  // that travels alone. It follows the outcomes of the commands that it cut off.
  | unexpected(Reply)

// A command that the user has to write to the connection now.
pub data Outgoing<Command: Owned> { ticket: Ticket, command: Command }

// Whether an outcome is right about whether its command was sent.
pub spec fn Outcome.is_true_to(self, was_sent: Bool) -> Bool {
  match self {
    :unsent | :withdrawn => not was_sent
    :skipped => true
    :answered(_) | :failed(_) | :unconfirmed | :abandoned | :may_have_run => was_sent
  }
}

// Whether an outcome tells the user that its command didn't run.
pub spec fn Outcome.denies_running(self) -> Bool { self is :unsent | :withdrawn | :skipped }

// The command that an event gives a reply to.
pub spec fn Event.recipient(self) -> Ticket? {
  match self {
    :part(ticket, _) => ticket
    :finished(finished) if finished.outcome is :answered(_) | :failed(_) => finished.ticket
    else => none
  }
}

// The command that an event reports as skipped.
pub spec fn Event.skipped(self) -> Ticket? {
  if self is :finished(finished) and finished.outcome is :skipped { finished.ticket } else { none }
}

pub spec fn Event.is_outcome_of(self, ticket: Ticket) -> Bool {
  self is :finished(finished) and finished.ticket == ticket
}

// Whether an event is an outcome of the two that a disconnection gives.
pub spec fn Event.is_cut_off(self) -> Bool {
  self is :finished(finished) and finished.outcome is :unsent | :may_have_run
}

// Whether an event is an outcome of the two that canceling gives.
pub spec fn Event.is_canceled(self) -> Bool {
  self is :finished(finished) and finished.outcome is :withdrawn | :abandoned
}

pub spec fn Event.is_unconfirmed(self) -> Bool {
  self is :finished(finished) and finished.outcome is :unconfirmed
}
