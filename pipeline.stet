// Pairs unnumbered replies with the commands that caused them, for protocols that answer strictly
// in order.
//
// A pipeline does no input or output. Its user submits commands, writes what `next_to_send`
// returns, passes each reply to `receive`, and takes what happened from `next_event`.

pub module

must only panic explicitly

import ./events
import ./ledger { Ledger }
import ./shape as shapes { Progress }

pub type ReplyCount = shapes.ReplyCount

pub type Shape<Kind: Owned> = shapes.Shape<Kind>
pub type AfterError = shapes.AfterError
pub type Ticket = events.Ticket
pub type Outgoing<Command: Owned> = events.Outgoing<Command>
pub type Event<Command: Owned, Reply: Owned> = events.Event<Command, Reply>
pub type Finished<Command: Owned, Reply: Owned> = events.Finished<Command, Reply>
pub type Outcome<Reply: Owned> = events.Outcome<Reply>

// What a command may share the connection with. One that changes the mode is `last` or `alone`.
pub type Travel =
  | pipelined
  // It can follow other commands, but nothing is sent behind it until its outcome has been taken.
  | last
  // Like `last`, and it also waits until every command ahead of it has been answered.
  | alone

// What came of a call to `cancel`. After `refused`, the command goes on to its usual outcome.
pub type Cancellation = canceled | already_finished | refused

// A command's place in line. The command itself is in the ledger, so canceling it leaves its entry
// where it is.
type Entry<Kind: Owned> {
  ticket: Ticket,
  shape: Shape<Kind>,
  travel: Travel,
  progress: Progress = Progress {},
}

// Tracks one connection. `Command` and `Reply` are whatever the user writes and reads, and are only
// passed along. `Kind` is how the user classifies replies.
pub type Pipeline<Command: Owned, Kind: Owned, Reply: Owned> {
  unsolicited: List<Kind>,
  ledger: Ledger<Command, Reply>,
  // Not sent yet, oldest first.
  waiting: Deque<Entry<Kind>> = Deque(),
  // Sent, oldest first. The next reply belongs to the first of them.
  in_flight: Deque<Entry<Kind>> = Deque(),
  // The mode-changing command that was sent last, until the user takes its outcome. Its last reply
  // would be too early to let go, since the user hasn't switched modes by then.
  mode_change: Ticket? = none,
  pub readonly is_stopped: Bool = false,
}

// `unsolicited` lists the kinds of reply that the server may send at any time.
pub fn Pipeline.new(take unsolicited: List<Kind> = []) -> Pipeline<Command, Kind, Reply> {
  Pipeline { unsolicited, ledger: Ledger.new() }
}

// Puts a command in line. If the pipeline has stopped, its outcome is `unsent` right away.
pub fn Pipeline.submit(
  edit self,
  take command: Command,
  take shape: Shape<Kind>,
  travel: Travel = :pipelined,
) -> ignorable Ticket {
  ticket = @ledger.add(command)
  if @is_stopped {
    @ledger.finish(ticket, :unsent)
  } else {
    @waiting.push_back(Entry { ticket, shape, travel })
  }

  ticket
}

// Returns the next command to write, or none if there's nothing that can safely go yet. From here
// on it counts as sent, even if writing it fails.
pub fn Pipeline.next_to_send<Command: Owned + Copy, Kind: Owned, Reply: Owned>(
  edit self,
) -> Outgoing<Command>? {
  @drop_withdrawn()
  if not @may_send((try @waiting.first()).travel) { return none }
  entry = try @waiting.pop_front()
  ticket = entry.ticket
  command = @ledger.hand_out(ticket) else panic("withdrawn commands have just been dropped")
  if entry.travel != :pipelined { @mode_change = ticket }
  @in_flight.push_back(entry)
  Outgoing { ticket, command }
}

// Takes in the next reply from the connection. It's ignored if the pipeline has stopped.
pub fn Pipeline.receive<Command: Owned, Kind: Owned + Equal, Reply: Owned>(
  edit self,
  kind: Kind,
  take reply: Reply,
) {
  if @is_stopped { return }
  edit head = @in_flight.first() else return @receive_unclaimed(kind, reply)
  match head.shape.fit(head.progress, kind) {
    :continues(progress) => {
      head.progress = progress
      @ledger.add_part(head.ticket, reply)
    }
    :completes => @finish_head(:answered(reply))
    :fails_command => @finish_head(:failed(reply))
    :misfit => @receive_unclaimed(kind, reply)
  }
}

// Gives a command its outcome now: `withdrawn` if it hasn't been sent, and otherwise `abandoned`.
//
// It's refused for a mode-changing command that has been sent, since only its answer says what mode
// the server is in.
pub fn Pipeline.cancel(edit self, ticket: Ticket) -> Cancellation {
  is_sent = @ledger.open.get(ticket)?.is_sent else return :already_finished
  if @mode_change == ticket { return :refused }
  @ledger.finish(ticket, if is_sent { :abandoned } else { :withdrawn })
  :canceled
}

// Returns the oldest event that hasn't been taken yet.
pub fn Pipeline.next_event(edit self) -> Event<Command, Reply>? {
  event = try @ledger.next_event()
  if event is :finished(finished) and @mode_change == finished.ticket { @mode_change = none }
  event
}

// Stops the pipeline because its connection is gone. Each command that has no outcome yet ends as
// `unsent` or `may_have_run`.
pub fn Pipeline.disconnect(edit self) {
  @is_stopped = true
  @waiting.clear()
  @in_flight.clear()
  @ledger.cut_off_all()
}

// Disconnects, and then starts again for a new connection. Unlike a new pipeline, this one goes on
// counting its tickets, so an old ticket can't be mistaken for a new command's.
pub fn Pipeline.reconnect(edit self) {
  @disconnect()
  @is_stopped = false
}

// The number of commands that were sent and whose answers are still due, even if they
// were abandoned.
pub fn Pipeline.in_flight_count(self) -> Size { @in_flight.size }

fn Pipeline.may_send(self, travel: Travel) -> Bool {
  @mode_change is none and (travel != :alone or @in_flight.is_empty())
}

fn Pipeline.drop_withdrawn(edit self) {
  while @waiting.first() is some(entry) and not @ledger.open.has(entry.ticket) {
    decreases @waiting.size

    _ = @waiting.pop_front()
  }
}

fn Pipeline.finish_head(edit self, take outcome: Outcome<Reply>) {
  head = @in_flight.pop_front() else panic("a reply has just fit the first command in flight")
  @ledger.finish(head.ticket, outcome)
}

fn Pipeline.receive_unclaimed<Command: Owned, Kind: Owned + Equal, Reply: Owned>(
  edit self,
  kind: Kind,
  take reply: Reply,
) {
  if @unsolicited.has(kind) { return @ledger.add_unsolicited(reply) }

  // We've lost our place in the stream, so any later reply could go to the wrong command.
  @disconnect()
  @ledger.add_unexpected(reply)
}
