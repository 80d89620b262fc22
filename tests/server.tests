// Runs the pipeline against a server that works at its own pace, and looks for harm. The server
// marks each reply with the command that caused it, which the pipeline never reads.
import pipeline { Outcome, Pipeline, Ticket, Travel }
import random
import ./helpers { Kind, batched, rows, silent, sync }

// `sync` and `commit` both end a batch. The server closes its answer after an error only for
// `sync`.
type Verb = select | update | flush | sync | commit
data Command { number: Int, verb: Verb, travel: Travel }
data Reply { kind: Kind, cause: Int? }

data Server {
  inbox: Deque<Command> = Deque(),
  outbox: Deque<Reply> = Deque(),
  ran: Set<Int> = Set(),
  failed: Set<Int> = Set(),
  is_skipping: Bool = false,
}

fn Server.run_next(edit self, edit rng: random.Rng) {
  command = @inbox.pop_front() else return
  if @is_skipping and command.verb is not :sync | :commit { return }
  @ran.add(command.number)
  is_error = command.verb != :flush and rng.below(6) == 0
  if is_error { @failed.add(command.number) }
  @is_skipping = is_error and command.verb == :update
  end: Kind = if is_error { :error } else { :ok }
  kinds: List<Kind> = match command.verb {
    :select => List.filled(rng.below(3), Kind.row) + [end]
    :update | :commit => [end]
    :flush => []
    :sync => if is_error { [:error, :ready] } else { [:ready] }
  }

  for kind in kinds {
    if rng.below(8) == 0 { @outbox.push_back(Reply { kind: :notice, cause: none }) }
    @outbox.push_back(Reply { kind, cause: command.number })
  }
}

data World {
  line: Pipeline<Command, Kind, Reply> = Pipeline.new([:notice]),
  server: Server = Server {},
  tickets: List<Ticket> = [],
  mode_changes: List<Int> = [],
  written: List<Command> = [],
  outcomes: Map<Int, Outcome<Reply>> = Map(),
}

fn World.submit(edit self, verb: Verb, travel: Travel) {
  shape = match verb {
    :select => rows
    :update | :commit => batched
    :flush => silent
    :sync => sync
  }

  command = Command { number: @tickets.size, verb, travel }
  if travel != :pipelined { @mode_changes.push(command.number) }
  @tickets.push(@line.submit(command, shape, travel, is_sync_point: verb is :sync | :commit))
}

fn World.send(edit self) {
  command = @line.next_to_send()?.command else return
  expect @mode_changes.all(number => number >= command.number or @outcomes.has(number))
  if @written.last() is some(previous) {
    expect previous.number < command.number
    if previous.travel != :pipelined {
      expect @outcomes.has(previous.number)
      expect not @server.outbox.any(reply => reply.cause == previous.number)
    }
  }

  if command.travel == :alone { expect @server.outbox.all(reply => reply.cause is none) }
  @written.push(command)
  @server.inbox.push_back(command)
}

fn World.receive(edit self) {
  if @server.outbox.pop_front() is some(reply) { @line.receive(reply.kind, reply) }
}

fn World.take_events(edit self) {
  while @line.next_event() is some(event) {
    match event {
      :part(ticket, reply) => {
        number = reply.cause else panic("an unsolicited message went to a command")
        expect @tickets[number] == ticket and not @outcomes.has(number)
      }
      :finished(finished) => {
        number = finished.command.number
        expect @tickets[number] == finished.ticket and not @outcomes.has(number)
        @outcomes[number] = finished.outcome
      }
      :unsolicited(reply) => expect reply.cause is none
      :unexpected(_) => panic("the pipeline lost its place")
    }
  }
}

fn World.run(edit self, edit rng: random.Rng) {
  for _ in 0..rng.below(600) {
    match rng.below(12) {
      0..=1 => {
        travel: Travel = match rng.below(12) {
          0 => :alone
          1 => :last
          else => :pipelined
        }

        @submit(Verb.all[rng.below(Verb.all.size)], travel)
      }
      2..=4 => @send()
      5..=6 => @server.run_next(edit rng)
      7..=9 => @receive()
      10 => @take_events()
      else => if rng.choice(@tickets.last_items(8)) is some(ticket) { _ = @line.cancel(ticket) }
    }
  }
}

fn World.expect_true_outcomes(self) {
  expect @outcomes.size == @tickets.size
  for number, outcome in @outcomes {
    was_written = @written.any(command => command.number == number)
    match outcome {
      :answered(reply) => expect reply.cause == number and not @server.failed.has(number)
      :failed(reply) => expect reply.cause == number and @server.failed.has(number)
      :unconfirmed => expect @server.ran.has(number)
      :skipped => expect not @server.ran.has(number)
      :unsent | :withdrawn => expect not was_written
      :may_have_run | :abandoned => expect was_written
    }
  }
}

test "every outcome is true to what the server did, whenever the connection drops" (seed: u32) {
  var rng = random.new(seed), world = World {}
  world.run(edit rng)
  world.line.disconnect()
  world.take_events()
  while not world.server.inbox.is_empty() { world.server.run_next(edit rng) }
  world.expect_true_outcomes()
}

test "on a connection that stays up, no command is left waiting" (seed: u32) {
  var rng = random.new(seed), world = World {}
  world.run(edit rng)
  for _ in 0..=world.tickets.size {
    world.send()
    while not world.server.inbox.is_empty() { world.server.run_next(edit rng) }
    while not world.server.outbox.is_empty() { world.receive() }
    world.take_events()
  }

  world.expect_true_outcomes()
  expect world.line.in_flight_count() == 0
}
