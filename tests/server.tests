// Runs the pipeline against a server that works at its own pace, and looks for harm. The server
// marks each reply with the command that caused it, which the pipeline never reads.
import pipeline { Outcome, Pipeline, Ticket, Travel, Tries }
import random
import ./helpers { Kind, batched, rows, silent, sync }

// `sync` and `commit` both end a batch. The server closes its answer after an error only for
// `sync`.
type Verb = select | update | flush | sync | commit
data Command { number: Int, batch: Int, verb: Verb, travel: Travel, tries: Tries }
data Reply { kind: Kind, cause: Int? }

data Server {
  inbox: Deque<Command> = Deque(),
  outbox: Deque<Reply> = Deque(),
  ran: Set<Int> = Set(),
  // The commands that failed when they last ran.
  failed: Set<Int> = Set(),
  is_skipping: Bool = false,
}

fn Server.run_next(edit self, edit rng: random.Rng) {
  command = @inbox.pop_front() else return
  if @is_skipping and command.verb is not :sync | :commit { return }
  @ran.add(command.number)
  is_error = command.verb != :flush and rng.below(6) == 0
  if is_error { @failed.add(command.number) } else { _ = @failed.swap_remove(command.number) }
  @is_skipping = is_error and command.verb == :update
  end: Kind = if is_error { :error } else { :ok }
  kinds: List<Kind> = match command.verb {
    :select => List.filled(rng.below(3), Kind.row) + [end]
    :update | :commit => [end]
    :flush => []
    :sync => if is_error { [:error, :ready] } else { [:ready] }
  }

  for kind in kinds {
    if rng.below(8) == 0 { @outbox.push_back(Reply { kind: :notice, cause: none }) }
    @outbox.push_back(Reply { kind, cause: command.number })
  }
}

data World {
  line: Pipeline<Command, Kind, Reply> = Pipeline.new([:notice]),
  server: Server = Server {},
  tickets: List<Ticket> = [],
  // Each command's batch.
  batches: List<Int> = [],
  mode_changes: List<Int> = [],
  // The number of the first command in the batch that's being submitted.
  batch: Int = 0,
  canceled: Set<Int> = Set(),
  // On this connection, and on those before it.
  written: List<Command> = [],
  written_earlier: List<Command> = [],
  outcomes: Map<Int, Outcome<Reply>> = Map(),
}

fn World.submit(edit self, verb: Verb, travel: Travel, tries: Tries) {
  shape = match verb {
    :select => rows
    :update | :commit => batched
    :flush => silent
    :sync => sync
  }

  command = Command { number: @tickets.size, batch: @batch, verb, travel, tries }
  @batches.push(@batch)
  if travel != :pipelined { @mode_changes.push(command.number) }
  @tickets.push(@line.submit(command, shape, travel, verb is :sync | :commit, tries))
  if verb is :sync | :commit { @batch = @tickets.size }
}

fn World.cancel(edit self, ticket: Ticket) {
  if @line.cancel(ticket) == :canceled { @canceled.add(Int(ticket)) }
}

// Every command in the batch has its outcome afterward, or nothing has happened at all.
fn World.cancel_batch(edit self, ticket: Ticket) {
  @take_events()
  left = @tickets
    .map(other => Int(other))
    .filter(number => @batches[number] == @batches[Int(ticket)] and not @outcomes.has(number))

  earlier = @outcomes.size
  is_canceled = @line.cancel_batch(ticket) == :canceled
  @take_events()
  expect @outcomes.keys()[earlier..] == if is_canceled { left } else { [] }
  if is_canceled { @canceled.extend(left) }
}

// The server must never get the end of a batch without its start, or two batches as one.
fn World.expect_whole_batch(self, command: Command) {
  if @written.last() is some(previous) and previous.batch != command.batch {
    expect previous.verb is :sync | :commit
  }

  here = @written.filter(other => other.batch == command.batch)
  if here.any(other => other.verb == :update and @server.failed.has(other.number)) { return }
  for number in command.batch..command.number {
    expect @canceled.has(number) or here.any(other => other.number == number)
  }
}

fn World.send(edit self) {
  command = @line.next_to_send()?.command else return
  expect not @outcomes.has(command.number) and not @canceled.has(command.number)
  expect @mode_changes.all(number => number >= command.number or @outcomes.has(number))
  if @written.last() is some(previous) {
    expect previous.number < command.number
    if previous.travel != :pipelined {
      expect @outcomes.has(previous.number)
      expect not @server.outbox.any(reply => reply.cause == previous.number)
    }
  }

  if command.travel == :alone { expect @server.outbox.all(reply => reply.cause is none) }
  expect @written_earlier.count(other => other.number == command.number) < command.tries
  @expect_whole_batch(command)
  @written.push(command)
  @server.inbox.push_back(command)
}

fn World.receive(edit self) {
  if @server.outbox.pop_front() is some(reply) { @line.receive(reply.kind, reply) }
}

fn World.take_events(edit self) {
  while @line.next_event() is some(event) {
    match event {
      :part(ticket, reply) => {
        number = reply.cause else panic("an unsolicited message went to a command")
        expect @tickets[number] == ticket and not @outcomes.has(number)
      }
      :finished(finished) => {
        number = finished.command.number
        expect @tickets[number] == finished.ticket and not @outcomes.has(number)
        @outcomes[number] = finished.outcome
      }
      :unsolicited(reply) => expect reply.cause is none
      :unexpected(_) => panic("the pipeline lost its place")
    }
  }
}

// The old server goes on to run all that it was sent, and its replies come too late.
fn World.change_connection(edit self, edit rng: random.Rng) {
  @line.suspend()
  while not @server.inbox.is_empty() { @server.run_next(edit rng) }
  while not @server.outbox.is_empty() { @receive() }
  @server.is_skipping = false
  @written_earlier.append(replace(edit @written, []))
  @run(edit rng, 10)
  expect @written.is_empty()
  @line.resume()
}

fn World.run(edit self, edit rng: random.Rng, max_steps: Int = 600) {
  for _ in 0..rng.below(max_steps) {
    if rng.below(30) == 0 and rng.choice(@tickets.last_items(8)) is some(ticket) {
      @cancel_batch(ticket)
    }

    match rng.below(12) {
      0..=1 => {
        travel: Travel = match rng.below(12) {
          0 => :alone
          1 => :last
          else => :pipelined
        }

        @submit(Verb.all[rng.below(Verb.all.size)], travel, 1 + rng.below(4))
      }
      2..=4 => @send()
      5..=6 => @server.run_next(edit rng)
      7..=9 => @receive()
      10 => @take_events()
      else => if rng.choice(@tickets.last_items(8)) is some(ticket) { @cancel(ticket) }
    }
  }
}

fn World.expect_true_outcomes(self) {
  expect @outcomes.size == @tickets.size
  for number, outcome in @outcomes {
    was_written = (@written_earlier + @written).any(command => command.number == number)
    match outcome {
      :answered(reply) => expect reply.cause == number and not @server.failed.has(number)
      :failed(reply) => expect reply.cause == number and @server.failed.has(number)
      :unconfirmed => expect @server.ran.has(number)
      :skipped => expect not @server.ran.has(number)
      :unsent | :withdrawn => expect not was_written
      :may_have_run | :abandoned => expect was_written
    }
  }
}

test "every outcome is true to what the server did, whenever the connection drops" (seed: u32) {
  var rng = random.new(seed), world = World {}
  world.run(edit rng)
  world.line.disconnect()
  world.take_events()
  while not world.server.inbox.is_empty() { world.server.run_next(edit rng) }
  world.expect_true_outcomes()
}

fn World.expect_to_finish(edit self, edit rng: random.Rng) {
  for _ in 0..=@tickets.size {
    @send()
    while not @server.inbox.is_empty() { @server.run_next(edit rng) }
    while not @server.outbox.is_empty() { @receive() }
    @take_events()
  }

  @expect_true_outcomes()
  expect @line.in_flight_count() == 0
}

test "on a connection that stays up, no command is left waiting" (seed: u32) {
  var rng = random.new(seed), world = World {}
  world.run(edit rng)
  world.expect_to_finish(edit rng)
}

test "over many connections, batches stay whole and every outcome is true" (seed: u32) {
  var rng = random.new(seed), world = World {}
  for _ in 0..20 {
    world.run(edit rng, 60)
    world.change_connection(edit rng)
  }

  world.expect_to_finish(edit rng)
}
