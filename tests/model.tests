// Compares the pipeline with a plain model, under any calls and any replies. The model keeps every
// command in one list for good, and works everything out by searching it.
import pipeline { Cancellation, Event, Finished, Outcome, Pipeline, Shape, Ticket, Travel }
import random
import ./helpers { Kind, batched, rows, silent, simple, sync }

type Verb = simple | rows | batched | sync | query | silent
type FewTries = Int where 1 <= it <= 4
data Order { verb: Verb, travel: Travel, is_sync_point: Bool, tries: FewTries }

fn shape_of(verb: Verb) -> Shape<Kind> {
  match verb {
    :simple => simple
    :rows => rows
    :batched => batched
    :sync => sync
    :query => Shape<Kind>.one([:ok]).then(Shape.one([:ready])).or_error([:error], :finishes_answer)
    :silent => silent
  }
}

type Effect = part | end | error | batch_error | misfit

// The same shapes again, by hand. `is_begun` says whether the command has had a reply.
table effect(verb: Verb, kind: Kind, is_begun: Bool, is_sync_point: Bool) -> Effect {
  :simple or :rows or :batched | :ok    | _     | _     => :end
  :simple or :rows             | :error | _     | _     => :error
  :rows                        | :row   | _     | _     => :part
  :batched                     | :error | _     | false => :batch_error
  :batched                     | :error | _     | true  => :error
  :sync or :query              | :error | _     | _     => :part
  :sync                        | :ready | _     | _     => :end
  :query                       | :ok    | false | _     => :part
  :query                       | :ready | true  | _     => :end
  _                            | _      | _     | _     => :misfit
}

data Record {
  order: Order,
  batch: Int,
  // The connections that it was sent on.
  sent_on: List<Int> = [],
  // The server owes it an answer.
  is_due: Bool = false,
  has_outcome: Bool = false,
  is_withdrawn: Bool = false,
  // It was answered or unconfirmed, on a connection that's still up.
  has_succeeded_here: Bool = false,
  is_reported: Bool = false,
  replies: List<Kind> = [],
}

data Model {
  records: List<Record> = [],
  events: List<Event<Int, Int>> = [],
  // Counts the synchronization points and the reconnections.
  batch: Int = 0,
  // Counts the suspensions.
  connection: Int = 0,
  // The command whose error last failed a batch on this connection.
  batch_failed_at: Int? = none,
  cut_batches: Set<Int> = Set(),
  is_suspended: Bool = false,
  is_stopped: Bool = false,
}

fn Model.is_sent(self, record: Record) -> Bool { record.sent_on.has(@connection) }

fn Model.finish(edit self, at: Int, outcome: Outcome<Int>) {
  if @records[at].has_outcome { return }
  @records[at].has_outcome = true
  @records[at].is_withdrawn = outcome is :withdrawn
  @records[at].has_succeeded_here = outcome is :answered(_) | :unconfirmed
  @events.push(:finished(Finished { ticket: Ticket(at), command: at, outcome }))
}

fn Model.settle(edit self, at: Int, outcome: Outcome<Int>) {
  @records[at].is_due = false
  @finish(at, outcome)
}

fn Model.oldest_due(self) -> Int? { @records.find_where(record => record.is_due) }

// Applies the rules that hold after every call.
fn Model.tidy(edit self) {
  for at in 0..@records.size {
    if @is_stopped or @cut_batches.has(@records[at].batch) {
      @settle(at, if @records[at].sent_on.is_empty() { :unsent } else { :may_have_run })
    } else if @batch_failed_at is some(failed)
        and failed < at
        and @records[failed + 1..at + 1].all(record => not record.order.is_sync_point) {
      was_sent_earlier = @records[at].sent_on.any(connection => connection < @connection)
      @settle(at, if was_sent_earlier { :may_have_run } else { :skipped })
    } else if @oldest_due() == at and @records[at].order.verb == :silent {
      @settle(at, :unconfirmed)
    }
  }
}

fn Model.send(edit self) -> Int? {
  if @is_suspended { return none }
  at = try @records.find_where(record => not @is_sent(record) and not record.has_outcome)
  is_held = @records[..at].any(record => changes_mode(record) and not record.is_reported)
  if is_held or (@records[at].order.travel == :alone and @oldest_due() is not none) { return none }
  @records[at].sent_on.push(@connection)
  @records[at].is_due = true
  at
}

fn changes_mode(record: Record) -> Bool { record.order.travel != :pipelined }

fn Model.effect_of(self, kind: Kind) -> Effect {
  record = @records[@oldest_due() else return :misfit]
  effect(record.order.verb, kind, not record.replies.is_empty(), record.order.is_sync_point)
}

// Whether a command that travels alone has succeeded on this connection, and the user doesn't know.
fn Model.is_between_modes(self) -> Bool {
  @records.any(record => {
    record.order.travel == :alone and record.has_succeeded_here and not record.is_reported
  })
}

fn Model.receive(edit self, kind: Kind, reply: Int) {
  if @is_stopped or @is_suspended { return }
  if kind == :notice and not @is_between_modes() { return @events.push(:unsolicited(reply)) }
  found = @effect_of(kind)
  if found == :misfit or @is_between_modes() {
    @disconnect()
    return @events.push(:unexpected(reply))
  }

  at = @oldest_due() else panic("a reply only fits if one is due")
  @records[at].replies.push(kind)
  if found == :batch_error { @batch_failed_at = at }
  if found != :part {
    @settle(at, if @records[at].replies.has(:error) { :failed(reply) } else { :answered(reply) })
  } else if not @records[at].has_outcome {
    @events.push(:part(Ticket(at), reply))
  }
}

fn Model.cancel(edit self, at: Int) -> Cancellation {
  record = @records.get(at) else return :already_finished
  if record.has_outcome { return :already_finished }
  is_refused = if @is_sent(record) {
    changes_mode(record)
  } else {
    record.order.is_sync_point and @records.count(other => other.batch == record.batch) > 1
  }

  if is_refused { return :refused }
  @finish(at, if record.sent_on.is_empty() { :withdrawn } else { :abandoned })
  :canceled
}

fn Model.cancel_batch(edit self, at: Int) -> Cancellation {
  chosen = @records.get(at) else return :already_finished
  if chosen.has_outcome { return :already_finished }
  members = @records.filter(record => record.batch == chosen.batch)
  has_begun = members.any(record => @is_sent(record))
  for record in members.filter(member => not member.has_outcome) {
    if @is_sent(record) and changes_mode(record) { return :refused }
    if not @is_sent(record) and record.order.is_sync_point and has_begun { return :refused }
  }

  for other in 0..@records.size {
    if @records[other].batch == chosen.batch {
      @finish(other, if @records[other].sent_on.is_empty() { :withdrawn } else { :abandoned })
    }
  }

  :canceled
}

fn Model.disconnect(edit self) {
  @is_stopped = true
  @is_suspended = false
  @batch_failed_at = none
  for edit record in @records { record.has_succeeded_here = false }
  @tidy()
}

fn can_be_carried(record: Record) -> Bool {
  record.replies.is_empty()
    and (not record.has_outcome or record.is_withdrawn)
    and record.sent_on.size < record.order.tries
}

fn Model.suspend(edit self) {
  if @is_stopped or @is_suspended { return }
  @is_suspended = true
  @batch_failed_at = none
  @connection += 1
  for edit record in @records {
    record.is_due = false
    record.has_succeeded_here = false
    if not can_be_carried(record) { @cut_batches.add(record.batch) }
  }

  @tidy()
}

fn Model.next_event(edit self) -> Event<Int, Int>? {
  if @events.is_empty() { return none }
  event = @events.remove(0)
  if event is :finished(finished) { @records[finished.command].is_reported = true }
  event
}

type Step =
  | submit(Order)
  | send
  | any_reply(Kind)
  // Picks among the kinds that fit, since nearly any other soon stops the pipeline.
  | fitting_reply(u8)
  // These two count back from the next ticket.
  | cancel(u8)
  | cancel_batch(u8)
  | next_event
  | disconnect
  | reconnect
  | suspend
  | resume

type Line = Pipeline<Int, Kind, Int>

fn take_step(edit line: Line, edit model: Model, step: Step, reply: Int) {
  next = model.records.size
  match step {
    :submit(order) => {
      model.records.push(Record { order, batch: model.batch })
      if order.is_sync_point { model.batch += 1 }
      expect line.submit(next, shape_of(order.verb), order.travel, order.is_sync_point, order.tries)
        == Ticket(next)
    }
    :send => expect line.next_to_send().map(outgoing => (Int(outgoing.ticket), outgoing.command))
      == model.send().map(at => (at, at))
    :any_reply(kind) => {
      line.receive(kind, reply)
      model.receive(kind, reply)
    }
    :fitting_reply(pick) => {
      kinds = Kind.all.filter(kind => kind == :notice or model.effect_of(kind) != :misfit)
      take_step(edit line, edit model, :any_reply(kinds[Int(pick) % kinds.size]), reply)
    }
    :cancel(back) => {
      at = next - Int(back) % 12
      expect line.cancel(Ticket(at)) == model.cancel(at)
    }
    :cancel_batch(back) => {
      at = next - Int(back) % 12
      expect line.cancel_batch(Ticket(at)) == model.cancel_batch(at)
    }
    :next_event => expect line.next_event() == model.next_event()
    :disconnect => {
      line.disconnect()
      model.disconnect()
    }
    :reconnect => {
      line.reconnect()
      model.disconnect()
      model.is_stopped = false
      model.batch += 1
    }
    :suspend => {
      line.suspend()
      model.suspend()
    }
    :resume => {
      line.resume()
      model.is_suspended = false
    }
  }

  model.tidy()
  expect line.is_stopped == model.is_stopped and line.is_suspended == model.is_suspended
  expect line.in_flight_count() == model.records.count(record => record.is_due)
}

fn compare(steps: [Step]) {
  var line = Line.new([:notice]), model = Model {}
  for at, step in steps { take_step(edit line, edit model, step, at) }
  take_step(edit line, edit model, :disconnect, 0)
  for _ in 0..=model.events.size { take_step(edit line, edit model, :next_event, 0) }
  expect model.records.all(record => record.is_reported)
}

test "any calls do what the model does" (steps: List<Step>) { compare(steps) }

// Evenly drawn steps seldom keep a connection up for long enough to fill the pipeline.
fn busy_step(edit rng: random.Rng) -> Step {
  match rng.below(206) {
    0..=39 => :submit(Order {
      verb: Verb.all[rng.below(Verb.all.size)],
      travel: match rng.below(12) {
        0 => :alone
        1 => :last
        else => :pipelined
      },
      is_sync_point: rng.below(4) == 0,
      tries: 1 + rng.below(4),
    })
    40..=89 => :send
    90..=134 => :fitting_reply(u8(rng.below(256)))
    135..=184 => :next_event
    185..=196 => :cancel(u8(rng.below(256)))
    197..=202 => :cancel_batch(u8(rng.below(256)))
    203 => :any_reply(Kind.all[rng.below(Kind.all.size)])
    else => :reconnect
  }
}

test "long, busy connections do what the model does" (seed: u32) {
  var rng = random.new(seed)
  compare(List.filled_by(400, _ => busy_step(edit rng)))
}

fn flaky_step(edit rng: random.Rng) -> Step {
  match rng.below(20) {
    0 => :suspend
    1..=3 => :resume
    else => busy_step(edit rng)
  }
}

test "connections that keep dropping do what the model does" (seed: u32) {
  var rng = random.new(seed)
  compare(List.filled_by(400, _ => flaky_step(edit rng)))
}
