// Withdraws ten million commands while the line can't move. It fails if anything is lost or sent
// that shouldn't be, or if a run takes ten seconds or goes over its memory.
import pipeline { Ticket }
import tasks
import ./helpers { TextLine, ends_next, simple }

const withdrawals = 10_000_000

// A run may briefly use three times its limit, and has to stay under 50 MB.
const limits = tasks.Limits { memory: 12_000_000 }

// `lag` is how many more batches are submitted before one is canceled.
table Job        | is_suspended: Bool | lag: Size | batch_size: Size {
  suspended      | true               | 0         | 1
  behind_mode    | false              | 0         | 1
  canceled_later | true               | 1000      | 1
  batches_of_two | true               | 0         | 2
}

fn withdraws_all(edit line: TextLine, job: Job) -> Bool {
  batch_count = withdrawals / job.batch_size
  var pending = Deque<Ticket>()
  for number in 0..batch_count + job.lag {
    if number < batch_count {
      for _ in 1..job.batch_size { line.submit("late", simple) }
      pending.push_back(line.submit("late", simple, is_sync_point: true))
    }

    if number < job.lag { continue }
    ticket = pending.pop_front() else return false
    result = if job.batch_size == 1 { line.cancel(ticket) } else { line.cancel_batch(ticket) }
    if result != :canceled { return false }
    for _ in 0..job.batch_size {
      if not ends_next(edit line, "late", :withdrawn) { return false }
    }
  }

  true
}

fn runs_correctly(job: Job) -> Bool {
  var line = TextLine.new()
  if not job.is_suspended {
    line.submit("MODE", simple, :alone, is_sync_point: true)
    if line.next_to_send()?.command != "MODE" { return false }
  }

  line.submit("A", simple, is_sync_point: true)
  if job.is_suspended { line.suspend() }
  if not withdraws_all(edit line, job) { return false }
  line.submit("B", simple, is_sync_point: true)
  if job.is_suspended {
    line.resume()
  } else {
    line.receive(:ok, "mode")
    if not ends_next(edit line, "MODE", :answered("mode")) { return false }
  }

  if line.next_to_send()?.command != "A" or line.next_to_send()?.command != "B" { return false }
  line.receive(:ok, "a")
  line.receive(:ok, "b")
  ends_next(edit line, "A", :answered("a"))
    and ends_next(edit line, "B", :answered("b"))
    and line.next_to_send() is none
    and line.next_event() is none
}

fn main() -> u8 {
  for job in Job.all {
    start = Clock.monotonic()
    if not tasks.isolated(limits, () => runs_correctly(job)) { return 1 }
    elapsed = Clock.monotonic() - start
    Console.print("{job}: {withdrawals} commands were withdrawn in {elapsed.ms()} ms")
    if elapsed >= 10s { return 1 }
  }

  0
}
