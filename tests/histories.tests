// Longer histories, in which canceling, failing, suspending and changing the mode meet.
import pipeline { Shape }
import ./helpers { Kind, batched, events, new_line, send_first, sent, submit_batch }

test "a batch can be canceled again each time that it grows" {
  var line = new_line()
  line.submit("a", batched)
  b = line.submit("b", batched)
  send_first(edit line, 1)
  expect line.cancel_batch(b) == :canceled
  line.submit("c", batched)
  d = line.submit("d", batched)
  expect line.cancel_batch(d) == :canceled
  expect events(edit line) == ["a abandoned", "b withdrawn", "c withdrawn", "d withdrawn"]

  _ = submit_batch(edit line, "es")
  expect sent(edit line) == ["e", "s"]
  for reply in ["a", "e", "s"] { line.receive(:ok, reply) }
  expect events(edit line) == ["e answered e", "s answered s"]
}

test "the batch behind one that was cut can fail on the new connection" {
  var line = new_line()
  for names in ["abs", "cdt", "e"] { _ = submit_batch(edit line, names) }
  send_first(edit line, 1)
  line.receive(:ok, "a")
  line.suspend()
  line.resume()
  expect line.next_to_send()?.command == "c"
  line.receive(:error, "no")
  expect events(edit line) == ["a answered a", "b unsent", "s unsent", "c failed no", "d skipped"]
  expect sent(edit line) == ["t", "e"]
}

test "a batch that has failed is cut by a suspension, up to its synchronization point" {
  var line = new_line()
  line.submit("a", batched)
  expect sent(edit line) == ["a"]
  line.receive(:error, "no")
  line.submit("b", batched)
  line.suspend()
  for names in ["cs", "d"] { _ = submit_batch(edit line, names) }
  expect events(edit line) == ["a failed no", "b skipped", "c unsent", "s unsent"]
  expect sent(edit line) == []
  line.resume()
  expect sent(edit line) == ["d"]
}

test "taking another batch's outcome doesn't let a notice in behind STARTTLS" {
  var line = new_line()
  line.submit("a", batched, is_sync_point: true)
  line.submit("STARTTLS", batched, :alone, is_sync_point: true)
  line.submit("LOGIN", batched, is_sync_point: true)
  expect sent(edit line) == ["a"]
  line.receive(:ok, "a")
  expect sent(edit line) == ["STARTTLS"]
  line.receive(:ok, "begin")
  expect line.next_event() is some(:finished(finished))
    and finished.command == "a"
    and finished.outcome == :answered("a")

  line.receive(:notice, "forged")
  expect line.is_stopped
  expect events(edit line) == ["STARTTLS answered begin", "LOGIN unsent", "unexpected forged"]
}

test "a withdrawn mode change holds the line for its own outcome, even once its entry is gone" {
  var line = new_line()
  expect line.cancel(line.submit("STARTTLS", batched, :alone, is_sync_point: true)) == :canceled
  for _ in 0..100 {
    expect line.cancel(submit_batch(edit line, "x")[0]) == :canceled
  }

  line.submit("LOGIN", batched, is_sync_point: true)
  expect sent(edit line) == []
  expect line.next_event() is some(:finished(finished))
    and finished.command == "STARTTLS"
    and finished.outcome == :withdrawn

  expect sent(edit line) == ["LOGIN"]
  expect events(edit line) == List.filled<Text>(100, "x withdrawn")
}

test "a prompt that wasn't taken still comes after resuming, and its command is cut" {
  var line = new_line()
  prompted = Shape<Kind>.one([:header]).then(batched)
  line.submit("DATA", prompted, :last, is_sync_point: true, tries: 2)
  line.submit("QUIT", batched, is_sync_point: true)
  expect sent(edit line) == ["DATA"]
  line.receive(:header, "354")
  line.suspend()
  line.resume()
  expect sent(edit line) == []
  expect events(edit line) == ["#0 part 354", "DATA may_have_run"]
  expect sent(edit line) == ["QUIT"]
}
