fn add_plain(edit ledger: Ledger<Text, Int>, command: Str) -> Ticket {
  ledger.add(command, Batch(0), is_sync_point: false, changes_mode: false, tries: 1)
}

fn take_events(edit ledger: Ledger<Text, Int>) -> List<Event<Text, Int>> {
  var taken = List<Event<Text, Int>>()
  while ledger.next_event() is some(event) { taken.push(event) }
  taken
}

fn finished(ticket: Ticket, command: Str, outcome: Outcome<Int>) -> Event<Text, Int> {
  :finished(Finished { ticket, command, outcome })
}

test "nothing more happens to a command that has its outcome" {
  var ledger = Ledger<Text, Int>.new()
  a = add_plain(edit ledger, "a")
  ledger.add_part(a, 1)
  ledger.finish(a, :answered(2))
  ledger.add_part(a, 3)
  ledger.finish(a, :failed(4))
  ledger.cut_off_all()
  expect ledger.hand_out(a) is none
  expect take_events(edit ledger) == [:part(a, 1), finished(a, "a", :answered(2))]
}

test "commands are cut off oldest first, each by whether it was sent" {
  var ledger = Ledger<Text, Int>.new()
  a = add_plain(edit ledger, "a")
  b = add_plain(edit ledger, "b")
  c = add_plain(edit ledger, "c")
  expect ledger.hand_out(a) == "a" and ledger.hand_out(b) == "b"
  ledger.finish(a, :answered(1))
  ledger.cut_off_all()
  expect take_events(edit ledger)[1..]
    == [finished(b, "b", :may_have_run), finished(c, "c", :unsent)]
}
